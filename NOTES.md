# Notes

## Rules that must always hold
1. Every finding names a read, a pause, a competing write and a later action that relies on the read, in an order that the code allows.
2. If I check a fact again after the last pause, it's never reported, however deep the helper that checks it.
3. A lock protects me only when both tasks hold that very lock. Having the same name isn't enough. If they do, I'm not told about that write.
4. If I check, pause and act, and another task can write the field in that pause, I'm told.
5. My code is only read, and is never run or changed.
6. A file that couldn't be read is never passed off as clean, whatever I've accepted.
7. Accepting hides only what I accepted. Every other finding is still told.
8. A list that I've just made accepts every finding, with no entry left over, even after I add blank lines to my code.
9. A mark above a line, if it comes first on its own, accepts just what it would accept at the end of that line.
10. A plain run gives the same findings as `--list` and `--known` do.

## Other rules
### Files
- In a folder, it reads the .py files, and doesn't enter hidden folders, site-packages or node_modules.
- A file is read once, however many paths or symbolic links lead to it. A .py that's a link out of its folder counts as unread, unless it's named on the command line, and so does one that isn't a plain file. A link to nothing gets only a message.
- A link to a folder isn't entered. The program can't see whether a link out of the folder leads to a package, or to something like venv/bin/python. So unless it's a .py, it only gets a message, and the exit code can be 0.
- A file that can't be read or parsed is named on standard error, and the rest are still checked. Finding no Python files at all also exits with 2.

### Accepting
- The space after a mark's `#` is optional. Another comment isn't a reason, so `# stale-ok: # noqa` has none, though `# stale-ok: #412` does. A `# stale-ok` with no colon gets the same message as one with no reason. That message doesn't change the exit code.
- A mark's reason has to begin on its own line. The comment lines between a mark and its line of code count as the rest of that reason, though any of them may be a mark too.
- After code, a mark may follow another comment. On a line with no code, it has to follow the line's first `#`. So `## stale-ok: rare` and a marked line that's commented out accept nothing, are told as left over, and count as any other comment does.
- A line's marks are all used or all left over, and its findings count once. A leftover is told at the line where it's written.
- A marked line counts as a second check, and as a competing write. A mark isn't left over if its check shares an accepted finding.
- Marks apply first, so an entry for a marked finding is left over. Equal entries are paired with their findings in order.
- An entry is `FACT | STEP | STEP | STEP`, for steps 1, 2 and 4, and each step is `PATH FUNCTION: CODE`. The code leaves out the line's indentation, but includes its comment.
- The list has to be UTF-8, or it counts as unreadable. Its blank lines, lines that begin with `#`, a byte-order mark and any Unicode white space around a line are ignored.
- Leftovers don't change the exit code, and aren't told if anything couldn't be read. Leftover marks come in the order in which their files were read, as findings do. The list is named as it was given.

### Tasks
- A function that nothing calls, that's passed around, or that's public and has a decorator such as a route is a task that may run many times at once. Plain functions count as writers.
- A function that's only called by others runs as part of their tasks, with their locks. Trying a public one on a new object, as a test does, doesn't count as such a call.
- A coroutine that's called and not awaited is a task, and holds none of its starter's locks. It overlaps itself if it's started twice, in a loop, or by a task that overlaps itself.
- A module's own code, a top-level `main` and whatever calls `asyncio.run` run once. What the first two write before they first pause competes with nothing, and nor does what a constructor assigns to its self.
- A method that's started in one place, by `__init__`, `start` or `__aenter__` or with its handle kept in an attribute, is taken to run once for each object. Two such runs race over a field only if one of them reads or writes it in another object.
- A task pauses at `await`, `async for`, `async with` and an async generator's `yield`.
- Awaiting a coroutine that has no pause of its own counts as a pause, since it's often a stub. It doesn't if that coroutine writes shared data and no subclass overrides it.

### Calls
- Calls are followed 50 deep, and less far where they come to over 5,000 statements, or 300 in a task that can't pause. The rest are checked as tasks of their own, without their callers' locks. A message says so if the task pauses. Such a call counts as a second check if it's given the object, or the data is a global, and any code below it checks that field.
- A call of an abstract method runs any one of its overrides, if there are up to eight. A method is abstract if it always raises NotImplementedError, always raises and is overridden, or is an empty `@abstractmethod`. Any other method is taken to be that of the class that's known, or else that of the one mixin beside it that has it.
- On an object of unknown class, a name that containers, strings, files or locks commonly have, such as `get`, `pop` or `close`, isn't followed into any class's method.
- Where two to eight classes define a method or property of any other name, a use of it on an object of unknown class makes all their checks, whether first or second. A class that only inherits it doesn't count. With nine or more, it checks nothing.
- Otherwise such a use is a call or an attribute that wasn't followed, so each of the methods is a task of its own. A check counts as made before an awaited call's pause if the method may pause after it, and otherwise after. A write that the method always makes settles what such a use has checked, and nothing else of it counts.
- Inside such a method, a first check is found through about 300 statements of helpers and two more such uses, with no message if there are more.
- `in` is followed into a class's own `__contains__`. Then its `__getitem__`, `__setitem__` and `__delitem__` are followed too, unless they pass the work to a base that wasn't read. An object of unknown class has its `in` followed only if the task also calls a method on it that just that class has.
- A function under `@contextmanager` or `@asynccontextmanager` runs up to its yield before the body of the `with`, and the rest runs after it. On an exit stack, the rest runs when that's closed. Each half of an async one is a pause as an await is, but just letting go of a lock isn't.

### Exceptions
- A bare `abort(...)` that isn't defined in the files read, `flask.abort`, `quart.abort` and `sys.exit` end the path as `raise` does. Other unread calls, such as `transport.abort()`, return. Neither aborting nor raising is an action, and a method that only aborts can be abstract.
- `contextlib.suppress` catches what its body raises, as `except` does. No other manager that wasn't read catches anything.
- A `raise` or an `assert` goes only to the handlers that may catch it, by the classes that were read and Python's own. A class that wasn't read is caught by its own name, by `Exception`, and by any other class of its package. If the code doesn't show which class is raised or caught, it may be any.
- In a `try` or under `suppress`, a pause or a call may raise anything. A helper that checks, or whose answer is tested there, doesn't raise before its check, or before the checks that come straight after it.
- A helper that raises on a failed check guards the rest of its caller. Further up, or if the helper can return before the check, only a write of the field relies on it.
- In a `try`, a helper's check counts as it would if it were written out, unless a handler catches what the helper raises, and goes on. Then it guards nothing after the `try`, and isn't a second check on the way to that handler.

### Shared data
- Attributes with one name are the same field unless their classes are known, neither inherits from the other and no class inherits from both. A common parent isn't enough. Items are the same unless both keys are written out and differ.
- A container that's passed in from unknown code is matched by its parameter's name. Such a dict is also matched by its string keys.
- An object that a task makes is its own until it's stored in shared data, given to another task or used by a nested function. Shared data that's put in it stays shared, and so does a container that its class keeps, unless that's an annotated default under a base class that wasn't read.
- An attribute that's only ever assigned None or one global is a second name for that global, as after `self.pending = JOBS` or `self.lock = LOCK`. The assignments that count are those in classes that share the field, those on objects of unknown class, and a dataclass's parameter. `JOBS if is_on else None` counts as assigning each.
- On an object of unknown class, an attribute is the global if all attributes of that name are. If only some classes' are, it may be any of those containers. A lock is matched so only if that object is kept in a variable that tasks share, so `courier.lock` doesn't become a global.
- Whether a second name is None is a fact of its own, which no check by another name checks again. Assigning it None, other than in its class's body or constructor, also competes with checks of what's inside it.
- A function under `@cache` or `@lru_cache` gives every task the same object for the same arguments, so that's shared as a global is, and a lock from it is one lock. Its arguments pick the object as keys pick an item, by the parameters that they're for, and a cached method's object is like an attribute of its self.
- A function under `@lru_cache(maxsize=0)` isn't cached, and one that returns a global gives that global. An attribute or a global that's only ever assigned the call of a cached function with no parameters is a second name for its object.
- A future's `set_result`, `set_exception` and `cancel` write what `done()` and `cancelled()` check, and nothing else. Futures are matched as containers are, and one that a task makes is also known by the place that it's first stored in.
- A plain variable of a module that wasn't read isn't shared data, and nor is a container that such code returns.

### Checks
- A check is an `if`, a `while`, an `assert`, a `match`, an operand of `and` or `or`, a search loop or a caught lookup. A condition counts as checking all that it mentions.
- A lookup is caught if a handler of its innermost `try` has the bare name KeyError, IndexError or LookupError.
- A search loop is a `for` that tests its items, and on a match raises, returns, breaks or sets a flag. It checks its container as `any(...)` does, the first time or again, and step 1 is the `for` line.
- A search's raise, return, break or flag has to be inside a test of an item, or that has to be the last test before it. A helper that raises counts if the loop does nothing but check. A flag is a local variable that's set to a constant or starts as one, other than a count or a sum, and its loop is a check only if the flag is tested.
- Awaiting `wait_for(predicate)` on any object checks what that function, lambda or method does, once the wait is over.
- A value that's read again is a second check only on the paths that test it, and only from the test on. If there's a pause between the two, it counts from the read.
- A second check has to read the same field of the same object, with the same key. `setdefault`, `discard` and `pop` with a default check for themselves.
- A check of one item checks its container again, unless the first check was of its `len`. A check of the container doesn't check an item again. `if cache[key].expired` isn't reported after `key in cache` and a pause, though the key may be gone.
- A caught lookup whose value is written back untested, as in `stock[sku] -= 1`, checks again only what asked whether the item's there: `in`, `get(key) is None` or another caught lookup.
- The same call with the same arguments is taken to give the same object, and so are two loops over one container.
- `self.reply.done()` reads two facts: which future that is, and whether it has ended. Only `done()` or `cancelled()` checks the second again, and a task that ends or replaces the future has settled it. A late `cancel()` is harmless, so none relies on it.
- A task that writes the field itself has settled its check, and what it does afterwards isn't reported.

### Actions
- In order of preference, the action that's named is: a write of the field that the check lets through; a write of the field that's worked out from the read; looking inside what was checked; or any other change to the checked object, or call that's given it or one of its fields. For `parcel.van.driver`, the checked object is the van.
- Awaiting what was checked, entering it by `with` or looping over it counts as looking inside it, when the competing write replaces the field itself or an object on the way to it. So does looping over a copy or a view that's made after the pause, such as `list(self.jobs)`.
- After an `if`, a write of the checked field or a look inside it is an action if a branch can end with a pause since its last check, and without having written the field. Nothing else there is. That lasts past a helper's return, and goes for the cases of a `match`, but not for `and`, `or` or a conditional expression.
- A call that's a statement of its own counts whatever it's given, in the function that made the check, unless the check is a `while` loop's test.
- Printing, logging, waiting and string methods aren't actions. Those go by names, such as `logger.info`, `log_booking` and `wait_for_turn`, but not `log_in` or `add_to_wait_list`.
- If the task may go on to check the fact again, only a write of the field is an action.

### Findings
- A read gives at most one finding in each task, or one for each branch that tests its value later. Reads with the same pause and action, over fields of one name, share one. The marked ones share one and the unmarked ones another.
- That field is the one of the nearest competing write. Blank lines don't count toward the distance, and nor do the lines of a mark that stands above its code. Other comments do. Of that field's writes, a story names the nearest by line number.
- What a `match` tests is called `subject`, as in `subject.courier`, in both a story and an entry.
- A story names a lock as the task takes it, whatever other names it has. A lock that a constructor was given goes by the parameter, unless only the attribute's name shows it to be a lock.

### What's a lock
- A lock is an object of a class whose name ends in Lock, a Condition or a Semaphore of 1. So is anything else that has the word lock, locks or mutex in its name, unless it's known to be a container or another library's object.
- A lock's name may be that of the attribute that keeps it, of the parameter that it came in by, or of a string key that's written out, whose words may also be joined by `-`, `.`, `:`, `/` or a space. If any code puts an RLock, a larger Semaphore or another library's object under that key, in any container, the key gives no lock.
- A `threading.RLock` or a `multiprocessing.RLock` lets in every task of its thread, so it's no lock, and nor is a `threading.Condition` that makes or is given one. On an object of unknown class, a lock that's taken without `await` or `async` counts as an RLock if any class has one by that name.
- `lock` and `Condition(lock)` are one lock.
- A lock that a task makes and keeps to itself protects nothing. Nor does one that's new in each run, because every way to taking it stores a new one, or a new container of them, with no check of that place first. That's not so in a task that runs once, outside a loop, or in an object that the task made.

### When a lock is held
- A lock may be taken by `with`, by `acquire()`, through an exit stack, by a class's `__aenter__`, by a caller or by a decorator's wrapper. One on an exit stack is held until the stack's block ends, or the stack is closed.
- A lock needs its `acquire()` awaited if it's asyncio's, trio's or anyio's, or its class's `acquire` is async. It's held only from that await on, which may be of a task or a `gather` that was given the call. A lock that's known only by its name is taken by the call.
- A task that chooses between two differently named locks, or between a lock and something else, holds neither for certain, so neither protects.
- Putting two objects or keys in order and locking both counts as locking each.
- Waiting on a Condition lets go of it, and of the lock that it was given. If the task doesn't hold the condition by name, and the code doesn't show its lock, the wait lets go of every lock.
- A class's `__aenter__` and `__aexit__`, or `__enter__` and `__exit__`, are followed only if the first takes a lock or the object was made with one. That lock is held until `__aexit__` lets go. One that lets go of any lock or calls unread code is taken to let go of all that were taken, and one that just lets go isn't a pause. If such objects are given different locks, each has its own.
- A lock that a decorator's wrapper holds at every call of the function, and until the call is done, counts as held by that function. One that the decorator makes is another lock for each function. Only `@` lines count as decorating, and a decorator that wasn't read protects nothing.
- Waiting for a decorator's lock is a pause for the caller, at the line of the call. A story names it only if no other pause will do.

### Which lock protects what
These apply however a lock is named or taken.
- If the code shows that both tasks get the same lock, it protects any data. It does for a global, or for a parameter that's given one object wherever the task is started.
- A lock that's picked by a key that isn't written out, or from a parameter other than `self`, protects only data that's picked by the same thing, directly or through other names and calls. So `parcel.lock` and `locks[parcel.id]` protect `parcel.courier`, and `locks[sku]` protects `stock[sku]`. `courier.lock` and `locks[user]` protect neither, and `locks[order.user]` doesn't protect `stock[order.sku]`.
- A lock with several keys protects only data that they all pick. Both tasks have to pick it in the same way, so `locks[parcel.id]` isn't `locks[parcel.zone]`.
- `self.lock` protects that object's own data. It protects other data too, unless one function, or one file's top level, makes several objects of that class, by making two or by a loop, even through a helper. An object of a subclass counts for its base class.
- Where the rules for `self.lock` clash, what the code shows wins. It doesn't protect other data if tasks are started on objects that two functions made, or where one task holds the lock of the object with the field and the other writes that field under another object's.
- A method that's called on a parameter holds a lock that's picked from that parameter, even though it writes `self.lock`.
- The locks of separately made objects are different locks, where the code shows that. The items of a `defaultdict` count as separately made.
- What a class keeps for all its objects, or what one function gives to several of them, isn't any one's own data. A lock that's kept so is one lock.
- A lock that's itself passed in, to a task or a constructor, is matched by its parameter's name, or by where its starter keeps it. After `self.lock = given`, it's also known by the attribute's name.
- `request.app["lock"]` protects just what `request.app.lock` would.
