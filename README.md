# Stale Check Finder

Finds places where an asynchronous Python task checks shared data, pauses, and then acts on a fact that another task may have changed. It reads your code with Python's `ast`, and never runs it.

## Running it
Building needs Python 3.11 or later. The program needs the folder tmp/main.foreign beside it, and understands the syntax of the Python that built it.

    stet build
    tmp/main examples

Give it any number of files or folders, which it reads as one program. It exits with 0 if it finds nothing that you haven't accepted, 1 if it does, and 2 if anything couldn't be read. The example prints:

```text
examples/dispatch.py:13: parcel.courier may be stale by line 15

  Task A: Dispatcher.dispatch           | Task B: Dispatcher.dispatch, a second run
  --------------------------------------+------------------------------------------
  1. checks parcel.courier (line 13)    |
       if parcel.courier is None:       |
  2. pauses (line 14)                   |
       route = await plan_route(parcel) |
                                        | 3. writes parcel.courier (line 15)
                                        |      parcel.courier = courier
  4. writes, trusting step 1 (line 15)  |
       parcel.courier = courier         |

examples/dispatch.py:27: self.free_vans may be stale by line 29

  Task A: Dispatcher.load                | Task B: Dispatcher.lend_van
  ---------------------------------------+-----------------------------------
  1. checks self.free_vans (line 27)     |
       if self.free_vans:                |
  2. pauses, holding lock (line 28)      |
       await plan_route(parcel)          |
                                         | 3. writes self.free_vans (line 36)
                                         |      return self.free_vans.pop()
  4. writes, trusting step 1 (line 29)   |
       parcel.van = self.free_vans.pop() |

  The lock doesn't help, since the tasks don't both hold the same one.

2 stale checks in 1 file.
```

To mend a finding, check again after the last pause, claim the data before the first, or hold one lock from the check to the action and around every write.

## Accepting findings
An accepted finding isn't printed, and doesn't cause exit code 1. The last line counts them, as in `1 stale check in 2 files (3 accepted).`

To guard a project that already has findings:

1. Mark each that you've judged harmless, at the end of the line of its step 1 or above that line. A mark needs a reason that begins on its own line.

       if parcel.courier is None:  # stale-ok: one worker for each parcel

       # stale-ok: the queue gives each parcel to one worker,
       # and it keeps the parcel until that's delivered
       if parcel.courier is None:

   A mark on a line of its own is for the next line of code, past any comments and blank lines. It's for that one line, and not for a block or a function that begins there. So in a wrapped condition, it goes inside the brackets:

       if (
           courier
           # stale-ok: one worker for each parcel
           and parcel.courier is None
       ):

   After code, a mark may follow another comment. On a line with no code, it has to come first. One that follows another comment there accepts nothing, and is told as left over, so commenting out a marked line doesn't hide the next check.

2. List the rest, and commit the list. `--list` exits with 0, or with 2 if anything couldn't be read.

       tmp/main --list app > known.txt

3. Run this on every change. It tells only the findings that are new.

       tmp/main --known known.txt app

4. When you mend a finding, delete its mark or its entry. Until then, the run prints `PATH:LINE: nothing to accept`, since it could hide a race that comes back. That doesn't change the exit code, and isn't printed if anything couldn't be read.

An entry is the fact and steps 1, 2 and 4, with no line numbers:

    self.van | app/depot.py Depot.hire: if self.van is None: | app/depot.py Depot.hire: van = await find_van() | app/depot.py Depot.hire: self.van = van

So it outlasts moving or indenting code within its function, and editing one of its three lines brings the finding back. Each line of the list accepts one finding. You can add blank lines, and comments that begin with `#`.

The limits are:
- A new competing write doesn't bring an accepted finding back.
- A mark in a helper covers future callers too.
- If you comment out or delete a check and leave the mark above it, that mark is for the next line of code.
- Paths must be given as they were for `--list`.
- Checks with the same pause, action and field name share one finding. So an entry can cover a check that's added later, though a mark can't.
- Which checks share one can depend on which write is nearest, so moving code can rarely bring a finding back. Blank lines and the lines of a mark don't count for that, though other comments do.

## What it sees
- **Facts** about attributes, globals, closures' variables and the items of containers. They're followed through local variables, flags, helpers, properties, imports and a class's own `__contains__`.
- **Mixins.** Two classes share their fields when some class inherits from both. A common parent isn't enough.
- **Second names.** An attribute that's only ever assigned None or one global is that global, as after `self.pending = JOBS`.
- **Cached functions.** One under `@cache` or `@lru_cache` gives every task the same object for the same arguments, so that's shared as a global is.
- **Search loops.** A `for` that tests its items, and on a match raises, returns, breaks or sets a flag, checks its container as `any(...)` does, as a second check too. Step 1 is the `for` line. Other loops aren't checks.
- **Pauses** at `await`, `async for`, `async with` and an async generator's `yield`.
- **Actions** that write the field or look inside it, or that a check lets through. A value that's read, kept over a pause and written back counts too.
- **Actions after an `if`.** A write of the checked field or a look inside it counts there, just as it would at the end of the branch that paused. Other calls there aren't actions.
- **Uses.** Awaiting what was checked, entering it by `with` or looping over it counts as looking inside it, when the competing write replaces the field itself.
- **Locks** taken by `with`, by `acquire()`, through an exit stack, by a class's `__aenter__`, by a caller or by a decorator's wrapper.
- **Guards that abort.** A bare `abort(...)` that isn't defined in the files read, `flask.abort`, `quart.abort` and `sys.exit` end the path as `raise` does. Other unread calls, such as `transport.abort()`, return.
- **Helpers in a `try`.** A helper's check counts there as it would if it were written out, unless a handler catches something that the helper raises, and goes on.
- **Futures.** `set_result`, `set_exception` and `cancel` write what `done()` and `cancelled()` check, and nothing else. A late `cancel()` is harmless, and isn't reported.
- **Sizes.** Asking for one key is no second check of a container's `len`.
- **Updates.** Where a KeyError is caught, the lookup in `stock[sku] -= 1` and the like is a second check of `sku in stock`, but not of the item's value.

It goes by classes and names, and doesn't work out what conditions mean. So a finding is an interleaving that the code seems to allow, and a clean run isn't a proof. For instance, it reports code that keeps other tasks out with a flag of its own.

It can also lose track of an object that has two names:
- It misses a write through any other second name for a container or a future, as after `self.pending = self.jobs`, or where `self.pending` is also assigned something other than None.
- It misses a race where two objects look like one, as the results of two calls of `random.choice(vans)` do.
- It reports a second check that gets to the object another way, as `all(van.free for van in (a, b))` does.

It also misses a race where:
- The second check's answer is ignored, or that check only tests an item of what was checked, or searches it for something else.
- A helper's exception is ignored by a handler for one of its bases, and that's in a library that wasn't read.
- A guard leaves by any other call that wasn't read, or the code goes on because an unread manager other than `suppress` caught an exception.
- Code that wasn't read changes an object, by any method but a container's or a future's.
- The class of what's after `in` isn't shown, so that its `__contains__` can't be followed.

NOTES.md has the exact rules.

## Methods of one name
Where an object's class isn't shown, and up to eight classes have a method or property of that name, using it checks all that any of them checks. That goes for second checks too. So if `Parcel` and `Van` each have an `is_free`, `parcel.is_free()` checks both the courier and the driver.

The limits are:
- With nine or more such classes, it checks nothing. A class that only inherits the method doesn't count.
- Nor does it for a name that containers, strings, files or locks commonly have, such as `get`, `pop`, `read` or `close`.
- Safe code can be reported for another class's field, which the task doesn't check again.
- A race is missed if only another class's method checks the fact again, or if the method does so on only some paths.
- Inside such a method, a first check is found through about 300 statements of helpers and two more such uses, with no message if there are more. A second check counts however deep it is.

Annotating the parameter shows the class, and lifts these limits.

## Which lock protects what
A lock protects only when both tasks hold that very lock. Code can't always show which lock a task gets, so the rule is:

- **A lock that's picked** by a key that isn't written out, or from a parameter other than `self`, protects only data that's picked by the same thing, directly or through other names and calls. So `parcel.lock` and `locks[parcel.id]` protect `parcel.courier`, and `locks[sku]` protects `stock[sku]`. `courier.lock` and `locks[user]` protect neither.
- **If the code shows that both tasks get the same lock,** it protects any data. It does for a global, or for a parameter that's given one object wherever the task is started.
- **`self.lock`** protects that object's own data. It protects other data too, unless one function, or one file's top level, makes several objects of that class, by making two or by a loop.
- **The locks of separately made objects** are different locks, where the code shows that.
- **A lock that's itself passed in,** to a task or a constructor, is matched by its name, or by where its starter keeps it.
- **A lock may be known by its name alone,** if that has lock in it. That goes for `self.lock` after `self.lock = given`, and for a key that's written out. `request.app["lock"]` protects just what `request.app.lock` would.
- **A lock that a decorator's wrapper holds** around the call counts as held by the decorated function, by the same rule. A decorator that isn't in the files that are read protects nothing.
- **A lock from a cached function** is one lock for the same arguments, which pick it as keys do.
- **One lock may have several names.** After `self.lock = LOCK` those are one lock, by the rule for second names, and so are `lock` and `Condition(lock)`.
- **A lock on an exit stack** is held until the stack's block ends, or the stack is closed.
- **A lock that a class's `__aenter__` takes** is held until its `__aexit__` lets go.
- **A `threading.RLock`** lets in every task of its thread, so it counts as no lock.
- **An asyncio lock** isn't taken by an `acquire()` that's never awaited.
- **A lock that each run makes anew** and stores before taking it protects nothing. One that's made only when there's none does protect.
- **Waiting on a `Condition(lock)`** lets go of `lock`.

These all apply however a lock is named or taken.

The rule has limits. It misses a race where:
- The same thing picks the lock and the data, but other things lead to that data too. `order.lock` passes for `stock[order.sku]`, though two orders may have one sku.
- Two objects both go with the data, and their locks have one name, as `tills[sku].lock` and `shop.till.lock` do for `shop.counts[sku]`. The items of a `defaultdict` are told apart.
- Several objects are made by code that wasn't read, or one at a time by a function that's run many times, and each holds its `self.lock`.
- Two different locks are passed in under one name, as `ann.lock` and `bob.lock` may be.
- An `acquire()` isn't awaited, and the code doesn't show that the lock is asyncio's.
- Nothing visible picks the lock's object, as in `(await next_courier()).lock`.
- The lock lets two tasks in, as a reader's lock does, or an RLock that's passed in or made by a factory.
- The lock is replaced on only some paths, or by a task that doesn't then take it.
- A cache is cleared or drops a lock that's held, so that the next task gets a new one.
- A locking decorator is written above a route, as `@locked` may be above `@app.post(...)`. It's taken to protect even there, though the route then runs without the lock. Write it below the route.

It reports safe code where:
- Callers that weren't read always pass the same object or key.
- The lock and the data are picked by different things that always go together, such as `parcel.id` and `parcel.code`.
- Several objects are made, but each is only ever given data of its own.
- One lock has two names in any other way, as after `self.lock = shop.lock`.
- Several objects are given one lock, and just one of the tasks takes it from the object that has the data.
- An object whose `__aenter__` takes a lock, or whose attribute is a global lock, is passed in and the code doesn't show its class.
- Locks are taken in a loop, or put on an exit stack that the code doesn't show to be one, or held past the block by `pop_all()`.

## What's proved
The program turns each task into a graph of reads, pauses, writes and calls, and searches that. The proofs are about that search, in runs that finish. Each rule below is written a second time for them, with none of the code that it judges.

**Understanding your Python is only tested,** and every rule below takes the graph as given. The graph says what's a check, a pause, a write or a use, and which actions a check lets through. It also says which tasks can overlap, which objects are the same or are a task's own, which locks are held and what picks them. Where it's wrong, a race is missed or safe code is reported. REVIEWS.md has examples of both, in ordinary code.

**Every finding is a race in the graph.** That's checked on every run before anything is printed, and the program stops if a finding fails. It's proved that no finding skips the check, and that one passes exactly when:
- There's a read, a later pause and a later action that relies on the read, on one path.
- Another task, or a second run, writes a field that may be the one that was read, and can do so in that pause.
- The fact isn't checked again on that path after the pause.
- The task hasn't written the field itself, or replaced the future that it asked, before the action.
- The write isn't locked out of the pause.
- If the action only awaits, enters or loops over what was read, the write isn't just of that thing's items.

**A read with a plain race leads to a finding,** however many tasks there are. The finding has the pause, action and field name of one of that read's races, and may name another read that shares them. The read's other races needn't be told. No two findings have all three in common, unless just one of them is marked.

A race is plain if its action comes later in the code than its read, the read isn't made again on the way, and the action is one of these:
- A write of the field that the check let through.
- A write of a value from the read, with no fresher value and no check of the written place on the way.
- Any other action that the check let through, if the task has no second check later in its code.

**The rules that those rest on** are proved too: when two fields may be the same, when two objects are told apart, which checks are second checks, when an action relies on a read, and when a task races with its own second run. In particular:
- A field always matches itself, matching goes both ways, and not knowing an object's class hides no match.
- No object is told apart from itself, and two that are known to be made for different places always are.
- The same check made again is always a second check. It needn't ask the same question, so any test of that field counts. But an update's lookup is never a second check of a value. Telling which reads those are is only tested.
- A read of another object, key or field is never a second check, unless it's of something inside what was checked. A read of one key is never a second check of a `len`.

**A write is locked out exactly when both tasks hold one lock,** by the rule above and in NOTES.md. In particular:
- A lock protects if both tasks are shown to get the same one, or pick it from the data in the same way. That's `parcel.lock` for `parcel.courier`, and `locks[sku]` for `stock[sku]`. This leaves out the case where one task holds the lock of the object that has the field, and the other holds another object's.
- A lock never counts if its object or a key varies and doesn't go with the data.
- Nor do the locks of two objects that were told apart, unless each goes with its task's data.

**A mark accepts only the findings of one line.** Finding the marks, telling which come first on their lines, and telling which lines hold code, are only tested.
- A mark that comes first is for the first line of code at or below it, and accepts exactly the findings whose step 1 is there.
- An unmarked read with a plain race still leads to an unmarked finding.
- A mark counts as used if a read on that line has a plain race, and is left over if none has any race.

**A list accepts only the findings whose entries are in it,** one for each line, in order. A list of just the findings' entries, in any order, leaves nothing over on either side. Wording the entries is only tested. An entry can still hide a new race, such as a second pause and action under a listed check, since that gets no finding of its own.

**The exit code** is the one given above, for the number of findings that are told and whether anything was noted as unread. Counting and noting those are only tested.

## What's only tested
- Turning Python into those graphs, which includes working out tasks, shared objects, second names, cached functions, futures, guards that abort, which handlers catch what, search loops, methods of one name, locks and what picks them, and what's checked below a call that's too deep to follow.
- That the search finds the races that aren't plain, and never proposes one that fails the check. It's compared with trying every path, pause and write, among up to seven tasks.
- That the whole program reports what really races, and that a story's four lines are those of a run that does. Generated pairs of tasks are really run for that: 4,000 with different data, checks and actions in test/interleavings.py, and 5,000 that pick their locks in different ways in test/locks.py. Those ask for at least one story from a pair that races, and not for all of them.
- Which of several actions, pauses or writes a story names.
- Finding marks, telling which come first and which lines hold code, wording entries, reading the list, printing leftovers, and that blank lines change no entry. test/accepting.py accepts some or all of the findings in 600 generated files.
- That a mark above a line accepts just what it would at the end of that line, and that a plain run gives the same findings as `--list` and `--known`. The same script compares those.
- Reading each file once, following links, noting what couldn't be read, and printing stories.
- That your code isn't run. That it isn't changed is enforced as the program runs, since package.stet lets it only read.

A project of a thousand small files takes about three seconds. Python's library and many large packages, read at once as 11,650 files, took about seven minutes and 5.5 GB.
