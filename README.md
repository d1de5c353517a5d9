# Stale Check Finder

This command finds a common bug in asynchronous Python. A task checks some shared data, pauses at an `await`, and then acts as if the answer still held. But another task may have changed the data during the pause. That's how two couriers get sent for one parcel.

It follows facts about attributes, globals, closures' variables and the items of containers, through your own helpers and across files. It allows for locks and for second checks. It only reads your code, and never runs it.

## Running it
You need Stet, and Python 3.11 or later. From this folder, build the program and try it on the example:

    stet build
    tmp/main examples

It tells each finding as a story in four steps, with one column for each task:

```text
examples/dispatch.py:13: parcel.courier may be stale by line 15

  Task A: Dispatcher.dispatch           | Task B: Dispatcher.dispatch, a second run
  --------------------------------------+------------------------------------------
  1. checks parcel.courier (line 13)    |
       if parcel.courier is None:       |
  2. pauses (line 14)                   |
       route = await plan_route(parcel) |
                                        | 3. writes parcel.courier (line 15)
                                        |      parcel.courier = courier
  4. writes, trusting step 1 (line 15)  |
       parcel.courier = courier         |

examples/dispatch.py:27: self.free_vans may be stale by line 29

  Task A: Dispatcher.load                | Task B: Dispatcher.lend_van
  ---------------------------------------+-----------------------------------
  1. checks self.free_vans (line 27)     |
       if self.free_vans:                |
  2. pauses, holding lock (line 28)      |
       await plan_route(parcel)          |
                                         | 3. writes self.free_vans (line 36)
                                         |      return self.free_vans.pop()
  4. writes, trusting step 1 (line 29)   |
       parcel.van = self.free_vans.pop() |

  The lock doesn't help, since the tasks don't both hold the same one.

2 stale checks in 1 file.
```

To mend a finding, check again after the last pause, claim the data before the first pause, or hold one lock from the check to the action and around every write.

To check your own code, give it any number of files or folders, which it reads as one program. It exits with 0 if it finds nothing that you haven't accepted, with 1 if it does, and with 2 if anything couldn't be read.

The program needs the folder tmp/main.foreign beside it, and understands the syntax of the Python that built it. NOTES.md has the exact rules for what counts as a task, a check, an action and a lock.

## What's proved
The program turns each task into a graph of reads, pauses, writes and calls, and then searches the graphs. The proofs are about that search, in runs that finish. They take the graphs as given, so **a clean run doesn't prove that your code is safe.**

**Every finding is a race in the graph.** That's checked on every run, and the program stops before it prints anything if a finding fails. It's proved that no finding skips this check, and that one passes exactly when all of these are true:
- One path has a read, then a pause, and then an action that relies on the read.
- Another task, or a second run, can write what may be the same field during that pause, and no lock keeps it out. If the action only awaits, enters or loops over what was read, a write of just its items doesn't count.
- The task doesn't check the fact again on that path after the pause. Nor does it write the field itself before the action, or replace the future that it asked.

**A read with a plain race always leads to a finding,** however many tasks there are. That finding tells one of the read's races, and may name another read with the same pause, action and field name. No two findings share all three, unless just one of them is marked. A race is plain if its action comes later in the code than its read, the read isn't made again on the way, and the action is one of these:
- It writes the field, and the check let it through.
- It writes back a value from the read, with no fresher value and no check of the written place on the way.
- It's anything else that the check let through, and the task has no second check later in its code.

**The search keeps to its rules** for which fields may be the same, which objects are told apart, what's a second check, what relies on a read, and when a task races with its own second run. Each rule is written a second time for the proofs. For instance, the same check made again always counts as a second check, and a read of an unrelated object, key or field never does.

**A lock keeps a write out exactly when the graph shows that both tasks hold that lock.** It never counts if something that varies, and doesn't go with the data, picks it.

**Marks and lists accept only the findings that they name.** A mark that isn't commented out is for the first line of code at or below it, and accepts exactly the findings whose step 1 is there. An unmarked read with a plain race still leads to an unmarked finding. A mark counts as used if its line has a plain race, and is left over if it has no race. Each line of a list accepts one finding with that entry, and a list of just the findings' entries leaves nothing over, in any order.

**The exit code is right** for the number of findings that are told, and for whether anything was noted as unread.

## What's only tested
- **Understanding your Python is only tested.** That's all the work of making the graphs: finding tasks, checks, pauses and writes, following calls and exceptions, and telling which objects are shared and which locks are held. Where it's wrong, a race is missed or safe code is reported.
- The search is tested to find the races that aren't plain, and to propose none that fails the check. It's compared with trying every path, pause and write, among up to seven tasks.
- The whole program is compared with real runs of 9,000 generated pairs of tasks, in test/interleavings.py and test/locks.py. Each story must be that of a real run, and a pair that races must get at least one.
- Finding marks, telling which are commented out and which lines hold code, wording and reading entries, and printing leftovers are tested on 600 generated files, in test/accepting.py. That script also tests that marks, lists and plain runs agree, even after blank lines are added.
- Reading files, noting what couldn't be read, counting findings, choosing a story's lines and printing it are only tested.
- That your code isn't run is only tested. That it isn't changed is enforced as the program runs, since package.stet lets it only read.

`stet prove --thorough` checks the proofs, and `stet test --thorough --scripts` runs the tests.

## Accepting findings
You can accept a finding that's harmless, or that you'll mend later. It then isn't printed, and doesn't cause exit code 1. The last line counts such findings, as in `1 stale check in 2 files (3 accepted).`

To accept one for good, put a mark with a reason at the end of the line of its step 1, or above that line:

    if parcel.courier is None:  # stale-ok: one worker for each parcel

    # stale-ok: the queue gives each parcel to one worker
    if parcel.courier is None:

A mark above is for the next line of code, past any comments and blank lines. It doesn't cover a block or a function that begins there. So in a wrapped condition, put it inside the brackets.

To guard a project that already has findings, list them once, and commit the list. Then run with that list on every change, to be told only of the others:

    tmp/main --list examples > known.txt
    tmp/main --known known.txt examples

`--list` exits with 0, unless something couldn't be read. Each line of the list is an entry that accepts one finding. It has no line numbers, so it outlasts moving code within its function. Editing the line of step 1, 2 or 4 brings the finding back.

When you mend a finding, delete its mark or its entry, since that could hide a race that comes back. Until you do, each run prints `PATH:LINE: nothing to accept`.

## Limits
The program goes by classes and names, and doesn't work out what conditions mean. So a finding is an order of events that the code seems to allow. Annotating a parameter with its class often helps.

### Paths and file names
- **The findings can depend on how a folder's path is written,** since imports are matched against it. `..` or `.` can lose findings, with no message. So run it from above your package, and give the package's name.
- **A file that's named like a library hides that library.** With a stray backends/asyncio.py, in a folder that isn't a package, asyncio's locks aren't recognized. That can add findings or hide them. Leave such a file out.

### Races that it misses
- **Two common races have no check to find.** One is a pause in a loop over a shared dict, which another task changes. The other is sending a copy before clearing, as `await save(list(self.buf))` and then `self.buf.clear()` do.
- **Some checks aren't seen.** It misses a check in a generator function, or in a lambda such as `filter(lambda van: van.free, vans)`. It also misses `seats.issubset(free)`, a class's own `__len__` and a lookup under `suppress(KeyError)`. A guard is missed if it leaves by a call that wasn't read, other than `abort` or `sys.exit`. On an object of unknown class, `in` and some methods aren't followed.
- **Some writes and actions aren't seen.** It doesn't take `popitem(last=False)`, `+=` on a local name for a shared list, or a callback such as `tasks.discard` for a write. After a check for None, it doesn't take `.get(key)`, `.wait()`, `len` or unpacking for an action. It can also miss a race whose pause is inside a comprehension.
- **Too much counts as a second check.** Any test of the field or of something inside it counts, even if it asks something else, is skipped by an `and`, or has its answer ignored. On an object of unknown class, so does a check that only another class's method of that name makes, or that the method makes on only some paths.
- **Code that wasn't read is taken to do little.** It changes an object only by a container's methods or a future's. An exception isn't known to be ignored if it's caught by an unread manager, or by a base class that only such code shows. Databases and files aren't shared data.
- **Objects can be confused.** A write is missed if it goes through a second name for a container or a future, as after `self.pending = self.jobs`, unless that name only ever holds None or one global. The results of two calls of `random.choice(vans)` look like one object. A write is also missed if it's to a base class's dict through another subclass, or to an object that's annotated with a Protocol or with two classes.
- **Some tasks are taken to run only once,** though they may overlap. That happens to a handler that's named `main`, and to a method whose task is kept in an attribute.
- **Two locks can pass for one.** `order.lock` passes for `stock[order.sku]`, though two orders may have one sku. Locks of one name pass for one if they're passed in, if their objects both go with the data, or if nothing visible picks their object. So does each `self.lock` of objects that are made one at a time, or by unread code.
- **A lock can count though it keeps nobody out.** A lock that a constructor makes only sometimes counts as held, as after `self.guard = nullcontext() if parallel else Lock()`. So does a reader's lock, an RLock that's passed in or comes from a factory, and an `acquire()` that isn't awaited on a lock that isn't shown to be asyncio's. The same goes for a lock that's replaced on only some paths or by a task that doesn't take it, or that a cache drops.
- **A locking decorator counts even above a route,** such as `@app.post(...)`, though the route then runs without the lock. Write it below the route.

### Safe code that it reports
- **It doesn't see other ways of keeping tasks apart,** such as a flag of your own, callers that always pass the same object, or objects that are each given only their own data.
- **Some second checks aren't seen.** It doesn't see one whose key comes from a constructor, as in `UUID(key) not in cache`, so put the key in a variable first. Nor does it see a `del` whose KeyError is caught, or a check that gets to the object another way, as `all(van.free for van in (a, b))` does. On an object of unknown class, the field that another class's method of that name checks has to be checked again too.
- **One lock can pass for two.** That happens after `self.lock = shop.lock`, and where the lock and the data are picked by `parcel.id` and `parcel.code`. It also happens where several objects are given one lock, and just one task takes it from the object that has the data.
- **Some locks aren't seen to be held.** It loses a lock that's taken in a loop or kept by `pop_all()`. It can also lose one if the code doesn't show the class of the exit stack or the object that takes or keeps it. A caller's lock doesn't cover an async generator, or a coroutine that it gives to `gather`.
- **Some private data is taken to be shared,** such as `**kwargs`, or a `__private` name that a class and its subclass both use.

### What accepting can hide
- A new competing write doesn't bring an accepted finding back, and a mark in a helper covers its future callers too.
- If you delete or comment out a check and leave the mark above it, that mark is for the next line of code.
- An entry can cover a check that's added later with the same pause, action and field name. It can also hide a second pause and action under its own check.
- A list works only if paths are given as they were for `--list`. Rarely, moving code brings a finding back, by changing which write is nearest.

### Speed
On a machine with four cores, Python's own asyncio (33 files) takes about a second, and a thousand small files take about three. Some code is much slower for its size, and trio (129 files) takes about ten seconds.
