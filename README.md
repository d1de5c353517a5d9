# Stale Check Finder

Finds places where an asynchronous Python task checks shared data, pauses, and then acts on a fact that another task may have changed. It reads your code with Python's `ast`, and never runs it.

## Running it
Building needs Python 3.11 or later. The program needs the folder tmp/main.foreign beside it, and understands the syntax of the Python that built it.

    stet build
    tmp/main examples

Give it any number of files or folders, which it reads as one program. It exits with 0 if it finds nothing, 1 if it finds something, and 2 if anything couldn't be read. The example prints:

```text
examples/dispatch.py:13: parcel.courier may be stale by line 15

  Task A: Dispatcher.dispatch           | Task B: Dispatcher.dispatch, a second run
  --------------------------------------+------------------------------------------
  1. checks parcel.courier (line 13)    |
       if parcel.courier is None:       |
  2. pauses (line 14)                   |
       route = await plan_route(parcel) |
                                        | 3. writes parcel.courier (line 15)
                                        |      parcel.courier = courier
  4. writes, trusting step 1 (line 15)  |
       parcel.courier = courier         |

examples/dispatch.py:27: self.free_vans may be stale by line 29

  Task A: Dispatcher.load                | Task B: Dispatcher.lend_van
  ---------------------------------------+-----------------------------------
  1. checks self.free_vans (line 27)     |
       if self.free_vans:                |
  2. pauses, holding lock (line 28)      |
       await plan_route(parcel)          |
                                         | 3. writes self.free_vans (line 36)
                                         |      return self.free_vans.pop()
  4. writes, trusting step 1 (line 29)   |
       parcel.van = self.free_vans.pop() |

  The lock doesn't help, since the tasks don't both hold the same one.

2 stale checks in 1 file.
```

To mend a finding, check again after the last pause, claim the data before the first, or hold one lock from the check to the action and around every write.

## What it sees
- **Facts** about attributes, globals, closures' variables and the items of containers. They're followed through local variables, flags, helpers, properties and imports.
- **Pauses** at `await`, `async for`, `async with` and an async generator's `yield`.
- **Actions** that write the field or look inside it, or that a check lets through. A value that's read, kept over a pause and written back counts too.
- **Locks** taken by `with`, by `acquire()` or by a caller.

It goes by classes and names, and doesn't work out what conditions mean. So a finding is an interleaving that the code seems to allow, and a clean run isn't a proof. For instance, it reports code that keeps other tasks out with a flag of its own. NOTES.md has the exact rules.

## What's proved
The program turns each task into a graph of reads, pauses, writes and calls, and searches that. Each finding is checked on every run before it's printed, and the program stops if one fails. It's proved that no finding skips the check, and that for any that passes, in those graphs:
- There's a read, a later pause and a later action on one path, and another task, or a second run, writes a field that may be the one that was read.
- The fact isn't checked again on that path after the pause.
- The write isn't locked out of the pause.

It's also proved that a write is locked out only if both tasks hold what may be the same lock.

## What's only tested
- Turning Python into those graphs, which includes working out tasks, shared objects and locks.
- The rules that the proofs rest on: when two fields or locks may be the same, when a read repeats another, and when an action relies on a read.
- That a lock which both tasks hold does protect.
- That no race is missed. The search is compared with trying every path. The whole program is compared with real runs of 1,500 generated pairs of tasks, in test/interleavings.py.
- Reading files, printing stories and the exit codes.

A project of a thousand small files takes about three seconds. Python's library and many large packages, read at once as 11,650 files, took under four minutes and 3.7 GB.
