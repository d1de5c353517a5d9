# Reviews

Each review describes the program as it was then. These have been mended since: 1, 2, 3, 16 and 17, `wait_for` in 12, the lock from `@cache` in 33, and commenting out a marked line.

## 2027-01-09, at 4a85979
I tried about 200 small hand-written programs, 4,000 random ones, odd encodings and file names, long and deeply nested functions, and a package beside and inside a copy of itself. On 637 real files, I added blank lines under a saved list, and put marks above lines and at their ends. Nothing panicked, and marks and lists kept their rules. The bugs are all in how Python is understood.

### Races that are missed, worst first
For each, the right answer is a finding and exit code 1, by rule 4 in NOTES.md. The program prints `No stale checks` and exits with 0. I ran the code in 1 to 9 under asyncio, and saw the harm that's named.

1. **The action comes after the `if`.** This is the usual mistake of waiting with `if` where `while` is needed. Two getters and one `put` raise IndexError.

       import asyncio
       class Pool:
           def __init__(self):
               self.cond = asyncio.Condition()
               self.items = []
           async def get(self):
               async with self.cond:
                   if not self.items:
                       await self.cond.wait()
                   return self.items.pop()
           async def put(self, x):
               async with self.cond:
                   self.items.append(x)
                   self.cond.notify_all()

   It needs no lock. Here two runs recall the old courier twice, and the first new one is replaced without a recall. It's found if the last line is indented.

       async def reassign(parcel, courier):
           if parcel.courier is not None:
               await recall(parcel)
           parcel.courier = courier

2. **A `try` that catches KeyError hides a `-=`.** Two runs leave the stock at -1. It's found with `except ValueError`, or with `stock[sku] = stock[sku] - 1`. It's also missed if the `try` is in a caller. NOTES.md counts a caught lookup as a check, but this one can't tell that the stock has fallen to 0.

       stock = {"a": 1}
       async def sell(sku):
           try:
               if stock[sku] > 0:
                   await charge()
                   stock[sku] -= 1
           except KeyError:
               return 404

3. **The check is a loop that searches by a field of each item.** Two runs register one name twice. It's found if the check is `any(user.name == name for user in users)`. It's also missed with `return`, a flag, `for … else`, or a dict's `values()`. README.md names such a loop only as a second check.

       users = []
       async def register(name):
           for user in users:
               if user.name == name:
                   raise ValueError("taken")
           await save(name)
           users.append(User(name))

4. **`popitem(last=False)` isn't a write,** though that's how an LRU cache evicts. `get` raises KeyError. It's found with `popitem()`. `Counter.subtract` and `heapq.heapreplace` are missed too.

       from collections import OrderedDict
       cache = OrderedDict()
       async def get(k):
           if k in cache:
               await save(k)
               return cache[k]
       def evict():
           cache.popitem(last=False)

5. **`.get(k)` on what was checked for None isn't an action.** It raises AttributeError. It's found with `self.cfg[k]`. `k in self.cfg` is missed too.

       class S:
           async def f(self, k):
               if self.cfg is not None:
                   await save()
                   return self.cfg.get(k)
           def close(self):
               self.cfg = None

6. **The check is in a generator.** Two runs hire one van. It's found if `free_vans` returns a list.

       vans = []
       def free_vans():
           for van in vans:
               if van.free:
                   yield van
       async def hire():
           for van in free_vans():
               await save(van)
               van.free = False
               return van

7. **The pause is in a comprehension.** The second `fetch` raises AttributeError. It's found if that's a `for` statement.

       class S:
           async def all(self, keys):
               if self.conn is not None:
                   return [await self.conn.fetch(k) for k in keys]
           def close(self):
               self.conn = None

8. **The check is a lookup under `suppress(KeyError)`.** Two runs load the key twice. It's found with `try` and `except KeyError`, and NOTES.md says that a lookup whose KeyError is caught is a check.

       from contextlib import suppress
       cache = {}
       async def get(k):
           with suppress(KeyError):
               return cache[k]
           cache[k] = await load(k)

9. **The check goes through a class's own `__len__` or `__bool__`.** With one item, two runs raise IndexError. It's found with `len(q.items)`.

       class Q:
           def __init__(self): self.items = []
           def __len__(self): return len(self.items)
           def take(self): return self.items.pop()
       q = Q()
       async def work():
           if len(q) > 0:
               await save()
               return q.take()

10. **The competing write is a container's method that's passed as a callback.** It's found with `lambda t: tasks.discard(t)`. `loop.call_later(5, self.jobs.pop, k)` is missed too.

        tasks = set()
        def spawn(t):
            t.add_done_callback(tasks.discard)
        async def first_name():
            if tasks:
                await save()
                return next(iter(tasks)).get_name()

11. **Two kinds of import lose a global of a file that was read.**
    - app/a.py is a script that has `import state`, checks `state.current`, pauses and uses it, and app/state.py clears `current`. That's found until an empty app/\_\_init\_\_.py is added.
    - With `try: from state import jobs` and `except ImportError: jobs = {}`, a stale `k in jobs` isn't matched with a `del jobs[k]` in state.py. It is with a plain import.

### Safe code that's reported
For each, the right answer is no finding. The program tells one, and exits with 1.

12. **A second check by `wait_for`, given a method** (rule 2). It's quiet with `lambda: self._has()`. A second check by `len(self)`, through the class's own `__len__`, is reported too.

        import asyncio
        class S:
            def __init__(self):
                self.cond = asyncio.Condition()
                self.items = []
            def _has(self): return bool(self.items)
            async def get(self):
                async with self.cond:
                    if not self.items:
                        await self.cond.wait_for(self._has)
                        return self.items.pop()

13. **An async generator that only runs under its caller's lock** (rule 3). It's quiet if `_pages` is a coroutine. An `@asynccontextmanager` that takes a lock, used as the decorator `@hold()`, protects nothing either.

        import asyncio
        class S:
            def __init__(self): self.lock = asyncio.Lock()
            async def _pages(self):
                if self.conn is None:
                    self.conn = await connect()
                yield self.conn
            async def show(self):
                async with self.lock:
                    async for page in self._pages():
                        print(page)

14. **A key's removal that catches its KeyError.** NOTES.md counts a caught lookup as a check, so this is checked again. `cache.pop(k)` is reported there too, and so is `del` under `suppress(KeyError)`.

        cache = {}
        async def drop(k):
            if k in cache:
                await save(k)
                try:
                    del cache[k]
                except KeyError:
                    pass

15. **Private names in two classes are taken for one field** (rule 1). `B.clear` writes `_B__conn`, and nothing writes `_A__conn`.

        class A:
            async def use(self):
                if self.__conn is not None:
                    await save()
                    return self.__conn.name
        class B(A):
            def clear(self): self.__conn = None

### For the owner to decide
These follow from what README.md, NOTES.md or the ticket says. I saw each, and each could hurt a user.
- **A list hides a new race under an old check.** List a check's finding, and then add an `else` branch below it with its own pause and write. `--known` exits with 0, since a check gives one finding. README.md's steps say that the run tells the findings that are new.
- **Commenting out a marked line moves its mark.** `# if parcel.van is None:  # stale-ok: one van only` accepts the next line's check, with no message.
- **Any test of the field counts as a second check.** So `a.spent = (a.spent or 0) + n` hides a stale check of a limit, and `print(parcel.courier or "nobody")` hides the spec's own example. After `if len(seats.get(k, [])) < 3` and a pause, `seats.setdefault(k, []).append(who)` isn't reported, and five runs booked five seats.
- **So does a test of something inside it.** After `if self.conn is not None` and a pause, neither `if self.conn.closed:` nor `row = self.conn.fetch()` with `if row:` is reported, though another task sets `conn` to None.
- **Only a caught KeyError, IndexError or LookupError is a check.** `try: return self._conn`, with `except AttributeError: self._conn = await connect()`, is missed.
- **A top-level `main` runs once,** even if it's a route or is given to `start_server`. So its race with a second request is missed.
- **A task whose handle is kept runs once for each object.** So `self.task = create_task(self._flush())` in a message handler hides a race between two flushes.
- **A coroutine that isn't awaited at its call holds no lock.** So `await asyncio.gather(self._connect(), ping())` inside `async with self.lock` is reported, though the lock is held throughout.

## 2027-01-09, a second review, at bcf702b
The code is the same as in the review above, so its bugs are still there, and the numbers go on from its list. I tried about 330 small programs on what it had left alone: finding methods and classes, imports and the form of a path, how locks are made, and keys. I also tried 19 shapes of large input, four real packages with their files in shuffled order, and lists and files that were piped in or cut short. Nothing panicked, and the order of files changed no entry. The slowest run took 7 s, for 800 services that each have a package named `app`.

### Races that are missed, worst first
For each, the right answer is a finding and exit code 1, by rule 4 in NOTES.md. The program prints `No stale checks` and exits with 0. I ran the code in 16, 17 and 19 to 29 under asyncio, and saw the harm that's named.

16. **Another class has a method of the same name.** This is the spec's own example, and two runs send two couriers. It's found if `Van.is_free` is renamed, or `parcel` is annotated. A subclass of Parcel that overrides `is_free` hides it too, so an unrelated edit can turn a failing run clean.

        class Parcel:
            def is_free(self): return self.courier is None
        class Van:
            def is_free(self): return self.driver is None
        async def dispatch(parcel, courier):
            if parcel.is_free():
                await save(parcel)
                parcel.courier = courier

    It also breaks rule 2. If the first check is `parcel.courier is None`, and `parcel.is_free()` checks again after the pause, that's reported.

17. **The shared object comes from a cached function,** which is a usual way to have just one. Two runs connect twice. It's found if `get_state` returns a global. It's also missed with `@cache`, or if the function returns a dict.

        from functools import lru_cache
        class State:
            def __init__(self): self.conn = None
        @lru_cache
        def get_state(): return State()
        async def handle():
            state = get_state()
            if state.conn is None:
                state.conn = await connect()

18. **The answer depends on how the folder is named.** Take empty files app/\_\_init\_\_.py and app/sub/\_\_init\_\_.py, and the two below. In app/sub, the path `../../app` gives the finding, and `..` gives none, for the same four files. Without app/\_\_init\_\_.py, `app` gives it, and `.` from inside doesn't.

        # app/state.py
        current = None
        def clear():
            global current
            current = None

        # app/api.py
        from app import state
        async def get():
            if state.current is not None:
                await save()
                return state.current.name

    prompt_toolkit 3.0.52 has 20 findings by its name, and 8 as `..`. trio 0.22.2 has 191 by its name, 188 as `.` and 168 as `..`. No message says that anything was lost.

19. **The check gives the container to a method or a function.** Two runs book one seat. It's found with `seats <= free` or `free.issuperset(seats)`. These checks are missed too: `seats.isdisjoint(free)`, `x in map(str.lower, free)`, `x in itertools.chain(free, held)` and `x in [*free, *held]`.

        free = {"1A"}
        async def book(seats):
            if seats.issubset(free):
                await save(seats)
                free.difference_update(seats)

20. **The check is in a lambda.** Two runs hire one van. It's found with `(v for v in vans if v.free)`. `any(map(lambda u: u.name == name, users))` is missed too.

        vans = []
        async def hire():
            van = next(filter(lambda v: v.free, vans), None)
            if van:
                await save(van)
                van.free = False

21. **A lock that's optional counts as held** (rule 3). With `parallel` true, two runs connect twice. NOTES.md says that a choice between a lock and something else protects nothing. It's also missed with `Semaphore(10) if parallel else Semaphore(1)`, or where a subclass or a `resize` method replaces the lock with a larger semaphore.

        import asyncio
        from contextlib import nullcontext
        class S:
            def __init__(self, parallel):
                self.guard = nullcontext() if parallel else asyncio.Lock()
                self.conn = None
            async def get(self):
                async with self.guard:
                    if self.conn is None:
                        self.conn = await connect()

22. **Two subclasses use a dict that their base class keeps.** There's only one dict, and `get` raises KeyError. It's found with `del Base.sessions[k]`.

        class Base:
            sessions = {}
        class Reader(Base):
            async def get(self, k):
                if k in self.sessions:
                    await save(k)
                    return self.sessions[k]
        class Closer(Base):
            def close(self, k): del self.sessions[k]

23. **The object may be of either of two classes.** It raises AttributeError. It's found with `Parcel | Letter`, or with no annotation. It's also missed for an attribute that one branch sets to a Letter and the other to a Parcel.

        class Letter: pass
        class Parcel:
            def recall(self): self.courier = None
        async def name(item: Letter | Parcel):
            if item.courier is not None:
                await save(item)
                return item.courier.name

24. **A lookup's KeyError is caught by an outer `try`.** Two runs load the key twice. It's found without the inner `try`. The same shape isn't taken as a second check either, so safe code is reported.

        cache = {}
        async def get(k):
            try:
                try:
                    return cache[k]
                finally:
                    print("asked", k)
            except KeyError:
                cache[k] = await load(k)

25. **Unpacking what was checked for None isn't an action.** It raises TypeError. It's found with `self.addr[0]`. `len(self.addr)` and `self.addr + 1` are missed too.

        class S:
            async def show(self):
                if self.addr is not None:
                    await save()
                    host, port = self.addr
            def close(self): self.addr = None

26. **A lock counts as held where it isn't** (rule 3). Here the second run fails to get it, and connects too.

        import threading
        lock = threading.Lock()
        class S:
            async def get(self):
                got = lock.acquire(blocking=False)
                if self.conn is None:
                    self.conn = await connect()
                if got: lock.release()

    It's the same if that check and write are in `_open`, which is run by `await asyncio.wait_for(asyncio.shield(self._open()), 0.01)` under `async with self.lock`. After the timeout, `_open` goes on without the lock.

27. **The check is in a base class's property.** Two runs claim one job. It's found if `free` is a plain method.

        class Job:
            @property
            def free(self): return self.owner is None
        class Rush(Job):
            @property
            def free(self): return super().free and self.paid
            async def claim(self, who):
                if self.free:
                    await save(who)
                    self.owner = who

28. **The wrong one of two inherited methods is followed.** Python runs `Base.free`, and two runs claim one job. It's found with `Rush(Base, Defaults)`.

        class Base:
            def free(self): return self.owner is None
        class Job(Base): pass
        class Defaults:
            def free(self): return True
        class Rush(Job, Defaults):
            async def claim(self, who):
                if self.free():
                    await save(who)
                    self.owner = who

29. **`+=` on a local name for a shared list isn't a write.** Two runs put two items in. It's found with `items.extend([x])`.

        class S:
            async def add(self, x):
                items = self.items
                if len(items) < 1:
                    await save(x)
                    items += [x]

30. **The competing write is a `setattr` in a lambda,** which is how a callback assigns. It's found if the `setattr` is a statement. `delattr(self, "conn")` and a property's deleter are missed too.

        class S:
            async def stop(self):
                if self.task is not None:
                    await save()
                    self.task.cancel()
            def watch(self, task):
                task.add_done_callback(lambda _: setattr(self, "task", None))

31. **Two star imports give one name.** base.py and state.py each have `jobs = {}`, and state.py has a function with `del jobs[k]`. a.py has `from base import *` and then `from state import *`, so its `jobs` is state's. It checks `k in jobs`, pauses and returns `jobs[k]`. That's found without the first import.

### Safe code that's reported
For each, the right answer is no finding. The program tells one, and exits with 1.

32. **A second check whose key is made by a constructor** (rule 2). NOTES.md says that the same call with the same arguments gives the same object. It's quiet with `str(k)`, and reported with `Path(k)`, `tuple(k)` or `frozenset(k)`.

        from uuid import UUID
        cache = {}
        async def get(k):
            if UUID(k) not in cache:
                value = await load(k)
                if UUID(k) not in cache:
                    cache[UUID(k)] = value

33. **Both tasks hold one `asyncio.Lock`, and it doesn't count** (rule 3). Two runs load once. It's quiet if the dict is named `locks`, or is a `defaultdict(asyncio.Lock)`.

        import asyncio
        guards, cache = {}, {}
        async def get(k):
            async with guards.setdefault(k, asyncio.Lock()):
                if k not in cache:
                    cache[k] = await load(k)

    These protect nothing either: `async with get_lock()`, where that has `@cache` and returns `asyncio.Lock()`; a `@cached_property` named `guard` that returns one; and pydantic's `_lock = PrivateAttr(default_factory=asyncio.Lock)`.

34. **`**kwargs` is taken for shared data** (rule 1). Each call gets a new dict, which no other task can write.

        async def request(url, **kwargs):
            if "headers" not in kwargs:
                kwargs["headers"] = await auth()
            return await send(url, **kwargs)

35. **An unrelated file named asyncio.py hides the real module** (rule 3). This is quiet until an empty backends/asyncio.py is added, in a folder with no \_\_init\_\_.py.

        import asyncio
        class S:
            def __init__(self): self.guard = asyncio.Lock()
            async def get(self):
                async with self.guard:
                    if self.conn is None:
                        self.conn = await connect()

    It can hide a race too. With `self.lock = asyncio.Semaphore(5)` in place of the guard, the finding goes away when that file is added, or an empty tests/asyncio/\_\_init\_\_.py.

36. **A name from `from state import conn` is taken to change with `state.conn`** (rule 1). a.py has that import, checks `conn is not None`, pauses and returns `conn.name`. The story's write is `global conn; conn = None` in state.py, which can't change a.py's `conn`.

### For the owner to decide
These follow from what README.md or NOTES.md says. I saw each, and each could hurt a user.
- **A `for` isn't a check.** So `for k in list(peers): await send(peers[k])` isn't reported, though it raises KeyError when another task deletes a peer. Nor is a pause in a loop over `peers.values()`, which raises RuntimeError.
- **Nor is sending a copy.** `await save(list(self.buf))` and then `self.buf.clear()` isn't reported, and an item that's added in the pause is lost.
- **Any write of the field settles its check.** After `if self.items:`, adding `self.items.sort()` before the pause hides a `self.items.pop()` after it, which raises IndexError.
- **A second check counts even where it's skipped.** `if strict and parcel.courier is not None: return` hides the spec's own example, though it checks nothing if `strict` is false.
- **Waiting and string methods aren't actions, even on None.** After a check for None and a pause, neither `await self.proc.wait()` nor `self.name.lower()` is reported, though another task sets the field to None.
- **A list's positions are taken for keys.** So `q.pop(0)` doesn't compete with a check of `q[1].ready`, though it moves that item.
- **A Protocol is a class like any other.** So annotating a parameter with one hides the writes in the classes that fit it without inheriting from it.
- **A public method that `main` calls once is no task of its own.** So its race with a second run is missed, where `main` then hands the object to a server that wasn't read.
