# Reviews

## 2027-01-09, at 4a85979
I tried about 200 small hand-written programs, 4,000 random ones, odd encodings and file names, long and deeply nested functions, and a package beside and inside a copy of itself. On 637 real files, I added blank lines under a saved list, and put marks above lines and at their ends. Nothing panicked, and marks and lists kept their rules. The bugs are all in how Python is understood.

### Races that are missed, worst first
For each, the right answer is a finding and exit code 1, by rule 4 in NOTES.md. The program prints `No stale checks` and exits with 0. I ran the code in 1 to 9 under asyncio, and saw the harm that's named.

1. **The action comes after the `if`.** This is the usual mistake of waiting with `if` where `while` is needed. Two getters and one `put` raise IndexError.

       import asyncio
       class Pool:
           def __init__(self):
               self.cond = asyncio.Condition()
               self.items = []
           async def get(self):
               async with self.cond:
                   if not self.items:
                       await self.cond.wait()
                   return self.items.pop()
           async def put(self, x):
               async with self.cond:
                   self.items.append(x)
                   self.cond.notify_all()

   It needs no lock. Here two runs recall the old courier twice, and the first new one is replaced without a recall. It's found if the last line is indented.

       async def reassign(parcel, courier):
           if parcel.courier is not None:
               await recall(parcel)
           parcel.courier = courier

2. **A `try` that catches KeyError hides a `-=`.** Two runs leave the stock at -1. It's found with `except ValueError`, or with `stock[sku] = stock[sku] - 1`. It's also missed if the `try` is in a caller. NOTES.md counts a caught lookup as a check, but this one can't tell that the stock has fallen to 0.

       stock = {"a": 1}
       async def sell(sku):
           try:
               if stock[sku] > 0:
                   await charge()
                   stock[sku] -= 1
           except KeyError:
               return 404

3. **The check is a loop that searches by a field of each item.** Two runs register one name twice. It's found if the check is `any(user.name == name for user in users)`. It's also missed with `return`, a flag, `for … else`, or a dict's `values()`. README.md names such a loop only as a second check.

       users = []
       async def register(name):
           for user in users:
               if user.name == name:
                   raise ValueError("taken")
           await save(name)
           users.append(User(name))

4. **`popitem(last=False)` isn't a write,** though that's how an LRU cache evicts. `get` raises KeyError. It's found with `popitem()`. `Counter.subtract` and `heapq.heapreplace` are missed too.

       from collections import OrderedDict
       cache = OrderedDict()
       async def get(k):
           if k in cache:
               await save(k)
               return cache[k]
       def evict():
           cache.popitem(last=False)

5. **`.get(k)` on what was checked for None isn't an action.** It raises AttributeError. It's found with `self.cfg[k]`. `k in self.cfg` is missed too.

       class S:
           async def f(self, k):
               if self.cfg is not None:
                   await save()
                   return self.cfg.get(k)
           def close(self):
               self.cfg = None

6. **The check is in a generator.** Two runs hire one van. It's found if `free_vans` returns a list.

       vans = []
       def free_vans():
           for van in vans:
               if van.free:
                   yield van
       async def hire():
           for van in free_vans():
               await save(van)
               van.free = False
               return van

7. **The pause is in a comprehension.** The second `fetch` raises AttributeError. It's found if that's a `for` statement.

       class S:
           async def all(self, keys):
               if self.conn is not None:
                   return [await self.conn.fetch(k) for k in keys]
           def close(self):
               self.conn = None

8. **The check is a lookup under `suppress(KeyError)`.** Two runs load the key twice. It's found with `try` and `except KeyError`, and NOTES.md says that a lookup whose KeyError is caught is a check.

       from contextlib import suppress
       cache = {}
       async def get(k):
           with suppress(KeyError):
               return cache[k]
           cache[k] = await load(k)

9. **The check goes through a class's own `__len__` or `__bool__`.** With one item, two runs raise IndexError. It's found with `len(q.items)`.

       class Q:
           def __init__(self): self.items = []
           def __len__(self): return len(self.items)
           def take(self): return self.items.pop()
       q = Q()
       async def work():
           if len(q) > 0:
               await save()
               return q.take()

10. **The competing write is a container's method that's passed as a callback.** It's found with `lambda t: tasks.discard(t)`. `loop.call_later(5, self.jobs.pop, k)` is missed too.

        tasks = set()
        def spawn(t):
            t.add_done_callback(tasks.discard)
        async def first_name():
            if tasks:
                await save()
                return next(iter(tasks)).get_name()

11. **Two kinds of import lose a global of a file that was read.**
    - app/a.py is a script that has `import state`, checks `state.current`, pauses and uses it, and app/state.py clears `current`. That's found until an empty app/\_\_init\_\_.py is added.
    - With `try: from state import jobs` and `except ImportError: jobs = {}`, a stale `k in jobs` isn't matched with a `del jobs[k]` in state.py. It is with a plain import.

### Safe code that's reported
For each, the right answer is no finding. The program tells one, and exits with 1.

12. **A second check by `wait_for`, given a method** (rule 2). It's quiet with `lambda: self._has()`. A second check by `len(self)`, through the class's own `__len__`, is reported too.

        import asyncio
        class S:
            def __init__(self):
                self.cond = asyncio.Condition()
                self.items = []
            def _has(self): return bool(self.items)
            async def get(self):
                async with self.cond:
                    if not self.items:
                        await self.cond.wait_for(self._has)
                        return self.items.pop()

13. **An async generator that only runs under its caller's lock** (rule 3). It's quiet if `_pages` is a coroutine. An `@asynccontextmanager` that takes a lock, used as the decorator `@hold()`, protects nothing either.

        import asyncio
        class S:
            def __init__(self): self.lock = asyncio.Lock()
            async def _pages(self):
                if self.conn is None:
                    self.conn = await connect()
                yield self.conn
            async def show(self):
                async with self.lock:
                    async for page in self._pages():
                        print(page)

14. **A key's removal that catches its KeyError.** NOTES.md counts a caught lookup as a check, so this is checked again. `cache.pop(k)` is reported there too, and so is `del` under `suppress(KeyError)`.

        cache = {}
        async def drop(k):
            if k in cache:
                await save(k)
                try:
                    del cache[k]
                except KeyError:
                    pass

15. **Private names in two classes are taken for one field** (rule 1). `B.clear` writes `_B__conn`, and nothing writes `_A__conn`.

        class A:
            async def use(self):
                if self.__conn is not None:
                    await save()
                    return self.__conn.name
        class B(A):
            def clear(self): self.__conn = None

### For the owner to decide
These follow from what README.md, NOTES.md or the ticket says. I saw each, and each could hurt a user.
- **A list hides a new race under an old check.** List a check's finding, and then add an `else` branch below it with its own pause and write. `--known` exits with 0, since a check gives one finding. README.md's steps say that the run tells the findings that are new.
- **Commenting out a marked line moves its mark.** `# if parcel.van is None:  # stale-ok: one van only` accepts the next line's check, with no message.
- **Any test of the field counts as a second check.** So `a.spent = (a.spent or 0) + n` hides a stale check of a limit, and `print(parcel.courier or "nobody")` hides the spec's own example. After `if len(seats.get(k, [])) < 3` and a pause, `seats.setdefault(k, []).append(who)` isn't reported, and five runs booked five seats.
- **So does a test of something inside it.** After `if self.conn is not None` and a pause, neither `if self.conn.closed:` nor `row = self.conn.fetch()` with `if row:` is reported, though another task sets `conn` to None.
- **Only a caught KeyError, IndexError or LookupError is a check.** `try: return self._conn`, with `except AttributeError: self._conn = await connect()`, is missed.
- **A top-level `main` runs once,** even if it's a route or is given to `start_server`. So its race with a second request is missed.
- **A task whose handle is kept runs once for each object.** So `self.task = create_task(self._flush())` in a message handler hides a race between two flushes.
- **A coroutine that isn't awaited at its call holds no lock.** So `await asyncio.gather(self._connect(), ping())` inside `async with self.lock` is reported, though the lock is held throughout.
