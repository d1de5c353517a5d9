import server/scenarios
import ./main { expect_output }
import ./samples { is_reported }

const globals = """
  import asyncio
  locks, stock, parcels = defaultdict(asyncio.Lock), dict(), dict()
  class Shop:
      def __init__(self): self.lock = asyncio.Lock()
  def new_shop(): return Shop()
  north, south = Shop(), Shop()
  NAME = "pen"
  def lock_of(key):
      lock = locks.get(key)
      if lock is None: lock = locks[key] = asyncio.Lock()
      return lock
  """

// Whether two runs of one task are kept apart.
fn protects(lock: Str, data: Str) -> Bool { protects_in("if True:", lock, data) }

// `around` opens a block that the lock is taken in.
fn protects_in(around: Str, lock: Str, data: Str) -> Bool {
  not is_reported("""
    {globals}
    async def work(parcel, order, user, sku):
        {around}
            async with {lock}:
                if {data}: {data} = await plan()
    """)
}

test protects {
  "locks[sku]", "stock[sku]"                               => true
  "locks[sku]", "stock[user][sku]"                         => true
  "locks[sku]", "stock[sku].count"                         => true
  "locks[sku]", "stock[user]"                              => false
  "locks[sku]", "north.count"                              => false
  "locks[user][sku]", "stock[sku]"                         => false
  "locks[user, sku], north.locks[user, sku]", "stock[sku]" => false
  "locks[NAME, sku]", "stock[sku]"                         => true
  "locks[hash(sku) % 8]", "stock[sku.upper()]"             => true
  "locks[UUID(sku)]", "(await load(sku)).count"            => true
  "locks[order.sku]", "stock[order.sku]"                   => true
  "locks[order.user]", "stock[order.sku]"                  => false
  "locks[order['user']]", "stock[order['sku']]"            => false
  "locks[parcel.id]", "parcel.van.driver"                  => true
  "locks[NAME]", "stock[sku]"                              => true
  "locks[current_user()]", "stock[sku]"                    => false
  "lock_of(sku)", "stock[sku]"                             => true
  "lock_of(user)", "stock[sku]"                            => false
  "north.get_lock(sku, timeout=north.wait)", "stock[sku]"  => true
  "north.get_lock('stock', user)", "stock[sku]"            => false
  "user.get_lock()", "stock[sku]"                          => false
  "parcel.van.lock", "parcel.courier"                      => true
  "parcels[user].lock", "stock[sku]"                       => false
  "find_shop(user).lock", "stock[sku]"                     => false
  "the_shop().lock", "stock[sku]"                          => true
  "(north.lock if user else south.lock)", "stock[sku]"     => false
}

test "a lock and its data are followed through other names" {
  expect protects_in("for key, each in parcels.items():", "locks[key]", "each.courier")
  expect protects_in("for each in list(parcels.values()):", "each.lock", "each.courier")
  expect protects_in("async with checked_out(sku) as each:", "locks[sku]", "each.courier")
  expect not protects_in("for each in parcel.candidates:", "each.lock", "parcel.courier")
  expect not protects_in("for a, b in zip(user, order):", "a.lock", "b.courier")
  expect not protects_in("for a, b in order:", "locks[a]", "stock[b]")
}

// Whether a write under one lock is kept out of a pause under another.
fn keeps_out(ours: Str, theirs: Str, rest: Str) -> Bool {
  not is_reported("""
    {globals}
    async def buy(parcel, lock):
        async with {ours}:
            if parcel.count: parcel.count = await pay()
    async def recall(parcel, lock):
        async with {theirs}: parcel.count = 0
    {rest}
    """)
}

test keeps_out {
  "north.lock", "north.lock", ""                        => true
  "north.lock", "shop.lock", "shop = north"             => true
  "north.lock", "shop.lock", "shop = south"             => false
  "a.lock", "b.lock", "a, b = new_shop(), new_shop()"   => false
  "a.lock", "b.lock", "a, b = hire(), hire()"           => false
  "a.lock", "b.lock", "def get(): return north\na = get(); b = get()" => true
  "a.lock", "north.lock", "a = None\ndef go():\n global a\n a = Shop()" => false
  "a.lock", "a.till.lock", "class Big(Shop):\n def fit(self): self.till = Shop()\ndef new(): return Big()\na = new()" => false
  "parcels['a'].lock", "parcels['b'].lock", ""          => false
  "locks[NAME]", "locks['pen']", ""                     => true
  "locks[parcel.id]", "locks['pen']", ""                => false
  "locks[parcel.id]", "locks[parcel.zone]", ""          => false
  "locks['buy', parcel]", "locks['recall', parcel]", "" => false
  "locks['a', parcel.id]", "locks['a', parcel.id]", ""  => true
  "lock", "lock", ""                                    => true
}

// Whether weigh's runs are kept apart, when `rest` starts them.
fn is_shown_same(rest: Str) -> Bool {
  not is_reported("""
    {globals}
    async def weigh(shop):
        async with shop.lock:
            if stock[1]: stock[1] = await read_scale()
    {rest}
    """)
}

test is_shown_same {
  "async def main(): await gather(weigh(north), weigh(north))"                  => true
  "async def main(): await gather(weigh(north), weigh(south))"                  => false
  "def on_message(): create_task(weigh(north))"                                 => true
  "def on_message(): create_task(weigh(Shop()))"                                => false
  "def on_message(shop): create_task(weigh(shop))"                              => false
  "async def main():\n s = await connect()\n while True: create_task(weigh(s))" => true
  "async def main():\n while True: create_task(weigh(await connect()))"         => false
  "async def main(): await gather(weigh(hire()), weigh(hire()))"                => false
  "async def main(): await gather(*[weigh(s) for s in shops()])"                => false
  "for s in shops(): create_task(weigh(s))"                                     => false
  "async def go(s):\n create_task(weigh(s))\n create_task(go(s))\ncreate_task(go(north))" => true
  "async def go(s):\n async def one(): await weigh(s)\n gather(one(), one())\ngo(north)" => true
  "async def go(s):\n async def one(): await weigh(s)\n gather(one(), one())"   => false
}

// Whether self.lock keeps two runs of a method apart. `init` is the constructor's body.
fn own_lock_protects(init: Str, data: Str, rest: Str) -> Bool {
  not is_reported("""
    import asyncio
    LOCK, stock, p = asyncio.Lock(), dict(), receive()
    class Courier:
        def __init__(self, given=None, lock=None): {init}
        async def take(self, parcel):
            async with self.lock:
                if {data}: {data} = await plan()
    {rest}
    """)
}

const own_lock = "self.lock = asyncio.Lock(); self.jobs = dict(); self.given = given"

fn protects_other_data(rest: Str) -> Bool { own_lock_protects(own_lock, "parcel.courier", rest) }

test protects_other_data {
  ""                                => true
  "ann = Courier()"                 => true
  "def one(): return Courier()\ndef other(): return Courier()" => true
  "ann, bob = Courier(), Courier()" => false
  "def hire(): return [Courier() for _ in range(3)]" => false
  "def hire(all): all.append(Courier())\nfor _ in range(3): hire(team)" => false
  "class Bike(Courier): pass\nclass Van(Courier): pass\nteam = Bike(), Van()" => false
  "@lru_cache()\ndef get(): return Courier()\ndef go(): get(); get()" => true
  "ann, bob = Courier(), Courier()\ngather(ann.take(p), ann.take(p))" => true
  "ann = Courier()\ndef main(): gather(ann.take(p), Courier().take(p))" => false
  "def serve(parcels):\n ann = Courier()\n for p in parcels: create_task(ann.take(p))" => true
}

test "self.lock protects an object's own data, but not what several were given" {
  two = "ann, bob = Courier(dict()), Courier(dict())"
  expect own_lock_protects(own_lock, each("self.count", "self.jobs[1]", "self.given[1]"), two)
  expect not own_lock_protects(own_lock, "stock[self.sku]", two)

  sharing = each("ann, bob = Courier(stock), Courier(stock)", "[Courier(stock) for _ in team]")
  expect not own_lock_protects(own_lock, "self.given[1]", sharing)
}

test "several objects may have one lock between them" {
  init = each("self.lock = LOCK", "self.lock = lock or LOCK", "pass\n    lock = asyncio.Lock()")
  expect own_lock_protects(init, "parcel.courier", "ann, bob = Courier(), Courier()")
  expect own_lock_protects("self.lock = lock", "parcel.courier", "Courier(lock=a), Courier(lock=b)")
}

test "the lock of an object that couriers are given is one lock if they're given one object" {
  class = each(
    "class Courier:\n  def __init__(self, shop): self.shop = shop",
    "class Courier:\n  shop: Shop",
  )
  second = each("north", "south")
  expect (second == "south") == is_reported("""
    {globals}
    {class}
      async def take(self, parcel):
        async with self.shop.lock:
          if parcel.courier: parcel.courier = await plan()
    team = Courier(north), Courier({second})
    """)
}

test "two objects that one object makes have two locks" {
  second = each("north", "south")
  expect (second == "south") == is_reported("""
    {globals}
    class Mall:
      def __init__(self): self.north, self.south, self.count = Shop(), Shop(), 0
      async def buy(self):
        async with self.north.lock: self.count -= await pay()
      async def recall(self):
        async with self.{second}.lock: self.count = 0
    """)
}

test "each shop's lock protects its own data" {
  expect not is_reported("""
    {globals}
    async def buy():
      async with north.lock: north.count -= await pay()
    async def recall():
      async with south.lock: south.count = 0
    """)
}

test "a default or a column in a class's body isn't one key for all its objects" {
  field = each("user: str = ''", "user = Column()", "user: str")
  expect is_reported("""
    {globals}
    class Order:
      {field}
    def sample(ann): return Order(user=ann), Order(user=ann)
    async def buy(order: Order):
      async with locks[order.user]: stock[1] -= await pay()
    """)
}

// Whether load's runs are kept apart, when `starts` is in a task that runs many times at once.
fn is_tied(starts: Str) -> Bool {
  not is_reported("""
    {globals}
    class Parcel: pass
    async def load(shop, key, parcel):
        async with shop.lock, locks[key]:
            if not parcel.van: parcel.van = await find_van()
    async def on_order(shop, user, parcel):
        {starts}
    """)
}

test is_tied {
  "create_task(load(shop, user, parcel))"                                      => false
  "create_task(load(shop, parcel.id, parcel))"                                 => true
  "create_task(load(shop, user, parcels[user]))"                               => true
  "create_task(load(parcel.shop, user, parcel))"                               => true
  "gather(load(shop, parcel.id, parcel), load(shop, user, parcel))"            => false
  "gather(load(parcel.origin, user, parcel), load(parcel.goal, user, parcel))" => false
  "s, p = Shop(), Parcel(); gather(load(s, user, p), load(s, user, p))"        => true
  "s = Shop(); gather(load(s, user, parcel), load(s, user, parcel))"           => false
  "p = Parcel(); gather(load(Shop(), user, p), load(Shop(), user, p))"         => false
  "p = Parcel(); [load(Shop(), user, p) for _ in user]"                        => false
}

test "locking two accounts in order protects both, but locking the first alone doesn't" {
  ordering = each(
    "first, second = sorted([a, b], key=id)",
    "first, second = (a, b) if a.id < b.id else (b, a)",
    "first, second = a, b\n  if b.id < a.id: first, second = b, a",
  )

  lock = each("X.lock", "locks[X]", "locks[X.id]")
  held = each("first second", "first other", "first")
  expect (held != "first second") == is_reported("""
    {globals}
    async def move(a, b, other):
      {ordering}
      async with {held.words().map(name => lock.replace("X", name)).join(", ")}:
        if a.balance: a.balance, b.balance = await settle()
    """)
}

test "a courier's lock doesn't protect a parcel" with scenarios {
  code = """
    async def dispatch(parcel, courier):
        async with courier.lock:
            if parcel.courier is None:
                await plan_route(parcel)
                parcel.courier = courier
    """

  story = """
    app.py:3: parcel.courier may be stale by line 5

      Task A: dispatch                    | Task B: dispatch, a second run
      ------------------------------------+------------------------------------------------
      1. checks parcel.courier (line 3)   |
           if parcel.courier is None:     |
      2. pauses, holding lock (line 4)    |
           await plan_route(parcel)       |
                                          | 3. writes parcel.courier, holding lock (line 5)
                                          |      parcel.courier = courier
      4. writes, trusting step 1 (line 5) |
           parcel.courier = courier       |

      The lock doesn't help, since the tasks don't both hold the same one.

    1 stale check in 1 file.

    """

  expect_output(code, 1, story)
}

test "a user's lock doesn't protect the stock" with scenarios {
  code = """
    import asyncio
    from collections import defaultdict
    locks = defaultdict(asyncio.Lock)
    stock = \{}
    async def buy(user, sku):
        async with locks[user]:
            if stock[sku] > 0:
                await pay(user)
                stock[sku] -= 1
    """

  story = """
    app.py:7: stock[sku] may be stale by line 9

      Task A: buy                         | Task B: buy, a second run
      ------------------------------------+---------------------------------------------
      1. checks stock[sku] (line 7)       |
           if stock[sku] > 0:             |
      2. pauses, holding locks (line 8)   |
           await pay(user)                |
                                          | 3. writes stock[sku], holding locks (line 9)
                                          |      stock[sku] -= 1
      4. writes, trusting step 1 (line 9) |
           stock[sku] -= 1                |

      The lock doesn't help, since the tasks don't both hold the same one.

    1 stale check in 1 file.

    """

  expect_output(code, 1, story)
}

test "two couriers each hold their own self.lock" with scenarios {
  code = """
    import asyncio
    class Parcel:
        courier = None
    class Courier:
        def __init__(self):
            self.lock = asyncio.Lock()
        async def take(self, parcel):
            async with self.lock:
                if parcel.courier is None:
                    await asyncio.sleep(0)
                    parcel.courier = self
    async def main():
        parcel = Parcel()
        ann, bob = Courier(), Courier()
        await asyncio.gather(ann.take(parcel), bob.take(parcel))
    asyncio.run(main())
    """

  story = """
    app.py:9: parcel.courier may be stale by line 11

      Task A: Courier.take                 | Task B: Courier.take, a second run
      -------------------------------------+-------------------------------------------------
      1. checks parcel.courier (line 9)    |
           if parcel.courier is None:      |
      2. pauses, holding lock (line 10)    |
           await asyncio.sleep(0)          |
                                           | 3. writes parcel.courier, holding lock (line 11)
                                           |      parcel.courier = self
      4. writes, trusting step 1 (line 11) |
           parcel.courier = self           |

      The lock doesn't help, since the tasks don't both hold the same one.

    1 stale check in 1 file.

    """

  expect_output(code, 1, story)
}

test "two shops that are made separately have two locks" with scenarios {
  code = """
    import asyncio
    class Shop:
        def __init__(self):
            self.lock = asyncio.Lock()
    north = Shop()
    south = Shop()
    stock = \{}
    async def buy(sku):
        async with north.lock:
            if stock[sku] > 0:
                await pay()
                stock[sku] -= 1
    async def recall(sku):
        async with south.lock:
            stock[sku] = 0
    """

  story = """
    app.py:10: stock[sku] may be stale by line 12

      Task A: buy                          | Task B: recall
      -------------------------------------+---------------------------------------------
      1. checks stock[sku] (line 10)       |
           if stock[sku] > 0:              |
      2. pauses, holding lock (line 11)    |
           await pay()                     |
                                           | 3. writes stock[sku], holding lock (line 15)
                                           |      stock[sku] = 0
      4. writes, trusting step 1 (line 12) |
           stock[sku] -= 1                 |

      The lock doesn't help, since the tasks don't both hold the same one.

    1 stale check in 1 file.

    """

  expect_output(code, 1, story)
}

test "correct locking is quiet" with scenarios {
  code = """
    import asyncio
    from collections import defaultdict
    locks = defaultdict(asyncio.Lock)
    stock = \{}
    async def dispatch(parcel, courier):
        async with parcel.lock:
            if parcel.courier is None:
                await plan_route(parcel)
                parcel.courier = courier
    async def buy(user, sku):
        async with locks[sku]:
            if stock[sku] > 0:
                await pay(user)
                stock[sku] -= 1
    async def label(parcel):
        async with locks[parcel.id]:
            if parcel.label is None:
                parcel.label = await print_label(parcel)
    class Depot:
        def __init__(self):
            self.lock = asyncio.Lock()
        async def load(self, parcel):
            async with self.lock:
                if parcel.van is None:
                    parcel.van = await find_van()
    async def weigh(depot, parcel):
        async with depot.lock:
            if parcel.weight is None:
                parcel.weight = await read_scale()
    async def main():
        depot, parcel = Depot(), next_parcel()
        await asyncio.gather(depot.load(parcel), depot.load(parcel))
        await asyncio.gather(weigh(depot, parcel), weigh(depot, parcel))
    asyncio.run(main())
    """

  expect_output(code, 0, "No stale checks in 1 file.\n")
}
