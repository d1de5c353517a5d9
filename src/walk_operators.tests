import server/scenarios
import ./main { expect_output }
import ./samples { count_of, is_reported, mismatch }

const seats = """
  import asyncio
  class Seats:
    def __init__(self): self.taken = dict()
    def __contains__(self, seat): return seat in self.taken
    def reserve(self, seat): self.taken[seat] = 1
  class Rows(Seats): pass
  ALL, ROWS, lock = Seats(), Rows(), asyncio.Lock()
  """

test "a class's own `in` counts just as the code that it stands for" {
  asking = ["KEY in SEATS", "SEATS.__contains__(KEY)", "KEY in SEATS.taken"]
  (first, again, key) = (each(asking), each(asking), each("seat", "other"))
  code = """
    {seats}
    class Desk:
      def __init__(self): self.seats = Seats()
      async def book(self, typed: Seats, untyped, seat, other):
        seats = {each("ALL", "ROWS", "self.seats", "typed", "untyped")}
        if {first.replace("KEY", "seat")}: return
        await pay()
        if {again.replace("KEY", key)}: return
        seats.reserve(seat)
    """

  expect is_reported(code.replace("SEATS", "seats")) == (key != "seat")
}

test "a container of unknown class isn't taken for the one class that has its own `in`" {
  expect mismatch("""
    {seats}
    async def look(cache, key):
      if key in cache: send(await pay())
    async def fill(routes, key):
      if key not in routes:  # R
        routes[key] = await plan()  # P W A
    """)
    == none
}

const keeps_own_items = """
  def __init__(self): self.data = dict()
    def __contains__(self, key): return key in self.data
    def __getitem__(self, key): return self.data[key]
    def __setitem__(self, key, value): self.data[key] = value
    def __delitem__(self, key): del self.data[key]
  """

const asks_base = "def __contains__(self, key): return super().__contains__(key)"
const sets_base = "def __setitem__(self, key, value): super().__setitem__(key, value)"

// Classes that have their own `in`.
table Mapping | bases: Str       | body: Text {
  plain       | ""               | keeps_own_items
  abstract    | "MutableMapping" | keeps_own_items
  asks_dict   | "dict"           | asks_base
  sets_dict   | "dict"           | "{asks_base}\n  {sets_base}"
  user_dict   | "UserDict"       | "def __contains__(self, key): return key in self.data"
}

test "a mapping with its own `in` races as a dict does" {
  mapping = each(Mapping.all)
  check = each("key in cache", "len(cache) > 8", "cache")
  action = each("cache[key] = 1", "del cache[key]", "return cache[key]")
  (around, again) =
    each(("session()", "pass"), ("lock", "pass"), ("session()", "if {check}: return"))
  code = """
    import asyncio
    class Cache({mapping.bases}):
      {mapping.body}
    cache, lock = Cache(), asyncio.Lock()
    async def work(key):
      async with {around}:
        if {check}:
          await load()
          {again}
          {action}
    async def drop(key):
      async with {around}: cache[key] = 0; del cache[key]
    """

  expect count_of(code) == count_of(code.replace("= Cache()", "= dict()"))
}

test "`in` is followed into a class's own __contains__" with scenarios {
  code = """
    class Seats:
        def __init__(self):
            self.taken = set()
        def __contains__(self, seat):
            return seat in self.taken
        def take(self, seat):
            self.taken.add(seat)
    seats = Seats()
    async def book(seat):
        if seat not in seats:
            await pay()
            seats.take(seat)
    """

  story = """
    app.py:5: self.taken[seat] may be stale by line 7

      Task A: book                                               | Task B: book, a second run
      -----------------------------------------------------------+---------------------------------------------------
      1. checks self.taken[seat] (line 5, in Seats.__contains__) |
           return seat in self.taken                             |
      2. pauses (line 11)                                        |
           await pay()                                           |
                                                                 | 3. writes self.taken[seat] (line 7, in Seats.take)
                                                                 |      self.taken.add(seat)
      4. writes, trusting step 1 (line 7, in Seats.take)         |
           self.taken.add(seat)                                  |

    1 stale check in 1 file.

    """

  expect_output(code, 1, story)
}
