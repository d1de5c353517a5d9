import server/scenarios
import ./main { expect_output }
import ./samples { is_reported, mismatch }

// A way for Parcel to check its courier, and how a task leaves if it's taken.
table Member   | definition: Str                                     | check: Str {
  method       | "def vacant(self): return self.FIELD is None"       | "if not parcel.vacant(): return"
  property     | "@property\n def vacant(self): return self.FIELD is None" | "if not parcel.vacant: return"
  branches     | "def vacant(self):\n  if self.FIELD: return False\n  return True" | "assert parcel.vacant()"
  refuses      | "def vacant(self):\n  if self.FIELD: raise Taken()" | "parcel.vacant()"
  is_awaited   | "async def vacant(self): return not self.FIELD"     | "assert await parcel.vacant()"
  pauses_first | "async def vacant(self):\n  await sleep()\n  return not self.FIELD" | "assert await parcel.vacant()"
  pauses_last  | "async def vacant(self):\n  was = self.FIELD\n  await sleep()\n  return not was" | "assert await parcel.vacant()"
  waits        | "async def vacant(self):\n  while self.FIELD: await sleep()" | "await parcel.vacant()"
  delegates    | "def vacant(self): return lacks_FIELD(self)"        | "assert parcel.vacant()"
  is_given     | "def vacant(self, other): return not other.FIELD"   | "assert depot.vacant(parcel)"
  is_future    | "def done(self): return self.FIELD is not None"     | "if parcel.done(): return"
  is_entered   | "@asynccontextmanager\n async def vacant(self):\n  assert not self.FIELD\n  await sleep()\n  yield" | "async with parcel.vacant(): pass"
}

// What the task does before its last line, which sets the courier.
table Plot | code: Str {
  once     | "CHECK\n await plan()"
  at_once  | "await plan()\n CHECK"
  twice    | "CHECK\n await plan()\n CHECK"
  second   | "assert not parcel.courier\n await plan()\n CHECK"
  first    | "CHECK\n await plan()\n assert not parcel.courier and not parcel.driver"
  another  | "assert not parcel.courier\n await plan()\n OTHER"
  claims   | "CHECK\n parcel.assign(1)\n await plan()"
  tries    | "assert not parcel.courier\n await plan()\n try:\n  CHECK\n  notify()\n except OSError: pass"
  ignores  | "assert not parcel.courier\n await plan()\n try: CHECK_OR_RAISE\n except Taken: pass"
}

// Each namesake has Parcel's methods, for another field.
fn with_namesakes(member: Member, plot: Str, namesakes: [Str]) -> Text {
  class = "class NAME:\n {member.definition}\n def assign(self, who): self.FIELD = who\n"
  others = namesakes.map(name => class.replace("NAME", name).replace("FIELD", "driver"))
  body = plot
    .replace("OTHER", member.check.replace("parcel", "depot"))
    .replace("try: CHECK_OR_RAISE", "try:\n  CHECK")
    .replace("CHECK", member.check)
  """
    def lacks_courier(thing): return not thing.courier
    def lacks_driver(thing): return not thing.driver
    {class.replace("NAME", "Parcel").replace("FIELD", "courier")}
    {others.join("")}
    async def dispatch(parcel, depot):
     {body}
     parcel.courier = 1
    """
}

test "other classes with a method of the same name don't change whether a task is reported" {
  (member, plot) = (each(Member.all), each(Plot.all))
  namesakes: List<Str> = each(["Van"], ["Express(Parcel)"], ["A", "B", "C", "D", "E", "F", "G"])
  expect is_reported(with_namesakes(member, plot.code, namesakes))
    == is_reported(with_namesakes(member, plot.code, []))
}

test "a method's checks are seen for up to eight classes" {
  others = each(7, 8)
  namesakes = ["A", "B", "C", "D", "E", "F", "G", "H"][..others]
  expect is_reported(with_namesakes(:method, Plot.once.code, namesakes)) == (others == 7)
}

test "what any namesake checks has to be checked again" {
  plot = "CHECK\n await plan()\n assert not parcel.courier"
  expect is_reported(with_namesakes(:method, plot, ["Van"]))
}

test "each namesake checks its own class's fields, or the container that it's given" {
  expect mismatch("""
    jobs = dict()
    class Parcel:
        def is_free(self): return self.courier is None
        def admits(self, table, key): return key not in table  # R
    class Van:
        def is_free(self): return self.driver is None  # R
        def admits(self, table, key): return True
        def park(self): self.driver = None  # W
    class Letter:
        def post(self): self.courier = 1
    async def dispatch(thing):
        if thing.is_free():
            await plan()  # P
            send(thing)  # A
    async def start(thing, key):
        if thing.admits(jobs, key):
            jobs[key] = await load(key)  # P W A
    """)
    == none
}

test "a namesake's setter settles what its getter checked, or checks it again" {
  (guard, body, races) = each(
    ("pass", "thing.owner = 1; await plan(); send(thing)", false),
    ("pass", "await plan(); thing.owner = 1", true),
    ("assert not self._owner", "await plan(); thing.owner = 1", false),
  )

  class = """
    class NAME:
     def is_free(self): return self._owner is None
     @property
     def owner(self): return self._owner
     @owner.setter
     def owner(self, who): {guard}; self._owner = who
    """

  expect races == is_reported("""
    {class.replace("NAME", "Parcel")}
    {class.replace("NAME", "Van")}
    async def dispatch(thing):
     if thing.is_free(): {body}
    """)
}

test "a second check by a namesake counts however deep it is" {
  (above, below, inside) = each((120, 0, 1), (0, 120, 1), (0, 0, 9))
  field = each("courier", "weight")
  var code = """
    async def dispatch(parcel):
      if parcel.courier: return
      await plan()
      up{above}(parcel)
      parcel.courier = 1
    def up0(item): item.vet{inside}()
    def down0(item): assert not item.{field}

    """

  for level in 1..=above { code.add("def up{level}(item): up{level - 1}(item)\n") }
  for level in 1..=below { code.add("def down{level}(item): down{level - 1}(item)\n") }
  for class in ["Parcel", "Van"] {
    code.add("class {class}:\n def vet1(self): down{below}(self)\n")
    for level in 2..=inside {
      code.add(" def vet{level}(self): pass_on{level - 1}(self)\n")
    }
  }

  for level in 1..inside { code.add("def pass_on{level}(item): item.vet{level}()\n") }
  expect is_reported(code) == (field != "courier")
}

test "a method checks, though another class has one of the same name" with scenarios {
  code = """
    class Parcel:
        def is_free(self):
            return self.courier is None
        def is_empty(self):
            return self.load is None
    class Van:
        def is_free(self):
            return self.driver is None
        def is_empty(self):
            return self.cargo is None
    async def dispatch(parcel, courier):
        if parcel.is_free():
            await plan_route(parcel)
            parcel.courier = courier
    async def pack(parcel, goods):
        if parcel.load is None:
            await weigh(goods)
            if parcel.is_empty():
                parcel.load = goods
    """

  stdout = """
    app.py:3: self.courier may be stale by line 14

      Task A: dispatch                                   | Task B: dispatch, a second run
      ---------------------------------------------------+-----------------------------------
      1. checks self.courier (line 3, in Parcel.is_free) |
           return self.courier is None                   |
      2. pauses (line 13)                                |
           await plan_route(parcel)                      |
                                                         | 3. writes parcel.courier (line 14)
                                                         |      parcel.courier = courier
      4. writes, trusting step 1 (line 14)               |
           parcel.courier = courier                      |

    1 stale check in 1 file.

    """

  expect_output(code, 1, stdout)
}
