import server/scenarios
import ./main { expect_output }
import ./samples { is_reported, project_of, scope_named }

// The kind of Depot's attribute x, where Parcel is scope 1.
fn kind_set_by(line: Str) -> Kind {
  code = """
    import asyncio
    from asyncio import Lock as Latch
    class Parcel: pass
    class Depot:
        def __init__(self, given: 'Parcel | None'):
            {line}
    """

  project = project_of([("a.py", code)])
  Kinds(project).of_attribute(2, "x")
}

test kind_set_by {
  "self.x = Parcel()"                    => :instance(1)
  "self.x = given"                       => :instance(1)
  "self.x: Optional[Parcel] = None"      => :instance(1)
  "self.x: dict[str, 'Parcel'] = dict()" => :holding(:instance(1))
  "self.x = asyncio.Lock()"              => :lock(:awaited)
  "self.x = Latch()"                     => :lock(:awaited)
  "self.x = asyncio.Semaphore(1)"        => :lock(:awaited)
  "self.x = asyncio.Semaphore(5)"        => :foreign
  "self.x: asyncio.Semaphore = make()"   => :foreign
  "self.x = defaultdict(asyncio.Lock)"   => :holding(:lock(:awaited))
  "self.y, self.x = 0, Latch()"          => :lock(:awaited)
  "self.x = make()"                      => :unknown
  "other.x = Parcel()"                   => :unknown
}

test "methods are inherited, and classes that inherit from each other end" {
  project = project_of([("a.py", "class A(B):\n def go(self): pass\nclass B(A): pass")])
  kinds = Kinds(project)
  (a, b) = (scope_named(project, "A"), scope_named(project, "B"))
  expect kinds.lineage(b) == [b, a]
  expect kinds.methods(kinds.lineage(b), "go") == [scope_named(project, "A.go")]
  expect kinds.classes_with("go") == [a]
}

type Class = Int where 0 <= it < 6
type Heirs = List<(Class, Class)> where it.size <= 8  // In each pair, the later inherits.

fn is_heir(heirs: Heirs, class: Int, ancestor: Int) -> Bool {
  class == ancestor
    or heirs.any(((a, b)) => a != b and max(a, b) == class and is_heir(heirs, min(a, b), ancestor))
}

test "two classes share a field just when one object can be of both" (heirs: Heirs) {
  for (reader, writer) in [(1, 2), (3, 0), (2, 4), (4, 3)] {
    var code = ""
    for class in 0..6 {
      bases = Set.of(heirs.filter_map(((a, b)) => if a != b and max(a, b) == class {
        min(a, b)
      } else {
        none
      }))

      code.add("class C{class}({bases.keys().map(base => "C{base}").join(", ")}):\n pass\n")
      if class == reader {
        code.add(" async def go(self):\n  if self.open: send(await plan())\n")
      }

      if class == writer { code.add(" def close(self): self.open = False\n") }
    }

    expect is_reported(code) == [0, 1, 2, 3, 4, 5].any(
      class => is_heir(heirs, class, reader) and is_heir(heirs, class, writer)
    )
  }
}

test "a class races the same when its methods are spread over mixins" {
  (ours, theirs, again) = (
    each("self.gate", "session()"),
    each("self.gate", "self.other"),
    each("pass", "if not self._is_open(): return"),
  )

  reading = """
     async def dispatch(self):
      async with {ours}:
       if self.jobs:
        await plan()
        {again}
        self.jobs.pop()
    """
  writing = """
     async def close(self):
      async with {theirs}: self._clear()
     def _is_open(self): return bool(self.jobs)
    """
  making = """
     def __init__(self): self.gate, self.other, self.jobs = Lock(), Lock(), dict()
    """
  clearing = " def _clear(self): self.jobs.clear()"

  is_racy = ours != theirs and again == "pass"
  expect is_reported("class Depot:\n{reading}\n{writing}\n{making}\n{clearing}") == is_racy

  maker = each("A", "B", "Depot(A, B)")
  split = "class A:\n{reading}\n{clearing}\nclass B:\n{writing}\nclass Depot(A, B):\n pass"
  expect is_reported(split.replace("class {maker}:", "class {maker}:\n{making}")) == is_racy
}

test "a mixin may be named for a lock" {
  expect is_reported("""
    class SeatLock:
     async def book(self):
      if self.open: send(await plan())
    class Closing:
     def close(self): self.open = False
    class Hall(SeatLock, Closing): pass
    """)
}

test "two mixins of one class race over its field" with scenarios {
  code = """
    class Dispatching:
        async def dispatch(self, courier):
            if self.open:
                await plan_route()
                self.send(courier)
    class Closing:
        async def close(self):
            self.open = False
    class Depot(Dispatching, Closing):
        pass
    """

  story = """
    app.py:3: self.open may be stale by line 5

      Task A: Dispatching.dispatch      | Task B: Closing.close
      ----------------------------------+-----------------------------
      1. checks self.open (line 3)      |
           if self.open:                |
      2. pauses (line 4)                |
           await plan_route()           |
                                        | 3. writes self.open (line 8)
                                        |      self.open = False
      4. acts, trusting step 1 (line 5) |
           self.send(courier)           |

    1 stale check in 1 file.

    """

  expect_output(code, 1, story)
}
