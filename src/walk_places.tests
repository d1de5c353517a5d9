import server/scenarios
import ./main { expect_output }
import ./samples { count_of, is_reported, mismatch, mismatch_in }

test "a parcel is still shared when it's in a task's own dataclass or list" {
  expect mismatch("""
    @dataclass
    class Job:
        parcel: object
    async def dispatch(parcel):
        job = Job(parcel)
        if job.parcel.courier is None:  # R
            job.parcel.courier = await plan()  # P W A
    async def load(depot):
        batch = list(depot.vans)
        audit.append(batch)
        for van in batch:
            if van.driver is None:  # R
                van.driver = await hire()  # P W A
    audit = []
    """)
    == none
}

test "a fact is followed through a new object" {
  expect mismatch("""
    async def dispatch(parcel):
        seen = Snapshot(courier=parcel.courier)  # R
        if seen.courier is None:
            parcel.courier = await plan()  # P W A
    @dataclass
    class Snapshot:
        courier: object
    """)
    == none
}

test "what a class keeps is shared, however it's reached" {
  pool = each("Pool", "type(self)", "self.__class__", "self")
  expect mismatch("""
    class Pool:
        links = dict()
        async def _link(self, host):
            if host not in {pool}.links:  # R
                {pool}.links[host] = await dial(host)  # P W A
    async def handle(host): await Pool()._link(host)
    """)
    == none
}

test "asking for a field's class is a second check of it" {
  expect not is_reported("""
    class Courier: pass
    class Parcel:
        courier: Courier
        async def dispatch(self):
            if self.courier is None:
                await plan()
                if type(self.courier) is not Courier: self.courier = Courier()
    """)
}

test "a model's default is copied for each object, and a plain class's isn't" {
  base = each("", "(BaseModel)")
  expect is_reported("""
    class Cart{base}:
        items: list = []
    async def fill(item):
        cart = Cart()
        if item not in cart.items: cart.items.append(await price(item))
    """)
    == base.is_empty()
}

// A way to put OLD in a NEW object, and to get it out again.
table Wrapping  | wrap: Str                                | unwrap: Str {
  constructor   | "NEW = Job(OLD)"                         | ".load"
  dataclass     | "NEW = Order(1, OLD)"                    | ".load"
  keyword       | "NEW = Order(load=OLD, size=1)"          | ".load"
  unread_class  | "NEW = SimpleNamespace(load=OLD)"        | ".load"
  assigned      | "NEW = Job(None); SHARE; NEW.load = OLD" | ".load"
  list          | "NEW = [OLD]"                            | "[0]"
  dict          | "NEW = \{'load': OLD}"                   | "['load']"
  tuple         | "NEW = (OLD, 1)"                         | "[0]"
  copied        | "NEW = sorted([OLD])"                    | "[0]"
  appended      | "NEW = []; SHARE; NEW.append(OLD)"       | "[0]"
  comprehension | "NEW = [OLD for _ in range(2)]"          | "[0]"
  least         | "NEW = min(OLD, OLD, key=id)"            | ""
}

// Each makes the new object known to other tasks.
table Handing | code: Str {
  kept        | "pass"
  stored      | "audit.append(NEW)"
  started     | "create_task(watch(NEW))"
  captured    | "later(lambda: NEW)"
}

type Wrappings = List<(Wrapping, Handing)> where it.size <= 4

fn is_reported_inside(parcel: Str, wrappings: Wrappings) -> Bool {
  var lines = "w0 = {parcel}", path = ""
  for level, (wrapping, handing) in wrappings {
    line = "; {wrapping.wrap}; SHARE".replace("SHARE", handing.code)
    lines.add(line.replace("OLD", "w{level}").replace("NEW", "w{level + 1}"))
    path = wrapping.unwrap + path
  }

  is_reported("""
    from types import SimpleNamespace
    class Job:
        def __init__(self, load): self.load = load
    @dataclass
    class Order:
        size: int
        load: object
    audit = []
    async def watch(job): pass
    async def dispatch(parcel):
        {lines}
        if w{wrappings.size}{path}.courier is None:
            w{wrappings.size}{path}.courier = await plan()
    """)
}

test "shared data stays shared, whatever the task puts it in" (wrappings: Wrappings) {
  expect is_reported_inside("parcel", wrappings)
}

test "a task's own object stays its own inside others that it makes" (wrappings: Wrappings) {
  objects = wrappings.filter(((wrapping, _)) => wrapping.unwrap == ".load")
  expect not is_reported_inside("Job(None)", objects)
}

// `setting` is in Worker's body. Each of the three names is for the container.
fn races_by_names(setting: Str, checked: Str, again: Str, written: Str) -> Bool {
  is_reported("""
    JOBS, OTHER = dict(), dict()
    class Stranger:
      def __init__(self): self.pending = dict()
    class Worker:
      {setting}
      async def run(self, key, other: Worker):
        if key in {checked}:
          await warm_up()
          if key in {again}: send()
      def drop(self, key, other: Worker, unknown, pending): del {written}[key]
    """)
}

test "an attribute that's only ever assigned None or one global is that global, under any of its names" {
  setting = each(
    "def __init__(self): self.pending = JOBS",
    "def __init__(self): self.pending: dict = JOBS\n  def reset(self): pass",
    "def __init__(self): self.size, self.pending = 0, JOBS",
    "pending = JOBS",
    "pending = None\n  def __init__(self): self.pending = JOBS",
    "def __init__(self): self.pending = None\n  def start(self): self.pending = JOBS",
    "def __init__(self, is_on): self.pending = JOBS if is_on else None",
  )

  names = ["JOBS", "self.pending", "other.pending"]
  (checked, written) = (each(names), each(names))
  expect races_by_names(setting, checked, "OTHER", written)
  expect not races_by_names(setting, checked, each(names), written)
  expect not races_by_names(setting, "OTHER", "()", written)
}

test "an attribute that's ever assigned anything else isn't the global" {
  second = each(
    "def reset(self): self.pending = dict()",
    "def reset(self): self.pending = OTHER",
    "def reset(self): JOBS = dict(); self.pending = JOBS",
    "def reset(self, other): other.pending = dict()",
    "def reset(self, other): other.worker.pending = dict()",
    "def reset(self, is_on): self.pending = OTHER if is_on else None",
  )

  expect not races_by_names(
    "def __init__(self): self.pending = JOBS\n  {second}",
    "JOBS",
    "()",
    "self.pending",
  )
}

test "a dataclass's default global may be replaced by what it's given" {
  decorator = each("@dataclass", "")
  expect decorator.is_empty() == is_reported("""
    JOBS = dict()
    {decorator}
    class Worker:
      pending: dict = JOBS
      def drop(self, key): del self.pending[key]
    async def run(key):
      if key in JOBS: send(await warm_up())
    """)
}

test "knowing that an attribute is a global hides none of its races" {
  setting = "def __init__(self): self.pending = JOBS"
  expect races_by_names(setting, "self.pending", "()", each("unknown.pending", "pending"))
  expect races_by_names(setting, "JOBS", "()", "unknown.pending")

  (check, action) = each(
    ("key in self.pending", "self.count += 1"),
    ("self.open", "self.pending[key] = 1"),
    ("self.open", "return send(self.pending[key])"),
  )

  expect is_reported("""
    JOBS = dict()
    class Worker:
      {setting}
      async def run(self, key):
        if {check}:
          await warm_up()
          {action}
      def stop(self): self.open = self.pending.clear()
    """)
}

// The attribute starts as None, and `start` gives it `value`. `body` is the rest of a task.
fn count_when_set_to(value: Str, stop: Str, body: [Str]) -> Size {
  count_of("""
    JOBS = dict()
    class Worker:
      def __init__(self): self.pending = None
      def start(self): self.pending = {value}
      def stop(self): {stop}
      async def run(self, key, other: Worker):
        {body.join("\n    ")}
    """)
}

test "an attribute that can be cleared races as any other does, though it's a global" {
  check = each("self.pending is None", "not self.pending", "key not in self.pending")
  between = each(
    "await warm_up()",
    "await warm_up(); assert self.pending is not None",
    "await warm_up(); assert key in self.pending",
    "await warm_up(); assert other.pending is not None",
    "self.pending = None; await warm_up()",
    "self.pending[key] = 1; await warm_up()",
  )

  action =
    each("return self.pending[key]", "await self.pending", "self.pending = None", "self.count += 1")

  guard = "if {check}: return"
  body: List<Str> = [guard, between, action]
  expect count_when_set_to("JOBS", "self.pending = None", body)
    == count_when_set_to("dict()", "self.pending = None", body)
}

test "a check of the global checks an attribute's items again, but not whether it's None" {
  stop = each("JOBS.clear()", "self.pending = None")
  (check, again, count) = each(
    ("key in self.pending", "key in JOBS", 0),
    ("key in JOBS", "key in self.pending", 0),
    ("len(self.pending) < 3", "len(JOBS) < 3", 0),
    ("self.pending is None", "key in JOBS", 1),
    ("self.pending is None", "key == JOBS", 1),
  )

  body: List<Text> = ["if {check}:", " await warm_up()", " if {again}: self.pending = JOBS"]
  expect count_when_set_to("JOBS", stop, body.map(line => line[..])) == count
}

test "assigning the global again changes nothing that's inside it" {
  body: List<Str> = ["if key in self.pending:", " await warm_up()", " self.pending[key].begin()"]
  expect count_when_set_to("JOBS", "pass", body) == 0
  expect count_when_set_to("JOBS", each("JOBS.clear()", "self.pending = None"), body) == 1
}

test "a call that's too deep to follow can check again whether a second name is None" {
  (last, count) = each(("assert worker.pending is None", 0), ("pass", 1))
  helpers = List.filled_by(60, n => "def f{n}(worker): f{n + 1}(worker)").join("\n")
  expect count == count_of("""
    JOBS = dict()
    class Worker:
      pending = None
      async def run(self):
        if self.pending is None:
          await warm_up()
          f0(self)
          self.pending = JOBS
    {helpers}
    def f60(worker): {last}
    """)
}

test "a global has a second name in another file too" {
  (top, value) = each(("import state", "state.JOBS"), ("from state import JOBS as ALL", "ALL"))
  state =
    "JOBS = dict()\nasync def run(key):\n if key in JOBS:  # R\n  send(await warm_up())  # P A"
  worker = """
    {top}
    class Worker:
      def __init__(self): self.pending = {value}
      def drop(self, key): del self.pending[key]  # W
    """

  expect mismatch_in([("state.py", state), ("worker.py", worker)]) == none
}

test "a write through a container's second name is seen" with scenarios {
  code = """
    JOBS = \{}
    class Worker:
        def __init__(self):
            self.pending = JOBS
        async def drop(self, key):
            del self.pending[key]
    async def run(key):
        if key in JOBS:
            await warm_up()
            return JOBS[key]
    """

  story = """
    app.py:8: JOBS[key] may be stale by line 10

      Task A: run                           | Task B: Worker.drop
      --------------------------------------+-------------------------------------
      1. checks JOBS[key] (line 8)          |
           if key in JOBS:                  |
      2. pauses (line 9)                    |
           await warm_up()                  |
                                            | 3. writes self.pending[key] (line 6)
                                            |      del self.pending[key]
      4. uses it, trusting step 1 (line 10) |
           return JOBS[key]                 |

    1 stale check in 1 file.

    """

  expect_output(code, 1, story)
}

test "an attribute that starts as None is still its global" with scenarios {
  code = """
    JOBS = \{}

    class Worker:
        def __init__(self):
            self.pending = None

        def start(self):
            self.pending = JOBS

        def drop(self, key):
            del self.pending[key]

    async def run(key):
        if key in JOBS:
            await warm_up()
            JOBS[key].begin()
    """

  story = """
    app.py:14: JOBS[key] may be stale by line 16

      Task A: run                           | Task B: Worker.drop
      --------------------------------------+--------------------------------------
      1. checks JOBS[key] (line 14)         |
           if key in JOBS:                  |
      2. pauses (line 15)                   |
           await warm_up()                  |
                                            | 3. writes self.pending[key] (line 11)
                                            |      del self.pending[key]
      4. uses it, trusting step 1 (line 16) |
           JOBS[key].begin()                |

    1 stale check in 1 file.

    """

  expect_output(code, 1, story)
}
