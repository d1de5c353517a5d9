import ./samples { is_reported, mismatch }

test "a parcel is still shared when it's in a task's own dataclass or list" {
  expect mismatch("""
    @dataclass
    class Job:
        parcel: object
    async def dispatch(parcel):
        job = Job(parcel)
        if job.parcel.courier is None:  # R
            job.parcel.courier = await plan()  # P W A
    async def load(depot):
        batch = list(depot.vans)
        audit.append(batch)
        for van in batch:
            if van.driver is None:  # R
                van.driver = await hire()  # P W A
    audit = []
    """)
    == none
}

test "a fact is followed through a new object" {
  expect mismatch("""
    async def dispatch(parcel):
        seen = Snapshot(courier=parcel.courier)  # R
        if seen.courier is None:
            parcel.courier = await plan()  # P W A
    @dataclass
    class Snapshot:
        courier: object
    """)
    == none
}

test "what a class keeps is shared, however it's reached" {
  pool = each("Pool", "type(self)", "self.__class__", "self")
  expect mismatch("""
    class Pool:
        links = dict()
        async def _link(self, host):
            if host not in {pool}.links:  # R
                {pool}.links[host] = await dial(host)  # P W A
    async def handle(host): await Pool()._link(host)
    """)
    == none
}

test "asking for a field's class is a second check of it" {
  expect not is_reported("""
    class Courier: pass
    class Parcel:
        courier: Courier
        async def dispatch(self):
            if self.courier is None:
                await plan()
                if type(self.courier) is not Courier: self.courier = Courier()
    """)
}

test "a model's default is copied for each object, and a plain class's isn't" {
  base = each("", "(BaseModel)")
  expect is_reported("""
    class Cart{base}:
        items: list = []
    async def fill(item):
        cart = Cart()
        if item not in cart.items: cart.items.append(await price(item))
    """)
    == base.is_empty()
}

// A way to put OLD in a NEW object, and to get it out again.
table Wrapping  | wrap: Str                                | unwrap: Str {
  constructor   | "NEW = Job(OLD)"                         | ".load"
  dataclass     | "NEW = Order(1, OLD)"                    | ".load"
  keyword       | "NEW = Order(load=OLD, size=1)"          | ".load"
  unread_class  | "NEW = SimpleNamespace(load=OLD)"        | ".load"
  assigned      | "NEW = Job(None); SHARE; NEW.load = OLD" | ".load"
  list          | "NEW = [OLD]"                            | "[0]"
  dict          | "NEW = \{'load': OLD}"                   | "['load']"
  tuple         | "NEW = (OLD, 1)"                         | "[0]"
  copied        | "NEW = sorted([OLD])"                    | "[0]"
  appended      | "NEW = []; SHARE; NEW.append(OLD)"       | "[0]"
  comprehension | "NEW = [OLD for _ in range(2)]"          | "[0]"
  least         | "NEW = min(OLD, OLD, key=id)"            | ""
}

// Each makes the new object known to other tasks.
table Handing | code: Str {
  kept        | "pass"
  stored      | "audit.append(NEW)"
  started     | "create_task(watch(NEW))"
  captured    | "later(lambda: NEW)"
}

type Wrappings = List<(Wrapping, Handing)> where it.size <= 4

fn is_reported_inside(parcel: Str, wrappings: Wrappings) -> Bool {
  var lines = "w0 = {parcel}", path = ""
  for level, (wrapping, handing) in wrappings {
    line = "; {wrapping.wrap}; SHARE".replace("SHARE", handing.code)
    lines.add(line.replace("OLD", "w{level}").replace("NEW", "w{level + 1}"))
    path = wrapping.unwrap + path
  }

  is_reported("""
    from types import SimpleNamespace
    class Job:
        def __init__(self, load): self.load = load
    @dataclass
    class Order:
        size: int
        load: object
    audit = []
    async def watch(job): pass
    async def dispatch(parcel):
        {lines}
        if w{wrappings.size}{path}.courier is None:
            w{wrappings.size}{path}.courier = await plan()
    """)
}

test "shared data stays shared, whatever the task puts it in" (wrappings: Wrappings) {
  expect is_reported_inside("parcel", wrappings)
}

test "a task's own object stays its own inside others that it makes" (wrappings: Wrappings) {
  objects = wrappings.filter(((wrapping, _)) => wrapping.unwrap == ".load")
  expect not is_reported_inside("Job(None)", objects)
}
