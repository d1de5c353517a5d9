import ./samples { project_of, scope_named }

// The kind of Depot's attribute x, where Parcel is scope 1.
fn kind_set_by(line: Str) -> Kind {
  code = """
    import asyncio
    from asyncio import Lock as Latch
    class Parcel: pass
    class Depot:
        def __init__(self, given: 'Parcel | None'):
            {line}
    """

  project = project_of([("a.py", code)])
  Kinds(project).of_attribute(2, "x")
}

test kind_set_by {
  "self.x = Parcel()"                    => :instance(1)
  "self.x = given"                       => :instance(1)
  "self.x: Optional[Parcel] = None"      => :instance(1)
  "self.x: dict[str, 'Parcel'] = dict()" => :holding(:instance(1))
  "self.x = asyncio.Lock()"              => :lock
  "self.x = Latch()"                     => :lock
  "self.x = asyncio.Semaphore(1)"        => :lock
  "self.x = asyncio.Semaphore(5)"        => :foreign
  "self.x: asyncio.Semaphore = make()"   => :foreign
  "self.x = defaultdict(asyncio.Lock)"   => :holding(:lock)
  "self.y, self.x = 0, Latch()"          => :lock
  "self.x = make()"                      => :unknown
  "other.x = Parcel()"                   => :unknown
}

test "methods are inherited, and classes that inherit from each other end" {
  project = project_of([("a.py", "class A(B):\n def go(self): pass\nclass B(A): pass")])
  kinds = Kinds(project)
  (a, b) = (scope_named(project, "A"), scope_named(project, "B"))
  expect kinds.lineage(b) == [b, a]
  expect kinds.methods(kinds.lineage(b), "go") == [scope_named(project, "A.go")]
  expect kinds.only_class_with("go") == a
}
