import ./samples { project_of, scope_named }

test "names are looked up as Python does it" {
  code = """
    count = 0
    def outer(kept, changed):
        def inner():
            nonlocal changed
            global late
            changed = late = kept
    class Box:
        count = 1
        def size(self): return count
    """

  project = project_of([("a.py", code)])
  (outer, inner) = (scope_named(project, "outer"), scope_named(project, "inner"))
  expect project.lookup(inner, "kept") == :variable(outer, "kept")
  expect project.lookup(inner, "changed") == :variable(outer, "changed")
  expect project.lookup(outer, "late") == :variable(0, "late")
  expect project.lookup(outer, "inner") == :definition(inner)
  expect project.lookup(outer, "len") == :external(["len"])
  expect project.lookup(scope_named(project, "Box.size"), "count") == :variable(0, "count")
  expect project.is_local(outer, "kept") and not project.is_local(outer, "changed")
}

test "each form of import leads to the same variable" {
  line = each(
    "from shop.state import stock as it",
    "from .state import stock as it",
    "from shop import it",
    "from . import *",
  )

  project = project_of([
    ("src/shop/state.py", "stock = 1"),
    ("src/shop/__init__.py", "from .state import stock as it"),
    ("src/shop/user.py", line),
  ])

  expect project.lookup(2, "it") == :variable(0, "stock")
}

test "a module inside a package doesn't hide one that wasn't read" {
  project =
    project_of([("shop/queue.py", ""), ("shop/__init__.py", ""), ("shop/a.py", "import queue")])
  expect project.lookup(2, "queue") == :external(["queue"])
  expect project.member(1, "queue") == :definition(0)
}

test "the nearest of two modules is taken" {
  project = project_of([("a/state.py", ""), ("b/state.py", ""), ("b/main.py", "import state")])
  expect project.lookup(2, "state") == :definition(1)
}

test "a package can be read from inside" {
  project = project_of([("state.py", "x = 1"), ("__init__.py", "from shop.state import x")])
  expect project.lookup(1, "x") == :variable(0, "x")
}

test "imports that go in a circle end" {
  project =
    project_of([("a.py", "from b import x"), ("b.py", "from a import x\nfrom ..... import y")])
  expect project.lookup(0, "x") is :variable(_, "x")
  expect project.lookup(1, "y") == :external(["y"])
}
