import ./outlines { Lines, put_in, written }
import ./samples { is_reported, mismatch }

test "what a context manager does after its yield comes after the body" {
  expect mismatch("""
    @contextmanager
    def claiming(parcel):
        if parcel.courier: raise Taken()  # R
        yield
        parcel.courier = 1  # W A
    async def dispatch(parcel):
        with claiming(parcel):
            await plan()  # P
    @asynccontextmanager
    async def confirmed(van):
        yield
        if van.driver: raise Taken()
    async def staff(van):
        if van.driver is None:
            async with confirmed(van):
                await hire()
            van.driver = 1
    """)
    == none
}

test "a manager that yields in a loop, or that catches an exception, hides nothing" {
  body = each("while True:\n        yield\n        break", "try: yield\n    except Busy: pass")
  expect mismatch("""
    @contextmanager
    def patiently():
        {body}
    async def dispatch(parcel):
        with patiently():
            look_up(parcel)
            if parcel.courier: return  # R
        parcel.courier = await plan()  # P W A
    """)
    == none
}

// What a manager does around INSIDE, which is its yield.
table Frame | code: Str {
  plain     | "BEFORE\nINSIDE\nAFTER"
  cleans_up | "BEFORE\ntry:\n INSIDE\nfinally:\n AFTER"
  locks     | "async with lock:\n BEFORE\n INSIDE\n AFTER"
  unlocks   | "async with lock:\n BEFORE\n INSIDE\nAFTER"
  acquires  | "await lock.acquire()\nBEFORE\ntry:\n INSIDE\nfinally:\n AFTER\n lock.release()"
  branches  | "if careful():\n async with lock:\n  BEFORE\n  INSIDE\nelse:\n INSIDE\nAFTER"
}

test "a context manager counts just as its code would if it were written out" (
  frame: Frame,
  first: Lines,
  before: Lines,
  body: Lines,
  after: Lines,
  last: Lines,
) {
  // A manager can't return before its yield. And a return from the body doesn't skip its end, as
  // it would if that were written out.
  (start, end) =
    (before.filter(line => line is not :returns), after.filter(line => line is not :returns))
  inside = written(body.filter(line => line is not :returns or frame is :cleans_up | :acquires))

  // Entering and leaving a manager that has no pause and no lock is taken to pause.
  padding: Lines = if frame is :plain | :cleans_up | :branches { [:pauses] } else { [] }
  outline =
    put_in(put_in(frame.code, "BEFORE", written(padding + start)), "AFTER", written(padding + end))

  task = put_in(
    put_in(
      """
        async def dispatch(parcel, lock):
         FIRST
         MIDDLE
         LAST
        """,
      "FIRST",
      written(first),
    ),
    "LAST",
    written(last),
  )
  manager = put_in(
    "@asynccontextmanager\nasync def _managed(parcel, lock):\n ALL\n",
    "ALL",
    outline.replace("INSIDE", "yield"),
  )
  managed =
    put_in(task, "MIDDLE", put_in("async with _managed(parcel, lock):\n BODY", "BODY", inside))
  expect is_reported("{manager}\n{managed}")
    == is_reported(put_in(task, "MIDDLE", put_in(outline, "INSIDE", inside)))
}
