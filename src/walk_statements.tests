import ./outlines { Enclosures, put_in }
import ./samples { is_reported, mismatch }

test "a variable that a loop changes doesn't keep its first value" {
  expect mismatch("""
    bays = [None] * 4
    async def unload():
        at = 0
        while at < 4:
            if bays[at] is not None:  # R
                await plan()  # P
                bays[at].open()  # A
            at += 1
    def leave(): bays[3] = None  # W
    async def chain(stops):
        last = None
        for stop in stops:
            if last and last.next is None:  # R
                last.next = await route(stop)  # P W A
            last = stop
    """)
    == none
}

test "a key is taken to be as it's written only if the loop leaves it alone" {
  header = each("while more():", "for step in steps:", "async for step in steps:")
  change = each("at += 1", "at = next_bay()", "at, left = next_bay()", "left += 1")
  around = each(
    "CHANGE",
    "if full(): CHANGE",
    "if full(): pass\n  else: CHANGE",
    "try: CHANGE\n  except Full: pass",
    "try: look()\n  except Full: CHANGE",
    "try: look()\n  finally: CHANGE",
    "with gate: CHANGE",
    "for _ in steps: CHANGE",
    "while full(): CHANGE",
  )

  code = """
    bays = dict()
    def leave(): del bays[3]
    async def unload(steps):
     at, left = 0, 0
     {header}
      if at in bays:
       await plan()
       bays[at].open()
      {around.replace("CHANGE", change)}
    """

  expect is_reported(code) == change.starts_with("at")
}

test "a check that returns guards what follows, whatever statements it's in" (
  enclosures: Enclosures,
) {
  var check = "if parcel.courier: return"
  for enclosure in enclosures { check = put_in(enclosure.code, "INSIDE", check) }

  code =
    put_in("async def dispatch(parcel):\n CHECK\n parcel.courier = await plan()", "CHECK", check)
  expect is_reported(code)
  expect not is_reported(code.replace(": return", ": pass"))
}
