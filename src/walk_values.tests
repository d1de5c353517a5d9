import ./samples { is_reported, mismatch }

test "an operand of `or` is a check of what comes after it" {
  expect mismatch("""
    async def _connect(pool):
        link = await dial()  # P
        pool.link = link  # W A
    async def ensure(pool):
        return pool.link or await _connect(pool)  # R
    """)
    == none
}

test "each way of writing a condition lets through just what an `if` does" {
  form = each(
    "if not CHECK: STEP",
    "CHECK or STEP",
    "not CHECK and STEP",
    "done = paused() or CHECK or STEP",
    "done = not CHECK and ready() and STEP",
    "done = None if CHECK else STEP",
    "if not CHECK and STEP: pass",
  )

  (step, after, races) = each(
    ("await _claim(parcel)", "pass", true),
    ("await _claim_if_free(parcel)", "pass", false),
    ("await plan()", "parcel.courier = 1", false),
  )

  expect is_reported("""
    async def _claim(parcel): parcel.courier = await plan()
    async def _claim_if_free(parcel):
        await plan()
        if not parcel.courier: parcel.courier = 1
    async def dispatch(parcel):
        {form.replace("CHECK", "parcel.courier").replace("STEP", step)}
        {after}
    """)
    == races
}

test "asking a dict's keys is a second check" {
  expect not is_reported("""
    routes = dict()
    async def route(zone):
        if zone not in routes:
            found = await plan(zone)
            if zone not in routes.keys(): routes[zone] = found
    """)
}

fn asking(key: Str) -> Text {
  each(
    "{key} in routes",
    "{key} in routes.keys()",
    "{key} in list(routes)",
    "{key} in set(routes.keys())",
    "routes.get({key})",
  )
}

test "any way of asking for a key is a second check of any other, for the same key" {
  key = each("zone", "other")
  expect is_reported("""
    routes = dict()
    async def route(zone, other):
        if {asking("zone")}: return
        found = await plan(zone)
        if {asking(key)}: return
        routes[zone] = found
    """)
    == (key != "zone")
}
