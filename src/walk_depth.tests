import ./samples { is_reported, mismatch, project_of }
import ./schedule { schedule_of }

test "calls that branch out too far are checked on their own" {
  var code =
    "async def f0(van):\n  if not van.driver:  # R\n    van.driver = await hire()  # P W A\n"
  for level in 1..=14 {
    code.add("async def f{level}(van):\n  await f{level - 1}(van.a)\n  await f{level - 1}(van.b)\n")
  }

  expect mismatch(code) == none
  expect schedule_of(project_of([("a.py", code)])).shallow.has("f14")
}

test "a write is found behind more calls than a plain function follows" {
  expect mismatch("""
    def busy():
        {"step(); ".repeat(400)}
    def drop(link): link.peer = None  # W
    def on_close(link):
        busy()
        drop(link)
    async def greet(link):
        if link.peer:  # R
            await ready()  # P
            send(link)  # A
    """)
    == none
}

test "a second check counts even if it's deeper than calls are followed" {
  (checked, given) = each(("courier", "parcel"), ("weight", "parcel"), ("courier", "other"))
  var code = """
    async def dispatch(parcel, other):
      if parcel.courier: return
      await plan()
      f120({given})
      parcel.courier = 1
    def f0(item): assert not item.{checked}

    """

  for level in 1..=120 { code.add("def f{level}(item): f{level - 1}(item)\n") }
  expect is_reported(code) == (checked != "courier" or given != "parcel")
}
