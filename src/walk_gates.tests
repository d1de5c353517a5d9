import server/scenarios
import ./main { expect_output }
import ./samples { is_reported }

fn races_in_gate(enter: Str, exit: Str, gate: Str, inside: Str, after: Str) -> Bool {
  is_reported("""
    from asyncio import Lock
    class Gate:
     def __init__(self): self.inner = Lock()
     async def __aenter__(self):
      {enter}
     async def __aexit__(self, *error): {exit}
    class Bay:
     def __init__(self): self.gate = Gate()
    gate = Gate()
    async def park(bay, truck):
     {gate}: {inside}
     {after}
    """)
}

const acquiring = "await self.inner.acquire()"

const releasing = "self.inner.release()"

const parking = "assert not bay.truck; bay.truck = await reverse()"

test "a gate protects only if it takes its lock, and until it lets go" {
  expect not races_in_gate(acquiring, releasing, "async with gate", parking, "pass")
  expect races_in_gate(acquiring, releasing, "async with gate", "pass", parking)
  expect not races_in_gate(acquiring, "pass", "async with gate", "pass", parking)

  enter = each(
    "pass",
    "self.inner.acquire()",
    "if careful(): {acquiring}",
    "{acquiring}; {releasing}",
    "self.inner = Lock(); {acquiring}",
  )

  expect races_in_gate(enter, releasing, "async with gate", parking, "pass")
}

test "a gate protects only the data that goes with it" {
  (gate, protects) = each(
    ("async with bay.gate", true),
    ("async with truck.gate", false),
    ("async with Gate()", false),
    ("bay.gate = Gate()\n async with bay.gate", false),
  )

  expect protects != races_in_gate(acquiring, releasing, gate, parking, "pass")
}

test "leaving a gate is a pause only if it does more than let go" {
  exit = each(releasing, "{releasing}; await flush()")
  expect (exit != releasing)
    == races_in_gate(acquiring, exit, "async with gate", "assert not bay.truck", "bay.truck = 1")
}

test "two gates are one only if they're given one lock" {
  second = each("Gate(LOCK)", "Gate(Lock())")
  expect (second != "Gate(LOCK)") == is_reported("""
    from asyncio import Lock
    class Gate:
     def __init__(self, lock): self.lock = lock
     async def __aenter__(self): await self.lock.acquire()
     async def __aexit__(self, *error): self.lock.release()
    LOCK = Lock()
    north, south = Gate(LOCK), {second}
    async def park(bay):
     async with north:
      if bay.truck is None: send(await reverse())
    async def leave(bay):
     async with south: bay.truck = None
    """)
}

test "two gates aren't one just because the same data picks both" {
  theirs = each("gates[sku]", "others[sku]", "shop.gate")
  expect (theirs != "gates[sku]") == is_reported("""
    class Gate:
     def __init__(self): self.inner = Lock()
     async def __aenter__(self): await self.inner.acquire()
     async def __aexit__(self, *error): self.inner.release()
    class Shop:
     def __init__(self): self.gate = Gate()
    gates, others = defaultdict(Gate), defaultdict(Gate)
    async def buy(shop: Shop, sku):
     async with gates[sku]:
      if shop.counts[sku]: send(await pay())
    async def recall(shop: Shop, sku):
     async with {theirs}: shop.counts[sku] = 0
    """)
}

test "a lock protects when a class's __aenter__ takes it" with scenarios {
  code = """
    import asyncio
    class Gate:
        def __init__(self):
            self.inner = asyncio.Lock()
        async def __aenter__(self):
            await self.inner.acquire()
        async def __aexit__(self, *error):
            self.inner.release()
    gate = Gate()
    async def park(bay, truck):
        async with gate:
            if bay.truck is None:
                await reverse(truck)
                bay.truck = truck
    """

  expect_output(code, 0, "No stale checks in 1 file.\n")
}
