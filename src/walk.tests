import ./samples { mismatch, mismatch_in }

test "two couriers are sent for one parcel" {
  expect mismatch("""
    async def dispatch(parcel, courier):
        if parcel.courier is None:  # R
            route = await plan(parcel)  # P
            parcel.courier = courier  # W A
    """)
    == none
}

test "a fact that's checked again after the last pause isn't reported" {
  again = each(
    "if parcel.courier is not None: return",
    "assert not parcel.courier",
    "now = parcel.courier; assert now is None",
    "same = parcel; assert same.courier is None",
    "assert ready and parcel.courier is None",
    "if (now := parcel.courier): raise Taken(now)",
  )

  expect mismatch("""
    async def dispatch(parcel, courier, ready):
        if parcel.courier is None:
            place = await locate(parcel)
            route = await plan(parcel, place)
            {again}
            parcel.courier = courier
    """)
    == none
}

test "these aren't second checks" {
  not_again = each(
    "assert was is None",
    "assert not was",
    "assert other.courier is None",
    "assert parcel.weight < 5",
    "print(parcel.courier)",
    "if ready: assert parcel.courier is None",
  )

  expect mismatch("""
    async def dispatch(parcel, other, ready):
        was = parcel.courier  # R
        if was is not None: return
        await plan()  # P
        {not_again}
        parcel.courier = 1  # W A
    """)
    == none
}

test "a second check before the last pause isn't enough" {
  expect mismatch("""
    async def dispatch(parcel):
        if parcel.courier: return
        await locate()
        if parcel.courier: return  # R
        await plan()  # P
        parcel.courier = 1  # W A
    """)
    == none
}

test "nothing is reported without a pause, a competing write or an action" {
  expect mismatch("""
    async def no_pause(parcel):
        await plan()
        if parcel.courier is None:
            parcel.courier = 1
    async def claims_first(parcel):
        if parcel.courier is None:
            parcel.courier = 1
            await plan()
            send(parcel)
    async def no_write(parcel):
        if parcel.weight < 5:
            await plan()
            send(parcel)
    async def no_action(parcel, stats):
        if parcel.courier is None:
            await plan()
            stats.planned = True
        send(parcel)
    """)
    == none
}

test "a value that's written back loses an update" {
  expect mismatch("""
    total = 0
    async def visit(page):
        seen = page.visits  # R
        await save()  # P
        page.visits = seen + 1  # W A
    async def charge():
        global total
        total += await cost()  # R P W A
    async def reads_again(page):
        likes = page.likes
        if slow:
            await save()
            likes = page.likes
        page.likes = likes + 1
    """)
    == none
}

test "a fact is followed through a flag, and past a nested return" {
  expect mismatch("""
    async def flagged(parcel):
        free = False
        if not parcel.courier: free = True  # R
        await plan()  # P
        if free: parcel.courier = 1  # W A
    async def nested(van, force):
        if van.driver:  # R
            if not force: return
        await plan()  # P
        van.driver = 1  # W A
    """)
    == none
}

test "another method may write the field, but not another class or a constructor" {
  expect mismatch("""
    class Link:
        def __init__(self): self.peer, self.name = None, None
        def drop(self): self.peer = None  # W
        async def greet(self):
            if self.peer and self.name:  # R
                await ready()  # P
                return self.peer.address  # A
    class Other:
        def rename(self): self.name = 1
    """)
    == none
}

test "a variable is shared with closures and with other files" {
  expect mismatch("""
    def make():
        token = None
        async def get():
            nonlocal token
            if token is None:  # R
                token = await fetch()  # P W A
    """)
    == none

  user = """
    import state
    async def sell():
        if state.stock > 0:  # R
            await pay()  # P
            state.stock -= 1  # W A
    """

  expect mismatch_in([("state.py", "stock = 1"), ("user.py", user)]) == none
}

test "a loop that tests again after each pause is safe, until there's another pause" {
  expect mismatch("""
    async def waits(gate):
        while gate.busy:
            await tick()
        gate.busy = True
    async def polls(gate):
        busy = gate.busy
        while True:
            if not busy: break
            await tick()
            busy = gate.busy
        gate.busy = True
    async def dawdles(gate):
        while gate.busy:  # R
            await tick()
        await tick()  # P
        gate.busy = True  # A W
    """)
    == none
}

test "each round of a loop has its own fact" {
  expect mismatch("""
    async def safe(parcels):
        for parcel in parcels:
            await plan()
            if parcel.courier: continue
            parcel.courier = 1
    async def picks(vans):
        chosen = None
        for van in vans:
            if not van.driver:  # R
                chosen = van
                break
        await plan()  # P
        chosen.driver = 1  # W A
    async def searches(parcel, legs):
        for leg in legs:
            if parcel.leg == leg: return  # R
        await plan()  # P
        parcel.leg = 1  # W A
    """)
    == none
}

test "there are pauses without an await" {
  pause = each("async for leg in legs(): pass", "async with session(): pass", "yield 1")
  expect mismatch("""
    async def dispatch(parcel):
        if parcel.courier is None:  # R
            {pause}  # P
            parcel.courier = 1  # W A
    """)
    == none
}

test "leaving an async with is a pause too" {
  expect mismatch("""
    async def dispatch(parcel):
        async with session():  # P
            if parcel.courier: return  # R
        parcel.courier = 1  # W A
    """)
    == none
}

test "an exception can skip the second check" {
  clause = each("except TimeoutError:", "finally:")
  expect mismatch("""
    async def dispatch(parcel):
        if parcel.courier: return  # R
        try:
            await plan()  # P
            assert not parcel.courier
        {clause}
            parcel.courier = 1  # W A
    """)
    == none
}

test "a match is a check" {
  expect mismatch("""
    async def safe(order):
        if order.state != NEW: return
        await pay()
        match order:
            case Order(state=State.NEW): order.state = PAID
    async def ship(parcel):
        match parcel.stage:  # R
            case "new": await plan()  # P
            case _: return
        parcel.stage = "sent"  # W A
    """)
    == none
}
