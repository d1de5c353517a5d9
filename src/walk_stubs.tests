import ./samples { mismatch }

test "an awaited stub pauses and acts, but a helper that only writes doesn't pause" {
  expect mismatch("""
    async def plan(parcel): ...
    def send(parcel): print("sent")
    async def assign(parcel): parcel.courier = 1  # W
    async def at_once(parcel):
        if parcel.courier is None: await assign(parcel)
    async def dispatch(parcel):
        if parcel.courier is None:  # R
            await plan(parcel)  # P
            send(parcel)  # A
    """)
    == none
}

test "awaiting a method that's overridden is a pause, even if the base class's only writes" {
  expect mismatch("""
    class Depot:
        async def save(self): self.saves += 1
        async def dispatch(self, parcel):
            if parcel.courier is None:  # R
                await self.save()  # P
                parcel.courier = 1  # W A
    class Remote(Depot):
        async def save(self): await upload()
    """)
    == none
}
