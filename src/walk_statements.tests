import ./samples { mismatch }

test "what a context manager does after its yield comes after the body" {
  expect mismatch("""
    @contextmanager
    def claiming(parcel):
        if parcel.courier: raise Taken()  # R
        yield
        parcel.courier = 1  # W A
    async def dispatch(parcel):
        with claiming(parcel):
            await plan()  # P
    @asynccontextmanager
    async def confirmed(van):
        yield
        if van.driver: raise Taken()
    async def staff(van):
        if van.driver is None:
            async with confirmed(van):
                await hire()
            van.driver = 1
    """)
    == none
}
