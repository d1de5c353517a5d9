import ./samples { mismatch }

test "an operand of `or` is a check of what comes after it" {
  expect mismatch("""
    async def _connect(pool):
        link = await dial()  # P
        pool.link = link  # W A
    async def ensure(pool):
        return pool.link or await _connect(pool)  # R
    """)
    == none
}
