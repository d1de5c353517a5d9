import ./samples { mismatch }

test "a call isn't harmless just for having wait or log in its name" {
  expect mismatch("""
    async def book(seat):
        if seat.is_taken:  # R
            await quote()  # P
            add_to_wait_list(seat)  # A
    def release(seat): seat.is_taken = False  # W
    async def enter(user):
        if not user.is_banned:  # R
            await verify()  # P
            log_in(user)  # A
    def ban(user): user.is_banned = True  # W
    """)
    == none
}
