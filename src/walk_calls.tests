import ./samples { is_reported, mismatch }

test "a call isn't harmless just for having wait or log in its name" {
  expect mismatch("""
    async def book(seat):
        if seat.is_taken:  # R
            await quote()  # P
            add_to_wait_list(seat)  # A
    def release(seat): seat.is_taken = False  # W
    async def enter(user):
        if not user.is_banned:  # R
            await verify()  # P
            log_in(user)  # A
    def ban(user): user.is_banned = True  # W
    """)
    == none
}

fn is_action(callee: Str) -> Bool {
  is_reported("""
    async def book(self, seat):
        if seat.is_free:
            await quote()
            {callee}(seat)
    def take(seat): seat.is_free = False
    """)
}

test "only a call that logs or waits is harmless, whatever else is named for those" {
  word = each("log", "logging", "warnings", "wait", "sleep", "gather")
  callee = each("add_to_WORD_list", "self.WORD_queue.push", "self._WORD_room.seats.assign")
  expect is_action(callee.replace("WORD", word))
}

test "the usual ways to log and to wait are harmless" {
  expect not is_action(
    each(
      "log",
      "self._log",
      "log_booking",
      "write_log",
      "LOG.debug",
      "self._logger.info",
      "audit_log.info",
      "logging.getLogger().info",
      "warnings.warn",
      "await asyncio.sleep",
      "await random_sleep",
      "await asyncio.gather",
      "await self.ready.wait",
      "await wait_for_turn",
    )
  )
}
