import server/scenarios
import ./main { expect_output }
import ./samples { is_reported, mismatch }

test "a call isn't harmless just for having wait or log in its name" {
  expect mismatch("""
    async def book(seat):
        if seat.is_taken:  # R
            await quote()  # P
            add_to_wait_list(seat)  # A
    def release(seat): seat.is_taken = False  # W
    async def enter(user):
        if not user.is_banned:  # R
            await verify()  # P
            log_in(user)  # A
    def ban(user): user.is_banned = True  # W
    """)
    == none
}

fn is_action(callee: Str) -> Bool {
  is_reported("""
    async def book(self, seat):
        if seat.is_free:
            await quote()
            {callee}(seat)
    def take(seat): seat.is_free = False
    """)
}

test "only a call that logs or waits is harmless, whatever else is named for those" {
  word = each("log", "logging", "warnings", "wait", "sleep", "gather")
  callee = each("add_to_WORD_list", "self.WORD_queue.push", "self._WORD_room.seats.assign")
  expect is_action(callee.replace("WORD", word))
}

test "the usual ways to log and to wait are harmless" {
  expect not is_action(
    each(
      "log",
      "self._log",
      "log_booking",
      "write_log",
      "LOG.debug",
      "self._logger.info",
      "audit_log.info",
      "logging.getLogger().info",
      "warnings.warn",
      "await asyncio.sleep",
      "await random_sleep",
      "await asyncio.gather",
      "await self.ready.wait",
      "await wait_for_turn",
    )
  )
}

// Calls of code that wasn't read, each with its import and whether it ends the path.
table Leaving | top: Str                                | call: Str                | ends: Bool {
  bare        | ""                                      | "abort(409)"             | true
  imported    | "from werkzeug.exceptions import abort" | "abort(409)"             | true
  renamed     | "from flask import abort as refuse"     | "refuse(409)"            | true
  flask       | "import flask"                          | "flask.abort(409)"       | true
  quart       | "import quart"                          | "await quart.abort(409)" | true
  sys_exit    | "import sys"                            | "sys.exit(1)"            | true
  bare_exit   | "from sys import exit"                  | "exit(1)"                | true
  method      | ""                                      | "transport.abort()"      | false
  os_abort    | "import os"                             | "os.abort()"             | false
  other_name  | ""                                      | "refuse(409)"            | false
  defined     | "def abort(code): return code"          | "abort(409)"             | false
  assigned    | "abort = make_aborter()"                | "abort(409)"             | false
}

test "a call that ends the path guards as `raise` does, and any other guards nothing" {
  leaving = each(Leaving.all)
  check = each(
    "if parcel.courier: LEAVE",
    "if strict():\n  if parcel.courier: LEAVE",
    "try:\n  if parcel.courier: LEAVE\n finally: print()",
    "await _ensure(parcel)",
    "parcel.courier and LEAVE",
    "found = 1 if not parcel.courier else LEAVE",
  )

  code = """
    {leaving.top}
    async def _ensure(parcel):
     if parcel.courier: LEAVE
    async def dispatch(parcel):
     {check}
     parcel.courier = await plan()
    """

  expect is_reported(code.replace("LEAVE", leaving.call)) == leaving.ends
}

test "a call that may end the path hides no race after it" {
  leaving = each(Leaving.all)
  before = each(
    "user = find() or LEAVE",
    "late() and LEAVE and log()",
    "[LEAVE for rule in rules()]",
    "if late(): return LEAVE",
    "try: LEAVE\n  except Refused: pass",
    "await self.hook()",
  )

  code = """
    {leaving.top}
    class Depot:
     async def hook(self): LEAVE
     async def dispatch(self, parcel):
      {before}
      if not parcel.courier: parcel.courier = await plan()
    class Branch(Depot):
     async def hook(self): pass
    """

  expect is_reported(code.replace("LEAVE", leaving.call))
}

test "a second check that aborts counts, and aborting is no action" {
  expect not is_reported("""
    async def dispatch(parcel):
        if parcel.courier: abort(409)
        route = await plan()
        if parcel.courier: abort(409)
        parcel.courier = route
    async def refuse(parcel):
        if parcel.courier:
            await plan()
            abort(409, parcel)
    """)
}

test "a check that aborts guards what follows" with scenarios {
  code = """
    from quart import abort
    async def dispatch(parcel, courier):
        if parcel.courier:
            abort(409)
        await plan_route(parcel)
        parcel.courier = courier
    """

  story = """
    app.py:3: parcel.courier may be stale by line 6

      Task A: dispatch                    | Task B: dispatch, a second run
      ------------------------------------+----------------------------------
      1. checks parcel.courier (line 3)   |
           if parcel.courier:             |
      2. pauses (line 5)                  |
           await plan_route(parcel)       |
                                          | 3. writes parcel.courier (line 6)
                                          |      parcel.courier = courier
      4. writes, trusting step 1 (line 6) |
           parcel.courier = courier       |

    1 stale check in 1 file.

    """

  expect_output(code, 1, story)
}
