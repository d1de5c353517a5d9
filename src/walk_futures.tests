import server/scenarios
import ./main { expect_output }
import ./samples { is_reported, mismatch }

// answer checks a future, pauses and acts, and abandon may do something to it meanwhile.
fn races(future: Str, check: Str, action: Str, rival: Str) -> Bool {
  is_reported(
    """
      PENDING = dict()
      class Call:
        async def answer(self, key, reply):
          if {check}:
            await receive()
            {action}
        def abandon(self, key, reply): {rival}
      """.replace("FUTURE", future)
  )
}

fn each_future() -> Text {
  each("self.reply", "self.waiting[key]", "PENDING[key]", "reply")
}

fn each_ending() -> Text {
  each("FUTURE.set_result(1)", "FUTURE.set_exception(e)", "FUTURE.cancel()")
}

fn each_asking() -> Text { each("not FUTURE.done()", "not FUTURE.cancelled()") }

test "each way of ending a future changes what done() and cancelled() check" {
  expect races(each_future(), each_asking(), "send()", each_ending())
}

test "ending a future changes nothing else" {
  check = each("FUTURE", "FUTURE is not None", "FUTURE.size", "FUTURE.ready()", "self.other.done()")
  expect not races(each_future(), check, "send()", each_ending())
}

test "a late cancel of a future is harmless, and a late answer isn't" {
  action = each_ending()
  expect races(each_future(), each_asking(), action, each_ending()) == (action != "FUTURE.cancel()")
  expect not races("reply", each_asking(), "logger.info(FUTURE.done())", each_ending())
}

test "only asking a future again is a second check of it" {
  again =
    each("not FUTURE.done()", "not FUTURE.cancelled()", "FUTURE is not None", "self.other.done()")
  expect races(
    each_future(),
    "not FUTURE.done()",
    "if {again}: FUTURE.set_result(1)",
    each_ending(),
  ) == not again.starts_with("not")
}

test "a future that a task makes is shared once it's stored" {
  (making, storing) =
    (each("Future()", "loop.create_future()"), each("PENDING[key] = reply", "pass"))
  expect (storing != "pass") == is_reported("""
    PENDING = dict()
    async def ask(key, loop):
      reply = {making}
      {storing}
      if not reply.done(): reply.set_result(await receive())
    def abandon(key): PENDING[key].cancel()
    """)
}

test "a future that's also replaced gives one story, and replacing it settles the check" {
  expect mismatch("""
    class Call:
      async def answer(self):
        if not self.reply.done():  # R
          self.reply.set_result(await receive())  # P W A
      def reset(self): self.reply = Future()
    class Poller:
      async def restart(self):
        if self.task.done():  # R
          await flush()  # P
          self.task = create_task(poll())  # W A
      async def start_once(self):
        if self.first.done():
          self.first = create_task(poll())
          await flush()
          self.announce()
      def stop(self):
        self.task.cancel()
        self.first.cancel()
    """)
    == none
}

test "a future can't be answered twice" with scenarios {
  code = """
    import asyncio
    class Call:
        def __init__(self):
            self.reply = asyncio.Future()
        async def answer(self):
            if not self.reply.done():
                data = await receive()
                self.reply.set_result(data)
    """

  story = """
    app.py:6: self.reply may be stale by line 8

      Task A: Call.answer                 | Task B: Call.answer, a second run
      ------------------------------------+----------------------------------
      1. checks self.reply (line 6)       |
           if not self.reply.done():      |
      2. pauses (line 7)                  |
           data = await receive()         |
                                          | 3. writes self.reply (line 8)
                                          |      self.reply.set_result(data)
      4. writes, trusting step 1 (line 8) |
           self.reply.set_result(data)    |

    1 stale check in 1 file.

    """

  expect_output(code, 1, story)
}
