import server/scenarios
import ./main { expect_output }
import ./samples { is_reported, mismatch }

// A second check of parcel.FIELD: written out, and by the helpers in `is_retry_reported`.
table Recheck  | inline: Str                          | helped: Str {
  answers      | "if parcel.FIELD: return"            | "if not lacks_FIELD(parcel): return"
  keeps_answer | "x = parcel.FIELD\n    if x: return" | "x = lacks_FIELD(parcel)\n    if not x: return"
  property     | "if parcel.FIELD: return"            | "if parcel.has_FIELD: return"
  refuses      | "if parcel.FIELD: raise Taken()"     | "ensure_no_FIELD(parcel)"
  passes_on    | "if parcel.FIELD: raise Taken()"     | "vet_FIELD(parcel)"
}

fn is_retry_reported(middle: Str) -> Bool {
  helpers = ["van", "dock"].map(
    field => """
      def lacks_FIELD(parcel): return parcel.FIELD is None
      def ensure_no_FIELD(parcel):
        if not lacks_FIELD(parcel): raise Taken()
      def vet_FIELD(parcel):
        try: ensure_no_FIELD(parcel)
        except Taken: raise Refused()
      """.replace("FIELD", field)
  )

  is_reported("""
    import contextlib
    class Taken(Exception): pass
    class Parcel:
      @property
      def has_van(self): return self.van is not None
      @property
      def has_dock(self): return self.dock is not None
    {helpers.join("\n")}
    def weight_of(parcel): return int(parcel.weight)
    async def dispatch(parcel):
      if parcel.van or parcel.dock: return
      await plan()
      {middle}
      parcel.van = parcel.dock = 1
    """)
}

test "in a try, a helper's second check counts just as one that's written out does" {
  (van, dock) = (each(Recheck.all), each(Recheck.answers, :refuses))
  (before, is_safe) = each(("pass", true), ("notify()", false), ("await sleep()", false))
  around = each(
    "try:\n    BODY\n  except OSError: pass",
    "try:\n    BODY\n  except (Gone, KeyError): log()\n  finally: log()",
    "with contextlib.suppress(OSError):\n    BODY",
  )

  for (first, second) in [(van.inline, dock.inline), (van.helped, dock.helped)] {
    body = [before, first.replace("FIELD", "van"), second.replace("FIELD", "dock"), "notify()"]
    expect is_retry_reported(around.replace("BODY", body.join("\n    "))) != is_safe
  }
}

test "a helper that checks nothing may still raise, and skip the second check" {
  check = "if not lacks_van(parcel) or not lacks_dock(parcel): return"
  expect is_retry_reported("try:\n    weight_of(parcel)\n    {check}\n  except ValueError: pass")
  expect not is_retry_reported("try:\n    {check}\n  except ValueError: pass")
  expect is_retry_reported("try:\n    {check}\n  except ValueError: await sleep()")
}

// Whether the handlers go on after what a helper raises, so that its check counts for nothing.
fn is_ignored(refusal: Str, handlers: Str) -> Bool {
  code = """
    import httpx, sys
    from errors import Busy, Gone as Left
    class Refused(ValueError): pass
    class Taken(Refused): pass
    def ensure_free(parcel):
      if parcel.courier: {refusal}
    async def dispatch(parcel):
      FIRST
      try:
        ensure_free(parcel)
        notify()
      {handlers}
      SECOND
      parcel.courier = 1
    """

  as_second = code.replace("FIRST", "ensure_free(parcel); await plan()").replace("SECOND", "pass")
  as_first = code.replace("FIRST", "pass").replace("SECOND", "await plan()")
  if handlers.ends_with(": pass") { expect is_reported(as_first) != is_reported(as_second) }
  is_reported(as_second)
}

test is_ignored {
  "raise ValueError('taken')", "except OSError: pass"                  => false
  "raise ValueError('taken')", "except ValueError: pass"               => true
  "raise ValueError", "except (OSError, ValueError): pass"             => true
  "raise ValueError()", "except Exception: pass"                       => true
  "raise ValueError()", "except: pass"                                 => true
  "raise ValueError()", "except Taken: pass"                           => false
  "raise KeyError()", "except LookupError: pass"                       => true
  "raise BrokenPipeError()", "except IOError: pass"                    => true
  "raise Taken()", "except Refused: pass"                              => true
  "raise Taken()", "except ValueError: pass"                           => true
  "raise Refused()", "except Taken: pass"                              => false
  "raise Unread()", "except OSError: pass"                             => false
  "raise Unread()", "except Unread: pass"                              => true
  "raise Busy()", "except httpx.HTTPError: pass"                       => false
  "raise httpx.ReadTimeout()", "except httpx.HTTPError: pass"          => true
  "raise parcel.error", "except OSError: pass"                         => true
  "raise Taken()", "except parcel.errors: pass"                        => true
  "assert False", "except OSError: pass"                               => false
  "assert False", "except AssertionError: pass"                        => true
  "abort(409)", "except OSError: pass"                                 => false
  "abort(409)", "except Exception: pass"                               => true
  "sys.exit(1)", "except Exception: pass"                              => false
  "raise Taken()", "except Taken: return\n  except Exception: pass"    => false
  "raise Taken()", "except Taken: raise\n  except OSError: pass"       => false
  "raise Taken()", "except OSError: return\n  except Taken: pass"      => true
  "raise Taken()", "except Taken:\n    parcel.courier = 2\n    return" => true
}

test "a refusal is ignored by whatever catches it in the end" {
  (caught, is_ignored) = each(("Refused", true), ("Taken", false))
  around = each(
    "try: BODY\n  except ERROR: pass",
    "with contextlib.suppress(ERROR): BODY",
    "try:\n    try: BODY\n    except OSError: pass\n  except ERROR: pass",
  )

  body = "vet_van(parcel); vet_dock(parcel); notify()"
  expect is_retry_reported(around.replace("BODY", body).replace("ERROR", caught)) == is_ignored
}

test "a check that returns from inside a try still guards what follows" {
  expect mismatch("""
    async def dispatch(parcel):
        try:
            look_up(parcel)
            if parcel.courier: return  # R
        except Busy:
            log("busy")
        parcel.courier = await plan()  # P W A
    """)
    == none
}

test "an exception can skip the second check" {
  clause = each("except TimeoutError:", "finally:")
  expect mismatch("""
    async def dispatch(parcel):
        if parcel.courier: return  # R
        try:
            await plan()  # P
            assert not parcel.courier
        {clause}
            parcel.courier = 1  # W A
    """)
    == none
}

test "a helper checks again at the start of a try" with scenarios {
  code = """
    def is_free(parcel):
        return parcel.courier is None
    def ensure_no_van(parcel):
        if parcel.van is not None:
            raise ValueError("taken")
    async def dispatch(parcel, courier):
        if not is_free(parcel):
            return
        await plan_route(parcel)
        try:
            if not is_free(parcel):
                return
            notify(courier)
        except OSError:
            pass
        parcel.courier = courier
    async def load(parcel, van):
        ensure_no_van(parcel)
        await plan_route(parcel)
        try:
            ensure_no_van(parcel)
            notify(van)
        except OSError:
            pass
        parcel.van = van
    """

  stdout = "No stale checks in 1 file.\n"

  expect_output(code, 0, stdout)
}
