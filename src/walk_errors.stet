// Exceptions: what's raised, how a try goes, and where a handler may take over from a helper.
part of walk

// The tries that the code is in, along with any with that may catch.
data Tries {
  open: Size = 0,
  escapes: List<Escape> = [],
  calls: List<TriedCall> = [],
  is_probing: Bool = false,  // whether the innermost try is there to catch a missing item
}

// A raise that's yet to be caught, with the step that enters the outermost helper that it's in.
data Escape { error: Error, step: StepId, entrance: StepId? = none }

// A call of a helper inside a try, with its first step, its end and where it's taken to raise.
data TriedCall { entrance: StepId, end: StepId, raises_at: StepId }

fn Walker.error(self, expr: ExprId) -> Error { error_in(@project, @kinds, @scope(), expr) }

// With no error, this raises again what was caught.
fn Walker.raise(edit self, operands: [ExprId], error: Error?) {
  for expr in operands { _ = @evaluate(expr) }
  if error is some(new) {
    @note_escape(new)
    @note_exit(:raised)
  }

  @refuse_by_last_check()
  @jump(:raised)
}

// Only pauses and calls are taken to raise, and only where something is there to notice.
fn Walker.may_raise(edit self) {
  if @is_in_try() { @send(:raised, copy @trace.flow) }
}

fn Walker.note_escape(edit self, take error: Error) {
  if not @is_in_try() { return }
  step = @trace.add_junction()
  @tries.escapes.push(Escape { error, step })
}

fn Walker.note_tried_call(edit self, entrance: StepId, start: Bookmark) {
  if not @is_in_try() { return }
  for edit escape in @tries.escapes[start.escapes..] { escape.entrance = entrance }
  @tries.calls.push(TriedCall { entrance, end: @trace.steps.size, raises_at: entrance })
}

// A try's body that has been walked.
data Tried {
  start: Bookmark,
  end: Bookmark,
  raised: Flow,          // what gets to its handlers
  thrown: List<Escape>,  // the raises in it, before any is caught
}

// With `resumed`, the body is the rest of a manager that yielded inside this try.
fn Walker.attempt(edit self, attempt: Attempt, resumed: Resumption? = none) {
  outer = replace(edit @control.jumps, Map())
  @tries.open += 1
  tried = @try_body(attempt, resumed)

  // The handlers may not catch it, so the exception goes on outward too.
  catches = attempt.handlers.map(handler => @catch(handler.errors, tried.start))
  if @control.jumps.has(:raised) {
    uncaught = narrowed(@land(:raised), tried.thrown, @tries.escapes[tried.start.escapes..])
    @send(:raised, uncaught)
  }

  @block(attempt.otherwise)
  var is_ignored = false
  for at, handler in attempt.handlers {
    if @handle(handler, catches[at], tried) { is_ignored = true }
  }

  // A check whose exception is ignored refuses nothing.
  if is_ignored {
    @control.refusals.remove_range(tried.start.refusals, tried.end.refusals)
  }

  @tries.open -= 1
  @postpone(tried.end.suspended, :cleanup(:statements(attempt.cleanup)))
  @leave(outer, :statements(attempt.cleanup))
}

fn Walker.try_body(edit self, attempt: Attempt, resumed: Resumption?) -> Tried {
  (before, start) = (copy @trace.flow, @bookmark())
  was_probing = replace(edit @tries.is_probing, attempt.names_lookup_error)
  if resumed is some(rest) { @go_on(rest) } else { @block(attempt.body) }
  @tries.is_probing = was_probing
  @postpone(start.suspended, :attempt(attempt))
  @check_before_raising(start)

  // A try is there to catch something, so if nothing seems to raise, its start may. But a manager
  // that has yielded in it gets to the handlers only once it's resumed.
  end = @bookmark()
  has_yielded = end.suspended > start.suspended
  raised = @control.jumps.get(:raised) else if has_yielded { Flow {} } else { before }
  Tried { start, end, raised, thrown: @tries.escapes[start.escapes..] }
}

// Walks a handler, and joins it to the other ways through the try. Returns whether it may ignore
// what the body raised, by doing anything but raise again.
fn Walker.handle(edit self, handler: Handler, caught: [Escape], tried: Tried) -> Bool {
  (others, departed) = (replace(edit @trace.flow, Flow {}), @control.departures.size)
  @enter_handler(handler, narrowed(tried.raised, tried.thrown, caught), caught)
  @block(handler.body)

  is_for_other_errors = not tried.thrown.is_empty() and caught.is_empty()
  goes_on = not @trace.flow.is_dead() or @has_left_since(departed)
  @join_handler(others, tried, is_for_other_errors)
  goes_on and not is_for_other_errors
}

// An exception may have been caught, but getting past the try still depends on a check that
// returns, or that raises what this handler isn't for.
fn Walker.join_handler(edit self, take others: Flow, tried: Tried, is_for_other_errors: Bool) {
  has_left = @has_left_since(tried.start.departures)
  kept = (others.guards + copy @trace.flow.guards).filter(
    guard => (has_left and guard.checker is :this_function)
      or (is_for_other_errors
        and @control.refusals[tried.start.refusals..tried.end.refusals].has(guard.check))
  )
  @trace.join(others)
  for guard in kept { @trace.flow.guards.push_unique(guard) }
}

// Whether there has been a return, a break or a continue.
fn Walker.has_left_since(self, departed: Size) -> Bool {
  @control.departures[departed..].any(jump => jump is not :raised)
}

// A helper that turns out to be a check doesn't raise before it has checked, since that check
// wouldn't if it were written out. Nor does it before the checks that come straight after it.
fn Walker.check_before_raising(edit self, start: Bookmark) {
  edit raised = @control.jumps.get(:raised) else return
  tested = @trace.reads_tested_since(start.checks)
  for edit call in @tries.calls[start.tried_calls..] {
    at = raised.ends.find(call.raises_at) else continue
    if not tested.any(id => call.entrance < id < call.end) { continue }
    call.raises_at = @trace.last_test_after(call.entrance) else continue
    raised.ends[at] = call.raises_at
  }

  raised.ends = Set.of(raised.ends).into_list()
}

// Returns the escapes that may be caught by naming these errors, or by a bare `except`. It leaves
// those that may get past.
fn Walker.catch(edit self, named: [ExprId], start: Bookmark) -> List<Escape> {
  handled: List<Error> = if named.is_empty() {
    [:unread(["BaseException"])]
  } else {
    named.map(each => @error(each))
  }

  var caught = List<Escape>()
  for escape in @tries.escapes.split_off(start.escapes) {
    outcome = surest(handled.map(each => catch_of(@project, @kinds, each, escape.error)))
    if outcome is not :never_does { caught.push(escape) }
    if outcome is not :always_does { @tries.escapes.push(escape) }
  }

  caught
}

// What's left of the flow for code that gets only `some_of` the escapes. If those were all that can
// raise, it keeps the last, since a try is there to catch something.
fn narrowed(take flow: Flow, escapes: [Escape], some_of: [Escape]) -> Flow {
  last = flow.ends.max() else return flow
  others = Set.of(escapes.map(escape => escape.step))
    .difference(Set.of(some_of.map(escape => escape.step)))
  flow.ends.retain(id => not others.has(id))
  if flow.ends.is_empty() { flow.ends.push(last) }
  flow
}

// A helper whose exception is caught hasn't checked anything, so that flow comes from its entrance.
fn skipping_checks(take flow: Flow, caught: [Escape]) -> Flow {
  if flow.is_dead() { return flow }
  for escape in caught { flow.ends.push_unique(escape.entrance else continue) }
  flow
}

// Starts a handler. One that ends by raising only hands on what it caught.
fn Walker.enter_handler(edit self, handler: Handler, take raised: Flow, caught: [Escape]) {
  project = @project
  some(:raises(operands)) = project.source_of(@scope()).blocks[handler.body].last() else {
    @trace.flow = skipping_checks(raised, caught)
    return
  }

  @trace.flow = raised
  error = operands.first().map(expr => @error(expr))
  @tries.escapes.extend(caught.map(escape => Escape { ..escape, error: error else escape.error }))
}

// Ends the body of a with that may catch, and returns the flow that surely gets past it. Only
// suppress shows what it catches.
fn Walker.catch_in_context(edit self, manager: ExprId, cleanup: Cleanup, start: Bookmark) -> Flow {
  @check_before_raising(start)
  (raised, thrown) = (@land(:raised), copy @tries.escapes[start.escapes..])
  if raised.is_dead() { return raised }
  if cleanup is :suppress and @expr(manager).form is :call(_, arguments) {
    caught = @catch(arguments.map(argument => argument.value), start)
    @send(:raised, skipping_checks(narrowed(raised, thrown, caught), caught))
    return narrowed(raised, thrown, @tries.escapes[start.escapes..])
  }

  @send(:raised, skipping_checks(raised, thrown))
  Flow {}
}
