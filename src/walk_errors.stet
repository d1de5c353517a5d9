// What's raised, and where a handler may take over from a helper.
part of walk

// The tries that the code is in, along with any with that may catch.
data Tries {
  open: Size = 0,
  escapes: List<Escape> = [],
  calls: List<TriedCall> = [],
  is_probing: Bool = false,  // whether the innermost try is there to catch a missing item
}

// A raise that's yet to be caught, with the step that enters the outermost helper that it's in.
data Escape { error: Error, step: StepId, entrance: StepId? = none }

// A call of a helper inside a try, with its first step, its end and where it's taken to raise.
data TriedCall { entrance: StepId, end: StepId, raises_at: StepId }

// How much had been walked when a call, a try or a with began.
data Watch { escapes: Size, calls: Size, checks: Size }

fn Walker.watch(self) -> Watch {
  Watch { escapes: @tries.escapes.size, calls: @tries.calls.size, checks: @trace.check_count() }
}

fn Walker.error(self, expr: ExprId) -> Error { error_in(@project, @kinds, @scope(), expr) }

fn Walker.note_escape(edit self, take error: Error) {
  if not @is_in_try() { return }
  step = @trace.add_junction()
  @tries.escapes.push(Escape { error, step })
}

fn Walker.note_tried_call(edit self, entrance: StepId, watch: Watch) {
  if not @is_in_try() { return }
  for edit escape in @tries.escapes[watch.escapes..] { escape.entrance = entrance }
  @tries.calls.push(TriedCall { entrance, end: @trace.steps.size, raises_at: entrance })
}

// A helper that turns out to be a check doesn't raise before it has checked, since that check
// wouldn't if it were written out. Nor does it before the checks that come straight after it.
fn Walker.check_before_raising(edit self, watch: Watch) {
  edit raised = @control.jumps.get(:raised) else return
  tested = @trace.reads_tested_since(watch.checks)
  for edit call in @tries.calls[watch.calls..] {
    at = raised.ends.find(call.raises_at) else continue
    if not tested.any(id => call.entrance < id < call.end) { continue }
    call.raises_at = @trace.last_test_after(call.entrance) else continue
    raised.ends[at] = call.raises_at
  }

  raised.ends = Set.of(raised.ends).into_list()
}

// Returns the escapes that may be caught by naming these errors, or by a bare `except`. It leaves
// those that may get past.
fn Walker.catch(edit self, named: [ExprId], watch: Watch) -> List<Escape> {
  handled: List<Error> = if named.is_empty() {
    [:unread(["BaseException"])]
  } else {
    named.map(each => @error(each))
  }

  var caught = List<Escape>()
  for escape in @tries.escapes.split_off(watch.escapes) {
    outcome = surest(handled.map(each => catch_of(@project, @kinds, each, escape.error)))
    if outcome is not :never_does { caught.push(escape) }
    if outcome is not :always_does { @tries.escapes.push(escape) }
  }

  caught
}

// What's left of the flow for code that gets only `some_of` the escapes. If those were all that can
// raise, it keeps the last, since a try is there to catch something.
fn narrowed(take flow: Flow, escapes: [Escape], some_of: [Escape]) -> Flow {
  last = flow.ends.max() else return flow
  others = Set.of(escapes.map(escape => escape.step))
    .difference(Set.of(some_of.map(escape => escape.step)))
  flow.ends.retain(id => not others.has(id))
  if flow.ends.is_empty() { flow.ends.push(last) }
  flow
}

// A helper whose exception is caught hasn't checked anything, so that flow comes from its entrance.
fn skipping_checks(take flow: Flow, caught: [Escape]) -> Flow {
  if flow.is_dead() { return flow }
  for escape in caught { flow.ends.push_unique(escape.entrance else continue) }
  flow
}

// Starts a handler. One that ends by raising only hands on what it caught.
fn Walker.enter_handler(edit self, handler: Handler, take raised: Flow, caught: [Escape]) {
  project = @project
  some(:raises(operands)) = project.source_of(@scope()).blocks[handler.body].last() else {
    @trace.flow = skipping_checks(raised, caught)
    return
  }

  @trace.flow = raised
  error = operands.first().map(expr => @error(expr))
  @tries.escapes.extend(caught.map(escape => Escape { ..escape, error: error else escape.error }))
}

// Ends the body of a with that may catch, and returns the flow that surely gets past it. Only
// suppress shows what it catches.
fn Walker.catch_in_context(edit self, manager: ExprId, cleanup: Cleanup, watch: Watch) -> Flow {
  @check_before_raising(watch)
  (raised, thrown) = (@land(:raised), copy @tries.escapes[watch.escapes..])
  if raised.is_dead() { return raised }
  if cleanup is :suppress and @expr(manager).form is :call(_, arguments) {
    caught = @catch(arguments.map(argument => argument.value), watch)
    @send(:raised, skipping_checks(narrowed(raised, thrown, caught), caught))
    return narrowed(raised, thrown, @tries.escapes[watch.escapes..])
  }

  @send(:raised, skipping_checks(raised, thrown))
  Flow {}
}
