// A function under @contextmanager runs in two halves. It stops at its yield, and goes on from
// there on each way out of the with.
part of walk

// A manager that has stopped at one of its yields.
data Suspension {
  function: ScopeId,
  variables: Map<Variable, ValueId>,
  remains: List<Remainder> = [],  // innermost first
}

// What's left to do of something that the yield is inside.
type Remainder =
  | statements(BlockId, Size)  // from this position on
  | attempt(Attempt)
  | cleanup(Cleanup)
  | last_round  // of a loop, since a manager yields only once

// `is_raising` is whether the yield raises what the with's body did.
data Resumption { remains: [Remainder], is_raising: Bool }

fn Walker.is_manager(self, function: ScopeId) -> Bool {
  ["contextmanager", "asynccontextmanager"].any(name => @kinds.has_decorator(function, name))
}

fn Walker.give_way(edit self, value: ValueId) {
  @bind(result_variable, value)
  @managers.at_yield = @trace.merged(copy @managers.at_yield, copy @trace.flow)
  if @is_manager(@scope()) and not @trace.flow.is_dead() {
    @managers.suspended.push(Suspension { function: @scope(), variables: @trace.flow.variables })
    @trace.flow = Flow {}
  }
}

// Leaves this for later, in the managers that have stopped since there were `before`.
fn Walker.postpone(edit self, before: Size, remainder: Remainder) {
  for edit suspension in @managers.suspended[before..] { suspension.remains.push(remainder) }
}

// `idle_pause` is where it pauses if it does nothing else, as a stub is taken to.
fn Walker.resume(edit self, suspended: [Suspension], idle_pause: ExprId?, is_raising: Bool) {
  pausing = idle_pause.map(at => @add(:junction, at))
  before = replace(edit @trace.flow, Flow {})
  for Suspension { function, variables, remains } in suspended {
    others = replace(edit @trace.flow, copy before)
    _ = @run(function, :resumed(variables, Resumption { remains, is_raising }))
    @trace.rejoin(others, may_have_jumped: true)
  }

  if pausing is some(id)
      and not @trace.steps[id..].any(step => step.event is :pause(_) | :write(_)) {
    @trace.rewrite(id, :pause(before.locks))
  }
}

fn Walker.go_on(edit self, resumption: Resumption) {
  outermost = resumption.remains.last() else {
    if resumption.is_raising { @jump(:raised) }
    return
  }

  inner = Resumption { ..resumption, remains: resumption.remains[..resumption.remains.size - 1] }
  match outermost {
    :statements(block, first) => {
      @go_on(inner)
      @block(block, first)
    }
    :last_round => {
      @go_on(inner)
      for jump in [Jump.broke, Jump.continued] { @trace.join(@land(jump)) }
    }
    :attempt(attempt) => @attempt(attempt, inner)
    :cleanup(cleanup) => {
      outer = replace(edit @control.jumps, Map())
      @go_on(inner)
      @leave(outer, cleanup)
    }
  }
}
