// A function that does nothing to shared data may stand for one that isn't written yet, or that
// works outside the program. Such a one still acts if it has no answer, and pauses if it's awaited.
// That's known only once it has been walked, so two junctions are left in front of it to fill in.
part of walk

data Stub {
  function: ScopeId,
  acting: StepId,
  pausing: StepId,
  locks: List<Lock>,  // those that are held at the call
}

fn Walker.open_stub(edit self, at: ExprId, function: ScopeId, values: [ValueId]) -> Stub {
  (acting, pausing) = (@add(:junction, at, values), @add(:junction, at))
  Stub { function, acting, pausing, locks: @trace.flow.locks }
}

// `decides` is whether the function made any check.
fn Walker.close_stub(
  edit self,
  at: ExprId,
  stub: Stub,
  values: [ValueId],
  result: ValueId,
  decides: Bool,
) {
  if not decides and @acts_unseen(stub, result) {
    @trace.rewrite(stub.acting, @call_event(at, values))
  }

  if @pauses_unseen(stub) { @trace.rewrite(stub.pausing, :pause(stub.locks)) }
}

fn Walker.acts_unseen(self, stub: Stub, result: ValueId) -> Bool {
  name = @project.scope(stub.function).name
  has_answer = @trace.objects.get(@trace.object(result)).literal is none
  not has_answer
    and not @trace.steps[stub.pausing..].any(step => step.event is :write(_) | :call(_))
    and not is_harmless(name)
    and name is not "__init__" | "__aenter__" | "__enter__" | "__aexit__" | "__exit__"
}

fn Walker.pauses_unseen(self, stub: Stub) -> Bool {
  scope = @project.scope(stub.function)
  inside = @trace.steps[stub.pausing..]
  if scope.kind is not :coroutine or inside.any(step => step.event is :pause(_)) { return false }

  // An override may pause where this doesn't, unless it's the override that's calling.
  may_be_other = @kinds.is_overridden(stub.function) and @project.scope(@scope()).name != scope.name
  unlocks = scope.name == "__aexit__" and @trace.flow.locks.size < stub.locks.size
  may_be_other or not (unlocks or inside.any(step => step.event is :write(_)))
}
