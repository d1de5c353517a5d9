// A gate is an object whose __aenter__ or __enter__ takes a lock. Those methods are followed, and
// so are the ones that let go. Any other manager that's an object is taken as if it weren't read.
part of walk

// A gate that has been entered.
data Passage {
  gate: ValueId,
  class: ScopeId,
  is_async: Bool,
  named: List<Lock>,  // what's held since the gate itself passes for a lock
  taken: List<Lock>,
}

fn Walker.gate_class(self, object: ObjectId, is_async: Bool) -> ScopeId? {
  objects = @trace.objects
  kind = if objects.origin(object) is :attribute(owner, name)
      and @class_of(owner) is none
      and @class_of(object) is none {
    @kinds.of_any_attribute(name)
  } else {
    @kind(object)
  }

  :instance(class) | :lock(:custom(class)) = kind else return none
  method = try @gate_method(class, if is_async { "__aenter__" } else { "__enter__" })
  is_given_one =
    objects.origin(object) is :made(_, inputs) and inputs.any(id => objects.is_lock(id))
  if is_given_one or @takes_lock(class, method) { class } else { none }
}

fn Walker.gate_method(self, class: ScopeId, name: Str) -> ScopeId? {
  method = try @kinds.methods_of(class, name).last()
  if @project.scope(method).kind is :class_body { none } else { method }
}

// Tries the method on some object of the class, in a walk of its own.
fn Walker.takes_lock(self, class: ScopeId, method: ScopeId) -> Bool {
  if @job is :gate { return false }

  parameter = @kinds.receiver(method) else return false
  var walker = Walker(@project, @kinds, @wrappers, method, :gate)
  passed =
    walker.receive([Given { parameter, kind: :instance(class), home: none, inner_lock: none }])
  walker.enter(passed)
  returned = walker.land(:returned)
  walker.trace.join(returned)
  not walker.trace.flow.locks.is_empty()
}

// Returns what `as` gets.
fn Walker.enter_gate(
  edit self,
  manager: Manager,
  class: ScopeId,
  is_async: Bool,
) -> (ValueId, Passage) {
  name = if is_async { "__aenter__" } else { "__enter__" }
  result = @call_gate(manager.at, manager.value, class, name) else panic("a gate has that method")
  taken = @locks_since(manager.held)

  held = @trace.flow.locks.size
  @take_lock(@trace.object(manager.value), is_async)
  for edit lock in @trace.flow.locks[held..] {
    lock.is_second_name = lock.is_second_name or not taken.is_empty()
  }

  (result, Passage { gate: manager.value, class, is_async, named: @locks_since(held), taken })
}

fn Walker.leave_gate(edit self, at: ExprId, passage: Passage) {
  (steps, releases) = (@trace.steps.size, @managers.releases)
  name = if passage.is_async { "__aexit__" } else { "__exit__" }
  is_followed = @call_gate(at, passage.gate, passage.class, name) is not none
  if passage.is_async and not is_followed { @pause(at) }

  // It may let go by a name that isn't known, so its locks stay held only if it plainly doesn't.
  is_idle = is_followed
    and @managers.releases == releases
    and not @trace.steps[steps..].any(step => step.event is :call(_) | :too_deep(_))
  for lock in if is_idle { passage.named } else { passage.named + passage.taken } {
    if @trace.flow.locks.has(lock) { @release(lock) }
  }
}

// Returns none, having done nothing, if the class has no such method.
fn Walker.call_gate(edit self, at: ExprId, gate: ValueId, class: ScopeId, name: Str) -> ValueId? {
  method = try @gate_method(class, name)
  object = @trace.object(gate)
  kind = replace(edit @trace.objects.get(object).kind, :instance(class))
  result =
    @call_method(at, method, gate, [], [], if name.starts_with("__a") { :awaited } else { :plain })
  @finish_acquiring(result)
  @trace.objects.get(object).kind = kind
  result
}
