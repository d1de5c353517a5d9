// Entering and leaving a context manager, by a with or through an exit stack.
part of walk

// The managers that have been entered, and are yet to be left.
data Managers {
  at_yield: Flow = Flow {},  // where the one that's being followed gives way
  suspended: List<Suspension> = [],
  stacked: List<Stacked> = [],
  releases: Size = 0,  // how often a lock has been let go of, which shows whether a gate did so
}

fn Walker.context(edit self, context: Context, body: BlockId) {
  suspended = @managers.suspended.size
  (value, cleanup) = @enter_manager(@manager(context.manager), context.is_async)
  if context.target is some(target) { @store(target, value) }

  before = if cleanup is :suppress { copy @trace.flow } else { Flow {} }
  tries = if cleanup.may_catch() { 1 } else { 0 }
  @tries.open += tries
  outer = replace(edit @control.jumps, Map())
  start = @bookmark()
  @block(body)
  @tries.open -= tries
  uncaught = if cleanup.may_catch() {
    @catch_in_context(context.manager, cleanup, start)
  } else {
    Flow {}
  }

  // Code that's there to be suppressed can raise, even if it has no call and no pause.
  has_no_way_out = @trace.flow.is_dead()
    and @managers.suspended.size == suspended
    and not @control.jumps.has(:raised)
  if has_no_way_out and not before.is_dead() { @send(:raised, before) }

  @postpone(suspended, :cleanup(cleanup))
  @leave(outer, cleanup)
  if not uncaught.is_dead() { @send(:raised, uncaught) }
}

// A manager that has been worked out. One that's a function has run up to its yield.
data Manager {
  at: ExprId,
  value: ValueId,
  halves: List<Suspension>,
  held: Size,  // how many locks were held before
  has_paused: Bool,
}

fn Walker.manager(edit self, at: ExprId) -> Manager {
  (held, steps, suspended) = (@trace.flow.locks.size, @trace.steps.size, @managers.suspended.size)
  value = match @expr(at).form {
    :call(callee, arguments) => @call(at, callee, arguments, :entered)
    else => @evaluate(at)
  }

  @trace.note_use(value)
  has_paused = @trace.steps[steps..].any(step => step.event is :pause(_))
  Manager { at, value, halves: @managers.suspended.split_off(suspended), held, has_paused }
}

// Returns what `as` gets, and what's to be done on the way out.
fn Walker.enter_manager(edit self, manager: Manager, is_async: Bool) -> (ValueId, Cleanup) {
  Manager { at, value, halves, held, has_paused } = manager
  object = @trace.object(value)
  if halves.is_empty() and @gate_class(object, is_async) is some(class) {
    (result, passage) = @enter_gate(manager, class, is_async)
    return (result, :leave_gate(passage, at))
  }

  (is_lock, is_stack) = (@trace.objects.is_lock(object), @kind(object) is :exit_stack)

  // A manager that was followed has made its own pauses, and taken its own locks.
  if halves.is_empty() {
    if is_async and not has_paused { @pause(at) }
    @take_lock(object, is_async)
  }

  // Releasing a lock never pauses, but leaving anything else may.
  taken = @locks_since(held)
  only_unlocks = if halves.is_empty() { is_lock } else { not taken.is_empty() }
  pause: ExprId? = if is_async and not only_unlocks { at } else { none }
  cleanup: Cleanup = if not halves.is_empty() {
    :resume(halves, pause)
  } else if is_stack {
    :unwind(object, at, is_async)
  } else if @is_suppress(object) {
    :suppress
  } else {
    :exit(taken, pause)
  }

  (if is_lock or is_stack { value } else { @found([], @outcome_of("with", [value])) }, cleanup)
}

fn Walker.locks_since(self, held: Size) -> List<Lock> {
  copy @trace.flow.locks[min(held, @trace.flow.locks.size)..]
}

fn Walker.is_suppress(self, manager: ObjectId) -> Bool {
  @trace.objects.origin(manager) is :returned(_, [callee, ..])
    and @kind(callee) is :external(["suppress"] | ["contextlib", "suppress"])
}

// Something that an exit stack is to do when it's closed.
data Stacked { stack: ObjectId, cleanup: Cleanup }

// Returns none, having done nothing, if it's not an exit stack's method.
fn Walker.stack_method(
  edit self,
  at: ExprId,
  receiver: Reach,
  name: Str,
  arguments: [Argument],
  use: Use,
) -> ValueId? {
  if @kind(receiver.object) is not :exit_stack { return none }

  var given = List<ValueId>()
  match (name, arguments, use) {
    ("enter_async_context", [only], :awaited) | ("enter_context", [only], :plain) => {
      manager = @manager(only.value)
      object = @trace.object(manager.value)
      if @trace.objects.is_lock(object)
          or not manager.halves.is_empty()
          or @gate_class(object, use is :awaited) is not none {
        // A stack that other tasks can reach may be closed by any of them.
        if not @trace.objects.is_private(receiver.object) {
          for half in manager.halves { @hand_on(half.function) }
        }

        (value, cleanup) = @enter_manager(manager, use is :awaited)
        @put_on(receiver.object, cleanup)
        return value
      }

      given.push(manager.value)
    }
    ("callback" | "push" | "push_async_exit", [only], _) => {
      released = if name == "callback" {
        :attribute(owner, "release") = @expr(only.value).form else return none
        owner
      } else {
        only.value
      }

      given.push(@evaluate(released))
      lock = @trace.object(given[0])
      if @trace.objects.is_lock(lock) { @put_on(receiver.object, :release(lock)) }
    }
    ("close" | "aclose", [], _) => {
      result = @opaque_call(at, @load(receiver, at), name, [], use)
      @unwind(at, receiver.object)
      return result
    }

    // The new stack is taken for the old, so what it holds is let go when either is closed.
    ("pop_all", [], _) => {
      stack = @load(receiver, at)
      _ = @opaque_call(at, stack, name, [], use)
      return stack
    }
    else => return none
  }

  @opaque_call(at, @load(receiver, at), name, given, use)
}

fn Walker.put_on(edit self, stack: ObjectId, take cleanup: Cleanup) {
  @trace.flow.stacked.push(@managers.stacked.size)
  @managers.stacked.push(Stacked { stack, cleanup })
}

// Does all that may have been put on the stack on the way here, last first.
fn Walker.unwind(edit self, at: ExprId, stack: ObjectId) {
  objects = @trace.objects
  place = objects.kept_at(stack) else stack
  due = @trace.flow.stacked.filter(
    id => (objects.kept_at(@managers.stacked[id].stack) else @managers.stacked[id].stack) == place
  )
  @trace.flow.stacked.retain(id => not due.has(id))
  for id in reverse due.sorted() {
    // It happens here, and closing the stack is already a pause.
    cleanup: Cleanup = match copy @managers.stacked[id].cleanup {
      :resume(halves, _) => :resume(halves, none)
      :leave_gate(passage, _) => :leave_gate(passage, at)
      else => copy @managers.stacked[id].cleanup
    }

    @clean_up(cleanup, is_raising: false)
  }
}
