// Statements, and the ways that control goes between them.
part of walk

type Jump = returned | raised | broke | continued

// The ways in which the code has left its straight path.
data Control {
  jumps: Map<Jump, Flow> = Map(),  // the flows that have jumped, and are yet to land
  departures: List<Jump> = [],     // the statements that sent them
  refusals: List<Size> = [],       // the checks that may raise, or keep a loop waiting
  callers_guards: Size = 0,        // how many guards were there when this function was called
}

fn Walker.block(edit self, id: BlockId, first: Size = 0) {
  project = @project
  for at, statement in project.source_of(@scope()).blocks[id][first..] {
    if @trace.flow.is_dead() { return }
    if @stack.size > 1 { @effort.work += 1 }
    suspended = @managers.suspended.size
    @statement(statement)
    @postpone(suspended, :statements(id, first + at + 1))
  }
}

fn Walker.statement(edit self, statement: Statement) {
  match statement {
    :evaluate(expr) => {
      @calls.commands.add(
        (@scope(), if @expr(expr).form is :awaited(inner) { inner } else { expr })
      )
      _ = @evaluate(expr)
    }
    :assign(targets, expr) => @assign(targets, expr)
    :update(target, expr) => {
      // Python reads the target first, so `total += await cost()` pauses between read and write.
      operands = [@evaluate(target), @inspect(expr)]
      @store(target, @derive("update", operands))
    }
    :delete(target) => match @expr(target).form {
      :item(container, key) => @set_item(target, container, key, none)
      else => @store(target, @constant("None"))
    }
    :branch(condition, if_true, if_false) => @branch(condition, if_true, if_false)
    :returns(expr) => {
      @note_exit(:returned)
      @bind(result_variable, @evaluate(expr))
      @jump(:returned)
    }
    :raises(exprs) => @raise(exprs, exprs.first().map(expr => @error(expr)))
    :while_loop(condition, body, otherwise) => {
      head = @open_loop(condition, body)
      is_endless = @expr(condition).form is :constant("True" | "1")
      finished = if is_endless { Flow {} } else { @trace.split_loop(@inspect(condition)) }
      if not is_endless { @refuse_by_last_check() }
      @repeat(head, finished, body, otherwise)
    }
    :for_loop(clause, body, otherwise) => {
      items = @inspect(clause.items)
      @trace.note_loop(items)
      before = copy @trace.flow.variables
      head = @open_loop(clause.items, body)
      if clause.is_async { @pause(clause.items) }
      finished = copy @trace.flow
      @loops.open += 1
      @store(clause.target, @each_of(items))
      @loops.open -= 1
      @open_search(clause.target, items, before)
      @repeat(head, finished, body, otherwise, is_for: true)
    }
    :breaks => {
      @note_exit(:broke)
      @jump(:broke)
    }
    :continues => @jump(:continued)
    :attempt(attempt) => @attempt(attempt)
    :context(context, body) => @context(context, body)
  }
}

fn Walker.assign(edit self, targets: [ExprId], expr: ExprId) {
  if targets is [target]
      and @expr(target).form is :sequence(names)
      and @expr(expr).form is :sequence(parts)
      and names.size == parts.size {
    values = parts.map(part => @evaluate(part))
    for at, name in names { @assign_to(name, values[at]) }
    return
  }

  is_kept = targets.any(target => @expr(target).form is :attribute(_, _))
  was_keeping = replace(edit @calls.is_keeping_result, is_kept)
  value = @evaluate(expr)
  @calls.is_keeping_result = was_keeping
  for target in targets { @assign_to(target, value) }
}

fn Walker.assign_to(edit self, target: ExprId, value: ValueId) {
  first = @trace.steps.size
  @store(target, value)
  @note_renewal(first, @trace.object(value))
}

fn Walker.branch(edit self, condition: ExprId, if_true: BlockId, if_false: BlockId) {
  otherwise = @trace.split(@inspect(condition))
  (check, departed) = (@trace.check_count() - 1, @control.departures.size)
  @arm(check, if_true)
  first = replace(edit @trace.flow, otherwise)
  @arm(check, if_false)
  if @control.departures[departed..].has(:raised) { @control.refusals.push(check) }
  @join_since(departed, first)
  @trace.drop_earlier_paused_checks(check)
}

fn Walker.arm(edit self, check: Size, block: BlockId) {
  first = @trace.steps.size
  @loops.branches.push(check)
  @block(block)
  _ = @loops.branches.pop()
  @trace.note_paused_checks(check, first)
}

fn Walker.refuse_by_last_check(edit self) {
  if @trace.flow.is_dead() { return }
  own = @trace.flow.guards[@control.callers_guards..].last_where(
    guard => guard.checker is :this_function
  )
  if own is some(guard) { @control.refusals.push(guard.check) }
}

fn Walker.join_since(edit self, departed: Size, take other: Flow) {
  @trace.rejoin(other, may_have_jumped: @control.departures.size > departed)
}

fn Walker.jump(edit self, jump: Jump) {
  @control.departures.push(jump)
  @send(jump, replace(edit @trace.flow, Flow {}))
}

fn Walker.send(edit self, jump: Jump, take flow: Flow) {
  merged = @trace.merged(@land(jump), flow)
  @control.jumps[jump] = merged
}

fn Walker.land(edit self, jump: Jump) -> Flow { @control.jumps.swap_remove(jump) else Flow {} }

fn Walker.each_of(edit self, items: ValueId) -> ValueId {
  @trace.value(@trace.objects.item(@trace.object(items), none), [items])
}

// The body is walked only once, so a variable that it assigns can't keep a constant from before.
fn Walker.open_loop(edit self, at: ExprId, body: BlockId) -> LoopHead {
  for name in Set.of(@project.source_of(@scope()).assigned_in(body)) {
    value = @local(@scope(), name) else continue
    literal = copy @trace.objects.get(@trace.object(value)).literal else continue

    // What starts as None is given an object later, which is shared unless the task makes it.
    kind = @kinds.of_variable(@scope(), name)
    sharing: Sharing = if literal == "None" and kind is :unknown { :shared } else { :private }
    @bind(name, @trace.value(@trace.objects.fresh(sharing, Object { is_carried: true }), [value]))
  }

  @trace.open_loop(@site(at))
}

// Walks a loop's body once. `finished` is the flow in which its test ends it.
fn Walker.repeat(
  edit self,
  head: LoopHead,
  take finished: Flow,
  body: BlockId,
  otherwise: BlockId,
  is_for: Bool = false,
) {
  (outer_breaks, outer_continues) = (@land(:broke), @land(:continued))
  (departed, suspended) = (@control.departures.size, @managers.suspended.size)
  @loops.open += 1
  @block(body)
  @postpone(suspended, :last_round)
  @loops.open -= 1
  @trace.join(@land(:continued))
  @trace.close_loop(head, copy @trace.flow)

  breaks = @land(:broke)
  @send(:broke, outer_breaks)
  @send(:continued, outer_continues)
  leaving = @control.departures.split_off(departed).filter(jump => jump is :returned | :raised)
  @control.departures.extend(leaving)

  // What the body left in variables and guards is there afterwards, though the way out is by the
  // top.
  if finished.is_dead() {
    @trace.flow = finished
  } else {
    (ends, guards) = (copy finished.ends, copy finished.guards)
    @join_since(departed, finished)
    @trace.flow.ends = ends
    for guard in guards { @trace.flow.guards.push_unique(guard) }
  }

  if is_for { @close_search() }
  @block(otherwise)
  @join_since(departed, breaks)
}

// What runs on every way out of a try or a with.
type Cleanup =
  | statements(BlockId)
  | exit(List<Lock>, ExprId?)  // the locks to release, and where it pauses
  | resume(List<Suspension>, ExprId?)
  | suppress
  | release(ObjectId)
  | unwind(ObjectId, ExprId, Bool)  // an exit stack, and whether closing it pauses
  | leave_gate(Passage, ExprId)

fn Cleanup.may_catch(self) -> Bool {
  match self {
    :statements(_) | :exit(_, _) | :release(_) | :unwind(_, _, _) | :leave_gate(_, _) => false
    :resume(halves, _) =>
      halves.any(half => half.remains.any(each => each is :attempt(_) | :cleanup(:suppress)))
    :suppress => true
  }
}

// `outer` has the jumps that were pending when the try or the with began.
fn Walker.leave(edit self, take outer: Map<Jump, Flow>, cleanup: Cleanup) {
  normal = replace(edit @trace.flow, Flow {})
  var caught = Flow {}
  for (jump, flow) in replace(edit @control.jumps, outer).into_list() {
    @trace.flow = flow
    @clean_up(cleanup, is_raising: jump is :raised)
    after = replace(edit @trace.flow, Flow {})

    // A manager that gets to its end has caught the exception. Suppress may or may not have.
    if jump is :raised and cleanup is :resume(_, _) | :suppress { caught = copy after }
    if jump is not :raised or cleanup is not :resume(_, _) { @send(jump, after) }
  }

  @trace.flow = normal
  @clean_up(cleanup, is_raising: false)
  if not caught.is_dead() { @trace.rejoin(caught, may_have_jumped: true) }
}

fn Walker.clean_up(edit self, cleanup: Cleanup, is_raising: Bool) {
  if @trace.flow.is_dead() { return }
  match cleanup {
    :statements(block) => @block(block)
    :exit(locks, pause) => {
      if pause is some(at) { @pause(at) }
      for lock in locks { @release(lock) }
    }
    :resume(suspended, idle_pause) => @resume(suspended, idle_pause, is_raising)
    :suppress => {}
    :release(lock) => @let_go(lock)
    :unwind(stack, at, pauses) => {
      if pauses { @pause(at) }
      @unwind(at, stack)
    }
    :leave_gate(passage, at) => @leave_gate(at, passage)
  }
}
