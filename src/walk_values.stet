// Expressions. Each gives a value, which knows its object and the reads that it came from.
part of walk

fn Walker.evaluate(edit self, id: ExprId) -> ValueId {
  match @expr(id).form {
    :constant(text) => @constant(text)
    :variable(_) | :attribute(_, _) => {
      reach = @reach(id)
      if @kind(reach.object) is :defined(function) { @hand_on(function) }
      @load(reach, id)
    }
    :item(_, _) => @subscript(@reach(id), id)
    :contains(container, key) => @contains(id, container, key)
    :collection(items) => {
      values = items.map(item => @evaluate(item))
      origin = Origin.made(@scope(), values.map(value => @trace.object(value)))
      @filled(@trace.value(@trace.objects.fresh(:private, origin: origin), values))
    }
    :comprehension(clauses, results) => @comprehension(clauses, results)
    :call(callee, arguments) => @call(id, callee, arguments, :plain)
    :awaited(inner) => {
      result = @wait_for(inner)
      @finish_acquiring(result)
      @note_awaited(result)
      result
    }
    :yielded(inner) => {
      value = @evaluate(inner)
      if @stack.size > 1 { @give_way(value) }
      if @project.scope(@scope()).kind is :coroutine and not @trace.flow.is_dead() { @pause(id) }
      @found([])
    }
    :operation("Is" | "IsNot", operands) => @derive("is", operands.map(each => @evaluate(each)))
    :operation(operator, operands) => @derive(operator, operands.map(each => @inspect(each)))
    :either(operands) => @either(operands)
    :choice(condition, if_true, if_false) => @choice(condition, if_true, if_false)
    :sequence(parts) => @filled(@derive("tuple", parts.map(part => @evaluate(part))))
    :named(target, inner) => {
      value = @evaluate(inner)
      @store(target, value)
      value
    }
    :function(position) => {
      lambda = @reach_meaning(:definition(@project.scope_at(@scope(), position)), "lambda")
      @trace.value(lambda.object)
    }
  }
}

// Evaluates what's about to be tested or computed with. If that's a container, its items matter
// too.
fn Walker.inspect(edit self, id: ExprId) -> ValueId {
  if @expr(id).form is not :variable(_) | :attribute(_, _) | :item(_, _) { return @evaluate(id) }
  @load_with_items(@reach(id), id)
}

fn Walker.constant(edit self, text: Str) -> ValueId { @trace.value(@trace.objects.constant(text)) }

// A new value that's worked out from others.
fn Walker.derive(edit self, operator: Str, operands: [ValueId]) -> ValueId {
  object =
    @trace.objects.made(:worked_out(operator, operands.map(each => @trace.object(each))), :private)
  @trace.value(object, operands)
}

// A new container holds what it was made from.
fn Walker.filled(edit self, container: ValueId) -> ValueId {
  whole = @trace.object(container)
  for item in @trace.objects.origin(whole).inputs() { @trace.objects.lend(whole, an_item, item) }
  container
}

// An object that came from code that wasn't followed, so other tasks may have it too.
fn Walker.found(edit self, parents: [ValueId], take origin: Origin = :unknown) -> ValueId {
  @trace.value(@trace.objects.fresh(:shared, origin: origin), parents)
}

fn Walker.outcome_of(self, way: Str, values: [ValueId]) -> Origin {
  :returned(way, values.map(value => @trace.object(value)))
}

// Every operand counts as evaluated, so that a condition is one check of all that it mentions.
fn Walker.either(edit self, operands: [ExprId]) -> ValueId {
  var values = List<ValueId>(), guards = List<Guard>()
  for at, operand in operands {
    before = if at > 0 { copy @trace.flow } else { Flow {} }
    value = @inspect(operand)

    // In `found or abort(404)`, the code goes on only if the operands before it decide.
    if @trace.flow.is_dead() and not before.is_dead() {
      @trace.flow = before
      guards.clear()
      break
    }

    values.push(value)

    // Each guards those after it.
    if at < operands.size - 1 {
      guard = Guard { check: @trace.check(value), outcome: true }
      guards.push(guard)
      @trace.flow.guards.push(guard)
    }
  }

  @trace.flow.guards.retain(guard => not guards.has(guard))
  var object = @trace.object(values[values.size - 1])
  for value in values[..values.size - 1] {
    object = @trace.objects.either(@trace.object(value), object)
  }

  @trace.value(object, values)
}

fn Walker.choice(edit self, condition: ExprId, if_true: ExprId, if_false: ExprId) -> ValueId {
  otherwise = @trace.split(@inspect(condition))
  @end_branch_with(@evaluate(if_true))
  first = replace(edit @trace.flow, otherwise)
  @end_branch_with(@evaluate(if_false))
  @trace.join(first)
  @value_of_branches() else panic("both sides gave a value")
}
