// Statements, and the ways that control goes between them.
part of walk

fn Walker.block(edit self, id: BlockId) {
  project = @project
  for statement in project.source_of(@scope()).blocks[id] {
    if @trace.flow.is_dead() { return }
    @statement(statement)
  }
}

fn Walker.statement(edit self, statement: Statement) {
  match statement {
    :evaluate(expr) => _ = @evaluate(expr)
    :assign(targets, expr) => @assign(targets, expr)
    :update(target, expr) => {
      // Python reads the target first, so `total += await cost()` pauses between read and write.
      operands = [@evaluate(target), @inspect(expr)]
      @store(target, @derive("update", operands))
    }
    :delete(target) => @store(target, @constant("None"))
    :branch(condition, if_true, if_false) => @branch(condition, if_true, if_false)
    :returns(expr) => {
      @bind("return", @evaluate(expr))
      @jump(:returned)
    }
    :raises(exprs) => {
      for expr in exprs { _ = @evaluate(expr) }
      @jump(:raised)
    }
    else => {}
  }
}

fn Walker.assign(edit self, targets: [ExprId], expr: ExprId) {
  if targets is [target]
      and @expr(target).form is :sequence(names)
      and @expr(expr).form is :sequence(parts)
      and names.size == parts.size {
    values = parts.map(part => @evaluate(part))
    for at, name in names { @store(name, values[at]) }
    return
  }

  value = @evaluate(expr)
  for target in targets { @store(target, value) }
}

fn Walker.branch(edit self, condition: ExprId, if_true: BlockId, if_false: BlockId) {
  otherwise = @trace.split(@inspect(condition))
  departed = @departures.size
  @block(if_true)
  first = replace(edit @trace.flow, otherwise)
  @block(if_false)
  @join_since(departed, first)
}

fn Walker.join_since(edit self, departed: Size, take other: Flow) {
  if @departures.size > departed { @trace.join_guarded(other) } else { @trace.join(other) }
}

fn Walker.jump(edit self, jump: Jump) {
  @departures.push(jump)
  @send(jump, replace(edit @trace.flow, Flow {}))
}

fn Walker.send(edit self, jump: Jump, take flow: Flow) {
  merged = @trace.merged(@land(jump), flow)
  @jumps[jump] = merged
}

fn Walker.land(edit self, jump: Jump) -> Flow { @jumps.swap_remove(jump) else Flow {} }
