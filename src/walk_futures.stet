// Futures and tasks, whose outcome is shared data of its own.
part of walk

// Returns none, having done nothing, if it's not a future's method. Otherwise it's a call of unread
// code as any other is, which also reads or writes the outcome.
fn Walker.future_method(
  edit self,
  at: ExprId,
  receiver: Reach,
  callee: ExprId,
  arguments: [Argument],
  use: Use,
) -> ValueId? {
  :attribute(_, name) = @expr(callee).form else return none
  asks = name is "done" | "cancelled" and arguments.is_empty()
  answers = name is "set_result" | "set_exception"
  if not asks and not answers and name != "cancel" { return none }

  cells = @trace.objects.outcome_cells(receiver.object)
  outcome = @trace.objects.attribute(receiver.object, "done()", Object {})
  var reads = List<ValueId>()
  if asks {
    reads.push(@load(Reach { ..receiver, object: outcome, cells }, at, is_probe: true))
  }

  subject = @load_with_items(receiver, at)
  given = arguments.map(argument => @evaluate(argument.value))
  if not asks {
    (first, place) = (@trace.steps.size, @trace.objects.place(outcome, receiver.text))
    for cell in cells {
      @add(:write(Write { place, cell, locks: @trace.flow.locks }), at)
    }

    @trace.narrow(first, if answers { :outcomes } else { :nothing })
  }

  // Asking a future or canceling it does no harm, even if it has ended meanwhile.
  call = @trace.steps.size
  result = @call_namesakes(at, subject, callee, arguments, given, use)
  if not answers { @trace.narrow(call, :not_outcomes) }
  @trace.value(@trace.object(result), reads + [result])
}
