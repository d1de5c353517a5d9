// Actions after an `if`. A check guards only its branches, but one that paused leaves the fact
// open.
part of trace

// A read that an `if` tested, whose branch then paused. That branch still relies on it once it has
// joined the other, though only to write the field or look inside it.
pub data PausedCheck { read: StepId, is_remote: Bool }

// Ends a branch of the check, whose steps are those from `first` on.
pub fn Trace.note_paused_checks(edit self, check: Size, first: StepId) {
  if @flow.is_dead() or not @steps[first..].any(step => step.event is :pause(_)) { return }

  plain = @reads_behind([@checks[check].condition], even_remotely: false)
  for id in @checks[check].reads.filter(id => @may_end_stale(id, first)) {
    @flow.paused_checks.push(PausedCheck { read: id, is_remote: not plain.has(id) })
  }
}

// Once a check's branches have joined, earlier paused checks of its facts add nothing to it.
pub fn Trace.drop_earlier_paused_checks(edit self, check: Size) {
  for id in @checks[check].reads.filter(
    id => @flow.paused_checks.any(paused => paused.read == id)
  ) {
    @flow.paused_checks = @flow.paused_checks.filter(
      paused => paused.read >= id or @steps[paused.read].event != @steps[id].event
    )
  }
}

// Whether some way from step `first` gets here with a pause since the read was last checked, and
// doesn't settle it.
fn Trace.may_end_stale(self, read_id: StepId, first: StepId) -> Bool {
  :read(read) = @steps[read_id].event else panic("only a read goes stale")
  var seen = List.filled(@steps.size, [false, false])
  var pending: List<(StepId, Bool)> = [(first, false)]
  while pending.pop() is some((id, was_stale)) {
    if replace(edit seen[id][if was_stale { 1 } else { 0 }], true) { continue }

    step = @steps[id]
    if step.settles(read) { continue }
    is_stale = step.event is :pause(_) or (was_stale and not @tests_again(id, read))
    if is_stale and @flow.ends.has(id) { return true }
    for next in step.next { pending.push((next, is_stale)) }
  }

  false
}

// Whether the step is a test of the fact, as it is then.
fn Trace.tests_again(self, step: StepId, fact: Read) -> Bool {
  if @steps[step].event is not :junction { return false }
  check = @checks.get(@checks.partition_point(each => each.step < step)) else return false
  check.step == step
    and check.reads.any(
      id => @steps[id].event is :read(read)
        and read.asks_again(fact)
        and not @steps[id..step].any(each => each.event is :pause(_))
    )
}

// The paused checks that this read relies on, since it looks inside what they found.
fn Trace.paused_checks_looked_into(self, id: StepId) -> List<StepId> {
  :read(later) = @steps[id].event else return []
  @sources[id].paused_checks.filter_map(paused => {
    :read(read) = @steps[paused.read].event else panic("a paused check has a read")
    is_inside = later.reaches_into(read) or @steps[id].only_uses(read)
    if is_inside and not paused.is_remote { paused.read } else { none }
  })
}
