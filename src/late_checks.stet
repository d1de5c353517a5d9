// A value that's read at one step and tested at another is a check only from its test on. So where
// the task can act in between, or skip the test, the check is moved to the test.
import ./task { Step, StepId, predecessors }

// `tests` has each checked read, with the junctions at which its value is tested.
pub fn move_to_tests(take steps: List<Step>, tests: Map<StepId, Set<StepId>>) -> List<Step> {
  comes_from = predecessors(steps)
  var moves = List<Move>(), untested = List<StepId>()
  var seen = Visits { is_seen: List.filled(steps.size, false) }
  for id, its_tests in tests {
    late = late_tests(steps, id, its_tests, edit seen) else continue

    // A test that comes after a pause says nothing new, so the read is the best check there is.
    if late.all(test => follows_without_pause(steps, comes_from, id, test, edit seen)) {
      moves.append(late.map(test => Move { read: id, test }))
      untested.push(id)
    }
  }

  checks = moves.map(move => Step { event: steps[move.read].event, site: steps[move.read].site })
  for id in untested {
    if edit steps[id].event is :read(read) { read.is_checked = false }
  }

  if moves.is_empty() { steps } else { with_checks(steps, moves, checks) }
}

data Move { read: StepId, test: StepId }

// The steps that a search has come to, in order. It's kept from one search to the next, since a
// long task has thousands of them, and a Set would take most of the run's time.
type Visits { order: List<StepId> = [], is_seen: List<Bool> }

fn Visits.start(edit self, first: StepId) {
  for id in @order { @is_seen[id] = false }
  @order.clear()
  @extend([first])
}

fn Visits.extend(edit self, ids: [StepId]) {
  for id in ids {
    if not replace(edit @is_seen[id], true) { @order.push(id) }
  }
}

// The first test on each way from the read. Returns none if every way comes to one before a write.
fn late_tests(steps: [Step], id: StepId, tests: Set<StepId>, edit seen: Visits) -> List<StepId>? {
  :read(read) = steps[id].event else panic("only reads are tested")

  // No test is left after the last one, unless a loop leads back to one above the read.
  last = if tests.any(test => test < id) { steps.size } else { tests.keys().max() else id }
  var found = List<StepId>(), done = 0, is_late = false
  seen.start(id)
  while done < seen.order.size {
    here = seen.order[done]
    done += 1
    step = steps[here]
    if step.event is :junction and tests.has(here) {
      found.push(here)
      continue
    }

    if here > last {
      is_late = true
      continue
    }

    if step.event is :write(_) or step.next.is_empty() or step.next.has(id) { is_late = true }
    if not step.settles(read) { seen.extend(step.next) }
  }

  if is_late { found } else { none }
}

// Whether every way to the test makes the read, and doesn't pause after it.
fn follows_without_pause(
  steps: [Step],
  comes_from: [List<StepId>],
  read: StepId,
  test: StepId,
  edit seen: Visits,
) -> Bool {
  var done = 0
  seen.start(test)
  while done < seen.order.size {
    here = seen.order[done]
    done += 1
    if here == read { continue }
    if comes_from[here].is_empty() or steps[here].event is :pause(_) { return false }
    seen.extend(comes_from[here])
  }

  true
}

// Puts each move's check just before its test, and has it guard what its read did. The steps are
// numbered again, since the search goes by their order.
fn with_checks(take steps: List<Step>, moves: [Move], checks: [Step]) -> List<Step> {
  var before = List.filled(steps.size, List<Size>())
  for at, move in moves { before[move.test].push(at) }

  var ids = List<StepId>(), stand_ins = Map<StepId, List<StepId>>(), count = 0
  for waiting in before {
    for turn, at in waiting {
      stand_ins.get_or_insert(moves[at].read, []).push(count + turn)
    }

    ids.push(count + waiting.size)
    count += waiting.size + 1
  }

  var result = List<Step>()
  for id, step in take steps {
    for at in before[id] { result.push(Step { ..checks[at], next: [result.size + 1] }) }
    next: List<StepId> = step.next.map(each => ids[each] - before[each].size)
    guards = step.guards.flat_map(read => stand_ins.get(read) else [ids[read]])
    inputs = step.inputs.map(read => if step.guards.has(read) {
      stand_ins.get(read)?.first() else ids[read]
    } else {
      ids[read]
    })

    result.push(Step { ..step, next, guards, inputs })
  }

  result
}
