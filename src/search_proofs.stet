// Why the search misses no race: what each of its parts passes on to the next.
part of search

spec fn write_at(tasks: [Task], task: Int, step: Int) -> Write? {
  :write(write) = (try (try tasks.get(task)).steps.get(step)).event else return none
  if write.is_noncompeting { none } else { write }
}

spec fn describes(likeness: Likeness, write: Write) -> Bool {
  likeness.field == write.cell.field
    and likeness.is_own == write.cell.is_own
    and likeness.locks.size == write.locks.size
    and every at, lock in write.locks { is_hold_of(likeness.locks[at], lock, write.cell) }
}

// Whether a write can stand for a like one of its own task, whoever the reader is.
spec fn can_stand_in(tasks: [Task], likeness: Likeness, id: WriteId) -> Bool {
  write_at(tasks, id.0, id.1) is some(write)
    and describes(likeness, write)
    and not (tasks[id.0].overlaps_itself and tasks[id.0].owns(write.cell))
}

spec fn are_stand_ins(
  tasks: [Task],
  kept: [WriteId],
  likeness: Likeness,
  alike: [WriteId],
) -> Bool {
  (every id in alike { kept.has(id) and can_stand_in(tasks, likeness, id) })
    and alike.size <= 2
    and (alike.size < 2 or alike[0].0 != alike[1].0)
}

// Whether the step's write, if it has one, is kept or has stand-ins: one in its own task, or two.
spec fn is_covered(tasks: [Task], kept: [WriteId], task: Size, step: StepId) -> Bool {
  write = write_at(tasks, task, step) else return true
  kept.has((task, step)) or any likeness: Likeness {
    describes(likeness, write) and any a in kept {
      can_stand_in(tasks, likeness, a)
        and (a.0 == task or any b in kept { can_stand_in(tasks, likeness, b) and a.0 != b.0 })
    }
  }
}

// A task that has made a read, and is in a pause.
data PausedReader { reader: Size, read: Read, held: List<Lock> }

spec fn can_interrupt(tasks: [Task], id: WriteId, paused: PausedReader) -> Bool {
  write_at(tasks, id.0, id.1) is some(write)
    and (id.0 != paused.reader or is_own_rival(tasks[id.0], write, paused.read))
    and is_spoiled_by(write, paused.read, paused.held)
}

proof fn like_writes_spoil_alike(likeness: Likeness, a: Write, b: Write, paused: PausedReader) {
  require describes(likeness, a), describes(likeness, b), not b.is_noncompeting
  claim if is_spoiled_by(a, paused.read, paused.held) { is_spoiled_by(b, paused.read, paused.held) }

  prove every cell in paused.read.cells {
    every ours in paused.held {
      every at in 0..a.locks.size {
        are_one_lock(ours, cell, a.locks[at], a.cell)
          == are_one_lock(ours, cell, b.locks[at], b.cell)
      }
    }
  } by {
    like_holds_protect_alike(
      likeness.locks[at],
      a.locks[at],
      a.cell,
      b.locks[at],
      b.cell,
      ours,
      cell,
    )
  }
}

proof fn covered_write_has_stand_in(
  tasks: [Task],
  kept: [WriteId],
  id: WriteId,
  paused: PausedReader,
) {
  claim if is_covered(tasks, kept, id.0, id.1) and can_interrupt(tasks, id, paused) {
    any other in kept { can_interrupt(tasks, other, paused) }
  }

  write = write_at(tasks, id.0, id.1) else return
  if not is_spoiled_by(write, paused.read, paused.held) { return }
  prove every likeness: Likeness {
    every other in kept {
      if describes(likeness, write) and can_stand_in(tasks, likeness, other) {
        write_at(tasks, other.0, other.1) is some(theirs)
          and is_spoiled_by(theirs, paused.read, paused.held)
      }
    }
  } by {
    if write_at(tasks, other.0, other.1) is some(theirs) {
      like_writes_spoil_alike(likeness, write, theirs, paused)
    }
  }
}

spec fn is_filed(tasks: [Task], index: Index, id: WriteId) -> Bool {
  write = write_at(tasks, id.0, id.1) else return true
  every label: Label {
    if is_filed_under(write.cell.field, label) { index.get(label) is some(ids) and ids.has(id) }
  }
}

spec fn is_index_of(tasks: [Task], index: Index) -> Bool {
  every id: WriteId {
    every paused: PausedReader {
      if can_interrupt(tasks, id, paused) {
        any other: WriteId {
          can_interrupt(tasks, other, paused) and is_filed(tasks, index, other)
        }
      }
    }
  }
}

// Whether each of these writes is among the rivals, if it could spoil the read with no lock held.
spec fn has_rivals(
  tasks: [Task],
  rivals: [Rival],
  reader: Size,
  read: Read,
  ids: [WriteId],
) -> Bool {
  every id in ids {
    if write_at(tasks, id.0, id.1) is some(write)
        and (id.0 != reader or is_own_rival(tasks[id.0], write, read))
        and is_spoiled_by(write, read, []) {
      any rival in rivals { rival.write == write }
    }
  }
}

spec fn is_proposed(race: Race, races: [Race]) -> Bool {
  race.trail.first() is some(read_id) and any twin in races { is_of_read(twin, race.task, read_id) }
}

spec fn is_sought(
  race: Race,
  tasks: [Task],
  task: Size,
  read_id: StepId,
  is_only_used: Bool,
) -> Bool {
  is_plain_race(race, tasks)
    and is_of_read(race, task, read_id)
    and tasks[task].steps[read_id].event is :read(read)
    and is_only_use(tasks[task].steps[race.trail[race.trail.size - 1]], read) == is_only_used
}

spec fn is_listed(dependents: Map<StepId, List<StepId>>, id: StepId, step: Step) -> Bool {
  (every read_id in step.guards { dependents.get(read_id) is some(ids) and ids.has(id) })
    and (step.event is not :write(_)
      or every read_id in step.inputs { dependents.get(read_id) is some(ids) and ids.has(id) })
}

spec fn Fact.lets_rival_in(self, id: StepId) -> Bool {
  @task.steps.get(id) is some(step)
    and step.event is :pause(held)
    and any rival in @rivals { is_spoiled_by(rival.write, @stake, held) }
}

// Whether the trail leads from the read past a pause that lets a rival in, with no check after it.
spec fn Fact.goes_stale(self, trail: [StepId], pause: Int) -> Bool {
  (steps, last) = (@task.steps, trail.size - 1)
  0 < pause < last
    and is_walk(steps, trail)
    and trail[0] == @read_id
    and steps[@read_id].event == :read(@read)
    and @lets_rival_in(trail[pause])
    and (every at in pause..=last { not is_second_check(steps[trail[at]], @read) })
    and (every at in 0..last {
      not (steps[trail[at]].event is :write(own) and is_own_write_of(own, @read))
    })
}

// Whether the search has gone on from `here` to each step that can come next.
spec fn Fact.is_followed(
  self,
  here: Arrival,
  arrivals: Arrivals,
  first: StepId,
  write_back: StepId?,
) -> Bool {
  step = @task.steps.get(here.step) else return true
  if step.event is :write(own) and is_own_write_of(own, @read) { return true }

  is_stale = (here.is_stale or @lets_rival_in(here.step))
    and not is_second_check(step, @read)
    and not (write_back is some(action) and is_fresher_input(@task.steps, @read, here.step, action))
  every next in step.next {
    next == @read_id or next < first or arrivals.has(Arrival { step: next, is_stale })
  }
}

spec fn Fact.is_spread(self, arrivals: Arrivals, first: StepId, write_back: StepId?) -> Bool {
  arrivals.has(Arrival { step: @read_id, is_stale: false })
    and every here, _ in arrivals { @is_followed(here, arrivals, first, write_back) }
}

// The search comes to each step of such a trail, and has the fact stale at those after the pause.
proof fn Fact.arrives(
  self,
  arrivals: Arrivals,
  write_back: StepId?,
  trail: [StepId],
  pause: Int,
  at: Int,
) {
  require @is_spread(arrivals, 0, write_back)
  require @goes_stale(trail, pause), not trail[1..].has(@read_id), 0 <= at < trail.size
  require if write_back is some(action) {
    every id in trail[1..trail.size - 1] { not is_fresher_input(@task.steps, @read, id, action) }
  }

  claim arrivals.has(Arrival { step: trail[at], is_stale: true })
    or (at <= pause and arrivals.has(Arrival { step: trail[at], is_stale: false }))
  decreases at

  if at > 0 { @arrives(arrivals, write_back, trail, pause, at - 1) }
}

spec fn Fact.is_plain_trail_to(self, action: StepId, trail: [StepId], pause: Int) -> Bool {
  @goes_stale(trail, pause)
    and is_plain_trail(@task.steps, trail)
    and trail[trail.size - 1] == action
}

spec fn Fact.has_plain_trail_to(self, action: StepId) -> Bool {
  any trail: List<StepId> {
    any pause: Size { @is_plain_trail_to(action, trail, pause) }
  }
}

proof fn Fact.comes_to(self, action: StepId, arrivals: Arrivals, write_back: StepId?) {
  spec is_fit = @is_spread(arrivals, 0, write_back)
    and (write_back is none
      or (write_back == action and reliance_by_rule(@task.steps, action, @read_id) == :writes_back))
  claim if is_fit and @has_plain_trail_to(action) {
    arrivals.has(Arrival { step: action, is_stale: true })
  }

  prove every trail: List<StepId> {
    every pause: Size {
      if is_fit and @is_plain_trail_to(action, trail, pause) {
        arrivals.has(Arrival { step: action, is_stale: true })
      }
    }
  } by {
    @arrives(arrivals, write_back, trail, pause, trail.size - 1)
  }
}
