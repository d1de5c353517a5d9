// What a finding is. The search proposes a Race, and this small check decides whether it's one.
import ./field { may_be_one }
import ./task {
  Read, Step, StepId, Task, hold_one_lock, is_own_rival, is_own_write_of, is_second_check,
  is_spoiled_by, is_write_of, reliance_by_rule, is_only_use, stake_by_rule,
}

pub data Race {
  task: Size,
  trail: List<StepId>,  // the steps that the task takes, from its read to its action
  pause: Size,          // the position in the trail of the pause in which the write happens
  rival: Size,          // the task that writes, which may be a second run of the same one
  write: StepId,
}

pub fn Race.read_id(self) -> StepId { @trail[0] }
pub fn Race.pause_id(self) -> StepId { @trail[@pause] }
pub fn Race.action_id(self) -> StepId { @trail[@trail.size - 1] }

pub fn Race.is_real(self, tasks: [Task]) -> Bool {
  // **Four parts.** There's a read, then a pause, then an action that relies on the read, along a
  // way that the task can go. Another task writes the field that was read.
  claim if result {
    0 < @pause < @trail.size - 1
      and is_walk(tasks[@task].steps, @trail)
      and tasks[@task].steps[@trail[0]].event is :read(read)
      and tasks[@task].steps[@trail[@pause]].event is :pause(_)
      and reliance_by_rule(tasks[@task].steps, @trail[@trail.size - 1], @trail[0]) is not none
      and (@rival != @task or tasks[@task].overlaps_itself)
      and tasks[@rival].steps[@write].event is :write(write)
      and is_write_of(write, read)
  }

  // **Checked again.** Wherever the task checks the fact again, the pause is still to come.
  claim if result and tasks[@task].steps[@trail[0]].event is :read(read) {
    every at in 0..@trail.size {
      if is_second_check(tasks[@task].steps[@trail[at]], read) { at < @pause }
    }
  }

  // **Not locked out.** The two tasks have no lock in common.
  claim if result
      and tasks[@task].steps[@trail[0]].event is :read(read)
      and tasks[@task].steps[@trail[@pause]].event is :pause(held)
      and tasks[@rival].steps[@write].event is :write(write) {
    any cell in read.cells {
      may_be_one(cell.field, write.cell.field) and not hold_one_lock(held, cell, write)
    }
  }

  // **No race is refused.**
  claim result == is_race(self, tasks)

  task = tasks.get(@task) else return false
  if not 0 < @pause < @trail.size - 1 or not can_walk(task.steps, @trail) { return false }

  :read(read) = task.steps[@trail[0]].event else return false
  :pause(held) = task.steps[@trail[@pause]].event else return false
  rival = tasks.get(@rival) else return false
  writing = rival.steps.get(@write) else return false
  :write(write) = writing.event else return false

  last = @trail.size - 1
  for at in @pause..=last {
    if task.steps[@trail[at]].checks_again(read) { return false }
  }

  stake = read.at_stake(task.steps[@trail[last]].only_uses(read))
  (@rival != @task or task.competes_with_itself(write, stake))
    and write.can_spoil(stake, held)
    and task.reliance(@trail[last], @trail[0]) is not none
    and not @trail[..last].any(id => task.steps[id].settles(read))
}

// What a race is, for claims. It calls none of the code that it judges.
pub spec fn is_race(race: Race, tasks: [Task]) -> Bool {
  (some(task), some(rival)) = (tasks.get(race.task), tasks.get(race.rival)) else return false
  (steps, trail, last) = (task.steps, race.trail, race.trail.size - 1)
  0 < race.pause < last
    and is_walk(steps, trail)
    and race.write < rival.steps.size
    and steps[trail[0]].event is :read(read)
    and steps[trail[race.pause]].event is :pause(held)
    and rival.steps[race.write].event is :write(write)
    and (race.rival != race.task or is_own_rival(task, write, stake_of(steps[trail[last]], read)))
    and is_spoiled_by(write, stake_of(steps[trail[last]], read), held)
    and reliance_by_rule(steps, trail[last], trail[0]) is not none
    and (every at in race.pause..=last { not is_second_check(steps[trail[at]], read) })
    and (every at in 0..last {
      not (steps[trail[at]].event is :write(own) and is_own_write_of(own, read))
    })
}

spec fn stake_of(action: Step, read: Read) -> Read {
  stake_by_rule(read, is_only_use(action, read))
}

pub spec fn is_walk(steps: [Step], trail: [StepId]) -> Bool {
  (every id in trail { id < steps.size })
    and every at in 1..trail.size { steps[trail[at - 1]].next.has(trail[at]) }
}

fn can_walk(steps: [Step], trail: [StepId]) -> Bool {
  claim result == is_walk(steps, trail)

  if trail.any(id => id >= steps.size) { return false }
  for at in 1..trail.size {
    if not steps[trail[at - 1]].next.has(trail[at]) { return false }
  }

  true
}
