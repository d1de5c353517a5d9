// What a finding is. The search proposes a Race, and this small check decides whether it's one.
import ./task { Event, Step, StepId, Task, Write, is_locked_out }

pub data Race {
  task: Size,
  trail: List<StepId>,  // the steps that the task takes, from its read to its action
  pause: Size,          // the position in the trail of the pause in which the write happens
  rival: Size,          // the task that writes, which may be a second run of the same one
  write: StepId,
}

pub fn Race.read_id(self) -> StepId { @trail[0] }
pub fn Race.pause_id(self) -> StepId { @trail[@pause] }
pub fn Race.action_id(self) -> StepId { @trail[@trail.size - 1] }

pub fn Race.is_real(self, tasks: [Task]) -> Bool {
  // **Four parts.** There's a read, then a pause, then an action that relies on the read, along a
  // way that the task can go. Another task writes the field that was read.
  claim if result {
    0 < @pause < @trail.size - 1
      and is_walk(tasks[@task].steps, @trail)
      and tasks[@task].steps[@trail[0]].event is :read(read)
      and tasks[@task].steps[@trail[@pause]].event is :pause(_)
      and tasks[@task].reliance(@trail[@trail.size - 1], @trail[0]) is not none
      and (@rival != @task or tasks[@task].overlaps_itself)
      and tasks[@rival].steps[@write].event is :write(write)
      and any cell in read.cells { cell.field.may_be(write.cell.field) }
  }

  // **Checked again.** Wherever the task checks the fact again, the pause is still to come.
  claim if result and tasks[@task].steps[@trail[0]].event is :read(read) {
    every at in 0..@trail.size {
      if tasks[@task].steps[@trail[at]].event is :read(later)
          and later.is_checked
          and later.repeats(read) {
        at < @pause
      }
    }
  }

  // **Not locked out.** The two tasks have no lock in common.
  claim if result
      and tasks[@task].steps[@trail[0]].event is :read(read)
      and tasks[@task].steps[@trail[@pause]].event is :pause(held)
      and tasks[@rival].steps[@write].event is :write(write) {
    any cell in read.cells {
      cell.field.may_be(write.cell.field) and not is_locked_out(write, cell, held)
    }
  }

  task = tasks.get(@task) else return false
  if not 0 < @pause < @trail.size - 1 or not can_walk(task.steps, @trail) { return false }

  :read(read) = task.steps[@trail[0]].event else return false
  :pause(held) = task.steps[@trail[@pause]].event else return false
  rival = tasks.get(@rival) else return false
  writing = rival.steps.get(@write) else return false
  :write(write) = writing.event else return false

  last = @trail.size - 1
  for at in @pause..=last {
    if task.steps[@trail[at]].checks_again(read) { return false }
  }

  (@rival != @task or task.competes_with_itself(write, read))
    and write.can_spoil(read, held)
    and task.reliance(@trail[last], @trail[0]) is not none
    and not @trail[..last].any(id => task.steps[id].settles(read))
}

spec fn is_walk(steps: [Step], trail: [StepId]) -> Bool {
  (every id in trail { id < steps.size })
    and every at in 1..trail.size { steps[trail[at - 1]].next.has(trail[at]) }
}

fn can_walk(steps: [Step], trail: [StepId]) -> Bool {
  claim result == is_walk(steps, trail)

  if trail.any(id => id >= steps.size) { return false }
  for at in 1..trail.size {
    if not steps[trail[at - 1]].next.has(trail[at]) { return false }
  }

  true
}
