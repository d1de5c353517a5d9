// The rules in NOTES.md for how two steps bear on each other, for claims. They call none of the
// code that they judge, so that one slip can't change both.
part of task

pub spec fn is_write_of(write: Write, read: Read) -> Bool {
  any cell in read.cells { may_be_one(cell.field, write.cell.field) }
}

// Whether it's also a write of the very place that was read, or of one around it or inside it.
// Replacing a future counts as a write of its outcome.
pub spec fn is_own_write_of(write: Write, read: Read) -> Bool {
  is_around =
    write.place.path.is_prefix_of(read.place.path) or write.place.path.is_prefix_of(read.alias)
  (is_write_of(write, read) and (is_around or read.place.path.is_prefix_of(write.place.path)))
    or (is_around and any cell in read.cells { cell.field.is_outcome })
}

// A value that the task had at hand the second time, and looked up the first, is only its copy.
pub spec fn is_read_again(later: Read, earlier: Read) -> Bool {
  is_copy = later.known >= earlier.place.path.size and later.known > earlier.known
  earlier.place.path.is_prefix_of(later.place.path) and not is_copy
}

// A call that's too deep counts if code below it checks the field, and it's given the object or the
// data is a global.
spec fn is_checked_below(call: DeepCall, read: Read) -> Bool {
  read.cells.size > 0
    and (any field in call.checks { may_be_one(field, read.cells[read.cells.size - 1].field) })
    and (read.cells[0].field.owner is :scope(_)
      or any id in call.objects { read.place.path.has(id) or read.alias.has(id) })
}

spec fn is_key_after_size(later: Read, earlier: Read) -> Bool {
  earlier.is_size and later.place.path != earlier.place.path and any cell in later.cells {
    cell.key is not none and cell.container == earlier.place.path.last()
  }
}

spec fn is_update_after_value(later: Read, earlier: Read) -> Bool {
  later.question == :update and earlier.question == :value
}

// No other name for the global says whether this attribute is None. A len doesn't ask that.
spec fn is_by_another_name(later: Read, earlier: Read) -> Bool {
  earlier.may_find_none and not earlier.is_size and later.alias != earlier.alias
}

spec fn is_asked_again(later: Read, earlier: Read) -> Bool {
  is_read_again(later, earlier)
    and not is_key_after_size(later, earlier)
    and not is_update_after_value(later, earlier)
    and not is_by_another_name(later, earlier)
}

pub spec fn is_second_check(step: Step, earlier: Read) -> Bool {
  (step.event is :read(later) and later.is_checked and is_asked_again(later, earlier))
    or (step.event is :too_deep(call) and is_checked_below(call, earlier))
}

pub spec fn reliance_by_rule(steps: [Step], action: Int, read_id: StepId) -> Reliance? {
  step = try steps.get(action)
  :read(read) = (try steps.get(read_id)).event else return none
  is_let_through = step.guards.has(read_id)
  match step.event {
    :write(write) if is_write_of(write, read) and is_let_through => :overwrites
    :write(write) if is_write_of(write, read) and step.inputs.has(read_id) => :writes_back
    :read(later) if is_let_through and (looks_inside(later, read) or is_only_use(step, read)) =>
      :reaches_into
    :write(write) if is_let_through and concerns(steps, step, write.place.path, read_id, read) =>
      :acts
    :call(objects) if is_let_through and concerns(steps, step, objects, read_id, read) => :acts
    else => none
  }
}

// It goes past what was read, or takes the item that was asked for, and doesn't only ask again.
spec fn looks_inside(later: Read, read: Read) -> Bool {
  is_read_again(later, read)
    and not later.is_probe
    and (read.is_probe or later.place.path != read.place.path)
}

pub spec fn is_only_use(step: Step, read: Read) -> Bool {
  step.event is :read(later)
    and later.is_used
    and is_read_again(later, read)
    and not looks_inside(later, read)
}

// Awaiting, entering or looping over what was read counts only if the field itself is replaced.
pub spec fn stake_by_rule(read: Read, is_only_used: Bool) -> Read {
  outer = read.cells.filter(cell => cell.container != read.place.path.last())
  if is_only_used { Read { ..read, cells: outer } } else { read }
}

// Whether the object that was checked is among `objects`, or the step is given one of its fields by
// another read.
spec fn concerns(
  steps: [Step],
  step: Step,
  objects: [ObjectId],
  read_id: StepId,
  read: Read,
) -> Bool {
  checked = if read.through is not none {
    read.through
  } else if read.cells.last() is some(cell) and cell.holder is not none {
    cell.holder
  } else {
    read.place.path.first()
  }

  checked is some(object)
    and (objects.has(object) or any id in step.inputs {
      id != read_id
        and id < steps.size
        and steps[id].event is :read(input)
        and input.place.path.has(object)
        and input.known < input.place.path.size
    })
}

pub spec fn hold_one_lock(held: [Lock], cell: Cell, write: Write) -> Bool {
  any ours in held {
    any theirs in write.locks { are_one_lock(ours, cell, theirs, write.cell) }
  }
}

// Two workers of a class stay out of each other's way only where both keep to their own objects.
pub spec fn is_own_rival(task: Task, write: Write, read: Read) -> Bool {
  keeps_to_itself = task.own_object is some(own)
    and write.cell.holder == own
    and write.cell.field.owner is not :caller
    and every cell in read.cells {
      if may_be_one(cell.field, write.cell.field) { cell.holder == own }
    }

  task.overlaps_itself and not keeps_to_itself
}

// A write can come between unless it's noncompeting, each task has its own object, or a lock keeps
// it out.
pub spec fn is_spoiled_by(write: Write, read: Read, held: [Lock]) -> Bool {
  not write.is_noncompeting and any cell in read.cells {
    may_be_one(cell.field, write.cell.field)
      and (not write.cell.is_own or not cell.is_own)
      and not hold_one_lock(held, cell, write)
  }
}
