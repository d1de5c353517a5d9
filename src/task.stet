// A task as a graph of the steps that matter to other tasks, and how two steps bear on each other.
part task_rules

import ./field { Field, may_be_one }
import ./lock {
  Lock, PickId, Tie, are_one_lock, are_picked_alike, is_only_one_beside, is_picked_by_chance,
}
import ./project { ScopeId }

pub type StepId = Size    // a position in a Task's steps
pub type ObjectId = Size  // the identity of a Python object, within one task

pub data Task {
  name: Text,
  steps: List<Step>,
  overlaps_itself: Bool,         // whether two runs of it can be under way at once
  own_object: ObjectId? = none,  // its self, if each run has another
}

// `function` is the Python function that the line is in, which the task may have called.
pub data Site { file: Size, line: Int, function: Text }

pub data Step {
  event: Event,
  site: Site,
  next: List<StepId> = [],
  guards: List<StepId> = [],      // the reads whose check decided that this step runs
  inputs: List<StepId> = [],      // the reads that its operands were worked out from
  is_in_decorator: Bool = false,  // whether it's the wait for a decorator's lock
}

pub fn predecessors(steps: [Step]) -> List<List<StepId>> {
  var comes_from = List.filled(steps.size, List<StepId>())
  for id, step in steps {
    for next in step.next { comes_from[next].push(id) }
  }

  comes_from
}

pub type Event =
  | read(Read)
  | write(Write)
  | pause(List<Lock>)     // with the locks that stay held throughout
  | call(List<ObjectId>)  // of code that wasn't followed, with the objects that it concerns
  | too_deep(DeepCall)
  | junction

// A call that was too deep to follow, with the fields that the code down there checks.
pub data DeepCall { function: ScopeId, objects: List<ObjectId>, checks: List<Field> = [] }

// A field of a particular object, if that's known.
pub data Cell {
  field: Field,
  holder: ObjectId? = none,
  container: ObjectId? = none,  // if it's an item
  key: ObjectId? = none,
  is_own: Bool = false,            // whether each run of the task makes its own
  ties: List<(PickId, Tie)> = [],  // what picks both this and one of the task's locks
}

pub data Place {
  path: List<ObjectId>,  // for self.jobs[id], that's self, self.jobs and self.jobs[id]
  text: Text,
}

pub data Read {
  place: Place,
  cells: List<Cell>,         // all that it looks at, outermost first
  known: Size = 1,           // how many objects of the path it had at hand, and didn't look up
  is_probe: Bool = false,    // whether it asks if an item is there, as `in` and get() do
  is_checked: Bool = false,  // whether a condition tests what it found
  is_used: Bool = false,     // whether what it found is awaited, entered or looped over
  is_size: Bool = false,     // whether it's of a container's len
  question: Question = :value,
  // the object whose attribute it's in, if that's a global's second name
  through: ObjectId? = none,
  alias: List<ObjectId> = [],   // the path of that attribute, if it may be None
  may_find_none: Bool = false,  // whether it's of that attribute itself, and of nothing inside
}

// What a check finds out. These are told apart only in a task that catches a lookup's KeyError.
pub type Question =
  | value
  | presence  // only whether the item's there
  | update    // the same, on the way to writing the item back, as `-=` does

pub data Write {
  place: Place,
  cell: Cell,
  locks: List<Lock> = [],
  // whether it can't come between another task's steps, since it's setup, which is made before they
  // can be running, or only stands for a namesake's write, which that method's own task makes
  is_noncompeting: Bool = false,
}

// The object whose field was read.
pub fn Read.holder(self) -> ObjectId? {
  @through else @cells.last()?.holder else @place.path.first()
}

pub fn Read.is_of_outcome(self) -> Bool { @cells.any(cell => cell.field.is_outcome) }

pub fn Write.changes(self, read: Read) -> Bool {
  claim result == is_write_of(self, read)

  read.cells.any(cell => cell.field.may_be(@cell.field))
}

// A task that writes the field itself has acted on its read, as by claiming the parcel.
pub fn Write.settles(self, read: Read) -> Bool {
  claim result == is_own_write_of(self, read)

  if starts_with(read.place.path, @place.path) or starts_with(read.alias, @place.path) {
    return @changes(read) or read.is_of_outcome()
  }

  starts_with(@place.path, read.place.path) and @changes(read)
}

// Whether this reads again what `earlier` did, and doesn't just use a copy that the task kept.
pub fn Read.repeats(self, earlier: Read) -> Bool {
  claim result == is_read_again(self, earlier)

  starts_with(@place.path, earlier.place.path)
    and (@known < earlier.place.path.size or @known <= earlier.known)
}

pub fn Step.checks_again(self, earlier: Read) -> Bool {
  claim result == is_second_check(self, earlier)

  // **Only the same thing.** A check of another object, key or field doesn't count.
  claim if @event is :read(later) {
    every at in 0..min(later.place.path.size, earlier.place.path.size) {
      if later.place.path[at] != earlier.place.path[at] { not result }
    }
  }

  // **One key says nothing of the size.**
  claim if earlier.is_size and @event is :read(later) and later.place.path != earlier.place.path {
    every cell in later.cells {
      if cell.container == earlier.place.path.last() and cell.key is not none { not result }
    }
  }

  // **An update says nothing of the value,** though its KeyError is caught.
  claim if earlier.question is :value and @event is :read(later) and later.question is :update {
    not result
  }

  // **The same check twice** always counts.
  claim if @event == :read(earlier) and earlier.is_checked { result }

  match @event {
    :read(read) => read.is_checked and read.asks_again(earlier)
    :too_deep(call) => call.may_check(earlier)
    else => false
  }
}

// Whether a test of this would be a second check.
pub fn Read.asks_again(self, earlier: Read) -> Bool {
  claim result == is_asked_again(self, earlier)

  @repeats(earlier)
    and not (earlier.is_size and @asks_for_key(earlier))
    and (@question is not :update or earlier.question is not :value)
    and (not earlier.may_find_none or earlier.is_size or @alias == earlier.alias)
}

fn Read.asks_for_key(self, container: Read) -> Bool {
  @place.path.size > container.place.path.size
    and @cells.any(cell => container.is_item(cell) and cell.key is not none)
}

fn DeepCall.may_check(self, read: Read) -> Bool {
  claim result == is_checked_below(self, read)

  cell = read.cells.last() else return false
  can_reach = read.cells[0].field.owner is :scope(_)
    or @objects.any(id => read.place.path.has(id) or read.alias.has(id))
  can_reach and @checks.any(field => field.may_be(cell.field))
}

pub fn Step.settles(self, read: Read) -> Bool { @event is :write(write) and write.settles(read) }

pub fn starts_with(path: [ObjectId], start: [ObjectId]) -> Bool {
  start.size <= path.size and path[..start.size] == start
}

// Whether another task can make this write during a pause in which the reader holds `held`.
pub fn Write.can_spoil(self, read: Read, held: [Lock]) -> Bool {
  claim result == is_spoiled_by(self, read, held)

  not @is_noncompeting
    and read.cells.any(
      cell => cell.field.may_be(@cell.field)
        and not (cell.is_own and @cell.is_own)
        and not is_locked_out(self, cell, held)
    )
}

// Whether a second run of the task can make this write to the data that the first run read.
pub fn Task.competes_with_itself(self, write: Write, read: Read) -> Bool {
  claim result == is_own_rival(self, write, read)

  @overlaps_itself
    and (not @owns(write.cell)
      or read.cells.any(cell => cell.holder != @own_object and cell.field.may_be(write.cell.field)))
}

// Whether each run of the task has another of these, since it's in the run's own object.
pub fn Task.owns(self, cell: Cell) -> Bool {
  @own_object is not none and cell.holder == @own_object and cell.field.owner is not :caller
}

// Whether a lock keeps `write` out of a pause in which the reader of `cell` holds `held`.
pub fn is_locked_out(write: Write, cell: Cell, held: [Lock]) -> Bool {
  // **Both hold it.** A lock that only one of the tasks holds protects nothing.
  claim if result {
    any ours in held {
      any theirs in write.locks { may_be_one(ours.cell.field, theirs.cell.field) }
    }
  }

  // **One lock is enough,** whatever else they hold, if it's a lock that no object keeps.
  claim every ours in held {
    if ours.cell.holder is none
        and ours.keeper is none
        and ours.keys.is_empty()
        and write.locks.has(ours) {
      result
    }
  }

  // **A lock that goes with the data protects it,** as parcel.lock does parcel.courier, and
  // locks[sku] does stock[sku].
  claim every ours in held {
    every theirs in write.locks {
      if may_be_one(ours.cell.field, theirs.cell.field)
          and match (ours.keeper, theirs.keeper) {
            (some(a), some(b)) => are_picked_alike(a, cell, b, write.cell)
            else => ours.keeper == theirs.keeper
          }
          and not is_only_one_beside(ours, cell, theirs, write.cell)
          and ours.keys.size == theirs.keys.size
          and (every at, key in ours.keys {
            are_picked_alike(key, cell, theirs.keys[at], write.cell)
          }) {
        result
      }
    }
  }

  // **One that's picked by something else doesn't,** so courier.lock leaves parcel.courier open.
  claim if (every ours in held { is_picked_by_chance(ours, cell) })
      or (every theirs in write.locks { is_picked_by_chance(theirs, write.cell) }) {
    not result
  }

  // **That very lock,** by all of "Which lock protects what" in NOTES.md.
  claim result == hold_one_lock(held, cell, write)

  held.any(ours => write.locks.any(theirs => ours.is_same(cell, theirs, write.cell)))
}

pub fn Cell.shares_holder(self, other: Cell) -> Bool? { (try @holder) == (try other.holder) }

// How a step relies on a read, with the most telling way first.
pub type Reliance =
  | overwrites    // writes the field, because of how the check came out
  | writes_back   // writes the field, with something that was worked out from the read
  | reaches_into  // looks inside what the check found to be there
  | acts          // does something else with the object, because of how the check came out

pub fn Task.reliance(self, action: StepId, read_id: StepId) -> Reliance? {
  claim result == reliance_by_rule(@steps, action, read_id)

  // **Nothing by chance.** A step that the read neither let through nor fed doesn't rely on it.
  claim if result is not none {
    @steps[action].guards.has(read_id) or @steps[action].inputs.has(read_id)
  }

  :read(read) = @steps[read_id].event else return none
  step = @steps[action]
  is_guarded = step.guards.has(read_id)
  if step.event is :write(write) and write.changes(read) {
    if is_guarded { return :overwrites }
    if step.inputs.has(read_id) { return :writes_back }
  }

  if not is_guarded { return none }
  if step.event is :read(later) {
    return if later.reaches_into(read) or step.only_uses(read) { :reaches_into } else { none }
  }

  if @involves_holder(step, read_id, read) { :acts } else { none }
}

pub fn Read.reaches_into(self, earlier: Read) -> Bool {
  @repeats(earlier)
    and not @is_probe
    and (@place.path.size > earlier.place.path.size or earlier.is_probe)
}

// Whether it awaits, enters or loops over what was read, and needs nothing inside that.
pub fn Step.only_uses(self, earlier: Read) -> Bool {
  claim result == is_only_use(self, earlier)

  @event is :read(later)
    and later.is_used
    and later.repeats(earlier)
    and not later.reaches_into(earlier)
}

// All of a read that a write can spoil, as far as an action goes. One that `only_uses` what was
// read goes wrong if that's replaced, but not if its items change.
pub fn Read.at_stake(self, is_only_used: Bool) -> Read {
  claim result == stake_by_rule(self, is_only_used)

  if not is_only_used { return self }
  Read { ..self, cells: @cells.filter(cell => not @is_item(cell)) }
}

pub fn Read.is_item(self, cell: Cell) -> Bool { cell.container == @place.path.last() }

// Whether the step changes or is given the object that was checked, or one of its other fields.
fn Task.involves_holder(self, step: Step, read_id: StepId, read: Read) -> Bool {
  holder = read.holder() else return false
  is_direct = match step.event {
    :write(write) => write.place.path.has(holder)
    :call(objects) => objects.has(holder)
    :read(_) | :pause(_) | :too_deep(_) | :junction => return false
  }

  is_direct
    or step.inputs.any(
      id => id != read_id
        and @steps[id].event is :read(input)
        and input.known < input.place.path.size
        and input.place.path.has(holder)
    )
}
