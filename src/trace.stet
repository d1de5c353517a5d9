// Builds a task's graph as its code is walked, and keeps track of which reads each value came from.
part trace_after_if
part trace_lookups
part trace_searches
part trace_tries
part trace_glances
part trace_finish

import graph { reachable }
import ./field { Field }
import ./late_checks
import ./lock { Lock }
import ./objects { Objects }
import ./task { Event, ObjectId, Read, Site, Step, StepId, Write }

pub type ValueId = Size
pub type Variable = Size

data Value { object: ObjectId, parents: List<ValueId>, read: StepId?, is_remote: Bool = false }

// `verdict` stands for the outcome, in the values that depend on which way the code went.
data Check {
  step: StepId,
  condition: ValueId,
  reads: List<StepId>,
  verdict: ValueId,
  is_loop_test: Bool = false,
}

pub data Guard { check: Size, outcome: Bool, checker: Checker = :this_function }

pub type Checker =
  | this_function
  | helper
  | distant_helper  // Only a write of the field that it checked relies on this one.

// What's known at a point in the code, however it was reached.
pub data Flow {
  ends: List<StepId> = [],  // the steps that may have come last, or none if nothing gets here
  variables: Map<Variable, ValueId> = Map(),
  guards: List<Guard> = [],
  paused_checks: List<PausedCheck> = [],  // on any of the ways here
  locks: List<Lock> = [],
  renewed: List<ObjectId> = [],  // the new locks that this run has stored, and their places
  stacked: List<Size> = [],      // what may be on exit stacks, by the walk's numbers
}

pub fn Flow.is_dead(self) -> Bool { @ends.is_empty() }

pub type Trace {
  pub objects: Objects,
  pub flow: Flow,
  pub keeps_distant_guards: Bool = true,
  pub readonly steps: List<Step>,
  sources: List<Sources>,  // for each step
  values: List<Value> = [],
  checks: List<Check> = [],
  recalled: Map<StepId, StepId> = Map(),  // the read that each repeats
  lookups: Set<StepId> = Set(),           // the reads whose KeyError is caught
}

// These become reads at the end, since a loop adds to a value's parents after it's been used.
data Sources {
  guards: List<Guard> = [],
  paused_checks: List<PausedCheck> = [],
  inputs: List<ValueId> = [],
  concern: Concern = :all,
}

// Which reads a step can rely on. An outcome is how a future has ended.
pub type Concern = all | outcomes | not_outcomes | nothing

table Concern.covers(self, is_outcome: Bool) -> Bool {
  :all          | _     => true
  :outcomes     | true  => true
  :not_outcomes | false => true
  _             | _     => false
}

pub fn Trace.new(take start: Site) -> Trace {
  steps: List<Step> = [Step { event: :junction, site: start }]
  Trace { objects: Objects(), flow: Flow { ends: [0] }, steps, sources: [Sources {}] }
}

pub fn Trace.value(
  edit self,
  object: ObjectId,
  parents: [ValueId] = [],
  read: StepId? = none,
) -> ValueId {
  @values.push(Value { object, parents, read })
  @values.size - 1
}

// Stands between `parents` and a value that only depends on them in some unknown way, as a call's
// result does on its arguments. Testing that value isn't plainly a check of what they read.
pub fn Trace.remotely(edit self, parents: [ValueId]) -> ValueId {
  id = @value(@objects.constant("None"), parents)
  @values[id].is_remote = true
  id
}

pub fn Trace.object(self, value: ValueId) -> ObjectId { @values[value].object }

pub fn Trace.add(
  edit self,
  take event: Event,
  take site: Site,
  inputs: [ValueId] = [],
) -> ignorable StepId {
  if event is :write(write) { @forget_verdicts(write) }

  id = @steps.size
  @steps.push(Step { event, site })
  @sources.push(Sources { guards: @flow.guards, paused_checks: @flow.paused_checks, inputs })
  for end in @flow.ends { @steps[end].next.push(id) }
  if not @flow.is_dead() { @flow.ends = [id] }
  id
}

pub fn Trace.add_junction(edit self) -> StepId {
  @add(:junction, copy @steps[@steps.size - 1].site)
}

pub fn Trace.add_decorator_pause(edit self, take site: Site) {
  id = @add(:pause(@flow.locks), site)
  @steps[id].is_in_decorator = true
}

// Applies to the steps from `first` on.
pub fn Trace.narrow(edit self, first: StepId, concern: Concern) {
  for edit sources in @sources[first..] { sources.concern = concern }
}

pub fn Trace.rewrite(edit self, junction: StepId, take event: Event) {
  @steps[junction].event = event
}

// A helper's answer is one check of all that it rests on, even where the helper returned early.
// So this repeats those of its reads that came after step `since`, and after its last pause.
pub fn Trace.recall(edit self, answer: ValueId, since: StepId) {
  @repeat_reads(@reads_behind([answer]), since)
}

fn Trace.repeat_reads(edit self, reads: [StepId], since: StepId) {
  start = since + (@steps[since..].find_last_where(step => step.event is :pause(_)) else 0)
  for read in reads {
    if read > start {
      again = @add(copy @steps[read].event, copy @steps[read].site)
      @recalled[again] = read
    }
  }
}

// The reads that found `object`, on the way to this value.
fn Trace.reads_of(self, object: ObjectId, value: ValueId) -> List<StepId> {
  @reads_behind([value], even_remotely: false)
    .filter(id => @steps[id].event is :read(read) and read.place.path.last() == object)
}

// Notes that the value is awaited or entered.
pub fn Trace.note_use(edit self, value: ValueId) { @mark_used(@reads_of(@object(value), value)) }

pub fn Trace.note_loop(edit self, items: ValueId) {
  @mark_used(@reads_of(@objects.source_of_items(@object(items)), items))
}

// Notes that the value's len is taken.
pub fn Trace.note_size(edit self, items: ValueId) {
  for id in @reads_of(@objects.source_of_items(@object(items)), items) {
    if edit @steps[id].event is :read(read) and read.cells.any(cell => read.is_item(cell)) {
      read.is_size = true
    }
  }
}

// Leaves the value's read with nothing that another task can change.
pub fn Trace.clear_cells(edit self, value: ValueId) {
  if @values[value].read is some(id) and edit @steps[id].event is :read(read) { read.cells.clear() }
}

fn Trace.mark_used(edit self, reads: [StepId]) {
  for id in reads {
    if edit @steps[id].event is :read(read) { read.is_used = true }
  }
}

// Whether the code got here by a check of this value's object, and has paused since.
pub fn Trace.may_be_stale(self, value: ValueId) -> Bool {
  is_paused_on = @flow.paused_checks.any(
    paused => @steps[paused.read].event is :read(read) and read.place.path.last() == @object(value)
  )
  is_paused_on or @flow.guards.any(guard => {
    check = @checks[guard.check]
    not @reads_of(@object(value), check.condition).is_empty()
      and @steps[check.step..].any(step => step.event is :pause(_))
  })
}

// Once a task has claimed what it checked, a flag that says so no longer depends on the old fact.
fn Trace.forget_verdicts(edit self, write: Write) {
  for guard in @flow.guards {
    check = @checks[guard.check]
    if check.reads.any(id => @steps[id].event is :read(read) and write.settles(read)) {
      @values[check.verdict].parents.clear()
    }
  }
}

// Whether the code got here by a check of the place that's written.
pub fn Trace.has_checked(self, write: Write) -> Bool {
  @flow.guards.any(
    guard => @checks[guard.check].reads.any(
      id => @steps[id].event is :read(read) and write.settles(read)
    )
  )
}

// Records that the code tests a value. Returns the check's number, for a Guard.
pub fn Trace.check(edit self, condition: ValueId) -> ignorable Size {
  verdict = @value(@object(condition), [condition])
  step = @add_junction()
  @checks.push(Check { step, condition, reads: @reads_behind([condition]), verdict })
  @checks.size - 1
}

pub fn Trace.split_loop(edit self, condition: ValueId) -> Flow {
  finished = @split(condition)
  @checks[@checks.size - 1].is_loop_test = true
  finished
}

// The objects that the running function checked in order to get here, from guard `first` on. A
// loop's test is left out, since a loop that's told to stop is expected to finish its round.
pub fn Trace.checked_objects(self, first: Size) -> List<ObjectId> {
  if @flow.is_dead() { return [] }

  checks = @flow.guards[first..].filter(
    guard => guard.checker is :this_function and not @checks[guard.check].is_loop_test
  )
  reads = @reads_behind(checks.map(guard => @checks[guard.check].condition), even_remotely: false)
  Set.of(reads.filter_map(id => if @steps[id].event is :read(read) { read.holder() } else { none }))
    .into_list()
}

pub fn Trace.checked_fields(self) -> Set<Field> {
  reads = @reads_behind(@checks.map(check => check.condition))
  Set.of(reads.filter_map(id => if @steps[id].event is :read(read) {
    read.cells.last()?.field
  } else {
    none
  }))
}

pub fn Trace.check_count(self) -> Size { @checks.size }

pub fn Trace.condition(self, check: Size) -> ValueId { @checks[check].condition }

// Goes on where the condition is true, and returns the flow where it's false.
pub fn Trace.split(edit self, condition: ValueId) -> Flow {
  check = @check(condition)
  var otherwise = copy @flow
  otherwise.guards.push(Guard { check, outcome: false })
  @flow.guards.push(Guard { check, outcome: true })
  otherwise
}

pub fn Trace.join(edit self, take other: Flow) {
  @flow = @merged(replace(edit @flow, Flow {}), other)
}

// Joins two ways through one statement. If either may have left it, as by a return or by a helper's
// exception, getting past it still depends on the checks that were made inside.
pub fn Trace.rejoin(edit self, take other: Flow, may_have_jumped: Bool) {
  inside = (@flow.guards + other.guards).filter(
    guard => may_have_jumped or guard.checker is not :this_function
  )
  @join(other)
  @flow.guards = Set.of(@flow.guards + inside).into_list()
}

pub fn Trace.merged(edit self, take a: Flow, take b: Flow) -> Flow {
  if a.is_dead() { return b }
  if b.is_dead() { return a }

  // Guards are listed oldest first, so two flows have the same ones up to where they parted.
  var common = 0
  while a.guards.get(common) is some(guard) and b.guards.get(common) == guard { common += 1 }
  parted = a.guards[common..] + b.guards[common..]
  var verdicts = @verdicts(parted.filter(guard => not guard.is_distant()))
  if parted.any(guard => guard.is_distant()) {
    verdicts.push(@remotely(@verdicts(parted.filter(guard => guard.is_distant()))))
  }

  a.guards.truncate(common)

  for variable, theirs in b.variables {
    edit ours = a.variables.get_or_insert(variable, theirs)
    if ours != theirs {
      objects = [@object(ours), @object(theirs)]
      is_flag = objects.any(object => @objects.get(object).is_default())
      reasons = if is_flag { copy verdicts } else { [@remotely(verdicts)] }
      ours = @value(@objects.either(objects[0], objects[1]), [ours, theirs] + reasons)
    }
  }

  for end in b.ends { a.ends.push_unique(end) }
  if a.paused_checks != b.paused_checks {
    a.paused_checks = Set.of(a.paused_checks + b.paused_checks).into_list()
  }

  a.locks.retain(lock => b.locks.has(lock))
  for id in b.stacked { a.stacked.push_unique(id) }
  a.renewed.retain(id => b.renewed.has(id))
  a
}

fn Guard.is_distant(self) -> Bool { @checker is :distant_helper }

fn Trace.verdicts(self, guards: [Guard]) -> List<ValueId> {
  guards.map(guard => @checks[guard.check].verdict)
}

// A check that a helper made, such as one that raises if the parcel's taken, guards the rest of the
// task. `before` is how many guards there were at the call. `refusals` are the checks that can stop
// the helper from returning, which count even if it has a way round them.
pub fn Trace.return_guards(edit self, before: Size, refusals: [Size]) {
  if @flow.is_dead() { return }

  var distant = Set<Size>()
  inside = @flow.guards.split_off(before)
  if @keeps_distant_guards { distant.extend(refusals + inside.map(guard => guard.check)) }
  for guard in inside {
    if guard.checker is :this_function {
      @flow.guards.push(Guard { ..guard, checker: :helper })
      distant.swap_remove(guard.check)
    }
  }

  for check in distant {
    if not @checks[check].reads.is_empty() {
      @flow.guards.push(Guard { check, outcome: true, checker: :distant_helper })
    }
  }
}

// The top of a loop, where each variable has a value that later rounds can add parents to.
pub data LoopHead { step: StepId, variables: Map<Variable, ValueId>, first_object: ObjectId }

pub fn Trace.open_loop(edit self, take site: Site) -> LoopHead {
  for variable, before in copy @flow.variables {
    value = @value(@object(before), [before])
    @flow.variables[variable] = value
  }

  LoopHead {
    step: @add(:junction, site),
    variables: @flow.variables,
    first_object: @objects.count(),
  }
}

pub fn Trace.close_loop(edit self, head: LoopHead, last: Flow) {
  @objects.repeat_from(head.first_object)
  for end in last.ends { @steps[end].next.push(head.step) }
  for variable, value in last.variables {
    if head.variables.get(variable) is some(top) { @values[top].parents.push(value) }
  }
}

pub fn Trace.reads_behind(self, values: [ValueId], even_remotely: Bool = true) -> List<StepId> {
  @values_behind(values, value => even_remotely or not value.is_remote)
    .filter_map(value => @values[value].read)
}

// This is `reachable` written out, since it runs for every step, and so mustn't copy each list of
// parents.
fn Trace.values_behind(self, values: [ValueId], goes_past: fn(Value) -> Bool) -> Set<ValueId> {
  var seen = Set.of(values), done = 0
  while done < seen.size {
    value = @values[seen.key_at(done)]
    if goes_past(value) { seen.extend(value.parents) }
    done += 1
  }

  seen
}
