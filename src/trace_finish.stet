// Turns a trace whose walk has ended into its task's steps.
part of trace

// For each read that's checked, the junctions at which its value is tested.
type Tests = Map<StepId, Set<StepId>>

// `is_first` is whether this is the program's first task.
pub fn Trace.finish(edit self, is_first: Bool = false) -> List<Step> {
  @mark_setup(is_first)
  if not @steps.any(step => step.event is :pause(_)) { return @writes_alone() }

  // A loop may have added to a condition's reads since its check was made.
  checked = @checks.map(check => @reads_behind([check.condition]))
  var tests = @mark_checked(checked)
  @mark_questions()
  @update_recalled(edit tests)
  @link_to_reads(checked)
  late_checks.move_to_tests(replace(edit @steps, []), tests)
}

// What a task writes to its own objects before it first pauses can't come between another task's
// steps. Nor can any such write of the program's first task.
fn Trace.mark_setup(edit self, is_first: Bool) {
  var pauses = List<StepId>()
  for id, step in @steps {
    if step.event is :pause(_) { pauses.push(id) }
  }

  later = reachable(pauses, id => @steps[id].next)
  for id in 0..@steps.size {
    if not later.has(id) and edit @steps[id].event is :write(write) {
      write.is_noncompeting = write.is_noncompeting or is_first or write.cell.is_own
    }
  }
}

// A task that never pauses matters only for what it writes.
fn Trace.writes_alone(self) -> List<Step> {
  @steps.filter_map(step => if step.event is :write(_) { Step { ..step, next: [] } } else { none })
}

// `checked` has the reads behind each check.
fn Trace.mark_checked(edit self, checked: [List<StepId>]) -> Tests {
  var tests = Tests()
  for at, reads in checked {
    for id in reads {
      tests.get_or_insert(id, Set()).add(@checks[at].step)
      if edit @steps[id].event is :read(read) { read.is_checked = true }
    }
  }

  tests
}

// A read that was repeated gets all that has since been found out about the first.
fn Trace.update_recalled(edit self, edit tests: Tests) {
  for again, read in @recalled {
    @steps[again].event = copy @steps[read].event
    if tests.get(read) is some(its_tests) { tests[again] = copy its_tests }
  }
}

// Gives each step the reads that let it through, and those that it was worked out from.
fn Trace.link_to_reads(edit self, checked: [List<StepId>]) {
  plainly_checked = @checks.map(check => @reads_behind([check.condition], even_remotely: false))
  for id, sources in @sources {
    if @steps[id].event is :junction | :pause(_) | :too_deep(_) { continue }

    guards = sources.guards
        .filter(guard => not guard.is_distant())
        .flat_map(guard => plainly_checked[guard.check])
      + @paused_checks_looked_into(id)
    inputs = @reads_behind(sources.inputs, even_remotely: false)
    @steps[id].guards = @sources_of(
      id,
      guards,
      () => sources.guards.flat_map(guard => checked[guard.check])
        + sources.paused_checks.map(paused => paused.read),
    )
    @steps[id].inputs = @sources_of(id, inputs, () => @reads_behind(sources.inputs))
  }
}

// A read that's only remotely behind a step counts if the step writes the same field.
fn Trace.sources_of(
  self,
  step: StepId,
  plain: [StepId],
  remote: fn() -> List<StepId>,
) -> List<StepId> {
  var reads = Set.of(plain)
  if @steps[step].event is :write(write) {
    reads.extend(remote().filter(id => @steps[id].event is :read(read) and write.changes(read)))
  }

  concern = @sources[step].concern
  if concern is not :all {
    reads.retain(id => @steps[id].event is :read(read) and concern.covers(read.is_of_outcome()))
  }

  reads.into_list()
}
