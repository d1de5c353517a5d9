// The questions that lookups ask. Where a KeyError is caught, a lookup may check an item's value,
// or only that it's there.
part of trace

// Goes on where the item is there, and returns the flow where its lookup raises.
pub fn Trace.split_lookup(edit self, item: ValueId, is_there: ValueId) -> Flow {
  if @values[item].read is some(id) { @lookups.add(id) }
  @split(is_there)
}

// Notes which of the reads only find out whether an item is there.
fn Trace.mark_questions(edit self) {
  if @lookups.is_empty() { return }

  var first_tests = Map<StepId, StepId>()
  for check in @checks {
    for id in @reads_weighed_by(check.condition) { _ = first_tests.get_or_insert(id, check.step) }
  }

  var updates = Set<StepId>()
  for at, step in @steps {
    :write(write) = step.event else continue
    updates.extend(
      @reads_behind(@sources[at].inputs).filter(
        id => @lookups.has(id)
          and @steps[id].event is :read(read)
          and read.place.path == write.place.path
          and not (first_tests.get(id) is some(test) and test < at)
      )
    )
  }

  for id in 0..@steps.size {
    if edit @steps[id].event is :read(read) and read.is_probe {
      if not first_tests.has(id) { read.question = :presence }
      if updates.has(id) { read.question = :update }
    }
  }
}

// The reads whose values a condition tests. `in` tests none, and nor does `get(key) is None`.
fn Trace.reads_weighed_by(self, condition: ValueId) -> List<StepId> {
  plainly = @values_behind([condition], value => not @is_of_in(value) and not @is_of_none(value))
  @values_behind([condition], value => not @is_of_in(value)).filter_map(value => {
    id = try @values[value].read
    if plainly.has(value) or @lookups.has(id) { id } else { none }
  })
}

fn Trace.is_of_in(self, answer: Value) -> Bool {
  @objects.origin(answer.object) is :worked_out("in", _)
}

fn Trace.is_of_none(self, answer: Value) -> Bool {
  @objects.origin(answer.object) is :worked_out("is", [_, other])
    and @objects.origin(other) is :literal("None")
}
