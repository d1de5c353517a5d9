// What walk_searches.stet needs in order to make one check of a search loop.
part of trace

// A search is one check of what it reads in its items, even where there were none.
pub fn Trace.recall_items(edit self, conditions: [ValueId], since: StepId, items: [ObjectId]) {
  reads = @reads_behind(conditions)
    .filter(id => @steps[id].event is :read(read) and items.any(item => read.place.path.has(item)))
  if not reads.is_empty() { @repeat_reads(reads, since - 1) }
}

// Whether the value is worked out from any of the objects, or from something inside one.
pub fn Trace.is_about(self, value: ValueId, objects: [ObjectId]) -> Bool {
  behind = @objects.behind(@values_behind([value], _ => true).map(each => @object(each)))
  objects.any(object => behind.has(object))
}

// Has a check that was made already test another value too.
pub fn Trace.widen(edit self, check: Size, value: ValueId) {
  @values[@condition(check)].parents.push(value)
  for id in @reads_behind([value]) { @checks[check].reads.push_unique(id) }
}

// Those that the code got here by, other than a loop's test.
pub fn Trace.helpers_checks(self) -> Set<Size> {
  checks =
    @flow.guards.filter(guard => guard.checker is not :this_function).map(guard => guard.check)
  Set.of(checks.filter(check => not @checks[check].is_loop_test))
}
