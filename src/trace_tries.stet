// What walk_errors.stet needs in order to tell where a helper in a try may raise.
part of trace

pub fn Trace.reads_tested_since(self, first_check: Size) -> Set<StepId> {
  Set.of(@checks[first_check..].flat_map(check => copy check.reads))
}

// The last test that follows this step with nothing but reads and tests between.
pub fn Trace.last_test_after(self, start: StepId) -> StepId? {
  quiet = @steps[start + 1..].find_where(step => step.event is not :read(_) | :junction)
    else @steps.size - start - 1
  before = @checks.partition_point(check => check.step <= start + quiet)
  test = (try @checks[..before].last()).step
  if test > start { test } else { none }
}
