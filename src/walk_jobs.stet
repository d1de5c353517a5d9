// What a walk is for. Every job walks the same statements, and differs in what it asks of them.
part of walk

type Job =
  | task              // a task's steps
  | plain_task        // the same, for a plain function that isn't known to run the event loop
  | deep_checks       // what a function checks, where a call of it was too deep to follow
  | decorator(Trial)  // the locks that a decorator's wrapper holds, for walk_decorators.stet
  | gate              // whether a method takes a lock, for walk_gates.stet
  | digest(Size)      // what one namesake checks, with how many uses of others may be inside it

fn Job.trial(self) -> edit Trial? {
  if edit self is :decorator(trial) { trial } else { none }
}

// How many uses of namesakes are followed, one inside another, or none if the job has no need of
// their checks.
fn Job.namesake_depth(self) -> Size? {
  match self {
    :task | :deep_checks => namesake_depth_limit
    :digest(depth) => depth
    :plain_task | :decorator(_) | :gate => none
  }
}

// Whether this is the walk of something that may pause as a task, and so is worth more work.
fn Walker.can_pause(self) -> Bool {
  match @job {
    :task | :plain_task | :deep_checks | :gate =>
      @project.scope(@stack[0]).kind is not :function or @seen.main is not none
    :decorator(_) | :digest(_) => false
  }
}

// Whether anything is there to notice an exception. A digest stands for every use of its method,
// and any of those may be inside a try.
fn Walker.is_in_try(self) -> Bool { @tries.open > 0 or @job is :digest(_) }

// All the walks share one set of digests, and each may add to it. A walker can't keep an editable
// borrow, so it owns the set while `work` runs, and then gives it back.
fn Walker.using_digests<R>(edit self, edit digests: Digests, work: fn(edit Walker) -> R) -> R {
  swap(edit @namesakes.digests, edit digests)
  result = work(edit self)
  swap(edit @namesakes.digests, edit digests)
  result
}
