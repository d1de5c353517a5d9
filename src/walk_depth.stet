// How far calls are followed, and what stands for one that's left out.
part of walk

// A call that's followed can lead to exponentially many others. Past this many statements in
// called functions, the task is walked again with fewer levels of calls.
const work_limit = 5000
const first_depth_limit = 50

// A task that can't pause matters only for its writes. Those are found just as well where the
// functions that it calls are walked on their own, so it gives up following them sooner.
const plain_work_limit = 300

// How far calls have been followed.
data Effort {
  depth_limit: Int = first_depth_limit,
  deepest: Int = 0,
  work: Int = 0,  // the statements that were walked in called functions
  too_deep: Set<ScopeId> = Set(),
}

fn Walker.is_too_deep(self) -> Bool {
  @stack.size > @effort.depth_limit
    or @effort.work > if @can_pause() { work_limit } else { plain_work_limit }
}

// Stands for a call that's too deep to follow, or that's of a function that's already running.
fn Walker.pass_over(edit self, at: ExprId, function: ScopeId, values: [ValueId]) -> ValueId {
  project = @project
  scope = project.scope(function)
  if scope.kind is :coroutine { @pause(at) }

  // It becomes a task of its own, and deep_checks.stet finds what it checks for this one.
  if @is_too_deep() {
    @seen.handed_on.add(function)
    @effort.too_deep.add(function)
    @add(:too_deep(DeepCall { function, objects: values.map(value => @trace.object(value)) }), at)
  }

  @found([@trace.remotely(values)], @outcome_of(scope.name, values))
}
