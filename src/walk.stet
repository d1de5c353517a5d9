// Walks the Python code that one task runs, and turns it into that task's steps.
part walk_jobs
part walk_statements
part walk_searches
part walk_errors
part walk_values
part walk_places
part walk_containers
part walk_operators
part walk_futures
part walk_locks
part walk_calls
part walk_helpers
part walk_depth
part walk_stubs
part walk_namesakes
part walk_caches
part walk_contexts
part walk_gates
part walk_managers
part walk_starts
part walk_decorators
part walk_counterparts

import graph { reachable }
import ./errors { Error, catch_of, error_in, surest }
import ./field { Field, Owner }
import ./kinds { Kind, Kinds, Route, clearest, is_given_a_lock }
import ./lock { Lock }
import ./objects {
  Object, Objects, Origin, Sharing, an_item, is_lock_key, lock_name, sounds_like_lock,
}
import ./project { Meaning, Project, ScopeId }
import ./survey { Setting, Survey }
import ./syntax {
  Argument, Attempt, Binding, BlockId, Clause, Context, Expr, ExprId, Handler, Statement,
}
import ./task { Cell, DeepCall, Event, ObjectId, Place, Read, Site, Step, StepId, Write }
import ./trace { Checker, Flow, Glance, Guard, LoopHead, Trace, ValueId, Variable }

// Each group of fields is declared in the part that looks after it.
type Walker {
  project: read Project,
  kinds: read Kinds,
  wrappers: read Wrappers,
  job: Job,
  trace: Trace,
  stack: List<ScopeId>,  // the functions that are running, innermost last
  variables: Map<(ScopeId, Text), Variable> = Map(),
  control: Control = Control {},
  loops: Loops = Loops {},
  tries: Tries = Tries {},
  managers: Managers = Managers {},
  calls: Calls = Calls {},
  effort: Effort = Effort {},
  operators: Operators = Operators {},
  namesakes: Namesakes = Namesakes {},
  seen: Seen = Seen {},
}

// What the walk has come across besides steps, from which the program's tasks are worked out.
data Seen {
  followed: Set<ScopeId> = Set(),
  handed_on: Set<ScopeId> = Set(),
  starts: List<Start> = [],
  assignments: List<Assignment> = [],
  settings: List<Setting> = [],
  main: Text? = none,
}

pub data Walk {
  steps: List<Step>,
  followed: Set<ScopeId>,   // the functions that it calls, whose steps are among its own
  handed_on: Set<ScopeId>,  // those that it passes around, or that were too deep to follow
  is_shallow: Bool,         // whether some calls were too deep to follow
  starts: List<Start>,
  main: Text?,          // the coroutine that it runs the event loop with
  receiver: ObjectId?,  // its self, if it's a method
  assignments: List<Assignment>,
  survey: Survey,
}

// Of a variable that tasks share.
pub data Assignment { variable: Origin, value: ObjectId, is_in_loop: Bool }

pub fn walk(
  project: Project,
  kinds: Kinds,
  wrappers: Wrappers,
  edit digests: Digests,
  launch: Launch,
) -> Walk {
  var (walker, passed) = walked(project, kinds, wrappers, edit digests, launch, :task)
  this = passed.first_where(((name, _)) => name == kinds.receiver(launch.function))
  steps = walker.trace.finish(is_first: is_program(project, launch.function))
  Walk {
    receiver: this.map(((_, value)) => walker.trace.object(value)),
    steps,
    assignments: walker.seen.assignments,
    survey: Survey.of(kinds, walker.trace.objects, walker.seen.settings),
    followed: walker.seen.followed,
    handed_on: walker.seen.handed_on,
    is_shallow: not walker.effort.too_deep.is_empty(),
    starts: walker.seen.starts,
    main: walker.seen.main,
  }
}

// Walks it again, since all the walks' objects would take too much memory, and few are needed.
pub fn objects_of(
  project: Project,
  kinds: Kinds,
  wrappers: Wrappers,
  edit digests: Digests,
  launch: Launch,
) -> Objects {
  (walker, _) = walked(project, kinds, wrappers, edit digests, launch, :task)
  walker.trace.objects.outline()
}

// The fields that a function checks, and the functions that were too deep to look for more in.
pub data Checks { fields: Set<Field>, too_deep: Set<ScopeId> }

pub fn checks_of(
  project: Project,
  kinds: Kinds,
  edit digests: Digests,
  function: ScopeId,
) -> Checks {
  no_wrappers = Wrappers()
  (walker, _) = walked(project, kinds, no_wrappers, edit digests, Launch { function }, :deep_checks)
  too_deep = walker.trace.steps.filter_map(step => if step.event is :too_deep(call) {
    call.function
  } else {
    none
  })

  Checks { fields: walker.trace.checked_fields(), too_deep: Set.of(too_deep) }
}

fn Walker.new(
  project: Project,
  kinds: Kinds,
  wrappers: Wrappers,
  scope: ScopeId,
  take job: Job,
) -> Walker {
  start = Site { file: project.file_of(scope), line: 0, function: "" }
  Walker { project, kinds, wrappers, job, trace: Trace(start), stack: [scope] }
}

// Walks a function from its start, and again for as long as a walk shows that it took too much or
// too little for granted.
fn walked(
  project: Project,
  kinds: Kinds,
  wrappers: Wrappers,
  edit digests: Digests,
  launch: Launch,
  job: Job,
) -> (Walker, Passed) {
  // Guards are slow to keep, and a plain function needs them only if it runs the event loop.
  var depth_limit = first_depth_limit, hints = Hints()
  var may_pause = project.scope(launch.function).kind is not :function
  loop {
    its_job = if job is :task and not may_pause { Job.plain_task } else { copy job }
    var walker = Walker(project, kinds, wrappers, launch.function, its_job)
    walker.effort.depth_limit = depth_limit
    walker.trace.keeps_distant_guards = may_pause
    walker.operators.hints = copy hints
    passed = walker.receive(launch.arguments)
    walker.using_digests(edit digests, (edit lent) => lent.enter(passed))
    if walker.can_pause() and not may_pause {
      may_pause = true
      continue
    }

    if walker.can_pause() and walker.add_hints(edit hints) { continue }
    if not walker.can_pause() or walker.effort.work <= work_limit { return (walker, passed) }
    depth_limit = walker.effort.deepest * 2 / 3
  }
}

// Whether this is the program's own start, which runs once and before any other task.
pub fn is_program(project: Project, function: ScopeId) -> Bool {
  parent = project.parent(function) else return true
  project.scope(function).name == "main" and project.scope(parent).kind is :module
}

// How much had been walked at some point, so that what came after it can be found.
data Bookmark {
  checks: Size,
  departures: Size,
  refusals: Size,
  escapes: Size,
  tried_calls: Size,
  suspended: Size,
}

fn Walker.bookmark(self) -> Bookmark {
  Bookmark {
    checks: @trace.check_count(),
    departures: @control.departures.size,
    refusals: @control.refusals.size,
    escapes: @tries.escapes.size,
    tried_calls: @tries.calls.size,
    suspended: @managers.suspended.size,
  }
}

fn Walker.scope(self) -> ScopeId { @stack[@stack.size - 1] }
fn Walker.expr(self, id: ExprId) -> Expr { @project.source_of(@scope()).exprs[id] }
fn Walker.kind(self, object: ObjectId) -> Kind { @trace.objects.get(object).kind }

fn Walker.site(self, at: ExprId) -> Site {
  Site {
    file: @project.file_of(@scope()),
    line: @expr(at).line,
    function: @project.title(@scope()),
  }
}

fn Walker.add(
  edit self,
  take event: Event,
  at: ExprId,
  inputs: [ValueId] = [],
) -> ignorable StepId {
  @trace.add(event, @site(at), inputs)
}

fn Walker.pause(edit self, at: ExprId) {
  @add(:pause(@trace.flow.locks), at)
  @may_raise()
}

fn Walker.variable(edit self, scope: ScopeId, name: Str) -> Variable {
  next = @variables.size
  @variables.get_or_insert((scope, name), next)
}

fn Walker.bind(edit self, name: Str, value: ValueId) {
  variable = @variable(@scope(), name)
  @trace.flow.variables[variable] = value
  if edit @job is :decorator(trial) { trial.closures[variable] = value }
}

// Where flows join, only their variables are merged, each into a value that may be either and that
// depends on the checks between them. So a function's result, or the value of an expression that
// branches, is put in a variable too. No Python variable can have these names.
const result_variable = "return"
const branch_variable = "value of branch"

fn Walker.end_branch_with(edit self, value: ValueId) { @bind(branch_variable, value) }

// Once the branches have joined. Returns none if no branch that got here ended with a value.
fn Walker.value_of_branches(edit self) -> ValueId? {
  variable = @variable(@scope(), branch_variable)
  @trace.flow.variables.swap_remove(variable)
}

// Nothing says what a task's caller passes it, so other tasks may have been given the same.
fn Walker.unknown_argument(edit self, name: Str) -> ValueId {
  object = Object {
    kind: @kinds.of_variable(@scope(), name),
    home: Cell { field: Field { owner: :caller, name } },
  }

  origin: Origin = if @stack.size == 1 { :parameter(name) } else { :unknown }
  @trace.value(
    @trace.objects.fresh(if @constructed() == name { :private } else { :shared }, object, origin)
  )
}
