// Works out which tasks a program can run. A function that's only called by others isn't one: it
// runs as part of their tasks, with the locks that they hold.
import graph { reachable }
import ./deep_checks { DeepChecks }
import ./field { Label }
import ./kinds { Kinds }
import ./objects { Objects, Origin }
import ./picks { Picker, Run, RunId }
import ./project { Project, ScopeId }
import ./survey { Survey }
import ./task { Step, Task }
import ./walk { Digests, Launch, Start, Walk, Wrappers }

pub data Schedule {
  tasks: List<Task>,
  shallow: List<Text>,  // the pausing tasks whose calls weren't all followed
}

// A function that's started in more ways than this is walked once for all the rest, with nothing
// known of its arguments. That also ends a chain of tasks that start each other.
const launches_per_function = 8

type Planner {
  project: read Project,
  kinds: read Kinds,
  wrappers: Wrappers,
  digests: Digests = Map(),
  walks: Map<Launch, Walk> = Map(),
  running: Map<Launch, Causes> = Map(),
  launch_counts: Map<ScopeId, Int> = Map(),
}

data Causes {
  is_entry: Bool = false,              // whether something outside the code calls it
  starts: List<(Launch, Start)> = [],  // each with the task that makes it
}

pub fn schedule_of(project: Project) -> Schedule {
  kinds = Kinds(project)
  var planner = Planner { project, kinds, wrappers: walk.wrappers_of(project, kinds) }
  planner.find_tasks()
  overlapping = planner.overlapping()
  locking = planner.locking()
  var runs = planner.runs(overlapping)
  planner.add_objects(edit runs, locking)
  var survey = Survey {}
  for _, walked in planner.walks { survey.add(walked.survey) }
  var picker = Picker(project, kinds, survey, runs)

  var deep = DeepChecks { project, kinds, digests: replace(edit planner.digests, Digests()) }
  var schedule = Schedule { tasks: [], shallow: [] }
  for launch, causes in planner.running {
    run = planner.position(launch)
    edit walked = planner.walks[launch]
    if locking.has(run) { picker.fill_in(run, edit walked.steps) }
    deep.fill_in(edit walked.steps)
    task = Task {
      name: walked.main else project.title(launch.function),
      steps: replace(edit walked.steps, []),
      overlaps_itself: overlapping.has(launch),
      own_object: if causes.is_one_per_object() { walked.receiver } else { none },
    }

    if walked.is_shallow and task.steps.any(step => step.event is :pause(_)) {
      schedule.shallow.push_unique(task.name)
    }

    schedule.tasks.push(task)
  }

  schedule
}

fn Planner.find_tasks(edit self) {
  var functions = List<ScopeId>(), called = Set<ScopeId>()
  for function in 0..@project.scope_count() {
    if @project.scope(function).kind is :class_body { continue }

    functions.push(function)
    @walk(Launch { function })
    walked = @walks[Launch { function }]
    called.add_all(walked.followed)
    called.extend(
      walked.starts.map(start => start.launch.function).filter(other => other != function)
    )
  }

  for function in functions {
    if not called.has(function) or is_registered(@project, @kinds, function) {
      @add_entry(function)
    }
  }

  // Each task may lead to more. Of functions that only call each other, the first is taken.
  var covered = Set<ScopeId>(), done = 0
  for function in functions {
    @follow_up(edit done, edit covered)
    if not covered.has(function) { @add_entry(function) }
  }

  @follow_up(edit done, edit covered)
}

fn Planner.walk(edit self, launch: Launch) {
  if not @walks.has(launch) {
    @walks[launch] = walk.walk(@project, @kinds, @wrappers, edit @digests, launch)
  }
}

fn Planner.add_entry(edit self, function: ScopeId) {
  @running.get_or_insert(Launch { function }, Causes {}).is_entry = true
}

// Adds what the tasks from position `done` on start or hand on, and notes the code that they run.
fn Planner.follow_up(edit self, edit done: Int, edit covered: Set<ScopeId>) {
  while done < @running.size {
    parent = copy @running.key_at(done)
    done += 1

    @walk(parent)
    walked = @walks[parent]
    (handed_on, starts) = (copy walked.handed_on, copy walked.starts)
    covered.add(parent.function)
    covered.add_all(walked.followed)
    for function in handed_on { @add_entry(function) }
    for start in starts {
      var launch = copy start.launch
      if not @running.has(launch) {
        @launch_counts.increment(launch.function)
        if @launch_counts[launch.function] > launches_per_function { launch.arguments.clear() }
      }

      @running.get_or_insert(launch, Causes {}).starts.push((parent, start))
    }
  }
}

// The tasks that can have two runs under way at once.
fn Planner.overlapping(self) -> Set<Launch> {
  var found = Set<Launch>()
  loop {
    before = found.size
    for launch, causes in @running {
      is_once = walk.is_program(@project, launch.function) or @walks[launch].main is not none
      if (causes.is_entry and not is_once)
          or causes.starts.size > 1
          or causes.starts.any(((parent, start)) => start.is_in_loop or found.has(parent)) {
        found.add(launch)
      }
    }

    if found.size == before { return found }
  }
}

fn Planner.position(self, launch: Launch) -> RunId {
  @walks.position(launch) else panic("every task was walked")
}

// One for each walk. A function that's only a helper may be called by anyone, as far as these show.
fn Planner.runs(self, overlapping: Set<Launch>) -> List<Run> {
  var runs = List<Run>()
  for launch, walked in @walks {
    causes = @running.get(launch) else Causes { is_entry: true }
    starts = causes.starts.map(((parent, start)) => (@position(parent), start.handover))
    is_once = if @running.has(launch) {
      not overlapping.has(launch)
    } else {
      walk.is_program(@project, launch.function)
    }

    runs.push(Run {
      function: launch.function,
      objects: Objects(),
      assignments: if launch.arguments.is_empty() { walked.assignments } else { [] },
      is_entry: causes.is_entry,
      is_once,
      starts,
      handovers: walked.starts.map(start => copy start.handover),
    })
  }

  runs
}

// The tasks that hold a lock which may be one that's held over a pause. No other lock matters.
fn Planner.locking(self) -> Set<RunId> {
  var labels = Set<Label>(), found = Set<RunId>()
  for launch, _ in @running {
    for step in @walks[launch].steps {
      :pause(held) = step.event else continue
      for lock in held { labels.extend(lock.cell.field.search_labels()) }
    }
  }

  for launch, _ in @running {
    if @walks[launch].steps.any(step => holds_any(step, labels)) { found.add(@position(launch)) }
  }

  found
}

fn holds_any(step: Step, labels: Set<Label>) -> Bool {
  if step.event is :pause(held) { return not held.is_empty() }
  step.event is :write(write)
    and write.locks.any(lock => lock.cell.field.labels().any(label => labels.has(label)))
}

// Gives their objects to these runs, to those that start them, and to those that assign their
// variables.
fn Planner.add_objects(edit self, edit runs: List<Run>, locking: Set<RunId>) {
  var assigners = Map<Origin, List<RunId>>()
  for id, run in runs {
    for assignment in run.assignments { assigners.get_or_insert(assignment.variable, []).push(id) }
  }

  _ = reachable(locking.keys(), id => {
    objects = walk.objects_of(@project, @kinds, @wrappers, edit @digests, @walks.key_at(id))
    var needed = runs[id].starts.map(start => start.0)
    for object in 0..objects.count() {
      needed.extend(assigners.swap_remove(objects.origin(object)) else continue)
    }

    runs[id].objects = objects
    needed
  })
}

fn Causes.is_one_per_object(self) -> Bool {
  not @is_entry
    and @starts.all(
      ((_, start)) => start.is_background
        and not start.is_in_loop
        and start.site == @starts[0].1.site
    )
}

const plain_decorators: List<Text> = [
  "staticmethod", "classmethod", "property", "setter", "override", "abstractmethod",
  "contextmanager", "asynccontextmanager",
]

// A decorator such as @app.post hands a public function to a framework.
fn is_registered(project: Project, kinds: Kinds, id: ScopeId) -> Bool {
  scope = project.scope(id)
  not scope.name.starts_with("_")
    and scope.decorators.size > plain_decorators.count(name => kinds.has_decorator(id, name))
}
