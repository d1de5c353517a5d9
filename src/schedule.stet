// Works out which tasks a program can run. A function that's only called by others isn't one: it
// runs as part of their tasks, with the locks that they hold.
import ./kinds { Kinds }
import ./project { Project, ScopeId }
import ./task { Task }
import ./walk { Walk }

pub data Schedule {
  tasks: List<Task>,
  shallow: List<Text>,  // the pausing tasks whose calls weren't all followed
}

pub fn schedule_of(project: Project) -> Schedule {
  kinds = Kinds(project)
  var walks = Map<ScopeId, Walk>()
  for id in 0..project.scope_count() {
    if project.scope(id).kind is :function | :coroutine {
      walks[id] = walk.walk(project, kinds, id)
    }
  }

  var schedule = Schedule { tasks: [], shallow: [] }
  for id in entries(project, kinds, walks) {
    edit walked = walks[id]
    task = Task {
      name: project.title(id),
      steps: replace(edit walked.steps, []),
      overlaps_itself: true,
    }

    if walked.depth_limit is not none and task.steps.any(step => step.event is :pause(_)) {
      schedule.shallow.push(task.name)
    }

    schedule.tasks.push(task)
  }

  schedule
}

// The functions that something outside the code may call.
fn entries(project: Project, kinds: Kinds, walks: Map<ScopeId, Walk>) -> Set<ScopeId> {
  var called = Set<ScopeId>()
  for _, walked in walks { called.add_all(walked.followed) }

  var entries = Set<ScopeId>(), reached = Set<ScopeId>(), done = 0
  for id, _ in walks {
    if not called.has(id) or is_registered(project, kinds, id) { entries.add(id) }
  }

  // Of functions that only call each other, the first is taken.
  for id, _ in walks {
    while done < entries.size {
      walked = walks[entries.key_at(done)]
      reached.add_all(walked.followed)
      entries.add_all(walked.handed_on)
      done += 1
    }

    if not reached.has(id) { entries.add(id) }
  }

  entries
}

const plain_decorators: List<Text> = [
  "staticmethod", "classmethod", "property", "setter", "override", "abstractmethod",
  "contextmanager", "asynccontextmanager",
]

// A decorator such as @app.post hands a public function to a framework.
fn is_registered(project: Project, kinds: Kinds, id: ScopeId) -> Bool {
  scope = project.scope(id)
  not scope.name.starts_with("_")
    and scope.decorators.size > plain_decorators.count(name => kinds.has_decorator(id, name))
}
