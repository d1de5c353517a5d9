// Works out which tasks a program can run.
import ./kinds { Kinds }
import ./project { Project }
import ./task { Task }
import ./walk

pub fn tasks_of(project: Project) -> List<Task> {
  kinds = Kinds(project)
  var tasks = List<Task>()
  for id in 0..project.scope_count() {
    if project.scope(id).kind is :function | :coroutine and project.scope(id).name != "__init__" {
      tasks.push(Task {
        name: project.title(id),
        steps: walk.walk(project, kinds, id),
        overlaps_itself: true,
      })
    }
  }

  tasks
}
