// Turns Python source into what the tests need.
import ./layout { Layout }
import ./project { File, Project, ScopeId }
import ./schedule
import ./search
import ./syntax { Parser }

pub fn project_of(files: [(Str, Str)]) -> Project {
  Project(files.map(((path, code)) => File { path, source: Parser.parse(code) }))
}

pub fn scope_named(project: Project, title: Str) -> ScopeId {
  for id in 0..project.scope_count() {
    if project.title(id) == title { return id }
  }

  panic("there's no such scope")
}

// Says how the findings differ from those that the code's comments mark. A marked line ends with
// `#` and its parts in a finding: R for the read, P the pause, W the write and A the action.
pub fn mismatch(code: Str) -> Text? { mismatch_in([("a.py", code)]) }

pub fn mismatch_in(files: [(Str, Str)]) -> Text? {
  var marked = Set<Text>(), found = Set<Text>()
  for file, (_, code) in files {
    for at, line in code.lines() {
      for part in (line.cut('#').1 else "").words() { marked.add("{part} {file}:{at + 1}") }
    }
  }

  project = project_of(files)
  tasks = schedule.schedule_of(project).tasks
  races = search.find_races(tasks, Set(), Layout(project.files)).unmarked
  for race in races {
    steps = tasks[race.task].steps
    for (part, step) in [
      ("R", steps[race.read_id()]),
      ("P", steps[race.pause_id()]),
      ("W", tasks[race.rival].steps[race.write]),
      ("A", steps[race.action_id()]),
    ] {
      found.add("{part} {step.site.file}:{step.site.line}")
    }
  }

  is_match = found == marked and races.size == marked.count(mark => mark.starts_with("R"))
  if is_match { none } else { "found {races.size}: {found.keys()} in {files}" }
}

// The same code, with no finding expected.
pub fn unmarked(code: Str) -> Text { code.lines().map(line => line.cut('#').0).join("\n") }

pub fn count_of(code: Str) -> Size {
  project = project_of([("a.py", code)])
  search.find_races(schedule.schedule_of(project).tasks, Set(), Layout(project.files)).unmarked.size
}

pub fn is_reported(code: Str) -> Bool { count_of(code) > 0 }
