// Turns Python source into what the tests need.
import ./project { File, Project, ScopeId }
import ./syntax { Parser }

pub fn project_of(files: [(Str, Str)]) -> Project {
  Project(files.map(((path, code)) => File { path, source: Parser.parse(code) }))
}

pub fn scope_named(project: Project, title: Str) -> ScopeId {
  for id in 0..project.scope_count() {
    if project.title(id) == title { return id }
  }

  panic("there's no such scope")
}
