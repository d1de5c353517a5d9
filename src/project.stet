// All the files that were read, and what each name in them refers to.
import ./syntax { Bound, Import, Scope, Source }

pub data File { path: Text, source: Source }

pub type ScopeId = Size  // a module, class or function, numbered across all the files

pub type Meaning =
  | variable(ScopeId, Text)
  | definition(ScopeId)   // a module, a class or a function
  | external(List<Text>)  // the dotted name of a builtin, or of something that wasn't read

pub type Project {
  pub readonly files: List<File>,
  tables: List<Table> = [],
  modules: Map<Text, List<ScopeId>> = Map(),  // by the last part of their names
}

data Table {
  file: Size,
  module: ScopeId,
  names: Map<Text, List<Bound>>,
  captured: Set<Text> = Set(),  // the variables that functions inside it use
  rebound: Set<Text> = Set(),   // those of them that such a function assigns
}

pub fn Project.new(take files: List<File>) -> Project {
  var project = Project { files }
  for file in 0..project.files.size {
    module = project.tables.size
    for scope in project.files[file].source.scopes {
      project.tables.push(Table { file, module, names: names_of(scope) })
    }

    project.modules.get_or_insert(project.module_path(module).last() else "", []).push(module)
  }

  for id in 0..project.scope_count() {
    for name in copy project.scope(id).mentions {
      owner = project.owner_of(id, name) else continue
      if owner == id { continue }
      project.tables[owner].captured.add(name)
      if project.scope(id).nonlocals.has(name) { project.tables[owner].rebound.add(name) }
    }
  }

  project
}

fn names_of(scope: Scope) -> Map<Text, List<Bound>> {
  var names = Map<Text, List<Bound>>()
  for binding in scope.bindings {
    if binding.of is none
        and not scope.globals.has(binding.name)
        and not scope.nonlocals.has(binding.name) {
      names.get_or_insert(binding.name, []).push(binding.to)
    }
  }

  names
}

pub fn Project.scope_count(self) -> Size { @tables.size }
pub fn Project.file_of(self, id: ScopeId) -> Size { @tables[id].file }
pub fn Project.source_of(self, id: ScopeId) -> read Source { @files[@tables[id].file].source }

pub fn Project.scope(self, id: ScopeId) -> read Scope {
  @source_of(id).scopes[id - @tables[id].module]
}

// The scope at `position` in the file that `near` is in.
pub fn Project.scope_at(self, near: ScopeId, position: Int) -> ScopeId {
  @tables[near].module + position
}

pub fn Project.parent(self, id: ScopeId) -> ScopeId? { @scope_at(id, try @scope(id).parent) }
pub fn Project.is_captured(self, id: ScopeId, name: Str) -> Bool { @tables[id].captured.has(name) }

// Whether only the function's own code can assign the variable.
pub fn Project.is_local(self, id: ScopeId, name: Str) -> Bool {
  @scope(id).kind is not :module and not @tables[id].rebound.has(name)
}

// The functions or classes that the scope itself defines with this name.
pub fn Project.definitions(self, id: ScopeId, name: Str) -> List<ScopeId> {
  bounds = @tables[id].names.get(name) else return []
  bounds.filter_map(bound => if bound is :definition(at) { @scope_at(id, at) } else { none })
}

// Such as Dispatcher.assign, for a method.
pub fn Project.title(self, id: ScopeId) -> Text {
  parent = @parent(id) else return "<module>"
  if @scope(parent).kind is :class_body {
    "{@scope(parent).name}.{@scope(id).name}"
  } else {
    @scope(id).name
  }
}

// What `name` means in the code of scope `id`.
pub fn Project.lookup(self, id: ScopeId, name: Str) -> Meaning {
  var seen = Set<(ScopeId, Text)>()
  @find(@owner_of(id, name) else @tables[id].module, name, edit seen) else :external([name])
}

// Whether the files that were read give it a value.
pub fn Project.is_defined(self, meaning: Meaning) -> Bool {
  match meaning {
    :variable(owner, name) => @tables[owner].names.has(name) or @is_captured(owner, name)
    :definition(_) => true
    :external(_) => false
  }
}

// What `module.name` means.
pub fn Project.member(self, module: ScopeId, name: Str) -> Meaning {
  var seen = Set<(ScopeId, Text)>()
  @find_member(module, name, edit seen)
}

// What a dotted name means, if it's imported by scope `id`.
pub fn Project.dotted(self, id: ScopeId, path: [Text]) -> Meaning {
  var seen = Set<(ScopeId, Text)>()
  @follow(id, Import { level: 0, path }, edit seen)
}

fn Project.owner_of(self, id: ScopeId, name: Str) -> ScopeId? {
  var at = id
  loop {
    if @scope(at).globals.has(name) { return @tables[id].module }

    // A method doesn't see its class's names.
    if @tables[at].names.has(name) and (at == id or @scope(at).kind is not :class_body) {
      return at
    }

    at = try @parent(at)
  }
}

// `seen` ends the search where modules import a name from each other.
fn Project.find(self, id: ScopeId, name: Str, edit seen: Set<(ScopeId, Text)>) -> Meaning? {
  if not seen.add((id, name)) { return none }

  if @tables[id].names.get(name) is some(bounds) {
    if @definitions(id, name).last() is some(defined) { return :definition(defined) }
    if bounds[0] is :imported(from) { return @follow(id, from, edit seen) }
    return :variable(id, name)
  }

  // Only a function that declares it global ever assigns this one.
  if @tables[id].captured.has(name) { return :variable(id, name) }

  for bound in try @tables[id].names.get("*") {
    :imported(from) = bound else continue
    module = @find_module(id, from.level, from.path[..from.path.size - 1]) else continue
    if @find(module, name, edit seen) is some(meaning) { return meaning }
  }

  none
}

fn Project.find_member(
  self,
  module: ScopeId,
  name: Str,
  edit seen: Set<(ScopeId, Text)>,
) -> Meaning {
  if @find(module, name, edit seen) is some(meaning) { return meaning }
  inner = @module_named(@module_path(module) + [name]) else return :variable(module, name)
  :definition(inner)
}

fn Project.follow(self, id: ScopeId, from: Import, edit seen: Set<(ScopeId, Text)>) -> Meaning {
  last = from.path.size - 1
  if @find_module(id, from.level, from.path[..last]) is some(module) {
    return @find_member(module, from.path[last], edit seen)
  }

  module = @find_module(id, from.level, from.path) else return :external(from.path)
  :definition(module)
}

fn Project.find_module(self, importer: ScopeId, level: Int, path: [Text]) -> ScopeId? {
  here = path_parts(@files[@file_of(importer)].path)
  if level > 0 {
    return if level > here.size { none } else { @module_named(here[..here.size - level] + path) }
  }

  // Python's search path isn't known, so take the nearest module that's named so from some folder
  // which isn't itself a package.
  matches = (try @modules.get(try path.last())).filter(module => {
    whole = @module_path(module)
    whole.last_items(path.size) == path and @module_named(whole[..whole.size - path.size]) is none
  })

  if matches.max_by(module => common_length(here, @module_path(module))) is some(nearest) {
    return nearest
  }

  // If the working folder is a package, no file's path has that package's name in it.
  if path.size > 1 and @module_named([]) is not none { @module_named(path[1..]) } else { none }
}

fn Project.module_named(self, path: [Text]) -> ScopeId? {
  (try @modules.get(path.last() else "")).first_where(module => @module_path(module) == path)
}

fn Project.module_path(self, module: ScopeId) -> List<Text> {
  var parts = path_parts(@files[@file_of(module)].path)
  if parts.last() == "__init__" { _ = parts.pop() }
  parts
}

fn path_parts(path: Str) -> List<Text> {
  path.trim_suffix(".py")
    .split('/')
    .filter(part => part != "" and part != ".")
    .map(part => copy part)
}

fn common_length(a: [Text], b: [Text]) -> Int {
  var length = 0
  while length < a.size and length < b.size and a[length] == b[length] { length += 1 }
  length
}
