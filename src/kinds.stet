// What sort of object a variable or an attribute holds, as far as annotations and constructors
// show.
part kinds_names

import graph { reachable }
import ./objects { is_lock_key }
import ./project { Meaning, Project, ScopeId }
import ./syntax { Argument, Binding, KeyedValue, ExprId, Statement }

pub type Kind =
  | unknown
  | instance(ScopeId)
  | lock(Latch)
  | exit_stack
  | foreign           // an object of a class that wasn't read, and isn't a lock
  | holding(Kind)     // a container
  | defined(ScopeId)  // a module, a class or a function itself
  | external(List<Text>)

pub type Latch =
  | plain
  | awaited          // taken only when its acquire() is awaited
  | reentrant        // lets in every task of its thread
  | custom(ScopeId)  // of a class that was read

pub fn Kind.element(self) -> Kind {
  if self is :holding(inner) { inner } else { :unknown }
}

// The class that this is an object of, or that it is.
pub fn Kind.class(self, project: Project) -> ScopeId? {
  match self {
    :instance(class) => class
    :defined(id) if project.scope(id).kind is :class_body => id
    else => none
  }
}

table detail(kind: Kind) -> Int {
  :unknown           => 0
  :foreign           => 1
  :holding(:unknown) => 2
  :lock(:reentrant)  => 4
  else               => 3
}

pub fn clearest(kinds: [Kind]) -> Kind { kinds.max_by(kind => detail(kind)) else :unknown }

// Where an attribute gets its value. If it's set in several ways, the last of these counts.
pub type Supply =
  | declared    // only annotated, as a dataclass's parameter is
  | from_class  // one value for all the class's objects
  | own         // made for each object
  | passed      // from a parameter
  | borrowed    // from a global or another attribute

pub type Kinds {
  project: read Project,
  held: Map<(ScopeId, Text), Kind> = Map(),  // by variables, and by the attributes of classes
  lineages: Map<ScopeId, List<ScopeId>> = Map(),
  mixins: Map<ScopeId, Set<ScopeId>> = Map(),  // the classes that some subclass has beside each
  held_below: Map<(ScopeId, Text), Set<Kind>> = Map(),  // by the attributes of subclasses
  held_anywhere: Map<Text, Kind> = Map(),
  held_by_key: Map<Text, Set<Kind>> = Map(),  // in any container, if the key has lock in it
  cached: Map<ScopeId, Kind> = Map(),  // the cached functions, with what they return
  factories: Set<(ScopeId, Text)> = Set(),  // the variables and attributes that hold a defaultdict
  passed_in: Map<(ScopeId, Text), Text> = Map(),
  supplies: Map<(ScopeId, Text), Supply> = Map(),
  latches: Map<Text, Set<Latch>> = Map(),  // by the names of the attributes that hold them
  definers: Map<Text, List<ScopeId>> = Map(),  // by the names of their methods
  overriders: Map<(ScopeId, Text), List<ScopeId>> = Map(),  // the subclasses that define a method
  assigned: Map<(Assignee, Text), Set<Assigned>> = Map(),
  globals_named: Map<Text, Set<Meaning>> = Map(),  // the containers that some class's attribute is
}

pub fn Kinds.new(project: Project) -> Kinds {
  var kinds = Kinds { project }
  for id in 0..project.scope_count() {
    if project.scope(id).kind is :class_body { kinds.add_class(id) }
    if project.parent(id) is some(parent)
        and project.scope(id).kind is not :class_body
        and not project.scope(id).is_generator
        and project.scope(id).decorators.any(each => kinds.is_caching_decorator(parent, each)) {
      kinds.cached[id] = :unknown
    }

    if kinds.receiver(id) is some(name) and kinds.class_of(id) is some(class) {
      is_on_class = kinds.has_decorator(id, "classmethod")
      kinds.held[(id, name)] = if is_on_class { :defined(class) } else { :instance(class) }
    }
  }

  kinds.find_mixins()

  // The second round sees what the first learned from later lines and files.
  for _ in 0..2 {
    for id in 0..project.scope_count() {
      for binding in project.scope(id).bindings { kinds.learn(id, binding) }
      if kinds.is_cached_function(id) { kinds.learn_cache(id) }
    }
  }

  for id in 0..project.scope_count() {
    for keyed in project.scope(id).keyed_values { kinds.learn_key(id, keyed) }
  }

  kinds.find_second_names()
  kinds
}

fn Kinds.add_class(edit self, class: ScopeId) {
  lineage = reachable([class], child => @parents_of(child)).into_list()
  @lineages[class] = lineage
  for binding in @project.scope(class).bindings {
    if binding.to is :definition(_) {
      @definers.get_or_insert(binding.name, []).push_unique(class)
      for base in lineage[1..] {
        @overriders.get_or_insert((base, binding.name), []).push_unique(class)
      }
    }
  }
}

fn Kinds.parents_of(self, class: ScopeId) -> List<ScopeId> {
  @project.scope(class).bases.filter_map(base => match @of_annotation(class, base) {
    :instance(parent) | :lock(:custom(parent)) => parent
    else => none
  })
}

fn Kinds.find_mixins(edit self) {
  for class, lineage in @lineages {
    if @project.scope(class).bases.size < 2 { continue }
    for base in lineage {
      beside =
        lineage.filter(other => not @lineages[other].has(base) and not @lineages[base].has(other))
      @mixins.get_or_insert(base, Set()).extend(beside)
    }
  }
}

fn Kinds.learn(edit self, id: ScopeId, binding: Binding) {
  owner = @owner_of(id, binding) else return
  kind = match binding.to {
    :annotated(annotation) => @of_annotation(id, annotation)
    :assigned(value) => @of_expr(id, value)
    :definition(_) | :imported(_) | :unknown => return
  }

  edit held = @held.get_or_insert((owner, binding.name), :unknown)
  if detail(kind) > detail(held) { held = kind }
  if binding.to is :assigned(value)
      and @project.source_of(id).exprs[value].form is :call(callee, _)
      and @of_expr(id, callee) is :external([.., "defaultdict"]) {
    @factories.add((owner, binding.name))
  }

  if @project.scope(owner).kind is not :class_body { return }

  if kind is :lock(latch) { @latches.get_or_insert(binding.name, Set()).add(latch) }
  if kind is not :unknown {
    edit anywhere = @held_anywhere.get_or_insert(binding.name, kind)
    if anywhere != kind { anywhere = :unknown }
    for base in @lineages[owner][1..] {
      @held_below.get_or_insert((base, binding.name), Set()).add(kind)
    }
  }

  var supply = if binding.to is :assigned(value) { @supply_of(id, value) } else { Supply.declared }

  // Other values in a class's body are defaults, or describe columns.
  is_constant = binding.name == binding.name.upper_ascii()
  if supply is :from_class and kind is :unknown | :foreign | :external(_) and not is_constant {
    supply = :declared
  }

  edit known = @supplies.get_or_insert((owner, binding.name), supply)
  if Int(supply) > Int(known) { known = supply }

  if binding.to is :assigned(value)
      and @project.source_of(id).exprs[value].form is :variable(name)
      and @project.scope(id).parameters.any(parameter => parameter.name == name) {
    @passed_in[(owner, binding.name)] = name
  }
}

fn Kinds.learn_cache(edit self, function: ScopeId) {
  scope = @project.scope(function)
  kind = clearest(scope.results.map(result => @of_expr(function, result)))
  @cached[function] = kind
  if scope.parameters.is_empty() and @project.parent(function) is some(parent) {
    @held[(parent, scope.name)] = kind
  }
}

fn Kinds.learn_key(edit self, id: ScopeId, keyed: KeyedValue) {
  if not is_lock_key(keyed.key) { return }
  kind = @of_expr(id, keyed.value)
  @held_by_key.get_or_insert(keyed.key, Set())
    .add(if kind is :external(_) { :unknown } else { kind })
}

fn Kinds.supply_of(self, id: ScopeId, value: ExprId) -> Supply {
  form = @project.source_of(id).exprs[value].form
  if form == :constant("None") { return :declared }
  if @project.scope(id).kind is :class_body or @has_decorator(id, "classmethod") {
    has_factory = form is :call(_, arguments)
      and arguments.any(each => each.label is some("default_factory" | "factory"))
    return if has_factory { :own } else { :from_class }
  }

  options = match form {
    :variable(name) => {
      if @project.scope(id).parameters.any(each => each.name == name) { return :passed }
      return if @project.lookup(id, name) == :variable(id, name) { :own } else { :borrowed }
    }
    :attribute(_, _) => return :borrowed
    :either(options) => options
    :choice(_, a, b) => [a, b]
    else => return :own
  }

  options.map(option => @supply_of(id, option)).max_by(supply => Int(supply)) else :own
}

fn Kinds.owner_of(self, id: ScopeId, binding: Binding) -> ScopeId? {
  if binding.of is not none {
    return if binding.of == @receiver(id) { @class_of(id) } else { none }
  }

  if @project.lookup(id, binding.name) is :variable(owner, _) { owner } else { none }
}

pub fn Kinds.class_of(self, function: ScopeId) -> ScopeId? {
  parent = try @project.parent(function)
  if @project.scope(parent).kind is :class_body { parent } else { none }
}

// The name of a method's self or cls.
pub fn Kinds.receiver(self, function: ScopeId) -> Text? {
  if @class_of(function) is none or @has_decorator(function, "staticmethod") { return none }
  (try @project.scope(function).parameters.first()).name
}

pub fn Kinds.has_decorator(self, function: ScopeId, name: Str) -> Bool {
  exprs = @project.source_of(function).exprs
  @project.scope(function).decorators.any(id => {
    named = if exprs[id].form is :call(callee, _) { callee } else { id }
    exprs[named].form is :variable(last) | :attribute(_, last) and last == name
  })
}

// Whether it's under @cache or @lru_cache, and keeps any results.
pub fn Kinds.is_cached_function(self, function: ScopeId) -> Bool { @cached.has(function) }

fn Kinds.is_caching_decorator(self, id: ScopeId, decorator: ExprId) -> Bool {
  exprs = @project.source_of(id).exprs
  match exprs[decorator].form {
    :call(callee, arguments) => @is_caching_decorator(id, callee)
      and not (arguments is [size, ..] and exprs[size.value].form == :constant("0"))
    :variable("cache" | "lru_cache") | :attribute(_, "cache" | "lru_cache") => true
    else => @of_expr(id, decorator) is :external(["functools", "cache" | "lru_cache"])
  }
}

// The variable that stands for what a cached function keeps.
pub fn Kinds.cache_of(self, function: ScopeId) -> Meaning {
  :variable(
    @project.parent(function) else panic("a function is in a scope"),
    @project.scope(function).name,
  )
}

// Whether the variable is a cached function's name, and so stands for what that function keeps.
pub fn Kinds.names_cached_function(self, owner: ScopeId, name: Str) -> Bool {
  @project.definitions(owner, name).any(each => @is_cached_function(each))
}

// The class, and then its ancestors.
pub fn Kinds.lineage(self, class: ScopeId) -> [ScopeId] { @lineages[class] }

fn Kinds.mixins_of(self, class: ScopeId) -> List<ScopeId> { @mixins.get(class)?.keys() else [] }

// The class, and then all the others that it shares fields with, apart from its subclasses.
pub fn Kinds.kin(self, class: ScopeId) -> List<ScopeId> { @lineages[class] + @mixins_of(class) }

pub fn Kinds.has_unread_base(self, class: ScopeId) -> Bool {
  lineage = @lineage(class)
  lineage.sum(each => @project.scope(each).bases.size) >= lineage.size
}

pub fn Kinds.of_variable(self, owner: ScopeId, name: Str) -> Kind {
  @held.get((owner, name)) else :unknown
}

pub fn Kinds.of_attribute(self, class: ScopeId?, name: Str) -> Kind {
  known = class else {
    latches = @latches.get(name) else return :unknown
    return :lock(if latches.all(latch => @is_awaited(:lock(latch))) { :awaited } else { :plain })
  }

  own = clearest(@lineage(known).map(each => @of_variable(each, name)))
  if own is not :unknown { return own }

  // A mixin may use a lock that another mixin makes, or the class that joins them.
  var others = Set.of(@mixins_of(known).map(each => @of_variable(each, name)))
  if @held_below.get((known, name)) is some(below) { others.add_all(below) }
  others.swap_remove(:unknown)
  if others.all(kind => kind is :lock(_) | :holding(:lock(_))) {
    clearest(others.keys())
  } else {
    :unknown
  }
}

// Whether it's a lock that's taken only when its acquire() is awaited.
pub fn Kinds.is_awaited(self, kind: Kind) -> Bool {
  :lock(:custom(class)) = kind else return kind is :lock(:awaited)
  @methods_of(class, "acquire").any(each => @project.scope(each).kind is :coroutine)
}

// What the attributes of this name hold, if that's the same in every class that shows it.
pub fn Kinds.of_any_attribute(self, name: Str) -> Kind { @held_anywhere.get(name) else :unknown }

// What the code puts under a lock's key. If that's ever something else, it's no lock for certain.
pub fn Kinds.of_key(self, key: Str) -> Kind? {
  kinds = try @held_by_key.get(key)
  if kinds.has(:foreign) { :foreign } else { clearest(kinds.keys()) }
}

// Whether some class has such a lock in an attribute of this name.
pub fn Kinds.has_latch(self, name: Str, latch: Latch) -> Bool {
  @latches.get(name) is some(latches) and latches.has(latch)
}

pub fn Kinds.makes_its_items(self, owner: ScopeId, name: Str) -> Bool {
  @factories.has((owner, name))
}

// The parameter that an attribute was set from, which other objects may have been given too.
pub fn Kinds.parameter_behind(self, class: ScopeId, name: Str) -> Text? {
  @kin(class).filter_map(each => @passed_in.get((each, name))).first()
}

// With the first class that sets the attribute, or else the first that declares it.
pub fn Kinds.supply(self, class: ScopeId, name: Str) -> (ScopeId, Supply)? {
  found = @kin(class).filter_map(each => @supplies.get((each, name)).map(supply => (each, supply)))
  found.first_where(((_, supply)) => supply is not :declared) else found.first()
}

// The attributes that a dataclass's constructor takes, in order.
pub fn Kinds.declared_attributes(self, class: ScopeId) -> List<Text> {
  bindings = @lineage(class).reversed().flat_map(each => copy @project.scope(each).bindings)
  Set.of(bindings.filter_map(each => if each.to is :annotated(_) { copy each.name } else { none }))
    .into_list()
}

// The definitions of a method in the first class that has any. A property may have several.
pub fn Kinds.methods(self, lineage: [ScopeId], name: Str) -> List<ScopeId> {
  class =
    lineage.first_where(each => not @project.definitions(each, name).is_empty()) else return []
  @project.definitions(class, name)
}

// Those of an object of the class. One that it lacks may be in a mixin, if just one has it.
pub fn Kinds.methods_of(self, class: ScopeId, name: Str) -> List<ScopeId> {
  own = @methods(@lineage(class), name)
  if not own.is_empty() { return own }

  mixins = @mixins_of(class).filter(each => not @project.definitions(each, name).is_empty())
  if mixins.size == 1 { @methods(mixins, name) } else { [] }
}

// The subclasses that define the method for themselves, each with its definition.
pub fn Kinds.overrides(self, class: ScopeId, name: Str) -> List<(ScopeId, ScopeId)> {
  classes = @overriders.get((class, name)) else return []
  classes.filter_map(each => (each, try @project.definitions(each, name).last()))
}

pub fn Kinds.is_overridden(self, function: ScopeId) -> Bool {
  @class_of(function) is some(class)
    and not @overrides(class, @project.scope(function).name).is_empty()
}

// Whether its body only stands in for code that's elsewhere, as `raise NotImplementedError` does.
pub fn Kinds.is_abstract(self, function: ScopeId) -> Bool {
  scope = @project.scope(function)
  body = @project.source_of(function).blocks[scope.body]
  if body.is_empty() { return @has_decorator(function, "abstractmethod") }

  if body is [only] and @raises(function, only) and scope.kind is :coroutine { return true }

  // It may word or log a message first.
  if not scope.mentions.has("NotImplementedError") and not @is_overridden(function) { return false }
  for statement in body {
    if @raises(function, statement) { return true }
    if statement is not :assign(_, _) | :evaluate(_) { return false }
  }

  false
}

fn Kinds.raises(self, id: ScopeId, statement: Statement) -> Bool {
  :evaluate(expr) | :returns(expr) = statement else return statement is :raises(_)
  exprs = @project.source_of(id).exprs
  call = if exprs[expr].form is :awaited(inner) { inner } else { expr }
  exprs[call].form is :call(callee, _) and @ends_path(id, callee)
}

// Whether this is one of the few unread functions that are known never to return.
pub fn Kinds.ends_path(self, id: ScopeId, callee: ExprId) -> Bool {
  form = @project.source_of(id).exprs[callee].form
  if form is :variable("abort") and not @project.is_defined(@project.lookup(id, "abort")) {
    return true
  }

  form is :variable(_) | :attribute(_, "abort" | "exit")
    and @of_expr(id, callee) is :external(["flask" | "quart", "abort"] | ["sys", "exit"])
}

pub fn Kinds.classes_with(self, method: Str) -> [ScopeId] {
  if @definers.get(method) is some(classes) { classes } else { [] }
}

pub fn Kinds.of_meaning(self, meaning: Meaning) -> Kind {
  match meaning {
    :variable(owner, name) => @of_variable(owner, name)
    :definition(id) => :defined(id)
    :external(path) => :external(path)
  }
}

pub fn Kinds.of_expr(self, id: ScopeId, expr: ExprId) -> Kind {
  match @project.source_of(id).exprs[expr].form {
    :variable(name) => @of_meaning(@project.lookup(id, name))
    :attribute(owner, name) => match @of_expr(id, owner) {
      :instance(class) => @of_attribute(class, name)
      :defined(module) if @project.scope(module).kind is :module =>
        @of_meaning(@project.member(module, name))
      :external(path) => @of_meaning(@project.dotted(id, path + [name]))
      else => :unknown
    }
    :item(container, _) => @of_expr(id, container).element()
    :call(callee, arguments) => match @of_expr(id, callee) {
      :defined(function) if @is_cached_function(function) => @cached[function]
      called => @made_by(id, called, arguments)
    }
    :either(options) => clearest(options.map(option => @of_expr(id, option)))
    :choice(_, a, b) => clearest([@of_expr(id, a), @of_expr(id, b)])
    :collection(items) | :comprehension(_, items) =>
      :holding(items.last().map(item => @of_expr(id, item)) else :unknown)
    else => :unknown
  }
}

// What a call of `callee` returns, if that's a constructor.
pub fn Kinds.made_by(self, id: ScopeId, callee: Kind, arguments: [Argument]) -> Kind {
  if callee is :defined(class) and @project.scope(class).kind is :class_body {
    return if @project.scope(class).name.ends_with("Lock") {
      :lock(:custom(class))
    } else {
      :instance(class)
    }
  }

  :external(path) = callee else return :unknown
  name = path.last() else return :unknown
  is_for_threads = path is ["RLock"] | ["threading" | "_thread" | "multiprocessing", _, ..]
  lock: Kind =
    :lock(if path.any(word => word is "asyncio" | "trio" | "anyio") { :awaited } else { :plain })
  match name {
    "RLock" if is_for_threads => :lock(:reentrant)

    // A thread's Condition makes an RLock, unless it's given a lock.
    "Condition" if is_for_threads => {
      is_reentrant = arguments.all(each => @of_expr(id, each.value) is :lock(:reentrant))
      :lock(if is_reentrant { :reentrant } else { :plain })
    }
    "Condition" => lock
    "Semaphore" | "BoundedSemaphore" => {
      admits_one =
        arguments.all(each => @project.source_of(id).exprs[each.value].form == :constant("1"))
      if admits_one { lock } else { :foreign }
    }
    "defaultdict" => :holding(
      arguments.first().map(each => @made_by(id, @of_expr(id, each.value), [])) else :unknown
    )
    "field" => {
      factory = arguments.first_where(each => each.label == "default_factory") else return :unknown
      @made_by(id, @of_expr(id, factory.value), [])
    }
    "dict" | "list" | "set" | "deque" => :holding(:unknown)
    "ExitStack" | "AsyncExitStack" => :exit_stack
    "Any" => :unknown
    _ if name.ends_with("Lock") => lock
    else => if name.get(0) is some('A'..='Z') { :foreign } else { :unknown }
  }
}

fn Kinds.of_annotation(self, id: ScopeId, annotation: ExprId) -> Kind {
  match @project.source_of(id).exprs[annotation].form {
    :operation(_, options) | :sequence(options) =>
      clearest(options.map(each => @of_annotation(id, each)))
    :item(generic, inside) => match @of_expr(id, generic) {
      :external([.., "Optional" | "Union" | "Annotated" | "Final" | "ClassVar"]) =>
        @of_annotation(id, inside)
      :external(_) => :holding(@of_annotation(id, inside))
      else => @of_annotation(id, generic)
    }
    else => match @of_expr(id, annotation) {
      // An annotation doesn't say how many tasks a semaphore admits.
      :external([.., "Semaphore" | "BoundedSemaphore"]) => :foreign

      // Nor does it say which lock a condition has.
      :external(["threading", "Condition"]) => :lock(:plain)
      named => @made_by(id, named, [])
    }
  }
}
