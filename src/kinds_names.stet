// Second names: an attribute that's only ever assigned None or one global is that global, and a
// Condition stands for the lock that it's given.
part of kinds

// Whose attribute is assigned.
type Assignee =
  | of_class(ScopeId)
  | below(ScopeId)  // any subclass's
  | some_object     // one whose class isn't known
  | any_object
  | variable(ScopeId)

type Assigned = global(Meaning) | condition(Route) | nothing(Unset) | other

// When an attribute may be None.
pub type Unset =
  | at_first  // only as its class or its constructor leaves it
  | at_any_time

// The way to a condition's lock: by these attributes, from a variable or else from the condition's
// own object.
pub data Route { start: Meaning?, names: List<Text> = [] }

fn Kinds.find_second_names(edit self) {
  for id in 0..@project.scope_count() {
    for binding in @project.scope(id).bindings {
      for value in @values_of(id, binding) {
        for assignee in @assignees(id, binding) {
          @assigned.get_or_insert((assignee, binding.name), Set()).add(value)
        }
      }
    }
  }

  for (assignee, name), _ in @assigned {
    if assignee is :of_class(class)
        and @global_behind(class, name) is some(global)
        and @of_meaning(global) is :holding(_) | :foreign {
      @globals_named.get_or_insert(name, Set()).add(global)
    }
  }
}

fn Kinds.assignees(self, id: ScopeId, binding: Binding) -> List<Assignee> {
  owner: Kind = match binding.of {
    none if @project.scope(id).kind is :class_body => :defined(id)
    none => {
      :variable(scope, name) = @project.lookup(id, binding.name) else return []
      is_shared = @project.scope(scope).kind is :module or @project.is_captured(scope, name)
      return if is_shared { [:variable(scope)] } else { [] }
    }
    some("") => :unknown
    some(variable) => @of_meaning(@project.lookup(id, variable))
  }

  if owner is :unknown { return [:some_object, :any_object] }
  class = owner.class(@project) else return []
  [Assignee.of_class(class), :any_object] + @lineage(class)[1..].map(base => Assignee.below(base))
}

fn Kinds.values_of(self, id: ScopeId, binding: Binding) -> List<Assigned> {
  match binding.to {
    :assigned(value) => match @project.source_of(id).exprs[value].form {
      :choice(_, a, b) => [@value_of(id, binding, a), @value_of(id, binding, b)]
      else => [@value_of(id, binding, value)]
    }
    :unknown => [:other]
    :annotated(_) if @takes_its_fields(id) => [:other]
    :annotated(_) | :definition(_) | :imported(_) => []
  }
}

fn Kinds.value_of(self, id: ScopeId, binding: Binding, value: ExprId) -> Assigned {
  if @global_in(id, value) is some(global) { return :global(global) }
  if @lock_given(id, binding, value) is some(route) { return :condition(route) }
  if @project.source_of(id).exprs[value].form != :constant("None") { return :other }

  is_first = binding.of is none
    or (@project.scope(id).name is "__init__" | "__post_init__" and binding.of == @receiver(id))
  :nothing(if is_first { :at_first } else { :at_any_time })
}

// Whether this may be a class whose constructor is made from its annotations, as a dataclass's is.
fn Kinds.takes_its_fields(self, id: ScopeId) -> Bool {
  @project.scope(id).kind is :class_body
    and (not @project.scope(id).decorators.is_empty() or @has_unread_base(id))
    and @project.definitions(id, "__init__").is_empty()
}

fn Kinds.global_in(self, id: ScopeId, expr: ExprId) -> Meaning? {
  meaning = match @project.source_of(id).exprs[expr].form {
    :variable(name) => @project.lookup(id, name)
    :attribute(owner, name) => match @of_expr(id, owner) {
      :defined(module) if @project.scope(module).kind is :module => @project.member(module, name)
      :external([module]) => @project.dotted(id, [module, name])
      else => return none
    }
    :call(callee, []) => {
      :defined(function) = @of_expr(id, callee) else return none
      if not @is_cached_function(function) or not @project.scope(function).parameters.is_empty() {
        return none
      }

      @cache_of(function)
    }
    else => return none
  }

  match meaning {
    :variable(owner, _) if @project.scope(owner).kind is :module => meaning
    :external([_, _, ..]) => meaning
    else => none
  }
}

// The lock in `Condition(lock)`, if that's what `value` is.
fn Kinds.lock_given(self, id: ScopeId, binding: Binding, value: ExprId) -> Route? {
  :call(callee, [first, ..]) = @project.source_of(id).exprs[value].form else return none
  if not is_given_a_lock(@of_expr(id, callee), first) { return none }
  @route_to(id, binding.of, first.value)
}

pub fn is_given_a_lock(callee: Kind, first: Argument) -> Bool {
  callee is :external([.., "Condition"]) and first.label is none | some("lock")
}

// `owner` is the variable whose object keeps the condition.
fn Kinds.route_to(self, id: ScopeId, owner: Text?, lock: ExprId) -> Route? {
  if @global_in(id, lock) is some(global) { return Route { start: global } }
  match @project.source_of(id).exprs[lock].form {
    :attribute(outer, name) => {
      route = try @route_to(id, owner, outer)
      Route { ..route, names: route.names + [name] }
    }
    :variable(name) if name == owner => Route { start: none }
    :variable(name) if @project.scope(id).kind is :class_body => Route {
      start: none,
      names: [name],
    }
    :variable(name) => {
      meaning = @project.lookup(id, name)
      if owner is none or meaning != :variable(id, name) { return Route { start: meaning } }
      if @attribute_for(id, owner, name) is some(kept) {
        return Route { start: none, names: [kept] }
      }

      // A local's lock is the object's own, though no attribute has it.
      is_passed = @project.scope(id).parameters.any(each => each.name == name)
      if is_passed {
        Route { start: meaning }
      } else {
        Route { start: none, names: ["{name} in {id}"] }
      }
    }
    else => none
  }
}

// The attribute of `owner` that the function gives the same value as this local variable.
fn Kinds.attribute_for(self, id: ScopeId, owner: Text?, variable: Str) -> Text? {
  (bindings, exprs) = (@project.scope(id).bindings, @project.source_of(id).exprs)
  for each in bindings {
    :assigned(value) = each.to else continue
    is_same = exprs[value].form == :variable(variable)
      or bindings.has(Binding { of: none, name: variable, to: each.to })
    if each.of == owner and is_same { return each.name }
  }

  none
}

// What they're assigned, if that's always the same.
fn Kinds.only_assigned(self, assignees: [Assignee], name: Str) -> Assigned? {
  var only: Assigned? = none
  for assignee in assignees {
    for value in @assigned.get((assignee, name)) else continue {
      if value is :nothing(_) { continue }
      if only is some(before) and before != value { return none }
      only = value
    }
  }

  only
}

// Those whose assignments may be of an attribute of this class. With no class, that's any object.
fn Kinds.sharers(self, class: ScopeId?) -> List<Assignee> {
  known = class else return [:any_object]
  @kin(known).map(each => Assignee.of_class(each)) + [Assignee.below(known), :some_object]
}

pub fn Kinds.global_behind(self, class: ScopeId?, name: Str) -> Meaning? {
  :global(meaning) = try @only_assigned(@sharers(class), name) else return none
  meaning
}

// What a cached function keeps, if the variable is never assigned anything else.
pub fn Kinds.cache_behind(self, owner: ScopeId, name: Str) -> Meaning? {
  values = try @assigned.get((:variable(owner), name))
  :global(meaning) = values.key_at(0) else return none
  is_cache = meaning is :variable(module, function) and @names_cached_function(module, function)
  if is_cache and values.size == 1 and meaning != :variable(owner, name) { meaning } else { none }
}

// Returns none if the attribute is never assigned None.
pub fn Kinds.when_unset(self, class: ScopeId?, name: Str) -> Unset? {
  sharers = @sharers(class)
  Unset.all.last_where(
    when => sharers.any(each => @assigned.get((each, name))?.has(:nothing(when)) else false)
  )
}

pub fn Kinds.lock_of_attribute(self, class: ScopeId?, name: Str) -> Route? {
  :condition(route) = try @only_assigned(@sharers(class), name) else return none
  route
}

pub fn Kinds.lock_of_variable(self, owner: ScopeId, name: Str) -> Route? {
  :condition(route) = try @only_assigned([:variable(owner)], name) else return none
  route
}

// The containers that the attribute may be, if its object's class isn't known.
pub fn Kinds.possible_globals(self, name: Str) -> List<Meaning> {
  @globals_named.get(name)?.keys() else []
}
