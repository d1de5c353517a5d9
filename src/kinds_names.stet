// Second names: an attribute that's only ever assigned one global is that global.
part of kinds

// Whose attribute is assigned.
type Assignee =
  | of_class(ScopeId)
  | below(ScopeId)  // any subclass's
  | some_object     // one whose class isn't known
  | any_object

type Assigned = global(Meaning) | other

fn Kinds.find_second_names(edit self) {
  for id in 0..@project.scope_count() {
    for binding in @project.scope(id).bindings {
      value = @value_of(id, binding) else continue
      for assignee in @assignees(id, binding) {
        @assigned.get_or_insert((assignee, binding.name), Set()).add(value)
      }
    }
  }

  for (assignee, name), _ in @assigned {
    if assignee is :of_class(class)
        and @global_behind(class, name) is some(global)
        and @of_meaning(global) is :holding(_) | :foreign {
      @globals_named.get_or_insert(name, Set()).add(global)
    }
  }
}

fn Kinds.assignees(self, id: ScopeId, binding: Binding) -> List<Assignee> {
  owner: Kind = match binding.of {
    none => :defined(id)
    some("") => :unknown
    some(variable) => @of_meaning(@project.lookup(id, variable))
  }

  match owner {
    :instance(class) | :defined(class) if @project.scope(class).kind is :class_body => [
      Assignee.of_class(class),
      :any_object,
    ] + @lineage(class)[1..].map(base => Assignee.below(base))
    :unknown => [:some_object, :any_object]
    else => []
  }
}

fn Kinds.value_of(self, id: ScopeId, binding: Binding) -> Assigned? {
  match binding.to {
    :assigned(value) => if @global_in(id, value) is some(global) { :global(global) } else { :other }
    :unknown => :other
    :annotated(_) if @takes_its_fields(id) => :other
    :annotated(_) | :definition(_) | :imported(_) => none
  }
}

// Whether this may be a class whose constructor is made from its annotations, as a dataclass's is.
fn Kinds.takes_its_fields(self, id: ScopeId) -> Bool {
  @project.scope(id).kind is :class_body
    and (not @project.scope(id).decorators.is_empty() or @has_unread_base(id))
    and @project.definitions(id, "__init__").is_empty()
}

fn Kinds.global_in(self, id: ScopeId, expr: ExprId) -> Meaning? {
  meaning = match @project.source_of(id).exprs[expr].form {
    :variable(name) => @project.lookup(id, name)
    :attribute(owner, name) => match @of_expr(id, owner) {
      :defined(module) if @project.scope(module).kind is :module => @project.member(module, name)
      :external([module]) => @project.dotted(id, [module, name])
      else => return none
    }
    else => return none
  }

  match meaning {
    :variable(owner, _) if @project.scope(owner).kind is :module => meaning
    :external([_, _, ..]) => meaning
    else => none
  }
}

// What the attribute is assigned, if that's always the same. With no class, it's any object's.
fn Kinds.only_assigned(self, class: ScopeId?, name: Str) -> Assigned? {
  assignees: List<Assignee> = if class is some(known) {
    @kin(known).map(each => Assignee.of_class(each)) + [Assignee.below(known), :some_object]
  } else {
    [:any_object]
  }

  var only: Assigned? = none
  for assignee in assignees {
    for value in @assigned.get((assignee, name)) else continue {
      if only is some(before) and before != value { return none }
      only = value
    }
  }

  only
}

pub fn Kinds.global_behind(self, class: ScopeId?, name: Str) -> Meaning? {
  if @only_assigned(class, name) is some(:global(meaning)) { meaning } else { none }
}

// The containers that the attribute may be, if its object's class isn't known.
pub fn Kinds.possible_globals(self, name: Str) -> List<Meaning> {
  @globals_named.get(name)?.keys() else []
}
