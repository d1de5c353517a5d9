// Variables, attributes and items: finding what they refer to, reading them and writing them.
part of walk

// A chain such as self.parcel.courier that has been followed, and is yet to be read or written.
data Reach {
  object: ObjectId,
  text: Text,
  known: Size,
  cells: List<Cell> = [],       // the shared fields along it
  parents: List<ValueId> = [],  // the value that it starts from
  keys: List<ValueId> = [],
  answers: List<ValueId> = [],  // what the properties that it may go through have read
  variable: Variable? = none,   // the local variable that it starts from
  // the object whose attribute it's in, if that's a global's second name
  through: ObjectId? = none,
  alias: Alias? = none,
}

// A second name that may be None, which a chain has gone through.
data Alias { path: List<ObjectId>, cell: Cell, global: ObjectId, can_be_cleared: Bool }

fn Walker.reach(edit self, id: ExprId) -> Reach {
  match @expr(id).form {
    :variable(name) => @reach_variable(name)
    :attribute(owner, name) => {
      base = @reach(owner)
      if @accessor(base.object, name, "property") is some(getter) {
        passed = @pass(getter, @load(base, id), [], [])
        value = @through_cache(getter, passed, [], @follow(id, getter, passed))
        return @reach_value(value, @spell(id))
      }

      for method in @methods(base.object, name) { @hand_on(method) }
      object = base.object
      answers = base.answers + @finish_namesakes(@access_namesakes(id, object, name, none))
      Reach { ..@see_through(object, name, @reach_attribute(base, name), id), answers }
    }
    :item(container, key) => @get_item(id, container, key)
    else => @reach_value(@evaluate(id), @spell(id))
  }
}

// An attribute that's a second name for a global leads to that global. Its items keep both names,
// since other tasks may know them by either. A lock is left as it is, and is held under both.
fn Walker.see_through(
  edit self,
  owner: ObjectId,
  name: Str,
  take attribute: Reach,
  at: ExprId,
) -> Reach {
  if @trace.objects.is_lock(attribute.object) { return attribute }

  global = @global_behind(owner, name) else {
    if @kind(owner) is :unknown {
      for meaning in @kinds.possible_globals(name) {
        @trace.objects.add_name(attribute.object, @reach_meaning(meaning, "").object)
      }
    }

    return attribute
  }

  if @trace.objects.is_lock(global) {
    @trace.objects.take_for_lock(attribute.object)
    return attribute
  }

  @trace.objects.add_name(global, attribute.object)
  reach = Reach { object: global, text: attribute.text, known: 1, through: owner }
  unset = @kinds.when_unset(@class_of(owner), name)
  if unset is none or attribute.cells.is_empty() {
    return Reach { ..reach, parents: [@load(attribute, at)] }
  }

  // Other tasks can set or clear this one. The chain's own read takes over its cells, so that it's
  // all one fact, as it is for any other attribute.
  named = @load(Reach { ..attribute, through: owner }, at)
  @trace.clear_cells(named)
  alias = Alias {
    path: @trace.objects.path(attribute.object),
    cell: attribute.cells[attribute.cells.size - 1],
    global,
    can_be_cleared: unset == :at_any_time,
  }

  Reach { ..reach, cells: attribute.cells, parents: [named], alias }
}

fn Walker.global_behind(edit self, owner: ObjectId, name: Str) -> ObjectId? {
  class = @class_of(owner)
  if class is none and @kind(owner) is not :unknown { return none }
  @reach_meaning(try @kinds.global_behind(class, name), "").object
}

// Enough of an expression for a reader to recognize it.
fn Walker.spell(self, id: ExprId) -> Text {
  match @expr(id).form {
    :variable(text) | :constant(text) => text
    :attribute(owner, name) => "{@spell(owner)}.{name}"
    :call(callee, _) => "{@spell(callee)}(…)"
    else => "…"
  }
}

fn Walker.reach_value(self, value: ValueId, take text: Text) -> Reach {
  object = @trace.object(value)
  Reach { object, text, known: @trace.objects.path(object).size, parents: [value] }
}

fn Walker.reach_variable(edit self, name: Str) -> Reach {
  if @local(@scope(), name) is some(value) {
    variable = @variable(@scope(), name)
    return Reach { ..@reach_value(value, name), variable }
  }

  meaning = @project.lookup(@scope(), name)
  if meaning is :variable(owner, _) and @project.is_local(owner, name) {
    if @local(owner, name) is some(value) { return @reach_value(value, name) }
    if @closure(owner, name) is some(value) { return @reach_value(value, name) }

    // A decorator's line is tried without the code that comes before it.
    is_skipped = @job is :decorator(_) and @stack.size == 1
    if owner == @scope() and not is_skipped { return @reach_value(@found([]), name) }
  }

  @reach_meaning(meaning, name)
}

fn Walker.local(self, scope: ScopeId, name: Str) -> ValueId? {
  @trace.flow.variables.get(try @variables.get((scope, name)))
}

fn Walker.closure(self, scope: ScopeId, name: Str) -> ValueId? {
  (try @job.trial()).closures.get(try @variables.get((scope, name)))
}

fn Walker.reach_meaning(edit self, meaning: Meaning, take text: Text) -> Reach {
  kind = @kinds.of_meaning(meaning)
  match meaning {
    :variable(owner, name) => {
      // A variable that tasks share is like an attribute of its scope. Each run of a function has
      // its own.
      is_own = @stack.has(owner) and @project.scope(owner).kind is not :module
      holder = @trace.objects.made(:scope(owner), if is_own { :published } else { :shared })
      cell = Cell {
        field: Field { owner: :scope(owner), name },
        holder,
        is_own: @trace.objects.is_own(holder),
      }

      is_parameter = @project.scope(owner).parameters.any(each => each.name == name)
      home = if is_parameter { Cell { field: Field { owner: :caller, name } } } else { cell }
      object = if @kinds.cache_behind(owner, name) is some(cache) {
        @reach_meaning(cache, "").object
      } else {
        @trace.objects.inside(holder, :variable(owner, name), Object { kind, home })
      }

      Reach { object, text, known: 1, cells: [cell] }
    }
    :definition(id) => {
      Reach {
        object: @trace.objects.made(:definition(id), :shared, Object { kind }),
        text,
        known: 1,
      }
    }
    :external(path) => {
      // What's imported from a file that wasn't read may be shared data.
      home = if path is [_, .., name] {
        Cell { field: Field { owner: :caller, name } }
      } else {
        none
      }

      object = @trace.objects.made(:external(path), :shared, Object { kind, home })
      Reach { object, text, known: 1 }
    }
  }
}

fn Walker.reach_attribute(edit self, take base: Reach, name: Str) -> Reach {
  text = "{base.text}.{name}"
  match @kind(base.object) {
    :defined(id) if @project.scope(id).kind is :module =>
      return @reach_meaning(@project.member(id, name), text)
    :external(path) => {
      meaning = @project.dotted(@scope(), path + [name])
      if meaning is not :external(_) or path.size == 1 { return @reach_meaning(meaning, text) }
    }
    :instance(class) if name == "__class__" and base.cells.is_empty() =>
      return @reach_meaning(:definition(class), text)
    else => {}
  }

  if @trace.objects.lent(base.object, name) is some(object) {
    return Reach { object, text, known: @trace.objects.path(object).size, parents: base.parents }
  }

  class = @class_of(base.object)
  if class is some(id) and @trace.objects.is_own(base.object) and @is_kept_by_class(id, name) {
    return @reach_attribute(@reach_meaning(:definition(id), base.text), name)
  }

  owner = @owner_of_fields(base.object)
  cell = Cell {
    field: Field { owner, name },
    holder: base.object,
    is_own: @trace.objects.is_own(base.object),
  }

  var home = copy cell
  if class is some(id) and @kinds.parameter_behind(id, name) is some(parameter) {
    home.field = Field { owner: :caller, name: parameter }
  }

  if not @trace.objects.is_private(base.object) { base.cells.push(cell) }
  found = Object { kind: @kinds.of_attribute(class, name), home }
  object = @trace.objects.attribute(base.object, name, found)

  // Its owner was taken for another class, while an override was followed.
  if @trace.objects.get(object).home?.field.owner is some(:instance(before))
      and owner is :instance(now)
      and before != now {
    @trace.objects.get(object) = found
  }

  Reach { ..base, object, text, through: none }
}

fn Walker.owner_of_fields(self, object: ObjectId) -> Owner {
  if @class_of(object) is some(class) { :instance(@kinds.kin(class)) } else { :some_object }
}

// Finds an attribute without reading it.
fn Walker.attribute_of(edit self, owner: ObjectId, name: Str) -> ObjectId {
  @reach_attribute(Reach { object: owner, text: "", known: 1 }, name).object
}

// Even a new object shares the containers that its class keeps. But a base class that wasn't read,
// such as pydantic's, may copy an annotated default for each object.
fn Walker.is_kept_by_class(self, class: ScopeId, name: Str) -> Bool {
  @kinds.supply(class, name) is some((_, :from_class))
    and @kinds.of_attribute(class, name) is :holding(_) | :instance(_)
    and not (@kinds.has_unread_base(class) and @kinds.declared_attributes(class).has(name))
}

fn Walker.class_of(self, object: ObjectId) -> ScopeId? { @kind(object).class(@project) }

fn Walker.load(edit self, take reach: Reach, at: ExprId, is_probe: Bool = false) -> ValueId {
  if reach.cells.is_empty() {
    return @trace.value(reach.object, reach.parents + reach.keys + reach.answers)
  }

  place = @trace.objects.place(reach.object, reach.text)
  var fact = Read {
    place,
    cells: reach.cells,
    known: reach.known,
    is_probe,
    through: reach.through,
  }

  if reach.alias is some(alias) {
    fact.alias = alias.path
    fact.may_find_none = reach.object == alias.global

    // To look inside it, it must have been set already, and setting it again changes nothing.
    if not fact.may_find_none and not alias.can_be_cleared {
      fact.cells.retain(cell => cell != alias.cell)
    }
  }

  read = @add(:read(fact), at)

  // A parcel's courier is a fact of its own, wherever the parcel was found. But the fields of
  // something that was worked out, such as a quote, are as old as what it was worked out from.
  start = @trace.objects.path(reach.object)[reach.known - 1]
  is_new_fact = @trace.objects.get(start).home is not none and start != reach.object
  @trace.value(
    reach.object,
    if is_new_fact { reach.answers } else { reach.parents + reach.answers },
    read,
  )
}

fn Walker.store(edit self, target: ExprId, value: ValueId) {
  match @expr(target).form {
    :variable(name) => @store_variable(target, name, value)
    :attribute(owner, name) => {
      base = @reach(owner)
      if @accessor(base.object, name, "setter") is some(setter) {
        _ = @follow(
          target,
          setter,
          @pass(setter, @load(base, target), [Argument { label: none, value: target }], [value]),
        )
        return
      }

      is_private = @trace.objects.is_private(base.object)
      @trace.objects.lend(base.object, name, @trace.object(value))
      if @trace.objects.origin(base.object) is :made(_, _) {
        @seen.settings.push(Setting { owner: base.object, name, value: @trace.object(value) })
      }

      is_shared = not is_private and not @is_being_made(base.object)
      setters = @access_namesakes(target, base.object, name, value)
      checks = setters.glances.filter(glance => glance.event is not :write(_))
      _ = @finish_namesakes(NamesakeUse { ..setters, glances: checks })
      reach = @reach_attribute(base, name)
      @write(reach, reach.cells.last_items(if is_shared { 1 } else { 0 }), target, [value])
      _ = @replay(setters.glances.filter(glance => glance.event is :write(_)))
    }
    :sequence(parts) => for at, part in parts {
      // In the pairs from items() and enumerate(), it's the last that's the container's item.
      element = @trace.objects.get(@trace.object(value)).element
      is_item = at == parts.size - 1
      whole = if @trace.objects.origin(@trace.object(value)) is :unknown { none } else { element }
      @store(
        part,
        if is_item and element is some(item) {
          @trace.value(item, [value])
        } else {
          @found([value], :attribute(whole else @trace.object(value), "{at}"))
        },
      )
    }
    :item(container, key) => @set_item(target, container, key, value)
    else => {}
  }
}

fn Walker.store_variable(edit self, target: ExprId, name: Str, value: ValueId) {
  scope = @scope()
  meaning = @project.lookup(scope, name)
  if @local(scope, name) is none
      and (meaning != :variable(scope, name) or not @project.is_local(scope, name)) {
    reach = @reach_meaning(meaning, name)
    @trace.objects.lend(@trace.objects.path(reach.object)[0], name, @trace.object(value))
    return @write(reach, reach.cells.last_items(1), target, [value])
  }

  // Other tasks know a new object by the variable that it's first kept in.
  object = @trace.object(value)
  is_new = @trace.objects.is_private(object)
  edit named = @trace.objects.get(object)
  if is_new and named.home is none and named.literal is none {
    named.home = Cell { field: Field { owner: :scope(scope), name } }
  }

  @declare_kind(name, value)
  @note_flag(name, value)
  @bind(name, value)
  if @project.is_captured(scope, name) {
    reach = @reach_meaning(meaning, name)
    @write(reach, reach.cells.last_items(1), target, [value])
  }
}

// Puts `values` in the place that was reached, which other tasks know as `cells` if it's shared.
fn Walker.write(edit self, reach: Reach, cells: [Cell], at: ExprId, values: [ValueId]) {
  shared = cells.last() else return @absorb(reach, values)
  for value in values { @trace.objects.publish(@trace.object(value)) }

  if shared.container != reach.object and values.last() is some(value) {
    @note_kept(reach.object, @trace.object(value))
  }

  place = @trace.objects.place(reach.object, reach.text)
  inputs = reach.parents + reach.keys + values
  for cell in reverse cells {
    @add(:write(Write { place, cell, locks: @trace.flow.locks }), at, inputs)
  }
}

// Where an object is kept shows which tasks get the same one. Every function is walked on its own,
// so a walk leaves out the assignments of those that it calls.
fn Walker.note_kept(edit self, place: ObjectId, value: ObjectId) {
  @trace.objects.keep(value, place)
  if @stack.size == 1
      and @trace.objects.origin(place) is :variable(_, _)
      and @trace.objects.origin(value) != :literal("None") {
    @seen.assignments.push(Assignment {
      variable: @trace.objects.origin(place),
      value,
      is_in_loop: @loops.open > 0,
    })
  }
}

// A private object that's given a value is from then on worked out from it.
fn Walker.absorb(edit self, reach: Reach, values: [ValueId]) {
  variable = reach.variable else return
  before = @trace.flow.variables.get(variable) else return
  after = @trace.value(@trace.object(before), [before] + reach.keys + values)
  @trace.flow.variables[variable] = after
}

// An object that nothing was known about takes the kind of the variable that it's put in.
fn Walker.declare_kind(edit self, name: Str, value: ValueId) {
  declared = @kinds.of_variable(@scope(), name)
  edit object = @trace.objects.get(@trace.object(value))
  if object.kind is :unknown and object.literal is none { object.kind = declared }
}

// Whether this is the self of the constructor that's running.
fn Walker.is_being_made(self, object: ObjectId) -> Bool {
  name = @constructed() else return false
  @local(@scope(), name) is some(this) and @trace.object(this) == object
}

// The name of the running function's self, if it's a constructor.
fn Walker.constructed(self) -> Text? {
  if @project.scope(@scope()).name is "__init__" | "__post_init__" {
    @kinds.receiver(@scope())
  } else {
    none
  }
}
