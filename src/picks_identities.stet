// Which object each of a task's objects is, if the code shows that.
part of picks

fn root(take text: Text, bond: Bond) -> List<Link> { [Link { text, bond }] }

fn Picker.identity(edit self, run: RunId, id: ObjectId) -> Identity {
  if @identities.get((run, id)) is some(known) { return known }

  @identities[(run, id)] = :varying  // This is the answer for what's worked out from itself.
  identity = @work_out(run, id)
  @identities[(run, id)] = identity
  identity
}

fn Picker.work_out(edit self, run: RunId, id: ObjectId) -> Identity {
  runs = @runs
  objects = runs[run].objects
  origin = objects.origin(id)
  match origin {
    :unknown | :item(_, none) => :varying
    :literal(text) | :decoration(text) => :shown(root(text, :part))
    :scope(scope) | :definition(scope) => :shown(root("scope {scope}", :alias))
    :external(path) => {
      // Of what's imported, only classes and constants are sure to stay the same.
      name = root(path.join("."), :part)
      if path.any(word => word.get(0) is some('A'..='Z')) { :shown(name) } else { :presumed(name) }
    }
    :variable(owner, name) if @kinds.names_cached_function(owner, name) =>
      :shown(root("{owner} {name}", :made(owner)))
    :variable(owner, _) if @project.scope(owner).kind is :module => @of_variable(origin)
    :variable(_, _) | :parameter(_) => @handed_over(run, origin)
    :attribute(owner, name) => @of_attribute(run, owner, name)
    :item(container, some(key)) => {
      text = @name_of(run, "[]", [key]) else return :varying
      @identity(run, container)
        .then(Link { text, bond: @maker_of_items(run, container)?.bond else :part })
    }
    :worked_out(operator, inputs) => {
      if @name_of(run, operator, inputs) is some(text) { return :shown(root(text, :part)) }
      @of_result(run, operator, inputs)
    }
    :returned(name, inputs) => @of_result(run, name, inputs)
    :made(maker, _) => @of_made(run, id, maker)
    :either(a, b) => any_of([@identity(run, a), @identity(run, b)])
  }
}

fn Picker.of_attribute(edit self, run: RunId, owner: ObjectId, name: Str) -> Identity {
  if @in_common(run, owner, name) is some(identity) { return identity }

  bond: Bond = match @supply(run, owner, name) {
    some((class, :own)) => :made(class)
    some((_, :borrowed)) => :alias
    else => :part
  }

  @identity(run, owner).then(Link { text: ".{name}", bond })
}

// Names the container if it's a defaultdict, which makes an object for each key. Another may hold
// any.
fn Picker.maker_of_items(self, run: RunId, container: ObjectId) -> Link? {
  (owner, name) = match @runs[run].objects.origin(container) {
    :variable(scope, name) => (scope, name)
    :attribute(outer, name) if @supply(run, outer, name) is some((class, _)) => (class, name)
    else => return none
  }

  if @kinds.makes_its_items(owner, name) { Link { text: name, bond: :made(owner) } } else { none }
}

fn Picker.class_of(self, run: RunId, id: ObjectId) -> ScopeId? { @kind_of(run, id).class(@project) }

// The walk doesn't know the class of what a factory made for a global.
fn Picker.kind_of(self, run: RunId, id: ObjectId) -> Kind {
  objects = @runs[run].objects
  if objects.get(id).kind is not :unknown { return objects.get(id).kind }
  if objects.origin(objects.path(id)[0]) is not :scope(_) { return :unknown }
  if objects.origin(id) is :attribute(owner, name) {
    return @kinds.of_attribute(@class_of(run, owner), name)
  }

  var variable = copy objects.origin(id), seen = Set<Origin>()
  while seen.add(variable) and @assigned.get(variable) is some([(assigner, only)]) {
    theirs = @runs[assigner].objects
    if theirs.get(only.value).kind is not :unknown { return theirs.get(only.value).kind }
    variable = theirs.origin(only.value)
  }

  :unknown
}

fn Picker.supply(self, run: RunId, owner: ObjectId, name: Str) -> (ScopeId, Supply)? {
  @kinds.supply(try @class_of(run, owner), name)
}

// The attribute's value, if all the objects of the class have the same one.
fn Picker.in_common(self, run: RunId, owner: ObjectId, name: Str) -> Identity? {
  class = try @class_of(run, owner)
  (setter, supply) = @kinds.supply(class, name) else (class, Supply.declared)
  common = root("{setter}.{name}", :alias)
  if supply is :from_class or name == "__class__" { return :shown(common) }
  if @survey.common.has((class, name)) and not @survey.varied.has((class, name)) {
    :presumed(common)
  } else {
    none
  }
}

// A name for what's worked out in this way from objects that the code shows.
fn Picker.name_of(edit self, run: RunId, way: Str, inputs: [ObjectId]) -> Text? {
  identities = inputs.map(input => @identity(run, input))
  if not identities.all(identity => identity is :shown(_)) { return none }
  next = @names.size
  "{way} {@names.get_or_insert((way, identities), next)}"
}

fn Picker.of_result(edit self, run: RunId, way: Str, inputs: [ObjectId]) -> Identity {
  if inputs.any(input => @identity(run, input) is :varying) { return :varying }
  :presumed(root(way, :alias))
}

fn Picker.of_made(edit self, run: RunId, id: ObjectId, maker: ScopeId) -> Identity {
  runs = @runs
  objects = runs[run].objects
  if objects.is_repeated(id) { return :varying }

  // Other tasks know it by where it's kept, unless other objects are kept there too.
  place = objects.kept_at(id)
  if place is some(at) and @assigned.get(objects.origin(at)) is some([_]) {
    return @of_variable(objects.origin(at))
  }

  if runs[run].is_once { return :shown(root("object {run} {id}", :made(maker))) }
  if place is some(at) { @identity(run, at) } else { :varying }
}

fn Picker.of_variable(edit self, variable: Origin) -> Identity {
  :variable(owner, name) = variable else panic("only variables are assigned")
  runs = @runs
  text = "{owner} {name}"
  is_global = @project.scope(owner).kind is :module
  assignments = copy @assigned.get(variable) else List()
  if assignments.any(((run, each)) => each.is_in_loop and runs[run].function == owner) {
    return :varying
  }

  if not assignments.is_empty()
      and assignments.all(((run, each)) => runs[run].objects.is_kept_in(each.value, variable)) {
    return :shown(root(text, :made(owner)))
  }

  // A global holds one object at a time, whatever picked that.
  values = assignments.map(((run, each)) => @identity(run, each.value))
  if not is_global and values.has(:varying) { return :varying }
  [(run, only)] = assignments else return :presumed(root(text, :alias))

  objects = runs[run].objects
  origin = objects.origin(only.value)
  if values[0] is not :varying and origin is not :returned(_, _) { return values[0] }
  if not runs[run].is_once { return :presumed(root(text, :alias)) }

  // A getter may give each file the same object.
  is_getter = origin is :returned(_, [_]) and not objects.is_repeated(only.value)
  :shown(root(text, if is_getter { :alias } else { :part }))
}

// What a task that runs once comes by once is one object, even if the code doesn't show which.
fn Picker.settled(edit self, run: RunId, id: ObjectId) -> Identity {
  identity = @identity(run, id)
  if identity is :varying { @of_only_run(run, id) } else { identity }
}

fn Picker.of_only_run(edit self, run: RunId, id: ObjectId) -> Identity {
  runs = @runs
  objects = runs[run].objects
  is_one = runs[run].is_once
    and objects.is_single(id)
    and objects.behind([id]).all(
      each => objects.origin(each) is not :variable(_, _) or @identity(run, each) is not :varying
    )
  if is_one { :shown(root("object {run} {id}", :part)) } else { :varying }
}

// A parameter, or a variable of an enclosing function, is whatever each start of the task gave it.
fn Picker.handed_over(edit self, run: RunId, origin: Origin) -> Identity {
  runs = @runs
  var options = List<Identity>()
  _ = reachable([(run, copy origin)], ((receiver, wanted)) => {
    var passed_on = List<(RunId, Origin)>()  // the starters that were themselves given it
    if runs[receiver].is_entry { options.push(@from_outside(receiver, wanted)) }
    for (parent, handover) in runs[receiver].starts {
      id = given(handover, wanted) else {
        options.push(@from_outside(receiver, wanted))
        continue
      }

      source = runs[parent].objects.origin(id)
      if source is :parameter(_) and not runs[parent].is_once {
        passed_on.push((parent, source))
      } else if source is :returned(_, _) {
        options.push(@of_only_run(parent, id))
      } else {
        options.push(@settled(parent, id))
      }
    }

    passed_on
  })

  identity = any_of(options)
  if identity is not :varying { return identity }

  // Where the starts don't show which object self is, it goes by how many are made.
  steady = options.filter(option => option is not :varying)
  if steady.any(option => option.is_apart_from(steady[0])) { return :varying }
  @as_self(run, origin) else :varying
}

fn Picker.from_outside(edit self, run: RunId, origin: Origin) -> Identity {
  if @as_self(run, origin) is some(identity) { return identity }
  if origin is :variable(owner, name)
      and not @project.scope(owner).parameters.any(each => each.name == name) {
    return @of_variable(origin)
  }

  :varying
}

// The class that this is the self of.
fn Picker.class_of_self(self, run: RunId, origin: Origin) -> ScopeId? {
  (function, name) = match origin {
    :parameter(name) => (@runs[run].function, name)
    :variable(owner, name) => (owner, name)
    else => return none
  }

  if @kinds.receiver(function) == name { @kinds.class_of(function) } else { none }
}

fn Picker.as_self(self, run: RunId, origin: Origin) -> Identity? {
  class = try @class_of_self(run, origin)
  is_class = origin is :parameter(_) and @kinds.has_decorator(@runs[run].function, "classmethod")
  if @survey.several.has(class) and not is_class { return :varying }
  :presumed(root("self {class}", :alias))
}
