// Carries another walk's objects into this one, by coming to each in the same way again.
//
// A decorator's trial and a namesake's digest differ only in the objects that this task has no way
// of its own to:
// - A trial's objects are locks and what picks them. Nothing says who else has an unknown one, so
//   it's shared. It keeps its kind and its home, by which a lock is recognized and matched.
// - A digest's objects are what a method checks. One that the method made or found for itself is
//   private, so that nothing about it counts. A digest keeps no homes, since its reads have theirs.
part of walk

// `inputs` are this walk's objects for those of the origin. Returns none if the answer depends on
// which sort of walk the object is from.
fn Walker.counterpart(edit self, origin: Origin, inputs: [ObjectId]) -> ObjectId? {
  match origin {
    :literal(text) => @trace.objects.constant(text)
    :scope(_) => @trace.objects.made(copy origin, :shared)
    :definition(scope) => @reach_meaning(:definition(scope), "").object
    :external(path) => @reach_meaning(:external(path), "").object
    :variable(owner, name) => @reach_meaning(:variable(owner, name), "").object
    :attribute(_, name) => @attribute_of(inputs[0], name)
    :item(_, _) => @item_of(inputs[0], inputs.get(1))
    :either(_, _) => @trace.objects.either(inputs[0], inputs[1])
    :worked_out(operator, _) => @trace.objects.made(:worked_out(operator, inputs), :private)
    :parameter(_) | :made(_, _) | :returned(_, _) | :decoration(_) | :unknown => none
  }
}

// Returns this task's object for one of a trial's. `ours` has those that are done.
fn Walker.from_trial(
  edit self,
  wrapper: Wrapper,
  id: ObjectId,
  edit ours: Map<ObjectId, ObjectId>,
) -> ObjectId {
  if ours.get(id) is some(known) { return known }
  if wrapper.parameter_for(id) is some(name) and @local(@scope(), name) is some(value) {
    return @trace.object(value)
  }

  theirs = wrapper.objects.get(id)
  object = Object { kind: theirs.kind, home: theirs.home.map(home => Cell { field: home.field }) }
  origin = wrapper.objects.origin(id)
  inputs = origin.inputs().map(input => @from_trial(wrapper, input, edit ours))
  found = @counterpart(origin, inputs) else match origin {
    // What the decorator made is there for every call. What its wrapper makes is new in each,
    // unless it's kept somewhere.
    :made(_, _) if wrapper.lasting.get(id) is some(name) =>
      @trace.objects.made(:decoration(name), :shared, object)
    :made(_, _)
      if wrapper.objects.kept_at(id) is some(place)
        and not wrapper.objects.behind([place]).has(id) => @from_trial(wrapper, place, edit ours)
    :made(maker, _) => @trace.objects.fresh(:private, object, :made(maker, inputs))
    :returned(name, _) => @trace.objects.made(:returned(name, inputs), :shared, object)
    else => @trace.objects.fresh(:shared, object)
  }

  ours[id] = found
  found
}

// Returns this task's object for one of a digest's.
fn Walker.from_digest(edit self, id: ObjectId, edit ours: Translation) -> ObjectId {
  if ours.done.get(id) is some(known) { return known }

  origin = copy ours.digest.objects.origin(id)
  inputs = origin.inputs().map(input => @from_digest(input, edit ours))
  found = @counterpart(origin, inputs) else match origin {
    :parameter(name) if ours.passed.first_where(each => each.0 == name) is some((_, value)) =>
      @trace.object(value)
    :returned(name, _) => @trace.objects.made(:returned(name, inputs), :shared)
    else => @trace.objects.fresh(:private)
  }

  ours.done[id] = found
  found
}
