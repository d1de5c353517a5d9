// Whether what picks a lock also picks a piece of data.
part of picks

// For stock[order.sku], the owner is stock, order.sku picks it too, and order is behind those.
data Pickers {
  owner: ObjectId?,
  owners: Set<ObjectId>,
  direct: Set<ObjectId>,
  behind: Set<ObjectId>,
}

// `known` has the ties of the cells that came before.
fn Picker.tie_up(
  edit self,
  run: RunId,
  edit cell: Cell,
  picks: Set<Options>,
  edit known: Map<Cell, List<(PickId, Tie)>>,
) {
  if not known.has(cell) {
    pickers = @pickers_of(run, cell.container else cell.holder, cell.key)
    var ties = List<(PickId, Tie)>()
    for id in 0..picks.size {
      options = picks.key_at(id)
      found = options.objects.filter_map(object => @tie(run, object, options.is_keeper, pickers))
      if found.size == options.objects.size { ties.push((id, found[0])) }
    }

    known[cell] = ties
  }

  cell.ties = known[cell]
}

fn Picker.pickers_of(self, run: RunId, owner: ObjectId?, key: ObjectId?) -> Pickers {
  objects = @runs[run].objects
  start = [owner, key].filter_map(id => id)
  owners = reachable([owner].filter_map(id => id), id => match objects.origin(id) {
    :attribute(_, _) if @is_common(run, id) => []
    :attribute(outer, _) | :item(outer, _) => [outer]
    :either(a, b) => [a, b]
    else => [objects.kept_at(id)].filter_map(place => place)
  })

  // Two attributes of one order are different things, so a key's owner doesn't pick directly.
  direct = reachable(start, id => {
    if objects.origin(id) is :attribute(_, _) | :item(_, _) and not owners.has(id) {
      []
    } else {
      objects.inputs(id)
    }
  })

  behind = reachable(start, id => if @is_common(run, id) { [] } else { objects.inputs(id) })
  Pickers { owner, owners, direct: direct.intersection(behind), behind }
}

// What several objects have in common is none's own, and isn't picked by any of them.
fn Picker.is_common(self, run: RunId, id: ObjectId) -> Bool {
  :attribute(owner, name) = @runs[run].objects.origin(id) else return false
  class = @class_of(run, owner) else return false
  @survey.common.has((class, name)) or @supply(run, owner, name) is some((_, :from_class))
}

// There's a tie if some of what the object is worked out from picks the data, and the rest is
// steady.
fn Picker.tie(edit self, run: RunId, object: ObjectId, is_keeper: Bool, data: Pickers) -> Tie? {
  runs = @runs
  objects = runs[run].objects

  // This isn't `reachable`, since it stops at the first object that settles the answer.
  var seen = Set.of([(object, false)]), done = 0, is_tied = false, labels = List<Identity>()
  while done < seen.size {
    (id, is_looked_into) = seen.key_at(done)
    done += 1

    // The lock of self, or of an object that nothing picks, goes only with that object's own data.
    origin = objects.origin(id)
    identity = @identity(run, id)
    is_steady = identity is not :varying
    is_picker = if is_keeper and (is_steady or @class_of_self(run, origin) is not none) {
      data.owners.has(id)
    } else if is_looked_into {
      data.direct.has(id)
    } else {
      data.behind.has(id)
    }

    if is_picker {
      is_tied = true
      continue
    }

    if @tie_by_starts(run, origin, is_keeper, data) is some(handed) {
      if id == object { return handed }
      is_tied = true
      continue
    }

    inputs = match origin {
      :made(_, _) if not objects.is_private(id) => [objects.kept_at(id)].filter_map(place => place)
      :item(_, none) => []
      else => origin.inputs()
    }

    if inputs.is_empty() and not is_steady { return none }

    is_label = not is_keeper and not is_looked_into and identity is :shown(_)
    if is_label and origin is not :worked_out(_, _) | :definition(_) | :external(_) {
      labels.push(identity)
    }

    // What one defaultdict makes for the data isn't what anything else does.
    if is_keeper
        and origin is :item(container, _)
        and @maker_of_items(run, container) is some(maker) {
      labels.push(:shown([maker]))
    }

    for input in inputs {
      seen.add((input, is_looked_into or origin is :attribute(_, _) | :item(_, _)))
    }
  }

  if is_tied {
    Tie { attribute: @attribute_of(run, object, is_keeper, data), labels }
  } else {
    none
  }
}

// parcel.id and parcel.zone both go with parcel.courier, but not with each other.
fn Picker.attribute_of(self, run: RunId, pick: ObjectId, is_keeper: Bool, data: Pickers) -> Text? {
  if data.behind.has(pick) { return none }

  objects = @runs[run].objects
  (owner, name) = match objects.origin(pick) {
    :attribute(owner, name) => (owner, name)
    :item(owner, some(key)) if objects.origin(key) is :literal(text) => (owner, text)
    else => return none
  }

  if is_keeper or owner == data.owner { name } else { none }
}

// Two things that a task is handed: one that picks a lock, and one that picks some data.
data Pairing { run: RunId, lock: Origin, is_keeper: Bool, data: Origin, owns_data: Bool }

// Two parameters go together if they do at every start, as in work(parcel.id, parcel).
fn Picker.tie_by_starts(
  edit self,
  run: RunId,
  lock: Origin,
  is_keeper: Bool,
  data: Pickers,
) -> Tie? {
  runs = @runs
  if runs[run].is_entry or lock is not :parameter(_) | :variable(_, _) { return none }

  for id in data.behind {
    origin = runs[run].objects.origin(id)
    if origin == lock or origin is not :parameter(_) | :variable(_, _) { continue }

    pairing = Pairing {
      run,
      lock: copy lock,
      is_keeper,
      data: origin,
      owns_data: data.owners.has(id),
    }

    if not @handed_ties.has(pairing) {
      @handed_ties[pairing] = none  // This is the answer for a task that starts itself.
      ties = runs[run].starts.map(((parent, handover)) => @tie_at_start(pairing, parent, handover))
      if ties.all(tie => tie == ties[0]) { @handed_ties[pairing] = ties[0] }
    }

    if @handed_ties[pairing] is some(tie) { return tie }
  }

  none
}

fn Picker.tie_at_start(edit self, pairing: Pairing, parent: RunId, handover: Handover) -> Tie? {
  (lock, data) = (try given(handover, pairing.lock), try given(handover, pairing.data))
  if pairing.owns_data and @is_only_companion(parent, lock, data) { return Tie {} }

  pickers = if pairing.owns_data {
    @pickers_of(parent, data, none)
  } else {
    @pickers_of(parent, none, data)
  }

  @tie(parent, lock, pairing.is_keeper, pickers)
}

// Whether the task makes `data`, and hands it out with `keeper` and with no other of that class.
// Then each run's data has one lock, as where a test makes a depot and a parcel.
fn Picker.is_only_companion(self, run: RunId, keeper: ObjectId, data: ObjectId) -> Bool {
  objects = @runs[run].objects
  class = @class_of(run, keeper) else return false
  if objects.origin(data) is not :made(_, _) or not objects.is_single(keeper) { return false }

  @runs[run].handovers.all(handover => {
    ids = handover.map(each => each.1)
    not ids.has(data) or ids.all(id => id == keeper or not @is_related(@class_of(run, id), class))
  })
}

fn Picker.is_related(self, class: ScopeId?, other: ScopeId) -> Bool {
  class is some(known) and @kinds.lineage(known).any(each => @kinds.lineage(other).has(each))
}
