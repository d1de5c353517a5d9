// Whether what picks a lock also picks a piece of data.
part of picks

// For stock[order.sku], the owner is stock, order.sku picks it too, and order is behind those.
data Pickers { owners: Set<ObjectId>, direct: Set<ObjectId>, behind: Set<ObjectId> }

// `known` has the ties of the cells that came before.
fn Picker.tie_up(
  edit self,
  run: RunId,
  edit cell: Cell,
  picks: Set<Options>,
  edit known: Map<Cell, List<(PickId, Tie)>>,
) {
  if not known.has(cell) {
    pickers = @pickers_of(run, cell.container else cell.holder, cell.key)
    var ties = List<(PickId, Tie)>()
    for id in 0..picks.size {
      options = picks.key_at(id)
      if options.objects.all(object => @follows(run, object, options.is_keeper, pickers)) {
        ties.push((id, @tie_of(run, options, cell, pickers)))
      }
    }

    known[cell] = ties
  }

  cell.ties = known[cell]
}

fn Picker.pickers_of(self, run: RunId, owner: ObjectId?, key: ObjectId?) -> Pickers {
  objects = @runs[run].objects
  start = [owner, key].filter_map(id => id)
  owners = reached([owner].filter_map(id => id), id => match objects.origin(id) {
    :attribute(outer, _) | :item(outer, _) => [outer]
    :either(a, b) => [a, b]
    else => [objects.kept_at(id)].filter_map(place => place)
  })

  // Two attributes of one order are different things, so a key's owner doesn't pick directly.
  direct = reached(start, id => {
    if objects.origin(id) is :attribute(_, _) | :item(_, _) and not owners.has(id) {
      []
    } else {
      objects.inputs(id)
    }
  })

  Pickers { owners, direct, behind: objects.behind(start) }
}

// Whether some of what the object is worked out from picks the data, and the rest doesn't vary.
fn Picker.follows(edit self, run: RunId, object: ObjectId, is_keeper: Bool, data: Pickers) -> Bool {
  runs = @runs
  objects = runs[run].objects
  var seen = Set.of([(object, false)]), done = 0, is_tied = false
  while done < seen.size {
    (id, is_looked_into) = seen.key_at(done)
    done += 1

    // The lock of self, or of an object that nothing picks, goes only with that object's own data.
    origin = objects.origin(id)
    is_steady = @identity(run, id) is not :varying
    is_picker = if is_keeper and (is_steady or @class_of_self(run, origin) is not none) {
      data.owners.has(id)
    } else if is_looked_into {
      data.direct.has(id)
    } else {
      data.behind.has(id)
    }

    if is_picker {
      is_tied = true
      continue
    }

    inputs = match origin {
      :made(_, _) if not objects.is_private(id) => [objects.kept_at(id)].filter_map(place => place)
      :item(_, none) => []
      else => origin.inputs()
    }

    if inputs.is_empty() and not is_steady { return false }
    for at, input in inputs {
      seen.add((input, is_looked_into or (at == 0 and origin is :attribute(_, _) | :item(_, _))))
    }
  }

  is_tied
}

// parcel.id and parcel.zone both go with parcel.courier, but not with each other.
fn Picker.tie_of(self, run: RunId, options: Options, cell: Cell, data: Pickers) -> Tie {
  [pick] = options.objects else return :same_thing
  if data.behind.has(pick) { return :same_thing }

  objects = @runs[run].objects
  (owner, name) = match objects.origin(pick) {
    :attribute(owner, name) => (owner, name)
    :item(owner, some(key)) if objects.origin(key) is :literal(text) => (owner, text)
    else => return :same_thing
  }

  if options.is_keeper or owner == cell.holder { :through(name) } else { :same_thing }
}
