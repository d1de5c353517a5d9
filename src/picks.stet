// Works out what picks each lock that a task holds. That needs all the tasks, since one may be
// given its objects by those that start it.
part picks_identities
part picks_ties

import graph { reachable }
import ./identity { Bond, Identity, Link, any_of }
import ./kinds { Kind, Kinds, Supply }
import ./lock { Lock, Pick, PickId, Tie }
import ./objects { Objects, Origin, is_lock_key, sounds_like_lock }
import ./project { Project, ScopeId }
import ./survey { Survey }
import ./task { Cell, ObjectId, Step }
import ./walk { Assignment, Handover }

pub type RunId = Size

// A function that was walked, and how it comes to run.
pub data Run {
  function: ScopeId,
  objects: Objects,  // empty, unless some lock rests on them
  assignments: List<Assignment>,
  is_entry: Bool,  // whether it may be given anything
  is_once: Bool,
  starts: List<(RunId, Handover)>,  // each with the run that makes it
  handovers: List<Handover>,        // to the tasks that it starts
}

fn given(handover: Handover, origin: Origin) -> ObjectId? {
  handover.first_where(each => each.0 == origin)?.1
}

pub type Picker {
  project: read Project,
  kinds: read Kinds,
  survey: read Survey,
  runs: [Run],
  assigned: Map<Origin, List<(RunId, Assignment)>> = Map(),  // by the variables
  identities: Map<(RunId, ObjectId), Identity> = Map(),
  handed_ties: Map<Pairing, Tie?> = Map(),
  names: Map<(Text, List<Identity>), Size> = Map(),  // numbers for what's worked out from others
}

pub fn Picker.new(project: Project, kinds: Kinds, survey: Survey, runs: [Run]) -> Picker {
  var picker = Picker { project, kinds, survey, runs }
  for id, run in runs {
    for assignment in run.assignments {
      picker.assigned.get_or_insert(assignment.variable, []).push((id, assignment))
    }
  }

  picker
}

// The objects that one pick may be. There are several if branches lead to different locks.
data Options { objects: List<ObjectId>, is_keeper: Bool }

// Gives each lock in the steps its picks, and ties those to the data that they go with.
pub fn Picker.fill_in(edit self, run: RunId, edit steps: List<Step>) {
  var picks = Set<Options>()
  for edit step in steps {
    if edit step.event is :pause(held) { @describe(run, edit held, edit picks) }
    if edit step.event is :write(write) { @describe(run, edit write.locks, edit picks) }
  }

  if picks.is_empty() { return }

  var ties = Map<Cell, List<(PickId, Tie)>>()
  for edit step in steps {
    if edit step.event is :write(write) { @tie_up(run, edit write.cell, picks, edit ties) }
    if edit step.event is :read(read) {
      for edit cell in read.cells { @tie_up(run, edit cell, picks, edit ties) }
    }
  }
}

fn Picker.describe(edit self, run: RunId, edit locks: List<Lock>, edit picks: Set<Options>) {
  held = Set.of(locks.map(lock => lock.object))
  var all = held.map(object => @options_of(run, object))
  sort_out(@runs[run].objects, edit all)
  for edit lock in locks {
    for options in all[held.position(lock.object) else panic("it's held")] {
      pick = @pick(run, options, edit picks)
      if options.is_keeper { lock.keeper = pick } else { lock.keys.push(pick) }
    }
  }
}

// A lock's keeper, if it has one, and then its keys.
fn Picker.options_of(edit self, run: RunId, lock: ObjectId) -> List<Options> {
  var keepers = List<ObjectId>(), keys = List<List<ObjectId>>()
  for option in options_for(@runs[run].objects, lock) {
    (keeper, its_keys) = @parts_of(run, option)
    if keeper is some(id) { keepers.push_unique(id) }
    if keys.size < its_keys.size { keys.grow_to(its_keys.size, []) }
    for at, key in its_keys { keys[at].push_unique(key) }
  }

  (
    [Options { objects: keepers, is_keeper: true }]
      + keys.map(objects => Options { objects, is_keeper: false })
  ).filter(options => not options.objects.is_empty())
}

// Tasks avoid deadlock by sorting two accounts and locking each in turn. Whichever comes first,
// they hold the locks of both, so each of those locks is given one account.
fn sort_out(objects: Objects, edit locks: List<List<Options>>) {
  if locks.size < 2 { return }

  var places = Map<List<ObjectId>, List<(Size, Size)>>()
  for lock, its_options in locks {
    for at, options in its_options {
      places.get_or_insert(sorted_from(objects, options.objects), []).push((lock, at))
    }
  }

  for members, found in places {
    if members.size < 2 or found.size != members.size { continue }
    for turn, (lock, at) in found { locks[lock][at].objects = [members[turn]] }
  }
}

// The objects that these may be, or be the id of, once they've been put in order.
fn sorted_from(objects: Objects, picks: [ObjectId]) -> List<ObjectId> {
  // A pair that's a key picks one lock, and not one of two.
  if picks.any(pick => objects.origin(pick) is :worked_out("tuple", _)) { return [] }

  start = picks.map(pick => {
    if objects.origin(pick) is :attribute(owner, _) and not among(objects, owner).is_empty() {
      owner
    } else {
      pick
    }
  })

  reachable(start, id => among(objects, id))
    .keys()
    .filter(id => among(objects, id).is_empty())
    .sorted()
}

// What an object is chosen from or holds, if it's nothing but that.
fn among(objects: Objects, id: ObjectId) -> List<ObjectId> {
  match objects.origin(id) {
    :either(a, b) => [a, b]
    :worked_out("tuple" | "min" | "max", parts) => parts
    :made(_, items) if objects.get(id).kind is :unknown => items
    :item(whole, _) if objects.is_private(whole) => [whole]
    :attribute(whole, position) if position.to_int() is not none => [whole]
    else => []
  }
}

fn Picker.pick(edit self, run: RunId, options: Options, edit picks: Set<Options>) -> Pick {
  picks.add(options)
  id = picks.position(options) else panic("it was just added")
  Pick { id, identity: any_of(options.objects.map(object => @settled(run, object))) }
}

// The locks that an object may be. A new one goes by the place that it was put in.
fn options_for(objects: Objects, lock: ObjectId) -> List<ObjectId> {
  objects.options(lock).map(id => objects.kept_at(id) else id)
}

// A lock's keeper and its keys.
fn Picker.parts_of(edit self, run: RunId, lock: ObjectId) -> (ObjectId?, List<ObjectId>) {
  runs = @runs
  objects = runs[run].objects
  match objects.origin(lock) {
    :item(container, some(key)) if is_like_attribute(objects, container, key) => (container, [key])
    :item(container, key) => {
      (keeper, keys) = @parts_of(run, container)
      (keeper, keys + [key else lock])
    }
    :attribute(owner, name) if @in_common(run, owner, name) is not none => (lock, [])
    :attribute(owner, name) if @is_kept_by(run, owner, name) => (owner, [])
    :decoration(_) => (lock, [])
    :variable(_, _) => (objects.path(lock)[0], [])

    // After the first argument, those that stay the same are settings, such as a timeout.
    :returned(_, inputs) if inputs.size > 1 =>
      (inputs[0], [inputs[1]] + inputs[2..].filter(id => @identity(run, id) is :varying))
    :returned(_, inputs) => (inputs.first(), [])
    else => (none, [])
  }
}

// A courier keeps courier["lock"] as it does courier.lock. That's not so for a dict of locks.
fn is_like_attribute(objects: Objects, container: ObjectId, key: ObjectId) -> Bool {
  is_of_locks = objects.origin(container) is :parameter(name)
      | :attribute(_, name)
      | :variable(_, name)
    and sounds_like_lock(name)
  objects.origin(key) is :literal(text) and is_lock_key(text) and not is_of_locks
}

// Whether each object has its own lock in this attribute. One that an object was given is matched
// by its name, unless that object was itself picked.
fn Picker.is_kept_by(edit self, run: RunId, owner: ObjectId, name: Str) -> Bool {
  if @supply(run, owner, name) is none | some((_, :own)) { return true }

  // The task holds the global too, which is what other objects have in common with this one.
  if @kinds.global_behind(@class_of(run, owner), name) is not none { return true }

  // A gate stands for its lock, so two that were given different ones are told apart.
  if @class_of(run, owner) is some(class)
      and @survey.varied.has((class, name))
      and ["__aenter__", "__enter__"].any(
        method => not @kinds.methods_of(class, method).is_empty()
      ) {
    return true
  }

  @identity(run, owner) is :varying
    and @class_of_self(run, @runs[run].objects.origin(owner)) is none
}
