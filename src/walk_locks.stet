// Which objects are locks, and which of them the task holds.
part of walk

// What other tasks call this lock. One that they can't reach keeps nobody out.
fn Walker.shared_lock(self, id: ObjectId) -> Lock? {
  objects = @trace.objects
  if not objects.is_lock(id) or @kind(id) is :lock(:reentrant) { return none }

  // Whichever way the code went, it has to be that lock, or one that was made and kept in its
  // place.
  options = objects.options(id)
  if options.any(option => objects.is_private(option)) { return none }
  found = options.filter(option => objects.origin(option) is not :made(_, _))
  for option in found {
    if not (try objects.get(option).home).field.may_be((try objects.get(found[0]).home).field) {
      return none
    }
  }

  Lock { cell: try objects.get(id).home, object: id }
}

// One that was given to a constructor is also known by the attribute that keeps it. The name for a
// story comes first.
fn Walker.shared_locks(self, id: ObjectId) -> List<Lock> {
  lock = @shared_lock(id) else return []
  (owner, name) = @trace.objects.renamed(id) else return [lock]
  var kept = copy lock
  kept.cell.field = Field { ..lock.cell.field, owner: @owner_of_fields(owner), name }
  is_named = @kind(id) is :lock(_) or lock_name(lock.cell.field) is not none
  if is_named { [lock, kept] } else { [kept, lock] }
}

// An item whose key has lock in it is whatever the code puts under that key. It's known by that key
// alone, if its container has no name.
fn Walker.item_of(edit self, container: ObjectId, key: ObjectId?) -> ObjectId {
  item = @trace.objects.item(container, key)
  text = copy @trace.objects.get(key else return item).literal else return item
  if @trace.objects.is_private(container) or not is_lock_key(text) { return item }

  kind = @kinds.of_key(text)
  edit object = @trace.objects.get(item)
  if kind is some(known) { object.kind = known }
  if object.home is none {
    object.home = Cell { field: Field { owner: :caller, name: "", keys: [:literal(text)] } }
  }

  item
}

// A lock that each run makes and stores is that run's alone, unless it's made only when there's
// none. The steps from `first` on are those that stored `object`.
fn Walker.note_renewal(edit self, first: StepId, object: ObjectId) {
  if @trace.objects.origin(object) is not :made(_, _) { return }
  if @kind(object) is not :lock(_) | :holding(:lock(_))
      and [true, false].all(is_async => @gate_class(object, is_async) is none) {
    return
  }

  is_once = @job is not :decorator(_)
    and @loops.open == 0
    and (is_program(@project, @stack[0]) or @seen.main is not none)
  some(:write(write)) = @trace.steps[first..].last()?.event else return
  if is_once or write.cell.is_own or @trace.has_checked(write) { return }
  @trace.flow.renewed.extend([object, write.place.path[write.place.path.size - 1]])
}

// Holds it under each of its names, since other tasks may take it by any.
fn Walker.hold(edit self, id: ObjectId) {
  if not @trace.objects.is_lock(id) { return }

  locks = @names_of(id)
    .filter(name => not @trace.objects.path(name).any(each => @trace.flow.renewed.has(each)))
    .flat_map(name => @shared_locks(name))
  for at, lock in locks {
    @trace.flow.locks.push(Lock { ..lock, is_second_name: at > 0 })
  }
}

// What's taken without waiting is a thread's lock. On an object of unknown class, it may be an
// RLock.
fn Walker.take_lock(edit self, id: ObjectId, is_awaited: Bool) {
  may_be_reentrant = @trace.objects.origin(id) is :attribute(owner, name)
    and @class_of(owner) is none
    and @kinds.has_latch(name, :reentrant)
  if is_awaited or not may_be_reentrant { @hold(id) }
}

// An acquire() that was called earlier takes its lock once it's awaited.
fn Walker.finish_acquiring(edit self, result: ValueId) {
  // A coroutine may return one that's yet to be awaited.
  objects = @trace.objects
  if objects.origin(@trace.object(result)) is not :returned("await" | "gather", _) { return }

  awaited = reachable([@trace.object(result)], id => match objects.origin(id) {
    :returned(
      "await" | "gather" | "wait_for" | "shield" | "create_task" | "ensure_future",
      inputs,
    ) => inputs
    else => []
  })

  locks = awaited.filter_map(id => if objects.origin(id) is :returned("acquire", [lock]) {
    lock
  } else {
    none
  })

  for lock in locks {
    is_held = @trace.flow.locks.any(held => held.object == lock)
    if @kinds.is_awaited(@kind(lock)) and not is_held { @hold(lock) }
  }
}

fn Walker.release(edit self, lock: Lock) {
  at = @trace.flow.locks.find_last_where(held => held.object == lock.object)
    else @trace.flow.locks.find_last_where(held => held.cell.field == lock.cell.field)
    else return
  @trace.flow.locks.remove(at)
}

// A lock, and then the others that taking it takes.
fn Walker.names_of(edit self, lock: ObjectId) -> List<ObjectId> {
  var names: List<ObjectId> = [lock]
  while @lock_behind(names[names.size - 1]) is some(next)
      and names.size < lock_name_limit
      and not names.has(next) {
    @trace.objects.take_for_lock(next)
    names.push(next)
  }

  names
}

// Ends a chain that has no end, as `self.changed = Condition(self.parent.changed)` seems to have.
const lock_name_limit = 8

fn Walker.lock_behind(edit self, lock: ObjectId) -> ObjectId? {
  if @trace.objects.get(lock).inner_lock is some(inner) { return inner }
  match copy @trace.objects.origin(lock) {
    :attribute(owner, name) => {
      class = @class_of(owner)
      route = if @kinds.global_behind(class, name) is some(global) {
        Route { start: global }
      } else {
        try @kinds.lock_of_attribute(class, name)
      }

      // A parameter's lock doesn't become a global one just for having that attribute's name.
      is_picked = @trace.objects.origin(@trace.objects.path(owner)[0]) is not :scope(_)
      if class is none and is_picked and route.start is not none { return none }
      @follow_route(route, owner)
    }
    :variable(scope, name) => @follow_route(try @kinds.lock_of_variable(scope, name), lock)
    else => none
  }
}

fn Walker.follow_route(edit self, route: Route, owner: ObjectId) -> ObjectId {
  var object = if route.start is some(meaning) { @reach_meaning(meaning, "").object } else { owner }
  for name in route.names { object = @attribute_of(object, name) }
  object
}

fn Walker.let_go(edit self, id: ObjectId) {
  @managers.releases += 1
  names = @names_of(id)
  for name in names {
    for lock in @shared_locks(name) { @release(lock) }
  }

  // It may have been taken by yet another name.
  for held in copy @trace.flow.locks {
    if @names_of(held.object)[1..].any(name => names.has(name)) { @release(held) }
  }
}

// A Condition lets go of its lock while it waits. The task must hold that, so if the code doesn't
// show which lock it is, it may be any that's held.
fn Walker.wait_on(edit self, at: ExprId, condition: ObjectId) {
  before = copy @trace.flow.locks
  @let_go(condition)
  if @trace.flow.locks == before
      and @kind(condition) is :lock(_)
      and @lock_behind(condition) is none {
    @trace.flow.locks.clear()
  }

  was_held = @trace.flow.locks != before
  @pause(at)
  if was_held { @trace.flow.locks = before } else { @hold(condition) }
}

// Returns none, having done nothing, if it's not a lock's method.
fn Walker.lock_method(
  edit self,
  at: ExprId,
  lock: ObjectId,
  name: Str,
  arguments: [Argument],
  use: Use,
) -> ValueId? {
  if not @trace.objects.is_lock(lock) { return none }

  match name {
    "acquire" if use is not :awaited and @kinds.is_awaited(@kind(lock)) =>
      return @found([], :returned("acquire", [lock]))
    "acquire" | "__aenter__" | "__enter__" => {
      if use is :awaited { @pause(at) }
      @take_lock(lock, use is :awaited)
    }
    "release" | "__aexit__" | "__exit__" => @let_go(lock)
    "wait" | "wait_for" if use is :awaited => {
      @wait_on(at, lock)
      @test_predicate(at, arguments)
    }
    "locked" | "notify" | "notify_all" => {}
    else => return none
  }

  @constant("True")
}

// A condition's wait_for returns only once its predicate is true.
fn Walker.test_predicate(edit self, at: ExprId, arguments: [Argument]) {
  [predicate] = arguments else return
  if @expr(predicate.value).form is :attribute(_, _) {
    _ = @trace.split(@call(at, predicate.value, [], :plain))
  } else if @kind(@reach(predicate.value).object) is :defined(function) {
    _ = @trace.split(@follow(at, function, []))
  }
}
