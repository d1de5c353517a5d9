// Which objects are locks, and which of them the task holds.
part of walk

// Goes by words, so that a clock or a block isn't a lock.
fn sounds_like_lock(name: Str) -> Bool {
  name.ends_with("Lock")
    or name.lower_ascii().split('_').any(word => word is "lock" | "locks" | "mutex")
}

fn Walker.is_lock(self, id: ObjectId) -> Bool {
  object = @trace.objects.get(id)
  match object.kind {
    :lock => true
    :unknown | :instance(_) => object.home is some(home) and sounds_like_lock(home.field.name)
    :foreign | :holding(_) | :defined(_) | :external(_) => false
  }
}

// What other tasks call this lock. One that they can't reach keeps nobody out.
fn Walker.shared_lock(self, id: ObjectId) -> Lock? {
  if not @is_lock(id) or @trace.objects.is_private(id) { return none }
  Lock { cell: try @trace.objects.get(id).home, object: id }
}

fn Walker.hold(edit self, id: ObjectId) {
  if @shared_lock(id) is some(lock) { @trace.flow.locks.push(lock) }
}

fn Walker.release(edit self, lock: Lock) {
  at = @trace.flow.locks.find_last_where(held => held == lock)
    else @trace.flow.locks.find_last_where(held => held.cell.field == lock.cell.field)
    else return
  @trace.flow.locks.remove(at)
}

// Returns none, having done nothing, if it's not a lock's method.
fn Walker.lock_method(
  edit self,
  at: ExprId,
  lock: ObjectId,
  name: Str,
  arguments: [Argument],
  use: Use,
) -> ValueId? {
  if not @is_lock(lock) { return none }

  shared = @shared_lock(lock)
  match name {
    "acquire" => {
      if use is :awaited { @pause(at) }
      @hold(lock)
    }
    "release" => if shared is some(held) { @release(held) }

    // A Condition lets go of its lock while it waits.
    "wait" | "wait_for" if use is :awaited => {
      if shared is some(held) { @release(held) }
      @pause(at)
      @hold(lock)
      if arguments is [predicate] and @kind(@reach(predicate.value).object) is :defined(function) {
        _ = @trace.split(@follow(at, function, []))
      }
    }
    "locked" | "notify" | "notify_all" => {}
    else => return none
  }

  @constant("True")
}
