// A function under @cache or @lru_cache gives every task the same object for the same arguments. So
// its name is taken for a variable that holds that object, or a container of them by the arguments.
part of walk

// Returns what a call really gives, where `result` is what the function's body would.
fn Walker.through_cache(
  edit self,
  function: ScopeId,
  passed: Passed,
  rest: [ValueId],
  result: ValueId,
) -> ValueId {
  made = @trace.object(result)
  if not @kinds.is_cached_function(function) or not @is_new(made) { return result }

  project = @project
  scope = project.scope(function)
  receiver = @kinds.receiver(function)
  this = passed.first_where(((name, _)) => name == receiver)
  var object = if this is some((_, value)) and not @kinds.has_decorator(function, "classmethod") {
    @attribute_of(@trace.object(value), scope.name)
  } else {
    @reach_meaning(@kinds.cache_of(function), "").object
  }

  keys = scope.parameters
    .filter(each => each.name != receiver)
    .map(each => passed.first_where(((name, _)) => name == each.name)?.1 else @constant("..."))
  for key in keys + rest { object = @trace.objects.item(object, @trace.object(key)) }

  Object { kind, inner_lock, .. } = copy @trace.objects.get(made)
  if inner_lock is some(lock) { @trace.objects.publish(lock) }
  edit kept = @trace.objects.get(object)
  kept.kind = clearest([kind, kept.kind])
  kept.inner_lock = inner_lock
  @trace.value(object, [result])
}

// Whether other tasks could have the object only by the same call.
fn Walker.is_new(self, object: ObjectId) -> Bool {
  objects = @trace.objects
  objects.options(object).any(
    id => objects.get(id).literal is none
      and (objects.is_own(id) or objects.origin(id) is :returned(_, _) | :unknown)
  )
}
