// The locks that a decorator's wrapper holds around the function that it wraps. Each decorator is
// tried once, in a walk of its own, so that nothing but those locks reaches the function's tasks.
part of walk

pub type Wrappers = Map<ScopeId, List<Wrapper>>  // for each function, outermost first

pub data Wrapper {
  objects: Objects = Objects(),  // those of the trial
  locks: List<ObjectId> = [],
  arguments: Map<ObjectId, Text> = Map(),  // the function's parameters, by what they're given
  lasting: List<Text> = [],  // names for the objects that were there before the wrapper ran
  waits: Bool = false,  // whether it may pause before the call
}

// What a trial has seen of the calls of the wrapped function.
data Trial {
  function: ScopeId,
  wrapper: Wrapper = Wrapper {},
  closures: Map<Variable, ValueId> = Map(),  // the variables that outlive their functions
  is_called: Bool = false,
  coroutine: ObjectId? = none,  // what a call returned, if that's yet to be awaited
}

pub fn wrappers_of(project: Project, kinds: Kinds) -> Wrappers {
  var all = Wrappers()
  no_wrappers = Wrappers()
  for function in 0..project.scope_count() {
    parent = project.parent(function) else continue
    if project.scope(function).kind is :class_body { continue }
    for decorator in reverse project.scope(function).decorators {
      var walker = Walker(project, kinds, no_wrappers, parent, :decorator(Trial { function }))
      walker.try_decorator(decorator, function)
      :decorator(trial) = walker.job else panic("a walk keeps its job")

      // This wrapper leaves the function running by itself, so no lock further out covers it.
      if trial.coroutine is not none { break }
      if not trial.wrapper.locks.is_empty() {
        wrapper = Wrapper { ..trial.wrapper, objects: walker.trace.objects }
        all.get_or_insert(function, []).insert(0, wrapper)
      }
    }
  }

  all
}

fn Walker.try_decorator(edit self, decorator: ExprId, function: ScopeId) {
  result = @decorate(decorator, function) else return
  @name_objects(function, "@{decorator}")
  objects = @trace.objects
  if objects.options(result).any(id => objects.origin(id) == :definition(function)) { return }

  // The wrapper may be inside a call such as wraps(), or be one of a plain and an async one.
  wrappers = objects.behind([result])
    .filter_map(id => @callable(id))
    .filter(((wrapper, _)) => wrapper != function)
  alike = wrappers.filter(((id, _)) => @project.scope(id).kind == @project.scope(function).kind)
  @trace.objects.publish_all()
  @trace.flow.renewed.clear()  // Decorating happens once.
  for (wrapper, this) in if alike.is_empty() { wrappers } else { alike } {
    var given = List<ValueId>()
    if @kinds.receiver(function) is some(name) {
      kind = @kinds.of_variable(function, name)
      given.push(@trace.value(@trace.objects.fresh(:shared, Object { kind })))
    }

    @effort.work = 0
    _ = @apply(decorator, (wrapper, this), given)
  }
}

// Returns what the decorator makes of the function, or none if it wasn't read.
fn Walker.decorate(edit self, decorator: ExprId, function: ScopeId) -> ObjectId? {
  given = [@trace.value(@reach_meaning(:definition(function), "").object)]
  if @expr(decorator).form is :attribute(owner, name) {
    receiver = @reach(owner).object
    if @methods(receiver, name).last() is some(method) {
      is_unbound =
        @kind(receiver) is :defined(_) and not @kinds.has_decorator(method, "classmethod")
      return @apply(decorator, (method, if is_unbound { none } else { receiver }), given)
    }
  }

  object = @assigned_decorator(@reach(decorator).object)
  if @callable(object) is some(callee) { return @apply(decorator, callee, given) }

  :defined(class) = @kind(object) else return none
  if @project.scope(class).kind is not :class_body { return none }
  @trace.object(
    @construct(decorator, :instance(class), [Argument { label: none, value: decorator }], given)
  )
}

// After `serial = locking()`, the functions that have @serial share what that call made.
fn Walker.assigned_decorator(edit self, object: ObjectId) -> ObjectId {
  :variable(owner, name) = copy @trace.objects.origin(object) else return object
  if @kind(object) is not :unknown { return object }

  bindings = @project.scope(owner).bindings.filter(each => each.name == name and each.of is none)
  [Binding { to: :assigned(value), .. }] = bindings else return object
  outer = replace(edit @stack, [owner])
  result = @reach(value).object
  @stack = outer
  @name_objects(owner, name)
  result
}

// Names the objects that are new since the last time, which `scope` has for as long as it's there.
fn Walker.name_objects(edit self, scope: ScopeId, prefix: Str) {
  edit trial = @job.trial() else return
  for id in trial.wrapper.lasting.size..@trace.objects.count() {
    trial.wrapper.lasting.push("{scope} {prefix} {id}")

    // The lock in @holding(Lock()) is kept in no variable.
    edit object = @trace.objects.get(id)
    if object.home is none and object.kind is :lock(_) | :holding(:lock(_)) {
      object.home = Cell { field: Field { owner: :scope(scope), name: "lock" } }
    }
  }
}

type Callee = (ScopeId, ObjectId?)  // a function, and its self

fn Walker.callable(self, object: ObjectId) -> Callee? {
  match @kind(object) {
    :defined(id) if @project.scope(id).kind is :function | :coroutine => (id, none)
    :instance(_) => (try @methods(object, "__call__").last(), object)
    else => none
  }
}

fn Walker.apply(edit self, at: ExprId, callee: Callee, given: [ValueId]) -> ObjectId {
  (function, this) = callee
  arguments = given.map(_ => Argument { label: none, value: at })
  receiver = this.map(object => @trace.value(object))
  @trace.object(@follow(at, function, @pass(function, receiver, arguments, given)))
}

// A plain wrapper may return a coroutine that takes the lock, for its caller to await.
fn Walker.is_handing_back(self) -> Bool {
  @job is :decorator(_)
    and @project.scope(@scope()).kind is :function
    and @trace.flow.locks.is_empty()
}

// Only a trial knows the name in getattr(self, name), from a decorator such as @locked("lock").
fn Walker.named_attribute(edit self, arguments: [Argument]) -> ValueId? {
  if @job is not :decorator(_) or arguments.size < 2 { return none }
  name = copy try @trace.objects.get(@reach(arguments[1].value).object).literal
  @trace.value(@reach_attribute(@reach(arguments[0].value), name.trim_chars("'")).object)
}

// A trial has to see through *args, to know that args[0] is the function's self.
fn Walker.unpack(
  edit self,
  function: ScopeId,
  arguments: [Argument],
  given: [ValueId],
  edit passed: Passed,
) {
  star = arguments.find_where(argument => argument.label is not none) else return
  if arguments[star].label != "*" { return }

  project = @project
  rest = project.scope(function).parameters
    .filter(each => each.is_positional and not passed.any(((name, _)) => name == each.name))
  for at, parameter in rest {
    item = @trace.objects.item(@trace.object(given[star]), @trace.objects.constant("{at}"))
    passed.push((parameter.name, @trace.value(item)))
  }
}

// Stands for a call of the wrapped function, which a trial doesn't follow.
fn Walker.call_wrapped(edit self, function: ScopeId, passed: Passed, use: Use) -> ValueId {
  scope = @project.scope(function)
  runs_now = if scope.is_generator {
    @project.scope(@scope()).is_generator
  } else {
    scope.kind is :function or use is :awaited
  }

  @note_call()
  @may_raise()
  result = @found([])
  edit trial = @job.trial() else panic("only a trial has a wrapped function")
  for (name, value) in passed { trial.wrapper.arguments[@trace.object(value)] = name }
  if not runs_now { trial.coroutine = @trace.object(result) }
  result
}

// A call that's awaited later, or that runs in a thread, is under way during this await too.
fn Walker.note_awaited(edit self, result: ValueId) {
  trial = @job.trial() else return
  objects = @trace.objects
  is_threaded = objects.origin(@trace.object(result))
      is :returned("to_thread" | "run_in_executor", inputs)
    and inputs.any(id => objects.origin(id) == :definition(trial.function))
  is_awaited = trial.coroutine is some(id) and objects.behind([@trace.object(result)]).has(id)
  if is_threaded or is_awaited { @note_call() }
  if is_awaited and edit @job is :decorator(seen) { seen.coroutine = none }
}

// Only the locks that are held at every call count.
fn Walker.note_call(edit self) {
  edit trial = @job.trial() else return
  held = @trace.flow.locks.map(lock => lock.object)
  if trial.is_called {
    trial.wrapper.locks.retain(lock => held.has(lock))
  } else {
    trial.wrapper.locks = held
    trial.wrapper.waits = @trace.steps.any(step => step.event is :pause(_))
  }

  trial.is_called = true
}

// Waiting for a decorator's lock is a pause for the caller, at the line of the call.
fn Walker.wait_for_decorators(edit self, at: ExprId, function: ScopeId) {
  if @wrappers.get(function) is some(wrappers) and wrappers.any(wrapper => wrapper.waits) {
    @trace.add_decorator_pause(@site(at))
  }
}

// Takes the locks of the running function's decorators, and returns them.
fn Walker.hold_decorators_locks(edit self) -> List<Lock> {
  (wrappers, before) = (@wrappers, @trace.flow.locks.size)
  for wrapper in wrappers.get(@scope()) else return [] {
    var ours = Map<ObjectId, ObjectId>()
    for lock in wrapper.locks {
      // Holding a lock by one name may have held it by this one.
      id = @from_trial(wrapper, lock, edit ours)
      if not @trace.flow.locks[before..].any(held => held.object == id) { @hold(id) }
    }
  }

  copy @trace.flow.locks[before..]
}

// The function's parameter that gets this object, which may be one of *args or **kwargs.
fn Wrapper.parameter_for(self, id: ObjectId) -> Text? {
  if @arguments.get(id) is some(name) { return name }
  match @objects.origin(id) {
    :attribute(tuple, position) => @arguments
      .filter_map((given, name) => {
        is_it = @objects.origin(given) is :item(args, some(key))
          and args == tuple
          and @objects.origin(key) == :literal(position)
        if is_it { copy name } else { none }
      })
      .first()
    :item(named, some(key)) if @objects.origin(named) is :unknown and not @arguments.has(named) =>
      (try @objects.get(key).literal).trim_chars("'")
    else => none
  }
}
