// Follows a call into a function that was read, so that its steps become the task's own.
part of walk

type Passed = List<(Text, ValueId)>  // by the names of the parameters

// These are more likely to be a library's than those of the one class here that has them.
const common_methods: List<Text> = [
  "get", "set", "put", "add", "pop", "append", "extend", "insert", "remove", "discard", "update",
  "clear", "copy", "keys", "values", "items", "setdefault", "read", "write", "send", "close",
  "wait", "join", "cancel", "acquire", "release",
]

fn is_common(method: Str) -> Bool { common_methods.has(method) or text_methods.has(method) }

// Where the object's class isn't known, this goes by the only class that has such a method.
fn Walker.methods(self, receiver: ObjectId, name: Str) -> List<ScopeId> {
  var class = @class_of(receiver)
  if @kind(receiver) is :unknown and not is_common(name) and @kinds.classes_with(name) is [only] {
    class = only
  }

  if class is none and name is "acquire" | "release" {
    class = @gate_class(receiver, is_async: true)
  }

  known = class else return []
  @kinds.methods_of(known, name)
}

fn Walker.accessor(self, receiver: ObjectId, name: Str, decorator: Str) -> ScopeId? {
  if @kind(receiver) is :defined(_) { return none }
  @methods(receiver, name)
    .first_where(id => @kinds.has_decorator(id, decorator) and not @kinds.is_abstract(id))
}

// The method that super().name is, with the self to give it.
fn Walker.inherited(self, owner: ExprId, name: Str) -> (ScopeId, ValueId)? {
  :call(callee, _) = @expr(owner).form else return none
  if @expr(callee).form != :variable("super") { return none }
  ancestors = @kinds.lineage(try @kinds.class_of(@scope()))[1..]
  (try @kinds.methods(ancestors, name).last(), try @local(@scope(), try @kinds.receiver(@scope())))
}

fn Walker.call_defined(
  edit self,
  at: ExprId,
  function: ScopeId,
  receiver: ValueId?,
  arguments: [Argument],
  use: Use,
) -> ValueId {
  @call_with(
    at,
    function,
    receiver,
    arguments,
    arguments.map(argument => @evaluate(argument.value)),
    use,
  )
}

fn Walker.call_method(
  edit self,
  at: ExprId,
  method: ScopeId,
  this: ValueId,
  arguments: [Argument],
  given: [ValueId],
  use: Use,
) -> ValueId {
  @call_overrides(at, method, this, arguments, given, use)
    else @call_with(at, method, this, arguments, given, use)
}

// With more overrides than this, an abstract method is like one that wasn't read.
const override_limit = 8

// A call of an abstract method runs any one of its overrides. Returns none, having done nothing,
// if there are none to follow.
fn Walker.call_overrides(
  edit self,
  at: ExprId,
  method: ScopeId,
  this: ValueId,
  arguments: [Argument],
  given: [ValueId],
  use: Use,
) -> ValueId? {
  object = @trace.object(this)
  :instance(class) = @kind(object) else return none
  if not @kinds.is_abstract(method) { return none }

  overrides = @kinds.overrides(class, @project.scope(method).name)
    .filter(((_, id)) => @project.scope(id).kind is not :class_body and not @kinds.is_abstract(id))
  if not 1 <= overrides.size <= override_limit { return none }

  before = replace(edit @trace.flow, Flow {})
  for (subclass, function) in overrides {
    others = replace(edit @trace.flow, copy before)
    @trace.objects.get(object).kind = :instance(subclass)
    @end_branch_with(@call_with(at, function, this, arguments, given, use))
    @trace.rejoin(others, may_have_jumped: true)
  }

  @trace.objects.get(object).kind = :instance(class)
  @value_of_branches() else @found([])
}

fn Walker.call_with(
  edit self,
  at: ExprId,
  function: ScopeId,
  receiver: ValueId?,
  arguments: [Argument],
  given: [ValueId],
  use: Use,
) -> ValueId {
  var passed = @pass(function, receiver, arguments, given)
  if @job is :decorator(_) { @unpack(function, arguments, given, edit passed) }
  if @job.trial()?.function == function { return @call_wrapped(function, passed, use) }

  project = @project
  scope = project.scope(function)
  runs_now = @runs_at_once(function, use)
  if @kinds.is_abstract(function) or not runs_now {
    if scope.kind is :coroutine and not scope.is_generator and not runs_now {
      @start(at, function, passed)
    }

    return @opaque_call(at, receiver else @constant("None"), scope.name, given, use)
  }

  unnamed = given.filter(value => not passed.any(each => each.1 == value))
  result = @through_cache(function, passed, unnamed, @follow(at, function, passed))
  if use is not :awaited or scope.kind is :coroutine { return result }

  // What a plain function returned, such as a future, is then waited for.
  @pause(at)
  @found([@trace.remotely([result])], @outcome_of("await", [result]))
}

fn Walker.runs_at_once(self, function: ScopeId, use: Use) -> Bool {
  scope = @project.scope(function)
  if scope.is_generator { return use is :entered and @is_manager(function) }
  scope.kind is :function or (scope.kind is :coroutine and (use is :awaited or @is_handing_back()))
}

fn Walker.pass(
  self,
  function: ScopeId,
  receiver: ValueId?,
  arguments: [Argument],
  given: [ValueId],
) -> Passed {
  parameters = @project.scope(function).parameters
  var passed = Passed(), is_lined_up = true
  if receiver is some(value) and @kinds.receiver(function) is some(name) {
    passed.push((name, value))
  }

  for at, argument in arguments {
    if argument.label is some(label) {
      if parameters.any(each => each.name == label) { passed.push((label, given[at])) }
      is_lined_up = false
    } else if is_lined_up
        and parameters.get(passed.size) is some(parameter)
        and parameter.is_positional {
      passed.push((parameter.name, given[at]))
    }
  }

  passed
}

fn Walker.follow(edit self, at: ExprId, function: ScopeId, passed: Passed) -> ValueId {
  values = passed.map(((_, value)) => value)
  if @is_too_deep() or @stack.has(function) { return @pass_over(at, function, values) }

  if not @is_test_call(function, values) { @seen.followed.add(function) }
  @wait_for_decorators(at, function)
  stub = @open_stub(at, function, values)
  start = @bookmark()
  @may_raise()
  result = @run(function, :called(passed))
  @note_tried_call(stub.pausing, start)

  decides = @trace.check_count() > start.checks
  @close_stub(at, stub, values, result, decides)
  if decides { @trace.recall(result, stub.pausing) }
  result
}

// Trying a public function on a new object, as a test does, doesn't show how it's really called.
fn Walker.is_test_call(self, function: ScopeId, values: [ValueId]) -> Bool {
  not is_program(@project, @stack[0])
    and not @project.scope(function).name.starts_with("_")
    and values.any(value => {
      object = @trace.object(value)
      @kind(object) is :instance(_) and @trace.objects.sharing(object) is not :shared
    })
}

type Entrance = called(Passed) | resumed(Map<Variable, ValueId>, Resumption)

// Walks the function's body, and comes back to the caller's variables and jumps.
fn Walker.run(edit self, function: ScopeId, entrance: Entrance) -> ValueId {
  outer = replace(edit @control.jumps, Map())
  outer_yield = replace(edit @managers.at_yield, Flow {})
  variables = copy @trace.flow.variables
  (departed, refused, guards) =
    (@control.departures.size, @control.refusals.size, @trace.flow.guards.size)
  is_nested = @project.parent(function) is some(parent)
    and @project.scope(parent).kind is :function | :coroutine
  if not is_nested { @trace.flow.variables.clear() }

  outer_guards = replace(edit @control.callers_guards, guards)
  @stack.push(function)
  @effort.deepest = max(@effort.deepest, @stack.size - 1)
  match entrance {
    :called(passed) => @enter(passed)
    :resumed(its_variables, resumption) => {
      @trace.flow.variables = its_variables
      @go_on(resumption)
    }
  }

  @bind(result_variable, @constant("None"))
  @trace.join(@land(:returned))

  // The caller of a context manager goes on from its yield.
  at_yield = replace(edit @managers.at_yield, outer_yield)
  if not at_yield.is_dead() { @trace.flow = at_yield }
  result = @local(function, result_variable) else @found([])
  _ = @stack.pop()
  @trace.return_guards(guards, @control.refusals[refused..])
  @control.callers_guards = outer_guards

  var raised = @land(:raised)
  @control.jumps = outer
  @control.departures.truncate(departed)
  if not raised.is_dead() {
    raised.variables = variables
    @send(:raised, raised)
  }

  @trace.flow.variables = variables
  result
}

fn Walker.enter(edit self, passed: Passed) {
  project = @project
  scope = project.scope(@scope())
  for parameter in scope.parameters {
    value = passed.first_where(((name, _)) => name == parameter.name)?.1
      else @unknown_argument(parameter.name)
    @declare_kind(parameter.name, value)
    if project.is_captured(@scope(), parameter.name) {
      @trace.objects.publish(@trace.object(value))
    }

    @bind(parameter.name, value)
  }

  locks = @hold_decorators_locks()
  if locks.is_empty() { return @block(scope.body) }

  (outer, suspended) = (replace(edit @control.jumps, Map()), @managers.suspended.size)
  @block(scope.body)
  @postpone(suspended, :cleanup(:exit(locks, none)))
  @leave(outer, :exit(locks, none))
}

fn Walker.construct(
  edit self,
  at: ExprId,
  kind: Kind,
  arguments: [Argument],
  given: [ValueId],
) -> ValueId {
  inputs = given.map(value => @trace.object(value))

  // A cached function makes its object once, however often it's called.
  origin: Origin = if @kinds.is_cached_function(@scope()) {
    :returned(@project.title(@scope()), inputs)
  } else {
    :made(@scope(), inputs)
  }

  owner = @trace.objects.fresh(:private, Object { kind }, origin)
  made = @trace.value(owner, [@trace.remotely(given)])

  // A lock's constructor is followed only to know where it keeps another lock.
  if kind is :lock(:custom(class)) and inputs.any(id => @trace.objects.is_lock(id)) {
    @trace.objects.get(owner).kind = :instance(class)
    @initialize(at, class, made, arguments, given)
    @trace.objects.get(owner).kind = kind
    return made
  }

  :instance(class) = kind else {
    // A class that wasn't read is taken to keep what it's given by name.
    for position, argument in arguments {
      @trace.objects.lend(owner, argument.label else continue, inputs[position])
    }

    return made
  }

  @initialize(at, class, made, arguments, given)
  made
}

fn Walker.initialize(
  edit self,
  at: ExprId,
  class: ScopeId,
  made: ValueId,
  arguments: [Argument],
  given: [ValueId],
) {
  if @kinds.methods(@kinds.lineage(class), "__init__").last() is some(init) {
    _ = @follow(at, init, @pass(init, made, arguments, given))
  } else if not arguments.is_empty() {
    names = @kinds.declared_attributes(class)
    for position, argument in arguments {
      name = argument.label else names.get(position) else continue
      (owner, value) = (@trace.object(made), @trace.object(given[position]))
      @seen.settings.push(Setting { owner, name, value })
      @trace.objects.lend(owner, name, value)
    }
  }
}

// A function that's passed around may be called by anyone, at any time.
fn Walker.hand_on(edit self, id: ScopeId) {
  if @project.scope(id).kind is :function | :coroutine { @seen.handed_on.add(id) }
}
