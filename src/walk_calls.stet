// Calls: what each is a call of, and what one of unknown code is taken to do.
part of walk

// What becomes of the results of calls.
data Calls {
  commands: Set<(ScopeId, ExprId)> = Set(),  // the expressions whose results are dropped
  deeds: Size = 0,  // how many unread calls have been made just for their effect
  is_keeping_result: Bool = false,  // whether the value being worked out goes into an attribute
}

type Use = plain | awaited | entered

fn Walker.call(edit self, at: ExprId, callee: ExprId, arguments: [Argument], use: Use) -> ValueId {
  if @kinds.ends_path(@scope(), callee) {
    error = if @spell(callee).ends_with("exit") { "SystemExit" } else { "HTTPException" }
    @raise(arguments.map(argument => argument.value), Error.unread([error]))
    return @constant("None")
  }

  :attribute(owner, name) = @expr(callee).form
    else return @call_function(at, @load(@reach(callee), callee), @spell(callee), arguments, use)

  if @inherited(owner, name) is some((method, this)) {
    return @call_defined(at, method, this, arguments, use)
  }

  if name == "run_until_complete" and arguments is [coroutine] { return @run_loop(coroutine.value) }

  receiver = @reach(owner)
  if @is_module(receiver.object) {
    function = @load(@reach_attribute(receiver, name), callee)
    return @call_function(at, function, @spell(callee), arguments, use)
  }

  // A decorator that's a class keeps the function in an attribute.
  if @job.trial()?.function is some(function)
      and @trace.objects.lent(receiver.object, name) is some(kept)
      and @kind(kept) == :defined(function) {
    return @call_defined(at, function, none, arguments, use)
  }

  if @lock_method(at, receiver.object, name, arguments, use) is some(result) { return result }
  if @stack_method(at, receiver, name, arguments, use) is some(result) { return result }
  if @methods(receiver.object, name).last() is some(method)
      and @project.scope(method).kind is not :class_body {
    // In Parcel.assign(parcel), self is among the arguments.
    is_unbound =
      @kind(receiver.object) is :defined(_) and not @kinds.has_decorator(method, "classmethod")
    this = @load(receiver, at)
    if is_unbound { return @call_defined(at, method, none, arguments, use) }
    given = arguments.map(argument => @evaluate(argument.value))
    return @call_method(at, method, this, arguments, given, use)
  }

  // Of the methods that are awaited, only a queue's are a container's. Others are a database's.
  if use is not :awaited or (name, arguments.size) is ("get", 0) | ("put", 1) {
    if @container_method(at, receiver, name, arguments) is some(result) {
      if use is :awaited { @pause(at) }
      return result
    }
  }

  if @future_method(at, receiver, callee, arguments, use) is some(result) { return result }
  this = @load_with_items(receiver, at)
  given = arguments.map(argument => @evaluate(argument.value))
  result = @call_namesakes(at, this, callee, arguments, given, use)
  if name == "wait_for" and use is :awaited { @test_predicate(at, arguments) }
  if name == "create_future" { @construct(at, :foreign, [], [result]) } else { result }
}

fn Walker.is_module(self, object: ObjectId) -> Bool {
  match @kind(object) {
    :defined(id) => @project.scope(id).kind is :module
    :external(path) => path.size == 1
    else => false
  }
}

fn Walker.call_function(
  edit self,
  at: ExprId,
  function: ValueId,
  text: Str,
  arguments: [Argument],
  use: Use,
) -> ValueId {
  callee = @kind(@trace.object(function))
  if use is :plain and callee is :external([name]) and @builtin(name, arguments) is some(result) {
    return result
  }

  if callee is :external(["getattr"]) and @named_attribute(arguments) is some(result) {
    return result
  }

  if callee is :defined(id) and @project.scope(id).kind is :function | :coroutine {
    return @call_defined(at, id, none, arguments, use)
  }

  if callee is :external(["asyncio" | "uvloop", "run"]) and arguments is [first, ..] {
    return @run_loop(first.value)
  }

  if callee is :external(["heapq", "heappush" | "heappop"] | ["bisect", "insort"])
      and arguments is [first, ..] {
    method = if arguments.size == 1 { "pop" } else { "append" }
    return @container_method(at, @reach(first.value), method, arguments[1..])
      else panic("lists have those")
  }

  // These run the coroutine that they're given as if it were awaited directly.
  if use is :awaited
      and callee is :external(["asyncio", "wait_for" | "shield"])
      and arguments is [first, ..] {
    for argument in arguments[1..] { _ = @evaluate(argument.value) }
    return @wait_for(first.value)
  }

  made = @kinds.made_by(@scope(), callee, arguments)
  if made is :unknown or use is :awaited {
    return @unknown_call(at, function, text, arguments, use)
  }

  given = arguments.map(argument => @evaluate(argument.value))
  result = @construct(at, made, arguments, given)
  if arguments is [first, ..] and is_given_a_lock(callee, first) {
    @trace.objects.get(@trace.object(result)).inner_lock = @trace.object(given[0])
  }

  result
}

fn Walker.wait_for(edit self, awaitable: ExprId) -> ValueId {
  if @expr(awaitable).form is :call(callee, arguments) {
    return @call(awaitable, callee, arguments, :awaited)
  }

  value = @evaluate(awaitable)
  @trace.note_use(value)

  // A test of the result comes too late to be a second check of what's awaited.
  parents: List<ValueId> = if @trace.may_be_stale(value) { [] } else { [@trace.remotely([value])] }
  @pause(awaitable)
  @found(parents, @outcome_of("await", [value]))
}

// `text` is the callee as it's written, and `subject` is the function or a method's receiver.
fn Walker.unknown_call(
  edit self,
  at: ExprId,
  subject: ValueId,
  text: Str,
  arguments: [Argument],
  use: Use,
) -> ValueId {
  @opaque_call(at, subject, text, arguments.map(argument => @evaluate(argument.value)), use)
}

fn Walker.opaque_call(
  edit self,
  at: ExprId,
  subject: ValueId,
  text: Str,
  given: [ValueId],
  use: Use,
) -> ValueId {
  values = [subject] + copy given
  objects = values.map(value => @trace.object(value))
  if not is_harmless(text) {
    @add(@call_event(at, values), at, values)
    if @calls.commands.has((@scope(), at)) { @calls.deeds += 1 }
  }

  if use is :awaited { @pause(at) } else { @may_raise() }

  // Asking again for the same thing, as in load(id), is taken to give the same object.
  name = text.cut_last('.').1 else text
  home = if sounds_like_lock(name) { Cell { field: Field { owner: :caller, name } } } else { none }
  result = if given.is_empty() and use is :awaited {
    @trace.objects.fresh(:shared, Object { home }, :returned(name, objects))
  } else {
    @trace.objects.made(:returned(name, objects), :shared, Object { home })
  }

  // What's awaited from a connection is news from outside, and no fact about the connection.
  var parents: List<ValueId> = [@trace.remotely(given)]
  if use is not :awaited { parents.push(subject) }
  @trace.value(result, parents)
}

// A call concerns the objects that it's given. If it's made only for its effect, it also concerns
// those that were checked on the way to it.
fn Walker.call_event(self, at: ExprId, values: [ValueId]) -> Event {
  var objects = values.map(value => @trace.object(value))
  if @calls.commands.has((@scope(), at)) {
    objects.append(@trace.checked_objects(@control.callers_guards))
  }

  :call(objects)
}

const text_methods: List<Text> = [
  "format", "join", "split", "strip", "lower", "upper", "replace", "encode", "decode", "startswith",
  "endswith",
]

// Logging, waiting and working on text act on nothing.
fn is_harmless(callee: Str) -> Bool {
  lower = callee.lower_ascii()
  names = lower.split('.').map(name => name.trim_chars("_").split('_').list())
  if names.any(words => words.last() is some("log" | "logger" | "logging" | "warnings")) {
    return true
  }

  match names[names.size - 1] {
    ["log", "in" | "out" | "on" | "off", ..] => false
    ["log" | "wait" | "sleep", ..] | [.., "wait" | "sleep"] | ["gather"] => true
    else => callee.cut_last('.').1 is some(method) and text_methods.has(method)
  }
}
