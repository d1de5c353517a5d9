// A coroutine that's called and not awaited, as for create_task or gather, is a task of its own.
part of walk

// A function, with what's known of the arguments that it's started with.
pub data Launch { function: ScopeId, arguments: List<Given> = [] }

pub data Given { parameter: Text, kind: Kind, home: Field?, inner_lock: Field? }

// The objects that a task is started with, by the parameters and variables that it finds them in.
pub type Handover = List<(Origin, ObjectId)>

pub data Start {
  launch: Launch,
  handover: Handover,
  site: (ScopeId, ExprId),
  is_in_loop: Bool,
  is_background: Bool,  // whether it looks like the one worker that an object keeps running
}

fn Walker.start(edit self, at: ExprId, function: ScopeId, passed: Passed) {
  var arguments = List<Given>()
  for (parameter, value) in passed {
    id = @trace.object(value)
    inner = if @trace.objects.is_lock(id) { @names_of(id)[1..].last() } else { none }
    inner_lock = if inner is some(lock) { copy @trace.objects.get(lock).home?.field } else { none }
    object = @trace.objects.get(id)

    // An instance's fields go by its class, so it's the same task wherever the instance is kept.
    // A lock goes by the name that shows it to be one.
    home = if object.kind is :instance(_) {
      none
    } else if @trace.objects.is_lock(id) and @shared_locks(id) is [lock, _] {
      copy lock.cell.field
    } else {
      copy object.home?.field
    }

    is_known = object.kind is not :unknown or home is not none or @trace.objects.is_private(id)
    if is_known {
      arguments.push(Given { parameter, kind: object.kind, home, inner_lock })
    }

    @trace.objects.publish(id)
  }

  is_setting_up =
    @project.scope(@scope()).name is "__init__" | "__post_init__" | "__aenter__" | "start"
  @seen.starts.push(Start {
    launch: Launch { function, arguments },
    handover: @handover(function, passed),
    site: (@scope(), at),
    is_in_loop: @loops.open > 0,
    is_background: @kinds.receiver(function) is not none
      and (is_setting_up or @calls.is_keeping_result),
  })
}

fn Walker.handover(self, function: ScopeId, passed: Passed) -> Handover {
  var handover = passed.map(((name, value)) => (Origin.parameter(name), @trace.object(value)))
  for name in @project.scope(function).mentions {
    if @project.lookup(function, name) is :variable(owner, _)
        and owner != function
        and @project.is_local(owner, name)
        and @local(owner, name) is some(value) {
      handover.push((:variable(owner, name), @trace.object(value)))
    }
  }

  handover
}

fn Walker.receive(edit self, arguments: [Given]) -> Passed {
  arguments.map(given => {
    inner_lock =
      given.inner_lock.map(field => @trace.objects.fresh(:shared, Object { home: Cell { field } }))
    object = Object { kind: given.kind, home: given.home.map(field => Cell { field }), inner_lock }
    (
      given.parameter,
      @trace.value(@trace.objects.fresh(:shared, object, :parameter(given.parameter))),
    )
  })
}

// asyncio.run(main()) makes main the rest of this task.
fn Walker.run_loop(edit self, coroutine: ExprId) -> ValueId {
  if @expr(coroutine).form is :call(callee, _) { @seen.main = @spell(callee) }
  @wait_for(coroutine)
}
