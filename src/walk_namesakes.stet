// Where an object's class isn't shown, and several classes have a method or property of one name,
// using it checks all that any of them checks. In other ways it's like code that wasn't read.
//
// Following them all at each use would be slow, so each is walked once, by itself, for a digest.
part of walk

const namesake_limit = 8

// How many such uses are followed, one inside another. Those below are like calls that are too
// deep.
const namesake_depth_limit = 3

data Namesakes {
  digests: Digests = Map(),  // only inside `using_digests`
  reads: List<StepId> = [],  // those that namesakes have made in this walk
}

// By the method and how many uses may be inside it, so that none depends on which was made first.
pub type Digests = Map<(ScopeId, Size), Frozen<Digest>>

pub data Digest {
  objects: Objects,
  glances: List<Glance>,
  errors: List<Error>,  // what it may raise
  pauses: Bool,
}

// All that one use may do, in terms of the task's own objects.
data NamesakeUse { glances: List<Glance> = [], errors: List<Error> = [], pauses: Bool = false }

fn Walker.namesake_classes(self, receiver: ObjectId, name: Str) -> [ScopeId] {
  if @job.namesake_depth() is none or @kind(receiver) is not :unknown { return [] }

  classes = @kinds.classes_with(name)
  objects = @trace.objects
  is_followed = 2 <= classes.size <= namesake_limit
    and not is_common(name)
    and not objects.is_private(receiver)
    and objects.origin(receiver) is not :returned("super", _)
  if is_followed { classes } else { [] }
}

// A call of a method that may be one of several.
fn Walker.call_namesakes(
  edit self,
  at: ExprId,
  this: ValueId,
  callee: ExprId,
  arguments: [Argument],
  given: [ValueId],
  use: Use,
) -> ValueId {
  :attribute(_, name) = @expr(callee).form else panic("a method is an attribute")
  project = @project
  methods = @namesake_classes(@trace.object(this), name)
    .filter_map(class => project.definitions(class, name).last())
    .filter(method => @runs_at_once(method, use))
  found = @use_namesakes(at, methods, this, arguments, given, use)
  if found.glances.is_empty() { return @opaque_call(at, this, @spell(callee), given, use) }

  early = @replay(found.glances.filter(glance => glance.is_early))
  _ = @trace.add_junction()  // Even a call that's no action then raises at a step of its own.
  result = @opaque_call(at, this, @spell(callee), given, use)
  if use is :entered and methods.all(method => project.scope(method).kind is :coroutine) {
    @pause(at)
  }

  @trace.value(@trace.object(result), [result] + early + @finish_namesakes(found))
}

// A use of a property that may be one of several. With a value, it's their setters that are used.
fn Walker.access_namesakes(
  edit self,
  at: ExprId,
  owner: ObjectId,
  name: Str,
  value: ValueId?,
) -> NamesakeUse {
  decorator = if value is none { "property" } else { "setter" }
  accessors = @namesake_classes(owner, name).filter_map(
    class => @project.definitions(class, name)
      .first_where(id => @kinds.has_decorator(id, decorator))
  )
  if accessors.is_empty() { return NamesakeUse {} }

  given = [value].filter_map(each => each)
  arguments = given.map(_ => Argument { label: none, value: at })
  found = @use_namesakes(at, accessors, @trace.value(owner), arguments, given, :plain)
  if not found.glances.is_empty() {
    _ = @trace.add_junction()
    @may_raise()
  }

  found
}

fn Walker.use_namesakes(
  edit self,
  at: ExprId,
  methods: [ScopeId],
  this: ValueId,
  arguments: [Argument],
  given: [ValueId],
  use: Use,
) -> NamesakeUse {
  var found = NamesakeUse {}, below = Map<ScopeId, Set<ObjectId>>()
  depth = @job.namesake_depth() else return found
  for method in methods {
    if @kinds.is_abstract(method) { continue }

    passed = @pass(method, this, arguments, given)
    if depth == 0 or (@job is :digest(_) and @effort.work > plain_work_limit) {
      below.get_or_insert(method, Set()).extend(passed.map(each => @trace.object(each.1)))
      continue
    }

    digest = @digest(method, depth - 1)
    if @job is :digest(_) { @effort.work += digest.glances.size }

    // What a plain function returns is awaited after it has run.
    is_early = use is :awaited and @project.scope(method).kind is :function
    var ours = Translation { digest, passed }
    for glance in digest.glances {
      event = @translate(glance.event, edit ours) else continue
      if event is :too_deep(call) {
        below.get_or_insert(call.function, Set()).extend(call.objects)
      } else {
        found.glances.push(Glance { ..glance, event, is_early: glance.is_early or is_early })
      }
    }

    for error in digest.errors { found.errors.push_unique(error) }
    found.pauses = found.pauses or digest.pauses or is_early
  }

  for function, objects in below {
    call = DeepCall { function, objects: objects.keys() }
    found.glances.push(Glance { event: :too_deep(call), site: @site(at) })
  }

  found
}

fn Walker.digest(edit self, method: ScopeId, depth: Size) -> Frozen<Digest> {
  if @namesakes.digests.get((method, depth)) is some(known) { return known }

  (project, kinds) = (@project, @kinds)
  var walker = Walker(project, kinds, @wrappers, project.scope_at(method, 0), :digest(depth))
  passed = walker.receive(project.scope(method).parameters.map(each => Given {
    parameter: each.name,
    kind: kinds.of_variable(method, each.name),
    home: Field { owner: :caller, name: each.name },
    inner_lock: none,
  }))

  answer =
    walker.using_digests(edit @namesakes.digests, (edit lent) => lent.run(method, :called(passed)))
  glances = walker.trace.glances(answer)
  digest = Frozen.of(Digest {
    objects: if glances.is_empty() { Objects() } else { walker.trace.objects.outline() },
    glances,
    errors: Set.of(walker.tries.escapes.map(escape => escape.error)).into_list(),
    pauses: walker.trace.steps.any(step => step.event is :pause(_)),
  })

  @namesakes.digests[(method, depth)] = digest
  digest
}

// Makes the checks that come after any pause, and returns what the answer rests on.
fn Walker.finish_namesakes(edit self, found: NamesakeUse) -> List<ValueId> {
  if found.glances.is_empty() { return [] }

  entrance = if @trace.flow.ends is [only] { only } else { @trace.add_junction() }
  start = @bookmark()
  answers = @replay(found.glances.filter(glance => not glance.is_early))
  for error in found.errors {
    @note_escape(error)
    @may_raise()
  }

  if not found.pauses { @note_tried_call(entrance, start) }
  answers
}

// Returns what the answer rests on.
fn Walker.replay(edit self, glances: [Glance]) -> List<ValueId> {
  var answers = List<ValueId>(), tested = Map<Checker?, List<ValueId>>()
  for glance in glances {
    match glance.event {
      :read(read) => {
        step = @trace.add(copy glance.event, copy glance.site)
        @namesakes.reads.push(step)
        value = @trace.value(read.place.path[read.place.path.size - 1], read: step)
        if glance.is_tested { tested.get_or_insert(glance.checker, []).push(value) }
        if glance.answer is some(bearing) {
          answers.push(if bearing is :plain { value } else { @trace.remotely([value]) })
        }
      }
      :write(write) => {
        @test_glances(replace(edit tested, Map()))
        @settle_glances(write, glance.site)
      }
      else => @trace.add(copy glance.event, copy glance.site)
    }
  }

  @test_glances(tested)
  answers
}

fn Walker.test_glances(edit self, tested: Map<Checker?, List<ValueId>>) {
  for checker, values in tested {
    check = @trace.check(@trace.value(@trace.objects.constant("True"), values))
    if checker is some(its_checker) {
      @trace.flow.guards.push(Guard { check, outcome: true, checker: its_checker })
      @control.refusals.push(check)
    }
  }
}

// A namesake's write is left to its own task, unless it claims what a namesake checked. Even then
// it only settles that.
fn Walker.settle_glances(edit self, write: Write, site: Site) {
  if @namesakes.reads.any(id => @trace.steps[id].event is :read(read) and write.settles(read)) {
    @trace.narrow(
      @trace.add(:write(Write { ..write, locks: [], is_noncompeting: true }), copy site),
      :nothing,
    )
  }
}

// From a digest's objects to the task's.
data Translation { digest: Frozen<Digest>, passed: Passed, done: Map<ObjectId, ObjectId> = Map() }

// Returns none if it's about nothing that the task shares.
fn Walker.translate(edit self, event: Event, edit ours: Translation) -> Event? {
  match event {
    :read(read) => {
      place = try @our_place(read.place, edit ours)
      known = @from_digest(read.place.path[read.known - 1], edit ours)
      cells = read.cells.flat_map(cell => @our_cells(cell, edit ours))
      if cells.is_empty() { return none }
      :read(Read {
        ..read,
        known: min(@trace.objects.path(known).size, place.path.size),
        place,
        cells,
        through: read.through.map(id => @from_digest(id, edit ours)),
        alias: read.alias.last().map(id => copy @trace.objects.path(@from_digest(id, edit ours)))
          else [],
      })
    }
    :write(write) => {
      place = try @our_place(write.place, edit ours)
      :write(Write { place, cell: try @our_cells(write.cell, edit ours).last() })
    }
    :too_deep(call) =>
      :too_deep(DeepCall { ..call, objects: call.objects.map(id => @from_digest(id, edit ours)) })
    :pause(_) | :call(_) | :junction => none
  }
}

fn Walker.our_place(edit self, place: Place, edit ours: Translation) -> Place? {
  object = @from_digest(place.path[place.path.size - 1], edit ours)
  if @trace.objects.is_private(object) {
    none
  } else {
    @trace.objects.place(object, copy place.text)
  }
}

// A field keeps its class, but a container that the method is given has the task's name for it.
fn Walker.our_cells(edit self, cell: Cell, edit ours: Translation) -> List<Cell> {
  [holder, container, key] = [cell.holder, cell.container, cell.key].map(
    id => id.map(each => @from_digest(each, edit ours))
  ) else panic("there are three")
  if holder is none and container is some(given) {
    return if cell.field.is_outcome {
      @trace.objects.outcome_cells(given)
    } else {
      @trace.objects.item_cells(given, key)
    }
  }

  is_own = (container else holder) is some(id) and @trace.objects.is_own(id)
  [Cell { field: cell.field, holder, container, key, is_own }]
}
