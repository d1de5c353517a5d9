// Lists, dicts, sets and queues: their items, their methods, and the builtins that take them.
part of walk

// With no key, this reaches whichever items there are.
fn Walker.reach_item(edit self, take base: Reach, key: ValueId?, key_text: Str) -> Reach {
  key_object = key.map(value => @trace.object(value))
  base.cells.append(@trace.objects.item_cells(base.object, key_object))
  if key is some(value) { base.keys.push(value) }

  object = @item_of(base.object, key_object)
  if @trace.objects.is_private(base.object) { base.known = @trace.objects.path(object).size }
  Reach { ..base, object, text: "{base.text}[{key_text}]" }
}

fn Walker.load_with_items(edit self, take reach: Reach, at: ExprId) -> ValueId {
  reach.cells.append(@trace.objects.item_cells(reach.object, none))
  @load(reach, at)
}

// Where a KeyError is caught, looking an item up is a check that it's there.
fn Walker.subscript(edit self, take reach: Reach, at: ExprId) -> ValueId {
  item = @load(reach, at, is_probe: @tries.is_probing)
  if @tries.is_probing {
    missing = @trace.split_lookup(item, @derive("in", [item]))
    @send(:raised, missing)
  }

  item
}

fn Walker.put(
  edit self,
  container: Reach,
  key: ValueId?,
  key_text: Str,
  at: ExprId,
  values: [ValueId],
) {
  if @trace.objects.is_private(container.object) and values.last() is some(last) {
    added = @trace.object(last)
    if @trace.objects.get(container.object).element is none
        and not @trace.objects.is_private(added) {
      @trace.objects.get(container.object).element = added
    }
  }

  for value in values.last_items(1) {
    @trace.objects.lend(container.object, an_item, @trace.object(value))

    // The container's name may say that it holds locks, but not what sort they are.
    if @kind(@trace.object(value)) is :lock(latch) and latch is not :plain {
      item = @trace.objects.item(container.object, key.map(id => @trace.object(id)))
      if @trace.objects.is_lock(item) { @trace.objects.get(item).kind = :lock(latch) }
    }
  }

  cells = @trace.objects.item_cells(container.object, key.map(value => @trace.object(value)))
  @write(
    if key is none { container } else { @reach_item(container, key, key_text) },
    cells,
    at,
    values,
  )
}

// A new container, which no other task has.
fn Walker.container(edit self, element: ObjectId?, parents: [ValueId]) -> ValueId {
  @trace.value(@trace.objects.fresh(:private, Object { element }, :made(@scope(), [])), parents)
}

fn Walker.copy_of(edit self, items: ValueId) -> ValueId {
  @container(@trace.objects.item(@trace.object(items), none), [items])
}

fn Walker.pairs_of(edit self, items: ValueId) -> ValueId {
  @container(@trace.object(@copy_of(items)), [items])
}

fn Walker.comprehension(edit self, clauses: [Clause], results: [ExprId]) -> ValueId {
  (variables, guards) = (copy @trace.flow.variables, copy @trace.flow.guards)
  var own = List<Variable>(), parents = List<ValueId>()
  for clause in clauses {
    items = @inspect(clause.items)
    @trace.note_loop(items)
    if clause.is_async { @pause(clause.items) }
    @declare(clause.target, edit own)
    @store(clause.target, @each_of(items))
    parents.push(items)
    for condition in clause.conditions {
      tested = @inspect(condition)
      _ = @trace.split(tested)
      parents.push(tested)
    }
  }

  first_object = @trace.objects.count()
  before = copy @trace.flow
  @loops.open += 1
  values = results.map(each => @evaluate(each))

  // If its item always raises, it still ends when there are none.
  if @trace.flow.is_dead() { @trace.flow = before }
  @loops.open -= 1
  @trace.objects.repeat_from(first_object)
  @trace.flow.guards = guards
  for variable in own {
    if variables.get(variable) is some(outer) {
      @trace.flow.variables[variable] = outer
    } else {
      @trace.flow.variables.swap_remove(variable)
    }
  }

  @container(@trace.object(values[values.size - 1]), parents + values)
}

// A comprehension's variables hide any others with their names.
fn Walker.declare(edit self, target: ExprId, edit declared: List<Variable>) {
  if @expr(target).form is :sequence(parts) {
    for part in parts { @declare(part, edit declared) }
  } else if @expr(target).form is :variable(name) {
    @bind(name, @constant("None"))
    declared.push(@variable(@scope(), name))
  }
}

type Method = looks_up | tests_and_changes | changes_item | changes | copies | pairs

fn method_named(name: Str, arguments: Size) -> Method? {
  match (name, arguments) {
    ("get", 1..=2) => :looks_up
    ("setdefault", 1..=2) | ("pop", 2) | ("discard", 1) => :tests_and_changes
    ("add" | "remove" | "pop", 1) => :changes_item
    (
      "append" | "appendleft" | "extend" | "extendleft" | "insert" | "update" | "put"
        | "put_nowait",
      _,
    ) => :changes
    ("pop" | "popleft" | "popitem" | "clear" | "get" | "get_nowait" | "set", 0) => :changes
    ("sort" | "reverse" | "rotate" | "difference_update" | "intersection_update", _) => :changes
    ("values" | "keys" | "copy", 0) => :copies
    ("items", 0) => :pairs
    else => none
  }
}

// Returns none, having done nothing, if it's not a container's method.
fn Walker.container_method(
  edit self,
  at: ExprId,
  receiver: Reach,
  name: Str,
  arguments: [Argument],
) -> ValueId? {
  method = try method_named(name, arguments.size)
  values = arguments.map(argument => @evaluate(argument.value))
  key_text = arguments.first().map(argument => @spell(argument.value)) else ""
  match method {
    :looks_up | :tests_and_changes => {
      item = @load(@reach_item(receiver, values[0], key_text), at, is_probe: true)
      if method is :looks_up {
        var object = @trace.object(item)
        if values is [_, fallback] and @trace.objects.is_private(@trace.object(fallback)) {
          object = @trace.objects.either(object, @trace.object(fallback))
        }

        return @trace.value(object, [item] + values[1..])
      }

      @trace.check(item)
      @put(receiver, values[0], key_text, at, values[1..])
      @trace.value(@trace.object(item))
    }
    :changes_item => {
      @put(receiver, values[0], key_text, at, if name == "add" { values } else { [] })
      @may_raise()
      @trace.value(@reach_item(receiver, values[0], key_text).object, receiver.parents)
    }
    :changes => {
      @put(receiver, none, "", at, values)
      @may_raise()
      @trace.value(@taken_from(receiver.object), receiver.parents)
    }
    :copies => @copy_of(@load_with_items(receiver, at))
    :pairs => @pairs_of(@load_with_items(receiver, at))
  }
}

// Each item that's taken from a shared container is another one.
fn Walker.taken_from(edit self, container: ObjectId) -> ObjectId {
  key = @trace.objects.fresh(:private)
  @trace.objects.item(container, key)
}

// Returns none, having done nothing, if it's not a builtin that only looks at its arguments.
fn Walker.builtin(edit self, name: Str, arguments: [Argument]) -> ValueId? {
  match name {
    "list" | "tuple" | "set" | "frozenset" | "dict" | "sorted" | "reversed" | "iter" | "filter"
        | "enumerate" | "zip" | "next" | "min" | "max" => {
      values = arguments.map(argument => @inspect(argument.value))
      at = arguments.find_last_where(argument => argument.label is none)
        else return @container(none, values)
      items = values[if name == "next" { 0 } else { at }]
      result = match name {
        "enumerate" => @pairs_of(values[0])
        "zip" => {
          // Unlike a key and its value, these two don't pick each other.
          element = @trace.objects.item(@trace.object(items), none)
          @container(@trace.objects.fresh(:private, Object { element }), [items])
        }
        "min" | "max" if at > 0 => {
          least = Origin.worked_out(name, values[..at + 1].map(value => @trace.object(value)))
          @trace.value(@trace.objects.made(least, :shared))
        }
        "next" | "min" | "max" => @each_of(items)
        else => @copy_of(items)
      }

      @trace.value(@trace.object(result), values)
    }
    "len" | "bool" | "any" | "all" | "sum" | "abs" | "round" | "int" | "float" | "str" | "repr"
        | "range" => {
      values = arguments.map(argument => @inspect(argument.value))
      if name == "len" and values is [items] { @trace.note_size(items) }
      @derive(name, values)
    }
    "type" if arguments is [only] =>
      @load(@reach_attribute(@reach(only.value), "__class__"), only.value)
    "isinstance" | "callable" | "type" | "id" | "hash" | "print" => {
      @derive(name, arguments.map(argument => @evaluate(argument.value)))
    }
    else => none
  }
}
