// A class that has its own `in` is a container whose operators are followed, as its methods are.
part of walk

data Operators { hints: Hints = Map(), askings: List<Asking> = [] }

// The classes of the containers in `in` expressions, where the walk learned them only afterwards.
type Hints = Map<(ScopeId, ExprId), ScopeId>

// A container of unknown class, and where it was asked for a key.
data Asking { site: (ScopeId, ExprId), container: ObjectId }

fn Walker.contains(edit self, at: ExprId, container: ExprId, key: ExprId) -> ValueId {
  wanted = @evaluate(key)
  base = @reach(container)
  if @kind(base.object) is :unknown {
    if @operators.hints.get((@scope(), at)) is some(class) {
      @trace.objects.get(base.object).kind = :instance(class)
    } else {
      @operators.askings.push(Asking { site: (@scope(), at), container: base.object })
    }
  }

  item = @load(@reach_item(base, wanted, @spell(key)), at, is_probe: true)
  method = @operator(base.object, "__contains__") else return @derive("in", [item])
  answer = @call_operator(at, method, base, [wanted])
  if @inherits_items(base.object) { return @derive("in", [item, answer]) }

  // The fact is what the method read. But this is still a second check of the container.
  @trace.check(item)
  @derive("in", [answer])
}

// Adds the containers that have turned out to have their own `in`. Returns whether there were any.
fn Walker.add_hints(self, edit hints: Hints) -> Bool {
  before = hints.size
  for Asking { site, container } in @operators.askings {
    if @kind(container) is :instance(class) and @operator(container, "__contains__") is not none {
      hints[site] = class
    }
  }

  hints.size > before
}

fn Walker.operator(self, container: ObjectId, name: Str) -> ScopeId? {
  :instance(class) = @kind(container) else return none
  if @kinds.methods_of(class, "__contains__").is_empty() { return none }
  method = try @kinds.methods_of(class, name).last()
  if @project.scope(method).kind is :function { method } else { none }
}

// The method that gets, sets or deletes an item, unless it leaves that to a base that wasn't read.
fn Walker.item_operator(self, container: ObjectId, name: Str) -> ScopeId? {
  method = try @operator(container, name)
  defers = @project.scope(method).mentions.any(each => each is "super" | "dict" | "list")
  if defers and @kinds.has_unread_base(try @class_of(container)) { none } else { method }
}

// Whether its items may be kept by a base class that wasn't read, such as dict.
fn Walker.inherits_items(self, container: ObjectId) -> Bool {
  @class_of(container) is some(class)
    and @kinds.has_unread_base(class)
    and @item_operator(container, "__setitem__") is none
}

fn Walker.call_operator(
  edit self,
  at: ExprId,
  method: ScopeId,
  container: Reach,
  given: [ValueId],
) -> ValueId {
  arguments = given.map(_ => Argument { label: none, value: at })
  @call_method(at, method, @load(container, at), arguments, given, :plain)
}

fn Walker.get_item(edit self, at: ExprId, container: ExprId, key: ExprId) -> Reach {
  base = @reach(container)
  wanted = @evaluate(key)
  method =
    @item_operator(base.object, "__getitem__") else return @reach_item(base, wanted, @spell(key))

  item = @reach_item(base, wanted, @spell(key))
  _ = @load(item, at)
  @reach_value(@call_operator(at, method, base, [wanted]), item.text)
}

// With no value, this deletes the item.
fn Walker.set_item(edit self, at: ExprId, container: ExprId, key: ExprId, value: ValueId?) {
  base = @reach(container)
  wanted = @evaluate(key)
  name = if value is none { "__delitem__" } else { "__setitem__" }
  if @item_operator(base.object, name) is some(method) {
    _ = @call_operator(at, method, base, [wanted] + [value].filter_map(each => each))
  }

  @put(base, wanted, @spell(key), at, [value else @constant("None")])
}
