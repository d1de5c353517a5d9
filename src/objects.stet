// The Python objects that one task handles. The same way to an object always gives the same id,
// which is how a second check is known to be of the same parcel.
import graph { reachable }
import ./field { Field, Key }
import ./kinds { Kind, clearest }
import ./project { ScopeId }
import ./task { Cell, ObjectId, Place }

pub type Sharing =
  | private    // made by this run, and no other task can reach it
  | published  // made by this run, and then put where other tasks can reach it
  | shared

pub data Object {
  kind: Kind = :unknown,
  home: Cell? = none,             // where other tasks find it, which also names its items
  other_names: List<Field> = [],  // what else they may call it
  element: ObjectId? = none,      // what a private container is known to hold
  inner_lock: ObjectId? = none,   // what a new Condition was given
  literal: Text? = none,
  // whether it's a constant in a loop's first round, and unknown after that
  is_carried: Bool = false,
}

pub fn Object.is_default(self) -> Bool { @literal is not none or @is_carried }

// How the task came by an object.
pub type Origin =
  | unknown
  | literal(Text)
  | scope(ScopeId)       // what holds a module's or a function's variables
  | definition(ScopeId)  // a module, a class or a function
  | external(List<Text>)
  | variable(ScopeId, Text)  // one that tasks share
  | parameter(Text)          // of the task itself
  | attribute(ObjectId, Text)
  | item(ObjectId, ObjectId?)         // with no key, it's each of the items
  | made(ScopeId, List<ObjectId>)     // new, in this function and from these arguments
  | returned(Text, List<ObjectId>)    // by an unknown function or receiver, which is listed first
  | worked_out(Text, List<ObjectId>)  // by an operator
  | decoration(Text)                  // made once, when a decorator was applied
  | either(ObjectId, ObjectId)

pub fn Origin.inputs(self) -> List<ObjectId> {
  match self {
    :attribute(owner, _) | :item(owner, none) => [owner]
    :item(a, some(b)) | :either(a, b) => [a, b]
    :made(_, inputs) | :returned(_, inputs) | :worked_out(_, inputs) => inputs
    :unknown
      | :literal(_)
      | :scope(_)
      | :definition(_)
      | :external(_)
      | :variable(_, _)
      | :parameter(_)
      | :decoration(_) => []
  }
}

// All that's known of one object. One that isn't found inside another is a root, and other tasks
// can reach all that's inside it if they can reach the root.
data Record {
  object: Object,
  origin: Origin,
  path: List<ObjectId>,
  sharing: Sharing,
  original: ObjectId,  // the same object as the task first had it, or a shared one that it's in
  kept_at: ObjectId? = none,  // the shared place that a new object was put in
  is_repeated: Bool = false,  // whether it stands for what a loop or several calls come by
}

pub type Objects {
  records: List<Record> = [],
  ids: Map<(Origin, Bool), ObjectId> = Map(),  // with whether it's inside another object
  loans: Map<(ObjectId, Text), ObjectId> = Map(),
  lasting_loans: Size = 0,  // The objects before this one keep their loans once they're published.
}

pub fn Objects.new() -> Objects { Objects {} }

// A smaller copy to keep after the walk, with each object's origin and kind but not its home.
pub fn Objects.outline(self) -> Objects {
  Objects {
    records: @records.map(record => Record {
      ..record,
      object: Object { kind: record.object.kind },
    }),
  }
}

pub fn Objects.get(self, id: ObjectId) -> edit Object { @records[id].object }
pub fn Objects.origin(self, id: ObjectId) -> read Origin { @records[id].origin }
pub fn Objects.count(self) -> Size { @records.size }
pub fn Objects.kept_at(self, id: ObjectId) -> ObjectId? { @records[id].kept_at }
pub fn Objects.is_repeated(self, id: ObjectId) -> Bool { @records[id].is_repeated }
pub fn Objects.path(self, id: ObjectId) -> [ObjectId] { @records[id].path }
pub fn Objects.sharing(self, id: ObjectId) -> Sharing { @records[@path(id)[0]].sharing }
pub fn Objects.is_private(self, id: ObjectId) -> Bool { @sharing(id) is :private }

// Whether each run makes its own. What an own object was given to keep may not be.
pub fn Objects.is_own(self, id: ObjectId) -> Bool { @sharing(@records[id].original) is not :shared }

// Goes by words, so that a clock or a block isn't a lock.
pub fn sounds_like_lock(name: Str) -> Bool {
  name.ends_with("Lock")
    or name.lower_ascii().split('_').any(word => word is "lock" | "locks" | "mutex")
}

// Takes a key as repr() writes it. Its words may be joined in any way, as in 'db-lock'.
pub fn is_lock_key(literal: Str) -> Bool {
  literal.starts_with("'")
    and literal.split_in(ascii_set("'-.:/ ")).any(word => sounds_like_lock(word))
}

// The field's name or the key that has lock in it, if any does.
pub fn lock_name(field: Field) -> Text? {
  if sounds_like_lock(field.name) { return field.name }
  :literal(key) =
    try field.keys.last_where(key => key is :literal(text) and is_lock_key(text)) else return none
  key.trim_chars("'")
}

// What was given to a constructor goes by the parameter's name. This is the object that keeps it or
// its container, with the attribute's name if that's another.
pub fn Objects.renamed(self, id: ObjectId) -> (ObjectId, Text)? {
  field = (try @get(id).home).field
  if field.owner is not :caller { return none }
  whole = try @path(id).last_where(each => @origin(each) is not :item(_, _))
  :attribute(owner, name) = @origin(whole) else return none
  if name.trim_chars("_") == field.name.trim_chars("_") { none } else { (owner, name) }
}

pub fn Objects.is_lock(self, id: ObjectId) -> Bool {
  object = @get(id)
  match object.kind {
    :lock(_) => true
    :unknown | :instance(_) => (object.home is some(home) and lock_name(home.field) is not none)
      or (@renamed(id) is some((_, name)) and sounds_like_lock(name))
    :foreign | :exit_stack | :holding(_) | :defined(_) | :external(_) => false
  }
}

// Another name for a lock is a lock too, whatever it's called.
pub fn Objects.take_for_lock(edit self, id: ObjectId) {
  if @get(id).kind is :unknown and @get(id).literal is none { @get(id).kind = :lock(:plain) }
}

// The objects that this one may be, if branches led to it, and otherwise itself.
pub fn Objects.options(self, id: ObjectId) -> List<ObjectId> {
  reachable([id], each => if @origin(each) is :either(a, b) { [a, b] } else { [] })
    .keys()
    .filter(each => @origin(each) is not :either(_, _))
}

pub fn Objects.place(self, id: ObjectId, take text: Text) -> Place {
  Place { path: @path(id), text }
}

pub fn Objects.publish(edit self, id: ObjectId) {
  for each in if @is_lock(id) { [id] + @options(id) } else { [id] } {
    root = @path(each)[0]
    if @is_private(root) and @get(root).literal is none { @records[root].sharing = :published }
  }

  if @get(id).inner_lock is some(inner) { @publish(inner) }
}

// What a decorator has made is there for every call of its wrapper, just as it was left.
pub fn Objects.publish_all(edit self) {
  for id in 0..@count() {
    if @origin(id) is :made(_, _) { @publish(id) }
  }

  @lasting_loans = @count()
}

pub fn Objects.is_kept_in(self, id: ObjectId, variable: Origin) -> Bool {
  @kept_at(id) is some(place) and @origin(place) == variable
}

// A variable is the surest place for other tasks to find it, and otherwise the first is kept.
pub fn Objects.keep(edit self, id: ObjectId, place: ObjectId) {
  if @origin(id) is not :made(_, _) { return }
  if @kept_at(id) is some(before)
      and (@origin(before) is :variable(_, _) or @origin(place) is not :variable(_, _)) {
    return
  }

  @records[id].kept_at = place
}

// Notes that the objects from `first` on were met in a loop.
pub fn Objects.repeat_from(edit self, first: ObjectId) {
  for edit record in @records[first..] {
    if record.origin is :unknown | :made(_, _) | :returned(_, _) { record.is_repeated = true }
  }
}

// What an object is worked out from, and where it's kept if it's new.
pub fn Objects.inputs(self, id: ObjectId) -> List<ObjectId> {
  var inputs = @origin(id).inputs()
  if @kept_at(id) is some(place) { inputs.push(place) }
  inputs
}

pub fn Objects.behind(self, start: [ObjectId]) -> Set<ObjectId> {
  reachable(start, id => @inputs(id))
}

// Whether it's one object in each run of the task.
pub fn Objects.is_single(self, id: ObjectId) -> Bool {
  reachable([id], each => if @origin(each) is :made(_, _) | :returned(_, _) {
    []
  } else {
    @inputs(each)
  }).all(each => not @is_repeated(each) and @origin(each) is not :item(_, none))
}

// A root that's like no other.
pub fn Objects.fresh(
  edit self,
  sharing: Sharing,
  take object: Object = Object {},
  take origin: Origin = :unknown,
) -> ObjectId {
  id = @records.size
  @records.push(Record { object, origin, path: [id], sharing, original: id })
  id
}

// A root that's the same whenever it has the same origin.
pub fn Objects.made(
  edit self,
  take origin: Origin,
  sharing: Sharing,
  take object: Object = Object {},
  is_inside: Bool = false,
) -> ObjectId {
  key = (origin, is_inside)
  if @ids.get(key) is some(known) {
    if key.0 is :returned(_, _) { @records[known].is_repeated = true }
    return known
  }

  id = @fresh(sharing, object, key.0)
  @ids[key] = id
  id
}

pub fn Objects.constant(edit self, text: Str) -> ObjectId {
  @made(:literal(text), :private, Object { literal: text })
}

pub fn Objects.attribute(edit self, owner: ObjectId, name: Str, take object: Object) -> ObjectId {
  @inside(owner, :attribute(owner, name), object)
}

// Stands for an attribute's name where the loan is one of a container's items.
pub const an_item = "[]"

// A task's own object may be given another to keep, as a constructor often is. Of several, it's the
// one that other tasks can affect that matters.
pub fn Objects.lend(edit self, owner: ObjectId, name: Str, object: ObjectId) {
  if not @is_own(owner) or @get(object).literal is not none { return }

  place = (@records[owner].original, copy name)
  if @loans.get(place) is some(before) and @openness(before) > @openness(object) { return }
  @loans[place] = object
}

fn Objects.openness(self, id: ObjectId) -> Int { Int(@sharing(@records[id].original)) }

// The object that's in a private one's attribute, if other tasks can reach it.
pub fn Objects.lent(self, owner: ObjectId, name: Str) -> ObjectId? {
  if not @is_private(owner) and owner >= @lasting_loans { return none }
  object = try @loans.get((@records[owner].original, name))
  if @is_private(object) { none } else { object }
}

// With no key, this stands for each of the container's items.
pub fn Objects.item(edit self, container: ObjectId, key: ObjectId?) -> ObjectId {
  kind = @get(container).kind.element()
  if @is_private(container) {
    // The container is this run's own, but what was put in it may not be.
    return @get(container).element else @made(:item(container, key), :shared, Object { kind })
  }

  var cells = @item_cells(container, key)
  id = @inside(container, :item(container, key), Object { kind, home: cells.pop() })
  for cell in cells { @get(id).other_names.push_unique(cell.field) }
  id
}

// The container that this is a copy or a view of, or else itself.
pub fn Objects.source_of_items(self, container: ObjectId) -> ObjectId {
  inside = reachable([container], id => [@get(id).element].filter_map(element => element))
  if inside.size > 1 and @origin(inside.key_at(inside.size - 1)) is :item(source, none) {
    source
  } else {
    container
  }
}

// What other tasks call an item, if they can reach it. Its usual name comes last.
pub fn Objects.item_cells(self, container: ObjectId, key: ObjectId?) -> List<Cell> {
  written = if key is some(id) and @get(id).literal is some(text) {
    Key.literal(text)
  } else {
    :computed
  }

  @homes(container).map(home => Cell {
    ..home,
    field: home.field.item(written),
    container,
    key,
    is_own: @is_own(container),
  })
}

fn Objects.homes(self, id: ObjectId) -> List<Cell> {
  if @is_private(id) { return [] }
  home = @get(id).home else return []
  @get(id).other_names.map(field => Cell { ..home, field }) + [home]
}

// Notes that other tasks may know `id` as they know `other`.
pub fn Objects.add_name(edit self, id: ObjectId, other: ObjectId) {
  if id == other { return }
  field = copy @get(other).home?.field else return
  @get(id).other_names.push_unique(field)
}

// What other tasks call a future's outcome. A new future also goes by the place that it was put in.
pub fn Objects.outcome_cells(self, future: ObjectId) -> List<Cell> {
  if @is_private(future) { return [] }
  [@kept_at(future), future].filter_map(id => id).flat_map(id => @homes(id)).map(home => {
    field = Field { ..home.field, is_outcome: true }
    Cell { ..home, field, container: future, key: none, is_own: @is_own(future) }
  })
}

pub fn Objects.inside(
  edit self,
  outer: ObjectId,
  take origin: Origin,
  take object: Object,
) -> ObjectId {
  id = @made(origin, :shared, object, is_inside: true)
  @records[id].path = @path(outer) + [id]
  @records[id].original = @original_in(outer, @origin(id)) else id
  id
}

fn Objects.original_in(self, outer: ObjectId, place: Origin) -> ObjectId? {
  whole = @records[outer].original
  if not @is_own(outer) { return whole }

  given = match place {
    :attribute(_, name) | :variable(_, name) => @loans.get((whole, name))
    else => @get(whole).element else @loans.get((whole, an_item))
  }

  @records[try given].original
}

// The object that stands for a value which may be either. It's the one that other tasks can
// affect more, so that `found or None` is still what was found. But what may be a lock isn't
// taken for that lock.
pub fn Objects.either(edit self, a: ObjectId, b: ObjectId) -> ObjectId {
  (main, other) = if @exposure(b) > @exposure(a) { (b, a) } else { (a, b) }
  may_not_lock = (@is_lock(a) or @is_lock(b)) and not @get(other).is_default()
  if a == b or (@exposure(main) > @exposure(other) and not may_not_lock) { return main }

  kind = clearest([@get(a).kind, @get(b).kind])
  @made(:either(a, b), @sharing(main), Object { ..@get(main), kind, literal: none })
}

fn Objects.exposure(self, id: ObjectId) -> Int {
  object = @get(id)
  if object.is_default() { return 0 }
  if @is_private(id) {
    return if object.element is none { 1 } else { 2 }
  }

  if object.home is none { 3 } else { 4 }
}
