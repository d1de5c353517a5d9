// Names for shared data that mean the same in every task, and when two of them may be one thing.

// A class, and then its ancestors and the mixins that some subclass has beside it.
pub type Kin = List<Size> where it.size > 0

pub type Owner =
  | instance(Kin)  // an object of a class
  | some_object    // an object whose class isn't known
  | scope(Size)    // a module or a function, whose variable this is
  | caller         // nothing is known but the name of the parameter that it came in by

pub type Key = literal(Text) | computed

// `self.stock[name]` is the field stock, with one key.
pub data Field {
  owner: Owner,
  name: Text,
  keys: List<Key> = [],
  is_outcome: Bool = false,  // whether it stands for how the future that's kept there has ended
}

pub fn Field.item(self, take key: Key) -> Field { Field { ..self, keys: @keys + [key] } }

// Returns false only if the code shows that these are different data.
pub fn Field.may_be(self, other: Field) -> Bool {
  claim result == may_be_one(self, other)

  if @is_outcome != other.is_outcome { return false }
  if @owner is :caller or other.owner is :caller {
    // A dict that's passed in may be any record that has the same key.
    if @record_key() is some(key) and other.record_key() == key { return true }
    return @bare_name() == other.bare_name() and keys_may_match(@keys, other.keys)
  }

  @name == other.name
    and owners_may_match(@owner, other.owner)
    and keys_may_match(@keys, other.keys)
}

// The rule under "Shared data" in NOTES.md, for claims. It calls none of the code that it judges.
pub spec fn may_be_one(a: Field, b: Field) -> Bool {
  are_keys_apart = a.keys.size != b.keys.size or any at in 0..a.keys.size {
    a.keys[at] is :literal(ours) and b.keys[at] is :literal(theirs) and ours != theirs
  }

  is_same_item = a.name == b.name and not are_keys_apart
  a.is_outcome == b.is_outcome and match (a.owner, b.owner) {
    (:caller, _) | (_, :caller) => (a.name.trim_chars("_") == b.name.trim_chars("_")
        and not are_keys_apart)
      or (a.keys.last() is some(:literal(key))
        and key.starts_with("'")
        and b.keys.last() == a.keys.last())
    (:scope(_), _) | (_, :scope(_)) => is_same_item and a.owner == b.owner
    (:instance(ours), :instance(theirs)) =>
      is_same_item and (ours.has(theirs[0]) or theirs.has(ours[0]))
    (:some_object, _) | (_, :some_object) => is_same_item
  }
}

// A race isn't lost by a field being told from itself, or by which of two tasks is the reader.
pub proof fn matching_is_fair(a: Field, b: Field) {
  claim a.may_be(a)
  claim a.may_be(b) == b.may_be(a)
}

// Knowing less of an object's class, or of a key, never hides a race.
pub proof fn doubt_hides_nothing(a: Field, b: Field, key: Key, other_key: Key) {
  claim if a.may_be(b) and a.owner is :instance(_) { Field { ..a, owner: :some_object }.may_be(b) }
  claim if a.owner is not :caller and b.owner is not :caller and a.may_be(b) {
    a.item(:computed).may_be(b.item(other_key)) and a.item(key).may_be(b.item(key))
  }
}

pub type Label =
  | member(Size, Text)  // of a class that has this one among its kin
  | record_key(Text)
  | named(Text)
  | classless(Text)

// Writes are indexed by these.
pub fn Field.labels(self) -> List<Label> {
  claim every label: Label {
    if is_filed_under(self, label) { result.has(label) }
  }

  var labels = @specific_labels() + [Label.named(@bare_name())]
  if @owner is not :instance(_) { labels.push(:classless(@bare_name())) }
  labels
}

// Between them, these find every field that may be this one, and few of other classes.
pub fn Field.search_labels(self) -> List<Label> {
  claim every written: Field {
    if may_be_one(self, written) {
      any label in result { is_filed_under(written, label) }
    }
  }

  group: Label = if @owner is :instance(_) {
    :classless(@bare_name())
  } else {
    :named(@bare_name())
  }

  @specific_labels() + [group]
}

pub spec fn is_filed_under(field: Field, label: Label) -> Bool {
  match label {
    :member(class, name) => name == field.name and field.owner is :instance(kin) and kin.has(class)
    :record_key(key) =>
      key.starts_with("'") and field.keys.last() is some(:literal(last)) and last == key
    :named(name) => name == field.name.trim_chars("_")
    :classless(name) => name == field.name.trim_chars("_") and field.owner is not :instance(_)
  }
}

fn Field.specific_labels(self) -> List<Label> {
  var labels = List<Label>()
  if @owner is :instance(kin) { labels = kin.map(class => Label.member(class, @name)) }
  if @record_key() is some(key) { labels.push(:record_key(key)) }
  labels
}

fn Field.bare_name(self) -> Str { @name.trim_chars("_") }

fn Field.record_key(self) -> Text? {
  :literal(key) = try @keys.last() else return none
  if key.starts_with("'") { key } else { none }
}

fn owners_may_match(a: Owner, b: Owner) -> Bool {
  match (a, b) {
    (:instance(ours), :instance(theirs)) => is_kin(ours, theirs) or is_kin(theirs, ours)
    (:instance(_), :some_object) | (:some_object, :instance(_)) => true
    else => a == b
  }
}

fn is_kin(ours: Kin, theirs: Kin) -> Bool { ours.has(theirs[0]) }

fn keys_may_match(ours: [Key], theirs: [Key]) -> Bool {
  if ours.size != theirs.size { return false }
  for at, key in ours {
    if key is :literal(_) and theirs[at] is :literal(_) and key != theirs[at] { return false }
  }

  true
}
