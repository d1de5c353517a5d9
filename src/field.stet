// Names for shared data that mean the same in every task, and when two of them may be one thing.

pub type Owner =
  | instance(List<Size>)  // an object of a class, which is listed first and then its ancestors
  | some_object           // an object whose class isn't known
  | scope(Size)           // a module or a function, whose variable this is
  | caller                // nothing is known but the name of the parameter that it came in by

pub type Key = literal(Text) | computed

// `self.stock[name]` is the field stock, with one key.
pub data Field { owner: Owner, name: Text, keys: List<Key> = [] }

pub fn Field.item(self, take key: Key) -> Field { Field { ..self, keys: @keys + [key] } }

// Returns false only if the code shows that these are different data.
pub fn Field.may_be(self, other: Field) -> Bool {
  if @owner is :caller or other.owner is :caller {
    // A dict that's passed in may be any record that has the same key.
    if @record_key() is some(key) and other.record_key() == key { return true }
    return @bare_name() == other.bare_name() and keys_may_match(@keys, other.keys)
  }

  @name == other.name
    and owners_may_match(@owner, other.owner)
    and keys_may_match(@keys, other.keys)
}

// Writes are indexed by these.
pub fn Field.labels(self) -> List<Text> {
  var labels = @specific_labels() + ["any {@bare_name()}"]
  if @owner is not :instance(_) { labels.push("classless {@bare_name()}") }
  labels
}

// Between them, these find every field that may be this one, and few of other classes.
pub fn Field.search_labels(self) -> List<Text> {
  group = if @owner is :instance(_) { "classless" } else { "any" }
  @specific_labels() + ["{group} {@bare_name()}"]
}

fn Field.specific_labels(self) -> List<Text> {
  var labels = List<Text>()
  if @owner is :instance(lineage) { labels = lineage.map(class => "{class} {@name}") }
  if @record_key() is some(key) { labels.push(key) }
  labels
}

fn Field.bare_name(self) -> Str { @name.trim_chars("_") }

fn Field.record_key(self) -> Text? {
  :literal(key) = try @keys.last() else return none
  if key.starts_with("'") { key } else { none }
}

fn owners_may_match(a: Owner, b: Owner) -> Bool {
  match (a, b) {
    (:instance(ours), :instance(theirs)) => descends(ours, theirs) or descends(theirs, ours)
    (:instance(_), :some_object) | (:some_object, :instance(_)) => true
    else => a == b
  }
}

fn descends(lineage: [Size], ancestor: [Size]) -> Bool {
  ancestor.first() is some(class) and lineage.has(class)
}

fn keys_may_match(ours: [Key], theirs: [Key]) -> Bool {
  if ours.size != theirs.size { return false }
  for at, key in ours {
    if key is :literal(_) and theirs[at] is :literal(_) and key != theirs[at] { return false }
  }

  true
}
