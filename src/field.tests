fn courier(take owner: Owner) -> Field { Field { owner, name: "courier" } }

test "an attribute is shared along a line of inheritance, but not between siblings" {
  parcel = courier(:instance([1]))
  express = courier(:instance([2, 1]))
  letter = courier(:instance([3, 1]))
  expect parcel.may_be(express) and letter.may_be(parcel)
  expect not express.may_be(letter)
  expect courier(:some_object).may_be(letter)
  expect not parcel.may_be(Field { ..parcel, name: "weight" })
}

test "a variable belongs to one scope" {
  expect courier(:scope(1)).may_be(courier(:scope(1)))
  expect not courier(:scope(1)).may_be(courier(each(Owner.scope(2), :some_object, :instance([1]))))
}

test "items differ only if both keys are written out" {
  stock = courier(:scope(1))
  expect stock.item(:literal("'a'")).may_be(stock.item(:computed))
  expect not stock.item(:literal("'a'")).may_be(stock.item(:literal("'b'")))
  expect not stock.item(:computed).may_be(stock)
}

test "a parameter is matched by its name, or as a record by its key" {
  cache = Field { owner: :caller, name: "cache", keys: [:computed] }
  expect cache.may_be(Field { owner: :instance([1]), name: "_cache", keys: [:computed] })
  expect not cache.may_be(Field { ..cache, name: "seen" })

  record = Field { owner: :caller, name: "parcel", keys: [:literal("'courier'")] }
  expect record.may_be(Field { owner: :scope(0), name: "all", keys: [:computed] + record.keys })
}

// Few names and keys, so that generated fields often match.
table Name | text: Str {
  plain    | "a"
  private  | "_a"
  other    | "b"
}

fn field_of(take owner: Owner, name: Name, keys: [Name?]) -> Field {
  as_keys = keys.last_items(2)
    .map(key => if key is some(k) { Key.literal("'{k.text}'") } else { :computed })
  Field { owner, name: name.text, keys: as_keys }
}

test "matching goes both ways, and the labels find every match" (
  a: (Owner, Name, List<Name?>),
  b: (Owner, Name, List<Name?>),
) {
  ours = field_of(a.0, a.1, a.2)
  theirs = field_of(b.0, b.1, b.2)
  expect ours.may_be(theirs) == theirs.may_be(ours)
  expect not ours.may_be(theirs) or ours.search_labels().any(label => theirs.labels().has(label))
}
