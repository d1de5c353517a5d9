import ./steps { cell }

test "the same key gives the same item, and another key doesn't" {
  var objects = Objects()
  stock = objects.fresh(:shared, Object { home: cell("stock") })
  (pen, ink) = (objects.constant("'pen'"), objects.constant("'ink'"))
  pens = objects.item(stock, pen)
  expect objects.item(stock, objects.constant("'pen'")) == pens and objects.item(stock, ink) != pens
  expect objects.path(pens) == [stock, pens]
  expect objects.get(pens).home?.field == cell("stock").field.item(:literal("'pen'"))
}

test "publishing an object publishes what's inside it" {
  var objects = Objects()
  parcel = objects.fresh(:private)
  stops = objects.attribute(parcel, "stops", Object { home: cell("stops") })
  expect objects.item_cells(stops, none).is_empty()
  objects.publish(parcel)
  expect objects.item_cells(stops, none).last()?.is_own == true
}

test "a shared object wins over a default" {
  var objects = Objects()
  (parcel, nothing) = (objects.fresh(:shared), objects.constant("None"))
  expect objects.either(nothing, parcel) == parcel and objects.either(parcel, nothing) == parcel
  expect objects.get(objects.either(nothing, objects.constant("1"))).literal is none
}

test "an object remembers what it was picked by" {
  var objects = Objects()
  (locks, parcel) = (objects.fresh(:shared), objects.fresh(:shared, origin: :parameter("parcel")))
  id = objects.attribute(parcel, "id", Object {})
  lock = objects.item(locks, id)
  expect objects.origin(lock).inputs() == [locks, id]
  expect objects.origin(id) == :attribute(parcel, "id") and objects.origin(parcel).inputs() == []
}
