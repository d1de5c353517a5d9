import ./steps { cell, lock, courier_read, courier_write, straight_task }

fn read_of(take path: List<ObjectId>, known: Size = 1) -> Read {
  Read { ..courier_read(), place: Place { path, text: "" }, known }
}

test "a read is repeated by looking up the same field of the same object" {
  expect read_of([0, 1]).repeats(read_of([0, 1]))
  expect read_of([0, 1, 2]).repeats(read_of([0, 1]))
  expect not read_of([5, 6]).repeats(read_of([0, 1]))
  expect not read_of([0, 1]).repeats(read_of([0, 1, 2]))
  expect not read_of([0, 1], known: 2).repeats(read_of([0, 1]))
  expect read_of([0, 1], known: 2).repeats(read_of([0, 1], known: 2))
}

test "a call that's too deep checks again only if it can reach the data and checks its field" {
  parcel = courier_read()
  global = Read { ..parcel, cells: [Cell { field: Field { owner: :scope(0), name: "courier" } }] }
  call = DeepCall { function: 0, objects: [0], checks: [cell("size").field, cell("courier").field] }
  expect call.may_check(parcel)
  expect not DeepCall { ..call, objects: [9] }.may_check(parcel)
  expect not DeepCall { ..call, checks: [cell("size").field] }.may_check(parcel)
  expect not call.may_check(global)
  expect DeepCall { function: 0, objects: [], checks: [global.cells[0].field] }.may_check(global)
}

test "a write settles a read of its own object only" {
  expect courier_write().settles(courier_read())
  expect not courier_write().settles(read_of([5, 6]))
}

test "a lock has to be the same one on both sides" {
  data = courier_read().cells[0]
  expect is_locked_out(courier_write([lock("a"), lock("b")]), data, [lock("b")])
  expect not is_locked_out(courier_write([lock("a")]), data, [lock("b")])
  expect not is_locked_out(courier_write([lock("a")]), data, [])
  expect not is_locked_out(courier_write(), data, [lock("a")])
}

test "one parcel's lock doesn't stand in for another's" {
  data = courier_read().cells[0]
  own = Lock { cell: Cell { ..cell("lock"), holder: 0 } }
  other = Lock { cell: Cell { ..cell("lock"), holder: 9 } }
  expect is_locked_out(courier_write([own]), data, [own])
  expect not is_locked_out(courier_write([other]), data, [own])
}

test "each way of relying on a read" {
  var task = straight_task([
    :read(courier_read()),
    :write(courier_write()),
    :read(read_of([0, 1, 2])),
    :call([0]),
    :call([9]),
    :read(courier_read()),
  ])

  expect List.filled_by(6, at => task.reliance(at, 0))
    == [none, :overwrites, :reaches_into, :acts, none, none]

  task.steps[1].guards = []
  expect task.reliance(1, 0) is none
  task.steps[1].inputs = [0]
  expect task.reliance(1, 0) == :writes_back
}
