import ./steps { lock, courier_read, courier_write, straight_task }
import ./task { Event, Read }

// The task reads, pauses, does `between` and then claims the parcel, as does its second run.
fn passes(take between: Event, take pause: Event = :pause([])) -> Bool {
  task = straight_task([:read(courier_read()), pause, between, :write(courier_write([lock("a")]))])
  Race { task: 0, trail: [0, 1, 2, 3], pause: 1, rival: 0, write: 3 }.is_real([task])
}

test "a check, a pause and a claim are a race" {
  expect passes(:junction)
  expect passes(:read(Read { ..courier_read(), is_checked: false }))
  expect passes(:junction, pause: :pause([lock("b")]))
}

test "a second check, an earlier claim, a common lock or no pause rules it out" {
  expect not passes(:read(courier_read()))
  expect not passes(:write(courier_write()))
  expect not passes(:junction, pause: :pause([lock("a")]))
  expect not passes(:junction, pause: :junction)
}

test "a story that the code doesn't allow is refused" {
  task = straight_task([:read(courier_read()), :pause([]), :junction, :write(courier_write())])
  race = Race { task: 0, trail: [0, 1, 2, 3], pause: 1, rival: 0, write: 3 }
  expect race.is_real([task])
  expect not race.is_real([Task { ..task, overlaps_itself: false }])
  expect not Race { ..race, trail: [0, 1, 3] }.is_real([task])
  expect not Race { ..race, trail: [0, 1, 2] }.is_real([task])
  expect not Race { ..race, write: each(0, 9) }.is_real([task])
}
