// Small hand-made tasks, for the tests of the rules. Object 0 is a parcel and 1 is its courier.
import ./field { Field }
import ./lock { Lock }
import ./task { Cell, Event, Place, Read, Site, Step, Task, Write }

pub fn cell(name: Str) -> Cell { Cell { field: Field { owner: :some_object, name } } }

pub fn lock(name: Str) -> Lock { Lock { cell: cell(name) } }

pub fn courier_read() -> Read {
  place = Place { path: [0, 1], text: "parcel.courier" }
  Read { place, cells: [Cell { ..cell("courier"), holder: 0 }], is_checked: true }
}

pub fn courier_write(take locks: List<Lock> = []) -> Write {
  Write { place: courier_read().place, cell: courier_read().cells[0], locks }
}

// The events run in order, and all but the first are guarded by the first.
pub fn straight_task(events: [Event]) -> Task {
  steps = List.filled_by(events.size, at => Step {
    event: events[at],
    site: Site { file: 0, line: at + 1, function: "dispatch" },
    next: if at + 1 < events.size { [at + 1] } else { [] },
    guards: if at > 0 { [0] } else { [] },
  })

  Task { name: "dispatch", steps, overlaps_itself: true }
}
