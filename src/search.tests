import ./steps { lock, courier_read, courier_write, straight_task }
import ./task { Event }

type Move = check | look | claim_it | pause | pause_with_a | pause_with_b
type Moves = List<Move> where it.size <= 8

fn event_of(move: Move) -> Event {
  match move {
    :check => :read(courier_read())
    :look => :read(Read { ..courier_read(), is_checked: false })
    :claim_it => :write(Write { ..courier_write(), is_setup: true })
    :pause => :pause([])
    :pause_with_a => :pause([lock("a")])
    :pause_with_b => :pause([lock("b")])
  }
}

test "the search finds a race whenever some walk through the graph is one" (
  moves: Moves,
  jumps: [(u8, u8); 2],
) {
  var reader = straight_task([Event.read(courier_read())] + moves.map(move => event_of(move)))
  size = reader.steps.size
  for (from, to) in jumps { reader.steps[Int(from) % size].next.push(Int(to) % size) }
  tasks = [reader, straight_task([:write(courier_write([lock("a")]))])]

  // Try every walk. A shortest race visits no step more than twice.
  var walks: List<List<StepId>> = [[0]], is_any_real = false
  while walks.pop() is some(trail) {
    for pause in 0..trail.size {
      if Race { task: 0, trail, pause, rival: 1, write: 0 }.is_real(tasks) { is_any_real = true }
    }

    for next in Set.of(tasks[0].steps[trail[trail.size - 1]].next) {
      if next != 0 and trail.count(id => id == next) < 2 { walks.push(trail + [next]) }
    }
  }

  expect find_races(tasks).size == if is_any_real { 1 } else { 0 }
}

test "a write of the field is named before a call that comes sooner" {
  task = straight_task([:read(courier_read()), :pause([]), :call([0]), :write(courier_write())])
  expect find_races([task]) == [Race { task: 0, trail: [0, 1, 2, 3], pause: 1, rival: 0, write: 3 }]
}

test "two tasks that run the same lines give one race" {
  task = straight_task([:read(courier_read()), :pause([]), :write(courier_write())])
  expect find_races([task, task]).size == 1
}

test "a call on the way to another check isn't an action" {
  writer = straight_task([:write(courier_write())])
  events: List<Event> = [:read(courier_read()), :pause([]), :call([0])]
  expect find_races([straight_task(events), writer]).size == 1
  expect find_races([straight_task(events + [:read(courier_read())]), writer]).is_empty()
}
