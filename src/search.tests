import ./project { File }
import ./steps { cell, lock, courier_read, courier_write, straight_task }
import ./syntax { Source }
import ./task { Cell, Event, Place }

// The hand-made tasks are all in the first lines of one file.
fn findings_of(tasks: [Task], marks: Marks = Set()) -> Findings {
  source = Source { lines: List.filled(9, "pass"), scopes: [], exprs: [], blocks: [] }
  find_races(tasks, marks, Layout([File { path: "a.py", source }]))
}

type Move = check | look | claim_it | pause | pause_with_a | pause_with_b
type Moves = List<Move> where it.size <= 8

fn event_of(move: Move) -> Event {
  match move {
    :check => :read(courier_read())
    :look => :read(Read { ..courier_read(), is_checked: false })
    :claim_it => :write(Write { ..courier_write(), is_noncompeting: true })
    :pause => :pause([])
    :pause_with_a => :pause([lock("a")])
    :pause_with_b => :pause([lock("b")])
  }
}

test "the search finds a race whenever some walk through the graph is one" (
  moves: Moves,
  jumps: [(u8, u8); 2],
) {
  var reader = straight_task([Event.read(courier_read())] + moves.map(move => event_of(move)))
  size = reader.steps.size
  for (from, to) in jumps { reader.steps[Int(from) % size].next.push(Int(to) % size) }
  tasks = [reader, straight_task([:write(courier_write([lock("a")]))])]

  // Try every walk. A shortest race visits no step more than twice.
  var walks: List<List<StepId>> = [[0]], is_any_real = false
  while walks.pop() is some(trail) {
    for pause in 0..trail.size {
      if Race { task: 0, trail, pause, rival: 1, write: 0 }.is_real(tasks) { is_any_real = true }
    }

    for next in Set.of(tasks[0].steps[trail[trail.size - 1]].next) {
      if next != 0 and trail.count(id => id == next) < 2 { walks.push(trail + [next]) }
    }
  }

  expect findings_of(tasks).unmarked.size == if is_any_real { 1 } else { 0 }
}

test "a write of the field is named before a call that comes sooner" {
  task = straight_task([:read(courier_read()), :pause([]), :call([0]), :write(courier_write())])
  expect findings_of([task]).unmarked
    == [Race { task: 0, trail: [0, 1, 2, 3], pause: 1, rival: 0, write: 3 }]
}

test "two tasks that run the same lines give one race" {
  task = straight_task([:read(courier_read()), :pause([]), :write(courier_write())])
  expect findings_of([task, task]).unmarked.size == 1
}

test "a call on the way to another check isn't an action" {
  writer = straight_task([:write(courier_write())])
  events: List<Event> = [:read(courier_read()), :pause([]), :call([0])]
  expect findings_of([straight_task(events), writer]).unmarked.size == 1
  expect findings_of([straight_task(events + [:read(courier_read())]), writer]).unmarked.is_empty()
}

// The rest compares the search with trying everything, among several tasks that share their lines.

// Object 0 is the task's own if it's a worker, and 5 is another.
table Datum     | holder: Size | id: Size | field: Str {
  own_courier   | 0            | 1        | "courier"
  own_van       | 0            | 2        | "van"
  other_courier | 5            | 6        | "courier"
}

type Held = nothing | a | b
type Deed = checks(Datum) | keeps(Datum) | waits(Held) | writes(Datum, Held) | calls
type Role = once | many_times | worker

// Steps on one line stand for a helper that several tasks call.
data Line { deed: Deed, is_on_second_line: Bool = false, can_skip_next: Bool = false }
type Lines = List<Line> where it.size <= 5

data Script {
  lines: Lines,
  role: Role,
  is_loop: Bool = false,
  makes_its_data: Bool = false,
  is_noncompeting: Bool = false,
}

type Scripts = List<Script> where it.size <= 5

fn Deed.event(self, is_own: Bool, is_noncompeting: Bool) -> Event {
  match self {
    :checks(datum) | :keeps(datum) => :read(Read {
      place: Place { path: [datum.holder, datum.id], text: datum.name },
      cells: [Cell { ..cell(datum.field), holder: datum.holder, is_own }],
      is_checked: self is :checks(_),
    })
    :writes(datum, held) => :write(Write {
      place: Place { path: [datum.holder, datum.id], text: datum.name },
      cell: Cell { ..cell(datum.field), holder: datum.holder, is_own },
      locks: if held is :nothing { [] } else { [lock(held.name)] },
      is_noncompeting,
    })
    :waits(held) => :pause(if held is :nothing { [] } else { [lock(held.name)] })
    :calls => :call([0])
  }
}

// Each step is guarded by the checks above it, and given the values that were kept above it. In a
// loop, those below it count too.
fn Script.task(self) -> Task {
  var steps = List<Step>()
  for at, line in @lines {
    var next: List<StepId> = if line.can_skip_next { [at + 1, at + 2] } else { [at + 1] }
    next.retain(id => id < @lines.size)
    if @is_loop and at == @lines.size - 1 { next.push(0) }

    earlier = List.filled_by(if @is_loop { @lines.size } else { at }, id => StepId(id))
    steps.push(Step {
      event: line.deed.event(@makes_its_data, @is_noncompeting),
      site: Site { file: 0, line: if line.is_on_second_line { 2 } else { 1 }, function: "helper" },
      next,
      guards: earlier.filter(id => @lines[id].deed is :checks(_)),
      inputs: earlier.filter(id => @lines[id].deed is :keeps(_)),
    })
  }

  Task {
    name: "",
    steps,
    overlaps_itself: @role is not :once,
    own_object: if @role is :worker { 0 } else { none },
  }
}

// The walks from `start` that don't come back to `fact`. A shortest race visits no step more than
// twice.
fn walks_from(steps: [Step], start: StepId, fact: StepId) -> List<List<StepId>> {
  var walks: List<List<StepId>> = [[start]], done = 0
  while done < walks.size {
    trail = copy walks[done]
    done += 1
    for next in steps[trail[trail.size - 1]].next {
      if next != fact and trail.count(id => id == next) < 2 { walks.push(trail + [next]) }
    }
  }

  walks
}

// NOTES.md leaves out an action that prepares for another check, and a write of a fresher value.
fn is_left_out(race: Race, task: Task, read: Read) -> Bool {
  action = task.steps[race.action_id()]
  match task.reliance(race.action_id(), race.read_id()) {
    some(:acts | :reaches_into) => walks_from(task.steps, race.action_id(), race.read_id())
      .any(walk => walk.any(id => id > race.read_id() and task.steps[id].checks_again(read)))
    some(:writes_back) => race.trail[race.pause..].any(
      id => task.steps[id].event is :read(later)
        and action.event is :write(write)
        and ((later.place == read.place and action.inputs.has(id))
          or (later.is_checked and later.place == write.place))
    )
    else => false
  }
}

fn every_race_of(tasks: [Task], task: Size, read_id: StepId) -> List<Race> {
  var races = List<Race>()
  :read(read) = tasks[task].steps[read_id].event else return []
  for trail in walks_from(tasks[task].steps, read_id, read_id) {
    for pause, id in trail {
      if tasks[task].steps[id].event is not :pause(_) { continue }
      for rival, theirs in tasks {
        for write in 0..theirs.steps.size {
          race = Race { task, trail, pause, rival, write }
          if race.is_real(tasks) and not is_left_out(race, tasks[task], read) { races.push(race) }
        }
      }
    }
  }

  races
}

fn told(race: Race, tasks: [Task]) -> (Text, Int, Int) {
  steps = tasks[race.task].steps
  :write(write) = tasks[race.rival].steps[race.write].event else panic("a rival writes")
  (write.cell.field.name, steps[race.pause_id()].site.line, steps[race.action_id()].site.line)
}

fn expect_every_story(scripts: [Script]) {
  tasks = scripts.map(script => script.task())
  expect_stories(tasks, findings_of(tasks).unmarked, [1, 2])
}

fn expect_marks_to_part_them(scripts: [Script], marked_line: Int) {
  tasks = scripts.map(script => script.task())
  found = findings_of(tasks, Set.of([(Size(0), marked_line)]))
  expect_stories(tasks, found.marked, [marked_line])
  expect_stories(tasks, found.unmarked, [3 - marked_line])
  expect found.used_marks.is_empty() == found.marked.is_empty()
}

// `found` has to be all the findings of the reads on these lines, and no others.
fn expect_stories(tasks: [Task], found: [Race], lines: [Int]) {
  stories = found.map(race => told(race, tasks))
  expect Set.of(stories).size == found.size

  for task in 0..tasks.size {
    for read_id in 0..tasks[task].steps.size {
      is_wanted = lines.has(tasks[task].steps[read_id].site.line)
      real = if is_wanted { every_race_of(tasks, task, read_id) } else { [] }
      own = found.filter(race => race.task == task and race.read_id() == read_id)
      expect own.size <= 1 and own.all(race => real.has(race))
      expect real.is_empty() or real.any(race => stories.has(told(race, tasks)))
    }
  }
}

// Drawn scripts seldom race by themselves, so some are given a read, a pause and an action.
test "among many tasks, every read that races has its story told once" (
  others: Scripts,
  readers: [(Script, Datum, Bool, Held, Line); 2],
) {
  racers = readers.map(((script, datum, is_checked, held, last)) => {
    first = Line { deed: if is_checked { :checks(datum) } else { :keeps(datum) } }
    (between, rest) = (script.lines.first_items(1), script.lines.last_items(1))
    lines = [first]
      + copy between
      + [Line { ..last, deed: :waits(held) }]
      + copy rest
      + [Line { ..last, deed: :writes(datum, held) }]
    Script { ..script, lines }
  })

  expect_every_story(others)
  expect_every_story(others + racers)
  expect_marks_to_part_them(others + racers, each(1, 2))
}

fn script_of(role: Role, deeds: [Deed]) -> Script {
  Script { lines: deeds.map(deed => Line { deed }), role }
}

test "a write isn't lost behind like writes that can't race, wherever the reader is among them" {
  (checked, written) =
    (each(Datum.own_courier, :other_courier), each(Datum.own_courier, :other_courier))
  deeds: List<Deed> = [
    :checks(checked),
    :waits(:a),
    :writes(:own_courier, :nothing),
    :writes(written, :nothing),
  ]
  reader = Script { ..script_of(each(Role.all), deeds), makes_its_data: each(false, true) }

  writer = script_of(:once, [:writes(:own_courier, :nothing)])
  writers = [
    writer,
    Script { ..writer, role: :worker },
    Script { ..writer, makes_its_data: true },
    Script { ..writer, is_noncompeting: true },
    script_of(:many_times, [:writes(:own_courier, :a)]),
    script_of(:many_times, [:writes(:own_van, :nothing)]),
  ]

  for first in writers {
    for second in writers {
      for third in writers {
        for at in 0..=3 {
          var scripts: List<Script> = [first, second, third]
          scripts.insert(at, reader)
          expect_every_story(scripts)
        }
      }
    }
  }
}
