// Follows each fact through its task, looking for a pause in which it can go stale.
part search_rules
part search_proofs

import ./field { Field, Label, is_filed_under, may_be_one }
import ./layout { Layout }
import ./lock { Hold, Lock, are_one_lock, is_hold_of, like_holds_protect_alike }
import ./marks { Marks }
import ./race { Race, is_race, is_walk }
import ./task {
  Read, Reliance, Site, Step, StepId, Task, Write, hold_one_lock, is_own_rival, is_own_write_of,
  is_read_again, is_second_check, is_spoiled_by, predecessors, reliance_by_rule, is_only_use,
}

data Rival { task: Size, step: StepId, write: read Write }

pub data Findings {
  unmarked: List<Race>,
  marked: List<Race>,
  used_marks: Marks,  // with those whose reads only share one of the marked findings
}

// Returns at most one race for each read, in the order of the code. It returns the same findings
// wherever there are lines that the layout leaves out.
pub fn find_races(tasks: [Task], marks: Marks, layout: Layout) -> Findings {
  // **Nothing made up.** No race is returned that the check hasn't passed.
  claim every race in result.unmarked { is_race(race, tasks) }
  claim every race in result.marked { is_race(race, tasks) }

  // **A mark accepts the findings of its own line,** and no others.
  claim every race in result.unmarked { not is_marked(race, tasks, marks) }
  claim every race in result.marked { is_marked(race, tasks, marks) }

  // **Nothing missed.** If a read has a plain race, the story of one of its races is told. Unless
  // that very read is marked, it's told among the unmarked findings.
  claim every race: Race {
    if is_plain_race(race, tasks) and not is_marked(race, tasks, marks) {
      is_told_of(race, tasks, result.unmarked)
    }
  }

  claim every race: Race {
    if is_plain_race(race, tasks) and is_marked(race, tasks, marks) {
      is_told_of(race, tasks, result.marked) and is_marked(race, tasks, result.used_marks)
    }
  }

  // **A mark that's used has a race.**
  claim every mark in result.used_marks {
    marks.has(mark) and any race: Race { is_race(race, tasks) and line_of(race, tasks) == mark }
  }

  // **Nothing twice.**
  claim tell_each_story_once(tasks, result.unmarked), tell_each_story_once(tasks, result.marked)

  races = propose(tasks, layout)
  if not races.all(race => race.is_real(tasks)) { panic("the search made up a race") }

  // They're parted first, so that a marked read can't stand for an unmarked one.
  marked = races.filter(race => marks.has(read_line(race, tasks)))
  unmarked = races.filter(race => not marks.has(read_line(race, tasks)))
  prove every race: Race {
    if is_plain_race(race, tasks) {
      if is_marked(race, tasks, marks) {
        is_proposed(race, marked)
      } else {
        is_proposed(race, unmarked)
      }
    }
  }

  Findings {
    unmarked: distinct(tasks, unmarked),
    marked: distinct(tasks, marked),
    used_marks: read_lines(marked, tasks),
  }
}

fn read_lines(races: [Race], tasks: [Task]) -> Marks {
  claim every race in races { is_marked(race, tasks, result) }
  claim every line in result {
    any race in races { line_of(race, tasks) == line }
  }

  var lines = Marks()
  for race in races { lines.add(read_line(race, tasks)) }
  lines
}

fn read_line(race: Race, tasks: [Task]) -> (Size, Int) {
  claim line_of(race, tasks) == result

  site = tasks[race.task].steps[race.read_id()].site
  (site.file, site.line)
}

fn propose(tasks: [Task], layout: Layout) -> List<Race> {
  claim every race: Race {
    if is_plain_race(race, tasks) { is_proposed(race, result) }
  }

  writes = writes_by_label(tasks)
  var races = List<Race>()
  for task_id in 0..tasks.size {
    invariant every race: Race {
      if is_plain_race(race, tasks) and race.task < task_id { is_proposed(race, races) }
    }

    races.append(races_in(tasks, task_id, writes, layout))
  }

  races
}

fn races_in(tasks: [Task], task_id: Size, writes: Index, layout: Layout) -> List<Race> {
  proved require is_index_of(tasks, writes)
  claim every race: Race {
    if is_plain_race(race, tasks) and race.task == task_id { is_proposed(race, result) }
  }

  task = tasks[task_id]
  if not task.steps.any(step => step.event is :pause(_)) { return [] }

  outline = Outline {
    task: task_id,
    comes_from: predecessors(task.steps),
    loops: loops_of(task),
    layout,
  }

  var races = List<Race>()
  depending = dependents(task)
  for read_id, actions in depending {
    invariant every race: Race {
      if is_plain_race(race, tasks) and race.task == task_id and not _rest.has(race.trail[0]) {
        is_proposed(race, races)
      }
    }

    races.push(best_race(tasks, outline, read_id, actions, writes) else continue)
  }

  races
}

// What the searches from all of a task's reads have in common.
data Outline {
  task: Size,
  comes_from: List<List<StepId>>,
  loops: List<(StepId, StepId)>,
  layout: read Layout,
}

fn best_race(
  tasks: [Task],
  outline: Outline,
  read_id: StepId,
  actions: [StepId],
  writes: Index,
) -> Race? {
  proved require is_index_of(tasks, writes)
  claim if result is some(race) { is_of_read(race, outline.task, read_id) }
  claim every race: Race {
    if is_plain_race(race, tasks)
        and is_of_read(race, outline.task, read_id)
        and actions.has(race.trail[race.trail.size - 1]) {
      result is not none
    }
  }

  // Fewer writes matter to an action that only uses what was read, so those are searched apart.
  using = race_of(tasks, outline, read_id, actions, true, writes)
  other = race_of(tasks, outline, read_id, actions, false, writes) else return using
  if using is some(race) and rank(race, tasks) < rank(other, tasks) { using } else { other }
}

// The most telling action comes first, and then the earliest.
fn rank(race: Race, tasks: [Task]) -> (Int, StepId) {
  reliance =
    tasks[race.task].reliance(race.action_id(), race.read_id()) else panic("a race has an action")
  (Int(reliance), race.action_id())
}

fn race_of(
  tasks: [Task],
  outline: Outline,
  read_id: StepId,
  dependents: [StepId],
  is_only_used: Bool,
  writes: Index,
) -> Race? {
  proved require is_index_of(tasks, writes)
  claim if result is some(race) { is_of_read(race, outline.task, read_id) }
  claim every race: Race {
    if is_sought(race, tasks, outline.task, read_id, is_only_used)
        and dependents.has(race.trail[race.trail.size - 1]) {
      result is not none
    }
  }

  (task_id, task) = (outline.task, tasks[outline.task])
  :read(read) = task.steps[read_id].event else panic("only reads are depended on")
  actions = dependents.filter(id => task.steps[id].only_uses(read) == is_only_used)
  if actions.is_empty() { return none }

  stake = read.at_stake(is_only_used)
  rivals = rivals_of(tasks, task_id, stake, writes)
  prove every race: Race {
    if is_sought(race, tasks, task_id, read_id, is_only_used) {
      task.steps[race.trail[race.pause]].event is :pause(held)
        and can_interrupt(tasks, (race.rival, race.write), PausedReader {
          reader: task_id,
          read: stake,
          held,
        })
        and any rival in rivals { is_spoiled_by(rival.write, stake, held) }
    }
  }

  if rivals.is_empty() { return none }

  fact = Fact {
    task,
    read_id,
    read,
    stake,
    rivals,
    loop_start: innermost_loop(outline.loops, read_id),
  }

  prove every race: Race {
    if is_sought(race, tasks, task_id, read_id, is_only_used) {
      fact.is_plain_trail_to(race.trail[race.trail.size - 1], race.trail, race.pause)
    }
  }

  trail = try fact.best_trail(actions, outline.comes_from)
  pause = fact.best_pause(trail)
  rival = fact.best_rival(tasks, trail[pause], trail[trail.size - 1], outline.layout)
  Race { task: task_id, trail, pause, rival: rival.0, write: rival.1 }
}

// All that decides whether a write can spoil a read, apart from which task makes it.
data Likeness { site: Site, field: Field, is_own: Bool, locks: List<Hold> }

type WriteId = (Size, StepId)           // a task, and one of its steps
type Index = Map<Label, List<WriteId>>  // by their fields' labels

// A helper's write turns up in every task that calls it. Two of those are enough, since one of them
// isn't the reader.
fn distinct_writes(tasks: [Task]) -> List<WriteId> {
  claim every t, task in tasks {
    every s in 0..task.steps.size { is_covered(tasks, result, t, s) }
  }

  var kept = List<WriteId>(), writers = Map<Likeness, List<WriteId>>()
  for task_id, task in tasks {
    invariant every t in 0..task_id {
      every s in 0..tasks[t].steps.size { is_covered(tasks, kept, t, s) }
    }

    invariant every likeness, alike in writers { are_stand_ins(tasks, kept, likeness, alike) }

    for id, step in task.steps {
      invariant every t in 0..task_id {
        every s in 0..tasks[t].steps.size { is_covered(tasks, kept, t, s) }
      }

      invariant every s in 0..id { is_covered(tasks, kept, task_id, s) }
      invariant every likeness, alike in writers { are_stand_ins(tasks, kept, likeness, alike) }

      :write(write) = step.event else continue
      if write.is_noncompeting { continue }

      edit alike = writers.get_or_insert(Likeness.of(write, step.site), [])
      if alike.size == 2 or alike.any(other => other.0 == task_id) { continue }

      // A worker's write to its own object can't stand for a like one to another object.
      if not task.owns(write.cell) or not task.overlaps_itself { alike.push((task_id, id)) }
      kept.push((task_id, id))
    }
  }

  kept
}

fn Likeness.of(write: Write, take site: Site) -> Likeness {
  claim describes(result, write)

  locks = write.locks.map(lock => lock.over(write.cell))
  Likeness { site, field: write.cell.field, is_own: write.cell.is_own, locks }
}

fn writes_by_label(tasks: [Task]) -> Index {
  claim is_index_of(tasks, result)

  var index = Index()
  kept = distinct_writes(tasks)
  for at, (task, step) in kept {
    invariant every id in kept[..at] { is_filed(tasks, index, id) }

    :write(write) = tasks[task].steps[step].event else panic("only writes are kept")
    labels = write.cell.field.labels()
    for done, label in labels {
      invariant every id in kept[..at] { is_filed(tasks, index, id) }
      invariant every each in labels[..done] {
        index.get(each) is some(ids) and ids.has((task, step))
      }

      index.get_or_insert(label, []).push((task, step))
    }
  }

  prove every id: WriteId {
    every paused: PausedReader {
      if can_interrupt(tasks, id, paused) {
        any other in kept { can_interrupt(tasks, other, paused) }
      }
    }
  } by {
    covered_write_has_stand_in(tasks, kept, id, paused)
  }

  index
}

fn rivals_of(tasks: [Task], reader: Size, read: Read, writes: Index) -> List<Rival> {
  proved require is_index_of(tasks, writes)

  // **No rival is lost.** If any write can come in a pause, one of these can.
  claim every paused: PausedReader {
    if paused.reader == reader
        and paused.read == read
        and any id: WriteId { can_interrupt(tasks, id, paused) } {
      any rival in result { is_spoiled_by(rival.write, read, paused.held) }
    }
  }

  var rivals = List<Rival>()
  labels = labels_to_search(read)
  for done, label in labels {
    invariant every each in labels[..done] {
      has_rivals(tasks, rivals, reader, read, writes.get(each) else [])
    }

    ids = writes.get(label) else continue
    for at, (task, step) in ids {
      invariant every each in labels[..done] {
        has_rivals(tasks, rivals, reader, read, writes.get(each) else [])
      }

      invariant has_rivals(tasks, rivals, reader, read, ids[..at])

      :write(write) = tasks[task].steps[step].event else panic("only writes are indexed")
      if (task != reader or tasks[reader].competes_with_itself(write, read))
          and write.can_spoil(read, []) {
        rivals.push(Rival { task, step, write })
      }
    }
  }

  rivals
}

fn labels_to_search(read: Read) -> List<Label> {
  claim every cell in read.cells {
    every written: Field {
      if may_be_one(cell.field, written) {
        any label in result { is_filed_under(written, label) }
      }
    }
  }

  var labels = Set<Label>()
  for cell in read.cells { labels.extend(cell.field.search_labels()) }
  labels.into_list()
}

// The steps that each read guards or is an input of.
fn dependents(task: Task) -> Map<StepId, List<StepId>> {
  claim every id, step in task.steps { is_listed(result, id, step) }

  var steps = Map<StepId, List<StepId>>()
  for id, step in task.steps {
    invariant every done in 0..id { is_listed(steps, done, task.steps[done]) }

    reads = if step.event is :write(_) { step.guards + step.inputs } else { step.guards }
    for at, read_id in reads {
      invariant every done in 0..id { is_listed(steps, done, task.steps[done]) }
      invariant every each in reads[..at] { steps.get(each) is some(ids) and ids.has(id) }

      steps.get_or_insert(read_id, []).push(id)
    }
  }

  steps
}

// The first and the last step of each loop.
fn loops_of(task: Task) -> List<(StepId, StepId)> {
  var loops = List<(StepId, StepId)>()
  for id, step in task.steps {
    for next in step.next {
      if next <= id { loops.push((next, id)) }
    }
  }

  loops
}

// Where the innermost loop around a step starts, or the step itself if it's in none.
fn innermost_loop(loops: [(StepId, StepId)], id: StepId) -> StepId {
  loops.filter_map(((first, last)) => if first <= id <= last { first } else { none }).max() else id
}

data Fact {
  task: read Task,
  read_id: StepId,
  read: read Read,
  stake: read Read,  // the part of the read that the actions rely on
  rivals: [Rival],
  loop_start: StepId,
}

// A step that the task is about to take, and whether the fact may be stale by then.
data Arrival { step: StepId, is_stale: Bool }

// Each arrival with the one before it, if any.
type Arrivals = Map<Arrival, Arrival?>

// A shortest way from the read to the most telling action that can find it stale.
fn Fact.best_trail(self, actions: [StepId], comes_from: [List<StepId>]) -> List<StepId>? {
  claim if any action in actions { @has_plain_trail_to(action) } { result is not none }
  claim if result is some(trail) { trail.first() == @read_id }

  arrivals = @spread(0, none)
  prove every action in actions {
    if @has_plain_trail_to(action) { arrivals.has(Arrival { step: action, is_stale: true }) }
  } by {
    // The search went on from every arrival, so it has followed that trail a step at a time.
    @comes_to(action, arrivals, none)
  }

  var candidates = List<(Reliance, StepId)>()
  for at, step in actions {
    invariant every action in actions[..at] {
      if @has_plain_trail_to(action) {
        any candidate in candidates { candidate.1 == action }
      }
    }

    invariant every candidate in candidates {
      reliance_by_rule(@task.steps, candidate.1, @read_id) == candidate.0
    }

    if not arrivals.has(Arrival { step, is_stale: true }) { continue }
    if @task.steps[step].checks_again(@read) { continue }
    if @task.reliance(step, @read_id) is some(reliance) { candidates.push((reliance, step)) }
  }

  if candidates.is_empty() { return none }

  preparing = @steps_before_another_check(comes_from)
  best_first = candidates.sorted_by(((reliance, _)) => Int(reliance))
  for at, (reliance, action) in best_first {
    invariant every tried in best_first[..at] { not @has_plain_trail_to(tried.1) }

    if reliance is :reaches_into | :acts and preparing.has(action) { continue }

    // An action above the read gets the fact from an earlier round of the read's own loop. A loop
    // further out starts that one afresh.
    first = if action < @read_id { @loop_start } else { 0 }
    trail = if reliance is :writes_back or first > 0 {
      write_back: StepId? = if reliance is :writes_back { action } else { none }
      narrower = @spread(first, write_back)
      proof @comes_to(action, narrower, write_back)
      trail_to(action, narrower)
    } else {
      proof @comes_to(action, arrivals, none)
      trail_to(action, arrivals)
    }

    if trail is not none { return trail }
  }

  none
}

// Searches breadth first from the read, through the steps from `first` on. If the action writes a
// value back, a fresher value refreshes the fact too.
fn Fact.spread(self, first: StepId, write_back: StepId?) -> Arrivals {
  claim @is_spread(result, first, write_back)
  claim every here, before in result { before is not none or here.step == @read_id }

  var arrivals = Arrivals(), done = 0
  arrivals[Arrival { step: @read_id, is_stale: false }] = none
  while done < arrivals.size {
    invariant every at in 0..done {
      @is_followed(arrivals.key_at(at), arrivals, first, write_back)
    }

    here = copy arrivals.key_at(done)
    done += 1

    step = @task.steps[here.step]
    if step.settles(@read) { continue }

    is_refreshed = step.checks_again(@read)
      or (write_back is some(action) and @refreshes_input(here.step, action))
    is_stale = not is_refreshed and (here.is_stale or @is_exposed_at(here.step))
    for turn, next in step.next {
      invariant done <= arrivals.size and arrivals.key_at(done - 1) == here
      invariant every at in 0..done - 1 {
        @is_followed(arrivals.key_at(at), arrivals, first, write_back)
      }

      invariant every id in step.next[..turn] {
        id == @read_id or id < first or arrivals.has(Arrival { step: id, is_stale })
      }

      // A loop that comes back to the read learns a new fact.
      if next != @read_id and next >= first {
        _ = arrivals.get_or_insert(Arrival { step: next, is_stale }, here)
      }
    }
  }

  arrivals
}

fn trail_to(action: StepId, arrivals: Arrivals) -> List<StepId>? {
  claim (result is not none) == arrivals.has(Arrival { step: action, is_stale: true })
  claim if result is some(trail) {
    any start, before in arrivals { before is none and trail.first() == start.step }
  }

  var trail: List<StepId> = [action], here = Arrival { step: action, is_stale: true }
  if not arrivals.has(here) { return none }
  while arrivals[here] is some(before) {
    trail.push(before.step)
    here = before
  }

  trail.reversed()
}

// The last pause that lets a write in, and if possible one that the task's own lines show.
fn Fact.best_pause(self, trail: [StepId]) -> Size {
  checked = trail.find_last_where(id => @task.steps[id].checks_again(@read)) else 0
  plain = trail.find_last_where(id => @is_exposed_at(id) and not @task.steps[id].is_in_decorator)
  if plain is some(at) and at > checked { return at }
  trail.find_last_where(id => @is_exposed_at(id)) else panic("a trail has a pause")
}

fn Fact.is_exposed_at(self, id: StepId) -> Bool {
  claim result == @lets_rival_in(id)

  @task.steps[id].event is :pause(held)
    and @rivals.any(rival => rival.write.can_spoil(@stake, held))
}

// A write isn't made from a stale value if it uses a newer one, or if its own target was checked.
fn Fact.refreshes_input(self, id: StepId, action: StepId) -> Bool {
  claim result == is_fresher_input(@task.steps, @read, id, action)

  :read(later) = @task.steps[id].event else return false
  :write(write) = @task.steps[action].event else return false
  (later.repeats(@read) and @task.steps[action].inputs.has(id))
    or (later.is_checked and later.known < later.place.path.size and write.settles(later))
}

// What a task does on its way to another check, such as planning a route, only prepares for it.
fn Fact.steps_before_another_check(self, comes_from: [List<StepId>]) -> Set<StepId> {
  claim if (every id in @read_id + 1..@task.steps.size {
    not is_second_check(@task.steps[id], @read)
  }) {
    result.is_empty()
  }

  var found = Set<StepId>(), done = 0
  for id in @read_id + 1..@task.steps.size {
    if @task.steps[id].checks_again(@read) { found.add(id) }
  }

  while done < found.size {
    for earlier in comes_from[found.key_at(done)] {
      if earlier != @read_id { found.add(earlier) }
    }

    done += 1
  }

  found
}

// Picks the write that's surest to be of the same data, and then the nearest to the action.
fn Fact.best_rival(
  self,
  tasks: [Task],
  pause: StepId,
  action: StepId,
  layout: Layout,
) -> (Size, StepId) {
  :pause(held) = @task.steps[pause].event else panic("the fact is exposed only at pauses")
  site = @task.steps[action].site
  var surest = List<Candidate>(), least_doubt = (true, true, true)
  for rival in @rivals {
    if not rival.write.can_spoil(@stake, held) { continue }

    theirs = tasks[rival.task].steps[rival.step].site
    is_surely_same = @read.cells.any(cell => cell.field == rival.write.cell.field)
    doubt =
      (not is_surely_same, theirs.file != site.file, rival.write.place.text != @read.place.text)
    if doubt > least_doubt { continue }
    if doubt < least_doubt { surest.clear() }
    least_doubt = doubt
    surest.push(Candidate {
      id: (rival.task, rival.step),
      field: rival.write.cell.field.name,
      distance: (theirs.line - site.line).abs(),
      packed_distance: (layout.line_of(theirs) - layout.line_of(site)).abs(),
    })
  }

  // The write's field decides which reads share a finding, so blank lines and marks mustn't choose
  // it.
  first =
    surest.min_by(each => each.packed_distance) else panic("the fact is exposed to some write")
  best =
    surest.min_by(each => (each.field != first.field, each.distance)) else panic("it has first")
  best.id
}

// The packed distance counts only the lines that the layout keeps.
data Candidate { id: WriteId, field: Str, distance: Int, packed_distance: Int }

// Tasks that share a helper, or several checks of one field, would tell the same story twice.
// This keeps the one with the latest read.
fn distinct(tasks: [Task], races: [Race]) -> List<Race> {
  claim every race in races {
    any kept in result { tell_one_story(tasks, kept, race) }
  }

  claim tell_each_story_once(tasks, result)

  var stories = Map<(Text, Site, Site), Race>()
  shortest_first = races.sorted_by(race => race.trail.size)
  for at, race in shortest_first {
    invariant every story, kept in stories { gist_of(tasks, kept) == story and races.has(kept) }
    invariant every done in shortest_first[..at] {
      gist_of(tasks, done) is some(story) and stories.has(story)
    }

    steps = tasks[race.task].steps
    :write(write) = tasks[race.rival].steps[race.write].event else panic("a rival writes")
    story = (write.cell.field.name, steps[race.pause_id()].site, steps[race.action_id()].site)
    _ = stories.get_or_insert(story, race)
  }

  stories.values().sorted_by(race => {
    steps = tasks[race.task].steps
    read = steps[race.read_id()].site
    (read.file, read.line, steps[race.action_id()].site.line)
  })
}
