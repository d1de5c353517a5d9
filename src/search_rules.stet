// The terms in which the search says what it finds.
part of search

// A race is plain if its action is below its read, and the read isn't made again on the way. The
// search leaves out some others on purpose, and finding the rest is only tested.
spec fn is_plain_race(race: Race, tasks: [Task]) -> Bool {
  is_race(race, tasks) and is_plain_trail(tasks[race.task].steps, race.trail)
}

spec fn is_plain_trail(steps: [Step], trail: [StepId]) -> Bool {
  (some(read_id), some(action)) = (trail.first(), trail.last()) else return false
  read_id < action < steps.size
    and steps[read_id].event is :read(read)
    and not trail[1..].has(read_id)
    and match reliance_by_rule(steps, action, read_id) {
      some(:overwrites) => true
      some(:writes_back) => every id in trail[1..trail.size - 1] {
        not is_fresher_input(steps, read, id, action)
      }

      // If there's another check further down, this may only prepare for it.
      some(:reaches_into | :acts) => every id in read_id + 1..steps.size {
        not is_second_check(steps[id], read)
      }
      none => false
    }
}

// Whether step `id` gives a write a newer value, or checks the place that's written.
spec fn is_fresher_input(steps: [Step], read: Read, id: StepId, action: StepId) -> Bool {
  id < steps.size
    and action < steps.size
    and steps[id].event is :read(later)
    and steps[action].event is :write(write)
    and ((is_read_again(later, read) and steps[action].inputs.has(id))
      or (later.is_checked
        and later.known < later.place.path.size
        and is_own_write_of(write, later)))
}

spec fn is_of_read(race: Race, task: Size, read_id: StepId) -> Bool {
  race.task == task and race.trail.first() == read_id
}

// The file and the line of step 1.
spec fn line_of(race: Race, tasks: [Task]) -> (Size, Int)? {
  read = try (try tasks.get(race.task)).steps.get(try race.trail.first())
  (read.site.file, read.site.line)
}

spec fn is_marked(race: Race, tasks: [Task], marks: Marks) -> Bool {
  line_of(race, tasks) is some(line) and marks.has(line)
}

// Whether one of the findings tells the story of some race of this one's read.
spec fn is_told_of(race: Race, tasks: [Task], findings: [Race]) -> Bool {
  race.trail.first() is some(read_id) and any twin: Race {
    is_race(twin, tasks)
      and is_of_read(twin, race.task, read_id)
      and any told in findings { tell_one_story(tasks, told, twin) }
  }
}

spec fn tell_each_story_once(tasks: [Task], findings: [Race]) -> Bool {
  every at in 0..findings.size {
    every before in 0..at { not tell_one_story(tasks, findings[before], findings[at]) }
  }
}

// Whether two races have the same pause and the same action, over a field of one name.
pub spec fn tell_one_story(tasks: [Task], a: Race, b: Race) -> Bool {
  gist_of(tasks, a) is not none and gist_of(tasks, a) == gist_of(tasks, b)
}

spec fn gist_of(tasks: [Task], race: Race) -> (Text, Site, Site)? {
  steps = (try tasks.get(race.task)).steps
  :write(write) = (try (try tasks.get(race.rival)).steps.get(race.write)).event else return none
  pause = try steps.get(try race.trail.get(race.pause))
  action = try steps.get(try race.trail.last())
  (write.cell.field.name, pause.site, action.site)
}
