// What a method checks, for a task that may be calling it or another of its name.
part of trace

pub type Bearing = plain | remote

// A read that's tested or answered with, a write that's always made, or a call that's too deep.
pub data Glance {
  event: Event,
  site: Site,
  is_tested: Bool = false,
  checker: Checker? = none,  // if its test guards the caller
  answer: Bearing? = none,   // how the answer rests on it
  is_early: Bool = false,    // whether the method may pause after it
}

// For a trace of nothing but one call, which has returned `answer`.
pub fn Trace.glances(self, answer: ValueId) -> List<Glance> {
  var checkers = Map<StepId, Checker>()
  for guard in @flow.guards {
    check = @checks[guard.check]
    for id in check.reads { _ = checkers.get_or_insert(id, :distant_helper) }
    if guard.checker is :helper {
      for id in @reads_behind([check.condition], even_remotely: false) { checkers[id] = :helper }
    }
  }

  var answers = Map<StepId, Bearing>()
  for id in @reads_behind([answer]) { answers[id] = :remote }
  for id in @reads_behind([answer], even_remotely: false) { answers[id] = :plain }

  tested = @reads_tested_since(0)
  pauses = @steps.any(step => step.event is :pause(_))
  var glances = Set<Glance>()
  for id, step in @steps {
    is_wanted = match step.event {
      :read(read) => (tested.has(id) or answers.has(id)) and not read.cells.all(cell => cell.is_own)
      :write(write) => not write.cell.is_own and not @may_skip(write)
      :too_deep(_) => true
      :pause(_) | :call(_) | :junction => false
    }

    if not is_wanted { continue }
    glances.add(Glance {
      event: step.event,
      site: step.site,
      is_tested: tested.has(id),
      checker: checkers.get(id),
      answer: answers.get(id),
      is_early: pauses and step.event is :read(_) and @may_end_stale(id, id),
    })
  }

  glances.into_list()
}

// Whether some way gets here without writing that place.
fn Trace.may_skip(self, write: Write) -> Bool {
  passed = reachable([0], id => if @writes(id, write) { [] } else { @steps[id].next })
  @flow.ends.any(id => passed.has(id) and not @writes(id, write))
}

fn Trace.writes(self, id: StepId, write: Write) -> Bool {
  @steps[id].event is :write(made) and made.place.path == write.place.path
}
