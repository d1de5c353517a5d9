// Finds what's checked below the calls that were too deep to follow, since a second check counts
// however deep it is.
import graph { reachable }
import ./field { Field }
import ./kinds { Kinds }
import ./project { Project, ScopeId }
import ./task { Step }
import ./walk { Checks, Digests }

pub data DeepChecks {
  project: read Project,
  kinds: read Kinds,
  digests: Digests,
  walked: Map<ScopeId, Checks> = Map(),
}

// Gives each such call those of its checks that bear on what the task reads.
pub fn DeepChecks.fill_in(edit self, edit steps: List<Step>) {
  if not steps.any(step => step.event is :too_deep(_)) { return }

  names = Set.of(
    steps
      .filter_map(step => if step.event is :read(read) {
        read.cells.last()?.field.name
      } else {
        none
      })
      .map(name => copy name)
  )
  var found = Map<ScopeId, List<Field>>()
  for edit step in steps {
    if edit step.event is :too_deep(call) {
      call.checks = found.get_or_insert_by(call.function, () => @below(call.function, names))
    }
  }
}

fn DeepChecks.below(edit self, top: ScopeId, names: Set<Text>) -> List<Field> {
  functions = reachable([top], function => {
    if not @walked.has(function) {
      @walked[function] = walk.checks_of(@project, @kinds, edit @digests, function)
    }

    @walked[function].too_deep.keys()
  })

  var fields = Set<Field>()
  for function in functions {
    fields.add_all(@walked[function].fields.filter(field => names.has(field.name)))
  }

  fields.into_list()
}
