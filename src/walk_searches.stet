// A loop that tests its items, and on a match raises, returns, breaks or sets a flag, checks its
// container as any() does. That's known only once its body has been walked.
part of walk

// The loops that the code is in, and the branches that may decide how a search ends.
data Loops {
  open: Size = 0,               // of any sort, including comprehensions
  searches: List<Search> = [],  // the for loops
  branches: List<Size> = [],    // the checks of the ifs that are being walked
}

// A for loop that's being walked.
data Search {
  items: ValueId,
  item: List<ObjectId>,  // what its variables hold
  before: Map<Variable, ValueId>,
  depth: Size,  // of the stack
  loops: Size,  // how many are open in its body
  first_step: StepId,
  first_check: Size,
  first_refusal: Size,
  deeds: Size,
  exits: Set<Size> = Set(),                     // the checks that lead to a return or a break
  raises: Set<Size> = Set(),                    // and to a raise, which may yet be caught
  flags: Map<Variable, List<ValueId>> = Map(),  // each with the conditions that set it
}

// `before` has the variables as they were above the loop.
fn Walker.open_search(
  edit self,
  target: ExprId,
  items: ValueId,
  take before: Map<Variable, ValueId>,
) {
  names = @project.source_of(@scope()).names_in(target)
  @loops.searches.push(Search {
    items,
    item: names.filter_map(name => @trace.object(try @local(@scope(), name))),
    before,
    depth: @stack.size,
    loops: @loops.open + 1,
    first_step: @trace.steps.size,
    first_check: @trace.check_count(),
    first_refusal: @control.refusals.size,
    deeds: @calls.deeds,
  })
}

fn Walker.is_searching(self) -> Bool { @loops.searches.last()?.depth == @stack.size }

// The checks of the ifs that this code is in, and the last that it got past, as by a `continue`.
fn Walker.deciding_checks(self) -> List<Size> {
  last = @trace.flow.guards.last_where(guard => guard.checker is :this_function)
  @loops.branches + [last?.check].filter_map(check => check)
}

fn Walker.note_exit(edit self, jump: Jump) {
  if not @is_searching() { return }

  (checks, depth, loops) = (@deciding_checks(), @stack.size, @loops.open)
  for edit search in @loops.searches {
    if search.depth != depth or (jump is :broke and search.loops != loops) { continue }
    edit noted = if jump is :raised { search.raises } else { search.exits }
    noted.extend(checks.filter(check => check >= search.first_check))
  }
}

// A flag is set to a constant or starts as one, and isn't a count or a sum.
fn Walker.note_flag(edit self, name: Str, value: ValueId) {
  if not @is_searching() { return }

  (variable, checks) = (@variable(@scope(), name), @deciding_checks())
  (objects, assigned) = (@trace.objects, @trace.object(value))
  for edit search in @loops.searches {
    if search.depth != @stack.size { continue }

    start = search.before.get(variable).map(before => copy objects.get(@trace.object(before)))
      else Object {}
    is_bool = start.literal is some("True" | "False")
    is_flag = objects.get(assigned).literal is not none
      or is_bool
      or (start.is_default() and objects.origin(assigned) is not :worked_out(_, _))
    if not is_flag { continue }

    edit conditions = search.flags.get_or_insert(variable, [])
    conditions.extend(
      checks.filter(check => check >= search.first_check).map(check => @trace.condition(check))
    )
    if is_bool { conditions.push(value) }
  }
}

// Goes on from where the loop has run out of items.
fn Walker.close_search(edit self) {
  search = @loops.searches.pop() else panic("a search was opened")
  if @trace.flow.is_dead() { return }

  var tested = List<ValueId>()
  for variable, conditions in search.flags {
    matches = conditions.filter(condition => @trace.is_about(condition, search.item))
    flag = @trace.flow.variables.get(variable) else continue
    if matches.is_empty() { continue }
    @trace.flow.variables[variable] = @trace.value(@trace.object(flag), [flag, search.items])
    tested.extend(matches)
  }

  exits = @exits_of(search).filter(check => @trace.is_about(@trace.condition(check), search.item))
  conditions = exits.map(check => @trace.condition(check))
  @trace.recall_items(tested + conditions, search.first_step, search.item)
  if exits.is_empty() { return }

  for check in exits { @trace.widen(check, search.items) }
  check = @trace.check(@derive("any", conditions))
  @trace.flow.guards.push(Guard { check, outcome: false })
}

// A helper's refusal counts only if the loop does nothing but check.
fn Walker.exits_of(self, search: Search) -> List<Size> {
  only_checks = @calls.deeds == search.deeds
    and not @trace.steps[search.first_step..].any(step => step.event is :write(_) | :pause(_))
  raises = if only_checks {
    search.raises.union(@trace.helpers_checks())
  } else {
    copy search.raises
  }

  search.exits.union(
    Set.of(@control.refusals[search.first_refusal..].filter(check => raises.has(check)))
  ).into_list()
}
