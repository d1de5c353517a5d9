// Tests reading files and folders. Each other topic's runs of the whole program are beside its own
// source file, and use the helpers here.
import unicode
import server/scenarios { CommandResult, main_host, run_command, write_file }

pub const dispatch = """
  async def dispatch(parcel, courier):
      if parcel.courier is None:
          route = await plan(parcel)
          parcel.courier = courier
  """

pub fn with_tool(scene: fn()) {
  files = [("dispatch.py", dispatch), ("clean.py", "x = 1"), ("broken.py", "\ndef (")]
  scenarios.run(main, autostart: false, files: files.map(x => (x.0, x.1.bytes)), scene)
}

pub fn expect_output(code: Str, exit_code: u8, stdout: Str) {
  with_tool(() => {
    write_file("app.py", code)
    expect run_command("app.py") == CommandResult { exit_code, stdout }
  })
}

// The last line of a run, and the facts that are left to list.
pub fn outcome_of(code: Str) -> (Text?, List<Text>) {
  write_file("app.py", code)
  entries = run_command("--list app.py").stdout
  output = run_command("app.py").stdout
  (output.lines().last().map(line => copy line), entries.lines().map(line => copy line.cut('|').0))
}

test "a finding is told as a story in two columns" with scenarios {
  story = """
    dispatch.py:2: parcel.courier may be stale by line 4

      Task A: dispatch                    | Task B: dispatch, a second run
      ------------------------------------+----------------------------------
      1. checks parcel.courier (line 2)   |
           if parcel.courier is None:     |
      2. pauses (line 3)                  |
           route = await plan(parcel)     |
                                          | 3. writes parcel.courier (line 4)
                                          |      parcel.courier = courier
      4. writes, trusting step 1 (line 4) |
           parcel.courier = courier       |

    1 stale check in 1 file.

    """

  with_tool(() => {
    expect run_command("dispatch.py ./dispatch.py") == CommandResult { exit_code: 1, stdout: story }
    expect run_command("clean.py") == CommandResult { stdout: "No stale checks in 1 file.\n" }
  })
}

test "what can't be read is named, and the rest is still checked" with scenarios {
  with_tool(() => {
    expect run_command("broken.py gone.py clean.py") == CommandResult {
      exit_code: 2,
      stdout: "No stale checks in 1 file, but not everything could be read.\n",
      stderr: "stale-check-finder: broken.py:2: invalid syntax\nstale-check-finder: gone.py: no such file or folder\n",
    }

    expect run_command("").exit_code == 2
  })
}

test "a folder is searched, apart from hidden ones and installed packages" with scenarios {
  with_tool(() => {
    for path in ["app/jobs/a.py", "app/.git/b.py", "app/env/site-packages/c.py", "docs/d.txt"] {
      write_file(path, dispatch)
    }

    result = run_command("app/")
    expect result.stdout.starts_with("app/jobs/a.py:2: ")
      and result.stdout.ends_with(" in 1 file.\n")
    expect run_command("docs") == CommandResult {
      exit_code: 2,
      stderr: "stale-check-finder: there are no Python files to read\n",
    }
  })
}

test "a file is read once, however its path is spelled" with scenarios {
  with_tool(() => {
    write_file("app/once.py", dispatch.replace("def dispatch", "def main"))
    again = each("/here/app", "app//", "app/./once.py", "app/../app/once.py")
    expect run_command("app {again}") == CommandResult { stdout: "No stale checks in 1 file.\n" }
  })
}

test "a file or a folder that can't be read, inside a folder, isn't passed off as clean"
    with scenarios {
  with_tool(() => {
    write_file("app/clean.py", "x = 1")
    write_file("app/jobs/a.py", "x = 1")

    // An entry that can't even be looked at keeps its folder from being listed.
    main_host().edit_disk(disk => { disk.denied = ["app/jobs"] })
    expect run_command("app")
      == CommandResult { exit_code: 2, stderr: "stale-check-finder: app: access is denied\n" }

    main_host().edit_disk(disk => { disk.denied = ["app/jobs/a.py"] })
    expect run_command("app") == CommandResult {
      exit_code: 2,
      stdout: "No stale checks in 1 file, but not everything could be read.\n",
      stderr: "stale-check-finder: app/jobs: access is denied\n",
    }

    result_with_race = run_command("app dispatch.py")
    expect result_with_race.exit_code == 2
    expect result_with_race.stdout.ends_with(
      "1 stale check in 2 files, but not everything could be read.\n"
    )
  })
}

test "the columns line up and the terminal is safe, whatever the code holds" with scenarios {
  with_tool(() => {
    write_file(
      "odd.py",
      dispatch.replace("plan(parcel)", "plan('荷物\u{1b}[2J', '{"x".repeat(200)}')"),
    )
    output = run_command("odd.py").stdout
    widths = output.lines()
      .filter(line => line.has('|'))
      .map(line => unicode.display_width(line.cut('|').0))
    expect widths.size == 9 and widths.all(width => width == 64) and not output.has(0x1b)
  })
}

test "a list has an entry for each finding that no mark accepts" with scenarios {
  app = """
    from rules import is_free

    class Depot:
        async def dispatch(self, parcel, courier):
            if is_free(parcel):
                route = await plan_route(parcel, avoid_tolls=True, avoid_ferries=True)
                parcel.courier = courier

        async def hire(self):
            if self.van is None:
                self.van = await find_van()

        async def open(self):
            if self.door is None:  # stale-ok: only run at startup
                self.door = await unlock_door()
    """

  stdout = """
    self.van | app.py Depot.hire: if self.van is None: | app.py Depot.hire: self.van = await find_van() | app.py Depot.hire: self.van = await find_van()
    parcel.courier | rules.py is_free: return parcel.courier is None | app.py Depot.dispatch: route = await plan_route(parcel, avoid_tolls=True, avoid_ferries=True) | app.py Depot.dispatch: parcel.courier = courier

    """

  with_tool(() => {
    write_file("app.py", app)
    write_file("rules.py", "def is_free(parcel):\n    return parcel.courier is None\n")
    expect run_command("--list app.py rules.py") == CommandResult { stdout }
  })
}

const dispatch_entry = "parcel.courier | dispatch.py dispatch: if parcel.courier is None: | dispatch.py dispatch: route = await plan(parcel) | dispatch.py dispatch: parcel.courier = courier"

test "a list has nothing but entries, and exits with 2 where a plain run would" with scenarios {
  with_tool(() => {
    write_file("idle.py", "# stale-ok: old")
    write_file("docs/a.txt", "")
    expect run_command("--list idle.py") == CommandResult {}
    expect run_command("--list docs").exit_code == 2
    expect run_command("--list dispatch.py broken.py") == CommandResult {
      exit_code: 2,
      stdout: "{dispatch_entry}\n",
      stderr: "stale-check-finder: broken.py:2: invalid syntax\n",
    }
  })
}

test "an entry is one safe line, whatever the path and the code hold" with scenarios {
  with_tool(() => {
    write_file("app/a\nb.py", dispatch.replace("plan(parcel)", "plan(\t'\u{1b}')"))
    entry = dispatch_entry
      .replace("dispatch.py", "app/a\u{fffd}b.py")
      .replace("plan(parcel)", "plan( '\u{fffd}')")
    expect run_command("--list app") == CommandResult { stdout: "{entry}\n" }
  })
}

test "an entry and a story leave out the line number of a match's subject" with scenarios {
  code = """
    async def go(parcel):
        match parcel:
            case Parcel(van=None): parcel.van = await hire()
    """

  step = "app.py go: case Parcel(van=None): parcel.van = await hire()"
  with_tool(() => {
    write_file("app.py", "\n".repeat(each(0, 10)) + code)
    expect run_command("--list app.py").stdout == "subject.van | {step} | {step} | {step}\n"

    story = run_command("app.py").stdout
    expect story.contains("3: subject.van may be stale by line ")
    expect story.contains("1. checks subject.van (line ")
  })
}

fn expect_known(code: Str, list: Str, exit_code: u8, stdout: Str) {
  with_tool(() => {
    write_file("app.py", code)
    write_file("known.txt", list)
    expect run_command("--known known.txt app.py") == CommandResult { exit_code, stdout }
  })
}

test "an entry outlasts moving and indenting, and one that accepts nothing is named"
    with scenarios {
  code = """
    async def express(parcel, courier):
        if parcel.courier is None:
            await plan_route(parcel)
            parcel.courier = courier

    async def dispatch(parcel, courier):
        if courier:
            if parcel.courier is None:

                await plan_route(parcel)
                parcel.courier = courier
    """

  list = """
    # To be mended

      parcel.courier | app.py dispatch: if parcel.courier is None: | app.py dispatch: await plan_route(parcel) | app.py dispatch: parcel.courier = courier
    depot.van | app.py hire: if depot.van is None: | app.py hire: depot.van = await find_van() | app.py hire: depot.van = await find_van()

    """

  stdout = """
    app.py:2: parcel.courier may be stale by line 4

      Task A: express                     | Task B: express, a second run
      ------------------------------------+----------------------------------
      1. checks parcel.courier (line 2)   |
           if parcel.courier is None:     |
      2. pauses (line 3)                  |
           await plan_route(parcel)       |
                                          | 3. writes parcel.courier (line 4)
                                          |      parcel.courier = courier
      4. writes, trusting step 1 (line 4) |
           parcel.courier = courier       |

    known.txt:4: nothing to accept
    1 stale check in 1 file (1 accepted).

    """

  expect_known(code, list.replace("\n", "\r\n"), 1, stdout)
}

test "each line of the list accepts one finding" with scenarios {
  code = """
    async def dispatch(parcel, courier, urgent):
        if urgent:
            if parcel.courier is None:
                await plan_route(parcel)
                parcel.courier = courier
        else:
            if parcel.courier is None:
                await plan_route(parcel)
                parcel.courier = courier
    """

  list = """
    parcel.courier | app.py dispatch: if parcel.courier is None: | app.py dispatch: await plan_route(parcel) | app.py dispatch: parcel.courier = courier

    """

  stdout = """
    app.py:7: parcel.courier may be stale by line 9

      Task A: dispatch                    | Task B: dispatch, a second run
      ------------------------------------+----------------------------------
      1. checks parcel.courier (line 7)   |
           if parcel.courier is None:     |
      2. pauses (line 8)                  |
           await plan_route(parcel)       |
                                          | 3. writes parcel.courier (line 9)
                                          |      parcel.courier = courier
      4. writes, trusting step 1 (line 9) |
           parcel.courier = courier       |

    1 stale check in 1 file (1 accepted).

    """

  expect_known(code, list, 1, stdout)
  expect_known(code, list.repeat(2), 0, "No stale checks in 1 file (2 accepted).\n")

  // Marks apply first, so the line is free for the second finding.
  marked = code.replace(
    "urgent:\n        if parcel.courier is None:",
    "urgent:\n        if parcel.courier is None:  # stale-ok: rare",
  )
  expect_known(marked, list, 0, "No stale checks in 1 file (2 accepted).\n")
  expect_known(
    "{marked}\n# stale-ok: old",
    list.repeat(2),
    0,
    "app.py:10: nothing to accept\nknown.txt:2: nothing to accept\nNo stale checks in 1 file (2 accepted).\n",
  )
}

test "a list doesn't pass off an unread file as clean, or its entries as left over" with scenarios {
  code = """
    async def dispatch(parcel, courier):
        if parcel.courier is None:
            await plan_route(parcel)
            parcel.courier = courier
    """

  list = """
    parcel.courier | app.py dispatch: if parcel.courier is None: | app.py dispatch: await plan_route(parcel) | app.py dispatch: parcel.courier = courier
    depot.van | broken.py hire: if depot.van is None: | broken.py hire: depot.van = await find_van() | broken.py hire: depot.van = await find_van()

    """

  files: List<(Str, Str)> = [("app.py", code), ("broken.py", "def hire(:\n"), ("known.txt", list)]
  scenarios.run(main, autostart: false, files: files.map(x => (x.0, x.1.bytes)), () => {
    expect run_command("--known known.txt .") == CommandResult {
      exit_code: 2,
      stdout: "No stale checks in 1 file (1 accepted), but not everything could be read.\n",
      stderr: "stale-check-finder: broken.py:1: invalid syntax\n",
    }
  })
}

test "editing one of an entry's three lines brings its finding back" with scenarios {
  (before, after) = each(("is None", "== None"), ("plan(", "plot("), ("= courier", "= None"))
  with_tool(() => {
    write_file("known.txt", dispatch_entry)
    write_file("dispatch.py", dispatch.replace(before, after))
    result = run_command("--known known.txt dispatch.py")
    expect result.exit_code == 1
    expect result.stdout.ends_with("\nknown.txt:1: nothing to accept\n1 stale check in 1 file.\n")
  })
}

test "a new competing write doesn't bring an accepted finding back" with scenarios {
  code = "def cancel(parcel): parcel.courier = None\n{dispatch}"
  list = dispatch_entry.replace("dispatch.py", "app.py")
  expect_known(code, list, 0, "No stale checks in 1 file (1 accepted).\n")
}

test "nothing is checked if the list can't be read, or --list is given too" with scenarios {
  (options, message) = each(
    ("--known gone.txt", "gone.txt: no such file or folder"),
    ("--known latin.txt", "latin.txt: "),
    ("--known .", ".: "),
    ("--list --known clean.py", "--list and --known can't be used together"),
  )

  with_tool(() => {
    write_file("latin.txt", [0xa3])
    result = run_command("{options} dispatch.py broken.py")
    expect result.exit_code == 2 and result.stdout == ""
    expect result.stderr.contains(message) and not result.stderr.contains("broken.py")
  })
}

// Both checks lead to one action. The second's nearest write is either above it or below it, and
// only the one above is of the first's field.
const two_checks = """
  def scrap(a):
      a.van = None
  async def go(parcel):
      if parcel.van:
          if parcel.van.driver:
              await plan()
              send(parcel.van)
  def x(): pass
  def y(): pass
  def z(): pass
  def w(): pass
  def fire(b):
      b.driver = None
  async def label(parcel):
      match parcel:
          case Parcel(label=None):
              parcel.label = await print_label()
  """

// Each gap is that many blank lines, after the line at that position.
fn spaced(code: Str, gaps: [(u8, u8)]) -> Text {
  var lines = code.lines().map(line => "{line}\n")
  size = lines.size
  for (at, count) in gaps { lines[Int(at) % size].add(" \n".repeat(Int(count) % 8)) }
  lines.join("")
}

fn expect_list_to_last(gaps: [(u8, u8)], more: [(u8, u8)]) {
  with_tool(() => {
    write_file("app.py", spaced(two_checks, gaps))
    write_file("known.txt", run_command("--list app.py").stdout)
    write_file("app.py", spaced(two_checks, gaps + more))
    expect run_command("--known known.txt app.py")
      == CommandResult { stdout: "No stale checks in 1 file (2 accepted).\n" }
  })
}

test "a fresh list lasts where blank lines change which write is nearest" with scenarios {
  expect_list_to_last([], [(1, 2)])
  expect_list_to_last([(1, 2)], [(8, 7)])

  with_tool(() => {
    write_file("app.py", spaced(two_checks, [(1, 2)]))
    expect run_command("app.py").stdout.ends_with("\n2 stale checks in 1 file.\n")
  })
}

test "a plain run tells what an empty list leaves, wherever there are blank lines" (
  gaps: [(u8, u8); 3],
) with scenarios {
  with_tool(() => {
    write_file("app.py", spaced(two_checks, gaps))
    write_file("known.txt", "")
    expect run_command("app.py") == run_command("--known known.txt app.py")
  })
}

test "a fresh list accepts all, wherever blank lines are added" (
  gaps: [(u8, u8); 3],
  more: [(u8, u8); 3],
) with scenarios {
  expect_list_to_last(gaps, more)
}

test "with a list, a story still names the nearest write of its field" with scenarios {
  code = """
    def cancel(parcel): parcel.courier = None



    async def dispatch(parcel):
        if parcel.courier: send(await plan())
    def x(): pass
    def y(): pass
    def claim(parcel): parcel.courier = 1
    """

  with_tool(() => {
    write_file("app.py", code)
    write_file("known.txt", "")
    result = run_command("--known known.txt app.py")
    expect result == run_command("app.py") and result.stdout.contains("Task B: claim")
  })
}

test "a list leaves out what a mark above accepts" with scenarios {
  code = """
    async def hire(depot):
        # stale-ok: only run at startup
        if depot.van is None:
            depot.van = await find_van()

    async def unlock(depot):
        # We may have no key yet.
        if depot.key is None:
            depot.key = await find_key()
    """

  stdout = "depot.key | app.py unlock: if depot.key is None: | app.py unlock: depot.key = await find_key() | app.py unlock: depot.key = await find_key()\n"
  with_tool(() => {
    write_file("app.py", code)
    expect run_command("--list app.py") == CommandResult { stdout }
  })
}

test "a fresh list lasts where blank lines come between a mark and its check" with scenarios {
  code = dispatch.replace("    if ", "    # stale-ok: one worker\n    # for each parcel\n    if ")
  stdout = "No stale checks in 1 file (1 accepted).\n"
  with_tool(() => {
    write_file("app.py", code)
    write_file("known.txt", run_command("--list app.py").stdout)
    write_file("app.py", spaced(code, [(each(1, 2), 2)]))
    expect run_command("--known known.txt app.py") == CommandResult { stdout }
    expect run_command("app.py") == CommandResult { stdout }
  })
}

// Each mark is a line's position, and how many more lines its reason takes if it stands above.
fn with_marks(code: Str, marks: [(u8, u8)], is_above: Bool) -> Text {
  var lines = code.lines().map(line => "{line}\n")
  size = lines.size
  for (at, more) in marks {
    edit line = lines[Int(at) % size]
    line = if is_above {
      "# stale-ok: rare\n{"# and harmless\n".repeat(Int(more) % 4)}{line}"
    } else {
      "{line.trim_end()}  # stale-ok: rare\n"
    }
  }

  lines.join("")
}

fn expect_marks_to_agree(marks: [(u8, u8)]) {
  with_tool(() => {
    expect outcome_of(with_marks(two_checks, marks, is_above: true))
      == outcome_of(with_marks(two_checks, marks, is_above: false))
  })
}

test "a mark's own lines don't change which checks share a finding" with scenarios {
  expect_marks_to_agree([(3, 0), (4, 0)])
  expect_marks_to_agree([(each(2, 3, 4, 5, 6), 2)])
}

test "marks above lines accept what they would at their ends" (marks: [(u8, u8); 3])
    with scenarios {
  expect_marks_to_agree(marks)
}

test "any other comment still counts toward which write is nearest" with scenarios {
  (comments, count) = each(
    ("# a\n# b\n", 3),
    ("# stale-ok:\n# b\n", 3),
    ("# a\n# b\n# stale-ok: c\n", 3),
    ("# stale-ok: a\n# b\n", 2),
  )

  with_tool(() => {
    write_file("app.py", two_checks.replace("async def go", "{comments}async def go"))
    expect run_command("app.py").stdout.ends_with("\n{count} stale checks in 1 file.\n")
  })
}
