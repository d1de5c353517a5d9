import server/scenarios { CommandResult, run_command, write_file }
import ./main { dispatch, with_files, with_tool }

test "blank lines, comments and the space around a line are ignored" {
  list = "\u{feff}# To be mended\r\n \r\n\t a | b \r\n  # c\n\u{a0}d # e\r"
  expect entries_in(list)
    == [Listed { line: 3, entry: "a | b" }, Listed { line: 5, entry: "d # e" }]
}

test "an entry that ends in a wide space still matches its own line" {
  entry = "x | a.py f: x = 1  # 済\u{3000}"
  expect pair_off([copy entry], entries_in(entry)) == Unpaired { findings: [], entries: [] }
}

type Letter = a | b | c

test "each line accepts the first equal finding that's left" (
  found: List<Letter>,
  lines: List<Letter>,
) {
  var expected = Unpaired { findings: List.filled_by(found.size, at => Size(at)), entries: [] }
  for at, line in lines {
    if expected.findings.find_where(id => found[id] == line) is some(first) {
      _ = expected.findings.remove(first)
    } else {
      expected.entries.push(at)
    }
  }

  listed = entries_in(lines.map(line => line.name).join("\n"))
  expect pair_off(found.map(each => copy each.name), listed) == expected
}

const dispatch_entry = "parcel.courier | dispatch.py dispatch: if parcel.courier is None: | dispatch.py dispatch: route = await plan(parcel) | dispatch.py dispatch: parcel.courier = courier"

fn expect_known(code: Str, list: Str, exit_code: u8, stdout: Str) {
  with_tool(() => {
    write_file("app.py", code)
    write_file("known.txt", list)
    expect run_command("--known known.txt app.py") == CommandResult { exit_code, stdout }
  })
}

test "a list has an entry for each finding that no mark accepts" with scenarios {
  app = """
    from rules import is_free

    class Depot:
        async def dispatch(self, parcel, courier):
            if is_free(parcel):
                route = await plan_route(parcel, avoid_tolls=True, avoid_ferries=True)
                parcel.courier = courier

        async def hire(self):
            if self.van is None:
                self.van = await find_van()

        async def open(self):
            if self.door is None:  # stale-ok: only run at startup
                self.door = await unlock_door()
    """

  stdout = """
    self.van | app.py Depot.hire: if self.van is None: | app.py Depot.hire: self.van = await find_van() | app.py Depot.hire: self.van = await find_van()
    parcel.courier | rules.py is_free: return parcel.courier is None | app.py Depot.dispatch: route = await plan_route(parcel, avoid_tolls=True, avoid_ferries=True) | app.py Depot.dispatch: parcel.courier = courier

    """

  with_tool(() => {
    write_file("app.py", app)
    write_file("rules.py", "def is_free(parcel):\n    return parcel.courier is None\n")
    expect run_command("--list app.py rules.py") == CommandResult { stdout }
  })
}

test "a list leaves out what a mark above accepts" with scenarios {
  code = """
    async def hire(depot):
        # stale-ok: only run at startup
        if depot.van is None:
            depot.van = await find_van()

    async def unlock(depot):
        # We may have no key yet.
        if depot.key is None:
            depot.key = await find_key()
    """

  stdout = "depot.key | app.py unlock: if depot.key is None: | app.py unlock: depot.key = await find_key() | app.py unlock: depot.key = await find_key()\n"
  with_tool(() => {
    write_file("app.py", code)
    expect run_command("--list app.py") == CommandResult { stdout }
  })
}

test "a list has nothing but entries, and exits with 2 where a plain run would" with scenarios {
  with_tool(() => {
    write_file("idle.py", "# stale-ok: old")
    write_file("docs/a.txt", "")
    expect run_command("--list idle.py") == CommandResult {}
    expect run_command("--list docs").exit_code == 2
    expect run_command("--list dispatch.py broken.py") == CommandResult {
      exit_code: 2,
      stdout: "{dispatch_entry}\n",
      stderr: "stale-check-finder: broken.py:2: invalid syntax\n",
    }
  })
}

test "an entry is one safe line, whatever the path and the code hold" with scenarios {
  with_tool(() => {
    write_file("app/a\nb.py", dispatch.replace("plan(parcel)", "plan(\t'\u{1b}')"))
    entry = dispatch_entry
      .replace("dispatch.py", "app/a\u{fffd}b.py")
      .replace("plan(parcel)", "plan( '\u{fffd}')")
    expect run_command("--list app") == CommandResult { stdout: "{entry}\n" }
  })
}

test "an entry and a story leave out the line number of a match's subject" with scenarios {
  code = """
    async def go(parcel):
        match parcel:
            case Parcel(van=None): parcel.van = await hire()
    """

  step = "app.py go: case Parcel(van=None): parcel.van = await hire()"
  with_tool(() => {
    write_file("app.py", "\n".repeat(each(0, 10)) + code)
    expect run_command("--list app.py").stdout == "subject.van | {step} | {step} | {step}\n"

    story = run_command("app.py").stdout
    expect story.contains("3: subject.van may be stale by line ")
    expect story.contains("1. checks subject.van (line ")
  })
}

test "an entry outlasts moving and indenting, and one that accepts nothing is named"
    with scenarios {
  code = """
    async def express(parcel, courier):
        if parcel.courier is None:
            await plan_route(parcel)
            parcel.courier = courier

    async def dispatch(parcel, courier):
        if courier:
            if parcel.courier is None:

                await plan_route(parcel)
                parcel.courier = courier
    """

  list = """
    # To be mended

      parcel.courier | app.py dispatch: if parcel.courier is None: | app.py dispatch: await plan_route(parcel) | app.py dispatch: parcel.courier = courier
    depot.van | app.py hire: if depot.van is None: | app.py hire: depot.van = await find_van() | app.py hire: depot.van = await find_van()

    """

  stdout = """
    app.py:2: parcel.courier may be stale by line 4

      Task A: express                     | Task B: express, a second run
      ------------------------------------+----------------------------------
      1. checks parcel.courier (line 2)   |
           if parcel.courier is None:     |
      2. pauses (line 3)                  |
           await plan_route(parcel)       |
                                          | 3. writes parcel.courier (line 4)
                                          |      parcel.courier = courier
      4. writes, trusting step 1 (line 4) |
           parcel.courier = courier       |

    known.txt:4: nothing to accept
    1 stale check in 1 file (1 accepted).

    """

  expect_known(code, list.replace("\n", "\r\n"), 1, stdout)
}

test "each line of the list accepts one finding" with scenarios {
  code = """
    async def dispatch(parcel, courier, urgent):
        if urgent:
            if parcel.courier is None:
                await plan_route(parcel)
                parcel.courier = courier
        else:
            if parcel.courier is None:
                await plan_route(parcel)
                parcel.courier = courier
    """

  list = """
    parcel.courier | app.py dispatch: if parcel.courier is None: | app.py dispatch: await plan_route(parcel) | app.py dispatch: parcel.courier = courier

    """

  stdout = """
    app.py:7: parcel.courier may be stale by line 9

      Task A: dispatch                    | Task B: dispatch, a second run
      ------------------------------------+----------------------------------
      1. checks parcel.courier (line 7)   |
           if parcel.courier is None:     |
      2. pauses (line 8)                  |
           await plan_route(parcel)       |
                                          | 3. writes parcel.courier (line 9)
                                          |      parcel.courier = courier
      4. writes, trusting step 1 (line 9) |
           parcel.courier = courier       |

    1 stale check in 1 file (1 accepted).

    """

  expect_known(code, list, 1, stdout)
  expect_known(code, list.repeat(2), 0, "No stale checks in 1 file (2 accepted).\n")

  // Marks apply first, so the line is free for the second finding.
  marked = code.replace(
    "urgent:\n        if parcel.courier is None:",
    "urgent:\n        if parcel.courier is None:  # stale-ok: rare",
  )
  expect_known(marked, list, 0, "No stale checks in 1 file (2 accepted).\n")
  expect_known(
    "{marked}\n# stale-ok: old",
    list.repeat(2),
    0,
    "app.py:10: nothing to accept\nknown.txt:2: nothing to accept\nNo stale checks in 1 file (2 accepted).\n",
  )
}

test "a list doesn't pass off an unread file as clean, or its entries as left over" with scenarios {
  code = """
    async def dispatch(parcel, courier):
        if parcel.courier is None:
            await plan_route(parcel)
            parcel.courier = courier
    """

  list = """
    parcel.courier | app.py dispatch: if parcel.courier is None: | app.py dispatch: await plan_route(parcel) | app.py dispatch: parcel.courier = courier
    depot.van | broken.py hire: if depot.van is None: | broken.py hire: depot.van = await find_van() | broken.py hire: depot.van = await find_van()

    """

  files: List<(Str, Str)> = [("app.py", code), ("broken.py", "def hire(:\n"), ("known.txt", list)]
  with_files(files, () => {
    expect run_command("--known known.txt .") == CommandResult {
      exit_code: 2,
      stdout: "No stale checks in 1 file (1 accepted), but not everything could be read.\n",
      stderr: "stale-check-finder: broken.py:1: invalid syntax\n",
    }
  })
}

test "editing one of an entry's three lines brings its finding back" with scenarios {
  (before, after) = each(("is None", "== None"), ("plan(", "plot("), ("= courier", "= None"))
  with_tool(() => {
    write_file("known.txt", dispatch_entry)
    write_file("dispatch.py", dispatch.replace(before, after))
    result = run_command("--known known.txt dispatch.py")
    expect result.exit_code == 1
    expect result.stdout.ends_with("\nknown.txt:1: nothing to accept\n1 stale check in 1 file.\n")
  })
}

test "a new competing write doesn't bring an accepted finding back" with scenarios {
  code = "def cancel(parcel): parcel.courier = None\n{dispatch}"
  list = dispatch_entry.replace("dispatch.py", "app.py")
  expect_known(code, list, 0, "No stale checks in 1 file (1 accepted).\n")
}

test "nothing is checked if the list can't be read, or --list is given too" with scenarios {
  (options, message) = each(
    ("--known gone.txt", "gone.txt: no such file or folder"),
    ("--known latin.txt", "latin.txt: "),
    ("--known .", ".: "),
    ("--list --known clean.py", "--list and --known can't be used together"),
  )

  with_tool(() => {
    write_file("latin.txt", [0xa3])
    result = run_command("{options} dispatch.py broken.py")
    expect result.exit_code == 2 and result.stdout == ""
    expect result.stderr.contains(message) and not result.stderr.contains("broken.py")
  })
}
