import server/scenarios { CommandResult, run_command, write_file }
import ./main { dispatch, expect_output, outcome_of, with_tool }

test remark_of {
  "# stale-ok: one worker"            => :mark
  "#stale-ok:rare"                    => :mark
  "# noqa # stale-ok: one worker"     => :mark
  "# stale-ok: rare  # noqa"          => :mark
  "# stale-ok: #412"                  => :mark
  "# stale-ok: # stale-ok: 稀"        => :mark
  "# stale-ok:"                       => :lacks_reason
  "# stale-ok: \t\u{a0}"              => :lacks_reason
  "# stale-ok: # noqa"                => :lacks_reason
  "# stale-ok"                        => :lacks_reason
  "# noqa # stale-ok as there is one" => :lacks_reason
  "# not stale-ok: two workers"       => none
  "# stale-okay: rare"                => none
  "#"                                 => none
}

fn marked_lines(code: [u8]) -> List<Int> {
  remarks_in(Parser.parse(code)).map(remark => remark.0.line)
}

test "text in a string is no mark" {
  quotes = each("'", "\"", "'''", "\"\"\"")
  text = "{each("", "f", "rb")}{quotes}\\{quotes} # stale-ok: text{quotes}"
  expect marked_lines("x = {text}") == []
  expect marked_lines("x = {text}  # stale-ok: rare") == [1]
  expect marked_lines("'''\n# stale-ok: text\n'''  # stale-ok: rare") == [3]
  expect marked_lines("'a\\\n# stale-ok: text'\n# it's # stale-ok: rare") == [3]
}

test "a mark is on the line that Python gives it, however the file is laid out" {
  ending = each("\n", "\r\n", "\r")
  lines = [
    "if a:",
    "\u{c}    x = (",
    "  1,  # stale-ok: rare",
    ")",
    "  \\",
    "",
    "y = 1  # stale-ok: too",
  ]
  expect marked_lines(lines.join(ending)) == [3, 7]
  expect marked_lines(concat(["# coding: latin-1\nx = '", [0xa3], "'  # stale-ok: ", [0xa3]]))
    == [2]
}

fn targets_in(code: Str) -> List<Int> {
  remarks_in(Parser.parse(code)).map(remark => remark.0.target)
}

test targets_in {
  "# stale-ok: a\nx = 1\ny = 1"              => [2]
  "\t \u{c}# stale-ok: a\rx = 1"             => [2]
  "# stale-ok: a\n# and b\n  #\nx = 1"       => [4]
  "# stale-ok: a\n\n# and b\n \t\nx = 1"     => [5]
  "# stale-ok: a\n# stale-ok: b\nx = 1"      => [3, 3]
  "# stale-ok: a\nx = 1  # noqa\ny = 1"      => [2]
  "x = 1  # stale-ok: a\n# and b\ny = 1"     => [1]
  "x = (\n# stale-ok: a\n1\n)"               => [3]
  "x = '''\n# text'''  # stale-ok: a\ny = 1" => [2]
  "x = 1\n# stale-ok: a\n# and b"            => [4]
  "# stale-ok: a  # noqa\nx = 1"             => [2]
  "# noqa # stale-ok: a\nx = 1"              => [1]
  "# stale-ok: # stale-ok: a\nx = 1"         => [1]
  "x = 1  # noqa # stale-ok: a\ny = 1"       => [1]
}

test "a mark in a helper accepts the findings of all its callers" with scenarios {
  code = """
    def is_free(parcel):
        return parcel.courier is None  # noqa # stale-ok: one worker for each parcel

    async def dispatch(parcel, courier):
        if is_free(parcel):
            await plan_route(parcel)
            parcel.courier = courier

    async def express(parcel, courier):
        if is_free(parcel):
            await book_flight(parcel)
            parcel.courier = courier
    """

  expect_output(code, 0, "No stale checks in 1 file (2 accepted).\n")
}

test "a mark needs a reason, a comment and the line of step 1" with scenarios {
  code = """
    async def dispatch(parcel, courier):
        if parcel.courier is None:  # stale-ok:
            await plan_route(parcel)
            parcel.courier = courier  # stale-ok: rare

    async def load(parcel, van):
        if parcel.van == "# stale-ok: text":
            await plan_route(parcel)
            parcel.van = van
    """

  stdout = """
    app.py:2: parcel.courier may be stale by line 4

      Task A: dispatch                                | Task B: dispatch, a second run
      ------------------------------------------------+------------------------------------------------
      1. checks parcel.courier (line 2)               |
           if parcel.courier is None:  # stale-ok:    |
      2. pauses (line 3)                              |
           await plan_route(parcel)                   |
                                                      | 3. writes parcel.courier (line 4)
                                                      |      parcel.courier = courier  # stale-ok: rare
      4. writes, trusting step 1 (line 4)             |
           parcel.courier = courier  # stale-ok: rare |

    app.py:7: parcel.van may be stale by line 9

      Task A: load                              | Task B: load, a second run
      ------------------------------------------+------------------------------
      1. checks parcel.van (line 7)             |
           if parcel.van == "# stale-ok: text": |
      2. pauses (line 8)                        |
           await plan_route(parcel)             |
                                                | 3. writes parcel.van (line 9)
                                                |      parcel.van = van
      4. writes, trusting step 1 (line 9)       |
           parcel.van = van                     |

    app.py:4: nothing to accept
    2 stale checks in 1 file.

    """

  stderr = "stale-check-finder: app.py:2: this accepts nothing without a reason, as in `# stale-ok: REASON`\n"
  with_tool(() => {
    write_file("app.py", code)
    expect run_command("app.py") == CommandResult { exit_code: 1, stdout, stderr }
  })
}

test "a marked check doesn't hide an unmarked one that shared its finding" with scenarios {
  code = """
    async def pair(left, right):
        if left.courier is None:
            if right.courier is None:  # stale-ok: nobody claims this one
                await plan_route(left)
                send_van(left, right)

    def claim(parcel, courier):
        parcel.courier = courier
    """

  story = """
    app.py:2: left.courier may be stale by line 5

      Task A: pair                      | Task B: claim
      ----------------------------------+----------------------------------
      1. checks left.courier (line 2)   |
           if left.courier is None:     |
      2. pauses (line 4)                |
           await plan_route(left)       |
                                        | 3. writes parcel.courier (line 8)
                                        |      parcel.courier = courier
      4. acts, trusting step 1 (line 5) |
           send_van(left, right)        |

    1 stale check in 1 file (1 accepted).

    """

  expect_output(code, 1, story)

  // The two share one finding again, and neither mark is left over.
  both = code.replace("left.courier is None:", "left.courier is None:  # stale-ok: nor this")
  expect_output(both, 0, "No stale checks in 1 file (1 accepted).\n")
}

test "a marked line is still a second check, and a competing write" with scenarios {
  checked_again = dispatch.replace(
    "parcel.courier = ",
    "if not parcel.courier:  # stale-ok: rare\n            parcel.courier = ",
  )
  expect_output(checked_again, 0, "app.py:4: nothing to accept\nNo stale checks in 1 file.\n")

  with_tool(() => {
    write_file("app.py", "{dispatch}  # stale-ok: rare")
    result = run_command("app.py")
    expect result.exit_code == 1 and result.stdout.contains("3. writes parcel.courier (line 4)")
  })
}

test "leftover marks are told by file and line, unless something couldn't be read" with scenarios {
  with_tool(() => {
    write_file("b.py", "\n# stale-ok: old\nx = 1  # stale-ok: older")
    write_file("a.py", dispatch.replace("None:", "None:  # stale-ok: rare") + "\n# stale-ok: old")
    expect run_command("broken.py b.py a.py") == CommandResult {
      exit_code: 2,
      stdout: "No stale checks in 2 files (1 accepted), but not everything could be read.\n",
      stderr: "stale-check-finder: broken.py:2: invalid syntax\n",
    }

    stdout = """
      b.py:2: nothing to accept
      b.py:3: nothing to accept
      a.py:5: nothing to accept
      No stale checks in 2 files (1 accepted).

      """

    expect run_command("b.py a.py") == CommandResult { stdout }
  })
}

test "a line's marks are all used or all left over, each where it's written" with scenarios {
  code = """
    async def dispatch(parcel, courier):
        # stale-ok: one worker for each parcel
        # stale-ok: and nobody cancels
        if parcel.courier is None:  # stale-ok: rare
            # stale-ok: it's quick,
            # so it hardly matters
            # stale-ok: it's cached
            await plan_route(parcel)
            parcel.courier = courier
    """

  stdout = """
    app.py:5: nothing to accept
    app.py:7: nothing to accept
    No stale checks in 1 file (1 accepted).

    """

  expect_output(code, 0, stdout)
}

test "a mark above a check is for that line, and not for its block" with scenarios {
  code = """
    async def dispatch(parcel, courier):
        # stale-ok: one worker for each parcel
        if parcel.courier is None:
            if parcel.van is None:
                await plan_route(parcel)
                parcel.courier = courier
                parcel.van = courier.van
    """

  stdout = """
    app.py:4: parcel.van may be stale by line 7

      Task A: dispatch                    | Task B: dispatch, a second run
      ------------------------------------+-------------------------------
      1. checks parcel.van (line 4)       |
           if parcel.van is None:         |
      2. pauses (line 5)                  |
           await plan_route(parcel)       |
                                          | 3. writes parcel.van (line 7)
                                          |      parcel.van = courier.van
      4. writes, trusting step 1 (line 7) |
           parcel.van = courier.van       |

    1 stale check in 1 file (1 accepted).

    """

  expect_output(code, 1, stdout)
}

test "a mark's reason may go on over more comment lines, however they're indented" with scenarios {
  code = """
    def is_free(parcel):
    # stale-ok: the queue gives each parcel to one worker,
            # and it keeps the parcel until that's delivered
        #
        return parcel.courier is None

    async def dispatch(parcel, courier):
        if is_free(parcel):
            await plan_route(parcel)
            parcel.courier = courier

    async def express(parcel, courier):
        if is_free(parcel):
            await book_flight(parcel)
            parcel.courier = courier
    """

  stdout = "No stale checks in 1 file (2 accepted).\n"
  expect_output(code, 0, stdout)
}

test "in a wrapped condition, a mark goes above the line of step 1" with scenarios {
  code = """
    async def dispatch(parcel, courier):
        if (
            courier
            # stale-ok: one worker for each parcel
            and parcel.courier is None
        ):
            await plan_route(parcel)
            parcel.courier = courier

    async def load(parcel, van):
        # stale-ok: one loader
        if (
            parcel.van is None
        ):
            await plan_route(parcel)
            parcel.van = van
    """

  stdout = """
    app.py:13: parcel.van may be stale by line 16

      Task A: load                         | Task B: load, a second run
      -------------------------------------+-------------------------------
      1. checks parcel.van (line 13)       |
           parcel.van is None              |
      2. pauses (line 15)                  |
           await plan_route(parcel)        |
                                           | 3. writes parcel.van (line 16)
                                           |      parcel.van = van
      4. writes, trusting step 1 (line 16) |
           parcel.van = van                |

    app.py:11: nothing to accept
    1 stale check in 1 file (1 accepted).

    """

  expect_output(code, 1, stdout)
}

test "a mark doesn't cover a function, and one after code doesn't cover the next line"
    with scenarios {
  code = """
    # stale-ok: all of it
    async def dispatch(parcel, courier):  # stale-ok: the next line
        if parcel.courier is None:
            await plan_route(parcel)
            parcel.courier = courier
    # stale-ok: the end
    """

  stdout = """
    app.py:3: parcel.courier may be stale by line 5

      Task A: dispatch                    | Task B: dispatch, a second run
      ------------------------------------+----------------------------------
      1. checks parcel.courier (line 3)   |
           if parcel.courier is None:     |
      2. pauses (line 4)                  |
           await plan_route(parcel)       |
                                          | 3. writes parcel.courier (line 5)
                                          |      parcel.courier = courier
      4. writes, trusting step 1 (line 5) |
           parcel.courier = courier       |

    app.py:1: nothing to accept
    app.py:2: nothing to accept
    app.py:6: nothing to accept
    1 stale check in 1 file.

    """

  expect_output(code, 1, stdout)
}

test "a mark above needs a reason on its own line, and can't be in a string" with scenarios {
  code = """
    async def dispatch(parcel, courier):
        # stale-ok:
        # one worker for each parcel
        if parcel.courier is None:
            await plan_route(parcel)
            parcel.courier = courier

    async def load(parcel, van):
        \"\"\"Loads it.
        # stale-ok: only text\"\"\"
        if parcel.van is None:
            await plan_route(parcel)
            parcel.van = van
    """

  stdout = """
    app.py:4: parcel.courier may be stale by line 6

      Task A: dispatch                    | Task B: dispatch, a second run
      ------------------------------------+----------------------------------
      1. checks parcel.courier (line 4)   |
           if parcel.courier is None:     |
      2. pauses (line 5)                  |
           await plan_route(parcel)       |
                                          | 3. writes parcel.courier (line 6)
                                          |      parcel.courier = courier
      4. writes, trusting step 1 (line 6) |
           parcel.courier = courier       |

    app.py:11: parcel.van may be stale by line 13

      Task A: load                         | Task B: load, a second run
      -------------------------------------+-------------------------------
      1. checks parcel.van (line 11)       |
           if parcel.van is None:          |
      2. pauses (line 12)                  |
           await plan_route(parcel)        |
                                           | 3. writes parcel.van (line 13)
                                           |      parcel.van = van
      4. writes, trusting step 1 (line 13) |
           parcel.van = van                |

    2 stale checks in 1 file.

    """

  stderr = "stale-check-finder: app.py:2: this accepts nothing without a reason, as in `# stale-ok: REASON`\n"
  with_tool(() => {
    write_file("app.py", code)
    expect run_command("app.py") == CommandResult { exit_code: 1, stdout, stderr }
  })
}

test "a mark may stand above a case of a match" with scenarios {
  code = """
    async def dispatch(parcel, courier):
        match parcel:
            case Parcel(courier=None):
                await plan_route(parcel)
                parcel.courier = courier

    async def load(parcel, van):
        match parcel:
            # stale-ok: one loader
            case Parcel(van=None):
                await plan_route(parcel)
                parcel.van = van
    """

  stdout = """
    app.py:3: subject.courier may be stale by line 5

      Task A: dispatch                    | Task B: dispatch, a second run
      ------------------------------------+----------------------------------
      1. checks subject.courier (line 3)  |
           case Parcel(courier=None):     |
      2. pauses (line 4)                  |
           await plan_route(parcel)       |
                                          | 3. writes parcel.courier (line 5)
                                          |      parcel.courier = courier
      4. writes, trusting step 1 (line 5) |
           parcel.courier = courier       |

    1 stale check in 1 file (1 accepted).

    """

  expect_output(code, 1, stdout)
}

test "commenting out a marked line doesn't hide the next check" with scenarios {
  code = """
    async def dispatch(parcel, courier):
        # if parcel.van is None:  # stale-ok: one loader
        if parcel.courier is None:
            await plan_route(parcel)
            parcel.courier = courier

    async def label(parcel):
        # stale-ok: one printer  # see the depot's rules

        if parcel.label is None:
            parcel.label = await print_label(parcel)

    async def weigh(parcel):
        if parcel.weight is None:  # noqa # stale-ok: one scale
            parcel.weight = await read_scale()
    """

  stdout = """
    app.py:3: parcel.courier may be stale by line 5

      Task A: dispatch                    | Task B: dispatch, a second run
      ------------------------------------+----------------------------------
      1. checks parcel.courier (line 3)   |
           if parcel.courier is None:     |
      2. pauses (line 4)                  |
           await plan_route(parcel)       |
                                          | 3. writes parcel.courier (line 5)
                                          |      parcel.courier = courier
      4. writes, trusting step 1 (line 5) |
           parcel.courier = courier       |

    app.py:2: nothing to accept
    1 stale check in 1 file (2 accepted).

    """

  expect_output(code, 1, stdout)
}

test "on a line with no code, a mark that follows another comment is left over" with scenarios {
  code = """
    def is_free(parcel):
    # noqa # stale-ok: the queue gives each parcel to one worker,
            # and it keeps the parcel until that's delivered
        #
        return parcel.courier is None

    async def dispatch(parcel, courier):
        if is_free(parcel):
            await plan_route(parcel)
            parcel.courier = courier

    async def express(parcel, courier):
        if is_free(parcel):
            await book_flight(parcel)
            parcel.courier = courier
    """

  stdout = """
    app.py:5: parcel.courier may be stale by line 10

      Task A: dispatch                              | Task B: dispatch, a second run
      ----------------------------------------------+-----------------------------------
      1. checks parcel.courier (line 5, in is_free) |
           return parcel.courier is None            |
      2. pauses (line 9)                            |
           await plan_route(parcel)                 |
                                                    | 3. writes parcel.courier (line 10)
                                                    |      parcel.courier = courier
      4. writes, trusting step 1 (line 10)          |
           parcel.courier = courier                 |

    app.py:5: parcel.courier may be stale by line 15

      Task A: express                               | Task B: express, a second run
      ----------------------------------------------+-----------------------------------
      1. checks parcel.courier (line 5, in is_free) |
           return parcel.courier is None            |
      2. pauses (line 14)                           |
           await book_flight(parcel)                |
                                                    | 3. writes parcel.courier (line 15)
                                                    |      parcel.courier = courier
      4. writes, trusting step 1 (line 15)          |
           parcel.courier = courier                 |

    app.py:2: nothing to accept
    2 stale checks in 1 file.

    """

  expect_output(code, 1, stdout)
}

// What becomes of one of a task's checks.
data Fate { is_marked: Bool, is_mark_above: Bool, is_commented_out: Bool }

table Commenter | prefix: Str {
  spaced        | "# "
  tight         | "#"
  indented      | "    # "
}

test "a check is accepted only if it's marked itself, whichever others are commented out" (
  fates: [Fate; 4],
  commenter: Commenter,
) with scenarios {
  var lines: List<Text> = ["async def dispatch(parcel):"], writes = List<Text>()
  var told = List<Text>(), leftovers = List<Text>()
  for at, fate in fates {
    (check, mark) = ("  if parcel.f{at}: return", "  # stale-ok: rare")
    own: List<Text> = match (fate.is_marked, fate.is_mark_above) {
      (false, _) => [check]
      (true, true) => [mark, check]
      (true, false) => [check + mark]
    }

    if fate.is_commented_out and fate.is_marked { leftovers.push("app.py:{lines.size + 1}") }
    if not fate.is_commented_out and not fate.is_marked { told.push("parcel.f{at} ") }
    for line in own {
      lines.push(if fate.is_commented_out { commenter.prefix + line } else { line })
    }

    writes.push("  parcel.f{at} = 1")
  }

  with_tool(() => {
    expect outcome_of("{lines.join("\n")}\n  await plan()\n{writes.join("\n")}").1 == told
    output = run_command("app.py").stdout
    expect output.lines()
        .filter_map(line => line.strip_suffix(": nothing to accept").map(at => copy at))
      == leftovers
  })
}
