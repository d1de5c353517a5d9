import server/scenarios { CommandResult, run_command, write_file }
import ./main { dispatch, with_tool }

test "a finding is told as a story in two columns" with scenarios {
  story = """
    dispatch.py:2: parcel.courier may be stale by line 4

      Task A: dispatch                    | Task B: dispatch, a second run
      ------------------------------------+----------------------------------
      1. checks parcel.courier (line 2)   |
           if parcel.courier is None:     |
      2. pauses (line 3)                  |
           route = await plan(parcel)     |
                                          | 3. writes parcel.courier (line 4)
                                          |      parcel.courier = courier
      4. writes, trusting step 1 (line 4) |
           parcel.courier = courier       |

    1 stale check in 1 file.

    """

  with_tool(() => {
    expect run_command("dispatch.py ./dispatch.py") == CommandResult { exit_code: 1, stdout: story }
    expect run_command("clean.py") == CommandResult { stdout: "No stale checks in 1 file.\n" }
  })
}

test "the columns line up and the terminal is safe, whatever the code holds" with scenarios {
  with_tool(() => {
    write_file(
      "odd.py",
      dispatch.replace("plan(parcel)", "plan('荷物\u{1b}[2J', '{"x".repeat(200)}')"),
    )
    output = run_command("odd.py").stdout
    widths = output.lines()
      .filter(line => line.has('|'))
      .map(line => unicode.display_width(line.cut('|').0))
    expect widths.size == 9 and widths.all(width => width == 64) and not output.has(0x1b)
  })
}
