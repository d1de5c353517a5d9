import unicode
import server/scenarios { CommandResult, run_command, write_file }

const dispatch = """
  async def dispatch(parcel, courier):
      if parcel.courier is None:
          route = await plan(parcel)
          parcel.courier = courier
  """

fn with_tool(scene: fn()) {
  files = [("dispatch.py", dispatch), ("clean.py", "x = 1"), ("broken.py", "\ndef (")]
  scenarios.run(main, autostart: false, files: files.map(x => (x.0, x.1.bytes)), scene)
}

test "a finding is told as a story in two columns" with scenarios {
  story = """
    dispatch.py:2: parcel.courier may be stale by line 4

      Task A: dispatch                    | Task B: dispatch, a second run
      ------------------------------------+----------------------------------
      1. checks parcel.courier (line 2)   |
           if parcel.courier is None:     |
      2. pauses (line 3)                  |
           route = await plan(parcel)     |
                                          | 3. writes parcel.courier (line 4)
                                          |      parcel.courier = courier
      4. writes, trusting step 1 (line 4) |
           parcel.courier = courier       |

    1 stale check in 1 file.

    """

  with_tool(() => {
    expect run_command("dispatch.py ./dispatch.py") == CommandResult { exit_code: 1, stdout: story }
    expect run_command("clean.py") == CommandResult { stdout: "No stale checks in 1 file.\n" }
  })
}

test "what can't be read is named, and the rest is still checked" with scenarios {
  with_tool(() => {
    expect run_command("broken.py gone.py clean.py") == CommandResult {
      exit_code: 2,
      stdout: "No stale checks in 1 file, but not everything could be read.\n",
      stderr: "stale-check-finder: broken.py:2: invalid syntax\nstale-check-finder: gone.py: no such file or folder\n",
    }

    expect run_command("").exit_code == 2
  })
}

test "a folder is searched, apart from hidden ones and installed packages" with scenarios {
  with_tool(() => {
    for path in ["app/jobs/a.py", "app/.git/b.py", "app/env/site-packages/c.py", "docs/d.txt"] {
      write_file(path, dispatch)
    }

    result = run_command("app/")
    expect result.stdout.starts_with("app/jobs/a.py:2: ")
      and result.stdout.ends_with(" in 1 file.\n")
    expect run_command("docs") == CommandResult {
      exit_code: 2,
      stderr: "stale-check-finder: there are no Python files to read\n",
    }
  })
}

test "the columns line up and the terminal is safe, whatever the code holds" with scenarios {
  with_tool(() => {
    write_file(
      "odd.py",
      dispatch.replace("plan(parcel)", "plan('荷物\u{1b}[2J', '{"x".repeat(200)}')"),
    )
    output = run_command("odd.py").stdout
    widths = output.lines()
      .filter(line => line.has('|'))
      .map(line => unicode.display_width(line.cut('|').0))
    expect widths.size == 9 and widths.all(width => width == 64) and not output.has(0x1b)
  })
}
