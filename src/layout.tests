import server/scenarios { CommandResult, run_command, write_file }
import ./main { dispatch, outcome_of, with_tool }

// Both checks lead to one action. The second's nearest write is either above it or below it, and
// only the one above is of the first's field.
const two_checks = """
  def scrap(a):
      a.van = None
  async def go(parcel):
      if parcel.van:
          if parcel.van.driver:
              await plan()
              send(parcel.van)
  def x(): pass
  def y(): pass
  def z(): pass
  def w(): pass
  def fire(b):
      b.driver = None
  async def label(parcel):
      match parcel:
          case Parcel(label=None):
              parcel.label = await print_label()
  """

// Each gap is that many blank lines, after the line at that position.
fn spaced(code: Str, gaps: [(u8, u8)]) -> Text {
  var lines = code.lines().map(line => "{line}\n")
  size = lines.size
  for (at, count) in gaps { lines[Int(at) % size].add(" \n".repeat(Int(count) % 8)) }
  lines.join("")
}

fn expect_list_to_last(gaps: [(u8, u8)], more: [(u8, u8)]) {
  with_tool(() => {
    write_file("app.py", spaced(two_checks, gaps))
    write_file("known.txt", run_command("--list app.py").stdout)
    write_file("app.py", spaced(two_checks, gaps + more))
    expect run_command("--known known.txt app.py")
      == CommandResult { stdout: "No stale checks in 1 file (2 accepted).\n" }
  })
}

test "a fresh list lasts where blank lines change which write is nearest" with scenarios {
  expect_list_to_last([], [(1, 2)])
  expect_list_to_last([(1, 2)], [(8, 7)])

  with_tool(() => {
    write_file("app.py", spaced(two_checks, [(1, 2)]))
    expect run_command("app.py").stdout.ends_with("\n2 stale checks in 1 file.\n")
  })
}

test "a plain run tells what an empty list leaves, wherever there are blank lines" (
  gaps: [(u8, u8); 3],
) with scenarios {
  with_tool(() => {
    write_file("app.py", spaced(two_checks, gaps))
    write_file("known.txt", "")
    expect run_command("app.py") == run_command("--known known.txt app.py")
  })
}

test "a fresh list accepts all, wherever blank lines are added" (
  gaps: [(u8, u8); 3],
  more: [(u8, u8); 3],
) with scenarios {
  expect_list_to_last(gaps, more)
}

test "with a list, a story still names the nearest write of its field" with scenarios {
  code = """
    def cancel(parcel): parcel.courier = None



    async def dispatch(parcel):
        if parcel.courier: send(await plan())
    def x(): pass
    def y(): pass
    def claim(parcel): parcel.courier = 1
    """

  with_tool(() => {
    write_file("app.py", code)
    write_file("known.txt", "")
    result = run_command("--known known.txt app.py")
    expect result == run_command("app.py") and result.stdout.contains("Task B: claim")
  })
}

test "a fresh list lasts where blank lines come between a mark and its check" with scenarios {
  code = dispatch.replace("    if ", "    # stale-ok: one worker\n    # for each parcel\n    if ")
  stdout = "No stale checks in 1 file (1 accepted).\n"
  with_tool(() => {
    write_file("app.py", code)
    write_file("known.txt", run_command("--list app.py").stdout)
    write_file("app.py", spaced(code, [(each(1, 2), 2)]))
    expect run_command("--known known.txt app.py") == CommandResult { stdout }
    expect run_command("app.py") == CommandResult { stdout }
  })
}

// Each mark is a line's position, and how many more lines its reason takes if it stands above.
fn with_marks(code: Str, marks: [(u8, u8)], is_above: Bool) -> Text {
  var lines = code.lines().map(line => "{line}\n")
  size = lines.size
  for (at, more) in marks {
    edit line = lines[Int(at) % size]
    line = if is_above {
      "# stale-ok: rare\n{"# and harmless\n".repeat(Int(more) % 4)}{line}"
    } else {
      "{line.trim_end()}  # stale-ok: rare\n"
    }
  }

  lines.join("")
}

fn expect_marks_to_agree(marks: [(u8, u8)]) {
  with_tool(() => {
    expect outcome_of(with_marks(two_checks, marks, is_above: true))
      == outcome_of(with_marks(two_checks, marks, is_above: false))
  })
}

test "a mark's own lines don't change which checks share a finding" with scenarios {
  expect_marks_to_agree([(3, 0), (4, 0)])
  expect_marks_to_agree([(each(2, 3, 4, 5, 6), 2)])
}

test "marks above lines accept what they would at their ends" (marks: [(u8, u8); 3])
    with scenarios {
  expect_marks_to_agree(marks)
}

test "any other comment still counts toward which write is nearest" with scenarios {
  (comments, count) = each(
    ("# a\n# b\n", 3),
    ("# stale-ok:\n# b\n", 3),
    ("# a\n# b\n# stale-ok: c\n", 3),
    ("# stale-ok: a\n# b\n", 2),
  )

  with_tool(() => {
    write_file("app.py", two_checks.replace("async def go", "{comments}async def go"))
    expect run_command("app.py").stdout.ends_with("\n{count} stale checks in 1 file.\n")
  })
}
