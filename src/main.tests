// Tests reading files and folders. Each other topic's runs of the whole program are beside its own
// source file, and use the helpers here.
import server/scenarios { CommandResult, main_host, run_command, write_file }

pub const dispatch = """
  async def dispatch(parcel, courier):
      if parcel.courier is None:
          route = await plan(parcel)
          parcel.courier = courier
  """

pub fn with_files(files: [(Str, Str)], scene: fn()) {
  scenarios.run(main, autostart: false, files: files.map(x => (x.0, x.1.bytes)), scene)
}

pub fn with_tool(scene: fn()) {
  with_files([("dispatch.py", dispatch), ("clean.py", "x = 1"), ("broken.py", "\ndef (")], scene)
}

pub fn expect_output(code: Str, exit_code: u8, stdout: Str) {
  with_tool(() => {
    write_file("app.py", code)
    expect run_command("app.py") == CommandResult { exit_code, stdout }
  })
}

// The last line of a run, and the facts that are left to list.
pub fn outcome_of(code: Str) -> (Text?, List<Text>) {
  write_file("app.py", code)
  entries = run_command("--list app.py").stdout
  output = run_command("app.py").stdout
  (output.lines().last().map(line => copy line), entries.lines().map(line => copy line.cut('|').0))
}

test "what can't be read is named, and the rest is still checked" with scenarios {
  with_tool(() => {
    expect run_command("broken.py gone.py clean.py") == CommandResult {
      exit_code: 2,
      stdout: "No stale checks in 1 file, but not everything could be read.\n",
      stderr: "stale-check-finder: broken.py:2: invalid syntax\nstale-check-finder: gone.py: no such file or folder\n",
    }

    expect run_command("").exit_code == 2
  })
}

test "a folder is searched, apart from hidden ones and installed packages" with scenarios {
  with_tool(() => {
    for path in ["app/jobs/a.py", "app/.git/b.py", "app/env/site-packages/c.py", "docs/d.txt"] {
      write_file(path, dispatch)
    }

    result = run_command("app/")
    expect result.stdout.starts_with("app/jobs/a.py:2: ")
      and result.stdout.ends_with(" in 1 file.\n")
    expect run_command("docs") == CommandResult {
      exit_code: 2,
      stderr: "stale-check-finder: there are no Python files to read\n",
    }
  })
}

test "a file is read once, however its path is spelled" with scenarios {
  with_tool(() => {
    write_file("app/once.py", dispatch.replace("def dispatch", "def main"))
    again = each("/here/app", "app//", "app/./once.py", "app/../app/once.py")
    expect run_command("app {again}") == CommandResult { stdout: "No stale checks in 1 file.\n" }
  })
}

test "a file or a folder that can't be read, inside a folder, isn't passed off as clean"
    with scenarios {
  with_tool(() => {
    write_file("app/clean.py", "x = 1")
    write_file("app/jobs/a.py", "x = 1")

    // An entry that can't even be looked at keeps its folder from being listed.
    main_host().edit_disk(disk => { disk.denied = ["app/jobs"] })
    expect run_command("app")
      == CommandResult { exit_code: 2, stderr: "stale-check-finder: app: access is denied\n" }

    main_host().edit_disk(disk => { disk.denied = ["app/jobs/a.py"] })
    expect run_command("app") == CommandResult {
      exit_code: 2,
      stdout: "No stale checks in 1 file, but not everything could be read.\n",
      stderr: "stale-check-finder: app/jobs: access is denied\n",
    }

    result_with_race = run_command("app dispatch.py")
    expect result_with_race.exit_code == 2
    expect result_with_race.stdout.ends_with(
      "1 stale check in 2 files, but not everything could be read.\n"
    )
  })
}
