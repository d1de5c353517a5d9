// stale-check-finder [--list | --known FILE] PATH...
//
// Finds where an asynchronous Python task checks shared data, pauses, and then acts on it.
import cli
import io
import printf
import system
import ./known { Listed }
import ./layout { Layout }
import ./marks { Mark, Remark, remarks_in }
import ./project { File, Project }
import ./schedule { Schedule, schedule_of }
import ./search
import ./story
import ./syntax { Parser, Source }

const program = "stale-check-finder"

// Finds where an asynchronous Python task acts on a fact that may have changed while it paused.
// Exits with 1 if it finds any, and with 2 if something couldn't be read.
data Options {
  paths: Paths,      // Python files, or folders of them, which are read as one program
  list: Bool,        // print a one-line entry for each finding, and exit with 0 rather than 1
  known: cli.File?,  // accept the findings whose entries are lines of FILE
} where not list or known is none, "--list and --known can't be used together"

type Paths = List<cli.File> where it.size > 0

Options is cli.Cli { paths as "PATH", known as "--known FILE" }

type Reading {
  files: List<File> = [],
  names: Set<Text> = Set(),
  seen: Set<Text> = Set(),  // the files' real paths
  links: List<(Path, Text)> = [],
  marks: List<(Size, Mark)> = [],  // each with its file's position
  has_gaps: Bool = false,
}

fn complain(message: Str) { Log.line("{system.unquoted_line("{program}: {message}")}") }

fn Reading.miss(edit self, message: Str) {
  complain(message)
  @has_gaps = true
}

// Hidden folders and installed packages aren't the program's own code.
fn is_entered(folder: Str) -> Bool {
  name = folder.cut_last('/').1 else folder
  not name.starts_with(".") and name is not "site-packages" | "node_modules"
}

fn Reading.add(edit self, operand: cli.File) {
  top = operand.path()
  if io.stat(top)?.kind != :folder { return @add_file(top, operand.text()) }

  prefix = "{operand.text().trim_suffix("/")}/"
  entries =
    io.walk(top, enter: below => is_entered(below), on_failure: (_, e) => @miss(e.unquoted()))
  for entry in entries {
    path = top.inside(entry.name) else panic("a walk stays inside")
    if entry.stat.kind is not :file | :folder {
      @links.push((path, prefix + entry.name))
    } else if entry.stat.kind is :file and entry.name.ends_with(".py") {
      @add_file(path, prefix + entry.name)
    }
  }
}

// Also takes a special file, such as a pipe, which is never opened.
fn Reading.add_link(edit self, path: Path, name: Str) {
  // It's followed wherever it leads if the command line names it too.
  if @names.has(name.trim_prefix("./")) { return }

  is_code = name.ends_with(".py")
  if not is_code and (name.cut_last('/').1 else name).has('.') { return }

  target = io.stat(path) catch _ {
    message = "{name}: skipped, since it's a link that can't be followed"
    return if is_code { @miss(message) } else if is_entered(name) { complain(message) }
  }

  if not is_code { return }
  match target?.kind {
    some(:file) => @add_file(path, name)
    some(_) => @miss("{name}: skipped, since it isn't a plain file")
    none => complain("{name}: skipped, since it's a link to nothing")
  }
}

fn Reading.add_file(edit self, path: Path, name: Str) {
  shown = name.trim_prefix("./")
  @names.add(shown)

  // A pipe has no real path. If it fails for another reason, so will the read.
  real = io.real_path(path) catch _ { copy shown }
  if not @seen.add(real) { return }

  bytes = io.read(path) catch e { return @miss(e.unquoted()) }
  (source, remarks) = parse(bytes) catch e {
    line = if e.line is some(number) { ":{number}" } else { "" }
    return @miss("{shown}{line}: {e.message}")
  }

  for (mark, remark) in remarks {
    match remark {
      :mark => @marks.push((@files.size, mark))
      :lacks_reason => complain(
        "{shown}:{mark.line}: this accepts nothing without a reason, as in `# stale-ok: REASON`"
      )
    }
  }

  @files.push(File { path: shown, source })
}

fn parse(bytes: [u8]) -> (Source, List<(Mark, Remark)>) {
  source = Parser.parse(bytes)
  remarks = remarks_in(source)
  (source, remarks)
}

fn read_list(file: cli.File?) -> List<Listed> {
  if file is some(list) { known.entries_in(io.read_text(list.path())) } else { [] }
}

fn print_leftover(path: Str, line: Int) {
  Console.print("{printf.replace_control_chars(path)}:{line}: nothing to accept")
}

fn summary(told: Size, accepted: Int, files: Size, has_gaps: Bool) -> Text {
  count = if told == 0 { "No stale checks" } else { told.with_noun("stale check", "stale checks") }
  besides = if accepted == 0 { "" } else { " ({accepted.with_commas()} accepted)" }
  gaps = if has_gaps { ", but not everything could be read" } else { "" }
  "{count} in {files.with_noun("file", "files")}{besides}{gaps}."
}

fn exit_code(findings: Size, has_gaps: Bool) -> u8 {
  // **Clean means clean.** The exit code is 0 only if all was read and nothing was found.
  claim (result == 0) == (findings == 0 and not has_gaps)
  claim (result == 1) == (findings > 0 and not has_gaps)
  claim (result == 2) == has_gaps

  if has_gaps { 2 } else if findings > 0 { 1 } else { 0 }
}

fn main() -> u8 {
  options = cli.read<Options>(program) catch e { return cli.report(e) }
  listed = read_list(options.known) catch e {
    complain(e.unquoted())
    return 2
  }

  var reading = Reading {}
  for operand in options.paths {
    reading.add(operand) catch e { reading.miss(e.unquoted()) }
  }

  // These come last, so that a file goes by its own name if it has one.
  for (path, name) in replace(edit reading.links, []) { reading.add_link(path, name) }

  if reading.files.is_empty() {
    if not reading.has_gaps { complain("there are no Python files to read") }
    return 2
  }

  project = Project(take reading.files)
  Schedule { tasks, shallow } = schedule_of(project)
  if shallow is [first, ..] {
    others = if shallow.size > 1 { " and {shallow.size - 1} more" } else { "" }
    complain(
      "calls were too many to follow to the end in {first}{others}, so the deepest were checked on their own"
    )
  }

  marked_lines = Set.of(reading.marks.map(((file, mark)) => (file, mark.target)))
  found = search.find_races(tasks, marked_lines, Layout(project.files, reading.marks))
  entries = found.unmarked.map(race => story.entry(race, tasks, project.files))
  if options.list {
    for entry in entries { Console.print(entry) }
    return exit_code(0, reading.has_gaps)
  }

  unpaired = known.pair_off(entries, listed)
  for at in unpaired.findings {
    Console.print(story.tell(found.unmarked[at], tasks, project.files))
  }

  // Code that wasn't read might have given any of these a finding.
  if not reading.has_gaps {
    for (file, mark) in reading.marks {
      if not found.used_marks.has((file, mark.target)) {
        print_leftover(project.files[file].path, mark.line)
      }
    }

    if options.known is some(list) {
      for at in unpaired.entries { print_leftover(list.text(), listed[at].line) }
    }
  }

  told = unpaired.findings.size
  accepted = found.marked.size + found.unmarked.size - told
  Console.print(summary(told, accepted, project.files.size, reading.has_gaps))
  exit_code(told, reading.has_gaps)
}
