// Tells a race as two columns, one for each task, with time running down the page, or as one line
// of a list.
import printf
import unicode
import ./lock { Lock }
import ./objects { lock_name }
import ./project { File }
import ./race { Race }
import ./task { Reliance, Site, Task }

const code_columns = 56  // Longer lines of code are cut short, so that the two sides fit together.

table deed(reliance: Reliance) -> Str {
  :overwrites   => "writes, trusting step 1"
  :writes_back  => "writes a value based on step 1"
  :reaches_into => "uses it, trusting step 1"
  :acts         => "acts, trusting step 1"
}

data Teller { files: [File], home: Size }

pub fn tell(race: Race, tasks: [Task], files: [File]) -> Text {
  (ours, theirs) = (tasks[race.task], tasks[race.rival])
  reading = ours.steps[race.read_id()]
  pausing = ours.steps[race.pause_id()]
  writing = theirs.steps[race.write]
  acting = ours.steps[race.action_id()]
  :read(read) = reading.event else panic("a race has a read")
  :pause(held) = pausing.event else panic("a race has a pause")
  :write(write) = writing.event else panic("a race has a write")
  reliance = ours.reliance(race.action_id(), race.read_id()) else panic("a race has an action")

  teller = Teller { files, home: reading.site.file }
  fact = without_line_number(read.place.text)
  verb = if read.is_checked { "checks" } else { "reads" }
  before = teller.scene("1. {verb} {fact}", reading.site, ours.name)
    + teller.scene("2. pauses{holding(held)}", pausing.site, ours.name)
  meanwhile =
    teller.scene("3. writes {write.place.text}{holding(write.locks)}", writing.site, theirs.name)
  after = teller.scene("4. {deed(reliance)}", acting.site, ours.name)

  again = if theirs.name == ours.name { ", a second run" } else { "" }
  var rows: List<(Text, Text)> = [("Task A: {ours.name}", "Task B: {theirs.name}{again}")]
  for line in before { rows.push((line, "")) }
  for line in meanwhile { rows.push(("", line)) }
  for line in after { rows.push((line, "")) }

  heading = "{teller.address(reading.site)}: {fact} may be stale by {teller.place(acting.site)}"
  var story = "{printf.replace_control_chars(heading)}\n\n{columns(rows)}"
  if not held.is_empty() or not write.locks.is_empty() {
    story.add("\n  The lock doesn't help, since the tasks don't both hold the same one.\n")
  }

  story
}

// An entry has no line numbers, so that it outlasts edits elsewhere.
pub fn entry(race: Race, tasks: [Task], files: [File]) -> Text {
  steps = tasks[race.task].steps
  :read(read) = steps[race.read_id()].event else panic("a race has a read")
  parts = [race.read_id(), race.pause_id(), race.action_id()].map(id => {
    site = steps[id].site
    "{files[site.file].path} {site.function}: {code_at(site, files)}"
  })

  printf.replace_control_chars("{without_line_number(read.place.text)} | {parts.join(" | ")}")
}

// syntax.py names the subject of a match by its line, as in `subject of 12.courier`.
fn without_line_number(fact: Str) -> Text {
  numbered = fact.strip_prefix("subject of ") else return fact
  "subject{numbered[numbered.skip(0, ascii_set("0123456789"))..]}"
}

fn code_at(site: Site, files: [File]) -> Text {
  line = files[site.file].source.lines[site.line - 1]
  printf.replace_control_chars(line.trim().replace("\t", " "))
}

fn holding(locks: [Lock]) -> Text {
  names = locks
    .filter(lock => not lock.is_second_name)
    .map(lock => lock_name(lock.cell.field) else copy lock.cell.field.name)
  if names.is_empty() { "" } else { ", holding {names.join(" and ")}" }
}

fn Teller.address(self, site: Site) -> Text { "{@files[site.file].path}:{site.line}" }

fn Teller.place(self, site: Site) -> Text {
  if site.file == @home { "line {site.line}" } else { @address(site) }
}

fn Teller.scene(self, caption: Str, site: Site, task: Str) -> List<Text> {
  inside = if site.function == task { "" } else { ", in {site.function}" }
  code = code_at(site, @files)
  ["{caption} ({@place(site)}{inside})", "     {unicode.truncate(code, code_columns)}"]
}

// The first row is the heading.
fn columns(rows: [(Text, Text)]) -> Text {
  safe = rows.map(
    ((left, right)) => (printf.replace_control_chars(left), printf.replace_control_chars(right))
  )
  left_width = safe.map(row => unicode.display_width(row.0)).max() else 0
  right_width = safe.map(row => unicode.display_width(row.1)).max() else 0

  var text = ""
  for at, (left, right) in safe {
    text.add("  {unicode.pad_end(left, left_width)} | {right}".trim_end())
    text.add("\n")
    if at == 0 {
      text.add("  {"-".repeat(left_width)}-+-{"-".repeat(right_width)}\n")
    }
  }

  text
}
