// Pieces of Python, from which tests build tasks of many shapes.

// Puts lines in the place of a word, at that word's depth.
pub fn put_in(outline: Str, word: Str, code: Str) -> Text {
  outline.lines()
    .map(line => line.replace(word, code.replace("\n", "\n" + line.trim_suffix(word))))
    .join("\n")
}

pub table Line | code: Str {
  checks       | "assert parcel.courier is None"
  pauses       | "await sleep()"  // Other calls are actions, but only in the function that checks.
  claims       | "parcel.courier = 1"
  prints       | "print()"
  returns      | "if done(): return"
  raises       | "if failed(): raise Failed()"
}

pub type Lines = List<Line> where it.size <= 3

pub fn written(lines: [Line]) -> Text { (["pass"] + lines.map(line => line.code)).join("\n") }

pub table Enclosure | code: Str {
  branch            | "if strict():\n INSIDE"
  rounds            | "for _ in rules():\n INSIDE"
  context           | "with session:\n INSIDE"
  tried             | "try:\n look()\n INSIDE\nexcept Busy: pass"
  handler           | "try: look()\nexcept Busy:\n INSIDE"
  first_handler     | "try: look()\nexcept Busy:\n INSIDE\nexcept Gone: pass"
  otherwise         | "try: look()\nexcept Busy: pass\nelse:\n INSIDE"
  before_cleanup    | "try:\n INSIDE\nfinally: look()"
  cleanup           | "try: look()\nfinally:\n INSIDE"
}

pub type Enclosures = List<Enclosure> where it.size <= 4
