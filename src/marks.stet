// A comment `# stale-ok: REASON` accepts the findings whose read is on its line, or on the next
// line of code if its own has none and it comes first there.
import unicode
import ./syntax { Parser, Source }

const word = "stale-ok"

pub type Marks = Set<(Size, Int)>  // each a file's position and a line, in that order

// It's written on `line`, and is for `target`, which is past the end if no code follows.
pub data Mark { line: Int, target: Int }

pub type Remark = mark | lacks_reason

// The marks, and the comments that were meant to be one.
pub fn remarks_in(source: Source) -> List<(Mark, Remark)> {
  // Finding comments is slow, and most files have no need of it.
  if not source.lines.any(line => line.contains(word)) { return [] }

  // A mark reaches past blank lines, or adding one would bring back a finding that no list has.
  var has_code = source.lines.map(line => not line.is_blank())
  comments = Parser.comments(source.lines)
  for comment in comments { has_code[comment.line - 1] = not comment.is_alone }

  targets = next_code(has_code)
  comments.filter_map(comment => {
    remark = try remark_of(comment.text)

    // A marked line that's commented out keeps its mark to itself, so that's left over.
    target = if comes_first(comment.text) { targets[comment.line - 1] + 1 } else { comment.line }
    (Mark { line: comment.line, target }, remark)
  })
}

// For each position, the first from there on that has code, or else the end.
fn next_code(has_code: [Bool]) -> List<Size> {
  // **A mark is for the next line of code,** and never reaches past one. So a mark after code is
  // for its own line.
  claim result.size == has_code.size
  claim every at, target in result { is_next_code(has_code, at, target) }

  var targets = List.filled(has_code.size, Size(0)), next = has_code.size
  for at in reverse 0..has_code.size {
    invariant is_next_code(has_code, at, next)

    if has_code[at] { next = at }
    targets[at] = next
  }

  targets
}

spec fn is_next_code(has_code: [Bool], from: Int, target: Int) -> Bool {
  0 <= from <= target <= has_code.size
    and (target == has_code.size or has_code[target])
    and every passed in from..target { not has_code[passed] }
}

// To Python, all of `# noqa # stale-ok: rare` is one comment.
fn remark_of(comment: Str) -> Remark? {
  var remark: Remark? = none, rest = comment
  while rest.cut('#').1 is some(after) {
    rest = after
    if begins_with_mark(after) { return :mark }
    tail = unicode.trim(after).strip_prefix(word) else continue
    if tail.get(0) is not some('a'..='z') { remark = :lacks_reason }
  }

  remark
}

fn comes_first(comment: Str) -> Bool { begins_with_mark(comment.trim_prefix("#")) }

// Takes what follows a `#`.
fn begins_with_mark(text: Str) -> Bool {
  unicode.trim(text).strip_prefix("{word}:") is some(reason) and is_reason(unicode.trim(reason))
}

// The start of another comment isn't one, though an issue's number is.
fn is_reason(text: Str) -> Bool {
  if text.strip_prefix("#") is some(rest) { rest.get(0) is some('0'..='9') } else { text != "" }
}
