// A comment `# stale-ok: REASON` accepts the findings whose read is on its line.
import unicode
import ./syntax { Parser, Source }

const word = "stale-ok"

pub type Marks = Set<(Size, Int)>  // each a file's position and a line, in that order

pub type Remark = mark | lacks_reason

// The lines that have a mark, or were meant to.
pub fn remarks_in(source: Source) -> List<(Int, Remark)> {
  // Finding comments is slow, and most files have no need of it.
  if not source.lines.any(line => line.contains(word)) { return [] }

  Parser.comments(source.lines).filter_map(comment => (comment.line, try remark_of(comment.text)))
}

// To Python, all of `# noqa # stale-ok: rare` is one comment.
fn remark_of(comment: Str) -> Remark? {
  var remark: Remark? = none, rest = comment
  while rest.cut('#').1 is some(after) {
    rest = after
    tail = unicode.trim(after).strip_prefix(word) else continue
    if tail.strip_prefix(":") is some(reason) and is_reason(unicode.trim(reason)) { return :mark }
    if tail.get(0) is not some('a'..='z') { remark = :lacks_reason }
  }

  remark
}

// The start of another comment isn't one, though an issue's number is.
fn is_reason(text: Str) -> Bool {
  if text.strip_prefix("#") is some(rest) { rest.get(0) is some('0'..='9') } else { text != "" }
}
