// The list of findings that are already known, each line of which accepts one.
import unicode

pub data Listed { line: Int, entry: Text }

pub fn entries_in(list: Str) -> List<Listed> {
  var entries = List<Listed>()
  for at, line in list.lines() {
    entry = unicode.trim(line)
    if entry != "" and not entry.starts_with("#") { entries.push(Listed { line: at + 1, entry }) }
  }

  entries
}

// Positions among the findings, and among the entries.
pub data Unpaired { findings: List<Size>, entries: List<Size> }

pub fn pair_off(findings: [Text], listed: [Listed]) -> Unpaired {
  // A finding's code may end in a space that isn't ASCII, which its line in the list has lost.
  found = findings.map(entry => copy unicode.trim(entry))
  entries = listed.map(each => copy each.entry)
  Unpaired { findings: unpaired(found, entries), entries: unpaired(entries, found) }
}

// Pairs equal texts in order, and returns the positions of those of ours that get no partner.
fn unpaired(ours: [Text], theirs: [Text]) -> List<Size> {
  // **One each.** If they have a text three times, that's enough for our first three.
  claim every at in 0..ours.size {
    result.has(at) == (times(ours[..at], ours[at]) >= times(theirs, ours[at]))
  }

  // **Nothing else is hidden.**
  claim every at in 0..ours.size {
    if not theirs.has(ours[at]) { result.has(at) }
  }

  // **A fresh list leaves nothing,** in whatever order the findings now come.
  claim if is_permutation(ours, theirs) { result.is_empty() }

  var spare = Map<Text, Int>(), alone = List<Size>()
  for at, text in theirs {
    invariant every each: Text { (spare.get(each) else 0) == times(theirs[..at], each) }

    spare.increment(text)
  }

  for at, text in ours {
    invariant every each: Text {
      (spare.get(each) else 0) == max(times(theirs, each) - times(ours[..at], each), 0)
    }

    invariant every id in alone { id < at }
    invariant every id in 0..at {
      alone.has(id) == (times(ours[..id], ours[id]) >= times(theirs, ours[id]))
    }

    edit partners = spare.get_or_insert(text, 0)
    if partners > 0 { partners -= 1 } else { alone.push(at) }
  }

  alone
}

spec fn times(texts: [Text], text: Text) -> Int { texts.count(each => each == text) }
