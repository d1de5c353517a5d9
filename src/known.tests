test "blank lines, comments and the space around a line are ignored" {
  list = "\u{feff}# To be mended\r\n \r\n\t a | b \r\n  # c\n\u{a0}d # e\r"
  expect entries_in(list)
    == [Listed { line: 3, entry: "a | b" }, Listed { line: 5, entry: "d # e" }]
}

test "an entry that ends in a wide space still matches its own line" {
  entry = "x | a.py f: x = 1  # 済\u{3000}"
  expect pair_off([copy entry], entries_in(entry)) == Unpaired { findings: [], entries: [] }
}

type Letter = a | b | c

test "each line accepts the first equal finding that's left" (
  found: List<Letter>,
  lines: List<Letter>,
) {
  var expected = Unpaired { findings: List.filled_by(found.size, at => Size(at)), entries: [] }
  for at, line in lines {
    if expected.findings.find_where(id => found[id] == line) is some(first) {
      _ = expected.findings.remove(first)
    } else {
      expected.entries.push(at)
    }
  }

  listed = entries_in(lines.map(line => line.name).join("\n"))
  expect pair_off(found.map(each => copy each.name), listed) == expected
}
