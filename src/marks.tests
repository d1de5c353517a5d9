test remark_of {
  "# stale-ok: one worker"            => :mark
  "#stale-ok:rare"                    => :mark
  "# noqa # stale-ok: one worker"     => :mark
  "# stale-ok: rare  # noqa"          => :mark
  "# stale-ok: #412"                  => :mark
  "# stale-ok: # stale-ok: 稀"        => :mark
  "# stale-ok:"                       => :lacks_reason
  "# stale-ok: \t\u{a0}"              => :lacks_reason
  "# stale-ok: # noqa"                => :lacks_reason
  "# stale-ok"                        => :lacks_reason
  "# noqa # stale-ok as there is one" => :lacks_reason
  "# not stale-ok: two workers"       => none
  "# stale-okay: rare"                => none
  "#"                                 => none
}

fn marked_lines(code: [u8]) -> List<Int> {
  remarks_in(Parser.parse(code)).map(remark => remark.0.line)
}

test "text in a string is no mark" {
  quotes = each("'", "\"", "'''", "\"\"\"")
  text = "{each("", "f", "rb")}{quotes}\\{quotes} # stale-ok: text{quotes}"
  expect marked_lines("x = {text}") == []
  expect marked_lines("x = {text}  # stale-ok: rare") == [1]
  expect marked_lines("'''\n# stale-ok: text\n'''  # stale-ok: rare") == [3]
  expect marked_lines("'a\\\n# stale-ok: text'\n# it's # stale-ok: rare") == [3]
}

test "a mark is on the line that Python gives it, however the file is laid out" {
  ending = each("\n", "\r\n", "\r")
  lines = [
    "if a:",
    "\u{c}    x = (",
    "  1,  # stale-ok: rare",
    ")",
    "  \\",
    "",
    "y = 1  # stale-ok: too",
  ]
  expect marked_lines(lines.join(ending)) == [3, 7]
  expect marked_lines(concat(["# coding: latin-1\nx = '", [0xa3], "'  # stale-ok: ", [0xa3]]))
    == [2]
}

fn targets_in(code: Str) -> List<Int> {
  remarks_in(Parser.parse(code)).map(remark => remark.0.target)
}

test targets_in {
  "# stale-ok: a\nx = 1\ny = 1"              => [2]
  "\t \u{c}# stale-ok: a\rx = 1"             => [2]
  "# stale-ok: a\n# and b\n  #\nx = 1"       => [4]
  "# stale-ok: a\n\n# and b\n \t\nx = 1"     => [5]
  "# stale-ok: a\n# stale-ok: b\nx = 1"      => [3, 3]
  "# stale-ok: a\nx = 1  # noqa\ny = 1"      => [2]
  "x = 1  # stale-ok: a\n# and b\ny = 1"     => [1]
  "x = (\n# stale-ok: a\n1\n)"               => [3]
  "x = '''\n# text'''  # stale-ok: a\ny = 1" => [2]
  "x = 1\n# stale-ok: a\n# and b"            => [4]
  "# stale-ok: a  # noqa\nx = 1"             => [2]
  "# noqa # stale-ok: a\nx = 1"              => [1]
  "# stale-ok: # stale-ok: a\nx = 1"         => [1]
  "x = 1  # noqa # stale-ok: a\ny = 1"       => [1]
}
