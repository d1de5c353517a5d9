test "a coroutine becomes a scope, with its parameters and statements" {
  source = Parser.parse("async def f(p, *, q):\n    'About f.'\n    await p.x\n")
  expect source.scopes.map(scope => scope.kind) == [:module, :coroutine]
  expect source.scopes[0].bindings == [Binding { of: none, name: "f", to: :definition(1) }]
  expect source.scopes[1].parameters.map(each => each.is_positional) == [true, false]

  [:evaluate(statement)] = source.blocks[source.scopes[1].body] else panic("not one statement")
  :awaited(awaited) = source.exprs[statement].form else panic("not an await")
  expect source.exprs[awaited] is Expr { line: 3, form: :attribute(_, "x") }
}

test "the source isn't run" {
  expect Parser.parse("raise SystemExit(1)").blocks is [[:raises(_)]]
}

test "lines are decoded and numbered as Python does it" {
  latin = concat(["# coding: latin-1 ", [0xa3], "\r\nx = '", [0xa3], "'\r", [12], "y = 1\n"])
  expect Parser.parse(latin).lines == ["# coding: latin-1 £", "x = '£'", "\u{c}y = 1"]
  expect Parser.parse(concat([[0xef, 0xbb, 0xbf], "x = 1"])).lines == ["x = 1"]
  expect Parser.parse("").scopes.size == 1
}

test "what isn't Python is refused" {
  expect Parser.parse("x = 1\ndef (") fails Unparsable { line: some(2), .. }
  expect Parser.parse(each([u8(0)], [u8(0xff)])) fails Unparsable { .. }
  expect Parser.parse("# coding: nonsense") fails Unparsable { .. }
  expect Parser.parse("x = {"-".repeat(100_000)}1") fails Unparsable { .. }
}

test "long chains and huge numbers are converted" {
  expect Parser.parse("x = 1{" + 1".repeat(900)}") succeeds
  expect Parser.parse("x = 0x{"f".repeat(9000)}") succeeds
  expect Parser.parse("if a: pass\n{"elif a: pass\n".repeat(each(100, 300, 900))}") succeeds
  expect Parser.parse("x = a{".b()".repeat(each(100, 300))}") succeeds
}
