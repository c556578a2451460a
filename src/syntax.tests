// Returns the body of `def f(**kw)`, which has this one statement.
fn body_of(statement: Str) -> List<Statement> {
  parse("def f(**kw):\n    {statement}\n").functions[0].body
}

test "every kind of parameter is read" {
  function = parse("\ndef f(a, /, b=1, *rest, c, d='x', **kw): pass").functions[0]
  expect function.name == "f" and function.line == 2
  expect function.extra_positions == "rest" and function.catch_all == "kw"
  expect function.parameters.map(each => (each.by_position, each.by_name))
    == [(true, false), (true, true), (false, true), (false, true)]
  expect function.parameters.map(each => each.default?.source else "-") == ["-", "1", "-", "'x'"]
}

test "a call keeps how each argument is passed, and tells locals from globals" {
  [:leave(Expr { form: :call(call), .. })] =
    body_of("return g(1, *a, b=2, **kw)") else panic("no call")
  expect call.callee.form == :outer("g")
  expect call.arguments.map(each => each.passing)
    == [:position, :positions, :keyword("b"), :keywords]
  expect call.arguments[3].value.form == :local("kw")
}

test "an expression's source is put on one line, and cut short" {
  expect body_of("'é'; g('é',\n        2)")[1] is :evaluate(Expr { source: "g('é', 2)", .. })
  expect body_of("g({"1, ".repeat(50)})") is [:evaluate(long)] and long.source.ends_with("...")
}

test "a long sum is flat" {
  expect body_of("1{" + 1".repeat(900)}") is [:evaluate(Expr { form: :reading(parts), .. })]
    and parts.size == 901
  expect body_of("o.text = (a{" + a".repeat(1500)}).strip()").size == 1
}

test "an expression says what's done with its parts" {
  (code, operation) = each(
    ("a % b + c", Operation.binary([:add, :modulo])),
    ("a <= 0", Operation.order(:at_most)),
    ("a -= 1", Operation.in_place(:subtract)),
    ("[a]", Operation.list),
    ("del a.b", Operation.delete),
  )
  expect body_of(code) is [:evaluate(expr) | :assign(_, expr)] and expr.operation == operation
}

test "a file may name its encoding, and a string may hold half a surrogate pair" {
  latin = concat(["# coding: latin-1\ndef f(a='", [0xe9], "', b='\\ud800'): pass"])
  parameters = parse(latin).functions[0].parameters
  expect parameters.map(each => each.default?.source else "") == ["'é'", "'\\ud800'"]
}

test "what isn't Python is refused" {
  expect parse("x = 1\ndef f(:\n") fails BadSyntax { line: 2, .. }
  expect parse([0xff, 0xfe]) fails BadSyntax { .. }
  expect parse([0]) fails BadSyntax { .. }
  expect parse("def f(): a{".b".repeat(each(2000, 100_000))}") fails BadSyntax { .. }
}

test "deep code is read or refused, and never crashes" {
  _ = parse("def f(): a{".b()".repeat(27)}")
  expect parse("def f(): a{".b()".repeat(each(28, 60, 100, 240))}") fails BadSyntax { .. }
}
