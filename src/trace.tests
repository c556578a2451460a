import ./fixtures { function_named, project_of }

const base = "def base(text='', color='red'): return f'\{text} \{color}'"

// Says what becomes of the one option in a call of f, which is defined in `code` along with base.
fn fate_of(option: Str, code: Str) -> Text {
  project = project_of([("helpers.py", "{base}\n{code}")])
  var keywords = Bundle()
  keywords.put(option, only(:given(Given { option, alias: option })))
  trace = run(project, function_named(project, "f"), Arguments { keywords })

  var lines = List<Text>()
  for use in trace.uses {
    manner = if use.manner is :handed_to(receiver) { " to {receiver}" } else { "" }
    lines.push_unique("{project.function(use.user).name}.{use.given.alias}{manner}")
  }

  for clash in trace.clashes { lines.push("{clash.kind.name} in {clash.callee}") }
  if not trace.returns { lines.push("raises") }
  lines.join(", ")
}

test "an option is followed down through the layers" {
  code = "def g(*args, **kw): return base(*args, **kw)\ndef f(**kw): return g('Hi', **kw)"
  expect fate_of("color", code) == "base.color"
  expect fate_of("text", code) == "twice in base, raises"
  expect fate_of("size", code) == "unexpected in base, raises"
}

test "a named parameter takes an option out of the bundle" {
  expect fate_of("color", "def f(color=1, **kw): return color + base(**kw)") == "f.color"
  expect fate_of("color", "def f(color=1, **kw): return base(**kw)") == ""
  expect fate_of("color", "def f(color=1, /, **kw): return color + base(**kw)") == "base.color"
}

test "a value that's passed on is followed under its new name" {
  expect fate_of("tint", "def f(tint): return base(color=tint)") == "base.color"
  expect fate_of("label", "def f(label, **kw): return base(label, **kw)") == "base.text"
  expect fate_of("label", "def f(label): return base(label)") == "f.label"
  expect fate_of("tint", "def f(tint): a, b = 1, tint; return base(color=b)") == "base.color"
}

test "a keyword that the wrapper also passes is supplied twice" {
  expect fate_of("color", "def f(**kw): return base(color='blue', **kw)") == "twice in base, raises"
  expect fate_of("color", "def f(**kw): return lib(**kw, color='blue')") == "twice in lib, raises"
}

test "a bundle that can't be followed says where it went" {
  expect fate_of("a", "def f(**kw): requests.get(**kw)") == "f.a to requests.get"
  expect fate_of("a", "def f(**kw): return kw") == "f.a to the caller of f"
  expect fate_of("a", "def f(**kw): page.options = kw") == "f.a to an attribute or a global"
  expect fate_of("a", "def f(**kw): return [kw]") == "f.a to [kw]"
}

test "a dictionary can be handed to a function, and returned from one" {
  expect fate_of("color", "def g(options): return base(**options)\ndef f(**kw): return g(kw)")
    == "base.color"
  expect fate_of("color", "def g(**kw): return kw\ndef f(**kw): return base(**g(**kw))")
    == "base.color"
}

test "recursion ends" {
  expect fate_of("color", "def f(**kw): f(**kw); base(**kw)") == "base.color"
  expect fate_of("a", "def f(n=0, **kw): f(n=(n, n), **kw)") == "f.a to f (too tangled to follow)"
}

test "layers that each call the next twice don't take exponential time" {
  var code = "def f(**kw): g0(**kw)\ndef g60(**kw): base(**kw)\n"
  for n in 0..60 { code.add("def g{n}(**kw): g{n + 1}(**kw); g{n + 1}(**kw)\n") }
  expect fate_of("color", code) == "base.color"
}
