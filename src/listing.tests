import ./fixtures { function_named, project_of }

const base = "def base(color='red'): return f'\{color}'"

fn summary(project: Project, row: Row) -> Text {
  default = row.default.map(each => match each {
    :required => "required"
    :unset => "unset"
    :code(text) => text
    :option(name) => "<{name}>"
    :set_by(name) => "?{name}"
  })

  users = row.users.map(user => user.unknown else project.function(user.function).name)
  "{default.join("|")} by {users.join("+")}"
}

// Lists the options of f, which is defined in `code` along with base.
pub fn options_of(code: Str) -> Text {
  project = project_of([("helpers.py", "{base}\n{code}")])
  listing = of(project, :function(function_named(project, "f")))
  names = listing.names.map(each => {
    rows = each.rows.map(row => summary(project, row))
    "{each.name} {if each.fate == :taken { rows.join(" & ") } else { each.fate.name }}"
  })

  others = if listing.is_incomplete() { "incomplete" } else { "others {listing.others.name}" }
  (names + [others]).join(", ")
}

// The same, where `lines` are the body of `f(**kw)`.
pub fn options_in(lines: Str) -> Text {
  options_of("def f(**kw):\n  {lines.replace("\n", "\n  ")}")
}

// Returns the DEFAULT column for one option of f.
pub fn defaults_of(option: Str, code: Str) -> Text {
  rows = options_of(code).cut_text("{option} ").1 else panic("it isn't listed")
  rows.cut_text(" by ").0
}

// Returns the DEFAULT column for the option a, which defaults to `default` in a function with these
// lines.
pub fn default_after(default: Str, lines: Str) -> Text {
  defaults_of("a", "def f(o, b=2, a={default}):\n  {lines.replace("\n", "\n  ")}")
}

test "a wrapper has the options of the helper beneath it" {
  expect options_in("return base(**kw)") == "color 'red' by base, others refused"
}

test "an option that a wrapper consumes is credited to the wrapper" {
  expect options_in("return kw.pop('color', 'blue') + base(**kw)")
    == "color 'blue' by f, others refused"
  expect options_of("def f(color='blue', **kw): return color + base(**kw)")
    == "color 'blue' by f, others refused"
}

test "the outermost default wins" {
  inner = "def g(**kw): kw.setdefault('color', 'green'); return base(**kw)\n"
  outer = each(
    "def f(**kw): kw.setdefault('color', 'blue'); kw.setdefault('color', 'pink'); return g(**kw)",
    "def f(color='blue', **kw): return g(color=color, **kw)",
    "def f(**kw): return g(color=kw.pop('color', 'blue'), **kw)",
    "LOOK = dict(color='blue')\ndef f(**kw): return g(**\{**LOOK, **kw})",
    "BLUE = 'blue'\ndef f(color=BLUE, **kw): return g(color=color, **kw)",
  )
  expect options_of(inner + outer) == "color 'blue' by base, others refused"
  expect options_of(inner + "def f(**kw): return g(**kw)")
    == "color 'green' by base, others refused"
}

test "a None that's passed on hides the default beneath it" {
  expect options_in("return base(color=kw.get('color'))") == "color None by base, others swallowed"
}

test "users that disagree about the default each have a row" {
  expect options_in("return kw.get('color', 'blue') + base(**kw)")
    == "color 'blue' by f & 'red' by base, others refused"
  expect options_in("return kw.get('color', 'red') + base(**kw)")
    == "color 'red' by f+base, others refused"
}

test "another call of the same helper doesn't lend its value as a default" {
  expect options_in("return base(color='black') + base(**kw) + base()")
    == "color 'red' by base, others refused"
}

test "a default may be code, a container or another option" {
  expect options_in("return base(color=kw.get('color', theme.pick(1)))")
    .starts_with("color theme.pick(1) by base")
  expect options_of("def f(a=\{'x': (1, 2)}, b=[], c=-1): str(a, b, c)")
    == "a \{'x': (1, 2)} by f, b [] by f, c -1 by f, others refused"
  expect options_of("def f(text, **kw): kw.setdefault('color', text); return base(**kw)")
    == "color <text> by base, text required by base, others refused"
}

test "an option with no default is required" {
  expect options_in("return base(color=kw['tint'])") == "tint required by base, others swallowed"
  expect options_of("def g(a): str(a)\ndef f(*args, **kw): g(*args, **kw)")
    == "a required by g, others refused"
}

test "a name that can't be set isn't an option" {
  expect options_in("kw['color'] = 'blue'\nreturn base(**kw)") == "color swallowed, others refused"
  expect options_in("return base(color='blue', **kw)") == "color twice, others refused"
  expect options_in("return kw.get('size') + base(**kw)")
    == "color 'red' by base, size refused, others refused"
}

test "a helper that always raises doesn't blame its options" {
  expect options_of("def f(a=1): str(a); raise Stop") == "a 1 by f, others refused"
}

test "a partial or a lambda is a wrapper like any other" {
  wrapper = each(
    "f = functools.partial(base, color='blue')",
    "f = lambda **kw: base(**\{'color': 'blue', **kw})",
    "@functools.lru_cache(9)\ndef f(color='blue'): return base(color=color)",
  )
  expect options_of(wrapper) == "color 'blue' by base, others refused"
}

// Defines the decorator d, whose inner function has these lines.
fn decorator(lines: Str) -> Text {
  "def d(fn):\n  def inner(*args, **kw):\n    {lines.replace("\n", "\n    ")}\n  return inner\n"
}

const relaying = "return fn(*args, **kw)"
const decorated = "@d\ndef f(**kw): return base(**kw)"

test "a decorator of the usual shape is seen through, however it's written" {
  plain = decorator(relaying)
  definition = each(
    plain,
    plain.replace("args", "rest").replace("kw", "named").replace("fn", "helper"),
    plain.replace("(fn)", "(fn, /, label='')"),
    plain.replace("  return inner", "  inner.calls = 0\n  if off(): return fn\n  return inner"),
    "import functools as ft\n" + plain.replace("  def", "  @ft.wraps(fn)\n  def"),
    "from functools import *\n" + plain.replace("  def", "  @wraps(fn)\n  def"),
    plain.replace("  def", "  from functools import wraps\n  @wraps(fn)\n  def"),
    plain.replace("d(fn)", "other(fn)") + "d = other\n",
    "d = lambda fn: lambda *a, **k: fn(*a, **k)\n",
    decorator("with lock:\n  log(fn.__name__)\n  {relaying}"),
    decorator("try: {relaying}\nexcept OSError: {relaying}"),
  )
  expect options_of(definition + decorated) == "color 'red' by base, others refused"
}

test "a decorator that may not pass on just what it gets is unknown code" {
  lines = each(
    "kw.setdefault('color', 'blue')\n{relaying}",
    "kw.pop('cached', None)\n{relaying}",
    "kw = \{}\n{relaying}",
    "args = ('blue',)\n{relaying}",
    "use(kw.get('debug'))\n{relaying}",
    "log(kw)\n{relaying}",
    "log(**kw)\n{relaying}",
    "log(locals())\n{relaying}",
    "def later(): kw.clear()\nlater()\n{relaying}",
    "nonlocal fn\nfn = themed(fn)\n{relaying}",
    "if dark(): return fn(color='white')\n{relaying}",
    "return [fn(*args, **kw) for kw in themes]",
    "return fn('blue', *args, **kw)",
    "return fn(*args, color='blue', **kw)",
    "return fn(*args)",
    "return other(*args, **kw)",
    "return lambda: fn(*args, **kw)",
    "return ''",
  )
  expect options_of(decorator(lines) + decorated) == "color 'red'|?@d by base, incomplete"
}

test "so is one that has another shape, or may be something else" {
  plain = decorator(relaying)
  definition = each(
    plain.replace("inner(*args", "inner(self, *args").replace("fn(*", "fn(self, *"),
    plain.replace("inner(*args", "inner(*args, cached=False"),
    plain.replace("  def", "  fn = themed(fn)\n  def"),
    plain.replace("  def", "  @themed\n  def"),
    plain.replace("  def", "  @d\n  def"),
    "from lib import {each("wraps", "*")}\n" + plain.replace("  def", "  @wraps(fn)\n  def"),
    plain.replace("  return inner", "  inner = themed(inner)\n  return inner"),
    plain.replace("  return inner", "  if dark(): return other\n  return inner"),
    plain.replace("  return inner", "  if dark(): return inner"),
    plain.replace("return inner", "return themed(inner)"),
    plain.replace("return inner", "return fn"),
    "async {plain}",
    "@themed\n{plain}",
    "{plain}d = themed(d)\n",
    "{plain}import helpers\nhelpers.d = other\n",
    "{plain}def swap():\n  global d\n  d = other\n",
  )
  expect options_of(definition + decorated) == "color 'red'|?@d by base, incomplete"
  expect options_of(plain + decorated.replace("@d", "@d(1)")).ends_with("?@d by base, incomplete")
}

test "a decorator of the usual shape may have one itself, and so may its inner function" {
  plain = decorator(relaying)
  definition = each("@timed\n{plain}", plain.replace("  def", "  @timed\n  def"))
  expect options_of(plain.replace("d(fn)", "timed(fn)") + definition + decorated)
    == "color 'red' by base, others refused"
}

test "a list only names the other kind of decorator, or a second definition" {
  plain = decorator(relaying)
  both = each("@d\n@themed\n@other", "@themed\n@d")
  expect options_of(plain + decorated.replace("@d", both))
    == "color 'red'|?@themed by base, incomplete"
  expect options_of("{plain}{decorated}\nf = themed(f)")
    == "color 'red'|?another definition of f by base, incomplete"
}

test "a decorator isn't seen through on a class, or if it's a member or a variable" {
  method = "def __init__(self, **kw): base(**kw)"
  own = "  {decorator(relaying).replace("\n", "\n  ")}"
  code = each(
    "@d\nclass A:\n  {method}\ndef f(**kw): A(**kw)",
    "class A:\n  d = themed\n  @d\n  {method}\ndef f(**kw): A(**kw)",
    "class A:\n{own}@d\n  {method}\ndef f(**kw): A(**kw)",
    "def f(d, /, **kw):\n  class A:\n    @d\n    {method}\n  A(**kw)",
  )
  expect options_of(decorator(relaying) + code).ends_with("incomplete")
}

// Decorators' lines that leave the result alone, read it, and replace it.
const leaving_result: List<Text> = [
  relaying,
  "result = fn(*args, **kw)\nlog(len(result), result is None)\nif not result: log()\nreturn result",
]

const reading_result: List<Text> = [
  "result = fn(*args, **kw)\nlog(result)\nreturn result",
  "result = other = fn(*args, **kw)\nreturn fn(*args, **kw)",
  "result = fn(*args, **kw)\nresult['color'] = 'white'\nreturn result",
]

const replacing_result: List<Text> = [
  "return frame(fn(*args, **kw))",
  "result = fn(*args, **kw)\nresult = frame(result)\nreturn result",
  "try: {relaying}\nexcept OSError: return ''",
  "yield fn(*args, **kw)",
  "fn(*args, **kw)",
]

test "a decorator may work with the result, which changes no list if that's only text" {
  code = "@d\ndef g(**kw): return base(**kw)\n@d\ndef f(**kw): return g(**kw) + '!'"
  expect options_of(decorator(each(leaving_result + reading_result + replacing_result)) + code)
    == "color 'red' by base, others refused"
}

test "a bundle that a helper returns has reached unknown code if its decorator may change it" {
  code = "@d\ndef g(**kw): return \{'color': 'blue', **kw}\ndef f(**kw): return base(**g(**kw))"
  expect options_of(decorator(each(leaving_result)) + code)
    == "color 'blue' by base, others refused"
  expect options_of(decorator(each(reading_result)) + code)
    == "color 'blue'|'red'|?@d by base, incomplete"
  expect options_of(decorator(each(replacing_result)) + code) == "color 'blue' by @d, incomplete"

  waiting = decorator("return await fn(*args, **kw)").replace("  def", "  async def")
  expect options_of(waiting + code) == "color 'blue' by base, others refused"
}

test "a helper that returns its own bundle has the same list, whatever its decorator does with that" {
  code = "def f(**kw): return \{'color': 'blue', **kw}"
  expect options_of(
    "{decorator(each(leaving_result + reading_result + replacing_result))}@d\n{code}"
  ) == options_of(code)
}

test "a result that a decorator replaces isn't taken for a default, an option or an object" {
  (is_kept, lines) =
    each((true, each(leaving_result + reading_result)), (false, each(replacing_result)))
  start = "{decorator(lines)}class A:\n  def draw(self, **kw): base(**kw)\n@d\n"
  expect options_of("{start}def g(): return 1\ndef f(a=None): draw(a or g())")
    == "a {if is_kept { "1" } else { "g()" }} by f, others refused"
  expect options_of("{start}def g(o): return o.pop('a', 1)\ndef f(**kw): base(color=g(kw))")
    == "a 1 by {if is_kept { "base" } else { "f" }}, others swallowed"
  expect options_of("{start}def g(): return A()\ndef f(**kw): g().draw(**kw)")
    == if is_kept { "color 'red' by base, others refused" } else { "incomplete" }
}

test "what a decorator makes of a value that's worked out from an option isn't its default" {
  code = "@d\ndef g(a): return {each("a + 1", "(a, 1)")}\n"
    + "def f(**kw):\n  a = kw.setdefault('a', 1)\n  if wide(): a = g(**kw)\n  draw(a)"
  expect options_of(decorator(replacing_result[0]) + code).starts_with("a 1 by ")
}

test "a decorator isn't seen through if its own decorator may replace what it returns" {
  boxed = decorator(replacing_result[0]).replace("d(fn)", "boxed(fn)")
  expect options_of("{boxed}@boxed\n{decorator(relaying)}{decorated}").ends_with("incomplete")
}

test "a decorator may look at its positional arguments, and count its options" {
  looking = each("log(args)", "args[0].calls += 1", "log(len(args), len(kw))", "if kw: log()")
  code = "@d\ndef g(a, **kw): return a + base(**kw)\ndef f(a=1, **kw): return g(a, **kw)"
  expect options_of(decorator("{looking}\n{relaying}") + code)
    == "a 1 by g, color 'red' by base, others refused"
}

test "an option that only a decorator reads or counts isn't swallowed" {
  code = "@d\ndef g(a, **kw): pass\ndef f(a=1, **kw): g(a, **kw)"
  expect options_of(decorator("log(len(args))\n{relaying}") + code)
    == "a swallowed, others swallowed"
  expect options_of(decorator("log(args)\n{relaying}") + code) == "a 1 by f, others swallowed"
  expect options_of(decorator("log(len(kw))\n{relaying}") + code) == "a swallowed, others taken"
}

test "an option that a helper refuses isn't taken because its decorator counts it" {
  code = "@d\ndef g(a=1): draw(a)\ndef f(**kw):\n  for _ in rows(): g(a=2, **kw)"
  expect options_of(decorator("log(len(kw))\n{relaying}") + code) == "a twice, others refused"
  expect options_of(decorator("log(len(kw))\n{relaying}") + code.replace("a=2, ", ""))
    == "a 1 by g, others refused"
}

test "a bundle that's passed by position has reached unknown code if a decorator may change it" {
  code = "@d\ndef g(options): base(**options)\ndef f(**kw): g(kw)"
  expect options_of(decorator(relaying) + code) == "color 'red' by base, others refused"

  lines = each("args[0]['color'] = 'white'", "for each in args: paint(each)")
  expect options_of(decorator("{lines}\n{relaying}") + code)
    == "color 'red'|?@d by base, incomplete"
}

test "a capture outlasts a guard that fails" {
  code = "def f(color=None):\n  match color:\n    case c if c is None: c = 'blue'\n  return base(color=c)"
  expect options_of(code) == "color 'blue' by base, others refused"
}

test "any other pattern may go either way" {
  pattern = each("str()", "Color.RED", "[_, _]", "\{'a': 1}")
  cases = "    case {pattern}: return base(color=color)\n    case _: return base(color='blue')"
  expect options_of("def f(color=None):\n  match color:\n{cases}")
    == "color None by f+base, others refused"
  expect options_of(
    "def f(color=None):\n  match color:\n    case None: color = 'pink'\n{cases}\n  return base(color=color)"
  ) == "color 'pink' by base, others refused"
  expect options_in("match kw:\n  case {pattern}: return 1") == "incomplete"
}

test "a match may have any number of cases" {
  cases = List.filled_by(500, n => "    case 'c{n}': return 1\n").join("")
  expect options_of("def f(color='c7'):\n  match color:\n{cases}")
    == "color 'c7' by f, others refused"
}
