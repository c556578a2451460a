import ./fixtures { function_named, project_of }

const base = "def base(color='red'): return f'\{color}'"

fn summary(project: Project, row: Row) -> Text {
  default = row.default.map(each => match each {
    :required => "required"
    :unset => "unset"
    :code(text) => text
    :option(name) => "<{name}>"
    :set_by(name) => "?{name}"
  })

  users = row.users.map(user => user.unknown else project.function(user.function).name)
  "{default.join("|")} by {users.join("+")}"
}

// Lists the options of f, which is defined in `code` along with base.
pub fn options_of(code: Str) -> Text {
  project = project_of([("helpers.py", "{base}\n{code}")])
  listing = of(project, :function(function_named(project, "f")))
  names = listing.names.map(each => {
    rows = each.rows.map(row => summary(project, row))
    "{each.name} {if each.fate == :taken { rows.join(" & ") } else { each.fate.name }}"
  })

  others = if listing.is_incomplete() { "incomplete" } else { "others {listing.others.name}" }
  (names + [others]).join(", ")
}

// The same, where `lines` are the body of `f(**kw)`.
pub fn options_in(lines: Str) -> Text {
  options_of("def f(**kw):\n  {lines.replace("\n", "\n  ")}")
}

// Returns the DEFAULT column for one option of f.
pub fn defaults_of(option: Str, code: Str) -> Text {
  rows = options_of(code).cut_text("{option} ").1 else panic("it isn't listed")
  rows.cut_text(" by ").0
}

// Returns the DEFAULT column for the option a, which defaults to `default` in a function with these
// lines.
pub fn default_after(default: Str, lines: Str) -> Text {
  defaults_of("a", "def f(o, b=2, a={default}):\n  {lines.replace("\n", "\n  ")}")
}

test "a wrapper has the options of the helper beneath it" {
  expect options_in("return base(**kw)") == "color 'red' by base, others refused"
}

test "an option that a wrapper consumes is credited to the wrapper" {
  expect options_in("return kw.pop('color', 'blue') + base(**kw)")
    == "color 'blue' by f, others refused"
  expect options_of("def f(color='blue', **kw): return color + base(**kw)")
    == "color 'blue' by f, others refused"
}

test "the outermost default wins" {
  inner = "def g(**kw): kw.setdefault('color', 'green'); return base(**kw)\n"
  outer = each(
    "def f(**kw): kw.setdefault('color', 'blue'); kw.setdefault('color', 'pink'); return g(**kw)",
    "def f(color='blue', **kw): return g(color=color, **kw)",
    "def f(**kw): return g(color=kw.pop('color', 'blue'), **kw)",
    "LOOK = dict(color='blue')\ndef f(**kw): return g(**\{**LOOK, **kw})",
    "BLUE = 'blue'\ndef f(color=BLUE, **kw): return g(color=color, **kw)",
  )
  expect options_of(inner + outer) == "color 'blue' by base, others refused"
  expect options_of(inner + "def f(**kw): return g(**kw)")
    == "color 'green' by base, others refused"
}

test "a None that's passed on hides the default beneath it" {
  expect options_in("return base(color=kw.get('color'))") == "color None by base, others swallowed"
}

test "users that disagree about the default each have a row" {
  expect options_in("return kw.get('color', 'blue') + base(**kw)")
    == "color 'blue' by f & 'red' by base, others refused"
  expect options_in("return kw.get('color', 'red') + base(**kw)")
    == "color 'red' by f+base, others refused"
}

test "another call of the same helper doesn't lend its value as a default" {
  expect options_in("return base(color='black') + base(**kw) + base()")
    == "color 'red' by base, others refused"
}

test "a default may be code, a container or another option" {
  expect options_in("return base(color=kw.get('color', theme.pick(1)))")
    .starts_with("color theme.pick(1) by base")
  expect options_of("def f(a=\{'x': (1, 2)}, b=[], c=-1): str(a, b, c)")
    == "a \{'x': (1, 2)} by f, b [] by f, c -1 by f, others refused"
  expect options_of("def f(text, **kw): kw.setdefault('color', text); return base(**kw)")
    == "color <text> by base, text required by base, others refused"
}

test "an option with no default is required" {
  expect options_in("return base(color=kw['tint'])") == "tint required by base, others swallowed"
  expect options_of("def g(a): str(a)\ndef f(*args, **kw): g(*args, **kw)")
    == "a required by g, others refused"
}

test "a name that can't be set isn't an option" {
  expect options_in("kw['color'] = 'blue'\nreturn base(**kw)") == "color swallowed, others refused"
  expect options_in("return base(color='blue', **kw)") == "color twice, others refused"
  expect options_in("return kw.get('size') + base(**kw)")
    == "color 'red' by base, size refused, others refused"
}

test "a helper that always raises doesn't blame its options" {
  expect options_of("def f(a=1): str(a); raise Stop") == "a 1 by f, others refused"
}

test "a partial or a lambda is a wrapper like any other" {
  wrapper = each(
    "f = functools.partial(base, color='blue')",
    "f = lambda **kw: base(**\{'color': 'blue', **kw})",
    "@functools.lru_cache(9)\ndef f(color='blue'): return base(color=color)",
  )
  expect options_of(wrapper) == "color 'blue' by base, others refused"
}
