import ./fixtures { project_of }

const helpers = `
  def base(text='', color='red', size=1): return f'{text} {color} {size}'
  def plain(*args, **kw): return base(*args, **kw)
  def danger(**kw): return plain(color='crimson', **kw)
  def sink(title='', **kw): return str(title)
  def remote(**kw):
    kw.pop('legacy', None)
    return requests.get(timeout=5, **kw)
  def logged(**kw):
    log(dict(kw))
    return base(**kw)
  def tag(**attrs): return [f'{k}={v}' for k, v in attrs.items()]
  def british(**kw):
    if 'colour' in kw: kw['color'] = kw.pop('colour')
    return base(**kw)
  def strict(**kw):
    icon, width = kw.pop('icon', None), kw.pop('width', 16)
    if kw: raise TypeError(kw)
    if icon: return draw(icon, width)
  def picky(wide=False, **kw):
    draw(kw.get('width'))
    if wide: draw(kw.pop('width', None), kw.pop('height', None))
    if kw: raise TypeError(kw)
  def pick(kind='base', **kw): return {'base': base, 'danger': danger, 'strict': strict}[kind](**kw)
  def optional(**kw): return base(**{k: v for k, v in kw.items() if v is not None})
  def data(**kw):
    extra = {k: kw.pop(k) for k in list(kw) if k.startswith('data_')}
    return base(**kw) + tag(**extra)
  def scaled(scale=None, fixed=False, **kw):
    if scale is not None: kw.setdefault('size', scale)
    if fixed: kw['size'] = 2
    return base(**kw)
  def large(**kw): return scaled(size=9, **kw)
  def tinted(tint='blue', **kw):
    if tint and tint != 'off': kw['color'] = tint
    return base(**kw)
  def shaded(shade=None, **kw):
    if shade in ('black', 'white'): kw['color'] = shade
    return base(**kw)
  def primary(is_on=False, **kw):
    preset = {}
    if is_on: preset['color'] = 'blue'
    return base(**preset, **kw)
  def last(**kw): return base(**kw, color='crimson')
  def titled(**kw): return base('Hi', **kw)
  SITE = {'page': {}}
  def configure(**kw):
    settings = SITE['page']
    settings.update(kw)
  AUTO = object()
  def fitted(width=1, pad=2): return str(pad if width is AUTO else width)
  def themed(color='red', theme='blue'):
    if color == 'auto': color = theme
    return base(color=color)
  def retitle(page=None, title=''): page.title = title
  `

fn problems(page: Str, code: Str = helpers) -> Text {
  project = project_of([("page.py", "from helpers import *\n{page}"), ("helpers.py", code)])
  top = FunctionId { file: 0, index: project.files[0].module.functions.size - 1 }
  trace.calls_in(project, top).known
    .flat_map(call => {
      var checker = Checker(project, listing.of(project, call.callee))
      checker.check(call).map(
        finding => "{finding.option} " + match finding.problem {
          :misspelled(meant) => "misspelled {meant else "-"}"
          :swallowed => "swallowed"
          :swallowed_here => "swallowed here"
          :twice_on_page => "twice on the page"
          :twice_in(caller, callee, is_certain) => "{if is_certain { "twice" } else { "maybe twice" }} from {project.function(caller).name} to {callee}"
          :twice_as(other) => "twice as {other}"
          :refused => "refused"
        }
      )
    })
    .join(", ")
}

test "a call whose options all take effect isn't reported" {
  page = each(
    "plain('Hi', color='blue', size=n)",
    "plain(*parts, **more, size=2)",
    "british(colour='blue')",
    "british(colour='blue', color=None)",
    "strict(icon=name, width=3)",
    "pick(color='blue')",
    "pick('strict', icon='x')",
    "optional(color=None, size=0)",
    "tag(colr=1)",
    "fitted(width=AUTO, pad=1)",
    "fitted(width=AUTO if x() else 3, pad=1)",
    "scaled(scale=0)",
    "tinted(tint='')",
    "tinted(tint='off')",
    "data(data_id=1, size=2)",
    "look = \{}\nif x(): look['color'] = 1\nelse: look['colour'] = 2\nbritish(**look)",
    "look = \{'colr': 1}\nmend(look)\nplain(**look)",
  )
  expect problems(page) == ""
}

test "a misspelled option is found through the layers" {
  expect problems("plain(colr=1, size=2, szie=3, weight=4)")
    == "colr misspelled color, szie misspelled size, weight misspelled -"
  expect problems("strict(icno='x')") == "icno misspelled icon"
  expect problems("data(dataid=1)") == "dataid misspelled -"
  expect problems("sink(titel='x')") == "titel misspelled title"
  expect problems("look = \{}\nif x(): look['colr'] = 1\nplain(**look)") == "colr misspelled color"
}

test "no spelling is condemned if options reach unknown code" {
  expect problems(each("remote(timeuot=1)", "logged(colr=1)")) == ""
}

test "what's certain is still reported there" {
  expect problems("remote(legacy=1, timeout=2, other=3)")
    == "legacy swallowed, timeout twice from remote to requests.get"
}

test "an option that nothing reads is swallowed" {
  expect problems("sink(weight=1)") == "weight swallowed"
  expect problems("strict(width=3)") == "width swallowed here"
}

test "a check doesn't save an option that's handed on and then lost" {
  expect problems("scaled(scale={each("3", "0", "n")}, fixed=True)") == "scale swallowed here"
  expect problems("scaled(scale=3, size=4)") == "scale twice as size"
  expect problems("large(scale=3)") == "scale swallowed"
  expect problems("shaded(shade='grey')") == "shade swallowed here"
}

test "an option may be supplied twice by the page, a wrapper or an alias" {
  expect problems("plain(size=1, **\{'size': 2})") == "size twice on the page"
  expect problems("plain('Hi', text='Ho')") == "text twice from plain to base"
  expect problems("danger(color=1)") == "color twice from danger to plain"
  expect problems("pick(some_kind, color=1)") == "color maybe twice from danger to plain"
  expect problems("british(color=1, colour=2)") == "color twice as colour"
}

test "an option of another branch is refused" {
  expect problems("pick('base', icon='x')") == "icon refused"
  expect problems("pick('strict', size=1, icon='x')") == "size refused"
}

test "one mistake doesn't hide another" {
  expect problems("danger(szie=1, color=2)")
    == "szie misspelled size, color twice from danger to plain"
}

test "an option that's looked at is still refused if it's left over" {
  expect problems("picky(width=1)") == "width refused"
  expect problems("picky(width=1, height=2)") == "width refused, height refused"
  expect problems("picky(width=1, wide=True)") == ""
}

test "an option isn't swallowed if it's the object that a helper changes" {
  expect problems("retitle(page=home, title='News')") == ""
}

test "a call in a decorator is checked" {
  expect problems("@plain(colr=1)\ndef page(): pass") == "colr misspelled color"
}

test "an option is supplied twice if a wrapper only sometimes presets it" {
  expect problems("primary(is_on=x(), color=1)") == "color maybe twice from primary to base"
}

test "an entry that a page only sometimes sets is reported as it is when it's always set" {
  (name, call) = each(
    ("color", "danger(**look)"),
    ("color", "last(**look)"),
    ("color", "primary(True, **look)"),
    ("color", "plain(color=2, **look)"),
    ("color", "plain(**look, color=2)"),
    ("text", "titled(**look)"),
    ("text", "base('Hi', **look)"),
    ("icon", "pick('base', **look)"),
    ("colr", "plain(**look)"),
    ("weight", "sink(**look)"),
  )
  always_set = problems("look = \{}\nlook['{name}'] = 1\n{call}")
  expect always_set.starts_with(name)
  expect problems("look = \{}\nif x(): look['{name}'] = 1\n{call}").replace("maybe ", "")
    == always_set
}

test "an entry that's only set where the other is missing isn't supplied twice" {
  page = each(
    "look = \{}\nif x(): look['color'] = 1\nif 'color' not in look: plain(color=2, **look)",
    "a, b = \{}, \{}\nif x(): a['color'] = 1\nelse: b['color'] = 2\nplain(**a, **b)",
    "look = \{}\nmend(look)\nplain(color=1, **look)",
    "primary(color=1)",
  )
  expect problems(page) == ""
}

test "a helper that replaces one from a star import doesn't swallow its options" {
  expect problems("import functools\nplain = functools.partial(plain, color=1)\nplain(size=2)")
    == ""
}

test "an option that's stored in the site's settings isn't swallowed" {
  expect problems("configure(color=1)") == ""
}

test "a page's flag that one of its functions sets isn't taken to be off" {
  expect problems(
    "on = False\ndef setup():\n  global on\n  on = True\nsetup()\npicky(wide=on, width=1)"
  ) == ""
}

test "a page that picks the helper for each row of a table isn't reported" {
  page = """
    for kind, look in (('text', \{'color': 1}), ('icon', \{'icon': 2})):
      if kind == 'text': plain(**look)
      else: strict(**look)
    """
  expect problems(page) == ""
}

test "a call in a loop over an empty list is checked" {
  expect problems("news = []\nfor item in news: plain(colr=item)") == "colr misspelled color"
}

test "an option whose value calls for another option isn't supplied twice" {
  expect problems("themed(color='auto', theme=1)") == ""
}

test "of two options with one use, one isn't the loser if it's what chooses the other" {
  choosing = each(
    "if a == 'auto': a = b",
    "if a in ('auto', 'inherit'): a = b",
    "if a.startswith('au'): a = b",
    "if len(a) > 3: a = b\n  elif a == 'auto': a = b",
    "a = b if a == 'auto' else a",
    "a = a if a != 'auto' else b",
  )
  code = "def f(a=1, b=2):\n  {choosing}\n  return str(a)"
  expect problems("f(a={each("'auto'", "x")}, b=3)", code) == ""
}

// Returns a helper that does this with the bundle that's left once it has taken `color`.
fn box_that(lines: Str) -> Text {
  "def box(color=1, **kw):\n  out = str(color)\n  {lines.replace("\n", "\n  ")}\n  return out"
}

fn counting() -> Str {
  each(
    "if kw: warn('unknown options')",
    "if not kw: return out",
    "if kw != \{}: warn()",
    "if len(kw) > 1: warn()",
    "out += kw and '<i>' or ''",
    "out += '<i>' * len(kw)",
    "warn(sum(1 for _ in kw))",
    "for _ in kw: warn()",
    "rest = \{k: v for k, v in kw.items() if v is not None}\nif rest: warn()",
    "has_more = bool(kw)\nif has_more: warn()",
  )
}

test "counting a bundle hides no near miss, and condemns no other name" {
  code = box_that(counting()) + "\ndef outer(**kw): return box(**kw)"
  call =
    "{each("box", "outer")}(color=2, {each("colr", "cloor", "wobble")}={each("x", "'red'", "0")})"
  uncounted = problems(call, code.replace("**kw):\n  out", "**kw):\n  kw.clear()\n  out"))
  expect problems(call, code) == if uncounted.contains("misspelled") { uncounted } else { "" }
  expect uncounted.contains("misspelled") != call.contains("wobble")
}

test "a near miss isn't reported if anything more than counting happens to it" {
  more = each(
    "for k, v in kw.items(): out += f'\{k}=\{v}'",
    "for k in kw: out += k",
    "for v in kw.values(): out += v",
    "if late(): out += ' '.join(kw)",
    "for k in kw:\n  if k.startswith('col'): out += '<b>'",
    "for k in \{k: True for k in kw}: out += k",
    "flags = \{}\nfor k in kw: flags.setdefault(k, 1)\nfor k in flags: out += k",
    "library(**kw)",
    "out += kw.get('colr', '')",
    "if \{k: v for k, v in kw.items() if k == 'colr'}: out += '<b>'",
  )
  expect problems("box(colr=2)", box_that("{counting()}\n{more}")) == ""
}

test "a near miss still counts for the options beside it" {
  code = "def box(color=1, **kw): return str(color) if kw else ''"
  expect problems("box(color=2, colr=3)", code) == "colr misspelled color"
}

test "a page's call in a generator isn't judged by a dictionary that changes before it runs" {
  making = "look = \{'color': 1, 'pad': 2}\nparts = (plain(**look) for _ in (1,))"
  change = each("del look['pad']", "look.pop('pad')", "look = \{}")
  expect problems("{making}\n{change}\nshow(''.join(parts))") == ""
  expect problems("{making}\nshow(''.join(parts))\n{change}") == "pad misspelled -"
  expect problems("{making.replace("**look", "**look, szie=1")}\n{change}")
    == "szie misspelled size"
}

const by_positions = `
  def base(text='', color='red'): return f'{text} {color}'
  def blue(*args, colour='blue', **kw): return base(*args, color=colour, **kw)
  def alert(*args, urgent=False, **kw):
    if urgent: kw['color'] = 'red'
    return base(*args, **kw)
  def titled(text, **kw): return base(**{'text': 'Hi'}, text=text, **kw)
  def broken(text): return base(text, 'red', color='blue')
  `

test "a position is reported once, and only if it's the page's own that clashes" {
  (page, found) = each(
    ("blue('a', 'b', colour='c')", "colour twice from blue to base"),
    ("blue('a', 'b', colur='c')", "colur misspelled colour, color twice from blue to base"),
    ("alert('a', 'b', urgent=True)", "color twice from alert to base"),
    ("alert('a', 'b', urgent=x)", "color maybe twice from alert to base"),
    ("alert('a', 'b')", ""),
    ("base('a', 'b', **more)", ""),
    ("titled('a')", "text twice from titled to base"),
    ("broken('a')", ""),
    ("import functools; show(functools.partial(blue, 'a', 'b'))", "color twice from blue to base"),
    ("import functools; show(functools.partial(blue, 'a', 'b', *rest))", ""),
    ("import functools; show(functools.partial(alert, 'a', 'b'))", ""),
  )
  expect problems(page, by_positions) == found
}
