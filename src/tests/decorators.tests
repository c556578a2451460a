// Which decorators are seen through.
import server/scenarios { CommandResult }
import ../listing { options_of }
import ../main { run_among }

// Defines the decorator d, whose inner function has these lines.
fn decorator(lines: Str) -> Text {
  "def d(fn):\n  def inner(*args, **kw):\n    {lines.replace("\n", "\n    ")}\n  return inner\n"
}

const relaying = "return fn(*args, **kw)"
const decorated = "@d\ndef f(**kw): return base(**kw)"

// Decorators' lines that leave the result alone, read it, and replace it.
const leaving_result: List<Text> = [
  relaying,
  "result = fn(*args, **kw)\nlog(len(result), result is None)\nif not result: log()\nreturn result",
]

const reading_result: List<Text> = [
  "result = fn(*args, **kw)\nlog(result)\nreturn result",
  "result = other = fn(*args, **kw)\nreturn fn(*args, **kw)",
  "result = fn(*args, **kw)\nresult['color'] = 'white'\nreturn result",
]

const replacing_result: List<Text> = [
  "return frame(fn(*args, **kw))",
  "result = fn(*args, **kw)\nresult = frame(result)\nreturn result",
  "try: {relaying}\nexcept OSError: return ''",
  "yield fn(*args, **kw)",
  "fn(*args, **kw)",
]

const timed = `
  import functools
  import time

  TIMES = []

  def timed(fn):
      @functools.wraps(fn)
      def wrapper(*args, **kwargs):
          start = time.perf_counter()
          try:
              return fn(*args, **kwargs)
          finally:
              TIMES.append((fn.__name__, time.perf_counter() - start))
      return wrapper
  `

test "a decorator of the usual shape is seen through, however it's written" {
  plain = decorator(relaying)
  definition = each(
    plain,
    plain.replace("args", "rest").replace("kw", "named").replace("fn", "helper"),
    plain.replace("(fn)", "(fn, /, label='')"),
    plain.replace("  return inner", "  inner.calls = 0\n  if off(): return fn\n  return inner"),
    "import functools as ft\n" + plain.replace("  def", "  @ft.wraps(fn)\n  def"),
    "from functools import *\n" + plain.replace("  def", "  @wraps(fn)\n  def"),
    plain.replace("  def", "  from functools import wraps\n  @wraps(fn)\n  def"),
    plain.replace("d(fn)", "other(fn)") + "d = other\n",
    "d = lambda fn: lambda *a, **k: fn(*a, **k)\n",
    decorator("with lock:\n  log(fn.__name__)\n  {relaying}"),
    decorator("try: {relaying}\nexcept OSError: {relaying}"),
  )
  expect options_of(definition + decorated) == "color 'red' by base, others refused"
}

test "a decorator that may not pass on just what it gets is unknown code" {
  lines = each(
    "kw.setdefault('color', 'blue')\n{relaying}",
    "kw.pop('cached', None)\n{relaying}",
    "kw = \{}\n{relaying}",
    "args = ('blue',)\n{relaying}",
    "use(kw.get('debug'))\n{relaying}",
    "log(kw)\n{relaying}",
    "log(**kw)\n{relaying}",
    "log(locals())\n{relaying}",
    "def later(): kw.clear()\nlater()\n{relaying}",
    "nonlocal fn\nfn = themed(fn)\n{relaying}",
    "if dark(): return fn(color='white')\n{relaying}",
    "return [fn(*args, **kw) for kw in themes]",
    "return fn('blue', *args, **kw)",
    "return fn(*args, color='blue', **kw)",
    "return fn(*args)",
    "return other(*args, **kw)",
    "return lambda: fn(*args, **kw)",
    "return ''",
  )
  expect options_of(decorator(lines) + decorated) == "color 'red'|?@d by base, incomplete"
}

test "so is one that has another shape, or may be something else" {
  plain = decorator(relaying)
  definition = each(
    plain.replace("inner(*args", "inner(self, *args").replace("fn(*", "fn(self, *"),
    plain.replace("inner(*args", "inner(*args, cached=False"),
    plain.replace("  def", "  fn = themed(fn)\n  def"),
    plain.replace("  def", "  @themed\n  def"),
    plain.replace("  def", "  @d\n  def"),
    "from lib import {each("wraps", "*")}\n" + plain.replace("  def", "  @wraps(fn)\n  def"),
    plain.replace("  return inner", "  inner = themed(inner)\n  return inner"),
    plain.replace("  return inner", "  if dark(): return other\n  return inner"),
    plain.replace("  return inner", "  if dark(): return inner"),
    plain.replace("return inner", "return themed(inner)"),
    plain.replace("return inner", "return fn"),
    "async {plain}",
    "@themed\n{plain}",
    "{plain}d = themed(d)\n",
    "{plain}import helpers\nhelpers.d = other\n",
    "{plain}def swap():\n  global d\n  d = other\n",
  )
  expect options_of(definition + decorated) == "color 'red'|?@d by base, incomplete"
  expect options_of(plain + decorated.replace("@d", "@d(1)")).ends_with("?@d by base, incomplete")
}

test "a decorator of the usual shape may have one itself, and so may its inner function" {
  plain = decorator(relaying)
  definition = each("@timed\n{plain}", plain.replace("  def", "  @timed\n  def"))
  expect options_of(plain.replace("d(fn)", "timed(fn)") + definition + decorated)
    == "color 'red' by base, others refused"
}

test "a list only names the other kind of decorator, or a second definition" {
  plain = decorator(relaying)
  both = each("@d\n@themed\n@other", "@themed\n@d")
  expect options_of(plain + decorated.replace("@d", both))
    == "color 'red'|?@themed by base, incomplete"
  expect options_of("{plain}{decorated}\nf = themed(f)")
    == "color 'red'|?another definition of f by base, incomplete"
}

test "a decorator isn't seen through on a class, or if it's a member or a variable" {
  method = "def __init__(self, **kw): base(**kw)"
  own = "  {decorator(relaying).replace("\n", "\n  ")}"
  code = each(
    "@d\nclass A:\n  {method}\ndef f(**kw): A(**kw)",
    "class A:\n  d = themed\n  @d\n  {method}\ndef f(**kw): A(**kw)",
    "class A:\n{own}@d\n  {method}\ndef f(**kw): A(**kw)",
    "def f(d, /, **kw):\n  class A:\n    @d\n    {method}\n  A(**kw)",
  )
  expect options_of(decorator(relaying) + code).ends_with("incomplete")
}

test "a decorator may work with the result, which changes no list if that's only text" {
  code = "@d\ndef g(**kw): return base(**kw)\n@d\ndef f(**kw): return g(**kw) + '!'"
  expect options_of(decorator(each(leaving_result + reading_result + replacing_result)) + code)
    == "color 'red' by base, others refused"
}

test "a bundle that a helper returns has reached unknown code if its decorator may change it" {
  code = "@d\ndef g(**kw): return \{'color': 'blue', **kw}\ndef f(**kw): return base(**g(**kw))"
  expect options_of(decorator(each(leaving_result)) + code)
    == "color 'blue' by base, others refused"
  expect options_of(decorator(each(reading_result)) + code)
    == "color 'blue'|'red'|?@d by base, incomplete"
  expect options_of(decorator(each(replacing_result)) + code) == "color 'blue' by @d, incomplete"

  waiting = decorator("return await fn(*args, **kw)").replace("  def", "  async def")
  expect options_of(waiting + code) == "color 'blue' by base, others refused"
}

test "a helper that returns its own bundle has the same list, whatever its decorator does with that" {
  code = "def f(**kw): return \{'color': 'blue', **kw}"
  expect options_of(
    "{decorator(each(leaving_result + reading_result + replacing_result))}@d\n{code}"
  ) == options_of(code)
}

test "a result that a decorator replaces isn't taken for a default, an option or an object" {
  (is_kept, lines) =
    each((true, each(leaving_result + reading_result)), (false, each(replacing_result)))
  start = "{decorator(lines)}class A:\n  def draw(self, **kw): base(**kw)\n@d\n"
  expect options_of("{start}def g(): return 1\ndef f(a=None): draw(a or g())")
    == "a {if is_kept { "1" } else { "g()" }} by f, others refused"
  expect options_of("{start}def g(o): return o.pop('a', 1)\ndef f(**kw): base(color=g(kw))")
    == "a 1 by {if is_kept { "base" } else { "f" }}, others swallowed"
  expect options_of("{start}def g(): return A()\ndef f(**kw): g().draw(**kw)")
    == if is_kept { "color 'red' by base, others refused" } else { "incomplete" }
}

test "what a decorator makes of a value that's worked out from an option isn't its default" {
  code = "@d\ndef g(a): return {each("a + 1", "(a, 1)")}\n"
    + "def f(**kw):\n  a = kw.setdefault('a', 1)\n  if wide(): a = g(**kw)\n  draw(a)"
  expect options_of(decorator(replacing_result[0]) + code).starts_with("a 1 by ")
}

test "a decorator isn't seen through if its own decorator may replace what it returns" {
  boxed = decorator(replacing_result[0]).replace("d(fn)", "boxed(fn)")
  expect options_of("{boxed}@boxed\n{decorator(relaying)}{decorated}").ends_with("incomplete")
}

test "a decorator may look at its positional arguments, and count its options" {
  looking = each("log(args)", "args[0].calls += 1", "log(len(args), len(kw))", "if kw: log()")
  code = "@d\ndef g(a, **kw): return a + base(**kw)\ndef f(a=1, **kw): return g(a, **kw)"
  expect options_of(decorator("{looking}\n{relaying}") + code)
    == "a 1 by g, color 'red' by base, others refused"
}

test "an option that only a decorator reads or counts isn't swallowed" {
  code = "@d\ndef g(a, **kw): pass\ndef f(a=1, **kw): g(a, **kw)"
  expect options_of(decorator("log(len(args))\n{relaying}") + code)
    == "a swallowed, others swallowed"
  expect options_of(decorator("log(args)\n{relaying}") + code) == "a 1 by f, others swallowed"
  expect options_of(decorator("log(len(kw))\n{relaying}") + code) == "a swallowed, others taken"
}

test "an option that a helper refuses isn't taken because its decorator counts it" {
  code = "@d\ndef g(a=1): draw(a)\ndef f(**kw):\n  for _ in rows(): g(a=2, **kw)"
  expect options_of(decorator("log(len(kw))\n{relaying}") + code) == "a twice, others refused"
  expect options_of(decorator("log(len(kw))\n{relaying}") + code.replace("a=2, ", ""))
    == "a 1 by g, others refused"
}

test "a bundle that's passed by position has reached unknown code if a decorator may change it" {
  code = "@d\ndef g(options): base(**options)\ndef f(**kw): g(kw)"
  expect options_of(decorator(relaying) + code) == "color 'red' by base, others refused"

  lines = each("args[0]['color'] = 'white'", "for each in args: paint(each)")
  expect options_of(decorator("{lines}\n{relaying}") + code)
    == "color 'red'|?@d by base, incomplete"
}

test "a helper with one of our own decorators keeps its list, and so does the one above it"
    with scenarios {
  kit = `

    @timed
    def tag(text="", color="black"):
        return f'<p style="color: {color}">{text}</p>'

    def note(**options):
        options.setdefault("color", "grey")
        return tag(**options)
    `
  stdout = """
    timed (kit.py:6)
      OPTION  DEFAULT     USED BY
      fn      (required)  timed
      Any other name is refused.

    tag (kit.py:17)
      OPTION  DEFAULT  USED BY
      color   'black'  tag
      text    ''       tag
      Any other name is refused.

    note (kit.py:20)
      OPTION  DEFAULT  USED BY
      color   'grey'   tag
      text    ''       tag
      Any other name is refused.

    """
  expect run_among([("kit.py", "{timed}\n{kit}")], "kit.py") == CommandResult { stdout }
}

test "pages are checked through a decorator from another file" with scenarios {
  widgets = `
    from kit.tools import timed

    @timed
    def tag(text="", color="black"):
        return f'<p style="color: {color}">{text}</p>'

    @timed
    def button(label, **options):
        options.pop("legacy", None)
        return tag(text=label, **options)
    `
  home = `
    from kit.widgets import button, tag

    tag("Hello", color="red")
    tag(colr="red")
    button("Go", legacy=True)
    button("Go", text="Stop")
    tag("Hello", text="Goodbye")
    `
  stdout = """
    timed (kit/tools.py:6)
      OPTION  DEFAULT     USED BY
      fn      (required)  timed
      Any other name is refused.

    tag (kit/widgets.py:4)
      OPTION  DEFAULT  USED BY
      color   'black'  tag
      text    ''       tag
      Any other name is refused.

    button (kit/widgets.py:8)
      OPTION  DEFAULT     USED BY
      color   'black'     tag
      label   (required)  tag as text
      Swallowed, with no effect: legacy
      Already supplied by a wrapper: text
      Any other name is refused.

    pages/home.py:4: misspelled: tag has no option 'colr'. Did you mean 'color'?
    pages/home.py:5: swallowed: button accepts 'legacy', but nothing uses it.
    pages/home.py:6: supplied twice: button already passes 'text' to tag.
    pages/home.py:7: supplied twice: tag already gets 'text' from another argument.
    Checked 5 calls on 1 page, and found 4 problems.

    """
  files = [("kit/tools.py", timed), ("kit/widgets.py", widgets), ("pages/home.py", home)]
  expect run_among(files, "kit pages") == CommandResult { exit_code: 1, stdout }
}

test "methods keep their lists under a decorator of the usual shape" with scenarios {
  kit = `
    import logging
    from functools import wraps

    def _logged(method):
        @wraps(method)
        def wrapper(*args, **kwargs):
            logging.debug("running %s", method.__qualname__)
            return method(*args, **kwargs)
        return wrapper

    class Widget:
        @_logged
        def __init__(self, css="widget"):
            self.css = css

    class Card(Widget):
        @_logged
        def __init__(self, title="", **options):
            options.setdefault("css", "card")
            super().__init__(**options)
            self.title = title

        @_logged
        def render(self, **options):
            return " " * options.get("indent", 0) + f'<div class="{self.css}">{self.title}</div>'

        @classmethod
        @_logged
        def news(cls, **options):
            return cls(title="News", **options)
    `
  page = `
    from kit import Card

    Card(title="Staff").render(indent=2)
    Card(titel="Staff")
    Card().render(indnet=2)
    Card.news(title="Events")
    `
  stdout = """
    Widget (kit.py:11)
      OPTION  DEFAULT   USED BY
      css     'widget'  Widget.__init__
      Any other name is refused.

    Card (kit.py:16)
      OPTION  DEFAULT  USED BY
      css     'card'   Widget.__init__
      title   ''       Card.__init__
      Any other name is refused.

    Card.news (kit.py:29)
      OPTION  DEFAULT  USED BY
      css     'card'   Widget.__init__
      Already supplied by a wrapper: title
      Any other name is refused.

    Card.render (kit.py:24)
      OPTION  DEFAULT  USED BY
      indent  0        Card.render
      Any other name is swallowed.

    page.py:4: misspelled: Card has no option 'titel'. Did you mean 'title'?
    page.py:5: misspelled: Card.render has no option 'indnet'. Did you mean 'indent'?
    page.py:6: supplied twice: Card.news already passes 'title' to Card.__init__.
    Checked 6 calls on 1 page, and found 3 problems.

    """
  expect run_among([("kit.py", kit), ("page.py", page)], "kit.py page.py")
    == CommandResult { exit_code: 1, stdout }
}

test "a decorated helper is still incomplete if its own options reach unknown code" with scenarios {
  kit = `

    @timed
    def feed(url, **options):
        options.setdefault("timeout", 5)
        return requests.get(url, **options).text
    `
  page = `
    from kit import feed

    feed("/news", timout=1)
    `
  stdout = """
    timed (kit.py:7)
      OPTION  DEFAULT     USED BY
      fn      (required)  timed
      Any other name is refused.

    feed (kit.py:18) INCOMPLETE
      OPTION   DEFAULT     USED BY
      timeout  5           unknown code (requests.get)
      url      (required)  feed
      There may be more options, as they reach unknown code: requests.get

    Checked 1 call on 1 page, and found 0 problems.

    """
  files = [("kit.py", "import requests\n{timed}\n{kit}"), ("page.py", page)]
  expect run_among(files, "kit.py page.py") == CommandResult { stdout }
}

test "a decorator with arguments, or from a library, is still unknown code" with scenarios {
  kit = `

    def _retry(times):
        def decorate(fn):
            def wrapper(*args, **kwargs):
                for _ in range(times - 1):
                    try:
                        return fn(*args, **kwargs)
                    except OSError:
                        pass
                return fn(*args, **kwargs)
            return wrapper
        return decorate

    @_retry(3)
    def weather(units="metric"):
        return f"<p>{units}</p>"

    @timed
    @cachelib.memoize
    def menu(depth=2):
        return f'<nav data-depth="{depth}"></nav>'
    `
  page = `
    from kit import menu, weather

    weather(unit="imperial")
    menu(dept=1)
    `
  stdout = """
    timed (kit.py:7)
      OPTION  DEFAULT     USED BY
      fn      (required)  timed
      Any other name is refused.

    weather (kit.py:30) INCOMPLETE
      OPTION  DEFAULT                              USED BY
      units   'metric' or (whatever @_retry sets)  weather
      There may be more options, as they reach unknown code: @_retry

    menu (kit.py:35) INCOMPLETE
      OPTION  DEFAULT                                 USED BY
      depth   2 or (whatever @cachelib.memoize sets)  menu
      There may be more options, as they reach unknown code: @cachelib.memoize

    Checked 2 calls on 1 page, and found 0 problems.

    """
  files = [("kit.py", "import cachelib\n{timed}\n{kit}"), ("page.py", page)]
  expect run_among(files, "kit.py page.py") == CommandResult { stdout }
}

test "a helper may have several decorators, and one may work with its result" with scenarios {
  tools = `

    def boxed(helper):
        def inner(*rest, **named):
            html = helper(*rest, **named)
            return "<div>" + html + "</div>"
        return inner
    `
  cards = `
    from kit import tools

    def _frame(body, width=300, border=None):
        border = border or "thin"
        return f'<div style="width: {width}px; border: {border}">{body}</div>'

    @tools.boxed
    @tools.timed
    def card(title, **options):
        options.setdefault("width", 240)
        return _frame(title.upper(), **options)
    `
  page = `
    from kit.cards import card

    card("News", border="thick")
    card("News", widht=500)
    `
  stdout = """
    card (kit/cards.py:9)
      OPTION  DEFAULT     USED BY
      border  'thin'      _frame
      title   (required)  card
      width   240         _frame
      Already supplied by a wrapper: body
      Any other name is refused.

    timed (kit/tools.py:6)
      OPTION  DEFAULT     USED BY
      fn      (required)  timed
      Any other name is refused.

    boxed (kit/tools.py:16)
      OPTION  DEFAULT     USED BY
      helper  (required)  boxed
      Any other name is refused.

    page.py:4: misspelled: card has no option 'widht'. Did you mean 'width'?
    Checked 2 calls on 1 page, and found 1 problem.

    """
  files = [("kit/tools.py", "{timed}\n{tools}"), ("kit/cards.py", cards), ("page.py", page)]
  expect run_among(files, "kit page.py") == CommandResult { exit_code: 1, stdout }
}

test "wraps and partial may come from a star import of functools" with scenarios {
  kit = `
    from functools import *

    def _logged(fn):
        @wraps(fn)
        def wrapper(*args, **kwargs):
            return fn(*args, **kwargs)
        return wrapper

    @_logged
    def tag(text="", color="black"):
        return f"{text}:{color}"
    `
  page = `
    from functools import *
    from kit import tag

    def menu(items):
        return list(map(partial(tag, colr="red"), items))
    `
  stdout = """
    tag (kit.py:10)
      OPTION  DEFAULT  USED BY
      color   'black'  tag
      text    ''       tag
      Any other name is refused.

    page.py:5: misspelled: tag has no option 'colr'. Did you mean 'color'?
    Checked 1 call on 1 page, and found 1 problem.

    """
  files = [("kit.py", kit), ("page.py", page)]
  expect run_among(files, "kit.py page.py") == CommandResult { exit_code: 1, stdout }
}
