// Which lists are incomplete, because their options reach code that can't be followed.
import server/scenarios { CommandResult }
import ../fixtures { function_named, project_of }
import ../listing { options_in, options_of }
import ../main { run_among }

// Each way to make `made` from `kw` with the same keys, and any kind of value.
fn rebuilding() -> Text {
  value = each("v", "escape(v)", "v or ''", "v.strip() if v else ''", "f'\{v}px'", "(v, 1)", "True")
  each(
    "made = \{k: V for k, v in kw.items()}",
    "made = \{k: V for k, v in kw.items() if v is not None}",
    "made = dict((k, V) for k, v in kw.items())",
    "made = dict([(k, V) for k, v in kw.items()])",
    "made = collections.OrderedDict((k, V) for k, v in sorted(kw.items()))",
    "made = \{}\nfor k, v in kw.items(): made[k] = V",
    "made = \{}\nfor k, v in kw.items(): made |= \{k: V}",
    "made = \{}\nfor k, v in kw.items(): made.setdefault(k, V)",
    "made = \{}\nmade.update((k, V) for k, v in kw.items())",
    "made = kw\nfor k, v in kw.items(): kw[k] = V",
    "pairs = []\nfor k, v in kw.items(): pairs.append((k, V))\nmade = dict(pairs)",
  ).replace("V", value)
}

test "a list is incomplete if its bundle reaches unknown code" {
  expect options_in("kw.setdefault('timeout', 5)\nreturn requests.get(**kw)")
    == "timeout 5 by requests.get, incomplete"
  expect options_in("fix(kw)\nreturn base(**kw)") == "color 'red'|?fix by base, incomplete"
  expect options_of("def g(**kw): lib(**kw)\ndef f(**kw): g(**kw)") == "incomplete"
}

test "named values that go to a library leave the list complete" {
  expect options_of("def f(a=1, b=2): render(\{'a': a}, b=b)")
    == "a 1 by f, b 2 by f, others refused"
}

test "a decorator, or a second definition, is unknown code" {
  expect options_of("@register('x')\ndef f(**kw): base(**kw)")
    == "color 'red'|?@register by base, incomplete"
  expect options_of("@themed\ndef g(request, **kw): base(**kw)\ndef f(**kw): g(1, 2, **kw)")
    .ends_with("incomplete")

  again =
    each("f = themed(f)", "import helpers\nhelpers.f = other", "def g():\n  global f\n  f = 1")
  expect options_of("def f(**kw): base(**kw)\n{again}")
    == "color 'red'|?another definition of f by base, incomplete"
}

test "a nested function, a class and locals() are unknown code" {
  hiding = each(
    "def inner(): return base(**kw)\nreturn inner()",
    "inner = lambda: base(**later)\nlater = kw\nreturn inner()",
    "inner = lambda kw=kw: base(**kw)",
    "class Inner: options = kw",
    "return Widget(**kw)",
    "return render(locals())",
  )
  expect options_in(hiding) == "incomplete"
  expect options_in("order(key=lambda kw: kw[0])\nbase(**kw)")
    == "color 'red' by base, others refused"
}

test "Python's own functions don't change a bundle" {
  expect options_in("if len(kw) > 9 or isinstance(kw.get('color'), int): warn()\nbase(**kw)")
    == "color 'red' by base, others refused"
  expect options_in("print(kw)\nbase(**kw)") == "color 'red' by base, incomplete"
}

test "options that are converted or respelled can still reach unknown code" {
  expect options_in("lib(**\{{each("k: str(v)", "k.lower(): v")} for k, v in kw.items()})")
    == "incomplete"
}

test "a filter keeps the list complete, though unknown code is the user" {
  expect options_in("lib(**\{k: v for k, v in kw.items() if k == 'a'})")
    == "a unset by lib, others swallowed"
}

test "a wrapper that escapes every value still has the options beneath it" {
  expect options_in("return base(**\{k: escape(v) for k, v in kw.items()})")
    == "color 'red' by base, others refused"
}

test "a list is incomplete if its options reach unknown code as pairs" {
  expect options_in("return requests.get(**dict([(k, v) for k, v in kw.items()]))") == "incomplete"
}

test "however a bundle is rebuilt, its list has the options beneath it or is incomplete" {
  options = options_in("{rebuilding()}\nreturn base(**made)")
  expect options.ends_with("incomplete")
    or (options.starts_with("color ") and options.contains(" by ") and options.ends_with("refused"))
}

test "however a bundle is rebuilt, its list is incomplete if it then reaches unknown code" {
  expect options_in("{rebuilding()}\nreturn lib(**made)").ends_with("incomplete")
}

test "a helper that wraps the one it replaces is incomplete, wherever the old one came from" {
  old = each(
    "from lower import f",
    "from lower import *",
    "from library import *",
    "def f(a=1): pass",
    "",
  )
  new = each(
    "was = f\ndef f(**kw): return was(**kw)",
    "was: object = f\nf = lambda **kw: was(**kw)",
    "WAS = \{'f': f}\ndef f(**kw): return WAS['f'](**kw)",
    "def g(was=f, /, **kw): return was(**kw)\ndef f(**kw): return g(**kw)",
    "f = functools.partial(f, size=2)",
    "f = functools.partial(\n  f)",
  )
  project = project_of([
    ("helpers.py", "import functools\n{old}\n{new}"),
    ("lower.py", "def f(color=1, size=1): return str(color, size)"),
  ])
  expect listing.of(project, :function(function_named(project, "f"))).is_incomplete()
}

test "a helper that's only named before it's defined, in code that runs later, is followed" {
  earlier = each("def g(): return f()", "g = lambda: f()", "g = [f for f in things]")
  expect options_of("{earlier}\ndef f(**kw): return base(**kw)")
    == "color 'red' by base, others refused"
}

test "a function or a method that has another definition is unknown code" with scenarios {
  kit = `
    import os

    def rule(width=1):
        return f"<hr {width}>"

    if os.environ.get("PLAIN"):
        def rule():
            return "<hr>"

    class Card:
        def show(self, **kw):
            return self._body(**kw)

        def _body(self, title=""):
            return f"{title}"

    def plain_cards():
        Card._body = lambda self: ""
    `
  page = `
    from kit import Card, rule
    rule(widht=2)
    Card().show(titel="Hi")
    `
  stdout = """
    rule (kit.py:7) INCOMPLETE
      It has no named options.
      There may be more options, as they reach unknown code: another definition of rule

    Card (kit.py:10)
      It has no named options.
      Any other name is refused.

    Card.show (kit.py:11) INCOMPLETE
      It has no named options.
      There may be more options, as they reach unknown code: another definition of Card._body

    plain_cards (kit.py:17)
      It has no named options.
      Any other name is refused.

    Checked 3 calls on 1 page, and found 0 problems.

    """
  files = [("kit.py", kit), ("page.py", page)]
  expect run_among(files, "kit.py page.py") == CommandResult { stdout }
}
