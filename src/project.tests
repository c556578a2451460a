import ./fixtures { function_named, project_of }

// Says what `it` stands for in a page that has this code, beside the other files.
fn it_in(page: Str, others: [(Str, Str)] = []) -> Text {
  code = "{page}\ndef last(): return it"
  project = project_of([("pages/home.py", code[..])] + others)
  [:leave(it)] = project.function(function_named(project, "last")).body else panic("no return")
  match project.meaning(0, it) else panic("it's a global") {
    :function(id) => "{project.function(id).name} in {project.files[id.file].name}"
    :class(id) => "class {project.class(id).name}"
    :module(place) => "module {place}"
    :value(file, name) => "{name} = {project.definition(file, name).source}"
    :unknown(name, _) => "unknown {name}"
    :either(_, _) => panic("only a page asks")
  }
}

const buttons = "def button(**kw): pass\ndef _inner(): pass\nSIZE = 'md'"

test "a helper is found however it's imported" {
  page = each(
    "from kit.buttons import button as it",
    "import kit.buttons\nimport kit.forms\nit = kit.buttons.button",
    "import kit.buttons as b\nit = b.button",
    "from kit import buttons\nit = buttons.button",
    "from kit import button\nit = button",
    "from kit import *\nit = button",
    "from ..kit.buttons import button as it",
  )
  init = "from . import buttons\nfrom .buttons import *"
  expect it_in(page, [("kit/__init__.py", init), ("kit/buttons.py", buttons)])
    == "button in kit/buttons.py"
}

test "a package may export a function with the name of its module" {
  files = [("kit/__init__.py", "from .button import button"), ("kit/button.py", buttons)]
  page = each("from kit import button as it", "from kit.button import button as it")
  expect it_in(page, files) == "button in kit/button.py"
}

test "a module in a package doesn't hide one of Python's own" {
  files = [("kit/__init__.py", ""), ("kit/html.py", "def escape(): pass")]
  expect it_in("from html import escape as it", files) == "unknown html.escape"
  expect it_in("from html import escape as it", files[1..]) == "escape in kit/html.py"
}

test "of two modules with one name, the nearer is meant, or else neither" {
  page = "from buttons import button as it"
  expect it_in(page, [("buttons.py", buttons), ("pages/buttons.py", buttons)])
    == "button in pages/buttons.py"
  expect it_in(page, [("a/buttons.py", buttons), ("b/buttons.py", buttons)])
    == "unknown buttons.button"
}

test "a star brings only what's offered, and the later binding wins" {
  expect it_in("from b import *\nit = _inner", [("b.py", buttons)]) == "unknown builtins._inner"
  expect it_in("from b import *", [("b.py", "__all__ = ['a']\nit = 1")]) == "unknown builtins.it"
  expect it_in("it = 2\nfrom b import *", [("b.py", "it = 1")]) == "it = 1"
  expect it_in("from b import *\nit = 2", [("b.py", "it = 1")]) == "it = 2"
}

test "a global that may have changed is unknown" {
  page = each(
    "it = 1\nit = 2",
    "it = 1\ndef f():\n  global it\n  it = 2",
    "it = \{}\nit['a']['b'] = 1",
    "it = \{}\ndef f(): it.update(a=1)",
    "it = \{}\napply_theme(it)",
  )
  expect it_in(page) == "unknown it"
  expect it_in("class it: pass") == "class it"
  expect it_in("it = \{}\ndef f(it): it.update(a=1)") == "it = \{}"

  expect it_in("it = \{}\nlook.update(it)\nshow(**it)\nx = merged(it)") == "it = \{}"
  expect it_in("it = 1\nshow(it)") == "it = 1"

  other = ("pages/other.py", "import b\nb.SIZE = 'lg'")
  expect it_in("from b import SIZE as it", [("b.py", buttons)]) == "SIZE = 'md'"
  expect it_in("from b import SIZE as it", [("b.py", buttons), other]) == "unknown SIZE"
}

test "imports that form a cycle end" {
  expect it_in("from a import it", [("a.py", "from b import it"), ("b.py", "from a import it")])
    == "unknown it"
  expect it_in("from a import *", [("a.py", "from b import *"), ("b.py", "from a import *")])
    == "unknown builtins.it"
  expect it_in("from a import *", [
    ("a/__init__.py", "from .b import *\nfrom .c import *"),
    ("a/b.py", "it = 1"),
    ("a/c.py", ""),
  ]) == "it = 1"
}

test "only Python's own partial makes a function" {
  expect it_in("from functools import partial as fix\nit = fix(draw)") == "it in pages/home.py"
  expect it_in("from templates import partial\nit = partial(draw)") == "it = partial(draw)"
}

test "a global is unknown whichever name it's changed by, and however it's changed" {
  naming = each(
    "t = it",
    "t: dict = it['a']",
    "t = it.get('a')",
    "t = other.get('a', it)",
    "t = t or it",
    "t = other if x() else it",
    "s = it; t = s['a']",
    "t, _ = it, 1",
    "if x(): t = it\nelse: t = \{}",
    "if (t := it): pass",
    "for t in (other, it): pass",
    "for _, t in it.items(): pass",
    "from home import it as t",
    "import home; t = home.it",
  )
  change = each(
    "t['b'] = 1",
    "del t['a']['b']",
    "t.update(b=1)",
    "t.get('a').clear()",
    "t |= \{'b': 1}",
    "t.difference_update(\{'b'})",
    "t.__setitem__('b', 1)",
    "def inner(): t['b'] = 1",
  )
  lines = "{naming}\n{change}"
  code = if each(true, false) { lines } else { "def f(t=None):\n  {lines.replace("\n", "\n  ")}" }
  expect it_in("it = \{'a': \{}}\n{code}") == "unknown it"
}

test "a global that's a parameter's default changes with it" {
  expect it_in("it = \{}\ndef f(t=it): t['b'] = 1") == "unknown it"
}

test "a global is still trusted if only a copy of it changes" {
  copying =
    each("t = dict(it)", "t = it.copy()", "t = \{**it}", "t = it | \{}", "t = it; t = dict(t)")
  expect it_in("it = \{}\ndef f():\n  {copying}\n  t['b'] = 1") == "it = \{}"
}

test "a star brings every public name once __all__ has been added to" {
  adding = each("__all__.append('it')", "__all__.extend(more)", "__all__ += ['it']")
  expect it_in("from b import *", [("b.py", "__all__ = ['a']\nit = 1\n{adding}"[..])]) == "it = 1"
}

test "following a table ends however it's wrapped up, and still finds a change" {
  wrapping = each(
    "def f(t):\n  while x(): t = \{'a': t, 'b': t, 'c': (t, t)}\n  return t['a']['c'][0]",
    "def f(t): return f((t, 1))[0] or f((1, t))[1] if x() else t",
    "def f(*a): return f(1, *a) or f(*a, 1) or a[-1]",
    "def f(t):\n  while x(): t = g(1, *t)\n  return t\ndef g(*a): return a",
  )
  expect it_in("it = \{}\n{wrapping}\nx = f(it).clear()") == "unknown it"
}

test "a table that's handed down too far to follow is taken to change" {
  layers = each(400, 3000)
  var code = "it = \{}\nx = f0(it)\ndef f{layers}(t): pass\n"
  for n in 0..layers { code.add("def f{n}(t): return f{n + 1}(t)\n") }
  expect it_in(code) == if layers == 400 { "it = \{}" } else { "unknown it" }
}

test "a table that's only handed to unknown code is trusted, unless it's named in a call made for its effects" {
  handing = each(
    "x = library.paint(it)",
    "def f(): library.paint('navy', it)",
    "def g(n, t): print(t)\ndef f(): g(1, it)",
    "class A:\n  def paint(self, t): t.clear()\nclass B:\n  def paint(self, t): pass\nx = B().paint(it)",
  )
  expect it_in("it = \{}\n{handing}") == "it = \{}"
}

test "a table that a comprehension makes is trusted until a function changes it" {
  made = "it = \{name: None for name in NAMES}"
  expect it_in(made) == made
  expect it_in("{made}\ndef f(t): t.clear()\nx = f(it)") == "unknown it"
}

// Names the classes that are searched for a member of `It`, in order.
fn order_in(code: Str) -> Text {
  project = project_of([("kit.py", code)])
  :class(index) = project.files[0].module.globals["It"].binding else panic("not a class")
  class = ClassId { file: 0, index }
  project.wrapper_of(class)?.text() else project.order(class).map(each => each.name).join(" ")
}

test "bases are searched in Python's order" {
  diamond = "class O(object): pass\nclass A(O): pass\nclass B(O): pass\n"
  expect order_in("{diamond}class It(A, B): pass") == "It A B O"
  expect order_in("{diamond}class It(B, A, O, object): pass") == "It B A O"
  expect order_in("{diamond}class M: pass\nclass It(A, M): pass") == "It A O M"
  expect order_in("{diamond}class M:\n  class N(B): pass\nclass It(M.N): pass") == "It N B O"
  expect order_in("{diamond}class It(O, A): pass") == "the bases of It"
}

test "a base that wasn't read has its place in the order, however it's spelled" {
  code = "import forms\nfrom forms import Field\nclass A(X): pass\nclass B(Y): pass\nclass It(A, B): pass"
  expect order_in(code.replace("X", "forms.Field").replace("Y", "Field")) == "It A B forms.Field"
  expect order_in(code.replace("X", "make()").replace("Y", "make()")) == "It A make() B make()"
}

test "a class inherits whatever may make its base something else" {
  (base, wrapper) = each(
    ("@register('a')\nclass A: pass", "@register"),
    ("class A(metaclass=Meta): pass", "metaclass=Meta"),
    ("class A:\n  def __new__(cls): pass", "A.__new__"),
    ("class A: pass\nclass A(A): pass", "another definition of A"),
    ("class A(It): pass", "another definition of It"),
  )
  expect order_in("{base}\nclass It(A): pass") == wrapper
}

test "a table is followed through a __dict__" {
  expect it_in("it = \{}\ndef f(o): o.__dict__['t'] = it\ndef g(o): o.__dict__['t'].clear()")
    == "unknown it"
}
