// Which of a page's calls of classes and methods are checked.
import server/scenarios { CommandResult }
import ../main { review_of, run_among }

const tables = `
  class Table:
    def __init__(self, border=0): self.border = border
    def row(self, **kw): return self._cell(**kw)
    def _cell(self, align='left'): return str(align)
    def close(self, rule=True): return str(rule)
    @classmethod
    def plain(cls, **kw): return cls(border=0, **kw)
  class Grid(Table):
    def _cell(self, span=1): return str(span)
  class _Hidden(Table): pass
  `

// Returns the findings for a page that uses those classes, without their places, and its count of
// calls.
fn brief_on_tables(page: Str) -> Text {
  review = review_of("from kit import Table, Grid, _Hidden\n{page}", [("kit.py", tables)])
  unplaced = review.said.lines().map(line => "{line.cut(' ').1 else ""} ")
  unplaced.join("") + (review.total.words().get(1) else "")
}

test "a page's own subclass is checked, and so are its super() calls" with scenarios {
  kit = `
    class Table:
        def __init__(self, border=0):
            self.border = border

        def row(self, cells, **kw):
            return "".join(self._cell(cell, **kw) for cell in cells)

        def _cell(self, text, align="left"):
            return f"<td align={align}>{text.strip()}</td>"
    `
  home = `
    from kit import Table

    class Prices(Table):
        def _cell(self, text, currency="$"):
            return f"<td>{currency}{text}</td>"

    class Ruled(Table):
        def __init__(self):
            super().__init__(bordr=1)

    def page():
        prices = Prices(border=1)
        good = prices.row(["3"], currency="EUR")
        return good + prices.row(["4"], curency="EUR")
    `
  news = `
    from sitekit import Table
    Table(bordr=1)
    `
  stdout = """
    Table (kit.py:1)
      OPTION  DEFAULT  USED BY
      border  0        Table.__init__
      Any other name is refused.

    Table.row (kit.py:5)
      OPTION  DEFAULT     USED BY
      align   'left'      Table._cell
      cells   (required)  Table.row
      Already supplied by a wrapper: text
      Any other name is refused.

    home.py:9: misspelled: Table has no option 'bordr'. Did you mean 'border'?
    home.py:14: misspelled: Prices.row has no option 'curency'. Did you mean 'currency'?
    news.py:2: not checked: Table comes from a module that wasn't read.
    Checked 4 calls on 2 pages, and found 2 problems.

    """
  files = [("kit.py", kit), ("home.py", home), ("news.py", news)]
  expect run_among(files, "kit.py home.py news.py") == CommandResult { exit_code: 2, stdout }
}

test "a listed method is checked wherever its object's class is certain" with scenarios {
  page = each(
    "Grid().row(spn=1)",
    "g = Grid()\nshow(g)\ng.title = 1\ng.add(2)\ndef page(): g.row(spn=1)",
    "def page():\n  g = Grid()\n  return [g.row(spn=n) for n in x()]",
    "row = Grid().row\nrow(spn=1)",
    "Grid.row(Grid(), spn=1)",
    "import functools\ndef page(): return functools.partial(Grid().row, spn=1)",
    "class Page: top = lambda self: Grid().row(spn=1)",
    "class Page: parts = \{'top': lambda: Grid().row(spn=1)}",
  )
  expect brief_on_tables(page) == "misspelled: Grid.row has no option 'spn'. Did you mean 'span'? 2"
  expect brief_on_tables(page.replace("spn", "span")) == "2"
}

test "other calls of methods are neither checked nor counted" with scenarios {
  (page, count) = each(
    ("Table().close(rul=1); Table()._cell(algn=1); Table().other(algn=1)", "3"),
    ("t = Table()\nif False: t = Grid()\nt.row(span=1)", "2"),
    ("for t in (Table(), Grid()): t.row(span=1)", "2"),
    ("t = Table()\ndef page(): t.row(span=1)\nt = Grid()", "2"),
    ("def page(t=Table()): t.row(span=1)", "1"),
    ("class Own(Table):\n  def go(self): self.row(span=1)", "0"),
    ("class Own:\n  def __init__(self, **kw): super().__init__(a=1)\nOwn(a=1)", "0"),
    ("_Hidden(bordr=1).row(algn=1)", "0"),
  )
  expect brief_on_tables(page) == count
}

test "a method that's called on its class is judged by the object that it's given" with scenarios {
  expect brief_on_tables("Table.row(Grid(), span=1)") == "2"
  expect brief_on_tables("def page(t): Table.row(t, span=1)") == "1"
  expect brief_on_tables("Table.row(Table(), span=1)")
    == "misspelled: Table.row has no option 'span'. 2"
}

test "a super() call is reported against its base, and traced with the subclass's overrides"
    with scenarios {
  own =
    "class Mix: pass\nclass Own(Mix, Grid):\n  def _cell(self, unit=1): str(unit)\n  def go(self): "
  parent = each("super()", "super(Own, self)")
  expect brief_on_tables("{own}{parent}.row(unit=1); {parent}.close(rul=1)") == "1"
  expect brief_on_tables("{own}{parent}.row(span=1)")
    == "misspelled: Grid.row has no option 'span'. 1"
  expect brief_on_tables("{own}{parent}.__init__(1, border=1)")
    == "supplied twice: Grid already gets 'border' from another argument. 1"
}

test "a subclass is checked inside a page's function too" with scenarios {
  expect brief_on_tables(
    "def page():\n  from kit import Grid\n  class Own(Grid): pass\n  Own(shade=1)"
  ) == "misspelled: Own has no option 'shade'. 1"
}

test "an option that's supplied twice names each method by the class it's written in"
    with scenarios {
  expect brief_on_tables("Grid.plain(border=1)")
    == "supplied twice: Table.plain already passes 'border' to Table.__init__. 1"
  expect brief_on_tables("Grid(1, border=1)")
    == "supplied twice: Grid already gets 'border' from another argument. 1"
}

test "a page isn't checked if its class comes from a module that wasn't read" with scenarios {
  page = each(
    "site.Table(bordr=1)",
    "site.Table.plain(bordr=1)",
    "class Own(site.Table): pass\nOwn(bordr=1)",
    "class Own(site.Table):\n  def __init__(self): super().__init__(bordr=1)",
  )
  expect brief_on_tables("import site\n{page}")
    == "not checked: Table comes from a module that wasn't read. 0"
  expect brief_on_tables("import site\nsite.row(algn=1); site.Sheet.plain(); site.Table.close()")
    == "0"
}

test "a page's call of its base's __init__ by name is checked" with scenarios {
  kit = `
    class Table:
        def __init__(self, border=1):
            self.border = border
    `
  page = `
    from kit import Table

    class Results(Table):
        def __init__(self):
            Table.__init__(self, bordr=2)

    class Prices(Table):
        def __init__(self):
            Table.__init__(self, border=0)
    `
  stdout = """
    Table (kit.py:1)
      OPTION  DEFAULT  USED BY
      border  1        Table.__init__
      Any other name is refused.

    page.py:5: misspelled: Table has no option 'bordr'. Did you mean 'border'?
    Checked 2 calls on 1 page, and found 1 problem.

    """
  expect run_among([("kit.py", kit), ("page.py", page)], "kit.py page.py")
    == CommandResult { exit_code: 1, stdout }
}

test "a base's __init__ that's called by name is judged as its super() call is" with scenarios {
  class = each(
    "class Own(Table):",
    "class Own(Grid):",
    "class Mid(Table): pass\nclass Own(Mid):",
    "class Bare: pass\nclass Own(Bare, Table):",
    "import site\nclass Own(site.Table):",
  )
  base = (class.cut_last('(').1 else "").trim_suffix("):").trim_prefix("Bare, ")
  arguments = each("border=1", "bordr=1", "1, border=1", "*more, **kw", "**\{'self': 1}")
  page = "{class}\n  def {each("__init__", "reset")}(this, *more, **kw): "
  expect brief_on_tables("{page}{base}.__init__(this, {arguments})")
    == brief_on_tables("{page}super().__init__({arguments})")
}

test "a base's __init__ is reported against the class that's named, and goes on by the page's order"
    with scenarios {
  own = "class Own(Grid):\n  def __init__(self): "
  expect brief_on_tables("{own}Table.__init__(self, shade=1)")
    == "misspelled: Table has no option 'shade'. 1"

  first = "class First(Table):\n  def __init__(self, **kw): super().__init__(**kw)\n"
  second = "class Second(Table):\n  def __init__(self, shade=0): str(shade)\n"
  both = "class Own(First, Second):\n  def __init__(self): First.__init__(self, "
  expect brief_on_tables("{first}{second}{both}shade=1)") == "2"
  expect brief_on_tables("{first}{second}{both}color=1)")
    == "misspelled: First has no option 'color'. 2"
}

test "other calls of an __init__ by name are neither checked nor counted" with scenarios {
  page = each(
    "def page(t): Table.__init__(t, bordr=1)",
    "class Own(Table):\n  def go(self, other): Table.__init__(other, bordr=1)",
    "class Own(Table):\n  def go(self): self = other(); Table.__init__(self, bordr=1)",
    "class Own(Table):\n  def go(self): Grid.__init__(self, bordr=1); Own.__init__(self, bordr=1)",
    "class Own(Table):\n  @staticmethod\n  def go(self): Table.__init__(self, bordr=1)",
    "class Own:\n  def __init__(self): Table.__init__(self, bordr=1)",
    "class Own(_Hidden):\n  def __init__(self): _Hidden.__init__(self, bordr=1)",
    "class Bare: pass\nclass Own(Bare, Table):\n  def __init__(self): Bare.__init__(self, bordr=1)",
    "import site\nclass Own:\n  def __init__(self): site.Table.__init__(self, bordr=1)",
  )
  expect brief_on_tables(page) == "0"
}

test "an option that's tested isn't reported because of what a stored value was before a call"
    with scenarios {
  own = `
    def box(node, big=False, size=None, **kw):
      node.size = 12
      if big: node.size = size
      node.reset()
      if not node.size:
        if size: show('sized')
    `
  expect brief_on_tables("{own}\nbox(node, size=n)") == "1"
}
