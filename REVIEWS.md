# Reviews

Since these were written, bugs 1 and 4 of the first review have been fixed, apart from the fallback that's set by
`nonlocal`. So have bugs 1, 3 and 4 of the second, and the first two pages in its bug 5 now get a "not checked" line.

## 2027-01-09, of commit 97cbc7c
I wrote about 150 helpers and classes by hand, and compared their lists and findings with real calls. They covered merges,
renames, prefixes, closures, fallbacks, decorators, dispatch tables and positional arguments. I also tried links, odd
encodings, clashing module names, very long pages, much of Python's library and 18 real packages. Nothing panicked.

The inputs below share this helper:

    def tag(text="", color="black"): return f"{text}:{color}"

### Bugs, worst first
1. **An option that a page gives by position, and a wrapper gives by name, isn't reported as supplied twice.**

       def button(*args, **kw):
           kw.setdefault("color", "blue")
           return tag(*args, **kw)

   The page calls `button("Go", "red")`. Python raises "got multiple values for argument 'color'", so it should be
   reported as supplied twice, which SPEC.md asks for. The program says "Checked 1 call on 1 page, and found 0 problems".
   The same happens with `def button(*args, color="blue", **kw)`, and with a `functools.partial` that fixes `color`.

2. **A table that a decorator of the usual shape changes is still trusted, so the default is wrong.**

       THEME = {"color": "red"}
       def dark(f):
           def wrapper(*args, **kwargs):
               args[0]["color"] = "white"
               return f(*args, **kwargs)
           return wrapper
       @dark
       def css(theme): return f"color: {theme['color']}"
       SHEET = css(THEME)
       def button(**kw): return tag(**{**THEME, **kw})

   `button()` really uses `'white'`. The named files change the table, so by "Global tables" in README.md the row should
   say `(whatever **THEME sets)`, as it does if `css` makes the change itself. It says `color 'red'`, in a complete list.
   The same happens if the decorated function returns `THEME` and the decorator changes that result.

3. **One short helper takes minutes to list.** Write `NAMES` out as a list of 120 strings, `"opt0"` to `"opt119"`.

       def split(**kw):
           style = {}
           for key in list(kw):
               if key in NAMES:
                   style[key] = kw.pop(key)
           if kw:
               raise TypeError(kw)
           return style

   It should take seconds, or be called too tangled. It took 211 s, with 36 s for 80 names, 10 s for 60 and 2 s for 40.
   Real code does this. The package docker 7.1.0 (14,000 lines) has such loops over 82 names, and had printed nothing
   when I stopped it after 9 minutes. Nor had 606 files of Python's library after 5 minutes, though its modules and
   packages take 80 s in all when they're run one at a time.

4. **A fallback after `strip()`, `lower()` or `int()` is missing from the row.**

       def button(color=""):
           color = color.strip() or "red"
           return tag(color=color)

   `button()` uses `'red'`, so rule 2 wants that shown, as it is for `color or "red"` and for
   `color.strip() if color else "red"`. The row only says `''`. The same goes for `color = color.strip()` followed by
   `if not color: color = "red"`, for `kw.pop("color", "").lower() or "red"`, and for `size = int(size) or 12`.
   A fallback that a nested function sets by `nonlocal` is missed too, and the row only says `None`.

5. **A page's calls go unchecked, with exit code 0, if it uses a starred helper's name again later.**

       from helpers import *
       tag = tag(colr="red")

   Python raises a TypeError, so `colr` should be reported, as it is after `from helpers import tag`. The program says
   "Checked 0 calls on 1 page, and found 0 problems", with no "not checked" line. A later `for tag in ...` does the same.

6. **A correct call through a table of helpers is called misspelled.** The helpers also have `def plain(text): return text`.

       RENDER = {"rich": tag, "plain": plain}
       def show(fmt):
           if fmt == "plain":
               return plain("a")
           return RENDER[fmt]("a", color="red")

   `color` always takes effect, so by rule 5 nothing should be reported. The program says "misspelled: plain has no
   option 'color'", and exits with 1. "Conditions" in README.md only allows an extra user or default. Python's own
   `xml/etree/ElementTree.py` gets this finding too.

7. **One stale name in a wrapper gets the page's correct options reported as swallowed.**

       def link(**kw):
           kw.setdefault("colour", "red")
           return tag(**kw)

   `link(text="a")` raises because of `colour`, and `text` would be used otherwise. The page's only finding is
   "swallowed: link accepts 'text', but nothing uses it", which tells its editor to remove the wrong thing. The list has
   `color` and `text` as swallowed too, though it does add "Every call ends in an exception".

8. **A helper file with the name of one of Python's modules is taken for that module.** Take `kit/html.py`, with
   `def escape(s): return s` and no `kit/__init__.py`. Beside `kit`, `home.py` has `import html` and
   `html.escape("a", quote=False)`, and runs correctly. With the arguments `kit home.py`, the program says "misspelled:
   escape has no option 'quote'". That's Python's own `html`, which is unknown code, so no spelling should be condemned.

9. **Links can keep helpers from being read or found.** Both cases exit with 2. If `kit/html.py` is a link to a readable
   `../shared/html.py`, the program says "access is denied", with advice about package.stet. NOTES.md only excludes links to
   folders. If the helpers' folder is given as `ui`, a link to `b/kit`, they're listed, but a page with
   `from ui.html import button` is told that it "comes from a module that wasn't read".

### For the owner to decide
I saw each of these. Most are limits that README.md or NOTES.md gives, but each can mislead without a warning.

These let a page with a wrong option pass, with exit code 0:
- A folder of pages that's a link, inside the pages' folder, is skipped without a word.
- Calls from a module that wasn't read get no "not checked" line, once the page has one checked call.
- Helpers made by `fast = timed(tag)` or `red = make("red")` have no list, and their calls aren't checked or counted.
- Nor are `c.add(colr=1)` after `with Card() as c`, or a call in a lambda whose enclosing function imports the helper.
- `button(style={"color": "x"}, color="y")` isn't reported if the helper calls `tag(**style, **kw)`, though it raises.
- A method's decorator with `wrapper(self, *args, **kwargs)`, a very common form, turns its spelling checks off. That
  list is at least marked `INCOMPLETE`.

These give a list that isn't what takes effect:
- After `x = library.paint(THEME)`, the row shows the table as it's written.
- The row says `None`, and not the fallback, after `shown = int(size) if size else 12`, after `color = pick(color, "red")`
  with a function of your own, and after `try: size = int(size)` with `except TypeError: size = 12`.
- A working `visible=False` is listed as "Refused", if the helper returns early for it and otherwise passes it on.
- A helper that catches the TypeError from `tag(**kw)` and carries on says "Any other name is refused".

## 2027-01-09, a second review, of commit a0aefe9
The code is the same as above, so those nine bugs are still there, and aren't repeated. I looked at imports under `try`
and `if`, `__all__`, `match`, lists of names that are worked out, helpers that refuse options through another function,
recursion, and dictionaries that a page builds. That was about 150 helpers and pages, and I really ran each bug's input.

I also gave it 6,000 files of random code, and nothing panicked. Four took 29 to 58 s, and one hadn't finished after
2 minutes. I don't count that as a bug, as the six realistic recursive helpers that I then tried each took under a second.

The inputs below share the same `tag` as above.

### Bugs, worst first
1. **After `import *`, a definition that may never run is taken as certain, so defaults and findings are wrong.**
   `defaults.py` has `COLOR = "blue"`, and the helpers have:

       from defaults import *
       if os.environ.get("XMAS"):
           COLOR = "red"
       def button(color=COLOR): return tag(color=color)

   `button()` really uses `'blue'`, which rule 2 wants shown. The row only says `'red'`, in a complete list.

   Functions go the same way. `new.py` has `button(colour="blue")`, `old.py` has `button(color="red")`, and all are read:

       try:
           from new import *
       except ImportError:
           from old import *
       def big(**kw): return button(**kw)

   A page's `button(colour="x")` works, but the program says "misspelled: button has no option 'colour'. Did you mean
   'color'?", and following that advice would break the page. `big` is listed as complete, with `old.py`'s option and
   default. The same finding comes with `if` and `else`, and with a `def button` under the `except`.

2. **A helper that refuses unknown names through a function of its own is said to use them.**

       def _fail(message): raise TypeError(message)
       def button(color="red", **kw):
           for name in kw: _fail(f"unknown option {name}")
           return tag(color=color)

   `button(colr=1)` raises, and NOTES.md says that such a name "is always called misspelled". The program finds
   0 problems, and its list says "Other names may be used too, by button". With `_fail(message=...)` the list is right.
   `if kw: _fail("unknown option")` lets `button(size=1)` pass too. And after `if color is None: _fail("needed")`, the
   row says `None` where it should say `(required)`.

3. **A consumed option is credited to the helper beneath, if the wrapper's list of names is a sum.**

       BOX = ["margin"]
       STYLE = BOX + ["color"]
       def panel(**kw):
           style = {k: v for k, v in kw.items() if k in STYLE}
           rest = {k: v for k, v in kw.items() if k not in STYLE}
           return f"{style.get('margin', 0)} {style.get('color', 'grey')} {tag(**rest)}"

   `color` never gets to `tag`, so SPEC.md rules out crediting it there. The list is complete, and has a second row,
   `color 'black' tag`. With `tag(**{k: v for k, v in kw.items() if k in STYLE})`, `text` is always dropped, but it's
   listed as working, and a page's `text="red"` isn't reported. Both are right if `STYLE` is written out. "Conditions"
   in README.md allows an extra user, but SPEC.md says "never", and the second case is a wrong answer with no warning.

4. **A `match` statement gives a wrong default, and gets correct calls called misspelled.**

       def button(color=None):
           match color:
               case None: return tag(color="red")
               case _: return tag(color=color)

   `button()` uses `'red'`, and `tag` never gets `None`. The only row is `color None button, tag`. On a page, with
   `def link(href=""): return href` among the helpers:

       for kind, opts in [("tag", {"color": "red"}), ("link", {"href": "/"})]:
           match kind:
               case "tag": tag(**opts)
               case "link": link(**opts)

   That runs correctly, so by rule 5 nothing should be reported, and with `if` nothing is. The program says "tag has no
   option 'href'" and "link has no option 'color'", and exits with 1.

5. **Calls of a helper that was read go unchecked, with exit code 0, after some ordinary imports.** Each of these pages
   raises a TypeError, so it should get a finding, or at least a "not checked" line. Each gets "Checked 0 calls on
   1 page, and found 0 problems".
   - The page has `try: from helpers import tag`, then `except ImportError:` with a `def tag(text)` of its own, and then
     `tag(colr="red")`. It's reported if the `except` sets the name to `None`.
   - The helpers have `try: from new import button` and `except ImportError: from old import button`, with the files of
     bug 1. The page imports `button` from them and calls `button(colr="x")`, which neither version takes.
   - `kit/__init__.py` has just `__all__ = ["ui"]`, and `tag` is in `kit/ui.py`. The page has `from kit import *` and
     `ui.tag(colr="red")`.

6. **A folder of pages hides a helper file with the same name.** `kit/news.py` has `def headline(text="")`, and `kit` is
   on Python's path. `pages/news/page.py` has `from news import headline` and `headline(txt="a")`. Neither folder has an
   `__init__.py`. Python imports `kit/news.py` and raises, so `txt` should be reported. With the arguments `kit pages`,
   the program says "headline comes from a module that wasn't read", though it has just listed it. If the page has
   another call that's checked, it says nothing and exits with 0.

7. **A correct call is called misspelled when a page filters its dictionary.**

       opts = {"text": "a", "size": 1}
       tag(**{k: v for k, v in opts.items() if isinstance(v, str)})

   `size` is never passed, and the page runs. The program says "misspelled: tag has no option 'size'", and exits with 1.
   The same happens with `if k.lower() != "size"`.

8. **A correct call is checked against the wrong helper once `__all__` has been added to.** `links.py` has
   `def link(href="")`. `cards.py` has `__all__ = ["card"]`, `__all__ += ["panel"]` and a `def link(url="")` that it
   doesn't export. The page has `from links import *`, `from cards import *` and `link(href="/")`, and runs. The program
   says "misspelled: link has no option 'href'". `__all__ = ["card"] + ["panel"]` does the same.

9. **A global that the helpers set again by `globals()` is still trusted.**

       COLOR = "blue"
       def configure(**settings): globals().update(settings)
       def button(color=None): return tag(color=color or COLOR)
       configure(COLOR="red")

   `button()` uses `'red'`. NOTES.md says that a global isn't trusted if a file can change it "by any name", so the row
   should say `COLOR`. It says `'blue'`, in a complete list.

10. **A row says `(unset)` for an option that has a default, or is required.**
    - `tag(color=next((kw[k] for k in ("colour", "color") if k in kw), "red"))` uses `'red'` when neither is given. Both
      rows only say `(unset)`, which README.md defines as no value taking the option's place.
    - After `try: size = int(kw.pop("size"))` with `except ValueError: size = 12`, a call without `size` raises a
      KeyError. The row should say `(required)`, and says `(unset)`.

### For the owner to decide
I saw each of these too. They follow from limits in README.md or NOTES.md, or need unusual code.

These let a page with a wrong option pass, with exit code 0:
- A helper that warns of each name it ignores, as in `for name in kw: warnings.warn(f"ignored {name}")`, is said to use
  them all, so `colr` passes. So is one with the usual deep merge, which asks `isinstance(v, dict)` of each entry.
- `tag(**locals())` isn't followed, and the list stays complete. So if the helper has a parameter `colour`, that's listed
  as working, though every call raises.
- Calls of `red = ft.partial(tag, color="red")`, after `import functools as ft`, aren't checked, and it has no list.
- Nothing is checked after a page's `raise` that a `with` catches, unless that `with` only has a `suppress(...)`.

These give a list that isn't what takes effect:
- A fallback inside a lambda or a nested function, as in `map(lambda i: tag(i, color=color or "red"), items)`, leaves
  the row saying `None`, in a complete list.
- A decorator of your own that's named `lru_cache` is ignored, so an option that it adds is called misspelled.
- An option that's read through `inspect.currentframe().f_locals` is reported as swallowed.

These leave a whole file unchecked, though they say so and exit with 2:
- A chain of 28 calls, such as `s.replace(...).replace(...)`, is "nested too deeply".
- A page's loop over a table of 250 people, with five entries each and three `if`s in its body, is "too tangled".
