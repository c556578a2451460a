#!/usr/bin/env python3
"""Puts an option, a helper's call and a page's call in every place where Python's grammar has an expression.

Wherever they are, the option is used, the bundle is followed, and the misspelling is reported.
"""
import ast
import re

from reports import Report, definition, finish

# X is the expression. Each place works with its value, and is in an async function.
PLACES = """
return X
use((yield X))
def inner(): yield from X
use(await X)
y = X; use(y)
y: int = X; use(y)
y = 0; y += X
use(y := X)
use(y and X)
use(X + 1)
use(1 + X)
use(-X)
use(1 if X else 2)
use(X if y else 2)
use(1 if y else X)
use({X: 1})
use({1: X})
use({X})
use([X])
use((X, 1))
use(*X)
use(key=X)
X()
use(X.a)
use(X[0])
use(y[X])
use(y[X:])
use(y[:X])
use(y[::X])
use(X < 1)
use(1 < X)
use(f'{X}')
use(f'{y:{X}}')
use([X for _ in y])
use({X for _ in y})
use(X for _ in y)
use({X: 1 for _ in y})
use({1: X for _ in y})
use([1 for _ in X])
use([1 for _ in y if X])
use([1 for X.a in y])
use(lambda: X)
use(lambda a=X: a)
use(lambda *, a=X: a)
eval(X)
X.a = 1
X.a.b = 1
X[0] = 1
y[X] = 1
X.a, y = 1, 2
[*X.a] = y
X.a: int = 1
X.a += 1
del X.a
del y[X]
del (X.a, [y[0]])
del [y[X]]
assert X
assert y, X
if X: use()
while X: use(); break
for _ in X: use()
for X.a in y: use()
async for _ in X: use()
async for X.a in y: use()
with X: use()
with y as X.a: use()
with y as y[X]: use()
with suppress(X): use()
async with X: use()
if y: raise X.a
if y: raise E from X.a
try: use()\\nexcept X: pass
try: use()\\nexcept (KeyError, X): pass
try: use()\\nexcept* X: pass
match X:\\n  case 1: use()
match y:\\n  case 1 if X: use()
match y:\\n  case X.a: use()
match y:\\n  case [X()]: use()
match y:\\n  case {X.a: 1}: use()
@X\\ndef inner(option, **kw): pass
@X\\nasync def inner(option, **kw): pass
@X\\nclass Inner: pass
def inner(a=X): pass
def inner(*, a=X): pass
class Inner(X): pass
class Inner(metaclass=X): pass
class Inner: a = X
"""
PLACES = [line.replace("\\n", "\n") for line in PLACES.strip().splitlines()]

# Types aren't code that a page runs, and the others are only a name, or aren't in a file.
LEFT_OUT = {"arg.annotation", "FunctionDef.returns", "AsyncFunctionDef.returns", "AnnAssign.annotation", "NamedExpr.target"}
LEFT_OUT_NODES = {"Expression", "FunctionType", "TypeAlias", "TypeVar", "ParamSpec", "TypeVarTuple", "TemplateStr", "Interpolation"}


def fields_above_x(node):
    """Returns the fields, such as Raise.cause, that lead from this node to X, or None if it has no X."""
    if isinstance(node, ast.Name) and node.id == "X":
        return set()
    for field, value in ast.iter_fields(node):
        for child in value if isinstance(value, list) else [value]:
            if isinstance(child, ast.AST) and (below := fields_above_x(child)) is not None:
                return below | {f"{type(node).__name__}.{field}"}


def fields_in_grammar():
    """Each node's docstring is its rule, as in `Raise(expr? exc, expr? cause)`."""
    for name, node in vars(ast).items():
        if isinstance(node, type) and name not in LEFT_OUT_NODES and (node.__doc__ or "").startswith(f"{name}("):
            yield from (f"{name}.{field}" for field in re.findall(r"expr[?*]* (\w+)", node.__doc__))


def definitions(prefix, parameters, expression):
    """Yields a function for each place that this expression can be in."""
    for number, place in enumerate(PLACES):
        code = definition(f"async def {prefix}{number}({parameters}):", place.replace("X", expression).splitlines())
        try:
            ast.parse(code)
        except SyntaxError:
            continue  # A pattern can't have a call.
        yield f"{prefix}{number}", place, code


covered = set().union(*(fields_above_x(ast.parse(place)) for place in PLACES))
assert not (missing := set(fields_in_grammar()) - covered - LEFT_OUT), f"no place is in {missing}"

with_option = list(definitions("option", "y, option=1", "option"))
with_bundle = list(definitions("bundle", "y, **kw", "base(**kw)"))
on_page = list(definitions("page", "y", "base(colr=1)"))
files = {f"pages/{name}.py": f"from helpers import base\n{code}" for name, _, code in on_page}
files["helpers.py"] = "def base(color='red'): return str(color)\n" + "".join(code for _, _, code in with_option + with_bundle)
report = Report(files, "helpers.py", "pages", exit_codes=[1])
lists, misspelled = report.by_name, {each.page for each in report.findings if each.kind == "misspelled"}

mistakes = [f"the option has no row: {place!r}" for name, place, _ in with_option if not lists[name].rows_of("option")]
mistakes += [f"the bundle is lost: {place!r}" for name, place, _ in with_bundle
             if not lists[name].rows_of("color") and not lists[name].is_incomplete]
mistakes += [f"the misspelling isn't reported: {place!r}" for name, place, _ in on_page if f"pages/{name}.py" not in misspelled]
finish(mistakes, len(PLACES))
