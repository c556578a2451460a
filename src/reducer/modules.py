"""Reads one module, and collects what's found in it."""
import ast
import collections
import contextlib
import itertools

from stet import BadSyntax, Binding, Expr, Form, Global, Module, Wrapper

from .definitions import Definitions
from .matches import rewrite_matches
from .scopes import Scope
from .stars import spell_out_stars
from .top_level import TopLevel

LONGEST_SOURCE = 60
DEEPEST = 56  # A tree of 64 levels can't be returned to Stet, and reducing a node may add a few.


def is_same_import(first, second):
    """`import site.menus` and `import site.forms` both bind `site`, to the same thing."""
    match first, second:
        case Binding.value_(Expr(form=Form.imported(one))), Binding.value_(Expr(form=Form.imported(other))):
            return one == other
    return False


def imports_in(binding):
    match binding:
        case Binding.value_(Expr(form=Form.imported(what))):
            return [what]
        case Binding.unknown(imports):
            return imports
    return []


class ModuleReader:
    def __init__(self, tree, text, conventions):
        self.tree = tree
        self.max_items, self.mutators = conventions.max_items, set(conventions.mutators)
        self.lines = text.encode().split(b"\n")  # ast counts columns in bytes.
        self.keywords = {word for word in ("case", "global", "nonlocal", "yield") if word in text}
        self.ids = itertools.count()
        self.functions = []
        self.classes = []
        self.members = {}  # The bindings of the classes' members, by their names as globals.
        self.class_name = ""  # That of the innermost class around the code that's being read.
        self.namesakes = collections.Counter()  # How many classes have had each name.
        self.positions = {}  # From each definition's node to its position in functions or classes.
        self.definitions = Definitions(self.ids)
        self.joined = set()  # The nodes that are only there to be joined.
        self.methods = []
        self.words = set()
        self.changed = []
        self.lent = []
        self.depth = 0

    def read(self, offers):
        if "case" in self.keywords:
            rewrite_matches(self.tree)
        scope = Scope(self, {})
        top = TopLevel(self, scope, spell_out_stars(self.tree, offers) if offers else set())
        top.read()

        # The top level is read as a function too, so that a page's own variables can be followed.
        variables = {name: name for name in top.variables()}
        scope.add_body("<module>", 1, Scope(self, variables, self.tree.body).block(self.tree.body))
        members = {name: Global(binding, 0) for name, binding in self.members.items()}  # No star brings one.
        return Module(
            self.functions, self.classes, top.globals() | members, top.unsure(), top.choices(), top.stars(), top.exports(),
            self.methods, sorted(self.words), self.changed, self.lent,
        )

    def mangled(self, name):
        """Inside a class, Python renames `__name`, so that no other class can override it."""
        owner = self.class_name.lstrip("_")
        return f"_{owner}{name}" if owner and name.startswith("__") and not name.endswith("__") else name

    def declared(self, kind, scope):
        """Returns the names in the `global` or the `nonlocal` statements anywhere inside a node."""
        if kind.__name__.lower() not in self.keywords:
            return []
        return [name for node in ast.walk(scope) if isinstance(node, kind) for name in node.names]

    def bind(self, names, name, new):
        """Adds a binding to the globals or the members, where the name may already have one."""
        old = names.get(name)
        names[name] = new
        if old is None or is_same_import(old, new):
            return

        # A function or a class stays listed, but its callers may get the other definition.
        for binding in new, old:
            match binding:
                case Binding.function(at):
                    self.functions[at] = self.functions[at]._replace(wrapped_by=Wrapper.redefinition(name))
                case Binding.class_(at):
                    self.classes[at] = self.classes[at]._replace(wrapped_by=Wrapper.redefinition(name))
                case _:
                    continue
            names[name] = binding
            return
        names[name] = Binding.unknown(imports_in(old) + imports_in(new))

    @contextlib.contextmanager
    def inside(self, node):
        if self.depth == DEEPEST:
            raise BadSyntax(node.lineno, "the code is nested too deeply")
        self.depth += 1
        yield
        self.depth -= 1

    def source(self, node):
        pieces, start, room = [], node.col_offset, 8 * LONGEST_SOURCE
        for number in range(node.lineno, min(node.end_lineno, node.lineno + LONGEST_SOURCE) + 1):
            end = min(node.end_col_offset, start + room) if number == node.end_lineno else start + room
            pieces.append(self.lines[number - 1][start:end].strip())
            start = 0
        text = b" ".join(pieces).decode(errors="ignore")  # The last character may have been cut in two.
        return text if len(text) <= LONGEST_SOURCE else text[:LONGEST_SOURCE - 3] + "..."
