"""Settles what each of a module's globals is."""
import ast
import collections

from stet import Binding, Expr, Form, Global, Import, Star

from .binders import EARLIER, BindingFinder
from .imports import import_fallbacks, imported, is_star, module_path
from .nodes import bound_name, evaluated_by, own_nodes


def read_at_once(statement):
    """Returns the names that a simple statement or a definition reads as it's run."""
    match statement:
        case ast.FunctionDef() | ast.AsyncFunctionDef() | ast.ClassDef():
            nodes = list(own_nodes(evaluated_by(statement)))
        case ast.Assign(value=value) | ast.AnnAssign(value=value) | ast.Expr(value) if value:
            nodes = list(own_nodes([value]))
        case _:
            return set()
    own = own_nodes([each.target for each in nodes if isinstance(each, ast.comprehension)])
    return {each.id for each in nodes if isinstance(each, ast.Name)} - set(map(bound_name, own))


def is_code(binding):
    match binding:
        case Binding.function() | Binding.class_() | Binding.value_(Expr(form=Form.imported())):
            return True
    return False


class TopLevel:
    """Reads the definitions at the top level of a module, and then answers questions about its globals."""

    def __init__(self, module, scope, spelled_out):
        self.module, self.scope = module, scope
        self.spelled_out = spelled_out  # The names that `spell_out_stars` has settled.
        self.nodes = list(own_nodes(module.tree.body))
        self.star_nodes = list(filter(is_star, self.nodes))
        self.last = BindingFinder({}).module(module.tree)  # For each name, the nodes that may be the last to bind it.
        self.binders = collections.defaultdict(list)  # For each name, all the nodes that bind it.
        self.by_binder = {}  # What each of those binds it to, if that's known.
        self.read_early = set()  # The names that are read before they're bound, as a builtin or from `import *`.
        self.declared = module.declared(ast.Global, module.tree)  # Those in a `global` statement.
        self.bindings = {}  # What each name is, whichever node bound it.

    def read(self):
        self.scope.aliases.note_changes(self.nodes, self.module.tree.body)
        self.module.definitions.note_imports(self.nodes)
        read = set()
        for node in self.nodes:
            if isinstance(node, ast.stmt):
                read |= read_at_once(node)
            self.by_binder |= self.bindings_in(node)
            if name := bound_name(node):
                if name in read:
                    self.bindings.setdefault(name, Binding.unknown([]))
                    self.read_early.add(name)
                self.binders[name].append(node)
                self.module.bind(self.bindings, name, self.bound_by(node))
        for name in self.declared:
            self.module.bind(self.bindings, name, Binding.unknown([]))

    def bindings_in(self, node):
        if isinstance(node, (ast.Import, ast.ImportFrom)) and not is_star(node):
            return {each: Binding.value_(self.scope.made(each, imported(node, each))) for each in node.names}
        return self.scope.bindings(node)

    def bound_by(self, node):
        return self.by_binder.get(node, Binding.unknown([]))

    def variables(self):
        """Returns the globals that aren't functions, classes or imports."""
        return [name for name, binding in self.bindings.items() if not is_code(binding)]

    def globals(self):
        return {name: Global(binding, self.later_stars(name)) for name, binding in self.bindings.items()}

    def later_stars(self, name):
        """Counts the stars that may replace a name, which are those from the line of its last binding on."""
        if not self.star_nodes or name in self.spelled_out:
            return 0

        # A function may bind it at any time, which counts as the file's end.
        line = len(self.module.lines) if name in self.declared else self.binders[name][-1].lineno
        return sum(each.lineno >= line for each in self.star_nodes)

    def stars(self):
        return [Star(Import(each.level, module_path(each)), self.last.get(each) == {each}) for each in self.star_nodes]

    def unsure(self):
        return [name for name in self.binders if EARLIER in self.last.get(name, ())]

    def choices(self):
        """Returns all that a name may be, if it may be left as an import or as something else."""
        choices, fallbacks = {}, {each for node in self.nodes for each in import_fallbacks(node)}
        for name, own in self.binders.items():
            left = [each for each in own if each in self.last.get(name, ())]
            if len(left) > 1 and name not in self.declared and any(isinstance(each, ast.alias) or each in fallbacks for each in left):
                choices[name] = [self.bound_by(each) for each in (own if name in self.read_early else left)]
        return choices

    def exports(self):
        """This has to wait until all the code has been read, as any function may change `__all__`."""
        match self.bindings.get("__all__"):
            case Binding.value_(Expr(form=Form.sequence(items, _))) if all(each.source != "__all__" for each in self.module.changed):
                return [item.source.strip("'\"") for item in items]
