"""Finds the globals that a scope's names may stand for, and those that its code may change."""
import ast
import collections
import weakref

from stet import Form, Origin

from .imports import imported
from .nodes import bound_name, own_nodes


def changed_by(node, mutators):
    """Returns the name, such as a or a.b, whose value this node replaces or changes in place."""
    match node:
        case ast.Attribute(ctx=ast.Store() | ast.Del()) | ast.Subscript(ctx=ast.Store() | ast.Del()):
            changed = node
        case ast.Call(ast.Attribute(changed, method)) if method in mutators:
            pass
        case ast.AugAssign(changed, ast.BitOr()):
            pass
        case _:
            return None
    while isinstance(changed, ast.Subscript):
        changed = changed.value
    return changed


class Aliases:
    """Those of one scope."""

    def __init__(self, scope, imports, globals_):
        self.scope = weakref.proxy(scope)  # It owns this, and a cycle for each scope would slow a large file down.
        self.imports = imports  # What each name that's bound by an import stands for.
        self.globals = globals_  # For each name, the globals that it may be, or be a part of.

    def shared_with(self, scope):
        return Aliases(scope, self.imports, self.globals)

    def for_inner(self, scope, parameters):
        """`parameters` has the globals that each one's default may be."""
        imports = {name: each for name, each in self.imports.items() if name not in scope.variables}
        globals_ = {name: each for name, each in self.globals.items() if name not in scope.variables}
        return Aliases(scope, imports, globals_ | parameters)

    def code_named(self, node):
        """Like global_named, but a global goes by its own name, as an import may be only one of its bindings."""
        root = node
        while isinstance(root, ast.Attribute):
            root = root.value
        if isinstance(root, ast.Name):
            return self.global_named(node) if self.scope.is_local(root.id) else self.scope.expr(node)

    def note_changes(self, nodes, body):
        """Adds to the globals that the module changes or lends. It follows imports and aliases as it comes to them."""
        module, sure_to_run = self.scope.module, set(body)
        for node in nodes:
            if changed := changed_by(node, module.mutators):
                module.changed += filter(None, [self.global_named(changed)])
                module.lent += self.globals_in(changed).values()
            match node:
                case ast.Expr(ast.Call(_, positional, keywords) as call) if not changed_by(call, module.mutators):
                    arguments = positional + [each.value for each in keywords if each.arg]
                    if self.scope.is_function:
                        arguments = arguments[:1]  # In `fill(options, DEFAULTS)`, it's the first that changes.
                    module.lent += filter(None, map(self.global_named, arguments))
                case ast.Import(names) | ast.ImportFrom(names=names):
                    self.imports |= {bound_name(each): self.scope.made(each, imported(node, each)) for each in names}
                case ast.Assign(targets, value):
                    self.note_aliases(targets, value, node in sure_to_run)
                case (ast.AnnAssign(target, _, value) | ast.NamedExpr(target, value)
                      | ast.For(target, value) | ast.comprehension(target, value)):
                    self.note_aliases([target], value, False)

    def note_aliases(self, targets, value, is_sure):
        found = self.globals_in(value)
        for name in filter(None, map(bound_name, own_nodes(targets))):
            self.globals[name] = found if is_sure else self.globals.get(name, {}) | found

    def global_named(self, node):
        """Returns the expression for a name from outside any function, such as a or a.b, if the node is one."""
        match node:
            case ast.Name(name) if name in self.imports or self.scope.is_local(name):
                return self.imports.get(name)
            case ast.Name():
                return self.scope.expr(node)
            case ast.Attribute(value, name):
                with self.scope.module.inside(node):
                    return (owner := self.global_named(value)) and self.scope.made(node, Form.attribute(owner, name))

    def globals_in(self, node):
        """Returns the globals that this value may be, or be a part of, by their expressions' ids."""
        found = {named.id: named} if (named := self.global_named(node)) else {}
        match node:
            case ast.Name(name):
                return found | self.globals.get(name, {})
            case ast.Subscript(value) | ast.NamedExpr(_, value):
                parts = [value]
            case ast.Call(ast.Attribute(value, "get" | "setdefault" | "values" | "items"), arguments):
                parts = [value, *arguments[1:]]
            case ast.IfExp(_, first, second):
                parts = [first, second]
            case ast.BoolOp(_, parts) | ast.Tuple(parts) | ast.List(parts):
                pass
            case _:
                return found
        return {key: each for part in parts for key, each in self.globals_in(part).items()}


def find_origins(outer, scope, nodes, parameters):
    """Returns where each local that a scope can see comes from, if it's only bound once, to `self` or by a call."""
    inherited = {
        name: each for name, each in outer.origins.items() if name not in scope.variables and outer.variables.get(name, name) == name
    }
    found = {scope.receiver[1]: Origin.receiver(scope.receiver[0])} if scope.receiver else {}
    for node in nodes:
        match node:
            case ast.Assign([ast.Name(name)], ast.Call(callee)) | ast.AnnAssign(ast.Name(name), _, ast.Call(callee)):
                if name in scope.variables and (code := scope.aliases.code_named(callee)):
                    found[name] = Origin.call_of(code)
    if not found:
        return inherited
    counts = collections.Counter([*parameters, *scope.rebound, *map(bound_name, nodes)])
    return inherited | {name: each for name, each in found.items() if counts[name] == 1}
