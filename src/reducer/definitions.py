"""Writes lambdas and partials as the `def` that does the same."""
import ast

from .nodes import bound_name, is_named, variable


def lambda_as_def(name, node):
    return returning(node.body, name, node.args, node)


def returning(result, name, parameters, original):
    definition = ast.FunctionDef(name, parameters, [ast.Return(result)], [])
    return ast.fix_missing_locations(ast.copy_location(definition, original))


class Definitions:
    """Those of one module. A definition's value is read twice, as a global or a member and then in its place."""

    def __init__(self, ids):
        self.ids = ids
        self.partial_names = {"functools.partial"}
        self.written_as = {}  # From the call in each partial's `def` to that partial.
        self.partial_ids = {}  # From the node of each call that may be a partial to its id.
        self.methods = {}  # From each lambda in a class's body to its `def`.

    def note_imports(self, nodes):
        for node in nodes:
            if isinstance(node, ast.ImportFrom) and node.module == "functools":
                self.partial_names |= {bound_name(each) for each in node.names if each.name == "partial"}

    def for_global(self, name, value):
        """Returns the `def` that does the same as `name = value`, if that's a lambda or a partial."""
        match value:
            case ast.Lambda():
                return lambda_as_def(name, value)
            case ast.Call(callee, [target, *fixed], presets) if ast.unparse(callee) in self.partial_names:
                parameters = ast.arguments([], [], ast.arg("*"), [], [], ast.arg("**"), [])
                keys = [each.arg and ast.Constant(each.arg) for each in presets]
                merged = ast.Dict([*keys, None], [*(each.value for each in presets), ast.Name("**", ast.Load())])
                call = ast.Call(target, [*fixed, ast.Starred(ast.Name("*", ast.Load()))], [ast.keyword(None, merged)])
                self.written_as[call] = value
                return returning(call, name, parameters, value)

    def for_member(self, name, value):
        """The same in a class's body, but only for a lambda. That has to be the same function when it's read again."""
        if isinstance(value, ast.Lambda):
            self.methods[value] = lambda_as_def(name, value)
            return self.methods[value]

    def id_for(self, node):
        """Returns a new id, unless this is a partial that has been read before, since that's still one call."""
        match self.written_as.get(node, node):
            case ast.Call(callee) as call if is_named(callee, "partial") or variable(callee) in self.partial_names:
                return self.partial_ids.setdefault(call, next(self.ids))
        return next(self.ids)
