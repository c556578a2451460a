"""Reads import statements."""
import ast

from stet import Form, Import

from .nodes import bound_name, own_nodes, variable


def imported(statement, alias):
    """Returns what one name in an import statement is bound to."""
    if isinstance(statement, ast.Import):
        path = alias.name.split(".")
        return Form.imported(Import(0, path if alias.asname else path[:1]))
    return Form.imported(Import(statement.level, [*module_path(statement), alias.name]))


def module_path(statement):
    return statement.module.split(".") if statement.module else []


def is_star(node):
    return isinstance(node, ast.ImportFrom) and node.names[0].name == "*"


def import_fallbacks(node):
    """Returns the variables that are assigned in the handlers of a `try` around an import."""
    if isinstance(node, (ast.Try, ast.TryStar)) and any(isinstance(each, ast.alias) for each in own_nodes(node.body)):
        return [each for each in own_nodes(node.handlers) if variable(each) and bound_name(each)]
    return []
