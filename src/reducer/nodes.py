"""Answers questions about Python's own tree that several jobs ask."""
import ast

FUNCTIONS = (ast.FunctionDef, ast.AsyncFunctionDef)
SCOPES = (*FUNCTIONS, ast.ClassDef, ast.Lambda)
YIELDS = (ast.Yield, ast.YieldFrom)


def own_nodes(body):
    """Yields the nodes of one scope in order, without entering the scopes inside it."""
    pending = body[::-1]
    while pending:
        node = pending.pop()
        yield node
        if isinstance(node, (*FUNCTIONS, ast.ClassDef)):
            pending += node.decorator_list
        elif isinstance(node, ast.comprehension):
            pending += [node.iter, *node.ifs]
        elif not isinstance(node, ast.Lambda):
            pending += list(ast.iter_child_nodes(node))[::-1]


def arms(node):
    """Yields an `if` and each of its `elif`s."""
    yield node
    while len(node.orelse) == 1 and isinstance(node.orelse[0], ast.If):
        node = node.orelse[0]
        yield node


def terms(node):
    """Flattens a + b + c, since a page can be a sum of hundreds of pieces."""
    later = []
    while isinstance(node, ast.BinOp) and isinstance(node.left, ast.BinOp):
        later.append(node.right)
        node = node.left
    return [each for each in ast.iter_child_nodes(node) if isinstance(each, ast.expr)] + later[::-1]


def variable(node):
    return node.id if isinstance(node, ast.Name) else None


def bound_name(node):
    """Returns the name that this node binds, if any."""
    match node:
        case ast.Name(name, ast.Store() | ast.Del()) | ast.MatchMapping(rest=name):
            return name
        case ast.FunctionDef() | ast.AsyncFunctionDef() | ast.ClassDef() | ast.ExceptHandler():
            return node.name
        case ast.MatchAs() | ast.MatchStar():
            return node.name
        case ast.alias(name, alias) if name != "*":
            return alias or name.partition(".")[0]


def is_named(node, name):
    """Whether this is `name` or `anything.name`."""
    return isinstance(node, ast.Name) and node.id == name or isinstance(node, ast.Attribute) and node.attr == name


def are_key_errors(nodes):
    return all(is_named(each, "KeyError") for each in nodes)


def free_names(scope):
    """Returns the names that a nested function or class may take from the code around it."""
    names = {each.id for each in ast.walk(scope) if isinstance(each, ast.Name)}
    if isinstance(scope, ast.ClassDef):
        return names
    parts = list(ast.walk(scope.args))
    parameters = {each.arg for each in parts if isinstance(each, ast.arg)}
    return names - parameters | {each.id for each in parts if isinstance(each, ast.Name)}


def evaluated_by(definition):
    """Returns what's worked out when a function or a class is defined, apart from its body and its types."""
    if isinstance(definition, ast.ClassDef):
        return definition.decorator_list + definition.bases + [each.value for each in definition.keywords]
    defaults = [each for each in definition.args.defaults + definition.args.kw_defaults if each]
    return getattr(definition, "decorator_list", []) + defaults


def replace_statements(tree, replacement):
    """Swaps each statement for the list of them that `replacement` returns, the innermost first."""
    for node in reversed(list(ast.walk(tree))):
        for field in "body", "orelse", "finalbody":
            if isinstance(block := getattr(node, field, None), list):
                block[:] = [each for statement in block for each in replacement(statement)]
