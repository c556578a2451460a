"""Writes a few common expressions in plainer ways that mean the same."""
import ast

# Whether `len(x) <operator> bound` asks if x is empty, or if it isn't.
SIZE_TESTS = {(ast.Eq, 0): True, (ast.Lt, 1): True, (ast.NotEq, 0): False, (ast.Gt, 0): False, (ast.GtE, 1): False}


def as_choice(value):
    """Returns the conditional expression that an assigned value is, or comes to."""
    match value:
        case ast.IfExp():
            return value
        case ast.BoolOp(ast.Or(), [ast.Name() as first, second]):
            return ast.IfExp(first, first, second)


def emptiness(comparison):
    """Returns `not len(x)` or `not not len(x)`, if that's all that a comparison asks."""
    match comparison:
        case ast.Compare(ast.Call(ast.Name("len"), [ast.Name()]) as size, [operator], [ast.Constant(int(bound))]):
            is_empty = SIZE_TESTS.get((type(operator), bound))
        case ast.Compare(ast.Constant(0), [ast.Lt()], [ast.Call(ast.Name("len"), [ast.Name()]) as size]):
            is_empty = False
        case _:
            return None
    if is_empty is None:
        return None
    empty = ast.copy_location(ast.UnaryOp(ast.Not(), size), comparison)
    return empty if is_empty else ast.copy_location(ast.UnaryOp(ast.Not(), empty), comparison)


def deciding(clauses, test, answer):
    """Returns the clauses in `any(test for ...)`, or `all`, keeping just the items that settle the answer."""
    *outer, last = clauses
    wanted = test if answer else ast.copy_location(ast.UnaryOp(ast.Not(), test), test)
    return [*outer, ast.comprehension(last.target, last.iter, [*last.ifs, wanted], last.is_async)]
