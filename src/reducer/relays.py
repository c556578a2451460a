"""Recognizes a decorator of the usual shape, and what else it does with a call."""
import ast
import collections

from stet import Liberty, Relay

from .definitions import lambda_as_def
from .nodes import FUNCTIONS, YIELDS, bound_name, own_nodes, variable


def relay_of(module, node):
    """Describes a function that has been read, if it's a decorator of the usual shape."""
    match node, node.args.posonlyargs + node.args.args:
        case ast.FunctionDef(body=[*_, ast.Return(ast.Name() | ast.Lambda())]), [ast.arg(helper), *_]:
            inner = inner_function(node, helper)
        case _:
            return None
    if inner and (calls := relaying_calls(node, helper, inner)):
        decorators = module.functions[module.positions[inner]].decorators if inner.decorator_list else []
        return Relay(decorators, [*liberties_with_arguments(inner, calls), *liberties_with_result(inner, calls)])


def are_bound_once(names, nodes):
    counts = collections.Counter(each.arg if isinstance(each, ast.arg) else bound_name(each) for each in nodes)
    return all(counts[name] == 1 for name in names)


def inner_function(decorator, helper):
    """Returns the one function that a decorator can return, apart from the helper that it was given."""
    own = list(own_nodes(decorator.body))
    results = [each.value for each in own if isinstance(each, ast.Return) and variable(each.value) != helper]
    match results:
        case [ast.Lambda() as result]:
            return lambda_as_def("<lambda>", result)
        case [ast.Name(name), *_] if all(variable(each) == name for each in results):
            return next((each for each in own if isinstance(each, FUNCTIONS) and each.name == name), None)


def relaying_calls(decorator, helper, inner):
    """Returns the inner function's calls of the helper, if each is sure to pass on just the arguments that it got."""
    match inner.args:
        case ast.arguments([], [], ast.arg(positions), [], _, ast.arg(keywords)):
            relaying = f"{helper}(*{positions}, **{keywords})"
        case _:
            return []
    nodes = [each for part in (decorator.args, *decorator.body) for each in ast.walk(part)]
    calls = [each for each in nodes if isinstance(each, ast.Call) and variable(each.func) == helper]
    harmless = {each.keywords[0].value for each in calls if each.keywords}.union(*map(glanced_at, nodes))
    others = [each for each in ast.walk(inner) if each not in harmless]
    is_sure = (
        are_bound_once({helper, inner.name} - {"<lambda>"}, nodes) and are_bound_once([positions, keywords], ast.walk(inner))
        and set(calls) <= set(own_nodes(inner.body)) and all(ast.unparse(each) == relaying for each in calls)
        and not any(variable(each) in (keywords, "locals", "vars", "eval", "exec") for each in others)
    )
    return calls if is_sure else []


def glanced_at(node):
    """Returns the values of which this node only asks the size, the truth, the type or the identity."""
    match node:
        case ast.Call(ast.Name("len" | "bool" | "type" | "isinstance"), [value, *_]) | ast.UnaryOp(ast.Not(), value):
            return [value]
        case ast.If(test) | ast.IfExp(test) | ast.While(test) | ast.Assert(test):
            return test.values if isinstance(test, ast.BoolOp) else [test]
        case ast.Compare(value, [ast.Is() | ast.IsNot()]):
            return [value]
    return []


def liberties_with_arguments(inner, calls):
    """Yields what an inner function does with its arguments, apart from passing them to these calls."""
    nodes = list(ast.walk(inner))
    if sum(variable(each) == inner.args.kwarg.arg for each in nodes) > len(calls):
        yield Liberty.counts_keywords
    harmless = {each.args[0].value for each in calls}.union(*map(glanced_at, nodes))
    if any(variable(each) == inner.args.vararg.arg and each not in harmless for each in nodes):
        yield Liberty.reads_positions


def liberties_with_result(inner, calls):
    """Yields what an inner function does with the results of these calls, apart from returning them."""
    nodes = list(ast.walk(inner))
    results = {each for each in nodes if each in calls or isinstance(each, ast.Await) and each.value in calls}
    kept = {}  # From each variable's node to the result that's assigned to it.
    for node in nodes:
        match node:
            case ast.Assign([ast.Name() as target], value) | ast.AnnAssign(ast.Name() as target, _, value) if value in results:
                kept[target] = value
    names = {each.id for each in kept} - {bound_name(each) for each in nodes if each not in kept}
    results |= {each for each in nodes if variable(each) in names and each not in kept}

    own = list(own_nodes(inner.body))
    returned = {each.value for each in own if isinstance(each, ast.Return)}
    awaited = {each.value for each in own if isinstance(each, ast.Await) and each in results}
    if not returned or returned - results or any(isinstance(each, YIELDS) for each in own):
        yield Liberty.replaces_result
    elif results.difference(returned, awaited, [kept[each] for each in kept if each.id in names], *map(glanced_at, nodes)):
        yield Liberty.reads_result
