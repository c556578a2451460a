"""Finds the lists of names that are put together, and those that never change."""
import ast

from stet import Joining, Operator

from .forms import operators
from .nodes import terms

JOINERS = (ast.BinOp, ast.Call, ast.List, ast.Set, ast.Starred, ast.Tuple)


def joining(node, is_unchanging, max_items):
    """Says what this makes, if its parts turn out to be names. A list or a set has to be one that never changes."""
    match node:
        case ast.BinOp(op=ast.Add()) if set(operators(node)) == {Operator.add}:
            if not any(isinstance(each, (ast.Constant, ast.JoinedStr)) for each in terms(node)):
                return Joining.sum if is_unchanging else Joining.sum_of_tuples
        case ast.Tuple(items) if len(items) <= max_items and any(isinstance(each, ast.Starred) for each in items):
            return Joining.tuple
        case ast.Call(ast.Name("tuple" | "frozenset" as name), [] | [_], []):
            return getattr(Joining, name)
        case _ if not is_unchanging:
            return None
        case ast.List() | ast.Starred() | ast.Call(ast.Name("list"), [] | [_], []):
            return Joining.list
        case ast.Set() | ast.BinOp(op=ast.BitOr()) | ast.Call(ast.Name("set"), [] | [_], []):
            return Joining.set


def joined_by(node):
    """Returns the parts whose items this node may copy into a new list, tuple or set."""
    match node:
        case ast.List(items) | ast.Tuple(items) | ast.Set(items):
            return [part for each in items if isinstance(each, ast.Starred) for part in (each, each.value)]
        case ast.BinOp(left, ast.Add() | ast.BitOr(), right):
            return [left, right]
        case ast.Call(ast.Name("list" | "tuple" | "set" | "frozenset"), [part], []):
            return [part]
    return []


def only_searched(body, also=lambda node: []):
    """Returns the names that are only looped over, searched or `also` read, so that a list in one never changes."""
    searched, others = set(), set()
    places = set()
    for node in (each for statement in body for each in ast.walk(statement)):
        places.update(also(node))
        match node:
            case ast.For(iter=place) | ast.comprehension(iter=place) | ast.Compare(comparators=[place]):
                places.add(place)
            case ast.AugAssign(ast.Name(name)):
                others.add(name)
            case ast.Name(name, ast.Load()):
                (searched if node in places else others).add(name)
    return searched - others
