"""Finds the code that may be the last to bind each of a module's names."""
import ast
import collections
import functools

from .imports import is_star
from .nodes import arms, bound_name, is_named, own_nodes

EXITS = {"exit", "quit", "sys.exit"}
EARLIER = None  # Among a name's bindings, this is whatever it was before the code ran.


class BindingFinder:
    """Finds the nodes that may be the last to bind each name. What it finds is None for code that never ends normally."""

    def __init__(self, offers):
        self.offers = offers  # By each star's node.

    def module(self, tree):
        """A script may always end by exiting, and its names still matter until then."""
        return functools.reduce(self.then, map(self.top_statement, tree.body), {})

    def top_statement(self, node):
        found = self.statement(node)
        return self.any_in([node]) if found is None else found

    def block(self, nodes):
        return functools.reduce(self.then, map(self.statement, nodes), {})

    def statement(self, node):
        match node:
            case ast.If():
                ifs = list(arms(node))
                sides = [*(self.block(each.body) for each in ifs), self.block(ifs[-1].orelse)]
                return self.then(self.any_in([each.test for each in ifs]), self.either(sides))
            case ast.Try() | ast.TryStar():
                caught = [self.then(self.any_in([*node.body, each]), self.block(each.body)) for each in node.handlers]
                return self.then(self.either([self.block(node.body + node.orelse), *caught]), self.block(node.finalbody))
            case ast.With(items, body) if not any(is_named(each, "suppress") for each in own_nodes(items)):
                return self.then(self.any_in(items), self.block(body))
            case ast.With() | ast.For() | ast.While():
                return self.any_in([node])
            case ast.Raise():
                return None
            case ast.Expr(ast.Call(ast.Name() | ast.Attribute(ast.Name()) as callee)) if ast.unparse(callee) in EXITS:
                return None
            case ast.Expr():
                return {}
            case ast.ImportFrom() if is_star(node):
                return self.star(node)
        return {name: {each} for each in own_nodes([node]) if (name := bound_name(each))}

    def star(self, node):
        """A star also binds its own node, which shows whether it's sure to run."""
        sure, unsure, unread = self.offers.get(node, ([], [], []))
        return {name: {node} for name in [node, *sure]} | {name: {node, EARLIER} for name in unsure + unread}

    def any_in(self, nodes):
        found = collections.defaultdict(lambda: {EARLIER})
        for node in own_nodes(nodes):
            for name in self.star(node) if is_star(node) else filter(None, [bound_name(node)]):
                found[name].add(node)
        return dict(found)

    def either(self, sides):
        sides = [each for each in sides if each is not None]
        found = collections.defaultdict(list)
        for name, nodes in (each for side in sides for each in side.items()):
            found[name].append(nodes)
        return {name: set().union(*own, [EARLIER] * (len(sides) - len(own))) for name, own in found.items()} if sides else None

    def then(self, first, second):
        if first is None or second is None:
            return None
        for name, nodes in second.items():
            if EARLIER in nodes and name in first:
                if EARLIER not in first[name]:  # A star from a module that wasn't read is taken not to replace a name.
                    nodes = {each for each in nodes if each not in self.offers or name not in self.offers[each].unread}
                nodes = nodes - {EARLIER} | first[name]
            first[name] = nodes
        return first
