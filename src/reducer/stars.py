"""Rewrites `import *` as imports of the names that it may bring."""
import ast

from .binders import EARLIER, BindingFinder
from .imports import is_star
from .nodes import own_nodes, replace_statements


def spell_out_stars(tree, offers):
    """Has the stars import each name one by one that may be left as theirs. Returns those that may also be something else."""
    offers = dict(zip(filter(is_star, own_nodes(tree.body)), offers))
    last = BindingFinder(offers).module(tree)
    starred = {name for name, nodes in last.items() if not nodes.isdisjoint(offers)}

    def with_imports(node):
        if node not in offers:
            return [node]

        def importing(names):
            aliases = [ast.copy_location(ast.alias(name), node) for name in names if name in starred]
            return [ast.copy_location(ast.ImportFrom(node.module, aliases, node.level), node)] if aliases else []

        sure, unsure, unread = offers[node]
        maybe = importing(unsure + [name for name in unread if node in last.get(name, ())])
        unknown = ast.copy_location(ast.Name("*", ast.Load()), node)
        return [node, *importing(sure), *(ast.copy_location(ast.If(unknown, [each], []), node) for each in maybe)]

    replace_statements(tree, with_imports)
    return {name for name in starred if len(last[name] - {EARLIER}) > 1}
