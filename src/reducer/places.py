"""Finds the attributes, entries and globals that one function stores in more than once."""
import ast
import collections

from stet import Filling, Place, Recall

from .forms import valid_text
from .nodes import SCOPES, arms, bound_name, is_named, own_nodes
from .shortcuts import as_choice


def spelling(node):
    """Returns what's the same wherever one place is written. The result of a call is a new one each time."""
    match node:
        case ast.Name(name):
            return name
        case ast.Attribute(owner, name):
            return spelling(owner), name
        case ast.Subscript(owner, ast.Constant(key)):
            return spelling(owner), (key,)
        case ast.Subscript(owner, key) if not any(isinstance(each, ast.Call) for each in ast.walk(key)):
            return spelling(owner), (ast.dump(key), None)
        case ast.Starred(inner):
            return spelling(inner)
        case ast.Tuple(parts) | ast.List(parts):
            return None, *map(spelling, parts)
    return node


def may_make_entry(node, key):
    """Whether this makes a dictionary that may have the key."""
    match node:
        case ast.Dict(keys):
            return any(each is None or getattr(each, "value", None) == key for each in keys)
        case ast.Call(ast.Name("dict"), others, keywords):
            return bool(others) or any(each.arg in (None, key) for each in keywords)
    return isinstance(node, ast.Call) and (is_named(node.func, "copy") or is_named(node.func, "deepcopy"))


class PlaceFinder:
    """Finds the places that one function stores in more than once, and where it reads them."""

    def __init__(self, ids, variables):
        self.ids, self.variables = ids, variables
        # For each spelling, this goes up to an odd number at its first store, and again when it comes to mean another
        # place, as `node.color` does when `node` is set.
        self.ages = collections.Counter()
        self.dependents = collections.defaultdict(set)
        self.wholes = collections.defaultdict(set)  # The lists of targets that each spelling is in.
        self.turning = frozenset()  # The variables that are set in the loops around this code.
        self.fresh = set()  # The spellings with no call since their first store.
        self.places = {}  # By spelling and age.
        self.stores = collections.defaultdict(list)
        self.reads = {}
        self.values = {}  # What's assigned to each target.
        self.starts = {}  # For an entry, its key and the targets that its dictionary is stored in.

    def find(self, body):
        """Returns the places that each target fills, and the one that each expression reads."""
        self.block(body)
        revised = {place: own for place, own in self.stores.items() if len(own) + (place in self.starts) > 1}
        filled = {}
        for place, own in revised.items():
            key, owners = self.starts.get(place, (None, []))
            for target in dict.fromkeys(own + owners):
                filled.setdefault(target, []).append(Filling(place, key if target in owners else None))
        return filled, {node: each for node, each in self.reads.items() if each.place in revised}

    def block(self, nodes):
        for node in nodes:
            match node:
                case ast.If():
                    self.branch(list(arms(node)))
                case ast.For() | ast.AsyncFor() | ast.While():
                    self.loop(node)
                case ast.Assign(targets, value):
                    self.values |= dict.fromkeys(targets, value)
                    self.block([value])
                    for target in targets * (2 if as_choice(value) else 1):
                        self.block([target])
                        if isinstance(target, (ast.Tuple, ast.List)):
                            self.unpack(target)
                case ast.AnnAssign(target, _, value) | ast.AugAssign(target, _, value):
                    self.values[target] = value
                    self.block([value, target] if value else [])
                case ast.stmt() | ast.excepthandler() if not isinstance(node, SCOPES):
                    self.block(ast.iter_child_nodes(node))
                case _:
                    for part in own_nodes([node]):
                        self.visit(part)

    def branch(self, ifs):
        after = collections.Counter()
        for tests, body in [*(([each.test], each.body) for each in ifs), ([], ifs[-1].orelse)]:
            self.block(tests)
            before = self.ages.copy()
            self.block(body)
            if not (body and isinstance(body[-1], (ast.Return, ast.Raise))):
                after |= self.ages
            self.ages = before
        self.ages |= after

    def loop(self, node):
        outer = self.turning
        self.turning = outer.union(map(bound_name, own_nodes([node])))
        self.fresh.clear()
        self.block(ast.iter_child_nodes(node))
        self.turning = outer

    def visit(self, node):
        if isinstance(node, ast.Call):
            self.fresh.clear()
        match node:
            case ast.Call(ast.Attribute(owner, "get"), [key, *_]):
                written = ast.Subscript(owner, key, ast.Load())
            case ast.Name() | ast.Attribute() | ast.Subscript():
                written = node
            case _:
                return
        name = spelling(written)
        if place := self.place_of(name) or self.entry_of_stored(written, name):
            self.reads[node] = Recall(place, name not in self.fresh)
        if isinstance(written.ctx, ast.Load):
            self.end(self.wholes.get(name, ()))  # Once a part has been read, what's unpacked next is no fallback.
            return
        self.end(self.dependents[name] - self.wholes[name])
        if isinstance(node.ctx, ast.Del):
            self.end([name])
        elif name not in self.variables:
            self.stores[place or self.begin(node, name)].append(node)

    def unpack(self, target):
        name = spelling(target)
        self.stores[self.place_of(name) or self.begin(target, name)].append(target)
        for part in target.elts:
            self.wholes[spelling(part)].add(name)

    def place_of(self, name):
        return self.places.get((name, self.ages[name]))

    def entry_of_stored(self, node, name):
        """After `self.style = {"margin": 8}`, that entry has had its first store."""
        match node:
            case ast.Subscript(owner, ast.Constant(str(key))):
                owners = self.stores.get(self.place_of(spelling(owner)), [])
                parts = own_nodes([self.values[each] for each in owners if each in self.values])
                if any(may_make_entry(each, key) for each in parts):
                    place = self.begin(node, name)
                    self.starts[place] = valid_text(key), list(owners)
                    self.fresh.discard(name)
                    return place

    def begin(self, node, name):
        self.ages[name] += 1
        if not self.place_of(name):  # Another arm of an `if` may have begun it.
            self.fresh.add(name)
            parts = {spelling(each) for each in ast.walk(node) if hasattr(each, "ctx")} - {name}
            self.places[name, self.ages[name]] = Place(next(self.ids), not parts.isdisjoint(self.turning))
            for part in parts:
                self.dependents[part].add(name)
        return self.place_of(name)

    def end(self, names):
        for name in names:
            self.ages[name] += self.ages[name] % 2
