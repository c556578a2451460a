"""Rewrites each `match` statement with `if`, `elif` and `else`."""
import ast
import copy

from .nodes import FUNCTIONS, bound_name, own_nodes, replace_statements, variable


def rewrite_matches(tree):
    rewriters = {}
    for scope in (each for each in ast.walk(tree) if isinstance(each, (ast.Module, ast.ClassDef, *FUNCTIONS))):
        if matches := [each for each in own_nodes(scope.body) if isinstance(each, ast.Match)]:
            cases = [(case, captured_by(case.pattern)) for each in matches for case in each.cases]
            own = {each for case, names in cases for each in ast.walk(case) if variable(each) in names}
            read_elsewhere = {variable(each) for each in ast.walk(scope) if each not in own}
            rewriters |= {each: MatchRewriter(each, read_elsewhere) for each in matches}
    if rewriters:
        replace_statements(tree, lambda node: rewriters[node].statements() if node in rewriters else [node])


class Reading(ast.expr):
    """A value that's worked out from its parts, in a way that isn't followed."""
    _fields = ("parts",)


class Binder(ast.expr):
    """Runs some assignments in the middle of a test, and passes."""
    _fields = ("body",)


def is_literal(pattern):
    if isinstance(pattern, ast.MatchValue):
        return not isinstance(pattern.value, ast.Attribute)
    return isinstance(pattern, ast.MatchSingleton)


def is_plain(pattern):
    """Whether this pattern is only made of literals, `|`, `_` and captures."""
    parts = (each for each in ast.walk(pattern) if isinstance(each, ast.pattern))
    return all(is_literal(each) or isinstance(each, (ast.MatchOr, ast.MatchAs)) for each in parts)


def looked_up_by(pattern):
    """Yields the values and the classes that a pattern names."""
    for node in ast.walk(pattern):
        match node:
            case ast.MatchValue(value) | ast.MatchClass(value):
                yield value
            case ast.MatchMapping(keys):
                yield from keys


def can_repeat(node):
    """Whether this only reads a variable, an attribute or an entry."""
    match node:
        case ast.Attribute(owner):
            return can_repeat(owner)
        case ast.Subscript(owner, key):
            return can_repeat(owner) and can_repeat(key)
        case ast.Call(ast.Attribute(owner, "get"), arguments, []):
            return all(map(can_repeat, [owner, *arguments]))
    return isinstance(node, (ast.Name, ast.Constant))


def captured_by(pattern):
    return sorted(set(map(bound_name, ast.walk(pattern))) - {None})


class Substituter(ast.NodeTransformer):
    def __init__(self, names, value):
        self.names, self.value = names, value

    def visit_Name(self, node):
        return copy.deepcopy(self.value) if node.id in self.names else node


class MatchRewriter:
    """Writes a `match` with `if`, `elif` and `else`, so that nothing else has to know of it."""

    def __init__(self, node, read_elsewhere):
        self.cases, self.subject, self.start = node.cases, node.subject, []
        self.read_elsewhere = read_elsewhere  # The names that are used outside the cases that capture them.
        self.has_literal = any(is_literal(each) for case in node.cases for each in self.alternatives(case.pattern))
        if not can_repeat(node.subject):
            name = f"_match#{node.lineno}"
            self.start = [self.assignment(name, node.subject)]
            self.subject = ast.copy_location(ast.Name(name, ast.Load()), node.subject)

    def statements(self):
        later = []
        for case in reversed(self.cases):
            tests = self.tests(case.pattern) + (self.guard(case) if case.guard else [])
            body = self.captures(case.pattern) + case.body
            later = [ast.copy_location(ast.If(self.joined(ast.And(), tests), body, later), case.pattern)] if tests else body
        return self.start + later

    def alternatives(self, pattern):
        match pattern:
            case ast.MatchAs(inner) if inner:
                return self.alternatives(inner)
            case ast.MatchOr(parts):
                return [each for part in parts for each in self.alternatives(part)]
        return [pattern]

    def tests(self, pattern):
        """Returns the pattern's test, or nothing if it always fits."""
        parts = self.alternatives(pattern)
        if isinstance(parts[-1], ast.MatchAs):
            return []
        return [self.joined(ast.Or(), [ast.copy_location(self.test(each), self.subject) for each in parts])]

    def test(self, pattern):
        subject = copy.deepcopy(self.subject)
        if isinstance(pattern, ast.MatchSingleton):
            return ast.Compare(subject, [ast.Is()], [ast.copy_location(ast.Constant(pattern.value), pattern)])
        if is_literal(pattern):
            return ast.Compare(subject, [ast.Eq()], [pattern.value])

        # Among literals, any other pattern is one more test. Without them, the statement works with its subject.
        if self.has_literal:
            return ast.Compare(subject, [ast.Eq()], [ast.copy_location(Reading(list(looked_up_by(pattern))), pattern)])
        return Reading([subject, *looked_up_by(pattern)])

    def captures(self, pattern):
        def value():
            subject = copy.deepcopy(self.subject)
            return subject if is_plain(pattern) else ast.copy_location(Reading([subject]), subject)

        return [self.assignment(name, value()) for name in captured_by(pattern)]

    def guard(self, case):
        """Returns the tests for a guard. It's about the subject where it can be, as that's what the later cases look at."""
        captured = captured_by(case.pattern)
        binds = any(isinstance(each, (ast.Lambda, ast.Store)) for each in ast.walk(case.guard))
        is_about_subject = is_plain(case.pattern) and not binds
        guard = Substituter(captured, self.subject).visit(case.guard) if captured and is_about_subject else case.guard

        # A capture is made even if its guard fails.
        if captured and not (is_about_subject and self.read_elsewhere.isdisjoint(captured)):
            return [ast.copy_location(Binder(self.captures(case.pattern)), case.pattern), guard]
        return [guard]

    @staticmethod
    def joined(operator, tests):
        return tests[0] if len(tests) == 1 else ast.copy_location(ast.BoolOp(operator, tests), tests[0])

    @staticmethod
    def assignment(name, value):
        return ast.copy_location(ast.Assign([ast.copy_location(ast.Name(name, ast.Store()), value)], value), value)
