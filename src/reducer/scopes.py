"""Reduces definitions, statements and expressions."""
import ast
import copy
import functools

from stet import (
    Argument, Arm, Attempt, BadSyntax, Binding, Call, Class, Comparison, Constant, ConstantKind, Entry, Expr, Form,
    Function, Loop, Parameter, Passing, Receives, Role, Statement, Target,
)

from .aliases import Aliases, find_origins
from .decorators import class_wrapper, describe_decorators, method_decorators
from .forms import COMPARISONS, constant, operation
from .imports import import_fallbacks, imported, is_star
from .joins import JOINERS, joined_by, joining, only_searched
from .matches import Binder, Reading
from .nodes import (
    FUNCTIONS, SCOPES, YIELDS, are_key_errors, arms, bound_name, evaluated_by, free_names, is_named, own_nodes, terms,
)
from .places import PlaceFinder
from .relays import relay_of
from .shortcuts import as_choice, deciding, emptiness


class Scope:
    """Reduces the code of one function, or of a module's top level."""

    def __init__(self, module, variables, body=(), enclosing=frozenset(), is_function=False):
        self.module = module
        self.variables = variables  # From each local's name in Python to its name in Stet.
        self.enclosing = enclosing  # The locals of the functions around this one.
        self.is_function = is_function
        self.body = list(body)
        self.aliases = Aliases(self, {}, {})
        self.receiver = None  # In a method, its role and the name of its `self` or `cls`.
        self.origins = {}
        self.stores, self.recalls = {}, {}  # What a PlaceFinder has found.

        # Walking the tree is slow, so it's only done where it could find something.
        nested = [each for each in own_nodes(self.body) if isinstance(each, SCOPES)] if variables else []
        self.shared = {name for each in nested for name in free_names(each)}
        self.rebound = {name for each in nested for name in module.declared(ast.Nonlocal if is_function else ast.Global, each)}

    @functools.cached_property
    def unchanged_lists(self):
        return only_searched(self.body)

    @functools.cached_property
    def unchanged_parts(self):
        return only_searched(self.body, joined_by)

    def function(self, node):
        """Adds a function that's defined in this scope to the module, and returns its position."""
        if node in self.module.positions:
            return self.module.positions[node]
        arguments = node.args
        positional = arguments.posonlyargs + arguments.args
        defaults = [None] * (len(positional) - len(arguments.defaults)) + arguments.defaults + arguments.kw_defaults
        parameters = [
            Parameter(each.arg, each in positional, each not in arguments.posonlyargs, default and self.expr(default))
            for each, default in zip(positional + arguments.kwonlyargs, defaults)
        ]
        extra_positions, catch_all = (each and each.arg for each in (arguments.vararg, arguments.kwarg))

        aliases = {each.name: self.aliases.globals_in(default) for each, default in zip(parameters, defaults)}
        name, role, decorators = self.heading(node)
        receiver = (role, positional[0].arg) if role and role.receives != Receives.nothing and positional else None
        inner = self.inner_scope(node.body, aliases | {extra_positions: {}, catch_all: {}}, True, receiver)
        body = inner.block(node.body)

        decorators = describe_decorators(self, decorators)
        is_generator = "yield" in self.module.keywords and any(isinstance(each, YIELDS) for each in own_nodes(node.body))
        function = Function(
            name, node.lineno, parameters, extra_positions, catch_all, body, is_generator, decorators, None,
            None if role or is_generator else relay_of(self.module, node), role, inner.origins,
        )
        self.module.positions[node] = len(self.module.functions)
        self.module.functions.append(function)
        return self.module.positions[node]

    def heading(self, node):
        """Returns a function's name, its role and the decorators that its role doesn't account for."""
        return node.name, None, node.decorator_list

    def class_(self, node):
        """Adds a class that's defined in this scope to the module, and returns its position."""
        module = self.module
        if node in module.positions:
            return module.positions[node]
        position = module.positions[node] = len(module.classes)
        module.classes.append(None)  # Its place is kept while those inside it are read.

        outer_name, module.class_name = module.class_name, node.name
        members = MemberScope(self, node, position).read()
        self.add_body(node.name, node.lineno, self.inner_scope(node.body, {}, False).block(node.body))
        body = len(module.functions) - 1
        module.class_name = outer_name
        for each in node.body:
            if isinstance(each, FUNCTIONS):
                module.methods.append((node.name if each.name == "__init__" else each.name, module.positions[each]))

        bases = [self.aliases.code_named(each) or self.expr(each) for each in node.bases]
        module.classes[position] = Class(node.name, body, bases, members, class_wrapper(module, node, members))
        return position

    def add_body(self, name, line, body):
        self.module.functions.append(Function(name, line, [], None, None, body, False, [], None, None, None, {}))

    def is_local(self, name):
        """Whether this is a variable of this scope, or of a function around it."""
        return name in self.variables or name in self.enclosing

    def visible(self):
        """A method can't see the names in its class, but a lambda can see a comprehension's."""
        return self.enclosing | {name for name, known_as in self.variables.items() if self.is_function or name != known_as}

    def inner_scope(self, body, parameters, is_function, receiver=None):
        """`parameters` has the globals that each one's default may be."""
        nodes = list(own_nodes(body))
        names = {*parameters, *map(bound_name, nodes)} - {None}
        names -= {name for each in nodes if isinstance(each, (ast.Global, ast.Nonlocal)) for name in each.names}

        inner = Scope(self.module, {name: name for name in names}, body, self.visible(), is_function)
        inner.receiver = receiver
        inner.aliases = self.aliases.for_inner(inner, parameters)
        inner.aliases.note_changes(nodes, body)
        inner.origins = find_origins(self, inner, nodes, parameters)
        targets = (each for each in nodes if isinstance(getattr(each, "ctx", None), ast.Store))
        if is_function and any(bound_name(each) not in names for each in targets):
            inner.stores, inner.recalls = PlaceFinder(self.module.ids, names).find(body)
        return inner

    def bindings(self, node):
        """Returns what a statement at the top level or in a class defines, by the node that has its name."""
        match node:
            case ast.FunctionDef() | ast.AsyncFunctionDef():
                return {node: Binding.function(self.function(node))}
            case ast.ClassDef():
                return {node: Binding.class_(self.class_(node))}
            case ast.Assign([ast.Name() as target], value) | ast.AnnAssign(ast.Name() as target, _, value) if value:
                return {target: self.binding(target.id, value)}
        return {}

    def definition(self, name, value):
        return self.module.definitions.for_global(name, value)

    def binding(self, name, value):
        if definition := self.definition(name, value):
            return Binding.function(self.function(definition))
        match value:
            case ast.Call(ast.Name("object"), [], []):
                return Binding.value_(self.made(value, Form.constant(Constant(name, ConstantKind.marker, True))))
            case ast.Call(ast.Name("frozenset" | "set" | "tuple"), [ast.List() | ast.Set() | ast.Tuple() as items], []):
                return Binding.value_(self.unchanging(ast.copy_location(ast.List(items.elts), value)))
        return Binding.value_(self.unchanging(value))

    def unchanging(self, node):
        """Like expr, for a value that nothing changes, so that a list or a set is as good as a tuple."""
        if not isinstance(node, (ast.List, ast.Set)):
            return self.expr(node, True)
        as_tuple = self.expr(ast.copy_location(ast.Tuple(node.elts), node))
        match as_tuple.form:
            case Form.sequence(items, _):
                return as_tuple._replace(form=Form.sequence(items, False))
        return as_tuple._replace(joining=as_tuple.joining and joining(node, True, self.module.max_items))

    def block(self, nodes):
        statements = []
        for node in nodes:
            with self.module.inside(node):
                statements += self.statements(node)
        return statements

    def statements(self, node):
        match node:
            case ast.Expr(ast.BoolOp(operator, [*tests, last]) as whole):
                test = self.made(whole, Form.logic([self.expr(each) for each in tests], isinstance(operator, ast.Or)))
                action = self.block([ast.copy_location(ast.Expr(last), last)])
                passed, failed = ([], action) if isinstance(operator, ast.Or) else (action, [])
                yield Statement.branch([Arm(test, passed)], failed)
            case ast.Expr(value):
                yield Statement.evaluate(self.expr(value))
            case ast.Assign(targets, value) if choice := as_choice(value):
                # As a statement, the two sides can be kept apart if they're different dictionaries.
                sides = ([ast.copy_location(ast.Assign(targets, side), node)] for side in (choice.body, choice.orelse))
                yield self.branch(ast.If(choice.test, *sides))
            case ast.Assign([ast.Name(name)], ast.List() | ast.Set() as value) if name in self.unchanged_lists:
                yield Statement.assign([self.named(name)], self.unchanging(value))
            case ast.Assign([ast.Name(name)], value) if name in self.variables and joining(value, True, self.module.max_items):
                yield Statement.assign([self.named(name)], self.expr(value, name in self.unchanged_parts))
            case ast.Assign(targets, value):
                yield Statement.assign([self.target(each) for each in targets], self.expr(value))
            case ast.AnnAssign(target, _, value):
                if value:
                    yield Statement.assign([self.target(target)], self.expr(value))
            case ast.AugAssign(target, operator, value):
                left, right = self.expr(target), self.expr(value)
                form = Form.merge(left, right, True) if isinstance(operator, ast.BitOr) else Form.keeping([left, right])
                yield Statement.assign([self.target(target)], self.made(node, form))
            case ast.Delete(targets):
                for each in targets:
                    match each:
                        case ast.Subscript(container, key):
                            yield Statement.delete(self.expr(container), self.expr(key))
                        case ast.Attribute():
                            yield Statement.evaluate(self.expr(each))
                        case ast.Tuple(parts) | ast.List(parts):
                            yield from self.block([ast.copy_location(ast.Delete(parts), each)])
            case ast.Return(value):
                yield Statement.leave(self.expr(value) if value else self.made(node, constant(None)))
            case ast.Raise():
                yield Statement.throw(self.operands(node))
            case ast.If():
                yield self.branch(node)
            case ast.For(target, over, body, otherwise) | ast.AsyncFor(target, over, body, otherwise):
                loop = Loop(self.target(target), self.unchanging(over), self.block(body), self.block(otherwise))
                yield Statement.for_each(loop)
            case ast.While(test, body, otherwise):
                yield Statement.repeat(Arm(self.expr(test), self.block(body)), self.block(otherwise))
            case ast.Break():
                yield Statement.stop
            case ast.Continue():
                yield Statement.skip
            case ast.Assert(test, message):
                failure = Statement.throw([self.made(node, Form.reading([self.expr(message)] if message else []))])
                yield Statement.branch([Arm(self.expr(test), [])], [failure])
            case ast.Try() | ast.TryStar():
                handlers = [[self.catching(each), *self.block(each.body)] for each in node.handlers]
                blocks = self.block(node.body), handlers, self.block(node.orelse), self.block(node.finalbody)
                fallbacks = [bound_name(each) for each in import_fallbacks(node)]
                yield Statement.attempt(Attempt(*blocks, are_key_errors(each.type for each in node.handlers), fallbacks))
            case ast.With([ast.withitem(ast.Call(callee, caught, []), None)], body) if is_named(callee, "suppress"):
                yield Statement.evaluate(self.opaque(callee, [callee, *caught]))
                yield Statement.attempt(Attempt(self.block(body), [[]], [], [], are_key_errors(caught), []))
            case ast.With(items, body) | ast.AsyncWith(items, body):
                for item in items:
                    targets = [self.target(item.optional_vars)] if item.optional_vars else []
                    yield Statement.assign(targets, self.opaque(item.context_expr, [item.context_expr], Form.keeping))
                yield from self.block(body)
            case ast.ImportFrom() if is_star(node):
                with self.module.inside(node):  # Spelling it out may take one more level.
                    pass
            case ast.Import() | ast.ImportFrom():
                for alias in node.names:
                    if bound_name(alias) in self.variables:
                        yield Statement.assign([self.named(bound_name(alias))], self.made(alias, imported(node, alias)))
            case ast.Pass() | ast.Global() | ast.Nonlocal():
                pass
            case ast.FunctionDef() | ast.AsyncFunctionDef() | ast.ClassDef():
                value = self.made(node, self.nested(node, node))
                yield Statement.assign([self.named(node.name)], value._replace(source=node.name))
            case _:
                raise BadSyntax(node.lineno, "this kind of statement is newer than this program")

    def nested(self, node, definition):
        if isinstance(definition, ast.ClassDef):
            form = functools.partial(Form.class_, self.class_(definition))
        else:
            form = functools.partial(Form.nested, self.function(definition))
        return self.locals_among(node, free_names(node), evaluated_by(node), form)

    def branch(self, node):
        ifs = list(arms(node))
        return Statement.branch([Arm(self.expr(each.test), self.block(each.body)) for each in ifs], self.block(ifs[-1].orelse))

    def opaque(self, node, parts, form=Form.reading):
        """Stands for a value that the node works out from these parts."""
        return self.made(node, form([self.expr(each) for each in parts]))

    def catching(self, handler):
        targets = [self.named(handler.name)] if handler.name else []
        return Statement.assign(targets, self.opaque(handler, [handler.type] if handler.type else []))

    def named(self, name):
        if name not in self.variables:
            return Target.elsewhere(name)
        return (Target.shared if name in self.shared else Target.local)(self.variables[name])

    def target(self, node):
        plain = self.plain_target(node)
        return Target.stored(plain, self.stores[node]) if node in self.stores else plain

    def plain_target(self, node):
        match node:
            case ast.Name(name):
                return self.named(name)
            case ast.Subscript(container, key):
                return Target.item(self.expr(container), self.expr(key))
            case ast.Tuple(parts) | ast.List(parts):
                return Target.several([self.target(each) for each in parts])
            case ast.Starred(inner):
                return Target.several([self.target(inner)])
        return Target.attribute(self.expr(node))

    def made(self, node, form, joins=None):
        module = self.module
        return Expr(module.definitions.id_for(node), module.source(node), form, operation(node), self.recalls.get(node), joins)

    def expr(self, node, is_unchanging=False):
        joins = None
        if isinstance(node, JOINERS):
            joins = joining(node, is_unchanging or node in self.module.joined, self.module.max_items)
            self.module.joined.update(terms(node) if joins and isinstance(node, ast.BinOp) else (), joined_by(node))
        with self.module.inside(node):
            return self.made(node, self.form(node), joins)

    def form(self, node):
        match node:
            case ast.Constant(value):
                if isinstance(value, str) and value.isidentifier():
                    self.module.words.add(value)
                return constant(value)
            case ast.UnaryOp(ast.USub(), ast.Constant(int() | float() as value)):
                return constant(-value)
            case ast.Name(name) if name in self.rebound:
                return self.locals_among(node, {name})
            case ast.Call(ast.Name("locals" | "vars"), [] as code) | ast.Call(ast.Name("eval" | "exec"), code):
                return self.locals_among(node, self.variables, code)
            case ast.Lambda():
                return self.nested(node, self.module.definitions.methods.get(node) or self.definition("<lambda>", node))
            case ast.Call(ast.Name("super") as callee, [], []) if self.receiver:
                role, name = self.receiver
                values = self.made(node, Form.class_(role.class_, [])), self.expr(ast.copy_location(ast.Name(name), node))
                arguments = [Argument(node.lineno, Passing.position, each) for each in values]
                return Form.call(Call(node.lineno, self.expr(callee), arguments))
            case ast.Name(name) if name in self.variables:
                return Form.local(self.variables[name])
            case ast.Name(name):
                return Form.local(name) if name in self.enclosing else Form.outer(name)
            case ast.Attribute(value, name):
                return Form.attribute(self.expr(value), self.module.mangled(name))
            case ast.Subscript(container, key):
                return Form.item(self.expr(container), self.expr(key))
            case ast.Call(ast.Attribute(whole, "startswith" | "endswith" as method), [end], []):
                comparison = Comparison.starts_with if method == "startswith" else Comparison.ends_with
                return Form.compare(comparison, self.expr(whole), self.expr(end))
            case ast.DictComp(key, value, clauses):
                return self.comprehension(node, clauses, value, key)
            case ast.Call(ast.Name("dict"), [ast.GeneratorExp(ast.Tuple([key, value]), clauses)], []):
                return self.comprehension(node, clauses, value, key)
            case ast.Call(ast.Name("any" | "all" as name), [ast.GeneratorExp(ast.Compare() as test, clauses)], []):
                nothing = ast.copy_location(ast.Tuple([]), node)
                return self.comprehension(node, deciding(clauses, test, name == "any"), nothing)
            case ast.ListComp(value, clauses) | ast.SetComp(value, clauses):
                return self.comprehension(node, clauses, value)
            case ast.GeneratorExp():
                return self.generator(node)
            case ast.Starred(items) | ast.YieldFrom(items):
                return Form.draining(self.expr(items))
            case ast.Call(callee, positional, keywords):
                arguments = [self.argument(each) for each in positional + keywords]
                return Form.call(Call(node.lineno, self.expr(callee), arguments))
            case ast.Dict(values=items) | ast.Tuple(items) if len(items) > self.module.max_items:
                return Form.keeping([each for each in self.operands(node) if not isinstance(each.form, Form.constant)])
            case ast.Dict(keys, values):
                entries = [Entry(key and self.expr(key), self.expr(value)) for key, value in zip(keys, values)]
                return Form.dictionary(entries)
            case ast.BinOp(left, ast.BitOr(), right):
                return Form.merge(self.expr(left), self.expr(right), False)
            case ast.Tuple(items) if not any(isinstance(each, ast.Starred) for each in items):
                return Form.sequence([self.expr(each) for each in items], True)
            case ast.Compare() if test := emptiness(node):
                return self.form(test)
            case ast.Compare(left, [operator], [right]) if type(operator) in COMPARISONS:
                if not isinstance(operator, (ast.In, ast.NotIn)) and self.is_fixed(left) and not self.is_fixed(right):
                    left, right = right, left  # It's the left side that a test narrows.
                form = Form.compare(COMPARISONS[type(operator)], self.expr(left), self.unchanging(right))
                is_negated = isinstance(operator, (ast.IsNot, ast.NotEq, ast.NotIn))
                return Form.negation(self.made(node, form)) if is_negated else form
            case ast.UnaryOp(ast.Not(), operand):
                return Form.negation(self.expr(operand))
            case ast.BoolOp(operator, parts):
                return Form.logic([self.expr(each) for each in parts], isinstance(operator, ast.Or))
            case ast.IfExp(test, first, second):
                return Form.choice(self.expr(test), [self.expr(first), self.expr(second)])
            case ast.NamedExpr(target, value):
                return Form.naming(self.target(target), self.expr(value))
            case ast.Await(value):
                return self.form(value)
            case Binder(body=body):
                return Form.block(self.block(body), self.made(node, constant(True)))
            case ast.BinOp() | ast.UnaryOp() | ast.JoinedStr() | ast.FormattedValue() | ast.Compare() | ast.Slice() | Reading():
                return Form.reading(self.operands(node))
            case _:
                return Form.keeping(self.operands(node))

    def is_fixed(self, node):
        """Whether this is a literal or a global, which is what an option is compared with."""
        match node:
            case ast.Constant() | ast.Dict([]):
                return True
            case ast.Attribute(value):
                return self.is_fixed(value)
        return isinstance(node, ast.Name) and node.id not in self.variables

    def comprehension(self, node, clauses, value, key=None):
        """Reduces a comprehension to loops, whose variables get names that nothing else has."""
        suffix = f"#{next(self.module.ids)}"
        names = set(filter(None, map(bound_name, own_nodes([clause.target for clause in clauses]))))
        inner = copy.copy(self)
        inner.aliases = self.aliases.shared_with(inner)
        inner.variables = self.variables | {name: name + suffix for name in names}
        if not names.isdisjoint(self.variables):  # `node.color` may be another place in here.
            inner.recalls = {}

        def loops(at):
            if at == len(clauses):
                if key:
                    entry = Target.item(self.made(node, Form.local(suffix)), inner.expr(key))
                    return [Statement.assign([entry], inner.expr(value))]
                return [Statement.evaluate(self.made(node, Form.keeping([inner.expr(value)])))]
            clause = clauses[at]
            with self.module.inside(node):
                over = (inner if at else self).unchanging(clause.iter)
                filters = [Statement.branch([Arm(inner.expr(test), [])], [Statement.skip]) for test in clause.ifs]
                return [Statement.for_each(Loop(inner.target(clause.target), over, filters + loops(at + 1), []))]

        if not key:
            return Form.block(loops(0), self.made(node, Form.reading([])))
        start = Statement.assign([Target.local(suffix)], self.made(node, Form.dictionary([])))
        return Form.block([start, *loops(0)], self.made(node, Form.local(suffix)))

    def generator(self, node):
        first, *later = node.generators
        names = {each.id for part in [node.elt, *first.ifs, *later] for each in ast.walk(part) if isinstance(each, ast.Name)}
        names -= set(map(bound_name, own_nodes([clause.target for clause in node.generators])))
        match self.comprehension(node, node.generators, node.elt):
            case Form.block([Statement.for_each(loop)], _):
                return Form.generator(loop, sorted(self.variables[name] for name in names if name in self.variables))

    def argument(self, node):
        match node:
            case ast.keyword(None, value):
                passing = Passing.keywords
            case ast.keyword(name, value):
                passing = Passing.keyword(name)
                self.module.words.add(name)
            case ast.Starred(value):
                passing = Passing.positions
            case value:
                passing = Passing.position
        return Argument(node.lineno, passing, self.expr(value))

    def operands(self, node):
        return [self.expr(each) for each in terms(node)]

    def locals_among(self, node, names, given=(), form=Form.keeping):
        """Stands for code that isn't followed, and so may do anything with the locals that it can see, or is given."""
        seen = sorted(self.variables[name] for name in names if name in self.variables)
        return form([self.expr(each) for each in given] + [self.made(node, Form.local(name)) for name in seen])


class MemberScope(Scope):
    """Reduces the definitions in a class's body to globals, such as `Note.color`."""

    def __init__(self, outer, node, position):
        super().__init__(outer.module, {}, enclosing=outer.visible())
        self.aliases = outer.aliases.shared_with(self)
        self.node, self.position = node, position
        self.members = {}  # From each name that's been bound so far to its name as a global.

    def read(self):
        prefix = self.node.name + "'" * self.module.namesakes[self.node.name]
        self.module.namesakes[self.node.name] += 1
        bindings = {}
        for statement in self.node.body:
            if isinstance(statement, ast.AnnAssign) and not statement.value:
                continue
            for node in own_nodes([statement]):
                bindings |= self.bindings(node)
                if name := bound_name(node):
                    key = self.members[self.module.mangled(name)] = f"{prefix}.{name}"
                    if not isinstance(statement, (*SCOPES, ast.Assign, ast.AnnAssign)):  # It may not be run.
                        self.module.members.setdefault(key, Binding.unknown([]))
                    self.module.bind(self.module.members, key, bindings.get(node, Binding.unknown([])))
        return self.members

    def heading(self, node):
        if node.name == "<lambda>":
            return super().heading(node)
        receives, others = method_decorators(self.module, node)
        return f"{self.node.name}.{node.name}", Role(self.position, receives), others

    def definition(self, name, value):
        return self.module.definitions.for_member(name, value)

    def form(self, node):
        match node:
            case ast.Name(name) if name not in self.variables:
                if key := self.members.get(self.module.mangled(name)):
                    return Form.outer(key)
                if name in self.enclosing:  # That function's variables are gone when a member is looked up.
                    return Form.reading([])
        return super().form(node)
