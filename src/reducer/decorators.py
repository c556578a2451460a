"""Describes the decorators on a function, a method or a class."""
import ast

from stet import Decorator, Receives, Wrapper

HARMLESS_DECORATORS = {"functools.cache", "functools.lru_cache", "lru_cache"}
METHOD_DECORATORS = {"classmethod": Receives.class_, "staticmethod": Receives.nothing}
CLASS_METHODS = {"__init_subclass__", "__class_getitem__"}  # These need no decorator.


def without_arguments(decorator):
    return decorator.func if isinstance(decorator, ast.Call) else decorator


def name_of(module, decorator):
    return module.source(without_arguments(decorator))


def describe_decorators(scope, nodes):
    """Leaves out those that are known to be harmless."""
    return [
        Decorator(f"@{name}", scope.aliases.code_named(without_arguments(each)), isinstance(each, ast.Call))
        for each in nodes if (name := name_of(scope.module, each)) not in HARMLESS_DECORATORS
    ]


def method_decorators(module, method):
    """Returns what Python passes first to a method, and the decorators that have no say in that."""
    names = {each: name_of(module, each) for each in method.decorator_list}
    usual = Receives.class_ if method.name in CLASS_METHODS else Receives.object
    receives = next((METHOD_DECORATORS[each] for each in names.values() if each in METHOD_DECORATORS), usual)
    return receives, [each for each, name in names.items() if name not in METHOD_DECORATORS]


def class_wrapper(module, node, members):
    """Returns the first thing that may make a class something other than what's written."""
    wrappers = [Wrapper.decorator(f"@{name_of(module, each)}") for each in node.decorator_list]
    wrappers += [Wrapper.hook(module.source(each)) for each in node.keywords if each.arg in ("metaclass", None)]
    wrappers += [Wrapper.hook(f"{node.name}.{each}") for each in ("__new__", "__getattribute__") if each in members]
    return wrappers[0] if wrappers else None
