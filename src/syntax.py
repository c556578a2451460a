"""Answers the port in syntax.stet. It parses Python with ast, and has the modules in reducer/ reduce the tree."""
import ast
import importlib.util
import warnings

from stet import BadSyntax

from reducer.forms import valid_text
from reducer.modules import ModuleReader

# An odd escape in somebody's string isn't this program's business.
warnings.simplefilter("ignore")


def parse(source, offers, conventions):
    try:
        return ModuleReader(ast.parse(source), importlib.util.decode_source(source), conventions).read(offers)
    except SyntaxError as error:
        raise BadSyntax(error.lineno or 1, valid_text(error.msg))
    except ValueError as error:
        raise BadSyntax(1, valid_text(str(error)))
    except (RecursionError, MemoryError):
        raise BadSyntax(1, "the code is nested too deeply")
