"""Gives constants and operators their forms in syntax.stet."""
import ast

from stet import Comparison, Constant, ConstantKind, Form, Operation, Operator, Order

COMPARISONS = {
    ast.Is: Comparison.same, ast.IsNot: Comparison.same,
    ast.Eq: Comparison.equal, ast.NotEq: Comparison.equal,
    ast.In: Comparison.within, ast.NotIn: Comparison.within,
}
OPERATORS = {
    ast.Add: Operator.add, ast.Sub: Operator.subtract, ast.Mult: Operator.multiply, ast.MatMult: Operator.multiply_matrices,
    ast.Div: Operator.divide, ast.FloorDiv: Operator.floor_divide, ast.Mod: Operator.modulo, ast.Pow: Operator.power,
    ast.LShift: Operator.shift_left, ast.RShift: Operator.shift_right,
    ast.BitOr: Operator.bit_or, ast.BitXor: Operator.bit_xor, ast.BitAnd: Operator.bit_and,
}
ORDERS = {ast.Lt: Order.less, ast.LtE: Order.at_most, ast.Gt: Order.greater, ast.GtE: Order.at_least}


def valid_text(text):
    """A Python string may hold half of a surrogate pair, which Stet's text can't."""
    return text.encode("utf-8", "backslashreplace").decode()


def constant(value):
    if isinstance(value, str):
        kind = ConstantKind.text(valid_text(value))
    else:
        kind = ConstantKind.null if value is None else ConstantKind.other
    return Form.constant(Constant(repr(value), kind, bool(value)))


def operators(node):
    """Returns the operators in a + b - c, the last first."""
    found = []
    while isinstance(node, ast.BinOp):
        found.append(OPERATORS[type(node.op)])
        node = node.left
    return found


def operation(node):
    """Says what's done with the values that `terms` finds in a node."""
    match node:
        case ast.BinOp():
            return Operation.binary(operators(node))
        case ast.Compare(ops=[operator]) if type(operator) in ORDERS:
            return Operation.order(ORDERS[type(operator)])
        case ast.AugAssign(op=operator):
            return Operation.in_place(OPERATORS[type(operator)])
        case ast.FormattedValue(conversion=flag):
            return Operation.field(flag)
        case ast.Attribute(ctx=ast.Del()):
            return Operation.delete
        case ast.JoinedStr():
            return Operation.formatted_text
        case ast.List():
            return Operation.list
