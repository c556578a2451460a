// The part of Python's syntax that matters for following options. syntax.py answers the port: it
// parses a file with Python's ast, and reduces everything to these few forms. It runs none of it.
import ./mutators

// A larger dictionary, tuple or list of names is data, and isn't followed item by item.
pub const max_items = 256

// What syntax.py and the Stet code have to agree on.
pub data Conventions { max_items: Size, mutators: List<Text> }

const agreed = Conventions { max_items, mutators: mutators.for_parser }

pub port Parser {
  parse(source: [u8], offers: [Offer], conventions: Conventions) readonly -> Module fails BadSyntax
}

// If there are `offers`, there's one for each star. The module is then read as if the names in
// those were imported one by one, unless it's sure to bind them again.
pub fn parse(source: [u8], offers: [Offer] = []) -> Module { Parser.parse(source, offers, agreed) }

// Of some names, those that a star brings, those that its module may not define, and those that it
// may bring from a module that wasn't read.
pub data Offer { sure: List<Text>, unsure: List<Text>, unread: List<Text> }

pub data BadSyntax { line: Int, message: Text }

pub data Module {
  functions: List<Function>,  // with the bodies of classes, lambdas and the module itself
  classes: List<Class>,
  globals: Map<Text, Global>,  // with the members of classes, whose names here have a dot
  unsure: List<Text>,          // the globals that it may get to its end without binding
  // for a global that may be left as an import or as something else, all that it may be
  choices: Map<Text, List<Binding>>,
  stars: List<Star>,
  exports: List<Text>?,  // the names in `__all__`
  // each by the name that calls it, which for `__init__` is its class's
  methods: List<(Text, Size)>,
  words: List<Text>,    // its keywords, and its strings that could be names
  changed: List<Expr>,  // names from outside a function that some code changes in place
  lent: List<Expr>,     // those changed by another name, or passed to a call made for its effects
}

// `later_stars` counts the module's stars that may replace it, which are always its last ones.
pub data Global { binding: Binding, later_stars: Size }

// A value that's bound more than once is unknown, and has the imports that it may be. A function is
// a position in `Module.functions`, and a class is one in `Module.classes`.
pub type Binding = function(Size) | class(Size) | value(Expr) | unknown(List<Import>)

// `from module import *`, and whether it's sure to run.
pub data Star { module: Import, is_sure: Bool }

// `level` counts the leading dots of a relative import.
pub data Import { level: Size, path: List<Text> }

pub data Class {
  name: Text,
  body: Size,  // the function that stands for it, which has its line
  bases: List<Expr>,
  members: Map<Text, Text>,  // the name that each has among the globals
  wrapped_by: Wrapper?,      // what may make it something else
}

// Unknown code that a call of a function or a class may get to, in place of what's written.
pub type Wrapper =
  | decorator(Text)         // as it's written, with its @
  | redefinition(of: Text)  // anything else that this global or member may be bound to
  | hook(Text)              // a metaclass, a `__new__` or a `__getattribute__`
  | bases(of: Text)         // those of this class, which can't be put in order

// Returns what the report calls it.
pub fn Wrapper.text(self) -> Text {
  match self {
    :decorator(code) | :hook(code) => code
    :redefinition(name) => "another definition of {name}"
    :bases(class) => "the bases of {class}"
  }
}

// The class that a method is written in, and what Python passes it first.
pub data Role { class: Size, receives: Receives }
pub type Receives = object | class | nothing

// Where the value of a local that's only bound once comes from.
pub type Origin = receiver(Role) | call_of(Expr)

pub data Function {
  name: Text,  // such as `Widget.render`, if it's a method
  line: Int,
  parameters: List<Parameter>,
  extra_positions: Text?,  // *args
  catch_all: Text?,        // **kwargs
  body: List<Statement>,
  is_generator: Bool,
  decorators: List<Decorator>,  // the outermost first, without those that are known to be harmless
  wrapped_by: Wrapper?,  // what may come between it and its callers, which may be one of those
  relay: Relay?,  // none unless it's a decorator of the usual shape
  role: Role?,  // none unless it's a method
  origins: Map<Text, Origin>,
}

// `code` is none unless it's a global, an import or an attribute of one.
pub data Decorator { name: Text, code: Expr?, has_arguments: Bool }

// A decorator's inner function, which takes `*args, **kwargs` and calls the helper with just those.
pub data Relay { decorators: List<Decorator>, liberties: List<Liberty> }

// What else it does with the call. It may change a dictionary in anything that it reads.
pub type Liberty = counts_keywords | reads_positions | reads_result | replaces_result

pub data Parameter { name: Text, by_position: Bool, by_name: Bool, default: Expr? }

pub type Statement =
  | evaluate(Expr)
  | assign(List<Target>, Expr)
  | delete(Expr, Expr)  // del container[key]
  | leave(Expr)         // return
  | throw(List<Expr>)
  | branch(List<Arm>, List<Statement>)  // if, each elif, and else
  | for_each(Loop)
  | repeat(Arm, List<Statement>)  // while, and its else
  | attempt(Attempt)              // try
  | stop                          // break
  | skip                          // continue

pub data Loop { target: Target, over: Expr, body: List<Statement>, otherwise: List<Statement> }
pub data Arm { test: Expr, body: List<Statement> }

pub data Attempt {
  body: List<Statement>,
  handlers: List<List<Statement>>,
  otherwise: List<Statement>,
  cleanup: List<Statement>,
  is_only_for_missing_keys: Bool,
  import_fallbacks: List<Text>,  // the names that its handlers assign, if its body has an import
}

pub type Target =
  | local(Text)
  | shared(Text)  // a local that a nested function can see
  | item(Expr, Expr)
  | several(List<Target>)
  | attribute(Expr)  // all of `owner.name`, where a value can't be followed
  | elsewhere(Text)  // the same for a global
  | stored(Target, List<Filling>)

pub fn Target.plain(self) -> read Target {
  if self is :stored(inner, _) { inner } else { self }
}

// An attribute, an entry, a global or a list of targets that one function stores in more than once.
// Its `id` is no expression's. If it depends on a variable that a loop sets, each turn has a place
// of its own.
pub data Place { id: Int, is_per_turn: Bool }

// What a store puts in a place is the whole value, or else its entry with this key.
pub data Filling { place: Place, key: Text? }

// A read of such a place. It may have changed if a call comes between its first store and here.
pub data Recall { place: Place, may_have_changed: Bool }

// `id` is unique in its module, unless a partial is read twice. `source` is the expression as it's
// written, cut short if long. `operation` tells `a + b` from `a - b`. It's none unless it says all
// that the form leaves out.
pub data Expr {
  id: Int,
  source: Text,
  form: Form,
  operation: Operation?,
  recall: Recall?,
  joining: Joining?,
}

// What's done with an expression's parts.
pub type Operation =
  | binary(List<Operator>)  // all of those in `a + b - c`, the last first
  | in_place(Operator)      // a += b
  | order(Order)            // a < b
  | field(flag: Int)        // `{a!r}` in an f-string, with ast's number for its `!r`
  | formatted_text          // the whole f-string
  | list                    // [a, b]
  | delete                  // del a.b

pub type Operator =
  | add
  | subtract
  | multiply
  | multiply_matrices
  | divide
  | floor_divide
  | modulo
  | power
  | shift_left
  | shift_right
  | bit_or
  | bit_xor
  | bit_and

pub type Order = less | at_most | greater | at_least

pub fn Expr.has_operator(self, wanted: Operator) -> Bool {
  match @operation {
    some(:binary(operators)) => operators.has(wanted)
    some(:in_place(operator)) => operator == wanted
    else => false
  }
}

// What an expression makes, if its parts turn out to be names or lists of them. Nothing changes it
// afterwards, unless it's a global. A sum is a tuple if its parts are, and otherwise a list.
pub type Joining = list | tuple | set | frozenset | sum | sum_of_tuples

pub type Form =
  | constant(Constant)
  | local(Text)  // of this function, or of one around it
  | outer(Text)  // a global or a builtin
  | imported(Import)
  | attribute(Expr, Text)
  | item(Expr, Expr)
  | call(Call)
  | dictionary(List<Entry>)
  | merge(Expr, Expr, Bool)     // a | b, which is in place if it's true
  | sequence(List<Expr>, Bool)  // a tuple if it's true, or else a list or set that never changes
  | compare(Comparison, Expr, Expr)
  | negation(Expr)
  | logic(List<Expr>, Bool)       // `or` stops at true, and `and` at false
  | choice(Expr, List<Expr>)      // a test, and the values for when it passes and fails
  | naming(Target, Expr)          // :=
  | block(List<Statement>, Expr)  // a comprehension, as loops and their result, or a capture
  // a generator expression, and the variables that it reads as it runs
  | generator(Loop, List<Text>)
  | draining(Expr)            // `*items` in a list or the like, or `yield from items`
  | nested(Size, List<Expr>)  // a `def` or a lambda, and the values that it may hold on to
  | class(Size, List<Expr>)   // the same for a class, which `super()` also has as an argument
  | reading(List<Expr>)       // anything else that works out a new value from these
  | keeping(List<Expr>)       // anything else that may hold on to them

pub type Comparison = same | equal | within | starts_with | ends_with

// `shown` is the constant's repr. A marker is a sentinel, as in `MISSING = object()`.
pub data Constant { shown: Text, kind: ConstantKind, is_truthy: Bool }
pub type ConstantKind = text(Text) | null | marker | other

// An entry with no key is `**value`.
pub data Entry { key: Expr?, value: Expr }

pub data Call { line: Int, callee: Expr, arguments: List<Argument> }
pub data Argument { line: Int, passing: Passing, value: Expr }
pub type Passing = position | positions | keyword(Text) | keywords
