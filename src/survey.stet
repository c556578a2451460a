part of trace

// A call that a page makes of a function, a class or a method in the project.
pub data PageCall {
  callee: Helper,
  node: Int,
  line: Int,
  arguments: Arguments,
  has_rest: Bool,  // whether it has a `*rest` of unknown length
  keyword_lines: Map<Text, Int>,
  repeated: List<Text>,  // keywords that the call itself has twice
  initializes_base: Bool = false,  // as `Table.__init__(self)` does, in a subclass of Table
  one_of: Text? = none,  // the name that's called, if imports may leave it as something else
}

// A call of something from a module that wasn't read. `name` is what it's called there, such
// as `button` or `Link.home`.
pub data UnreadCall { line: Int, name: Text }

pub data Calls { known: List<PageCall> = [], unread: List<UnreadCall> = [] }

// One side of a test, or the body of a loop.
data Way { node: Int, passes: Bool }

// One reading of a page's function, which goes each `forced` way even where Python wouldn't.
data Survey {
  forced: Set<Way>,
  calls: Calls = Calls {},
  taken: Set<Way> = Set(),
  missed: Set<Way> = Set(),
  late_generators: Set<Site> = Set(),
  uncertain: Set<Site> = Set(),
  imported: Set<Text> = Set(),  // the variables that an import, or its fallback, has bound
}

// Returns the calls in one function of a page, or in its top level. It follows none of them, and
// looks in every branch, since one that's switched off today may be switched on tomorrow. But a
// branch that's taken on some turns of a loop only gets the values of those turns.
pub fn calls_in(project: Project, function: FunctionId) -> Calls {
  var forced = Set<Way>(), watch = Watch { wants_late_generators: true }
  loop {
    survey = survey_of(project, function, forced, watch)
    switched_off = survey.missed.difference(survey.taken)
    if switched_off.is_empty()
        and watch.late_generators.has_all(survey.late_generators)
        and watch.uncertain.has_all(survey.uncertain) {
      return survey.calls
    }

    forced.add_all(switched_off)
    watch.late_generators.add_all(survey.late_generators)
    watch.uncertain.add_all(survey.uncertain)
  }
}

fn survey_of(project: Project, function: FunctionId, forced: Set<Way>, watch: Watch) -> Survey {
  var tracer = Tracer {
    project,
    watch,
    frame: Frame { function, file: function.file },
    survey: Survey { forced },
  }

  var state = State {}
  arguments = Arguments { more: only(values.anything()), keywords: Bundle.open() }

  // Only a function that no call can fit, such as `def f(*, a, a)`, refuses these.
  tracer.bind(edit state, function, arguments) catch _ { return Survey { forced } }

  // A page may be of any length, so each statement has its own allowance.
  var states: List<State> = [state]
  body = project.function(function).body
  for at in 0..body.size {
    tracer.work = 0
    states = tracer.run_block(states, body[at..at + 1])
    if tracer.work > max_work { fail TooTangled {} }
  }

  survey = tracer.survey else panic("it's never set to none")
  Survey {
    ..survey,
    late_generators: tracer.trace.generators.late,
    uncertain: tracer.trace.uncertain,
  }
}

fn Tracer.is_on_page(self) -> Bool { @survey is not none and @defining.is_empty() }

// Returns whether to go this way from `test`, and on a page, records the answer.
fn Tracer.goes(edit self, test: Expr, passes: Bool, is_possible: Bool) -> Bool {
  if not @is_on_page() { return is_possible }
  edit survey = @survey else panic("a page has a survey")
  way = Way { node: test.id, passes }
  is_taken = is_possible or survey.forced.has(way)
  if is_taken { survey.taken.add(way) } else { survey.missed.add(way) }
  is_taken
}

fn Tracer.note_unread_call(edit self, callee: Value, line: Int) {
  names = callee.atoms.flat_map(atom => @unread_names(atom))
  if edit @survey is some(survey) {
    survey.calls.unread += names.map(name => UnreadCall { line, name })
  }
}

// Returns the names that this may have in a module that wasn't read.
fn Tracer.unread_names(self, callee: Atom) -> List<Text> {
  (class, suffix) = match callee {
    :external(dotted, true) => {
      (owner, some(name)) = dotted.cut_last('.') else return [dotted]
      if name == initializer
          and @own_class() is some(own)
          and @project.order(own).any(base => base.meaning == :unknown(owner, true)) {
        return [last_name(owner)]
      }

      return [name, "{last_name(owner)}.{name}"]
    }
    :class(class) => (class, "")
    :member(lookup) =>
      (lookup.class, if lookup.name == initializer { "" } else { ".{lookup.name}" })
    else => return []
  }

  @project.order(class).filter_map(base => {
    :unknown(dotted, true) = base.meaning else return none
    "{last_name(dotted)}{suffix}"
  })
}

fn last_name(dotted: Str) -> Str { dotted.cut_last('.').1 else dotted }

fn Tracer.note_page_call(
  edit self,
  callee: Value,
  node: Int,
  call: Call,
  arguments: Arguments,
  repeated: [Text],
  one_of: Text? = none,
) {
  var keyword_lines = Map<Text, Int>()
  for argument in call.arguments {
    if argument.passing is :keyword(name) { keyword_lines[name] = argument.line }
  }

  has_rest = arguments.more is not none and call.arguments.any(each => each.passing == :positions)
  for atom in callee.atoms {
    if atom is :either(name, choices) {
      @note_page_call(Value { atoms: choices }, node, call, arguments, repeated, name)
    }

    if not is_code(atom) { continue }
    var passed = copy arguments
    base = @base_initializer(atom, edit passed)
    helper = if base is some(lookup) {
      Helper.method(lookup)
    } else {
      @helper_called(atom, edit passed)
    }

    if edit @survey is some(survey) {
      survey.calls.known.push(PageCall {
        callee: helper,
        node,
        line: call.line,
        arguments: passed,
        has_rest,
        keyword_lines,
        repeated: copy repeated,
        initializes_base: base is not none,
        one_of,
      })
    }
  }
}

// Returns the class of the method being read, if the first of these arguments is its `self`.
fn Tracer.class_of_self(self, arguments: Arguments) -> ClassId? {
  first = try arguments.positional.first()
  :supplied(name, _) = try first.atoms.first() else return none
  :receiver(role) = try @project.function(@frame.function).origins.get(name) else return none
  is_self = role.receives == :object
    and first.atoms.all(atom => atom is :supplied(other, _) and other == name)
  if is_self { ClassId { file: @frame.file, index: role.class } } else { none }
}

// Recognizes `Base.__init__(self, ...)`, and takes the `self` off. Like a `super()` call, it's
// checked for the class that it's written in.
fn Tracer.base_initializer(self, callee: Atom, edit arguments: Arguments) -> Lookup? {
  :member(lookup) = callee else return none
  if lookup != (Lookup { class: lookup.class, name: initializer }) { return none }
  own = try @class_of_self(arguments)
  if own == lookup.class or not @project.inherits(own, lookup.class) { return none }
  _ = arguments.positional.remove(0)
  Lookup { ..lookup, object: own }
}

// If the first argument is a method's object, and its class is certain, it's taken off.
fn Tracer.helper_called(self, callee: Atom, edit arguments: Arguments) -> Helper {
  var lookup = match callee {
    :function(id) => return :function(id)
    :class(id) => return :class(id)
    :member(lookup) => copy lookup
    else => panic("it's code")
  }

  if lookup.object is none and @project.written_method(lookup) is some(id) {
    if @project.function(id).role?.receives is some(:class | :nothing) {
      lookup.object = lookup.class  // It's the same call as one on an object.
    } else if arguments.positional is [first, ..] and class_of(first) is some(class) {
      lookup.object = class
      _ = arguments.positional.remove(0)
    }
  }

  :method(lookup)
}

fn Tracer.may_be_partial(self, callee: Value) -> Bool {
  callee.atoms.any(
    atom => atom is :external(dotted, _)
      and @project.is_from_functools(@frame.file, dotted, "partial")
  )
}

// A partial is a call of its first argument, to which a later call may add any arguments. That may
// also replace the options that it fixes. They're reported on its first line, as at the top level.
fn Tracer.note_partial(edit self, node: Int, call: Call, fixed: Arguments, repeated: [Text]) {
  [function, ..] = fixed.positional else return
  arguments = Arguments {
    positional: fixed.positional[1..],
    more: only(values.anything()),
    keywords: fixed.keywords.under(Bundle.open()),
  }

  @note_unread_call(function, call.line)
  unnamed = call.arguments.filter(each => each.passing is not :keyword(_))
  @note_page_call(function, node, Call { ..call, arguments: unnamed }, arguments, repeated)
}
