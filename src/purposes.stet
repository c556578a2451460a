part of trace

// A test of an option is a use of it, unless all that it decides is where the option's value goes.
// To tell, both sides of the test are outlined with the option left out, and then compared.

// The code that a block goes on to, the innermost first, and the jump that it all ends with.
type Sequel { blocks: List<[Statement]> = [], ending: Str = "..." }

fn Sequel.behind(self, block: [Statement]) -> Sequel {
  var blocks: List<[Statement]> = [block]
  blocks.extend(@blocks)
  Sequel { blocks, ending: @ending }
}

// The two ways that a test can go.
type Fork = branch([Arm], [Statement], read Sequel) | choice([Expr])

// A test whose purpose isn't known yet. It's by value if it picks out what the page wrote, as
// `if size` does with 0, and doesn't just ask whether there's something there.
data Test { use: Use, is_by_value: Bool = false }

// A function's tests.
data Testing {
  waiting: List<Test>? = none,             // none unless it's a test that's being evaluated
  answers: Map<Text, List<Test>> = Map(),  // the tests whose answer each variable may hold
  condition: Condition = Condition {},     // the innermost one around this code
}

type Purpose =
  | decides
  | hands_on
  | refuses  // it raises an exception if the option is left over
  | tidies   // it only drops, assigns or fills in the option

// Splits on a test, and records it as a use of the options that it doesn't just hand on.
fn Tracer.split_at(edit self, take state: State, test: Expr, fork: Fork) -> Split {
  outer = replace(edit @frame.testing.waiting, List<Test>())
  inputs = @frame.workings.inputs.size
  split = @split(state, test) catch _ { Split { passed: none, failed: none } }
  tests = replace(edit @frame.testing.waiting, outer) else panic("a split leaves it as a list")
  @frame.testing.condition = Condition {
    is_open_on_option: split.passed is not none
      and split.failed is not none
      and @frame.workings.inputs.size > inputs,
    reads: @frame.workings.reads,
  }

  for each in tests {
    match @purpose(each, test, split, fork) {
      :decides => @trace.uses.add(each.use)
      :tidies => @trace.route.tidying.add(each.use.site)
      :refuses => @trace.keys.leftovers.add(each.use.given.option)
      :hands_on => {}
    }
  }

  split
}

fn Tracer.purpose(edit self, test: Test, whole: Expr, split: Split, fork: Fork) -> Purpose {
  state = either_state(split.passed, split.failed) else return :decides
  if test.use.manner == :counted and may_refuse(fork) { return :refuses }

  given = test.use.given
  is_on_own_entry = given.alias == @frame.turn.entry
  passes = split.failed is none
  var taken = Outliner(state, given.option, test.use.manner == :counted)
  taken.conversions = @watch.conversions.filter_map(
    site => if site.function == @frame.function and site.node is :code(id) { id } else { none }
  )

  var other = copy taken
  outline = taken.side(fork, passes)

  // On a side that the option doesn't take, a default may go wherever the option goes on its own
  // side.
  has_both = split.passed is not none and split.failed is not none
  if not has_both {
    other.fillable = taken.places
    if is_on_own_entry and test.use.is_of_key { other.fillable_key = given.alias }
  }

  // In `if not size: kw["width"] = size`, giving the option keeps a blank from being handed on.
  other.is_blank = not has_both
    and not test.use.is_of_key
    and side_for_blank(whole, test.use.site.node) == not passes
  is_same = outline is not none and other.side(fork, not passes) == outline
  @work += taken.work + other.work
  if other.fills { @trace.route.filling.add(test.use.site) }
  if test.is_by_value and not taken.hands_on and not (has_both and other.hands_on) {
    return :decides
  }

  if is_same and (taken.moves or other.moves) {
    return if taken.is_plain and other.is_plain { :tidies } else { :hands_on }
  }

  // A loop that skips the option's own entry keeps it from the rest of the body, which is judged
  // as it runs. But a body that only runs for a blank value isn't run here, so then it's a use.
  is_for_blanks = not has_both and not test.use.is_of_key and is_skipped(fork, passes)
  if is_on_own_entry and only_skips(fork) and not is_for_blanks { :hands_on } else { :decides }
}

// Refusing leftovers doesn't make them options.
fn may_refuse(fork: Fork) -> Bool {
  fork is :branch(arms, otherwise, _)
    and (arms[0].body.last() is some(:throw(_)) or otherwise.last() is some(:throw(_)))
}

fn is_skipped(fork: Fork, passes: Bool) -> Bool {
  fork is :branch(arms, otherwise, _)
    and (if passes { arms[0].body[..] } else { otherwise }) is [:skip]
}

// Returns the way that a condition leans if the value that's tested at `node` is blank or missing.
fn side_for_blank(condition: Expr, node: Node) -> Bool? {
  match condition.form {
    _ if node == :code(condition.id) => false
    :negation(inner) => not try side_for_blank(inner, node)
    :logic(parts, _) => parts.filter_map(part => side_for_blank(part, node)).first()
    :compare(_, left, _) if node == :code(left.id) => true
    else => none
  }
}

fn only_skips(fork: Fork) -> Bool {
  :branch(arms, otherwise, _) = fork else return false
  has_jump(arms, otherwise)
    and otherwise.all(each => each == :skip)
    and arms.all(arm => arm.body.all(each => each == :skip))
}

// Evaluates `is_given = size is not None`, whose tests only count where the variable is read.
fn Tracer.keep_answer(edit self, edit state: State, variable: Str, test: Expr) -> Value
    fails Raised {
  outer = replace(edit @frame.testing.waiting, List<Test>())
  answer = @evaluate(edit state, test) catch _ { nothing() }
  tests = replace(edit @frame.testing.waiting, outer) else panic("evaluating leaves it as a list")
  for each in tests {
    @frame.testing.answers.get_or_insert(variable, []).push_unique(each)
  }

  if answer.atoms.is_empty() { fail Raised {} }
  answer
}

fn Tracer.read_answer(edit self, variable: Str) {
  if @frame.testing.answers.get(variable) is some(tests) {
    for test in copy tests { @record_test(test) }
  }
}

fn is_question(expr: Expr) -> Bool {
  expr.form is :compare(_, _, _) | :negation(_)
    or (expr.form is :logic(parts, _) and parts.all(is_question))
}

fn Tracer.record_test(edit self, take test: Test) {
  if edit @frame.testing.waiting is some(tests) {
    tests.push(test)
  } else {
    @trace.uses.add(test.use)
  }
}

// Marks the waiting tests at this site that `picks_out` the value that the page wrote.
fn Tracer.mark_by_value(edit self, site: Site, picks_out: fn(Atom) -> Bool) {
  if edit @frame.testing.waiting is some(tests) {
    for edit test in tests {
      literal = test.use.given.literal else continue
      if test.use.site == site and picks_out(:constant(literal)) { test.is_by_value = true }
    }
  }
}
