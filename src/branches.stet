part of trace

// The states in which a test passes and fails. Each is none if the test can't come out that way.
data Split { passed: State?, failed: State? }

fn one_way(take state: State, passes: Bool) -> Split {
  if passes { Split { passed: state, failed: none } } else { Split { passed: none, failed: state } }
}

fn Split.negated(take self) -> Split {
  Split { passed, failed } = take self
  Split { passed: failed, failed: passed }
}

// What matters about a test, to the code on its sides.
data Condition {
  is_open_on_option: Bool = false,  // whether it reads the option, and may go either way
  has_other_side: Bool = false,     // whether there's an `else` or an `elif`
  reads: Int = 0,                   // how often the option had been read by then
}

fn either_state(take first: State?, take second: State?) -> State? {
  one = first else return second
  if second is some(other) { one.or_else(other) } else { one }
}

fn listed(take state: State?) -> List<State> {
  if state is some(one) { [one] } else { [] }
}

fn Tracer.run_branch(
  edit self,
  take state: State,
  arms: [Arm],
  otherwise: [Statement],
  sequel: Sequel,
) -> List<State> {
  outer = @frame.testing.condition
  var ends = List<State>(), untaken: State? = state
  for at, arm in arms {
    before = untaken.take() else break
    Split { passed, failed } = @split_at(before, arm.test, :branch(arms[at..], otherwise, sequel))
    @frame.testing.condition.has_other_side = arms.size > 1 or not otherwise.is_empty()
    ends += @run_block(listed(passed), arm.body, sequel)
    untaken = failed
  }

  ends += @run_block(listed(untaken), otherwise, sequel)
  @frame.testing.condition = outer
  ends
}

fn text_of(state: State, expr: Expr) -> Text? {
  match expr.form {
    :constant(Constant { kind: :text(text), .. }) => text
    :local(name) => (try state.variables.get(name)).text()
    else => none
  }
}

// `default` is what the expression gives if the entry is absent.
data EntryRead { variable: Text, dictionary: Int, key: Text, is_removed: Bool, default: Value }

// Recognizes `d[key]`, `d.get(key)` and `d.pop(key)`, where d is a local.
fn entry_read_by(state: State, expr: Expr) -> EntryRead? {
  if expr.form is :item(owner, key) { return entry_in(state, owner, key, false, nothing()) }

  :call(call) = expr.form else return none
  :attribute(owner, method) = call.callee.form else return none
  if method is not "get" | "pop" { return none }
  default = match call.arguments {
    [_] => python_none()
    [_, Argument { value: Expr { form: :constant(constant), .. }, .. }] => only(:constant(constant))
    [_, second] => unknown(second.value)
    else => return none
  }

  entry_in(state, owner, call.arguments[0].value, method == "pop", default)
}

fn entry_in(
  state: State,
  owner: Expr,
  key: Expr,
  is_removed: Bool,
  take default: Value,
) -> EntryRead? {
  :local(variable) = owner.form else return none
  dictionary = try dictionary_in(state, owner)
  EntryRead { variable, dictionary, key: try text_of(state, key), is_removed, default }
}

fn dictionary_in(state: State, expr: Expr) -> Int? {
  :local(name) = expr.form else return none
  if (try state.variables.get(name)).atoms is [:dictionary(id)] { id } else { none }
}

fn Tracer.split(edit self, take state: State, test: Expr) -> Split fails Raised {
  @work += state.weight()
  split = @decide(state, test)

  // A capture before a `case`'s guard is no test of the page's, so it has no other way to go.
  is_capture = test.form is :block(_, Expr { form: :constant(_), .. })
  if not @is_on_page() or is_capture or test.form is :negation(_) | :logic(_, _) { return split }
  may_pass = @goes(test, true, split.passed is not none)
  may_fail = @goes(test, false, split.failed is not none)
  Split {
    passed: if may_pass { split.passed else split.failed } else { none },
    failed: if may_fail { split.failed else split.passed } else { none },
  }
}

fn Tracer.decide(edit self, take state: State, test: Expr) -> Split fails Raised {
  match test.form {
    :negation(inner) => @split(state, inner).negated()
    // These only ask whether a dictionary is empty.
    :call(Call { callee, arguments: [Argument { passing: :position, value, .. }], .. })
      if dictionary_in(state, value) is not none
        and @project.meaning(@frame.file, callee)
          is some(:unknown("builtins.len" | "builtins.bool", _)) => @split(state, value)
    :compare(:equal, value, Expr { form: :dictionary([]), .. })
      if dictionary_in(state, value) is not none => @split(state, value).negated()
    :logic(parts, stops_at) => @split_on_logic(state, parts, stops_at)
    :compare(comparison, left, right) => @split_on_comparison(state, test, comparison, left, right)
    _ if @measure_emptied(state, test) is some(passes) => one_way(state, passes)
    else => @split_on_truth(state, test)
  }
}

// Splits on `a or b`, or `a and b`.
fn Tracer.split_on_logic(edit self, take state: State, parts: [Expr], stops_at: Bool) -> Split {
  var going: State? = state, stopped: State? = none
  for part in parts {
    Split { passed, failed } = @split(going.take() else break, part) catch _ { break }
    stopped = either_state(stopped, if stops_at { passed } else { failed })
    going = if stops_at { failed } else { passed }
  }

  if stops_at {
    Split { passed: stopped, failed: going }
  } else {
    Split { passed: going, failed: stopped }
  }
}

fn Tracer.split_on_truth(edit self, take state: State, test: Expr) -> Split fails Raised {
  subject = @evaluate_whole(edit state, test)
  @note_test(edit state, subject, @site(test))
  @note_size(edit state, subject, @site(test), false)
  @mark_by_value(@site(test), atom => conditions.truth(atom).may_fail)
  var split =
    @divide(copy state, test, subject, (value, passes) => part_with_truth(state, value, passes))
  @take_sides(edit split, @site(test), (side, passes) => part_with_truth(side, subject, passes))
  split
}

fn Tracer.split_on_comparison(
  edit self,
  take state: State,
  test: Expr,
  comparison: Comparison,
  left: Expr,
  right: Expr,
) -> Split fails Raised {
  subject = @evaluate(edit state, left)
  other = @evaluate(edit state, right)
  is_lookup = comparison == :within and other.atoms.any(atom => atom.dictionary_id() is not none)
  concerned = concerned_part(state, subject, comparison, other, is_lookup)
  if comparison is :equal | :within { @note_keys_compared(state, concerned, other) }
  @note_test(edit state, concerned, @site(left))
  @note_test(edit state, other, @site(right))
  if comparison != :same and not is_bare(left) and not is_bare(right) {
    compared = if is_lookup { subject } else { subject.or_else(other) }
    for id in state.reachable([compared]) {
      bundle = copy state.heap[id].bundle
      @hand_over(edit state, bundle, @site(test).below("=="), test.source, @frame.function)
    }
  }

  if is_lookup { return @split_on_entry(state, other, subject, test) }

  if comparison == :equal and other.atoms.any(atom => atom is :dictionary(_)) {
    @note_size(edit state, subject, @site(left), true)
  }

  is_about_blanks = other.atoms.all(atom => conditions.is_blank(atom))
  @mark_by_value(
    @site(left),
    atom => not is_about_blanks
      or for_any(other, each => conditions.compare(comparison, atom, each)).may_pass,
  )

  var split = @divide(
    state,
    left,
    subject,
    (value, passes) => conditions.part_where(value, comparison, other, passes),
  )
  @take_sides(
    edit split,
    @site(left),
    (_, passes) => conditions.part_where(subject, comparison, other, passes),
  )
  @take_sides(edit split, @site(right), (_, _) => other)
  split
}

// A loop compares every key with a name, which only matters to the key that has it.
fn concerned_part(
  state: State,
  subject: Value,
  comparison: Comparison,
  other: Value,
  is_lookup: Bool,
) -> Value {
  Value {
    atoms: subject.atoms.filter(atom => match atom {
      :key(given) if is_lookup => other.atoms.any(
        each => each.dictionary_id() is some(id)
          and state.heap[id].bundle.get(given.alias).may_be_present()
      )
      :key(_) => for_any(other, each => conditions.compare(comparison, atom, each)).may_pass
      else => true
    }),
  }
}

// Records that the code looks for these names among a bundle's keys.
fn Tracer.note_keys_compared(edit self, state: State, keys: Value, names: Value) {
  if keys.atoms.any(atom => atom is :any_key(_)) { @note_candidates(state, names) }
  for atom in keys.atoms {
    if atom is :key(given) { @singled_out.add(given.option) }
  }
}

// Whether a dictionary can be compared with this and not have its entries looked at.
fn is_bare(expr: Expr) -> Bool { expr.form is :constant(_) | :dictionary([]) }

fn Tracer.note_test(edit self, edit state: State, value: Value, site: Site) {
  @note_items(edit state, value, site, :tested, @frame.function)
}

// Records the names that the keys of an open bundle are compared with.
fn Tracer.note_candidates(edit self, state: State, names: Value) {
  for atom in names.atoms {
    match atom {
      :sequence(items, _) => for item in items { @note_candidates(state, item) }
      :dictionary(id) | :view(id, _) => @note_keys(state.heap[id].bundle)
      else => if atom.text() is some(name) { @trace.keys.names.add(name) }
    }
  }
}

// Splits on `key in container`.
fn Tracer.split_on_entry(
  edit self,
  take state: State,
  container: Value,
  key: Value,
  test: Expr,
) -> Split {
  ([:dictionary(id) | :view(id, :keys)], some(name)) = (container.atoms[..], key.text()) else {
    @release(edit state, container, @site(test), test.source, may_change: false)
    return Split { passed: copy state, failed: state }
  }

  if state.heap[id].bundle.is_open() { @trace.keys.names.add(name) }
  entry = state.heap[id].bundle.get(name)
  @note_test(edit state, entry, @site(test))

  var with_entry = copy state
  with_entry.heap[id].bundle.put(name, entry.present())
  state.heap[id].bundle.put(name, only(:absent))
  var split = Split {
    passed: if entry.may_be_present() { with_entry } else { none },
    failed: if entry.may_be_absent() { state } else { none },
  }

  @take_sides(edit split, @site(test), (_, passes) => if passes {
    entry.present()
  } else {
    only(:absent)
  })

  split
}

fn part_with_truth(state: State, value: Value, is_truthy: Bool) -> Value {
  var part = nothing()
  for atom in value.atoms {
    outcome = if atom.dictionary_id() is some(id) and atom is not :method(_, _) {
      bundle = state.heap[id].bundle
      Outcome {
        may_pass: bundle.rest.may_be_present()
          or bundle.entries.any((_, entry) => entry.may_be_present()),
        may_fail: bundle.entries.all((_, entry) => entry.may_be_absent()),
      }
    } else {
      conditions.truth(atom)
    }

    if outcome.allows(is_truthy) {
      part.atoms.push_unique(conditions.with_truth(atom, is_truthy))
    }
  }

  part
}

// `part` returns the part of a value for which the test passes, or fails. On each side, the
// variable, entry or place that `expr` read is narrowed to that part.
fn Tracer.divide(
  self,
  take state: State,
  expr: Expr,
  value: Value,
  part: fn(Value, Bool) -> Value,
) -> Split {
  if part(value, false).atoms.is_empty() { return one_way(state, true) }
  if part(value, true).atoms.is_empty() { return one_way(state, false) }

  var passed = copy state
  @narrow(edit passed, expr, whole => part(whole, true))
  @narrow(edit state, expr, whole => part(whole, false))
  Split { passed, failed: state }
}

// Forgets how earlier tests of these variables came out, as they may be changed in place.
fn forget_truth(edit state: State, expr: Expr) {
  if expr.recall is some(recall) {
    for place in state.places.keys().filter(each => each.node == :code(recall.place.id)) {
      state.places[place] = conditions.changed_in_place(state.places[place])
    }
  }

  match expr.form {
    :local(name) => if edit state.variables.get(name) is some(value) {
      value = conditions.changed_in_place(value)
    }
    :logic(parts, _) => for part in parts { forget_truth(edit state, part) }
    else => {}
  }
}

fn Tracer.narrow(self, edit state: State, expr: Expr, part: fn(Value) -> Value) {
  if @place_read_by(state, expr) is some(place) {
    var value = part(state.places[place].present())
    if state.places[place].may_be_absent() { value.atoms.push(:absent) }
    state.places[place] = value
  } else if expr.form is :local(name) | :naming(:local(name), _)
      and edit state.variables.get(name) is some(value) {
    value = part(value)
  } else if entry_read_by(state, expr) is some(read) and not read.is_removed {
    edit bundle = state.heap[read.dictionary].bundle
    var entry = part(bundle.get(read.key).present())
    if bundle.get(read.key).may_be_absent() and not part(read.default).atoms.is_empty() {
      entry.atoms.push(:absent)
    }

    bundle.put(read.key, entry)
  }
}

// Evaluates `a if test else b`. With no `sides`, it gives the test's own True or False.
fn Tracer.choose(edit self, edit state: State, test: Expr, sides: [Expr]) -> Value fails Raised {
  outer = @frame.testing.condition
  Split { passed, failed } = if sides.is_empty() {
    @split(copy state, test)
  } else {
    @split_at(copy state, test, :choice(sides))
  }

  var exits = List<(State, Value)>()
  for at, side in take [passed, failed] {
    var path = side else continue
    value = if sides.get(at) is some(expr) {
      chosen = @evaluate(edit path, expr) catch _ { continue }
      @note_stand_ins(chosen)
      chosen
    } else {
      if path.last_steps != state.last_steps {
        @trace.route.stored.extend(path.last_steps.map(step => step.site))
      }

      python_bool(at == 0)
    }

    exits.push((path, value))
  }

  @frame.testing.condition = outer
  join_exits(edit state, exits)
}

// What tells whether another option wins over this one, which rivals.stet decides.
pub data Rivals {
  stand_ins: Set<Text> = Set(),        // the other options that are picked by a test of this one
  converted: Map<Text, Text> = Map(),  // by its code, the other option that each conversion is of
}

// After `if height == "auto": height = width`, a width is only there if the height asks for it.
fn Tracer.note_stand_ins(edit self, value: Value) {
  if not @frame.testing.condition.is_open_on_option or not value.givens().is_empty() { return }
  for atom in value.atoms {
    if atom is :supplied(name, _) { @trace.rivals.stand_ins.add(name) }
  }
}

fn python_bool(is_truthy: Bool) -> Value {
  only(:constant(Constant {
    shown: if is_truthy { "True" } else { "False" },
    kind: :other,
    is_truthy,
  }))
}

// Evaluates `a or b`, or `a and b`.
fn Tracer.first_to_stop(edit self, edit state: State, parts: [Expr], stops_at: Bool) -> Value
    fails Raised {
  var exits = List<(State, Value)>()
  for at, part in parts {
    value = @evaluate(edit state, part) catch _ { break }
    if at == parts.size - 1 {
      exits.push((state, value))
      break
    }

    // `size or "md"` gives the option's value, which isn't used yet.
    if stops_at and part_with_truth(state, value, false).atoms.is_empty() {
      @pass_by(edit state, value, @site(part))
    } else {
      @note_test(edit state, value, @site(part))
    }

    // `options or {}` is the same bundle either way.
    if not stops_at or parts[at + 1].form is not :dictionary([]) {
      @note_size(edit state, value, @site(part), false)
    }

    if @detour_from(state, @site(part)) is some((path, passes)) {
      state = path
      if passes != stops_at { continue }
      exits.push((state, unknown(part)))
      break
    }

    stopping = part_with_truth(state, value, stops_at)
    going = part_with_truth(state, value, not stops_at)
    is_tested = is_at(state, @site(part))
    if not stopping.atoms.is_empty() {
      var stopped = copy state
      if is_tested { @take_side(edit stopped, @site(part), stops_at, stopping) }
      exits.push((stopped, stopping))
    }

    if not @goes(part, not stops_at, not going.atoms.is_empty()) { break }
    if is_tested { @take_side(edit state, @site(part), not stops_at, going) }
  }

  join_exits(edit state, exits)
}
