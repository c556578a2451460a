part of trace

// What's worked out from an option is no default of it, since the same happens to a given one. So
// in a call without the option, such a value is marked with its basis, which is what the code found
// in the option's place. The trace goes on with the real value, and reports the basis.

// A part of the expression that's being evaluated, which has read the option or been worked out
// from it.
data Input { node: Int, basis: Value }

// How a function has read the option so far, and what it has worked out from it.
data Workings {
  inputs: List<Input> = [],
  reads: Int = 0,                        // counts the reads of the option
  option_names: Set<Text> = Set(),       // those that it had there
  readings: Map<Text, Value> = Map(),    // what has been in the option's place, by how it was read
  attributes: Map<Text, Value> = Map(),  // the basis of what was last stored in each
}

fn Watch.wants_marks(self) -> Bool { not @readers.is_empty() or not @conversions.is_empty() }

// Returns an expression's value with its marks. The frame's inputs from `start` on are its parts.
fn Tracer.mark_result(
  edit self,
  edit state: State,
  value: Value,
  expr: Expr,
  start: Size,
  is_option: Bool,
) -> Value {
  parts = @frame.workings.inputs.split_off(start)
  var basis = nothing()
  for part in parts {
    if @depends_on(state, expr, part, is_option) { basis.include(part.basis) }
  }

  result = state.mark(value, basis)
  if is_option {
    @frame.workings.readings.get_or_insert(@spelling_of(expr), nothing()).include(value)
    state.keep_as_written(result)
  }

  var own = if is_option { state.as_written(result).present() } else { state.basis_of(result) }
  if expr.form is :attribute(_, _)
      and @frame.workings.attributes.get(@spelling_of(expr)) is some(stored) {
    own.include(stored)
  }

  if not own.atoms.is_empty() {
    @frame.workings.inputs.push(Input { node: expr.id, basis: own })
  }

  result
}

// Whether this expression would give the option if it were supplied. In code that only runs without
// it, as in `if not css: css += "plain"`, it's enough to read the same value in the same words.
fn Tracer.reads_option(self, value: Value, expr: Expr) -> Bool {
  @is_reader(expr)
    or (@frame.workings.readings.get(@spelling_of(expr)) is some(earlier)
      and value.atoms.all(atom => earlier.atoms.any(each => is_same_source(each, atom))))
}

// A test in between may have found out more about another option.
fn is_same_source(first: Atom, second: Atom) -> Bool {
  first == second or ((first, second) is (:supplied(one, _), :supplied(other, _)) and one == other)
}

fn Tracer.is_reader(self, expr: Expr) -> Bool {
  site = @site(expr)
  @trace.route.readers.has(site) or (@frame.is_watched and @watch.readers.has(site))
}

fn Tracer.spelling_of(self, expr: Expr) -> Text { "{expr.source}{@frame.turn.key}" }

// Whether an expression works its value out from this part, and doesn't just choose by it.
fn Tracer.depends_on(self, state: State, whole: Expr, part: Input, is_option: Bool) -> Bool {
  if lookup_in(whole) is some((owner, key)) {
    return part.node == key.id or dictionary_in(state, owner) is none or @is_reader(owner)
  }

  match whole.form {
    :choice(_, _) | :naming(_, _) | :logic(_, true) => false
    :logic(parts, false) => not is_option and parts.any(each => @is_reader(each))
    else => not is_option
  }
}

// Returns the owner and the key in `owner[key]`, `owner.get(key)` and the like.
fn lookup_in(expr: Expr) -> (read Expr, read Expr)? {
  if expr.form is :item(owner, key) { return (owner, key) }
  :call(call) = expr.form else return none
  :attribute(owner, "get" | "pop" | "setdefault") = call.callee.form else return none
  (owner, (try call.arguments.first()).value)
}

// Returns the basis of a value that's unpacked, looped over or stored. The items of a tuple
// such as `(size, 12)` speak for themselves.
fn Tracer.basis_at(self, state: State, value: Value, expr: Expr) -> Value {
  if not @watch.wants_marks() { return nothing() }
  if @is_reader(expr) { return state.as_written(value).present() }
  state.basis_of(Value { atoms: value.atoms.filter(atom => atom is :worked_out(_, _)) })
}

// After `parts.append(css)`, the list is worked out from css too. `expr` has just been evaluated.
fn Tracer.mark_filled(self, edit state: State, expr: Expr) {
  input = @frame.workings.inputs.last() else return
  :call(call) = expr.form else return
  :attribute(owner, "add" | "append" | "extend" | "insert" | "update") =
    call.callee.form else return
  :local(name) = owner.form else return
  value = copy state.variables.get(name) else return
  if input.node == expr.id and value.atoms.all(atom => atom is :computed(_) | :dictionary(_)) {
    state.variables[name] = state.mark(value, input.basis)
  }
}
