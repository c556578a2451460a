part of trace

// After `color = color.strip() or "red"`, the conversion comes before the test, so it matters what
// it makes of the default. For a few simple ones, which are called trims here, that's worked out.

// What a trace finds when it leaves the trims out.
pub data Trims {
  emptied: Value = nothing(),  // the defaults that may be empty after one
  are_tested: Bool = false,    // whether one of those is then tested
}

type TrimKind = strip | lower | upper | int | float

// `letters` is the argument of `strip`.
type Trim { kind: TrimKind, operand: read Expr, letters: read Expr? = none }

fn Tracer.trim_in(self, expr: Expr) -> Trim? {
  from expr

  :call(call) = expr.form else return none
  if call.arguments.any(each => each.passing != :position) { return none }
  match (call.callee.form, call.arguments[..]) {
    (:attribute(operand, "strip"), [letters]) => Trim {
      kind: :strip,
      operand,
      letters: letters.value,
    }
    (:attribute(operand, name), []) if name is "strip" | "lower" | "upper" => Trim {
      kind: try TrimKind.from_name(name),
      operand,
    }
    (:outer(name), [argument])
      if name is "int" | "float"
        and @project.meaning(@frame.file, call.callee)
          == :unknown("builtins.{name}", false) => Trim {
            kind: try TrimKind.from_name(name),
            operand: argument.value,
          }
    else => none
  }
}

// Takes the option's trims in this expression for conversions, if it's kept under this name.
fn Tracer.note_trims_as(edit self, name: Str, expr: Expr) {
  if @frame.workings.option_names.has(without_underscores(name)) { _ = @note_trims(expr) }
}

// Returns whether the expression may give the option, as it is or trimmed.
fn Tracer.note_trims(edit self, expr: Expr) -> Bool {
  if expr.form is :choice(_, parts) | :logic(parts, true) {
    return parts.map(part => @note_trims(part)).has(true)
  }

  trim = @trim_in(expr) else return @is_reader(expr)
  if not @note_trims(trim.operand) { return false }
  @trace.route.conversions.add(@site(expr))
  true
}

// Evaluates a trim that's left out. A given option goes on as it is, and a default is converted.
fn Tracer.evaluate_untrimmed(edit self, edit state: State, trim: Trim, operand: Value) -> Value
    fails Raised {
  letters: Value? = if trim.letters is some(expr) { @evaluate(edit state, expr) } else { none }
  var result = nothing()
  for atom in operand.atoms {
    written = state.as_written(only(atom))
    made = if atom.plain() is :constant(constant) {
      trimmed(constant, trim.kind, letters)
    } else {
      none
    }

    if made?.is_truthy == false or atom is :computed(_) | :external(_, _) | :altered(_) {
      @trace.trims.emptied.include(written)
    }

    result.atoms.push_unique(
      if made is some(new) { :worked_out(:constant(new), written) } else { atom }
    )
  }

  result
}

// Decides `size <= 0` or `len(color)`, if a trim has left that variable or attribute empty.
fn Tracer.measure_emptied(edit self, state: State, test: Expr) -> Bool? fails Raised {
  if @trace.trims.emptied.atoms.is_empty() { return none }
  (subject, passes) = try measure_in(test)
  if subject.form is not :local(_) | :attribute(_, _) { return none }

  var trial = copy state
  [:worked_out(:constant(made), basis)] = @evaluate(edit trial, subject).atoms else return none
  if made.is_truthy or not basis.atoms.all(atom => @trace.trims.emptied.atoms.has(atom)) {
    return none
  }

  @trace.trims.are_tested = true
  passes
}

// Returns what a test measures, and whether it passes if that's empty or zero.
fn measure_in(test: Expr) -> (read Expr, Bool)? {
  if test.form is :call(call) and call.callee.form == :outer("len") and call.arguments is [only] {
    return (only.value, false)
  }

  :reading([subject, other]) = test.form else return none
  :constant(constant) = other.form else return none
  :order(order) = try test.operation else return none
  bound = try constant.shown.to_float()
  (
    subject,
    match order {
      :less => 0.0 < bound
      :at_most => 0.0 <= bound
      :greater => 0.0 > bound
      :at_least => 0.0 >= bound
    },
  )
}

// Returns none if Python would raise an exception, or the result isn't known.
fn trimmed(constant: Constant, kind: TrimKind, letters: Value?) -> Constant? {
  if kind is :int | :float { return as_number(constant, kind == :int) }
  :text(text) = constant.kind else return none
  if text.is_empty() { return constant }
  if letters is some(given) {
    set = try given.text()
    return text_constant(unicode.trim_where(text, letter => set.char_list().has(letter)))
  }

  text_constant(match kind {
    :lower => unicode.lower(text)
    :upper => unicode.upper(text)
    else => unicode.trim(text)
  })
}

fn as_number(constant: Constant, is_whole: Bool) -> Constant? {
  number = match constant.kind {
    :text(text) if is_whole and unicode.trim(text).to_int() is none => return none
    :text(text) => try unicode.trim(text).to_float()
    :other if constant.shown is "False" | "True" => if constant.is_truthy { 1.0 } else { 0.0 }
    :other => try constant.shown.to_float()
    :null | :marker => return none
  }

  kept = if is_whole { number.trunc() } else { number }
  Constant { shown: "{kept}", kind: :other, is_truthy: kept != 0.0 }
}
