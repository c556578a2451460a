part of trace

// A conversion is an expression that makes something from an option, which is then kept under the
// option's own name. The option is never where its fallback is, so no trace of it leads there. But
// a trace that's told to leave the conversion out goes on with the option itself.
//
// There are two kinds, and one expression may be both:
// - One that's one-sided is on one side of a test, as in `size = int(size) if size else 12`.
// - A trim comes before the test, as in `color = color.strip() or "red"`. See trims.stet.
//
// A `Repacking` is something else. It needs no trace of its own, as the option is followed past it.

// Looks for conversions in an expression that has just been evaluated for this target.
fn Tracer.note_assigned(edit self, state: State, target: Target, expr: Expr) {
  if not @watch.wants_route { return }
  match target.plain() {
    :local(name) | :shared(name) | :elsewhere(name) => @note_kept_as(name, expr)
    :attribute(whole) => @note_kept_as(whole.source.cut_last('.').1 else return, expr)
    :item(_, key) => @note_entry(state, key, expr)
    :several(targets) => if expr.form is :sequence(items, _) and items.size == targets.size {
      for at, inner in targets { @note_assigned(state, inner, items[at]) }
    }
    :stored(_, _) => panic("a plain target isn't wrapped")
  }
}

fn Tracer.note_entry(edit self, state: State, key: Expr, expr: Expr) {
  if @watch.wants_route and text_of(state, key) is some(name) { @note_kept_as(name, expr) }
}

// The same for a call that sets entries or an attribute. Any call may be given a trim by keyword.
fn Tracer.note_set_by(edit self, state: State, call: Call) {
  for argument in call.arguments {
    if argument.passing is :keyword(name) { @note_trims_as(name, argument.value) }
  }

  :outer(callee) | :attribute(_, callee) = call.callee.form else return
  if callee is "setdefault" | "setattr" and call.arguments is [.., key, last] {
    @note_entry(state, key.value, last.value)
  } else if callee is "dict" | "update" and @watch.wants_route {
    for argument in call.arguments {
      if argument.passing is :keyword(name) { @note_kept_as(name, argument.value) }
    }
  }
}

fn Tracer.note_kept_as(edit self, name: Str, expr: Expr, is_chosen: Bool = false) {
  @note_trims_as(name, expr)
  match expr.form {
    :constant(_) => {}
    :local(_) if is_chosen => {}
    :choice(_, sides) => for side in sides { @note_kept_as(name, side, true) }
    :logic(parts, true) => for part in parts { @note_kept_as(name, part, is_chosen) }
    else => {
      option = without_underscores(name)
      is_on_side = is_chosen
        or (@frame.testing.condition.has_other_side
          and @frame.workings.reads > @frame.testing.condition.reads)
      if not @frame.workings.option_names.has(option) {
        if @frame.is_watched and expr.source.contains(option) {
          @trace.rivals.converted[expr.source] = option
        }
      } else if is_on_side and not @is_reader(expr) {
        @trace.route.conversions.add(@site(expr))
        @trace.route.one_sided.add(@site(expr))
      }
    }
  }
}

fn without_underscores(name: Str) -> Str { name[name.skip(0, "_")..] }

// Records that this expression gives the option, if it may.
fn Tracer.note_reader(edit self, value: Value, expr: Expr) {
  if not @watch.wants_route { return }
  for atom in value.atoms {
    :given(given) = atom else continue
    @trace.route.readers.add(@site(expr))
    @frame.workings.reads += 1
    @frame.workings.option_names.extend([
      without_underscores(given.option),
      without_underscores(given.alias),
    ])
  }
}

// Returns what a conversion was worked out from, and takes back the uses that it made. If it turns
// out not to read the option, it keeps its value.
fn Tracer.evaluate_unconverted(edit self, edit state: State, expr: Expr) -> Value fails Raised {
  (start, uses) = (@frame.workings.inputs.size, copy @trace.uses)
  value = if @trim_in(expr) is some(trim) {
    operand = @evaluate(edit state, trim.operand)
    if @is_reader(trim.operand) {
      untrimmed = @evaluate_untrimmed(edit state, trim, operand)
      @note_reader(untrimmed, expr)
      return @mark_result(edit state, untrimmed, expr, start, true)
    }

    @release(edit state, operand, @site(expr), expr.source)
    unknown(expr)
  } else {
    @evaluate_stored(edit state, expr, false)
  }

  marked = @mark_result(edit state, value, expr, start, false)
  basis = Value { atoms: state.basis_of(marked).atoms.filter(atom => atom is not :anything(_)) }
  if basis.atoms.is_empty() { return marked }

  @trace.uses = uses
  @note_reader(basis, expr)
  basis
}
