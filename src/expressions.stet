part of trace

fn Tracer.evaluate(edit self, edit state: State, expr: Expr, is_called: Bool = false) -> Value
    fails Raised {
  if not @watch.conversions.is_empty() and @watch.conversions.has(@site(expr)) {
    return @evaluate_unconverted(edit state, expr)
  }

  start = @frame.workings.inputs.size
  value = @evaluate_stored(edit state, expr, is_called)
  @note_reader(value, expr)
  if not @watch.wants_marks() { return value }
  @mark_result(edit state, value, expr, start, @reads_option(value, expr))
}

// Evaluates an expression, which may read what the function has stored.
fn Tracer.evaluate_stored(edit self, edit state: State, expr: Expr, is_called: Bool) -> Value
    fails Raised {
  value = @evaluate_afresh(edit state, expr, is_called)
  place = @place_read_by(state, expr) else return value
  if expr.recall?.may_have_changed == true { @trace.places.are_trusted = true }
  state.places[place].or_default(value)
}

// Evaluates an expression as if the function hadn't stored anything there.
fn Tracer.evaluate_afresh(edit self, edit state: State, expr: Expr, is_called: Bool) -> Value
    fails Raised {
  if @project.meaning(@frame.file, expr, @is_on_page()) is some(meaning) {
    return @value_of(edit state, meaning, expr.source)
  }

  match expr.form {
    :constant(constant) => only(:constant(constant))
    :local(name) => {
      @read_answer(name)
      value = state.variables.get(name) else return unknown(expr)
      @note_read(state, value)
      if @survey?.imported.has(name) == true { one_of(name, value) } else { value }
    }
    :outer(_) | :imported(_) => panic("a global always has a meaning")
    :attribute(owner, name) => {
      value = @evaluate(edit state, owner)
      if resizes(name) { forget_truth(edit state, owner) }
      @attribute(edit state, value, name, expr, is_called)
    }
    :item(container, key) => @subscript(edit state, "__getitem__", container, key)
    :call(call) => @call(edit state, call, expr)
    :sequence(items, is_tuple) => only(
      :sequence(
        items.map(item => @evaluate(edit state, item)),
        if is_tuple { :items } else { :code(expr.source) },
      )
    )
    :dictionary(entries) => @display(edit state, entries, expr)
    :merge(left, right, is_in_place) => @merge(edit state, left, right, is_in_place, expr)
    :compare(_, _, _) | :negation(_) => @choose(edit state, expr, [])
    :choice(test, sides) => @choose(edit state, test, sides)
    :logic(parts, stops_at) => @first_to_stop(edit state, parts, stops_at)
    :naming(target, inner) => {
      value = @evaluate(edit state, inner)
      @note_assigned(state, target, inner)
      @assign(edit state, target, value, inner)
      value
    }
    :block(statements, result) => @evaluate_block(edit state, statements, result)
    :generator(each, variables) => @evaluate_generator(edit state, each, variables, expr)
    :reading(parts) => @opaque(edit state, parts, expr, false)
    :draining(items) => @opaque(edit state, [items], expr, true)
    :keeping(parts) | :nested(_, parts) => @opaque(edit state, parts, expr, true)
    :class(index, parts) => {
      _ = @opaque(edit state, parts, expr, true)
      only(:class(ClassId { file: @frame.file, index }))
    }
  }
}

// Evaluates a value that the code singles out. If it goes into an exception, that's a use, unlike
// that of a bundle's leftovers.
fn Tracer.evaluate_named(edit self, edit state: State, expr: Expr) -> Value fails Raised {
  value = @evaluate(edit state, expr)
  if @frame.exceptions.is_raising {
    @note_items(edit state, value, @site(expr), :used, @frame.function)
  }

  value
}

fn unknown(expr: Expr) -> Value { only(:computed(expr.source)) }

fn Tracer.opaque(
  edit self,
  edit state: State,
  parts: [Expr],
  whole: Expr,
  may_change: Bool,
) -> Value fails Raised {
  inputs = @frame.workings.inputs.size
  var pieces = List<Piece?>()
  for part in parts {
    value = @evaluate(edit state, part)
    if whole.joining is not none {
      is_item = whole.form is :keeping(_) and part.form is not :draining(_)
      pieces.push(piece_of(state, if is_item { tuple([value]) } else { value }))
    }

    @release(edit state, value, @site(part), whole.source, may_change)
    if whole.form is :draining(_) { use_up(edit state, value) }
  }

  if @joined(whole, pieces, inputs) is some(names) { return names }

  // `FORM % values` looks up keys.
  if whole.has_operator(:modulo) {
    @may_raise(state)
  } else if not parts.is_empty() {
    @may_fail(state)
  }

  unknown(whole)
}

fn Tracer.value_of(edit self, edit state: State, meaning: Meaning, source: Str) -> Value {
  match meaning {
    :function(id) => only(:function(id))
    :class(id) => only(:class(id))
    :module(place) => only(:module(place))
    :unknown(name, is_unread) => only(:external(name, is_unread))
    :either(name, meanings) => one_of(name, Value {
      atoms: meanings.flat_map(each => @value_of(edit state, each, source).atoms),
    })
    :value(file, name) => {
      project = @project
      value = @defined_value(edit state, file, project.definition(file, name)).labeled(source)

      // Any code may read what's stored in it.
      for id in state.reachable([value]) { state.heap[id].exposed_to = "an attribute or a global" }
      value
    }
  }
}

// Evaluates a global's definition or a parameter's default, which happens before any call.
fn Tracer.defined_value(edit self, edit state: State, file: Size, definition: Expr) -> Value {
  @work += 1
  if @defining.has((file, definition.id)) or @work > max_work { return unknown(definition) }

  @defining.push((file, definition.id))
  outer = replace(edit @frame, Frame { function: @frame.function, file })
  value = @evaluate(edit state, definition) catch _ { unknown(definition) }
  @frame = outer
  _ = @defining.pop()
  value
}

fn Tracer.attribute(
  edit self,
  edit state: State,
  owner: Value,
  name: Str,
  expr: Expr,
  is_called: Bool = false,
) -> Value {
  // A change to one of several dictionaries can't be pinned on any of them.
  can_follow =
    not changes_dictionary(name) or owner.atoms.count(atom => atom is :dictionary(_)) == 1
  is_certain = @is_certain(owner.plain(), expr)
  var result = nothing(), others = nothing()
  for atom in owner.atoms {
    match atom.plain() {
      :object(_, _) if not is_certain => result.include(unknown(expr))
      _ if lookup_on(atom, name) is some(lookup) =>
        result.include(@member(edit state, lookup, expr, is_called))
      :module(place) => result.include(
        @value_of(edit state, @project.member(place, name, @is_on_page()), expr.source)
      )
      :either(outer, choices) => {
        each = @attribute(edit state, Value { atoms: choices }, name, expr, is_called)
        result.include(one_of(if choices.any(is_code) { outer } else { name }, each))
      }
      :dictionary(id) if can_follow => result.include(only(:method(id, name)))
      :external(outer, is_unread) => result.include(only(:external("{outer}.{name}", is_unread)))
      else => {
        others.atoms.push(atom)
        result.include(unknown(expr))
      }
    }
  }

  site = @site(expr).below(".{name}")  // In `a.b[0]`, one node is the site for both `a` and `a.b`.
  @note(edit state, owner, site)
  @release(edit state, others, site, expr.source)
  result
}

// Reads, sets or deletes `container[key]`, by calling the method that Python would.
fn Tracer.subscript(
  edit self,
  edit state: State,
  method: Str,
  container: Expr,
  key: Expr,
  stored: [Value] = [],
) -> Value fails Raised {
  owner = @evaluate(edit state, container)
  if resizes(method) { forget_truth(edit state, container) }
  callee = @attribute(edit state, owner, method, container)
  arguments = Arguments { positional: [@evaluate(edit state, key)] + stored }
  source = "{container.source}[{key.source}]"
  site = @site(key).below("[]")  // The key may be a call, with sites of its own.
  @apply(edit state, callee, arguments, Calling { site, name: source, source })
}
