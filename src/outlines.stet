part of trace

// Writes out one side of a test, without the code that only moves one option about. Two sides with
// the same outline do the same apart from that. An outline is none if it's too involved to compare.
//
// A place is somewhere that a value can be put, such as `size`, `kw[size]` or `tag(size=`.
type Outliner {
  state: read State,
  option: Str,
  own: Set<Text>,               // the places where the test finds the option
  places: Set<Text>,            // those where it's sure to be by now
  variables: Set<Text>,         // the variables that it may be in
  bundles: Set<Text>,           // the variables whose dictionaries are left out
  conversions: List<Int> = [],  // the expressions that are taken for the option
  fillable: Set<Text> = Set(),  // the places where another value may stand in for it
  fillable_key: Text? = none,   // and the key under which it may, in any dictionary
  is_sure: Bool = true,         // whether this code is sure to run
  is_blank: Bool = false,       // whether it only runs without the option, or with a blank one
  hands_on: Bool = false,
  fills: Bool = false,      // whether something else goes where the test found the option
  moves: Bool = false,      // whether anything has been left out
  is_plain: Bool = true,    // whether there have only been assignments and removals
  changing_calls: Int = 0,  // counts those that change a dictionary
  work: Int = 0,
}

// With `is_about_bundles`, the dictionaries that hold the option are left out too, as if empty.
fn Outliner.new(state: State, option: Str, is_about_bundles: Bool = false) -> Outliner {
  var variables = Set<Text>(), own = Set<Text>(), bundles = Set<Text>()
  for name, value in state.variables {
    if has_given(value, option) { variables.add(name) }
    [:dictionary(id)] = value.atoms else continue
    for key, held in state.heap[id].bundle.entries {
      if not has_given(held, option) { continue }
      own.add("{name}[{key}]")
      if is_about_bundles { bundles.add(name) }
    }
  }

  own.add_all(variables)
  Outliner { state, option, places: own, own, variables, bundles }
}

fn has_given(value: Value, option: Str) -> Bool {
  value.givens().any(given => given.option == option)
}

fn has_jump(arms: [Arm], otherwise: [Statement]) -> Bool {
  otherwise.any(may_jump) or arms.any(arm => arm.body.any(may_jump))
}

fn may_jump(statement: Statement) -> Bool {
  statement is :leave(_) | :skip
    or (statement is :branch(arms, otherwise) and has_jump(arms, otherwise))
}

fn Outliner.side(edit self, fork: Fork, passes: Bool) -> Text? {
  match fork {
    :choice(sides) => @result(sides[if passes { 0 } else { 1 }])
    :branch(arms, otherwise, sequel) => {
      body = if passes { arms[0].body[..] } else { otherwise }
      is_elif = not passes and arms.size > 1

      // If either side jumps, the other has to do the same by way of the code that follows.
      var tail: Text? = sequel.ending
      if has_jump(arms, otherwise) and (is_elif or body.last() is not some(:leave(_) | :skip)) {
        for block in reverse sequel.blocks { tail = @block(block, tail) }
        @fills = false  // That code isn't the test's own doing.
      }

      if is_elif { @branch(arms[1..], otherwise, tail) } else { @block(body, tail) }
    }
  }
}

fn Outliner.result(edit self, expr: Expr) -> Text {
  @is_plain = false
  if @put("the result", expr) { "" } else { @expression(expr) }
}

// `tail` is the outline of what follows the block.
fn Outliner.block(edit self, block: [Statement], tail: Text?) -> Text? {
  var outline = ""
  for at, statement in block {
    @work += 1
    line: Text = match statement {
      :skip => return outline + "continue"
      :leave(expr) => return outline + "return {@result(expr)}"
      :branch(arms, otherwise) if has_jump(arms, otherwise) =>
        return outline + try @branch(arms, otherwise, @block(block[at + 1..], tail))
      :branch(arms, otherwise) => try @branch(arms, otherwise, "")
      :for_each(each) if each.otherwise.is_empty() => {
        // A loop over a bundle that's left out has no turns.
        is_empty = not @bundles.is_empty() and @expression(each.over).contains("\{}")
        if not is_empty and @unsure_block(each.body, "continue") != "continue" { return none }
        ""
      }
      :assign(targets, value) if not targets.is_empty() => {
        var lines = ""
        for target in targets { lines.add(try @assignment(target, value)) }
        lines
      }
      :delete(owner, key) => {
        read = try entry_in(@state, owner, key, true, nothing())
        if not @removes(read) { return none }
        ""
      }
      :evaluate(expr) => @effect(expr)
      else => return none
    }

    if not line.is_empty() {
      @is_plain = false
      outline.add("{line}\n")
    }
  }

  outline + try tail
}

// A branch only has an outline if it makes no difference which way it goes.
fn Outliner.branch(edit self, arms: [Arm], otherwise: [Statement], tail: Text?) -> Text? {
  outline = try @unsure_block(otherwise, tail)
  if arms.all(arm => @unsure_block(arm.body, tail) == outline) { outline } else { none }
}

fn Outliner.unsure_block(edit self, block: [Statement], tail: Text?) -> Text? {
  @is_plain = false
  was_sure = replace(edit @is_sure, false)
  outline = @block(block, tail)
  @is_sure = was_sure
  outline
}

fn Outliner.assignment(edit self, target: Target, value: Expr) -> Text? {
  match target.plain() {
    :local(name) => {
      is_option = @is_option(value)
      is_left_out = @put(name, value)
      if is_option { @variables.add(name) } else { @variables.swap_remove(name) }
      if is_left_out { return "" }

      outline = @expression(value)
      @is_plain = false
      if outline == name or (outline == "\{}" and @is_empty_dictionary(name)) {
        ""
      } else {
        "{name} = {outline}"
      }
    }
    :item(owner, key) => {
      place = @place_of(owner, key)
      if @key(key) == @fillable_key { @fillable.add(place) }
      is_left_out = if kept_or_default(value, owner, key) is some(default) {
        @is_plain = false
        @put_default(place, default)
      } else {
        @put(place, value)
      }

      if is_left_out { "" } else { "{place} = {@expression(value)}" }
    }
    else => none
  }
}

// Returns the default in `owner.get(key, default)`.
fn kept_or_default(expr: Expr, owner: Expr, key: Expr) -> read Expr? {
  :call(call) = expr.form else return none
  [first, default] = call.arguments else return none
  :attribute(other, "get" | "pop") = call.callee.form else return none
  if other.form == owner.form and first.value.form == key.form { default.value } else { none }
}

fn Outliner.is_empty_dictionary(self, variable: Str) -> Bool {
  @state.variables.get(variable) is some(Value { atoms: [:dictionary(id)] })
    and @state.heap[id].bundle == Bundle()
}

// Outlines an expression whose value is thrown away.
fn Outliner.effect(edit self, expr: Expr) -> Text {
  if entry_read_by(@state, expr) is some(read) and @removes(read) { return "" }

  @is_plain = false
  if expr.form is :call(call) and call.callee.form is :attribute(owner, method) {
    if method == "setdefault"
        and call.arguments is [key, value]
        and @put_default(@place_of(owner, key.value), value.value) {
      return ""
    }

    if method == "update" {
      added = @arguments(call.arguments, "{@expression(owner)}[", true)
      return if added.is_empty() { "" } else { "{@expression(owner)}.update({added.join(", ")})" }
    }
  }

  @expression(expr)
}

fn Outliner.place_of(edit self, owner: Expr, key: Expr) -> Text {
  "{@expression(owner)}[{@key(key)}]"
}

fn Outliner.key(edit self, key: Expr) -> Text { text_of(@state, key) else "({@expression(key)})" }

fn Outliner.is_option(self, expr: Expr) -> Bool {
  if @conversions.has(expr.id) { return true }
  if expr.form is :local(name) { return @variables.has(name) }
  entry_read_by(@state, expr) is some(read) and has_given(@entry_at(read), @option)
}

fn Outliner.entry_at(self, read: EntryRead) -> Value {
  @state.heap[read.dictionary].bundle.get(read.key)
}

// Returns whether reading or removing this entry can be left out.
fn Outliner.removes(edit self, read: EntryRead) -> Bool {
  place = "{read.variable}[{read.key}]"
  entry = @entry_at(read)
  is_gone = read.key == @option and not entry.may_be_present()
  if not (has_given(entry, @option) or is_gone or @fillable.has(place)) { return false }
  if read.is_removed { @places.swap_remove(place) }
  @moves = true
  true
}

// Returns whether putting this value in this place can be left out.
fn Outliner.put(edit self, place: Str, value: Expr) -> Bool {
  if @is_option(value) and not @is_blank {
    if entry_read_by(@state, value) is some(read) { _ = @removes(read) }
    if @is_sure { @places.add(place) }
    @hands_on = true
  } else {
    if not @fillable.has(place) { return false }
    before = @changing_calls
    _ = @expression(value)
    if @changing_calls > before and not @own.has(place) { return false }
    if @own.has(place) { @fills = true }
  }

  @moves = true
  true
}

// The same for an entry that's only set if it's missing, which leaves it less sure what's there.
fn Outliner.put_default(edit self, place: Str, value: Expr) -> Bool {
  @put(if @fillable.has(place) { place } else { "{place}?" }, value)
}

fn Outliner.expression(edit self, expr: Expr) -> Text {
  @work += 1
  match expr.form {
    :constant(constant) => constant.shown
    :local(name) if @bundles.has(name) => {
      @moves = true
      @is_plain = false
      "\{}"
    }
    :local(name) => name
    :attribute(owner, name) => "{@expression(owner)}.{name}"
    :dictionary(_) | :merge(_, _, _) => merged(@spread(expr, ""))
    :call(call) => {
      if call.callee.form == :outer("dict") { return merged(@arguments(call.arguments, "", true)) }
      if call.callee.form is :attribute(owner, method)
          and dictionary_in(@state, owner) is not none {
        if method == "copy" { return @expression(owner) }
        if changes_dictionary(method) { @changing_calls += 1 }
      }

      callee = @expression(call.callee)
      "{callee}({@arguments(call.arguments, "{callee}(", false).join(", ")})"
    }
    :sequence(parts, _) => "({parts.map(part => @expression(part)).join(", ")},)"
    :reading(parts) | :keeping(parts) if expr.operation is some(operation) =>
      "<{operation}>({parts.map(part => @expression(part)).join(", ")})"

    // Source that's been cut short can't be compared.
    else => if expr.source.ends_with("...") { "#{expr.id}" } else { expr.source }
  }
}

// A copy of a dictionary has the same outline as the original.
fn merged(parts: [Text]) -> Text {
  if parts is [part] and part.strip_prefix("**") is some(whole) {
    whole
  } else {
    "\{{parts.join(", ")}}"
  }
}

// Outlines what `**expr` adds, an entry at a time. `into` is how the places that they go to begin.
fn Outliner.spread(edit self, expr: Expr, into: Str) -> List<Text> {
  var parts = List<Text>()
  match expr.form {
    :dictionary(entries) => for entry in entries {
      behind = "{into}{parts.join(", ")}"
      parts += if entry.key is some(key) {
        @named(@key(key), entry.value, behind)
      } else {
        @spread(entry.value, behind)
      }
    }
    :merge(left, right, _) => {
      parts = @spread(left, into)
      parts += @spread(right, "{into}{parts.join(", ")}")
    }
    else => {
      outline = @expression(expr)
      if outline != "\{}" { parts.push("**{outline}") }
    }
  }

  parts
}

fn Outliner.named(edit self, name: Str, value: Expr, into: Str) -> List<Text> {
  @is_plain = false
  if @put("{into}{name}]", value) { [] } else { ["{name}={@expression(value)}"] }
}

// `are_merged` says that these are the arguments of `dict` or `update`.
fn Outliner.arguments(edit self, arguments: [Argument], into: Str, are_merged: Bool) -> List<Text> {
  last_position = arguments.find_last_where(each => each.passing is :position | :positions)
  var parts = List<Text>()
  for at, argument in arguments {
    behind = if are_merged { "{into}{parts.join(", ")}" } else { "{into}" }
    parts += match argument.passing {
      :keyword(name) => @named(name, argument.value, behind)
      :keywords => @spread(argument.value, behind)
      :position if are_merged => @spread(argument.value, behind)
      :position if at == last_position => @named("{at}", argument.value, behind)
      :position => ["{at}={@expression(argument.value)}"]
      :positions => ["*{@expression(argument.value)}"]
    }
  }

  parts
}
