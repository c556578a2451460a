part of changes

// Works out whose attributes the code reads and sets, from how each owner is written.

fn Walker.add_class(edit self, class: ClassId) {
  project = @project
  @bodies[FunctionId { file: class.file, index: project.class(class).body }] = class
  for base in classes_among(project.order(class)) { @heirs.get_or_insert(base, []).push(class) }
  for name, _ in project.class(class).members {
    match project.own_member(class, name) else continue {
      :function(id) => @note_receiver(id, class)
      value => @class_values.get_or_insert(name, []).push(value)
    }
  }
}

// Records that a method may get an object of this class for its `self`.
fn Walker.note_receiver(edit self, method: FunctionId, class: ClassId) {
  role = @project.function(method).role else return
  home = ClassId { file: method.file, index: role.class }
  if not @project.inherits(class, home) { @lenders.add(home) }
}

// Returns none if it may be any object.
fn Walker.owner_of(self, expr: Expr) -> Owner? {
  if @global_named(expr) is some(meaning) {
    if meaning is :class(class) { return Owner { class, is_object: false, is_exact: true } }
    return object_of(try @project.class_made_for(meaning))
  }

  match expr.form {
    :local(name) => match try @project.function(try @frame.function).origins.get(name) {
      :receiver(role) => {
        class = ClassId { file: @frame.file, index: role.class }
        if @lenders.has(class) { return none }
        Owner { class, is_object: role.receives == :object, is_exact: false }
      }
      :call_of(callee) => object_of(try @project.class_made_by(@frame.file, callee))
    }
    :attribute(object, "__class__") => Owner { ..try @owner_of(object), is_object: false }
    :call(call) => match (call.callee.form, call.arguments[..]) {
      (:outer("type"), [object]) => Owner { ..try @owner_of(object.value), is_object: false }
      (:outer("super"), [_, receiver]) => @owner_of(receiver.value)
      else => object_of(try @project.class_made_by(@frame.file, call.callee))
    }
    else => none
  }
}

fn object_of(class: ClassId) -> Owner { Owner { class, is_object: true, is_exact: true } }

// The variables of a module's top level are its globals.
fn Walker.global_named(self, expr: Expr) -> Meaning? {
  if @frame.is_top_level and expr.form is :local(name) {
    @project.meaning(@frame.file, Expr { ..expr, form: :outer(name) })
  } else {
    @project.meaning(@frame.file, expr)
  }
}

// Returns each member that this owner may find under a name.
fn Walker.members_of(self, owner: Owner, name: Str, after: ClassId? = none) -> List<Meaning> {
  classes: List<ClassId> = if owner.is_exact { [owner.class] } else { @heirs[owner.class] }
  found = classes.filter_map(class => {
    if after is some(start) and not @project.inherits(class, start) { return none }
    @project.written(Lookup { class, name, after })
  })

  Set.of(found).keys()
}

// Returns the class in `super(Class, self)`.
fn Walker.class_before(self, expr: Expr) -> ClassId? {
  :call(Call { callee, arguments: [first, _], .. }) = expr.form else return none
  if callee.form != :outer("super") { return none }
  if first.value.form is :class(index, _) {
    ClassId { file: @frame.file, index }
  } else {
    @owner_of(first.value)?.class
  }
}

// Returns the values of classes that an attribute may be, or a variable in a class's body.
fn Walker.members_read_by(edit self, expr: Expr) -> References {
  match expr.form {
    :attribute(owner, name) => @values_of(owner, name)
    :local(name)
      if @frame.function is some(id)
        and @bodies.get(id) is some(class)
        and @project.own_member(class, name) is some(meaning) => @value_of(meaning)
    else => References()
  }
}

fn Walker.values_of(edit self, owner: Expr, name: Str) -> References {
  var value = References()
  if not @class_values.has(name) { return value }

  members = if @owner_of(owner) is some(known) {
    @members_of(known, name, @class_before(owner))
  } else {
    copy @class_values[name]
  }

  for member in members {
    if member is not :function(_) { value.include(@value_of(member)) }
  }

  value
}

fn Walker.call_getattr(edit self, owner: Expr, attribute: Expr) -> References {
  if key_of(attribute) is :name(name) { @values_of(owner, name) } else { References() }
}

// Follows a call that makes an object, or that of a method whose owner is known. Otherwise it
// returns none. `value` is what the callee may be.
fn Walker.call_on_class(edit self, call: Call, value: References, passed: Passed) -> References? {
  callee = call.callee
  var methods = List<(Meaning, Bool)>()  // and whether each is called on an object
  var made =
    value.things().filter_map(thing => if thing is :class(class) { object_of(class) } else { none })
  if @owner_of(callee) is some(class) and not class.is_object { made.push(class) }
  for owner in made {
    methods += @members_of(owner, initializer).map(each => (copy each, true))
  }

  if callee.form is :attribute(left, name) and @owner_of(left) is some(owner) {
    methods += @members_of(owner, name, @class_before(left))
      .map(each => (copy each, owner.is_object))
  }

  if methods.is_empty() { return none }
  var result = References()
  for (method, is_on_object) in methods {
    :function(id) = method else continue
    receives = @project.function(id).role?.receives else :object
    if receives == :object
        and not is_on_object
        and call.arguments is [first, ..]
        and @owner_of(first.value) is some(object) {
      @note_receiver(id, object.class)
    }

    result.include(
      @enter_method(id, passed, receives == :class or (receives == :object and is_on_object))
    )
  }

  result
}

// Any code may get a class's table from a method or a property that returns it.
fn Walker.store_results(edit self) {
  for name, ids in copy @methods {
    for id in ids {
      result = @enter(id, Passed {}).of_classes()
      @store(:result(name), result)
      if @project.function(id).wrapped_by is not none { @store(:shared_attribute(name), result) }
    }
  }
}

// A call that's made for its effects may change a class's table, just as it may a global one.
fn Walker.lend_members(edit self, call: Call) {
  if call.callee.form is :attribute(_, method) and is_mutator(method) { return }
  is_in_function = not @frame.is_top_level and @frame.function is some(id) and not @bodies.has(id)
  for argument in if is_in_function { call.arguments.first_items(1) } else { call.arguments[..] } {
    if argument.passing is :position | :keyword(_) {
      lent = @members_read_by(argument.value)
      @note_change(lent)
    }
  }
}

// Records `owner.name = ...`. The name is none if it's worked out as the code runs.
fn Walker.set_attribute(edit self, owner: Expr, name: Text?) {
  for thing in @evaluate(owner).things() {
    if thing is :class(class) {
      @set_on(Owner { class, is_object: false, is_exact: true }, name)
    } else if thing is :module(place) and name is some(global) {
      @changes.rebound.add(@project.member(place, global))
    }
  }

  if @global_named(owner) is not some(:module(_) | :function(_)) { @set_on(@owner_of(owner), name) }
}

fn Walker.set_on(edit self, owner: Owner?, name: Text?) {
  has_options = @frame.function is some(id) and @project.function(id).catch_all is not none
  @note_set(owner, match name {
    some("__class__" | "__bases__") => :any
    none if owner?.is_object == false and not has_options => :any
    none | some("__dict__") => :chosen
    some(written) => :named(written)
  })
}

fn Walker.note_set(edit self, owner: Owner?, attribute: Attribute) {
  @changes.settings.get_or_insert(attribute, Set()).add(owner)
}

// Follows `setattr(owner, name, value)`, `owner.__delattr__(name)` and the like.
fn Walker.call_setattr(edit self, call: Call, function: Str) {
  var operands = call.arguments.map(argument => copy argument.value)
  if call.callee.form is :attribute(receiver, _)
      and operands.size < (if function.contains("set") { 3 } else { 2 }) {
    operands.insert(0, receiver)
  }

  [owner, name, ..] = operands else return @note_set(none, :chosen)
  @set_attribute(owner, if key_of(name) is :name(text) { text } else { none })
}
