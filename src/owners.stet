part of changes

// Works out whose attributes the code reads and sets, from how each owner is written.

// Returns none if it may be any object.
fn Walker.owner_of(self, expr: Expr) -> Owner? {
  if @global_named(expr) is some(meaning) {
    if meaning is :class(class) { return Owner { class, is_object: false, is_exact: true } }
    return object_of(try @project.class_made_for(meaning))
  }

  match expr.form {
    :local(name) => match try @project.function(try @frame.function).origins.get(name) {
      :receiver(role) => Owner {
        class: ClassId { file: @frame.file, index: role.class },
        is_object: role.receives == :object,
        is_exact: false,
      }
      :call_of(callee) => object_of(try @project.class_made_by(@frame.file, callee))
    }
    :attribute(object, "__class__") => Owner { ..try @owner_of(object), is_object: false }
    :call(call) => match (call.callee.form, call.arguments[..]) {
      (:outer("type"), [object]) => Owner { ..try @owner_of(object.value), is_object: false }
      (:outer("super"), [_, receiver]) => @owner_of(receiver.value)
      else => object_of(try @project.class_made_by(@frame.file, call.callee))
    }
    else => none
  }
}

fn object_of(class: ClassId) -> Owner { Owner { class, is_object: true, is_exact: true } }

// The variables of a module's top level are its globals.
fn Walker.global_named(self, expr: Expr) -> Meaning? {
  if @frame.is_top_level and expr.form is :local(name) {
    @project.meaning(@frame.file, Expr { ..expr, form: :outer(name) })
  } else {
    @project.meaning(@frame.file, expr)
  }
}

// Records `owner.name = ...`. The name is none if it's worked out as the code runs.
fn Walker.set_attribute(edit self, owner: Expr, name: Text?) {
  for thing in @evaluate(owner).things() {
    if thing is :class(class) {
      @set_on(Owner { class, is_object: false, is_exact: true }, name)
    } else if thing is :module(place) and name is some(global) {
      @changes.rebound.add(@project.member(place, global))
    }
  }

  if @global_named(owner) is not some(:module(_) | :function(_)) { @set_on(@owner_of(owner), name) }
}

fn Walker.set_on(edit self, owner: Owner?, name: Text?) {
  has_options = @frame.function is some(id) and @project.function(id).catch_all is not none
  @note_set(owner, match name {
    some("__class__" | "__bases__") => :any
    none if owner?.is_object == false and not has_options => :any
    none | some("__dict__") => :chosen
    some(written) => :named(written)
  })
}

fn Walker.note_set(edit self, owner: Owner?, attribute: Attribute) {
  @changes.settings.get_or_insert(attribute, Set()).add(owner)
}

// Follows `setattr(owner, name, value)`, `owner.__delattr__(name)` and the like.
fn Walker.call_setattr(edit self, call: Call, function: Str) {
  var operands = call.arguments.map(argument => copy argument.value)
  if call.callee.form is :attribute(receiver, _)
      and operands.size < (if function.contains("set") { 3 } else { 2 }) {
    operands.insert(0, receiver)
  }

  [owner, name, ..] = operands else return @note_set(none, :chosen)
  @set_attribute(owner, if key_of(name) is :name(text) { text } else { none })
}
