part of project

// Decides whether the files can set a member of a class again, on the class or on an object.

// What's known of the owner of an attribute. Unless it's exact, it may also have any class that
// inherits from this one, as `self` and `cls` may. Where it's optional, none is any object.
pub data Owner { class: ClassId, is_object: Bool, is_exact: Bool }

pub type Attribute =
  | named(Text)
  | chosen  // by a caller, so it's any value, but only a method whose name the files spell
  | any

fn Project.may_be_set(self, lookup: Lookup, is_method: Bool) -> Bool {
  // Python only looks for a method such as `__init__` on the class.
  on_objects = not (is_method and lookup.name.starts_with("__"))
  @is_set(:named(lookup.name), lookup, on_objects)
    or @is_set(:any, lookup, on_objects)
    or ((not is_method or @words.has(lookup.name)) and @is_set(:chosen, lookup, on_objects))
}

fn Project.is_set(self, attribute: Attribute, lookup: Lookup, on_objects: Bool) -> Bool {
  owners = @settings.get(attribute) else return false
  object = Owner { class: lookup.class, is_object: true, is_exact: true }
  if on_objects and (owners.has(none) or owners.has(object)) { return true }

  for class in classes_among(@order(lookup.class)) {
    heirs = Owner { class, is_object: false, is_exact: false }
    if owners.has(heirs) or (on_objects and owners.has(Owner { ..heirs, is_object: true })) {
      return true
    }
  }

  // What's set on a base is hidden by a nearer class that has the member.
  for class in classes_among(@searched(lookup)) {
    if owners.has(Owner { class, is_object: false, is_exact: true }) { return true }
    if @class(class).members.has(lookup.name) { break }
  }

  false
}

// Returns the class of a global that's defined as a new object, as in `card = Card()`.
pub fn Project.class_made_for(self, global: Meaning) -> ClassId? {
  :value(file, name) = global else return none
  :call(call) = @definition(file, name).form else return none
  @class_made_by(file, call.callee)
}

// Returns the class of the result, if calling this global is sure to make an object.
pub fn Project.class_made_by(self, file: Size, callee: Expr) -> ClassId? {
  :class(id) = try @meaning(file, callee) else return none
  if @wrapper_of(id) is none { id } else { none }
}
