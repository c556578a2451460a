part of trace

// Follows options into classes. All that's known of an object is its class.

// Returns the search that reading `name` makes, if this is a class, an object or a `super()`.
fn lookup_on(owner: Atom, name: Str) -> Lookup? {
  match owner.plain() {
    :class(class) => Lookup { class, name }
    :object(class, _) => on_object(class, name)
    :parent(start) => Lookup { ..start, name }
    else => none
  }
}

// Returns the class that this value is sure to be an object of.
fn class_of(value: Value) -> ClassId? {
  :object(class, _) = try value.atoms.first() else return none
  if value.atoms.all(atom => atom is :object(other, _) and other == class) { class } else { none }
}

// Whether the owner of this attribute has had one known class, on every path and every turn of a
// loop. If not, that's recorded, so that the next trace doesn't follow the first of them either.
fn Tracer.is_certain(edit self, owner: Value, attribute: Expr) -> Bool {
  class = class_of(owner)
  if not @defining.is_empty() or owner.atoms is [:dictionary(_)] { return class is not none }

  site = Site { function: @frame.function, node: :code(attribute.id) }
  if @frame.owners.get_or_insert(attribute.id, class) != class
      or (class is none and owner.atoms.any(atom => atom is :object(_, _))) {
    @trace.uncertain.add(site)
  }

  class is not none and not @trace.uncertain.has(site) and not @watch.uncertain.has(site)
}

fn Tracer.member(
  edit self,
  edit state: State,
  lookup: Lookup,
  expr: Expr,
  is_called: Bool,
) -> Value {
  if lookup.name == "__class__" and lookup.object is some(class) { return only(:class(class)) }

  match @project.find(lookup) {
    :written(meaning) if meaning is not :function(_) =>
      return @class_value(edit state, lookup, meaning, expr)
    :changeable if not is_called => return only(:external(expr.source, false))
    else => {}
  }

  // A decorator may have made a property of it, unless it takes options. `x[key]` isn't followed.
  is_method = not lookup.name.ends_with("item__")
    and @project.written_method(lookup) is some(id)
    and (@project.function(id).wrapped_by is none or @project.function(id).catch_all is not none)
  if is_called or is_method { only(:member(lookup)) } else { unknown(expr) }
}

fn Tracer.class_value(
  edit self,
  edit state: State,
  lookup: Lookup,
  meaning: Meaning,
  expr: Expr,
) -> Value {
  // A base that wasn't read may make something else of `Color.RED`, as Enum does.
  is_inside = lookup.object is not none
    or (@own_class() is some(own) and @project.inherits(lookup.class, own))
  if not is_inside and @project.order(lookup.class).any(each => each.meaning is not :class(_)) {
    return only(:external(expr.source, false))
  }

  value = @value_of(edit state, meaning, expr.source)
  if value.atoms.any(atom => @may_be_descriptor(atom)) { unknown(expr) } else { value }
}

// Whether reading this from a class may give something else, as a function gives a bound method.
fn Tracer.may_be_descriptor(self, atom: Atom) -> Bool {
  atom is :function(_) | :member(_)
    or (atom is :object(class, _) and @project.find(on_object(class, "__get__")) != :missing)
}

// Returns the result of `type(x)` or `super(Class, x)`, if the class of x is known.
fn Tracer.about_class(self, builtin: Str, arguments: Arguments) -> Atom? {
  match (builtin, arguments.positional[..]) {
    ("builtins.type", [Value { atoms: [one] }]) if one.plain() is :object(class, _) => :class(class)
    // A page's method is checked for the class that it's written in.
    ("builtins.super", [Value { atoms: [:class(class)] }, _])
      if @is_on_page() and @own_class() == class =>
        :parent(Lookup { ..on_object(class, ""), after: class })
    ("builtins.super", [Value { atoms: [:class(after)] }, Value { atoms: [receiver] }]) => {
      start = try lookup_on(receiver, "")
      if @project.inherits(start.class, after) { :parent(Lookup { ..start, after }) } else { none }
    }
    else => none
  }
}

// Names what a call runs: a method by the class it's written in, and anything else as it's written.
fn Tracer.name_of(self, callee: Value, expr: Expr) -> Text {
  lookup = match callee.atoms {
    [:class(class)] => on_object(class, initializer)
    [:member(lookup)] => lookup
    else => return @base_called_by(expr) else expr.source
  }

  match @project.find(lookup) {
    :written(:function(id)) => @project.function(id).name
    :unknown(code) => code
    else => expr.source
  }
}

// Returns the `forms.Field` in `forms.Field.__init__`, if it's a base of this method's class.
fn Tracer.base_called_by(self, callee: Expr) -> Text? {
  :attribute(owner, _) = callee.form else return none
  (try @project.order(try @own_class()).first_where(each => each.name == owner.source)).name
}

// Returns the class that the function being traced is written in.
fn Tracer.own_class(self) -> ClassId? {
  ClassId { file: @frame.function.file, index: (try @project.function(@frame.function).role).class }
}

fn Tracer.make(
  edit self,
  edit state: State,
  class: ClassId,
  arguments: Arguments,
  calling: Calling,
) -> Value fails Raised {
  _ = @apply_one(edit state, :member(on_object(class, initializer)), arguments, calling)
  is_certain = @project.wrapper_of(class) is none
  only(if is_certain { :object(class, calling.source) } else { :computed(calling.source) })
}

fn Tracer.call_member(
  edit self,
  edit state: State,
  lookup: Lookup,
  take arguments: Arguments,
  calling: Calling,
) -> Value fails Raised {
  // Every option that's given by keyword to a method that can't be followed is recorded as reaching
  // it.
  claim if not old @frame.exceptions.is_raising and (old @project).find(lookup) is :unknown(code) {
    succeeds and is_handed_over(@trace.uses, (old arguments).keywords, code)
  }

  project = @project
  match project.find(lookup) {
    :written(:function(id)) => {
      function = project.function(id)
      if receiver_of(function, lookup) is some(receiver) {
        arguments.positional.insert(0, only(receiver))
        if function.parameters is [first, ..] { @receivers.add(first.name) }
      }

      @call_function(edit state, id, arguments, calling)
    }
    :unknown(code) => @call_unknown(edit state, arguments, Calling { ..calling, name: code })
    :missing if lookup.name == initializer =>
      @call_empty_initializer(state, arguments, lookup.object is not none)
    else => @call_unknown(edit state, arguments, calling)
  }
}

// Returns what Python passes to a method before the call's own arguments.
fn receiver_of(function: Function, lookup: Lookup) -> Atom? {
  match function.role?.receives else :object {
    :object => :object(try lookup.object, "self")
    :class => :class(lookup.class)
    :nothing => none
  }
}

// How many of a function's parameters are a `self` or a `cls`.
fn receiver_count(function: Function) -> Size {
  if function.role?.receives is some(:object | :class) { 1 } else { 0 }
}

// Calls the `__init__` of `object`, which refuses any argument but its `self`.
fn Tracer.call_empty_initializer(
  edit self,
  state: State,
  arguments: Arguments,
  is_bound: Bool,
) -> Value fails Raised {
  @note_names(arguments.keywords)
  for _, value in arguments.keywords.entries { @note_clash(value, :unexpected, "object.__init__") }

  @may_raise(state)
  if arguments.positional.size > (if is_bound { 0 } else { 1 })
      or arguments.keywords.entries.any((_, value) => not value.may_be_absent()) {
    fail Raised {}
  }

  python_none()
}
