part of project

// The classes that were read, and how Python searches them for a member.

pub data ClassId { file: Size, index: Size }

// A class or one of its bases. One that wasn't read is named as it's written.
pub data Ancestor { meaning: Meaning, name: Text }

pub fn Project.class(self, id: ClassId) -> read Class { @files[id.file].module.classes[id.index] }

pub fn Project.classes(self) -> List<ClassId> {
  var all = List<ClassId>()
  for file, each in @files {
    for index in 0..each.module.classes.size { all.push(ClassId { file, index }) }
  }

  all
}

// Whether a global with this name stands for a member of a class.
pub fn is_member(global: Str) -> Bool { global.has('.') }

// Returns a class and its bases, apart from `object`, in the order that Python searches them.
pub fn Project.order(self, class: ClassId) -> [Ancestor] { @orders[class] }

pub fn classes_among(ancestors: [Ancestor]) -> List<ClassId> {
  ancestors.filter_map(each => if each.meaning is :class(id) { id } else { none })
}

// Returns the code that may make this class, or a base of it, something other than what's written.
pub fn Project.wrapper_of(self, class: ClassId) -> Wrapper? {
  for each in @order(class) {
    if each.meaning is :class(id) and @class(id).wrapped_by is some(wrapper) { return wrapper }
  }

  none
}

fn Project.add_order(edit self, id: ClassId) {
  if @orders.has(id) { return }
  @orders[id] = []  // Its bases may lead back to it.

  var bases = List<Ancestor>(), orders = List<List<Ancestor>>()
  for expr in copy @class(id).bases {
    meaning = @as_written(id.file, expr) else :unknown("{id.file}#{expr.id}", false)
    if meaning is :unknown("builtins.object", _) { continue }

    var order: List<Ancestor> = [Ancestor { meaning, name: expr.source }]
    if meaning is :class(base) {
      @add_order(base)
      order = @orders[base]
    }

    bases += order.first_items(1)
    orders.push(order)
  }

  above = if bases.size == orders.size { merged(orders + [bases]) } else { none }
  edit class = @files[id.file].module.classes[id.index]
  if above is none { class.wrapped_by = class.wrapped_by else :bases(class.name) }

  @orders[id] = [Ancestor { meaning: :class(id), name: class.name }] + (above else [])
}

// Returns the order that keeps to each of these, by Python's C3 rule, or none if they disagree.
fn merged(orders: [List<Ancestor>]) -> List<Ancestor>? {
  if orders is [only, _] { return only }

  var result = List<Ancestor>(), left = orders.filter(order => not order.is_empty())
  while not left.is_empty() {
    next = try left
      .map(order => copy order[0])
      .first_where(
        head => left.all(order => order[1..].all(later => later.meaning != head.meaning))
      )
    for edit order in left { order.retain(each => each.meaning != next.meaning) }
    left.retain(order => not order.is_empty())
    result.push(next)
  }

  result
}

// Like `meaning`, but `Outer.name` is what the body of that class gives the name.
fn Project.as_written(self, file: Size, expr: Expr) -> Meaning? {
  if @meaning(file, expr) is some(meaning) { return meaning }
  :attribute(owner, name) = expr.form else return none
  :class(outer) = try @as_written(file, owner) else return none
  @own_member(outer, name)
}

// Returns what the body of this class gives the name.
pub fn Project.own_member(self, class: ClassId, name: Str) -> Meaning? {
  var visited = Visited {}
  meaning = try @search_global(class.file, try @class(class).members.get(name), edit visited)

  // `render = Block.render` makes that function a method here too.
  if meaning is :value(file, global)
      and @definition(file, global).form is :attribute(owner, method)
      and @meaning(file, owner) is some(:class(other))
      and @class(other).members.get(method) is some(member)
      and @search_global(other.file, member, edit visited) is some(:function(id))
      and @function(id).role?.receives == :object {
    return :function(id)
  }

  meaning
}

// Reading `name` from a class, or from an `object` of the class given. With `super()`, the search
// begins `after` the class whose code it is.
pub data Lookup { class: ClassId, name: Text, object: ClassId? = none, after: ClassId? = none }

// Reading a member from an object of exactly this class.
pub fn on_object(class: ClassId, name: Str) -> Lookup { Lookup { class, name, object: class } }

pub const initializer = "__init__"

pub type Member =
  | written(Meaning)
  | unknown(Text)  // this code decides what it is
  | changeable     // a value that the files can set again
  | missing

// Returns the classes that a lookup goes through, in order.
pub fn Project.searched(self, lookup: Lookup) -> [Ancestor] {
  order = @order(lookup.class)
  after = lookup.after else return order
  at = order.find_where(each => each.meaning == :class(after)) else panic("it's in the order")
  order[at + 1..]
}

pub fn Project.inherits(self, class: ClassId, base: ClassId) -> Bool {
  @order(class).any(each => each.meaning == :class(base))
}

// Whether the search gets to the class at this position: each before it was read, and lacks the
// name.
pub spec fn Project.gets_to(self, lookup: Lookup, at: Int) -> Bool {
  0 <= at <= @searched(lookup).size and every earlier in 0..at {
    @searched(lookup)[earlier].meaning is :class(id) and @own_member(id, lookup.name) is none
  }
}

// Returns what a lookup finds when the code runs.
pub fn Project.find(self, lookup: Lookup) -> Member {
  // No override is passed over, and nor is a base that wasn't read.
  claim if result is :written(found) {
    any at in 0..@searched(lookup).size {
      @gets_to(lookup, at)
        and @searched(lookup)[at].meaning is :class(id)
        and @own_member(id, lookup.name) == found
    }
  }

  claim if result == :missing { @gets_to(lookup, @searched(lookup).size) }

  // Nothing is taken as written if the class or a base may be something else, or it may have
  // changed.
  claim if result is :written(_) | :missing {
    every each in @order(lookup.class) {
      if each.meaning is :class(id) { @class(id).wrapped_by is none }
    }
  }

  claim if result is :written(:function(_)) { not @may_be_set(lookup, true) }
  claim if result is :written(found) and found is not :function(_) {
    not @changed.has(found) and not @may_be_set(lookup, false)
  }

  if @wrapper_of(lookup.class) is some(wrapper) { return :unknown(wrapper.text()) }

  for at, each in @searched(lookup) {
    invariant @gets_to(lookup, at)

    :class(id) = each.meaning else return :unknown(each.name)
    meaning = @own_member(id, lookup.name) else continue
    is_bound_again =
      meaning is :unknown(global, _) and @class(id).members.get(lookup.name) == global
    return if is_bound_again { :changeable } else { @unless_replaced(lookup, meaning) }
  }

  if @may_be_set(lookup, true) { :changeable } else { :missing }
}

fn Project.unless_replaced(self, lookup: Lookup, take meaning: Meaning) -> Member {
  if meaning is :function(id) {
    function = @function(id)
    other = Wrapper.redefinition(function.name)
    if function.wrapped_by == other or @may_be_set(lookup, true) { return :unknown(other.text()) }
  } else if @changed.has(meaning) or @may_be_set(lookup, false) {
    return :changeable
  }

  :written(meaning)
}

// Returns what's written for a lookup, even if something else may take its place.
pub fn Project.written(self, lookup: Lookup) -> Meaning? {
  for each in @searched(lookup) {
    if each.meaning is :class(id) and @own_member(id, lookup.name) is some(meaning) {
      return meaning
    }
  }

  none
}

pub fn Project.written_method(self, lookup: Lookup) -> FunctionId? {
  if @written(lookup) is some(:function(id)) { id } else { none }
}
