// Finds the tables and the attributes that the functions in the project can change. It walks
// through each of them, and again for each call that hands it a table. Every test is taken to go
// either way.
part owners

import ./references { Reference, References, Key, just }
import ./mutators { is_mutator }
import ./project {
  Attribute, ClassId, FunctionId, Lookup, Meaning, Owner, Project, classes_among, initializer,
}
import ./syntax { Argument, Arm, Call, Expr, Statement, Target }
import ./trace

// The walk has to end, so a call past these limits is taken to change every table that it gets.
const max_layers = 500
const max_walks = 64  // of one function, with one table

type Variables = Map<Text, References>
type Start = List<(Text, Reference)>  // the variables with which a call begins

// A call's arguments, as the tuple and the dictionary that `*` and `**` would collect.
data Passed { positions: References = References(), keywords: References = References() }

pub data Changes {
  tables: Set<Meaning> = Set(),
  rebound: Set<Meaning> = Set(),  // the globals that are set again as a module's attribute
  settings: Map<Attribute, Set<Owner?>> = Map(),
}

// Somewhere that one function can leave a table for another. Objects aren't told apart, so each of
// these goes by its name alone.
type Store =
  | global(Text)
  | attribute(file: Size, Text)  // of any object, as that file sets and reads it
  | shared_attribute(Text)       // the same for every file, which only has the tables of classes
  | result(method: Text)         // the same for what any method with this name returns

type Frame {
  file: Size,
  function: FunctionId? = none,
  variables: Variables = Map(),
  assigned: Variables = Map(),  // all that they've been since the innermost loop or `try` began
  result: References = References(),
  produced: References = References(),  // by a `yield`, or by the turns of a comprehension
  defining: Meaning? = none,            // the global whose definition this is
  is_top_level: Bool = false,
}

type Walker {
  project: read Project,
  frame: Frame = Frame { file: 0 },
  layers: Int = 0,
  changes: Changes = Changes {},
  globals: Map<Meaning, References> = Map(),
  methods: Map<Text, List<FunctionId>> = Map(),
  heirs: Map<ClassId, List<ClassId>> = Map(),  // each class, and all that inherit from it
  lenders: Set<ClassId> = Set(),  // those whose methods are used on objects of an unrelated class
  bodies: Map<FunctionId, ClassId> = Map(),
  class_values: Map<Text, List<Meaning>> = Map(),  // the members with each name, apart from methods
  stored: Map<Store, References> = Map(),
  captured: Map<FunctionId, Variables> = Map(),  // what each nested function can see around it
  results: Map<(FunctionId, Meaning?), Map<Start, References>> = Map(),
}

pub fn of(project: Project) -> Changes {
  var walker = Walker { project }
  for file, each in project.files {
    for (name, index) in each.module.methods {
      walker.methods.get_or_insert(name, []).push(FunctionId { file, index })
    }
  }

  for class in project.classes() { walker.add_class(class) }

  // One function may store a table where an earlier one looked for it.
  loop {
    (stored, lenders) = (copy walker.stored, walker.lenders.size)
    for file, each in project.files {
      for index in 0..each.module.functions.size {
        _ = walker.enter(FunctionId { file, index }, Passed {})
      }
    }

    walker.store_results()
    if walker.stored == stored and walker.lenders.size == lenders { return walker.changes }
    walker.results.clear()
    walker.globals.clear()
  }
}

fn include(edit variables: Variables, others: Variables) {
  for name, value in others { variables.get_or_insert(name, References()).include(value) }
}

// Moves a tuple's items along by `count` places, which is none if it isn't known.
fn shifted(items: References, count: Int?) -> References {
  items.rekeyed(key => {
    (:position(at), some(by)) = (key, count) else return Key.any
    if at + by < 0 { none } else { Key.position(at + by) }
  })
}

fn key_of(expr: Expr) -> Key {
  :constant(constant) = expr.form else return :any
  if constant.kind is :text(name) { return :name(name) }
  if constant.shown.to_int() is some(at) and at >= 0 { :position(at) } else { :any }
}

fn Walker.enter(edit self, id: FunctionId, passed: Passed) -> References {
  project = @project
  function = project.function(id)
  outer = replace(edit @frame, Frame { file: id.file, variables: @captured.get(id) else Map() })
  var left = copy passed
  for parameter in function.parameters {
    var value = if parameter.default is some(default) { @evaluate(default) } else { References() }
    if parameter.by_position {
      value.include(left.positions.part(:position(0)))
      left.positions = shifted(left.positions, -1)
    }

    if parameter.by_name {
      value.include(left.keywords.part(:name(parameter.name)))
      left.keywords.put(:name(parameter.name), References())
    }

    @set(parameter.name, value)
  }

  if function.extra_positions is some(name) { @set(name, left.positions) }
  if function.catch_all is some(name) { @set(name, left.keywords) }

  // Each table is followed by itself, as there are far more sets of them than tables.
  given = replace(edit @frame, outer).variables
  tables = Set.of(given.values().flat_map(value => value.tables()))
  var result = if tables.is_empty() { @walk(id, given, none) } else { References() }
  for global in tables { result.include(@walk(id, given, global)) }
  result
}

// Walks through a function, with no table in its variables but the one that's `followed`.
fn Walker.walk(edit self, id: FunctionId, given: Variables, followed: Meaning?) -> References {
  var start = Start(), variables = Variables()
  for name, value in given {
    own = value.without_tables_but(followed)
    start += own.all.map(each => (copy name, copy each))
    if not own.is_empty() { variables[name] = own }
  }

  // The same call again, whether it's finished or still going on, can show nothing new.
  edit results = @results.get_or_insert((id, followed), Map())
  if results.get(start) is some(result) { return result }
  if @layers >= max_layers or results.size >= max_walks {
    if followed is some(global) { @changes.tables.add(global) }
    return References()
  }

  results[start] = References()
  project = @project
  is_top_level = id.index == project.files[id.file].module.functions.size - 1
  outer = replace(edit @frame, Frame { file: id.file, function: id, variables, is_top_level })
  @layers += 1
  @run(project.function(id).body)
  @layers -= 1
  frame = replace(edit @frame, outer)
  result = frame.result.or_else(frame.produced)
  @results[(id, followed)][start] = result
  result
}

fn Walker.set(edit self, name: Str, value: References) {
  if value.is_empty() {
    @frame.variables.swap_remove(name)
  } else {
    @frame.variables[name] = value
    @frame.assigned.get_or_insert(name, References()).include(value)
  }
}

fn Walker.run(edit self, block: [Statement]) {
  for statement in block {
    match statement {
      :evaluate(expr) => {
        value = @evaluate(expr)
        if expr.operation == :delete { @assign(:attribute(expr), References()) }
        if expr.form is :call(call) { @lend_members(call) }
        if expr.form is :keeping(_) { @frame.produced.include(value) }
        if expr.form is :draining(_) { @frame.produced.include(value.under(:any)) }
      }
      :assign(targets, expr) => {
        value = @evaluate(expr)
        for target in targets { @assign(target, value) }
      }
      :delete(container, key) => @assign(:item(container, key), References())
      :leave(expr) => {
        value = @evaluate(expr)
        @frame.result.include(value)
      }
      :throw(parts) => _ = @any_of(parts)
      :branch(arms, otherwise) => @run_branch(arms, otherwise)
      :for_each(each) => {
        item = @evaluate(each.over).part(:any)
        @run_loop(walker => {
          walker.assign(each.target, item)
          walker.run(each.body)
        })

        @run_beside(@frame.variables, each.otherwise)
      }
      :repeat(arm, otherwise) => {
        @run_loop(walker => walker.run_branch([arm], []))
        @run_beside(@frame.variables, otherwise)
      }
      :attempt(attempt) => {
        during = @variables_during(walker => {
          failing = walker.variables_during(inner => inner.run(attempt.body))
          walker.run(attempt.otherwise)
          for handler in attempt.handlers { walker.run_beside(failing, handler) }
        })

        if not attempt.cleanup.is_empty() { @frame.variables = during }
        @run(attempt.cleanup)
      }
      :stop | :skip => {}
    }

    // This path doesn't get to the code that follows.
    if statement is :leave(_) | :throw(_) | :stop | :skip { @frame.variables.clear() }
  }
}

// Runs a block on a path of its own, which then joins this one.
fn Walker.run_beside(edit self, take start: Variables, block: [Statement]) {
  others = replace(edit @frame.variables, start)
  @run(block)
  include(edit @frame.variables, others)
}

fn Walker.run_branch(edit self, arms: [Arm], otherwise: [Statement]) {
  for arm in arms { _ = @evaluate(arm.test) }
  start = copy @frame.variables
  @run(otherwise)
  for arm in arms { @run_beside(start, arm.body) }
}

// Goes round until no variable can take a new value. The loop may be left at any point.
fn Walker.run_loop(edit self, turn: fn(edit Walker)) {
  loop {
    before = copy @frame.variables
    @frame.variables = @variables_during(turn)
    if @frame.variables == before { return }
  }
}

// Runs some code, and returns all that the variables may be at any point in it.
fn Walker.variables_during(edit self, code: fn(edit Walker)) -> Variables {
  outer = replace(edit @frame.assigned, copy @frame.variables)
  code(edit self)
  during = replace(edit @frame.assigned, outer)
  include(edit @frame.assigned, during)
  during
}

fn Walker.assign(edit self, target: Target, value: References) {
  match target {
    :local(name) | :shared(name) => {
      @set(name, value)
      if @is_rebound_global(name) { @store(:global(name), value) }
    }
    :item(container, key) => {
      _ = @evaluate(key)
      var owner = @evaluate(container)
      @note_change(owner)
      owner.put(key_of(key), value)
      if container.form is :local(name) { @set(name, owner) }
      @store_in(container, value.under(key_of(key)))
    }
    :several(targets) => {
      is_exact = targets.all(inner => inner is not :several(_))  // `*rest` looks like a tuple.
      for at, inner in targets {
        @assign(inner, value.part(if is_exact { :position(at) } else { :any }))
      }
    }
    :attribute(place) => {
      _ = @evaluate(place)
      if place.form is :attribute(owner, name) { @set_attribute(owner, name) }
      @store_in(place, value)
    }
    :elsewhere(name) => @store(:global(name), value)
    :stored(inner, _) => @assign(inner, value)
  }
}

fn Walker.is_rebound_global(self, name: Str) -> Bool {
  @frame.is_top_level
    and @project.files[@frame.file].module.globals.get(name)?.binding is some(:unknown(_))
}

// Records what's been put in a place that other functions can see.
fn Walker.store_in(edit self, place: Expr, added: References) {
  match place.form {
    :outer(name) => @store(:global(name), added)
    :local(name) if @frame.is_top_level => @store(:global(name), added)
    :attribute(_, name) => {
      @store(:attribute(@frame.file, name), added)
      @store(:shared_attribute(name), added.of_classes())  // A class's heirs may be in other files.
    }
    else => {}
  }
}

fn Walker.store(edit self, take store: Store, added: References) {
  if not added.tables().is_empty() { @stored.get_or_insert(store, References()).include(added) }
}

fn Walker.stored_in(self, store: Store) -> References { @stored.get(store) else References() }

// A comprehension that fills a table in as it defines it hasn't changed it.
fn Walker.note_change(edit self, value: References) {
  for thing in value.things() {
    if thing is :attributes(owner) { @note_set(owner, :chosen) }
    if thing is :table(global) and global != @frame.defining { @changes.tables.add(global) }
  }
}

fn Walker.any_of(edit self, parts: [Expr]) -> References {
  var value = References()
  for part in parts { value.include(@evaluate(part)) }
  value
}

// A container that's made in a global's definition is that table, or a part of it.
fn Walker.made(self, take entries: References) -> References {
  if @frame.defining is some(global) { entries.or_else(just(:table(global))) } else { entries }
}

fn Walker.value_of(edit self, meaning: Meaning) -> References {
  match meaning {
    :function(id) => just(:function(id))
    :class(id) => just(:class(id))
    :module(place) => just(:module(place))
    :unknown(name, _) | :either(name, _) => @stored_in(:global(name))
    :value(file, name) => {
      if @globals.get(meaning) is some(value) { return value }
      @globals[meaning] = References()  // Its definition may lead back to it.
      project = @project
      outer = replace(edit @frame, Frame { file, defining: meaning })
      value = @evaluate(project.definition(file, name)).or_else(@stored_in(:global(name)))
      @frame = outer
      @globals[meaning] = value
      value
    }
  }
}

fn Walker.evaluate(edit self, expr: Expr) -> References {
  if @project.meaning(@frame.file, expr) is some(meaning) { return @value_of(meaning) }

  match expr.form {
    :constant(_) => References()
    :outer(_) | :imported(_) => panic("a global always has a meaning")
    :local(name) => {
      value = copy @frame.variables.get(name) else References()
      if not @frame.is_top_level { return value.or_else(@members_read_by(expr)) }
      if @is_rebound_global(name) { return value }
      value.or_else(@evaluate(Expr { ..expr, form: :outer(name), operation: none }))
    }
    :attribute(owner, name) => {
      value = @evaluate(owner)
      own = if name == "__dict__" {
        just(:attributes(@owner_of(owner)))
      } else {
        @members_read_by(expr)
      }

      @attribute(value, name).or_else(own)
    }
    :item(container, key) => {
      _ = @evaluate(key)
      @evaluate(container).part(key_of(key))
    }
    :call(call) => if expr.joining == :set { @made(@call(call)) } else { @call(call) }
    :dictionary(entries) => {
      var value = References()
      for entry in entries {
        inner = @evaluate(entry.value)
        if entry.key is some(key) {
          _ = @evaluate(key)
          value.put(key_of(key), inner)
        } else {
          value.include(inner.shallow_copy())
        }
      }

      @made(value)
    }
    :merge(left, right, is_in_place) => {
      value = @evaluate(left).or_else(@evaluate(right).shallow_copy())
      if not is_in_place { return @made(value.shallow_copy()) }
      @note_change(value)
      value
    }
    :sequence(items, is_tuple) => {
      var value = References()
      for at, item in items { value.include(@evaluate(item).under(:position(at))) }
      if is_tuple { value } else { @made(value) }
    }
    :keeping([left, right]) if expr.operation is some(:in_place(_)) => {
      value = @evaluate(left).or_else(shifted(@evaluate(right), none))
      @note_change(value)
      value
    }
    :keeping(parts) => @made(@any_of(parts).under(:any))
    :class(index, parts) => {
      _ = @any_of(parts)
      just(:class(ClassId { file: @frame.file, index }))
    }
    :nested(index, parts) => {
      id = FunctionId { file: @frame.file, index }
      for part in parts {
        value = @evaluate(part)
        :local(name) = part.form else continue
        @captured.get_or_insert(id, Map()).get_or_insert(name, References()).include(value)
      }

      _ = @enter(id, Passed {})
      just(:function(id))
    }
    :logic(parts, _) => @any_of(parts)
    :choice(test, sides) => {
      _ = @evaluate(test)
      @any_of(sides)
    }
    :naming(target, inner) => {
      value = @evaluate(inner)
      @assign(target, value)
      value
    }
    :block(statements, result) => @produced_by(statements).or_else(@evaluate(result))
    :generator(each, _) => @produced_by([:for_each(each)])
    :draining(items) => @evaluate(items).part(:any)
    :compare(_, left, right) => @only_read([left, right])
    :negation(inner) => @only_read([inner])
    :reading(parts) => if expr.joining == :sum {
      @made(@only_read(parts))
    } else {
      @only_read(parts)
    }
  }
}

fn Walker.produced_by(edit self, loops: [Statement]) -> References {
  outer = replace(edit @frame.produced, References())
  @run(loops)
  @made(replace(edit @frame.produced, outer))
}

fn Walker.only_read(edit self, parts: [Expr]) -> References {
  _ = @any_of(parts)
  References()
}

fn Walker.attribute(edit self, owner: References, name: Str) -> References {
  if is_mutator(name) { @note_change(owner) }
  var value = @stored_in(:attribute(@frame.file, name))
  value.include(@stored_in(:shared_attribute(name)))
  for thing in owner.things() {
    if thing is :module(place) { value.include(@value_of(@project.member(place, name))) }
  }

  value
}

fn Walker.call(edit self, call: Call) -> References {
  var owner = References()
  callee = if call.callee.form is :attribute(left, method) {
    owner = @evaluate(left)
    @attribute(owner, method)
  } else {
    @evaluate(call.callee)
  }

  passed = @passed(call.arguments)
  if callee.things().any(thing => thing is :function(_)) { return @apply(callee, passed) }

  known = @call_on_class(call, callee, passed)
  :attribute(_, name) | :outer(name) | :local(name) =
    call.callee.form else return known else References()
  result = @call_builtin(call, name, owner, passed)
  result.or_else(known else @call_by_name(name, passed))
}

// Where an object's class isn't known, a global table is only followed into a method if no other
// has its name. A class's table is followed into each of them, unless a dictionary has one too.
fn Walker.call_by_name(edit self, name: Str, take passed: Passed) -> References {
  count = @methods.get(name)?.size else return References()
  if count > 1 {
    if is_mutator(name) or not trace.changes_dictionary(name) { return References() }
    passed = Passed {
      positions: passed.positions.of_classes(),
      keywords: passed.keywords.of_classes(),
    }
  }

  var result = @stored_in(:result(name))
  if not passed.may_change() { return result }
  for id in copy @methods[name] {
    is_static = @project.function(id).role?.receives == :nothing
    result.include(@enter_method(id, passed, not is_static))
  }

  result
}

fn Passed.may_change(self) -> Bool {
  @positions.or_else(@keywords).all.any(each => each.thing is not :function(_) | :module(_))
}

fn Walker.enter_method(edit self, id: FunctionId, passed: Passed, is_bound: Bool) -> References {
  @enter(id, Passed {
    positions: shifted(passed.positions, if is_bound { 1 } else { 0 }),
    keywords: copy passed.keywords,
  })
}

fn Walker.apply(edit self, callee: References, passed: Passed) -> References {
  var result = References()
  for thing in callee.things() {
    if thing is :function(id) { result.include(@enter(id, passed)) }
  }

  result
}

fn Walker.passed(edit self, arguments: [Argument]) -> Passed {
  var passed = Passed {}, count: Int? = 0
  for argument in arguments {
    value = @evaluate(argument.value)
    match argument.passing {
      :position => passed.positions.include(shifted(value.under(:position(0)), count))
      :positions => passed.positions.include(shifted(value, count))
      :keyword(name) => passed.keywords.put(:name(name), value)
      :keywords => passed.keywords.include(value.shallow_copy())
    }

    count = if argument.passing == :position and count is some(before) { before + 1 } else { none }
  }

  passed
}

// Follows Python's own functions, and the methods of its containers. Any other call is unknown
// code, which is taken to change nothing and to return no table.
fn Walker.call_builtin(
  edit self,
  call: Call,
  name: Str,
  owner: References,
  passed: Passed,
) -> References {
  (first, second) = (passed.positions.part(:position(0)), passed.positions.part(:position(1)))
  key = if call.arguments is [argument, ..] { key_of(argument.value) } else { Key.any }

  if name is "setattr" | "delattr" | "__setattr__" | "__delattr__" { @call_setattr(call, name) }
  if is_mutator(name) and call.callee.form is :attribute(left, _) {
    if left.form is :outer("dict" | "list" | "set") { @note_change(first) }
    added = match name {
      "update" => first.shallow_copy().or_else(passed.keywords)
      "setdefault" => second.under(key)
      "extend" => shifted(first, none)
      "add" | "append" | "insert" => shifted(passed.positions, none)
      else => References()
    }

    if left.form is :local(variable) { @set(variable, owner.or_else(added)) }
    @store_in(left, added)
  }

  match name {
    "get" | "pop" | "setdefault" => owner.part(key).or_else(second)
    "values" => shifted(owner, none)
    "items" | "enumerate" => owner.or_else(first).part(:any).under(:position(1)).under(:any)
    "zip" => passed.positions.part(:any).part(:any).under(:any).under(:any)
    "copy" | "dict" | "OrderedDict" => {
      var entries = owner.or_else(first).shallow_copy()
      for argument in call.arguments {
        if argument.passing is :keyword(replaced) { entries.put(:name(replaced), References()) }
      }

      @made(entries.or_else(passed.keywords))
    }
    "deepcopy" => first.deep_copy(@frame.defining)
    "list" | "tuple" | "sorted" | "reversed" => @made(shifted(first, none))
    "getattr" if call.arguments is [object, attribute, ..] =>
      @call_getattr(object.value, attribute.value)
    "vars" if call.arguments is [object] => just(:attributes(@owner_of(object.value)))
    "partial" => @apply(first, Passed { ..passed, positions: shifted(passed.positions, -1) })
    else => References()
  }
}
