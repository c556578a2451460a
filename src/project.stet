// The files that were read, and what each name in them stands for.
part classes, decorators, settings, stars

import ./changes
import ./syntax {
  Binding, Class, Decorator, Expr, Function, Global, Import, Liberty, Module, Offer, Wrapper,
}

// `name` is for messages. `path` is absolute, and decides how the file can be imported.
pub data File { name: Text, path: Text, source: List<u8>, module: Module }

pub data FunctionId { file: Size, index: Size }

// `is_unread` says that it may be a module that wasn't read, or come from one.
pub type Meaning =
  | function(FunctionId)
  | class(ClassId)
  | module(Text)                    // its place, which is its path without .py or /__init__.py
  | value(file: Size, name: Text)   // a global that's set once and never changed
  | unknown(Text, is_unread: Bool)  // anything else, by its dotted name
  | either(Text, List<Meaning>)     // what imports may leave this name as, which only a page asks

pub type Project {
  pub readonly files: List<File>,
  places: List<Text> = [],           // one for each file
  modules: Map<Text, Size> = Map(),  // the file at each place
  folders: Set<Text> = Set(),
  top_level: Map<Text, List<Text>> = Map(),  // the places that `import name` could mean
  changed: Set<Meaning> = Set(),
  settings: Map<Attribute, Set<Owner?>> = Map(),  // whose attributes the files can set
  words: Set<Text> = Set(),                       // those of every module
  orders: Map<ClassId, List<Ancestor>> = Map(),   // in which each class and its bases are searched
  // what each function's decorators of the usual shape do, and the name of one that does it
  pub readonly liberties: Map<FunctionId, Map<Liberty, Text>> = Map(),
}

// What one search has been through.
type Visited {
  is_for_page: Bool = false,
  // what each was found to be, or none until then, so that it ends if imports form a cycle
  globals: Map<(Size, Text), Meaning?> = Map(),
  starred: Set<Text> = Set(),  // the names that an `import *` from an unread module may bring
}

fn folder_of(path: Str) -> Str { path.cut_last('/').0 }

// Each pass relies on those before it.
pub fn Project.new(take files: List<File>) -> Project {
  places = files.map(file => "{file.path.trim_suffix(".py").trim_suffix("/__init__")}")
  var project = Project { files, places }

  // No import can be followed until it's known where the modules are.
  project.index_files()

  // This changes what names mean. It parses some files again, which would also lose any wrappers.
  project.spell_out_stars()

  // The search for changes looks methods up by these orders, and takes a method with an unknown
  // decorator for a property.
  for class in project.classes() { project.add_order(class) }
  project.note_decorators()

  project.note_changes()
  project
}

fn Project.index_files(edit self) {
  for index, file in @files {
    @modules[@places[index]] = index
    @words.extend(file.module.words)
    var folder = folder_of(file.path)
    while not folder.is_empty() {
      @folders.add(folder)
      folder = folder_of(folder)
    }
  }

  // Any folder that isn't a package may be on Python's path.
  packages = Set.of(@files.filter_map(file => "{try file.path.strip_suffix("/__init__.py")}"))
  for place in @places + @folders.keys() {
    (folder, some(name)) = place.cut_last('/') else continue
    if not packages.has(folder) { @top_level.get_or_insert(name, []).push_unique(place) }
  }
}

// Records all that the files can change or set again.
fn Project.note_changes(edit self) {
  found = changes.of(self)
  @settings = found.settings
  var changed = found.tables
  @add_changed_by_name(edit changed)
  @wrap_replaced_functions(changed)

  // An object keeps its class whatever is done to it. This has to come before the next step, after
  // which a class that may be replaced isn't known to make objects.
  changed.retain(meaning => @class_made_for(meaning) is none or found.rebound.has(meaning))
  @wrap_replaced_classes(found.rebound)

  // This comes last, as it makes `meaning` hide the very globals that the steps above look for.
  @changed = changed
}

// Adds the globals that the parser has seen changed or lent.
fn Project.add_changed_by_name(self, edit changed: Set<Meaning>) {
  for index, file in @files {
    for expr in file.module.changed {
      if @meaning(index, expr) is some(meaning) { changed.add(meaning) }
    }

    // After `apply_theme(DEFAULTS)`, what's written in DEFAULTS may not be what takes effect.
    for expr in file.module.lent {
      some(:value(home, name)) = @meaning(index, expr) else continue
      if @definition(home, name).form is not :constant(_) { changed.add(:value(home, name)) }
    }
  }
}

fn Project.wrap_replaced_functions(edit self, changed: Set<Meaning>) {
  for meaning in changed {
    :function(id) = meaning else continue
    edit function = @files[id.file].module.functions[id.index]
    function.wrapped_by = :redefinition(function.name)
  }
}

fn Project.wrap_replaced_classes(edit self, rebound: Set<Meaning>) {
  for id in @classes() {
    if rebound.has(:class(id)) or @may_be_set(on_object(id, "__new__"), true) {
      edit class = @files[id.file].module.classes[id.index]
      class.wrapped_by = :redefinition(class.name)
    }
  }
}

pub fn Project.function(self, id: FunctionId) -> read Function {
  @files[id.file].module.functions[id.index]
}

// Returns the expression that a `Meaning.value` is set to.
pub fn Project.definition(self, file: Size, name: Str) -> read Expr {
  :value(expr) = @files[file].module.globals[name].binding else panic("a value has a definition")
  expr
}

// Returns none unless `expr` is a global, an import or an attribute of one.
pub fn Project.meaning(self, file: Size, expr: Expr, is_for_page: Bool = false) -> Meaning? {
  var visited = Visited { is_for_page }
  @unless_changed(try @search(file, expr, edit visited))
}

// Returns what `module.name` stands for.
pub fn Project.member(self, place: Str, name: Str, is_for_page: Bool = false) -> Meaning {
  var visited = Visited { is_for_page }
  @unless_changed(@search_member(:module(place), name, edit visited))
}

// Whether an unknown meaning, by its `dotted` name, is the function of functools with this `name`.
// After `from functools import *`, it looks like a builtin, since that module isn't read.
pub fn Project.is_from_functools(self, file: Size, dotted: Str, name: Str) -> Bool {
  match dotted.strip_suffix(name) {
    some("functools.") => true
    some("builtins.") => @files[file].module.stars.any(star => star.module.path is ["functools"])
    else => false
  }
}

fn Project.unless_changed(self, take meaning: Meaning) -> Meaning {
  if meaning is :value(_, name) and @changed.has(meaning) { :unknown(name, false) } else { meaning }
}

fn Project.search(self, file: Size, expr: Expr, edit visited: Visited) -> Meaning? {
  match expr.form {
    :outer(name) => @search_global(file, name, edit visited)
      else :unknown("builtins.{name}", visited.starred.has(name))
    :imported(what) => @search_import(file, what, edit visited)
    :attribute(owner, name) => {
      meaning = try @search(file, owner, edit visited)
      if meaning is :value(_, _) | :class(_) | :either(_, _) { return none }
      @search_member(meaning, name, edit visited)
    }
    else => none
  }
}

fn Project.search_global(self, file: Size, name: Str, edit visited: Visited) -> Meaning? {
  if visited.globals.get((file, name)) is some(earlier) { return earlier }
  visited.globals[(file, name)] = none
  meaning = try @search_module(file, name, edit visited)
  visited.globals[(file, name)] = meaning
  meaning
}

fn Project.search_module(self, file: Size, name: Str, edit visited: Visited) -> Meaning? {
  module = @files[file].module
  own: read Global? = module.globals.get(name)

  for star in reverse module.stars.last_items(own?.later_stars else module.stars.size) {
    other = @file_named(file, star.module) else {
      visited.starred.add(name)
      continue
    }

    if not offers(@files[other].module, name) { continue }
    if @search_global(other, name, edit visited) is some(meaning) { return meaning }
  }

  binding = (try own).binding
  @search_choices(file, name, edit visited) else @search_binding(file, name, binding, edit visited)
}

// Returns none unless imports leave this name as the same thing either way, or else a page asks and
// it may be code.
fn Project.search_choices(self, file: Size, name: Str, edit visited: Visited) -> Meaning? {
  var meanings = List<Meaning>()
  for choice in try @files[file].module.choices.get(name) {
    // A page can't be calling None.
    if visited.is_for_page and choice is :value(Expr { form: :constant(_), .. }) { continue }
    meaning = @search_binding(file, name, choice, edit visited)
    meanings.push_unique(
      if meaning == :value(file, name) { :unknown(name, false) } else { meaning }
    )
  }

  if visited.is_for_page and meanings.any(each => each is not :value(_, _) | :unknown(_, _)) {
    return :either(name, meanings)
  }

  if meanings is [only] and only is not :unknown(_, _) { only } else { none }
}

fn Project.search_binding(
  self,
  file: Size,
  name: Str,
  binding: Binding,
  edit visited: Visited,
) -> Meaning {
  match binding {
    :function(index) => :function(FunctionId { file, index })
    :class(index) => :class(ClassId { file, index })
    :value(expr) => @search(file, expr, edit visited) else :value(file, name)
    :unknown(imports) => :unknown(
      name,
      imports.any(what => @search_import(file, what, edit visited) is :unknown(_, true)),
    )
  }
}

fn Project.file_named(self, importer: Size, module: Import) -> Size? {
  :module(place) = @module_named(importer, module.level, module.path) else return none
  @modules.get(place)
}

// Whether `import *` would take this name, if the module has it.
fn offers(module: Module, name: Str) -> Bool {
  if is_member(name) { return false }
  if module.exports is some(names) { names.has(name) } else { not name.starts_with("_") }
}

fn Project.search_member(self, owner: Meaning, name: Str, edit visited: Visited) -> Meaning {
  place = match owner {
    :module(place) => place
    :function(id) => return :unknown("{@function(id).name}.{name}", false)
    :class(id) => return :unknown("{@class(id).name}.{name}", false)
    :value(_, outer) | :either(outer, _) => return :unknown("{outer}.{name}", false)
    :unknown(outer, is_unread) => return :unknown("{outer}.{name}", is_unread)
  }

  if @modules.get(place) is some(file)
      and @search_global(file, name, edit visited) is some(meaning) {
    return meaning
  }

  // A folder may have more modules than were read.
  @submodule(place, name) else :unknown(name, @folders.has(place) or visited.starred.has(name))
}

fn Project.submodule(self, place: Str, name: Str) -> Meaning? {
  below = "{place}/{name}"
  if @modules.has(below) or @folders.has(below) { :module(below) } else { none }
}

// Only the last name in an import can be a global. The others are modules.
fn Project.search_import(self, file: Size, what: Import, edit visited: Visited) -> Meaning {
  if what.level == 0 and what.path.size == 1 { return @module_named(file, 0, what.path) }
  last = what.path.size - 1
  @search_member(@module_named(file, what.level, what.path[..last]), what.path[last], edit visited)
}

fn Project.module_named(self, importer: Size, level: Size, path: [Text]) -> Meaning {
  var folder = @files[importer].path[..]
  for _ in 0..level { folder = folder_of(folder) }

  var meaning = if level > 0 {
    Meaning.module(folder)
  } else {
    @top_level_module(importer, path[0])
  }

  for name in if level > 0 { path } else { path[1..] } {
    :module(place) = meaning else return :unknown(path.join("."), true)
    meaning = @submodule(place, name) else :unknown(name, true)
  }

  meaning
}

// Prefers the module that's nearest above the importer. Otherwise there has to be just one.
fn Project.top_level_module(self, importer: Size, name: Str) -> Meaning {
  places = @top_level.get(name) else return :unknown(name, true)
  above = places.filter(place => @files[importer].path.starts_with("{folder_of(place)}/"))
  if above.max_by(place => place.size) is some(nearest) { return :module(nearest) }
  if places is [only] { :module(only) } else { :unknown(name, true) }
}
