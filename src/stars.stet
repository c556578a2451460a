part of project

// What a name is after `import *` can depend on which way the code goes, and the parser can't tell
// from one file. So a file where it might is parsed again, once it's known what its stars bring.

// What `import *` takes from a module.
type Exports {
  sure: Set<Text> = Set(),
  unsure: Set<Text> = Set(),  // those that the module may not define
  is_open: Bool = false,      // whether any other may come from a module that wasn't read
}

fn Exports.may_have(self, name: Str) -> Bool {
  @sure.has(name) or @unsure.has(name) or (@is_open and not name.starts_with("_"))
}

// The exports of each file that some star names. None stands for a module that wasn't read.
type Starred = Map<Size?, Exports>

fn Project.spell_out_stars(edit self) {
  var starred = Starred()
  starred[none] = Exports { is_open: true }
  for file in 0..@files.size { @add_sources(file, edit starred) }
  for file in 0..@files.size {
    if not starred.has(file) { @spell_out(file, starred) }
  }
}

// Returns the file that each of this one's stars names.
fn Project.sources(self, file: Size) -> List<Size?> {
  @files[file].module.stars.map(star => @file_named(file, star.module))
}

fn Project.add_sources(edit self, file: Size, edit starred: Starred) {
  for source in @sources(file) {
    other = source else continue
    if starred.has(other) { continue }
    starred[other] = Exports {}  // Its stars may lead back to it.
    @add_sources(other, edit starred)
    @spell_out(other, starred)
    starred[other] = @exports(other, starred)
  }
}

fn Project.spell_out(edit self, file: Size, starred: Starred) {
  names = @contested_names(file, starred)
  if names.is_empty() { return }
  offers = @sources(file).map(source => offer_of(starred[source], names))
  @files[file].module = syntax.parse(@files[file].source, offers) catch _ {
    panic("it has been parsed once, with room for the imports that are added")
  }
}

// Returns the names that are bound in more than one place, by a star and by code that may not run.
fn Project.contested_names(self, file: Size, starred: Starred) -> List<Text> {
  module = @files[file].module
  sources = @sources(file)
  var unsure = Set.of(module.unsure + module.choices.keys())
  for at, star in module.stars {
    unsure.add_all(starred[sources[at]].unsure)
    if not star.is_sure { unsure.add_all(starred[sources[at]].sure) }
  }

  // Two stars of one module bring the same things. But one of them may be sure to, which
  // matters if another star names this file.
  places = if starred.has(file) { sources } else { Set.of(sources).keys() }
  unsure.keys().filter(name => {
    stars = places.count(source => starred[source].may_have(name))
    stars > if module.globals.has(name) { 0 } else { 1 }
  })
}

fn offer_of(exports: Exports, names: [Text]) -> Offer {
  var offer = Offer { sure: [], unsure: [], unread: [] }
  for name in names {
    if exports.sure.has(name) {
      offer.sure.push(name)
    } else if exports.unsure.has(name) {
      offer.unsure.push(name)
    } else if exports.may_have(name) {
      offer.unread.push(name)
    }
  }

  offer
}

fn Project.exports(self, file: Size, starred: Starred) -> Exports {
  module = @files[file].module
  var exports = Exports { unsure: Set.of(module.unsure) }
  exports.sure.extend(module.globals.keys().filter(name => not exports.unsure.has(name)))
  for star in module.stars {
    brought = starred[@file_named(file, star.module)]
    if star.is_sure {
      exports.sure.add_all(brought.sure)
    } else {
      exports.unsure.add_all(brought.sure)
    }

    exports.unsure.add_all(brought.unsure)
    if brought.is_open and module.exports is none { exports.is_open = true }
  }

  exports.sure.retain(name => offers(module, name))
  exports.unsure.retain(name => offers(module, name) and not exports.sure.has(name))
  exports
}
