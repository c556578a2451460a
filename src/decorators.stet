part of project

// Decides which of a function's decorators can be seen through. Any other is unknown code.

type Relays {
  project: read Project,
  replaced: Set<Meaning>,  // the globals that another file may set again
  verdicts: Map<FunctionId, Bool> = Map(),
}

fn Project.note_decorators(edit self) {
  var replaced = Set<Meaning>()
  for file, each in @files {
    replaced.extend(each.module.changed.filter_map(expr => @meaning(file, expr)))
  }

  var relays = Relays { project: self, replaced }, wrappers = Map<FunctionId, Text>()
  for file, each in @files {
    for index, function in each.module.functions {
      other = function.decorators.first_where(one => not relays.has(file, one)) else continue
      wrappers[FunctionId { file, index }] = function.wrapped_by else other.name
    }
  }

  for id, wrapper in wrappers {
    @files[id.file].module.functions[id.index].wrapped_by = wrapper
  }
}

// Whether this is sure to be a decorator of the usual shape, that's used with no arguments.
fn Relays.has(edit self, file: Size, decorator: Decorator) -> Bool {
  project = @project
  some(:function(id)) = project.meaning_of(file, decorator) else return false
  function = project.function(id)
  relay = function.relay else return false
  if decorator.has_arguments or @replaced.has(:function(id)) or function.wrapped_by is not none {
    return false
  }

  if @verdicts.get(id) is some(verdict) { return verdict }
  @verdicts[id] = false  // Its own decorators may lead back to it.
  verdict = function.decorators.all(own => @has(id.file, own))
    and relay.decorators.all(own => project.is_wraps(id.file, own) or @has(id.file, own))
  @verdicts[id] = verdict
  verdict
}

fn Project.meaning_of(self, file: Size, decorator: Decorator) -> Meaning? {
  @meaning(file, try decorator.code)
}

fn Project.is_wraps(self, file: Size, decorator: Decorator) -> Bool {
  match @meaning_of(file, decorator) {
    some(:unknown("functools.wraps", _)) => true
    some(:unknown("builtins.wraps", _)) =>
      @files[file].module.stars.any(star => star.module.path is ["functools"])
    else => false
  }
}
