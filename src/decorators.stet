part of project

// Decides which of a function's decorators can be seen through. Any other is unknown code.

type Relays {
  project: read Project,
  replaced: Set<Meaning>,  // the globals that another file may set again
  verdicts: Map<FunctionId, List<Liberty>?> = Map(),
}

fn Project.note_decorators(edit self) {
  var replaced = Set<Meaning>()
  for file, each in @files {
    replaced.extend(each.module.changed.filter_map(expr => @meaning(file, expr)))
  }

  var relays = Relays { project: self, replaced }
  var wrappers = Map<FunctionId, Wrapper>(), liberties = Map<FunctionId, Map<Liberty, Text>>()
  for file, each in @files {
    for index, function in each.module.functions {
      id = FunctionId { file, index }
      for decorator in reverse function.decorators {
        if relays.liberties_of(file, decorator) is some(taken) {
          for liberty in taken { liberties.get_or_insert(id, Map())[liberty] = decorator.name }
        } else {
          wrappers[id] = function.wrapped_by else :decorator(decorator.name)
        }
      }
    }
  }

  @liberties = liberties
  for id, wrapper in wrappers {
    @files[id.file].module.functions[id.index].wrapped_by = wrapper
  }
}

// Returns none unless this is sure to be a decorator of the usual shape, with no arguments.
fn Relays.liberties_of(edit self, file: Size, decorator: Decorator) -> List<Liberty>? {
  project = @project
  some(:function(id)) = project.meaning_of(file, decorator) else return none
  function = project.function(id)
  relay = try function.relay
  if decorator.has_arguments or @replaced.has(:function(id)) or function.wrapped_by is not none {
    return none
  }

  if @verdicts.get(id) is some(verdict) { return verdict }
  @verdicts[id] = none  // Its own decorators may lead back to it.
  for own in function.decorators {
    if (try @liberties_of(id.file, own)).has(:replaces_result) { return none }
  }

  var liberties = Set.of(relay.liberties)
  for own in relay.decorators {
    if not project.is_wraps(id.file, own) { liberties.extend(try @liberties_of(id.file, own)) }
  }

  @verdicts[id] = liberties.keys()
  liberties.keys()
}

fn Project.meaning_of(self, file: Size, decorator: Decorator) -> Meaning? {
  @meaning(file, try decorator.code)
}

fn Project.is_wraps(self, file: Size, decorator: Decorator) -> Bool {
  @meaning_of(file, decorator) is some(:unknown(dotted, _))
    and @is_from_functools(file, dotted, "wraps")
}
