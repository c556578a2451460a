// The things that have a list of options.
import ./project {
  ClassId, FunctionId, Lookup, Project, classes_among, initializer, is_member, on_object,
}

// A class's options are those for making one.
pub type Helper = function(FunctionId) | class(ClassId) | method(Lookup)

// The public functions and classes at the top level of a file, in the order that they're written.
// Each class is followed by its methods.
pub fn in_file(project: Project, file: Size) -> List<Helper> {
  var helpers = List<Helper>()
  for name, global in project.files[file].module.globals {
    if name.starts_with("_") or is_member(name) { continue }
    match global.binding {
      :function(index) => helpers.push(:function(FunctionId { file, index }))
      :class(index) => {
        class = ClassId { file, index }
        helpers.push(:class(class))
        helpers += methods_of(project, class).map(lookup => Helper.method(lookup))
      }
      :value(_) | :unknown(_) => {}
    }
  }

  helpers
}

fn methods_of(project: Project, class: ClassId) -> List<Lookup> {
  names = classes_among(project.order(class)).flat_map(each => project.class(each).members.keys())
  Set.of(names)
    .keys()
    .sorted()
    .map(name => on_object(class, name))
    .filter(lookup => takes_options(project, lookup))
}

// Whether this is a public method with a `**`.
pub fn takes_options(project: Project, lookup: Lookup) -> Bool {
  not lookup.name.starts_with("_")
    and project.written_method(lookup) is some(id)
    and project.function(id).catch_all is not none
}

// Returns the name in its list's heading.
pub fn Helper.name(self, project: Project) -> Text {
  match self {
    :function(id) => project.function(id).name
    :class(id) => project.class(id).name
    :method(lookup) => "{project.class(lookup.class).name}.{lookup.name}"
  }
}

// Returns its `def`, or else the body of its class.
pub fn Helper.place(self, project: Project) -> FunctionId {
  match self {
    :function(id) => id
    :class(id) => body_of(project, id)
    :method(lookup) => project.written_method(lookup) else body_of(project, lookup.class)
  }
}

// Returns the function that gets its arguments.
pub fn Helper.entry(self, project: Project) -> FunctionId? {
  match self {
    :function(id) => id
    :class(id) => project.written_method(on_object(id, initializer))
    :method(lookup) => project.written_method(lookup)
  }
}

// Whether unknown code, such as another definition of its name, may come between it and its
// callers.
pub fn Helper.is_wrapped(self, project: Project) -> Bool {
  match self {
    :function(id) => project.function(id).wrapped_by is not none
    :class(class) | :method(Lookup { class, .. }) => project.wrapper_of(class) is not none
  }
}

fn body_of(project: Project, class: ClassId) -> FunctionId {
  FunctionId { file: class.file, index: project.class(class).body }
}
