import ./project { File, FunctionId, Project }
import ./syntax

// Each file is a name, such as "site/helpers.py", and its code.
pub fn project_of(files: [(Str, Str)]) -> Project {
  Project.new(files.map(((name, code)) => File {
    name,
    path: "/web/{name}",
    source: copy code.bytes,
    module: syntax.parse(code),
  }))
}

// Returns the function with this name in the first file.
pub fn function_named(project: Project, name: Str) -> FunctionId {
  :function(index) = project.files[0].module.globals[name].binding else panic("not a function")
  FunctionId { file: 0, index }
}
