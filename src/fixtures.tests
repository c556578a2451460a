import ./project { File, Project }
import ./syntax { Parser }

// Each file is a name, such as "site/helpers.py", and its code.
pub fn project_of(files: [(Str, Str)]) -> Project {
  Project.new(files.map(((name, code)) => File {
    name,
    path: "/web/{name}",
    module: Parser.parse(code),
  }))
}
