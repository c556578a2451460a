// Finds and parses the Python files that the command line names.
import cli
import io
import ./project { File }
import ./syntax { BadSyntax }

// A file that can't be read is a problem to report, and is then left as unknown code.
pub type Sources {
  pub readonly files: List<File> = [],
  pub readonly problems: List<Text> = [],
  positions: Map<Text, Size?> = Map(),  // by real path, and none for a file with a problem
}

pub fn Sources.new() -> Sources { Sources {} }

// Adds a file, or all the Python files below a folder, and returns their positions in `files`.
pub fn Sources.add(edit self, operand: cli.File) -> List<Size> {
  @add_tree(operand.text(), operand.path()) catch e {
    @problems.push(e.unquoted())
    []
  }
}

fn Sources.add_tree(edit self, name: Str, path: Path) -> List<Size> {
  top = io.real_path(path)
  if io.stat(path)?.kind != :folder {
    return if @add_file(name, path, top) is some(at) { [at] } else { [] }
  }

  entries = io.walk(path, is_entered, (_, e) => @problems.push(e.unquoted()))
  found = entries.filter(
    entry => entry.name.ends_with(".py") and entry.stat.kind != :folder and is_entered(entry.name)
  )
  if found.is_empty() { @problems.push("{name}: there are no Python files here") }
  found.filter_map(entry => {
    @add_file(
      "{name.trim_suffix("/")}/{entry.name}".trim_prefix("./"),
      entry.path,
      "{top.trim_suffix("/")}/{entry.name}",
    )
  })
}

// Hidden names and installed packages aren't the department's own code.
fn is_entered(below: Str) -> Bool {
  name = below.cut_last('/').1 else below
  not name.starts_with(".") and name != "site-packages"
}

fn Sources.add_file(edit self, name: Str, path: Path, real_path: Str) -> Size? {
  if @positions.get(real_path) is some(earlier) { return earlier }
  @positions[real_path] = none

  file = {
    source = io.read(path)
    File { name, path: real_path, source, module: syntax.parse(source) }
  } catch e {
    @problems.push(match e {
      io.Error(error) => error.unquoted()
      BadSyntax(error) => "{name}:{error.line}: {error.message}"
    })

    return none
  }

  @positions[real_path] = @files.size
  @files.push(file)
  @files.size - 1
}
