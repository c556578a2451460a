// hidden-options HELPERS
//
// Prints the options that each Python helper really accepts.
import cli
import io
import system
import ./listing
import ./project { FunctionId, Project }
import ./report
import ./sources { Sources }

// Lists the options that each Python helper really accepts.
data Options {
  helpers: cli.File,  // a Python file, or a folder of them
}

Options is cli.Cli { helpers as "HELPERS" }

const trouble_code: u8 = 2

fn complain(message: Str) -> u8 {
  io.report(trouble_code, "hidden-options: {system.unquoted_line(message)}")
}

// The public functions at the top level of a file, in the order that they're written.
fn helpers_in(project: Project, file: Size) -> List<FunctionId> {
  project.files[file].module.globals.filter_map((name, global) => {
    :function(index) = global.binding else return none
    if name.starts_with("_") { none } else { FunctionId { file, index } }
  })
}

fn main() -> u8 {
  options = cli.read<Options>("hidden-options") catch e { return cli.report(e) }
  var sources = Sources()
  sources.add(options.helpers)

  var code: u8 = 0
  for problem in sources.problems { code = complain(problem) }

  project = Project(sources.files)
  var output = ""
  for file in 0..project.files.size {
    for helper in helpers_in(project, file) {
      output.add("{report.listing(project, listing.of(project, helper))}\n")
    }
  }

  io.write_stdout(output) catch e { return complain("the output is incomplete: {e.text()}") }
  code
}
