// hidden-options HELPERS [PAGE...]
//
// Prints the options that each Python helper really accepts, and then checks the pages' calls.
import cli
import io
import system
import ./helpers
import ./listing
import ./pages
import ./project { Project }
import ./report
import ./sources { Sources }

// Helpers and pages are only read. They're never changed, or given to another program to run.
claim never uses files except [files.read]
claim never uses programs

// Lists the options that each Python helper really accepts, and checks the pages that call them.
data Options {
  helpers: cli.File,      // a Python file, or a folder of them
  pages: List<cli.File>,  // files or folders to check
}

Options is cli.Cli { helpers as "HELPERS", pages as "PAGE" }

const findings_code: u8 = 1
const trouble_code: u8 = 2

fn complain(message: Str) -> u8 {
  io.report(trouble_code, "hidden-options: {system.unquoted_line(message)}")
}

fn main() -> u8 {
  // A run that says something wasn't checked never exits with 0 or 1.
  claim every report.review(_, done) returned _ { done.skipped.is_empty() or result == 2 }

  options = cli.read<Options>("hidden-options") catch e { return cli.report(e) }
  var sources = Sources()
  helper_files = sources.add(options.helpers)
  page_files = Set.of(options.pages.flat_map(page => sources.add(page))).keys()

  var code: u8 = 0
  for problem in sources.problems { code = complain(problem) }

  project = Project(sources.files)
  listed = helper_files.flat_map(file => helpers.in_file(project, file))
  lists = Map.of(listed, helper => (helper, listing.of(project, helper)))
  var sections = lists.map((_, list) => report.listing(project, list))

  if not options.pages.is_empty() {
    review = pages.review(project, page_files, Set.of(helper_files), lists)
    sections.push(report.review(project, review))
    if not review.findings.is_empty() { code = max(code, findings_code) }
    if not review.skipped.is_empty() { code = trouble_code }
  }

  io.write_stdout(sections.join("\n")) catch e {
    return complain("the output is incomplete: {e.text()}")
  }

  code
}
