// Checks every call of a helper on the pages.
import ./check { Checker, Finding }
import ./listing { Listing }
import ./project { FunctionId, Project }
import ./trace

pub data Located { file: Size, line: Int, helper: FunctionId, finding: Finding }
pub data Review { page_count: Size, call_count: Size, findings: List<Located> }

// The project's files from `first_page` on are the pages. `lists` are those that are already made.
pub fn review(project: Project, first_page: Size, lists: [Listing]) -> Review {
  var checkers = Map<FunctionId, Checker>(), calls = Set<(Int, Int)>(), findings = Set<Located>()
  made = Map.of(lists, list => (list.helper, copy list))

  for file in first_page..project.files.size {
    for index in 0..project.files[file].module.functions.size {
      for call in trace.calls_in(project, FunctionId { file, index }) {
        // A page's own function is a helper too, if it takes any option.
        helper = call.callee
        if helper.file >= first_page and project.function(helper).catch_all is none { continue }

        calls.add((file, call.node))
        if not checkers.has(helper) {
          list = made.get(helper) else listing.of(project, helper)
          checkers[helper] = Checker(project, list)
        }

        for finding in checkers[helper].check(call) {
          line = call.keyword_lines.get(finding.option) else call.line
          findings.add(Located { file, line, helper, finding })
        }
      }
    }
  }

  Review {
    page_count: project.files.size - first_page,
    call_count: calls.size,
    findings: findings.keys().sorted_by(each => (each.file, each.line)),
  }
}
