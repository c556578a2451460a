// Checks every call of a helper on the pages.
import ./check { Checker, Finding }
import ./listing { Listing }
import ./project { FunctionId, Project }
import ./trace { TooTangled }

pub data Located { file: Size, line: Int, helper: FunctionId, finding: Finding }

// `skipped` has the file and line of each function or call that's too tangled to follow.
pub data Review {
  page_count: Size,
  call_count: Size,
  findings: List<Located>,
  skipped: List<(Size, Int)>,
}

// A file may be among both the pages and the helpers. `lists` are those that are already made.
pub fn review(
  project: Project,
  pages: [Size],
  helper_files: Set<Size>,
  lists: [Listing],
) -> Review {
  var made = Map.of(lists, list => (list.helper, copy list)), checkers = Map<FunctionId, Checker>()
  var checked = Set<(Int, Int)>(), findings = Set<Located>(), skipped = Set<(Size, Int)>()

  for file in pages {
    for index, function in project.files[file].module.functions {
      calls = trace.calls_in(project, FunctionId { file, index }) catch _ {
        skipped.add((file, function.line))
        continue
      }

      for call in calls {
        // A page's own function is a helper too, if it takes any option.
        helper = call.callee
        if not helper_files.has(helper.file) and project.function(helper).catch_all is none {
          continue
        }

        list = made.get_or_insert_by(helper, () => listing.of(project, helper))
        found = {
          if list.is_too_tangled { fail TooTangled {} }
          if not checkers.has(helper) { checkers[helper] = Checker(project, list) }
          checkers[helper].check(call)
        } catch _ {
          skipped.add((file, call.line))
          continue
        }

        checked.add((file, call.node))
        for finding in found {
          line = call.keyword_lines.get(finding.option) else call.line
          findings.add(Located { file, line, helper, finding })
        }
      }
    }
  }

  Review {
    page_count: pages.size,
    call_count: checked.size,
    findings: findings.keys().sorted_by(each => (each.file, each.line)),
    skipped: skipped.keys().sorted(),
  }
}
