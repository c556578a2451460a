// Finds the option that a misspelled name was probably meant to be.

// Returns the nearest of the names, if it's within one slip for every three letters.
pub fn nearest(name: Str, names: [Text]) -> Text? {
  best = try names.min_by(other => slips(name, other))
  if slips(name, best) <= max(name.char_count() / 3, 1) { best } else { none }
}

// Counts the letters that have to be added, dropped, changed or swapped with the next, ignoring
// case.
fn slips(from: Str, to: Str) -> Int {
  a = from.lower_ascii().char_list()
  b = to.lower_ascii().char_list()

  // costs[i][j] is the count for the first i letters of a, and the first j of b.
  var costs = List.filled_by(a.size + 1, i => List.filled_by(b.size + 1, j => i + j))
  for i in 1..=a.size {
    for j in 1..=b.size {
      change = if a[i - 1] == b[j - 1] { 0 } else { 1 }
      var cost = min(costs[i - 1][j - 1] + change, min(costs[i - 1][j], costs[i][j - 1]) + 1)
      if i > 1 and j > 1 and a[i - 1] == b[j - 2] and a[i - 2] == b[j - 1] {
        cost = min(cost, costs[i - 2][j - 2] + 1)
      }

      costs[i][j] = cost
    }
  }

  costs[a.size][b.size]
}

expect slips("kitten", "sitting") == 3 and slips("", "ab") == 2 and slips("tïtle", "Title") == 1
expect nearest(each("colr", "colour", "cloor", "COLOR"), ["size", "color"]) == "color"
expect nearest("id", ["size", "color"]) is none and nearest("id", []) is none
