// What the sale's files allow, but may be a mistake that changes who gets a sari.
import ./sale { Sale }

pub fn about(current: Sale, unmatched_decisions: Int) -> List<Text> {
  var warnings = List<Text>()
  if current.thread.comments.first() is some(first) and first.time.is_empty() {
    warnings.push("comments.csv has no \"time\" column, so its first row counts as the earliest.")
  }

  if current.thread.line_out_of_order is some(line) {
    warnings.push(
      "comments.csv, line {line}: the time is out of order. Give dates, to be sure who was first."
    )
  }

  if current.showings.misses(current.thread.times) {
    warnings.push(
      "No comment was written with a sari in view. The times in shown.csv and comments.csv may be counted differently."
    )
  }

  if not current.sellers.unmatched.is_empty() {
    entries = current.sellers.unmatched.map(entry => "\"{entry}\"")
    verb = if entries.size == 1 { "matches" } else { "match" }
    warnings.push("In words.txt, seller {entries.join(", ")} {verb} nobody.")
  }

  if unmatched_decisions > 0 {
    count = unmatched_decisions.with_noun("saved decision doesn't", "saved decisions don't")
    warnings.push("{count} match any comment.")
  }

  warnings
}
