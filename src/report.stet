// Writes the library's answers for an editor to read.
import printf
import ./judging { Judgment }
import ./puzzle { Puzzle }
import ./standards { Weekday }
import ./verdicts { Verdict }

pub fn entries(puzzle: Puzzle) -> Text {
  puzzle.entries.map(entry => "{entry.label} {entry.answer} at {entry.start}\n").join("")
}

pub fn judgment(title: Str?, judged: Judgment) -> Text {
  var text = ""
  if title is some(name) { text.add("{printf.replace_control_chars(name)}\n") }
  suited = judged.verdicts.count(verdict => verdict.suits)
  text.add("Vocabulary score {judged.score}")
  if not judged.theme_entries.is_empty() {
    text.add(", or {judged.score_without_theme} without the theme")
  }

  text.add(". Suits {suited} of {judged.verdicts.size}.\n")

  if not judged.faults.is_empty() { text.add("\nBlocked everywhere\n") }
  for fault in judged.faults { text.add("  must fix: {fault}\n") }

  // A paper's days share a paragraph if there's the same thing to say about them.
  for _, verdicts in judged.verdicts.group_by(verdict => (verdict.paper, reasons(verdict))) {
    first = verdicts[0]
    outcome = if first.suits { "Suits" } else { "Blocked for" }
    days = verdicts.map(verdict => "{Weekday.of_date(verdict.date).title} {verdict.date}")
    text.add("\n{outcome} {printf.replace_control_chars(first.paper)}: {days.join(", ")}\n")
    text.add(reasons(first))
  }

  text
}

fn reasons(verdict: Verdict) -> Text {
  var text = ""
  for blocker in verdict.blockers { text.add("  must fix: {blocker}\n") }
  for warning in verdict.warnings { text.add("  costs {warning.penalty}: {warning.finding}\n") }
  text
}
