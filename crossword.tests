const sample_puzzle: Str = embed "sample/puzzle.txt"
const sample_standards: Str = embed "sample/standards.json"
const sample_words: Str = embed "sample/words.txt"
const sample_past: Str = embed "sample/past/paddle.txt"
const sample_report: Str = embed "sample/report.txt"

const week = week_from(Date.parse("2027-01-11") else panic("a date")) else panic("a week")

fn syndicate_with(past: Str) -> Syndicate {
  Syndicate {
    standards: parse_standards(sample_standards),
    words: parse_word_list(sample_words),
    archive: parse_past_puzzle(past),
  }
}

fn reported(submitted: Str, past: Str) -> Text {
  file = parse_puzzle(submitted)
  report(file.title, judge(file, syndicate_with(past), week))
}

test "a caller gets the command's report" {
  expect reported(sample_puzzle, sample_past) == sample_report
}

test "the submitted puzzle's own headers are history, with nothing for the caller to add" {
  text = reported("Published: Harbor Herald 2027-01-15\n{sample_puzzle}", sample_past)
  expect text.contains("Suits Harbor Herald: Friday 2027-01-15")
  expect text.contains("SCENT is in this paper's puzzle of 2027-01-15")
}

test "a caller gets the unlisted papers in place of a judgment" {
  submitted = "Published: Metro Currier 2027-01-03\n{sample_puzzle}"
  expect reported(submitted, sample_past) fails UnlistedPapers { names: ["Metro Currier"] }
  expect reported(submitted, sample_past.replace("Harbor", "Harbour")) fails UnlistedPapers {
    names: ["Harbour Herald", "Metro Currier"],
  }
}

test "a past puzzle that names no paper is refused" {
  expect parse_past_puzzle("Title: Draft\nCANOE") fails NotPublished {}
}

fn judged_for(names: [Text], past: Str = sample_past) -> Judgment {
  judge_for(parse_puzzle(sample_puzzle), syndicate_with(past), week, names)
}

// Ways to type a name, and the sample's paper that each one means.
table Typed  | text: Str                  | paper: Str {
  exact      | "Valley Gazette"           | "Valley Gazette"
  lower_case | "valley gazette"           | "Valley Gazette"
  spaced     | " harbor \t HERALD "       | "Harbor Herald"
  pasted     | "Har\u{ad}bor\u{a0}Herald" | "Harbor Herald"
  upper_case | "METRO COURIER"            | "Metro Courier"
}

type Chosen = List<Typed> where it.size <= 5

test "choosing papers leaves out the others' verdicts, and changes nothing else" (
  chosen: Chosen,
  is_booked: Bool,
  is_misnumbered: Bool,
) {
  headers = if is_booked { "Published: Harbor Herald 2027-01-15\nTheme: A1\n" } else { "" }
  label = if is_misnumbered { "A2." } else { "A6." }
  file = parse_puzzle("{headers}{sample_puzzle.replace("A6.", label)}")
  syndicate = syndicate_with(sample_past)

  var expected = judge(file, syndicate, week)
  expected.verdicts.retain(verdict => chosen.any(typed => typed.paper == verdict.paper))
  expect judge_for(file, syndicate, week, chosen.map(typed => Text(typed.text))) == expected
}

test "a caller that chooses no paper gets no verdicts" { expect judged_for([]).verdicts.is_empty() }

test "a caller gets each name that isn't the whole of a paper's, once, in place of a judgment" {
  names: List<Text> = ["Harbor", "Valley Gazette", "Metro Courier Weekly", " HARBOR", ""]
  expect judged_for(names) fails UnknownPapers { names: ["Harbor", "Metro Courier Weekly", ""] }
  expect "{UnknownPapers { names: ["Harbor", "Sun"] }}"
    == `no paper in the standards is called "Harbor" or "Sun"`
}

test "choosing a paper doesn't get past history that's an unlisted paper's" {
  past = sample_past.replace("Harbor", "Harbour")
  expect judged_for([each("Harbor Herald", "Metro Courier")], past) fails UnlistedPapers {
    names: ["Harbour Herald"],
  }

  expect judged_for(["Harbour Herald"], past) fails UnknownPapers { names: ["Harbour Herald"] }
}
