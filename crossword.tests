const sample_puzzle: Str = embed "sample/puzzle.txt"
const sample_standards: Str = embed "sample/standards.json"
const sample_words: Str = embed "sample/words.txt"
const sample_past: Str = embed "sample/past/paddle.txt"
const sample_report: Str = embed "sample/report.txt"

fn reported(submitted: Str, past: Str) -> Text {
  file = parse_puzzle(submitted)
  syndicate = Syndicate {
    standards: parse_standards(sample_standards),
    words: parse_word_list(sample_words),
    archive: parse_past_puzzle(past),
  }

  week = week_from(Date.parse("2027-01-11") else panic("a date")) else panic("a week")
  report(file.title, judge(file, syndicate, week))
}

test "a caller gets the command's report" {
  expect reported(sample_puzzle, sample_past) == sample_report
}

test "the submitted puzzle's own headers are history, with nothing for the caller to add" {
  text = reported("Published: Harbor Herald 2027-01-15\n{sample_puzzle}", sample_past)
  expect text.contains("Suits Harbor Herald: Friday 2027-01-15")
  expect text.contains("SCENT is in this paper's puzzle of 2027-01-15")
}

test "a caller gets the unlisted papers in place of a judgment" {
  submitted = "Published: Metro Currier 2027-01-03\n{sample_puzzle}"
  expect reported(submitted, sample_past) fails UnlistedPapers { names: ["Metro Currier"] }
  expect reported(submitted, sample_past.replace("Harbor", "Harbour")) fails UnlistedPapers {
    names: ["Harbour Herald", "Metro Currier"],
  }
}

test "a past puzzle that names no paper is refused" {
  expect parse_past_puzzle("Title: Draft\nCANOE") fails NotPublished {}
}
