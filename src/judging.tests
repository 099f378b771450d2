import ./history { Printing }
import ./sample_json { edition_json, paper_json, standards_json }
import ./samples { date, shown }
import ./standards
import ./word_list

// Its entries are 1-Across AT and 2-Down TO, and it has two unchecked letters.
pub const tiny = samples.puzzle("AT #O", ["A1. Located in", "D2. Toward"])
pub const week = week_from(date("2027-01-08")) else panic("a week")

// Two papers with the same rules, which both run a crossword on Mondays and Fridays.
pub fn syndicate_with(rules: [Text], pass_mark: Int, words: Str = "AT;40\nTO;60") -> Syndicate {
  edition = edition_json(["monday", "friday"], pass_mark)
  papers = ["Gazette", "Herald"].map(name => paper_json(name, rules, [edition]))
  Syndicate {
    standards: standards.parse(standards_json(papers)),
    words: word_list.parse(words),
    archive: [],
  }
}

fn suited(puzzle: Puzzle, syndicate: Syndicate) -> List<Text> {
  judge(puzzle, syndicate, week).verdicts
    .filter(verdict => verdict.suits)
    .map(verdict => "{verdict.paper} {verdict.date}")
}

test "each paper is judged on its own days of the coming week" {
  expect suited(tiny, syndicate_with([], 50))
    == ["Gazette 2027-01-08", "Gazette 2027-01-11", "Herald 2027-01-08", "Herald 2027-01-11"]
  expect week_from(date("9999-12-26")) is none
}

test "a low score blocks, and points to the entries that are below the mark" {
  verdict = judge(tiny, syndicate_with([], 51), week).verdicts[0]
  expect not verdict.suits
  expect shown(verdict.blockers) == ["the score is 50, and the pass mark is 51 [1-Across]"]
}

test "a high score can outweigh penalties, which are for each finding" {
  rule = `{"rule": "min_length", "length": 3, "penalty": 5}`
  expect suited(tiny, syndicate_with([rule], 40)).size == 4

  verdict = judge(tiny, syndicate_with([rule], 41), week).verdicts[0]
  expect not verdict.suits and verdict.warnings.size == 2
  expect shown(verdict.blockers)
    == ["the score is 50 less 10 in penalties, and the pass mark is 41 [1-Across]"]
}

test "the highest score doesn't outweigh a mandatory rule, or a missing clue" {
  best = "AT;4294967295\nTO;4294967295"
  expect suited(tiny, syndicate_with([`{"rule": "all_checked"}`], 0, best)).is_empty()
  expect suited(samples.puzzle("AT #O", ["A1. x"]), syndicate_with([], 0, best)).is_empty()
}

test "a rebus needs a rule that allows it, whatever the score" {
  rebus = samples.puzzle("[CA]T #O", ["A1. Pet", "D2. Toward"])
  best = "CAT;4294967295\nTO;4294967295"
  judgment = judge(rebus, syndicate_with([], 0, best), week)
  expect judgment.rebus_squares == [Square { row: 0, column: 0 }]
  expect judgment.verdicts.all(verdict => not verdict.suits)
  rule =
    each(`{"rule": "max_rebus", "count": 1}`, `{"rule": "max_rebus", "count": 0, "penalty": 9}`)
  expect suited(rebus, syndicate_with([rule], 0, best)).size == 4
}

test "a caller gets the theme entries and both scores" {
  (theme, answers, without) = each(("D2, A9", "TO", 40), ("D2, A1", "AT TO", 0), ("A9", "", 50))
  judgment = judge(samples.puzzle("AT #O", theme: theme), syndicate_with([], 0), week)
  expect judgment.theme_entries.map(entry => entry.answer).join(" ") == answers
  expect (judgment.score, judgment.score_without_theme) == (50, without)
}

test "an accepted theme of every entry scores 0, and has no entry to blame" {
  themed = samples.puzzle("AT #O", ["A1. x", "D2. y"], theme: "A1, D2")
  rule = `{"rule": "theme", "min": 0, "max": 2}`
  expect suited(themed, syndicate_with([rule], 0)).size == 4
  expect shown(judge(themed, syndicate_with([rule], 1), week).verdicts[0].blockers)
    == ["the score is 0, and the pass mark is 1"]
}

test "a theme entry's twin is still rated, and they're still duplicates" {
  twins = samples.puzzle("XY Y#", ["A1. a", "D1. b"], theme: "A1")
  rules: List<Text> = [
    `{"rule": "theme", "min": 1, "max": 1}`,
    `{"rule": "min_rating", "rating": 1}`,
    `{"rule": "no_duplicates"}`,
  ]

  expect shown(judge(twins, syndicate_with(rules, 0), week).verdicts[0].blockers) == [
    "XY is rated 0, and the minimum is 1 [1-Down]",
    "XY is in the grid more than once [1-Across, 1-Down]",
  ]
}

test "a repeat blocks only the paper that ran it, and only until it's old enough" {
  var syndicate = syndicate_with([`{"rule": "no_repeats", "days": 7}`], 0)
  syndicate.standards = Standards {
    papers: syndicate.standards.papers + [Paper { name: "Courier", editions: [] }],
  }

  syndicate.archive = history.runs_of(samples.puzzle("TO"), [
    Printing { paper_name: "gazette", date: date("2027-01-01") },
    Printing { paper_name: "Courier", date: date("2027-01-07") },
  ])

  expect suited(tiny, syndicate) == ["Gazette 2027-01-11", "Herald 2027-01-08", "Herald 2027-01-11"]
}

test "unlisted papers are refused by name, even with no rule on repeats and no date to judge" {
  var syndicate = syndicate_with([], 0)
  names = ["Gazete", "herald", "The Sun", "GAZETE"]
  printings = names.map(name => Printing { paper_name: name, date: date("1999-01-01") })
  syndicate.archive = history.runs_of(samples.puzzle("GO"), printings)
  unlisted = UnlistedPapers { names: ["Gazete", "The Sun"] }
  expect judge(tiny, syndicate, week[..each(0, 7)]) fails UnlistedPapers { names: unlisted.names }
  expect "{unlisted}" == `the standards don't list "Gazete" or "The Sun", so ` + unlisted.advice()
}

test "a date that's given twice is judged once" {
  dates = ["2027-01-11", "2027-01-08", "2027-01-11"].map(day => date(day))
  verdicts = judge(tiny, syndicate_with([], 50), dates).verdicts
  expect verdicts.map(verdict => "{verdict.paper} {verdict.date}")
    == ["Gazette 2027-01-11", "Gazette 2027-01-08", "Herald 2027-01-11", "Herald 2027-01-08"]
}
