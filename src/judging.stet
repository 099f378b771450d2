// Decides which papers and days a puzzle suits. This is the library's entry point.
import time { Date }
import ./clue_text
import ./cluing
import ./findings { Finding }
import ./history { PaperId, Run }
import ./puzzle { Puzzle }
import ./shape
import ./standards { Check, Edition, Paper, Rule, Standards, Weekday }
import ./vocabulary
import ./word_list { WordList }

// All that a puzzle is judged against.
pub data Syndicate { standards: Standards, words: WordList, archive: List<Run> }

pub data Judgment {
  score: Int,
  // Faults in the clues and their numbers, which block every paper.
  faults: List<Finding>,
  verdicts: List<Verdict>,
}

// The answer for one paper on one date.
pub data Verdict {
  paper: Text,
  date: Date,
  suits: Bool,
  // What breaks this paper's mandatory rules, or misses its pass mark.
  blockers: List<Finding>,
  // What breaks its other rules.
  warnings: List<Warning>,
}

pub data Warning { finding: Finding, penalty: u32 }

// Returns a date for each weekday, starting at `first`, or none if the calendar ends too soon.
pub fn week_from(first: Date) -> List<Date>? { first.through(try first.plus_days(6)) }

// Gives a verdict for each paper, on each of these dates on which it runs a crossword.
pub fn judge(puzzle: Puzzle, syndicate: Syndicate, dates: [Date]) -> Judgment {
  score = vocabulary.score(puzzle.entries, syndicate.words)
  faults = cluing.faults(puzzle)
  var verdicts = List<Verdict>()
  for paper in syndicate.standards.papers {
    for date in dates {
      edition = paper.edition_on(Weekday.of_date(date)) else continue
      verdicts.push(judge_edition(puzzle, syndicate, paper, edition, date, score, faults))
    }
  }

  Judgment { score, faults, verdicts }
}

fn judge_edition(
  puzzle: Puzzle,
  syndicate: Syndicate,
  paper: Paper,
  edition: Edition,
  date: Date,
  score: Int,
  faults: [Finding],
) -> Verdict {
  var blockers = List<Finding>(), warnings = List<Warning>(), penalties = 0
  for rule in paper.rules + edition.rules {
    found = breaches(rule.check.value, puzzle, syndicate, paper.id(), date)
    if rule.penalty is some(penalty) {
      penalties += found.size * penalty
      warnings.append(found.map(finding => Warning { finding, penalty }))
    } else {
      blockers.append(found)
    }
  }

  if score - penalties < edition.pass_mark {
    weak = puzzle.entries.filter(entry => syndicate.words.rating(entry.answer) < edition.pass_mark)
    blockers.push(Finding {
      problem: :low_score(score, penalties, edition.pass_mark),
      clues: weak.map(entry => entry.label),
    })
  }

  suits = faults.is_empty() and blockers.is_empty()
  Verdict { paper: paper.name, date, suits, blockers, warnings }
}

fn breaches(
  check: Check,
  puzzle: Puzzle,
  syndicate: Syndicate,
  paper: PaperId,
  date: Date,
) -> List<Finding> {
  Puzzle { grid, entries, clues } = puzzle
  match check {
    :size(rule) => shape.wrong_size(grid, rule.allowed)
    :symmetry(rule) => shape.asymmetry(grid, rule.any_of)
    :connected => shape.cut_off_regions(grid)
    :all_checked => shape.unchecked_letters(grid)
    :max_blocks(rule) => shape.too_many_blocks(grid, rule.percent)
    :max_entries(rule) => shape.too_many_entries(entries, rule.count)
    :min_length(rule) => shape.short_entries(entries, rule.length)
    :min_rating(rule) => vocabulary.low_rated(entries, syndicate.words, rule.rating)
    :no_obscure_crossings(rule) =>
      vocabulary.obscure_crossings(entries, syndicate.words, rule.below)
    :no_duplicates => vocabulary.duplicate_answers(entries)
    :no_giveaways(rule) => clue_text.giveaways(puzzle, rule)
    :max_clue_length(rule) => clue_text.long_clues(clues, rule.length)
    :no_repeats(rule) => history.repeats(entries, syndicate.archive, paper, date, rule)
  }
}

// Lists the papers that have a history but no standards. Each has left, or is misspelled.
pub fn Syndicate.unknown_papers(self) -> List<PaperId> {
  known = Set.of(@standards.papers.map(paper => paper.id()))
  Set.of(@archive.map(run => run.paper)).difference(known).keys()
}
