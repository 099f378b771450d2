// Judges a crossword against each newspaper's standards. This is all that other projects can use.

pub module

import json
import time { Date }
import ./src/clue_text
import ./src/findings
import ./src/grid
import ./src/history
import ./src/judging { verdicts_for }
import ./src/no_repeats
import ./src/numbering
import ./src/paper_names { Choice, are_the_unknown, is_listed, is_named }
import ./src/puzzle
import ./src/puzzle_file
import ./src/report as reporting
import ./src/shape
import ./src/standards
import ./src/theming
import ./src/verdicts { answers_each_date }
import ./src/word_list

// Reads a puzzle's file, and numbers its entries, which are in the result's `puzzle.entries`.
pub fn parse_puzzle(text: Str) -> PuzzleFile fails BadPuzzleLine | GridError {
  puzzle_file.parse(text)
}

// Reads a past puzzle's file, and returns a run for each of its Published headers.
pub fn parse_past_puzzle(text: Str) -> List<Run> fails BadPuzzleLine | GridError | NotPublished {
  puzzle_file.parse_past(text)
}

pub fn parse_word_list(text: Str) -> WordList fails BadWordLine { word_list.parse(text) }

pub fn parse_standards(text: Str) -> Standards fails json.Error { standards.parse(text) }

// Returns a date for each weekday, starting at `first`, or none if the calendar ends too soon.
pub fn week_from(first: Date) -> List<Date>? { judging.week_from(first) }

// Gives a verdict for each paper, on each of these dates on which it runs a crossword. A puzzle
// that has run or is booked is part of that paper's history, so its own Published headers count
// too.
pub fn judge(submitted: PuzzleFile, take syndicate: Syndicate, dates: [Date]) -> Judgment
    fails UnlistedPapers {
  // There's no verdict while any of the history belongs to a paper that isn't listed.
  claim succeeds
    == ((every run in syndicate.archive { is_listed(run.paper, syndicate.standards) })
      and every printing in submitted.printings {
        is_listed(PaperId.of(printing.paper_name), syndicate.standards)
      })

  // A caller that doesn't choose gets every paper's verdicts.
  claim if succeeds {
    every paper in syndicate.standards.papers { answers_each_date(result.verdicts, paper, dates) }
  }

  // All that's claimed of `judging.judge` holds here.
  claim if succeeds {
    judging.judge(submitted.puzzle, with_own_runs(submitted, syndicate), dates) returns result
  }

  judging.judge(submitted.puzzle, with_own_runs(submitted, syndicate), dates)
}

// Like `judge`, but gives verdicts for the named papers alone, in the standards' order. All of the
// history still has to be of listed papers, since a mistyped name could hide a chosen one's repeat.
pub fn judge_for(
  submitted: PuzzleFile,
  take syndicate: Syndicate,
  dates: [Date],
  names: [Text],
) -> Judgment fails UnknownPapers | UnlistedPapers {
  // Choosing is no way around the rule on unlisted papers.
  claim succeeds
    == ((every name in names { is_listed(PaperId.of(name), syndicate.standards) })
      and (every run in syndicate.archive { is_listed(run.paper, syndicate.standards) })
      and every printing in submitted.printings {
        is_listed(PaperId.of(printing.paper_name), syndicate.standards)
      })

  // A name that matches no paper is always reported, whatever is in the history.
  claim if any name in names { not is_listed(PaperId.of(name), syndicate.standards) } {
    fails UnknownPapers { names: unknown } and are_the_unknown(unknown, names, syndicate.standards)
  }

  // Each named paper gets a verdict for each of its days, and no other paper gets any.
  claim if succeeds {
    every paper in syndicate.standards.papers {
      if is_named(paper.id(), names) { answers_each_date(result.verdicts, paper, dates) }
    }
  }

  claim if succeeds {
    every verdict in result.verdicts { is_named(PaperId.of(verdict.paper), names) }
  }

  // A named paper gets just the verdicts that `judge` gives it, with the same scores and faults.
  claim if succeeds and judge(submitted, syndicate, dates) returns all {
    result == Judgment { ..all, verdicts: result.verdicts }
      and every paper in syndicate.standards.papers {
        if is_named(paper.id(), names) {
          verdicts_for(paper, result.verdicts) == verdicts_for(paper, all.verdicts)
        }
      }
  }

  choice = Choice.of(names, syndicate.standards)
  complete = with_own_runs(submitted, syndicate)
  proof judging.choosing_changes_no_verdict(submitted.puzzle, complete, dates, choice)
  judging.judge(submitted.puzzle, complete, dates, choice)
}

fn with_own_runs(submitted: PuzzleFile, take syndicate: Syndicate) -> Syndicate {
  claim identical(result, Syndicate { ..syndicate, archive: result.archive })
  claim result.archive == syndicate.archive + submitted.runs()

  syndicate.archive.append(submitted.runs())
  syndicate
}

// Writes a judgment for an editor to read.
pub fn report(title: Str?, judgment: Judgment) -> Text { reporting.judgment(title, judgment) }

// Lists a puzzle's entries, with their numbers.
pub fn report_entries(numbered: Puzzle) -> Text { reporting.entries(numbered) }

// A puzzle.
pub type PuzzleFile = puzzle_file.PuzzleFile
pub type Puzzle = puzzle.Puzzle
pub type Clue = puzzle.Clue
pub type Entry = numbering.Entry
pub type Label = numbering.Label
pub type Grid = grid.Grid
pub type Letter = grid.Letter
pub type Rebus = grid.Rebus
pub type Square = grid.Square
pub type Direction = grid.Direction

// What it's judged against.
pub type Syndicate = judging.Syndicate
pub type WordList = word_list.WordList
pub type Rating = word_list.Rating
pub type Run = history.Run
pub type Printing = history.Printing
pub type PaperId = history.PaperId
pub type Standards = standards.Standards
pub type Paper = standards.Paper
pub type Name = standards.Name
pub type Edition = standards.Edition
pub type Weekday = standards.Weekday
pub type Rule = standards.Rule
pub type Check = standards.Check

// The rules' settings.
pub type Sizes = standards.Sizes
pub type Dimensions = shape.Dimensions
pub type AnyOf = standards.AnyOf
pub type Symmetries = shape.Symmetries
pub type Symmetry = shape.Symmetry
pub type BlockLimit = standards.BlockLimit
pub type Percent = shape.Percent
pub type Count = standards.Count
pub type Length = standards.Length
pub type MinRating = standards.MinRating
pub type Obscure = standards.Obscure
pub type Giveaways = clue_text.Giveaways
pub type Scope = clue_text.Scope
pub type Repeats = no_repeats.Repeats
pub type ThemeSize = theming.ThemeSize

// What was found.
pub type Judgment = judging.Judgment
pub type Verdict = verdicts.Verdict
pub type Warning = verdicts.Warning
pub type Finding = findings.Finding
pub type Problem = findings.Problem

// Failures.
pub type UnlistedPapers = paper_names.UnlistedPapers
pub type UnknownPapers = paper_names.UnknownPapers
pub type NotPublished = puzzle_file.NotPublished
pub type BadPuzzleLine = puzzle_file.BadLine
pub type LineProblem = puzzle_file.Problem
pub type GridError = grid.GridError
pub type BadWordLine = word_list.BadLine
