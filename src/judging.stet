// Decides which papers and days a puzzle suits.
import time { Date }
import ./cluing
import ./faults
import ./findings { Finding, has_place }
import ./grid { Square }
import ./history { PaperId, Run }
import ./numbering { Entry }
import ./paper_names { Choice, UnlistedPapers, are_the_unlisted, is_listed, unlisted_papers }
import ./puzzle { Puzzle }
import ./shape
import ./standards { Paper, Standards }
import ./submission { Submission }
import ./theming
import ./verdicts { Verdict, answers_each_date, is_right_for, is_safe_on, judge_paper, says_where }
import ./vocabulary
import ./word_list { WordList }

// All that a puzzle is judged against.
pub data Syndicate { standards: Standards, words: WordList, archive: List<Run> }

pub data Judgment {
  score: Int,
  score_without_theme: Int,
  theme_entries: List<Entry> = [],
  rebus_squares: List<Square> = [],
  // Faults in the clues, their numbers and the theme's labels, which block every paper.
  faults: List<Finding>,
  verdicts: List<Verdict>,
}

// Returns a date for each weekday, starting at `first`, or none if the calendar ends too soon.
pub fn week_from(first: Date) -> List<Date>? {
  claim (result is none) == (first.plus_days(6) is none)
  claim if result is some(week) {
    week.size == 7 and every i, date in week { date.day_number() == first.day_number() + i }
  }

  first.through(try first.plus_days(6))
}

// Gives a verdict for each chosen paper, on each of these dates on which it runs a crossword.
pub fn judge(
  puzzle: Puzzle,
  syndicate: Syndicate,
  dates: [Date],
  choice: Choice = :every_paper,
) -> Judgment {
  spec submitted = Submission.of(puzzle, syndicate.words, syndicate.archive)

  // Refusals. A run whose paper isn't listed may be a chosen paper's, mistyped, and hide a repeat.
  claim succeeds == every run in syndicate.archive { is_listed(run.paper, syndicate.standards) }
  claim if fails UnlistedPapers { names } {
    are_the_unlisted(names, syndicate.archive, syndicate.standards)
  }

  // Choosing. A paper that wasn't chosen gets no verdict, so it can't make the puzzle seem to suit,
  // and each chosen paper is judged without knowing what else was chosen.
  claim if succeeds {
    every verdict in result.verdicts { choice.has(PaperId.of(verdict.paper)) }
  }

  claim if succeeds {
    every paper in syndicate.standards.papers {
      if choice.has(paper.id()) {
        verdicts_for(paper, result.verdicts) == judge_paper(paper, submitted, dates)
      }
    }
  }

  // Dates. A chosen paper gets one answer for each of its dates, and none that wasn't asked for.
  claim if succeeds {
    every paper in syndicate.standards.papers {
      if choice.has(paper.id()) { answers_each_date(result.verdicts, paper, dates) }
    }
  }

  claim if succeeds {
    result.verdicts.all_distinct(verdict => (verdict.paper, verdict.date))
      and every verdict in result.verdicts { dates.has(verdict.date) }
  }

  // Verdicts. Each follows its own paper's rules. A puzzle is never turned away without a reason,
  // nor is the constructor left to guess which squares or clues to mend.
  claim if succeeds {
    every verdict in result.verdicts {
      any paper in syndicate.standards.papers { is_right_for(paper, verdict, submitted, dates) }
    }
  }

  claim if succeeds {
    every verdict in result.verdicts {
      verdict.suits == (result.faults.is_empty() and verdict.blockers.is_empty())
        and says_where(verdict, theming.unthemed(puzzle).is_empty())
    }
  }

  // Faults. No paper is sent a puzzle with a clue that's missing, doubled or misnumbered, a letter
  // that no clue leads to, or a theme entry that isn't there.
  claim if succeeds {
    result.faults == faults.find(puzzle)
      and faults.are_the_faults(result.faults, puzzle)
      and every fault in result.faults { has_place(fault) }
  }

  claim if succeeds {
    every verdict in result.verdicts {
      if verdict.suits {
        cluing.is_fully_clued(puzzle)
          and shape.has_no_strays(puzzle)
          and theming.has_its_theme(puzzle)
      }
    }
  }

  // Scores, with the theme and without it.
  claim if succeeds {
    result.score == vocabulary.score(puzzle.entries, syndicate.words)
      and vocabulary.is_mean_rating(result.score, puzzle.entries, syndicate.words)
  }

  claim if succeeds {
    result.theme_entries == puzzle.entries.filter(entry => puzzle.theme.has(entry.label))
      and result.score_without_theme == vocabulary.score(puzzle.other_entries(), syndicate.words)
      and vocabulary.is_mean_rating(
        result.score_without_theme,
        theming.unthemed(puzzle),
        syndicate.words,
      )
  }

  // Rebuses. No paper is sent one that it can't print, or a word that it hasn't agreed to overlook.
  claim if succeeds {
    result.rebus_squares == puzzle.grid.rebus_squares()
      and puzzle.grid.are_the_rebuses(result.rebus_squares)
  }

  claim if succeeds {
    every verdict in result.verdicts {
      if verdict.suits {
        any paper in syndicate.standards.papers {
          paper.name == verdict.paper and is_safe_on(verdict.date, paper, submitted)
        }
      }
    }
  }

  unlisted = unlisted_papers(syndicate.archive, syndicate.standards)
  if not unlisted.is_empty() { fail UnlistedPapers { names: unlisted } }

  submission = Submission.of(puzzle, syndicate.words, syndicate.archive)
  papers = syndicate.standards.papers
  prove papers.all_distinct(paper => paper.name)
  var verdicts = List<Verdict>()
  for at, paper in papers {
    invariant every verdict in verdicts {
      any done in papers[..at] {
        done.name == verdict.paper and is_right_for(done, verdict, submission, dates)
      }
    }

    invariant every done in papers[..at] {
      if choice.has(done.id()) {
        verdicts_for(done, verdicts) == judge_paper(done, submission, dates)
      }
    }

    invariant every verdict in verdicts { choice.has(PaperId.of(verdict.paper)) }

    if not choice.has(paper.id()) { continue }
    own = judge_paper(paper, submission, dates)
    prove verdicts_for(paper, verdicts + own) == own by {
      adds_to_one_paper(paper, paper, verdicts, own)
    }

    prove every done in papers[..at] {
      verdicts_for(done, verdicts + own) == verdicts_for(done, verdicts)
    } by {
      adds_to_one_paper(done, paper, verdicts, own)
    }

    verdicts.append(own)
  }

  Judgment {
    score: submission.whole.score,
    score_without_theme: submission.unthemed.score,
    theme_entries: puzzle.theme_entries(),
    rebus_squares: puzzle.grid.rebus_squares(),
    faults: submission.faults,
    verdicts,
  }
}

// Choosing a paper changes none of its verdicts or their reasons, nor the scores and faults.
pub proof fn choosing_changes_no_verdict(
  puzzle: Puzzle,
  syndicate: Syndicate,
  dates: [Date],
  choice: Choice,
) {
  claim if judge(puzzle, syndicate, dates) returns all
      and judge(puzzle, syndicate, dates, choice) returns part {
    part == Judgment { ..all, verdicts: part.verdicts }
      and every paper in syndicate.standards.papers {
        if choice.has(paper.id()) {
          verdicts_for(paper, part.verdicts) == verdicts_for(paper, all.verdicts)
        }
      }
  }
}

proof fn adds_to_one_paper(asked: Paper, paper: Paper, before: [Verdict], own: [Verdict]) {
  require every verdict in before { verdict.paper != paper.name }
  require every verdict in own { verdict.paper == paper.name }
  claim verdicts_for(asked, before + own)
    == if asked.name == paper.name { own } else { verdicts_for(asked, before) }
}

pub spec fn verdicts_for(paper: Paper, verdicts: [Verdict]) -> [Verdict] {
  verdicts.filter(verdict => verdict.paper == paper.name)
}
