// Decides which papers and days a puzzle suits.
import time { Date }
import ./cluing
import ./findings { Finding, has_place }
import ./grid { Square }
import ./history { PaperId, Run }
import ./no_repeats { RepeatTable }
import ./numbering { Entry }
import ./paper_names { Choice, UnlistedPapers, are_the_unlisted, is_listed, unlisted_papers }
import ./puzzle { Puzzle }
import ./standards { Edition, Paper, Standards, Weekday }
import ./submission { Scored, Submission }
import ./theming
import ./trial { Outcome, Trial, is_theme_accepted, keeps }
import ./vocabulary
import ./word_list { WordList }

// All that a puzzle is judged against.
pub data Syndicate { standards: Standards, words: WordList, archive: List<Run> }

pub data Judgment {
  score: Int,
  score_without_theme: Int,
  theme_entries: List<Entry> = [],
  rebus_squares: List<Square> = [],
  // Faults in the clues, their numbers and the theme's labels, which block every paper.
  faults: List<Finding>,
  verdicts: List<Verdict>,
}

// The answer for one paper on one date.
pub data Verdict {
  paper: Text,
  date: Date,
  suits: Bool,
  // What breaks this paper's mandatory rules, or misses its pass mark.
  blockers: List<Finding>,
  // What breaks its other rules.
  warnings: List<Warning>,
}

pub data Warning { finding: Finding, penalty: u32 }

// Returns a date for each weekday, starting at `first`, or none if the calendar ends too soon.
pub fn week_from(first: Date) -> List<Date>? {
  claim (result is none) == (first.plus_days(6) is none)
  claim if result is some(week) {
    week.size == 7 and every i, date in week { date.day_number() == first.day_number() + i }
  }

  first.through(try first.plus_days(6))
}

// Gives a verdict for each chosen paper, on each of these dates on which it runs a crossword.
pub fn judge(
  puzzle: Puzzle,
  syndicate: Syndicate,
  dates: [Date],
  choice: Choice = :every_paper,
) -> Judgment {
  spec submitted = Submission.of(puzzle, syndicate.words, syndicate.archive)

  // A run whose paper isn't listed may be a chosen paper's, mistyped, and so hide a repeat.
  claim succeeds == every run in syndicate.archive { is_listed(run.paper, syndicate.standards) }
  claim if fails UnlistedPapers { names } {
    are_the_unlisted(names, syndicate.archive, syndicate.standards)
  }

  claim if succeeds {
    every verdict in result.verdicts {
      any paper in syndicate.standards.papers { is_right_for(paper, verdict, submitted, dates) }
    }
  }

  claim if succeeds {
    every paper in syndicate.standards.papers {
      if choice.has(paper.id()) { answers_each_date(result.verdicts, paper, dates) }
    }
  }

  // A paper that wasn't chosen gets no verdict, so it can't make the puzzle seem to suit.
  claim if succeeds {
    every verdict in result.verdicts { choice.has(PaperId.of(verdict.paper)) }
  }

  // Each chosen paper is judged without knowing what else was chosen.
  claim if succeeds {
    every paper in syndicate.standards.papers {
      if choice.has(paper.id()) {
        verdicts_for(paper, result.verdicts) == judge_paper(paper, submitted, dates)
      }
    }
  }

  // Nor does the rest of the judgment depend on it.
  claim if succeeds {
    result.score == vocabulary.score(puzzle.entries, syndicate.words)
      and result.score_without_theme == vocabulary.score(puzzle.other_entries(), syndicate.words)
      and result.rebus_squares == puzzle.grid.rebus_squares()
      and result.faults == cluing.faults(puzzle)
  }

  // No paper gets two answers for one date, or an answer for a date that wasn't asked about.
  claim if succeeds {
    result.verdicts.all_distinct(verdict => (verdict.paper, verdict.date))
  }

  claim if succeeds {
    every verdict in result.verdicts { dates.has(verdict.date) }
  }

  // No paper is sent a puzzle with a clue that's missing, doubled or misnumbered, a letter that
  // no clue leads to, or a theme entry that isn't there.
  claim if succeeds {
    every verdict in result.verdicts {
      if verdict.suits {
        cluing.is_fully_clued(puzzle)
          and cluing.has_no_strays(puzzle)
          and cluing.has_its_theme(puzzle)
      }
    }
  }

  // No paper is sent a rebus that it can't print, or a word that it hasn't agreed to overlook.
  claim if succeeds {
    every verdict in result.verdicts {
      if verdict.suits {
        any paper in syndicate.standards.papers {
          paper.name == verdict.paper and is_safe_on(verdict.date, paper, submitted)
        }
      }
    }
  }

  claim if succeeds { puzzle.grid.are_the_rebuses(result.rebus_squares) }
  claim if succeeds { cluing.are_the_faults(result.faults, puzzle) }
  claim if succeeds {
    vocabulary.is_mean_rating(result.score, puzzle.entries, syndicate.words)
  }

  claim if succeeds {
    result.theme_entries == puzzle.entries.filter(entry => puzzle.theme.has(entry.label))
  }

  claim if succeeds {
    vocabulary.is_mean_rating(result.score_without_theme, theming.unthemed(puzzle), syndicate.words)
  }

  // A puzzle is never turned away without a reason.
  claim if succeeds {
    every verdict in result.verdicts {
      verdict.suits == (result.faults.is_empty() and verdict.blockers.is_empty())
    }
  }

  // Nor is the constructor left to guess which squares or clues to mend.
  claim if succeeds {
    every verdict in result.verdicts { says_where(verdict, theming.unthemed(puzzle).is_empty()) }
  }

  claim if succeeds {
    every fault in result.faults { has_place(fault) }
  }

  unlisted = unlisted_papers(syndicate.archive, syndicate.standards)
  if not unlisted.is_empty() { fail UnlistedPapers { names: unlisted } }

  submission = Submission.of(puzzle, syndicate.words, syndicate.archive)
  papers = syndicate.standards.papers
  prove papers.all_distinct(paper => paper.name)
  var verdicts = List<Verdict>()
  for at, paper in papers {
    invariant every verdict in verdicts {
      any done in papers[..at] {
        done.name == verdict.paper and is_right_for(done, verdict, submission, dates)
      }
    }

    invariant every done in papers[..at] {
      if choice.has(done.id()) {
        verdicts_for(done, verdicts) == judge_paper(done, submission, dates)
      }
    }

    invariant every verdict in verdicts { choice.has(PaperId.of(verdict.paper)) }

    if not choice.has(paper.id()) { continue }
    own = judge_paper(paper, submission, dates)
    prove verdicts_for(paper, verdicts + own) == own by {
      adds_to_one_paper(paper, paper, verdicts, own)
    }

    prove every done in papers[..at] {
      verdicts_for(done, verdicts + own) == verdicts_for(done, verdicts)
    } by {
      adds_to_one_paper(done, paper, verdicts, own)
    }

    verdicts.append(own)
  }

  Judgment {
    score: submission.whole.score,
    score_without_theme: submission.unthemed.score,
    theme_entries: puzzle.theme_entries(),
    rebus_squares: puzzle.grid.rebus_squares(),
    faults: submission.faults,
    verdicts,
  }
}

// Choosing a paper changes none of its verdicts or their reasons, nor the scores and faults.
pub proof fn choosing_changes_no_verdict(
  puzzle: Puzzle,
  syndicate: Syndicate,
  dates: [Date],
  choice: Choice,
) {
  claim if judge(puzzle, syndicate, dates) returns all
      and judge(puzzle, syndicate, dates, choice) returns part {
    part == Judgment { ..all, verdicts: part.verdicts }
      and every paper in syndicate.standards.papers {
        if choice.has(paper.id()) {
          verdicts_for(paper, part.verdicts) == verdicts_for(paper, all.verdicts)
        }
      }
  }
}

proof fn adds_to_one_paper(asked: Paper, paper: Paper, before: [Verdict], own: [Verdict]) {
  require every verdict in before { verdict.paper != paper.name }
  require every verdict in own { verdict.paper == paper.name }
  claim verdicts_for(asked, before + own)
    == if asked.name == paper.name { own } else { verdicts_for(asked, before) }
}

fn judge_paper(paper: Paper, submission: Submission, dates: [Date]) -> List<Verdict> {
  spec rates_nothing = submission.unthemed.entries.is_empty()
  claim every verdict in result {
    verdict.paper == paper.name and is_right_for(paper, verdict, submission, dates)
  }

  claim every verdict in result {
    dates.has(verdict.date)
      and verdict.suits == (submission.faults.is_empty() and verdict.blockers.is_empty())
  }

  claim every verdict in result { says_where(verdict, rates_nothing) }
  claim every verdict in result {
    if verdict.suits { is_safe_on(verdict.date, paper, submission) }
  }

  claim answers_each_date(result, paper, dates)
  claim result.all_distinct(verdict => verdict.date)

  repeat_table = RepeatTable.of(submission.puzzle, submission.archive, paper, dates)
  var verdicts = List<Verdict>(), seen = Set<Date>()
  for at, date in dates {
    invariant every each: Date { seen.has(each) == dates[..at].has(each) }
    invariant every verdict in verdicts { seen.has(verdict.date) }
    invariant answers_each_date(verdicts, paper, dates[..at])

    if not seen.add(date) { continue }
    trial = Trial.on(date, paper, submission, repeat_table) else continue
    verdicts.push(verdict_of(trial))
  }

  verdicts
}

fn verdict_of(trial: Trial) -> Verdict {
  claim is_verdict_of(result, trial)
  claim result.paper == trial.paper.name and result.date == trial.date
  claim result.suits == (trial.submission.faults.is_empty() and result.blockers.is_empty())
  claim result.blockers.is_empty() == meets(trial)
  claim if result.suits { is_safe_for(trial.paper, trial.edition, trial.submission) }
  claim says_where(result, trial.rated.entries.is_empty())

  Trial { submission, paper, edition, date, rated, .. } = trial
  outcomes = trial.run_rules()
  var blockers = List<Finding>(), warnings = List<Warning>(), penalties = 0
  for at, outcome in outcomes {
    invariant blockers.is_empty()
      == every done in outcomes[..at] { done.penalty is not none or done.found.is_empty() }
    invariant penalties == total_penalty(outcomes[..at])
    invariant blockers == mandatory_findings(outcomes[..at])

    // Whatever isn't a blocker is a warning, so no finding is dropped.
    invariant warnings == penalized_findings(outcomes[..at])
    invariant if warnings.is_empty() { penalties == 0 }

    if outcome.penalty is some(penalty) {
      penalties += outcome.found.size * penalty
      warnings.append(outcome.found.map(finding => Warning { finding, penalty }))
    } else {
      blockers.extend(outcome.found)
    }
  }

  if rated.score - penalties < edition.pass_mark {
    blockers.push(low_score(rated, submission.words, penalties, edition.pass_mark))
  }

  suits = submission.faults.is_empty() and blockers.is_empty()
  Verdict { paper: paper.name, date, suits, blockers, warnings }
}

fn low_score(rated: Scored, words: WordList, penalties: Int, pass_mark: Int) -> Finding {
  proved require vocabulary.is_mean_rating(rated.score, rated.entries, words)
  claim reports_low_score(result, rated, words, penalties, pass_mark)
  claim if rated.score < pass_mark and not rated.entries.is_empty() { not result.clues.is_empty() }

  weak = rated.entries.filter(entry => words.rating(entry.answer) < pass_mark)
  Finding {
    problem: :low_score(rated.score, penalties, pass_mark),
    clues: weak.map(entry => entry.label),
  }
}

// The rest of this file says what the right verdict is, for the claims above.

pub spec fn verdicts_for(paper: Paper, verdicts: [Verdict]) -> [Verdict] {
  verdicts.filter(verdict => verdict.paper == paper.name)
}

spec fn is_right_for(
  paper: Paper,
  verdict: Verdict,
  submission: Submission,
  dates: [Date],
) -> Bool {
  opaque

  repeat_table = RepeatTable.of(submission.puzzle, submission.archive, paper, dates)
  repeat_table.is_right(submission.puzzle, submission.archive, paper.id())
    and repeat_table.covers(paper, verdict.date)
    and Trial.on(verdict.date, paper, submission, repeat_table) is some(trial)
    and is_verdict_of(verdict, trial)
}

spec fn is_verdict_of(verdict: Verdict, trial: Trial) -> Bool {
  opaque

  verdict.paper == trial.paper.name
    and verdict.date == trial.date
    and verdict.suits == (cluing.is_faultless(trial.submission.puzzle) and meets(trial))
    and gives_reasons(verdict, trial)
}

spec fn is_excused(entry: Entry, paper: Paper, edition: Edition, puzzle: Puzzle) -> Bool {
  puzzle.theme.has(entry.label) and is_theme_accepted(paper, edition, puzzle)
}

spec fn is_safe_on(date: Date, paper: Paper, submission: Submission) -> Bool {
  any edition in paper.editions {
    edition.days.has(Weekday.of_date(date)) and is_safe_for(paper, edition, submission)
  }
}

// There's no rebus unless a rule speaks of them, and no entry below a mandatory rating unless it's
// in a theme that the edition accepts.
spec fn is_safe_for(paper: Paper, edition: Edition, submission: Submission) -> Bool {
  opaque

  Submission { puzzle, words, .. } = submission
  (paper.mentions_rebus(edition) or every square: Square { not puzzle.grid.is_rebus(square) })
    and every rule in paper.rules + edition.rules {
      if rule.penalty is none and rule.check.value is :min_rating(least) {
        every entry in puzzle.entries {
          words.rating(entry.answer) >= least.rating or is_excused(entry, paper, edition, puzzle)
        }
      }
    }
}

spec fn meets(trial: Trial) -> Bool {
  (every rule in trial.rules() {
    if rule.penalty is none { keeps(rule.check.value, trial) }
  }) and trial.rated.score - total_penalty(trial.run_rules()) >= trial.edition.pass_mark
}

spec fn total_penalty(outcomes: [Outcome]) -> Int {
  outcomes.sum(outcome => outcome.found.size * (outcome.penalty else 0))
}

// The reasons are all that this paper's rules for this edition found, in their order, and no more.
spec fn gives_reasons(verdict: Verdict, trial: Trial) -> Bool {
  opaque

  Trial { submission, edition, rated, .. } = trial
  Verdict { blockers, warnings, .. } = verdict
  outcomes = trial.run_rules()
  broken = mandatory_findings(outcomes)
  penalties = total_penalty(outcomes)
  warnings == penalized_findings(outcomes)
    and if rated.score - penalties >= edition.pass_mark {
      blockers == broken
    } else {
      blockers.last() is some(last)
        and blockers == broken + [last]
        and reports_low_score(last, rated, submission.words, penalties, edition.pass_mark)
    }
}

spec fn mandatory_findings(outcomes: [Outcome]) -> [Finding] {
  outcomes.flat_map(outcome => if outcome.penalty is none { outcome.found } else { [] })
}

spec fn penalized_findings(outcomes: [Outcome]) -> [Warning] {
  outcomes.flat_map(outcome => {
    if outcome.penalty is some(penalty) {
      outcome.found.map(finding => Warning { finding, penalty })
    } else {
      []
    }
  })
}

spec fn reports_low_score(
  finding: Finding,
  rated: Scored,
  words: WordList,
  penalties: Int,
  pass_mark: Int,
) -> Bool {
  finding.problem is :low_score(earned, lost, needed)
    and earned == rated.score
    and lost == penalties
    and needed == pass_mark
    and finding.squares.is_empty()
    and finding.clues == rated.entries
      .filter(entry => words.rating(entry.answer) < pass_mark)
      .map(entry => entry.label)
}

// A low score may point nowhere if the warnings that lowered it do, or if no entry is rated.
spec fn says_where(verdict: Verdict, rates_nothing: Bool) -> Bool {
  opaque

  (every warning in verdict.warnings { has_place(warning.finding) })
    and every blocker in verdict.blockers {
      has_place(blocker)
        or (blocker.problem is :low_score(_, _, _)
          and (not verdict.warnings.is_empty() or rates_nothing))
    }
}

pub spec fn answers_each_date(verdicts: [Verdict], paper: Paper, dates: [Date]) -> Bool {
  every date in dates {
    if runs_on(paper, date) { has_verdict(verdicts, paper, date) }
  }
}

spec fn runs_on(paper: Paper, date: Date) -> Bool {
  any edition in paper.editions { edition.days.has(Weekday.of_date(date)) }
}

spec fn has_verdict(verdicts: [Verdict], paper: Paper, date: Date) -> Bool {
  any verdict in verdicts { verdict.paper == paper.name and verdict.date == date }
}
