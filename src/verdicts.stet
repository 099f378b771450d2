// Builds one paper's verdicts from what its rules find.
import time { Date }
import ./faults
import ./findings { Finding, has_place }
import ./grid { Square }
import ./no_repeats { RepeatTable }
import ./numbering { Entry }
import ./puzzle { Puzzle }
import ./standards { Edition, Paper, Weekday }
import ./submission { Scored, Submission }
import ./trial { Outcome, Trial, is_theme_accepted, keeps }
import ./vocabulary
import ./word_list { WordList }

// The answer for one paper on one date.
pub data Verdict {
  paper: Text,
  date: Date,
  suits: Bool,
  // What breaks this paper's mandatory rules, or misses its pass mark.
  blockers: List<Finding>,
  // What breaks its other rules.
  warnings: List<Warning>,
}

pub data Warning { finding: Finding, penalty: u32 }

// Gives a verdict for each of these dates on which the paper runs a crossword.
pub fn judge_paper(paper: Paper, submission: Submission, dates: [Date]) -> List<Verdict> {
  spec rates_nothing = submission.unthemed.entries.is_empty()
  claim every verdict in result {
    verdict.paper == paper.name and is_right_for(paper, verdict, submission, dates)
  }

  claim every verdict in result {
    dates.has(verdict.date)
      and verdict.suits == (submission.faults.is_empty() and verdict.blockers.is_empty())
  }

  claim every verdict in result { says_where(verdict, rates_nothing) }
  claim every verdict in result {
    if verdict.suits { is_safe_on(verdict.date, paper, submission) }
  }

  claim answers_each_date(result, paper, dates)
  claim result.all_distinct(verdict => verdict.date)

  repeat_table = RepeatTable.of(submission.puzzle, submission.archive, paper, dates)
  var verdicts = List<Verdict>(), seen = Set<Date>()
  for at, date in dates {
    invariant every each: Date { seen.has(each) == dates[..at].has(each) }
    invariant every verdict in verdicts { seen.has(verdict.date) }
    invariant answers_each_date(verdicts, paper, dates[..at])

    if not seen.add(date) { continue }
    trial = Trial.on(date, paper, submission, repeat_table) else continue
    verdicts.push(verdict_of(trial))
  }

  verdicts
}

fn verdict_of(trial: Trial) -> Verdict {
  claim is_verdict_of(result, trial)
  claim result.paper == trial.paper.name and result.date == trial.date
  claim result.suits == (trial.submission.faults.is_empty() and result.blockers.is_empty())
  claim result.blockers.is_empty() == meets(trial)
  claim if result.suits { is_safe_for(trial.paper, trial.edition, trial.submission) }
  claim says_where(result, trial.rated.entries.is_empty())

  Trial { submission, paper, edition, date, rated, .. } = trial
  outcomes = trial.run_rules()
  spec all = outcomes
  var blockers = List<Finding>(), warnings = List<Warning>(), penalties = 0
  for at, outcome in take outcomes {
    invariant blockers.is_empty()
      == every done in all[..at] { done.penalty is not none or done.found.is_empty() }
    invariant penalties == total_penalty(all[..at])
    invariant blockers == mandatory_findings(all[..at])

    // Whatever isn't a blocker is a warning, so no finding is dropped.
    invariant warnings == penalized_findings(all[..at])
    invariant if warnings.is_empty() { penalties == 0 }

    if outcome.penalty is some(penalty) {
      penalties += outcome.found.size * penalty
      warnings.append(outcome.found.map(finding => Warning { finding, penalty }))
    } else {
      blockers.append(outcome.found)
    }
  }

  if rated.score - penalties < edition.pass_mark {
    blockers.push(low_score(rated, submission.words, penalties, edition.pass_mark))
  }

  suits = submission.faults.is_empty() and blockers.is_empty()
  Verdict { paper: paper.name, date, suits, blockers, warnings }
}

fn low_score(rated: Scored, words: WordList, penalties: Int, pass_mark: Int) -> Finding {
  proved require vocabulary.is_mean_rating(rated.score, rated.entries, words)
  claim reports_low_score(result, rated, words, penalties, pass_mark)
  claim if rated.score < pass_mark and not rated.entries.is_empty() { not result.clues.is_empty() }

  weak = rated.entries.filter(entry => words.rating(entry.answer) < pass_mark)
  Finding {
    problem: :low_score(rated.score, penalties, pass_mark),
    clues: weak.map(entry => entry.label),
  }
}

// The rest of this file says what the right verdict is, for the claims above.

pub spec fn is_right_for(
  paper: Paper,
  verdict: Verdict,
  submission: Submission,
  dates: [Date],
) -> Bool {
  opaque

  repeat_table = RepeatTable.of(submission.puzzle, submission.archive, paper, dates)
  repeat_table.is_right(submission.puzzle, submission.archive, paper.id())
    and repeat_table.covers(paper, verdict.date)
    and Trial.on(verdict.date, paper, submission, repeat_table) is some(trial)
    and is_verdict_of(verdict, trial)
}

spec fn is_verdict_of(verdict: Verdict, trial: Trial) -> Bool {
  opaque

  verdict.paper == trial.paper.name
    and verdict.date == trial.date
    and verdict.suits == (faults.is_faultless(trial.submission.puzzle) and meets(trial))
    and gives_reasons(verdict, trial)
}

spec fn is_excused(entry: Entry, paper: Paper, edition: Edition, puzzle: Puzzle) -> Bool {
  puzzle.theme.has(entry.label) and is_theme_accepted(paper, edition, puzzle)
}

pub spec fn is_safe_on(date: Date, paper: Paper, submission: Submission) -> Bool {
  any edition in paper.editions {
    edition.days.has(Weekday.of_date(date)) and is_safe_for(paper, edition, submission)
  }
}

// There's no rebus unless a rule speaks of them, and no entry below a mandatory rating unless it's
// in a theme that the edition accepts.
spec fn is_safe_for(paper: Paper, edition: Edition, submission: Submission) -> Bool {
  opaque

  Submission { puzzle, words, .. } = submission
  (paper.mentions_rebus(edition) or every square: Square { not puzzle.grid.is_rebus(square) })
    and every rule in paper.rules + edition.rules {
      if rule.penalty is none and rule.check.value is :min_rating(least) {
        every entry in puzzle.entries {
          words.rating(entry.answer) >= least.rating or is_excused(entry, paper, edition, puzzle)
        }
      }
    }
}

spec fn meets(trial: Trial) -> Bool {
  (every rule in trial.paper.rules_for(trial.edition) {
    if rule.penalty is none { keeps(rule.check.value, trial) }
  }) and trial.rated.score - total_penalty(trial.run_rules()) >= trial.edition.pass_mark
}

spec fn total_penalty(outcomes: [Outcome]) -> Int {
  outcomes.sum(outcome => outcome.found.size * (outcome.penalty else 0))
}

// The reasons are all that this paper's rules for this edition found, in their order, and no more.
spec fn gives_reasons(verdict: Verdict, trial: Trial) -> Bool {
  opaque

  Trial { submission, edition, rated, .. } = trial
  Verdict { blockers, warnings, .. } = verdict
  outcomes = trial.run_rules()
  broken = mandatory_findings(outcomes)
  penalties = total_penalty(outcomes)
  warnings == penalized_findings(outcomes)
    and if rated.score - penalties >= edition.pass_mark {
      blockers == broken
    } else {
      blockers.last() is some(last)
        and blockers == broken + [last]
        and reports_low_score(last, rated, submission.words, penalties, edition.pass_mark)
    }
}

spec fn mandatory_findings(outcomes: [Outcome]) -> [Finding] {
  outcomes.flat_map(outcome => if outcome.penalty is none { outcome.found } else { [] })
}

spec fn penalized_findings(outcomes: [Outcome]) -> [Warning] {
  outcomes.flat_map(outcome => {
    if outcome.penalty is some(penalty) {
      outcome.found.map(finding => Warning { finding, penalty })
    } else {
      []
    }
  })
}

spec fn reports_low_score(
  finding: Finding,
  rated: Scored,
  words: WordList,
  penalties: Int,
  pass_mark: Int,
) -> Bool {
  finding.problem is :low_score(earned, lost, needed)
    and earned == rated.score
    and lost == penalties
    and needed == pass_mark
    and finding.squares.is_empty()
    and finding.clues == rated.entries
      .filter(entry => words.rating(entry.answer) < pass_mark)
      .map(entry => entry.label)
}

// A low score may point nowhere if the warnings that lowered it do, or if no entry is rated.
pub spec fn says_where(verdict: Verdict, rates_nothing: Bool) -> Bool {
  opaque

  (every warning in verdict.warnings { has_place(warning.finding) })
    and every blocker in verdict.blockers {
      has_place(blocker)
        or (blocker.problem is :low_score(_, _, _)
          and (not verdict.warnings.is_empty() or rates_nothing))
    }
}

pub spec fn answers_each_date(verdicts: [Verdict], paper: Paper, dates: [Date]) -> Bool {
  every date in dates {
    if runs_on(paper, date) { has_verdict(verdicts, paper, date) }
  }
}

spec fn runs_on(paper: Paper, date: Date) -> Bool {
  any edition in paper.editions { edition.days.has(Weekday.of_date(date)) }
}

spec fn has_verdict(verdicts: [Verdict], paper: Paper, date: Date) -> Bool {
  any verdict in verdicts { verdict.paper == paper.name and verdict.date == date }
}
