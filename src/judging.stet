// Decides which papers and days a puzzle suits.
import time { Date }
import ./clue_text
import ./cluing
import ./findings { Finding, has_place }
import ./grid { Square }
import ./history { PaperId, Run }
import ./no_repeats { RepeatTable }
import ./numbering { Entry }
import ./paper_names { Choice, UnlistedPapers, are_the_unlisted, is_listed, unlisted_papers }
import ./puzzle { Puzzle }
import ./regions
import ./shape
import ./standards { Check, Edition, Paper, Rule, Standards, Weekday }
import ./submission { Scored, Submission }
import ./theming
import ./vocabulary
import ./word_list { WordList }
import ./wording

// All that a puzzle is judged against.
pub data Syndicate { standards: Standards, words: WordList, archive: List<Run> }

pub data Judgment {
  score: Int,
  score_without_theme: Int,
  theme_entries: List<Entry> = [],
  rebus_squares: List<Square> = [],
  // Faults in the clues, their numbers and the theme's labels, which block every paper.
  faults: List<Finding>,
  verdicts: List<Verdict>,
}

// The answer for one paper on one date.
pub data Verdict {
  paper: Text,
  date: Date,
  suits: Bool,
  // What breaks this paper's mandatory rules, or misses its pass mark.
  blockers: List<Finding>,
  // What breaks its other rules.
  warnings: List<Warning>,
}

pub data Warning { finding: Finding, penalty: u32 }

// Returns a date for each weekday, starting at `first`, or none if the calendar ends too soon.
pub fn week_from(first: Date) -> List<Date>? {
  claim (result is none) == (first.plus_days(6) is none)
  claim if result is some(week) {
    week.size == 7 and every i, date in week { date.day_number() == first.day_number() + i }
  }

  first.through(try first.plus_days(6))
}

// Gives a verdict for each chosen paper, on each of these dates on which it runs a crossword.
pub fn judge(
  puzzle: Puzzle,
  syndicate: Syndicate,
  dates: [Date],
  choice: Choice = :every_paper,
) -> Judgment {
  spec submitted = Submission.of(puzzle, syndicate.words, syndicate.archive)

  // A run whose paper isn't listed may be a chosen paper's, mistyped, and so hide a repeat.
  claim succeeds == every run in syndicate.archive { is_listed(run.paper, syndicate.standards) }
  claim if fails UnlistedPapers { names } {
    are_the_unlisted(names, syndicate.archive, syndicate.standards)
  }

  claim if succeeds {
    every verdict in result.verdicts {
      any paper in syndicate.standards.papers { is_right_for(paper, verdict, submitted, dates) }
    }
  }

  claim if succeeds {
    every paper in syndicate.standards.papers {
      if choice.has(paper.id()) { answers_each_date(result.verdicts, paper, dates) }
    }
  }

  // A paper that wasn't chosen gets no verdict, so it can't make the puzzle seem to suit.
  claim if succeeds {
    every verdict in result.verdicts { choice.has(PaperId.of(verdict.paper)) }
  }

  // Each chosen paper is judged without knowing what else was chosen.
  claim if succeeds {
    every paper in syndicate.standards.papers {
      if choice.has(paper.id()) {
        verdicts_for(paper, result.verdicts) == judge_paper(paper, submitted, dates)
      }
    }
  }

  // Nor does the rest of the judgment depend on it.
  claim if succeeds {
    result.score == vocabulary.score(puzzle.entries, syndicate.words)
      and result.score_without_theme == vocabulary.score(puzzle.other_entries(), syndicate.words)
      and result.rebus_squares == puzzle.grid.rebus_squares()
      and result.faults == cluing.faults(puzzle)
  }

  // No paper gets two answers for one date, or an answer for a date that wasn't asked about.
  claim if succeeds {
    result.verdicts.all_distinct(verdict => (verdict.paper, verdict.date))
  }

  claim if succeeds {
    every verdict in result.verdicts { dates.has(verdict.date) }
  }

  // No paper is sent a puzzle with a clue that's missing, doubled or misnumbered, a letter that
  // no clue leads to, or a theme entry that isn't there.
  claim if succeeds {
    every verdict in result.verdicts {
      if verdict.suits {
        cluing.is_fully_clued(puzzle)
          and cluing.has_no_strays(puzzle)
          and cluing.has_its_theme(puzzle)
      }
    }
  }

  // No paper is sent a rebus that it can't print, or a word that it hasn't agreed to overlook.
  claim if succeeds {
    every verdict in result.verdicts {
      if verdict.suits {
        any paper in syndicate.standards.papers {
          paper.name == verdict.paper and is_safe_on(verdict.date, paper, puzzle, syndicate.words)
        }
      }
    }
  }

  claim if succeeds { puzzle.grid.are_the_rebuses(result.rebus_squares) }
  claim if succeeds { cluing.are_the_faults(result.faults, puzzle) }
  claim if succeeds {
    vocabulary.is_mean_rating(result.score, puzzle.entries, syndicate.words)
  }

  claim if succeeds {
    result.theme_entries == puzzle.entries.filter(entry => puzzle.theme.has(entry.label))
  }

  claim if succeeds {
    vocabulary.is_mean_rating(result.score_without_theme, theming.unthemed(puzzle), syndicate.words)
  }

  // A puzzle is never turned away without a reason.
  claim if succeeds {
    every verdict in result.verdicts {
      verdict.suits == (result.faults.is_empty() and verdict.blockers.is_empty())
    }
  }

  // Nor is the constructor left to guess which squares or clues to mend.
  claim if succeeds {
    every verdict in result.verdicts { says_where(verdict, theming.unthemed(puzzle).is_empty()) }
  }

  claim if succeeds {
    every fault in result.faults { has_place(fault) }
  }

  unlisted = unlisted_papers(syndicate.archive, syndicate.standards)
  if not unlisted.is_empty() { fail UnlistedPapers { names: unlisted } }

  submission = Submission.of(puzzle, syndicate.words, syndicate.archive)
  papers = syndicate.standards.papers
  prove papers.all_distinct(paper => paper.name)
  var verdicts = List<Verdict>()
  for at, paper in papers {
    invariant every verdict in verdicts {
      any done in papers[..at] {
        done.name == verdict.paper and is_right_for(done, verdict, submission, dates)
      }
    }

    invariant every done in papers[..at] {
      if choice.has(done.id()) {
        verdicts_for(done, verdicts) == judge_paper(done, submission, dates)
      }
    }

    invariant every verdict in verdicts { choice.has(PaperId.of(verdict.paper)) }

    if not choice.has(paper.id()) { continue }
    own = judge_paper(paper, submission, dates)
    prove verdicts_for(paper, verdicts + own) == own by {
      adds_to_one_paper(paper, paper, verdicts, own)
    }

    prove every done in papers[..at] {
      verdicts_for(done, verdicts + own) == verdicts_for(done, verdicts)
    } by {
      adds_to_one_paper(done, paper, verdicts, own)
    }

    verdicts.append(own)
  }

  Judgment {
    score: submission.whole.score,
    score_without_theme: submission.unthemed.score,
    theme_entries: puzzle.theme_entries(),
    rebus_squares: puzzle.grid.rebus_squares(),
    faults: submission.faults,
    verdicts,
  }
}

// Choosing a paper changes none of its verdicts or their reasons, nor the scores and faults.
pub proof fn choosing_changes_no_verdict(
  puzzle: Puzzle,
  syndicate: Syndicate,
  dates: [Date],
  choice: Choice,
) {
  claim if judge(puzzle, syndicate, dates) returns all
      and judge(puzzle, syndicate, dates, choice) returns part {
    part == Judgment { ..all, verdicts: part.verdicts }
      and every paper in syndicate.standards.papers {
        if choice.has(paper.id()) {
          verdicts_for(paper, part.verdicts) == verdicts_for(paper, all.verdicts)
        }
      }
  }
}

proof fn adds_to_one_paper(asked: Paper, paper: Paper, before: [Verdict], own: [Verdict]) {
  require every verdict in before { verdict.paper != paper.name }
  require every verdict in own { verdict.paper == paper.name }
  claim verdicts_for(asked, before + own)
    == if asked.name == paper.name { own } else { verdicts_for(asked, before) }
}

fn judge_paper(paper: Paper, submission: Submission, dates: [Date]) -> List<Verdict> {
  spec rates_nothing = submission.unthemed.entries.is_empty()
  claim every verdict in result {
    verdict.paper == paper.name and is_right_for(paper, verdict, submission, dates)
  }

  claim every verdict in result {
    dates.has(verdict.date)
      and verdict.suits == (submission.faults.is_empty() and verdict.blockers.is_empty())
  }

  claim every verdict in result { says_where(verdict, rates_nothing) }
  claim every verdict in result {
    if verdict.suits {
      is_safe_on(verdict.date, paper, submission.puzzle, submission.words)
    }
  }

  claim answers_each_date(result, paper, dates)
  claim result.all_distinct(verdict => verdict.date)

  Submission { puzzle, archive, whole, unthemed, .. } = submission
  repeat_table = RepeatTable.of(puzzle, archive, paper, dates)
  var verdicts = List<Verdict>(), seen = Set<Date>()
  for at, date in dates {
    invariant every each: Date { seen.has(each) == dates[..at].has(each) }
    invariant every verdict in verdicts { seen.has(verdict.date) }
    invariant answers_each_date(verdicts, paper, dates[..at])

    if not seen.add(date) { continue }
    edition = paper.edition_on(Weekday.of_date(date)) else continue
    rated = if accepts_theme(paper, edition, puzzle) { unthemed } else { whole }
    verdicts.push(judge_edition(submission, rated, repeat_table, paper, edition, date))
  }

  verdicts
}

// A theme rule with a penalty has to be kept too.
fn accepts_theme(paper: Paper, edition: Edition, puzzle: Puzzle) -> Bool {
  claim result == is_theme_accepted(paper, edition, puzzle)

  sizes = (paper.rules + edition.rules).filter_map(rule => {
    if rule.check.value is :theme(size) { size } else { none }
  })

  not sizes.is_empty() and sizes.all(size => theming.wrong_size(puzzle, size).is_empty())
}

// `rated` is the entries whose ratings count for this edition.
fn judge_edition(
  submission: Submission,
  rated: Scored,
  repeat_table: RepeatTable,
  paper: Paper,
  edition: Edition,
  date: Date,
) -> Verdict {
  proved require repeat_table.paper == paper.id()
    and repeat_table.is_right(submission.puzzle, submission.archive)
  proved require every rule in paper.rules_for(edition) {
    if rule.check.value is :no_repeats(limit) { repeat_table.has(limit, date) }
  }

  proved require vocabulary.is_mean_rating(rated.score, rated.entries, submission.words)
  proved require every entry in submission.puzzle.entries {
    rated.entries.has(entry) or is_excused(entry, paper, edition, submission.puzzle)
  }

  claim result.paper == paper.name and result.date == date
  claim result.suits == (submission.faults.is_empty() and result.blockers.is_empty())
  claim result.blockers.is_empty() == meets(submission, rated, repeat_table, paper, edition, date)
  claim if result.suits {
    is_safe_for(paper, edition, submission.puzzle, submission.words)
  }

  claim gives_reasons(result, submission, rated, repeat_table, paper, edition)
  claim says_where(result, rated.entries.is_empty())

  rules = paper.rules_for(edition)
  var blockers = List<Finding>(), warnings = List<Warning>(), penalties = 0
  for at, rule in rules {
    invariant blockers.is_empty() == keeps_mandatory(rules[..at], submission, rated, paper, date)
    invariant penalties == total_penalty(rules[..at], submission, rated, repeat_table, date)
    invariant blockers == mandatory_findings(rules[..at], submission, rated, repeat_table, date)

    // Whatever isn't a blocker is a warning, so no finding is dropped.
    invariant warnings == penalized_findings(rules[..at], submission, rated, repeat_table, date)
    invariant if warnings.is_empty() { penalties == 0 }
    invariant every done in rules[..at] {
      if blockers.is_empty() and done.penalty is none {
        is_heeded(done.check.value, submission.puzzle, rated.entries, submission.words)
      }
    }

    found = breaches(rule.check.value, submission, rated, repeat_table, date)
    if rule.penalty is some(penalty) {
      penalties += found.size * penalty
      warnings.append(found.map(finding => Warning { finding, penalty }))
    } else {
      blockers.append(found)
    }
  }

  if rated.score - penalties < edition.pass_mark {
    blockers.push(low_score(rated, submission.words, penalties, edition.pass_mark))
  }

  suits = submission.faults.is_empty() and blockers.is_empty()
  Verdict { paper: paper.name, date, suits, blockers, warnings }
}

fn low_score(rated: Scored, words: WordList, penalties: Int, pass_mark: Int) -> Finding {
  proved require vocabulary.is_mean_rating(rated.score, rated.entries, words)
  claim reports_low_score(result, rated, words, penalties, pass_mark)
  claim if rated.score < pass_mark and not rated.entries.is_empty() { not result.clues.is_empty() }

  weak = rated.entries.filter(entry => words.rating(entry.answer) < pass_mark)
  Finding {
    problem: :low_score(rated.score, penalties, pass_mark),
    clues: weak.map(entry => entry.label),
  }
}

fn breaches(
  check: Check,
  submission: Submission,
  rated: Scored,
  repeat_table: RepeatTable,
  date: Date,
) -> List<Finding> {
  // Only `no_repeats` relies on the table, and `judge_edition` has to prove that it's right.
  spec can_rely =
    check is not :no_repeats(_) or repeat_table.is_right(submission.puzzle, submission.archive)
  claim if can_rely {
    result.is_empty() == keeps(check, submission, rated, repeat_table.paper, date)
  }

  claim if can_rely {
    reports(result, check, submission, rated, repeat_table.paper, date)
  }

  claim if can_rely {
    every finding in result { has_place(finding) }
  }

  claim if result.is_empty() {
    is_heeded(check, submission.puzzle, rated.entries, submission.words)
  }

  Submission { puzzle, words, .. } = submission
  Puzzle { grid, entries, clues, .. } = puzzle
  match check {
    :size(rule) => shape.wrong_size(grid, rule.allowed)
    :symmetry(rule) => shape.asymmetry(grid, rule.any_of)
    :connected => regions.cut_off(grid)
    :all_checked => shape.unchecked_letters(puzzle)
    :max_blocks(rule) => shape.too_many_blocks(grid, rule.percent)
    :max_entries(rule) => shape.too_many_entries(entries, rule.count)
    :max_rebus(rule) => shape.too_many_rebuses(grid, rule.count)
    :min_length(rule) => shape.short_entries(entries, rule.length)
    :min_rating(rule) => vocabulary.low_rated(rated.entries, words, rule.rating)
    :no_obscure_crossings(rule) => vocabulary.obscure_crossings(rated.entries, words, rule.below)
    :no_duplicates => vocabulary.duplicate_answers(entries)
    :no_giveaways(rule) => clue_text.giveaways(puzzle, rule)
    :max_clue_length(rule) => clue_text.long_clues(clues, rule.length)
    :no_repeats(rule) =>
      repeat_table.found.get(rule)?.get(date) else panic("the rule applies on this date")
    :theme(rule) => theming.wrong_size(puzzle, rule)
  }
}

// The rest of this file says what the right verdict is, for the claims above.

pub spec fn verdicts_for(paper: Paper, verdicts: [Verdict]) -> [Verdict] {
  verdicts.filter(verdict => verdict.paper == paper.name)
}

spec fn is_right_for(
  paper: Paper,
  verdict: Verdict,
  submission: Submission,
  dates: [Date],
) -> Bool {
  opaque

  Submission { puzzle, archive, whole, unthemed, .. } = submission
  repeat_table = RepeatTable.of(puzzle, archive, paper, dates)
  paper.name == verdict.paper
    and repeat_table.paper == paper.id()
    and repeat_table.is_right(submission.puzzle, archive)
    and any edition in paper.editions {
      rated = if is_theme_accepted(paper, edition, puzzle) { unthemed } else { whole }
      edition.days.has(Weekday.of_date(verdict.date))
        and verdict.suits
          == (cluing.is_faultless(puzzle)
            and meets(submission, rated, repeat_table, paper, edition, verdict.date))
        and gives_reasons(verdict, submission, rated, repeat_table, paper, edition)
    }
}

spec fn is_theme_accepted(paper: Paper, edition: Edition, puzzle: Puzzle) -> Bool {
  rules = paper.rules + edition.rules
  (any rule in rules { rule.check.value is :theme(_) }) and every rule in rules {
    if rule.check.value is :theme(size) { theming.has_allowed_size(puzzle, size) }
  }
}

spec fn is_excused(entry: Entry, paper: Paper, edition: Edition, puzzle: Puzzle) -> Bool {
  puzzle.theme.has(entry.label) and is_theme_accepted(paper, edition, puzzle)
}

spec fn is_safe_on(date: Date, paper: Paper, puzzle: Puzzle, words: WordList) -> Bool {
  any edition in paper.editions {
    edition.days.has(Weekday.of_date(date)) and is_safe_for(paper, edition, puzzle, words)
  }
}

// There's no rebus unless a rule speaks of them, and no entry below a mandatory rating unless it's
// in a theme that the edition accepts.
spec fn is_safe_for(paper: Paper, edition: Edition, puzzle: Puzzle, words: WordList) -> Bool {
  opaque

  (paper.mentions_rebus(edition) or every square: Square { not puzzle.grid.is_rebus(square) })
    and every rule in paper.rules + edition.rules {
      if rule.penalty is none and rule.check.value is :min_rating(least) {
        every entry in puzzle.entries {
          words.rating(entry.answer) >= least.rating or is_excused(entry, paper, edition, puzzle)
        }
      }
    }
}

// What `is_safe_for` needs from a rule that found nothing.
spec fn is_heeded(check: Check, puzzle: Puzzle, rated: [Entry], words: WordList) -> Bool {
  match check {
    :max_rebus(rule) => rule.count > 0 or every square: Square { not puzzle.grid.is_rebus(square) }
    :min_rating(rule) => every entry in rated { words.rating(entry.answer) >= rule.rating }
    else => true
  }
}

spec fn meets(
  submission: Submission,
  rated: Scored,
  repeat_table: RepeatTable,
  paper: Paper,
  edition: Edition,
  date: Date,
) -> Bool {
  rules = paper.rules_for(edition)
  keeps_mandatory(rules, submission, rated, paper, date)
    and rated.score - total_penalty(rules, submission, rated, repeat_table, date)
      >= edition.pass_mark
}

spec fn keeps_mandatory(
  rules: [Rule],
  submission: Submission,
  rated: Scored,
  paper: Paper,
  date: Date,
) -> Bool {
  every rule in rules {
    if rule.penalty is none { keeps(rule.check.value, submission, rated, paper.id(), date) }
  }
}

// What each rule asks, without reference to the code that checks it. Only the two rules on ratings
// leave out the entries that aren't `rated`.
spec fn keeps(
  check: Check,
  submission: Submission,
  rated: Scored,
  paper: PaperId,
  date: Date,
) -> Bool {
  opaque

  Submission { puzzle, words, archive, .. } = submission
  Puzzle { grid, entries, clues, .. } = puzzle
  match check {
    :size(rule) => shape.has_allowed_size(grid, rule.allowed)
    :symmetry(rule) => any symmetry in rule.any_of { shape.is_symmetric(grid, symmetry) }
    :connected => regions.is_connected(grid)
    :all_checked => every square: Square { not shape.is_unchecked(square, puzzle) }
    :max_blocks(rule) => shape.has_few_blocks(grid, rule.percent)
    :max_entries(rule) => entries.size <= rule.count
    :max_rebus(rule) => shape.has_few_rebuses(grid, rule.count)
    :min_length(rule) => every entry in entries { entry.length >= rule.length }
    :min_rating(rule) => every entry in rated.entries { words.rating(entry.answer) >= rule.rating }
    :no_obscure_crossings(rule) => every square: Square {
      not vocabulary.is_guess(square, rated.entries, words, rule.below)
    }
    :no_duplicates => entries.all_distinct(entry => entry.answer)
    :no_giveaways(rule) => clue_text.gives_nothing_away(puzzle, rule)
    :max_clue_length(rule) => every clue in clues { wording.length(clue.text) <= rule.length }
    :no_repeats(rule) => every entry in entries {
      not no_repeats.is_repeat(entry.answer, grid, archive, paper, date, rule)
    }
    :theme(rule) => theming.has_allowed_size(puzzle, rule)
  }
}

// Which problems, squares and clues each rule reports.
spec fn reports(
  found: [Finding],
  check: Check,
  submission: Submission,
  rated: Scored,
  paper: PaperId,
  date: Date,
) -> Bool {
  opaque

  Submission { puzzle, words, archive, .. } = submission
  Puzzle { grid, entries, clues, .. } = puzzle
  match check {
    :size(rule) => shape.reports_size(found, grid, rule.allowed)
    :symmetry(rule) => shape.reports_asymmetry(found, grid, rule.any_of)
    :connected => regions.reports_regions(found, grid)
    :all_checked => shape.reports_unchecked(found, puzzle)
    :max_blocks(_) => shape.reports_blocks(found, grid)
    :max_entries(rule) => shape.reports_entry_count(found, entries, rule.count)
    :max_rebus(rule) => shape.reports_rebuses(found, grid, rule.count)
    :min_length(rule) => shape.reports_short_entries(found, entries, rule.length)
    :min_rating(rule) => vocabulary.reports_low_rated(found, rated.entries, words, rule.rating)
    :no_obscure_crossings(rule) =>
      vocabulary.reports_crossings(found, rated.entries, words, rule.below)
    :no_duplicates => vocabulary.reports_duplicates(found, entries)
    :no_giveaways(rule) => clue_text.reports_giveaways(found, puzzle, rule)
    :max_clue_length(rule) => clue_text.reports_long_clues(found, clues, rule.length)
    :no_repeats(rule) =>
      no_repeats.reports_repeats(found, entries, grid, archive, paper, date, rule)
    :theme(rule) => theming.reports_size(found, puzzle, rule)
  }
}

spec fn total_penalty(
  rules: [Rule],
  submission: Submission,
  rated: Scored,
  repeat_table: RepeatTable,
  date: Date,
) -> Int {
  rules.sum(rule => {
    breaches(rule.check.value, submission, rated, repeat_table, date).size * (rule.penalty else 0)
  })
}

// The reasons are all that this paper's rules for this edition found, in their order, and no more.
spec fn gives_reasons(
  verdict: Verdict,
  submission: Submission,
  rated: Scored,
  repeat_table: RepeatTable,
  paper: Paper,
  edition: Edition,
) -> Bool {
  opaque

  Verdict { date, blockers, warnings, .. } = verdict
  rules = paper.rules_for(edition)
  broken = mandatory_findings(rules, submission, rated, repeat_table, date)
  penalties = total_penalty(rules, submission, rated, repeat_table, date)
  warnings == penalized_findings(rules, submission, rated, repeat_table, date)
    and if rated.score - penalties >= edition.pass_mark {
      blockers == broken
    } else {
      blockers.last() is some(last)
        and blockers == broken + [last]
        and reports_low_score(last, rated, submission.words, penalties, edition.pass_mark)
    }
}

spec fn mandatory_findings(
  rules: [Rule],
  submission: Submission,
  rated: Scored,
  repeat_table: RepeatTable,
  date: Date,
) -> [Finding] {
  rules.flat_map(rule => {
    if rule.penalty is none {
      breaches(rule.check.value, submission, rated, repeat_table, date)
    } else {
      []
    }
  })
}

spec fn penalized_findings(
  rules: [Rule],
  submission: Submission,
  rated: Scored,
  repeat_table: RepeatTable,
  date: Date,
) -> [Warning] {
  rules.flat_map(rule => {
    if rule.penalty is some(penalty) {
      breaches(rule.check.value, submission, rated, repeat_table, date)
        .map(finding => Warning { finding, penalty })
    } else {
      []
    }
  })
}

spec fn reports_low_score(
  finding: Finding,
  rated: Scored,
  words: WordList,
  penalties: Int,
  pass_mark: Int,
) -> Bool {
  finding.problem is :low_score(earned, lost, needed)
    and earned == rated.score
    and lost == penalties
    and needed == pass_mark
    and finding.squares.is_empty()
    and finding.clues == rated.entries
      .filter(entry => words.rating(entry.answer) < pass_mark)
      .map(entry => entry.label)
}

// A low score may point nowhere if the warnings that lowered it do, or if no entry is rated.
spec fn says_where(verdict: Verdict, rates_nothing: Bool) -> Bool {
  opaque

  (every warning in verdict.warnings { has_place(warning.finding) })
    and every blocker in verdict.blockers {
      has_place(blocker)
        or (blocker.problem is :low_score(_, _, _)
          and (not verdict.warnings.is_empty() or rates_nothing))
    }
}

pub spec fn answers_each_date(verdicts: [Verdict], paper: Paper, dates: [Date]) -> Bool {
  every date in dates {
    if runs_on(paper, date) { has_verdict(verdicts, paper, date) }
  }
}

spec fn runs_on(paper: Paper, date: Date) -> Bool {
  any edition in paper.editions { edition.days.has(Weekday.of_date(date)) }
}

spec fn has_verdict(verdicts: [Verdict], paper: Paper, date: Date) -> Bool {
  any verdict in verdicts { verdict.paper == paper.name and verdict.date == date }
}
