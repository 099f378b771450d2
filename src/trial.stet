// Runs a paper's rules on a puzzle, for one date.
import time { Date }
import ./clue_text
import ./findings { Finding, has_place }
import ./grid { Square }
import ./no_repeats { RepeatTable }
import ./puzzle { Puzzle }
import ./regions
import ./shape
import ./standards { Check, Edition, Paper, Rule, Weekday }
import ./submission { Scored, Submission }
import ./theming
import ./vocabulary
import ./wording

// A puzzle that's being judged for one paper on one date, with all that a rule may look at.
pub type Trial {
  pub readonly submission: read Submission,
  pub readonly paper: read Paper,
  pub readonly edition: read Edition,
  pub readonly date: Date,
  // The entries whose ratings count for this edition.
  pub readonly rated: read Scored,
  repeat_table: read RepeatTable,
}
  claim @paper.editions.has(@edition) and @edition.days.has(Weekday.of_date(@date))
  claim @rated
    == if is_theme_accepted(@paper, @edition, @submission.puzzle) {
      @submission.unthemed
    } else {
      @submission.whole
    }

  claim @repeat_table.is_right(@submission.puzzle, @submission.archive, @paper.id())
  claim every rule in @paper.rules_for(@edition) {
    if rule.check.value is :no_repeats(limit) { @repeat_table.has(limit, @date) }
  }

// Returns none if the paper runs no crossword on that date.
pub fn Trial.on(
  date: Date,
  paper: Paper,
  submission: Submission,
  repeat_table: RepeatTable,
) -> Trial? {
  proved require repeat_table.is_right(submission.puzzle, submission.archive, paper.id())
  proved require repeat_table.covers(paper, date)
  claim if result is some(trial) {
    identical(trial.submission, submission) and identical(trial.paper, paper) and trial.date == date
  }

  edition = try paper.edition_on(Weekday.of_date(date))
  Submission { puzzle, whole, unthemed, .. } = submission
  rated = if accepts_theme(paper, edition, puzzle) { unthemed } else { whole }
  Trial { submission, paper, edition, date, rated, repeat_table }
}

// A theme rule with a penalty has to be kept too.
fn accepts_theme(paper: Paper, edition: Edition, puzzle: Puzzle) -> Bool {
  claim result == is_theme_accepted(paper, edition, puzzle)

  sizes = (paper.rules + edition.rules).filter_map(rule => {
    if rule.check.value is :theme(size) { size } else { none }
  })

  not sizes.is_empty() and sizes.all(size => theming.wrong_size(puzzle, size).is_empty())
}

// What one rule found, and what each finding costs if the rule isn't mandatory.
pub data Outcome { found: List<Finding>, penalty: u32? }

pub fn Trial.run_rules(self) -> List<Outcome> {
  spec rules = @paper.rules_for(@edition)
  claim result.size == rules.size and every i, rule in rules {
    result[i].penalty == rule.penalty and are_the_breaches(result[i].found, rule.check.value, self)
  }

  @paper.rules_for(@edition)
    .map(rule => Outcome { found: breaches(rule.check.value, self), penalty: rule.penalty })
}

fn breaches(check: Check, trial: Trial) -> List<Finding> {
  proved require any rule in trial.paper.rules_for(trial.edition) { rule.check.value == check }
  claim result.is_empty() == keeps(check, trial)
  claim reports(result, check, trial)
  claim every finding in result { has_place(finding) }
  claim if result.is_empty() { is_heeded(check, trial) }

  Trial { submission, date, rated, .. } = trial
  Submission { puzzle, words, .. } = submission
  Puzzle { grid, entries, clues, .. } = puzzle
  match check {
    :size(rule) => shape.wrong_size(grid, rule.allowed)
    :symmetry(rule) => shape.asymmetry(grid, rule.any_of)
    :connected => regions.cut_off(grid)
    :all_checked => shape.unchecked_letters(puzzle)
    :max_blocks(rule) => shape.too_many_blocks(grid, rule.percent)
    :max_entries(rule) => shape.too_many_entries(entries, rule.count)
    :max_rebus(rule) => shape.too_many_rebuses(grid, rule.count)
    :min_length(rule) => shape.short_entries(entries, rule.length)
    :min_rating(rule) => vocabulary.low_rated(rated.entries, words, rule.rating)
    :no_obscure_crossings(rule) => vocabulary.obscure_crossings(rated.entries, words, rule.below)
    :no_duplicates => vocabulary.duplicate_answers(entries)
    :no_giveaways(rule) => clue_text.giveaways(puzzle, rule)
    :max_clue_length(rule) => clue_text.long_clues(clues, rule.length)
    :no_repeats(rule) => trial.repeat_table.findings(rule, date)
    :theme(rule) => theming.wrong_size(puzzle, rule)
  }
}

// The rest of this file says what each rule asks and what it reports, for the claims above.

pub spec fn is_theme_accepted(paper: Paper, edition: Edition, puzzle: Puzzle) -> Bool {
  rules = paper.rules + edition.rules
  (any rule in rules { rule.check.value is :theme(_) }) and every rule in rules {
    if rule.check.value is :theme(size) { theming.has_allowed_size(puzzle, size) }
  }
}

spec fn are_the_breaches(found: [Finding], check: Check, trial: Trial) -> Bool {
  found.is_empty() == keeps(check, trial)
    and reports(found, check, trial)
    and (every finding in found { has_place(finding) })
    and (not found.is_empty() or is_heeded(check, trial))
}

// What each rule asks, without reference to the code that checks it. Only the two rules on ratings
// leave out the entries that aren't `rated`.
pub spec fn keeps(check: Check, trial: Trial) -> Bool {
  opaque

  Trial { submission, paper, date, rated, .. } = trial
  Submission { puzzle, words, archive, .. } = submission
  Puzzle { grid, entries, clues, .. } = puzzle
  match check {
    :size(rule) => shape.has_allowed_size(grid, rule.allowed)
    :symmetry(rule) => any symmetry in rule.any_of { shape.is_symmetric(grid, symmetry) }
    :connected => regions.is_connected(grid)
    :all_checked => every square: Square { not shape.is_unchecked(square, puzzle) }
    :max_blocks(rule) => shape.has_few_blocks(grid, rule.percent)
    :max_entries(rule) => entries.size <= rule.count
    :max_rebus(rule) => shape.has_few_rebuses(grid, rule.count)
    :min_length(rule) => every entry in entries { entry.length >= rule.length }
    :min_rating(rule) => every entry in rated.entries { words.rating(entry.answer) >= rule.rating }
    :no_obscure_crossings(rule) => every square: Square {
      not vocabulary.is_guess(square, rated.entries, words, rule.below)
    }
    :no_duplicates => entries.all_distinct(entry => entry.answer)
    :no_giveaways(rule) => clue_text.gives_nothing_away(puzzle, rule)
    :max_clue_length(rule) => every clue in clues { wording.length(clue.text) <= rule.length }
    :no_repeats(rule) => no_repeats.is_fresh(puzzle, archive, paper.id(), date, rule)
    :theme(rule) => theming.has_allowed_size(puzzle, rule)
  }
}

// Which problems, squares and clues each rule reports.
spec fn reports(found: [Finding], check: Check, trial: Trial) -> Bool {
  opaque

  Trial { submission, paper, date, rated, .. } = trial
  Submission { puzzle, words, archive, .. } = submission
  Puzzle { grid, entries, clues, .. } = puzzle
  match check {
    :size(rule) => shape.reports_size(found, grid, rule.allowed)
    :symmetry(rule) => shape.reports_asymmetry(found, grid, rule.any_of)
    :connected => regions.reports_regions(found, grid)
    :all_checked => shape.reports_unchecked(found, puzzle)
    :max_blocks(_) => shape.reports_blocks(found, grid)
    :max_entries(rule) => shape.reports_entry_count(found, entries, rule.count)
    :max_rebus(rule) => shape.reports_rebuses(found, grid, rule.count)
    :min_length(rule) => shape.reports_short_entries(found, entries, rule.length)
    :min_rating(rule) => vocabulary.reports_low_rated(found, rated.entries, words, rule.rating)
    :no_obscure_crossings(rule) =>
      vocabulary.reports_crossings(found, rated.entries, words, rule.below)
    :no_duplicates => vocabulary.reports_duplicates(found, entries)
    :no_giveaways(rule) => clue_text.reports_giveaways(found, puzzle, rule)
    :max_clue_length(rule) => clue_text.reports_long_clues(found, clues, rule.length)
    :no_repeats(rule) =>
      no_repeats.reports_repeats(found, entries, grid, archive, paper.id(), date, rule)
    :theme(rule) => theming.reports_size(found, puzzle, rule)
  }
}

// What the claims about rebuses and low ratings need from a rule that found nothing.
spec fn is_heeded(check: Check, trial: Trial) -> Bool {
  Submission { puzzle, words, .. } = trial.submission
  match check {
    :max_rebus(rule) => rule.count > 0 or every square: Square { not puzzle.grid.is_rebus(square) }
    :min_rating(rule) => every entry in trial.rated.entries {
      words.rating(entry.answer) >= rule.rating
    }
    else => true
  }
}
