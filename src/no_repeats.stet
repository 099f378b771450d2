// The rule on repeats: which of a new puzzle's answers a paper's readers would have just seen.
import time { Date }
import ./findings { Finding }
import ./grid { Grid }
import ./history { PaperId, Run }
import ./numbering { Entry }
import ./puzzle { Puzzle }
import ./standards { Paper, Weekday }

// The rule's settings.
pub data Repeats {
  // A run counts if it's at most this many days before or after the new puzzle's date.
  days: Size,
  // Answers with fewer letters may be repeated.
  min_length: Size = 0,
}

// What each of one paper's rules on repeats finds, on each date that the rule applies to. It's
// filled before any date is judged, so that each rule searches the history only once.
pub type RepeatTable { found: Map<Repeats, Map<Date, List<Finding>>> }

pub fn RepeatTable.of(puzzle: Puzzle, archive: [Run], paper: Paper, dates: [Date]) -> RepeatTable {
  claim result.is_right(puzzle, archive, paper.id())
  claim every date in dates { result.covers(paper, date) }

  id = paper.id()
  rules = Set.of(dates.flat_map(date => rules_on(date, paper))).keys()
  prove every date in dates {
    every rule in rules_on(date, paper) { rules.has(rule) }
  }

  var filled = RepeatTable { found: Map() }
  for at, rule in rules {
    invariant filled.is_right(puzzle, archive, id)
    invariant every done in rules[..at] {
      every date in dates {
        if rules_on(date, paper).has(done) { filled.has(done, date) }
      }
    }

    due = dates.filter(date => rules_on(date, paper).has(rule))
    filled.found[rule] = find_by_date(puzzle, archive, id, due, rule)
  }

  filled
}

pub fn RepeatTable.findings(self, rule: Repeats, date: Date) -> List<Finding> {
  proved require @has(rule, date)

  @found[rule][date]
}

// Returns the `no_repeats` rules of that date's edition and its paper, if there's an edition.
pub fn rules_on(date: Date, paper: Paper) -> List<Repeats> {
  edition = paper.edition_on(Weekday.of_date(date)) else return []
  paper.rules_for(edition).filter_map(rule => {
    if rule.check.value is :no_repeats(limit) { limit } else { none }
  })
}

// Finds, for each date, the answers that `paper` ran too close to it, each with the nearest such
// run. A run of this very grid on that date is the puzzle's own booking, and isn't a repeat of it.
// The archive is searched once for all of the dates, since it may be far larger than the answer.
fn find_by_date(
  puzzle: Puzzle,
  archive: [Run],
  paper: PaperId,
  dates: [Date],
  rule: Repeats,
) -> Map<Date, List<Finding>> {
  claim every date in dates { result.has(date) }
  claim every date, found in result {
    found.is_empty() == is_fresh(puzzle, archive, paper, date, rule)
  }

  claim every date, found in result {
    reports_repeats(found, puzzle.entries, puzzle.grid, archive, paper, date, rule)
  }

  // No puzzle is blamed for what another paper ran, or for its own booking.
  claim every date, found in result {
    every finding in found {
      finding.problem is :repeat(answer, ran_on) and any run in archive {
        run.paper == paper
          and run.date == ran_on
          and run.answers.has(answer)
          and (ran_on != date or run.grid.value != puzzle.grid)
      }
    }
  }

  Puzzle { grid, entries, .. } = puzzle
  recent = recent_runs(grid, archive, paper, dates, rule)
  uses = entries.map(entry => uses_of(entry.answer, recent, rule))
  prove every at, entry in entries {
    every date in dates {
      are_the_uses(uses[at], entry.answer, grid, archive, paper, date, rule)
    }
  }

  var by_date = Map<Date, List<Finding>>()
  for done, date in dates {
    invariant every each in dates[..done] { by_date.has(each) }
    invariant every each, found in by_date {
      reports_repeats(found, entries, grid, archive, paper, each, rule)
    }

    var found = List<Finding>()
    for at, entry in entries {
      invariant reports_repeats(found, entries[..at], grid, archive, paper, date, rule)

      proof nearest_use_decides(uses[at], entry.answer, grid, archive, paper, date, rule)
      ran_on = nearest_use(uses[at], date) else continue
      if days_apart(ran_on, date) > rule.days { continue }
      found.push(Finding { problem: :repeat(entry.answer, ran_on), clues: [entry.label] })
    }

    by_date[date] = found
  }

  by_date
}

// A time that an answer ran. `has_same_grid` says that it was in the submitted grid, but only on a
// date that's judged. On another it may be false even so, as `recent_runs` explains.
data Use { date: Date, has_same_grid: Bool }

fn Use.is_own_booking(self, judged: Date) -> Bool { @date == judged and @has_same_grid }

// A run without its paper's name, which would be slow to copy.
data RecentRun { use: Use, answers: Frozen<Set<Text>> }

// Returns the paper's runs from the first date's window to the last's, in order of date.
fn recent_runs(
  grid: Grid,
  archive: [Run],
  paper: PaperId,
  dates: [Date],
  rule: Repeats,
) -> List<RecentRun> {
  claim result.sorted((a, b) => a.use.date.day_number() < b.use.date.day_number())
  claim every kept in result {
    any run in archive { run.paper == paper and stands_for(kept, run, grid, dates) }
  }

  claim every date in dates {
    every run in archive {
      if run.paper == paper and days_apart(run.date, date) <= rule.days {
        any kept in result { stands_for(kept, run, grid, dates) }
      }
    }
  }

  days = dates.map(date => Int(date.day_number()))
  first = days.min() else return []
  last = days.max() else return []
  var recent = archive.filter_map(run => {
    if run.paper != paper { return none }
    day = run.date.day_number()
    if not (first - rule.days <= day <= last + rule.days) { return none }

    // Only a run on a judged date can be the puzzle's own booking. Comparing every grid in a window
    // of 30 years made a week about a tenth slower.
    has_same_grid = first <= day <= last and run.grid.value == grid
    RecentRun { use: Use { date: run.date, has_same_grid }, answers: run.answers }
  })

  recent.sort_by_int(run => run.use.date.day_number())
  recent
}

fn uses_of(answer: Text, runs: [RecentRun], rule: Repeats) -> List<Use> {
  claim if runs.sorted((a, b) => a.use.date.day_number() < b.use.date.day_number()) {
    are_in_order(result)
  }

  claim every use in result {
    answer.size >= rule.min_length
      and any run in runs { run.use == use and run.answers.has(answer) }
  }

  claim every run in runs {
    if answer.size >= rule.min_length and run.answers.has(answer) { result.has(run.use) }
  }

  if answer.size < rule.min_length { return [] }
  runs.filter_map(run => if run.answers.has(answer) { run.use } else { none })
}

fn nearest_use(uses: [Use], date: Date) -> Date? {
  proved require are_in_order(uses)
  claim (result is none) == every use in uses { use.is_own_booking(date) }
  claim if result is some(ran_on) {
    any use in uses { use.date == ran_on and not use.is_own_booking(date) }
  }

  claim if result is some(ran_on) {
    every use in uses {
      use.is_own_booking(date) or is_as_near(ran_on, use.date, date)
    }
  }

  start = uses.partition_point(use => use.date.day_number() < date.day_number())
  before = uses[..start].last()?.date
  after = uses[start..].first_where(use => not use.is_own_booking(date))?.date
  earlier = before else return after
  later = after else return earlier
  if days_apart(earlier, date) <= days_apart(later, date) { earlier } else { later }
}

proof fn nearest_use_decides(
  uses: [Use],
  answer: Text,
  grid: Grid,
  archive: [Run],
  paper: PaperId,
  date: Date,
  rule: Repeats,
) {
  require are_the_uses(uses, answer, grid, archive, paper, date, rule)
  claim if nearest_use(uses, date) returns nearest {
    if nearest is some(ran_on) and days_apart(ran_on, date) <= rule.days {
      is_repeat(answer, grid, archive, paper, date, rule)
        and is_nearest_use(ran_on, answer, grid, archive, paper, date, rule)
    } else {
      not is_repeat(answer, grid, archive, paper, date, rule)
    }
  }
}

fn days_apart(first: Date, second: Date) -> Int { (first.day_number() - second.day_number()).abs() }

// The rest of this file says what a repeat is, for the claims above. `grid` is the submitted one.

pub spec fn RepeatTable.is_right(self, puzzle: Puzzle, archive: [Run], paper: PaperId) -> Bool {
  every rule, by_date in @found {
    every date, found in by_date {
      found.is_empty() == is_fresh(puzzle, archive, paper, date, rule)
        and reports_repeats(found, puzzle.entries, puzzle.grid, archive, paper, date, rule)
    }
  }
}

pub spec fn RepeatTable.has(self, rule: Repeats, date: Date) -> Bool {
  @found.get(rule) is some(by_date) and by_date.has(date)
}

pub spec fn RepeatTable.covers(self, paper: Paper, date: Date) -> Bool {
  every rule in rules_on(date, paper) { @has(rule, date) }
}

pub spec fn is_fresh(
  puzzle: Puzzle,
  archive: [Run],
  paper: PaperId,
  date: Date,
  rule: Repeats,
) -> Bool {
  every entry in puzzle.entries {
    not is_repeat(entry.answer, puzzle.grid, archive, paper, date, rule)
  }
}

spec fn is_repeat(
  answer: Text,
  grid: Grid,
  archive: [Run],
  paper: PaperId,
  date: Date,
  rule: Repeats,
) -> Bool {
  answer.size >= rule.min_length
    and any run in archive { is_recent_use(run, answer, grid, paper, date, rule) }
}

spec fn is_recent_use(
  run: Run,
  answer: Text,
  grid: Grid,
  paper: PaperId,
  date: Date,
  rule: Repeats,
) -> Bool {
  run.paper == paper
    and run.answers.has(answer)
    and date.day_number() - rule.days <= run.date.day_number() <= date.day_number() + rule.days
    and (run.date != date or run.grid.value != grid)
}

spec fn is_nearest_use(
  ran_on: Date,
  answer: Text,
  grid: Grid,
  archive: [Run],
  paper: PaperId,
  date: Date,
  rule: Repeats,
) -> Bool {
  (any run in archive {
    run.date == ran_on and is_recent_use(run, answer, grid, paper, date, rule)
  })
    and every run in archive {
      if is_recent_use(run, answer, grid, paper, date, rule) { is_as_near(ran_on, run.date, date) }
    }
}

// Of two that are equally far, the earlier wins.
spec fn is_as_near(one: Date, other: Date, date: Date) -> Bool {
  gap = (one.day_number() - date.day_number()).abs()
  other_gap = (other.day_number() - date.day_number()).abs()
  gap < other_gap or (gap == other_gap and one.day_number() <= other.day_number())
}

pub spec fn reports_repeats(
  found: [Finding],
  entries: [Entry],
  grid: Grid,
  archive: [Run],
  paper: PaperId,
  date: Date,
  rule: Repeats,
) -> Bool {
  repeated = entries.filter(entry => is_repeat(entry.answer, grid, archive, paper, date, rule))
  found.size == repeated.size and every i, entry in repeated {
    found[i].is_about_only(entry.label)
      and found[i].problem is :repeat(answer, ran_on)
      and answer == entry.answer
      and is_nearest_use(ran_on, answer, grid, archive, paper, date, rule)
  }
}

spec fn stands_for(kept: RecentRun, run: Run, grid: Grid, dates: [Date]) -> Bool {
  kept.use.date == run.date
    and (not dates.has(run.date) or kept.use.has_same_grid == (run.grid.value == grid))
    and identical(kept.answers, run.answers)
}

spec fn are_in_order(uses: [Use]) -> Bool {
  uses.sorted((a, b) => a.date.day_number() < b.date.day_number())
}

// Each is a real use of an answer that isn't exempt, and none that counts on `date` is missing.
spec fn are_the_uses(
  uses: [Use],
  answer: Text,
  grid: Grid,
  archive: [Run],
  paper: PaperId,
  date: Date,
  rule: Repeats,
) -> Bool {
  are_in_order(uses)
    and (every use in uses {
      answer.size >= rule.min_length and any run in archive {
        run.paper == paper
          and run.answers.has(answer)
          and use.date == run.date
          and (run.date != date or use.has_same_grid == (run.grid.value == grid))
      }
    })
    and every run in archive {
      if answer.size >= rule.min_length and is_recent_use(run, answer, grid, paper, date, rule) {
        any use in uses { use.date == run.date and not use.is_own_booking(date) }
      }
    }
}
