// What each paper has run, and which of a new puzzle's answers its readers would have just seen.
import time { Date }
import unicode
import ./findings { Finding }
import ./grid { Grid }
import ./numbering { Entry }
import ./puzzle { Puzzle }
import ./wording

// A paper's name as it's seen, without case or spacing, so that how it was typed can't hide the
// paper's history.
pub type PaperId { pub readonly key: Text }

pub PaperId is Equal

pub fn PaperId.of(name: Str) -> PaperId {
  PaperId { key: unicode.name_key(unicode.words(wording.as_seen(name)).join(" ")) }
}

// `paper_name` is as it's written.
pub data Printing { paper_name: Text, date: Date }

// One puzzle in one paper. The runs of a syndicated puzzle share their grid and answers.
pub type Run {
  pub readonly paper: PaperId,
  pub readonly paper_name: Text,
  pub readonly date: Date,
  pub readonly grid: Frozen<Grid>,
  pub readonly answers: Frozen<Set<Text>>,
}
  claim @paper == PaperId.of(@paper_name)

pub fn runs_of(puzzle: Puzzle, printings: [Printing]) -> List<Run> {
  claim result.size == printings.size
  claim every i, run in result {
    run.paper_name == printings[i].paper_name
      and run.date == printings[i].date
      and run.grid.value == puzzle.grid
      and every answer: Text {
        run.answers.has(answer) == any entry in puzzle.entries { entry.answer == answer }
      }
  }

  grid = Frozen.of(puzzle.grid)
  answers = Frozen.of(Set.of(puzzle.entries.map(entry => entry.answer)))
  printings.map(printing => {
    Printing { paper_name, date } = printing
    Run { paper: PaperId.of(paper_name), paper_name, date, grid, answers }
  })
}

pub data Repeats {
  // A run counts if it's at most this many days before or after the new puzzle's date.
  days: Size,
  // Answers with fewer letters may be repeated.
  min_length: Size = 0,
}

// Finds the answers that `paper` ran too close to `date`, each with the nearest such run. A run of
// this very grid on that date is the puzzle's own booking, and isn't a repeat of it.
pub fn repeats(
  puzzle: Puzzle,
  archive: [Run],
  paper: PaperId,
  date: Date,
  rule: Repeats,
) -> List<Finding> {
  claim result.is_empty() == every entry in puzzle.entries {
    not is_repeat(entry.answer, puzzle.grid, archive, paper, date, rule)
  }

  claim reports_repeats(result, puzzle.entries, puzzle.grid, archive, paper, date, rule)

  // No puzzle is blamed for what another paper ran, or for its own booking.
  claim every finding in result {
    finding.problem is :repeat(answer, ran_on) and any run in archive {
      run.paper == paper
        and run.date == ran_on
        and run.answers.has(answer)
        and (ran_on != date or run.grid.value != puzzle.grid)
    }
  }

  Puzzle { grid, entries, .. } = puzzle
  recent = archive.filter_map(run => {
    if run.paper != paper or days_apart(run.date, date) > rule.days { return none }
    if run.date == date and run.grid.value == grid { return none }
    RecentRun { date: run.date, answers: run.answers }
  })

  // The recent runs are all that matter, so the search below misses nothing.
  prove every entry in entries {
    is_repeat(entry.answer, grid, archive, paper, date, rule)
      == (entry.answer.size >= rule.min_length
        and any run in recent { run.answers.has(entry.answer) })
  }

  var found = List<Finding>()
  for at, entry in entries {
    invariant reports_repeats(found, entries[..at], grid, archive, paper, date, rule)

    if entry.answer.size < rule.min_length { continue }
    ran_on = nearest_use(entry.answer, recent, date) else continue
    found.push(Finding { problem: :repeat(entry.answer, ran_on), clues: [entry.label] })
  }

  found
}

// A run without its paper's name, which would be slow to copy for each date that's judged.
data RecentRun { date: Date, answers: Frozen<Set<Text>> }

fn nearest_use(answer: Str, runs: [RecentRun], date: Date) -> Date? {
  claim (result is none) == every run in runs { not run.answers.has(answer) }
  claim if result is some(ran_on) {
    any run in runs { run.date == ran_on and run.answers.has(answer) }
  }

  claim if result is some(ran_on) {
    every run in runs {
      if run.answers.has(answer) { is_as_near(ran_on, run.date, date) }
    }
  }

  dates = runs.filter_map(run => if run.answers.has(answer) { run.date } else { none })
  dates.min_by(ran_on => (days_apart(ran_on, date), ran_on.day_number()))
}

fn days_apart(first: Date, second: Date) -> Int { (first.day_number() - second.day_number()).abs() }

// The rest of this file says what a repeat is, for the claims above. `grid` is the submitted one.

pub spec fn is_repeat(
  answer: Text,
  grid: Grid,
  archive: [Run],
  paper: PaperId,
  date: Date,
  rule: Repeats,
) -> Bool {
  answer.size >= rule.min_length
    and any run in archive { is_recent_use(run, answer, grid, paper, date, rule) }
}

spec fn is_recent_use(
  run: Run,
  answer: Text,
  grid: Grid,
  paper: PaperId,
  date: Date,
  rule: Repeats,
) -> Bool {
  run.paper == paper
    and run.answers.has(answer)
    and date.day_number() - rule.days <= run.date.day_number() <= date.day_number() + rule.days
    and (run.date != date or run.grid.value != grid)
}

spec fn is_nearest_use(
  ran_on: Date,
  answer: Text,
  grid: Grid,
  archive: [Run],
  paper: PaperId,
  date: Date,
  rule: Repeats,
) -> Bool {
  (any run in archive {
    run.date == ran_on and is_recent_use(run, answer, grid, paper, date, rule)
  })
    and every run in archive {
      if is_recent_use(run, answer, grid, paper, date, rule) { is_as_near(ran_on, run.date, date) }
    }
}

spec fn is_as_near(one: Date, other: Date, date: Date) -> Bool {
  (one.day_number() - date.day_number()).abs() <= (other.day_number() - date.day_number()).abs()
}

pub spec fn reports_repeats(
  found: [Finding],
  entries: [Entry],
  grid: Grid,
  archive: [Run],
  paper: PaperId,
  date: Date,
  rule: Repeats,
) -> Bool {
  repeated = entries.filter(entry => is_repeat(entry.answer, grid, archive, paper, date, rule))
  found.size == repeated.size and every i, entry in repeated {
    found[i].is_about_only(entry.label)
      and found[i].problem is :repeat(answer, ran_on)
      and answer == entry.answer
      and is_nearest_use(ran_on, answer, grid, archive, paper, date, rule)
  }
}
