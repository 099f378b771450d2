// What each paper has run, and which of a new puzzle's answers its readers would have just seen.
import time { Date }
import unicode
import ./findings { Finding }
import ./numbering { Entry }
import ./wording

// A paper's name as it's seen, without case or spacing, so that how it was typed can't hide the
// paper's history.
pub type PaperId { pub readonly key: Text }

pub PaperId is Equal

pub fn PaperId.of(name: Str) -> PaperId {
  PaperId { key: unicode.name_key(unicode.words(wording.as_seen(name)).join(" ")) }
}

// `paper_name` is as it's written.
pub data Printing { paper_name: Text, date: Date }

// One puzzle in one paper. The runs of a syndicated puzzle share their answers.
pub type Run {
  pub readonly paper: PaperId,
  pub readonly paper_name: Text,
  pub readonly date: Date,
  pub readonly answers: Frozen<Set<Text>>,
}
  claim @paper == PaperId.of(@paper_name)

pub fn runs_of(entries: [Entry], printings: [Printing]) -> List<Run> {
  claim result.size == printings.size
  claim every i, run in result {
    run.paper_name == printings[i].paper_name
      and run.date == printings[i].date
      and every answer: Text {
        run.answers.has(answer) == any entry in entries { entry.answer == answer }
      }
  }

  answers = Frozen.of(Set.of(entries.map(entry => entry.answer)))
  printings.map(printing => {
    Printing { paper_name, date } = printing
    Run { paper: PaperId.of(paper_name), paper_name, date, answers }
  })
}

pub data Repeats {
  // A run counts if it's at most this many days before or after the new puzzle's date.
  days: Size,
  // Answers with fewer letters may be repeated.
  min_length: Size = 0,
}

// Finds the answers that `paper` ran too close to `date`, each with the nearest such run.
pub fn repeats(
  entries: [Entry],
  archive: [Run],
  paper: PaperId,
  date: Date,
  rule: Repeats,
) -> List<Finding> {
  claim result.is_empty()
    == every entry in entries { not is_repeat(entry.answer, archive, paper, date, rule) }
  claim reports_repeats(result, entries, archive, paper, date, rule)

  // No puzzle is blamed for what another paper ran.
  claim every finding in result {
    finding.problem is :repeat(answer, ran_on) and any run in archive {
      run.paper == paper and run.date == ran_on and run.answers.has(answer)
    }
  }

  recent = archive.filter(run => run.paper == paper and days_apart(run.date, date) <= rule.days)

  // The recent runs are all that matter, so the search below misses nothing.
  prove every entry in entries {
    is_repeat(entry.answer, archive, paper, date, rule)
      == (entry.answer.size >= rule.min_length
        and any run in recent { run.answers.has(entry.answer) })
  }

  var found = List<Finding>()
  for at, entry in entries {
    invariant reports_repeats(found, entries[..at], archive, paper, date, rule)

    if entry.answer.size < rule.min_length { continue }
    ran_on = nearest_use(entry.answer, recent, date) else continue
    prove any run in archive {
      run.date == ran_on and is_recent_use(run, entry.answer, paper, date, rule)
    }

    found.push(Finding { problem: :repeat(entry.answer, ran_on), clues: [entry.label] })
  }

  found
}

fn nearest_use(answer: Str, runs: [Run], date: Date) -> Date? {
  claim (result is none) == every run in runs { not run.answers.has(answer) }
  claim if result is some(ran_on) {
    any run in runs { run.date == ran_on and run.answers.has(answer) }
  }

  dates = runs.filter_map(run => if run.answers.has(answer) { run.date } else { none })
  dates.min_by(ran_on => (days_apart(ran_on, date), ran_on.day_number()))
}

fn days_apart(first: Date, second: Date) -> Int { (first.day_number() - second.day_number()).abs() }

// The rest of this file says what a repeat is, for the claims above.

pub spec fn is_repeat(
  answer: Text,
  archive: [Run],
  paper: PaperId,
  date: Date,
  rule: Repeats,
) -> Bool {
  answer.size >= rule.min_length
    and any run in archive { is_recent_use(run, answer, paper, date, rule) }
}

spec fn is_recent_use(run: Run, answer: Text, paper: PaperId, date: Date, rule: Repeats) -> Bool {
  run.paper == paper
    and run.answers.has(answer)
    and date.day_number() - rule.days <= run.date.day_number() <= date.day_number() + rule.days
}

pub spec fn reports_repeats(
  found: [Finding],
  entries: [Entry],
  archive: [Run],
  paper: PaperId,
  date: Date,
  rule: Repeats,
) -> Bool {
  repeated = entries.filter(entry => is_repeat(entry.answer, archive, paper, date, rule))
  found.size == repeated.size and every i, entry in repeated {
    found[i].is_about_only(entry.label)
      and found[i].problem is :repeat(answer, ran_on)
      and answer == entry.answer
      and any run in archive {
        run.date == ran_on and is_recent_use(run, answer, paper, date, rule)
      }
  }
}
