// What each paper has run, and which of a new puzzle's answers its readers would have just seen.
import time { Date }
import unicode
import ./findings { Finding }
import ./numbering { Entry }

// A paper's name without its case or spacing, so that neither can hide the paper's history.
pub type PaperId { pub readonly key: Text }

pub PaperId is Equal

pub fn PaperId.of(name: Str) -> PaperId {
  PaperId { key: unicode.name_key(unicode.words(name).join(" ")) }
}

pub data Printing { paper: PaperId, date: Date }

// One puzzle in one paper. The runs of a syndicated puzzle share their answers.
pub data Run { paper: PaperId, date: Date, answers: Frozen<Set<Text>> }

pub fn runs_of(entries: [Entry], printings: [Printing]) -> List<Run> {
  answers = Frozen.of(Set.of(entries.map(entry => entry.answer)))
  printings.map(printing => Run { paper: printing.paper, date: printing.date, answers })
}

pub data Repeats {
  // A run counts if it's at most this many days before or after the new puzzle's date.
  days: Size,
  // Answers with fewer letters may be repeated.
  min_length: Size = 0,
}

// Finds the answers that `paper` ran too close to `date`, each with the nearest such run.
pub fn repeats(
  entries: [Entry],
  archive: [Run],
  paper: PaperId,
  date: Date,
  rule: Repeats,
) -> List<Finding> {
  claim result.is_empty()
    == every entry in entries { not is_repeat(entry.answer, archive, paper, date, rule) }

  // No puzzle is blamed for what another paper ran.
  claim every finding in result {
    finding.problem is :repeat(answer, ran_on) and any run in archive {
      run.paper == paper and run.date == ran_on and run.answers.has(answer)
    }
  }

  recent = archive.filter(run => run.paper == paper and days_apart(run.date, date) <= rule.days)

  // The recent runs are all that matter, so the search below misses nothing.
  prove every entry in entries {
    is_repeat(entry.answer, archive, paper, date, rule)
      == (entry.answer.size >= rule.min_length
        and any run in recent { run.answers.has(entry.answer) })
  }

  entries.filter_map(entry => {
    if entry.answer.size < rule.min_length { return none }
    ran_on = try nearest_use(entry.answer, recent, date)
    Finding { problem: :repeat(entry.answer, ran_on), clues: [entry.label] }
  })
}

pub spec fn is_repeat(
  answer: Text,
  archive: [Run],
  paper: PaperId,
  date: Date,
  rule: Repeats,
) -> Bool {
  answer.size >= rule.min_length and any run in archive {
    run.paper == paper
      and run.answers.has(answer)
      and date.day_number() - rule.days <= run.date.day_number() <= date.day_number() + rule.days
  }
}

fn nearest_use(answer: Str, runs: [Run], date: Date) -> Date? {
  claim (result is none) == every run in runs { not run.answers.has(answer) }
  claim if result is some(ran_on) {
    any run in runs { run.date == ran_on and run.answers.has(answer) }
  }

  dates = runs.filter_map(run => if run.answers.has(answer) { run.date } else { none })
  dates.min_by(ran_on => (days_apart(ran_on, date), ran_on.day_number()))
}

fn days_apart(first: Date, second: Date) -> Int { (first.day_number() - second.day_number()).abs() }
