// What each paper has run.
import time { Date }
import unicode
import ./grid { Grid }
import ./puzzle { Puzzle }
import ./wording

// A paper's name as it's seen, without case or spacing, so that how it was typed can't hide the
// paper's history.
pub type PaperId { pub readonly key: Text }

pub PaperId is Equal

pub fn PaperId.of(name: Str) -> PaperId {
  PaperId { key: unicode.name_key(unicode.words(wording.as_seen(name)).join(" ")) }
}

// `paper_name` is as it's written.
pub data Printing { paper_name: Text, date: Date }

// One puzzle in one paper. The runs of a syndicated puzzle share their grid and answers.
pub type Run {
  pub readonly paper: PaperId,
  pub readonly paper_name: Text,
  pub readonly date: Date,
  pub readonly grid: Frozen<Grid>,
  pub readonly answers: Frozen<Set<Text>>,
}
  claim @paper == PaperId.of(@paper_name)

pub fn runs_of(puzzle: Puzzle, printings: [Printing]) -> List<Run> {
  claim result.size == printings.size
  claim every i, run in result {
    run.paper_name == printings[i].paper_name
      and run.date == printings[i].date
      and run.grid.value == puzzle.grid
      and every answer: Text {
        run.answers.has(answer) == any entry in puzzle.entries { entry.answer == answer }
      }
  }

  grid = Frozen.of(puzzle.grid)
  answers = Frozen.of(Set.of(puzzle.entries.map(entry => entry.answer)))
  printings.map(printing => {
    Printing { paper_name, date } = printing
    Run { paper: PaperId.of(paper_name), paper_name, date, grid, answers }
  })
}
