// The command, which reads the editor's files and prints what the library makes of them.
import cli
import io
import system
import time { Date }
import ./history { Run }
import ./judging { Syndicate }
import ./puzzle_file { PuzzleFile }
import ./report
import ./standards
import ./word_list

// Judges a crossword against each newspaper's standards.
type Command =
  | judge(puzzle: cli.File, Sources)  // say which papers and weekdays a puzzle suits
  | number(puzzle: cli.File)          // list a puzzle's entries, with their numbers

data Sources {
  standards: cli.File,  // each paper's standards, in JSON
  words: cli.File,      // the rated word list
  past: cli.File,       // a folder of past puzzles
  from: Date,           // the first day of the week to judge
}

Command is cli.Cli
Sources is cli.Cli { past as "--past FOLDER", from as "--from DATE" }

data Outcome { output: Text, exit_code: u8 = 0 }
data BadInput { message: Text }

// Reads a file, and puts its name on any failure to parse it.
fn load<T: Owned, E: Shown>(path: Path, parse: fn(Str) -> T fails E) -> T {
  text = io.read_text(path) catch e { fail BadInput { message: "{e.unquoted()}" } }
  parse(text) catch e { fail BadInput { message: "{path}: {e}" } }
}

fn load_puzzle(path: Path) -> PuzzleFile { load(path, text => puzzle_file.parse(text)) }

// The runs that have been read, and the first file that has each way of writing a paper's name.
data History { runs: List<Run> = [], files: Map<Text, Text> = Map() }

fn History.add(edit self, path: Path, take runs: List<Run>) {
  for run in runs { _ = @files.get_or_insert_by(run.paper_name, () => "{path}") }
  @runs.append(runs)
}

// Reads every file in the folder and those below it, apart from hidden ones.
fn History.add_folder(edit self, folder: Path) {
  listing = io.list(folder) catch e { fail BadInput { message: "{e.unquoted()}" } }
  for item in listing {
    if item.name.starts_with(".") { continue }
    path: Path = "{folder}/{item.name}"
    if item.stat.kind is :folder {
      @add_folder(path)
    } else {
      file = load_puzzle(path)
      if file.printings.is_empty() {
        fail BadInput { message: "{path}: a past puzzle needs a Published header" }
      }

      @add(path, file.runs())
    }
  }
}

fn judge(path: Path, sources: Sources) -> Outcome {
  week = judging.week_from(sources.from) else fail BadInput { message: "--from is too late" }
  file = load_puzzle(path)
  rules = load(sources.standards.path(), text => standards.parse(text))
  words = load(sources.words.path(), text => word_list.parse(text))
  var history = History {}
  history.add_folder(sources.past.path())

  // A puzzle that has already run is part of that paper's history, wherever its file is.
  history.add(path, file.runs())
  History { runs, files } = take history
  syndicate = Syndicate { standards: rules, words, archive: runs }
  judgment = judging.judge(file.puzzle, syndicate, week) catch unlisted {
    for name in unlisted.names {
      found_in = files.get(name) else panic("each run was read from a file")
      line = "{found_in}: the standards don't list \"{name}\""
      Log.line("crossword: {system.unquoted_line(line)}")
    }

    fail BadInput { message: judging.unlisted_advice }
  }

  Outcome {
    output: report.judgment(file.title, judgment),
    exit_code: if judgment.verdicts.any(verdict => verdict.suits) { 0 } else { 1 },
  }
}

fn run(command: Command) -> Outcome {
  match command {
    :judge(puzzle, sources) => judge(puzzle.path(), sources)
    :number(puzzle) => Outcome { output: report.entries(load_puzzle(puzzle.path()).puzzle) }
  }
}

fn main() -> u8 {
  command = cli.read<Command>("crossword") catch e { return cli.report(e) }
  outcome = run(command) catch e {
    return io.report(2, "crossword: {system.unquoted_line(e.message)}")
  }

  io.write_stdout(outcome.output) catch e { return io.report(3, "crossword: output was lost: {e}") }
  outcome.exit_code
}
