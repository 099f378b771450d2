// The command, which reads the editor's files and prints what the library makes of them.
import cli
import io
import system
import time { Date }
import ./history { Run }
import ./judging { Syndicate }
import ./puzzle_file { PuzzleFile }
import ./report
import ./standards
import ./word_list

// Judges a crossword against each newspaper's standards.
type Command =
  | judge(puzzle: cli.File, Sources)  // say which papers and weekdays a puzzle suits
  | number(puzzle: cli.File)          // list a puzzle's entries, with their numbers

data Sources {
  standards: cli.File,  // each paper's standards, in JSON
  words: cli.File,      // the rated word list
  past: cli.File,       // a folder of past puzzles
  from: Date,           // the first day of the week to judge
}

Command is cli.Cli
Sources is cli.Cli { past as "--past FOLDER", from as "--from DATE" }

data Outcome { output: Text, exit_code: u8 = 0 }
data BadInput { message: Text }

// Reads a file, and puts its name on any failure to parse it.
fn load<T: Owned, E: Shown>(path: Path, parse: fn(Str) -> T fails E) -> T {
  text = io.read_text(path) catch e { fail BadInput { message: "{e.unquoted()}" } }
  parse(text) catch e { fail BadInput { message: "{path}: {e}" } }
}

fn load_puzzle(path: Path) -> PuzzleFile { load(path, text => puzzle_file.parse(text)) }

// Reads every file in the folder and those below it, apart from hidden ones.
fn load_archive(folder: Path) -> List<Run> {
  listing = io.list(folder) catch e { fail BadInput { message: "{e.unquoted()}" } }
  var archive = List<Run>()
  for item in listing {
    if item.name.starts_with(".") { continue }
    path: Path = "{folder}/{item.name}"
    if item.stat.kind is :folder {
      archive.append(load_archive(path))
    } else {
      file = load_puzzle(path)
      if file.printings.is_empty() {
        fail BadInput { message: "{path}: a past puzzle needs a Published header" }
      }

      archive.append(file.runs())
    }
  }

  archive
}

fn judge(path: Path, sources: Sources) -> Outcome {
  week = judging.week_from(sources.from) else fail BadInput { message: "--from is too late" }
  file = load_puzzle(path)
  syndicate = Syndicate {
    standards: load(sources.standards.path(), text => standards.parse(text)),
    words: load(sources.words.path(), text => word_list.parse(text)),
    // A puzzle that has already run is part of that paper's history, wherever its file is.
    archive: load_archive(sources.past.path()) + file.runs(),
  }

  for paper in syndicate.unknown_papers() {
    io.print_error("crossword: warning: \"{paper.key}\" has past puzzles but no standards")
  }

  judgment = judging.judge(file.puzzle, syndicate, week)
  Outcome {
    output: report.judgment(file.title, judgment),
    exit_code: if judgment.verdicts.any(verdict => verdict.suits) { 0 } else { 1 },
  }
}

fn run(command: Command) -> Outcome {
  match command {
    :judge(puzzle, sources) => judge(puzzle.path(), sources)
    :number(puzzle) => Outcome { output: report.entries(load_puzzle(puzzle.path()).puzzle) }
  }
}

fn main() -> u8 {
  command = cli.read<Command>("crossword") catch e { return cli.report(e) }
  outcome = run(command) catch e {
    return io.report(2, "crossword: {system.unquoted_line(e.message)}")
  }

  io.write_stdout(outcome.output) catch e { return io.report(3, "crossword: output was lost: {e}") }
  outcome.exit_code
}
