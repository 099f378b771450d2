// The command, which reads the editor's files and prints what the library makes of them.
import cli
import crossword { PuzzleFile, Syndicate, UnknownPapers, UnlistedPapers }
import io
import system
import time { Date }
import ./command/input { BadInput, load }
import ./command/past_folder { PastFolder }

// Judges a crossword against each newspaper's standards.
type Command =
  | judge(puzzle: cli.File, Sources)  // say which papers and weekdays a puzzle suits
  | number(puzzle: cli.File)          // list a puzzle's entries, with their numbers

data Sources {
  standards: cli.File,  // each paper's standards, in JSON
  words: cli.File,      // the rated word list
  past: cli.File,       // a folder of past puzzles
  from: Date,           // the first day of the week to judge
  papers: List<Text>,   // a paper to judge for, in place of them all
}

Command is cli.Cli

Sources is cli.Cli {
  past as "--past FOLDER", from as "--from DATE", papers as "--paper NAME"
}

data Outcome { output: Text, exit_code: u8 = 0 }

fn load_puzzle(path: Path) -> PuzzleFile { load(path, text => crossword.parse_puzzle(text)) }

fn judge(path: Path, sources: Sources) -> Outcome {
  week = crossword.week_from(sources.from) else fail BadInput("--from is too late")
  file = load_puzzle(path)
  standards = load(sources.standards.path(), text => crossword.parse_standards(text))
  words = load(sources.words.path(), text => crossword.parse_word_list(text))
  PastFolder { runs, file_by_paper_name } = PastFolder.load(sources.past.path())
  syndicate = Syndicate { standards, words, archive: runs }
  judgment = {
    if sources.papers.is_empty() {
      crossword.judge(file, syndicate, week)
    } else {
      crossword.judge_for(file, syndicate, week, sources.papers)
    }
  } catch e {
    match e {
      UnknownPapers(unknown) => fail BadInput("--paper: {unknown}")
      UnlistedPapers(unlisted) => fail unlisted_refusal(unlisted, file_by_paper_name, path)
    }
  }

  Outcome {
    output: crossword.report(file.title, judgment),
    exit_code: if judgment.verdicts.any(verdict => verdict.suits) { 0 } else { 1 },
  }
}

// A name that no past puzzle has is from the submitted one.
fn unlisted_refusal(
  unlisted: UnlistedPapers,
  file_by_paper_name: Map<Text, Text>,
  submitted: Path,
) -> BadInput {
  lines = unlisted.names.map(name => {
    "{file_by_paper_name.get(name) else "{submitted}"}: the standards don't list \"{name}\""
  })

  BadInput { lines: lines + [unlisted.advice()] }
}

fn run(command: Command) -> Outcome {
  match command {
    :judge(puzzle, sources) => judge(puzzle.path(), sources)
    :number(puzzle) => Outcome {
      output: crossword.report_entries(load_puzzle(puzzle.path()).puzzle),
    }
  }
}

fn main() -> u8 {
  command = cli.read<Command>("crossword", reject_repeats: true) catch e { return cli.report(e) }
  outcome = run(command) catch e {
    for line in e.lines { Log.line("crossword: {system.unquoted_line(line)}") }
    return 2
  }

  io.write_stdout(outcome.output) catch e { return io.report(3, "crossword: output was lost: {e}") }
  outcome.exit_code
}
