// The command, which reads the editor's files and prints what the library makes of them.
import cli
import crossword { PuzzleFile, Run, Syndicate, UnknownPapers, UnlistedPapers }
import io
import system
import time { Date }

// Judges a crossword against each newspaper's standards.
type Command =
  | judge(puzzle: cli.File, Sources)  // say which papers and weekdays a puzzle suits
  | number(puzzle: cli.File)          // list a puzzle's entries, with their numbers

data Sources {
  standards: cli.File,  // each paper's standards, in JSON
  words: cli.File,      // the rated word list
  past: cli.File,       // a folder of past puzzles
  from: Date,           // the first day of the week to judge
  papers: List<Text>,   // a paper to judge for, in place of them all
}

Command is cli.Cli

Sources is cli.Cli {
  past as "--past FOLDER", from as "--from DATE", papers as "--paper NAME"
}

data Outcome { output: Text, exit_code: u8 = 0 }
data BadInput { message: Text }

fn load<T: Owned, E: Shown>(path: Path, parse: fn(Str) -> T fails E) -> T {
  load_as("{path}", path, parse)
}

// Reads a file, and puts `name` on any failure to read or parse it.
fn load_as<T: Owned, E: Shown>(name: Str, path: Path, parse: fn(Str) -> T fails E) -> T {
  text = io.read_text(path) catch e {
    fail BadInput { message: io.Error { ..e, path: name }.unquoted() }
  }

  parse(text) catch e { fail BadInput { message: "{name}: {e}" } }
}

fn load_puzzle(path: Path) -> PuzzleFile { load(path, text => crossword.parse_puzzle(text)) }

// Returns the file in `past` that a link ends at, however it gets there. The link is only followed
// to learn that. The result is confined to `past`, so changing a link meanwhile can't lead it out.
fn linked_file(link: Path, past: Path) -> Path {
  {
    end = io.real_path(link.any_links())
    top = io.real_path(past)
    if end == top { fail bad_link(link, "leads to a folder") }
    below = end.strip_prefix("{top.trim_suffix("/")}/")
      else fail bad_link(link, "leads outside the past folder")
    file = past.inside(below) else panic("a real path has only plain names")
    if io.stat(file)?.kind == :folder { fail bad_link(link, "leads to a folder") }
    file
  } catch io.Error(e) {
    // A loop of links is `invalid`.
    if e.reason is :missing | :not_folder | :invalid { fail bad_link(link, "leads nowhere") }
    fail bad_link(link, "can't be followed: {e.reason}")
  }
}

fn bad_link(link: Path, why: Str) -> BadInput { BadInput { message: "{link}: this link {why}" } }

// Reads every file in `folder`, which is in `past`, and in those below it, apart from hidden ones.
// `files` gets the first file that has each way of writing a paper's name.
fn load_archive(past: Path, folder: Path, edit files: Map<Text, Text>) -> List<Run> {
  listing = io.list(folder) catch e { fail BadInput { message: "{e.unquoted()}" } }
  var archive = List<Run>()
  for item in listing {
    if item.name.starts_with(".") { continue }
    path: Path = "{folder}/{item.name}"
    if item.stat.kind is :folder {
      // allow(may-not-terminate): a link isn't listed as a folder, so this only goes down the tree.
      archive.append(load_archive(past, path, edit files))
    } else {
      file = if item.stat.kind is :link { linked_file(path, past) } else { path }
      runs = load_as("{path}", file, text => crossword.parse_past_puzzle(text))
      for run in runs { _ = files.get_or_insert_by(run.paper_name, () => "{path}") }
      archive.append(runs)
    }
  }

  archive
}

fn judge(path: Path, sources: Sources) -> Outcome {
  week = crossword.week_from(sources.from) else fail BadInput { message: "--from is too late" }
  file = load_puzzle(path)
  var files = Map<Text, Text>()
  syndicate = Syndicate {
    standards: load(sources.standards.path(), text => crossword.parse_standards(text)),
    words: load(sources.words.path(), text => crossword.parse_word_list(text)),
    archive: load_archive(sources.past.path(), sources.past.path(), edit files),
  }

  judgment = {
    if sources.papers.is_empty() {
      crossword.judge(file, syndicate, week)
    } else {
      crossword.judge_for(file, syndicate, week, sources.papers)
    }
  } catch e {
    match e {
      UnknownPapers(unknown) => fail BadInput { message: "--paper: {unknown}" }
      UnlistedPapers(unlisted) => {
        for name in unlisted.names {
          // A name that no past puzzle has is from the submitted one.
          found_in = files.get(name) else "{path}"
          line = "{found_in}: the standards don't list \"{name}\""
          Log.line("crossword: {system.unquoted_line(line)}")
        }

        fail BadInput { message: unlisted.advice() }
      }
    }
  }

  Outcome {
    output: crossword.report(file.title, judgment),
    exit_code: if judgment.verdicts.any(verdict => verdict.suits) { 0 } else { 1 },
  }
}

fn run(command: Command) -> Outcome {
  match command {
    :judge(puzzle, sources) => judge(puzzle.path(), sources)
    :number(puzzle) => Outcome {
      output: crossword.report_entries(load_puzzle(puzzle.path()).puzzle),
    }
  }
}

fn main() -> u8 {
  command = cli.read<Command>("crossword", reject_repeats: true) catch e { return cli.report(e) }
  outcome = run(command) catch e {
    return io.report(2, "crossword: {system.unquoted_line(e.message)}")
  }

  io.write_stdout(outcome.output) catch e { return io.report(3, "crossword: output was lost: {e}") }
  outcome.exit_code
}
