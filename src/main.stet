// The command, which reads the editor's files and prints what the library makes of them.
import cli
import io
import system
import ./puzzle_file

// Lists a puzzle's entries, with their numbers.
data Options { file: cli.File }

Options is cli.Cli { file as "PUZZLE" }

fn list_entries(file: cli.File) -> Text {
  text = io.read_text(file.path())
  entries = puzzle_file.parse(text).puzzle.entries
  entries.map(entry => "{entry.label} {entry.answer}\n").join("")
}

fn main() -> u8 {
  options = cli.read<Options>("crossword") catch e { return cli.report(e) }
  output = list_entries(options.file) catch e {
    return io.report(2, "crossword: {system.unquoted_line("{e}")}")
  }

  io.write_stdout(output) catch e { return io.report(3, "crossword: output was lost: {e}") }
  0
}
