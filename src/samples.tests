// Puzzles for the tests of several modules.
import time { Date }
import ./findings { Finding }
import ./puzzle { Puzzle }
import ./puzzle_file

// Takes the grid's rows with spaces between them, and the clues' lines.
pub fn puzzle(rows: Str, clues: [Str] = []) -> Puzzle {
  puzzle_file.parse("{rows.replace(" ", "\n")}\n\n{clues.join("\n")}").puzzle
}

pub fn date(text: Str) -> Date { Date.parse(text) else panic("not a date") }

pub fn shown(findings: [Finding]) -> List<Text> { findings.map(finding => "{finding}") }

// The last is what a CR LF becomes when a file is converted for Windows twice.
pub table Newline | text: Str {
  unix            | "\n"
  windows         | "\r\n"
  old_mac         | "\r"
  doubled         | "\r\r\n"
}
