// Puzzles for the tests of several modules.
import time { Date }
import ./findings { Finding }
import ./puzzle { Puzzle }
import ./puzzle_file

// Takes the grid's rows with spaces between them, the clues' lines, and any Theme header's labels.
pub fn puzzle(rows: Str, clues: [Str] = [], theme: Str = "") -> Puzzle {
  header = if theme.is_empty() { "" } else { "Theme: {theme}\n" }
  puzzle_file.parse("{header}{rows.replace(" ", "\n")}\n\n{clues.join("\n")}").puzzle
}

pub fn date(text: Str) -> Date { Date.parse(text) else panic("not a date") }

pub fn shown(findings: [Finding]) -> List<Text> { findings.map(finding => "{finding}") }

// The last is what a CR LF becomes when a file is converted for Windows twice.
pub table Newline | text: Str {
  unix            | "\n"
  windows         | "\r\n"
  old_mac         | "\r"
  doubled         | "\r\r\n"
}
