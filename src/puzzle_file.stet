// Reads a puzzle's file, which has any headers, then the grid, a blank line, and the clues.
//
//     Title: Tiny
//     Theme: A1, D2
//     Published: Valley Gazette 2026-12-01
//
//     AT
//     #O
//
//     A1. Located in ~ AT
//     D2. Toward
import time { Date }
import unicode
import ./file_lines
import ./grid { Direction, Grid }
import ./history { Printing, Run }
import ./numbering { Label }
import ./puzzle { Clue, Puzzle }
import ./wording

pub data PuzzleFile { title: Text?, printings: List<Printing>, puzzle: Puzzle }

pub fn PuzzleFile.runs(self) -> List<Run> { history.runs_of(@puzzle, @printings) }

pub data BadLine { line_number: Int, problem: Problem }

pub table Problem | message: Str {
  // If other headers were skipped, a misspelled Published would hide a puzzle from its paper.
  unknown_header  | "expected Title, Published, Theme, Author, Editor, Copyright, Date or Notes"
  not_a_printing  | "expected a paper and a date, such as Published: Gazette 2026-12-01"
  not_a_theme     | "expected labels with commas between them, such as Theme: A1, D12"
  not_a_clue      | "expected a clue, such as A1. Text or D2. Text ~ ANSWER"
}

pub BadLine is Shown {
  fn text(self) -> Text { "line {@line_number}: {@problem.message}" }
}

type Section = headers | grid | clues

pub fn parse(text: Str) -> PuzzleFile {
  var section = Section.headers, title: Text? = none, printings = List<Printing>()
  var rows = List<Str>(), clues = List<Clue>(), theme = Set<Label>()
  for index, line in file_lines.trimmed(text) {
    line_number = index + 1
    if line.is_empty() {
      if section is :grid { section = :clues }
    } else if section is :clues {
      clues.push(parse_clue(line) else fail BadLine { line_number, problem: :not_a_clue })
    } else if section is :headers
        and line.cut(':') is (name, some(value))
        and not ends_in_brackets(name) {
      match name.trim().lower_ascii() {
        "title" => title = unicode.trim(value)
        "published" => printings.push(parse_printing(unicode.trim(value))
          else fail BadLine { line_number, problem: :not_a_printing })
        "theme" =>
          theme.extend(parse_theme(value) else fail BadLine { line_number, problem: :not_a_theme })
        "author" | "editor" | "copyright" | "date" | "notes" => {}
        else => fail BadLine { line_number, problem: :unknown_header }
      }
    } else {
      section = :grid
      rows.push(line)
    }
  }

  PuzzleFile { title, printings, puzzle: Puzzle.new(Grid.parse(rows), clues, theme) }
}

// A colon in brackets is a bad rebus in the grid's first row, and doesn't make that a header.
fn ends_in_brackets(text: Str) -> Bool {
  text.cut_last('[') is (_, some(rest)) and not rest.has(']')
}

// A past puzzle that names no paper would count against nobody.
pub data NotPublished {}

pub NotPublished is Shown {
  fn text(self) -> Text { "a past puzzle needs a Published header" }
}

pub fn parse_past(text: Str) -> List<Run> {
  file = parse(text)
  if file.printings.is_empty() { fail NotPublished {} }
  file.runs()
}

fn parse_printing(text: Str) -> Printing? {
  [_, .., day] = unicode.words(text) else return none
  Printing { paper_name: unicode.trim(text.trim_suffix(day)), date: try Date.parse(day) }
}

fn parse_theme(text: Str) -> List<Label>? {
  var labels = List<Label>()
  for name in text.split(',') { labels.push(try parse_label(unicode.trim(name))) }
  labels
}

fn parse_clue(line: Str) -> Clue? {
  (name, rest) = line.cut('.')
  label = try parse_label(name)
  body = try rest

  // A template may leave just the tilde, on a line whose clue and answer aren't written yet.
  if shows_only_a_tilde(body) { return Clue { label, text: "" } }

  // The answer follows the last tilde. If no word does, as in "Name for ~", it's all the clue.
  if body.cut_last('~') is (text, some(written)) {
    answer = wording.as_answer(written)
    if not answer.is_empty() { return Clue { label, text: unicode.trim(text), answer } }
  }

  Clue { label, text: unicode.trim(body) }
}

fn shows_only_a_tilde(text: Str) -> Bool {
  text.cut('~') is (before, some(after))
    and wording.shows_nothing(before)
    and wording.shows_nothing(after)
}

fn parse_label(name: Str) -> Label? {
  direction: Direction = match try name.get(0) {
    'A' | 'a' => :across
    'D' | 'd' => :down
    else => return none
  }

  Label { number: try Int.of(try name[1..].parse_digits(10)), direction }
}
