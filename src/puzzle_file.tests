import random
import ./grid { GridError, Square }
import ./samples { Newline }

fn across(number: Int) -> Label { Label { number, direction: :across } }

test "a file has headers, a grid and clues" {
  file = parse(
    "Title: Tiny: a test\r\nAuthor: Ann\r\n\r\nAT\r\n#O\r\n\r\nA1. Place: in. ~ at\r\n\r\nd2.Toward"
  )
  expect file.title == "Tiny: a test"
  expect file.puzzle.entries.map(entry => entry.answer) == ["AT", "TO"]
  expect file.puzzle.clues == [
    Clue { label: across(1), text: "Place: in.", answer: "AT" },
    Clue { label: Label { number: 2, direction: :down }, text: "Toward" },
  ]
}

test "a grid alone is a puzzle with no clues" {
  file = parse("AT\n#O")
  expect file.title is none and file.puzzle.clues.is_empty()
}

test parse_clue {
  "A7. ~ CAT"          => Clue { label: across(7), text: "", answer: "CAT" }
  "A7. Name for ~"     => Clue { label: across(7), text: "Name for ~", answer: none }
  "A7. A ~ is ~ tilde" => Clue { label: across(7), text: "A ~ is", answer: "TILDE" }
  "7. No direction"    => none
  "A. No number"       => none
  "A-1. Negative"      => none
  "A7 No dot"          => none
  "É7. Other"          => none
}

test "a line that can't be read is named" {
  expect parse("Tilte: x\nAT") fails BadLine { line_number: 1, problem: :unknown_header }
  expect parse("AT\n\nGO") fails BadLine { line_number: 3, problem: :not_a_clue }
  expect parse("AT\n\nA99999999999999999999. x") fails BadLine { problem: :not_a_clue, .. }
}

test "a colon in the first row's brackets is named by its square" {
  expect parse("Title: [A:B]\n[AT]E[A:B]") fails GridError.bad_rebus(Square { row: 0, column: 2 })
  expect parse("Notes [draft]: x\nAT") fails BadLine { line_number: 1, problem: :unknown_header }
}

test "each Published header has a paper and a date" {
  file = parse("Published: Le Matin 2026-12-01\npublished: Herald\t2027-01-02\nAT")
  expect file.printings.map(printing => "{printing.paper_name}, {printing.date}")
    == ["Le Matin, 2026-12-01", "Herald, 2027-01-02"]
  expect parse("Published: {each("Herald", "2026-12-01", "Herald 2026-02-30")}\nAT") fails BadLine {
    line_number: 1,
    problem: :not_a_printing,
  }
}

test "Theme headers add up, and a label that's given twice counts once" {
  puzzle = parse("Theme: d2,A9\nTHEME :A1 ,\u{a0}D2\nAT\n#O").puzzle
  expect puzzle.theme.map(label => "{label}") == ["2-Down", "9-Across", "1-Across"]
  expect puzzle.theme_entries().map(entry => entry.answer) == ["AT", "TO"]
}

test "a Theme header has to be labels with commas between them, in a past puzzle too" {
  labels = each(
    "",
    ",",
    "A1,",
    ",A1",
    "A1,,D2",
    "A1 D2",
    "A1; D2",
    "A 1",
    "A1.",
    "1-Across",
    "A",
    "É1",
    "Pets",
  )
  text = "Published: Post 2020-01-06\nTheme: {labels}\nAT"
  expect parse(text) fails BadLine { line_number: 2, problem: :not_a_theme }
  expect parse_past(text) fails BadLine { line_number: 2, problem: :not_a_theme }
}

test "a past puzzle's theme changes nothing" {
  past = "Published: Post 2020-01-06\nAT"
  expect parse_past("Theme: A1, D7\n{past}") == parse_past(past)
}

test "a header ends at a lone carriage return" {
  file = parse("Published: Post 2020-01-06\nNotes: Rerun\rPublished: Post 2027-01-04\nAT")
  expect file.printings.map(printing => "{printing.date}") == ["2020-01-06", "2027-01-04"]
}

// Generated files are written from these parts, so what they hold is known without reading them.
table Header | written: Str                            | title: Str?   | printing: Text? {
  titled     | "Title: Five Square"                    | "Five Square" | none
  subtitled  | "TITLE :Café: No. 2"                    | "Café: No. 2" | none
  gazette    | "Published: Valley  GAZETTE 2026-12-01" | none          | "Valley  GAZETTE 2026-12-01"
  dated_name | "published:Post 2000\t2028-02-29"       | none          | "Post 2000 2028-02-29"
  theme      | "Theme: A1, d12"                        | none          | none
  author     | "Author: A1. Setter"                    | none          | none
  editor     | "editor:"                               | none          | none
  copyright  | "Copyright: © 2027"                     | none          | none
  date       | "Date: 2027-01-11"                      | none          | none
  notes      | "Notes: Published: Herald 2026-12-01"   | none          | none
}

// What follows a clue's label.
table Body    | written: Str              | text: Str         | answer: Str? {
  plain       | " Toward"                 | "Toward"          | none
  unspaced    | "3.14, roughly"           | "3.14, roughly"   | none
  answered    | " Located in ~ at"        | "Located in"      | "AT"
  phrase      | "Dr. ___~Café au-lait "   | "Dr. ___"         | "CAFEAULAIT"
  like_header | " Title: e.g. Sir ~ RANK" | "Title: e.g. Sir" | "RANK"
  like_clue   | " D2. and 3-Down"         | "D2. and 3-Down"  | none
  two_tildes  | " A ~ is one ~ MARK"      | "A ~ is one"      | "MARK"
  bare_tilde  | " Name for ~ ?"           | "Name for ~ ?"    | none
  hard_spaces | "\u{a0}# sign\u{a0}~HASH" | "# sign"          | "HASH"
  only_answer | " ~ CAT"                  | ""                | "CAT"
  only_tilde  | " ~"                      | ""                | none
  tilde_clue  | " ~ ~ MARK"               | "~"               | "MARK"
  nothing     | ""                        | ""                | none
}

table Margin | text: Str {
  flush      | ""
  spaces     | "  "
  tab        | "\t"
  hard_space | "\u{a0}"
}

data Layout { margin: Margin, follows_blank: Bool }
data HeaderLine { header: Header, layout: Layout }
data ClueLine { direction: Direction, number: Size, body: Body, layout: Layout }

type Side = Int where 1 <= it <= 23

data Draft {
  headers: List<HeaderLine>,
  height: Side,
  width: Side,
  letter_seed: u64,
  grid_margin: Margin,
  clues: List<ClueLine>,
  is_lower: Bool,
  has_byte_order_mark: Bool,
  newline: Newline,
  has_last_newline: Bool,
}

// One square is always a letter, since a grid with none is refused.
fn Draft.rows(self) -> List<Text> {
  var rng = random.new(@letter_seed)
  lettered = rng.below(@height * @width)
  List.filled_by(
    @height,
    row => List
      .filled_by(@width, column => {
        is_block = rng.below(4) == 0 and row * @width + column != lettered
        size = if rng.below(20) == 0 { 2 + rng.below(4) } else { 1 }
        letters = List.filled_by(size, _ => "{Char(u8(Int('A') + rng.below(26)))}").join("")
        if is_block { "#" } else if size > 1 { "[{letters}]" } else { letters }
      })
      .join(""),
  )
}

fn Draft.cased(self, text: Str) -> Text {
  if @is_lower { text.lower_ascii() } else { text }
}

fn Layout.lines(self, text: Str) -> List<Text> {
  line = "{@margin.text}{text}{@margin.text}"
  if @follows_blank { [@margin.text, line] } else { [line] }
}

fn Draft.header_lines(self) -> List<Text> {
  @headers.flat_map(line => line.layout.lines(line.header.written))
}

fn Draft.lines(self) -> List<Text> {
  rows = @rows().map(row => "{@grid_margin.text}{@cased(row)}")
  clues = @clues.flat_map(line => {
    ClueLine { direction, number, body, .. } = line
    line.layout.lines("{@cased(direction.title[..1])}{number}.{body.written}")
  })

  @header_lines() + rows + [Text(@grid_margin.text)] + clues
}

fn Draft.saved(self, lines: [Text]) -> Text {
  newline = @newline.text
  start = if @has_byte_order_mark { "\u{feff}" } else { "" }
  "{start}{lines.join(newline)}{if @has_last_newline { newline } else { "" }}"
}

fn rows_of(grid: Grid) -> List<Text> {
  List.filled_by(
    grid.height(),
    row => List
      .filled_by(grid.width, column => {
        square = Square { row, column }
        if grid.rebus(square) is some(letters) { return "[{letters}]" }
        "{Char(grid.letter(square) else '#')}"
      })
      .join(""),
  )
}

test "a file reads back as it was written, however it's laid out" (draft: Draft) {
  file = parse(draft.saved(draft.lines()))
  expect file.title == draft.headers.filter_map(line => line.header.title).last()
  expect file.printings.map(printing => "{printing.paper_name} {printing.date}")
    == draft.headers.filter_map(line => line.header.printing)
  expect rows_of(file.puzzle.grid) == draft.rows()
  expect file.puzzle.clues == draft.clues.map(line => {
    ClueLine { direction, number, body, .. } = line
    Clue { label: Label { number, direction }, text: body.text, answer: body.answer }
  })
}

test "a bad header is never skipped, wherever it is" (draft: Draft, place: Size) {
  (bad, problem) = each(
    ("Publised: Post 2027-01-01", Problem.unknown_header),
    ("Published: Post 2027-02-29", Problem.not_a_printing),
    ("Theme: A1 D2", Problem.not_a_theme),
  )
  var lines = draft.lines()
  at = place % (draft.header_lines().size + 1)
  lines.insert(at, bad)
  expect parse(draft.saved(lines)) fails BadLine { line_number: at + 1, problem }
}

test "a line among the clues is never skipped, wherever it is" (draft: Draft, place: Size) {
  var lines = draft.lines()
  first = draft.header_lines().size + draft.height + 1
  at = first + place % (lines.size - first + 1)
  lines.insert(at, each("the rest of a clue.", "Published: Post 2027-01-01", "CAT"))
  expect parse(draft.saved(lines)) fails BadLine { line_number: at + 1, problem: :not_a_clue }
}
