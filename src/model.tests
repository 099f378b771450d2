// Compares the rules that aren't proved with slow, plain versions, on small generated puzzles.
// Each goes through the standards' JSON and `judge`, so it also tests which check a rule names.
import ./findings { Finding }
import ./grid { Square }
import ./judging { Syndicate }
import ./samples
import ./standards
import ./word_list

// With only two letters, answers often repeat, and often appear in clues.
table Cell | text: Str {
  a        | "A"
  b        | "B"
  block    | "#"
}

type Side = Int where 1 <= it <= 5
type Small = Int where 0 <= it <= 12
data Board { height: Side, width: Side, cells: [Cell; 25] }
data Word { text: Text, squares: List<Square> }

// The first square is always a letter, since a grid with none is refused as it's read.
fn Board.cell(self, square: Square) -> Cell {
  if square == Square { row: 0, column: 0 } { :a } else { @cells[square.row * 5 + square.column] }
}

fn Board.rows(self) -> List<List<Square>> {
  List.filled_by(@height, row => List.filled_by(@width, column => Square { row, column }))
}

fn Board.letters(self) -> List<Square> {
  @rows().flat_map(row => row.filter(square => @cell(square) is not :block))
}

fn Board.spell(self, squares: [Square]) -> Text {
  squares.map(square => @cell(square).text).join("")
}

fn transposed(rows: [List<Square>]) -> List<List<Square>> {
  List.filled_by(rows[0].size, column => rows.map(row => row[column]))
}

fn Board.words(self) -> List<Word> {
  var words = List<Word>()
  for line in @rows() + transposed(@rows()) {
    for run in line.split_where(square => @cell(square) is :block) {
      if run.size > 1 { words.push(Word { text: @spell(run), squares: copy run }) }
    }
  }

  words
}

fn Board.pattern(self, rows: [List<Square>]) -> List<List<Bool>> {
  rows.map(row => row.map(square => @cell(square) is :block))
}

fn rating(word: Word) -> Int {
  match word.text {
    "AA" => 9
    "AB" => 4
    "ABA" => 7
    "BB" => 12
    else => 0
  }
}

fn Board.judged(self, rule: Str, clues: [Str] = []) -> judging.Judgment {
  puzzle = samples.puzzle(@rows().map(row => @spell(row)).join(" "), clues)
  edition = `{"days": ["monday"], "pass_mark": 0, "rules": [{"rule": ` + "{rule}}]}"
  syndicate = Syndicate {
    standards: standards.parse(`{"papers": [{"name": "Post", "editions": [` + "{edition}]}]}"),
    words: word_list.parse("AA;9\nAB;4\nABA;7\nBB;12"),
    archive: [],
  }

  judging.judge(puzzle, syndicate, [samples.date("2027-01-11")])
}

fn Board.found(self, rule: Str) -> List<Finding> { @judged(rule).verdicts[0].blockers }

fn Board.blamed(self, rule: Str) -> Set<Square> {
  Set.of(@found(rule).flat_map(finding => finding.squares))
}

test "a symmetric grid looks the same when it's turned or flipped" (board: Board) {
  rows = board.rows()
  turned = rows.reversed().map(row => row.reversed())
  images = [
    ("rotational", turned),
    ("left_right", rows.map(row => row.reversed())),
    ("up_down", rows.reversed()),
    ("diagonal", transposed(rows)),
    ("antidiagonal", transposed(turned)),
  ]

  for (name, image) in images {
    expect board.found("\"symmetry\", \"any_of\": [\"{name}\"]").is_empty()
      == (board.pattern(image) == board.pattern(rows))
  }
}

fn Board.region(self, start: Square) -> Set<Square> {
  var reached = Set.of([start])
  words = @words()
  for _ in words {
    for word in words {
      if word.squares.any(square => reached.has(square)) { reached.extend(word.squares) }
    }
  }

  reached
}

test "the squares that are cut off are those outside the largest region" (board: Board) {
  regions = board.letters().map(square => board.region(square))
  largest = regions.min_by(region => -region.size) else panic("there's a letter")
  expect board.blamed(`"connected"`) == Set.of(board.letters()).difference(largest)
}

test "unchecked squares and obscure crossings are found by counting words" (
  board: Board,
  below: Small,
) {
  words = board.words()
  unchecked = board.letters().filter(square => words.count(word => word.squares.has(square)) < 2)
  expect board.blamed(`"all_checked"`) == Set.of(unchecked)

  obscure = words.filter(word => rating(word) < below)
  guesses = board.letters().filter(square => obscure.count(word => word.squares.has(square)) == 2)
  expect board.blamed(`"no_obscure_crossings", "below": ` + "{below}") == Set.of(guesses)
}

test "the score and the limits agree with plain counts" (board: Board, limit: Small) {
  words = board.words()
  expect board.judged(`"connected"`).score == words.sum(word => rating(word)) / max(words.size, 1)
  expect board.found(`"min_rating", "rating": ` + "{limit}").size
    == words.count(word => rating(word) < limit)
  expect board.found(`"min_length", "length": ` + "{limit}").size
    == words.count(word => word.text.size < limit)
  expect board.found(`"max_entries", "count": ` + "{limit}").is_empty() == (words.size <= limit)
  expect board.found(`"no_duplicates"`).sum(finding => finding.clues.size)
    == words.count(word => words.count(other => other.text == word.text) > 1)
  expect board.found(`"size", "allowed": ["2x3"]`).is_empty()
    == (board.height == 2 and board.width == 3)

  area = board.height * board.width
  expect board.found(`"max_blocks", "percent": ` + "{limit * 5}").is_empty()
    == ((area - board.letters().size) * 100 <= limit * 5 * area)
}

test "a clue gives away the answers that its words spell" (board: Board, clue: [Cell; 8]) {
  text = clue.map(cell => cell.text).join("").replace("#", " ").lower_ascii()
  spelled = text.upper_ascii()
  parts = spelled.words().list()
  var phrases = List<Text>()
  for end in 0..=parts.size {
    for start in 0..end { phrases.push(parts[start..end].join("")) }
  }

  line = "A1. {text}"
  expect board.judged(`"no_giveaways"`, [line]).verdicts[0].blockers.size
    == board.words().count(word => phrases.has(word.text))
  expect board.judged(`"max_clue_length", "length": 6`, [line]).verdicts[0].blockers.is_empty()
    == (text.trim().size <= 6)
}
