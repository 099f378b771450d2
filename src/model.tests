// Compares the rules with slow, plain versions, on generated puzzles that are tiny or of real size.
// Each goes through the standards' JSON and `judge`, so it also tests which check a rule names.
import random
import ./findings { Finding }
import ./grid { Square }
import ./judging { Syndicate }
import ./numbering { Label }
import ./sample_json {
  edition_json, paper_json, rule_json, standards_json, symmetry_json, theme_json,
}
import ./samples
import ./shape { Symmetry }
import ./standards
import ./verdicts { Verdict }
import ./word_list

// With only two letters, answers often repeat, and often appear in clues.
table Cell | text: Str | written: Str {
  a        | "A"       | "A"
  b        | "B"       | "B"
  rebus    | "AB"      | "[AB]"
  block    | "#"       | "#"
}

type Small = Int where 0 <= it <= 12
data Board { height: Size, width: Size, cells: List<List<Cell>> }
data Word { text: Text, squares: List<Square> }

type Side = Int where 1 <= it <= 5
data Tiny { height: Side, width: Side, cells: [Cell; 25] }

// The first square is always a letter, since a grid with none is refused as it's read.
fn Tiny.board(self) -> Board {
  var cells = List.filled_by(@height, row => copy @cells[row * 5..row * 5 + @width])
  cells[0][0] = :a
  Board { height: @height, width: @width, cells }
}

table Format | height: Size | width: Size {
  daily      | 15           | 15
  tall       | 16           | 15
  sunday     | 21           | 21
  wide       | 21           | 23
}

// Random blocks would nearly always break a rule in many places. So these are laid symmetrically,
// and then a few squares are changed, to give grids that keep a rule or only just break it.
data RealSized {
  format: Format,
  symmetry: Symmetry,
  density: Small,
  slips: Slips,
  has_rebus: Bool,
  seed: u64,
}

type Slips = Int where 0 <= it <= 2

fn RealSized.board(self) -> Board {
  var rng = random.new(@seed)
  height = @format.height
  width = if @symmetry is :diagonal | :antidiagonal { height } else { @format.width }
  cells = List.filled_by(height, _ => List.filled_by(width, _ => {
    if rng.below(50) < @density {
      Cell.block
    } else {
      Cell.all[rng.below(if @has_rebus { 3 } else { 2 })]
    }
  }))

  var board = Board { height, width, cells }
  for row, images in image(board.rows(), @symmetry) {
    for column, other in images {
      if board.cell(other) is :block { board.cells[row][column] = :block }
    }
  }

  for _ in 0..@slips {
    edit cell = board.cells[rng.below(height)][rng.below(width)]
    cell = if cell is :block { :a } else { :block }
  }

  board
}

fn Board.cell(self, square: Square) -> Cell { @cells[square.row][square.column] }

fn Board.rows(self) -> List<List<Square>> {
  List.filled_by(@height, row => List.filled_by(@width, column => Square { row, column }))
}

fn Board.letters(self) -> List<Square> {
  @rows().flat_map(row => row.filter(square => @cell(square) is not :block))
}

fn Board.spell(self, squares: [Square]) -> Text {
  squares.map(square => @cell(square).text).join("")
}

fn transposed(rows: [List<Square>]) -> List<List<Square>> {
  List.filled_by(rows[0].size, column => rows.map(row => row[column]))
}

fn image(rows: [List<Square>], symmetry: Symmetry) -> List<List<Square>> {
  turned = rows.reversed().map(row => row.reversed())
  match symmetry {
    :rotational => turned
    :left_right => rows.map(row => row.reversed())
    :up_down => rows.reversed()
    :diagonal => transposed(rows)
    :antidiagonal => transposed(turned)
  }
}

fn Board.words(self) -> List<Word> {
  var words = List<Word>()
  for line in @rows() + transposed(@rows()) {
    for run in line.split_where(square => @cell(square) is :block) {
      if run.size > 1 { words.push(Word { text: @spell(run), squares: copy run }) }
    }
  }

  words
}

fn Board.pattern(self, rows: [List<Square>]) -> List<List<Bool>> {
  rows.map(row => row.map(square => @cell(square) is :block))
}

fn rating(word: Word) -> Int {
  match word.text {
    "AA" => 9
    "AB" => 4
    "ABA" => 7
    "BB" => 12
    else => if word.text.size <= 3 { 0 } else { word.text.count("A") * 5 % 13 }
  }
}

fn monday_post(of_paper: [Text], pass_mark: Int, of_edition: [Text]) -> Text {
  standards_json([paper_json("Post", of_paper, [edition_json(["monday"], pass_mark, of_edition)])])
}

fn Board.judged(self, rule: Str, clues: [Str] = []) -> judging.Judgment {
  any_rebus = rule_json("max_rebus", [("count", @height * @width)])
  @judged_by(monday_post([], 0, [rule, any_rebus]), clues)
}

fn Board.judged_by(self, json: Str, clues: [Str] = [], theme: Str = "") -> judging.Judgment {
  rows = @cells.map(row => row.map(cell => cell.written).join(""))
  puzzle = samples.puzzle(rows.join(" "), clues, theme)
  listed = @words().filter(word => rating(word) > 0)
  syndicate = Syndicate {
    standards: standards.parse(json),
    words: word_list.parse(listed.map(word => "{word.text};{rating(word)}").join("\n")),
    archive: [],
  }

  judging.judge(puzzle, syndicate, [samples.date("2027-01-11")])
}

fn Board.found(self, rule: Str) -> List<Finding> { @judged(rule).verdicts[0].blockers }

fn Board.blamed(self, rule: Str) -> Set<Square> {
  Set.of(@found(rule).flat_map(finding => finding.squares))
}

// A symmetric grid looks the same when it's turned or flipped.
fn Board.expect_right_symmetry(self) {
  rows = @rows()
  for symmetry in Symmetry.all {
    rule = symmetry_json([symmetry.name])
    moved = image(rows, symmetry)
    expect @found(rule).is_empty() == (@pattern(moved) == @pattern(rows))
    if moved.size == rows.size {
      changed = rows.flat_map(row => row.filter(square => {
        (@cell(square) is :block) != (@cell(moved[square.row][square.column]) is :block)
      }))

      expect @blamed(rule) == Set.of(changed)
    }
  }
}

fn region(start: Square, words: [Word]) -> Set<Square> {
  var reached = Set.of([start])
  loop {
    size_before = reached.size
    for word in words {
      if word.squares.any(square => reached.has(square)) { reached.extend(word.squares) }
    }

    if reached.size == size_before { return reached }
  }
}

// The regions that are cut off are those other than the largest.
fn Board.expect_right_regions(self) {
  words = @words()
  var regions = List<Set<Square>>()
  for square in @letters() {
    if not regions.any(each => each.has(square)) { regions.push(region(square, words)) }
  }

  _ = regions.remove(regions.find_min_by(each => -each.size) else panic("there's a letter"))
  expect @found(rule_json("connected")).map(finding => Set.of(finding.squares)) == regions
}

// Unchecked squares and obscure crossings are found by counting words.
fn Board.expect_right_crossings(self, below: Small) {
  words = @words()
  unchecked = @letters().filter(square => words.count(word => word.squares.has(square)) < 2)
  expect @blamed(rule_json("all_checked")) == Set.of(unchecked)

  obscure = words.filter(word => rating(word) < below)
  guesses = @letters().filter(square => obscure.count(word => word.squares.has(square)) == 2)
  expect @blamed(rule_json("no_obscure_crossings", [("below", below)])) == Set.of(guesses)
}

fn Board.expect_right_counts(self, limit: Small) {
  words = @words()
  expect @judged(rule_json("connected")).score
    == words.sum(word => rating(word)) / max(words.size, 1)
  expect @found(rule_json("min_rating", [("rating", limit)])).size
    == words.count(word => rating(word) < limit)
  expect @found(rule_json("min_length", [("length", limit)])).size
    == words.count(word => word.squares.size < limit)
  expect @found(rule_json("max_entries", [("count", limit)])).is_empty() == (words.size <= limit)
  expect @found(rule_json("max_entries", [("count", words.size)])).is_empty()
  expect @found(rule_json("no_duplicates")).sum(finding => finding.clues.size)
    == words.count(word => words.count(other => other.text == word.text) > 1)
  expect @found(`{"rule": "size", "allowed": ["2x3"]}`).is_empty() == (@height == 2 and @width == 3)

  rebuses = @letters().filter(square => @cell(square) is :rebus)
  expect @found(rule_json("max_rebus", [("count", limit)])).flat_map(finding => finding.squares)
    == if rebuses.size > limit { rebuses } else { [] }

  area = @height * @width
  expect @found(rule_json("max_blocks", [("percent", limit * 5)])).is_empty()
    == ((area - @letters().size) * 100 <= limit * 5 * area)
}

fn Board.expect_right_findings(self, limit: Small) {
  @expect_right_symmetry()
  @expect_right_regions()
  @expect_right_crossings(limit)
  @expect_right_counts(limit)
}

test "the rules agree with plain versions on tiny grids" (tiny: Tiny, limit: Small) {
  tiny.board().expect_right_findings(limit)
}

test "the rules agree with plain versions on grids of real size" (real: RealSized, limit: Small) {
  set_time_limit(120s)
  real.board().expect_right_findings(limit)
}

test "a clue gives away the answers that its words spell" (tiny: Tiny, clue: [Cell; 8]) {
  board = tiny.board()
  text = clue.map(cell => cell.text).join("").replace("#", " ").lower_ascii()
  spelled = text.upper_ascii()
  parts = spelled.words().list()
  var phrases = List<Text>()
  for end in 0..=parts.size {
    for start in 0..end { phrases.push(parts[start..end].join("")) }
  }

  line = "A1. {text}"
  expect board.judged(rule_json("no_giveaways"), [line]).verdicts[0].blockers.size
    == board.words().count(word => phrases.has(word.text))
  expect board.judged(rule_json("max_clue_length", [("length", 6)]), [line]).verdicts[0].blockers
      .is_empty()
    == (text.trim().size <= 6)
}

// Theme rules are drawn from few sizes, so that a theme often keeps one and breaks another.
type Few = Int where 0 <= it <= 3
data ThemeRule { min: Few, spare: Few, has_penalty: Bool }
type ThemeRules = List<ThemeRule> where it.size <= 2
type Picks = List<Small> where it.size <= 4
data Terms { of_paper: ThemeRules, of_edition: ThemeRules, limit: Small, pass_mark: Small }

fn ThemeRule.json(self) -> Text {
  theme_json(@min, @min + @spare, if @has_penalty { 1 } else { none })
}

fn Terms.json(self) -> Text {
  others = [
    rule_json("min_rating", [("rating", @limit)]),
    rule_json("no_obscure_crossings", [("below", @limit)]),
    rule_json("min_length", [("length", 3)]),
    rule_json("max_rebus", [("count", 25)]),
  ]

  of_paper = others + @of_paper.map(rule => rule.json())
  monday_post(of_paper, @pass_mark, @of_edition.map(rule => rule.json()))
}

// Counts the numbered squares up to the word's first.
fn Board.label(self, word: Word) -> Label {
  [first, second, ..] = word.squares else panic("a word has two squares")
  starts = @letters().filter(square => @words().any(each => each.squares[0] == square))
  number = (starts.find(first) else panic("it starts a word")) + 1
  Label { number, direction: if first.row == second.row { :across } else { :down } }
}

fn mean(words: [Word]) -> Int { words.sum(word => rating(word)) / max(words.size, 1) }

test "a theme excuses just its own ratings, and only where it's accepted" (
  tiny: Tiny,
  picks: Picks,
  terms: Terms,
) {
  board = tiny.board()
  words = board.words()
  themed = Set.of(picks.filter_map(at => board.label(try words.get(at % max(words.size, 1)))))
  others = words.filter(word => not themed.has(board.label(word)))
  theme = themed.map(label => "{label.direction.title[..1]}{label.number}").join(",")
  judged = board.judged_by(terms.json(), theme: theme)
  expect (judged.score, judged.score_without_theme) == (mean(words), mean(others))

  rules = terms.of_paper + terms.of_edition
  broken = rules.filter(rule => not (rule.min <= themed.size <= rule.min + rule.spare))
  rated = if not rules.is_empty() and broken.is_empty() { others } else { words }
  obscure = rated.filter(word => rating(word) < terms.limit)
  guesses = board.letters().count(square => obscure.count(word => word.squares.has(square)) == 2)
  penalties = broken.count(rule => rule.has_penalty)

  Verdict { blockers, warnings, .. } = judged.verdicts[0]
  expect warnings.size == penalties
  expect blockers.count(finding => finding.problem is :small_theme(_, _) | :large_theme(_, _))
    == broken.size - penalties
  expect blockers.count(finding => finding.problem is :obscure_crossing(_, _)) == guesses
  expect blockers.count(finding => finding.problem is :too_short(_, _) | :too_few_squares(_, _))
    == words.count(word => word.squares.size < 3)

  low_rated = blockers.filter(finding => finding.problem is :low_rated(_, _, _))
  expect Set.of(low_rated.flat_map(finding => finding.clues))
    == Set.of(obscure.map(word => board.label(word)))

  low_score = blockers.first_where(finding => finding.problem is :low_score(_, _, _))
  expect (low_score is none) == (mean(rated) - penalties >= terms.pass_mark)
  if low_score is some(finding) {
    weak = rated.filter(word => rating(word) < terms.pass_mark)
    expect finding.problem == :low_score(mean(rated), penalties, terms.pass_mark)
    expect Set.of(finding.clues) == Set.of(weak.map(word => board.label(word)))
  }
}
