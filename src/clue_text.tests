import random
import ./findings { Problem }
import ./numbering { Label }
import ./samples { shown }

fn gives_away(clue: Str, answer: Str, rule: Giveaways = Giveaways {}) -> Bool {
  not giveaways(samples.puzzle(answer, ["A1. {clue}"]), rule).is_empty()
}

test gives_away {
  "A cat, say", "CAT"            => true
  "Cat’s kin", "CAT"             => true
  "Cat's kin", "CATS"            => true
  "___ au café", "CAFE"          => true
  "Ice-cream holder", "ICECREAM" => true
  "Part of the U.S.A.", "USA"    => true
  "Go at", "GOAT"                => true
  "Catalog", "CAT"               => false
  "Two cats", "CAT"              => false
  "Basic attire", "CAT"          => false
  "Ice or cream", "ICECREAM"     => false
  "They don't retire", "DON"     => false
  "Regan’tools", "TOOLS"         => false
  "Meower ~ CAT", "CAT"          => false
}

test "a paper's endings work in both directions, on stems of three letters or more" {
  rule = Giveaways { endings: ["s", "D", "ing"] }
  expect gives_away("Two cats", "CAT", rule)
  expect gives_away("Eat up", "EATING", rule)
  expect not gives_away("Place to be", "BED", rule)
  expect not gives_away("Get out of bed", "BE", rule)
}

// Takes answers with spaces between them, and keeps those that the clue gives away.
fn given_away(clue: Str, answers: Str, rule: Giveaways = Giveaways {}) -> Text {
  answers.words().filter(answer => gives_away(clue, answer, rule)).join(" ")
}

test "a giveaway never begins at a tail" {
  expect given_away("Reader's aid", "SAID AID") == "AID"
  expect given_away("Miner’s tool", "STOOL TOOL") == "TOOL"
  expect given_away("THEY'RE SOLD BY THE DOZEN", "RE RESOLD SOLD") == "SOLD"
  expect given_away("{each("Murphy", "___", "1960")}'s law", "SLAW LAW") == "LAW"
  expect given_away("R.E.M.'s pin", "SPIN PIN") == "PIN"
  expect given_away("I'd one, once", "DONE ONE") == "ONE"
  expect given_away("I'm in E", "MINE IN") == "IN"
}

test "an apostrophe starts a tail however it's typed" {
  apostrophe = each("‘", "‛", "′", "\u{2bb}", "\u{2bc}", "\u{ff07}")
  expect given_away("Reader{apostrophe}s aid", "SAID AID") == "AID"
}

test "a tail is still one if pasting has left an invisible character after it" {
  invisible = each("\u{ad}", "\u{200b}", "\u{200c}", "\u{200d}", "\u{2060}", "\u{fe0f}")
  expect given_away("Reader's{invisible} aid", "SAID AID READERS") == "AID READERS"
}

test "an invisible character neither splits a word nor hides a tail" {
  expect given_away("Cat\u{2060}alog", "CAT CATALOG") == "CATALOG"
  expect given_away("Reader'\u{200b}s aid", "SAID AID") == "AID"
  expect given_away("They'r\u{ad}e sold", "RESOLD SOLD") == "SOLD"
  expect given_away("Reader's{each("\u{34f}", "\u{e0100}")} aid", "SAID AID") == "AID"
}

test "an ending doesn't let a giveaway begin at a tail" {
  rule = Giveaways { endings: ["s"] }
  expect given_away("One of a carpenter's tools", "STOOL TOOL", rule) == "TOOL"
  expect given_away("Chef's pot stand", "SPOTS POTS", rule) == "POTS"
}

test "a giveaway may stop before a tail, end with it, go through it or follow it" {
  expect given_away("Cat's paw", "CAT CATS CATSPAW PAW SPAW CATPAW") == "CAT CATS CATSPAW PAW"
  expect gives_away("Reader's aid, it's said", "SAID")
}

test "other apostrophes start no tail" {
  expect given_away("Jeanne d'Arc and O'Shea", "ARC SHEA") == "ARC SHEA"
  expect given_away("Don't say 's wonderful", "DON SWONDERFUL") == "SWONDERFUL"
  expect gives_away("'S wonderful", "SWONDERFUL")
}

test "an apostrophe starts no tail after opening quotation marks and brackets" {
  before = each("", "Composer of ", "Composer of\u{a0}")
  opening = each(`"`, "“", "(", "[", `(["“`, "(\u{200e}")
  expect gives_away("{before}{opening}'S Wonderful", "SWONDERFUL")
}

test "an apostrophe starts a tail after a quotation mark that ends something" {
  expect given_away("{each(`"Jaws"`, "“Jaws”", "(Jaws)", `"___"`, `"Jaws!"`)}'s tar", "STAR TAR")
    == "TAR"
}

test "a giveaway never runs across a blank, but may lie on either side" {
  blank = each(" ___ ", "_", "-__-", " _ _ ", ` "___," `, " ＿＿ ")
  expect given_away("Go{blank}at", "GOAT GO AT") == "GO AT"
  expect given_away("Have a go at{blank}ice cream", "GOAT ATICE ICECREAM") == "GOAT ICECREAM"
}

test "an ending doesn't carry a giveaway across a blank" {
  rule = Giveaways { endings: ["s"] }
  expect given_away("Go ___ at", "GOAT GOATS", rule) == ""
  expect given_away("Go ___ ats", "GOAT GOATS", rule) == ""
  expect given_away("Cat___s", "CAT CATS", rule) == "CAT CATS"
}

test "a tail after a blank is still a tail, and isn't joined to the word before" {
  expect given_away("Cat ___'s law", "CATS CATSLAW SLAW LAW") == "LAW"
}

test "a giveaway may begin inside an abbreviation, or after a mark that isn't an apostrophe" {
  expect gives_away(each("U.S. aid", "Reader´s aid", "Reader`s aid"), "SAID")
}

test "a paper may let short answers appear" {
  expect gives_away("The end", "THE", Giveaways { min_length: 3 })
  expect not gives_away("The end", "THE", Giveaways { min_length: 4 })
}

test "another entry's answer counts once, and only if the scope is any clue" {
  puzzle = samples.puzzle("CAT ##O ##P", ["A1. Top cat, on top", "D2. Spinner"])
  own = "the clue gives away its own answer, CAT [1-Across]"
  expect shown(giveaways(puzzle, Giveaways { scope: :own_clue })) == [own]
  expect shown(giveaways(puzzle, Giveaways {}))
    == [own, "the first clue gives away the second's answer, TOP [1-Across, 2-Down]"]
}

test "a clue's length counts characters and not bytes" {
  clues = samples.puzzle("AT", ["A1. Cafe\u{301} ~ AT"]).clues
  expect long_clues(clues, 4).is_empty()
  expect shown(long_clues(clues, 3)) == ["the clue has 4 characters, and the limit is 3 [1-Across]"]
}

test "a clue's length leaves out what can't be seen, and a joined emoji is one character" {
  text = each("\u{200e}Me\u{ad}ow \u{200e}", "Me 🐈\u{200d}⬛")
  expect shown(long_clues(samples.puzzle("CAT", ["A1. {text}"]).clues, 3))
    == ["the clue has 4 characters, and the limit is 3 [1-Across]"]
}

// Generated clues are built from these, so the right answer is known without splitting any text.
table Spelling | written: Str  | letters: Str | can_be_tail: Bool {
  s            | "s"           | "S"          | true
  re           | "re"          | "RE"         | true
  ll           | "lL"          | "LL"         | true
  d            | "d"           | "D"          | true
  ve           | "Ve"          | "VE"         | true
  m            | "m"           | "M"          | true
  cat          | "cat"         | "CAT"        | false
  tools        | "tools"       | "TOOLS"      | false
  em           | "em"          | "EM"         | false
  dont         | "don't"       | "DONT"       | false
  year         | "1960"        | "1960"       | false
  letter_next  | "Shea"        | "SHEA"       | false
  digit_next   | "d2"          | "D2"         | false
  accent_next  | "sé"          | "SE"         | false
  soft_hyphen  | "Re\u{ad}gan" | "REGAN"      | false
  accented     | "ré"          | "RE"         | false
  combining    | "re\u{301}"   | "RE"         | false
}

// What comes before a word, whether it can start a tail later in a clue or at its start, and
// whether it has a blank.
table Gap          | written: Str | tail_after_word: Bool | tail_at_start: Bool | has_blank: Bool {
  space            | " "          | false                 | false               | false
  straight         | "'"          | true                  | false               | false
  curly            | "’"          | true                  | false               | false
  curled_back      | "‘"          | true                  | false               | false
  modifier         | "\u{2bc}"    | true                  | false               | false
  full_width       | "\u{ff07}"   | true                  | false               | false
  hyphen           | "-"          | false                 | false               | false
  after_period     | ".'"         | true                  | true                | false
  after_blank      | " ___’"      | true                  | true                | true
  doubled          | "''"         | true                  | true                | false
  after_space      | " '"         | false                 | false               | false
  after_hard_space | "\u{a0}’"    | false                 | false               | false
  before_space     | "' "         | false                 | false               | false
  before_hyphen    | "’-"         | false                 | false               | false
  blank            | " ___ "      | false                 | false               | true
  bare_blank       | "_"          | false                 | false               | true
  wide_blank       | "\u{ff3f}, " | false                 | false               | true
  before_blank     | "'_"         | false                 | false               | true
  blank_and_space  | "-__ '"      | false                 | false               | true
  after_quote      | " \"'"       | false                 | false               | false
  after_openers    | " ([“‘"      | false                 | false               | false
  close_quote      | "\"'"        | true                  | false               | false
  quoted_blank     | " \"_\"'"    | true                  | true                | true
}

data Piece { gap: Gap, word: Spelling, is_upper: Bool }
type Pieces = List<Piece> where it.size <= 6

fn Piece.written(self) -> Text {
  text = @gap.written + @word.written
  if @is_upper { text.upper_ascii() } else { text }
}

fn is_tail(pieces: [Piece], at: Int) -> Bool {
  Piece { gap, word, .. } = pieces[at]
  word.can_be_tail and if at == 0 { gap.tail_at_start } else { gap.tail_after_word }
}

// An n't stays whole, even where two pieces happen to make one.
fn splits_nt(pieces: [Piece], at: Int) -> Bool {
  0 < at < pieces.size
    and pieces[at - 1].word.letters.ends_with("N")
    and (pieces[at].gap is :straight | :curly | :curled_back | :modifier | :full_width)
    and pieces[at].word.letters.starts_with("T")
}

// Lists the answers that a run of words spells, as it is and with an ending put on or taken off.
fn spelled_by(run: [Piece], endings: [Text]) -> List<Text> {
  phrase = run.map(piece => piece.word.letters).join("")
  var answers: List<Text> = [phrase]
  for ending in endings {
    if phrase.size >= 3 { answers.push(phrase + ending) }
    if phrase.size - ending.size >= 3 { answers.push(phrase.trim_suffix(ending)) }
  }

  answers.filter(answer => answer.size >= 2 and answer.bytes.all(byte => byte.is_letter()))
}

// Lists what every run spells, wherever it begins.
fn all_spelled(pieces: [Piece], endings: [Text]) -> List<Text> {
  var answers = List<Text>()
  for end in 0..=pieces.size {
    for start in 0..end { answers.append(spelled_by(pieces[start..end], endings)) }
  }

  answers
}

fn rightly_given(pieces: [Piece], endings: [Text]) -> Set<Text> {
  var answers = Set<Text>()
  for end in 0..=pieces.size {
    for start in 0..end {
      if splits_nt(pieces, start) or splits_nt(pieces, end) or is_tail(pieces, start) { continue }
      if pieces[start + 1..end].any(piece => piece.gap.has_blank) { continue }
      answers.extend(spelled_by(pieces[start..end], endings))
    }
  }

  answers
}

fn expect_right_giveaways(pieces: [Piece], rule: Giveaways) {
  // The grid has the clue's own answer, and then every run.
  answers = Set.of([Text("ZZ")] + all_spelled(pieces, rule.endings))
  expected = rightly_given(pieces, rule.endings)
  clue = pieces.map(piece => piece.written()).join("")
  found = giveaways(samples.puzzle(answers.keys().join("#"), ["A1. {clue}"]), rule)
  given = answers.keys().filter(answer => expected.has(answer))
  expect found.map(finding => finding.problem) == given.map(answer => Problem.gives_away(answer))
}

test "a clue gives away just the runs of words that don't begin at a tail or cross a blank" (
  pieces: Pieces,
) {
  expect_right_giveaways(pieces, each(Giveaways {}, Giveaways { endings: ["S", "D"] }))
}

test "each word is rightly taken for a tail or not, after each gap and in either case" {
  cat = Piece { gap: :space, word: :cat, is_upper: false }
  piece = Piece { gap: each(Gap.all), word: each(Spelling.all), is_upper: each(false, true) }
  expect_right_giveaways([piece, cat], Giveaways {})
  expect_right_giveaways([cat, piece], Giveaways {})
  expect_right_giveaways([cat, piece, cat], Giveaways {})
}

// What may come before an apostrophe.
type Role = opens | spaces | other

table Mark    | written: Str | role: Role {
  quote       | "\""         | :opens
  left_quote  | "“"          | :opens
  parenthesis | "("          | :opens
  bracket     | "["          | :opens
  space       | " "          | :spaces
  hard_space  | "\u{a0}"     | :spaces
  right_quote | "”"          | :other
  closing     | ")"          | :other
  brace       | "\{"         | :other
  guillemet   | "«"          | :other
  apostrophe  | "‘"          | :other
  dash        | "—"          | :other
  underscore  | "_"          | :other
  word        | "Jaws"       | :other
}

test "an apostrophe starts a tail unless just openers part it from a space or the start" (
  marks: List<Mark>,
) {
  nearest = marks.last_where(mark => mark.role != :opens)
  is_tail = nearest is some(mark) and mark.role == :other
  clue = "{marks.map(mark => mark.written).join("")}'s tar"
  expect gives_away(clue, "STAR") == not is_tail
}

// A clue's label is that of one of the first few entries, or of none, and clues may share one.
data DraftClue { number: Few, is_down: Bool, pieces: Pieces }
type Few = Int where 0 <= it <= 8
type DraftClues = List<DraftClue> where it.size <= 4

table Endings | written: List<Text> | letters: List<Text> {
  no_endings  | []                  | []
  plural      | ["s"]               | ["S"]
  several     | ["'S", "d", "em"]   | ["S", "D", "EM"]
}

fn DraftClue.label(self) -> Label {
  Label { number: @number, direction: if @is_down { :down } else { :across } }
}

fn DraftClue.line(self) -> Text {
  "{if @is_down { "D" } else { "A" }}{@number}. {@pieces.map(piece => piece.written()).join("")}"
}

test "each clue is blamed for just its own giveaways, within the paper's scope and length" (
  clues: DraftClues,
  scope: Scope,
  min_length: Few,
  endings: Endings,
  seed: u64,
) {
  // The grid has every run of every clue, so an answer may be in it several times.
  var answers = clues.flat_map(clue => all_spelled(clue.pieces, endings.letters)) + [Text("CAT")]
  var rng = random.new(seed)
  rng.shuffle(edit answers)
  puzzle = samples.puzzle(answers.join("#"), [clues.map(clue => clue.line()).join("\n")])

  var expected = List<Finding>()
  for clue in clues {
    given = rightly_given(clue.pieces, endings.letters)
    for index, answer in answers {
      if answer.size < min_length or not given.has(answer) { continue }
      label = Label { number: index + 1, direction: :across }
      if label == clue.label() {
        expected.push(Finding { problem: :gives_away_own(answer), clues: [label] })
      } else if scope is :any_clue {
        expected.push(Finding { problem: :gives_away(answer), clues: [clue.label(), label] })
      }
    }
  }

  expect giveaways(puzzle, Giveaways { scope, min_length, endings: endings.written }) == expected
}
