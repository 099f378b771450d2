// Reads what people write as a solver would see it, and turns it into a grid's capitals.
import text_search
import unicode

// Straightens apostrophes, and leaves out the invisible characters that come with pasted text.
pub fn as_seen(text: Str) -> Text {
  var seen = ""
  for c in text.chars {
    if unicode.is_default_ignorable(c) { continue }
    seen.push_char(if is_apostrophe(c) { '\'' } else { c })
  }

  seen
}

// The range is the modifier letters that look like one, as in Oʻahu and Qurʾan.
fn is_apostrophe(c: Char) -> Bool {
  c is '\'' | '’' | '‘' | '‛' | '′' | '＇' | '\u{2bb}'..='\u{2bf}'
}

pub fn is_blank(text: Str) -> Bool { text.chars.all(c => leaves_no_mark(c)) }

pub fn first_visible(text: Str) -> Char? { text.chars.first_where(c => not leaves_no_mark(c)) }

// Counts characters as a reader would. It can't use `as_seen`, which takes a joined emoji apart.
pub fn length(text: Str) -> Int {
  unicode.graphemes(unicode.trim_where(text, c => leaves_no_mark(c)))
    .filter(grapheme => not as_seen(grapheme).is_empty()).size
}

fn leaves_no_mark(c: Char) -> Bool {
  c.is_space() or unicode.is_default_ignorable(c) or unicode.category(c) is :control
}

// Splits text at anything but a letter or a digit, and drops case and accents. "Cat's" is CAT and
// S, but "don't" stays whole, since it has nothing to do with DON.
pub fn words_in(text: Str) -> List<Text> {
  folded = text_search.fold(as_seen(text)).replace("n't", "nt").upper_ascii()
  unicode
    .split_where(folded, c => not (unicode.is_letter(c) or c.is_digit()))
    .filter_map(word => if word.is_empty() { none } else { copy word })
}

// A tail, such as the S of "cat's", belongs to what comes before it. A blank stands for something
// left out, so a word that follows one isn't next to the word before.
pub data ClueWord { letters: Text, is_tail: Bool, follows_blank: Bool }

const tails: List<Text> = ["S", "RE", "LL", "D", "VE", "M"]

// Returns the same words as `words_in`, and says which of them are tails or follow a blank.
pub fn clue_words(clue: Str) -> List<ClueWord> {
  seen = as_seen(clue)
  var words = List<ClueWord>(), follows_blank = false
  for part_index, part in split_before_tails(seen) {
    var is_tail = part_index > 0
    for index, stretch in unicode.split_where(part, c => c is '_' | '＿') {
      if index > 0 { follows_blank = true }
      for letters in words_in(stretch) {
        words.push(ClueWord { letters, is_tail, follows_blank })
        is_tail = false
        follows_blank = false
      }
    }
  }

  words
}

// The clue has been through `as_seen`, so its apostrophes are straight.
fn split_before_tails(clue: Str) -> List<Str> {
  var parts = List<Str>(), start = 0, can_start_tail = false
  for (at, c) in unicode.char_indices(clue) {
    if can_start_tail and c == '\'' and spells_tail(clue[at + 1..]) {
      parts.push(clue[start..at])
      start = at
    }

    // These marks pass on what came before them, so "'S has no tail, and "Jaws"'s has one.
    if c is not '"' | '“' | '(' | '[' { can_start_tail = not c.is_space() }
  }

  parts.push(clue[start..])
  parts
}

fn spells_tail(after_apostrophe: Str) -> Bool {
  // Stopping at the next apostrophe saves reading the rest of a long clue for each one.
  (text, _) = after_apostrophe.cut('\'')
  [word, ..] = words_in(text) else return false

  // The word has to come straight after the apostrophe, and have no accent.
  tails.has(word) and unicode.first_graphemes(text, word.size).equals_no_case_ascii(word)
}

// Writes a word or a phrase as an answer, so that "Ice cream" is ICECREAM.
pub fn as_answer(text: Str) -> Text { words_in(text).join("") }

// Splits a file into lines, without a byte-order mark or the spaces around each line. A line ends
// at a line feed and any carriage returns before it, or at a carriage return alone.
pub fn trimmed_lines(text: Str) -> List<Str> {
  text.trim_prefix("\u{feff}")
    .lines()
    .flat_map(line => line.trim_end_chars("\r").split('\r').map(part => unicode.trim(part)))
}

expect words_in("The cat’s café—don’t go!") == ["THE", "CAT", "S", "CAFE", "DONT", "GO"]
expect as_answer("Ice-cream") == "ICECREAM"
expect as_answer("cat's paw") == "CATSPAW"
expect as_answer("Qurʾan") == "QURAN"
expect as_answer("B2B") == "B2B"
expect as_answer("Œuvre, Straße, Ørsted") == "OEUVRESTRASSEORSTED"
expect trimmed_lines("\u{feff}a \r\n\r\n b") == ["a", "", "b"]
