// Reads what people write as a solver would see it, and turns it into a grid's capitals.
import text_search
import unicode

// Straightens apostrophes, and leaves out the invisible characters that come with pasted text.
pub fn as_seen(text: Str) -> Text {
  var seen = ""
  for c in text.chars {
    if unicode.is_default_ignorable(c) { continue }
    seen.push_char(if is_apostrophe(c) { '\'' } else { c })
  }

  seen
}

// The range is the modifier letters that look like one, as in Oʻahu and Qurʾan.
fn is_apostrophe(c: Char) -> Bool {
  c is '\'' | '’' | '‘' | '‛' | '′' | '＇' | '\u{2bb}'..='\u{2bf}'
}

pub fn shows_nothing(text: Str) -> Bool { text.chars.all(c => leaves_no_mark(c)) }

pub fn first_visible(text: Str) -> Char? { text.chars.first_where(c => not leaves_no_mark(c)) }

// Counts characters as a reader would. It can't use `as_seen`, which takes a joined emoji apart.
pub fn length(text: Str) -> Int {
  unicode.graphemes(unicode.trim_where(text, c => leaves_no_mark(c)))
    .filter(grapheme => not as_seen(grapheme).is_empty()).size
}

fn leaves_no_mark(c: Char) -> Bool {
  c.is_space() or unicode.is_default_ignorable(c) or unicode.category(c) is :control
}

// Splits text at anything but a letter or a digit, and drops case and accents. "Cat's" is CAT and
// S, but "don't" stays whole, since it has nothing to do with DON.
pub fn words_in(text: Str) -> List<Text> {
  folded = text_search.fold(as_seen(text)).replace("n't", "nt").upper_ascii()
  unicode
    .split_where(folded, c => not (unicode.is_letter(c) or c.is_digit()))
    .filter_map(word => if word.is_empty() { none } else { copy word })
}

// Writes a word or a phrase as an answer, so that "Ice cream" is ICECREAM.
pub fn as_answer(text: Str) -> Text { words_in(text).join("") }

expect words_in("The cat’s café—don’t go!") == ["THE", "CAT", "S", "CAFE", "DONT", "GO"]
expect as_answer("Ice-cream") == "ICECREAM"
expect as_answer("cat's paw") == "CATSPAW"
expect as_answer("Qurʾan") == "QURAN"
expect as_answer("B2B") == "B2B"
expect as_answer("Œuvre, Straße, Ørsted") == "OEUVRESTRASSEORSTED"
