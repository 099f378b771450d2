// Turns what people write into the capitals that would go in a grid.
import text_search
import unicode

// Splits text at anything but a letter or a digit, and drops case and accents. "Cat's" is CAT and
// S, but "don't" stays whole, since it has nothing to do with DON.
pub fn words_in(text: Str) -> List<Text> {
  folded = text_search.fold(text).replace("’", "'").replace("n't", "nt").upper_ascii()
  unicode
    .split_where(folded, c => not (unicode.is_letter(c) or c.is_digit()))
    .filter_map(word => if word.is_empty() { none } else { copy word })
}

// Writes a word or a phrase as an answer, so that "Ice cream" is ICECREAM.
pub fn as_answer(text: Str) -> Text { words_in(text).join("") }

// Splits a file into lines, without a byte-order mark or the spaces around each line.
pub fn trimmed_lines(text: Str) -> List<Str> {
  text.trim_prefix("\u{feff}").lines().map(line => unicode.trim(line))
}

expect words_in("The cat’s café—don’t go!") == ["THE", "CAT", "S", "CAFE", "DONT", "GO"]
expect as_answer("Ice-cream") == "ICECREAM"
expect as_answer("cat's paw") == "CATSPAW"
expect as_answer("B2B") == "B2B"
expect as_answer("Œuvre, Straße, Ørsted") == "OEUVRESTRASSEORSTED"
expect trimmed_lines("\u{feff}a \r\n\r\n b") == ["a", "", "b"]
