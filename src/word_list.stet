// The editor's ratings of words. A higher rating is a better or more familiar word.
import ./file_lines
import ./wording

// The scale is the list's own, though 0 to 100 is usual.
pub type Rating = u32

pub type WordList { ratings: Map<Text, Rating> = Map() }

pub fn WordList.new() -> WordList {
  claim every answer: Text { result.rating(answer) == 0 }

  WordList {}
}

// Spellings such as "us" and "U.S." are one answer, which could be clued as the better of them.
pub fn WordList.add(edit self, word: Str, rating: Rating) {
  claim every answer: Text {
    @rating(answer)
      == if answer == wording.as_answer(word) {
        max((old self).rating(answer), rating)
      } else {
        (old self).rating(answer)
      }
  }

  edit best = @ratings.get_or_insert(wording.as_answer(word), rating)
  best = max(best, rating)
}

// A word that isn't listed is rated 0.
pub fn WordList.rating(self, answer: Str) -> Rating { @ratings.get(answer) else 0 }

pub data BadLine { line_number: Int }

pub BadLine is Shown {
  fn text(self) -> Text {
    "line {@line_number}: expected a word and its rating, such as OREO;50"
  }
}

// Reads a line such as OREO;50 for each word. Anything after a second semicolon is a comment, and
// so is a line that begins with #.
pub fn parse(text: Str) -> WordList {
  var words = WordList.new()
  for index, line in file_lines.trimmed(text) {
    if line.is_empty() or wording.first_visible(line) == '#' { continue }
    (word, rating) = parse_line(line) else fail BadLine { line_number: index + 1 }
    words.add(word, rating)
  }

  words
}

fn parse_line(line: Str) -> (Str, Rating)? {
  (word, some(rest)) = line.cut(';') else return none
  if word.is_empty() { return none }
  (digits, _) = rest.cut(';')
  (word, try Rating.of(try digits.trim().parse_digits(10)))
}
