import ./samples { Newline }

table Word | written: Str | answer: Str {
  cat      | "CAT"        | "CAT"
  us       | "us"         | "US"
  dotted   | " U.S. "     | "US"
  phrase   | "Café noir"  | "CAFENOIR"
}

data Line { word: Word, rating: Rating, has_comment: Bool, newline: Newline }

fn Line.written(self) -> Text {
  "{@word.written};{@rating}{if @has_comment { ";was CAT;99" } else { "" }}{@newline.text}"
}

test "each word gets its best rating, however each line ends" (lines: List<Line>) {
  words = parse(lines.map(line => line.written()).join(""))
  for word in Word.all {
    ratings = lines.filter(line => line.word.answer == word.answer).map(line => line.rating)
    expect words.rating(word.answer) == (ratings.max() else 0)
  }
}
