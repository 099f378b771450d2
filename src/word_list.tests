import ./samples { Newline }

test "words are looked up as they'd be written in a grid" {
  words = parse("Ice cream;60\r\n\r\nus ; 50;pronoun\nU.S.;40\ncafé;20\nCAFE;55\nB2B;30")
  expect ["ICECREAM", "US", "CAFE", "BB"].map(word => words.rating(word)) == [60, 50, 55, 0]
}

test "a line without a word and a whole rating is refused" {
  line = each("CAT", "CAT;", "CAT;-1", "CAT;5.5", "CAT;4294967296", ";50")
  expect parse("DOG;50\n{line}") fails BadLine { line_number: 2 }
}

test "a comment ends at a lone carriage return" {
  expect parse("CAT;50;pet\rDOG;60;pet").rating("DOG") == 60
}

table Word | written: Str | answer: Str {
  cat      | "CAT"        | "CAT"
  us       | "us"         | "US"
  dotted   | " U.S. "     | "US"
  phrase   | "Café noir"  | "CAFENOIR"
}

data Line { word: Word, rating: Rating, has_comment: Bool, newline: Newline }

fn Line.written(self) -> Text {
  "{@word.written};{@rating}{if @has_comment { ";was CAT;99" } else { "" }}{@newline.text}"
}

test "each word gets its best rating, however each line ends" (lines: List<Line>) {
  words = parse(lines.map(line => line.written()).join(""))
  for word in Word.all {
    ratings = lines.filter(line => line.word.answer == word.answer).map(line => line.rating)
    expect words.rating(word.answer) == (ratings.max() else 0)
  }
}

// Nothing in any of these can be seen.
table Margin | text: Str {
  flush      | ""
  spaces     | " \t"
  hard_space | "\u{a0}"
  pasted     | "\u{200b} \u{200e}"
  order_mark | "\u{feff}"
  control    | "\u{1a}"
}

type Row = listed(Margin, Line) | commented_out(Margin, Line) | remark(Margin, Text, Newline)

fn Row.written(self) -> Text {
  match self {
    :listed(margin, line) => "{margin.text}{line.written()}"
    :commented_out(margin, line) => "{margin.text}#{line.written()}"
    :remark(margin, text, newline) =>
      "{margin.text}#{text.replace("\n", "").replace("\r", "")}{newline.text}"
  }
}

test "a comment changes no rating and is never refused, but counts as a line" (rows: List<Row>) {
  text = rows.map(row => row.written()).join("")
  lines = rows.filter_map(row => if row is :listed(_, line) { line } else { none })
  expect parse(text) == parse(lines.map(line => line.written()).join(""))
  expect parse("{text}CAT") fails BadLine { line_number: rows.size + 1 }
}

test "a # that follows anything visible is only punctuation" {
  word = each("C#AT", "CAT#", "'#CAT", "＃CAT")
  expect parse("{word};50").rating("CAT") == 50
}
