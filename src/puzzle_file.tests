fn across(number: Int) -> Label { Label { number, direction: :across } }

test "a file has headers, a grid and clues" {
  file = parse(
    "Title: Tiny: a test\r\nAuthor: Ann\r\n\r\nAT\r\n#O\r\n\r\nA1. Place: in. ~ at\r\n\r\nd2.Toward"
  )
  expect file.title == "Tiny: a test"
  expect file.puzzle.entries.map(entry => entry.answer) == ["AT", "TO"]
  expect file.puzzle.clues == [
    Clue { label: across(1), text: "Place: in.", answer: "AT" },
    Clue { label: Label { number: 2, direction: :down }, text: "Toward" },
  ]
}

test "a grid alone is a puzzle with no clues" {
  file = parse("AT\n#O")
  expect file.title is none and file.puzzle.clues.is_empty()
}

test parse_clue {
  "A7. ~ CAT"          => Clue { label: across(7), text: "", answer: "CAT" }
  "A7. Name for ~"     => Clue { label: across(7), text: "Name for ~", answer: none }
  "A7. A ~ is ~ tilde" => Clue { label: across(7), text: "A ~ is", answer: "TILDE" }
  "7. No direction"    => none
  "A. No number"       => none
  "A-1. Negative"      => none
  "A7 No dot"          => none
  "É7. Other"          => none
}

test "a line that can't be read is named" {
  expect parse("Tilte: x\nAT") fails BadLine { line_number: 1, problem: :unknown_header }
  expect parse("AT\n\nGO") fails BadLine { line_number: 3, problem: :not_a_clue }
  expect parse("AT\n\nA99999999999999999999. x") fails BadLine { problem: :not_a_clue, .. }
}

test "each Published header has a paper and a date" {
  file = parse("Published: Le Matin 2026-12-01\npublished: Herald\t2027-01-02\nAT")
  expect file.printings.map(printing => "{printing.paper.key}, {printing.date}")
    == ["le matin, 2026-12-01", "herald, 2027-01-02"]
  expect parse("Published: {each("Herald", "2026-12-01", "Herald 2026-02-30")}\nAT") fails BadLine {
    line_number: 1,
    problem: :not_a_printing,
  }
}
