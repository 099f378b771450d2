// Text that reads the same has to be judged the same, wherever a person may have typed it.
import format { Flat }
import ./clue_text { Giveaways }
import ./judging { Syndicate }
import ./no_repeats { Repeats }
import ./puzzle_file
import ./samples
import ./standards { Check, Edition, Length, MinRating, Paper, Rule, Standards }
import ./word_list

table Place   | text: Str {
  blank_clue  | ""
  clue        | "Reader's catalog, or Café O'Shea's"
  other_clue  | "'S wonderful, they're sold, don't go"
  answer      | "cat's paw"
  listed_word | "O'Shea"
  ending      | "'s"
  paper       | "St. John's Post"
  printed_in  | "St. John's Post"
}

// Judges one puzzle by rules that report what was read in each place.
fn findings_with(typed: fn(Place) -> Text) -> List<Text> {
  file = puzzle_file.parse("""
    Published: {typed(:printed_in)} 2027-01-04
    SAID#CAT#CATALOG#SCATALOG#CAFES#OSHEA#SHEA#SWONDERFUL#RESOLD#DON#CATSPAW

    A1. {typed(:blank_clue)}
    A2. {typed(:clue)}
    A3. {typed(:other_clue)} ~ {typed(:answer)}
    """)
  checks: List<Check> = [
    :no_giveaways(Giveaways { endings: [typed(:ending)] }),
    :max_clue_length(Length { length: 0 }),
    :min_rating(MinRating { rating: 100 }),
    :no_repeats(Repeats { days: 7 }),
  ]

  paper = Paper {
    name: typed(:paper),
    rules: checks.map(check => Rule { check: Flat(check) }),
    editions: [Edition { days: [:monday], pass_mark: 0 }],
  }

  syndicate = Syndicate {
    standards: Standards { papers: [paper] },
    words: word_list.parse("{typed(:listed_word)};50"),
    archive: file.runs(),
  }

  judgment = judging.judge(file.puzzle, syndicate, [samples.date("2027-01-11")])
  samples.shown(judgment.faults + judgment.verdicts[0].blockers)
}

// The first and last code point of each range of invisible characters.
const invisible_ranges = unicode.property_ranges("Default_Ignorable_Code_Point") else panic("known")

data Insertion { place: Place, at: u8, range: u8, offset: u16 }

fn Insertion.char(self) -> Char {
  pair = 2 * (@range % (invisible_ranges.size / 2))
  (first, last) = (invisible_ranges[pair], invisible_ranges[pair + 1])
  Char.of(u32(first + @offset % (last - first + 1))) else panic("a character")
}

fn with_insertions(place: Place, insertions: [Insertion]) -> Text {
  var chars = place.text.char_list()
  for insertion in insertions {
    if insertion.place == place {
      chars.insert(insertion.at % (chars.size + 1), insertion.char())
    }
  }

  chars.map(c => "{c}").join("")
}

test "invisible characters change no finding, wherever they are" (insertions: List<Insertion>) {
  expect findings_with(place => with_insertions(place, insertions))
    == findings_with(place => place.text)
}

// The marks that curl either way, and any other that the library's `fold` takes for an apostrophe.
fn apostrophes() -> List<Char> {
  var marks = "‘’‛\u{2bb}\u{2bc}\u{2bd}\u{2be}\u{2bf}".char_list()
  for code in 0..=0xffff {
    c = Char.of(u32(code)) else continue
    if text_search.fold("{c}") == "'" { marks.push_unique(c) }
  }

  marks
}

test "how an apostrophe is typed changes no finding, wherever it is" {
  straight = findings_with(place => place.text)
  retyped = each(Place.all)
  for mark in apostrophes() {
    expect findings_with(place => {
      if place == retyped { place.text.replace("'", "{mark}") } else { place.text }
    }) == straight
  }
}
