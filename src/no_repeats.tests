import ./history { Printing }
import ./judging { Syndicate, judge, syndicate_with, tiny, week }
import ./puzzle_file
import ./sample_json { edition_json, paper_json, rule_json, standards_json }
import ./samples { date, shown }
import ./standards { Standards }
import ./word_list { WordList }

// A run of a different grid from the one that's judged.
fn run(paper: Str, day: Str, answer: Str) -> Run {
  history.runs_of(samples.puzzle("{answer}#OLD"), [
    Printing { paper_name: paper, date: date(day) },
  ])[0]
}

// Judges CAT for the Gazette of 10 March 2027.
fn repeats_in(archive: [Run], rule: Repeats = Repeats { days: 9 }) -> List<Text> {
  day = date("2027-03-10")
  found = find_by_date(samples.puzzle("CAT"), archive, PaperId.of("The Gazette"), [day], rule)
  shown(found.get(day) else panic("the date's repeats"))
}

test "only the paper's own history counts, however its name was typed" {
  expect repeats_in([run("The Herald", "2027-03-09", "CAT")]).is_empty()
  expect repeats_in([run("The Gazette", "2027-03-09", "CATS")]).is_empty()
  expect repeats_in([run(" the  GAZETTE", "2027-03-09", "CAT")])
    == ["CAT is in this paper's puzzle of 2027-03-09 [1-Across]"]
}

test "an invisible character in a paper's name doesn't hide its history" {
  name = each("The Gazette\u{200b}", "\u{200e} The Ga\u{ad}zette")
  expect repeats_in([run(name, "2027-03-09", "CAT")]).size == 1
}

test "a curly apostrophe in a paper's name doesn't hide its history" {
  expect PaperId.of("St. John’s Post") == PaperId.of("St. John's Post")
}

test "the window includes its last day, both before and after" {
  near = each("2027-03-01", "2027-03-10", "2027-03-19")
  expect repeats_in([run("The Gazette", near, "CAT")]).size == 1
  far = each("0000-01-01", "2027-02-28", "2027-03-20", "9999-12-31")
  expect repeats_in([run("The Gazette", far, "CAT")]).is_empty()
}

test "the nearest run is named, and the earlier of two that are as near" {
  archive = ["2027-03-12", "2027-03-02", "2027-03-08"].map(day => run("The Gazette", day, "CAT"))
  expect repeats_in(archive) == ["CAT is in this paper's puzzle of 2027-03-08 [1-Across]"]
}

test "a past rebus repeats its whole answer, and the length is in letters" {
  archive = [run("The Gazette", "2027-03-09", each("[CA]T", "C[at]"))]
  expect repeats_in(archive, Repeats { days: 9, min_length: 3 }).size == 1
  expect repeats_in([run("The Gazette", "2027-03-09", "[CAT]S")]).is_empty()
}

test "a paper may let short answers repeat" {
  archive = [run("The Gazette", "2027-03-09", "CAT")]
  expect repeats_in(archive, Repeats { days: 9, min_length: 3 }).size == 1
  expect repeats_in(archive, Repeats { days: 9, min_length: 4 }).is_empty()
}

test "a caller gets a date's rules on repeats, the paper's before the edition's" {
  monday = edition_json(["monday"], 0, [rule_json("no_repeats", [("days", 9)])])
  rules = [rule_json("connected"), rule_json("no_repeats", [("days", 3)])]
  paper = standards.parse(standards_json([paper_json("Post", rules, [monday])])).papers[0]
  expect paper.repeat_rules_on(date("2027-01-11")) == [Repeats { days: 3 }, Repeats { days: 9 }]
  expect paper.repeat_rules_on(date("2027-01-12")).is_empty()
}

// Grids that are `tiny` or nearly so, and which of its answers each has.
table Fill    | rows: Str   | is_tiny: Bool | shares: List<Text> {
  same        | "AT #O"     | true          | ["AT", "TO"]
  lower_case  | "at #o"     | true          | ["AT", "TO"]
  bracketed   | "[A]T #[o]" | true          | ["AT", "TO"]
  rebus       | "AT #[OP]"  | false         | ["AT"]
  rebus_first | "[AT]O"     | false         | []
  flipped     | "A# TO"     | false         | ["AT", "TO"]
  wider       | "AT# #O#"   | false         | ["AT", "TO"]
  taller      | "AT #O ##"  | false         | ["AT", "TO"]
  unblocked   | "AT GO"     | false         | ["AT", "TO"]
  last_letter | "AT #V"     | false         | ["AT"]
  one_row     | "TO"        | false         | ["TO"]
  unrelated   | "GO #X"     | false         | []
}

// Days are those of January 2027, around the Friday and the Monday that are judged.
type Day = Int where 5 <= it <= 14
type Window = Int where 0 <= it <= 4
data Booking { fill: Fill, is_gazette: Bool, day: Day }
type Bookings = List<Booking> where it.size <= 8

fn january(day: Int) -> Date { date("2027-01-{day.zero_pad(2)}") }

fn Booking.paper(self) -> Str {
  if @is_gazette { "Gazette" } else { "Herald" }
}

fn Booking.runs(self) -> List<Run> {
  rows = @fill.rows.replace(" ", "\n")
  puzzle_file.parse("Published: {@paper()} {january(@day)}\n{rows}").runs()
}

// Looks outward from the judged day, earlier before later.
fn day_to_name(answer: Text, bookings: [Booking], judged: Int, window: Int) -> Int? {
  for distance in 0..=window {
    for day in [judged - distance, judged + distance] {
      uses = bookings.filter(booking => booking.day == day and booking.fill.shares.has(answer))
      if uses.any(booking => distance > 0 or not booking.fill.is_tiny) { return day }
    }
  }

  none
}

test "a puzzle's own booking is passed over on its date, and the nearest other run is named" (
  bookings: Bookings,
  window: Window,
) {
  var syndicate = syndicate_with([rule_json("no_repeats", [("days", window)])], 0)
  syndicate.archive = bookings.flat_map(booking => booking.runs())

  for verdict in judge(tiny, syndicate, week).verdicts {
    own = bookings.filter(booking => booking.paper() == verdict.paper)
    expect verdict.blockers == tiny.entries.filter_map(entry => {
      day = try day_to_name(entry.answer, own, verdict.date.day, window)
      Finding { problem: :repeat(entry.answer, january(day)), clues: [entry.label] }
    })
  }
}

// A rule on repeats. The Gazette may have one, and so may its Monday and its Friday.
data Limit { window: Window, exempts_all: Bool, has_penalty: Bool }
data Limits { paper: Limit?, monday: Limit?, friday: Limit? }
type Days = List<Day> where it.size <= 8

fn rules_with(limit: Limit?) -> List<Text> {
  Limit { window, exempts_all, has_penalty } = limit else return []
  fields = [("days", Int(window)), ("min_length", if exempts_all { 3 } else { 2 })]
  [rule_json("no_repeats", fields, if has_penalty { 0 } else { none })]
}

fn Limits.standards(self) -> Standards {
  editions = [
    edition_json(["monday"], 0, rules_with(@monday)),
    edition_json(["friday"], 0, rules_with(@friday)),
    edition_json(["tuesday", "wednesday", "thursday", "saturday"], 0),
  ]

  gazette = paper_json("Gazette", rules_with(@paper), editions)
  standards.parse(standards_json([gazette, paper_json("Herald")]))
}

test "each date gets its own repeats under each of its rules, whatever other dates are judged" (
  bookings: Bookings,
  limits: Limits,
  days: Days,
) {
  archive = bookings.flat_map(booking => booking.runs())
  syndicate = Syndicate { standards: limits.standards(), words: WordList.new(), archive }
  verdicts = judge(tiny, syndicate, days.map(day => january(day))).verdicts
  expect verdicts.map(verdict => Int(verdict.date.day))
    == Set.of(days).keys().filter(day => day != 10).map(day => Int(day))

  own = bookings.filter(booking => booking.is_gazette)
  for verdict in verdicts {
    judged = verdict.date.day
    extra = if judged == 11 { limits.monday } else if judged == 8 { limits.friday } else { none }
    var blockers = List<Finding>(), warnings = List<Finding>()
    for rule in [limits.paper, extra] {
      some(limit) = rule else continue
      if limit.exempts_all { continue }
      found = tiny.entries.filter_map(entry => {
        day = try day_to_name(entry.answer, own, judged, limit.window)
        Finding { problem: :repeat(entry.answer, january(day)), clues: [entry.label] }
      })

      if limit.has_penalty { warnings.append(found) } else { blockers.append(found) }
    }

    expect verdict.blockers == blockers
    expect verdict.warnings.map(warning => warning.finding) == warnings
  }
}
