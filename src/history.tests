import ./samples { date, shown }

// A run of a different grid from the one that's judged.
fn run(paper: Str, day: Str, answer: Str) -> Run {
  runs_of(samples.puzzle("{answer}#OLD"), [Printing { paper_name: paper, date: date(day) }])[0]
}

// Judges CAT for the Gazette of 10 March 2027.
fn repeats_in(archive: [Run], rule: Repeats = Repeats { days: 9 }) -> List<Text> {
  day = date("2027-03-10")
  found = repeats(samples.puzzle("CAT"), archive, PaperId.of("The Gazette"), [day], rule)
  shown(found.get(day) else panic("the date's repeats"))
}

test "only the paper's own history counts, however its name was typed" {
  expect repeats_in([run("The Herald", "2027-03-09", "CAT")]).is_empty()
  expect repeats_in([run("The Gazette", "2027-03-09", "CATS")]).is_empty()
  expect repeats_in([run(" the  GAZETTE", "2027-03-09", "CAT")])
    == ["CAT is in this paper's puzzle of 2027-03-09 [1-Across]"]
}

test "an invisible character in a paper's name doesn't hide its history" {
  name = each("The Gazette\u{200b}", "\u{200e} The Ga\u{ad}zette")
  expect repeats_in([run(name, "2027-03-09", "CAT")]).size == 1
}

test "a curly apostrophe in a paper's name doesn't hide its history" {
  expect PaperId.of("St. John’s Post") == PaperId.of("St. John's Post")
}

test "the window includes its last day, both before and after" {
  near = each("2027-03-01", "2027-03-10", "2027-03-19")
  expect repeats_in([run("The Gazette", near, "CAT")]).size == 1
  far = each("0000-01-01", "2027-02-28", "2027-03-20", "9999-12-31")
  expect repeats_in([run("The Gazette", far, "CAT")]).is_empty()
}

test "the nearest run is named, and the earlier of two that are as near" {
  archive = ["2027-03-12", "2027-03-02", "2027-03-08"].map(day => run("The Gazette", day, "CAT"))
  expect repeats_in(archive) == ["CAT is in this paper's puzzle of 2027-03-08 [1-Across]"]
}

test "a past rebus repeats its whole answer, and the length is in letters" {
  archive = [run("The Gazette", "2027-03-09", each("[CA]T", "C[at]"))]
  expect repeats_in(archive, Repeats { days: 9, min_length: 3 }).size == 1
  expect repeats_in([run("The Gazette", "2027-03-09", "[CAT]S")]).is_empty()
}

test "a paper may let short answers repeat" {
  archive = [run("The Gazette", "2027-03-09", "CAT")]
  expect repeats_in(archive, Repeats { days: 9, min_length: 3 }).size == 1
  expect repeats_in(archive, Repeats { days: 9, min_length: 4 }).is_empty()
}
