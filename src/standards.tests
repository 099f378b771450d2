import ./sample_json { edition_json, paper_json, standards_json }
import ./samples { date }

fn with_rules(rules: [Text]) -> Text { standards_json([paper_json("Gazette", rules)]) }

fn refusal(text: Str) -> Text {
  _ = parse(text) catch e { return "{e}" }
  "accepted"
}

test "a rule is mandatory unless it has a penalty" {
  text = with_rules([`{"rule": "connected"}`, `{"rule": "no_repeats", "days": 30, "penalty": 2}`])
  expect parse(text).papers[0].rules == [
    Rule { check: Flat(Check.connected) },
    Rule { check: Flat(Check.no_repeats(Repeats { days: 30 })), penalty: 2 },
  ]
}

test "an empty list of rules is the same as none" {
  edition = edition_json(["monday"], 0)
  expect parse(`
    {"papers": [{
      "name": "Post",
      "rules": [],
      "editions": [{"days": ["monday"], "pass_mark": 0, "rules": []}]
    }]}
    `)
    == parse(standards_json([paper_json("Post", [], [edition])]))
}

test "a rule that's misspelled, incomplete or out of range is refused" {
  rule = each(
    `{"rule": "conected"}`,
    `{"rule": "connected", "penalti": 1}`,
    `{"rule": "connected", "penalty": -1}`,
    `{"rule": "no_repeats"}`,
    `{"rule": "no_repeats", "days": 30, "min_lenght": 4}`,
    `{"rule": "max_blocks", "percent": 101}`,
    `{"rule": "max_rebus"}`,
    `{"rule": "max_rebus", "count": -1}`,
    `{"rule": "theme", "min": 1}`,
    `{"rule": "theme", "max": 1}`,
    `{"rule": "theme", "min": -1, "max": 1}`,
    `{"rule": "symmetry", "any_of": []}`,
    `{"rule": "size", "allowed": []}`,
    `{"rule": "size", "allowed": ["15"]}`,
  )
  expect refusal(with_rules([rule])).starts_with(`"papers[0].rules[0]`)
}

test "a theme's min may equal its max, but not be above it" {
  expect refusal(with_rules([`{"rule": "theme", "min": 2, "max": 2, "penalty": 1}`])) == "accepted"
  expect refusal(with_rules([`{"rule": "theme", "min": 3, "max": 2}`]))
    == `"papers[0].rules[0]": has a min above its max`
}

test "a paper or a day can't be listed twice" {
  expect refusal(standards_json([paper_json("Post"), paper_json("POST ")]))
    .contains("has two papers with the same name")
  monday = edition_json(["monday"], 0)
  expect refusal(standards_json([paper_json("Post", [], [monday, monday])]))
    .contains("lists a day twice")
}

expect Weekday.of_date(date("2027-01-10")) == :sunday
expect Weekday.of_date(date("2027-01-11")) == :monday

test "the weekdays follow each other through a whole cycle of leap years" {
  monday = date("2027-01-11")
  for offset, day in monday.through(date("2427-01-11")) {
    expect Weekday.of_date(day) == Weekday.all[offset % 7]
  }
}
