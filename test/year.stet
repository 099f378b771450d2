// Asks the library for a year's verdicts, as a program that looks for a slot would, and times it.
import crossword { PuzzleFile, Run, Syndicate, Weekday }
import error
import random
import time { Date }

// A year takes a few seconds. This leaves room for a slow or busy machine.
const time_limit = 25s

// A daily's pattern, with 78 entries.
const pattern = """
  ....#.....#....
  ....#.....#....
  ....#.....#....
  ........#......
  ###....#....###
  ......#........
  ...#.....#.....
  ....#.....#....
  .....#.....#...
  ........#......
  ###....#....###
  ......#........
  ....#.....#....
  ....#.....#....
  ....#.....#....
  """

const monday = Date.parse("2027-01-11") else panic("a date")
const names = List.filled_by(50, number => "Paper {number}")

fn day(offset: Int) -> Date { monday.plus_days(offset) else panic("a date") }

// The fewer letters there are to choose from, the more answers two grids share.
fn grid(seed: Int, letter_count: Int) -> Text {
  var rng = random.new(u64(seed))
  pattern.chars
    .map(c => if c == '.' { "{Char(u8(Int('A') + rng.below(letter_count)))}" } else { "{c}" })
    .join("")
}

fn submitted(letter_count: Int) -> PuzzleFile {
  rows = grid(0, letter_count)
  clues = crossword.parse_puzzle(rows).puzzle.entries.map(entry => {
    "{entry.label.direction.title[..1]}{entry.label.number}. What a sailor's friend might look for"
  })

  crossword.parse_puzzle("{rows}\n\n{clues.join("\n")}")
}

// Thirty years of daily puzzles, each of which ran in every paper.
fn archive(letter_count: Int) -> List<Run> {
  var runs = List<Run>()
  for age in reverse 1..=11_000 {
    headers = names.map(name => "Published: {name} {day(-age)}\n").join("")
    runs.append(crossword.parse_past_puzzle("{headers}{grid(age, letter_count)}"))
  }

  runs
}

fn no_repeats(days: Int) -> Text { "\{\"rule\": \"no_repeats\", \"days\": {days}}" }

fn daily_papers(rules: Str, take runs: List<Run>) -> Syndicate {
  editions = Weekday.all.map(weekday => "\{\"days\": [\"{weekday.name}\"], \"pass_mark\": 0}")
  papers = names.map(name => {
    "\{\"name\": \"{name}\", \"rules\": [{rules}], \"editions\": [{editions.join(", ")}]}"
  })

  Syndicate {
    standards: crossword.parse_standards("\{\"papers\": [{papers.join(", ")}]}"),
    words: crossword.parse_word_list(""),
    archive: runs,
  }
}

fn check_year(title: Str, file: PuzzleFile, syndicate: Syndicate, is_chosen: Bool) {
  year = List.filled_by(365, offset => day(offset))
  start = Clock.monotonic()
  judgment = if is_chosen {
    crossword.judge_for(file, syndicate, year, names)
  } else {
    crossword.judge(file, syndicate, year)
  }

  took = Clock.monotonic() - start
  Console.print("{title}: {took}")
  if took > time_limit { fail error.other("{title}: too slow") }
  if judgment.verdicts.size != 18_250 { fail error.other("{title}: verdicts are missing") }
}

fn main() {
  file = submitted(26)
  runs = archive(26)
  for (window, is_chosen) in [(90, false), (3650, true)] {
    rules = `{"rule": "connected"}, {"rule": "no_giveaways"}, ` + no_repeats(window)
    check_year("a window of {window} days", file, daily_papers(rules, copy runs), is_chosen)
  }

  // Nor does the time depend much on how many runs are repeats, their order or the window.
  var rng = random.new(1)
  for letter_count in [2, 4, 8] {
    var shuffled = archive(letter_count)
    rng.shuffle(edit shuffled)
    window = rng.below(11_000)
    title = "{letter_count} letters and a window of {window} days"
    syndicate = daily_papers(no_repeats(window), shuffled)
    check_year(title, submitted(letter_count), syndicate, rng.below(2) == 0)
  }
}
