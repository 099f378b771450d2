import time { Date }
import ./findings { Finding, Problem }
import ./grid { Square }
import ./numbering { Label }
import ./samples
import ./verdicts { Warning }

// With few papers and few reasons, days often share a paragraph, or just fail to.
type Name = gazette | herald
type Reason = short | unchecked
type Reasons = List<Reason> where it.size <= 2
data Day { paper: Name, blockers: Reasons, warnings: Reasons, is_costly: Bool }
type Days = List<Day> where it.size <= 10

fn Reason.finding(self) -> Finding {
  match self {
    :short => Finding {
      problem: :too_short("AT", 3),
      clues: [Label { number: 17, direction: :down }],
    }
    :unchecked => Finding { problem: Problem.unchecked, squares: [Square { row: 20, column: 0 }] }
  }
}

table printed(reason: Reason) -> Str {
  :short     => "AT has fewer than 3 letters [17-Down]"
  :unchecked => "these letters aren't in both an Across and a Down [r21c1]"
}

fn Day.penalty(self) -> u32 {
  if @is_costly { 5 } else { 0 }
}

fn Day.verdict(self, date: Date, has_faults: Bool) -> Verdict {
  Verdict {
    paper: @paper.name,
    date,
    suits: not has_faults and @blockers.is_empty(),
    blockers: @blockers.map(reason => reason.finding()),
    warnings: @warnings.map(reason => Warning { finding: reason.finding(), penalty: @penalty() }),
  }
}

fn reason_lines(blockers: [Reason]) -> List<Text> {
  blockers.map(reason => "  must fix: {printed(reason)}")
}

test "each verdict is printed once, with its own outcome and reasons" (
  days: Days,
  faults: Reasons,
) {
  dates = samples.date("2027-01-11").through(samples.date("2027-01-20"))
  verdicts = List.filled_by(days.size, at => days[at].verdict(dates[at], not faults.is_empty()))
  text = judgment(none, Judgment {
    score: 7,
    score_without_theme: 7,
    faults: faults.map(reason => reason.finding()),
    verdicts,
  })

  paragraphs = text.trim_end().split_text("\n\n").list()

  suited = verdicts.count(verdict => verdict.suits)
  expect paragraphs[0] == "Vocabulary score 7. Suits {suited} of {days.size}."
  if faults.is_empty() {
    expect not text.contains("Blocked everywhere")
  } else {
    expect paragraphs[1] == "Blocked everywhere\n{reason_lines(faults).join("\n")}"
  }

  for at, day in days {
    expect text.count("{dates[at]}") == 1
    paragraph =
      paragraphs.first_where(each => each.contains("{dates[at]}")) else panic("it's there")
    lines = paragraph.lines().map(line => copy line)
    expect lines[0].starts_with(
      "{if verdicts[at].suits { "Suits" } else { "Blocked for" }} {day.paper.name}: "
    )
    expect lines[1..]
      == reason_lines(day.blockers)
        + day.warnings.map(reason => "  costs {day.penalty()}: {printed(reason)}")
  }
}
