// The command's two jobs, its options, and input that it can't use.
import server/scenarios { CommandResult, run_command, write_file }
import ../main { judge_command, refused, run_judge, sample_report, with_sample }

test "the sample is judged" with scenarios {
  with_sample(() => {
    expect run_judge() == CommandResult { stdout: sample_report }
  })
}

test "a puzzle's entries are listed" with scenarios {
  with_sample(() => {
    write_file("grid", "AT\n#O\n")
    expect run_command("number grid")
      == CommandResult { stdout: "1-Across AT at r1c1\n2-Down TO at r1c2\n" }
  })
}

test "input that can't be used is refused, with its file's name" with scenarios {
  with_sample(() => {
    expect run_judge(from: "9999-12-31") == refused("--from is too late")
    expect run_judge(past: "nowhere") == refused("nowhere: no such file or folder")

    write_file("past/draft", "SCENT")
    expect run_judge() == refused("past/draft: a past puzzle needs a Published header")
    write_file("words", "SCENT")
    expect run_judge() == refused("words: line 1: expected a word and its rating, such as OREO;50")
    write_file("standards", "\{}")
    expect run_judge() == refused(`standards: "papers": is needed`)
    write_file("puzzle", "SC.NT")
    expect run_judge()
      == refused("puzzle: square r1c3 must be a letter from A to Z, or # for a block")
    write_file("puzzle", "AT\nO")
    expect run_judge() == refused("puzzle: row 2 of the grid isn't as wide as row 1")
    write_file("puzzle", "Title: Empty")
    expect run_judge() == refused("puzzle: the grid has no letters")
    write_file("puzzle", "AT\n\n1. Located in")
    expect run_judge()
      == refused("puzzle: line 3: expected a clue, such as A1. Text or D2. Text ~ ANSWER")
  })
}

test "a second past folder doesn't hide the first one's repeat" with scenarios {
  with_sample(() => {
    write_file("booked/dog", "Published: Harbor Herald 2027-01-18\n\nDOG\n")
    expect run_command("{judge_command()} --past booked")
      == refused("--past was given twice (see --help)")
  })
}

test "no option but --paper may be repeated, however it's written" with scenarios {
  (option, value) = each(
    ("--standards", "standards"),
    ("--words", "words"),
    ("--past", "past"),
    ("--from", "2027-01-11"),
    ("--from", "2027-01-18"),
  )

  again = "{option}{each(" ", "=")}{value}"
  command = each(
    "{judge_command()} {again}",
    "{judge_command()} --paper 'Harbor Herald' {again}",
    judge_command().replace("judge", "judge {again}"),
  )

  with_sample(() => {
    expect run_command(command) == refused("{option} was given twice (see --help)")
  })
}
