// Answers that a paper has run, and a puzzle's own bookings.
import server/scenarios { CommandResult, write_file }
import ../main {
  cat_puzzle, cat_words, monday_paper, no_repeats, rated_50, run_judge, sample_puzzle, with_sample,
  with_syndicate,
}
import ../sample_json { edition_json, paper_json }

test "a puzzle isn't offered again to a paper that has just run it" with scenarios {
  with_sample(() => {
    write_file("puzzle", "Published: Valley Gazette 2027-01-01\n{sample_puzzle}")
    report = run_judge().stdout
    expect not report.contains("Suits Valley Gazette") and report.contains("Suits Harbor Herald")
  })
}

test "a booked puzzle still suits its own date, and is a repeat on the others" with scenarios {
  with_sample(() => {
    write_file("puzzle", "Published: Harbor Herald 2027-01-15\n{sample_puzzle}")
    report = run_judge().stdout
    expect report.contains("\nSuits Harbor Herald: Friday 2027-01-15\n")
    expect report.contains("\nBlocked for Harbor Herald: Monday 2027-01-11, Wednesday 2027-01-13\n")
    expect report.count("is in this paper's puzzle of 2027-01-15") == 10
  })
}

const stool: Str = "STOOL\nA###A\nI###M\nD###P\n"
const stool_clues: Str = "\nA1. Seat at a bar\nD1. Spoke\nD2. Light for a desk\n"
const stool_words = rated_50("STOOL SAID LAMP")

const stool_repeats: Str = """
    must fix: STOOL is in this paper's puzzle of 2027-01-11 [1-Across]
    must fix: SAID is in this paper's puzzle of 2027-01-11 [1-Down]
    must fix: LAMP is in this paper's puzzle of 2027-01-11 [2-Down]
  """

test "a booking counts against the very next day" with scenarios {
  post = paper_json("Post", [no_repeats], [edition_json(["monday", "tuesday"], 0)])
  with_syndicate([post], stool_words, "Published: Post 2027-01-11\n{stool}{stool_clues}", () => {
    expect run_judge() == CommandResult {
      stdout: """
        Vocabulary score 50. Suits 1 of 2.

        Suits Post: Monday 2027-01-11

        Blocked for Post: Tuesday 2027-01-12
        {stool_repeats}

        """,
    }
  })
}

test "a booking in the past folder is known by its grid, and hides no other run" with scenarios {
  papers = ["Post", "Sun"].map(name => monday_paper(name, 0, [no_repeats]))
  past = "Published: Post 2027-01-04\nLAMP"
  with_syndicate(papers, stool_words, "{stool}{stool_clues}", past, () => {
    headers = "Title: Working title\nPublished: Post 2027-01-11\nPublished: Sun 2027-01-11"
    write_file("past/booked", "{headers}\n{stool}")
    expect run_judge() == CommandResult {
      stdout: """
        Vocabulary score 50. Suits 1 of 2.

        Blocked for Post: Monday 2027-01-11
          must fix: LAMP is in this paper's puzzle of 2027-01-04 [2-Down]

        Suits Sun: Monday 2027-01-11

        """,
    }
  })
}

test "another grid on the booked date counts, even with the same answers" with scenarios {
  puzzle = "Published: Post 2027-01-11\n{stool}{stool_clues}"
  flipped = "Published: Post 2027-01-11\nSAID\nT###\nO###\nO###\nLAMP"
  with_syndicate([monday_paper("Post", 0, [no_repeats])], stool_words, puzzle, flipped, () => {
    expect run_judge() == CommandResult {
      exit_code: 1,
      stdout: """
        Vocabulary score 50. Suits 0 of 1.

        Blocked for Post: Monday 2027-01-11
        {stool_repeats}

        """,
    }
  })
}

test "each date names its nearest run, and the earlier of two that are as near" with scenarios {
  post = paper_json(
    "Post",
    [`{"rule": "no_repeats", "days": 2}`],
    [
      edition_json(["monday", "tuesday", "wednesday", "saturday"], 45),
      edition_json(["sunday"], 45, [`{"rule": "no_repeats", "days": 3, "penalty": 5}`]),
    ],
  )

  with_syndicate([post], cat_words, cat_puzzle, "Published: Post 2027-01-10\n\nCAT\n", () => {
    write_file("past/booked", "Published: Post 2027-01-14\n\nCAT\n")
    expect run_judge() == CommandResult {
      stdout: """
        Vocabulary score 50. Suits 1 of 5.

        Blocked for Post: Monday 2027-01-11, Tuesday 2027-01-12
          must fix: CAT is in this paper's puzzle of 2027-01-10 [1-Across]

        Blocked for Post: Wednesday 2027-01-13, Saturday 2027-01-16
          must fix: CAT is in this paper's puzzle of 2027-01-14 [1-Across]

        Suits Post: Sunday 2027-01-17
          costs 5: CAT is in this paper's puzzle of 2027-01-14 [1-Across]

        """,
    }
  })
}
