// Squares that hold several letters.
import server/scenarios { CommandResult, run_command, write_file }
import ../main { monday_paper, rated_50, refused, run_judge, with_sample, with_syndicate }
import ../sample_json { edition_json, paper_json }

const rebus_grid: Str = "[CAT]CH\nE#E\n[R]IM\n"
const rebus_words = rated_50("CATCH CATER HEM RIM")

test "a rebus is listed by all of its letters, and a bad one is named" with scenarios {
  with_sample(() => {
    write_file("grid", "[cat]CH\nE#E\n[R]IM\n")
    expect run_command("number grid") == CommandResult {
      stdout: """
        1-Across CATCH at r1c1
        1-Down CATER at r1c1
        2-Down HEM at r1c3
        3-Across RIM at r3c1

        """,
    }

    write_file("grid", "[CAT]C[H\nE#E\nRIM\n")
    expect run_command("number grid")
      == refused("grid: square r1c3 must be letters from A to Z in brackets, such as [CAT]")
  })
}

test "a rebus is blocked, after the other rules, unless there's a rule on it" with scenarios {
  post = paper_json(
    "Post",
    [`{"rule": "size", "allowed": ["3x3"]}`],
    [
      edition_json(["monday"], 50),
      edition_json(["tuesday"], 60, [`{"rule": "min_length", "length": 4}`]),
      edition_json(["thursday"], 50, [`{"rule": "max_rebus", "count": 1}`]),
      edition_json(["friday"], 45, [`{"rule": "max_rebus", "count": 0, "penalty": 5}`]),
    ],
  )

  clues = "A1. Snag ~ CATCH\nA3. Edge\nD1. Supply the food ~ CATER\nD2. Dress's edge"
  with_syndicate([post], rebus_words, "{rebus_grid}\n{clues}", () => {
    expect run_judge() == CommandResult {
      stdout: """
        Vocabulary score 50. Suits 2 of 4.

        Blocked for Post: Monday 2027-01-11
          must fix: the grid has 1 rebus square, and the limit is 0 [r1c1]

        Blocked for Post: Tuesday 2027-01-12
          must fix: CATCH has fewer than 4 squares [1-Across]
          must fix: CATER has fewer than 4 squares [1-Down]
          must fix: HEM has fewer than 4 letters [2-Down]
          must fix: RIM has fewer than 4 letters [3-Across]
          must fix: the grid has 1 rebus square, and the limit is 0 [r1c1]
          must fix: the score is 50, and the pass mark is 60 [1-Across, 1-Down, 2-Down, 3-Across]

        Suits Post: Thursday 2027-01-14

        Suits Post: Friday 2027-01-15
          costs 5: the grid has 1 rebus square, and the limit is 0 [r1c1]

        """,
    }
  })
}

test "a rebus hides no giveaway or repeat, and a booking matches square for square" with scenarios {
  post = monday_paper("Post", 50, [
    `{"rule": "max_rebus", "count": 1}`,
    `{"rule": "no_giveaways", "min_length": 5}`,
    `{"rule": "no_repeats", "days": 30, "min_length": 5}`,
  ])

  clues = "A1. Snag ~ CATCH\nA3. Edge\nD1. Serve the catch of the day ~ CATER\nD2. Dress's rim"
  puzzle = "Published: Post 2027-01-11\n\n{rebus_grid}\n{clues}"
  past = "Theme: A1, D7\nPublished: Post 2027-01-04\n\nC[AT]ER"
  with_syndicate([post], rebus_words, puzzle, past, () => {
    write_file("past/b", "Published: Post 2027-01-11\n\nC[ATC]H\nE#E\nRIM")
    expect run_judge() == CommandResult {
      exit_code: 1,
      stdout: """
        Vocabulary score 50. Suits 0 of 1.

        Blocked for Post: Monday 2027-01-11
          must fix: the first clue gives away the second's answer, CATCH [1-Down, 1-Across]
          must fix: CATCH is in this paper's puzzle of 2027-01-11 [1-Across]
          must fix: CATER is in this paper's puzzle of 2027-01-04 [1-Down]

        """,
    }
  })
}
