// Themes, and the editions that accept them.
import server/scenarios { CommandResult, write_file }
import ../main { monday_paper, run_judge, sample_puzzle, sample_words, with_syndicate }
import ../sample_json { edition_json, paper_json, theme_json }

// The sample's list without SCENT and FLEET.
const fill_words = sample_words.replace("SCENT;60\n", "").replace("FLEET;60\n", "")

// The sample's puzzle, with these in place of its title.
fn themed_sample(headers: Str) -> Text { sample_puzzle.replace("Title: Five Square", headers) }

test "a theme's missing entry blocks every paper, and only a real one changes the summary"
    with scenarios {
  puzzle = "Theme: A99, A1, D1, A99\n\nAT\n#O\n\nA1. Located in\n"
  with_syndicate([monday_paper("Post", 50, [theme_json(2, 5)])], "AT;40\nTO;60", puzzle, () => {
    expect run_judge() == CommandResult {
      exit_code: 1,
      stdout: """
        Vocabulary score 50, or 60 without the theme. Suits 0 of 1.

        Blocked everywhere
          must fix: TO has no clue [2-Down]
          must fix: the theme names an entry that the grid doesn't have [99-Across]
          must fix: the theme names an entry that the grid doesn't have [1-Down]

        Blocked for Post: Monday 2027-01-11
          must fix: the theme has 1 entry, and the minimum is 2 [1-Across]

        """,
    }

    write_file("puzzle", "Theme: A99\n\nAT\n#O")
    expect run_judge().stdout.starts_with("Vocabulary score 50. Suits 0 of 1.\n")
  })
}

test "theme entries aren't rated, but only by a paper that accepts the theme" with scenarios {
  rules: List<Text> = [
    `{"rule": "min_rating", "rating": 30}`,
    `{"rule": "no_obscure_crossings", "below": 35}`,
  ]
  papers = [monday_paper("Post", 45, rules + [theme_json(2, 5)]), monday_paper("Herald", 45, rules)]
  with_syndicate(papers, fill_words, themed_sample("Theme: A1, a9"), () => {
    expect run_judge() == CommandResult {
      stdout: """
        Vocabulary score 39, or 48 without the theme. Suits 1 of 2.

        Suits Post: Monday 2027-01-11

        Blocked for Herald: Monday 2027-01-11
          must fix: SCENT is rated 0, and the minimum is 30 [1-Across]
          must fix: FLEET is rated 0, and the minimum is 30 [9-Across]
          must fix: obscure SCENT crosses obscure NOOSE [1-Across, 4-Down, r1c4]
          must fix: obscure FLEET crosses obscure NOOSE [9-Across, 4-Down, r5c4]
          must fix: the score is 39, and the pass mark is 45 [1-Across, 4-Down, 7-Across, 9-Across]

        """,
    }
  })
}

test "a theme is accepted only if it keeps every theme rule, mandatory or not" with scenarios {
  post = paper_json(
    "Post",
    [theme_json(0, 5)],
    [
      edition_json(["monday"], 30, [theme_json(3, 5)]),
      edition_json(["tuesday"], 45, [theme_json(0, 1, penalty: 1)]),
      edition_json(["wednesday"], 48, [theme_json(2, 2)]),
      edition_json(["saturday"], 30, [theme_json(0, 0)]),
    ],
  )

  with_syndicate([post], fill_words, themed_sample("Theme: A9, A1\nTheme: A1"), () => {
    expect run_judge() == CommandResult {
      stdout: """
        Vocabulary score 39, or 48 without the theme. Suits 1 of 4.

        Blocked for Post: Monday 2027-01-11
          must fix: the theme has 2 entries, and the minimum is 3 [1-Across, 9-Across]

        Blocked for Post: Tuesday 2027-01-12
          must fix: the score is 39 less 1 in penalties, and the pass mark is 45 [1-Across, 4-Down, 7-Across, 9-Across]
          costs 1: the theme has 2 entries, and the limit is 1 [1-Across, 9-Across]

        Suits Post: Wednesday 2027-01-13

        Blocked for Post: Saturday 2027-01-16
          must fix: the theme has 2 entries, and the limit is 0 [1-Across, 9-Across]

        """,
    }
  })
}

test "an accepted theme excuses nothing else, and its own ratings don't help" with scenarios {
  rules: List<Text> = [
    `{"rule": "min_rating", "rating": 35}`,
    `{"rule": "no_obscure_crossings", "below": 40}`,
    `{"rule": "no_repeats", "days": 30}`,
    `{"rule": "no_giveaways"}`,
  ]

  post = paper_json("Post", rules, [edition_json(["monday"], 49, [theme_json(1, 5)])])
  puzzle = themed_sample("Theme: A1, A9").replace("Snowman's neckwear", "Neckwear in the fleet")
  past = "Published: Post 2027-01-04\n\nSCENT"
  with_syndicate([post], "{fill_words}SCENT;100", puzzle, past, () => {
    expect run_judge() == CommandResult {
      exit_code: 1,
      stdout: """
        Vocabulary score 49, or 48 without the theme. Suits 0 of 1.

        Blocked for Post: Monday 2027-01-11
          must fix: NOOSE is rated 30, and the minimum is 35 [4-Down]
          must fix: obscure ARSON crosses obscure NOOSE [7-Across, 4-Down, r3c4]
          must fix: SCENT is in this paper's puzzle of 2027-01-04 [1-Across]
          must fix: the first clue gives away the second's answer, FLEET [1-Down, 9-Across]
          must fix: the score is 48, and the pass mark is 49 [3-Down, 4-Down, 7-Across]

        """,
    }
  })
}
