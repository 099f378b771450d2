// Clues that don't fit their entries, or give an answer away.
import server/scenarios { CommandResult, write_file }
import ../main {
  cat_puzzle, cat_words, monday_paper, rated_50, reported, run_judge, sample_puzzle,
  untitled_puzzle, with_sample, with_syndicate,
}
import ../sample_json { edition_json, paper_json, rule_json }

test "a misnumbered clue blocks every paper, and the exit code is 1" with scenarios {
  with_sample(() => {
    write_file("puzzle", sample_puzzle.replace("A6.", "A2."))
    result = run_judge()
    expect result.exit_code == 1 and not result.stdout.contains("\nSuits")
    expect result.stdout.starts_with("""
      Five Square
      Vocabulary score 51. Suits 0 of 8.

      Blocked everywhere
        must fix: CANOE has no clue [6-Across]
        must fix: the clue is for CANOE, which is 6-Across [2-Across]
      """)
  })
}

test "faults come in order: entries, clues, stray letters and theme labels" with scenarios {
  puzzle = """
    Theme: A7

    CAT##
    ORE##
    WED#X

    A1. Mouser
    a1. Tabby
    A4. Tie the knot ~ WED
    A5. Soaked ~ WET
    D1. Dairy animal
    D3. Spread hay
    D9. Left over
    """

  with_syndicate([monday_paper("Post", 50)], cat_words, puzzle, () => {
    expect run_judge() == CommandResult {
      exit_code: 1,
      stdout: """
        Vocabulary score 50. Suits 0 of 1.

        Blocked everywhere
          must fix: there are 2 clues for one entry [1-Across]
          must fix: ARE has no clue [2-Down]
          must fix: the clue is for WED, which is 5-Across [4-Across]
          must fix: the clue is for WET, but the grid has WED [5-Across]
          must fix: there's a clue, but the grid has no such entry [9-Down]
          must fix: a letter that's in no entry can't be clued [r3c5]
          must fix: the theme names an entry that the grid doesn't have [7-Across]

        Blocked for Post: Monday 2027-01-11

        """,
    }
  })
}

const even_words = rated_50("SCENT SCARF CAROL ENSUE NOOSE TENET CANOE ARSON ROUSE FLEET")

// Takes whole lines, which replace the sample's clues that have their labels.
fn reclued_sample(clues: [Str]) -> Text {
  untitled_puzzle.lines()
    .map(line => clues.first_where(clue => line.starts_with(clue[..3])) else line)
    .join("\n")
}

test "a clue that's left as a template's tilde is blank" with scenarios {
  puzzle = reclued_sample(["A1. ~", "D3.  ~ \u{200b}"])
  with_syndicate([monday_paper("Post", 40)], even_words, puzzle, () => {
    expect run_judge() == CommandResult {
      exit_code: 1,
      stdout: """
        Vocabulary score 50. Suits 0 of 1.

        Blocked everywhere
          must fix: the clue is blank [1-Across]
          must fix: the clue is blank [3-Down]

        Blocked for Post: Monday 2027-01-11

        """,
    }
  })
}

test "a tilde with anything else to see is a clue" with scenarios {
  puzzle = reclued_sample(["A1. ~ ~ SCENT", "A6. Name for ~", "A7. ~ ?"])
  with_syndicate([monday_paper("Post", 40)], even_words, puzzle, () => {
    expect run_judge()
      == reported(0, ["Vocabulary score 50. Suits 1 of 1.", "Suits Post: Monday 2027-01-11"])
  })
}

test "a clue's tail neither blocks a puzzle nor costs it anything" with scenarios {
  clue = each("Reader's aid", "Miner’s tool")
  rule = each(rule_json("no_giveaways"), rule_json("no_giveaways", penalty: 5))
  puzzle = "STOOL\nA###A\nI###M\nD###P\n\nA1. Seat at a bar\nD1. Spoke\nD2. {clue}"
  with_syndicate([monday_paper("Post", 50, [rule])], rated_50("STOOL SAID LAMP"), puzzle, () => {
    expect run_judge()
      == reported(0, ["Vocabulary score 50. Suits 1 of 1.", "Suits Post: Monday 2027-01-11"])
  })
}

test "the words around a blank don't block a puzzle" with scenarios {
  puzzle = """
    GOAT
    ####
    SHOT
    ####
    STAB

    A1. Nanny or billy
    A2. Go ___ at
    A3. Have a go at ___
    """

  post = monday_paper("Post", 0, [rule_json("no_giveaways")])
  with_syndicate([post], rated_50("GOAT SHOT STAB"), puzzle, () => {
    expect run_judge() == CommandResult {
      exit_code: 1,
      stdout: """
        Vocabulary score 50. Suits 0 of 1.

        Blocked for Post: Monday 2027-01-11
          must fix: the first clue gives away the second's answer, GOAT [3-Across, 1-Across]

        """,
    }
  })
}

test "quotation marks don't hide a giveaway, and a title keeps its tail" with scenarios {
  puzzle = `
    SWONDERFUL
    ##########
    GERSHWIN##
    ##########
    STAR######

    A1. Song from 1927
    A2. "'S Wonderful" composer
    A3. "Jaws"'s tar, Robert Shaw, for one
    `

  post = monday_paper("Post", 0, [rule_json("no_giveaways")])
  with_syndicate([post], rated_50("SWONDERFUL GERSHWIN STAR"), puzzle, () => {
    expect run_judge() == CommandResult {
      exit_code: 1,
      stdout: """
        Vocabulary score 50. Suits 0 of 1.

        Blocked for Post: Monday 2027-01-11
          must fix: the first clue gives away the second's answer, SWONDERFUL [2-Across, 1-Across]

        """,
    }
  })
}

test "each edition has its own scope for giveaways, and its own limit on a clue" with scenarios {
  post = paper_json(
    "Post",
    [],
    [
      edition_json(["monday"], 50, [`{"rule": "no_giveaways", "scope": "own_clue"}`]),
      edition_json(["tuesday"], 50, [
        `{"rule": "no_giveaways", "scope": "own_clue", "endings": ["s"]}`,
      ]),
      edition_json(["wednesday"], 50, [
        `{"rule": "no_giveaways"}`,
        `{"rule": "max_clue_length", "length": 15}`,
      ]),
    ],
  )

  puzzle = cat_puzzle.replace("Mouser", "One of two cats").replace("Mine find", "Find no cow eats")
  with_syndicate([post], cat_words, puzzle, () => {
    expect run_judge() == CommandResult {
      stdout: """
        Vocabulary score 50. Suits 1 of 3.

        Suits Post: Monday 2027-01-11

        Blocked for Post: Tuesday 2027-01-12
          must fix: the clue gives away its own answer, CAT [1-Across]

        Blocked for Post: Wednesday 2027-01-13
          must fix: the first clue gives away the second's answer, COW [4-Across, 1-Down]
          must fix: the clue has 16 characters, and the limit is 15 [4-Across]

        """,
    }
  })
}
