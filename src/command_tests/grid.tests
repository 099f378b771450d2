// The rules about a grid's shape and its fill.
import server/scenarios { CommandResult }
import ../main { cat_words, rated_50, run_judge, with_syndicate }
import ../sample_json { edition_json, paper_json, rule_json, symmetry_json }

const weds_words = cat_words.replace("WED", "WEDS")
const weds_puzzle: Str = """
  CAT#
  ORE#
  WEDS

  A1. Mouser
  A4. Mine find
  A5. Ties the knot
  D1. Dairy animal
  D2. Exist
  D3. Spread hay
  """

test "the squares that break the closest symmetry, or are unchecked, are named" with scenarios {
  monday_rules = [symmetry_json(["rotational", "up_down"]), rule_json("all_checked")]
  post = paper_json(
    "Post",
    [],
    [
      edition_json(["monday"], 50, monday_rules),
      edition_json(["tuesday"], 50, [symmetry_json(["rotational"])]),
    ],
  )

  with_syndicate([post], weds_words, weds_puzzle, () => {
    expect run_judge() == CommandResult {
      exit_code: 1,
      stdout: """
        Vocabulary score 50. Suits 0 of 2.

        Blocked for Post: Monday 2027-01-11
          must fix: these squares break up_down symmetry [r1c4, r3c4]
          must fix: these letters aren't in both an Across and a Down [r3c4]

        Blocked for Post: Tuesday 2027-01-12
          must fix: these squares break rotational symmetry [r1c4, r2c1, r2c4, r3c1]

        """,
    }
  })
}

test "a size is rows and then columns, and a limit on blocks is rounded down" with scenarios {
  post = paper_json(
    "Post",
    [],
    [
      edition_json(["monday"], 50, [
        `{"rule": "size", "allowed": ["4x3", "15x15"]}`,
        `{"rule": "max_blocks", "percent": 16}`,
      ]),
      edition_json(["tuesday"], 50, [
        `{"rule": "size", "allowed": ["3x4"]}`,
        `{"rule": "max_blocks", "percent": 17}`,
      ]),
    ],
  )

  with_syndicate([post], weds_words, weds_puzzle, () => {
    expect run_judge() == CommandResult {
      stdout: """
        Vocabulary score 50. Suits 1 of 2.

        Blocked for Post: Monday 2027-01-11
          must fix: the grid is 3x4, and must be 4x3 or 15x15
          must fix: the grid has 2 blocks, and the limit is 1 [r1c4, r2c4]

        Suits Post: Tuesday 2027-01-12

        """,
    }
  })
}

test "each region that's cut off and each duplicate costs its penalty" with scenarios {
  rules = [rule_json("connected", penalty: 3), rule_json("no_duplicates", penalty: 4)]
  post = paper_json("Post", rules, [edition_json(["monday"], 40), edition_json(["tuesday"], 41)])
  puzzle = "AT#AT\n#####\nCAT##\n\nA1. Located in\nA2. Email symbol\nA3. Mouser\n"
  with_syndicate([post], rated_50("AT CAT"), puzzle, () => {
    expect run_judge() == CommandResult {
      stdout: """
        Vocabulary score 50. Suits 1 of 2.

        Suits Post: Monday 2027-01-11
          costs 3: these squares are cut off from the rest [r1c1, r1c2]
          costs 3: these squares are cut off from the rest [r1c4, r1c5]
          costs 4: AT is in the grid more than once [1-Across, 2-Across]

        Blocked for Post: Tuesday 2027-01-12
          must fix: the score is 50 less 10 in penalties, and the pass mark is 41
          costs 3: these squares are cut off from the rest [r1c1, r1c2]
          costs 3: these squares are cut off from the rest [r1c4, r1c5]
          costs 4: AT is in the grid more than once [1-Across, 2-Across]

        """,
    }
  })
}
