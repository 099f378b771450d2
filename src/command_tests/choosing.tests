// Judging for just the papers that `--paper` names.
import server/scenarios { CommandResult, write_file }
import ../main {
  cat_puzzle, cat_words, no_repeats, refused, refused_for_papers, reported, run_judge,
  with_syndicate,
}
import ../sample_json { edition_json, paper_json, theme_json }

// Four papers, of which one's name begins with another's, and one has left.
fn with_four_papers(gazette_rules: [Text], scene: fn()) {
  few_entries = `{"rule": "max_entries", "count": 5, "penalty": 5}`
  papers = [
    paper_json("Valley Gazette", gazette_rules, [
      edition_json(["monday"], 50),
      edition_json(["friday"], 50),
    ]),
    paper_json("Harbor Herald", [no_repeats], [edition_json(["wednesday"], 50)]),
    paper_json("Harbor Herald Weekly", [few_entries], [edition_json(["sunday"], 45)]),
    paper_json("Evening Star"),
  ]

  past = "Published: Harbor Herald 2027-01-04\n\nCAT\n"
  with_syndicate(papers, cat_words, cat_puzzle, past, () => {
    write_file("past/ore", "Published: Evening Star 2026-12-30\n\nORE\n")
    scene()
  })
}

const gazette_paragraph: Str = "Suits Valley Gazette: Monday 2027-01-11, Friday 2027-01-15"

const herald_paragraph: Str = """
  Blocked for Harbor Herald: Wednesday 2027-01-13
    must fix: CAT is in this paper's puzzle of 2027-01-04 [1-Across]
  """

const weekly_paragraph: Str = """
  Suits Harbor Herald Weekly: Sunday 2027-01-17
    costs 5: the grid has 6 entries, and the limit is 5
  """

test "the report and the exit code are for the chosen papers, or else for all" with scenarios {
  with_four_papers([no_repeats], () => {
    expect run_judge() == reported(0, [
      "Vocabulary score 50. Suits 3 of 4.",
      gazette_paragraph,
      herald_paragraph,
      weekly_paragraph,
    ])
    expect run_judge(papers: ["Valley Gazette"])
      == reported(0, ["Vocabulary score 50. Suits 2 of 2.", gazette_paragraph])
    expect run_judge(papers: ["harbor  HERALD"])
      == reported(1, ["Vocabulary score 50. Suits 0 of 1.", herald_paragraph])
    expect run_judge(papers: ["Evening Star"])
      == reported(1, ["Vocabulary score 50. Suits 0 of 0."])
  })
}

test "chosen papers come once each, in the standards' order and spelling" with scenarios {
  with_four_papers([no_repeats], () => {
    expect run_judge(papers: ["Harbor Herald Weekly", "valley gazette", "Valley Gazette"])
      == reported(0, ["Vocabulary score 50. Suits 3 of 3.", gazette_paragraph, weekly_paragraph])
  })
}

test "a name that matches no paper stops the judging, even beside a good one" with scenarios {
  with_four_papers([no_repeats], () => {
    expect run_judge(papers: ["Valley Gazette", "Metro Courier"])
      == refused(`--paper: no paper in the standards is called "Metro Courier"`)
    expect run_judge(papers: ["Harbor", "Valley Gazette, Evening Star", ""]) == refused(
      `--paper: no paper in the standards is called "Harbor" or "Valley Gazette, Evening Star" or ""`
    )
  })
}

test "what blocks every paper is still reported for a chosen one" with scenarios {
  with_four_papers([no_repeats], () => {
    write_file("puzzle", cat_puzzle.replace("D3. Spread hay", ""))
    fault = "Blocked everywhere\n  must fix: TED has no clue [3-Down]"
    expect run_judge(papers: ["Harbor Herald"])
      == reported(1, ["Vocabulary score 50. Suits 0 of 1.", fault, herald_paragraph])
    expect run_judge(papers: ["Evening Star"])
      == reported(1, ["Vocabulary score 50. Suits 0 of 0.", fault])
  })
}

test "a chosen paper still accepts a theme, and counts the puzzle's own booking" with scenarios {
  with_four_papers([no_repeats, theme_json(1, 2)], () => {
    write_file("words", cat_words.replace("WED;50\n", ""))
    write_file("puzzle", "Theme: A5\nPublished: Valley Gazette 2027-01-11\n\n{cat_puzzle}")
    expect run_judge(papers: ["Valley Gazette"]) == CommandResult {
      stdout: """
        Vocabulary score 41, or 50 without the theme. Suits 1 of 2.

        Suits Valley Gazette: Monday 2027-01-11

        Blocked for Valley Gazette: Friday 2027-01-15
          must fix: CAT is in this paper's puzzle of 2027-01-11 [1-Across]
          must fix: COW is in this paper's puzzle of 2027-01-11 [1-Down]
          must fix: ARE is in this paper's puzzle of 2027-01-11 [2-Down]
          must fix: TED is in this paper's puzzle of 2027-01-11 [3-Down]
          must fix: ORE is in this paper's puzzle of 2027-01-11 [4-Across]
          must fix: WED is in this paper's puzzle of 2027-01-11 [5-Across]

        """,
    }
  })
}

test "a mistyped paper in the history stops the judging, whichever is chosen" with scenarios {
  chosen = each("Valley Gazette", "Harbor Herald", "Evening Star")
  with_four_papers([no_repeats], () => {
    write_file("puzzle", "Published: Valley Gazete 2027-01-08\n\n{cat_puzzle}")
    write_file("past/cow", "Published: Vally Gazette 2027-01-04\n\nCOW\n")
    expect run_judge(papers: [chosen])
      == refused_for_papers([("Vally Gazette", "past/cow"), ("Valley Gazete", "puzzle")])
  })
}
