// These tests run the real main on a simulated machine that has the sample's files.
import server/scenarios { CommandResult, run_command, write_file }
import ./sample_json { edition_json, paper_json, rule_json, standards_json, theme_json }

const sample_puzzle: Str = embed "../sample/puzzle.txt"
const sample_standards: Str = embed "../sample/standards.json"
const sample_words: Str = embed "../sample/words.txt"
const sample_past: Str = embed "../sample/past/paddle.txt"
const sample_report: Str = embed "../sample/report.txt"

fn with_sample(scene: fn()) {
  with_files(sample_puzzle, sample_standards, sample_words, sample_past, scene)
}

// Replaces the sample. Unless `past` is given, the only history is an old puzzle of the Post's.
fn with_syndicate(
  papers: [Text],
  words: Str,
  puzzle: Str,
  past: Str = "Published: Post 2020-01-06\nOLD",
  scene: fn(),
) {
  with_files(puzzle, standards_json(papers), words, past, scene)
}

fn with_files(puzzle: Str, standards: Str, words: Str, past: Str, scene: fn()) {
  files = [
    ("puzzle", puzzle),
    ("standards", standards),
    ("words", words),
    ("past/2026/paddle", past),
    ("past/.hidden", "not a puzzle"),
  ]

  scenarios.run(main, autostart: false, files: files.map(x => (x.0, x.1.bytes)), scene)
}

fn monday_paper(name: Str, pass_mark: Int, rules: [Text] = []) -> Text {
  paper_json(name, rules, [edition_json(["monday"], pass_mark)])
}

// Takes the words with spaces between them.
fn rated_50(words: Str) -> Text { words.words().map(word => "{word};50\n").join("") }

fn judge_command(from: Str = "2027-01-11", past: Str = "past", papers: [Str] = []) -> Text {
  sources = "--standards standards --words words --past {past} --from {from}"
  "judge puzzle {sources}{papers.map(name => " --paper '{name}'").join("")}"
}

fn run_judge(from: Str = "2027-01-11", past: Str = "past", papers: [Str] = []) -> CommandResult {
  run_command(judge_command(from, past, papers))
}

fn reported(exit_code: Int, paragraphs: [Text]) -> CommandResult {
  CommandResult { exit_code, stdout: "{paragraphs.join("\n\n")}\n" }
}

fn refused(message: Str) -> CommandResult {
  CommandResult { exit_code: 2, stderr: "crossword: {message}\n" }
}

test "the sample is judged" with scenarios {
  with_sample(() => {
    expect run_judge() == CommandResult { stdout: sample_report }
  })
}

test "a puzzle's entries are listed" with scenarios {
  with_sample(() => {
    write_file("grid", "AT\n#O\n")
    expect run_command("number grid")
      == CommandResult { stdout: "1-Across AT at r1c1\n2-Down TO at r1c2\n" }
  })
}

test "a rebus is listed by all of its letters, and a bad one is named" with scenarios {
  with_sample(() => {
    write_file("grid", "[cat]CH\nE#E\n[R]IM\n")
    expect run_command("number grid") == CommandResult {
      stdout: """
        1-Across CATCH at r1c1
        1-Down CATER at r1c1
        2-Down HEM at r1c3
        3-Across RIM at r3c1

        """,
    }

    write_file("grid", "[CAT]C[H\nE#E\nRIM\n")
    expect run_command("number grid")
      == refused("grid: square r1c3 must be letters from A to Z in brackets, such as [CAT]")
  })
}

test "a misnumbered clue blocks every paper, and the exit code is 1" with scenarios {
  with_sample(() => {
    write_file("puzzle", sample_puzzle.replace("A6.", "A2."))
    result = run_judge()
    expect result.exit_code == 1 and not result.stdout.contains("\nSuits")
    expect result.stdout.starts_with("""
      Five Square
      Vocabulary score 51. Suits 0 of 8.

      Blocked everywhere
        must fix: CANOE has no clue [6-Across]
        must fix: the clue is for CANOE, which is 6-Across [2-Across]
      """)
  })
}

test "a puzzle isn't offered again to a paper that has just run it" with scenarios {
  with_sample(() => {
    write_file("puzzle", "Published: Valley Gazette 2027-01-01\n{sample_puzzle}")
    report = run_judge().stdout
    expect not report.contains("Suits Valley Gazette") and report.contains("Suits Harbor Herald")
  })
}

test "a booked puzzle still suits its own date, and is a repeat on the others" with scenarios {
  with_sample(() => {
    write_file("puzzle", "Published: Harbor Herald 2027-01-15\n{sample_puzzle}")
    report = run_judge().stdout
    expect report.contains("\nSuits Harbor Herald: Friday 2027-01-15\n")
    expect report.contains("\nBlocked for Harbor Herald: Monday 2027-01-11, Wednesday 2027-01-13\n")
    expect report.count("is in this paper's puzzle of 2027-01-15") == 10
  })
}

const stool: Str = "STOOL\nA###A\nI###M\nD###P\n"
const stool_clues: Str = "\nA1. Seat at a bar\nD1. Spoke\nD2. Light for a desk\n"
const stool_words = rated_50("STOOL SAID LAMP")

const stool_repeats: Str = """
    must fix: STOOL is in this paper's puzzle of 2027-01-11 [1-Across]
    must fix: SAID is in this paper's puzzle of 2027-01-11 [1-Down]
    must fix: LAMP is in this paper's puzzle of 2027-01-11 [2-Down]
  """

test "a booking counts against the very next day" with scenarios {
  post = paper_json("Post", [no_repeats], [edition_json(["monday", "tuesday"], 0)])
  with_syndicate([post], stool_words, "Published: Post 2027-01-11\n{stool}{stool_clues}", () => {
    expect run_judge() == CommandResult {
      stdout: """
        Vocabulary score 50. Suits 1 of 2.

        Suits Post: Monday 2027-01-11

        Blocked for Post: Tuesday 2027-01-12
        {stool_repeats}

        """,
    }
  })
}

test "a booking in the past folder is known by its grid, and hides no other run" with scenarios {
  papers = ["Post", "Sun"].map(name => monday_paper(name, 0, [no_repeats]))
  past = "Published: Post 2027-01-04\nLAMP"
  with_syndicate(papers, stool_words, "{stool}{stool_clues}", past, () => {
    headers = "Title: Working title\nPublished: Post 2027-01-11\nPublished: Sun 2027-01-11"
    write_file("past/booked", "{headers}\n{stool}")
    expect run_judge() == CommandResult {
      stdout: """
        Vocabulary score 50. Suits 1 of 2.

        Blocked for Post: Monday 2027-01-11
          must fix: LAMP is in this paper's puzzle of 2027-01-04 [2-Down]

        Suits Sun: Monday 2027-01-11

        """,
    }
  })
}

test "another grid on the booked date counts, even with the same answers" with scenarios {
  puzzle = "Published: Post 2027-01-11\n{stool}{stool_clues}"
  flipped = "Published: Post 2027-01-11\nSAID\nT###\nO###\nO###\nLAMP"
  with_syndicate([monday_paper("Post", 0, [no_repeats])], stool_words, puzzle, flipped, () => {
    expect run_judge() == CommandResult {
      exit_code: 1,
      stdout: """
        Vocabulary score 50. Suits 0 of 1.

        Blocked for Post: Monday 2027-01-11
        {stool_repeats}

        """,
    }
  })
}

test "a clue's tail neither blocks a puzzle nor costs it anything" with scenarios {
  clue = each("Reader's aid", "Miner’s tool")
  rule = each(rule_json("no_giveaways"), rule_json("no_giveaways", penalty: 5))
  puzzle = "{stool}{stool_clues.replace("Light for a desk", clue)}"
  with_syndicate([monday_paper("Post", 50, [rule])], stool_words, puzzle, () => {
    expect run_judge()
      == reported(0, ["Vocabulary score 50. Suits 1 of 1.", "Suits Post: Monday 2027-01-11"])
  })
}

test "the words around a blank don't block a puzzle" with scenarios {
  puzzle = """
    GOAT
    ####
    SHOT
    ####
    STAB

    A1. Nanny or billy
    A2. Go ___ at
    A3. Have a go at ___
    """

  post = monday_paper("Post", 0, [rule_json("no_giveaways")])
  with_syndicate([post], rated_50("GOAT SHOT STAB"), puzzle, () => {
    expect run_judge() == CommandResult {
      exit_code: 1,
      stdout: """
        Vocabulary score 50. Suits 0 of 1.

        Blocked for Post: Monday 2027-01-11
          must fix: the first clue gives away the second's answer, GOAT [3-Across, 1-Across]

        """,
    }
  })
}

test "quotation marks don't hide a giveaway, and a title keeps its tail" with scenarios {
  puzzle = `
    SWONDERFUL
    ##########
    GERSHWIN##
    ##########
    STAR######

    A1. Song from 1927
    A2. "'S Wonderful" composer
    A3. "Jaws"'s tar, Robert Shaw, for one
    `

  post = monday_paper("Post", 0, [rule_json("no_giveaways")])
  with_syndicate([post], rated_50("SWONDERFUL GERSHWIN STAR"), puzzle, () => {
    expect run_judge() == CommandResult {
      exit_code: 1,
      stdout: """
        Vocabulary score 50. Suits 0 of 1.

        Blocked for Post: Monday 2027-01-11
          must fix: the first clue gives away the second's answer, SWONDERFUL [2-Across, 1-Across]

        """,
    }
  })
}

// Takes each name with the file that has it.
fn refused_for_papers(unlisted: [(Str, Str)]) -> CommandResult {
  lines = unlisted.map(((name, path)) => "{path}: the standards don't list \"{name}\"")
  advice = `correct each name, or list a paper that has left with "editions": []`
  refused((lines + [Text(advice)]).join("\ncrossword: "))
}

test "a mistyped paper in a past puzzle stops the judging" with scenarios {
  with_sample(() => {
    write_file("past/2026/paddle", sample_past.replace("Harbor", "Harbour"))
    expect run_judge() == refused_for_papers([("Harbour Herald", "past/2026/paddle")])
  })
}

test "a mistyped paper in the submitted puzzle stops the judging, but not the numbering"
    with scenarios {
  with_sample(() => {
    numbered = run_command("number puzzle")
    write_file("puzzle", "Published: Harbor Herald, 2027-01-04\n{sample_puzzle}")
    expect run_judge() == refused_for_papers([("Harbor Herald,", "puzzle")])
    expect run_command("number puzzle") == numbered
  })
}

test "each unlisted paper is named once, as it's written in a file that has it" with scenarios {
  with_sample(() => {
    write_file("past/a", "Published: Psot 1999-01-04\nPublished: L’Écho  du Soir 2027-01-04\nLAMP")
    write_file("past/b", "Published: PSOT 2027-01-04\nPublished: Harbor Herald 2020-01-06\nOLD")
    write_file("puzzle", "Published: Sun 2099-01-05\nPublished: Psot 2027-01-05\n{sample_puzzle}")
    expect run_judge()
      == refused_for_papers([("Psot", "past/a"), ("L’Écho  du Soir", "past/a"), ("Sun", "puzzle")])
  })
}

test "a paper that has left is listed with no editions" with scenarios {
  with_sample(() => {
    left = `"papers": [{"name": "Evening Star", "editions": []},`
    write_file("standards", sample_standards.replace(`"papers": [`, left))
    write_file("past/star", "Published: evening star 2027-01-04\nSCENT")
    expect run_judge() == CommandResult { stdout: sample_report }
  })
}

test "input that can't be used is refused, with its file's name" with scenarios {
  with_sample(() => {
    expect run_judge(from: "9999-12-31") == refused("--from is too late")
    expect run_judge(past: "nowhere") == refused("nowhere: no such file or folder")

    write_file("past/draft", "SCENT")
    expect run_judge() == refused("past/draft: a past puzzle needs a Published header")
    write_file("words", "SCENT")
    expect run_judge() == refused("words: line 1: expected a word and its rating, such as OREO;50")
    write_file("standards", "\{}")
    expect run_judge() == refused(`standards: "papers": is needed`)
    write_file("puzzle", "SC.NT")
    expect run_judge()
      == refused("puzzle: square r1c3 must be a letter from A to Z, or # for a block")
    write_file("puzzle", "AT\nO")
    expect run_judge() == refused("puzzle: row 2 of the grid isn't as wide as row 1")
    write_file("puzzle", "Title: Empty")
    expect run_judge() == refused("puzzle: the grid has no letters")
    write_file("puzzle", "AT\n\n1. Located in")
    expect run_judge()
      == refused("puzzle: line 3: expected a clue, such as A1. Text or D2. Text ~ ANSWER")
  })
}

const rebus_grid: Str = "[CAT]CH\nE#E\n[R]IM\n"
const rebus_words = rated_50("CATCH CATER HEM RIM")

test "a rebus is blocked, after the other rules, unless there's a rule on it" with scenarios {
  post = paper_json(
    "Post",
    [`{"rule": "size", "allowed": ["3x3"]}`],
    [
      edition_json(["monday"], 50),
      edition_json(["tuesday"], 60, [`{"rule": "min_length", "length": 4}`]),
      edition_json(["thursday"], 50, [`{"rule": "max_rebus", "count": 1}`]),
      edition_json(["friday"], 45, [`{"rule": "max_rebus", "count": 0, "penalty": 5}`]),
    ],
  )

  clues = "A1. Snag ~ CATCH\nA3. Edge\nD1. Supply the food ~ CATER\nD2. Dress's edge"
  with_syndicate([post], rebus_words, "{rebus_grid}\n{clues}", () => {
    expect run_judge() == CommandResult {
      stdout: """
        Vocabulary score 50. Suits 2 of 4.

        Blocked for Post: Monday 2027-01-11
          must fix: the grid has 1 rebus square, and the limit is 0 [r1c1]

        Blocked for Post: Tuesday 2027-01-12
          must fix: CATCH has fewer than 4 squares [1-Across]
          must fix: CATER has fewer than 4 squares [1-Down]
          must fix: HEM has fewer than 4 letters [2-Down]
          must fix: RIM has fewer than 4 letters [3-Across]
          must fix: the grid has 1 rebus square, and the limit is 0 [r1c1]
          must fix: the score is 50, and the pass mark is 60 [1-Across, 1-Down, 2-Down, 3-Across]

        Suits Post: Thursday 2027-01-14

        Suits Post: Friday 2027-01-15
          costs 5: the grid has 1 rebus square, and the limit is 0 [r1c1]

        """,
    }
  })
}

test "a rebus hides no giveaway or repeat, and a booking matches square for square" with scenarios {
  post = monday_paper("Post", 50, [
    `{"rule": "max_rebus", "count": 1}`,
    `{"rule": "no_giveaways", "min_length": 5}`,
    `{"rule": "no_repeats", "days": 30, "min_length": 5}`,
  ])

  clues = "A1. Snag ~ CATCH\nA3. Edge\nD1. Serve the catch of the day ~ CATER\nD2. Dress's rim"
  puzzle = "Published: Post 2027-01-11\n\n{rebus_grid}\n{clues}"
  past = "Theme: A1, D7\nPublished: Post 2027-01-04\n\nC[AT]ER"
  with_syndicate([post], rebus_words, puzzle, past, () => {
    write_file("past/b", "Published: Post 2027-01-11\n\nC[ATC]H\nE#E\nRIM")
    expect run_judge() == CommandResult {
      exit_code: 1,
      stdout: """
        Vocabulary score 50. Suits 0 of 1.

        Blocked for Post: Monday 2027-01-11
          must fix: the first clue gives away the second's answer, CATCH [1-Down, 1-Across]
          must fix: CATCH is in this paper's puzzle of 2027-01-11 [1-Across]
          must fix: CATER is in this paper's puzzle of 2027-01-04 [1-Down]

        """,
    }
  })
}

test "a theme's missing entry blocks every paper, and only a real one changes the summary"
    with scenarios {
  puzzle = "Theme: A99, A1, D1, A99\n\nAT\n#O\n\nA1. Located in\n"
  with_syndicate([monday_paper("Post", 50, [theme_json(2, 5)])], "AT;40\nTO;60", puzzle, () => {
    expect run_judge() == CommandResult {
      exit_code: 1,
      stdout: """
        Vocabulary score 50, or 60 without the theme. Suits 0 of 1.

        Blocked everywhere
          must fix: TO has no clue [2-Down]
          must fix: the theme names an entry that the grid doesn't have [99-Across]
          must fix: the theme names an entry that the grid doesn't have [1-Down]

        Blocked for Post: Monday 2027-01-11
          must fix: the theme has 1 entry, and the minimum is 2 [1-Across]

        """,
    }

    write_file("puzzle", "Theme: A99\n\nAT\n#O")
    expect run_judge().stdout.starts_with("Vocabulary score 50. Suits 0 of 1.\n")
  })
}

// The sample's list without SCENT and FLEET.
const fill_words = sample_words.replace("SCENT;60\n", "").replace("FLEET;60\n", "")

// The sample's puzzle, with these in place of its title.
fn themed_sample(headers: Str) -> Text { sample_puzzle.replace("Title: Five Square", headers) }

test "theme entries aren't rated, but only by a paper that accepts the theme" with scenarios {
  rules: List<Text> = [
    `{"rule": "min_rating", "rating": 30}`,
    `{"rule": "no_obscure_crossings", "below": 35}`,
  ]
  papers = [monday_paper("Post", 45, rules + [theme_json(2, 5)]), monday_paper("Herald", 45, rules)]
  with_syndicate(papers, fill_words, themed_sample("Theme: A1, a9"), () => {
    expect run_judge() == CommandResult {
      stdout: """
        Vocabulary score 39, or 48 without the theme. Suits 1 of 2.

        Suits Post: Monday 2027-01-11

        Blocked for Herald: Monday 2027-01-11
          must fix: SCENT is rated 0, and the minimum is 30 [1-Across]
          must fix: FLEET is rated 0, and the minimum is 30 [9-Across]
          must fix: obscure SCENT crosses obscure NOOSE [1-Across, 4-Down, r1c4]
          must fix: obscure FLEET crosses obscure NOOSE [9-Across, 4-Down, r5c4]
          must fix: the score is 39, and the pass mark is 45 [1-Across, 4-Down, 7-Across, 9-Across]

        """,
    }
  })
}

test "a theme is accepted only if it keeps every theme rule, mandatory or not" with scenarios {
  post = paper_json(
    "Post",
    [theme_json(0, 5)],
    [
      edition_json(["monday"], 30, [theme_json(3, 5)]),
      edition_json(["tuesday"], 45, [theme_json(0, 1, penalty: 1)]),
      edition_json(["wednesday"], 48, [theme_json(2, 2)]),
      edition_json(["saturday"], 30, [theme_json(0, 0)]),
    ],
  )

  with_syndicate([post], fill_words, themed_sample("Theme: A9, A1\nTheme: A1"), () => {
    expect run_judge() == CommandResult {
      stdout: """
        Vocabulary score 39, or 48 without the theme. Suits 1 of 4.

        Blocked for Post: Monday 2027-01-11
          must fix: the theme has 2 entries, and the minimum is 3 [1-Across, 9-Across]

        Blocked for Post: Tuesday 2027-01-12
          must fix: the score is 39 less 1 in penalties, and the pass mark is 45 [1-Across, 4-Down, 7-Across, 9-Across]
          costs 1: the theme has 2 entries, and the limit is 1 [1-Across, 9-Across]

        Suits Post: Wednesday 2027-01-13

        Blocked for Post: Saturday 2027-01-16
          must fix: the theme has 2 entries, and the limit is 0 [1-Across, 9-Across]

        """,
    }
  })
}

test "an accepted theme excuses nothing else, and its own ratings don't help" with scenarios {
  rules: List<Text> = [
    `{"rule": "min_rating", "rating": 35}`,
    `{"rule": "no_obscure_crossings", "below": 40}`,
    `{"rule": "no_repeats", "days": 30}`,
    `{"rule": "no_giveaways"}`,
  ]

  post = paper_json("Post", rules, [edition_json(["monday"], 49, [theme_json(1, 5)])])
  puzzle = themed_sample("Theme: A1, A9").replace("Snowman's neckwear", "Neckwear in the fleet")
  past = "Published: Post 2027-01-04\n\nSCENT"
  with_syndicate([post], "{fill_words}SCENT;100", puzzle, past, () => {
    expect run_judge() == CommandResult {
      exit_code: 1,
      stdout: """
        Vocabulary score 49, or 48 without the theme. Suits 0 of 1.

        Blocked for Post: Monday 2027-01-11
          must fix: NOOSE is rated 30, and the minimum is 35 [4-Down]
          must fix: obscure ARSON crosses obscure NOOSE [7-Across, 4-Down, r3c4]
          must fix: SCENT is in this paper's puzzle of 2027-01-04 [1-Across]
          must fix: the first clue gives away the second's answer, FLEET [1-Down, 9-Across]
          must fix: the score is 48, and the pass mark is 49 [3-Down, 4-Down, 7-Across]

        """,
    }
  })
}

const cat_puzzle: Str = """
  CAT
  ORE
  WED

  A1. Mouser
  A4. Mine find
  A5. Tie the knot
  D1. Dairy animal
  D2. Exist
  D3. Spread hay
  """

const cat_words = rated_50("CAT COW ARE TED ORE WED")
const no_repeats: Str = `{"rule": "no_repeats", "days": 30}`

// Four papers, of which one's name begins with another's, and one has left.
fn with_four_papers(gazette_rules: [Text], scene: fn()) {
  few_entries = `{"rule": "max_entries", "count": 5, "penalty": 5}`
  papers = [
    paper_json("Valley Gazette", gazette_rules, [
      edition_json(["monday"], 50),
      edition_json(["friday"], 50),
    ]),
    paper_json("Harbor Herald", [no_repeats], [edition_json(["wednesday"], 50)]),
    paper_json("Harbor Herald Weekly", [few_entries], [edition_json(["sunday"], 45)]),
    paper_json("Evening Star"),
  ]

  past = "Published: Harbor Herald 2027-01-04\n\nCAT\n"
  with_syndicate(papers, cat_words, cat_puzzle, past, () => {
    write_file("past/ore", "Published: Evening Star 2026-12-30\n\nORE\n")
    scene()
  })
}

const gazette_paragraph: Str = "Suits Valley Gazette: Monday 2027-01-11, Friday 2027-01-15"
const herald_paragraph: Str = """
  Blocked for Harbor Herald: Wednesday 2027-01-13
    must fix: CAT is in this paper's puzzle of 2027-01-04 [1-Across]
  """

const weekly_paragraph: Str = """
  Suits Harbor Herald Weekly: Sunday 2027-01-17
    costs 5: the grid has 6 entries, and the limit is 5
  """

test "the report and the exit code are for the chosen papers, or else for all" with scenarios {
  with_four_papers([no_repeats], () => {
    expect run_judge() == reported(0, [
      "Vocabulary score 50. Suits 3 of 4.",
      gazette_paragraph,
      herald_paragraph,
      weekly_paragraph,
    ])
    expect run_judge(papers: ["Valley Gazette"])
      == reported(0, ["Vocabulary score 50. Suits 2 of 2.", gazette_paragraph])
    expect run_judge(papers: ["harbor  HERALD"])
      == reported(1, ["Vocabulary score 50. Suits 0 of 1.", herald_paragraph])
    expect run_judge(papers: ["Evening Star"])
      == reported(1, ["Vocabulary score 50. Suits 0 of 0."])
  })
}

test "chosen papers come once each, in the standards' order and spelling" with scenarios {
  with_four_papers([no_repeats], () => {
    expect run_judge(papers: ["Harbor Herald Weekly", "valley gazette", "Valley Gazette"])
      == reported(0, ["Vocabulary score 50. Suits 3 of 3.", gazette_paragraph, weekly_paragraph])
  })
}

test "a name that matches no paper stops the judging, even beside a good one" with scenarios {
  with_four_papers([no_repeats], () => {
    expect run_judge(papers: ["Valley Gazette", "Metro Courier"])
      == refused(`--paper: no paper in the standards is called "Metro Courier"`)
    expect run_judge(papers: ["Harbor", "Valley Gazette, Evening Star", ""]) == refused(
      `--paper: no paper in the standards is called "Harbor" or "Valley Gazette, Evening Star" or ""`
    )
  })
}

test "what blocks every paper is still reported for a chosen one" with scenarios {
  with_four_papers([no_repeats], () => {
    write_file("puzzle", cat_puzzle.replace("D3. Spread hay", ""))
    fault = "Blocked everywhere\n  must fix: TED has no clue [3-Down]"
    expect run_judge(papers: ["Harbor Herald"])
      == reported(1, ["Vocabulary score 50. Suits 0 of 1.", fault, herald_paragraph])
    expect run_judge(papers: ["Evening Star"])
      == reported(1, ["Vocabulary score 50. Suits 0 of 0.", fault])
  })
}

test "a chosen paper still accepts a theme, and counts the puzzle's own booking" with scenarios {
  with_four_papers([no_repeats, theme_json(1, 2)], () => {
    write_file("words", cat_words.replace("WED;50\n", ""))
    write_file("puzzle", "Theme: A5\nPublished: Valley Gazette 2027-01-11\n\n{cat_puzzle}")
    expect run_judge(papers: ["Valley Gazette"]) == CommandResult {
      stdout: """
        Vocabulary score 41, or 50 without the theme. Suits 1 of 2.

        Suits Valley Gazette: Monday 2027-01-11

        Blocked for Valley Gazette: Friday 2027-01-15
          must fix: CAT is in this paper's puzzle of 2027-01-11 [1-Across]
          must fix: COW is in this paper's puzzle of 2027-01-11 [1-Down]
          must fix: ARE is in this paper's puzzle of 2027-01-11 [2-Down]
          must fix: TED is in this paper's puzzle of 2027-01-11 [3-Down]
          must fix: ORE is in this paper's puzzle of 2027-01-11 [4-Across]
          must fix: WED is in this paper's puzzle of 2027-01-11 [5-Across]

        """,
    }
  })
}

test "a mistyped paper in the history stops the judging, whichever is chosen" with scenarios {
  chosen = each("Valley Gazette", "Harbor Herald", "Evening Star")
  with_four_papers([no_repeats], () => {
    write_file("puzzle", "Published: Valley Gazete 2027-01-08\n\n{cat_puzzle}")
    write_file("past/cow", "Published: Vally Gazette 2027-01-04\n\nCOW\n")
    expect run_judge(papers: [chosen])
      == refused_for_papers([("Vally Gazette", "past/cow"), ("Valley Gazete", "puzzle")])
  })
}

test "a second past folder doesn't hide the first one's repeat" with scenarios {
  with_sample(() => {
    write_file("booked/dog", "Published: Harbor Herald 2027-01-18\n\nDOG\n")
    expect run_command("{judge_command()} --past booked")
      == refused("--past was given twice (see --help)")
  })
}

test "no option but --paper may be repeated, however it's written" with scenarios {
  (option, value) = each(
    ("--standards", "standards"),
    ("--words", "words"),
    ("--past", "past"),
    ("--from", "2027-01-11"),
    ("--from", "2027-01-18"),
  )

  again = "{option}{each(" ", "=")}{value}"
  command = each(
    "{judge_command()} {again}",
    "{judge_command()} --paper 'Harbor Herald' {again}",
    judge_command().replace("judge", "judge {again}"),
  )

  with_sample(() => {
    expect run_command(command) == refused("{option} was given twice (see --help)")
  })
}

const untitled_puzzle = sample_puzzle.replace("Title: Five Square\n", "")
const even_words = rated_50("SCENT SCARF CAROL ENSUE NOOSE TENET CANOE ARSON ROUSE FLEET")

// Takes whole lines, which replace the sample's clues that have their labels.
fn reclued_sample(clues: [Str]) -> Text {
  untitled_puzzle.lines()
    .map(line => clues.first_where(clue => line.starts_with(clue[..3])) else line)
    .join("\n")
}

test "a clue that's left as a template's tilde is blank" with scenarios {
  puzzle = reclued_sample(["A1. ~", "D3.  ~ \u{200b}"])
  with_syndicate([monday_paper("Post", 40)], even_words, puzzle, () => {
    expect run_judge() == CommandResult {
      exit_code: 1,
      stdout: """
        Vocabulary score 50. Suits 0 of 1.

        Blocked everywhere
          must fix: the clue is blank [1-Across]
          must fix: the clue is blank [3-Down]

        Blocked for Post: Monday 2027-01-11

        """,
    }
  })
}

test "a tilde with anything else to see is a clue" with scenarios {
  puzzle = reclued_sample(["A1. ~ ~ SCENT", "A6. Name for ~", "A7. ~ ?"])
  with_syndicate([monday_paper("Post", 40)], even_words, puzzle, () => {
    expect run_judge()
      == reported(0, ["Vocabulary score 50. Suits 1 of 1.", "Suits Post: Monday 2027-01-11"])
  })
}

test "a word that's commented out changes no report" with scenarios {
  with_sample(() => {
    write_file("words", "{sample_words}#NOOSE;90\n")
    expect run_judge() == CommandResult { stdout: sample_report }
  })
}

test "a comment doesn't hide an obscure crossing" with scenarios {
  rule = `{"rule": "no_obscure_crossings", "below": 40}`
  post = monday_paper("Post", 40, [rule])
  with_syndicate([post], "{sample_words}#NOOSE;90\n", untitled_puzzle, () => {
    expect run_judge() == CommandResult {
      exit_code: 1,
      stdout: """
        Vocabulary score 51. Suits 0 of 1.

        Blocked for Post: Monday 2027-01-11
          must fix: obscure ARSON crosses obscure NOOSE [7-Across, 4-Down, r3c4]

        """,
    }
  })
}

test "a comment may be indented or have no rating, and a later # starts none" with scenarios {
  words = "# House list\n#\n{sample_words.replace("TENET", "  # TENET")}ROUSE#;70\n"
  post = monday_paper("Post", 40, [`{"rule": "min_rating", "rating": 30}`])
  with_syndicate([post], words, untitled_puzzle, () => {
    expect run_judge() == CommandResult {
      exit_code: 1,
      stdout: """
        Vocabulary score 48. Suits 0 of 1.

        Blocked for Post: Monday 2027-01-11
          must fix: TENET is rated 0, and the minimum is 30 [5-Down]

        """,
    }
  })
}

test "comments count in the word list's line numbers" with scenarios {
  post = monday_paper("Post", 40)
  words = "# House list\n#NOOSE;90\nCANOE\n{sample_words}"
  with_syndicate([post], words, untitled_puzzle, () => {
    expect run_judge() == refused("words: line 3: expected a word and its rating, such as OREO;50")
  })
}
