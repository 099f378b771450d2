// Helpers for the tests in command_tests/, which run the real main on a simulated machine.
import server/scenarios { CommandResult, run_command }
import ./sample_json { edition_json, paper_json, standards_json }

pub const sample_puzzle: Str = embed "../sample/puzzle.txt"
pub const sample_standards: Str = embed "../sample/standards.json"
pub const sample_words: Str = embed "../sample/words.txt"
pub const sample_past: Str = embed "../sample/past/paddle.txt"
pub const sample_report: Str = embed "../sample/report.txt"
pub const untitled_puzzle = sample_puzzle.replace("Title: Five Square\n", "")

pub const cat_puzzle: Str = """
  CAT
  ORE
  WED

  A1. Mouser
  A4. Mine find
  A5. Tie the knot
  D1. Dairy animal
  D2. Exist
  D3. Spread hay
  """

pub const cat_words = rated_50("CAT COW ARE TED ORE WED")

pub const no_repeats: Str = `{"rule": "no_repeats", "days": 30}`

pub fn with_sample(scene: fn()) {
  with_files(sample_puzzle, sample_standards, sample_words, sample_past, scene)
}

// Replaces the sample. Unless `past` is given, the only history is an old puzzle of the Post's.
pub fn with_syndicate(
  papers: [Text],
  words: Str,
  puzzle: Str,
  past: Str = "Published: Post 2020-01-06\nOLD",
  scene: fn(),
) {
  with_files(puzzle, standards_json(papers), words, past, scene)
}

fn with_files(puzzle: Str, standards: Str, words: Str, past: Str, scene: fn()) {
  files = [
    ("puzzle", puzzle),
    ("standards", standards),
    ("words", words),
    ("past/2026/paddle", past),
    ("past/.hidden", "not a puzzle"),
  ]

  scenarios.run(main, autostart: false, files: files.map(x => (x.0, x.1.bytes)), scene)
}

pub fn monday_paper(name: Str, pass_mark: Int, rules: [Text] = []) -> Text {
  paper_json(name, rules, [edition_json(["monday"], pass_mark)])
}

// Takes the words with spaces between them.
pub fn rated_50(words: Str) -> Text { words.words().map(word => "{word};50\n").join("") }

pub fn judge_command(from: Str = "2027-01-11", past: Str = "past", papers: [Str] = []) -> Text {
  sources = "--standards standards --words words --past {past} --from {from}"
  "judge puzzle {sources}{papers.map(name => " --paper '{name}'").join("")}"
}

pub fn run_judge(
  from: Str = "2027-01-11",
  past: Str = "past",
  papers: [Str] = [],
) -> CommandResult {
  run_command(judge_command(from, past, papers))
}

pub fn reported(exit_code: Int, paragraphs: [Text]) -> CommandResult {
  CommandResult { exit_code, stdout: "{paragraphs.join("\n\n")}\n" }
}

pub fn refused(message: Str) -> CommandResult {
  CommandResult { exit_code: 2, stderr: "crossword: {message}\n" }
}

// Takes each name with the file that has it.
pub fn refused_for_papers(unlisted: [(Str, Str)]) -> CommandResult {
  lines = unlisted.map(((name, path)) => "{path}: the standards don't list \"{name}\"")
  advice = `correct each name, or list a paper that has left with "editions": []`
  refused((lines + [Text(advice)]).join("\ncrossword: "))
}
