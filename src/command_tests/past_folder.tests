// The past folder, and the papers that its puzzles name. test/links.py tries links.
import server/scenarios { CommandResult, run_command, write_file }
import ../main {
  cat_puzzle, cat_words, monday_paper, refused, refused_for_papers, run_judge, sample_past,
  sample_puzzle, sample_report, sample_standards, with_sample, with_syndicate,
}

test "a past puzzle in a subfolder needs a Published header, unless it's hidden" with scenarios {
  with_syndicate([monday_paper("Post", 50)], cat_words, cat_puzzle, () => {
    write_file("past/.notes", "not a puzzle\n")
    write_file("past/2026/draft.txt", "Title: Draft\n\nCAT\n")
    expect run_judge() == refused("past/2026/draft.txt: a past puzzle needs a Published header")
  })
}

test "a mistyped paper in a past puzzle stops the judging" with scenarios {
  with_sample(() => {
    write_file("past/2026/paddle", sample_past.replace("Harbor", "Harbour"))
    expect run_judge() == refused_for_papers([("Harbour Herald", "past/2026/paddle")])
  })
}

test "a mistyped paper in the submitted puzzle stops the judging, but not the numbering"
    with scenarios {
  with_sample(() => {
    numbered = run_command("number puzzle")
    write_file("puzzle", "Published: Harbor Herald, 2027-01-04\n{sample_puzzle}")
    expect run_judge() == refused_for_papers([("Harbor Herald,", "puzzle")])
    expect run_command("number puzzle") == numbered
  })
}

test "each unlisted paper is named once, as it's written in a file that has it" with scenarios {
  with_sample(() => {
    write_file("past/a", "Published: Psot 1999-01-04\nPublished: L’Écho  du Soir 2027-01-04\nLAMP")
    write_file("past/b", "Published: PSOT 2027-01-04\nPublished: Harbor Herald 2020-01-06\nOLD")
    write_file("puzzle", "Published: Sun 2099-01-05\nPublished: Psot 2027-01-05\n{sample_puzzle}")
    expect run_judge()
      == refused_for_papers([("Psot", "past/a"), ("L’Écho  du Soir", "past/a"), ("Sun", "puzzle")])
  })
}

test "a paper that has left is listed with no editions" with scenarios {
  with_sample(() => {
    left = `"papers": [{"name": "Evening Star", "editions": []},`
    write_file("standards", sample_standards.replace(`"papers": [`, left))
    write_file("past/star", "Published: evening star 2027-01-04\nSCENT")
    expect run_judge() == CommandResult { stdout: sample_report }
  })
}
