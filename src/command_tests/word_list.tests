// Comments in the word list.
import server/scenarios { CommandResult, write_file }
import ../main {
  monday_paper, refused, run_judge, sample_report, sample_words, untitled_puzzle, with_sample,
  with_syndicate,
}

test "a word that's commented out changes no report" with scenarios {
  with_sample(() => {
    write_file("words", "{sample_words}#NOOSE;90\n")
    expect run_judge() == CommandResult { stdout: sample_report }
  })
}

test "a comment doesn't hide an obscure crossing" with scenarios {
  rule = `{"rule": "no_obscure_crossings", "below": 40}`
  post = monday_paper("Post", 40, [rule])
  with_syndicate([post], "{sample_words}#NOOSE;90\n", untitled_puzzle, () => {
    expect run_judge() == CommandResult {
      exit_code: 1,
      stdout: """
        Vocabulary score 51. Suits 0 of 1.

        Blocked for Post: Monday 2027-01-11
          must fix: obscure ARSON crosses obscure NOOSE [7-Across, 4-Down, r3c4]

        """,
    }
  })
}

test "a comment may be indented or have no rating, and a later # starts none" with scenarios {
  words = "# House list\n#\n{sample_words.replace("TENET", "  # TENET")}ROUSE#;70\n"
  post = monday_paper("Post", 40, [`{"rule": "min_rating", "rating": 30}`])
  with_syndicate([post], words, untitled_puzzle, () => {
    expect run_judge() == CommandResult {
      exit_code: 1,
      stdout: """
        Vocabulary score 48. Suits 0 of 1.

        Blocked for Post: Monday 2027-01-11
          must fix: TENET is rated 0, and the minimum is 30 [5-Down]

        """,
    }
  })
}

test "comments count in the word list's line numbers" with scenarios {
  post = monday_paper("Post", 40)
  words = "# House list\n#NOOSE;90\nCANOE\n{sample_words}"
  with_syndicate([post], words, untitled_puzzle, () => {
    expect run_judge() == refused("words: line 3: expected a word and its rating, such as OREO;50")
  })
}
