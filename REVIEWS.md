# Reviews

## 2027-01-09, after `--paper` was added
I found one small bug, which is a needless refusal, and no verdict that breaks the written rules.

### What I tried
- 2,000 random syndicates with themes, rebuses, penalties and bookings, against a separate model of nine of the rules. All 12,064 verdicts agreed. With `--paper`, each report had just the chosen papers' paragraphs, unchanged, with the right count and exit code.
- Names for `--paper` with accents, commas or a leading dash, and ones that are empty, repeated or unknown.
- About 80 clues with tails, blanks, tildes and odd marks, and 490 accented letters, each typed both ways.
- Standards with misspelled, doubled and extreme values, the edges of a repeat window and of the calendar, and files that are cut short, doubled, linked, piped or not UTF-8.
- The library from another project, with dates that are unsorted, repeated or missing, and with no names.
- Size: 5 million words took 4 s, 100,000 past files 6 s, and 30 years in all of 50 papers 12 s. The last two include writing the files.

### Bug: a link is refused though it stays in the past folder
**Input.** In a copy of sample/, run this, and then README.md's first `judge` command:

    mkdir past/herald
    ln -s ../paddle.txt past/herald/paddle.txt

**The right answer** is sample/report.txt, with exit code 0. NOTES.md says that the past folder includes its subfolders, and refuses a link that leads to a folder or out of the past folder. This one does neither. An editor might well keep a folder for each paper, with links to the puzzles that it ran.

**What happened.** Nothing is judged, and the exit code is 2. Standard error has "A link that points outside its folder was denied", with advice to edit package.stet, and then `crossword: past/herald/paddle.txt: access is denied`. An absolute link to that file, and a link from one subfolder to another, are refused too. A link to a file in or below the link's own folder works.

### For the owner to decide
I saw each of these, and each could hurt an editor. README.md or NOTES.md already allows all but the last two.
1. **A past puzzle whose name begins with a dot is skipped, with no warning.** Rename the sample's paddle.txt to ".38 Special.txt", and Harbor Herald goes from 1 day of 3 to all 3, though it has just run CANOE.
2. **Wrong clues can pass.** Swap the sample's 6-Across and 7-Across, leave off their answers, and add "see 99-Down" to one. It still suits 3 of 8.
3. **Some harmless clues are blocked.** "U.S. aid" and "Reader´s aid" give away SAID, and "Go ... at" gives away GOAT. The clue "~, for one" blocks every paper unless its answer follows, since it's read as a clue for FORONE.
4. **Some giveaways pass.** "gin'n'tonic" doesn't give away TONIC, nor does "Song—’S Wonderful" give away SWONDERFUL.
5. **Another paper's history can stop `--paper`.** One 2020 puzzle from an unlisted Evening Star means no verdict for Harbor Herald. This is the open question in NOTES.md.
6. **A past puzzle that's cut short at the end of a row is read as a smaller grid.** With the rows `CAB`, `A#E`, `N#T`, `O#A` and `E#S`, CANOE is a repeat. Lose the last two, and it passes with no warning. Nothing in such a file shows that it's cut.
7. **Only letters and digits count in a clue.** "R&B" doesn't give away RANDB, and "Go & at" gives away GOAT.
