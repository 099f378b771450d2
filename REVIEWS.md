# Reviews

## 2027-01-09, after `--paper` was added
I found one small bug, which is a needless refusal, and no verdict that breaks the written rules.

### What I tried
- 2,000 random syndicates with themes, rebuses, penalties and bookings, against a separate model of nine of the rules. All 12,064 verdicts agreed. With `--paper`, each report had just the chosen papers' paragraphs, unchanged, with the right count and exit code.
- Names for `--paper` with accents, commas or a leading dash, and ones that are empty, repeated or unknown.
- About 80 clues with tails, blanks, tildes and odd marks, and 490 accented letters, each typed both ways.
- Standards with misspelled, doubled and extreme values, the edges of a repeat window and of the calendar, and files that are cut short, doubled, linked, piped or not UTF-8.
- The library from another project, with dates that are unsorted, repeated or missing, and with no names.
- Size: 5 million words took 4 s, 100,000 past files 6 s, and 30 years in all of 50 papers 12 s. The last two include writing the files.

### Bug: a link is refused though it stays in the past folder
**Input.** In a copy of sample/, run this, and then README.md's first `judge` command:

    mkdir past/herald
    ln -s ../paddle.txt past/herald/paddle.txt

**The right answer** is sample/report.txt, with exit code 0. NOTES.md says that the past folder includes its subfolders, and refuses a link that leads to a folder or out of the past folder. This one does neither. An editor might well keep a folder for each paper, with links to the puzzles that it ran.

**What happened.** Nothing is judged, and the exit code is 2. Standard error has "A link that points outside its folder was denied", with advice to edit package.stet, and then `crossword: past/herald/paddle.txt: access is denied`. An absolute link to that file, and a link from one subfolder to another, are refused too. A link to a file in or below the link's own folder works.

### For the owner to decide
I saw each of these, and each could hurt an editor. README.md or NOTES.md already allows all but the last two.
1. **A past puzzle whose name begins with a dot is skipped, with no warning.** Rename the sample's paddle.txt to ".38 Special.txt", and Harbor Herald goes from 1 day of 3 to all 3, though it has just run CANOE.
2. **Wrong clues can pass.** Swap the sample's 6-Across and 7-Across, leave off their answers, and add "see 99-Down" to one. It still suits 3 of 8.
3. **Some harmless clues are blocked.** "U.S. aid" and "Reader´s aid" give away SAID, and "Go ... at" gives away GOAT. The clue "~, for one" blocks every paper unless its answer follows, since it's read as a clue for FORONE.
4. **Some giveaways pass.** "gin'n'tonic" doesn't give away TONIC, nor does "Song—’S Wonderful" give away SWONDERFUL.
5. **Another paper's history can stop `--paper`.** One 2020 puzzle from an unlisted Evening Star means no verdict for Harbor Herald. This is the open question in NOTES.md.
6. **A past puzzle that's cut short at the end of a row is read as a smaller grid.** With the rows `CAB`, `A#E`, `N#T`, `O#A` and `E#S`, CANOE is a repeat. Lose the last two, and it passes with no warning. Nothing in such a file shows that it's cut.
7. **Only letters and digits count in a clue.** "R&B" doesn't give away RANDB, and "Go & at" gives away GOAT.

## 2027-01-09, a second look, where the first didn't go
I found one bug, which is slowness in the library, and no verdict that breaks the written rules. The link bug above is still there.

### What I tried
- 2,974 random puzzles against a separate model of symmetry, connectedness, unchecked and stray letters, blocks, giveaways and clue length. They had rebuses, tails, blanks, endings and each kind of line end. All 20,234 printed reasons agreed, in their order, and so did the exit codes.
- About 70 clues, with ligatures, ™, full-width letters, markup and odd spaces. Invisible characters at the edges of lines, UTF-16, trailing NULs, and 24 odd rules in the standards.
- Options that are doubled or cut short, and the past folder named in eleven ways. In it, file names that aren't UTF-8, a pipe, a dangling link and 300 levels of subfolders.
- The library from another project, changing only the number of dates, the repeat window or the number of runs.

### Bug: judging a year's dates takes minutes, though little of the history can count
**Input.** Call `crossword.judge` with the 365 dates from 2027-01-11, as a program would to find a puzzle a slot in the coming year. The puzzle is 15x15. There are 50 daily papers, each with `connected`, `no_giveaways` and `{"rule": "no_repeats", "days": 90}`. The archive is the larger one under "Size" in README.md: 11,000 daily puzzles up to 2027-01-10, each published in all 50.

**The right answer** should take seconds, since only the last 90 days of each paper's history can count. Calling `judge_for` for each paper, with just those runs, gave the very same 18,250 verdicts in 1.5 s, including picking out the runs.

**What happened.** The one call took 70 s, and 116 s on a second run, not counting any reading. It took 2 s for 7 dates and 26 s for 91. With a window of ten years, the year took 166 s and 213 s. If each puzzle ran in only ten papers, it took 11 s with the 90-day window. The command judges only seven dates, so it isn't affected.

### For the owner to decide
I saw each of these in a copy of sample/, with README.md's first `judge` command, which gives "Suits 3 of 8". None gives a warning. The first three hide Harbor Herald's repeat of CANOE, and give 5 of 8.
1. **A second `--past` replaces the first.** With an empty folder `booked`, `--past past --past booked` never reads `past`. The same goes for `--words` and `--from`. It's a common way to read options, but an editor may expect them to add up, as `--paper` does.
2. **An empty past folder is taken as no history.** That suits a new syndicate, but a drive that isn't mounted looks the same, and the report doesn't say how many past puzzles were read.
3. **A Published header is lost if it follows a Unicode line separator.** In paddle.txt, end the Title line with U+2028, which some editors show as a line break. The next header becomes part of the title. NOTES.md allows only line feeds and carriage returns.
4. **A word that's commented out still counts.** Add `#NOOSE;90` to the list, and NOOSE is rated 90. Its obscure crossing goes, and the puzzle suits 5 of 8. NOTES.md says that punctuation is ignored.
5. **A later line can't lower a rating.** Add `CANOE;0` to ban the word, and it's still rated 60, as NOTES.md says.
6. **An ending that changes the spelling hides a giveaway.** Valley Gazette lists "ed" and "ing". "Go canoeing" gives away CANOE, but "Rousing, roused" doesn't give away ROUSE, as NOTES.md says.
7. **A word list that's cut short in a rating is accepted.** Lose its last two bytes, and TENET is rated 5, not 50, so the puzzle suits 1 of 8.
