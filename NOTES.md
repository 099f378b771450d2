# Notes

## Rules that must always hold
1. My entries get the numbers that a solver would see in the printed grid.
2. No puzzle passes unless every entry has exactly one clue, under its correct number, and no clue is left over.
3. A high vocabulary score never outweighs a broken mandatory rule.
4. Unless my input is refused, I get a verdict for every day on which a paper runs a crossword, and a puzzle that meets its standards isn't turned away. If I choose papers, I get just those papers' verdicts, with nothing in them changed.
5. When a puzzle is blocked, I'm told why, and which squares or clues to mend.
6. A repeated answer counts against a paper only if that same paper ran it.
7. A puzzle's own booking never counts against that date, and never hides a repeat from any other run.
8. I never get a verdict while some of the history belongs to a paper that the standards don't list, even with `--paper`.
9. A giveaway never begins at a tail, such as the 's of "Reader's aid", and a tail never hides one that begins anywhere else.
10. The words on the two sides of a blank, as in "Go ___ at", are never joined into a giveaway.
11. A theme excuses only its own entries' ratings, and only for an edition that accepts it.
12. A puzzle with a rebus never suits an edition unless it or its paper has a `max_rebus` rule.
13. A rebus is one square in the numbering, and never hides a repeat, duplicate or giveaway of the whole answer.
14. I never get a verdict while an option that I gave has been dropped.
15. A comment in the word list never changes a rating.
16. No link makes the program take a past puzzle from outside the past folder.

## Other rules

### Files
- Every file is read, whichever papers are chosen, and a mistake in any of them stops the judging. A file has to be UTF-8 throughout, comments included.
- A puzzle's headers are Title, Published, Theme, Author, Editor, Copyright, Date and Notes. Any other is refused, as is an unknown name in the standards.
- A square holds one letter from A to Z, or several in brackets. A digit, an empty square, or brackets that are empty, unclosed or hold anything else are refused, in past puzzles too.
- A theme's labels are written as a clue's are, with any spaces around them. A Theme header that's empty or has a comma to spare is refused, in past puzzles too.
- In the word list, anything after a second semicolon is ignored. A comment line counts in line numbers, and a `#` that follows anything visible is only punctuation.
- The past folder includes its subfolders. Every file that's read there has to be a puzzle with a Published header.
- A link may leave the past folder and come back, or end at a file whose name begins with a dot. A loop of links leads nowhere. A mistake in a linked puzzle is reported under the link's name.

### Entries, clues and words
- An entry has at least two squares, so a rebus alone isn't one.
- A clue that shows nothing, only one `~`, or only `~ ANSWER` is reported as blank.
- A clue's answer is what follows its last `~`, if that has a letter or a digit. So `Name for ~` and `~ ?` are clues with no answer, and `~ ~ SCENT` is the clue `~`.
- A clue's references aren't checked, so a stale "See 17-Across" can pass.
- Words are compared without case, accents, spaces or punctuation. A word that isn't in the list is rated 0, and one that's there twice, in any spelling, gets the higher rating.
- Invisible characters, such as direction marks, soft hyphens and joiners, are ignored in clues, answers, listed words, endings and papers' names. They don't split a word, or add to a clue's length.
- An apostrophe may curl either way, or be a prime ′, the full-width ＇, or a modifier letter such as those of Oʻahu and Qurʾan. They're all the same, in papers' names too.

### Giveaways
- Punctuation parts a clue's words, except at n't, wherever that is in a word. So "don't" doesn't give away DON, nor "gin'n'tonic" TONIC.
- The full-width ＿ is an underscore too.
- A tail's letters have no accents, so "d'Ré" has no tail.
- An ending is only added to or taken from a stem of three letters or more, with no change of spelling.

### Verdicts
- An edition can't relax its paper's rule.
- The faults that block every paper come in this order: entries without one clue, clues that don't fit, stray letters, and a theme's missing labels as they're written.
- A repeat window runs both ways from the judged date and includes its last day, so a puzzle that's booked for later counts too.
- A label that the grid doesn't have isn't counted by a `theme` rule.
- An asymmetric grid is reported against the allowed symmetry that it's closest to.
- A low score points to the entries that the edition rates below its pass mark.

### Papers' names
- An unlisted paper is named as it's first written, in the past folder and then in the submitted puzzle.
- Chosen names that match no paper are given as they're first typed, in that order. They're refused only after every file has been read.
- A program that gives the library an empty list of names has chosen no paper, and gets no verdicts.
