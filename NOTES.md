# Notes

## Open questions
None.

## Rules that must always hold
1. My entries get the numbers that a solver would see in the printed grid.
2. No puzzle passes unless every entry has exactly one clue, under its correct number, and no clue is left over.
3. A high vocabulary score never outweighs a broken mandatory rule.
4. A repeated answer counts against a paper only if that same paper ran it.
5. Unless my input is refused, I get an answer for every day on which a paper runs a crossword, and a puzzle that meets its standards isn't turned away. If I choose papers, that goes for those.
6. When a puzzle is blocked, I'm told why, and which squares or clues to mend.
7. A puzzle is never blocked or penalized for a giveaway that begins at a tail, such as the 's of "Reader's aid".
8. A tail never hides a giveaway that begins anywhere else.
9. I never get a verdict while some of the history belongs to a paper that the standards don't list, even with `--paper`.
10. A puzzle's own booking never counts against that date, and never hides a repeat from any other run.
11. The words on the two sides of a blank are never joined into a giveaway.
12. A theme excuses only its own entries' ratings, and only for an edition that accepts it.
13. A puzzle with a rebus never suits an edition unless it or its paper has a `max_rebus` rule.
14. A rebus is one square in the numbering, and never hides a repeat, duplicate or giveaway of the whole answer.
15. I get a verdict for each day of each paper that I chose, and for no other paper.
16. Choosing a paper never changes its verdicts or their reasons.
17. I never get a verdict while an option that I gave has been dropped.
18. A comment in the word list never changes a rating.
19. No link makes the program take a past puzzle from outside the past folder.

## Other rules
- Each paper chooses which of its rules are mandatory. Only one that it gives a penalty can be made up for by a high vocabulary score. No paper can waive the rules on clues and numbers, or a theme's label that the grid doesn't have.
- A weekday is judged for its first date on or after the day that the editor gives. A puzzle that's booked for after that date counts as a repeat too.
- A word that isn't in the list is rated 0.
- A clue needn't give its answer, and its references aren't checked, so two swapped clues or a stale "See 17-Across" can pass.
- An entry has at least two squares, so a rebus alone isn't one. A letter or a rebus that's in no entry blocks every paper, since nothing clues it.
- A square holds one letter from A to Z, or several in brackets. A digit, an empty square, or brackets that are empty, unclosed or hold anything else are refused, in past puzzles too, and nothing is judged until that file is mended or taken out.
- A theme's labels are written as a clue's are, with any spaces around them. A Theme header that's empty or has a comma to spare is refused, in past puzzles too.
- A label that the grid doesn't have isn't counted by a `theme` rule.
- A theme with too few entries points to those that it has, so with none it points nowhere.
- Invisible characters, such as direction marks, soft hyphens and joiners, are ignored in clues, answers, listed words, endings and papers' names. They don't split a word, or add to a clue's length.
- A clue that shows nothing, only one `~`, or only `~ ANSWER` is blank, and blocks every paper.
- A clue's answer is what follows its last `~`, if that has a letter or a digit. So `Name for ~` and `~ ?` are clues with no answer, and `~ ~ SCENT` is the clue `~`. A clue has to give its answer only if a letter or a digit follows its own last `~`.
- Words are compared without case, accents, spaces or punctuation. If the list has an answer twice, in any spelling, the higher rating counts, whichever line is later.
- A line may end with a line feed, a carriage return or both.
- In the word list, anything after a second semicolon is ignored. A comment line counts in line numbers, and a `#` that follows anything visible is only punctuation.
- A file that isn't UTF-8 is refused whole, even if the bad bytes are in a comment.
- A clue gives an answer away as a whole word or several in a row, so "go at" gives away GOAT, but "catalog" doesn't give away CAT. A word isn't split at n't, wherever that is in it, so "don't" doesn't give away DON, nor "gin'n'tonic" TONIC.
- Any other punctuation parts words, so a giveaway may begin inside an abbreviation, and "U.S. aid" gives away SAID.
- An apostrophe may curl either way, or be a prime ′, the full-width ＇, or a modifier letter such as those of Oʻahu and Qurʾan. They're all the same, in papers' names too. A ´ or a backtick isn't one.
- The full-width ＿ is an underscore too. A dash or an ellipsis isn't a blank, so "Go ... at" gives away GOAT.
- A tail's letters have no accents, so "d'Ré" has no tail.
- An ending is only added to or taken from a stem of three letters or more, with no change of spelling.
- An asymmetric grid is reported against the allowed symmetry that it's closest to. A disconnected one is reported by the regions outside its largest.
- A low score points to the entries that are rated below the pass mark. An accepted theme's entries aren't rated, so if there are no others, the score of 0 points nowhere.
- A paper's rules and its edition's both apply. An edition can't relax its paper's rule.
- A repeat window includes its last day. The nearest run that counts is named, and the earlier of two that are as near.
- A date that the library is given twice is judged once.
- Papers' names are compared without case or extra spaces. An unlisted paper that's typed in several such ways is named once, as it's first written, in the past folder and then in the submitted puzzle.
- A chosen name that matches no paper is given once too, as it's first typed, in the order typed. Such names are refused before the history's unlisted papers, and after any file that can't be read.
- Every file is read whichever papers are chosen, so a mistake in another paper's standards or past puzzles is still refused.
- A program that gives the library an empty list of names has chosen no paper, and gets no verdicts.
- The past folder includes its subfolders, and names that begin with a dot are skipped, with no warning. Any other file there has to be a puzzle with a Published header.
- Only where a link ends matters, so it may leave the past folder and come back, or end at a file whose name begins with a dot. A loop of links leads nowhere. A mistake in a linked puzzle is reported under the link's name.
- A puzzle's headers are Title, Published, Theme, Author, Editor, Copyright, Date and Notes. Any other is refused, as is an unknown name in the standards, or a paper or a day that's listed twice.
