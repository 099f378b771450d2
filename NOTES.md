# Notes

## Open questions
SPEC.md is a short brief, so these were decided without the owner.
- **Which rules are mandatory?** Each paper chooses. A rule is mandatory unless the paper gives it a penalty, and only then can a high vocabulary score make up for it. No paper can waive the rules on clues and numbers.
- **Recent as of when?** A weekday is judged for its first date on or after the day that the editor gives. A puzzle that's booked for after that date counts too, since readers would see the repeat either way.
- **How obscure is a word that isn't in the list?** It's rated 0, so that a misspelling can't pass for a good word.
- **May a giveaway begin inside an abbreviation?** It may, since any punctuation parts words. So "U.S. aid" gives away SAID.
- **Is a ´ or a backtick an apostrophe?** No, so "Reader´s aid" gives away SAID.
- **Should n't hold a word together only at its end?** It does anywhere, so the TONIC in "gin'n'tonic" gets through.
- **Should a past puzzle with a rebus be read?** It's refused, and nothing can be judged until it's mended or taken out.
- **Should every file whose name begins with a dot be skipped?** It is, with no warning, even a past puzzle called ".38 Special.txt".
- **Should a later line of the word list lower a word's rating?** It doesn't, since the higher one counts.
- **Should a clue have to give its answer, and its references be checked?** Neither is, so two swapped clues or a stale "See 17-Across" can pass.

## Rules that must always hold
1. My entries get the numbers that a solver would see in the printed grid.
2. No puzzle passes unless every entry has exactly one clue, under its correct number, and no clue is left over.
3. A high vocabulary score never outweighs a broken mandatory rule.
4. A repeated answer counts against a paper only if that same paper ran it.
5. Unless my input is refused, I get an answer for every day on which a paper runs a crossword, and a puzzle that meets its standards isn't turned away.
6. When a puzzle is blocked, I'm told why, and which squares or clues to mend.
7. A puzzle is never blocked or penalized for a giveaway that begins at a tail, such as the 's of "Reader's aid".
8. A tail never hides a giveaway that begins anywhere else.
9. I never get a verdict while some of the history belongs to a paper that the standards don't list.
10. A puzzle's own booking never counts against that date, and never hides a repeat from any other run.
11. The words on the two sides of a blank are never joined into a giveaway.

## Other rules
- An entry has at least two letters. A letter that's in no entry blocks every paper, since nothing clues it.
- A square holds one letter from A to Z. A rebus, a digit or an empty square is refused, in past puzzles too.
- Invisible characters, such as direction marks, soft hyphens and joiners, are ignored in clues, answers, listed words, endings and papers' names. They don't split a word, or add to a clue's length.
- A clue with only an answer, or with nothing that can be seen, is blank, and blocks every paper.
- A clue's answer is what follows its last `~`, so a clue with a `~` of its own has to give its answer.
- Words are compared without case, accents, spaces or punctuation. If the list has two spellings of an answer, the higher rating counts.
- A line may end with a line feed, a carriage return or both.
- In the word list, anything after a second semicolon is ignored.
- A clue gives an answer away as a whole word or several in a row, so "go at" gives away GOAT, but "catalog" doesn't give away CAT. A word isn't split at n't, so "don't" doesn't give away DON, nor "gin'n'tonic" TONIC.
- An apostrophe may curl either way, or be a prime ′, the full-width ＇, or a modifier letter such as those of Oʻahu and Qurʾan. They're all the same, in papers' names too.
- The full-width ＿ is an underscore too. A dash or an ellipsis isn't a blank, so "Go ... at" gives away GOAT.
- A tail's letters have no accents, so "d'Ré" has no tail.
- An ending is only added to or taken from a stem of three letters or more, with no change of spelling.
- An asymmetric grid is reported against the allowed symmetry that it's closest to. A disconnected one is reported by the regions outside its largest.
- A low score points to the entries that are rated below the pass mark.
- A paper's rules and its edition's both apply. An edition can't relax its paper's rule.
- A repeat window includes its last day. The nearest run that counts is named, and the earlier of two that are as near.
- A date that the library is given twice is judged once.
- Papers' names are compared without case or extra spaces. An unlisted paper that's typed in several such ways is named once, as it's first written, in the past folder and then in the submitted puzzle.
- The past folder includes its subfolders, and names that begin with a dot are skipped. Any other file there has to be a puzzle with a Published header. A link there is refused if it leads to a folder, or out of the past folder.
- A puzzle's headers are Title, Published, Author, Editor, Copyright, Date and Notes. Any other is refused, as is an unknown name in the standards, or a paper or a day that's listed twice.
