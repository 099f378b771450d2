# Notes

## Open questions
SPEC.md is a short brief, so these were decided without the owner.
- **Which rules are mandatory?** Each paper chooses. A rule is mandatory unless the paper gives it a penalty, and only then can a high vocabulary score make up for it. No paper can waive the rules on clues and numbers.
- **Recent as of when?** A weekday is judged for its first date on or after the day that the editor gives. A puzzle that's booked for after that date counts too, since readers would see the repeat either way.
- **How obscure is a word that isn't in the list?** It's rated 0, so that a misspelling can't pass for a good word.

## Rules that must always hold
1. My entries get the numbers that a solver would see in the printed grid.
2. No puzzle passes unless every entry has exactly one clue, under its correct number, and no clue is left over.
3. A high vocabulary score never outweighs a broken mandatory rule.
4. A repeated answer counts against a paper only if that same paper ran it.
5. I get an answer for every day on which a paper runs a crossword, and a puzzle that meets its standards isn't turned away.
6. When a puzzle is blocked, I'm told why, and which squares or clues to mend.
