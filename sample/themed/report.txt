Undone
Vocabulary score 39, or 48 without the theme. Suits 1 of 3.

Suits Valley Gazette: Thursday 2027-01-14

Blocked for Valley Gazette: Saturday 2027-01-16
  must fix: DESCENT is rated 0, and the minimum is 30 [1-Across]
  must fix: DESCARF is rated 0, and the minimum is 30 [1-Down]
  must fix: the theme has 2 entries, and the limit is 0 [1-Across, 1-Down]

Blocked for Harbor Herald: Friday 2027-01-15
  must fix: the grid has 1 rebus square, and the limit is 0 [r1c1]
