Five Square
Vocabulary score 51. Suits 3 of 8.

Blocked for Valley Gazette: Monday 2027-01-11, Tuesday 2027-01-12
  must fix: obscure ARSON crosses obscure NOOSE [7-Across, 4-Down, r3c4]

Suits Valley Gazette: Friday 2027-01-15, Saturday 2027-01-16
  costs 5: NOOSE is rated 30, and the minimum is 35 [4-Down]

Blocked for Harbor Herald: Monday 2027-01-11, Wednesday 2027-01-13
  must fix: CANOE is in this paper's puzzle of 2026-12-14 [6-Across]

Suits Harbor Herald: Friday 2027-01-15

Blocked for Metro Courier: Sunday 2027-01-17
  must fix: the grid is 5x5, and must be 21x21
