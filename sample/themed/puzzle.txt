Title: Undone
Theme: A1, D1

[DES]CENT
CANOE
ARSON
ROUSE
FLEET

A1. Make a skunk fit for company? ~ DESCENT
A6. Boat with a paddle ~ CANOE
A7. Firebug's crime ~ ARSON
A8. Wake from a nap ~ ROUSE
A9. All of a navy's ships ~ FLEET

D1. Start to undress a snowman? ~ DESCARF
D2. Song for December ~ CAROL
D3. Come next ~ ENSUE
D4. Loop in a lasso ~ NOOSE
D5. Article of faith ~ TENET
