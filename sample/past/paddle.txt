Title: Up the Creek
Published: Harbor Herald 2026-12-14
Published: Valley Gazette 2026-06-01

CANOE
A#E#A
B#T#R
E###T
RANCH
