#!/bin/sh
# Runs the built program, $PROGRAM, on the sample.
set -e
cp -R "$(dirname "$0")/../sample" sample
cd sample

"$PROGRAM" judge puzzle.txt --standards standards.json --words words.txt --past past \
  --from 2027-01-11 > out
diff report.txt out

"$PROGRAM" judge themed/puzzle.txt --standards themed/standards.json --words words.txt \
  --past past --from 2027-01-11 > out
diff themed/report.txt out

# The sample suits other papers, but not the chosen one.
code=0
"$PROGRAM" judge puzzle.txt --standards standards.json --words words.txt --past past \
  --from 2027-01-11 --paper "metro courier" > out || code=$?
test "$code" = 1
diff - out <<END
Five Square
Vocabulary score 51. Suits 0 of 1.

Blocked for Metro Courier: Sunday 2027-01-17
  must fix: the grid is 5x5, and must be 21x21
END

# A paper's folder may link to the puzzles that it ran.
mkdir past/herald
ln -s ../paddle.txt past/herald/paddle.txt
"$PROGRAM" judge puzzle.txt --standards standards.json --words words.txt --past past \
  --from 2027-01-11 > out
diff report.txt out

"$PROGRAM" number puzzle.txt > out
grep -qx '4-Down NOOSE at r1c4' out

code=0
"$PROGRAM" number missing.txt 2> err || code=$?
test "$code" = 2
grep -q 'no such file or folder' err

# A report that couldn't be written mustn't pass for a verdict.
if [ -w /dev/full ]; then
  code=0
  "$PROGRAM" number puzzle.txt > /dev/full 2> err || code=$?
  test "$code" = 3
  grep -q 'output was lost' err
fi
