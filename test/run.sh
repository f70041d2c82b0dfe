#!/bin/sh
# Runs the built program, $PROGRAM, on a field far larger than any real one.
set -eu

# One club has 30,000 of the 40,000 players. The other 10,000 can each face one of them in the 7,232
# matches that are played, so no clash is needed.
awk 'BEGIN {
  print "name,club,seed"
  for (i = 1; i <= 40000; i++) print "P" i "," (i % 4 ? "Big" : "C" i % 100) "," (i <= 64 ? i : "")
}' > list.csv

"$PROGRAM" make list.csv --number 7 --save draw.json > first
"$PROGRAM" make list.csv --number 7 | cmp - first
"$PROGRAM" make list.csv --number 8 | tail -n +2 > other
if tail -n +2 first | cmp -s - other; then echo "another number gave the same draw"; exit 1; fi
test "$(head -n 1 first)" = "Draw number 7: 40,000 players, 64 seeds, 25,536 byes"
test "$(tail -n 1 first)" = "No clubmates meet in the first round."

# Each player is on one line of the bracket.
sed -n 's/^ .* \(P[0-9]*\) (.*/\1/p' first | sort > printed
tail -n +2 list.csv | cut -d , -f 1 | sort | cmp - printed

"$PROGRAM" show draw.json | cmp - first
"$PROGRAM" withdraw draw.json P1 > revised
test "$(head -n 1 revised)" = "[1] P1 (Big) has withdrawn."
grep -qF "[1] P2 (Big)" revised
"$PROGRAM" show draw.json > shown
test "$(head -n 1 shown)" = "Draw number 7: 39,999 players, 63 seeds, 25,537 byes"

rounds="R64K  R32K  R16K R8192 R4096 R2048 R1024  R512  R256  R128   R64   R32   R16    QF    SF Final"
heading="^ \{30\}$rounds\$"
sed -n 3p first | grep -q "$heading"
test "$(grep -c "$heading" revised)" -eq 1

# The other lines came from the first version, and a published draw must never change.
test "$(grep -v "$heading" first | cksum)" = "2935652576 19780313"
test "$(grep -v "$heading" revised | cksum)" = "3829718547 19780760"
