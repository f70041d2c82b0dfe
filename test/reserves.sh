#!/bin/sh
# Runs the built program, $PROGRAM, on reserves for a field far larger than any real one.
set -eu

# Big has half of the 32,768 players, so it has one in every match, and no clash.
awk 'BEGIN {
  print "name,club,seed"
  for (i = 1; i <= 32768; i++) print "P" i "," (i % 2 ? "Big" : "C" i % 100) "," (i <= 64 ? i : "")
}' > list.csv
"$PROGRAM" make list.csv --number 7 --save draw.json > /dev/null

# One more from Big has to meet a clubmate, and only that opponent is listed.
"$PROGRAM" withdraw draw.json P100 --reserve R1 --club BIG > revised
test "$(sed -n 2p revised)" = "R1 (Big) comes in as a reserve."
test "$(grep -c '  match [0-9]* v ' revised)" -eq 1
tail -n 1 revised | grep -q '^  Match .*R1.* (Big)$'

# With one fewer from Big, those two can be parted.
"$PROGRAM" withdraw draw.json P101 --reserve R2 > revised
test "$(tail -n 1 revised)" = "No clubmates meet in the first round."

# Each player is on one line of the saved bracket.
"$PROGRAM" show draw.json | sed -n 's/^ .* \([PR][0-9]*\) [^R]*─.*/\1/p' | sort > printed
tail -n +2 list.csv | cut -d , -f 1 | sed 's/^P100$/R1/; s/^P101$/R2/' | sort | cmp - printed

expect_refusal() {
  status=0
  "$PROGRAM" withdraw draw.json P102 "$@" 2> message || status=$?
  test "$status" -eq 1
  grep -q "UTF-8" message
  cmp draw.json before.json
}

# A list that isn't UTF-8 is refused, and so is an argument.
cp draw.json before.json
expect_refusal --reserve "$(printf 'Zo\353')"
expect_refusal --reserve Zoe --club "$(printf 'Malm\366')"
