#!/bin/sh
# Runs the built program, $PROGRAM, on very large fields that get each kind of warning.
set -eu

# These 40,000 players' names look alike in pairs, and their clubs all look alike.
awk 'BEGIN {
  print "name,club,seed"
  for (i = 1; i <= 40000; i++) {
    club = "Club"
    for (bit = 1; bit < 65536; bit *= 2) club = club (int(i / bit) % 2 ? "." : "-")
    print "P" (i % 2 ? "-" : "") int((i + 1) / 2) "," club ","
  }
}' > alike.csv

"$PROGRAM" make alike.csv --number 7 --save alike.json > /dev/null 2> warnings
test "$(wc -l < warnings)" -eq 20001
test "$(head -n 1 warnings | tr , '\n' | grep -c '"Club')" -eq 40000
test "$(sed -n 2p warnings)" = \
  'draw: warning: these names look alike, but count as different: "P-1", "P1"'

# Someone who reads only the top of the bracket is still warned.
"$PROGRAM" show alike.json 2> cut_short | head -n 5 > /dev/null
cmp cut_short warnings

"$PROGRAM" withdraw alike.json P1 > /dev/null 2> revised_warnings
test "$(wc -l < revised_warnings)" -eq 20000

# Each of these 40,000 rows takes two lines, and has a name like Bye and a club of marks alone.
awk 'BEGIN {
  print "name,club,seed"
  for (i = 1; i <= 40000; i++) {
    club = ""
    for (bit = 1; bit < 65536; bit *= 2) club = club (int(i / bit) % 2 ? "." : "-")
    print "\"Bye\n" i "\"," club ","
  }
}' > padded.csv

"$PROGRAM" make padded.csv --number 7 --save padded.json > /dev/null 2> warnings
head -n 1 warnings | grep -q 'missing: lines 2-3, 4-5, .*, 80000-80001$'
test "$(grep -c 'counts as a club' warnings)" -eq 40000
test "$(grep -c 'counts as a player' warnings)" -eq 40000

"$PROGRAM" withdraw padded.json "Bye 1" --reserve Bye-1 > /dev/null 2> warnings
test "$(head -n 1 warnings)" = \
  'draw: warning: the reserve "Bye-1" looks like someone who has withdrawn: "Bye 1"'
test "$(grep -c 'counts as a club' warnings)" -eq 39999
test "$(grep -c 'counts as a player' warnings)" -eq 40000
