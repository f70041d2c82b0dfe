#!/bin/sh
# Runs the built program, $PROGRAM, on the largest fields that --apart takes.
set -eu

# Writes a list of $1 players from $2 clubs of uneven sizes, of whom $3 are seeds.
write_list() {
  awk -v size="$1" -v clubs="$2" -v seeds="$3" 'BEGIN {
    print "name,club,seed"
    for (i = 1; i <= size; i++) print "P" i ",C" (i * i % 1031) % clubs "," (i <= seeds ? i : "")
  }' > list.csv
}

# Each takes about half a second at most. The checksums are of published draws, which never change.
expect_draw() {
  write_list "$1" "$2" "$3"
  rm -f draw.json
  timeout 5 "$PROGRAM" make list.csv --number 7 --apart --save draw.json > made
  "$PROGRAM" show draw.json | cmp - made
  test "$(cksum < made)" = "$4" || { echo "$1 $2 $3 gave $(cksum < made)"; exit 1; }
}

expect_draw 1024 1000 0 "3970285001 214568"
expect_draw 1024 128 64 "2390840041 222135"
expect_draw 1024 2 1024 "1436402708 220799"
expect_draw 1024 1 0 "3099666640 218363"
expect_draw 768 6 32 "4025065424 217326"
expect_draw 513 40 513 "2491397010 225629"

# A saved draw that was edited may be larger than --apart would make.
write_list 40000 1000 64
"$PROGRAM" make list.csv --number 7 --save large.json > /dev/null
sed 's/"number": 7,/& "apart": true,/' large.json > edited.json
"$PROGRAM" withdraw edited.json P1 > revised
grep -q '^Draw number 7, clubs apart: 39,999 players' revised
clubs=$(tail -n +2 list.csv | cut -d , -f 2 | sort -u | wc -l)
test "$(grep -c '^  C[0-9]*: ' revised)" -eq "$clubs"
