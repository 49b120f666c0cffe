#!/bin/sh
# Checks that $PROGRAM stops in time on digs with unknown sides. It runs in an empty folder.
set -eu

# As in time.sh, the limit is on processor time.
expect_minimum() {
  (ulimit -t 20 && exec "$PROGRAM" animals finds > out)
  grep -qxF "Minimum number of animals: $1" out
  test "$(grep -c '^  possible: ' out)" -eq "$(wc -l < finds)"
}

# Prints $1 lines with the description $2. Their names are numbered, and start with $3.
copies() {
  awk -v count="$1" -v text="$2" -v name="$3" 'BEGIN {
    for (n = 0; n < count; n++) print name n ":", text
  }'
}

echo 'a search that gives up, where every animal has many teeth and many matches'
copies 2000 9.1.9.9/9.1.9.9 a > animals
awk 'BEGIN {
  split("i1 i2 i3 c p1 p2 p3 p4 m1", tooth, " ")
  for (a = 1; a <= 9; a++) for (b = a + 1; b <= 9; b++) print "?", tooth[a], "...", tooth[b]
}' > finds
copies 8 '? I1-9 C P1-9 M1-9' a >> finds
expect_minimum 'at least 4'

printf 'dog: 3.1.4.2/3.1.4.3\nhuman: 2.1.2.3/2.1.2.3\n' > animals

echo 'a large dig, with one tooth on any side'
{ copies 200001 '? m1' a; copies 60000 'R m1' b; copies 20000 'L m1 R m1' c; } > finds
expect_minimum 150001
grep -qF ', c19999 (300001 copies need 150001 animals)' out

echo 'a large dig, with an odd number of each species'
{ copies 100001 '? p1-4' a; copies 100001 '? M3' b; } > finds
expect_minimum 100002

echo 'a large dig that the search gives up on'
{ copies 70000 '? p3-4' a; copies 70000 'L p3' b; copies 70000 'R p4' c; } > finds
expect_minimum 'at least 70000'
