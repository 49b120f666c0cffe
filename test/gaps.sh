#!/bin/sh
# Checks that $PROGRAM stops in time on digs with absent teeth. It runs in an empty folder.
set -eu

# As in time.sh, the limit is on processor time.
expect_minimum() {
  (ulimit -t 20 && exec "$PROGRAM" animals finds > out)
  grep -qxF "Minimum number of animals: $1" out
}

# Prints $1 lines with the description $2. Their names are numbered, and start with $3.
copies() {
  awk -v count="$1" -v text="$2" -v name="$3" 'BEGIN {
    for (n = 0; n < count; n++) print name n ":", text
  }'
}

echo 'a search that gives up, where every animal has many gaps and many matches'
copies 50 '0-9.0-1.0-9.0-9/0-9.0-1.0-9.0-9 I1-9 P1-9 M1-9 i1-9 p1-9 m1-9' a > animals
awk 'BEGIN {
  split("i1 i2 i3 c p1 p2 p3 p4 m1", tooth, " ")
  for (a = 1; a <= 9; a++) for (b = a + 1; b <= 9; b++) print "L", tooth[a], "...", tooth[b]
}' > finds
copies 8 'L !I1-9 !C !P1-9 !M1-9 R !I1-9 !C !P1-9 !M1-9 !i1-9 !c !p1-9 m1' a >> finds
expect_minimum 'at least 8'

printf 'dog: 3.1.4.2/3.1.4.3\nhuman: 2.1.2.3/2.1.2.3\n' > animals

echo 'a large dig, kept apart by an absence'
{ copies 100000 'L c' a; copies 100000 'L !c' b; } > finds
expect_minimum 100001

echo 'a large dig, kept apart by having too few teeth together'
{ copies 70000 'L !p1' a; copies 70000 'L !p2' b; copies 70000 'L !p3-4' c; } > finds
expect_minimum 2
