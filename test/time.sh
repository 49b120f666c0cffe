#!/bin/sh
# Checks that $PROGRAM stops searching in time. It runs in an empty folder.
set -eu

# Reports on the files `animals` and `finds`, and expects the minimum to read $1. A run should take
# a second or two. The limit is on processor time, so a busy machine doesn't use it up.
expect_minimum() {
  (ulimit -t 20 && exec "$PROGRAM" animals finds > out)
  grep -qxF "Minimum number of animals: $1" out
}

# Prints $1 lines with the description $2. Their names are numbered, and start with $3 if it's given.
copies() {
  awk -v count="$1" -v text="$2" -v name="${3:-n}" 'BEGIN {
    for (n = 0; n < count; n++) print name n ":", text
  }'
}

# These 36 fragments take 9 animals, and the search can't try every way with 8.
pairs() {
  awk 'BEGIN {
    split("i1 i2 i3 c p1 p2 p3 p4 m1", tooth, " ")
    for (a = 1; a <= 9; a++) for (b = a + 1; b <= 9; b++) print "L", tooth[a], "...", tooth[b]
  }'
}

roomy=9.1.9.9/9.1.9.9
usual_skull='L I1-3 C P1-4 M1-3 R I1-3 C P1-4 M1-3 i1-3 c p1-4 m1-3'
huge_skull='L I1-9 C P1-9 M1-9 R I1-9 C P1-9 M1-9 i1-9 c p1-9 m1-9'

# The time depends neither on how many teeth an animal has been given, nor on how many it matches.
for count in 0 1 50 2000; do
  for skull in 'R ...' "$usual_skull" "$huge_skull"; do
    echo "$count animals, and $skull"
    copies $count $roomy > animals
    { pairs; copies 8 "$skull"; } > finds
    expect_minimum 'at least 8'
  done
done

echo 'the skulls match every animal, and the pairs none'
copies 20000 9.1.9.9/0.0.0.0 > animals
{ pairs; copies 8 'L I1-3 C P1-4 M1-3'; } > finds
expect_minimum 'at least 8'

# Nor does it grow with the square of a dig's size, whatever keeps the fragments apart.
printf 'dog: 3.1.4.2/3.1.4.3\nhuman: 2.1.2.3/2.1.2.3\n' > animals

echo 'a large dig, kept apart by a repeated tooth'
copies 300000 'L m1' > finds
expect_minimum 300000

echo 'a large dig, kept apart by species'
{ copies 100000 'L p1-4' a; copies 100000 'R M3' b; } > finds
expect_minimum 200000

echo 'a large dig, kept apart by having too many teeth together'
{ copies 70000 'L p1-2 M3' a; copies 70000 'L M3' b; copies 70000 'L p3-4' c; } > finds
expect_minimum 140000

echo 'a large dig that the search gives up on'
{ copies 70000 'L p2-3' a; copies 70000 'L p3-4' b; copies 70000 'L p2 p4' c; } > finds
expect_minimum 'at least 140000'
