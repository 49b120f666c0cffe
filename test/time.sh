#!/bin/sh
# Checks that $PROGRAM stops searching in time. It runs in an empty folder.
set -eu
. "$(dirname "$0")/helpers.sh"

roomy=9.1.9.9/9.1.9.9
usual_skull='L I1-3 C P1-4 M1-3 R I1-3 C P1-4 M1-3 i1-3 c p1-4 m1-3'
huge_skull='L I1-9 C P1-9 M1-9 R I1-9 C P1-9 M1-9 i1-9 c p1-9 m1-9'

# The time depends neither on how many teeth an animal has been given, nor on how many it matches.
for count in 0 1 50 2000; do
  for skull in 'R ...' "$usual_skull" "$huge_skull"; do
    echo "$count animals, and $skull"
    copies $count $roomy > animals
    { pairs 9 L; copies 8 "$skull"; } > finds
    expect_minimum 'at least 8'
  done
done

echo 'the skulls match every animal, and the pairs none'
copies 20000 9.1.9.9/0.0.0.0 > animals
{ pairs 9 L; copies 8 'L I1-3 C P1-4 M1-3'; } > finds
expect_minimum 'at least 8'

# Nor does it grow with the square of a dig's size, whatever keeps the fragments apart.
dog_and_human > animals

echo 'a large dig, kept apart by a repeated tooth'
copies 300000 'L m1' > finds
expect_minimum 300000

echo 'a large dig, kept apart by species'
{ copies 100000 'L p1-4' a; copies 100000 'R M3' b; } > finds
expect_minimum 200000

echo 'a large dig, kept apart by having too many teeth together'
{ copies 70000 'L p1-2 M3' a; copies 70000 'L M3' b; copies 70000 'L p3-4' c; } > finds
expect_minimum 140000

echo 'a large dig that the search gives up on'
{ copies 70000 'L p2-3' a; copies 70000 'L p3-4' b; copies 70000 'L p2 p4' c; } > finds
expect_minimum 'at least 140000'
