#!/bin/sh
# Checks that $PROGRAM stops in time on digs with unknown sides. It runs in an empty folder.
set -eu
. "$(dirname "$0")/helpers.sh"

echo 'a search that gives up, where every animal has many teeth and many matches'
copies 2000 9.1.9.9/9.1.9.9 a > animals
pairs 9 '?' > finds
copies 8 '? I1-9 C P1-9 M1-9' a >> finds
expect_minimum 'at least 4'

dog_and_human > animals

echo 'a large dig, with one tooth on any side'
{ copies 200001 '? m1' a; copies 60000 'R m1' b; copies 20000 'L m1 R m1' c; } > finds
expect_minimum 150001
grep -qF ', c19999 (300001 copies need 150001 animals)' out

echo 'a large dig, with an odd number of each species'
{ copies 100001 '? p1-4' a; copies 100001 '? M3' b; } > finds
expect_minimum 100002

echo 'a large dig that the search gives up on'
{ copies 70000 '? p3-4' a; copies 70000 'L p3' b; copies 70000 'R p4' c; } > finds
expect_minimum 'at least 70000'
