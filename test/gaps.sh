#!/bin/sh
# Checks that $PROGRAM stops in time on digs with absent teeth. It runs in an empty folder.
set -eu
. "$(dirname "$0")/helpers.sh"

echo 'a search that gives up, where every animal has many gaps and many matches'
copies 50 '0-9.0-1.0-9.0-9/0-9.0-1.0-9.0-9 I1-9 P1-9 M1-9 i1-9 p1-9 m1-9' a > animals
pairs 9 L > finds
copies 8 'L !I1-9 !C !P1-9 !M1-9 R !I1-9 !C !P1-9 !M1-9 !i1-9 !c !p1-9 m1' a >> finds
expect_minimum 'at least 8'

dog_and_human > animals

echo 'a large dig, kept apart by an absence'
{ copies 100000 'L c' a; copies 100000 'L !c' b; } > finds
expect_minimum 100001

echo 'a large dig, kept apart by having too few teeth together'
{ copies 70000 'L !p1' a; copies 70000 'L !p2' b; copies 70000 'L !p3-4' c; } > finds
expect_minimum 2
