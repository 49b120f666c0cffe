#!/bin/sh
# Tries the built program, $PROGRAM, on real pipes and devices. It runs in an empty folder.
set -eu

printf 'dog: 3.1.4.2/3.1.4.3\ncat: 3.1.3.1/3.1.2.1 P2-4 p3-4\n' > animals
echo 'L i2-3 c [p2] p3-m1' | "$PROGRAM" animals > out
grep -qxF 'line 1: L i2 i3 c [p2] p3 p4 m1' out
grep -qxF '  possible: dog' out
grep -qxF '  excluded: cat, by L [p2] (its lower premolars are p3 p4)' out

# A report that can't be written is a failure.
if [ -w /dev/full ]; then
  code=0
  echo 'L m1' | "$PROGRAM" animals > /dev/full 2> err || code=$?
  test "$code" = 3
  grep -qF 'the report is incomplete' err
fi
