#!/bin/sh
# Runs $PROGRAM on far more fragments than a dig is likely to have. It runs in an empty folder.
set -eu
. "$(dirname "$0")/helpers.sh"

cat > animals <<END
dog: 3.1.4.2/3.1.4.3
cat: 3.1.3.1/3.1.2.1 P2-4 p3-4
human: 2.1.2.3/2.1.2.3 P3-4 p3-4
END

# Each of 4,000 dogs is in four pieces, and each of 3,000 people in two.
awk 'BEGIN {
  for (n = 0; n < 4000; n++) print "L c p1-2\nL [p3] p4-m3\nR p1-4\nR m1 ... m3"
  for (n = 0; n < 3000; n++) print "L M1-3\nR [M3]"
}' > finds
"$PROGRAM" animals finds > out
test "$(grep -c '^  possible: ' out)" = 22000
grep -qxF 'Minimum number of animals: 7000' out

pairs 10 L | "$PROGRAM" animals > out
grep -qxF 'Minimum number of animals: 9' out
# A search that gives up says so.
pairs 9 L | awk '{ print "F" NR ":", $0 }' > finds
awk '{ print $0 "\n  possible: dog\n" }' finds > expected
cat >> expected <<END
Minimum number of animals: at least 8
  most repeated tooth: L i1 in F1, F2, F3, F4, F5, F6, F7, F8
  9 would be enough, and there are too many ways to try with fewer
END
"$PROGRAM" animals < finds > out
test "$(tail -n 3 out)" = "$(tail -n 3 expected)"
echo 'dog: 3.1.4.2/3.1.4.3' > animals
"$PROGRAM" animals < finds > out
diff expected out
