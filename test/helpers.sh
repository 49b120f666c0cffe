# What the scripts in this folder share. With no #! line, it isn't run as a test itself.

# Reports on the files `animals` and `finds`, and expects the minimum to read $1, with no fragment
# left out. A run should take a few seconds. The limit is on processor time, so a busy machine
# doesn't use it up.
expect_minimum() {
  (ulimit -t 20 && exec "$PROGRAM" animals finds > out)
  grep -qxF "Minimum number of animals: $1" out
  test "$(grep -c '^  possible: ' out)" -eq "$(wc -l < finds)"
}

# Prints $1 lines with the description $2. Their names are numbered, and start with $3 if it's given.
copies() {
  awk -v count="$1" -v text="$2" -v name="${3:-n}" 'BEGIN {
    for (n = 0; n < count; n++) print name n ":", text
  }'
}

# Prints a fragment on side $2 for each pair from $1 teeth. On a known side, an animal can take
# five of the 45 pairs from ten teeth, so the answer is 9. It's also 9 for the 36 from nine teeth,
# since an animal can only take four. But the search can't try every way with 8, and gives up.
pairs() {
  awk -v count="$1" -v side="$2" 'BEGIN {
    split("i1 i2 i3 c p1 p2 p3 p4 m1 m2", tooth, " ")
    for (a = 1; a <= count; a++)
      for (b = a + 1; b <= count; b++) print side, tooth[a], "...", tooth[b]
  }'
}

dog_and_human() {
  printf 'dog: 3.1.4.2/3.1.4.3\nhuman: 2.1.2.3/2.1.2.3\n'
}
