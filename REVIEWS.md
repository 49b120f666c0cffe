# Reviews

## 2027-01-07, at 88da093
**No bug found.**

### What was tried
- The 23 given cases, and about 90 odd notes and reference lines: a `?` in the wrong place, broken brackets and ranges, huge counts, repeated lines and labels, text that isn't UTF-8, and empty files.
- Files that were swapped, cut short, missing, linked or piped, the report piped back in, and a full disk.
- 10,000 random digs of up to 9 fragments, against a new brute-force model of README.md's rules. Every match, caution and minimum agreed. Each `?` fragment got the lines that it gets with `L`, and each dig drawn without `?` got the same report as before that ticket. 20,000 damaged copies of those inputs caused no panic.
- Large made-up digs. 100,000 pieces of 12 real species took under 4 s, and 10,000 pieces against 5,000 animals took 21 s.

### For the owner to decide
These follow the written rules, but could hurt a user. Below, `human` is `2.1.2.3/2.1.2.3` and `dog` is `3.1.4.2/3.1.4.3`.

1. **One odd jaw, broken in two, counts as two animals.** With only `human`, an extra premolar in `L p2-4` gives a minimum of 1. As `L p2` and `L p3-4` it gives 2, though both pieces match the human that they came from. Rule 6 in NOTES.md doesn't allow for this. Should it add that each animal has to fit its reference line?
2. **The report doesn't name the tooth behind a minimum that comes from `?` fragments.** Nine of `? m1` and two of `L p3` give 5, with "most repeated tooth: L p3" and nothing on the m1. Three of `? m1` give "no tooth is repeated on the same side", though two of them have to be. The ticket asks for this wording.
3. **"At least" comes in smaller digs than README.md suggests, and can be half the answer.** With only `human`, 17 loose premolars (`? p1` to `? p4` in turn) give "at least 4" for 5, and 29 give "at least 4" for 8. The report does give the larger number as enough. Among made-up digs with both absences and `?`, it was said for 1 of 48 with 30 pieces, 5 of 48 with 60, and 8 of 48 with 500.
4. **A short list with its formula left off excludes its own animal.** With `cat: P2-4 p3-4`, a cat's `L c p3 p4 m1` gets "it has no lower canines" and "it has no lower molars".
5. **A line that's commented out with no space is still counted.** `#J1: L p3` and `J2: L p3` give 2.

These gaps were tried too. They behave as README.md and NOTES.md say, and the owner's earlier tickets or cases cover most of them.
- The right animal is excluded: `mouse: I1 M3` by `L M1`, `human` by `L m1-2 !m3`, and an animal with one upper incisor by `L !I1-3 I5`.
- A wrong animal stays possible: `dog` for `L I5`, and `human` for `L p1-2 R p3-4`.
- The count is high: `L [p2] p3` and its own loose `L p2` give 2.
- The count is low: with only `dog`, its `R p1-4` and a beaver's `L i1 !i2-p3 p4` give 1.
- A fragment is lost without a warning: `# 12: L p3` is a comment, and `L p3 J2: L p3` is one fragment.
- It's slow: 100,000 nearly all different skulls that share one tooth took 43 s with `L`, and 60 s with `?`.
