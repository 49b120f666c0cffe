# Reviews

## 2027-01-07, at 88da093
**No bug found.**

### What was tried
- The 23 given cases, and about 90 odd notes and reference lines: a `?` in the wrong place, broken brackets and ranges, huge counts, repeated lines and labels, text that isn't UTF-8, and empty files.
- Files that were swapped, cut short, missing, linked or piped, the report piped back in, and a full disk.
- 10,000 random digs of up to 9 fragments, against a new brute-force model of README.md's rules. Every match, caution and minimum agreed. Each `?` fragment got the lines that it gets with `L`, and each dig drawn without `?` got the same report as before that ticket. 20,000 damaged copies of those inputs caused no panic.
- Large made-up digs. 100,000 pieces of 12 real species took under 4 s, and 10,000 pieces against 5,000 animals took 21 s.

### For the owner to decide
These follow the written rules, but could hurt a user. Below, `human` is `2.1.2.3/2.1.2.3` and `dog` is `3.1.4.2/3.1.4.3`.

1. **One odd jaw, broken in two, counts as two animals.** With only `human`, an extra premolar in `L p2-4` gives a minimum of 1. As `L p2` and `L p3-4` it gives 2, though both pieces match the human that they came from. Rule 6 in NOTES.md doesn't allow for this. Should it add that each animal has to fit its reference line?
2. **The report doesn't name the tooth behind a minimum that comes from `?` fragments.** Nine of `? m1` and two of `L p3` give 5, with "most repeated tooth: L p3" and nothing on the m1. Three of `? m1` give "no tooth is repeated on the same side", though two of them have to be. The ticket asks for this wording.
3. **"At least" comes in smaller digs than README.md suggests, and can be half the answer.** With only `human`, 17 loose premolars (`? p1` to `? p4` in turn) give "at least 4" for 5, and 29 give "at least 4" for 8. The report does give the larger number as enough. Among made-up digs with both absences and `?`, it was said for 1 of 48 with 30 pieces, 5 of 48 with 60, and 8 of 48 with 500.
4. **A short list with its formula left off excludes its own animal.** With `cat: P2-4 p3-4`, a cat's `L c p3 p4 m1` gets "it has no lower canines" and "it has no lower molars".
5. **A line that's commented out with no space is still counted.** `#J1: L p3` and `J2: L p3` give 2.

These gaps were tried too. They behave as README.md and NOTES.md say, and the owner's earlier tickets or cases cover most of them.
- The right animal is excluded: `mouse: I1 M3` by `L M1`, `human` by `L m1-2 !m3`, and an animal with one upper incisor by `L !I1-3 I5`.
- A wrong animal stays possible: `dog` for `L I5`, and `human` for `L p1-2 R p3-4`.
- The count is high: `L [p2] p3` and its own loose `L p2` give 2.
- The count is low: with only `dog`, its `R p1-4` and a beaver's `L i1 !i2-p3 p4` give 1.
- A fragment is lost without a warning: `# 12: L p3` is a comment, and `L p3 J2: L p3` is one fragment.
- It's slow: 100,000 nearly all different skulls that share one tooth took 43 s with `L`, and 60 s with `?`.

## 2027-01-07, at bf74dce
**No bug found.** The code is the same as in the review above, so this one looked elsewhere.

### What was tried
- 960 digs of 20 to 1,000 pieces, broken from known animals of up to 30 species, with sockets, absences and `?`, but no ranges. Each fragment's lines agreed word for word with a new model. The lines under the minimum named the right teeth and fragments, and no minimum was above the real number.
- The same digs with both files reversed, and through the builds from before the last two tickets. Each dig that an old build could read got the same report from it, even where the search gave up.
- 300 digs of left pieces, each with a right copy or a `?` copy of every piece added. No minimum rose above what was enough for the left ones alone.
- About 50 odd inputs: formulas as books print them, spreadsheet rows, UTF-16, museum numbers, labels that look alike, ranges over marsupials' and rodents' jaws, and a closed input or output.
- Long reference lists. Against 400 species, 30,000 pieces took 4 s, and 30,000 larger pieces, most with both sides, took 11 s.

### For the owner to decide
These follow the written rules, but could hurt a user.

1. **A textbook formula with a count that varies is read as a list, and excludes its own animal.** `bear: I3 C1 P2-4 M2 i3 c1 p2-4 m3` is accepted, and a bear's `L m1-3` gets "its only lower molar is m3". The line would be refused with `P4` for `P2-4`. README.md warns only about jaws with one or two kinds.
2. **A total after a dash is read as a molar count that varies.** `dog: 3.1.4.2/3.1.4.3 - 42` gives a dog 3 to 42 lower molars, with no warning. Beside `opossum: 5.1.3.4/4.1.3.4 - 50`, an `R m4` is then a possible dog, and with `L p1-4` the minimum is 1. Without the totals it's 2. A total after just a space or a comma is refused.
3. **An animal that's listed by one jaw matches every piece of the other, and can lower the count.** With `dog: 3.1.4.2/3.1.4.3` and `opossum: 5.1.3.4/4.1.3.4`, `L P1-4` and `R M4` give 2. Add README.md's `beaver: i1 p4 m1-3`, and both are possible beavers, so they give 1. The report doesn't say that the beaver's upper teeth are unknown.
4. **"At least" is common in large digs, even without absences or `?`.** README.md calls it rare for an ordinary dig. The number that was enough was never more than 5 higher. Of 60 digs of each kind and size, these said it:

   | Pieces | Plain | With absences | With `?` | With both |
   |-|-|-|-|-|
   | 20 | 0 | 0 | 0 | 0 |
   | 60 | 0 | 1 | 0 | 5 |
   | 200 | 1 | 8 | 1 | 20 |
   | 1,000 | 8 | 11 | 7 | 32 |

5. **The number after "at least" can depend on the order of the lines.** Reversing both files changed it for 3 of the 960 digs, all of 1,000 pieces. One went from "at least 86" to "at least 89", and one from "at least 96" to an exact 98.
6. **Labels that look alike get past the check for a line entered twice.** `J 1: L m1`, and the same line with two spaces in its label, give 2. So do two of `Jé: L m1` whose accents are encoded differently, and labels that differ by a zero-width space.
7. **Many scattered notes against many species take minutes.** 30,000 skulls, each with a random 10 to 40% of its places noted as present or absent, took 7 s against 30 species, 40 s against 100, and 171 s against 400. README.md warns of this, and real jaws don't break that way.
