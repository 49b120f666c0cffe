# Dental Formula Matcher

Reads shorthand notes on broken jaws, and says which reference animals each fragment could still belong to, why the others are excluded, and the minimum number of animals represented.

    stet build
    tmp/main examples/animals.txt examples/finds.txt
    echo 'R P4-M3' | tmp/main examples/animals.txt

The first run prints:

    J1: L i2 i3 c [p2] p3 p4 m1
      implied by a range: L p4
      possible: dog, red deer
      excluded: cat, by L [p2] (its lower premolars are p3 p4)
      excluded: beaver, by L i2 i3 (it has at most 1 lower incisor) and L c (it has no lower canines) and L [p2] p3 (its only lower premolar is p4)

    J2: R p1 p2 ... m1
      possible: dog
      excluded: cat, by R p1 p2 (its lower premolars are p3 p4)
      excluded: red deer, by R p1 (its lower premolars are p2 p3 p4)
      excluded: beaver, by R p1 p2 (its only lower premolar is p4)

    J3: L [m1] m2
      possible: dog, red deer, beaver
      excluded: cat, by L m2 (it has at most 1 lower molar)

    Minimum number of animals: 2
      most repeated tooth: L m1 in J1, J3

It exits with 0 after a report, 1 if a line isn't understood, 2 for a wrong command line or a file that can't be read, and 3 if the report can't be written.

## Fragments
Each line is a note, with a label and a colon before it if you like. In both files, a line that starts with `#` and a space is a comment.

| Write | For |
|-|-|
| `L`, `R` | the side of the teeth that follow. A note starts with one, and may have both: `L i1 R i1-2` |
| `i1`, `c`, `p3`, `m2` | a lower incisor, canine, premolar or molar |
| `I1`, `C`, `P3`, `M2` | an upper one |
| `p2-4` | p2, p3 and p4 |
| `p3-m1` | every tooth between them in the usual row, which is i1-3 c p1-4 m1-3 |
| `[p2]`, `[p2-3]` | empty sockets, which count as teeth |
| `...` | a broken-off region. It's unknown, as is anything that the note leaves out |

When a range runs from one kind of tooth into another, the teeth between its ends are only *implied*, since a marsupial's `p3-m1` has no p4. They never exclude an animal, but you get a caution if they would. If you saw the p4, write `p3-4 m1`.

## Reference animals
Each line is a name, a colon, and then a formula, a tooth list or both.

| Write | For |
|-|-|
| `dog: 3.1.4.2/3.1.4.3` | incisors, canines, premolars and molars on one side, above and then below |
| `horse: 3.0-1.3-4.3/3.0-1.3.3` | counts that vary |
| `cat: 3.1.3.1/3.1.2.1 P2-4 p3-4` | a formula, and which teeth it counts, for any kinds that you know |
| `beaver: i1 p4 m1-3` | a list alone, which has to be all of each jaw that it mentions |

A formula excludes an animal if one side shows too many teeth of a kind, or a molar beyond its last. It doesn't say which premolars or incisors the animal has, so it takes a list for a lone p2 to exclude the cat.

## The minimum number of animals
It's the fewest animals that the fragments can be shared among, such that none has the same tooth twice on one side, and each one's fragments together still match a reference animal. A fragment that matches nothing is only kept apart by its teeth. The report also names the most repeated tooth, which gives the traditional count and assumes nothing about species.

The exact minimum takes a search. If that can't finish in a second or two, the report says "at least", and gives a number that would be enough.

## What's proved, and what's tested
These are proved, for notes and references that have been read:
- What counts as observed is exactly a note's teeth and empty sockets, apart from implied ones. A broken-off region adds nothing.
- No piece of a set of teeth that an animal could have excludes that animal, and an animal that isn't excluded could have all the teeth that were observed.
- Breaking more off a fragment never excludes another animal.
- The evidence for an exclusion is one or more of the observed teeth.
- No tooth is in more fragments than the one that's found as most repeated. That count is never more than the real number of animals, and a left fragment and a right one never make it two.

These are only tested: reading the files, expanding ranges, that a note has no tooth twice (which the proofs about pieces rely on), passing the observed teeth to the matcher, and the report's wording. So is the final minimum, with its counting by species and its search. It's compared with trying every grouping, on 1,500 small digs.
