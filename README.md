# Dental Formula Matcher

This command is for people who record fossil jaws. It reads your shorthand notes on broken jaws, and compares them with a list of reference animals. It tells you which animals each fragment could still belong to, why the others are excluded, and the minimum number of animals that the fragments came from.

An animal is described by its *dental formula*, which counts its incisors, canines, premolars and molars on one side of the mouth, first above and then below. A dog's is `3.1.4.2/3.1.4.3`, so each side of its upper jaw has three incisors, one canine, four premolars and two molars. Its lower jaw has one more molar.

## Running it
The command takes two files. The first, such as examples/animals.txt, has the reference animals:

    # Each line has a name, a dental formula, and the teeth whose numbers are known.
    dog: 3.1.4.2/3.1.4.3
    cat: 3.1.3.1/3.1.2.1 P2-4 p3-4
    red deer: 0.1.3.3/3.1.3.3 P2-4 p2-4
    beaver: 1.0.1.3/1.0.1.3 P4 p4

A tooth is written as its initial and its number from the front, with a capital for the upper jaw. So the cat's `p3-4` says that its two lower premolars are the third and the fourth.

The second file, such as examples/finds.txt, has a note on each fragment:

    # Trench 2
    J1: L i2-3 c [p2] p3-m1
    J2: R p1-2 ... m1
    J3: L [m1] m2

J1 is a left lower jaw. It has the second and third incisors, the canine, an empty socket for the second premolar, and the teeth from the third premolar to the first molar. The dots in J2 mark a region that's broken off.

From the top of the project, build the command and run it on those files:

    stet build
    tmp/main examples/animals.txt examples/finds.txt

It prints this report:

    J1: L i2 i3 c [p2] p3 p4 m1
      implied by a range: L p4
      possible: dog, red deer
      excluded: cat, by L [p2] (its lower premolars are p3 p4)
      excluded: beaver, by L i2 i3 (it has at most 1 lower incisor) and L c (it has no lower canines) and L [p2] p3 (its only lower premolar is p4)

    J2: R p1 p2 ... m1
      possible: dog
      excluded: cat, by R p1 p2 (its lower premolars are p3 p4)
      excluded: red deer, by R p1 (its lower premolars are p2 p3 p4)
      excluded: beaver, by R p1 p2 (its only lower premolar is p4)

    J3: L [m1] m2
      possible: dog, red deer, beaver
      excluded: cat, by L m2 (it has at most 1 lower molar)

    Minimum number of animals: 2
      most repeated tooth: L m1 in J1, J3

J1 and J3 both have a left m1, as a tooth or as a socket, so they came from two animals.

If you leave out the second file, or write `-` for it, the notes are read from standard input:

    echo 'R P4-M3' | tmp/main examples/animals.txt

The command exits with 0 after a report, 1 if a line isn't understood, 2 for a wrong command line or a file that can't be read, and 3 if the report can't be written.

Read the [warnings](#warnings) before you rely on a report.

## Writing the files
In both files, a line that starts with `#` and a space is a comment, and blank lines are ignored.

### Fragments
Each line is a note, with a label and a colon before it if you like.

| Write | For |
|-|-|
| `L`, `R` | the side of the teeth that follow. A note starts with its side, and may have both: `L i1 R i1-2` |
| `?` | a side that isn't known, as in `? [p2] p3-m1`. All of the note's teeth are on that one side, so it comes first, and the note has no other side mark |
| `i1`, `c`, `p3`, `m2` | a lower incisor, canine, premolar or molar |
| `I1`, `C`, `P3`, `M2` | an upper one |
| `p2-4` | p2, p3 and p4 |
| `p3-m1` | every tooth between them in the usual row, which is i1-3 c p1-4 m1-3 |
| `[p2]`, `[p2-3]` | empty sockets, which count as teeth |
| `!p1`, `!i2-p3` | teeth that were seen to be absent: the bone is intact, and has no socket |
| `...` | a broken-off region. It's unknown, as is anything that the note leaves out |

When a range runs from one kind of tooth into another, the teeth between its ends are only *implied*, since a marsupial's `p3-m1` has no p4. They never exclude an animal, but you get a caution if they would. If you saw the p4, write `p3-4 m1`. The whole of an absent range was seen, so none of it is implied.

### Reference animals
Each line is a name, a colon, and then a formula, a tooth list or both.

| Write | For |
|-|-|
| `dog: 3.1.4.2/3.1.4.3` | incisors, canines, premolars and molars on one side, above and then below |
| `horse: 3.0-1.3-4.3/3.0-1.3.3` | counts that vary |
| `cat: 3.1.3.1/3.1.2.1 P2-4 p3-4` | a formula, and which teeth it counts, for any kinds that you know |
| `beaver: i1 p4 m1-3` | a list alone, which has to be all of each jaw that it mentions |

## How animals are excluded
An animal is excluded only by something that you saw: a tooth, an empty socket or an absence.

### By teeth that are present
A formula excludes an animal if one side shows too many teeth of a kind, or a molar beyond its last. It doesn't say which premolars or incisors the animal has, so it takes a list for a lone p2 to exclude the cat. A list excludes an animal by any tooth that it leaves out, among the kinds that it names after a formula, or else in the jaws that it mentions.

A jaw that a list alone doesn't mention excludes nothing, by its teeth or by its absences. If a fragment has a tooth, a socket or an absence in such a jaw, a line under "possible" names those animals:

    upper teeth not listed, so not compared: beaver

### By teeth that are absent
A beaver's jaw with its long gap, `L i1 !i2-p3 p4`, can't be a dog's. Two things decide that, for each jaw and kind:
- An animal's *least count* is its formula's count, or the bottom if that varies. With no formula, it's the number listed.
- Its *places* are the listed teeth, if its list names that kind. Otherwise they're the numbers from 1 to the end of the usual row, or to the top of the formula's count if that's greater.

Absent incisors, canines or premolars exclude it when they leave one side fewer places than its least count. Molars are lost from the back, so it always has the first of its places, as many as its least count, and an absence in any of those excludes it. Absent teeth are judged apart from present ones, and each side apart from the other.

## The minimum number of animals
The minimum is the fewest animals that the fragments can be shared among, under three conditions:
- No animal has the same tooth twice on one side.
- No animal has a tooth where it has an absence.
- Each animal's fragments together still match a reference animal, absences included.

Sockets and implied teeth count as teeth for the first two, so `L p3-m1` and `L p4` are two animals. Two fragments with the same absence may be one animal, since they may be the two ends of one gap. A fragment that matches nothing is only kept apart place by place, by its teeth and its absences.

The report also names the most repeated tooth, which gives the traditional count and assumes nothing about species. An absent tooth is never a repeated one.

A fragment marked `?` counts as a left or a right one, whichever takes fewer animals. So `? m1` and `L m1` may be one animal, but with an `R m1` as well they're two. A tooth's copies on all sides need half as many animals, rounded up, and a fragment with it on both sides has two. If the tooth with the most copies needs more than one animal, and more than any tooth on a known side does, it's the one that's named:

    most repeated tooth: m1 in A, B, C (3 copies need 2 animals)

The exact minimum takes a search. If that can't finish in a second or two, the report says "at least", and gives a number that would be enough.

## Lines that are refused
If a line can't be understood, the command says which it is and why, and prints no report.

A line that starts with `#` but has no space after it, such as `#J1: L p3`, is refused unless a digit comes next. A `!` goes directly before a tooth or a range. It's refused anywhere else in a note, inside brackets, and in a formula or a tooth list.

These reference lines are refused too, since they could exclude an animal by its own teeth, or give it teeth that it lacks:
- A list alone can't name three or four kinds in either jaw, with just one tooth of each. That's how textbooks write a formula, as in `I3 C1 P4 M2`. If those really are the teeth, put the formula before them.
- A list alone can't have a range from one kind of tooth into another, such as `i1-m4` or even `p4-m3`. Write each kind apart: `i1-4 c p1-3 m1-4`. After a formula, which checks its counts, such a range follows the usual row.
- A list alone has to name a molar in each jaw that it mentions, so `P2-4 p3-4`, whose formula was left off, is refused. If the animal really has none, say so in a formula: `1.1.3.0/0.1.3.0`.
- A formula can't allow more than one canine in a jaw, as `3.4.1.2/3.4.1.3` does, where two counts were swapped. That goes for `0-2` as well.
- A formula can't have a count above 9, even at the top of one that varies. So leave off a total, such as the one in `3.1.4.2/3.1.4.3 - 42`.

## Warnings
Some lines are accepted, but may not mean what you meant:
- **`#12: L p3` is a fragment, and is counted,** since a `#` directly before a digit is part of a label or a name. `# 12: L p3` is a comment.
- **A jaw with only one or two kinds, such as `I1 M1`, is always read as a list.** So a textbook's `I1 M3` gives a mouse just the one molar, M3. Write `I1 M1-3`.
- **A textbook formula with a count that varies, such as `I3 C1 P2-4 M2`, is read as a list.** Its only molar is then M2, so it excludes its own animal. Write its counts as a formula: `3.1.2-4.2/3.1.2-4.3`.
- **A total below 10, after a formula and a dash, is read as a count that varies.** Leave it off.

An absence can exclude the right animal, unless you keep to these:
- **A healed socket is still `[p1]`.** The animal had that tooth, and lost it in life.
- **A species that sometimes lacks a tooth needs a count that varies,** as in `human: 2.1.2.2-3/2.1.2.2-3`.
- **Under a formula alone, absences assume that its teeth are numbered within [its places](#by-teeth-that-are-absent).** If you call an animal's only incisor I5, `!I1-3` excludes it, unless you list that I5.

A wrong animal can stay possible:
- **A list of one jaw says nothing about the other.** `beaver: i1 p4 m1-3` stays possible for `L P1-4`, and can lower the minimum.
- **A formula alone only counts incisors and premolars.** `L I5` leaves a dog possible, and `L p1-2 R p3-4` fits an animal with two premolars.
- **Absences aren't compared with the teeth beside them, or with the other side.** `L !m2 m3` fits an animal with `1-3` molars, and `L !p1 R !p2` fits one with three premolars.

The minimum can be too high, too low or unsettled:
- **Noting loose teeth along with jaws can overcount.** Every note is taken as a piece of jaw, so `L [p2] p3` and `L p2` are two animals, even if that tooth fell out of that socket.
- **A fragment that matches nothing may be counted with any species.** With only a dog for reference, `L p1-4` and `R m5` count as one animal.
- **Large digs often get "at least",** above all with both absences and unknown sides. Even two dozen loose premolars can, if a formula has room for only some of them. The number after "at least" can depend on the order of the lines.
- **Tens of thousands of notes that all differ can take longer** than a second or two.

## What's proved, and what's tested
A rule that's proved holds for every input, and one that's tested has only been tried on examples. In short, the matching and the minimum are proved, while reading the files and wording the report are only tested. `stet prove --thorough` checks the proofs, and `stet test --thorough --scripts` runs the tests.

The proofs start from notes, ranges and references that have been read, and are about runs that finish. What an animal could have is defined in src/exclusion_laws.stet, what it could lack in src/absence_laws.stet, and what could be one animal in src/counting_laws.stet.

These are proved about notes:
- A range has its ends and the usual teeth between them, from front to back. Just the teeth strictly inside a range from one kind into another are implied, and none if the range is absent.
- Adding a range to a note adds those teeth and no others, and no note mentions a tooth twice on one side, even as absent.
- All of a `?` note's teeth are on the unknown side, and none of any other note's are.
- What counts as observed is exactly a note's teeth and empty sockets, apart from implied ones. What counts as absent is exactly its absences, which take up no place. A broken-off region adds nothing.

These are proved about references:
- An animal that's given by a formula alone never has more than one canine, or nine teeth of another kind, on one side of a jaw.
- Only a formula's count of 0 can say that a jaw has no molars. A tooth list never does.
- Every animal has enough places for the teeth that it always has (see "By teeth that are absent").

These are proved about matches:
- An animal is excluded exactly when it couldn't have the observed teeth, or couldn't lack the absent ones, by the rules under "How animals are excluded". It gets a caution exactly when it isn't excluded, but couldn't have the implied teeth as well.
- If a jaw's teeth fit an animal, no piece of it excludes that animal by its teeth. Nor do its absences, if the jaw has the animal's least counts, within its places, and lacks molars only from the back.
- Breaking more off a fragment, or leaving any of its observed or absent teeth out, never excludes another animal.
- A `?` fragment excludes just the animals that the same teeth and absences would on the left, or on the right.
- Every exclusion has evidence, which is all of these and nothing else:
  - each observed tooth that the animal never has, or has no room for beside some others that were seen
  - each absence in a place that the animal needs, where too few places are left for its least count

These are proved about the minimum, including the counting by species and the search:
- The number on the report's "Minimum" line is never more than there really were, whichever side each `?` fragment was on. That assumes three things:
  - Each fragment that has possible matches came from one of them.
  - Each such animal fits its reference line as a whole. A human jaw with an extra premolar, broken into `L p2` and `L p3-4`, can count as two.
  - No two fragments of one animal note the same place, unless both have it as absent. An empty socket or an implied tooth notes its place too.
- Unless the line says "at least", that many animals are also enough for all the fragments, with each `?` fragment wholly on one side, so it's exact. If it does, the larger number that the search found is enough. "Enough" is generous in three ways:
  - A fragment that matches nothing may go with an animal of any species.
  - An animal's two sides may differ in which teeth they have.
  - Its absent teeth are judged apart from its present ones.
- The traditional count, of the fragments that have one tooth on one known side, is never more than the real number of animals. That assumes only that no two fragments of one animal take up the same place.
- The minimum is never less than the number of fragments that have the same tooth on the same known side.
- In a dig of left fragments, adding one right copy each of any of them never takes the minimum above what was enough for the left ones alone.
- Each tooth that's chosen for a line under the minimum is in every fragment chosen with it, as a tooth, a socket or an implied tooth, and never needs more animals than the minimum. Nor do the lines that add up, taken together.
- If any tooth's copies on all sides need more than one animal, the one that's chosen as most repeated needs at least as many.

These are only tested:
- Reading the files, including tooth codes, sides, the `?`, brackets, the `!`, formulas, least counts and tooth lists, which lines are refused, and that no line is skipped.
- Putting the matches, the evidence and the repeats into words, which animals are said not to have been compared, and writing the report out.
- Which lines go under the minimum, and which tooth is named if several need the same number of animals.
- That a `?` fragment's cautions and reasons are those that it would get with an `L`.
- That the program doesn't crash, and that the search stops in time.
- That the minimum is usually exact, since the proofs would let it say "at least" for any dig. In the tests, it's exact for each of 500 made-up digs of 30 pieces of real jaws, for 500 more with their gaps noted, for 40 of 150 such pieces, and for 600 of 30 pieces with some or all of their sides unknown. Other digs of those sizes can still get "at least".

Thousands of small made-up digs, with both jaws, every kind and number of tooth, sockets, absences, ranges and unknown sides, go from text to an answer and are compared with a slow model. Its minimum comes from trying every grouping, and both sides of each `?`.
