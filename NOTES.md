# Notes

## Open questions
None.

## Rules that must always hold
1. An animal is excluded only by something that was observed. A piece of a real jaw, gaps included, never excludes the animal that it came from.
2. An animal that can't have the observed teeth is excluded, and the reason names them. An absence excludes an animal exactly when it couldn't lack those teeth.
3. An empty socket counts as a tooth.
4. A broken-off region is unknown, so breaking more off a jaw, or leaving anything out of a note, never excludes another animal.
5. Left and right copies of the same tooth never count as two animals.
6. The minimum number of animals is never more than there really were, as long as each fragment with possible matches is one of them, each animal fits its reference line as a whole, no two fragments of one animal take up the same place, and none takes up a place where another has an absence. An empty socket takes up its place, and so does a tooth that a range only implies. An absent tooth doesn't. A fragment marked `?` may have been on either side.
7. A line that can't be understood is refused, and never guessed at or skipped.
8. A reference line of any of these kinds is refused, and never used to exclude an animal:
   - a tooth list with no formula that names, in either jaw, three or four kinds and just one tooth of each
   - a tooth list with no formula that has a range from one kind of tooth into another
   - a tooth list with no formula that names no molar in a jaw that it mentions
   - a formula that allows more than one canine in a jaw, even at the top of a count that varies
   - a formula with any count above 9, even at the top of one that varies
9. Writing `?` for a one-sided note's `L` or `R` never changes which animals are possible for it.
10. No fragment is left out of the report or the count for want of a side.
11. In either file, a line that starts with `#`, after any spaces, is never matched or counted unless a digit comes directly next. If it isn't a comment either, it's refused.
12. A tooth named under the minimum is in each fragment named with it, and never needs more animals than the minimum.

## Other rules
- In a fragment, the teeth inside a range across kinds are implied, and give only a caution. So the spec's own example, whose p4 is implied, leaves a human's formula possible.
- Under a formula alone, teeth that are present exclude by counts, and by number only for molars. So `L I5` leaves a dog possible, and `L p1-2 R p3-4` fits an animal with two premolars.
- A tooth that a note skips is unknown, like a broken-off region.
- Absent teeth are judged apart from present ones, and each side apart from the other. So `L !m2 m3` fits an animal with `1-3` molars, and `L !p1 R !p2` one with three premolars.
- The reasons for absent teeth follow those for present ones. They name the listed teeth if the count doesn't vary, and otherwise give the least count. An excluded animal gets no caution.
- Fragments that have matches, but none in common, are different animals. One that matches nothing is kept apart only by its teeth and its absences, place by place, so a dog's `L p1-4` and an `R m5` count as one.
- Every note is taken as a piece of jaw, so `L [p2] p3` and `L p2` are two animals.
- A tooth's number is one digit from 1 to 9, so a slip such as `p34` is refused. There is one canine, `c` or `c1`.
- A range may start or end beyond the usual row. Its last kind is counted up to its end, so `p4-m5` has an m4, but `i1-c` has no i4.
- Milk teeth such as `dp4` are refused, since formulas count adult teeth.
- A tooth that's noted or listed twice is refused, even if one mention is a socket, an absence or inside a range.
- A `!` starts a code, so `! p1`, `i1!c`, `p1-!p2`, `![p1]` and `[!p1]` are refused.
- A `?` is set apart as `L` is, so `?[p2]` and `? ...` are read, and `?`, `?p3`, `L? p3` and `L p3?` are refused.
- In a label, an animal's name or a comment, `?` and `!` are plain text.
- Commas may separate codes, and `–` and `…` may stand for `-` and `...`.
- A tooth list that names a kind has to name as many as its formula's count, or the most if that varies. Every tooth in a list's ranges counts as listed.
- In the count of animals, a range takes up the teeth that it implies, so `L p3-m1` and `L p4` are two animals.
- If a dig has any absent tooth, the line that begins "any fewer" also gives "a tooth where it has none" as a reason.
- In a tie for the most repeated tooth, the frontmost is named, and then the upper. If none is named, a dig with any `?` fragment gets "no tooth is repeated on a known side".
- The lines that "add up" leave out the teeth of `?` fragments, and appear only if their total is above what the most repeated tooth needs. The line that begins "any fewer" appears only if the minimum is above both, and above 1.
- A fragment with no teeth, `L ...`, matches every animal and counts as one animal at least.
- A name or a label ends at the first colon, so `L p3 J2: L p3` is one fragment with a long label. It can't be used twice in a file. Case matters. A fragment without one is called `line N`.
- `# 12: L p3` is a comment and `#12: L p3` is a fragment, since a comment's `#` stands by itself. A comment takes a whole line.
- A line that's refused for its `#`, as `##12: L p3` is, gets a second message if what follows its colon has a mistake too.
- Files are UTF-8, with LF or CR LF line ends, and no control characters but tabs. Unicode's other line breaks are refused, and its other spaces are read as plain ones.
- If a file has bad lines, all of them are reported, and there is no report. The fragments are read only if the animals are good.
- An empty file is accepted. With no reference animals, nothing matches, and the animals are still counted.
