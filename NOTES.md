# Notes

## Rules that must always hold
1. An animal is excluded only by something that was observed: exactly when it couldn't have the observed teeth, or couldn't lack the absent ones. The reason names them. So a piece of a real jaw, gaps included, never excludes the animal that it came from.
2. An empty socket counts as a tooth.
3. A broken-off region is unknown, so breaking more off a jaw, or leaving anything out of a note, never excludes another animal.
4. Left and right copies of the same tooth never count as two animals.
5. Writing `?` for a one-sided note's `L` or `R` never changes which animals are possible for it, and never leaves it out of the report or the count.
6. The minimum number of animals is never more than there really were, as long as each fragment with possible matches is one of them, each animal fits its reference line as a whole, no two fragments of one animal take up the same place, and none takes up a place where another has an absence. An empty socket takes up its place, and so does a tooth that a range only implies. An absent tooth doesn't. A fragment marked `?` may have been on either side.
7. A tooth named under the minimum is in each fragment named with it, and never needs more animals than the minimum.
8. A line that can't be understood is refused, and is never guessed at, skipped, matched or counted. That includes the five kinds of reference line under "Lines that are refused" in README.md. It also includes a line in either file that starts with `#`, after any spaces, unless it's a comment or a digit comes directly next.

## Other rules

### Files and lines
- Files are UTF-8, with LF or CR LF line ends, and no control characters but tabs. Unicode's other line breaks are refused, and its other spaces are read as plain ones.
- An empty file is accepted. With no reference animals, nothing matches, and the animals are still counted.
- If a file has bad lines, all of them are reported. The fragments are read only if the animals are good.
- A comment takes a whole line, and its `#` or `##` stands by itself. A line that's refused for its `#`, as `##12: L p3` is, gets a second message if what follows its colon has a mistake too. So `#dog: I3 C1 P4 M2` gets two.
- A name or a label ends at the first colon, so `L p3 J2: L p3` is one fragment with a long label. It can't be used twice in a file. Case matters. A fragment without one is called `line N`.

### Notation
- A tooth's number is one digit from 1 to 9, so a slip such as `p34` is refused. There is one canine, `c` or `c1`.
- Milk teeth such as `dp4` are refused, since formulas count adult teeth.
- A range may start or end beyond the usual row. Its last kind is counted up to its end, so `p4-m5` has an m4, but `i1-c` has no i4.
- A tooth that's noted or listed twice is refused, even if one mention is a socket, an absence or inside a range.
- A `!` starts a code, so `! p1`, `i1!c`, `p1-!p2` and `![p1]` are refused.
- A `?` is set apart as `L` is, so `?[p2]` and `? ...` are read, and `?`, `?p3`, `L? p3` and `L p3?` are refused.
- In a label, an animal's name or a comment, `?` and `!` are plain text.
- Commas may separate codes, and `–` and `…` may stand for `-` and `...`.
- A tooth list that names a kind has to name as many as its formula's count, or the most if that varies. Every tooth in a list's ranges counts as listed.

### The report
- A fragment with no teeth, `L ...`, matches every animal and counts as one animal at least.
- The reasons for absent teeth follow those for present ones. They name the listed teeth if the count doesn't vary, and otherwise give the least count. An excluded animal gets no caution.
- In a tie for the most repeated tooth, the frontmost is named, and then the upper. If none is named, a dig with any `?` fragment gets "no tooth is repeated on a known side".
- The lines that "add up" leave out the teeth of `?` fragments, and appear only if their total is above what the most repeated tooth needs.
- The line that begins "any fewer" appears only if the minimum is above 1, and above what the lines before it show. If the dig has any absent tooth, it also gives "a tooth where it has none" as a reason.
