# Notes

## Open questions about the spec
- **Was p4 observed, in `p3-m1`?** The note is expanded to p3 p4 m1. But the same words describe a marsupial, which has no p4, and `c-m1` describes a cat, which has no p1 or p2. So where a range runs from one kind of tooth into another, only its ends count as observed. The teeth between are *implied*. They never exclude an animal, and the report gives a caution if they would have. Writing `p3-4 m1` makes p4 observed.
- **Which teeth does a formula stand for?** It only counts them, and a cat's two lower premolars are p3 and p4. So a formula excludes by how many incisors, canines or premolars were seen, and never by their numbers. That takes a tooth list. So even `L I5` leaves a dog possible, and `L p1-2 R p3-4` fits an animal with two premolars. Molars are taken to start at m1, so an m3 excludes an animal with two, unless its tooth list says otherwise.
- **Is a tooth that a note skips known to be absent?** The spec has no way to write "intact bone with no socket", and its example skips p1 without a word. So whatever a note leaves out is unknown, like a broken-off region.
- **Do fragments of different species count as different animals?** They do here, even if they repeat no tooth. That assumes that a fragment with possible matches is one of them. The report also gives the most repeated tooth, which assumes nothing about species.
- **Is a fragment that matches nothing another animal?** Not here, unless it repeats a tooth. So a dog's `L p1-4` and an `R m5` count as one, though the m5 excludes the dog. It may be an odd tooth, or both may be from a species that isn't listed. The alternative is to count two.
- **Could a loose tooth have come out of an empty socket?** A socket counts as a tooth, so `L [p2] p3` and `L p2` are two animals. If loose teeth are noted along with jaws, that overcounts. The alternative is to let a lone tooth fill a socket.
- **Should a line that looks like a slip be refused?** These are all read as they stand: `L p3 J2: L p3` is one fragment with a long label, and `# 12: L p3` is a comment. Refusing them would also refuse some lines that were meant.

## Rules that must always hold
1. An animal is excluded only by something that was observed. A piece of a real jaw never excludes the animal that it came from.
2. An animal that can't have the observed teeth is excluded, and the reason names them.
3. An empty socket counts as a tooth.
4. A broken-off region is unknown, so breaking more off a jaw never excludes another animal.
5. Left and right copies of the same tooth never count as two animals.
6. The minimum number of animals is never more than there really were, as long as each fragment with possible matches is one of them, and no two fragments of one animal take up the same place.
7. A line that can't be understood is refused, and never guessed at or skipped.

## Other rules
- A tooth's number is one digit from 1 to 9, so a slip such as `p34` is refused. There is one canine, `c` or `c1`.
- A range may start or end beyond the usual row. Its last kind is counted up to its end, so `p4-m5` has an m4, but `i1-c` has no i4.
- Milk teeth such as `dp4` are refused, since formulas count adult teeth.
- A tooth that's noted or listed twice is refused, even if one mention is a socket or inside a range.
- Commas may separate codes, and `–` and `…` may stand for `-` and `...`.
- A tooth list that names a kind has to name as many as its formula's count, or the most if that varies. Every tooth in a list's ranges counts as listed.
- In the count of animals, a range takes up the teeth that it implies, so `L p3-m1` and `L p4` are two animals.
- A fragment with no teeth, `L ...`, matches every animal and counts as one animal at least.
- A name or a label ends at the first colon, and can't be used twice in a file. Case matters. A fragment without one is called `line N`.
- `#12: L p3` is a fragment, since a comment's `#` stands by itself. A comment takes a whole line.
- Files are UTF-8, with LF or CR LF line ends, and no control characters but tabs. Unicode's other line breaks are refused, and its other spaces are read as plain ones.
- If a file has bad lines, all of them are reported, and there is no report. The fragments are read only if the animals are good.
- An empty file is accepted. With no reference animals, nothing matches, and the animals are still counted.
