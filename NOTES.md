# Notes

## Open questions about the spec
- **Was p4 observed, in `p3-m1`?** The note is expanded to p3 p4 m1. But the same words describe a marsupial, which has no p4, and `c-m1` describes a cat, which has no p1 or p2. So where a range runs from one kind of tooth into another, only its ends count as observed. The teeth between are *implied*. They never exclude an animal, and the report gives a caution if they would have. Writing `p3-4 m1` makes p4 observed.
- **Which teeth does a formula stand for?** It only counts them, and a cat's two lower premolars are p3 and p4. So a formula excludes by how many incisors, canines or premolars were seen, and never by their numbers. That takes a tooth list. Molars are taken to start at m1, so an m3 excludes an animal with two, unless its tooth list says otherwise.
- **Is a tooth that a note skips known to be absent?** The spec has no way to write "intact bone with no socket", and its example skips p1 without a word. So whatever a note leaves out is unknown, like a broken-off region.
- **Do fragments of different species count as different animals?** They do here, even if they repeat no tooth. That assumes that a fragment with possible matches is one of them. The report also gives the most repeated tooth, which assumes nothing about species.

## Rules that must always hold
1. An animal is excluded only by something that was observed. A piece of a real jaw never excludes the animal that it came from.
2. An animal that can't have the observed teeth is excluded, and the reason names them.
3. An empty socket counts as a tooth.
4. A broken-off region is unknown, so breaking more off a jaw never excludes another animal.
5. Left and right copies of the same tooth never count as two animals.
6. The minimum number of animals is never more than there really were.
7. A line that can't be understood is refused, and never guessed at or skipped.
