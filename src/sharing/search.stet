// What every stage of the search works on: the fragments, and the tries that it has left.
part of sharing

// Fragments are named by their positions. Each try at placing one uses up some of `tries_left`,
// according to the work that it takes. Each stage starts by setting it.
type Search {
  // A fragment with a ? is here as a left one, and in `on_the_right` as a right one.
  fragments: List<Remains>,
  on_the_right: Map<Int, Remains>,
  is_unsided: List<Bool>,
  // For each fragment, the first one that has just the same teeth and absences.
  first_alike: List<Int>,
  animals: [Animal],
  tries_left: Int,
  notes: ProofOnly<List<Note>>,
}
  claim @fragments.size == @notes.size
  claim every at, fragment in @fragments { fragment.stands_for([Reading { at }], @notes, @animals) }
  claim @is_unsided == @notes.map(each => each.is_unsided())
  claim every at, each in @notes { @on_the_right.has(at) == each.is_unsided() }
  claim every at, fragment in @on_the_right {
    fragment.stands_for([Reading { at, is_right: true }], @notes, @animals)
  }

// It takes `matches` to free them, since the fragments get their own copies and these can be large.
fn Search.new(notes: [Note], animals: [Animal], take matches: List<List<Int>>) -> Search {
  proved require counting_laws.are_each_ones_matches(matches, notes, animals)
  claim result.notes == notes, identical(result.animals, animals)

  fragments = List.filled_by(notes.size, at => Remains(notes[at], :left, matches[at]))
  prove every at, left in fragments { left.stands_for([Reading { at }], notes, animals) }

  var on_the_right = Map<Int, Remains>()
  for at, each in notes {
    if not each.is_unsided() { continue }
    right = Remains(each, :right, matches[at])
    proof remains.one_fragment(right, matches[at], Reading { at, is_right: true }, notes, animals)
    on_the_right[at] = right
  }

  Search {
    fragments,
    on_the_right,
    is_unsided: notes.map(each => each.is_unsided()),
    first_alike: first_alike_in(notes),
    animals,
    tries_left: 0,
    notes: proof_only(notes),
  }
}

fn first_alike_in(notes: [Note]) -> List<Int> {
  var first_with = Map<(List<Place>, List<Place>, List<Place>), Int>()
  List.filled_by(notes.size, at => {
    first_with.get_or_insert((notes[at].observed(), notes[at].implied(), notes[at].absent()), at)
  })
}

fn Search.remains_of(self, reading: Reading) -> read Remains {
  if reading.is_right { @on_the_right[reading.at] } else { @fragments[reading.at] }
}

inline fn Search.try_to_join(edit self, held: Remains, reading: Reading) -> Remains? {
  @tries_left -= held.tries_to_join(@remains_of(reading))
  held.joined(@remains_of(reading), @animals)
}
