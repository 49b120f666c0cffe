// Searches for the fewest animals that the fragments can be shared among. Repeats alone can fall
// short: p2-3, p3-4 and p2 ... p4 have no tooth three times, but no two of them fit together.
import random
import ./animal { Animal }
import ./counting_laws {
  Sharing, all_differ, are_apart, are_enough, are_needed, could_be_one_animal, differ_on,
  is_in_a_group, is_sharing,
}
import ./note { Note, Place, Side }
import ./reading { Half, Reading, is_half, is_reading }
import ./remains { Remains }

part sharing/search, sharing/dealing, sharing/halves, sharing/backing_up
part proofs/backing_up, proofs/dead_ends

spec fn names_every_fragment(order: [Int], notes: [Note]) -> Bool {
  (every at in 0..notes.size { order.has(at) }) and every at in order { 0 <= at < notes.size }
}

spec fn names_none_twice(order: [Int], notes: [Note]) -> Bool {
  opaque
  order.all_distinct(at => at) and every at in order { 0 <= at < notes.size }
}

// The fewest animals is from `at_least` to `at_most`. They're equal unless the search gave up.
pub data Bounds { at_least: Int, at_most: Int }

const short_patience = 1000

// `apart` has the positions of fragments that are known to be from different animals, and it's
// known to take `needed` animals or more. The search may take exponential time, so each of its four
// stages gives up within about `max_tries`.
pub fn fewest(
  notes: [Note],
  animals: [Animal],
  take matches: List<List<Int>>,
  apart: [Int],
  needed: Int,
  max_tries: Int,
) -> Bounds {
  proved require counting_laws.are_each_ones_matches(matches, notes, animals)
  proved require are_apart(apart, notes, animals), are_needed(needed, notes, animals)
  claim are_enough(result.at_most, notes, animals), are_needed(result.at_least, notes, animals)
  claim result.at_least >= apart.size, result.at_least >= needed

  var search = Search(notes, animals, matches, max_tries)

  // A dead end shows soonest if the fragments with the least choice go first.
  var is_apart = Set.of(apart)
  var order = List.filled_by(notes.size, at => at)
  order.sort_by(at => {
    fragment = search.fragments[at]
    (not is_apart.has(at), fragment.matches.size, -fragment.observed.size)
  })

  proof counting_laws.each_needs_an_animal(apart, notes, animals)
  at_least = max(apart.size, needed)
  var start = Bounds { at_least, at_most: search.enough_owners(order, goal: at_least) }

  // Absences keep fragments apart in ways that no repeat shows, and backing up is slow to find
  // them. With a ?, it's slow to find any.
  has_unsided = notes.any(each => each.is_unsided())
  if has_unsided or notes.any(each => not each.absent().is_empty()) {
    // If every side is known, it's enough to count the animals' left halves.
    sides: List<Side> = if has_unsided { [:left, :right] } else { [:left] }
    search.tries_left = max_tries
    more = search.more_apart(apart, order, sides, goal: (start.at_most - 1) * sides.size + 1)
    proof counting_laws.different_halves_need_animals(more, notes, animals)
    start.at_least = max(at_least, more.size.ceil_div(sides.size))
    is_apart = Set.of(more.map(half => half.at))
    order.sort_by(at => not is_apart.has(at))
  }

  // Many short searches settle most digs, but some take one long one.
  search.tries_left = max_tries / 4
  closer = search.narrow(start, order, is_apart, patience: short_patience)
  search.tries_left = max_tries
  search.narrow(closer, order, is_apart, patience: max_tries)
}
