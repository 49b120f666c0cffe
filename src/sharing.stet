// Searches for the fewest animals that the fragments can be shared among. Repeats alone can fall
// short: p2-3, p3-4 and p2 ... p4 have no tooth three times, but no two of them fit together.
//
// The search moves a lower and an upper bound toward each other, in four stages:
// 1. Dealing lowers `at_most`.
// 2. Finding halves that differ raises `at_least`. It runs only on a dig with an absence or a ?.
// 3. Backing up moves both, in many short searches, which settle most digs.
// 4. Backing up runs again as one long search, which some digs take.
//
// Each stage stops when the bounds meet or its own tries run out. So a change to the digs that it
// runs on, to its tries or to its order can change the number that's reported after "at least".
import random
import ./animal { Animal }
import ./counting_laws {
  Sharing, all_differ, are_apart, are_enough, are_needed, could_be_one_animal, differ_on,
  is_in_a_group, is_sharing,
}
import ./note { Note, Place, Side }
import ./reading { Half, Reading, is_half, is_reading }
import ./remains { Remains }

part sharing/search, sharing/dealing, sharing/halves, sharing/backing_up
part proofs/backing_up, proofs/dead_ends

// The fewest animals is from `at_least` to `at_most`. They're equal unless the search gave up.
pub data Bounds { at_least: Int, at_most: Int }

// What each stage leaves for the next. `order` has the position of every fragment, and starts with
// the `leaders`, which have been found to clash with one another.
type Progress { bounds: Bounds, order: List<Int>, leaders: Set<Int> }

spec fn names_every_fragment(order: [Int], notes: [Note]) -> Bool {
  (every at in 0..notes.size { order.has(at) }) and every at in order { 0 <= at < notes.size }
}

spec fn names_none_twice(order: [Int], notes: [Note]) -> Bool {
  opaque
  order.all_distinct(at => at) and every at in order { 0 <= at < notes.size }
}

spec fn Progress.is_right(self, notes: [Note], animals: [Animal]) -> Bool {
  are_needed(@bounds.at_least, notes, animals)
    and are_enough(@bounds.at_most, notes, animals)
    and names_every_fragment(@order, notes)
    and names_none_twice(@order, notes)
}

// A dead end shows soonest if the fragments with the least choice go first.
fn Search.hardest_first(self, leaders: Set<Int>) -> List<Int> {
  claim names_every_fragment(result, @notes), names_none_twice(result, @notes)

  var order = List.filled_by(@fragments.size, at => at)
  order.sort_by(at => {
    fragment = @fragments[at]
    (not leaders.has(at), fragment.matches.size, -fragment.observed.size)
  })

  order
}

const short_patience = 1000

// `apart` has the positions of fragments that are known to be from different animals, and it's
// known to take `needed` animals or more. No stage takes much more than `max_tries`.
pub fn fewest(
  notes: [Note],
  animals: [Animal],
  take matches: List<List<Int>>,
  apart: [Int],
  needed: Int,
  max_tries: Int,
) -> Bounds {
  proved require counting_laws.are_each_ones_matches(matches, notes, animals)
  proved require are_apart(apart, notes, animals), are_needed(needed, notes, animals)
  claim are_enough(result.at_most, notes, animals), are_needed(result.at_least, notes, animals)
  claim result.at_least >= apart.size, result.at_least >= needed

  var search = Search(notes, animals, matches)
  leaders = Set.of(apart)
  order = search.hardest_first(leaders)
  proof counting_laws.each_needs_an_animal(apart, notes, animals)
  at_least = max(apart.size, needed)

  at_most = search.deal(order, goal: at_least, tries: max_tries)
  var progress = Progress { bounds: Bounds { at_least, at_most }, order, leaders }
  if is_worth_counting_halves(notes) { search.count_halves(edit progress, apart, tries: max_tries) }
  search.back_up(edit progress, tries: max_tries / 4, patience: short_patience)
  search.back_up(edit progress, tries: max_tries, patience: max_tries)
  progress.bounds
}
