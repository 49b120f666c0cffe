// The minimum number of animals that the fragments came from. The repeated teeth give a lower
// bound, the search goes on from there, and then some repeats are chosen to explain its answer.
import ./absence_laws { could_show }
import ./animal { Animal }
import ./counting_laws {
  Sharing, absent_in, are_apart, are_enough, are_needed, could_be_one_animal, covered_by,
  is_sharing, observed_in, owner_of, reading_of,
}
import ./matching
import ./note { Note, Place, Side }
import ./reading { Reading, is_reading }
import ./repeats { Repeat }
import ./sharing { Bounds }
import ./species { matches_of }
import ./tooth { Tooth }

part proofs/census, proofs/any_side, proofs/copies

// About a second of searching. Counting tries and not time gives the same report on every machine.
const usual_max_tries = 20_000_000

pub data Census {
  bounds: Bounds,
  // It's none unless some tooth's copies need more than one animal.
  most_repeated: Repeat?,
  // Repeats in different species. It's empty unless they add up to more than `most_repeated` needs.
  by_species: List<Repeat>,
  // Whether `bounds.at_least` is above what these repeats show.
  is_raised_by_search: Bool,
}

// Says that the repeat names no fragment twice, and that each has the copies that it's counted for.
spec fn is_in(repeat: Repeat, notes: [Note]) -> Bool {
  opaque
  repeat.holders.all_distinct(at => at) and every at in repeat.holders {
    0 <= at < notes.size and repeat.is_held_by(at, notes[at].covered_places())
  }
}

spec fn has_on(side: Side, tooth: Tooth, fragment: Note) -> Bool {
  fragment.covered_places().has(Place { side, tooth })
}

// How many copies of the tooth there are, on all sides.
spec fn copies_in(notes: [Note], tooth: Tooth) -> Int {
  notes.count(each => has_on(:left, tooth, each))
    + notes.count(each => has_on(:right, tooth, each))
    + notes.count(each => has_on(:unknown, tooth, each))
}

// A ? fragment is in none of these, since it may be on the other side.
fn repeats_on_one_side(notes: [Note]) -> List<Repeat> {
  claim every repeat in result { is_in(repeat, notes) and repeat.sides is :one(_) }
  claim every place: Place { is_place_shown(place, result, notes) }

  covered = notes.map(each => if each.is_unsided() { List<Place>() } else { each.covered() })
  proof known_sides_are_all_counted(covered, notes)
  repeats.on_one_side(covered)
}

// If every side is known, these would show no more than one side does, so there are none.
fn repeats_on_all_sides(notes: [Note]) -> List<Repeat> {
  claim every repeat in result { is_in(repeat, notes) and repeat.sides is :all(_) }
  claim if notes.any(each => each.is_unsided()) {
    every tooth: Tooth { are_copies_shown(tooth, result, notes) }
  }

  if not notes.any(each => each.is_unsided()) { return [] }
  found = repeats.on_all_sides(notes.map(each => each.covered()))
  prove every tooth: Tooth { are_copies_shown(tooth, found, notes) } by {
    some_repeat_shows_the_copies(tooth, found, notes)
  }

  found
}

// What the repeats show, before any search.
type LowerBound {
  // Repeats on known sides. Each of their holders is from a different animal.
  apart: List<Repeat>,
  // This counts the ? fragments too, though it can't say which of those are apart. The search would
  // be slow to find that 21 copies of a tooth don't fit in 10 animals.
  animals: Int,
}

spec fn LowerBound.holders(self) -> [Int] { @apart.flat_map(each => each.holders) }

fn lower_bound(
  one_side: [Repeat],
  all_sides: [Repeat],
  matches: [List<Int>],
  notes: ProofOnly<List<Note>>,
  animals: ProofOnly<List<Animal>>,
) -> LowerBound {
  proved require counting_laws.are_each_ones_matches(matches, notes, animals)
  proved require every repeat in one_side { is_in(repeat, notes) and repeat.sides is :one(_) }
  proved require every repeat in all_sides { is_in(repeat, notes) }
  claim every repeat in result.apart { is_in(repeat, notes) }
  claim are_apart(result.holders(), notes, animals)
  claim result.holders().size == result.apart.sum(repeat => repeat.holders.size)
  claim are_needed(result.animals, notes, animals)
  claim every repeat in one_side + all_sides { repeat.animals_needed() <= result.animals }

  apart = species.strongest(one_side, matches)
  proof the_strongest_are_apart(apart, one_side, matches, notes, animals)
  proof the_strongest_need_animals(apart, one_side, matches, notes, animals)
  if all_sides.is_empty() {
    return LowerBound { animals: species.animal_count(apart), apart }
  }

  // One species may show most on one side, and another on all sides, so both kinds are candidates.
  with_unsided = species.strongest(one_side + all_sides, matches)
  proof the_strongest_need_animals(with_unsided, one_side + all_sides, matches, notes, animals)
  LowerBound { apart, animals: species.animal_count(with_unsided) }
}

// Each reason is given only if it shows more animals than those before it, and more than one.
fn explained(bounds: Bounds, take most_repeated: Repeat?, take apart: List<Repeat>) -> Census {
  shown_by_tooth = most_repeated?.animals() else 1
  shown_by_species = species.animal_count(apart)
  Census {
    bounds,
    most_repeated,
    by_species: if shown_by_species > shown_by_tooth { apart } else { [] },
    is_raised_by_search: bounds.at_least > max(shown_by_tooth, shown_by_species),
  }
}

pub fn of(notes: [Note], animals: [Animal], max_tries: Int = usual_max_tries) -> Census {
  // The dig can't have come from fewer than `at_least` animals, and it could have from `at_most`.
  claim are_needed(result.bounds.at_least, notes, animals)
  claim are_enough(result.bounds.at_most, notes, animals)
  claim result.bounds.at_least <= result.bounds.at_most

  // Even if the search gives up, each copy of a tooth on one side counts.
  claim every place: Place {
    if place.side != :unknown {
      notes.count(each => each.covered_places().has(place)) <= result.bounds.at_least
    }
  }

  // A tooth that's named is in each fragment named with it, and needs no more than the minimum.
  claim if result.most_repeated is some(most) {
    is_in(most, notes) and 1 < most.animals_needed() <= result.bounds.at_least
  }

  claim every repeat in result.by_species { is_in(repeat, notes) }
  claim result.by_species.sum(repeat => repeat.holders.size) <= result.bounds.at_least

  // If a tooth's copies need several animals, the most repeated tooth needs as many.
  claim every tooth: Tooth {
    copies_in(notes, tooth) <= 2 * (result.most_repeated?.animals_needed() else 1)
  }

  // That goes for its copies on one known side too.
  claim every place: Place {
    if place.side != :unknown {
      notes.count(each => each.covered_places().has(place))
        <= (result.most_repeated?.animals_needed() else 1)
    }
  }

  one_side = repeats_on_one_side(notes)
  all_sides = repeats_on_all_sides(notes)
  matches = notes.map(each => matching.possible_matches(animals, each))
  proof each_reading_has_its_notes_matches(matches, notes, animals)
  start = lower_bound(one_side, all_sides, matches, proof_only(notes), proof_only(animals))

  holders = start.apart.flat_map(each => each.holders)
  bounds = sharing.fewest(notes, animals, matches, holders, start.animals, max_tries)
  proof no_place_needs_more(bounds.at_least, one_side, notes)

  most_repeated = repeats.most_repeated(one_side, all_sides)
  spec named = most_repeated?.animals_needed() else 1
  proof no_place_needs_more(named, one_side, notes)
  proof no_tooth_needs_more(named, all_sides, notes)
  explained(bounds, most_repeated, start.apart)
}
