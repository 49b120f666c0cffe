// The minimum number of animals that the fragments came from.
import ./absence_laws { could_show }
import ./animal { Animal }
import ./counting_laws {
  absent_in, are_apart, are_enough, are_needed, are_two_animals, could_be_one_animal, covered_by,
  observed_in,
}
import ./matching
import ./note { Note, Place }
import ./reading { Reading, is_reading }
import ./repeats { Repeat }
import ./sharing { Bounds }
import ./species { matches_of }

part proofs/census

// About a second of searching. Counting tries and not time gives the same report on every machine.
const usual_max_tries = 20_000_000

pub data Census {
  bounds: Bounds,
  most_repeated: Repeat?,
  // Repeats in different species. It's empty unless they add up to more than `most_repeated`.
  by_species: List<Repeat>,
  // Whether it took the search to raise `bounds.at_least` above what the repeats show.
  is_raised_by_search: Bool,
}

pub fn of(notes: [Note], animals: [Animal], max_tries: Int = usual_max_tries) -> Census {
  // The dig can't have come from fewer than `at_least` animals, and it could have from `at_most`.
  claim are_needed(result.bounds.at_least, notes, animals)
  claim are_enough(result.bounds.at_most, notes, animals)
  claim result.bounds.at_least <= result.bounds.at_most

  // Even if the search gives up, each copy of a tooth on one side counts.
  claim every place: Place {
    if place.side != :unknown {
      notes.count(each => each.covered_places().has(place)) <= result.bounds.at_least
    }
  }

  // The repeats are named in the report, so they're only of teeth whose side is known.
  covered = notes.map(each => if each.is_unsided() { List<Place>() } else { each.covered() })
  matches = notes.map(each => matching.possible_matches(animals, each))
  most_repeated = repeats.most_repeated(covered)
  by_teeth = most_repeated?.holders else []
  by_place = repeats.by_place(covered)
  separate = species.separate_repeats(by_place, matches)
  by_species: List<Repeat> = if species.holder_count(separate) > by_teeth.size {
    separate
  } else {
    []
  }

  apart = if by_species.is_empty() {
    copy by_teeth
  } else {
    by_species.flat_map(each => each.holders)
  }

  proof if by_species.is_empty() {
    if most_repeated is some(most) { a_repeat_is_apart(most, notes, animals) }
  } else {
    separate_repeats_are_apart(by_species, by_place, matches, notes, animals)
  }

  bounds = sharing.fewest(notes, animals, matches, apart, max_tries)
  Census {
    bounds,
    most_repeated,
    by_species,
    is_raised_by_search: bounds.at_least > max(apart.size, 1),
  }
}
