// The minimum number of animals that the fragments came from.
import ./animal { Animal }
import ./matching
import ./note { Note }
import ./counting_laws { are_enough }
import ./repeats { Repeat }
import ./sharing { Bounds }
import ./species

// About a second of searching. Counting tries and not time gives the same report on every machine.
const usual_max_tries = 20_000_000

pub data Census {
  bounds: Bounds,
  most_repeated: Repeat?,
  // Repeats in different species. It's empty unless they add up to more than `most_repeated`.
  by_species: List<Repeat>,
  // Whether it took the search to raise `bounds.at_least` above what the repeats show.
  is_raised_by_search: Bool,
}

pub fn of(notes: [Note], animals: [Animal], max_tries: Int = usual_max_tries) -> Census {
  claim are_enough(result.bounds.at_most, notes, animals)

  covered = notes.map(each => each.covered())
  matches = notes.map(each => matching.possible_matches(animals, each.observed()))
  most_repeated = repeats.most_repeated(covered)
  by_teeth = most_repeated?.holders else []
  separate = species.separate_repeats(repeats.by_place(covered), matches)
  by_species: List<Repeat> = if species.holder_count(separate) > by_teeth.size {
    separate
  } else {
    []
  }

  apart = if by_species.is_empty() {
    copy by_teeth
  } else {
    by_species.flat_map(each => each.holders)
  }

  bounds = sharing.fewest(notes, animals, matches, apart, max_tries)
  Census {
    bounds,
    most_repeated,
    by_species,
    is_raised_by_search: bounds.at_least > max(apart.size, 1),
  }
}
