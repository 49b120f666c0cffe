// The minimum number of animals that the fragments came from.
import ./animal { Animal }
import ./matching
import ./note { Note }
import ./repeats { Repeat }
import ./species

pub data Census {
  at_least: Int,
  most_repeated: Repeat?,
  // Repeats in different species. It's empty unless they add up to more than `most_repeated`.
  by_species: List<Repeat>,
}

pub fn of(notes: [Note], animals: [Animal]) -> Census {
  covered = notes.map(each => each.covered())
  matches = notes.map(each => matching.possible_matches(animals, each.observed()))
  most_repeated = repeats.most_repeated(covered)
  by_teeth = most_repeated?.holders.size else min(notes.size, 1)
  separate = species.separate_repeats(repeats.by_place(covered), matches)
  Census {
    at_least: max(by_teeth, species.holder_count(separate)),
    most_repeated,
    by_species: if species.holder_count(separate) > by_teeth { separate } else { [] },
  }
}
