// The minimum number of animals that the fragments came from.
import ./absence_laws { could_show }
import ./animal { Animal }
import ./counting_laws {
  Sharing, absent_in, are_apart, are_enough, are_needed, could_be_one_animal, covered_by,
  is_sharing, observed_in, owner_of, reading_of,
}
import ./matching
import ./note { Note, Place, Side }
import ./reading { Reading, is_reading }
import ./repeats { Repeat }
import ./sharing { Bounds }
import ./species { matches_of }
import ./tooth { Tooth }

part proofs/census, proofs/any_side, proofs/copies

// About a second of searching. Counting tries and not time gives the same report on every machine.
const usual_max_tries = 20_000_000

pub data Census {
  bounds: Bounds,
  most_repeated: Repeat?,
  // Repeats in different species. It's empty unless they add up to more than `most_repeated` needs.
  by_species: List<Repeat>,
  // Whether `bounds.at_least` is above what these repeats show.
  is_raised_by_search: Bool,
}

// Says that the repeat names no fragment twice, and that each has the copies that it's counted for.
spec fn is_in(repeat: Repeat, notes: [Note]) -> Bool {
  opaque
  repeat.holders.all_distinct(at => at) and every at in repeat.holders {
    0 <= at < notes.size and repeat.is_held_by(at, notes[at].covered_places())
  }
}

spec fn has_on(side: Side, tooth: Tooth, fragment: Note) -> Bool {
  fragment.covered_places().has(Place { side, tooth })
}

// How many copies of the tooth there are, on all sides.
spec fn copies_in(notes: [Note], tooth: Tooth) -> Int {
  notes.count(each => has_on(:left, tooth, each))
    + notes.count(each => has_on(:right, tooth, each))
    + notes.count(each => has_on(:unknown, tooth, each))
}

// If every side is known, these would show no more than one side does, so there are none.
fn repeats_on_any_side(notes: [Note]) -> List<Repeat> {
  claim every repeat in result { is_in(repeat, notes) and repeat.sides is :all(_) }
  claim if notes.any(each => each.is_unsided()) {
    every tooth: Tooth { are_copies_shown(tooth, result, notes) }
  }

  if not notes.any(each => each.is_unsided()) { return [] }
  by_tooth = repeats.on_all_sides(notes.map(each => each.covered()))
  prove every tooth: Tooth { are_copies_shown(tooth, by_tooth, notes) } by {
    some_repeat_shows_the_copies(tooth, by_tooth, notes)
  }

  by_tooth
}

// Returns how many animals the repeats take, whichever sides the ? fragments were on. The search
// would be slow to find that 21 copies of a tooth don't fit in 10 animals.
fn needed_on_any_side(
  notes: [Note],
  animals: ProofOnly<List<Animal>>,
  by_place: [Repeat],
  by_tooth: [Repeat],
  matches: [List<Int>],
) -> Int {
  proved require counting_laws.are_each_ones_matches(matches, notes, animals)
  proved require every repeat in by_place { is_held(repeat, notes) }
  proved require every repeat in by_tooth { is_in(repeat, notes) }
  claim are_needed(result, notes, animals)
  claim every repeat in by_tooth { repeat.animals_needed() <= result }

  most = by_tooth.max_by(repeat => repeat.animals()) else return 0
  proof a_repeat_needs_animals(most, notes, animals)
  all = by_place + by_tooth
  separate = species.separate_repeats(all, matches)
  proof separate_repeats_need_animals(separate, all, matches, notes, animals)
  max(species.animal_count(separate), most.animals())
}

// The tooth with the most copies on all sides is named only if it shows more than one side does.
fn repeat_to_name(on_one_side: Repeat?, by_tooth: [Repeat]) -> Repeat? {
  proved require every repeat in by_tooth { repeat.sides is :all(_) }
  claim every repeat in by_tooth {
    repeat.animals_needed() <= max(result?.animals_needed() else 0, 1)
  }

  most = by_tooth.max_by(repeat => repeat.copies()) else return on_one_side
  if most.animals() > max(on_one_side?.animals() else 0, 1) { most } else { on_one_side }
}

pub fn of(notes: [Note], animals: [Animal], max_tries: Int = usual_max_tries) -> Census {
  // The dig can't have come from fewer than `at_least` animals, and it could have from `at_most`.
  claim are_needed(result.bounds.at_least, notes, animals)
  claim are_enough(result.bounds.at_most, notes, animals)
  claim result.bounds.at_least <= result.bounds.at_most

  // Even if the search gives up, each copy of a tooth on one side counts.
  claim every place: Place {
    if place.side != :unknown {
      notes.count(each => each.covered_places().has(place)) <= result.bounds.at_least
    }
  }

  // A tooth that's named is in each fragment named with it, and needs no more than the minimum.
  claim if result.most_repeated is some(most) {
    is_in(most, notes) and most.animals_needed() <= result.bounds.at_least
  }

  claim every repeat in result.by_species { is_in(repeat, notes) }
  claim result.by_species.sum(repeat => repeat.holders.size) <= result.bounds.at_least

  // If a tooth's copies need several animals, the most repeated tooth needs as many.
  claim every tooth: Tooth {
    copies_in(notes, tooth) <= 2 * max(result.most_repeated?.animals_needed() else 0, 1)
  }

  // A tooth keeps all of its holders apart only if their side is known.
  covered = notes.map(each => if each.is_unsided() { List<Place>() } else { each.covered() })
  proof known_sides_are_all_counted(covered, notes)
  matches = notes.map(each => matching.possible_matches(animals, each))
  proof each_reading_has_its_notes_matches(matches, notes, animals)
  on_one_side = repeats.most_repeated(covered)
  prove if on_one_side is some(most) { is_in(most, notes) and most.sides is :one(_) }
  by_teeth = on_one_side?.holders else []
  by_place = repeats.on_one_side(covered)
  separate = species.separate_repeats(by_place, matches)
  by_species: List<Repeat> = if species.animal_count(separate) > by_teeth.size {
    separate
  } else {
    []
  }

  apart = if by_species.is_empty() {
    copy by_teeth
  } else {
    by_species.flat_map(each => each.holders)
  }

  proof if by_species.is_empty() {
    if on_one_side is some(most) { a_repeat_is_apart(most, notes, animals) }
  } else {
    separate_repeats_are_apart(by_species, by_place, matches, notes, animals)
  }

  prove every repeat in by_species { is_in(repeat, notes) }
  by_tooth = repeats_on_any_side(notes)
  needed = needed_on_any_side(notes, proof_only(animals), by_place, by_tooth, matches)
  bounds = sharing.fewest(notes, animals, matches, apart, needed, max_tries)
  most_repeated = repeat_to_name(on_one_side, by_tooth)
  by_one_tooth = most_repeated?.animals() else 0
  proof no_tooth_needs_more(max(by_one_tooth, 1), by_tooth, notes)
  Census {
    bounds,
    most_repeated,
    by_species: if apart.size > by_one_tooth { by_species } else { [] },
    is_raised_by_search: bounds.at_least > max(max(apart.size, by_one_tooth), 1),
  }
}
