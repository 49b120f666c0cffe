// Why the search may start from the repeats: no two of their holders could be one animal.
part of census

spec fn is_held(repeat: Repeat, notes: [Note]) -> Bool {
  repeat.holders.all_distinct(at => at)
    and every at in repeat.holders { covered_by(notes, at).has(repeat.place) }
}

proof fn a_repeat_is_apart(repeat: Repeat, notes: [Note], animals: [Animal]) {
  require is_held(repeat, notes)
  claim are_apart(repeat.holders, notes, animals)
}

proof fn different_species_are_apart(
  a: Int,
  b: Int,
  matches: [List<Int>],
  notes: [Note],
  animals: [Animal],
) {
  require counting_laws.are_each_ones_matches(matches, notes, animals)
  require not matches_of(matches, a).is_empty(), not matches_of(matches, b).is_empty()
  require every animal in matches_of(matches, a) { not matches_of(matches, b).has(animal) }
  claim not could_be_one_animal([a, b], notes, animals)

  prove could_have(animals[matches[a][0]], observed_in(notes, a))
  prove could_have(animals[matches[b][0]], observed_in(notes, b))
  prove every animal in animals {
    every mouth: exclusion_laws.Teeth {
      if could_have(animal, mouth.places) {
        not counting_laws.accounts_for(mouth.places, [a, b], notes, animals)
      }
    }
  } by {
    if could_have(animal, mouth.places)
        and counting_laws.accounts_for(mouth.places, [a, b], notes, animals) {
      exclusion_laws.could_have_any_piece(animal, mouth.places, observed_in(notes, a))
      exclusion_laws.could_have_any_piece(animal, mouth.places, observed_in(notes, b))
    }
  }
}

proof fn separate_repeats_are_apart(
  separate: [Repeat],
  by_place: [Repeat],
  matches: [List<Int>],
  notes: [Note],
  animals: [Animal],
) {
  require counting_laws.are_each_ones_matches(matches, notes, animals)
  require species.are_separate(separate, by_place, matches)
  require every repeat in by_place { is_held(repeat, notes) }
  claim are_apart(separate.flat_map(each => each.holders), notes, animals)
  claim separate.flat_map(each => each.holders).size == separate.sum(each => each.holders.size)

  if separate.last() is some(last) {
    earlier = separate[..separate.size - 1]
    holders = earlier.flat_map(each => each.holders)
    separate_repeats_are_apart(earlier, by_place, matches, notes, animals)
    a_repeat_is_apart(last, notes, animals)
    prove every a in holders {
      every b in last.holders {
        a != b
          and not could_be_one_animal([a, b], notes, animals)
          and not could_be_one_animal([b, a], notes, animals)
      }
    } by {
      prove not matches_of(matches, a).is_empty()
      prove every animal in matches_of(matches, a) { not matches_of(matches, b).has(animal) }
      different_species_are_apart(b, a, matches, notes, animals)
    }
  }
}
