// Why `Remains.joined` accepts just the fragments that could be one animal.
part of remains

proof fn a_match_for_both_is_one_for_each(a: Remains, b: Remains, animals: [Animal]) {
  claim every animal in animals {
    if could_have(animal, a.observed + b.observed) {
      could_have(animal, a.observed) and could_have(animal, b.observed)
    }
  }
}

pub proof fn one_fragment(
  made: Remains,
  matches: [Int],
  at: Int,
  notes: [Note],
  animals: [Animal],
) {
  require 0 <= at < notes.size, made.is_made_of(notes[at], matches)
  require are_matches(matches, animals, observed_in(notes, at), absent_in(notes, at))
  claim made.stands_for([at], notes, animals)

  if matches.first() is some(species) { prove could_have(animals[species], observed_in(notes, at)) }
}

pub proof fn a_join_stands_for_both(
  both: Remains,
  a: Remains,
  b: Remains,
  group: [Int],
  at: Int,
  notes: [Note],
  animals: [Animal],
) {
  require a.stands_for(group, notes, animals), b.stands_for([at], notes, animals)
  require is_join(both, a, b, animals)
  claim both.stands_for(group + [at], notes, animals)

  grown = group + [at]

  prove are_all_covered(both.covered.places, grown, notes)
  if both.matches.first() is some(species) {
    prove are_all_observed(both.observed, grown, notes, animals)
    mouth = Teeth { places: both.observed }
    prove accounts_for(mouth.places, grown, notes, animals)
    prove could_have(animals[species], mouth.places)
  }
}

pub proof fn a_refused_join_is_no_animal(
  a: Remains,
  b: Remains,
  group: [Int],
  at: Int,
  notes: [Note],
  animals: [Animal],
) {
  require a.stands_for(group, notes, animals), b.stands_for([at], notes, animals)
  require is_join(none, a, b, animals), not group.has(at)
  claim not could_be_one_animal(group + [at], notes, animals)

  grown = group + [at]

  if not share_a_place(a.covered.places, b.covered.places) {
    observed = a.observed + b.observed
    prove every animal in animals {
      every mouth: Teeth {
        if accounts_for(mouth.places, grown, notes, animals) {
          not could_have(animal, mouth.places)
        }
      }
    } by {
      if could_have(animal, mouth.places) {
        exclusion_laws.could_have_any_piece(animal, mouth.places, observed)
      }
    }
  }
}
