// Why `Remains.joined` accepts just the fragments that could be one animal.
part of remains

proof fn a_match_for_both_is_one_for_each(a: Remains, b: Remains, animals: [Animal]) {
  claim every animal in animals {
    if could_show(animal, a.observed + b.observed, absent_from_either(a, b)) {
      could_show(animal, a.observed, a.absent) and could_show(animal, b.observed, b.absent)
    }
  } by {
    // Each one's absences are some of the two's.
    absence_laws.could_lack_fewer(animal, absent_from_either(a, b), a.absent)
    absence_laws.could_lack_fewer(animal, absent_from_either(a, b), b.absent)
  }
}

pub proof fn one_fragment(
  made: Remains,
  matches: [Int],
  reading: Reading,
  notes: [Note],
  animals: [Animal],
) {
  require is_reading(reading, notes), made.is_made_of(notes[reading.at], reading.side(), matches)
  require are_matches(matches, animals, observed_in(notes, reading), absent_in(notes, reading))
  claim made.stands_for([reading], notes, animals)

  if matches.first() is some(species) {
    prove could_have(animals[species], observed_in(notes, reading))
  }
}

pub proof fn a_join_stands_for_both(
  both: Remains,
  a: Remains,
  b: Remains,
  group: [Reading],
  reading: Reading,
  notes: [Note],
  animals: [Animal],
) {
  require a.stands_for(group, notes, animals), b.stands_for([reading], notes, animals)
  require is_join(both, a, b, animals)
  claim both.stands_for(group + [reading], notes, animals)

  grown = group + [reading]

  prove are_all_covered(both.covered.places, grown, notes)
  prove are_all_gaps(both.gaps.places, grown, notes)
  prove take_different_places(grown, notes)
  prove counting_laws.leave_gaps_empty(grown, notes)
  if both.matches.first() is some(species) {
    prove are_all_absent(both.absent, grown, notes, animals)
    gaps = Teeth { places: both.absent }
    prove include_absences(gaps.places, grown, notes, animals)
    prove could_lack(animals[species], gaps.places)
    prove are_all_observed(both.observed, grown, notes, animals)
    mouth = Teeth { places: both.observed }
    prove accounts_for(mouth.places, grown, notes, animals)
    prove could_have(animals[species], mouth.places)
  }
}

pub proof fn a_refused_join_is_no_animal(
  a: Remains,
  b: Remains,
  group: [Reading],
  reading: Reading,
  notes: [Note],
  animals: [Animal],
) {
  require a.stands_for(group, notes, animals), b.stands_for([reading], notes, animals)
  require is_join(none, a, b, animals), not group.has(reading)
  claim not could_be_one_animal(group + [reading], notes, animals)

  grown = group + [reading]

  // Each reason for a refusal breaks one of the three rules for an animal.
  if share_a_place(a.covered.places, b.covered.places) {
    prove not take_different_places(grown, notes)
  } else if share_a_place(a.covered.places, b.gaps.places)
      or share_a_place(a.gaps.places, b.covered.places) {
    prove not counting_laws.leave_gaps_empty(grown, notes)
  } else {
    observed = a.observed + b.observed
    absent = absent_from_either(a, b)
    prove not a.matches.is_empty() and not b.matches.is_empty()
    prove are_all_observed(observed, grown, notes, animals)
    prove are_all_absent(absent, grown, notes, animals)
    prove every animal in animals {
      if counting_laws.has_all_teeth(animal, grown, notes, animals) { could_have(animal, observed) }
    } by {
      counting_laws.has_some_teeth(animal, observed, grown, notes, animals)
    }

    prove every animal in animals {
      if counting_laws.has_all_gaps(animal, grown, notes, animals) { could_lack(animal, absent) }
    } by {
      counting_laws.has_some_gaps(animal, absent, grown, notes, animals)
    }
  }
}
