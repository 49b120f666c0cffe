// Why the search may start from the repeats: no two of their holders could be one animal.
part of census

proof fn each_reading_has_its_notes_matches(
  matches: [List<Int>],
  notes: [Note],
  animals: [Animal],
) {
  require matches.size == notes.size
  require every at, each in notes {
    matching.are_matches(matches[at], animals, each.observed_places(), each.absent_places())
  }

  claim counting_laws.are_each_ones_matches(matches, notes, animals)

  prove every way: Reading {
    every animal in animals {
      if is_reading(way, notes) {
        could_show(animal, observed_in(notes, way), absent_in(notes, way))
          == could_show(animal, notes[way.at].observed_places(), notes[way.at].absent_places())
      }
    }
  } by {
    reading.a_side_changes_no_match(animal, notes[way.at], way.side())
  }
}

proof fn a_repeat_is_apart(repeat: Repeat, notes: [Note], animals: [Animal]) {
  require is_in(repeat, notes) and repeat.sides is :one(_)
  claim are_apart(repeat.holders, notes, animals)
}

proof fn different_species_are_apart(
  a: Reading,
  b: Reading,
  matches: [List<Int>],
  notes: [Note],
  animals: [Animal],
) {
  require counting_laws.are_each_ones_matches(matches, notes, animals)
  require is_reading(a, notes), is_reading(b, notes)
  require not matches[a.at].is_empty(), not matches[b.at].is_empty()
  require every animal in matches[a.at] { not matches[b.at].has(animal) }
  claim not could_be_one_animal([a, b], notes, animals)

  prove could_show(animals[matches[a.at][0]], observed_in(notes, a), absent_in(notes, a))
  prove could_show(animals[matches[b.at][0]], observed_in(notes, b), absent_in(notes, b))
  prove counting_laws.has_a_match(a, notes, animals)
    and counting_laws.has_a_match(b, notes, animals)
  prove observed_in(notes, a).all_distinct(place => place)
  prove observed_in(notes, b).all_distinct(place => place)
  prove every animal in animals {
    if counting_laws.has_all_teeth(animal, [a, b], notes, animals)
        and counting_laws.has_all_gaps(animal, [a, b], notes, animals) {
      could_show(animal, observed_in(notes, a), absent_in(notes, a))
        and could_show(animal, observed_in(notes, b), absent_in(notes, b))
    }
  } by {
    counting_laws.has_some_teeth(animal, observed_in(notes, a), [a, b], notes, animals)
    counting_laws.has_some_teeth(animal, observed_in(notes, b), [a, b], notes, animals)
    counting_laws.has_some_gaps(animal, absent_in(notes, a), [a, b], notes, animals)
    counting_laws.has_some_gaps(animal, absent_in(notes, b), [a, b], notes, animals)
  }
}

proof fn separate_repeats_are_in(
  separate: [Repeat],
  candidates: [Repeat],
  matches: [List<Int>],
  notes: [Note],
) {
  require species.are_separate(separate, candidates, matches)
  require every repeat in candidates { is_in(repeat, notes) }
  claim every repeat in separate { is_in(repeat, notes) }
}

proof fn separate_repeats_are_apart(
  separate: [Repeat],
  candidates: [Repeat],
  matches: [List<Int>],
  notes: [Note],
  animals: [Animal],
) {
  require counting_laws.are_each_ones_matches(matches, notes, animals)
  require species.are_separate(separate, candidates, matches)
  require every repeat in candidates { is_in(repeat, notes) and repeat.sides is :one(_) }
  claim are_apart(separate.flat_map(each => each.holders), notes, animals)
  claim separate.flat_map(each => each.holders).size == separate.sum(each => each.holders.size)

  if separate.last() is some(last) {
    earlier = separate[..separate.size - 1]
    holders = earlier.flat_map(each => each.holders)
    separate_repeats_are_apart(earlier, candidates, matches, notes, animals)
    separate_repeats_are_in(separate, candidates, matches, notes)
    a_repeat_is_apart(last, notes, animals)
    prove every a in holders {
      every b in last.holders {
        a != b
          and not could_be_one_animal([Reading { at: a }, Reading { at: b }], notes, animals)
          and not could_be_one_animal([Reading { at: b }, Reading { at: a }], notes, animals)
      }
    } by {
      prove not matches_of(matches, a).is_empty()
      prove every animal in matches_of(matches, a) { not matches_of(matches, b).has(animal) }
      different_species_are_apart(Reading { at: b }, Reading { at: a }, matches, notes, animals)
    }
  }
}

proof fn the_strongest_are_apart(
  strongest: [Repeat],
  candidates: [Repeat],
  matches: [List<Int>],
  notes: [Note],
  animals: [Animal],
) {
  require counting_laws.are_each_ones_matches(matches, notes, animals)
  require species.may_be_added_up(strongest, candidates, matches)
  require every repeat in candidates { is_in(repeat, notes) and repeat.sides is :one(_) }
  claim are_apart(strongest.flat_map(each => each.holders), notes, animals)
  claim strongest.flat_map(each => each.holders).size == strongest.sum(each => each.holders.size)

  if species.are_separate(strongest, candidates, matches) {
    separate_repeats_are_apart(strongest, candidates, matches, notes, animals)
  } else {
    a_repeat_is_apart(strongest[0], notes, animals)
  }
}
