// Each copy goes to the animal that had its original, whose right side mirrors its left.
part of side_laws

// The left half of the mouth, and the same teeth on the right.
spec fn symmetric(mouth: [Place]) -> [Place] {
  left = mouth.filter(place => place.side == :left)
  left + left.map(place => on(:right, place))
}

proof fn symmetric_has_both_sides(mouth: [Place]) {
  claim if mouth.all_distinct(place => place) { symmetric(mouth).all_distinct(place => place) }
  claim every place: Place {
    symmetric(mouth).has(place) == (place.side != :unknown and mouth.has(on(:left, place)))
  }
}

spec fn copies_of(group: [Reading], origins: [Origin]) -> [Reading] {
  range_list(0, origins.size)
    .filter(at => origins.get(at) is some(origin) and group.has(Reading { at: origin.at }))
    .map(at => Reading { at })
}

spec fn are_read_as_written(notes: [Note]) -> Bool {
  every each: Reading {
    if 0 <= each.at < notes.size {
      covered_by(notes, each) == notes[each.at].covered_places()
        and observed_in(notes, each) == notes[each.at].observed_places()
        and absent_in(notes, each) == notes[each.at].absent_places()
    }
  }
}

proof fn known_sides_are_read_as_written(notes: [Note]) {
  require every each in notes { not each.is_unsided() }
  claim are_read_as_written(notes)
}

proof fn a_copy_has_no_more_matches(
  copied: Reading,
  notes: [Note],
  origins: [Origin],
  lefts: [Note],
  animals: [Animal],
) {
  require are_copies(notes, origins, lefts), 0 <= copied.at < origins.size
  require has_a_match(copied, notes, animals)
  claim has_a_match(Reading { at: origins[copied.at].at }, lefts, animals)

  origin = origins[copied.at]
  original = Reading { at: origin.at }
  prove every animal in animals {
    if could_show(animal, observed_in(notes, copied), absent_in(notes, copied)) {
      could_show(animal, observed_in(lefts, original), absent_in(lefts, original))
    }
  } by {
    absence_laws.the_sides_are_alike(
      animal,
      absent_in(notes, copied),
      origin.side,
      absent_in(lefts, original),
    )
    exclusion_laws.the_sides_are_alike(
      animal,
      observed_in(notes, copied),
      origin.side,
      observed_in(lefts, original),
    )
  }
}

proof fn copies_take_different_places(
  group: [Reading],
  notes: [Note],
  origins: [Origin],
  lefts: [Note],
) {
  require are_copies(notes, origins, lefts), counting_laws.take_different_places(group, lefts)
  claim counting_laws.take_different_places(copies_of(group, origins), notes)

  known_sides_are_read_as_written(notes)
  known_sides_are_read_as_written(lefts)
}

proof fn copies_leave_gaps_empty(
  group: [Reading],
  notes: [Note],
  origins: [Origin],
  lefts: [Note],
) {
  require are_copies(notes, origins, lefts), counting_laws.leave_gaps_empty(group, lefts)
  claim counting_laws.leave_gaps_empty(copies_of(group, origins), notes)

  known_sides_are_read_as_written(notes)
  known_sides_are_read_as_written(lefts)
}

proof fn copies_have_all_gaps(
  animal: Animal,
  gaps: [Place],
  group: [Reading],
  notes: [Note],
  origins: [Origin],
  lefts: [Note],
  animals: [Animal],
) {
  require are_copies(notes, origins, lefts)
  require could_lack(animal, gaps), include_absences(gaps, group, lefts, animals)
  claim has_all_gaps(animal, copies_of(group, origins), notes, animals)

  known_sides_are_read_as_written(notes)
  known_sides_are_read_as_written(lefts)
  whole = Teeth { places: symmetric(gaps) }
  symmetric_has_both_sides(gaps)
  absence_laws.the_sides_are_alike(animal, gaps, :left, whole.places)
  prove every copied in copies_of(group, origins) {
    if has_a_match(copied, notes, animals) {
      every place in absent_in(notes, copied) { whole.places.has(place) }
    }
  } by {
    original = Reading { at: origins[copied.at].at }
    a_copy_has_no_more_matches(copied, notes, origins, lefts, animals)
    prove every place in absent_in(lefts, original) { gaps.has(place) }
  }

  prove include_absences(whole.places, copies_of(group, origins), notes, animals)
}

proof fn copies_could_be_one_animal(
  group: [Reading],
  notes: [Note],
  origins: [Origin],
  lefts: [Note],
  animals: [Animal],
) {
  require are_copies(notes, origins, lefts), could_be_one_animal(group, lefts, animals)
  claim could_be_one_animal(copies_of(group, origins), notes, animals)

  copies = copies_of(group, origins)
  known_sides_are_read_as_written(notes)
  known_sides_are_read_as_written(lefts)
  copies_take_different_places(group, notes, origins, lefts)
  copies_leave_gaps_empty(group, notes, origins, lefts)
  prove every copied in copies {
    if has_a_match(copied, notes, animals) {
      has_a_match(Reading { at: origins[copied.at].at }, lefts, animals)
    }
  } by {
    a_copy_has_no_more_matches(copied, notes, origins, lefts, animals)
  }

  prove every animal in animals {
    every mouth: Teeth {
      if could_have(animal, mouth.places) and accounts_for(mouth.places, group, lefts, animals) {
        has_all_teeth(animal, copies, notes, animals)
      }
    }
  } by {
    whole = Teeth { places: symmetric(mouth.places) }
    symmetric_has_both_sides(mouth.places)
    exclusion_laws.the_sides_are_alike(animal, mouth.places, :left, whole.places)
    prove every copied in copies {
      if has_a_match(copied, notes, animals) {
        every place in observed_in(notes, copied) { mouth.places.has(on(:left, place)) }
      }
    }
  }

  prove every animal in animals {
    every gaps: Teeth {
      if could_lack(animal, gaps.places) and include_absences(gaps.places, group, lefts, animals) {
        has_all_gaps(animal, copies, notes, animals)
      }
    }
  } by {
    copies_have_all_gaps(animal, gaps.places, group, notes, origins, lefts, animals)
  }
}

proof fn enough_for_both_sides(
  count: Int,
  notes: [Note],
  origins: [Origin],
  lefts: [Note],
  animals: [Animal],
) {
  require are_copies(notes, origins, lefts), are_enough(count, lefts, animals)
  claim are_enough(count, notes, animals)

  prove every way: Sharing {
    if is_sharing(way.groups, lefts, animals) { are_enough(way.groups.size, notes, animals) }
  } by {
    groups = way.groups.map(group => copies_of(group, origins))
    prove every group in way.groups {
      could_be_one_animal(copies_of(group, origins), notes, animals)
    } by {
      copies_could_be_one_animal(group, notes, origins, lefts, animals)
    }

    prove every at in 0..notes.size { counting_laws.is_in_a_group(at, groups) } by {
      counting_laws.its_owner_has_it(origins[at].at, way.groups, lefts, animals)
      prove groups[counting_laws.owner_of(origins[at].at, way.groups)].has(Reading { at })
    }
  }
}
