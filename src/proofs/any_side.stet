// Why repeats take as many animals as they say, whichever sides the ? fragments were on. Each lemma
// is about one way to share the fragments, in which `owners` have all of the repeats' holders.
part of census

spec fn are_owned_by(holders: [Int], owners: [Int], groups: [List<Reading>]) -> Bool {
  every at in holders { owners.has(owner_of(at, groups)) }
}

// Says that the fragment takes up the place, once it has been given its side.
spec fn takes_up(at: Int, place: Place, groups: [List<Reading>], notes: [Note]) -> Bool {
  covered_by(notes, reading_of(at, groups)).has(place)
}

proof fn each_copy_has_its_own_owner(
  holders: [Int],
  place: Place,
  owners: [Int],
  groups: [List<Reading>],
  notes: [Note],
  animals: [Animal],
) {
  require is_sharing(groups, notes, animals), are_owned_by(holders, owners, groups)
  require holders.all_distinct(at => at)
  require every at in holders { 0 <= at < notes.size and takes_up(at, place, groups, notes) }
  claim holders.size <= owners.size

  prove every a in holders {
    every b in holders { a == b or owner_of(a, groups) != owner_of(b, groups) }
  } by {
    counting_laws.its_owner_has_it(a, groups, notes, animals)
    counting_laws.its_owner_has_it(b, groups, notes, animals)
    counting_laws.one_owner_is_one_animal(a, b, groups, notes, animals)
  }

  pigeonhole(holders, at => owner_of(at, groups), owners)
}

proof fn a_repeat_needs_owners(
  repeat: Repeat,
  owners: [Int],
  groups: [List<Reading>],
  notes: [Note],
  animals: [Animal],
) {
  require is_sharing(groups, notes, animals), are_owned_by(repeat.holders, owners, groups)
  require is_in(repeat, notes)
  claim repeat.animals_needed() <= owners.size

  match repeat.sides {
    :one(side) => {
      place = repeat.place_on(side)
      prove every at in repeat.holders { takes_up(at, place, groups, notes) } by {
        counting_laws.its_owner_has_it(at, groups, notes, animals)
      }

      each_copy_has_its_own_owner(repeat.holders, place, owners, groups, notes, animals)
    }
    :all(on_both) => {
      // Each copy is a left or a right, and an owner has no more than one of each.
      (left, right) = (repeat.place_on(:left), repeat.place_on(:right))
      prove every at in repeat.holders {
        Int(takes_up(at, left, groups, notes)) + Int(takes_up(at, right, groups, notes))
          >= 1 + Int(on_both.has(at))
      } by {
        counting_laws.its_owner_has_it(at, groups, notes, animals)
      }

      lefts = repeat.holders.filter(at => takes_up(at, left, groups, notes))
      rights = repeat.holders.filter(at => takes_up(at, right, groups, notes))
      prove lefts.size + rights.size
        >= repeat.holders.size + repeat.holders.count(at => on_both.has(at))
      each_copy_has_its_own_owner(lefts, left, owners, groups, notes, animals)
      each_copy_has_its_own_owner(rights, right, owners, groups, notes, animals)
    }
  }
}

proof fn separate_repeats_need_owners(
  separate: [Repeat],
  matches: [List<Int>],
  owners: [Int],
  groups: [List<Reading>],
  notes: [Note],
  animals: [Animal],
) {
  require is_sharing(groups, notes, animals)
  require counting_laws.are_each_ones_matches(matches, notes, animals)
  require every repeat in separate {
    is_in(repeat, notes)
      and are_owned_by(repeat.holders, owners, groups)
      and every at in repeat.holders { not matches_of(matches, at).is_empty() }
  }

  require every j in 0..separate.size {
    every i in 0..j {
      species.have_no_match_in_common(separate[i], separate[j], matches)
    }
  }

  claim separate.sum(repeat => repeat.animals_needed()) <= owners.size

  if separate.last() is some(last) {
    earlier = separate[..separate.size - 1]
    prove every repeat in earlier {
      every a in repeat.holders {
        every b in last.holders { owner_of(a, groups) != owner_of(b, groups) }
      }
    } by {
      different_species_have_different_owners(a, b, matches, groups, notes, animals)
    }

    taken = last.holders.map(at => owner_of(at, groups))
    others = owners.filter(owner => not taken.has(owner))
    a_repeat_needs_owners(last, owners.filter(owner => taken.has(owner)), groups, notes, animals)
    separate_repeats_need_owners(earlier, matches, others, groups, notes, animals)
  }
}

proof fn different_species_have_different_owners(
  a: Int,
  b: Int,
  matches: [List<Int>],
  groups: [List<Reading>],
  notes: [Note],
  animals: [Animal],
) {
  require is_sharing(groups, notes, animals)
  require counting_laws.are_each_ones_matches(matches, notes, animals)
  require not matches_of(matches, a).is_empty(), not matches_of(matches, b).is_empty()
  require every animal in matches_of(matches, a) { not matches_of(matches, b).has(animal) }
  claim owner_of(a, groups) != owner_of(b, groups)

  counting_laws.one_owner_is_one_animal(a, b, groups, notes, animals)
  different_species_are_apart(reading_of(a, groups), reading_of(b, groups), matches, notes, animals)
}

proof fn holders_have_owners(
  repeat: Repeat,
  groups: [List<Reading>],
  notes: [Note],
  animals: [Animal],
) {
  require is_sharing(groups, notes, animals), is_in(repeat, notes)
  claim are_owned_by(repeat.holders, range_list(0, groups.size), groups)

  prove every at in repeat.holders { range_list(0, groups.size).has(owner_of(at, groups)) } by {
    prove range_list(0, groups.size)[owner_of(at, groups)] == owner_of(at, groups)
  }
}

proof fn a_repeat_needs_animals(repeat: Repeat, notes: [Note], animals: [Animal]) {
  require is_in(repeat, notes)
  claim are_needed(repeat.animals_needed(), notes, animals)

  prove every way: Sharing {
    if is_sharing(way.groups, notes, animals) { repeat.animals_needed() <= way.groups.size }
  } by {
    holders_have_owners(repeat, way.groups, notes, animals)
    a_repeat_needs_owners(repeat, range_list(0, way.groups.size), way.groups, notes, animals)
  }
}

proof fn separate_repeats_need_animals(
  separate: [Repeat],
  candidates: [Repeat],
  matches: [List<Int>],
  notes: [Note],
  animals: [Animal],
) {
  require counting_laws.are_each_ones_matches(matches, notes, animals)
  require species.are_separate(separate, candidates, matches)
  require every repeat in candidates { is_in(repeat, notes) }
  claim are_needed(separate.sum(repeat => repeat.animals_needed()), notes, animals)

  separate_repeats_are_in(separate, candidates, matches, notes)
  prove every way: Sharing {
    if is_sharing(way.groups, notes, animals) {
      separate.sum(repeat => repeat.animals_needed()) <= way.groups.size
    }
  } by {
    owners = range_list(0, way.groups.size)
    prove every repeat in separate { are_owned_by(repeat.holders, owners, way.groups) } by {
      holders_have_owners(repeat, way.groups, notes, animals)
    }

    separate_repeats_need_owners(separate, matches, owners, way.groups, notes, animals)
  }
}

proof fn the_strongest_need_animals(
  strongest: [Repeat],
  candidates: [Repeat],
  matches: [List<Int>],
  notes: [Note],
  animals: [Animal],
) {
  require counting_laws.are_each_ones_matches(matches, notes, animals)
  require species.may_be_added_up(strongest, candidates, matches)
  require every repeat in candidates { is_in(repeat, notes) }
  claim every repeat in strongest { is_in(repeat, notes) }
  claim are_needed(strongest.sum(repeat => repeat.animals_needed()), notes, animals)

  if species.are_separate(strongest, candidates, matches) {
    separate_repeats_are_in(strongest, candidates, matches, notes)
    separate_repeats_need_animals(strongest, candidates, matches, notes, animals)
  } else {
    a_repeat_needs_animals(strongest[0], notes, animals)
  }
}
