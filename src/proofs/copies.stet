// Why the repeats leave out no copy of a tooth.
part of census

proof fn known_sides_are_all_counted(covered: [List<Place>], notes: [Note]) {
  require covered.size == notes.size
  require every at, each in notes {
    if each.is_unsided() { covered[at].is_empty() } else { covered[at] == each.covered_places() }
  }

  claim every place: Place {
    if place.side != :unknown {
      notes.count(each => each.covered_places().has(place))
        == covered.count(each => each.has(place))
    }
  }

  if not notes.is_empty() {
    known_sides_are_all_counted(covered[..notes.size - 1], notes[..notes.size - 1])
  }
}

spec fn is_place_shown(place: Place, one_side: [Repeat], notes: [Note]) -> Bool {
  holders = notes.count(each => each.covered_places().has(place))
  place.side == :unknown
    or holders == 0
    or any repeat in one_side { holders <= repeat.animals_needed() }
}

proof fn no_place_needs_more(count: Int, one_side: [Repeat], notes: [Note]) {
  require count >= 0, every repeat in one_side { repeat.animals_needed() <= count }
  require every place: Place { is_place_shown(place, one_side, notes) }
  claim every place: Place {
    if place.side != :unknown {
      notes.count(each => each.covered_places().has(place)) <= count
    }
  }
}

spec fn are_copies_shown(tooth: Tooth, all_sides: [Repeat], notes: [Note]) -> Bool {
  copies_in(notes, tooth) == 0
    or any repeat in all_sides { copies_in(notes, tooth) <= 2 * repeat.animals_needed() }
}

proof fn every_copy_is_counted(tooth: Tooth, holders: [Int], twice: [Int], notes: [Note]) {
  require every at, each in notes {
    Int(has_on(:left, tooth, each))
        + Int(has_on(:right, tooth, each))
        + Int(has_on(:unknown, tooth, each))
      <= Int(holders.has(at)) + Int(twice.has(at))
  }

  claim copies_in(notes, tooth) <= holders.size + twice.size

  if not notes.is_empty() {
    last = notes.size - 1
    every_copy_is_counted(
      tooth,
      holders.filter(at => at != last),
      twice.filter(at => at != last),
      notes[..last],
    )
  }
}

proof fn some_repeat_shows_the_copies(tooth: Tooth, all_sides: [Repeat], notes: [Note]) {
  require every repeat in all_sides {
    every at, each in notes { repeat.misses_none_in(at, each.covered_places()) }
  }

  require every each in notes {
    every place in each.covered_places() {
      any repeat in all_sides { repeat.tooth == place.tooth }
    }
  }

  claim are_copies_shown(tooth, all_sides, notes)

  if all_sides.first_where(repeat => repeat.tooth == tooth) is some(its)
      and its.sides is :all(on_both) {
    twice = its.holders.filter(at => on_both.has(at))
    every_copy_is_counted(tooth, its.holders, twice, notes)
  }
}

proof fn no_tooth_needs_more(count: Int, all_sides: [Repeat], notes: [Note]) {
  require every repeat in all_sides { repeat.animals_needed() <= count }
  require if notes.any(each => each.is_unsided()) {
    every tooth: Tooth { are_copies_shown(tooth, all_sides, notes) }
  }

  require every place: Place {
    if place.side != :unknown {
      notes.count(each => each.covered_places().has(place)) <= count
    }
  }

  claim every tooth: Tooth { copies_in(notes, tooth) <= 2 * count } by {
    prove notes.count(each => each.covered_places().has(Place { side: :left, tooth })) <= count
    prove notes.count(each => each.covered_places().has(Place { side: :right, tooth })) <= count
  }
}
