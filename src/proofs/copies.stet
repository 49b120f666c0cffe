// Why the repeats on any side leave out no copy of a tooth.
part of census

spec fn are_copies_shown(tooth: Tooth, by_tooth: [Repeat], notes: [Note]) -> Bool {
  copies_in(notes, tooth) == 0
    or any repeat in by_tooth { copies_in(notes, tooth) <= 2 * repeat.animals_needed() }
}

proof fn every_copy_is_counted(tooth: Tooth, holders: [Int], twice: [Int], notes: [Note]) {
  require every at, each in notes {
    Int(has_on(:left, tooth, each))
        + Int(has_on(:right, tooth, each))
        + Int(has_on(:unknown, tooth, each))
      <= Int(holders.has(at)) + Int(twice.has(at))
  }

  claim copies_in(notes, tooth) <= holders.size + twice.size

  if not notes.is_empty() {
    last = notes.size - 1
    every_copy_is_counted(
      tooth,
      holders.filter(at => at != last),
      twice.filter(at => at != last),
      notes[..last],
    )
  }
}

proof fn some_repeat_shows_the_copies(tooth: Tooth, by_tooth: [Repeat], notes: [Note]) {
  require every repeat in by_tooth {
    every at, each in notes { repeat.misses_none_in(at, each.covered_places()) }
  }

  require every each in notes {
    every place in each.covered_places() {
      any repeat in by_tooth { repeat.tooth == place.tooth }
    }
  }

  claim are_copies_shown(tooth, by_tooth, notes)

  if by_tooth.first_where(repeat => repeat.tooth == tooth) is some(its)
      and its.sides is :all(on_both) {
    twice = its.holders.filter(at => on_both.has(at))
    every_copy_is_counted(tooth, its.holders, twice, notes)
  }
}

proof fn no_tooth_needs_more(count: Int, by_tooth: [Repeat], notes: [Note]) {
  require every repeat in by_tooth { repeat.animals_needed() <= count }
  require if notes.any(each => each.is_unsided()) {
    every tooth: Tooth { are_copies_shown(tooth, by_tooth, notes) }
  }

  require every place: Place {
    if place.side != :unknown {
      notes.count(each => each.covered_places().has(place)) <= count
    }
  }

  claim every tooth: Tooth { copies_in(notes, tooth) <= 2 * count } by {
    prove notes.count(each => each.covered_places().has(Place { side: :left, tooth })) <= count
    prove notes.count(each => each.covered_places().has(Place { side: :right, tooth })) <= count
  }
}
