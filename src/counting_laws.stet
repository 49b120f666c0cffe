// What the minimum number of animals must mean, stated apart from the code that finds it. Fragments
// are named by their positions in `notes`, and an animal's by their readings, which give each a
// side.
import ./absence_laws { could_lack, could_show }
import ./animal { Animal }
import ./exclusion_laws { Teeth, could_have }
import ./matching { are_matches }
import ./note { Note, Place, Side }
import ./place_set { share_a_place }
import ./reading { Half, Reading, is_half, is_reading, placed_on }

// The places that a fragment takes up, those where a tooth or a socket was seen, and its absences.
pub spec fn covered_by(notes: [Note], reading: Reading) -> [Place] {
  if 0 <= reading.at < notes.size {
    placed_on(reading.side(), notes[reading.at].covered_places())
  } else {
    []
  }
}

pub spec fn observed_in(notes: [Note], reading: Reading) -> [Place] {
  if 0 <= reading.at < notes.size {
    placed_on(reading.side(), notes[reading.at].observed_places())
  } else {
    []
  }
}

pub spec fn absent_in(notes: [Note], reading: Reading) -> [Place] {
  if 0 <= reading.at < notes.size {
    placed_on(reading.side(), notes[reading.at].absent_places())
  } else {
    []
  }
}

pub spec fn has_a_match(reading: Reading, notes: [Note], animals: [Animal]) -> Bool {
  any animal in animals {
    could_show(animal, observed_in(notes, reading), absent_in(notes, reading))
  }
}

// Says that the mouth has, once, the observed teeth of each fragment in the group that has a match.
pub spec fn accounts_for(
  mouth: [Place],
  group: [Reading],
  notes: [Note],
  animals: [Animal],
) -> Bool {
  mouth.all_distinct(place => place) and every reading in group {
    if has_a_match(reading, notes, animals) {
      every place in observed_in(notes, reading) { mouth.has(place) }
    }
  }
}

// Says that the gaps include the absences of each fragment in the group that has a match.
pub spec fn include_absences(
  gaps: [Place],
  group: [Reading],
  notes: [Note],
  animals: [Animal],
) -> Bool {
  every reading in group {
    if has_a_match(reading, notes, animals) {
      every place in absent_in(notes, reading) { gaps.has(place) }
    }
  }
}

pub spec fn take_different_places(group: [Reading], notes: [Note]) -> Bool {
  every a in group {
    every b in group {
      a == b or not share_a_place(covered_by(notes, a), covered_by(notes, b))
    }
  }
}

pub spec fn leave_gaps_empty(group: [Reading], notes: [Note]) -> Bool {
  every a in group {
    every b in group {
      a == b or not share_a_place(absent_in(notes, a), covered_by(notes, b))
    }
  }
}

pub spec fn has_all_teeth(
  animal: Animal,
  group: [Reading],
  notes: [Note],
  animals: [Animal],
) -> Bool {
  any mouth: Teeth {
    could_have(animal, mouth.places) and accounts_for(mouth.places, group, notes, animals)
  }
}

pub spec fn has_all_gaps(
  animal: Animal,
  group: [Reading],
  notes: [Note],
  animals: [Animal],
) -> Bool {
  any gaps: Teeth {
    could_lack(animal, gaps.places) and include_absences(gaps.places, group, notes, animals)
  }
}

pub spec fn are_one_species(group: [Reading], notes: [Note], animals: [Animal]) -> Bool {
  (every reading in group { not has_a_match(reading, notes, animals) }) or any animal in animals {
    has_all_teeth(animal, group, notes, animals) and has_all_gaps(animal, group, notes, animals)
  }
}

// No two of the fragments take up the same place, and none takes up a place where another has an
// absence. Those with a possible match are all pieces of one mouth that a reference animal could
// have, and it could lack all of their absent teeth.
pub spec fn could_be_one_animal(group: [Reading], notes: [Note], animals: [Animal]) -> Bool {
  opaque
  take_different_places(group, notes)
    and leave_gaps_empty(group, notes)
    and are_one_species(group, notes, animals)
}

pub proof fn fewer_could_be_one_animal(
  few: [Reading],
  group: [Reading],
  notes: [Note],
  animals: [Animal],
) {
  require could_be_one_animal(group, notes, animals), every reading in few { group.has(reading) }
  claim could_be_one_animal(few, notes, animals)
}

pub proof fn has_some_teeth(
  animal: Animal,
  teeth: [Place],
  group: [Reading],
  notes: [Note],
  animals: [Animal],
) {
  require has_all_teeth(animal, group, notes, animals), teeth.all_distinct(place => place)
  require every place in teeth {
    any reading in group {
      has_a_match(reading, notes, animals) and observed_in(notes, reading).has(place)
    }
  }

  claim could_have(animal, teeth)

  prove every mouth: Teeth {
    if could_have(animal, mouth.places) and accounts_for(mouth.places, group, notes, animals) {
      could_have(animal, teeth)
    }
  } by {
    exclusion_laws.could_have_any_piece(animal, mouth.places, teeth)
  }
}

pub proof fn has_some_gaps(
  animal: Animal,
  few: [Place],
  group: [Reading],
  notes: [Note],
  animals: [Animal],
) {
  require has_all_gaps(animal, group, notes, animals)
  require every place in few {
    any reading in group {
      has_a_match(reading, notes, animals) and absent_in(notes, reading).has(place)
    }
  }

  claim could_lack(animal, few)

  prove every gaps: Teeth {
    if could_lack(animal, gaps.places) and include_absences(gaps.places, group, notes, animals) {
      could_lack(animal, few)
    }
  } by {
    absence_laws.could_lack_fewer(animal, gaps.places, few)
  }
}

// The fragments of each animal, for a claim to range over.
pub spec data Sharing { groups: List<List<Reading>> }

pub spec fn is_in_a_group(at: Int, groups: [List<Reading>]) -> Bool {
  any group in groups {
    any reading in group { reading.at == at }
  }
}

// Says that the dig could have come from animals whose fragments were these.
pub spec fn is_sharing(groups: [List<Reading>], notes: [Note], animals: [Animal]) -> Bool {
  (every at in 0..notes.size { is_in_a_group(at, groups) })
    and (every group in groups {
      every reading in group { is_reading(reading, notes) }
    })
    and every group in groups { could_be_one_animal(group, notes, animals) }
}

// Says that the dig could have come from this many animals.
pub spec fn are_enough(count: Int, notes: [Note], animals: [Animal]) -> Bool {
  any way: Sharing {
    is_sharing(way.groups, notes, animals) and way.groups.size == count
  }
}

// Says that the dig can't have come from fewer animals.
pub spec fn are_needed(count: Int, notes: [Note], animals: [Animal]) -> Bool {
  every way: Sharing {
    if is_sharing(way.groups, notes, animals) { count <= way.groups.size }
  }
}

pub spec fn differ_on(side: Side, a: Half, b: Half, notes: [Note], animals: [Animal]) -> Bool {
  not a.may_be(side)
    or not b.may_be(side)
    or (a.at != b.at
      and not could_be_one_animal([a.reading(side), b.reading(side)], notes, animals))
}

// Says that the two can't be the same half of one animal.
pub spec fn differ(a: Half, b: Half, notes: [Note], animals: [Animal]) -> Bool {
  differ_on(:left, a, b, notes, animals) and differ_on(:right, a, b, notes, animals)
}

pub spec fn all_differ(halves: [Half], notes: [Note], animals: [Animal]) -> Bool {
  halves.all_distinct(half => half)
    and (every half in halves { is_half(half, notes) })
    and every a in halves {
      every b in halves { a == b or differ(a, b, notes, animals) }
    }
}

// Says that the fragments' sides are known, and that no two of them could be one animal.
pub spec fn are_apart(fragments: [Int], notes: [Note], animals: [Animal]) -> Bool {
  fragments.all_distinct(at => at)
    and (every at in fragments { 0 <= at < notes.size and not notes[at].is_unsided() })
    and every a in fragments {
      every b in fragments {
        a == b or not could_be_one_animal([Reading { at: a }, Reading { at: b }], notes, animals)
      }
    }
}

pub spec fn owner_of(at: Int, groups: [List<Reading>]) -> Int {
  groups.find_where(group => group.any(reading => reading.at == at)) else 0
}

// How the fragment was read, for its owner to take it.
pub spec fn reading_of(at: Int, groups: [List<Reading>]) -> Reading {
  group = groups.get(owner_of(at, groups)) else []
  group.first_where(reading => reading.at == at) else Reading { at: 0 }
}

pub proof fn its_owner_has_it(at: Int, groups: [List<Reading>], notes: [Note], animals: [Animal]) {
  require is_sharing(groups, notes, animals), 0 <= at < notes.size
  claim 0 <= owner_of(at, groups) < groups.size
  claim groups[owner_of(at, groups)].has(reading_of(at, groups))
  claim reading_of(at, groups).at == at, is_reading(reading_of(at, groups), notes)
}

pub proof fn one_owner_is_one_animal(
  a: Int,
  b: Int,
  groups: [List<Reading>],
  notes: [Note],
  animals: [Animal],
) {
  require is_sharing(groups, notes, animals), 0 <= a < notes.size, 0 <= b < notes.size
  claim if owner_of(a, groups) == owner_of(b, groups) {
    could_be_one_animal([reading_of(a, groups), reading_of(b, groups)], notes, animals)
  }

  if owner_of(a, groups) == owner_of(b, groups) {
    pair = [reading_of(a, groups), reading_of(b, groups)]
    fewer_could_be_one_animal(pair, groups[owner_of(a, groups)], notes, animals)
  }
}

// The side that this half is on, once its fragment has been read.
spec fn side_of(half: Half, groups: [List<Reading>]) -> Side {
  if half.side == :unknown { reading_of(half.at, groups).side() } else { half.side }
}

// An animal has two halves, and only one of them is its left.
pub proof fn different_halves_need_animals(halves: [Half], notes: [Note], animals: [Animal]) {
  require all_differ(halves, notes, animals)
  claim are_needed(halves.size.ceil_div(2), notes, animals)
  claim if every half in halves { half.side == :left } { are_needed(halves.size, notes, animals) }

  prove every way: Sharing {
    if is_sharing(way.groups, notes, animals) {
      halves.size <= 2 * way.groups.size
        and (halves.size <= way.groups.size or any half in halves { half.side != :left })
    }
  } by {
    groups = way.groups

    prove every a in halves {
      every b in halves {
        a == b
          or owner_of(a.at, groups) != owner_of(b.at, groups)
          or side_of(a, groups) != side_of(b, groups)
      }
    } by {
      // An owner of both would have both readings, which can't be on the same side.
      its_owner_has_it(a.at, groups, notes, animals)
      its_owner_has_it(b.at, groups, notes, animals)
      one_owner_is_one_animal(a.at, b.at, groups, notes, animals)
    }

    pigeonhole_in_range(
      halves,
      half => 2 * owner_of(half.at, groups) + Int(side_of(half, groups)),
      0,
      2 * groups.size,
    )
    if every half in halves { half.side == :left } {
      pigeonhole_in_range(halves, half => owner_of(half.at, groups), 0, groups.size)
    }
  }
}

pub proof fn halves_of_different_animals_differ(
  halves: [Half],
  apart: [Int],
  notes: [Note],
  animals: [Animal],
) {
  require are_apart(apart, notes, animals), halves.all_distinct(half => half)
  require every half in halves { is_half(half, notes) and apart.has(half.at) }
  claim all_differ(halves, notes, animals)
}

pub proof fn each_needs_an_animal(apart: [Int], notes: [Note], animals: [Animal]) {
  require are_apart(apart, notes, animals)
  claim are_needed(apart.size, notes, animals)

  lefts = apart.map(at => Half { at, side: :left })
  different_halves_need_animals(lefts, notes, animals)
}

pub proof fn one_more_differs(halves: [Half], half: Half, notes: [Note], animals: [Animal]) {
  require all_differ(halves, notes, animals), is_half(half, notes)
  require every other in halves { all_differ([other, half], notes, animals) }
  claim all_differ(halves + [half], notes, animals)
}

pub spec fn are_each_ones_matches(matches: [List<Int>], notes: [Note], animals: [Animal]) -> Bool {
  matches.size == notes.size and every reading: Reading {
    if is_reading(reading, notes) {
      are_matches(
        matches[reading.at],
        animals,
        observed_in(notes, reading),
        absent_in(notes, reading),
      )
    }
  }
}
