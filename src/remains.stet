// Decides whether fragments could all be from one animal, a fragment at a time.
import ./absence_laws { could_lack, could_show }
import ./animal { Animal }
import ./counting_laws {
  absent_in, accounts_for, are_one_species, include_absences, could_be_one_animal, covered_by,
  has_a_match, observed_in, take_different_places,
}
import ./exclusion_laws { Teeth, could_have }
import ./matching { are_matches, is_rising }
import ./note { Note, Place, Side }
import ./place_set { PlaceSet, share_a_place }
import ./reading { Reading, is_reading, placed_on }

part proofs/remains

// One fragment, or several that could all be from one animal.
pub type Remains {
  covered: PlaceSet,
  gaps: PlaceSet,
  pub readonly observed: List<Place>,
  pub readonly absent: List<Place>,
  // The positions of the animals that `observed` and `absent` fit. A fragment that matches nothing
  // says nothing about species, so it has none, and adds to neither list of what it's joined to.
  pub readonly matches: List<Int>,
}
  claim exclusion_laws.is_piece_of(@observed, @covered.places)
  claim @absent.all_distinct(place => place)

// Says that these are the remains of just the fragments in `group`, which could be one animal.
pub spec fn Remains.stands_for(self, group: [Reading], notes: [Note], animals: [Animal]) -> Bool {
  opaque
  could_be_one_animal(group, notes, animals)
    and are_matches(@matches, animals, @observed, @absent)
    and @matches.is_empty() == (every reading in group { not has_a_match(reading, notes, animals) })
    and are_all_covered(@covered.places, group, notes)
    and are_all_gaps(@gaps.places, group, notes)
    and (@matches.is_empty() or are_all_observed(@observed, group, notes, animals))
    and (@matches.is_empty() or are_all_absent(@absent, group, notes, animals))
}

spec fn are_all_covered(places: [Place], group: [Reading], notes: [Note]) -> Bool {
  every place: Place {
    places.has(place) == any reading in group { covered_by(notes, reading).has(place) }
  }
}

spec fn are_all_gaps(places: [Place], group: [Reading], notes: [Note]) -> Bool {
  every place: Place {
    places.has(place) == any reading in group { absent_in(notes, reading).has(place) }
  }
}

spec fn are_all_observed(
  places: [Place],
  group: [Reading],
  notes: [Note],
  animals: [Animal],
) -> Bool {
  every place: Place {
    places.has(place) == any reading in group {
      has_a_match(reading, notes, animals) and observed_in(notes, reading).has(place)
    }
  }
}

spec fn are_all_absent(
  places: [Place],
  group: [Reading],
  notes: [Note],
  animals: [Animal],
) -> Bool {
  every place: Place {
    places.has(place) == any reading in group {
      has_a_match(reading, notes, animals) and absent_in(notes, reading).has(place)
    }
  }
}

// Any ? in the note is read as `side`.
pub fn Remains.new(fragment: Note, side: Side, take matches: List<Int>) -> Remains {
  proved require side != :unknown
  claim result.is_made_of(fragment, side, matches)

  absent = fragment.absent().map(place => place.read_as(side))
  Remains {
    covered: PlaceSet.of(fragment.covered().map(place => place.read_as(side))),
    gaps: PlaceSet.of(absent),
    observed: fragment.observed().map(place => place.read_as(side)),
    absent,
    matches,
  }
}

pub spec fn Remains.is_made_of(self, fragment: Note, side: Side, matches: [Int]) -> Bool {
  @covered.places == placed_on(side, fragment.covered_places())
    and @gaps.places == placed_on(side, fragment.absent_places())
    and @observed == placed_on(side, fragment.observed_places())
    and @absent == placed_on(side, fragment.absent_places())
    and @matches == matches
}

// Most tries end at this test. Two gaps may overlap, since they may be the two ends of one.
fn Remains.clashes_with(self, other: Remains) -> Bool {
  @covered.overlaps(other.covered) or @covered.overlaps(other.gaps) or @gaps.overlaps(other.covered)
}

// How many comparisons, of two teeth or two matches, take about as long as looking at a species.
const comparisons_per_try = 128

// How many of the search's tries `joined` is worth. For each species that it looks at, it may
// compare every tooth with every other, and every absence with every other.
pub fn Remains.tries_to_join(self, other: Remains) -> Int {
  if @clashes_with(other) { return 1 }
  teeth = @observed.size + other.observed.size
  absences = @absent.size + other.absent.size
  comparisons = @matches.size + other.matches.size * (teeth * teeth + absences * absences)
  1 + other.matches.size + comparisons / comparisons_per_try
}

fn in_both(a: [Int], b: [Int]) -> List<Int> {
  claim if is_rising(a) and is_rising(b) { result == a.filter(item => b.has(item)) }

  var both = List<Int>(), at = 0
  for done, item in a {
    invariant if is_rising(a) and is_rising(b) {
      both == a[..done].filter(each => b.has(each))
        and (at == 0 or (done > 0 and b[at - 1] < a[done - 1]))
    }

    while at < b.size and b[at] < item { at += 1 }
    if b.get(at) == item { both.push(item) }
  }

  both
}

pub spec fn Remains.has_its_matches(self, animals: [Animal]) -> Bool {
  are_matches(@matches, animals, @observed, @absent)
}

spec fn absent_from_either(a: Remains, b: Remains) -> [Place] {
  a.absent + b.absent.filter(place => not a.absent.has(place))
}

// Says that `joined` is what the two make together, or none if they can't be from one animal.
pub spec fn is_join(joined: Remains?, a: Remains, b: Remains, animals: [Animal]) -> Bool {
  opaque
  overlap = share_a_place(a.covered.places, b.covered.places)
    or share_a_place(a.covered.places, b.gaps.places)
    or share_a_place(a.gaps.places, b.covered.places)
  both = joined
    else return overlap
      or (not a.matches.is_empty() and not b.matches.is_empty() and every animal in animals {
        not could_show(animal, a.observed + b.observed, absent_from_either(a, b))
      })

  not overlap
    and both.covered.places == a.covered.places + b.covered.places
    and both.gaps.places == a.gaps.places + b.gaps.places
    and both.has_its_matches(animals)
    and both.matches.is_empty() == (a.matches.is_empty() and b.matches.is_empty())
    and if b.matches.is_empty() {
      both.observed == a.observed and both.absent == a.absent
    } else if a.matches.is_empty() {
      both.observed == b.observed and both.absent == b.absent
    } else {
      both.observed == a.observed + b.observed and both.absent == absent_from_either(a, b)
    }
}

// Returns none if the two can't be from one animal.
pub fn Remains.joined(self, other: Remains, animals: [Animal]) -> Remains? {
  claim if @has_its_matches(animals) and other.has_its_matches(animals) {
    is_join(result, self, other, animals)
  }

  if @clashes_with(other) { return none }
  covered = @covered.union(other.covered)
  gaps = @gaps.union(other.gaps)
  if other.matches.is_empty() { return Remains { ..self, covered, gaps } }
  if @matches.is_empty() { return Remains { ..other, covered, gaps } }

  proof a_match_for_both_is_one_for_each(self, other, animals)
  common = in_both(@matches, other.matches)
  if common.is_empty() { return none }

  // Each may fit a formula by itself, and yet they have too many teeth or too few together.
  observed = @observed + other.observed
  absent = @absent + other.absent.filter(place => not @absent.has(place))
  prove observed.all_distinct(place => place)
  prove absent.all_distinct(place => place) and absent == absent_from_either(self, other)
  matches = common.filter(at => matching.is_match(animals[at], observed, absent))
  prove if @has_its_matches(animals) and other.has_its_matches(animals) {
    are_matches(matches, animals, observed, absent)
  }

  if matches.is_empty() { none } else { Remains { covered, gaps, observed, absent, matches } }
}
