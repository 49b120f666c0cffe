// Finds the teeth that several fragments hold. No animal has the same tooth twice on one side, so
// each of those fragments came from a different animal.
import ./note { Place }

// `holders` are the positions of the fragments that cover `place`. If its side is unknown, they
// have its tooth on any side, and those in `on_both_sides` have two of it.
pub data Repeat { place: Place, holders: List<Int>, on_both_sides: Set<Int> = Set() }

// How many animals it takes for the holders that are counted. Each has two sides for a tooth.
pub fn Repeat.animals_among(self, is_counted: fn(Int) -> Bool) -> Int {
  if @place.side != :unknown { return @holders.count(is_counted) }
  twice = @holders.count(at => is_counted(at) and @on_both_sides.has(at))
  (@holders.count(is_counted) + twice).ceil_div(2)
}

pub fn Repeat.copies(self) -> Int { @holders.size + @holders.count(at => @on_both_sides.has(at)) }

pub spec fn Repeat.animals_needed(self) -> Int {
  copies = @holders.size + @holders.count(at => @on_both_sides.has(at))
  if @place.side == :unknown { copies.ceil_div(2) } else { @holders.size }
}

pub fn Repeat.animals(self) -> Int {
  claim result == @animals_needed()

  if @place.side != :unknown { @holders.size } else { @animals_among(_ => true) }
}

// Says that `holders` names each fragment that covers the place, once, and no others.
spec fn are_holders(holders: [Int], place: Place, fragments: [List<Place>]) -> Bool {
  holders.all_distinct(at => at)
    and holders.size == fragments.count(covered => covered.has(place))
    and (every at in holders { 0 <= at < fragments.size and fragments[at].has(place) })
    and every at, covered in fragments { holders.has(at) or not covered.has(place) }
}

fn holders_of(place: Place, fragments: [List<Place>]) -> List<Int> {
  claim are_holders(result, place, fragments)

  var holders = List<Int>()
  for at, covered in fragments {
    if covered.has(place) { holders.push(at) }
  }

  holders
}

// Each fragment is given as the places that it covers. The result goes from the front of the mouth
// to the back, so that in a tie the start of a range comes before the teeth that it only implies.
pub fn by_place(fragments: [List<Place>]) -> List<Repeat> {
  claim every repeat in result { are_holders(repeat.holders, repeat.place, fragments) }
  claim every repeat in result { not repeat.holders.is_empty() }
  claim every covered in fragments {
    every place in covered {
      any repeat in result { repeat.place == place }
    }
  }

  var places = Set.of(fragments.flatten()).keys()
  places.sort_by(place => (place.tooth.position(), Int(place.tooth.jaw), Int(place.side)))
  places.map(place => Repeat { place, holders: holders_of(place, fragments) })
}

// Says that the fragment at `at`, which covers these places, has the copies that it's counted for.
pub spec fn Repeat.is_held_by(self, at: Int, covered: [Place]) -> Bool {
  (has_left, has_right) = (covered.has(@place.read_as(:left)), covered.has(@place.read_as(:right)))
  if @place.side == :unknown and @on_both_sides.has(at) {
    has_left and has_right
  } else {
    has_left or has_right or covered.has(@place)
  }
}

// Says that each of that fragment's copies of the tooth is counted, whichever side it's on.
pub spec fn Repeat.misses_none_in(self, at: Int, covered: [Place]) -> Bool {
  (has_left, has_right) = (covered.has(@place.read_as(:left)), covered.has(@place.read_as(:right)))
  @place.side == :unknown
    and (@holders.has(at) or not (has_left or has_right or covered.has(@place)))
    and (@on_both_sides.has(at) or not (has_left and has_right))
}

// The repeats of each tooth, whichever side it's on.
pub fn by_tooth(fragments: [List<Place>]) -> List<Repeat> {
  claim every repeat in result {
    repeat.holders.all_distinct(at => at) and every at in repeat.holders {
      0 <= at < fragments.size and repeat.is_held_by(at, fragments[at])
    }
  }

  claim every repeat in result {
    every at, covered in fragments { repeat.misses_none_in(at, covered) }
  }

  claim every covered in fragments {
    every place in covered {
      any repeat in result { repeat.place == Place { ..place, side: :unknown } }
    }
  }

  sideless = fragments.map(covered => covered.map(place => Place { ..place, side: :unknown }))
  by_place(sideless).map(repeat => {
    (left, right) = (repeat.place.read_as(:left), repeat.place.read_as(:right))
    twice = repeat.holders.filter(at => fragments[at].has(left) and fragments[at].has(right))
    Repeat { ..repeat, on_both_sides: Set.of(twice) }
  })
}

// Returns none if no fragment has a tooth.
pub fn most_repeated(fragments: [List<Place>]) -> Repeat? {
  claim if result is some(most) { are_holders(most.holders, most.place, fragments) }
  claim if result is some(most) { not most.holders.is_empty() }
  claim every place: Place {
    fragments.count(covered => covered.has(place)) <= (result?.holders.size else 0)
  }

  by_place(fragments).max_by(repeat => repeat.holders.size)
}

// Say that there really were `animals` animals, and that `owners` says whose each fragment was.
pub proof fn repeats_never_overcount(fragments: [List<Place>], owners: [Int], animals: Size) {
  require owners.size == fragments.size, every owner in owners { 0 <= owner < animals }
  require every a in 0..owners.size {
    every b in 0..owners.size {
      if a != b and owners[a] == owners[b] {
        every place in fragments[a] { not fragments[b].has(place) }
      }
    }
  }

  claim if most_repeated(fragments) is some(most) { most.holders.size <= animals }

  if most_repeated(fragments) is some(most) {
    // The holders all cover one place, so their owners all differ.
    pigeonhole_in_range(most.holders.map(at => owners[at]), owner => owner, 0, animals)
  }
}

pub proof fn left_and_right_are_no_repeat(fragments: [List<Place>]) {
  require fragments.size == 2
  require every place in fragments[0] { place.side == :left }
  require every place in fragments[1] { place.side == :right }
  claim if most_repeated(fragments) is some(most) { most.holders.size <= 1 }
}
