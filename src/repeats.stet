// Finds the teeth that several fragments hold. An animal has one of each tooth on each side, so the
// copies of a tooth show how many animals there were at least.
import ./note { Place, Side }
import ./tooth { Tooth }

// Which of a tooth's copies are counted.
pub type Sides =
  | one(Side)
  // The left, the right and those noted with a ?. The fragments in `on_both` have two copies.
  | all(on_both: Set<Int>)

// `holders` are the positions of the fragments that have the tooth on those sides.
pub data Repeat { tooth: Tooth, sides: Sides, holders: List<Int> }

pub spec fn Repeat.place_on(self, side: Side) -> Place { Place { side, tooth: @tooth } }

pub fn Repeat.copies(self) -> Int {
  match @sides {
    :one(_) => @holders.size
    :all(on_both) => @holders.size + @holders.count(at => on_both.has(at))
  }
}

// How many animals it takes for the holders that are counted.
pub fn Repeat.animals_among(self, is_counted: fn(Int) -> Bool) -> Int {
  :all(on_both) = @sides else return @holders.count(is_counted)
  twice = @holders.count(at => is_counted(at) and on_both.has(at))
  (@holders.count(is_counted) + twice).ceil_div(2)
}

pub spec fn Repeat.animals_needed(self) -> Int {
  match @sides {
    :one(_) => @holders.size
    :all(on_both) => (@holders.size + @holders.count(at => on_both.has(at))).ceil_div(2)
  }
}

pub fn Repeat.animals(self) -> Int {
  claim result == @animals_needed()

  if @sides is :one(_) { @holders.size } else { @copies().ceil_div(2) }
}

// Says that `holders` names each fragment that has the item, once, and no others.
spec fn are_holders<T: Exact>(holders: [Int], item: T, fragments: [List<T>]) -> Bool {
  holders.all_distinct(at => at)
    and holders.size == fragments.count(covered => covered.has(item))
    and (every at in holders { 0 <= at < fragments.size and fragments[at].has(item) })
    and every at, covered in fragments { holders.has(at) or not covered.has(item) }
}

// The item is a place, or a tooth on any side.
fn holders_of<T: Equal + Plain>(item: T, fragments: [List<T>]) -> List<Int> {
  claim are_holders(result, item, fragments)

  var holders = List<Int>()
  for at, covered in fragments {
    if covered.has(item) { holders.push(at) }
  }

  holders
}

// Says that the repeat is of one place, and names just the fragments that cover it.
pub spec fn Repeat.is_of_one_place(self, fragments: [List<Place>]) -> Bool {
  @sides is :one(side) and are_holders(@holders, @place_on(side), fragments)
}

// A repeat for each place. Each fragment is given as the places that it covers. The result goes
// from the front of the mouth to the back, so that in a tie the start of a range comes before the
// teeth that it only implies.
pub fn on_one_side(fragments: [List<Place>]) -> List<Repeat> {
  claim every repeat in result { repeat.is_of_one_place(fragments) }
  claim every repeat in result { not repeat.holders.is_empty() }
  claim every covered in fragments {
    every place in covered {
      any repeat in result {
        repeat.tooth == place.tooth and repeat.sides == :one(place.side)
      }
    }
  }

  var places = Set.of(fragments.flatten()).keys()
  places.sort_by(place => (place.tooth.position(), Int(place.tooth.jaw), Int(place.side)))
  places.map(place => {
    Repeat { tooth: place.tooth, sides: :one(place.side), holders: holders_of(place, fragments) }
  })
}

// Says that the fragment at `at`, which covers these places, has the copies that it's counted for.
pub spec fn Repeat.is_held_by(self, at: Int, covered: [Place]) -> Bool {
  (has_left, has_right) = (covered.has(@place_on(:left)), covered.has(@place_on(:right)))
  match @sides {
    :one(side) => side != :unknown and covered.has(@place_on(side))
    :all(on_both) if on_both.has(at) => has_left and has_right
    :all(_) => has_left or has_right or covered.has(@place_on(:unknown))
  }
}

// Says that each of that fragment's copies of the tooth is counted, whichever side it's on.
pub spec fn Repeat.misses_none_in(self, at: Int, covered: [Place]) -> Bool {
  :all(on_both) = @sides else return false
  (has_left, has_right) = (covered.has(@place_on(:left)), covered.has(@place_on(:right)))
  (@holders.has(at) or not (has_left or has_right or covered.has(@place_on(:unknown))))
    and (on_both.has(at) or not (has_left and has_right))
}

// Says that the repeat counts all of its tooth's copies, and no others.
pub spec fn Repeat.is_of_all_copies(self, fragments: [List<Place>]) -> Bool {
  opaque
  @holders.all_distinct(at => at)
    and (every at in @holders { 0 <= at < fragments.size and @is_held_by(at, fragments[at]) })
    and every at, covered in fragments { @misses_none_in(at, covered) }
}

// `sideless` has each fragment's teeth.
fn copies_of(tooth: Tooth, fragments: [List<Place>], sideless: [List<Tooth>]) -> Repeat {
  proved require sideless == fragments.map(covered => covered.map(place => place.tooth))
  claim result.tooth == tooth, result.is_of_all_copies(fragments)

  (left, right) = (Place { side: :left, tooth }, Place { side: :right, tooth })
  prove every at, covered in fragments {
    sideless[at].has(tooth)
      == (covered.has(left) or covered.has(right) or covered.has(Place { side: :unknown, tooth }))
  }

  holders = holders_of(tooth, sideless)
  on_both = holders.filter(at => fragments[at].has(left) and fragments[at].has(right))
  Repeat { tooth, sides: :all(Set.of(on_both)), holders }
}

// A repeat for each tooth, whichever side it's on, in the same order.
pub fn on_all_sides(fragments: [List<Place>]) -> List<Repeat> {
  claim every repeat in result { repeat.is_of_all_copies(fragments) }
  claim every covered in fragments {
    every place in covered {
      any repeat in result { repeat.tooth == place.tooth }
    }
  }

  sideless = fragments.map(covered => covered.map(place => place.tooth))
  var teeth = Set.of(sideless.flatten()).keys()
  teeth.sort_by(tooth => (tooth.position(), Int(tooth.jaw)))
  teeth.map(tooth => copies_of(tooth, fragments, sideless))
}

// The first one wins a tie. Returns none if there are no repeats.
fn with_most_copies(repeats: [Repeat]) -> Repeat? { repeats.max_by(repeat => repeat.copies()) }

// The tooth to name in the report, or none if no tooth needs more than one animal. A tooth's copies
// on all sides are named only if they need more animals than any on one side do.
pub fn most_repeated(one_side: [Repeat], all_sides: [Repeat]) -> Repeat? {
  proved require every repeat in one_side { repeat.sides is :one(_) }
  proved require every repeat in all_sides { repeat.sides is :all(_) }
  claim if result is some(most) {
    (one_side + all_sides).has(most) and most.animals_needed() > 1
  }

  claim every repeat in one_side + all_sides {
    repeat.animals_needed() <= (result?.animals_needed() else 1)
  }

  (on_one, on_all) = (with_most_copies(one_side), with_most_copies(all_sides))
  most = if (on_all?.animals() else 0) > (on_one?.animals() else 0) { on_all } else { on_one }
  if (most?.animals() else 0) > 1 { most } else { none }
}

// The traditional count is never too high, even if the references or the absences are wrong. The
// claims of `census.of` leave that out, since they only cover animals that agree with both.
//
// Say that there really were `animals` animals, and that `owners` says whose each fragment was.
pub proof fn repeats_never_overcount(fragments: [List<Place>], owners: [Int], animals: Size) {
  require owners.size == fragments.size, every owner in owners { 0 <= owner < animals }
  require every a in 0..owners.size {
    every b in 0..owners.size {
      if a != b and owners[a] == owners[b] {
        every place in fragments[a] { not fragments[b].has(place) }
      }
    }
  }

  claim if with_most_copies(on_one_side(fragments)) is some(most) { most.holders.size <= animals }

  if with_most_copies(on_one_side(fragments)) is some(most) {
    // The holders all cover one place, so their owners all differ.
    pigeonhole_in_range(most.holders.map(at => owners[at]), owner => owner, 0, animals)
  }
}
