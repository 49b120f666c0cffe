// Finds the teeth that several fragments hold. No animal has the same tooth twice on one side, so
// each of those fragments came from a different animal.
import ./note { Place }

// `holders` are the positions of the fragments that cover `place`.
pub data Repeat { place: Place, holders: List<Int> }

fn holders_of(place: Place, fragments: [List<Place>]) -> List<Int> {
  var holders = List<Int>()
  for at, covered in fragments {
    if covered.has(place) { holders.push(at) }
  }

  holders
}

// Each fragment is given as the places that it covers. The result goes from the front of the mouth
// to the back, so that in a tie the start of a range comes before the teeth that it only implies.
pub fn by_place(fragments: [List<Place>]) -> List<Repeat> {
  var places = Set.of(fragments.flatten()).keys()
  places.sort_by(place => (place.tooth.position(), Int(place.tooth.jaw), Int(place.side)))
  places.map(place => Repeat { place, holders: holders_of(place, fragments) })
}

// Returns none if no fragment has a tooth.
pub fn most_repeated(fragments: [List<Place>]) -> Repeat? {
  by_place(fragments).max_by(repeat => repeat.holders.size)
}
