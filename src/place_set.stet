// A set of places, packed so that two can be compared in a few instructions.
import ./note { Place }

// A bit for each place, with a word for each side of each jaw.
pub type PlaceSet { words: [u64; 4], pub readonly places: ProofOnly<List<Place>> }
  claim are_bits_of(@words, @places), every place in @places { place.side != :unknown }

fn word_of(place: Place) -> Int { 2 * Int(place.side) + Int(place.tooth.jaw) }
fn bit_of(place: Place) -> Int { 16 * Int(place.tooth.kind) + place.tooth.number }

spec fn are_bits_of(words: [u64; 4], places: [Place]) -> Bool {
  every word in 0..4 {
    every bit in 0..64 {
      has_bit(words[word], bit)
        == any place in places { word_of(place) == word and bit_of(place) == bit }
    }
  }
}

pub spec fn share_a_place(a: [Place], b: [Place]) -> Bool {
  any place in a { b.has(place) }
}

pub fn PlaceSet.of(places: [Place]) -> PlaceSet {
  proved require every place in places { place.side != :unknown }
  claim result.places == places

  var words: [u64; 4] = [0; 4]
  for place in places { words[word_of(place)] |= u64(1) << bit_of(place) }

  PlaceSet { words, places: proof_only(places) }
}

pub fn PlaceSet.overlaps(self, other: PlaceSet) -> Bool {
  claim result == share_a_place(@places, other.places)

  for word in 0..4 {
    if (@words[word] & other.words[word]) != 0 { return true }
  }

  prove every place in @places { not other.places.has(place) } by {
    prove has_bit(@words[word_of(place)], bit_of(place))
  }

  false
}

pub fn PlaceSet.union(self, other: PlaceSet) -> PlaceSet {
  claim result.places == @places + other.places

  var words = @words
  for word in 0..4 { words[word] |= other.words[word] }
  PlaceSet { words, places: proof_only(@places + other.places) }
}
