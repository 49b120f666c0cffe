// Decides whether observed teeth could belong to an animal. Every `seen` here is a list of places
// with no repeats, as `Note.observed` returns.
import ./animal { Animal }
import ./note { Place }

// Says whether two teeth are of the same kind, in the same jaw and on the same side.
pub fn in_same_row(a: Place, b: Place) -> Bool {
  a.side == b.side and a.tooth.jaw == b.tooth.jaw and a.tooth.kind == b.tooth.kind
}

// Says whether the animal can't have the tooth at `place` along with the rest of `seen`.
pub fn contradicts(place: Place, animal: Animal, seen: [Place]) -> Bool {
  tooth = place.tooth
  match animal.row(tooth.jaw, tooth.kind) {
    :unknown => false
    :listed(numbers) => not numbers.has(tooth.number)
    // Molars start at m1. Other kinds may start anywhere, so their numbers say nothing.
    :counted(most) if tooth.kind == :molar => tooth.number > most
    :counted(most) => seen.count(other => in_same_row(other, place)) > most
  }
}

// The observed teeth that exclude the animal.
pub fn evidence_against(animal: Animal, seen: [Place]) -> List<Place> {
  claim every place in result { seen.has(place) }
  claim result.is_empty() == fits(animal, seen)

  seen.filter(place => contradicts(place, animal, seen))
}

pub fn fits(animal: Animal, seen: [Place]) -> Bool {
  not seen.any(place => contradicts(place, animal, seen))
}

// The positions of the animals that fit, in rising order.
pub fn possible_matches(animals: [Animal], seen: [Place]) -> List<Int> {
  claim every at in 0..animals.size { result.has(at) == fits(animals[at], seen) }
  claim every at in result { 0 <= at < animals.size }

  var matches = List<Int>()
  for at, animal in animals {
    if fits(animal, seen) { matches.push(at) }
  }

  matches
}
