// Decides whether observed teeth could belong to an animal.
import ./animal { Animal }
import ./exclusion_laws { could_have, tells_against }
import ./note { Note, Place }

// Says whether two teeth are of the same kind, in the same jaw and on the same side.
pub fn in_same_row(a: Place, b: Place) -> Bool {
  a.side == b.side and a.tooth.jaw == b.tooth.jaw and a.tooth.kind == b.tooth.kind
}

// Says whether the animal can't have the tooth at `place` along with the rest of `seen`.
pub fn contradicts(place: Place, animal: Animal, seen: [Place]) -> Bool {
  tooth = place.tooth
  match animal.row(tooth.jaw, tooth.kind) {
    :unknown => false
    :listed(_, numbers) => not numbers.has(tooth.number)
    // Molars start at m1. Other kinds may start anywhere, so their numbers say nothing.
    :counted(_, most) if tooth.kind == :molar => tooth.number > most
    :counted(_, most) => seen.count(other => in_same_row(other, place)) > most
  }
}

// The observed teeth that exclude the animal.
pub fn evidence_against(animal: Animal, seen: [Place]) -> List<Place> {
  proved require seen.all_distinct(place => place)
  claim every place in result { seen.has(place) }
  claim every place in seen { result.has(place) == tells_against(animal, seen, place) }
  claim result.is_empty() == could_have(animal, seen)

  proof exclusion_laws.contradictions_tell_against(animal, seen)
  proof exclusion_laws.only_a_contradiction_excludes(animal, seen)
  seen.filter(place => contradicts(place, animal, seen))
}

pub fn fits(animal: Animal, seen: [Place]) -> Bool {
  claim if seen.all_distinct(place => place) { result == could_have(animal, seen) }

  proof if seen.all_distinct(place => place) {
    exclusion_laws.only_a_contradiction_excludes(animal, seen)
  }

  not seen.any(place => contradicts(place, animal, seen))
}

pub spec fn is_rising(numbers: [Int]) -> Bool {
  every j in 0..numbers.size {
    every i in 0..j { numbers[i] < numbers[j] }
  }
}

// Says that `matches` are the positions of the animals that could have `seen`, in rising order.
pub spec fn are_matches(matches: [Int], animals: [Animal], seen: [Place]) -> Bool {
  is_rising(matches)
    and (every at in matches { 0 <= at < animals.size })
    and every at in 0..animals.size { matches.has(at) == could_have(animals[at], seen) }
}

pub fn possible_matches(animals: [Animal], seen: [Place]) -> List<Int> {
  proved require seen.all_distinct(place => place)
  claim are_matches(result, animals, seen)

  var matches = List<Int>()
  for at, animal in animals {
    if fits(animal, seen) { matches.push(at) }
  }

  matches
}

pub type Verdict =
  | possible
  // It's possible, but these would exclude it if the implied teeth are there.
  | doubtful(List<Place>)
  | excluded(List<Place>)

pub spec fn is_evidence(places: [Place], animal: Animal, seen: [Place]) -> Bool {
  not places.is_empty() and every place: Place {
    places.has(place) == (seen.has(place) and tells_against(animal, seen, place))
  }
}

pub spec fn is_verdict_on(verdict: Verdict, animal: Animal, fragment: Note) -> Bool {
  observed = fragment.observed_places()
  covered = fragment.covered_places()
  match verdict {
    :possible => could_have(animal, observed) and could_have(animal, covered)
    :doubtful(places) => {
      could_have(animal, observed)
        and not could_have(animal, covered)
        and is_evidence(places, animal, covered)
    }
    :excluded(places) => not could_have(animal, observed) and is_evidence(places, animal, observed)
  }
}

// One verdict for each animal. Only observed teeth exclude it, and implied ones just cast doubt.
pub fn verdicts(animals: [Animal], fragment: Note) -> List<Verdict> {
  claim result.size == animals.size
  claim every at, verdict in result { is_verdict_on(verdict, animals[at], fragment) }

  observed = fragment.observed()
  covered = fragment.covered()
  animals.map(animal => {
    evidence = evidence_against(animal, observed)
    if not evidence.is_empty() { return Verdict.excluded(evidence) }
    doubts = evidence_against(animal, covered)
    if doubts.is_empty() { :possible } else { :doubtful(doubts) }
  })
}
