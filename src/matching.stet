// Decides whether observed teeth and gaps could belong to an animal.
import ./absence_laws { could_lack, could_show, is_needed }
import ./animal { Animal }
import ./exclusion_laws { could_have, tells_against }
import ./note { Note, Place }

// Says whether two teeth are of the same kind, in the same jaw and on the same side.
pub fn in_same_row(a: Place, b: Place) -> Bool {
  a.side == b.side and a.tooth.jaw == b.tooth.jaw and a.tooth.kind == b.tooth.kind
}

// Says whether the animal can't have the tooth at `place` along with the rest of `seen`.
pub fn contradicts(place: Place, animal: Animal, seen: [Place]) -> Bool {
  tooth = place.tooth
  match animal.row(tooth.jaw, tooth.kind) {
    :unknown => false
    :listed(_, numbers) => not numbers.has(tooth.number)
    // Molars start at m1. Other kinds may start anywhere, so their numbers say nothing.
    :counted(_, most) if tooth.kind == :molar => tooth.number > most
    :counted(_, most) => seen.count(other => in_same_row(other, place)) > most
  }
}

// The observed teeth that exclude the animal.
pub fn evidence_against(animal: Animal, seen: [Place]) -> List<Place> {
  proved require seen.all_distinct(place => place)
  claim every place in result { seen.has(place) }
  claim every place in seen { result.has(place) == tells_against(animal, seen, place) }
  claim result.is_empty() == could_have(animal, seen)

  proof exclusion_laws.contradictions_tell_against(animal, seen)
  proof exclusion_laws.only_a_contradiction_excludes(animal, seen)
  seen.filter(place => contradicts(place, animal, seen))
}

pub fn fits(animal: Animal, seen: [Place]) -> Bool {
  claim if seen.all_distinct(place => place) { result == could_have(animal, seen) }

  proof if seen.all_distinct(place => place) {
    exclusion_laws.only_a_contradiction_excludes(animal, seen)
  }

  not seen.any(place => contradicts(place, animal, seen))
}

// Says whether the animal can't do without the tooth at `place` along with the rest of `absent`.
pub fn is_missed(place: Place, animal: Animal, absent: [Place]) -> Bool {
  tooth = place.tooth
  match animal.row(tooth.jaw, tooth.kind) {
    :unknown => false
    // Molars are lost from the back, so it always has the first ones.
    :listed(least, numbers) if tooth.kind == :molar => numbers.first_items(least).has(tooth.number)
    :counted(least, _) if tooth.kind == :molar => tooth.number <= least
    :listed(least, numbers) => {
      lost = absent.count(other => in_same_row(other, place) and numbers.has(other.tooth.number))
      numbers.has(tooth.number) and numbers.size - lost < least
    }
    :counted(least, most) => {
      places = max(tooth.kind.usual_count, most)
      lost = absent.count(other => in_same_row(other, place) and other.tooth.number <= places)
      tooth.number <= places and places - lost < least
    }
  }
}

// The absent teeth that exclude the animal.
pub fn absences_against(animal: Animal, absent: [Place]) -> List<Place> {
  proved require absent.all_distinct(place => place)
  claim are_needed_teeth(result, animal, absent)

  proof absence_laws.only_a_missed_tooth_excludes(animal, absent)
  absent.filter(place => is_missed(place, animal, absent))
}

// Says whether the animal could have the teeth that were seen, and lack those that were absent.
pub fn is_match(animal: Animal, seen: [Place], absent: [Place]) -> Bool {
  claim if seen.all_distinct(place => place) and absent.all_distinct(place => place) {
    result == could_show(animal, seen, absent)
  }

  proof if absent.all_distinct(place => place) {
    absence_laws.only_a_missed_tooth_excludes(animal, absent)
  }

  fits(animal, seen) and not absent.any(place => is_missed(place, animal, absent))
}

pub spec fn is_rising(numbers: [Int]) -> Bool {
  every j in 0..numbers.size {
    every i in 0..j { numbers[i] < numbers[j] }
  }
}

// Says that `matches` are the positions of the animals that could have `seen` and lack `absent`, in
// rising order.
pub spec fn are_matches(matches: [Int], animals: [Animal], seen: [Place], absent: [Place]) -> Bool {
  is_rising(matches)
    and (every at in matches { 0 <= at < animals.size })
    and every at in 0..animals.size { matches.has(at) == could_show(animals[at], seen, absent) }
}

pub fn possible_matches(animals: [Animal], fragment: Note) -> List<Int> {
  claim are_matches(result, animals, fragment.observed_places(), fragment.absent_places())

  seen = fragment.observed()
  absent = fragment.absent()
  var matches = List<Int>()
  for at, animal in animals {
    if is_match(animal, seen, absent) { matches.push(at) }
  }

  matches
}

pub type Verdict =
  | possible
  // It's possible, but these would exclude it if the implied teeth are there.
  | doubtful(List<Place>)
  // At least one of these has some evidence.
  | excluded(present: List<Place>, absent: List<Place>)

pub spec fn is_evidence(places: [Place], animal: Animal, seen: [Place]) -> Bool {
  places.is_empty() == could_have(animal, seen) and every place: Place {
    places.has(place) == (seen.has(place) and tells_against(animal, seen, place))
  }
}

pub spec fn are_needed_teeth(places: [Place], animal: Animal, absent: [Place]) -> Bool {
  places.is_empty() == could_lack(animal, absent) and every place: Place {
    places.has(place) == (absent.has(place) and is_needed(animal, absent, place))
  }
}

pub spec fn is_verdict_on(verdict: Verdict, animal: Animal, fragment: Note) -> Bool {
  observed = fragment.observed_places()
  covered = fragment.covered_places()
  absent = fragment.absent_places()
  is_possible = could_show(animal, observed, absent)
  match verdict {
    :possible => is_possible and could_have(animal, covered)
    :doubtful(places) => {
      is_possible and not could_have(animal, covered) and is_evidence(places, animal, covered)
    }
    :excluded(surplus, missed) => {
      not is_possible
        and is_evidence(surplus, animal, observed)
        and are_needed_teeth(missed, animal, absent)
    }
  }
}

// One verdict for each animal. Observed and absent teeth exclude it, and implied ones cast doubt.
pub fn verdicts(animals: [Animal], fragment: Note) -> List<Verdict> {
  claim result.size == animals.size
  claim every at, verdict in result { is_verdict_on(verdict, animals[at], fragment) }

  observed = fragment.observed()
  covered = fragment.covered()
  absent = fragment.absent()
  animals.map(animal => {
    evidence = evidence_against(animal, observed)
    missed = absences_against(animal, absent)
    if not evidence.is_empty() or not missed.is_empty() {
      return Verdict.excluded(evidence, missed)
    }

    doubts = evidence_against(animal, covered)
    if doubts.is_empty() { :possible } else { :doubtful(doubts) }
  })
}
