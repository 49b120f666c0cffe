// Counts animals species by species. Fragments with no possible match in common came from different
// animals, so the repeats among such fragments add up.
import ./repeats { Repeat }

// The most repeated tooth among the fragments whose possible matches are all in `animals`.
type Tally { animals: Set<Int>, repeat: Repeat }

// Says that the repeat is one of `candidates`, with only holders that have a possible match.
spec fn is_among(repeat: Repeat, candidates: [Repeat], matches: [List<Int>]) -> Bool {
  repeat.holders.all_distinct(at => at)
    and (every at in repeat.holders { not matches_of(matches, at).is_empty() })
    and any whole in candidates {
      whole.tooth == repeat.tooth
        and whole.sides == repeat.sides
        and every at in repeat.holders { whole.holders.has(at) }
    }
}

pub spec fn matches_of(matches: [List<Int>], at: Int) -> [Int] { matches.get(at) else [] }

spec fn can_only_be(animals: Set<Int>, repeat: Repeat, matches: [List<Int>]) -> Bool {
  every at in repeat.holders {
    every animal in matches_of(matches, at) { animals.has(animal) }
  }
}

spec fn Tally.is_right(self, candidates: [Repeat], matches: [List<Int>]) -> Bool {
  is_among(@repeat, candidates, matches) and can_only_be(@animals, @repeat, matches)
}

pub spec fn have_no_match_in_common(a: Repeat, b: Repeat, matches: [List<Int>]) -> Bool {
  every one in a.holders {
    every other in b.holders {
      every animal in matches_of(matches, one) { not matches_of(matches, other).has(animal) }
    }
  }
}

pub spec fn are_separate(repeats: [Repeat], candidates: [Repeat], matches: [List<Int>]) -> Bool {
  (every repeat in repeats { is_among(repeat, candidates, matches) })
    and every j in 0..repeats.size {
      every i in 0..j { have_no_match_in_common(repeats[i], repeats[j], matches) }
    }
}

pub spec fn name_fragments_once(candidates: [Repeat], count: Int) -> Bool {
  every repeat in candidates {
    repeat.holders.all_distinct(at => at) and every at in repeat.holders { 0 <= at < count }
  }
}

// Makes a tally for each different set of matches. A fragment that matches nothing is in none of
// them, since nothing says what it isn't.
fn tallies_of(candidates: [Repeat], matches: [List<Int>]) -> List<Tally> {
  proved require name_fragments_once(candidates, matches.size)
  claim every tally in result { tally.is_right(candidates, matches) }

  var number_of = Map<List<Int>, Int>(), set_numbers = List<Int>()
  for done, animals in matches {
    invariant set_numbers.size == done
    invariant every number, entry in number_of.entry_list() { entry.value == number }
    invariant every at, number in set_numbers {
      0 <= number < number_of.size and number_of.entry_list()[number].key == matches[at]
    }

    set_numbers.push(number_of.get_or_insert(animals, number_of.size))
  }

  sets = number_of.keys().map(animals => Set.of(animals))
  prove every at, number in set_numbers {
    0 <= number < sets.size
      and every animal: Int { sets[number].has(animal) == matches[at].has(animal) }
  }

  sets.filter_map(animals => {
    is_within = sets.map(other => not other.is_empty() and animals.has_all(other))
    most = try candidates.max_by(repeat => repeat.animals_among(at => is_within[set_numbers[at]]))
    holders = most.holders.filter(at => is_within[set_numbers[at]])
    if holders.is_empty() { return none }
    tally = Tally { animals, repeat: Repeat { ..most, holders } }
    prove every at in tally.repeat.holders { not matches_of(matches, at).is_empty() }
    prove is_among(tally.repeat, candidates, matches)
    prove can_only_be(animals, tally.repeat, matches)
    tally
  })
}

// Starts with `first`, and adds each tally that shares no animal with those before it.
fn chosen_from(
  first: Tally,
  tallies: [Tally],
  candidates: ProofOnly<List<Repeat>>,
  matches: ProofOnly<List<List<Int>>>,
) -> List<Repeat> {
  proved require first.is_right(candidates, matches)
  proved require every tally in tallies { tally.is_right(candidates, matches) }
  claim are_separate(result, candidates, matches)

  var chosen: List<Repeat> = [first.repeat], taken = copy first.animals
  for tally in tallies {
    invariant are_separate(chosen, candidates, matches)
    invariant every repeat in chosen { can_only_be(taken, repeat, matches) }

    if taken.has_any(tally.animals) { continue }
    taken.add_all(tally.animals)
    chosen.push(tally.repeat)
  }

  chosen
}

pub fn animal_count(repeats: [Repeat]) -> Int {
  claim result == repeats.sum(repeat => repeat.animals_needed())
  claim result <= repeats.sum(repeat => repeat.holders.size)

  repeats.sum(repeat => repeat.animals())
}

// Returns some of the candidates, each cut down to holders that have no possible match in common
// with another's holders. It looks for many animals, but may miss the most. `matches` has the
// positions of each fragment's possible matches, in rising order.
fn separate_repeats(candidates: [Repeat], matches: [List<Int>]) -> List<Repeat> {
  proved require name_fragments_once(candidates, matches.size)
  claim are_separate(result, candidates, matches)

  tallies = tallies_of(candidates, matches)
  largest_first = tallies.sorted_by(tally => (-tally.repeat.animals(), tally.animals.size))
  narrowest_first = largest_first.sorted_by(tally => tally.animals.size)
  var best = List<Repeat>()
  for first in largest_first {
    for order in [largest_first[..], narrowest_first[..]] {
      chosen = chosen_from(first, order, proof_only(candidates), proof_only(matches))
      if animal_count(chosen) > animal_count(best) { best = chosen }
    }
  }

  best
}

pub spec fn may_be_added_up(repeats: [Repeat], candidates: [Repeat], matches: [List<Int>]) -> Bool {
  (repeats.size == 1 and candidates.has(repeats[0])) or are_separate(repeats, candidates, matches)
}

// Returns the candidate that needs the most animals, or else repeats in different species, if they
// add up to more than it does.
pub fn strongest(candidates: [Repeat], matches: [List<Int>]) -> List<Repeat> {
  proved require name_fragments_once(candidates, matches.size)
  claim may_be_added_up(result, candidates, matches)
  claim every candidate in candidates {
    candidate.animals_needed() <= result.sum(repeat => repeat.animals_needed())
  }

  most = candidates.max_by(repeat => repeat.animals()) else return []
  separate = separate_repeats(candidates, matches)
  if animal_count(separate) > most.animals() { separate } else { [most] }
}
