// Counts animals species by species. Fragments with no possible match in common came from different
// animals, so the repeats among such fragments add up.
import ./repeats { Repeat }

// The most repeated tooth among the fragments whose possible matches are all in `animals`.
type Tally { animals: Set<Int>, repeat: Repeat }

// Makes a tally for each different set of matches. A fragment that matches nothing is in none of
// them, since nothing says what it isn't.
fn tallies_of(by_place: [Repeat], matches: [List<Int>]) -> List<Tally> {
  var number_of = Map<List<Int>, Int>(), set_numbers = List<Int>()
  for animals in matches {
    set_numbers.push(number_of.get_or_insert(animals, number_of.size))
  }

  sets = number_of.keys().map(animals => Set.of(animals))
  sets.filter_map(animals => {
    is_within = sets.map(other => not other.is_empty() and animals.has_all(other))
    most = try by_place.max_by(repeat => repeat.holders.count(at => is_within[set_numbers[at]]))
    holders = most.holders.filter(at => is_within[set_numbers[at]])
    if holders.is_empty() { return none }
    Tally { animals, repeat: Repeat { place: most.place, holders } }
  })
}

// Starts with `first`, and adds each tally that shares no animal with those before it.
fn chosen_from(first: Tally, tallies: [Tally]) -> List<Repeat> {
  var chosen: List<Repeat> = [first.repeat], taken = copy first.animals
  for tally in tallies {
    if taken.has_any(tally.animals) { continue }
    taken.add_all(tally.animals)
    chosen.push(tally.repeat)
  }

  chosen
}

pub fn holder_count(repeats: [Repeat]) -> Int { repeats.sum(repeat => repeat.holders.size) }

// Returns repeats whose holders have no possible match in common with another repeat's holders. It
// looks for many holders, but may miss the most. `matches` has the positions of each fragment's
// possible matches, in rising order.
pub fn separate_repeats(by_place: [Repeat], matches: [List<Int>]) -> List<Repeat> {
  tallies = tallies_of(by_place, matches)
  largest_first = tallies.sorted_by(tally => (-tally.repeat.holders.size, tally.animals.size))
  narrowest_first = largest_first.sorted_by(tally => tally.animals.size)
  var best = List<Repeat>()
  for first in largest_first {
    for chosen in [chosen_from(first, largest_first), chosen_from(first, narrowest_first)] {
      if holder_count(chosen) > holder_count(best) { best = chosen }
    }
  }

  best
}
