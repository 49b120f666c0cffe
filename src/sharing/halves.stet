// Raises `at_least`, by finding halves of animals that must all be different ones. It counts halves
// because two ? fragments that clash may still be the left and the right of one animal.
part of sharing

// Says that the two can't be the same half of one animal.
fn Search.keeps_apart(edit self, one: Half, other: Half) -> Bool {
  proved require is_half(one, @notes), is_half(other, @notes)
  claim if result { all_differ([one, other], @notes, @animals) }

  if one == other { return false }
  if one.side != other.side { @tries_left -= 1 }  // A left and a right take no other try.
  @keeps_apart_on(:left, one, other) and @keeps_apart_on(:right, one, other)
}

fn Search.keeps_apart_on(edit self, side: Side, one: Half, other: Half) -> Bool {
  proved require is_half(one, @notes), is_half(other, @notes), one != other, side != :unknown
  claim if result {
    differ_on(side, one, other, @notes, @animals) and differ_on(side, other, one, @notes, @animals)
  }

  if not one.may_be(side) or not other.may_be(side) { return true }
  (mine, theirs) = (one.reading(side), other.reading(side))
  @tries_left -= @remains_of(mine).tries_to_join(@remains_of(theirs))
  if @remains_of(mine).joined(@remains_of(theirs), @animals) is not none { return false }
  proof a_refused_pair_is_two_animals(
    mine,
    theirs,
    @remains_of(mine),
    @remains_of(theirs),
    @notes,
    @animals,
  )
  true
}

fn Search.keeps_apart_from_all(edit self, others: [Half], half: Half) -> Bool {
  proved require is_half(half, @notes), every other in others { is_half(other, @notes) }
  claim if result {
    every other in others { all_differ([other, half], @notes, @animals) }
  }

  for other in others {
    if not @keeps_apart(other, half) { return false }
  }

  true
}

// Puts `newcomer` in place of those in `apart` that could be the same half, and then adds each one
// in turn that is apart from them all.
fn Search.swapped_in(edit self, newcomer: Half, apart: [Half], order: [Half]) -> List<Half> {
  proved require all_differ(apart, @notes, @animals), is_half(newcomer, @notes)
  proved require every half in order { is_half(half, @notes) }
  claim all_differ(result, @notes, @animals)
  claim every half in result { half == newcomer or apart.has(half) or order.has(half) }

  var swapped: List<Half> = [newcomer]
  for done, half in apart {
    invariant every each in swapped { each == newcomer or apart[..done].has(each) }

    if @keeps_apart(newcomer, half) {
      proof counting_laws.one_more_differs(swapped, half, @notes, @animals)
      swapped.push(half)
    }
  }

  is_decided = Set.of(apart)
  for half in order {
    if @tries_left <= 0 { break }
    if not is_decided.has(half) and @keeps_apart_from_all(swapped, half) { swapped.push(half) }
  }

  swapped
}

spec fn are_counted(halves: [Half], sides: [Side]) -> Bool {
  every half in halves { half.side == :unknown or sides.has(half.side) }
}

// The halves that the fragments name, if those on `sides` are counted.
fn Search.halves_of(self, fragments: [Int], sides: [Side]) -> List<Half> {
  proved require sides.all_distinct(side => side), not sides.has(:unknown)
  claim every half in result { is_half(half, @notes) and fragments.has(half.at) }
  claim are_counted(result, sides), sides.is_empty() or result.size >= fragments.size
  claim if fragments.all_distinct(at => at) { result.all_distinct(half => half) }

  var halves = List<Half>()
  for done, at in fragments {
    invariant every half in halves { is_half(half, @notes) and fragments[..done].has(half.at) }

    if @is_unsided[at] {
      halves.push(Half { at, side: :unknown })
    } else {
      halves += sides.map(side => Half { at, side })
    }
  }

  halves
}

// The goal may be out of reach, and a few halves shouldn't use up all the tries on it.
const swaps_per_half = 5

// Returns halves of animals that are all different, aiming for `goal` of them.
fn Search.more_apart(
  edit self,
  start: [Int],
  order: [Int],
  sides: [Side],
  goal: Int,
) -> List<Half> {
  proved require are_apart(start, @notes, @animals), names_every_fragment(order, @notes)
  proved require sides.all_distinct(side => side), not sides.has(:unknown), not sides.is_empty()
  claim all_differ(result, @notes, @animals), are_counted(result, sides), result.size >= start.size

  halves = @halves_of(List.filled_by(@fragments.size, at => at), sides)
  in_order = @halves_of(order, sides)
  var apart = @halves_of(start, sides), rng = random.new(0)
  for _ in 0..halves.size * swaps_per_half {
    if apart.size >= goal or @tries_left <= 0 { break }
    swapped = @swapped_in(halves[rng.below(halves.size)], apart, in_order)
    if swapped.size >= apart.size { apart = swapped }
  }

  apart
}

// Absences keep fragments apart in ways that no repeat shows, and backing up is slow to find them.
// With a ?, it's slow to find any.
fn is_worth_counting_halves(notes: [Note]) -> Bool {
  notes.any(each => each.is_unsided()) or notes.any(each => not each.absent().is_empty())
}

// Starts from the halves of the fragments in `apart`. The fragments of those that it ends with
// become the leaders.
fn Search.count_halves(edit self, edit progress: Progress, apart: [Int], tries: Int) {
  proved require progress.is_right(@notes, @animals), are_apart(apart, @notes, @animals)
  claim progress.is_right(@notes, @animals)
  claim progress.bounds.at_least >= (old progress).bounds.at_least

  // If every side is known, it's enough to count the animals' left halves.
  sides: List<Side> = if @is_unsided.has(true) { [:left, :right] } else { [:left] }

  // One half more than `at_most - 1` animals have would show that `at_most` are needed.
  goal = (progress.bounds.at_most - 1) * sides.size + 1
  @tries_left = tries
  halves = @more_apart(apart, progress.order, sides, goal)
  proof counting_laws.different_halves_need_animals(halves, @notes, @animals)
  progress.bounds.at_least = max(progress.bounds.at_least, halves.size.ceil_div(sides.size))

  leaders = Set.of(halves.map(half => half.at))
  progress.order.sort_by(at => not leaders.has(at))
  progress.leaders = leaders
}

proof fn a_refused_pair_is_two_animals(
  a: Reading,
  b: Reading,
  mine: Remains,
  theirs: Remains,
  notes: [Note],
  animals: [Animal],
) {
  require mine.stands_for([a], notes, animals), theirs.stands_for([b], notes, animals), a != b
  require remains.is_join(none, mine, theirs, animals)
  claim not could_be_one_animal([a, b], notes, animals)
  claim not could_be_one_animal([b, a], notes, animals)

  remains.a_refused_join_is_no_animal(mine, theirs, [a], b, notes, animals)
  if could_be_one_animal([b, a], notes, animals) {
    counting_laws.fewer_could_be_one_animal([a, b], [b, a], notes, animals)
  }
}
