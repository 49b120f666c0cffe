// Searches for the fewest animals that the fragments can be shared among. Repeats alone can fall
// short: p2-3, p3-4 and p2 ... p4 have no tooth three times, but no two of them fit together.
import random
import ./animal { Animal }
import ./counting_laws {
  Sharing, all_differ, are_apart, are_enough, are_needed, could_be_one_animal, differ_on,
  is_in_a_group, is_sharing,
}
import ./note { Note, Place, Side }
import ./reading { Half, Reading, is_half, is_reading }
import ./remains { Remains }

part proofs/sharing, proofs/dead_ends

// A fragment was given to `owner`, which had `before`, or none if the fragment was its first.
type Move { reading: Reading, owner: Int, before: Remains? }

// `:shared` has each owner's fragments, and `:stuck` has the fragment that was never got past.
type Outcome = shared(List<List<Reading>>) | impossible | stuck(Int)

// Fragments are named by their positions. Each try at placing one uses up some of `tries_left`,
// according to the work that it takes.
type Search {
  // A fragment with a ? is here as a left one, and in `on_the_right` as a right one.
  fragments: List<Remains>,
  on_the_right: Map<Int, Remains>,
  is_unsided: List<Bool>,
  // For each fragment, the first one that has just the same teeth and absences.
  first_alike: List<Int>,
  animals: [Animal],
  tries_left: Int,
  notes: ProofOnly<List<Note>>,
}
  claim @fragments.size == @notes.size
  claim every at, fragment in @fragments { fragment.stands_for([Reading { at }], @notes, @animals) }
  claim @is_unsided == @notes.map(each => each.is_unsided())
  claim every at, each in @notes { @on_the_right.has(at) == each.is_unsided() }
  claim every at, fragment in @on_the_right {
    fragment.stands_for([Reading { at, is_right: true }], @notes, @animals)
  }

fn Search.remains_of(self, reading: Reading) -> read Remains {
  if reading.is_right { @on_the_right[reading.at] } else { @fragments[reading.at] }
}

inline fn Search.try_to_join(edit self, held: Remains, reading: Reading) -> Remains? {
  @tries_left -= held.tries_to_join(@remains_of(reading))
  held.joined(@remains_of(reading), @animals)
}

spec fn names_every_fragment(order: [Int], notes: [Note]) -> Bool {
  (every at in 0..notes.size { order.has(at) }) and every at in order { 0 <= at < notes.size }
}

spec fn names_none_twice(order: [Int], notes: [Note]) -> Bool {
  opaque
  order.all_distinct(at => at) and every at in order { 0 <= at < notes.size }
}

// Returns the owner to try next, and whether on the right. Each is offered both sides of a ?.
fn Search.choice_after(self, owner: Int, tried: Reading) -> (Int, Bool) {
  if not tried.is_right and @is_unsided[tried.at] { (owner, true) } else { (owner + 1, false) }
}

// Gives each fragment in turn to the first owner that can take it, on either side if it has a ?,
// and backs up when that would need more than `limit` owners. It stops after `patience` tries, or
// when there are none left.
fn Search.share(edit self, order: [Int], limit: Int, patience: Int) -> Outcome {
  proved require names_every_fragment(order, @notes)
  claim if result is :shared(groups) { is_sharing(groups, @notes, @animals) }
  claim if result is :impossible and names_none_twice(order, @notes) {
    are_needed(limit + 1, @notes, @animals)
  }

  spec task = Task { notes: @notes, animals: @animals, order, limit }
  tries_to_keep = max(@tries_left - patience, 0)
  var owners = List<Remains>(), moves = List<Move>(), owner = 0, is_right = false
  var furthest = 0
  while moves.size < order.size {
    invariant moves.size <= order.size, task.is_state(owners, moves)
    invariant if is_right { moves.size < order.size and @is_unsided[order[moves.size]] }
    invariant if names_none_twice(order, @notes) { task.has_missed_nothing(moves, owner, is_right) }

    furthest = max(furthest, moves.size)
    if @tries_left <= tries_to_keep { return :stuck(order[furthest]) }
    reading = Reading { at: order[moves.size], is_right }
    if owner < owners.size {
      spec fragment = @remains_of(reading)
      joined = @try_to_join(owners[owner], reading) else {
        proof task.a_refusal_misses_nothing(owners, moves, owner, reading, fragment)
        (owner, is_right) = @choice_after(owner, reading)
        continue
      }

      proof task.after_a_join(owners, moves, owner, reading, fragment, joined)
      moves.push(Move { reading, owner, before: replace(edit owners[owner], joined) })
      (owner, is_right) = (0, false)
    } else if owner == owners.size and owner < limit {
      @tries_left -= 1
      owners.push(@remains_of(reading))
      moves.push(Move { reading, owner, before: none })
      (owner, is_right) = (0, false)
    } else {
      @tries_left -= 1
      proof task.backing_up_misses_nothing(owners, moves, owner, is_right)
      move = moves.pop() else return :impossible
      if move.before is some(before) { owners[move.owner] = before } else { _ = owners.pop() }
      (owner, is_right) = @choice_after(move.owner, move.reading)
    }
  }

  var groups = List.filled(owners.size, List<Reading>())
  proof task.at_the_end(owners, moves)
  for at, move in moves {
    // Replaying the moves rebuilds the groups that the proof has followed.
    invariant groups.size == owners.size, is_padded(groups, task.groups_after(moves[..at]))

    proof task.replaying(groups, moves, at)
    groups[move.owner].push(move.reading)
  }

  :shared(groups)
}

// Returns the first owner from `start` on that can take the fragment, how it's read, and what the
// owner then has. Each is offered `preferred` before the fragment's other side.
fn Search.first_taker(
  edit self,
  owners: [Remains],
  start: Size,
  preferred: Reading,
) -> (Size, Reading, Remains)? {
  proved require is_reading(preferred, @notes)
  proved require every owner in owners { owner.has_its_matches(@animals) }
  claim if result is some((owner, reading, joined)) {
    owner < owners.size
      and reading.at == preferred.at
      and is_reading(reading, @notes)
      and remains.is_join(joined, owners[owner], @remains_of(reading), @animals)
  }

  both = [preferred, preferred.flipped()]
  readings = if @is_unsided[preferred.at] { both[..] } else { both[..1] }
  for owner in start..owners.size {
    for reading in readings {
      if @try_to_join(owners[owner], reading) is some(joined) { return (owner, reading, joined) }
    }
  }

  none
}

spec fn reads_every_fragment(order: [Reading], notes: [Note]) -> Bool {
  (every reading in order { is_reading(reading, notes) }) and every at in 0..notes.size {
    any reading in order { reading.at == at }
  }
}

// Gives each fragment in turn to the first owner that can take it, or else to a new one. Owners
// only gain teeth and gaps, so those that refused a fragment aren't asked about one just like it.
fn Search.first_fit(edit self, order: [Reading]) -> List<List<Reading>> {
  proved require reads_every_fragment(order, @notes)
  claim is_sharing(result, @notes, @animals)

  var owners = List<Remains>(), groups = List<List<Reading>>()
  var refusals = List.filled(@fragments.size, Size(0))
  for preferred in order {
    invariant owners.size == groups.size
    invariant every owner, held in owners { held.stands_for(groups[owner], @notes, @animals) }

    alike = @first_alike[preferred.at]
    if @first_taker(owners, refusals[alike], preferred) is some((owner, reading, joined)) {
      proof remains.a_join_stands_for_both(
        joined,
        owners[owner],
        @remains_of(reading),
        groups[owner],
        reading,
        @notes,
        @animals,
      )
      refusals[alike] = owner
      owners[owner] = joined
      groups[owner].push(reading)
    } else {
      refusals[alike] = owners.size
      owners.push(@remains_of(preferred))
      groups.push([preferred])
    }
  }

  groups
}

// The goal may be out of reach, and a few fragments shouldn't use up all the tries on it.
const deals_per_fragment = 5

// Returns a number of owners that is enough, aiming for `goal`. Dealing the fragments again a group
// at a time never takes more owners than before, and in a new order it often takes fewer.
fn Search.enough_owners(edit self, order: [Int], goal: Int) -> Int {
  proved require names_every_fragment(order, @notes)
  claim are_enough(result, @notes, @animals)

  var groups = @first_fit(order.map(at => Reading { at }))
  var rng = random.new(0)  // A fixed seed keeps reports repeatable.
  for _ in 0..order.size * deals_per_fragment {
    invariant is_sharing(groups, @notes, @animals)

    if groups.size <= goal or @tries_left <= 0 { break }
    rng.shuffle(edit groups)
    proof a_sharing_reads_every_fragment(groups, @notes, @animals)
    groups = @first_fit(groups.flatten())
  }

  groups.size
}

// Says that the two can't be the same half of one animal.
fn Search.keeps_apart(edit self, one: Half, other: Half) -> Bool {
  proved require is_half(one, @notes), is_half(other, @notes)
  claim if result { all_differ([one, other], @notes, @animals) }

  if one == other { return false }
  if one.side != other.side { @tries_left -= 1 }  // A left and a right take no other try.
  @keeps_apart_on(:left, one, other) and @keeps_apart_on(:right, one, other)
}

fn Search.keeps_apart_on(edit self, side: Side, one: Half, other: Half) -> Bool {
  proved require is_half(one, @notes), is_half(other, @notes), one != other, side != :unknown
  claim if result {
    differ_on(side, one, other, @notes, @animals) and differ_on(side, other, one, @notes, @animals)
  }

  if not one.may_be(side) or not other.may_be(side) { return true }
  (mine, theirs) = (one.reading(side), other.reading(side))
  @tries_left -= @remains_of(mine).tries_to_join(@remains_of(theirs))
  if @remains_of(mine).joined(@remains_of(theirs), @animals) is not none { return false }
  proof a_refused_pair_is_two_animals(
    mine,
    theirs,
    @remains_of(mine),
    @remains_of(theirs),
    @notes,
    @animals,
  )
  true
}

fn Search.keeps_apart_from_all(edit self, others: [Half], half: Half) -> Bool {
  proved require is_half(half, @notes), every other in others { is_half(other, @notes) }
  claim if result {
    every other in others { all_differ([other, half], @notes, @animals) }
  }

  for other in others {
    if not @keeps_apart(other, half) { return false }
  }

  true
}

// Puts `newcomer` in place of those in `apart` that could be the same half, and then adds each one
// in turn that is apart from them all.
fn Search.swapped_in(edit self, newcomer: Half, apart: [Half], order: [Half]) -> List<Half> {
  proved require all_differ(apart, @notes, @animals), is_half(newcomer, @notes)
  proved require every half in order { is_half(half, @notes) }
  claim all_differ(result, @notes, @animals)
  claim every half in result { half == newcomer or apart.has(half) or order.has(half) }

  var swapped: List<Half> = [newcomer]
  for done, half in apart {
    invariant every each in swapped { each == newcomer or apart[..done].has(each) }

    if @keeps_apart(newcomer, half) {
      proof counting_laws.one_more_differs(swapped, half, @notes, @animals)
      swapped.push(half)
    }
  }

  is_decided = Set.of(apart)
  for half in order {
    if @tries_left <= 0 { break }
    if not is_decided.has(half) and @keeps_apart_from_all(swapped, half) { swapped.push(half) }
  }

  swapped
}

spec fn are_counted(halves: [Half], sides: [Side]) -> Bool {
  every half in halves { half.side == :unknown or sides.has(half.side) }
}

// The halves that the fragments name, if those on `sides` are counted.
fn Search.halves_of(self, fragments: [Int], sides: [Side]) -> List<Half> {
  proved require sides.all_distinct(side => side), not sides.has(:unknown)
  claim every half in result { is_half(half, @notes) and fragments.has(half.at) }
  claim are_counted(result, sides), sides.is_empty() or result.size >= fragments.size
  claim if fragments.all_distinct(at => at) { result.all_distinct(half => half) }

  var halves = List<Half>()
  for done, at in fragments {
    invariant every half in halves { is_half(half, @notes) and fragments[..done].has(half.at) }

    if @is_unsided[at] {
      halves.push(Half { at, side: :unknown })
    } else {
      halves += sides.map(side => Half { at, side })
    }
  }

  halves
}

// Returns halves of animals that are all different, aiming for `goal` of them.
fn Search.more_apart(
  edit self,
  start: [Int],
  order: [Int],
  sides: [Side],
  goal: Int,
) -> List<Half> {
  proved require are_apart(start, @notes, @animals), names_every_fragment(order, @notes)
  proved require sides.all_distinct(side => side), not sides.has(:unknown), not sides.is_empty()
  claim all_differ(result, @notes, @animals), are_counted(result, sides), result.size >= start.size

  halves = @halves_of(List.filled_by(@fragments.size, at => at), sides)
  in_order = @halves_of(order, sides)
  var apart = @halves_of(start, sides), rng = random.new(0)
  for _ in 0..halves.size * deals_per_fragment {
    if apart.size >= goal or @tries_left <= 0 { break }
    swapped = @swapped_in(halves[rng.below(halves.size)], apart, in_order)
    if swapped.size >= apart.size { apart = swapped }
  }

  apart
}

// It takes `matches` to free them, since the fragments get their own copies and these can be large.
fn Search.new(
  notes: [Note],
  animals: [Animal],
  take matches: List<List<Int>>,
  tries_left: Int,
) -> Search {
  proved require counting_laws.are_each_ones_matches(matches, notes, animals)
  claim result.notes == notes, identical(result.animals, animals)

  fragments = List.filled_by(notes.size, at => Remains(notes[at], :left, matches[at]))
  prove every at, left in fragments { left.stands_for([Reading { at }], notes, animals) }

  var on_the_right = Map<Int, Remains>()
  for at, each in notes {
    if not each.is_unsided() { continue }
    right = Remains(each, :right, matches[at])
    proof remains.one_fragment(right, matches[at], Reading { at, is_right: true }, notes, animals)
    on_the_right[at] = right
  }

  Search {
    fragments,
    on_the_right,
    is_unsided: notes.map(each => each.is_unsided()),
    first_alike: first_alike_in(notes),
    animals,
    tries_left,
    notes: proof_only(notes),
  }
}

fn first_alike_in(notes: [Note]) -> List<Int> {
  var first_with = Map<(List<Place>, List<Place>, List<Place>), Int>()
  List.filled_by(notes.size, at => {
    first_with.get_or_insert((notes[at].observed(), notes[at].implied(), notes[at].absent()), at)
  })
}

// The fewest animals is from `at_least` to `at_most`. They're equal unless the search gave up.
pub data Bounds { at_least: Int, at_most: Int }

// Moves the bounds together until they meet, or the tries run out. `order` starts with the
// fragments in `is_apart`. It gets `patience` tries, and each later order gets a few more.
fn Search.narrow(
  edit self,
  start: Bounds,
  take order: List<Int>,
  is_apart: Set<Int>,
  take patience: Int,
) -> Bounds {
  proved require names_every_fragment(order, @notes), names_none_twice(order, @notes)
  proved require are_enough(start.at_most, @notes, @animals)
  claim are_enough(result.at_most, @notes, @animals), result.at_least >= start.at_least
  claim if are_needed(start.at_least, @notes, @animals) {
    are_needed(result.at_least, @notes, @animals)
  }

  var at_least = start.at_least, at_most = start.at_most
  while at_least < at_most and @tries_left > 0 {
    invariant names_every_fragment(order, @notes), names_none_twice(order, @notes)

    match @share(order, at_least, patience) {
      :shared(groups) => at_most = groups.size
      :impossible => at_least += 1
      // Backing up mostly moves fragments that have nothing to do with the one that's stuck. So
      // start again with that one early, where its dead end shows at once.
      :stuck(stuck) => {
        order.sort_by(at => (not is_apart.has(at), at != stuck))
        patience += patience / 8
      }
    }
  }

  Bounds { at_least, at_most }
}

const short_patience = 1000

// `apart` has the positions of fragments that are known to be from different animals, and it's
// known to take `needed` animals or more. The search may take exponential time, so each of its four
// stages gives up within about `max_tries`.
pub fn fewest(
  notes: [Note],
  animals: [Animal],
  take matches: List<List<Int>>,
  apart: [Int],
  needed: Int,
  max_tries: Int,
) -> Bounds {
  proved require counting_laws.are_each_ones_matches(matches, notes, animals)
  proved require are_apart(apart, notes, animals), are_needed(needed, notes, animals)
  claim are_enough(result.at_most, notes, animals), are_needed(result.at_least, notes, animals)
  claim result.at_least >= apart.size, result.at_least >= needed

  var search = Search(notes, animals, matches, max_tries)

  // A dead end shows soonest if the fragments with the least choice go first.
  var is_apart = Set.of(apart)
  var order = List.filled_by(notes.size, at => at)
  order.sort_by(at => {
    fragment = search.fragments[at]
    (not is_apart.has(at), fragment.matches.size, -fragment.observed.size)
  })

  proof counting_laws.each_needs_an_animal(apart, notes, animals)
  at_least = max(apart.size, needed)
  var start = Bounds { at_least, at_most: search.enough_owners(order, goal: at_least) }

  // Absences keep fragments apart in ways that no repeat shows, and backing up is slow to find
  // them. With a ?, it's slow to find any.
  has_unsided = notes.any(each => each.is_unsided())
  if has_unsided or notes.any(each => not each.absent().is_empty()) {
    // If every side is known, it's enough to count the animals' left halves.
    sides: List<Side> = if has_unsided { [:left, :right] } else { [:left] }
    search.tries_left = max_tries
    more = search.more_apart(apart, order, sides, goal: (start.at_most - 1) * sides.size + 1)
    proof counting_laws.different_halves_need_animals(more, notes, animals)
    start.at_least = max(at_least, more.size.ceil_div(sides.size))
    is_apart = Set.of(more.map(half => half.at))
    order.sort_by(at => not is_apart.has(at))
  }

  // Many short searches settle most digs, but some take one long one.
  search.tries_left = max_tries / 4
  closer = search.narrow(start, order, is_apart, patience: short_patience)
  search.tries_left = max_tries
  search.narrow(closer, order, is_apart, patience: max_tries)
}
