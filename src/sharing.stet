// Searches for the fewest animals that the fragments can be shared among. Repeats alone can fall
// short: p2-3, p3-4 and p2 ... p4 have no tooth three times, but no two of them fit together.
import random
import ./animal { Animal }
import ./counting_laws {
  Sharing, are_apart, are_enough, are_needed, could_be_one_animal, is_in_a_group, is_sharing,
}
import ./note { Note, Place }
import ./remains { Remains }

part proofs/sharing, proofs/dead_ends

// A fragment was given to `owner`, which had `before`, or none if the fragment was its first.
type Move { owner: Int, before: Remains? }

// `:shared` has each owner's fragments, and `:stuck` has the fragment that was never got past.
type Outcome = shared(List<List<Int>>) | impossible | stuck(Int)

// Fragments are named by their positions. Each try at placing one uses up some of `tries_left`,
// according to the work that it takes.
type Search {
  fragments: [Remains],
  // For each fragment, the first one that has just the same teeth and absences.
  first_alike: [Int],
  animals: [Animal],
  tries_left: Int,
  notes: ProofOnly<List<Note>>,
}
  claim @fragments.size == @notes.size
  claim every at, fragment in @fragments { fragment.stands_for([at], @notes, @animals) }

spec fn names_every_fragment(order: [Int], notes: [Note]) -> Bool {
  every at in 0..notes.size { order.has(at) }
}

spec fn names_none_twice(order: [Int], notes: [Note]) -> Bool {
  opaque
  order.all_distinct(at => at) and every at in order { 0 <= at < notes.size }
}

// Gives each fragment in turn to the first owner that can take it, and backs up when that would
// need more than `limit` owners. It stops after `patience` tries, or when there are none left.
fn Search.share(edit self, order: [Int], limit: Int, patience: Int) -> Outcome {
  proved require names_every_fragment(order, @notes)
  claim if result is :shared(groups) { is_sharing(groups, @notes, @animals) }
  claim if result is :impossible and names_none_twice(order, @notes) {
    are_needed(limit + 1, @notes, @animals)
  }

  spec task = Task { notes: @notes, animals: @animals, order, limit }
  tries_to_keep = max(@tries_left - patience, 0)
  var owners = List<Remains>(), moves = List<Move>(), owner = 0, furthest = 0
  while moves.size < order.size {
    invariant moves.size <= order.size, task.is_state(owners, moves)
    invariant if names_none_twice(order, @notes) { task.has_missed_nothing(moves, owner) }

    furthest = max(furthest, moves.size)
    if @tries_left <= tries_to_keep { return :stuck(order[furthest]) }
    fragment = @fragments[order[moves.size]]
    @tries_left -= if owner < owners.size { owners[owner].tries_to_join(fragment) } else { 1 }
    if owner < owners.size {
      joined = owners[owner].joined(fragment, @animals) else {
        proof task.a_refusal_misses_nothing(owners, moves, owner, fragment)
        owner += 1
        continue
      }

      proof task.after_a_join(owners, moves, owner, fragment, joined)
      moves.push(Move { owner, before: replace(edit owners[owner], joined) })
      owner = 0
    } else if owner == owners.size and owner < limit {
      owners.push(fragment)
      moves.push(Move { owner, before: none })
      owner = 0
    } else {
      proof task.backing_up_misses_nothing(owners, moves, owner)
      move = moves.pop() else return :impossible
      if move.before is some(before) { owners[move.owner] = before } else { _ = owners.pop() }
      owner = move.owner + 1
    }
  }

  var groups = List.filled(owners.size, List<Int>())
  proof task.at_the_end(owners, moves)
  for at, move in moves {
    // Replaying the moves rebuilds the groups that the proof has followed.
    invariant groups.size == owners.size, is_padded(groups, task.groups_after(moves[..at]))

    proof task.replaying(groups, moves, at)
    groups[move.owner].push(order[at])
  }

  :shared(groups)
}

// Returns the first owner from `start` on that can take the fragment, and what it then has.
fn Search.first_taker(
  edit self,
  owners: [Remains],
  start: Size,
  fragment: Remains,
) -> (Size, Remains)? {
  proved require fragment.has_its_matches(@animals)
  proved require every owner in owners { owner.has_its_matches(@animals) }
  claim if result is some((owner, joined)) {
    owner < owners.size and remains.is_join(joined, owners[owner], fragment, @animals)
  }

  for owner in start..owners.size {
    @tries_left -= owners[owner].tries_to_join(fragment)
    if owners[owner].joined(fragment, @animals) is some(joined) { return (owner, joined) }
  }

  none
}

// Gives each fragment in turn to the first owner that can take it, or else to a new one. Owners
// only gain teeth and gaps, so those that refused a fragment aren't asked about one just like it.
fn Search.first_fit(edit self, order: [Int]) -> List<List<Int>> {
  proved require names_every_fragment(order, @notes)
  claim is_sharing(result, @notes, @animals)

  var owners = List<Remains>(), groups = List<List<Int>>()
  var refusals = List.filled(@fragments.size, Size(0))
  for at in order {
    invariant owners.size == groups.size
    invariant every owner, held in owners { held.stands_for(groups[owner], @notes, @animals) }

    fragment = @fragments[at]
    alike = @first_alike[at]
    if @first_taker(owners, refusals[alike], fragment) is some((owner, joined)) {
      proof remains.a_join_stands_for_both(
        joined,
        owners[owner],
        fragment,
        groups[owner],
        at,
        @notes,
        @animals,
      )
      refusals[alike] = owner
      owners[owner] = joined
      groups[owner].push(at)
    } else {
      refusals[alike] = owners.size
      owners.push(fragment)
      groups.push([at])
    }
  }

  groups
}

// The goal may be out of reach, and a few fragments shouldn't use up all the tries on it.
const deals_per_fragment = 5

// Returns a number of owners that is enough, aiming for `goal`. Dealing the fragments again a group
// at a time never takes more owners than before, and in a new order it often takes fewer.
fn Search.enough_owners(edit self, order: [Int], goal: Int) -> Int {
  proved require names_every_fragment(order, @notes)
  claim are_enough(result, @notes, @animals)

  var groups = @first_fit(order), rng = random.new(0)  // A fixed seed keeps reports repeatable.
  for _ in 0..order.size * deals_per_fragment {
    invariant is_sharing(groups, @notes, @animals)

    if groups.size <= goal or @tries_left <= 0 { break }
    rng.shuffle(edit groups)
    groups = @first_fit(groups.flatten())
  }

  groups.size
}

// Says that there are two fragments, and that they can't be from one animal.
fn Search.keeps_apart(edit self, one: Int, other: Int) -> Bool {
  claim if result { are_apart([one, other], @notes, @animals) }

  if one == other { return false }
  @tries_left -= @fragments[one].tries_to_join(@fragments[other])
  if @fragments[one].joined(@fragments[other], @animals) is not none { return false }
  proof a_refused_pair_is_apart(@fragments, one, other, @notes, @animals)
  true
}

fn Search.keeps_apart_from_all(edit self, others: [Int], at: Int) -> Bool {
  claim if result {
    every other in others { are_apart([other, at], @notes, @animals) }
  }

  for other in others {
    if not @keeps_apart(other, at) { return false }
  }

  true
}

// Puts `newcomer` in place of those in `apart` that could be its animal, and then adds each
// fragment in turn that is apart from them all.
fn Search.swapped_in(edit self, newcomer: Int, apart: [Int], order: [Int]) -> List<Int> {
  proved require are_apart(apart, @notes, @animals), 0 <= newcomer < @notes.size
  claim are_apart(result, @notes, @animals)

  var swapped: List<Int> = [newcomer]
  for done, at in apart {
    invariant every each in swapped { each == newcomer or apart[..done].has(each) }

    if @keeps_apart(newcomer, at) {
      proof counting_laws.one_more_is_apart(swapped, at, @notes, @animals)
      swapped.push(at)
    }
  }

  is_decided = Set.of(apart)
  for at in order {
    invariant are_apart(swapped, @notes, @animals), not swapped.is_empty()

    if @tries_left <= 0 { break }
    if not is_decided.has(at) and @keeps_apart_from_all(swapped, at) {
      proof counting_laws.one_more_is_apart(swapped, at, @notes, @animals)
      swapped.push(at)
    }
  }

  swapped
}

// Returns fragments that are all from different animals, aiming for `goal` of them.
fn Search.more_apart(edit self, start: [Int], order: [Int], goal: Int) -> List<Int> {
  proved require are_apart(start, @notes, @animals)
  claim are_apart(result, @notes, @animals), result.size >= start.size

  var apart = copy start, rng = random.new(0)
  for _ in 0..order.size * deals_per_fragment {
    if apart.size >= goal or @tries_left <= 0 { break }
    swapped = @swapped_in(rng.below(@fragments.size), apart, order)
    if swapped.size >= apart.size { apart = swapped }
  }

  apart
}

fn first_alike_in(notes: [Note]) -> List<Int> {
  var first_with = Map<(List<Place>, List<Place>, List<Place>), Int>()
  List.filled_by(notes.size, at => {
    first_with.get_or_insert((notes[at].observed(), notes[at].implied(), notes[at].absent()), at)
  })
}

// The fewest animals is from `at_least` to `at_most`. They're equal unless the search gave up.
pub data Bounds { at_least: Int, at_most: Int }

// Moves the bounds together until they meet, or the tries run out. `order` starts with the
// fragments in `is_apart`. It gets `patience` tries, and each later order gets a few more.
fn Search.narrow(
  edit self,
  start: Bounds,
  take order: List<Int>,
  is_apart: Set<Int>,
  take patience: Int,
) -> Bounds {
  proved require names_every_fragment(order, @notes), names_none_twice(order, @notes)
  proved require are_enough(start.at_most, @notes, @animals)
  claim are_enough(result.at_most, @notes, @animals), result.at_least >= start.at_least
  claim if are_needed(start.at_least, @notes, @animals) {
    are_needed(result.at_least, @notes, @animals)
  }

  var at_least = start.at_least, at_most = start.at_most
  while at_least < at_most and @tries_left > 0 {
    invariant names_every_fragment(order, @notes), names_none_twice(order, @notes)

    match @share(order, at_least, patience) {
      :shared(groups) => at_most = groups.size
      :impossible => at_least += 1
      // Backing up mostly moves fragments that have nothing to do with the one that's stuck. So
      // start again with that one early, where its dead end shows at once.
      :stuck(stuck) => {
        order.sort_by(at => (not is_apart.has(at), at != stuck))
        patience += patience / 8
      }
    }
  }

  Bounds { at_least, at_most }
}

const short_patience = 1000

// `apart` has the positions of fragments that are known to be from different animals. The search
// may take exponential time, so each of its four stages gives up within about `max_tries`.
pub fn fewest(
  notes: [Note],
  animals: [Animal],
  take matches: List<List<Int>>,
  apart: [Int],
  max_tries: Int,
) -> Bounds {
  proved require counting_laws.are_each_ones_matches(matches, notes, animals)
  proved require are_apart(apart, notes, animals)
  claim are_enough(result.at_most, notes, animals), are_needed(result.at_least, notes, animals)
  claim result.at_least >= apart.size

  fragments = List.filled_by(notes.size, at => Remains(notes[at], matches[at]))
  prove every at, fragment in fragments { fragment.stands_for([at], notes, animals) } by {
    remains.one_fragment(fragment, matches[at], at, notes, animals)
  }

  _ = take matches  // The fragments have their own copies, and these can be large.

  // A dead end shows soonest if the fragments with the least choice go first.
  var is_apart = Set.of(apart)
  var order = List.filled_by(fragments.size, at => at)
  order.sort_by(
    at => (not is_apart.has(at), fragments[at].matches.size, -fragments[at].observed.size)
  )

  first_alike = first_alike_in(notes)
  var search = Search {
    fragments,
    first_alike,
    animals,
    tries_left: max_tries,
    notes: proof_only(notes),
  }

  proof counting_laws.each_needs_an_animal(apart, notes, animals)
  var start = Bounds { at_least: apart.size, at_most: search.enough_owners(order, apart.size) }

  // Absences keep fragments apart in ways that no repeat shows, and backing up is slow to find
  // them.
  if notes.any(each => not each.absent().is_empty()) {
    search.tries_left = max_tries
    more = search.more_apart(apart, order, goal: start.at_most)

    // No two of them could be one animal, so each needs its own.
    proof counting_laws.each_needs_an_animal(more, notes, animals)
    start.at_least = more.size
    is_apart = Set.of(more)
    order.sort_by(at => not is_apart.has(at))
  }

  // Many short searches settle most digs, but some take one long one.
  search.tries_left = max_tries / 4
  closer = search.narrow(start, order, is_apart, patience: short_patience)
  search.tries_left = max_tries
  search.narrow(closer, order, is_apart, patience: max_tries)
}
