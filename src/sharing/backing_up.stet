// Moves both bounds, by trying every way to share the fragments among `at_least` owners. Finding
// one brings `at_most` down to that, and finding none raises `at_least`. It may take exponential
// time.
part of sharing

// A fragment was given to `owner`, which had `before`, or none if the fragment was its first.
type Move { reading: Reading, owner: Int, before: Remains? }

// `:shared` has each owner's fragments, and `:stuck` has the fragment that was never got past.
type Outcome = shared(List<List<Reading>>) | impossible | stuck(Int)

// Returns the owner to try next, and whether on the right. Each is offered both sides of a ?.
fn Search.choice_after(self, owner: Int, tried: Reading) -> (Int, Bool) {
  if not tried.is_right and @is_unsided[tried.at] { (owner, true) } else { (owner + 1, false) }
}

// Gives each fragment in turn to the first owner that can take it, on either side if it has a ?,
// and backs up when that would need more than `limit` owners. It stops after `patience` tries, or
// when there are none left.
fn Search.share(edit self, order: [Int], limit: Int, patience: Int) -> Outcome {
  proved require names_every_fragment(order, @notes)
  claim if result is :shared(groups) { is_sharing(groups, @notes, @animals) }
  claim if result is :impossible and names_none_twice(order, @notes) {
    are_needed(limit + 1, @notes, @animals)
  }

  spec task = Task { notes: @notes, animals: @animals, order, limit }
  tries_to_keep = max(@tries_left - patience, 0)
  var owners = List<Remains>(), moves = List<Move>(), owner = 0, is_right = false
  var furthest = 0
  while moves.size < order.size {
    invariant moves.size <= order.size, task.is_state(owners, moves)
    invariant if is_right { moves.size < order.size and @is_unsided[order[moves.size]] }
    invariant if names_none_twice(order, @notes) { task.has_missed_nothing(moves, owner, is_right) }

    furthest = max(furthest, moves.size)
    if @tries_left <= tries_to_keep { return :stuck(order[furthest]) }
    reading = Reading { at: order[moves.size], is_right }
    if owner < owners.size {
      spec fragment = @remains_of(reading)
      joined = @try_to_join(owners[owner], reading) else {
        proof task.a_refusal_misses_nothing(owners, moves, owner, reading, fragment)
        (owner, is_right) = @choice_after(owner, reading)
        continue
      }

      proof task.after_a_join(owners, moves, owner, reading, fragment, joined)
      moves.push(Move { reading, owner, before: replace(edit owners[owner], joined) })
      (owner, is_right) = (0, false)
    } else if owner == owners.size and owner < limit {
      @tries_left -= 1
      owners.push(@remains_of(reading))
      moves.push(Move { reading, owner, before: none })
      (owner, is_right) = (0, false)
    } else {
      @tries_left -= 1
      proof task.backing_up_misses_nothing(owners, moves, owner, is_right)
      move = moves.pop() else return :impossible
      if move.before is some(before) { owners[move.owner] = before } else { _ = owners.pop() }
      (owner, is_right) = @choice_after(move.owner, move.reading)
    }
  }

  var groups = List.filled(owners.size, List<Reading>())
  proof task.at_the_end(owners, moves)
  for at, move in moves {
    // Replaying the moves rebuilds the groups that the proof has followed.
    invariant groups.size == owners.size, is_padded(groups, task.groups_after(moves[..at]))

    proof task.replaying(groups, moves, at)
    groups[move.owner].push(move.reading)
  }

  :shared(groups)
}

// Moves the bounds together until they meet, or the tries run out. The first order gets `patience`
// tries, and each later one gets a few more. The later ones aren't kept for the next stage.
fn Search.back_up(edit self, edit progress: Progress, tries: Int, take patience: Int) {
  proved require progress.is_right(@notes, @animals)
  claim progress.is_right(@notes, @animals)
  claim progress.bounds.at_least >= (old progress).bounds.at_least

  @tries_left = tries
  var order = copy progress.order
  var at_least = progress.bounds.at_least, at_most = progress.bounds.at_most
  while at_least < at_most and @tries_left > 0 {
    invariant names_every_fragment(order, @notes), names_none_twice(order, @notes)

    match @share(order, at_least, patience) {
      :shared(groups) => at_most = groups.size
      :impossible => at_least += 1
      // Backing up mostly moves fragments that have nothing to do with the one that's stuck. So
      // start again with that one early, where its dead end shows at once.
      :stuck(stuck) => {
        order.sort_by(at => (not progress.leaders.has(at), at != stuck))
        patience += patience / 8
      }
    }
  }

  progress.bounds = Bounds { at_least, at_most }
}
