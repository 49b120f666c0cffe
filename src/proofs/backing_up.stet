// Why backing up is right. Each lemma is about one step of the loop in `Search.share`.
part of sharing

// What stays the same during one call of `Search.share`.
spec data Task { notes: List<Note>, animals: List<Animal>, order: List<Int>, limit: Int }

// The fragment that's placed next.
spec fn Task.next(self, moves: [Move]) -> Int { @order.get(moves.size) else 0 }

// Gives a fragment to an owner, who may be a new one.
spec fn given(groups: [List<Reading>], owner: Int, reading: Reading) -> [List<Reading>] {
  if 0 <= owner < groups.size {
    groups.with_item_at(owner, groups[owner] + [reading])
  } else {
    groups + [[reading]]
  }
}

// Each owner's fragments.
spec fn Task.groups_after(self, moves: [Move]) -> [List<Reading>] {
  last = moves.last() else return []
  earlier = moves[..moves.size - 1]
  given(@groups_after(earlier), last.owner, last.reading)
}

// Says that each move has kept what its owner had before.
spec fn Task.can_undo(self, moves: [Move]) -> Bool {
  last = moves.last() else return true
  earlier = moves[..moves.size - 1]
  groups = @groups_after(earlier)
  @can_undo(earlier)
    and last.reading.at == @next(earlier)
    and is_reading(last.reading, @notes)
    and match last.before {
      some(before) => {
        0 <= last.owner < groups.size and before.stands_for(groups[last.owner], @notes, @animals)
      }
      none => last.owner == groups.size
    }
}

spec fn Task.is_state(self, owners: [Remains], moves: [Move]) -> Bool {
  opaque
  groups = @groups_after(moves)
  @can_undo(moves)
    and owners.size == groups.size
    and every at, owner in owners { owner.stands_for(groups[at], @notes, @animals) }
}

proof fn Task.after_a_join(
  self,
  owners: [Remains],
  moves: [Move],
  owner: Int,
  reading: Reading,
  fragment: Remains,
  joined: Remains,
) {
  require @is_state(owners, moves), 0 <= owner < owners.size
  require reading.at == @next(moves), is_reading(reading, @notes)
  require fragment.stands_for([reading], @notes, @animals)
  require remains.is_join(joined, owners[owner], fragment, @animals)
  claim @is_state(
    owners.with_item_at(owner, joined),
    moves + [Move { reading, owner, before: owners[owner] }],
  )

  group = @groups_after(moves)[owner]
  remains.a_join_stands_for_both(joined, owners[owner], fragment, group, reading, @notes, @animals)
}

proof fn Task.groups_have_what_was_placed(self, moves: [Move], at: Int) {
  require @can_undo(moves), moves.size <= @order.size
  claim is_in_a_group(at, @groups_after(moves)) == @order[..moves.size].has(at)

  if moves.last() is some(last) {
    earlier = moves[..moves.size - 1]
    @groups_have_what_was_placed(earlier, at)
  }
}

proof fn Task.groups_have_readings(self, moves: [Move]) {
  require @can_undo(moves)
  claim every group in @groups_after(moves) {
    every reading in group { is_reading(reading, @notes) }
  }

  if not moves.is_empty() { @groups_have_readings(moves[..moves.size - 1]) }
}

proof fn Task.at_the_end(self, owners: [Remains], moves: [Move]) {
  require @is_state(owners, moves), moves.size == @order.size, names_every_fragment(@order, @notes)
  claim is_sharing(@groups_after(moves), @notes, @animals)
  claim @can_undo(moves), @groups_after(moves).size == owners.size

  @groups_have_readings(moves)
  prove every at in 0..@notes.size { is_in_a_group(at, @groups_after(moves)) } by {
    @groups_have_what_was_placed(moves, at)
  }
}

// Says that `padded` is `groups`, and then groups that are still empty.
spec fn is_padded(padded: [List<Reading>], groups: [List<Reading>]) -> Bool {
  groups.size <= padded.size and every at, group in padded { group == (groups.get(at) else []) }
}

proof fn Task.earlier_moves(self, moves: [Move], count: Int) {
  require @can_undo(moves), 0 <= count <= moves.size
  claim @can_undo(moves[..count]), @groups_after(moves[..count]).size <= @groups_after(moves).size

  if count < moves.size { @earlier_moves(moves[..moves.size - 1], count) }
}

proof fn Task.replaying(self, padded: [List<Reading>], moves: [Move], at: Int) {
  require @can_undo(moves), 0 <= at < moves.size, moves.size == @order.size
  require padded.size == @groups_after(moves).size, is_padded(padded, @groups_after(moves[..at]))
  claim 0 <= moves[at].owner < padded.size
  claim is_padded(given(padded, moves[at].owner, moves[at].reading), @groups_after(moves[..at + 1]))

  @earlier_moves(moves, at + 1)
}
