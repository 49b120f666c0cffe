// Why the search misses no way to share the fragments: all that it has passed over are dead ends.
part of sharing

// Says that `whole` gives the owners in `start` at least the fragments that they have there.
spec fn grows_from(whole: [List<Int>], start: [List<Int>]) -> Bool {
  start.size <= whole.size and every owner in 0..start.size {
    every at in start[owner] { whole[owner].has(at) }
  }
}

spec fn Task.is_finished_by(self, start: [List<Int>], whole: [List<Int>]) -> Bool {
  is_sharing(whole, @notes, @animals) and whole.size <= @limit and grows_from(whole, start)
}

spec fn Task.is_dead_end(self, start: [List<Int>]) -> Bool {
  opaque
  every way: Sharing { not @is_finished_by(start, way.groups) }
}

// Says that it's a dead end to give the next fragment to any owner before `owner`.
spec fn Task.has_tried(self, moves: [Move], owner: Int) -> Bool {
  every earlier in 0..owner {
    @is_dead_end(given(@groups_after(moves), earlier, @next(moves)))
  }
}

spec fn Task.has_missed_nothing(self, moves: [Move], owner: Int) -> Bool {
  last = moves.last() else return @has_tried(moves, owner)
  @has_tried(moves, owner) and @has_missed_nothing(moves[..moves.size - 1], last.owner)
}

proof fn Task.a_refusal_misses_nothing(
  self,
  owners: [Remains],
  moves: [Move],
  owner: Int,
  fragment: Remains,
) {
  require @is_state(owners, moves), 0 <= owner < owners.size, moves.size < @order.size
  require fragment.stands_for([@next(moves)], @notes, @animals)
  require remains.is_join(none, owners[owner], fragment, @animals)
  claim if names_none_twice(@order, @notes) and @has_missed_nothing(moves, owner) {
    @has_missed_nothing(moves, owner + 1)
  }

  if names_none_twice(@order, @notes) {
    groups = @groups_after(moves)
    at = @next(moves)
    @groups_have_what_was_placed(moves, at)
    remains.a_refused_join_is_no_animal(
      owners[owner],
      fragment,
      groups[owner],
      at,
      @notes,
      @animals,
    )
    @a_bad_group_is_a_dead_end(given(groups, owner, at), owner)
  }
}

proof fn Task.a_bad_group_is_a_dead_end(self, start: [List<Int>], owner: Int) {
  require 0 <= owner < start.size, not could_be_one_animal(start[owner], @notes, @animals)
  claim @is_dead_end(start)
}

// Only one new owner is ever tried. That's enough, since those with no fragment yet are all alike.
proof fn Task.some_owner_takes_it(
  self,
  start: [List<Int>],
  whole: [List<Int>],
  at: Int,
  owner: Int,
) {
  require @is_finished_by(start, whole), 0 <= owner < whole.size, whole[owner].has(at)
  claim not @is_dead_end(given(start, min(owner, start.size), at))

  if owner > start.size {
    swapped = whole.with_item_at(start.size, whole[owner]).with_item_at(owner, whole[start.size])
    prove is_sharing(swapped, @notes, @animals)
  }
}

proof fn Task.no_owner_is_left(self, moves: [Move], owner: Int) {
  require @has_tried(moves, owner), 0 <= @next(moves) < @notes.size
  require owner > @groups_after(moves).size or owner >= @limit
  claim @is_dead_end(@groups_after(moves))

  start = @groups_after(moves)
  at = @next(moves)
  prove every way: Sharing { not @is_finished_by(start, way.groups) } by {
    if @is_finished_by(start, way.groups) {
      if way.groups.find_where(group => group.has(at)) is some(holder) {
        @some_owner_takes_it(start, way.groups, at, holder)
      }
    }
  }
}

proof fn Task.backing_up_misses_nothing(self, owners: [Remains], moves: [Move], owner: Int) {
  require @is_state(owners, moves), moves.size < @order.size
  require owner > owners.size or owner >= @limit
  claim if names_none_twice(@order, @notes) and @has_missed_nothing(moves, owner) {
    match moves.last() {
      some(last) => @has_missed_nothing(moves[..moves.size - 1], last.owner + 1)
      none => are_needed(@limit + 1, @notes, @animals)
    }
  }

  if names_none_twice(@order, @notes) and @has_missed_nothing(moves, owner) {
    @no_owner_is_left(moves, owner)
  }
}
