// Why the search misses no way to share the fragments: all that it has passed over are dead ends.
part of sharing

// Says that `whole` gives the owners in `start` at least the fragments that they have there.
spec fn grows_from(whole: [List<Reading>], start: [List<Reading>]) -> Bool {
  start.size <= whole.size and every owner in 0..start.size {
    every reading in start[owner] { whole[owner].has(reading) }
  }
}

spec fn Task.is_finished_by(self, start: [List<Reading>], whole: [List<Reading>]) -> Bool {
  is_sharing(whole, @notes, @animals) and whole.size <= @limit and grows_from(whole, start)
}

spec fn Task.is_dead_end(self, start: [List<Reading>]) -> Bool {
  opaque
  every way: Sharing { not @is_finished_by(start, way.groups) }
}

// Says that it's a dead end to give the next fragment to any owner before `owner`, however it's
// read. If its right side is being tried, it's also a dead end to give its left to `owner`.
spec fn Task.has_tried(self, moves: [Move], owner: Int, is_right: Bool) -> Bool {
  groups = @groups_after(moves)
  every reading: Reading {
    if reading.at == @next(moves) and is_reading(reading, @notes) {
      (every earlier in 0..owner { @is_dead_end(given(groups, earlier, reading)) })
        and (not is_right or reading.is_right or @is_dead_end(given(groups, owner, reading)))
    }
  }
}

spec fn Task.has_missed_nothing(self, moves: [Move], owner: Int, is_right: Bool) -> Bool {
  last = moves.last() else return @has_tried(moves, owner, is_right)
  @has_tried(moves, owner, is_right)
    and @has_missed_nothing(moves[..moves.size - 1], last.owner, last.reading.is_right)
}

// Says that nothing is missed by going on to the choice after this one.
spec fn Task.may_pass_over(self, moves: [Move], owner: Int, tried: Reading) -> Bool {
  if not tried.is_right and is_reading(tried.flipped(), @notes) {
    @has_missed_nothing(moves, owner, true)
  } else {
    @has_missed_nothing(moves, owner + 1, false)
  }
}

proof fn Task.a_refusal_misses_nothing(
  self,
  owners: [Remains],
  moves: [Move],
  owner: Int,
  reading: Reading,
  fragment: Remains,
) {
  require @is_state(owners, moves), 0 <= owner < owners.size, moves.size < @order.size
  require reading.at == @next(moves), is_reading(reading, @notes)
  require fragment.stands_for([reading], @notes, @animals)
  require remains.is_join(none, owners[owner], fragment, @animals)
  claim if names_none_twice(@order, @notes)
      and @has_missed_nothing(moves, owner, reading.is_right) {
    @may_pass_over(moves, owner, reading)
  }

  if names_none_twice(@order, @notes) {
    groups = @groups_after(moves)
    @groups_have_what_was_placed(moves, reading.at)
    remains.a_refused_join_is_no_animal(
      owners[owner],
      fragment,
      groups[owner],
      reading,
      @notes,
      @animals,
    )
    @a_bad_group_is_a_dead_end(given(groups, owner, reading), owner)
  }
}

proof fn Task.a_bad_group_is_a_dead_end(self, start: [List<Reading>], owner: Int) {
  require 0 <= owner < start.size, not could_be_one_animal(start[owner], @notes, @animals)
  claim @is_dead_end(start)
}

// Only one new owner is ever tried. That's enough, since those with no fragment yet are all alike.
proof fn Task.some_owner_takes_it(
  self,
  start: [List<Reading>],
  whole: [List<Reading>],
  reading: Reading,
  owner: Int,
) {
  require @is_finished_by(start, whole), 0 <= owner < whole.size, whole[owner].has(reading)
  claim not @is_dead_end(given(start, min(owner, start.size), reading))

  if owner > start.size {
    swapped = whole.with_item_at(start.size, whole[owner]).with_item_at(owner, whole[start.size])
    prove is_sharing(swapped, @notes, @animals)
  }
}

proof fn Task.no_owner_is_left(self, moves: [Move], owner: Int, is_right: Bool) {
  require @has_tried(moves, owner, is_right), 0 <= @next(moves) < @notes.size
  require owner > @groups_after(moves).size or owner >= @limit
  claim @is_dead_end(@groups_after(moves))

  start = @groups_after(moves)
  at = @next(moves)
  prove every way: Sharing { not @is_finished_by(start, way.groups) } by {
    if @is_finished_by(start, way.groups) {
      reading = counting_laws.reading_of(at, way.groups)
      @some_owner_takes_it(start, way.groups, reading, counting_laws.owner_of(at, way.groups))
    }
  }
}

proof fn Task.backing_up_misses_nothing(
  self,
  owners: [Remains],
  moves: [Move],
  owner: Int,
  is_right: Bool,
) {
  require @is_state(owners, moves), moves.size < @order.size
  require owner > owners.size or owner >= @limit
  claim if names_none_twice(@order, @notes) and @has_missed_nothing(moves, owner, is_right) {
    match moves.last() {
      some(last) => @may_pass_over(moves[..moves.size - 1], last.owner, last.reading)
      none => are_needed(@limit + 1, @notes, @animals)
    }
  }

  if names_none_twice(@order, @notes) and @has_missed_nothing(moves, owner, is_right) {
    @no_owner_is_left(moves, owner, is_right)
  }
}
