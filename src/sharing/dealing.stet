// Lowers `at_most`, by dealing the fragments out to owners without ever taking one back. It's
// quick, but can't show that fewer owners wouldn't do.
part of sharing

// Returns the first owner from `start` on that can take the fragment, how it's read, and what the
// owner then has. Each is offered `preferred` before the fragment's other side.
fn Search.first_taker(
  edit self,
  owners: [Remains],
  start: Size,
  preferred: Reading,
) -> (Size, Reading, Remains)? {
  proved require is_reading(preferred, @notes)
  proved require every owner in owners { owner.has_its_matches(@animals) }
  claim if result is some((owner, reading, joined)) {
    owner < owners.size
      and reading.at == preferred.at
      and is_reading(reading, @notes)
      and remains.is_join(joined, owners[owner], @remains_of(reading), @animals)
  }

  both = [preferred, preferred.flipped()]
  readings = if @is_unsided[preferred.at] { both[..] } else { both[..1] }
  for owner in start..owners.size {
    for reading in readings {
      if @try_to_join(owners[owner], reading) is some(joined) { return (owner, reading, joined) }
    }
  }

  none
}

spec fn reads_every_fragment(order: [Reading], notes: [Note]) -> Bool {
  (every reading in order { is_reading(reading, notes) }) and every at in 0..notes.size {
    any reading in order { reading.at == at }
  }
}

// Gives each fragment in turn to the first owner that can take it, or else to a new one. Owners
// only gain teeth and gaps, so those that refused a fragment aren't asked about one just like it.
fn Search.first_fit(edit self, order: [Reading]) -> List<List<Reading>> {
  proved require reads_every_fragment(order, @notes)
  claim is_sharing(result, @notes, @animals)

  var owners = List<Remains>(), groups = List<List<Reading>>()
  var refusals = List.filled(@fragments.size, Size(0))
  for preferred in order {
    invariant owners.size == groups.size
    invariant every owner, held in owners { held.stands_for(groups[owner], @notes, @animals) }

    alike = @first_alike[preferred.at]
    if @first_taker(owners, refusals[alike], preferred) is some((owner, reading, joined)) {
      proof remains.a_join_stands_for_both(
        joined,
        owners[owner],
        @remains_of(reading),
        groups[owner],
        reading,
        @notes,
        @animals,
      )
      refusals[alike] = owner
      owners[owner] = joined
      groups[owner].push(reading)
    } else {
      refusals[alike] = owners.size
      owners.push(@remains_of(preferred))
      groups.push([preferred])
    }
  }

  groups
}

// The goal may be out of reach, and a few fragments shouldn't use up all the tries on it.
const deals_per_fragment = 5

// Returns a number of owners that is enough, aiming for `goal`. Dealing the fragments again a group
// at a time never takes more owners than before, and in a new order it often takes fewer.
fn Search.deal(edit self, order: [Int], goal: Int, tries: Int) -> Int {
  proved require names_every_fragment(order, @notes)
  claim are_enough(result, @notes, @animals)

  @tries_left = tries
  var groups = @first_fit(order.map(at => Reading { at }))
  var rng = random.new(0)  // A fixed seed keeps reports repeatable.
  for _ in 0..order.size * deals_per_fragment {
    invariant is_sharing(groups, @notes, @animals)

    if groups.size <= goal or @tries_left <= 0 { break }
    rng.shuffle(edit groups)
    proof a_sharing_reads_every_fragment(groups, @notes, @animals)
    groups = @first_fit(groups.flatten())
  }

  groups.size
}

proof fn a_sharing_reads_every_fragment(groups: [List<Reading>], notes: [Note], animals: [Animal]) {
  require is_sharing(groups, notes, animals)
  claim reads_every_fragment(groups.flatten(), notes)
}
