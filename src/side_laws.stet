// Writing ? for a side never changes which animals are possible. Left and right copies of the same
// tooth never count as two animals, in a dig of any size.
import ./absence_laws { could_lack, could_show }
import ./animal { Animal }
import ./census
import ./counting_laws {
  Sharing, absent_in, accounts_for, has_all_gaps, has_all_teeth, include_absences, are_enough,
  could_be_one_animal, covered_by, has_a_match, is_sharing, observed_in,
}
import ./exclusion_laws { Teeth, could_have }
import ./matching
import ./note { Note, Place, Side }
import ./reading { Reading, is_reading, placed_on }

part proofs/side_laws

pub proof fn an_unknown_side_excludes_the_same_animals(
  unsided: Note,
  sided: Note,
  side: Side,
  animals: [Animal],
) {
  require sided.observed_places() == placed_on(side, unsided.observed_places())
  require sided.absent_places() == placed_on(side, unsided.absent_places())
  claim every at in 0..animals.size {
    (matching.verdicts(animals, unsided)[at] is :excluded(_, _))
      == (matching.verdicts(animals, sided)[at] is :excluded(_, _))
  } by {
    reading.a_side_changes_no_match(animals[at], unsided, side)
  }
}

// Says which fragment of another dig this one is a copy of, and which side it's on.
pub data Origin { at: Int, side: Side }

spec fn on(side: Side, place: Place) -> Place { Place { side, tooth: place.tooth } }

// Says that `copied` has the same teeth as `left`, but on `side`.
spec fn is_copy(copied: [Place], side: Side, left: [Place]) -> Bool {
  (every place in left { place.side == :left and copied.has(on(side, place)) })
    and every place in copied { place.side == side and left.has(on(:left, place)) }
}

// Says that `notes` has, in any order, at most one left and one right copy of each of `lefts`.
spec fn are_copies(notes: [Note], origins: [Origin], lefts: [Note]) -> Bool {
  opaque
  origins.size == notes.size
    and (every each in notes { not each.is_unsided() })
    and (every each in lefts { not each.is_unsided() })
    and origins.all_distinct(origin => origin)
    and every at, origin in origins {
      0 <= origin.at < lefts.size
        and origin.side != :unknown
        and is_copy(notes[at].covered_places(), origin.side, lefts[origin.at].covered_places())
        and is_copy(notes[at].observed_places(), origin.side, lefts[origin.at].observed_places())
        and is_copy(notes[at].absent_places(), origin.side, lefts[origin.at].absent_places())
    }
}

// Take some left fragments, and add or swap in right copies of any of them. The minimum is then no
// more than what was enough for the left ones alone, even if either search gives up. The claims of
// `census.of` are each about one dig, so it takes this to compare two.
pub proof fn the_other_side_adds_no_animal(
  lefts: [Note],
  notes: [Note],
  origins: [Origin],
  animals: [Animal],
  max_tries: Int,
) {
  require are_copies(notes, origins, lefts)
  claim if census.of(notes, animals, max_tries) returns both {
    if census.of(lefts, animals, max_tries) returns left {
      both.bounds.at_least <= left.bounds.at_most
    }
  }

  prove every count: Int {
    if are_enough(count, lefts, animals) { are_enough(count, notes, animals) }
  } by {
    enough_for_both_sides(count, notes, origins, lefts, animals)
  }
}
