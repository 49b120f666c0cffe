// A fragment marked ? was on one side or the other, so there are two ways to read its note.
import ./absence_laws { could_show }
import ./animal { Animal }
import ./exclusion_laws
import ./note { Note, Place, Side }

// The fragment at position `at`, with any ? read as R if `is_right`, and otherwise as L.
pub data Reading { at: Int, is_right: Bool = false }

pub fn Reading.side(self) -> Side {
  if @is_right { :right } else { :left }
}

pub fn Reading.flipped(self) -> Reading { Reading { at: @at, is_right: not @is_right } }

// A note with no ? has just the one reading.
pub spec fn is_reading(reading: Reading, notes: [Note]) -> Bool {
  0 <= reading.at < notes.size and (not reading.is_right or notes[reading.at].is_unsided())
}

pub spec fn placed_on(side: Side, places: [Place]) -> [Place] {
  places.map(place => place.read_as(side))
}

pub proof fn a_side_changes_no_match(animal: Animal, fragment: Note, side: Side) {
  claim could_show(animal, fragment.observed_places(), fragment.absent_places()) == could_show(
    animal,
    placed_on(side, fragment.observed_places()),
    placed_on(side, fragment.absent_places()),
  )

  (teeth, gaps) = (fragment.observed_places(), fragment.absent_places())
  if not fragment.is_unsided() {
    prove placed_on(side, teeth) == teeth and placed_on(side, gaps) == gaps
  } else if could_show(animal, teeth, gaps) {
    exclusion_laws.the_sides_are_alike(animal, teeth, :unknown, placed_on(side, teeth))
    absence_laws.the_sides_are_alike(animal, gaps, :unknown, placed_on(side, gaps))
  } else if could_show(animal, placed_on(side, teeth), placed_on(side, gaps)) {
    exclusion_laws.the_sides_are_alike(animal, placed_on(side, teeth), side, teeth)
    absence_laws.the_sides_are_alike(animal, placed_on(side, gaps), side, gaps)
  }
}

// One half of the animal that the fragment at `at` is from. A fragment with a ? names only the half
// that it's on, whose side is unknown. Any other names both, wherever its own teeth are.
pub data Half { at: Int, side: Side }

pub fn Half.may_be(self, side: Side) -> Bool { @side == side or @side == :unknown }

// How the fragment is read if this is the half on `side`.
pub fn Half.reading(self, side: Side) -> Reading {
  Reading { at: @at, is_right: @side == :unknown and side == :right }
}

pub spec fn is_half(half: Half, notes: [Note]) -> Bool {
  0 <= half.at < notes.size and (half.side == :unknown) == notes[half.at].is_unsided()
}
