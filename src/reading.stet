// A fragment marked ? was on one side or the other, so there are two ways to read its note.
import ./note { Note, Place, Side }

// The fragment at position `at`, with any ? read as R if `is_right`, and otherwise as L.
pub data Reading { at: Int, is_right: Bool = false }

pub fn Reading.side(self) -> Side {
  if @is_right { :right } else { :left }
}

pub fn Reading.flipped(self) -> Reading { Reading { at: @at, is_right: not @is_right } }

// A note with no ? has just the one reading.
pub spec fn is_reading(reading: Reading, notes: [Note]) -> Bool {
  0 <= reading.at < notes.size and (not reading.is_right or notes[reading.at].is_unsided())
}

pub spec fn placed_on(side: Side, places: [Place]) -> [Place] {
  places.map(place => place.read_as(side))
}

// One half of the animal that the fragment at `at` is from. A fragment with a ? names only the half
// that it's on, whose side is unknown. Any other names both, wherever its own teeth are.
pub data Half { at: Int, side: Side }

pub fn Half.may_be(self, side: Side) -> Bool { @side == side or @side == :unknown }

// How the fragment is read if this is the half on `side`.
pub fn Half.reading(self, side: Side) -> Reading {
  Reading { at: @at, is_right: @side == :unknown and side == :right }
}

pub spec fn is_half(half: Half, notes: [Note]) -> Bool {
  0 <= half.at < notes.size and (half.side == :unknown) == notes[half.at].is_unsided()
}
