// A fragment marked ? was on one side or the other, so there are two ways to read its note.
import ./note { Note, Place, Side }

// The fragment at position `at`, with any ? read as R if `is_right`, and otherwise as L.
pub data Reading { at: Int, is_right: Bool = false }

pub fn Reading.side(self) -> Side {
  if @is_right { :right } else { :left }
}

pub fn Reading.flipped(self) -> Reading { Reading { at: @at, is_right: not @is_right } }

// A note with no ? has just the one reading.
pub spec fn is_reading(reading: Reading, notes: [Note]) -> Bool {
  0 <= reading.at < notes.size and (not reading.is_right or notes[reading.at].is_unsided())
}

pub spec fn placed_on(side: Side, places: [Place]) -> [Place] {
  places.map(place => place.read_as(side))
}
