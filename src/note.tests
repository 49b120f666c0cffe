import random
import ./digs

fn listed(places: [Place]) -> Text { places.map(place => "{place}").join(", ") }

fn refusal(text: Str) -> Text {
  _ = parse(text) catch e { return e.message }
  "accepted"
}

test "the spec's example" {
  note = parse("L i2-3 c [p2] p3-m1")
  expect "{note}" == "L i2 i3 c [p2] p3 p4 m1"
  expect listed(note.observed()) == "L i2, L i3, L c, L p2, L p3, L m1"
  expect listed(note.implied()) == "L p4"
  expect listed(note.covered()) == "L i2, L i3, L c, L p2, L p3, L p4, L m1"
}

test "brackets may hold a range or several sockets" {
  text = each("R [P2-3] P4", "R [P2 P3]P4", "R[P2,P3], P4", "R [P2][ P3 ] P4")
  expect "{parse(text)}" == "R [P2] [P3] P4"
}

test "a broken-off region holds no teeth" {
  note = parse(each("L c ... m1", "L c...m1", "L c … m1"))
  expect "{note}" == "L c ... m1"
  expect listed(note.covered()) == "L c, L m1"
  expect parse("R ...").covered().is_empty()
}

test "a fragment may have both sides and both jaws" {
  expect listed(parse("L i1 I1 R i1-2").observed()) == "L i1, L I1, R i1, R i2"
}

test "a note that can't be understood is refused" {
  expect refusal(each("", "p3 L", "l p3", "Lp3")) == "a note starts with its side, L or R"
  expect refusal(each("R", "L p3 R", "R L p3"))
    == "nothing follows R: for bone with no teeth, write R ..."
  expect refusal(each("L [p2", "L [p2 R p2]")) == "a [ is never closed"
  expect refusal("L p2]") == "a ] has no [ before it"
  expect refusal("L []") == "[] has to name a socket, as in [p2]"
  expect refusal(each("L [[p2]]", "L [...]", "L p2 .. p4", "L [p2]-m1")).contains("isn't a tooth")
}

test "a tooth can't be noted twice, even as a socket or inside a range" {
  text = each("L p4 p4", "L p4 [p4]", "L p2-4 p4", "L p3-m1 [p4]", "L p4 R p4 L p4")
  expect refusal(text) == "L p4 is noted twice"
}

table Piece | text: Str {
  left      | " L "
  right     | " R "
  open      | "["
  close     | "]"
  gap       | "..."
  dash      | "-"
  canine    | " c"
  premolar  | " p3"
  molar     | " m1"
  upper     | " P3"
  range     | " p2-4"
  long      | " i3-m2"
}

// The matching rules count teeth, so they rely on a note having no place twice.
test "a note that's accepted has no place twice, and its expansion reads back" (
  pieces: List<Piece>,
) {
  note = parse("L ..." + pieces.map(piece => piece.text).join("")) catch _ { return }
  expect Set.of(note.covered()).size == note.covered().size
  expect parse("{note}").observed() == note.covered()
}

test "a made-up note has the observed and implied teeth that it was written from" {
  var rng = random.new(5)
  for _ in 0..500 {
    for piece in digs.draw(edit rng).pieces {
      note = parse(piece.text)
      expect Set.of(note.observed().map(place => "{place}")) == digs.names_of(piece.seen)
      expect Set.of(note.implied().map(place => "{place}")) == digs.names_of(piece.implied)
    }
  }
}
