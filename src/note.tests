import random
import ./digs

fn listed(places: [Place]) -> Text { places.map(place => "{place}").join(", ") }

fn refusal(text: Str) -> Text {
  _ = parse(text) catch e { return e.message }
  "accepted"
}

test "the spec's example" {
  note = parse("L i2-3 c [p2] p3-m1")
  expect "{note}" == "L i2 i3 c [p2] p3 p4 m1"
  expect listed(note.observed()) == "L i2, L i3, L c, L p2, L p3, L m1"
  expect listed(note.implied()) == "L p4"
  expect listed(note.covered()) == "L i2, L i3, L c, L p2, L p3, L p4, L m1"
}

test "brackets may hold a range or several sockets" {
  text = each("R [P2-3] P4", "R [P2 P3]P4", "R[P2,P3], P4", "R [P2][ P3 ] P4")
  expect "{parse(text)}" == "R [P2] [P3] P4"
}

test "a broken-off region holds no teeth" {
  note = parse(each("L c ... m1", "L c...m1", "L c … m1"))
  expect "{note}" == "L c ... m1"
  expect listed(note.covered()) == "L c, L m1"
  expect parse("R ...").covered().is_empty()
}

test "a fragment may have both sides and both jaws" {
  expect listed(parse("L i1 I1 R i1-2").observed()) == "L i1, L I1, R i1, R i2"
}

test "a note that can't be understood is refused" {
  expect refusal(each("", "p3 L", "l p3", "Lp3"))
    == "a note starts with its side: L, R, or ? if it isn't known"
  expect refusal(each("R", "L p3 R", "R L p3"))
    == "nothing follows R: for bone with no teeth, write R ..."
  expect refusal(each("L [p2", "L [p2 R p2]")) == "a [ is never closed"
  expect refusal("L p2]") == "a ] has no [ before it"
  expect refusal("L []") == "[] has to name a socket, as in [p2]"
  expect refusal(each("L [[p2]]", "L [...]", "L p2 .. p4", "L [p2]-m1")).contains("isn't a tooth")
}

test "a tooth can't be noted twice, even as a socket or inside a range" {
  text = each("L p4 p4", "L p4 [p4]", "L p2-4 p4", "L p3-m1 [p4]", "L p4 R p4 L p4")
  expect refusal(text) == "L p4 is noted twice"
}

test "a ! marks a tooth or a whole range as absent, and none of it is implied" {
  note = parse(each("L i1 !i2-p3 p4", "L i1,!i2–3 !c1 !p1-p3, p4"))
  expect "{note}" == "L i1 !i2 !i3 !c !p1 !p2 !p3 p4"
  expect listed(note.absent()) == "L i2, L i3, L c, L p1, L p2, L p3"
  expect listed(note.observed()) == "L i1, L p4"
  expect note.covered() == note.observed() and note.implied().is_empty()
  expect "{parse("L [i3]!c...!p2 R !C")}" == "L [i3] !c ... !p2 R !C"
}

test "a ! is refused anywhere else" {
  code = each("!", "! p1", "!,p1", "!!p1", "p1!", "i1!c", "p1-!p2", "!p1-!p2", "![p1]", "!...")
  expect refusal("L {code}").contains("a ! goes directly before a tooth or a range")
  expect refusal(each("L [!p1]", "L [p1 !p2]", "L [p1!]")).starts_with("a ! can't be in brackets")
  expect refusal(each("!L p1", "L!p1", "!p1"))
    == "a note starts with its side: L, R, or ? if it isn't known"
  expect refusal("L p1 !R p1").contains("isn't a tooth")
}

test "an absent tooth counts as a mention" {
  text = each("L p3-m1 !p4", "L !p4 p3-m1", "L !p4 !p4", "L [p4] !p4", "L !p3-m1 R p4 L p4")
  expect refusal(text) == "L p4 is noted twice"
}

test "a ? stands for a side that isn't known, and is set apart as an L is" {
  note = parse(each("? [p2] p3-m1 !m2", "?[p2]p3-m1 !m2", " ?, [p2] p3-m1 !m2"))
  expect "{note}" == "? [p2] p3 p4 m1 !m2" and note.is_unsided()
  expect listed(note.observed()) == "? p2, ? p3, ? m1"
  expect listed(note.implied()) == "? p4" and listed(note.absent()) == "? m2"
  expect "{parse(each("? ...", "?...", "?…"))}" == "? ..."
  expect not parse(each("L p3", "R ...", "L p3 R p3")).is_unsided()
}

test "a ? is refused anywhere else" {
  text = each("? p3 L p4", "L p3 ? p4", "? p3 ? p4", "? ... R ...", "L ... ? ...", "L p3 ?")
  expect refusal(text).starts_with("a ? stands for the side of a whole note")
  expect refusal(each("?", "? L p3", "? ? p3"))
    == "nothing follows ?: for bone with no teeth, write ? ..."
  expect refusal(each("?p3", "L? p3", "?L p3", "?? p3", "?!p3", "p3 ?"))
    .starts_with("a note starts with its side")
  expect refusal(each("L p3?", "L ?p3", "? p3?", "L [p3?]", "L !?")).contains("isn't a tooth")
  expect refusal("? p3-m1 [p4]") == "? p4 is noted twice"
}

table Piece | text: Str {
  left      | " L "
  right     | " R "
  unknown   | " ? "
  open      | "["
  close     | "]"
  gap       | "..."
  dash      | "-"
  canine    | " c"
  premolar  | " p3"
  molar     | " m1"
  upper     | " P3"
  range     | " p2-4"
  long      | " i3-m2"
  absent    | " !p3"
  long_gap  | " !i3-p1"
  stray     | "!"
}

// The matching rules count teeth, so they rely on a note having no place twice.
test "a note that's accepted has no place twice, and its expansion reads back" (
  pieces: List<Piece>,
) {
  note = parse("L ..." + pieces.map(piece => piece.text).join("")) catch _ { return }
  noted = note.covered() + note.absent()
  expect Set.of(noted).size == noted.size
  expect parse("{note}").absent() == note.absent()
  expect parse("{note}").observed() == note.covered()
}

test "a note is read or refused with a ? as it is with an L, unless it has a second side" (
  pieces: List<Piece>,
) {
  is_side = pieces.map(piece => piece is :left | :right | :unknown)
  rest = pieces.map(piece => piece.text).join("")
  if is_side.has(true) {
    expect refusal("? {rest}") != "accepted"
  } else {
    expect refusal("? {rest}") == refusal("L {rest}").replace("L", "?")
  }
}

test "a made-up note has the observed, implied and absent teeth that it was written from" {
  has_gaps = each(false, true)
  var rng = random.new(5)
  for _ in 0..500 {
    for piece in digs.draw(edit rng, has_gaps).pieces {
      note = parse(piece.text)
      expect Set.of(note.observed().map(place => "{place}")) == digs.names_of(piece.seen)
      expect Set.of(note.implied().map(place => "{place}")) == digs.names_of(piece.implied)
      expect Set.of(note.absent().map(place => "{place}")) == digs.names_of(piece.absent)
    }
  }
}
