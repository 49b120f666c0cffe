pub fn text_of(repeat: Repeat) -> Text {
  side = if repeat.sides is :one(only) { only.letter } else { "any" }
  "{side} {repeat.tooth} in {repeat.holders}"
}

fn most_in(notes: [Str]) -> Text {
  found = on_one_side(notes.map(text => note.parse(text).covered()))
  repeat = with_most_copies(found) else return "none"
  text_of(repeat)
}

test "the most repeated tooth is found, and a socket counts" {
  expect most_in(["L p3-4", "L c p3", "R p4", "L [p4] m1", "L p4"]) == "L p4 in [0, 3, 4]"
}

test "left and right copies aren't repeats, and nor are upper and lower ones" {
  expect most_in(["L m1", "R m1", "L M1", "R M1"]) == "L M1 in [2]"
  expect most_in(["L i1 R i1", "R i1"]) == "R i1 in [0, 1]"
}

test "a range takes up the places that it passes over, and a break doesn't" {
  expect most_in(["L p3-m1", "L p4"]) == "L p4 in [0, 1]"
  expect most_in(["L p3 ... m1", "L p4"]) == "L p3 in [0]"
}

test "an absent tooth is never a repeat" {
  expect most_in(["L !c p1", "L !c", "L c"]) == "L c in [2]"
  expect most_in(["L !i1-m3", "L !i1-m3"]) == "none"
}

test "a tie goes to a tooth that was seen" {
  expect most_in(["L i1-m1", "L c-m2"]) == "L c in [0, 1]"
}

expect most_in([]) == "none"
expect most_in(["L ...", "R ..."]) == "none"

test "a tooth's copies on any side take half as many animals, rounded up" {
  notes: List<Str> = ["L m1 R m1", "? m1-2", "R [m1]", "L p3-m1 R m2", "? !m1 M1"]
  found = on_all_sides(notes.map(text => note.parse(text).covered()))
  expect found.map(repeat => "{text_of(repeat)}: {repeat.animals()}")[2..]
    == ["any M1 in [4]: 1", "any m1 in [0, 1, 2, 3]: 3", "any m2 in [1, 3]: 1"]
}
