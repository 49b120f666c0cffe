import ./note

// Each fragment is a note, and the positions of its possible matches.
fn separated(fragments: [(Str, List<Int>)]) -> Text {
  candidates = repeats.on_one_side(fragments.map(((text, _)) => note.parse(text).covered()))
  found = separate_repeats(candidates, fragments.map(((_, matches)) => matches))
  found.map(repeat => repeats.text_of(repeat)).join(" + ")
}

test "the repeats of different species add up" {
  expect separated([("L p1", [0]), ("L p1", [0, 1]), ("R M3", [2])])
    == "L p1 in [0, 1] + R M3 in [2]"
}

test "fragments with a match in common are never added together" {
  expect separated([("L p1", [0, 1]), ("L M3", [1, 2])]) == "L p1 in [0]"
}

test "a fragment that could be anything doesn't hide the different species" {
  expect separated([("L m1", [0, 1, 2]), ("L c", [0]), ("L p4", [1]), ("R c", [2])])
    == "L c in [1] + L p4 in [2] + R c in [3]"
}

test "a fragment that matches nothing isn't known to be another species" {
  expect separated([("L p1", [0]), ("L m4", [])]) == "L p1 in [0]"
  expect separated([("L m4", [])]) == ""
}
