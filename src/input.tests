fn fragments_in(contents: [u8]) -> List<Text> {
  fragments = read_fragments(contents) catch e {
    return e.lines.map(line => "{line.number}: {line.message}")
  }

  fragments.map(fragment => "{fragment.label} = {fragment.note}")
}

test "a fragment has a label, or else its line's number" {
  expect fragments_in("# Trench 2\n\n bag 7 : L p3-4\nR m1\n#12: L c")
    == ["bag 7 = L p3 p4", "line 4 = R m1", "#12 = L c"]
  expect fragments_in(each("", "\n \n", "#\n## Finds: none\n")).is_empty()
}

test "a file from a word processor is read" {
  expect fragments_in("\u{feff}Süd\t1: L\u{a0}p3–4\r\nB:\tR c\r\n")
    == ["Süd 1 = L p3 p4", "B = R c"]
}

test "every bad line is reported" {
  expect fragments_in("A: L p3\nB: p3\n: L c\nA: R p3\nC: L c D: L c\n") == [
    "2: a note starts with its side, L or R",
    "3: there's no name before the colon",
    "4: the name \"A\" is already used on line 1",
    "5: \"D:\" isn't a tooth such as p3, or a range such as p3-m1",
  ]
}

test "what isn't plain text is refused" {
  expect fragments_in([0xff, ':']) == ["1: the line isn't UTF-8"]
  expect fragments_in(each("# Finds\rA: L c\r", "\u{1b}[2J: L c"))
    == ["1: the line has a control character"]
}

test "an animal needs a name" {
  animals = read_animals("red fox: 3.1.4.2/3.1.4.3\nbeaver: i1 p4-m3\n")
  expect animals.map(each => each.name) == ["red fox", "beaver"]

  message = "an animal starts with its name and a colon, as in dog: 3.1.4.2/3.1.4.3"
  expect read_animals("\ndog 3.1.4.2/3.1.4.3") fails BadLines {
    lines: [BadLine { number: 2, message }],
  }
}
