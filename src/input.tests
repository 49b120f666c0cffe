fn fragments_in(contents: [u8]) -> List<Text> {
  fragments = read_fragments(contents) catch e {
    return e.lines.map(line => "{line.number}: {line.message}")
  }

  fragments.map(fragment => "{fragment.label} = {fragment.note}")
}

test "a fragment has a label, or else its line's number" {
  expect fragments_in("# Trench 2\n\n bag 7 : L p3-4\nR m1\n#12: L c")
    == ["bag 7 = L p3 p4", "line 4 = R m1", "#12 = L c"]
  expect fragments_in(each("", "\n \n", "#\n## Finds: none\n")).is_empty()
}

test "a label may look like a note, and a comment like a fragment" {
  expect fragments_in("L p3 J2: L p3\n# 12: L p3") == ["L p3 J2 = L p3"]
}

test "a file from a word processor is read" {
  expect fragments_in("\u{feff}Süd\t1: L\u{a0}p3–4\r\nB:\tR c\r\n")
    == ["Süd 1 = L p3 p4", "B = R c"]
}

test "every bad line is reported" {
  expect fragments_in("A: L p3\nB: p3\n: L c\nA: R p3\nC: L c D: L c\n") == [
    "2: a note starts with its side: L, R, or ? if it isn't known",
    "3: there's no name before the colon",
    "4: the name \"A\" is already used on line 1",
    "5: \"D:\" isn't a tooth such as p3, or a range such as p3-m1",
  ]
}

test "what isn't plain text is refused" {
  expect fragments_in([0xff, ':']) == ["1: the line isn't UTF-8"]
  expect fragments_in(each("# Finds\rA: L c\r", "\u{1b}[2J: L c"))
    == ["1: the line has a control character"]
}

test "a word processor's line break is refused" {
  expect fragments_in(each("# Trench 2\u{2028}A: L p3", "L p3\u{2029}B: L p3"))
    == ["1: the line has a break in it that isn't LF or CR LF"]
}

test "a comment may be set off by a wide or a narrow space" {
  expect fragments_in(each("#\u{202f}discarded: L c", "\u{3000}# discarded: L c")).is_empty()
}

// These are all of Unicode's White_Space characters.
const line_breaks = "\n\u{b}\u{c}\r\u{85}\u{2028}\u{2029}"

const spaces = "\t \u{a0}\u{1680}\u{2000}\u{2001}\u{2002}\u{2003}\u{2004}\u{2005}\u{2006}\u{2007}"
  + "\u{2008}\u{2009}\u{200a}\u{202f}\u{205f}\u{3000}"

test "no kind of line break hides a fragment" {
  (first, count) = each(("", 1), ("# Trench 2", 1), ("L p3", 2), ("A: L p3", 2))
  for line_break in line_breaks.chars {
    contents = "{first}{line_break}B: L p3"
    if line_break == '\n' {
      expect read_fragments(contents).size == count
    } else {
      expect read_fragments(contents) fails BadLines { .. }
    }
  }
}

test "every kind of space is read as a plain one" {
  plain = each(" ", "# A: L c", " # A: L c", " bag 7 : L p3 [ p4 ] ", " : L c", "A: L c\nA : L c")
  for space in spaces.chars {
    expect fragments_in(plain.replace(" ", "{space}")) == fragments_in(plain)
  }
}

fn animals_in(contents: [u8]) -> List<Text> {
  animals = read_animals(contents) catch e {
    return e.lines.map(line => "{line.number}: {line.message}")
  }

  animals.map(each => each.name)
}

const needs_a_space = "1: a comment needs a space after its #"

test "the only line with a # in front that's read is one whose number comes next" {
  (indent, marks) = (each("", "  ", "\t", "\u{3000}", "\u{feff}"), each("#", "##"))
  ascii = List.filled_by(95, at => Char(u8(32 + at)))
  for next in ascii + "éЖ１²\u{200b}{spaces}".char_list() {
    name = "{marks}{next}a"
    fragments = fragments_in("{indent}{name}: L p3")
    animals = animals_in("{indent}{name}: 3.1.4.2/3.1.4.3")
    if spaces.contains("{next}") {
      expect fragments.is_empty() and animals.is_empty()
    } else if marks == "#" and "0123456789".contains("{next}") {
      expect fragments == ["{name} = L p3"] and animals == [name]
    } else {
      expect fragments[0] == needs_a_space and animals[0] == needs_a_space
      expect next == ':' or (fragments.size == 1 and animals.size == 1)
    }
  }
}

test "a line that's refused for its # keeps any message about its teeth or counts" {
  description = each("I3 C1 P4 M2", "3.4.1.2/3.4.1.3", "3.1.3.1/3.1.2.1 p2-4", "3.1.4", "p34", "")
  [message] = animals_in("dog: {description}") else panic("the line has one mistake")
  expect animals_in("#dog: {description}") == [needs_a_space, message]
  expect animals_in("#Site 4") == [needs_a_space] and fragments_in("#L p3") == [needs_a_space]
}

test "an animal needs a name" {
  animals = read_animals("red fox: 3.1.4.2/3.1.4.3\nbeaver: i1 p4 m1-3\n")
  expect animals.map(each => each.name) == ["red fox", "beaver"]

  message = "an animal starts with its name and a colon, as in dog: 3.1.4.2/3.1.4.3"
  expect read_animals("\ndog 3.1.4.2/3.1.4.3") fails BadLines {
    lines: [BadLine { number: 2, message }],
  }
}

type Fate = read | ignored | refused

table Line   | text: Str     | fate: Fate {
  bare       | "L p3"        | :read
  broken     | "R ...\r"     | :read
  blank      | " \t"         | :ignored
  empty      | ""            | :ignored
  comment    | "# A: L p3"   | :ignored
  field_mark | "#L p3"       | :refused
  no_note    | "A:"          | :refused
  remark     | "L p3 # worn" | :refused
  milk_tooth | "L dp4"       | :refused
  lone_cr    | "# A\rL p3"   | :refused
}

test "each line is read or refused, unless it's blank or a comment" (lines: List<Line>) {
  var numbers = Map<Fate, List<Int>>()
  for at, line in lines { numbers.get_or_insert(line.fate, []).push(at + 1) }
  fragments = read_fragments(lines.map(line => line.text).join("\n")) catch e {
    expect numbers.get(:refused) == e.lines.map(line => line.number)
    return
  }

  expect not numbers.has(:refused)
  expect fragments.map(fragment => fragment.label)
    == (numbers.get(:read) else []).map(number => "line {number}")
}

fn with_stray(text: Str, stray: Str, at: Int) -> Text { "A: {text[..at]}{stray}{text[at..]}" }

test "a stray character is refused wherever it is in a description" {
  stray = each("?", "x", "*", "(", "#", ":", "é")
  shorthand = "L i2-3 c [p2] p3-m1 ... R [P2-3 M1], M2"
  for at in 0..=shorthand.size {
    expect read_fragments(with_stray(shorthand, stray, at)) fails BadLines { .. }
  }

  reference = "3.0-1.3.1/3.1.2.1 P2-4, p3 p4"
  for at in 0..=reference.size {
    expect read_animals(with_stray(reference, stray, at)) fails BadLines { .. }
  }

  expect read_fragments("A: {shorthand}").size == 1 and read_animals("A: {reference}").size == 1
}

test "a ! or a ? is refused wherever it is in a formula or a tooth list" {
  stray = each("!", "?", " ? ")
  reference = each("3.0-1.3.1/3.1.2.1 P2-4, p3 p4", "3.1.4.2/3.1.4.3", "i1 p4 m1-3")
  for at in 0..=reference.size {
    expect read_animals(with_stray(reference, stray, at)) fails BadLines { .. }
  }
}

test "a label, a name or a comment may have a !" {
  expect fragments_in("# Look!\n!J1: L !p1") == ["!J1 = L !p1"]
  expect read_animals("# Check!\ndog!: 3.1.4.2/3.1.4.3").map(each => each.name) == ["dog!"]
}

test "a label, a name or a comment may have a ?" {
  expect fragments_in("# ? p3\n?: L p1\nJ8?: ? p1\n? p2")
    == ["? = L p1", "J8? = ? p1", "line 4 = ? p2"]
  expect read_animals("# Dog?\ndog?: 3.1.4.2/3.1.4.3").map(each => each.name) == ["dog?"]
}
