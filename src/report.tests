import random
import ./dig_inputs { animals_file, fragments_file }
import ./digs { Spot }

fn lines_on(shorthand: Str, references: Str) -> List<Text> {
  fragment = Fragment { label: "A", note: note.parse(shorthand) }
  on_fragment(fragment, input.read_animals(references)).lines().map(line => "{line}")
}

test "each exclusion names the teeth, and what the animal has instead" {
  references = """
    dog: 3.1.4.2/3.1.4.3
    lynx: 3.1.2.1/3.1.2.1
    cat: 3.1.3.1/3.1.2.1 p3-4
    beaver: i1 p4 m1-3
    mouse: 1.0.0.3/1.0.0.3
    """
  expect lines_on("L [p2] p3-4 ... m2 R c", references) == [
    "A: L [p2] p3 p4 ... m2 R c",
    "  possible: dog",
    "  excluded: lynx, by L [p2] p3 p4 (it has at most 2 lower premolars)"
      + " and L m2 (it has at most 1 lower molar)",
    "  excluded: cat, by L [p2] (its lower premolars are p3 p4)"
      + " and L m2 (it has at most 1 lower molar)",
    "  excluded: beaver, by L [p2] p3 (its only lower premolar is p4)"
      + " and R c (it has no lower canines)",
    "  excluded: mouse, by L [p2] p3 p4 (it has no lower premolars)"
      + " and R c (it has no lower canines)",
  ]
}

test "an implied tooth gives a caution, and never an exclusion" {
  expect lines_on("R p3-m1", "dog: 3.1.4.2/3.1.4.3\nopossum: 5.1.3.4/4.1.3.4 p1-3") == [
    "A: R p3 p4 m1",
    "  implied by a range: R p4",
    "  possible: dog, opossum",
    "  caution: if the implied teeth are there, opossum is excluded"
      + " by R p4 (its lower premolars are p1 p2 p3)",
  ]
}

test "a fragment may match nothing" {
  expect lines_on("L M3 R [M3]", "dog: 3.1.4.2/3.1.4.3") == [
    "A: L M3 R [M3]",
    "  possible: none of the reference animals",
    "  excluded: dog, by L M3 R [M3] (it has at most 2 upper molars)",
  ]
}

test "absent teeth come after present ones, kind by kind in the note's order" {
  expect lines_on("L !m1 !p4 p1 R c !p4 !M1", "beaver: i1 p4 m1-3 M1-2")[2]
    == "  excluded: beaver, by L p1 (its only lower premolar is p4)"
      + " and R c (it has no lower canines) and L !m1 (its lower molars are m1 m2 m3)"
      + " and L !p4 R !p4 (its only lower premolar is p4) and R !M1 (its upper molars are M1 M2)"
}

test "a listed count varies only if its ends differ" {
  expect lines_on("L !p3-4", "a: 3.1.3.1/3.1.2-2.1 p3-4\nb: 3.1.3.1/3.1.1-2.1 p3-4")[2..] == [
    "  excluded: a, by L !p3 !p4 (its lower premolars are p3 p4)",
    "  excluded: b, by L !p3 !p4 (it has at least 1 lower premolar)",
  ]
}

test "an animal that an absence excludes gets no caution" {
  expect lines_on("R !c p3-m1", "opossum: 5.1.3.4/4.1.3.4 p1-3") == [
    "A: R !c p3 p4 m1",
    "  implied by a range: R p4",
    "  possible: none of the reference animals",
    "  excluded: opossum, by R !c (it has at least 1 lower canine)",
  ]
}

// The places that a line's reasons name, in any order. What's in parentheses is the animal's.
fn named_in(line: Str) -> Set<Text> {
  var named = Set<Text>(), side = "", is_aside = false
  for word in (line.cut_text(" by ").1 else panic("a reason follows")).words() {
    if word.starts_with("(") or is_aside {
      is_aside = not word.ends_with(")")
    } else if word == "L" or word == "R" {
      side = word
    } else if word != "and" {
      named.add("{side} {word.trim_prefix("[").trim_suffix("]")}")
    }
  }

  named
}

fn objections(species: digs.Species, seen: [Spot]) -> Set<Text> {
  digs.names_of(seen.filter(spot => species.objects_to(spot, seen)))
}

fn missed_by(species: digs.Species, absent: [Spot]) -> List<Text> {
  absent.filter(spot => species.misses(spot, absent)).map(spot => "{spot.side} !{spot.code()}")
}

test "the printed matches, cautions and reasons agree with a model, over the whole mouth" {
  has_gaps = each(false, true)
  var rng = random.new(3), exclusions = 0, cautions = 0, by_absence = 0
  for _ in 0..if has_gaps { 1500 } else { 500 } {
    dig = digs.draw(edit rng, has_gaps)
    references = animals_file(dig)
    for piece in dig.pieces {
      lines = lines_on(piece.text, references)
      var possible = List<Text>()
      for at, species in dig.species {
        missed = missed_by(species, piece.absent)
        if not missed.is_empty() { by_absence += 1 }
        evidence = objections(species, piece.seen).union(Set.of(missed))
        excluded = lines.filter(line => line.starts_with("  excluded: s{at}, "))
        cautioned = lines.filter(line => line.contains(" are there, s{at} is excluded "))
        if not evidence.is_empty() {
          expect excluded.map(line => named_in(line)) == [evidence] and cautioned.is_empty()
          exclusions += 1
          continue
        }

        possible.push("s{at}")
        doubts = objections(species, piece.seen + piece.implied)
        expect excluded.is_empty() and cautioned.is_empty() == doubts.is_empty()
        expect cautioned.all(line => named_in(line) == doubts)
        cautions += cautioned.size
      }

      names = if possible.is_empty() {
        "none of the reference animals"
      } else {
        possible.join(", ")
      }

      expect lines.has("  possible: {names}")
    }
  }

  expect exclusions > 500 and cautions > 50 and (by_absence > 500) == has_gaps
}

test "a possible animal is said not to have been compared in just the jaws that it wasn't" {
  (has_gaps, has_unsided) = (each(false, true), each(false, true))
  var rng = random.new(13), both_jaws = 0, before_cautions = 0
  for _ in 0..1000 {
    dig = digs.draw(edit rng, has_gaps, has_unsided)
    positions = List.filled_by(dig.species.size, at => at)
    references = animals_file(dig)
    for piece in dig.pieces {
      var expected = List<Text>()
      for (jaw, letters) in [("upper", "ICPM"), ("lower", "icpm")] {
        noted = (piece.seen + piece.absent).filter(spot => letters.contains(spot.letter))
        names = positions
          .filter(at => dig.species[at].matches(piece.seen, piece.absent))
          .filter(at => noted.any(spot => not dig.species[at].least.has(spot.letter)))
          .map(at => "s{at}")
        if names.is_empty() { continue }
        expected.push("  {jaw} teeth not listed, so not compared: {names.join(", ")}")
      }

      lines = lines_on(piece.text, references)
      possible = lines.find_where(line => line.starts_with("  possible: ")) else panic("it's there")
      expect lines[possible + 1..].first_items(expected.size) == expected
      expect lines.count(line => line.contains("not compared")) == expected.size
      if expected.size == 2 { both_jaws += 1 }
      if lines.any(line => line.starts_with("  caution: ")) { before_cautions += expected.size }
    }
  }

  expect both_jaws > 10 and before_cautions > 0
}

test "a fragment's lines with a ? are those with an L or an R, but for that mark" {
  has_gaps = each(false, true)
  var rng = random.new(10)
  for _ in 0..500 {
    dig = digs.draw(edit rng, has_gaps)
    references = animals_file(dig)
    for piece in dig.pieces.filter(piece => not piece.text.contains("R")) {
      codes = piece.text.replace("L", "")
      unsided = lines_on("?{codes}", references)
      for side in ["L", "R"] {
        expect unsided == lines_on("{side}{codes}", references).map(line => line.replace(side, "?"))
      }
    }
  }
}

fn count_of(notes: Str, references: Str = "") -> Text {
  fragments = input.read_fragments(notes)
  count = census.of(fragments.map(fragment => fragment.note), input.read_animals(references))
  on_count(count, fragments)
}

test "the count names the tooth that it rests on" {
  expect count_of("A: L p4-m1\nB: R m1\nC: L [m1] m2")
    == "Minimum number of animals: 2\n  most repeated tooth: L m1 in A, C\n"
}

test "any bone at all is one animal, and no bone is none" {
  expect count_of(each("L ...", "L m1\nR m1"))
    == "Minimum number of animals: 1\n  no tooth is repeated on the same side\n"
  expect count_of("").starts_with("Minimum number of animals: 0\n")
}

const dog_and_human = "dog: 3.1.4.2/3.1.4.3\nhuman: 2.1.2.3/2.1.2.3"

test "the count says when different species raise it" {
  expect count_of("A: L p1-3\nB: L p2-4\nC: R M3", dog_and_human).lines() == [
    "Minimum number of animals: 3",
    "  most repeated tooth: L p2 in A, B",
    "  these have no possible match in common, so they add up:",
    "    2 for L p2 in A, B",
    "    1 for R M3 in C",
  ]
}

// Reads the end of a line such as "2 for L p2 in 0, 3", where the labels are positions in the dig.
fn holders_in(line: Str, after: Str, dig: digs.Dig) -> List<digs.Piece> {
  (place, labels) = (line.cut_text(after).1 else panic("a repeat follows")).cut_text(" in ")
  positions = tooth.words_of(labels else panic("it has holders"))
  expect Set.of(positions).size == positions.size
  holders = positions.map(label => dig.pieces[label.to_int() else panic("a label is a number")])
  expect not place.contains("?")
  expect holders.all(piece => digs.names_of(piece.seen + piece.implied).has(place))
  holders
}

fn copies_in(piece: digs.Piece, code: Str) -> Int {
  (piece.seen + piece.implied).count(spot => spot.code() == code)
}

// The animals that the tooth with the most copies on all sides needs, and the line that names it.
fn most_copied(dig: digs.Dig) -> (Int, Text) {
  lefts = digs.every_spot().filter(spot => spot.side == "L")
  var most = 0, line = ""
  for from_front in 0..28 {
    for code in [lefts[from_front].code(), lefts[28 + from_front].code()] {
      copies = dig.pieces.sum(piece => copies_in(piece, code))
      if copies <= most { continue }
      most = copies
      labels = List
        .filled_by(dig.pieces.size, at => at)
        .filter(at => copies_in(dig.pieces[at], code) > 0)
        .map(at => "{at}")
      line = "  most repeated tooth: {code} in {labels.join(", ")}"
        + " ({copies} copies need {(copies + 1) / 2} animals)"
    }
  }

  ((most + 1) / 2, line)
}

test "the repeats that are printed under the minimum agree with a model" (seed: u32) {
  var rng = random.new(seed)
  for round in 0..60 {
    has_gaps = round is 20..=39 | 50..=59
    dig = digs.draw(edit rng, has_gaps, has_unsided: round >= 40)
    report = count_of(fragments_file(dig), animals_file(dig))
    lines = report.lines()
    spots =
      dig.pieces.flat_map(piece => piece.seen + piece.implied).filter(spot => spot.side != "?")
    most = spots.map(spot => spots.count(other => other == spot)).max() else 0
    (by_copies, copies_line) = most_copied(dig)
    if by_copies > 1 and by_copies > most {
      expect lines[1] == copies_line
    } else if most > 1 {
      expect holders_in(lines[1], "  most repeated tooth: ", dig).size == most
    } else if dig.pieces.any(piece => piece.text.starts_with("?")) {
      expect lines[1] == "  no tooth is repeated on a known side"
    } else {
      expect lines[1] == "  no tooth is repeated on the same side"
    }

    added = lines.filter(line => line.starts_with("    "))
    groups = added.map(line => holders_in(line, " for ", dig))
    for at, line in added { expect line.starts_with("    {groups[at].size} for ") }
    expect groups.is_empty() or groups.flatten().size > max(most, by_copies)

    shown = max(max(most, by_copies), groups.flatten().size)
    minimum = lines[0].trim_prefix("Minimum number of animals: ").to_int() else panic("it's exact")
    expect shown <= minimum
    expect report.contains("any fewer") == (minimum > max(shown, 1))
    expect groups.flatten()
      .all(piece => dig.species.any(each => each.matches(piece.seen, piece.absent)))
    for species in dig.species {
      expect groups.count(group => group.any(piece => species.matches(piece.seen, piece.absent)))
        <= 1
    }
  }
}

const triangle = "L p2-3\nL p3-4\nL p2 ... p4"

test "the count says when the search raises it" {
  expect count_of(triangle).lines() == [
    "Minimum number of animals: 3",
    "  most repeated tooth: L p2 in line 1, line 3",
    "  any fewer would give an animal the same tooth twice, or teeth that exclude its species",
  ]
}

test "any absence in the dig changes what the search is said to have ruled out" {
  expect count_of("{triangle}\nR !C").lines()[2]
    == "  any fewer would give an animal the same tooth twice, a tooth where it has none,"
      + " or teeth that exclude its species"
  expect count_of("{triangle}\nwow!: R C") == count_of(triangle)
}

test "a tooth's copies on all sides are named just when they need more animals than one side's" {
  expect count_of("? m1\n? m1\n? m1").lines() == [
    "Minimum number of animals: 2",
    "  most repeated tooth: m1 in line 1, line 2, line 3 (3 copies need 2 animals)",
  ]
  expect count_of(each("? m1\n? m1", "? m1\nL m1", "? ...", "? !m1\n? !m1\n? !m1")).lines()
    == ["Minimum number of animals: 1", "  no tooth is repeated on a known side"]
  expect count_of("A: L m1\nB: ? m1\nC: L m1\nD: ? m1").lines()
    == ["Minimum number of animals: 2", "  most repeated tooth: L m1 in A, C"]
  expect count_of("A: L m1\nB: L m1\nC: ? m1\nD: ? m1\nE: ? m1").lines() == [
    "Minimum number of animals: 3",
    "  most repeated tooth: m1 in A, B, C, D, E (5 copies need 3 animals)",
  ]
}

test "the tooth with the most copies is named, and in a tie the frontmost and then the upper" {
  expect count_of("A: ? p3 m1\nB: ? p3 m1\nC: ? p3 m1\nD: ? m1").lines()[1]
    == "  most repeated tooth: m1 in A, B, C, D (4 copies need 2 animals)"
  (teeth, named) = each(("M1 p4", "p4"), ("M2 m1", "m1"), ("m1 M1", "M1"), ("P1 c", "c"))
  expect count_of("A: ? {teeth}\nB: L {teeth} R {teeth}").lines()[1]
    == "  most repeated tooth: {named} in A, B (3 copies need 2 animals)"
}

test "species and the search are still named when they show more than a tooth's copies" {
  notes = "A: L p1-3\nB: R M3\nC: R m4\nD: ? c\nE: ? c\nF: ? c"
  references = "{dog_and_human}\nodd: 1.1.1.1/1.1.1.4"
  report = count_of(notes, references)
  lines = report.lines()
  expect lines[..3] == [
    "Minimum number of animals: 3",
    "  most repeated tooth: c in D, E, F (3 copies need 2 animals)",
    "  these have no possible match in common, so they add up:",
  ]
  expect lines.size == 6

  raised = count_of("{notes}\nG: L !p1 R !M3 !m4", references)
  expect raised.lines()[0] == "Minimum number of animals: 4" and raised.lines()[1..6] == lines[1..]
  expect raised.lines()[6].starts_with("  any fewer ")
}

test "the count says when the search gave up" {
  fragments = input.read_fragments(triangle)
  count = census.of(fragments.map(fragment => fragment.note), [], max_tries: 0)
  expect on_count(count, fragments).lines() == [
    "Minimum number of animals: at least 2",
    "  most repeated tooth: L p2 in line 1, line 3",
    "  3 would be enough, and there are too many ways to try with fewer",
  ]
}
