import random
import ./dig_inputs { animals_of, notes_of }
import ./digs

fn bounds_of(notes: [Str], references: [Str], max_tries: Int = usual_max_tries) -> Bounds {
  animals = references.map(text => animal.parse("animal", text))
  of(notes.map(text => note.parse(text)), animals, max_tries).bounds
}

fn exactly(count: Int) -> Bounds { Bounds { at_least: count, at_most: count } }

const dog = "3.1.4.2/3.1.4.3"
const cat = "3.1.3.1/3.1.2.1"
const human = "2.1.2.3/2.1.2.3"
const deer = "0.1.3.3/3.1.3.3"

test "two halves that each fit a formula may be too much for one animal" {
  expect bounds_of(["L p1-2", "L p3-4"], [cat]) == exactly(2)
  expect bounds_of(["L p1-2", "L p3-4"], [cat, dog]) == exactly(1)
}

test "a fragment that matches nothing doesn't join two species into one" {
  expect bounds_of(["L p1-4", "R m4"], [dog, human]) == exactly(1)
  expect bounds_of(["L p1-4", "R m4", "L M3"], [dog, human]) == exactly(2)
}

test "an absence is another animal than a tooth in its place, even with no match" {
  references: List<Str> = if each(false, true) { [dog, human] } else { [] }
  expect bounds_of(["L !p4", each("L p4", "L [p4]", "L p3-m1")], references) == exactly(2)
  expect bounds_of(["L !p4", each("L !p4", "R p4", "L P4", "L p3 m1")], references) == exactly(1)
}

test "one animal's absences add up on each side, and one that's repeated counts once" {
  expect bounds_of(["L !p1", "L !p2", "L !p3"], [cat]) == exactly(2)
  expect bounds_of(["L !p1", "L !p1-2", "L !p2", "R !p3-4"], [cat]) == exactly(1)
}

test "the absences of a fragment that matches nothing exclude no species from the others" {
  expect bounds_of(["L !p1 m4", "L !p2-3"], [cat]) == exactly(1)
  expect bounds_of(["L !p1 m4", "L !p2-3", "L p1"], [cat]) == exactly(2)
}

test "a ring of five takes three animals" {
  expect bounds_of(["L i1 R i1", "L i1-2", "L i2-3", "L i3 R i3", "R i1-3"], [dog]) == exactly(3)
}

test "fragments from other jaws don't hide the exact count of a small dig" {
  // Six of these have a left P3, and `L C P2 P4` shares a tooth with each of them.
  notes: List<Str> = [
    "L P3-4 M1", "R M3", "R m3", "R I1-2", "L c p4 m1 m3", "R i2-3 c p1", "R m2-3", "R m2-3",
    "L i2 p3-4", "R I2 C M1", "L I3 C P2-3", "L C P2 P4", "L C P3 M1", "L P2-4 M1", "L C P3-4 M2",
    "L P2-4",
  ]
  expect bounds_of(notes, [dog, cat, human, deer]) == exactly(7)
}

test "left and right copies never count as two animals" (teeth: List<Tooth>, has_references: Bool) {
  var codes: List<Text> = ["..."]
  for each in teeth { codes.push_unique("{each}") }
  references: List<Str> = if has_references { [dog, cat, human, "{human} p3-4"] } else { [] }
  expect bounds_of(["L {codes.join(" ")}", "R {codes.join(" ")}"], references) == exactly(1)
}

test "a fragment with no known side goes on whichever side has room" {
  references: List<Str> = if each(false, true) { [dog, human] } else { [] }
  expect bounds_of(["? m1", each("L m1", "R m1", "? m1", "L !m1", "? !m1")], references)
    == exactly(1)
  expect bounds_of(["? m1", "L m1", "R m1"], references) == exactly(2)
  expect bounds_of(["? m1", each("L m1 R m1", "L m1 R !m1")], references) == exactly(2)
  expect bounds_of(["? m1", "? m1", "? m1"], references) == exactly(2)
  expect bounds_of(["? ..."], references) == exactly(1)
}

test "all of a fragment's teeth go on the same side" {
  expect bounds_of(["? p3-4", "L p3", "R p4"], [dog]) == exactly(2)
  expect bounds_of(["? p2-3", "? p3-4", "? p2 p4"], [dog]) == exactly(2)
}

test "teeth that are too many for one side may be on two" {
  expect bounds_of(["? p1-2", "? p3-4"], [cat]) == exactly(1)
  expect bounds_of(["? p1-2", "L p3", "R p4"], [cat]) == exactly(2)
  expect bounds_of(["? !p1-2", "L !p3", "R !p4"], [cat]) == exactly(2)
}

fn copies(count: Size, text: Str) -> List<Str> { List.filled(count, text) }

test "many copies of a tooth with no known side take half as many animals, with no search" {
  references: List<Str> = if each(false, true) { [dog, human] } else { [] }
  (others, count) = each(("? ...", 21), ("L m1", 26), ("R [m1]", 26), ("L m1 R m1", 31))
  notes = copies(41, "? m1") + copies(10, others)
  expect bounds_of(notes, references, max_tries: 0) == exactly(count)
}

test "each species has its own odd animal, and a side that's known still counts in full" {
  expect bounds_of(copies(21, "? p1-4") + copies(21, "? M3"), [dog, human]) == exactly(22)
  expect bounds_of(copies(21, "R p1-4") + copies(21, "? M3"), [dog, human]) == exactly(32)
}

test "fragments that can't share a side are counted, though no one tooth shows it" {
  expect bounds_of(copies(40, "? c") + copies(40, "? !c"), []) == exactly(21)
  expect bounds_of(["? p2-3", "? p3-4", "? p2 p4"].flat_map(text => copies(20, text)), [dog])
    == exactly(30)
  expect bounds_of(["? p3-4", "L p3", "R p4"].flat_map(text => copies(20, text)), [dog])
    == exactly(30)
}

// How many of the digs that were compared with a model reached each part of the count.
type Reached { raised_by_species: Int = 0, raised_by_search: Int = 0, gave_up: Int = 0 }

fn Reached.is_every_part(self) -> Bool {
  @raised_by_species > 20 and @raised_by_search > 20 and @gave_up > 20
}

// `fewest` is a model's answer.
fn expect_count(
  fewest: Int,
  notes: [Note],
  animals: [Animal],
  edit rng: random.Rng,
  edit reached: Reached,
) {
  count = of(notes, animals)
  expect count.bounds == exactly(fewest)
  if not count.by_species.is_empty() { reached.raised_by_species += 1 }
  if count.is_raised_by_search { reached.raised_by_search += 1 }

  // A search that is cut short still has the answer between its bounds.
  hurried = of(notes, animals, max_tries: rng.below(30)).bounds
  expect hurried.at_least <= fewest <= hurried.at_most
  if hurried.at_least < hurried.at_most { reached.gave_up += 1 }
}

// This is a slow model of a small world, which calls none of the program's rules. A piece is
// the teeth that it has, each written with its side, as in "L p1".
const places: List<Text> = ["L p1", "L p2", "L p3", "L p4", "L m1", "L m2", "R p1", "R p4", "R m2"]

table Species | reference: Str {
  two_and_one | "0.0.0.0/0.0.2.1"
  one_and_two | "0.0.0.0/0.0.1.2"
  front_teeth | "p1-2 m1-2"
  back_teeth  | "p3-4 m1"
  no_molars   | "0.0.0.0/0.0.4.0 p1-4"
}

fn Species.could_have(self, teeth: [Text]) -> Bool {
  premolars =
    max(teeth.count(code => code.starts_with("L p")), teeth.count(code => code.starts_with("R p")))
  lacks: List<Str> = match self {
    :two_and_one => ["m2"]
    :one_and_two => []
    :front_teeth => ["p3", "p4"]
    :back_teeth => ["p1", "p2", "m2"]
    :no_molars => ["m1", "m2"]
  }

  most = match self {
    :two_and_one => 2
    :one_and_two => 1
    else => 4
  }

  premolars <= most and not teeth.any(code => lacks.has(code[2..]))
}

fn is_one_animal_by_model(group: [List<Text>], known: [Species]) -> Bool {
  identified = group.filter(piece => known.any(each => each.could_have(piece))).flatten()
  Set.of(group.flatten()).size == group.flatten().size
    and (identified.is_empty() or known.any(each => each.could_have(identified)))
}

// Tries every set of the other pieces as the rest of the first piece's animal.
fn fewest_by_model(pieces: [List<Text>], known: [Species]) -> Int {
  if pieces.is_empty() { return 0 }
  var fewest = pieces.size
  for chosen in 0..(1 << (pieces.size - 1)) {
    var group: List<List<Text>> = [pieces[0]], rest = List<List<Text>>()
    for at, piece in pieces[1..] {
      if ((chosen >> at) & 1) == 1 { group.push(piece) } else { rest.push(piece) }
    }

    if is_one_animal_by_model(group, known) {
      fewest = min(fewest, 1 + fewest_by_model(rest, known))
    }
  }

  fewest
}

test "the count agrees with trying every way to group the fragments" {
  var rng = random.new(1), reached = Reached {}
  for _ in 0..1500 {
    known = Species.all.filter(_ => rng.below(2) == 0)
    pieces = List.filled_by(rng.below(8), _ => places.filter(_ => rng.below(4) == 0))
    notes = pieces.map(piece => note.parse("L ... {piece.join(" ")}"))
    animals = known.map(each => animal.parse(each.name, each.reference))
    expect_count(fewest_by_model(pieces, known), notes, animals, edit rng, edit reached)
  }

  expect reached.is_every_part()
}

test "two teeth are two animals only if they're the same tooth on the same side" {
  notes = digs.every_spot().map(spot => note.parse("{spot.side} {spot.code()}"))
  expect notes.size == 112
  for at, one in notes {
    for other_at, other in notes {
      expect of([one, other], []).bounds == exactly(if at == other_at { 2 } else { 1 })
    }
  }
}

test "the count agrees with trying every grouping, over the whole mouth" {
  has_gaps = each(false, true)
  var rng = random.new(2), reached = Reached {}, implied = 0
  for _ in 0..4000 {
    dig = digs.draw(edit rng, has_gaps)
    fewest = digs.fewest_animals(dig.pieces, dig.species)
    expect_count(fewest, notes_of(dig), animals_of(dig), edit rng, edit reached)
    if dig.pieces.any(piece => not piece.implied.is_empty()) { implied += 1 }
  }

  expect reached.is_every_part() and implied > 200
}

// Counts other notes against the dig's species.
fn bounds_with(texts: [Text], dig: digs.Dig) -> Bounds {
  of(texts.map(text => note.parse(text)), animals_of(dig)).bounds
}

test "the count agrees with trying every grouping and both sides of each ?" {
  has_gaps = each(false, true)
  var rng = random.new(11), reached = Reached {}, lower_than_left = 0, higher_than_without = 0
  for _ in 0..2000 {
    dig = digs.draw(edit rng, has_gaps, has_unsided: true)
    fewest = digs.fewest_animals(dig.pieces, dig.species)
    expect_count(fewest, notes_of(dig), animals_of(dig), edit rng, edit reached)

    // A made-up side can only raise the count, and leaving the pieces out can only lower it.
    texts = dig.pieces.map(piece => piece.text)
    as_left = bounds_with(texts.map(text => text.replace("?", "L")), dig).at_least
    without = bounds_with(texts.filter(text => not text.contains("?")), dig).at_least
    expect without <= fewest <= as_left
    if fewest < as_left { lower_than_left += 1 }
    if fewest > max(without, 1) { higher_than_without += 1 }
  }

  expect reached.raised_by_search > 20 and lower_than_left > 200 and higher_than_without > 200
}

test "a dig has the same count as one with both sides of every fragment" {
  has_gaps = each(false, true)
  var rng = random.new(4)
  for _ in 0..500 {
    dig = digs.draw(edit rng, has_gaps)
    lefts = dig.pieces.map(piece => piece.text).filter(text => not text.contains("R"))
    var both = lefts + lefts.map(text => text.replace("L", "R"))
    rng.shuffle(edit both)
    expect bounds_with(both, dig) == bounds_with(lefts, dig)
  }
}

table Mammal | formula: Str      | upper: Str         | lower: Str {
  wolf       | dog               | "I1-M2"            | "i1-m3"
  wildcat    | cat               | "I1-C P2-M1"       | "i1-c p3-m1"
  person     | human             | "I1-2 C P3-M3"     | "i1-2 c p3-m3"
  red_deer   | deer              | "C P2-M3"          | "i1-c p2-m3"
  beaver     | "1.0.1.3/1.0.1.3" | "I1 P4-M3"         | "i1 p4-m3"
  opossum    | "5.1.3.4/4.1.3.4" | "I1-5 C P1-3 M1-4" | "i1-4 c p1-3 m1-4"
}

fn mammals() -> List<Animal> {
  Mammal.all.map(each => animal.parse(each.name, each.formula))
}

// Up to six neighboring teeth from a real jaw, some of which may be broken off. With gaps, the
// places where it has no tooth count too, and get a !.
fn draw_find(edit rng: random.Rng, has_gaps: Bool) -> Note {
  mammal = Mammal.all[rng.below(Mammal.all.size)]
  (own, usual) = if rng.below(2) == 0 { (mammal.upper, "I1-M3") } else { (mammal.lower, "i1-m3") }
  teeth = note.parse("L {own}").covered()
  others = if has_gaps { note.parse("L {usual}").covered() } else { List<Place>() }
  row = Set.of(teeth + others).keys().sorted_by(place => place.tooth.position())
  codes = row[rng.below(row.size)..].first_items(1 + rng.below(6)).map(place => {
    if rng.below(6) == 0 {
      "..."
    } else if teeth.has(place) {
      "{place.tooth}"
    } else {
      "!{place.tooth}"
    }
  })

  find = note.parse("{["L", "R"][rng.below(2)]} {codes.join(" ")}")
  expect matching.possible_matches([animal.parse(mammal.name, mammal.formula)], find) == [0]
  find
}

test "digs of 30 pieces of real jaws get an exact count" {
  animals = mammals()
  var rng = random.new(7), raised_by_search = 0
  for _ in 0..500 {
    count = of(List.filled_by(30, _ => draw_find(edit rng, has_gaps: false)), animals)
    expect count.bounds.at_least == count.bounds.at_most
    if count.is_raised_by_search { raised_by_search += 1 }
  }

  expect raised_by_search > 20
}

test "digs of pieces of real jaws get an exact count, gaps included" {
  (size, rounds) = each((30, 500), (150, 40))
  animals = mammals()
  var rng = random.new(9)
  for _ in 0..rounds {
    count = of(List.filled_by(size, _ => draw_find(edit rng, has_gaps: true)), animals)
    expect count.bounds.at_least == count.bounds.at_most
  }
}

// Writes a ? for the side of about `percent` of the notes, each of which has just one.
fn with_sides_lost(edit rng: random.Rng, notes: [Note], percent: Int) -> List<Note> {
  notes.map(each => {
    text = "{each}"
    note.parse(if rng.below(100) < percent { "?{text[1..]}" } else { text })
  })
}

test "digs of 30 pieces of real jaws get an exact count, with some or all of their sides unknown" {
  (has_gaps, percent) = (each(false, true), each(20, 50, 100))
  animals = mammals()
  var rng = random.new(12)
  for _ in 0..100 {
    notes = List.filled_by(30, _ => draw_find(edit rng, has_gaps))
    count = of(with_sides_lost(edit rng, notes, percent), animals)
    expect count.bounds.at_least == count.bounds.at_most
    expect count.bounds.at_least <= of(notes, animals).bounds.at_most
  }
}
