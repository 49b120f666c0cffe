import random
import ./tooth { Jaw, Kind, Tooth }

const dog = "3.1.4.2/3.1.4.3"
const cat = "3.1.3.1/3.1.2.1"
const human = "2.1.2.3/2.1.2.3"
const opossum = "5.1.3.4/4.1.3.4"

fn evidence(reference: Str, shorthand: Str) -> Text {
  candidate = animal.parse("animal", reference)
  seen = note.parse(shorthand).observed()
  places = evidence_against(candidate, seen)
  expect fits(candidate, seen) == places.is_empty()
  places.map(place => "{place}").join(", ")
}

test "a formula excludes by how many teeth were seen, and not by their numbers" {
  expect evidence(cat, each("L p4", "L p3-4", "L p1")) == ""
  expect evidence(cat, "L c p2-4 m1") == "L p2, L p3, L p4"
  expect evidence(human, "R i2-3") == ""
  expect evidence(human, "R i1-3") == "R i1, R i2, R i3"
  expect evidence("1.0.1.3/1.0.1.3", "L i1 c") == "L c"
}

test "a molar's number says how many molars there were" {
  expect evidence(dog, "L m3") == ""
  expect evidence(dog, "L M1-3") == "L M3"
}

test "a tooth list excludes by number, even for molars" {
  expect evidence("{cat} p3-4", "L p2 p4") == "L p2"
  expect evidence("{opossum} m2-5", "L m5") == ""
  expect evidence("{opossum} m2-5", "L m1") == "L m1"
}

test "a jaw that the reference doesn't describe excludes nothing" {
  expect evidence("i1 p4 m1-3", "L I1-3 C") == ""
  expect evidence("i1 p4 m1-3", "L c") == "L c"
}

test "an empty socket counts as a tooth" {
  expect evidence(cat, each("L [p2] p3-4", "L [p2-4]")) == "L p2, L p3, L p4"
  expect evidence(cat, "L [m2]") == "L m2"
}

test "what's broken off or left out is unknown" {
  expect evidence(each(dog, cat, human), each("L ...", "L c ... m1", "L c m1")) == ""
}

test "the two sides and the two jaws are counted apart" {
  expect evidence(cat, each("L p3-4 R p3-4", "L p3-4 R p1-2", "L p3-4 P2-4")) == ""
}

test "a whole row written as one range doesn't exclude its own animal" {
  expect evidence(each(human, "{human} i1-2 p3-4"), "L i1-m3") == ""
  expect evidence(each(cat, "{cat} p3-4"), "L c-m1") == ""
  expect evidence(each(opossum, "{opossum} p1-3"), "L p1-m4") == ""
}

// The reference is written from a made-up mouth, so nothing here depends on the matching rules.
test "no piece of a mouth excludes the animal that it came from" (
  drawn: List<Tooth>,
  kept: List<Bool>,
  has_list: Bool,
) {
  var mouth = List<Tooth>()
  for each in drawn {
    molars = mouth.count(other => other.jaw == each.jaw and other.kind == :molar)
    number = match each.kind {
      :canine => 1
      :molar => min(molars + 1, 9)
      :incisor | :premolar => each.number
    }

    mouth.push_unique(Tooth { ..each, number })
  }

  formula = Jaw.all
    .map(jaw => {
      Kind.all.map(kind => "{mouth.count(each => each.jaw == jaw and each.kind == kind)}").join(".")
    })
    .join("/")
  list = if has_list { mouth.map(each => "{each}").join(" ") } else { "" }
  var piece = "..."
  for at, each in mouth {
    if kept.get(at) else true { piece += " {each}" }
  }

  expect evidence("{formula} {list}", "L {piece} R {piece}") == ""
}

// A reference that's refused excludes nothing.
fn is_excluded_by(reference: Str, teeth: Str) -> Bool {
  _ = animal.parse("animal", reference) catch _ { return false }
  evidence(reference, "L {teeth}") != ""
}

fn in_jaw(jaw: Jaw, codes: Str) -> Text {
  if jaw == :upper { codes.upper_ascii() } else { codes }
}

test "no textbook formula of three or four kinds excludes its own animal" {
  (jaw, other_jaw) = each((Jaw.upper, Jaw.lower), (Jaw.lower, Jaw.upper))
  beside = in_jaw(other_jaw, each("", "i1 m1", "i1-3 c p1-4 m1-3"))
  counts = [each(0..=5), each(0..=1), each(0..=4), each(0..=4)]
  kinds = Kind.all.filter(kind => counts[Int(kind)] > 0)
  if kinds.size < 3 { return }

  textbook = kinds.map(kind => "{kind.letter}{counts[Int(kind)]}").join(" ")
  own_teeth = kinds.map(kind => "{kind.letter}1-{counts[Int(kind)]}").join(" ")
  expect not is_excluded_by("{in_jaw(jaw, textbook)} {beside}", in_jaw(jaw, own_teeth))
}

test "no list whose formula was left off excludes its animal by its own molars" {
  (formula, others, molars) = each(
    (cat, "I1-3 C P2-4 i1-3 c p3-4", "M1 m1"),
    (opossum, "I1-5 C P1-3 i1-4 c p1-3", "M1-4 m1-4"),
  )
  kinds = tooth.words_of("{others} {molars}")
  for chosen in 0..(1 << kinds.size) {
    var list = ""
    for at, kind in kinds {
      if (chosen >> at) % 2 == 1 { list += " {kind}" }
    }

    expect evidence(formula + list, "L {others} {molars}") == ""
    expect not is_excluded_by(list, molars)
  }
}

// Each kind is a run of numbers that may start anywhere, as a cat's p3-4 does.
fn draw_row(edit rng: random.Rng, jaw: Jaw) -> List<Tooth> {
  var row = List<Tooth>()
  for kind in Kind.all {
    (first, count) = if kind == :canine {
      (1, rng.below(2))
    } else {
      (1 + rng.below(4), rng.below(6))
    }

    for number in first..first + count { row.push(Tooth { jaw, kind, number }) }
  }

  row
}

test "a list of ranges is refused, or stands for just the teeth that it was written from" {
  var rng = random.new(8), accepted = 0
  for _ in 0..2000 {
    jaw = Jaw.all[rng.below(2)]
    row = draw_row(edit rng, jaw)
    var list = "", rest = row[..]
    while not rest.is_empty() {
      last = rng.below(rest.size)
      list += " {rest[0]}-{rest[last]}"
      rest = rest[last + 1..]
    }

    reference = animal.parse("animal", list) catch _ { continue }
    accepted += 1
    for place in note.parse("L " + in_jaw(jaw, "i1-9 c p1-9 m1-9")).observed() {
      expect fits(reference, [place]) == row.has(place.tooth)
    }
  }

  expect accepted > 100
}

fn missed(reference: Str, shorthand: Str) -> Text {
  places = absences_against(animal.parse("animal", reference), note.parse(shorthand).absent())
  places.map(place => "{place}").join(", ")
}

test "absences exclude when they leave one side fewer places than the least count" {
  expect missed(cat, each("L !p1-2", "L !p3-4", "L !p1-2 R !p3-4", "L !p1-2 !p5-9")) == ""
  expect missed(cat, "L !p1-3 !p5 R !p1") == "L p1, L p2, L p3"
  expect missed("{cat} p3-4", "L !p1-3") == "L p3"
  expect missed(opossum, "L !i4-5") == "L i4"
  expect missed("3.0-1.3-4.3/3.0-1.3.3 P1-4", "L !C-P1 R !P4") == ""
}

test "a count may have more places than the usual row, but no more than a note can name" {
  expect missed("3.1.4.2/3.1.3-9.3", "L !p1-6") == ""
  expect missed("3.1.4.2/3.1.8-9.3", "L !p8-9") == "L p8, L p9"
  count = each("3-12", "12-13", "1-9999999999")
  expect missed("3.1.4.2/3.1.{count}.3", "L !p1-9") fails tooth.Mistake { .. }
}

test "molars are lost from the back" {
  expect missed("2.1.2.2-3/2.1.2.2-3", "L !m1 !m3 R !m3") == "L m1"
  expect missed("2.1.2.2-3/2.1.2.2-3 m4 m3 m2", "L !m1-4") == "L m2, L m3"
}

test "a jaw that the reference doesn't describe may lack anything" {
  expect missed("i1 p4 m1-3", "L !I1-M3 !c") == ""
}

fn numbers_in(bits: Int) -> List<Int> {
  [1, 2, 3, 4, 5].filter(number => (bits >> (number - 1)) % 2 == 1)
}

// This tries each row that the animal could have, so it doesn't count places as the rules do.
test "absences exclude an animal just when each of its possible rows has one of those teeth" {
  kind = each(Kind.incisor, Kind.premolar, Kind.molar)
  list = each(0..32)
  listed = numbers_in(list)
  for most in 0..=5 {
    if list > 0 and most != listed.size { continue }
    places = if list > 0 { copy listed } else { numbers_in((1 << max(most, kind.usual_count)) - 1) }
    for least in 0..=most {
      counts = Kind.all.map(other => if other == kind { "{least}-{most}" } else { "0" }).join(".")
      reference = "0.0.0.0/{counts} " + listed.map(number => "{kind.letter}{number}").join(" ")
      rows = List.filled_by(32, bits => numbers_in(bits)).filter(row => {
        least <= row.size <= most
          and row.all(number => places.has(number))
          and (kind != :molar or row == places.first_items(row.size))
      })

      for gap_bits in 0..32 {
        gaps = numbers_in(gap_bits)
        shorthand = "L ... " + gaps.map(number => "!{kind.letter}{number}").join(" ")
        expect (missed(reference, shorthand) == "")
          == rows.any(row => not row.any(n => gaps.has(n)))
      }
    }
  }
}
