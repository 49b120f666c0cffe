fn refusal(text: Str) -> Text {
  _ = parse("animal", text) catch e { return e.message }
  "accepted"
}

test "a formula counts each kind, above and then below" {
  text = each("3.1.4.2/3.1.4.3", " 3.1.4.2 / 3.1.4.3 ", "3. 1. 4. 2/3. 1. 4. 3")
  expect parse("dog", text) == Animal {
    name: "dog",
    upper: [:counted(3, 3), :counted(1, 1), :counted(4, 4), :counted(2, 2)],
    lower: [:counted(3, 3), :counted(1, 1), :counted(4, 4), :counted(3, 3)],
  }
}

test "a count that varies keeps its least and its most" {
  horse = parse("horse", each("3.0-1.3-4.3/3.0-1.3.3", "3.0–1.3–4.3/3.0–1.3.3"))
  expect horse.upper == [:counted(3, 3), :counted(0, 1), :counted(3, 4), :counted(3, 3)]
  expect horse.lower == [:counted(3, 3), :counted(0, 1), :counted(3, 3), :counted(3, 3)]
  expect parse("horse", "3.0-1.3-4.3/3.0-1.3.3 P1-4").row(:upper, :premolar)
    == :listed(3, [1, 2, 3, 4])
}

test "a list beside a formula says which teeth it counts" {
  cat = parse("cat", each("3.1.3.1/3.1.2.1 P2-4 p3-4", "3.1.3.1/3.1.2.1, p4, p3, P2-4"))
  expect cat.row(:upper, :premolar) == :listed(3, [2, 3, 4])
  expect cat.row(:lower, :premolar) == :listed(2, [3, 4])
  expect cat.row(:lower, :incisor) == :counted(3, 3)
}

test "a list by itself is all of each jaw that it mentions" {
  beaver = parse("beaver", "i1 p4 m1-3")
  expect beaver.lower == [:listed(1, [1]), :listed(0, []), :listed(1, [4]), :listed(3, [1, 2, 3])]
  expect beaver.upper == [:unknown, :unknown, :unknown, :unknown]
}

test "what isn't a formula is refused" {
  text = each(
    "3.1.4.2",
    "3.1.4/3.1.4",
    "3.1.4.2.1/3.1.4.3",
    "3.1..2/3.1.4.3",
    "3.1.4.2/3.1.4.-3",
    "3.1.4-3.2/3.1.4.3",
    "3.1.4.2/3.1.4.3/1.1.1.1",
    "3.1.4.2/3.1.4.3 4",
    "３.1.4.2/3.1.4.3",
    "3.1.4.2/3.1.4.99999999999999999999",
  )
  expect refusal(text) == "\"{text}\" isn't a dental formula such as 3.1.4.2/3.1.4.3"
}

test "a list that disagrees with its formula is refused" {
  expect refusal("3.1.3.1/3.1.2.1 p2-4")
    == "the tooth list has 3 lower premolars, but the formula has 2"
  expect refusal("3.1.3.1/3.1.2.1 P4")
    == "the tooth list has 1 upper premolar, but the formula has 3"
}

test "a list that can't be understood is refused" {
  expect refusal(" ") == "an animal needs a dental formula or a tooth list"
  expect refusal(each("p3-4 m1 p4", "3.1.3.1/3.1.2.1 p3-m1 p4")) == "p4 is listed twice"
  expect refusal(each("p3 [p4]", "p3 3.1.3.1/3.1.2.1")).contains("isn't a tooth")
}

// Every jaw with none, one or two of each kind, and one canine at most, as its counts.
fn small_jaws() -> List<[Int; 4]> {
  List.filled_by(54, n => [n % 3, n / 3 % 2, n / 6 % 3, n / 18])
}

fn list_of(counts: [Int; 4]) -> Text {
  kinds = Kind.all.filter(kind => counts[Int(kind)] > 0)
  kinds.map(kind => "{kind.letter}1-{counts[Int(kind)]}").join(" ")
}

test "a list alone is refused just when a jaw has one tooth each of 3 or 4 kinds, or no molar" {
  for upper in small_jaws() {
    for lower in small_jaws() {
      list = "{list_of(upper).upper_ascii()} {list_of(lower)}"
      if [upper, lower].any(counts => counts.max() == 1 and counts.sum() >= 3) {
        expect refusal(list).contains("looks like a formula")
      } else if upper.sum() > 0 and upper[3] == 0 {
        expect refusal(list).contains("names no upper molar")
      } else if lower.sum() > 0 and lower[3] == 0 {
        expect refusal(list).contains("names no lower molar")
      } else if not list.is_blank() {
        expect refusal(list) == "accepted"
      }

      formula = [upper, lower].map(counts => counts.map(count => "{count}").join(".")).join("/")
      expect refusal("{formula} {list}") == "accepted"
    }
  }
}

test "a range in a list alone is refused just when it runs into another kind" {
  codes = ["i1", "i3", "i9", "c", "p1", "p4", "p9", "m1", "m3", "m9"]
  for at, first in codes {
    for last in codes[at..] {
      for range in ["{first}-{last}", "{first}–{last}", "{first}-{last}".upper_ascii()] {
        if first[0] == last[0] {
          molars = if first.starts_with("m") { "" } else { " M1 m1" }
          expect refusal(range + molars) == "accepted"
        } else {
          expect refusal(range).starts_with("\"{range}\" runs from one kind")
          expect refusal("I2 i2, {range}") == refusal(range)
        }
      }
    }
  }
}

test "a formula is refused just when it allows a jaw more than one canine" {
  (canines, most) =
    each(("0", 0), ("1", 1), ("0-1", 1), ("2", 2), ("0-2", 2), ("1–3", 3), ("10", 10))
  (jaw, formula) = each(("upper", "3.{canines}.4.2/3.1.4.3"), ("lower", "3.1.4.2/3.{canines}.4.3"))
  answer = refusal(formula + each("", " p1-4"))
  if most <= 1 {
    expect answer == "accepted"
  } else {
    expect answer.starts_with("the formula allows {most} {jaw} canines")
  }
}

test "a total of ten or more after a formula is refused, however it's set off" {
  (incisors, premolars, molars) = (each(0..=5), each(0..=4), each(0..=4))
  jaw = "{incisors}.1.{premolars}.{molars}"
  total = 4 * (incisors + 1 + premolars + molars)
  expect refusal("{jaw}/{jaw}") == "accepted"
  if total < 10 { return }
  for gap in ["", " ", ", ", "-", " - ", "–", " – ", " — ", " = ", " x 2 = ", ".", "/"] {
    expect refusal("{jaw}/{jaw}{gap}{total}") != "accepted"
    expect refusal("{jaw}/{jaw}{gap}{total} C c") != "accepted"
  }
}

test "a formula is refused just when a count may be above 9" {
  (count, most) = each(("9", 9), ("0-9", 9), ("09", 9), ("10", 10), ("9-10", 10), ("12–1300", 1300))
  (jaw, kind) = (each(Jaw.all), each(Kind.incisor, Kind.premolar, Kind.molar))
  counts = Kind.all.map(other => if other == kind { count } else { "1" }).join(".")
  answer = refusal(if jaw == :upper { "{counts}/1.1.1.1" } else { "1.1.1.1/{counts}" })
  if most <= 9 {
    expect answer == "accepted"
  } else {
    expect answer.starts_with("the formula allows {most} {jaw.name} {kind.name}s")
  }
}

test "a count above 9 or a list with no molar hides no other mistake" {
  expect refusal("12.1.4.2/3.2.4.3").starts_with("the formula allows 2 lower canines")
  expect refusal("3.1.4.2/3.1.4.3 - 42 teeth").starts_with("\"teeth\" isn't a tooth")
  expect refusal("12.1.4.2/3.1.4.3 - 42 m1-3")
    == "the tooth list has 3 lower molars, but the formula has 42"
  expect refusal("P2-4 p3-4 p4") == "p4 is listed twice"
}

// Each line mends the mistake that the line before it was refused for.
test "a line with a formula is refused for its mistakes in a fixed order" {
  expect refusal("12.2.4.2/13.3.4 P4 p4 p4 x").contains("isn't a dental formula")
  expect refusal("12.2.4.2/13.3.4.3 P4 p4 p4 x").contains("allows 2 upper canines")
  expect refusal("12.1.4.2/13.3.4.3 P4 p4 p4 x").contains("allows 3 lower canines")
  expect refusal("12.1.4.2/13.1.4.3 P4 p4 p4 x") == "p4 is listed twice"
  expect refusal("12.1.4.2/13.1.4.3 P4 p4 x").starts_with("\"x\" isn't a tooth")
  expect refusal("12.1.4.2/13.1.4.3 P4 p4").contains("has 1 upper premolar")
  expect refusal("12.1.4.2/13.1.4.3 p4").contains("has 1 lower premolar")
  expect refusal("12.1.4.2/13.1.4.3").contains("allows 12 upper incisors")
  expect refusal("3.1.4.2/13.1.4.3").contains("allows 13 lower incisors")
}

test "a list alone is refused for its first bad word, and only then as a whole" {
  expect refusal("I3 C P4 p4 p4 p4-m1 x") == "p4 is listed twice"
  expect refusal("I3 C P4 p4 p4-m1 x").starts_with("\"p4-m1\" runs from one kind")
  expect refusal("I3 C P4 p4 x").starts_with("\"x\" isn't a tooth")
  expect refusal("I3 C P4 p4").contains("looks like a formula")
  expect refusal("P4 p4").contains("names no upper molar")
  expect refusal("p4").contains("names no lower molar")
}
