fn expanded(word: Str) -> Text { parse_span(word).teeth().map(tooth => "{tooth}").join(" ") }

fn implied(word: Str) -> Text {
  span = parse_span(word)
  span.teeth().filter(tooth => span.only_implies(tooth)).map(tooth => "{tooth}").join(" ")
}

fn refusal(word: Str) -> Text {
  _ = parse_span(word) catch e { return e.message }
  "accepted"
}

test "a capital is an upper tooth, and a small letter a lower one" {
  expect parse_span("P4").teeth() == [Tooth { jaw: :upper, kind: :premolar, number: 4 }]
  expect parse_span("m1").teeth() == [Tooth { jaw: :lower, kind: :molar, number: 1 }]
  expect expanded(each("c", "c1")) == "c"
}

test "a range is expanded along the usual row" {
  expect expanded(each("i2-3", "i2-i3", "i2–3")) == "i2 i3"
  expect expanded("p3-m1") == "p3 p4 m1"
  expect expanded("I1-M3") == "I1 I2 I3 C P1 P2 P3 P4 M1 M2 M3"
}

test "a range may start or end beyond the usual row" {
  expect expanded("I4-P1") == "I4 C P1"
  expect expanded("p4-m4") == "p4 m1 m2 m3 m4"
}

test "only a range from one kind into another implies teeth" {
  expect implied(each("p1-4", "p4-m1", "m2")) == ""
  expect implied("p3-m1") == "p4"
  expect implied("c-m2") == "p1 p2 p3 p4 m1"
}

test "what isn't a code is refused" {
  word = each("", "p", "x1", "3", "p3-", "-p3", "p+3", "p1-2-3", "p3m1", "p3?", "é")
  expect refusal(word) == "\"{word}\" isn't a tooth such as p3, or a range such as p3-m1"
}

test "a code that can't be meant is refused, with the reason" {
  expect refusal(each("p0", "p34", "m1-99999999999999999999")).ends_with("one digit from 1 to 9")
  expect refusal(each("c2", "c-2")).contains("only one canine")
  expect refusal(each("dp4", "dP4", "DP4", "p3-dp4")).contains("is a milk tooth")
  expect refusal("P3-m1").contains("mixes the upper jaw")
  expect refusal(each("p4-2", "m1-p3")).contains("runs backward")
}

test "a tooth's code reads back as that tooth" (drawn: Tooth) {
  tooth = if drawn.kind == :canine { Tooth { ..drawn, number: 1 } } else { drawn }
  expect parse_span("{tooth}").teeth() == [tooth]
}

expect words_of(" i1,i2,\tc  p1 ") == ["i1", "i2", "c", "p1"]
