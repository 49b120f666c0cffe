// Tooth codes such as p3, and ranges of them such as p3-m1.

pub type Jaw = upper | lower

// The kinds, from the front of the mouth to the back. `usual_count` is how many a placental mammal
// with a full set has, which is the row that a range is expanded along.
pub table Kind | letter: Str | usual_count: Number {
  incisor      | "i"         | 3
  canine       | "c"         | 1
  premolar     | "p"         | 4
  molar        | "m"         | 3
}

// A number is one digit, so that a slip such as p34 for p3-4 is refused and excludes nobody.
pub type Number = Int where 1 <= it <= 9

pub data Tooth { jaw: Jaw, kind: Kind, number: Number }

// A tooth, or a range of teeth in one jaw, from the front to the back.
pub type Span { pub readonly first: Tooth, pub readonly last: Tooth }
  claim @first == @last or is_in_front_of(@first, @last)

// Says what's wrong with a line of input, in words for the person who wrote it.
pub data Mistake { message: Text }

pub fn mistake(take message: Text) -> Mistake { Mistake { message } }

pub Tooth is Shown {
  fn text(self) -> Text {
    code = if @kind == :canine { "c" } else { "{@kind.letter}{@number}" }
    if @jaw == :upper { code.upper_ascii() } else { code }
  }
}

// Sorts the teeth of one jaw from the front to the back.
pub fn Tooth.position(self) -> (Int, Int) { (Int(@kind), @number) }

// Splits a list of codes at its spaces and commas.
pub fn words_of(text: Str) -> List<Text> { text.replace(",", " ").words().map(word => "{word}") }

fn not_a_code(word: Str) -> Mistake {
  mistake("\"{word}\" isn't a tooth such as p3, or a range such as p3-m1")
}

// `word` is the whole range that `code` is a part of.
fn parse_number(code: Str, kind: Kind, word: Str) -> Number {
  if kind == :canine {
    if code == "" or code == "1" { return 1 }
    fail mistake("\"{word}\": there is only one canine, which is written c or C")
  }

  if code.is_empty() or not code.bytes.all(byte => byte.is_digit()) { fail not_a_code(word) }
  if code.size == 1 and code.to_int() is some(digit) and Number.of(digit) is some(number) {
    return number
  }

  fail mistake("\"{word}\": a tooth's number is one digit from 1 to 9")
}

fn parse_tooth(code: Str, word: Str) -> Tooth {
  for kind in Kind.all {
    for jaw in Jaw.all {
      letter = if jaw == :upper { kind.letter.upper_ascii() } else { "{kind.letter}" }
      if code.strip_prefix(letter) is some(digits) {
        return Tooth { jaw, kind, number: parse_number(digits, kind, word) }
      }
    }
  }

  if Kind.all.any(kind => code.lower_ascii().starts_with("d{kind.letter}")) {
    fail mistake("\"{word}\" is a milk tooth, and dental formulas only count adult teeth")
  }

  fail not_a_code(word)
}

// Reads p3, p2-4 or p3-m1. An en dash will do for the hyphen, since papers print one.
pub fn parse_span(word: Str) -> Span {
  hyphenated = word.replace("–", "-")
  (start, rest) = hyphenated.cut('-')
  first = parse_tooth(start, word)
  end = rest else return Span { first, last: first }
  if end.is_empty() { fail not_a_code(word) }

  last = if end.bytes[0].is_digit() {
    Tooth { ..first, number: parse_number(end, first.kind, word) }
  } else {
    parse_tooth(end, word)
  }

  if last.jaw != first.jaw {
    fail mistake("\"{word}\" mixes the upper jaw (capitals) with the lower jaw (small letters)")
  }

  if last.position() < first.position() {
    fail mistake("\"{word}\" runs backward: a range goes from the front of the jaw to the back")
  }

  Span { first, last }
}

// The order of a jaw and the usual row are written again here, so that a slip in `Kind` is caught.
spec fn rank(kind: Kind) -> Int {
  match kind {
    :incisor => 1
    :canine => 2
    :premolar => 3
    :molar => 4
  }
}

pub spec fn is_in_front_of(a: Tooth, b: Tooth) -> Bool {
  a.jaw == b.jaw and (rank(a.kind) < rank(b.kind) or (a.kind == b.kind and a.number < b.number))
}

spec fn is_usual(tooth: Tooth) -> Bool {
  match tooth.kind {
    :incisor | :molar => tooth.number <= 3
    :canine => tooth.number == 1
    :premolar => tooth.number <= 4
  }
}

pub spec fn Span.surrounds(self, tooth: Tooth) -> Bool {
  is_in_front_of(@first, tooth) and is_in_front_of(tooth, @last)
}

// A range has its ends, and the usual teeth between them. The last kind is counted up to its end,
// so p4-m5 has an m4.
pub spec fn Span.has(self, tooth: Tooth) -> Bool {
  tooth == @first
    or tooth == @last
    or (@surrounds(tooth) and (is_usual(tooth) or tooth.kind == @last.kind))
}

pub fn Span.teeth(self) -> List<Tooth> {
  claim every tooth: Tooth { result.has(tooth) == @has(tooth) }

  // They go from the front to the back, so none comes twice.
  claim every j in 0..result.size {
    every i in 0..j { is_in_front_of(result[i], result[j]) }
  }

  var teeth = List<Tooth>()
  for kind in Kind.all[Int(@first.kind)..Int(@last.kind) + 1] {
    from = if kind == @first.kind { @first.number } else { 1 }
    to = if kind == @last.kind { @last.number } else { max(from, kind.usual_count) }
    for number in from..=to { teeth.push(Tooth { jaw: @first.jaw, kind, number }) }
  }

  teeth
}

// Says whether one of `teeth()` is only a guess. What lies between teeth of different kinds depends
// on the animal: p3-m1 has a p4 in a dog, and none in an opossum.
pub fn Span.only_implies(self, tooth: Tooth) -> Bool {
  claim if @has(tooth) { result == (@surrounds(tooth) and @first.kind != @last.kind) }

  // A tooth that counts as observed was written out, or is between two of its own kind that were.
  claim if @has(tooth) and not result {
    tooth == @first or tooth == @last or (@first.kind == tooth.kind and tooth.kind == @last.kind)
  }

  @first.kind != @last.kind and tooth != @first and tooth != @last
}
