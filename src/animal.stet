// A reference animal, as a dental formula, a tooth list or both describe it.
import ./tooth { Jaw, Kind, Number, Tooth, mistake }

// What's known of an animal's teeth of one kind, on one side of one jaw. It always has `least`.
pub type Row =
  | counted(least: Size, most: Size)            // The formula doesn't say which they are.
  | listed(least: Size, numbers: List<Number>)  // The tooth list gives these, and no others.
  | unknown

// The rows are in the order of `Kind`.
pub type Animal {
  pub readonly name: Text,
  pub readonly upper: [Row; 4],
  pub readonly lower: [Row; 4],
}
  // More canines would mean that the formula's counts are out of order.
  claim not counts_several(@upper[Int(Kind.canine)])
  claim not counts_several(@lower[Int(Kind.canine)])
  // Only a formula can say that a jaw has no molars. A list that names none has lost its formula.
  claim not lists_none(@upper[Int(Kind.molar)]), not lists_none(@lower[Int(Kind.molar)])
  claim every row in @upper { is_consistent(row) }
  claim every row in @lower { is_consistent(row) }
  claim every row in @upper { can_be_numbered(row) }
  claim every row in @lower { can_be_numbered(row) }

// A row has room for its least count, and a list goes from front to back with no tooth twice.
pub spec fn is_consistent(row: Row) -> Bool {
  match row {
    :counted(least, most) => least <= most
    :listed(least, numbers) => {
      least <= numbers.size and numbers.is_sorted() and numbers.all_distinct(number => number)
    }
    :unknown => true
  }
}

// A formula never counts more teeth of a kind than a note has numbers for.
spec fn can_be_numbered(row: Row) -> Bool {
  :counted(_, most) = row else return true
  most == 0 or Number.of(most) is not none
}

spec fn counts_several(row: Row) -> Bool { row is :counted(_, most) and most > 1 }
spec fn lists_none(row: Row) -> Bool { row is :listed(_, numbers) and numbers.is_empty() }

pub fn Animal.row(self, jaw: Jaw, kind: Kind) -> read Row {
  if jaw == :upper { @upper[Int(kind)] } else { @lower[Int(kind)] }
}

// Says whether the animal is given by a list alone, which doesn't mention this jaw.
pub fn Animal.leaves_out(self, jaw: Jaw) -> Bool {
  Kind.all.all(kind => @row(jaw, kind) is :unknown)
}

// Names teeth of one kind, as in "3 lower premolars".
pub fn count_text(count: Int, jaw: Jaw, kind: Kind) -> Text {
  count.with_noun("{jaw.name} {kind.name}")
}

const max_count = 9

// A count may vary within a species, as in a horse's 3-4.
type Count { least: Size, most: Size }
  claim @least <= @most

type Formula { upper: [Count; 4], lower: [Count; 4] }

fn parse_size(text: Str) -> Size? { Size.of(try text.trim().parse_digits(10)) }

fn parse_count(text: Str) -> Count? {
  (start, end) = text.cut('-')
  least = try parse_size(start)
  most = try parse_size(end else start)
  if least <= most { Count { least, most } } else { none }
}

fn parse_counts(text: Str) -> [Count; 4]? {
  [incisors, canines, premolars, molars] = text.split('.').list() else return none
  [
    try parse_count(incisors),
    try parse_count(canines),
    try parse_count(premolars),
    try parse_count(molars),
  ]
}

fn parse_formula(text: Str) -> Formula? {
  hyphenated = text.replace("–", "-")
  (upper, lower) = hyphenated.cut('/')
  Formula { upper: try parse_counts(upper), lower: try parse_counts(try lower) }
}

fn check_canines(counts: [Count; 4], jaw: Jaw) {
  canines = counts[Int(Kind.canine)].most
  if canines > 1 {
    fail mistake(
      "the formula allows {count_text(canines, jaw, :canine)}, but the most is 1:"
        + " its order is incisors, canines, premolars, molars"
    )
  }
}

// A total after a dash, as in 3.1.4.2/3.1.4.3 - 42, also reads as a count that varies.
fn check_counts(counts: [Count; 4], jaw: Jaw) {
  for kind in Kind.all {
    most = counts[Int(kind)].most
    if most > max_count {
      fail mistake(
        "the formula allows {most} {jaw.name} {kind.name}s, but the most is {max_count}:"
          + " leave off any total"
      )
    }
  }
}

fn parse_tooth_list(text: Str, has_formula: Bool) -> List<Tooth> {
  claim if succeeds { result.all_distinct(each => each) }

  var teeth = List<Tooth>()
  for word in tooth.words_of(text) {
    span = tooth.parse_span(word)

    // What lies between two kinds depends on the animal, so it takes a formula to check the guess.
    if not has_formula and span.first.kind != span.last.kind {
      fail mistake(
        "\"{word}\" runs from one kind of tooth into another: in a list with no formula,"
          + " write each kind apart, as in p3-4 m1-3"
      )
    }

    for each in span.teeth() {
      if teeth.has(each) { fail mistake("{each} is listed twice") }
      teeth.push(each)
    }
  }

  teeth
}

// Textbooks write a formula as I3 C1 P4 M2, which also reads as four teeth. With fewer than three
// kinds it can't be told from a real list, such as I1 M1.
fn looks_like_a_formula(teeth: [Tooth], jaw: Jaw) -> Bool {
  kinds = teeth.filter(each => each.jaw == jaw).map(each => each.kind)
  kinds.size >= 3 and Set.of(kinds).size == kinds.size
}

// A list such as P2-4 p3-4 was meant to follow a formula, and by itself would deny every molar.
fn check_molars(teeth: [Tooth], jaw: Jaw) {
  in_jaw = teeth.filter(each => each.jaw == jaw)
  if not in_jaw.is_empty() and not in_jaw.any(each => each.kind == :molar) {
    fail mistake(
      "the tooth list names no {jaw.name} molar, but a list alone has to be all of each jaw that it"
        + " mentions: put a formula first, as in 3.1.3.1/3.1.2.1 P2-4 p3-4"
    )
  }
}

// Beside a formula, a list need only name the kinds whose numbers are known. By itself, it's all of
// each jaw that it mentions.
fn row_of(formula: Formula?, teeth: [Tooth], jaw: Jaw, kind: Kind) -> Row {
  claim if succeeds and teeth.all_distinct(each => each) { is_consistent(result) }

  in_jaw = teeth.filter(each => each.jaw == jaw)
  numbers = in_jaw.filter(each => each.kind == kind).map(each => each.number).sorted()
  counts = formula
    else return if in_jaw.is_empty() { :unknown } else { :listed(numbers.size, numbers) }
  count = if jaw == :upper { counts.upper[Int(kind)] } else { counts.lower[Int(kind)] }
  if numbers.is_empty() { return :counted(count.least, count.most) }
  if numbers.size != count.most {
    listed = count_text(numbers.size, jaw, kind)
    fail mistake("the tooth list has {listed}, but the formula has {count.most}")
  }

  :listed(count.least, numbers)
}

fn rows_of(formula: Formula?, teeth: [Tooth], jaw: Jaw) -> [Row; 4] {
  var rows: [Row; 4] = [:unknown, :unknown, :unknown, :unknown]
  for kind in Kind.all { rows[Int(kind)] = row_of(formula, teeth, jaw, kind) }
  rows
}

// Reads a formula, a tooth list, or a formula and then a list, as in `3.1.3.1/3.1.2.1 P2-4 p3-4`.
pub fn parse(name: Str, text: Str) -> Animal {
  list_start = text.bytes.find_where(byte => byte.is_letter()) else text.size
  formula_text = text[..list_start].trim().trim_suffix(",")
  formula = parse_formula(formula_text)
  if formula is none and not formula_text.is_empty() {
    fail mistake("\"{formula_text}\" isn't a dental formula such as 3.1.4.2/3.1.4.3")
  }

  if formula is some(counts) {
    check_canines(counts.upper, :upper)
    check_canines(counts.lower, :lower)
  }

  teeth = parse_tooth_list(text[list_start..], has_formula: formula is not none)
  if formula is none and teeth.is_empty() {
    fail mistake("an animal needs a dental formula or a tooth list")
  }

  if formula is none and Jaw.all.any(jaw => looks_like_a_formula(teeth, jaw)) {
    fail mistake("the tooth list looks like a formula, which is written as in 3.1.4.2/3.1.4.3")
  }

  upper = rows_of(formula, teeth, :upper)
  lower = rows_of(formula, teeth, :lower)

  // These come last, so that any other mistake in the line is the one that's reported.
  if formula is some(counts) {
    check_counts(counts.upper, :upper)
    check_counts(counts.lower, :lower)
  } else {
    check_molars(teeth, :upper)
    check_molars(teeth, :lower)
  }

  Animal { name, upper, lower }
}
