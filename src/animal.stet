// A reference animal, as a dental formula, a tooth list or both describe it.
import ./tooth { Jaw, Kind, Number, Span, Tooth, mistake }

// What's known of an animal's teeth of one kind, on one side of one jaw. It always has `least`.
pub type Row =
  | counted(least: Size, most: Size)            // The formula doesn't say which they are.
  | listed(least: Size, numbers: List<Number>)  // The tooth list gives these, and no others.
  | unknown

// The rows are in the order of `Kind`.
pub type Animal {
  pub readonly name: Text,
  pub readonly upper: [Row; 4],
  pub readonly lower: [Row; 4],
}
  // More canines would mean that the formula's counts are out of order.
  claim not counts_several(@upper[Int(Kind.canine)])
  claim not counts_several(@lower[Int(Kind.canine)])
  // Only a formula can say that a jaw has no molars. A list that names none has lost its formula.
  claim not lists_none(@upper[Int(Kind.molar)]), not lists_none(@lower[Int(Kind.molar)])
  claim every row in @upper { is_consistent(row) }
  claim every row in @lower { is_consistent(row) }
  claim every row in @upper { can_be_numbered(row) }
  claim every row in @lower { can_be_numbered(row) }

// A row has room for its least count, and a list goes from front to back with no tooth twice.
pub spec fn is_consistent(row: Row) -> Bool {
  match row {
    :counted(least, most) => least <= most
    :listed(least, numbers) => {
      least <= numbers.size and numbers.is_sorted() and numbers.all_distinct(number => number)
    }
    :unknown => true
  }
}

// A formula never counts more teeth of a kind than a note has numbers for.
spec fn can_be_numbered(row: Row) -> Bool {
  :counted(_, most) = row else return true
  most == 0 or Number.of(most) is not none
}

spec fn counts_several(row: Row) -> Bool { row is :counted(_, most) and most > 1 }
spec fn lists_none(row: Row) -> Bool { row is :listed(_, numbers) and numbers.is_empty() }

pub fn Animal.row(self, jaw: Jaw, kind: Kind) -> read Row {
  if jaw == :upper { @upper[Int(kind)] } else { @lower[Int(kind)] }
}

// Says whether the animal is given by a list alone, which doesn't mention this jaw.
pub fn Animal.leaves_out(self, jaw: Jaw) -> Bool {
  Kind.all.all(kind => @row(jaw, kind) is :unknown)
}

// Names teeth of one kind, as in "3 lower premolars".
pub fn count_text(count: Int, jaw: Jaw, kind: Kind) -> Text {
  count.with_noun("{jaw.name} {kind.name}")
}

const max_count = 9

// A count may vary within a species, as in a horse's 3-4.
type Count { least: Size, most: Size }
  claim @least <= @most

type Formula { upper: [Count; 4], lower: [Count; 4] }

fn Formula.count(self, jaw: Jaw, kind: Kind) -> Count {
  if jaw == :upper { @upper[Int(kind)] } else { @lower[Int(kind)] }
}

fn parse_size(text: Str) -> Size? { Size.of(try text.trim().parse_digits(10)) }

fn parse_count(text: Str) -> Count? {
  (start, end) = text.cut('-')
  least = try parse_size(start)
  most = try parse_size(end else start)
  if least <= most { Count { least, most } } else { none }
}

fn parse_counts(text: Str) -> [Count; 4]? {
  [incisors, canines, premolars, molars] = text.split('.').list() else return none
  [
    try parse_count(incisors),
    try parse_count(canines),
    try parse_count(premolars),
    try parse_count(molars),
  ]
}

fn parse_formula(text: Str) -> Formula? {
  hyphenated = text.replace("–", "-")
  (upper, lower) = hyphenated.cut('/')
  Formula { upper: try parse_counts(upper), lower: try parse_counts(try lower) }
}

fn add_teeth(edit teeth: List<Tooth>, span: Span) {
  proved require teeth.all_distinct(each => each)
  claim teeth.all_distinct(each => each)

  for each in span.teeth() {
    if teeth.has(each) { fail mistake("{each} is listed twice") }
    teeth.push(each)
  }
}

// The numbers of the listed teeth in one row, from the front to the back.
fn numbers_in(teeth: [Tooth], jaw: Jaw, kind: Kind) -> List<Number> {
  claim result.is_sorted()
  claim if teeth.all_distinct(each => each) { result.all_distinct(number => number) }

  teeth.filter(each => each.jaw == jaw and each.kind == kind).map(each => each.number).sorted()
}

fn mentions(teeth: [Tooth], jaw: Jaw) -> Bool { teeth.any(each => each.jaw == jaw) }

fn rows_of(row: fn(Kind) -> Row) -> [Row; 4] {
  [row(:incisor), row(:canine), row(:premolar), row(:molar)]
}

fn check_canines(formula: Formula) {
  claim if succeeds {
    every jaw: Jaw { formula.count(jaw, :canine).most <= 1 }
  }

  for jaw in Jaw.all {
    canines = formula.count(jaw, :canine).most
    if canines > 1 {
      fail mistake(
        "the formula allows {count_text(canines, jaw, :canine)}, but the most is 1:"
          + " its order is incisors, canines, premolars, molars"
      )
    }
  }
}

// A total after a dash, as in 3.1.4.2/3.1.4.3 - 42, also reads as a count that varies.
fn check_counts(formula: Formula) {
  claim if succeeds {
    every jaw: Jaw {
      every kind: Kind { formula.count(jaw, kind).most <= max_count }
    }
  }

  for jaw in Jaw.all {
    for kind in Kind.all {
      most = formula.count(jaw, kind).most
      if most > max_count {
        fail mistake(
          "the formula allows {most} {jaw.name} {kind.name}s, but the most is {max_count}:"
            + " leave off any total"
        )
      }
    }
  }
}

fn check_list_agrees(formula: Formula, teeth: [Tooth]) {
  claim if succeeds {
    every jaw: Jaw {
      every kind: Kind {
        numbers_in(teeth, jaw, kind).is_empty()
          or numbers_in(teeth, jaw, kind).size == formula.count(jaw, kind).most
      }
    }
  }

  for jaw in Jaw.all {
    for kind in Kind.all {
      listed = teeth.count(each => each.jaw == jaw and each.kind == kind)
      most = formula.count(jaw, kind).most
      if listed > 0 and listed != most {
        fail mistake(
          "the tooth list has {count_text(listed, jaw, kind)}, but the formula has {most}"
        )
      }
    }
  }
}

// Beside a formula, a list need only name the kinds whose numbers are known.
fn row_by_formula(formula: Formula, teeth: [Tooth], jaw: Jaw, kind: Kind) -> Row {
  (count, numbers) = (formula.count(jaw, kind), numbers_in(teeth, jaw, kind))
  if numbers.is_empty() { :counted(count.least, count.most) } else { :listed(count.least, numbers) }
}

fn parse_with_formula(name: Str, formula_text: Str, list: Str) -> Animal {
  formula = parse_formula(formula_text)
    else fail mistake("\"{formula_text}\" isn't a dental formula such as 3.1.4.2/3.1.4.3")
  check_canines(formula)

  var teeth = List<Tooth>()
  for word in tooth.words_of(list) { add_teeth(edit teeth, tooth.parse_span(word)) }
  check_list_agrees(formula, teeth)
  check_counts(formula)

  Animal {
    name,
    upper: rows_of(kind => row_by_formula(formula, teeth, :upper, kind)),
    lower: rows_of(kind => row_by_formula(formula, teeth, :lower, kind)),
  }
}

// What lies between two kinds depends on the animal, so it takes a formula to check the guess.
fn check_one_kind(span: Span, word: Str) {
  if span.first.kind != span.last.kind {
    fail mistake(
      "\"{word}\" runs from one kind of tooth into another: in a list with no formula,"
        + " write each kind apart, as in p3-4 m1-3"
    )
  }
}

fn check_not_empty(teeth: [Tooth]) {
  if teeth.is_empty() {
    fail mistake("an animal needs a dental formula or a tooth list")
  }
}

// Textbooks write a formula as I3 C1 P4 M2, which also reads as four teeth. With fewer than three
// kinds it can't be told from a real list, such as I1 M1.
fn check_not_a_formula(teeth: [Tooth]) {
  for jaw in Jaw.all {
    kinds = teeth.filter(each => each.jaw == jaw).map(each => each.kind)
    if kinds.size >= 3 and Set.of(kinds).size == kinds.size {
      fail mistake("the tooth list looks like a formula, which is written as in 3.1.4.2/3.1.4.3")
    }
  }
}

// A list such as P2-4 p3-4 was meant to follow a formula, and by itself would deny every molar.
fn check_molars(teeth: [Tooth]) {
  claim if succeeds {
    every jaw: Jaw {
      not mentions(teeth, jaw) or not numbers_in(teeth, jaw, :molar).is_empty()
    }
  }

  for jaw in Jaw.all {
    if mentions(teeth, jaw) and numbers_in(teeth, jaw, :molar).is_empty() {
      fail mistake(
        "the tooth list names no {jaw.name} molar, but a list alone has to be all of each jaw that"
          + " it mentions: put a formula first, as in 3.1.3.1/3.1.2.1 P2-4 p3-4"
      )
    }
  }
}

// By itself, a list is all of each jaw that it mentions.
fn row_by_list(teeth: [Tooth], jaw: Jaw, kind: Kind) -> Row {
  numbers = numbers_in(teeth, jaw, kind)
  if mentions(teeth, jaw) { :listed(numbers.size, numbers) } else { :unknown }
}

fn parse_list_alone(name: Str, list: Str) -> Animal {
  var teeth = List<Tooth>()
  for word in tooth.words_of(list) {
    span = tooth.parse_span(word)
    check_one_kind(span, word)
    add_teeth(edit teeth, span)
  }

  check_not_empty(teeth)
  check_not_a_formula(teeth)
  check_molars(teeth)

  Animal {
    name,
    upper: rows_of(kind => row_by_list(teeth, :upper, kind)),
    lower: rows_of(kind => row_by_list(teeth, :lower, kind)),
  }
}

// Reads a formula, a tooth list, or a formula and then a list, as in `3.1.3.1/3.1.2.1 P2-4 p3-4`.
// Only the first mistake that's found is reported, so the order of the checks decides the message.
pub fn parse(name: Str, text: Str) -> Animal {
  list_start = text.bytes.find_where(byte => byte.is_letter()) else text.size
  (formula, list) = (text[..list_start].trim().trim_suffix(","), text[list_start..])
  if formula.is_empty() {
    parse_list_alone(name, list)
  } else {
    parse_with_formula(name, formula, list)
  }
}
