// Made-up digs over the whole mouth, and a slow model of the rules that calls none of the program.
import random { Rng }

// The letter is the tooth's own, so a capital is in the upper jaw.
pub data Spot { side: Text, letter: Text, number: Int }

const letters: List<Text> = ["I", "C", "P", "M", "i", "c", "p", "m"]

fn numbers_of(letter: Str) -> List<Int> {
  if letter == "c" or letter == "C" { [1] } else { [1, 2, 3, 4, 5, 6, 7, 8, 9] }
}

// Each side of each jaw has 28 of these, from the front to the back.
pub fn every_spot() -> List<Spot> {
  var spots = List<Spot>()
  for side in ["L", "R"] {
    for letter in letters {
      for number in numbers_of(letter) { spots.push(Spot { side, letter, number }) }
    }
  }

  spots
}

pub fn Spot.code(self) -> Text {
  if @letter == "c" or @letter == "C" { @letter } else { "{@letter}{@number}" }
}

pub fn names_of(spots: [Spot]) -> Set<Text> {
  Set.of(spots.map(spot => "{spot.side} {spot.code()}"))
}

// A letter that's in neither `most` nor `listed` is unknown, and has no `least`.
pub data Species {
  text: Text,
  most: Map<Text, Int>,
  listed: Map<Text, List<Int>>,
  least: Map<Text, Int>,
}

// Returns the bottom of a count whose top is `most`, and how a formula writes the count.
fn draw_count(edit rng: Rng, most: Int, may_vary: Bool) -> (Int, Text) {
  if not may_vary or rng.below(2) == 0 { return (most, "{most}") }
  least = max(most - rng.below(4), 0)
  (least, "{least}-{most}")
}

fn draw_species(edit rng: Rng, may_vary: Bool) -> Species {
  has_formula = rng.below(3) > 0
  described = if has_formula { letters[..] } else { letters[4 * rng.below(2)..][..4] }
  var most = Map<Text, Int>(), listed = Map<Text, List<Int>>(), least = Map<Text, Int>()
  var counts = List<Text>(), codes = List<Text>()
  for letter in described {
    if has_formula and rng.below(3) > 0 {
      count = min([0, 1, 1, 2, 2, 3, 6, 9][rng.below(8)], numbers_of(letter).size)
      most[letter] = count
      (bottom, written) = draw_count(edit rng, count, may_vary)
      least[letter] = bottom
      counts.push(written)
      continue
    }

    var numbers = numbers_of(letter).filter(_ => rng.below(3) > 0)

    // A list alone has to name a molar.
    if not has_formula and letter.lower_ascii() == "m" and numbers.is_empty() { numbers.push(1) }
    codes += numbers.map(number => "{letter}{number}")
    (bottom, written) = draw_count(edit rng, numbers.size, may_vary and has_formula)
    least[letter] = bottom
    counts.push(written)
    listed[letter] = numbers
  }

  formula = if has_formula { counts[..4].join(".") + "/" + counts[4..].join(".") } else { "" }
  Species { text: "{formula} {codes.join(" ")}", most, listed, least }
}

// Says whether the tooth at `spot` is one that the species can't have along with `seen`.
pub fn Species.objects_to(self, spot: Spot, seen: [Spot]) -> Bool {
  if @listed.get(spot.letter) is some(numbers) { return not numbers.has(spot.number) }
  most = @most.get(spot.letter) else return false
  if spot.letter == "m" or spot.letter == "M" { return spot.number > most }
  seen.count(other => other.side == spot.side and other.letter == spot.letter) > most
}

pub fn Species.could_have(self, seen: [Spot]) -> Bool {
  not seen.any(spot => @objects_to(spot, seen))
}

fn Species.places(self, letter: Str) -> List<Int> {
  if @listed.get(letter) is some(numbers) { return numbers }
  usual = match letter.lower_ascii()[..] {
    "c" => 1
    "p" => 4
    else => 3
  }

  numbers_of(letter).filter(number => number <= usual or number <= (@most.get(letter) else 0))
}

// Says whether the tooth at `spot` is one that the species can't do without along with `absent`.
pub fn Species.misses(self, spot: Spot, absent: [Spot]) -> Bool {
  least = @least.get(spot.letter) else return false
  places = @places(spot.letter)
  rank = places.find(spot.number) else return false
  if spot.letter == "m" or spot.letter == "M" { return rank < least }
  places.count(number => not absent.has(Spot { ..spot, number })) < least
}

pub data Piece { text: Text, seen: List<Spot>, implied: List<Spot>, absent: List<Spot> }

// The spots of `row` after `first` and before `last` that a range passes over.
fn passed_over(row: [Spot], first: Int, last: Int) -> List<Spot> {
  usual = ["i1", "i2", "i3", "c", "p1", "p2", "p3", "p4", "m1", "m2", "m3"]
  row[first + 1..last].filter(spot => {
    spot.letter == row[last].letter or usual.has(spot.code().lower_ascii())
  })
}

// Writes teeth, sockets, gaps and ranges that start and end at the positions in `pool`, which rise.
fn draw_piece(edit rng: Rng, spots: [Spot], pool: [Int], has_gaps: Bool) -> Piece {
  var piece = Piece { text: "L ...", seen: [], implied: [], absent: [] }, at = 0
  while at < pool.size {
    first = pool[at]
    at += 1
    if rng.below(4) > 0 { continue }
    var code = spots[first].code(), seen: List<Spot> = [spots[first]], implied = List<Spot>()
    if pool.get(at) is some(last) and last / 28 == first / 28 and rng.below(3) == 0 {
      at += 1
      code += "-" + spots[last].code()
      between = passed_over(spots, first, last)
      is_one_kind = spots[first].letter == spots[last].letter
      if is_one_kind { seen += between } else { implied += between }
      seen.push(spots[last])
    }

    if has_gaps and rng.below(2) == 0 {
      piece.absent += seen + implied
      piece.text += " {spots[first].side} !{code}"
      continue
    }

    piece.seen += seen
    piece.implied += implied
    piece.text += " {spots[first].side} " + if rng.below(3) == 0 { "[{code}]" } else { code }
  }

  piece
}

pub data Dig { species: List<Species>, pieces: List<Piece> }

// Each dig keeps to a few spots around three points in the mouth, so that its pieces often clash.
pub fn draw(edit rng: Rng, has_gaps: Bool, has_unsided: Bool = false) -> Dig {
  if has_unsided { return draw_unsided(edit rng, has_gaps) }
  draw_among(edit rng, every_spot(), has_gaps)
}

fn draw_among(edit rng: Rng, spots: [Spot], has_gaps: Bool) -> Dig {
  var pool = List<Int>()
  for _ in 0..3 {
    center = rng.below(spots.size)
    for _ in 0..3 { pool.push_unique((center + rng.below(8)) % spots.size) }
  }

  pool.sort()
  Dig {
    species: List.filled_by(rng.below(7), _ => draw_species(edit rng, may_vary: has_gaps)),
    pieces: List.filled_by(rng.below(8), _ => draw_piece(edit rng, spots, pool, has_gaps)),
  }
}

fn spots_on(side: Str, spots: [Spot]) -> List<Spot> { spots.map(spot => Spot { ..spot, side }) }

// Moves a piece that's all on the left to another side, which may be "?".
fn Piece.moved_to(self, side: Str) -> Piece {
  Piece {
    text: side + @text.replace("L", ""),
    seen: spots_on(side, @seen),
    implied: spots_on(side, @implied),
    absent: spots_on(side, @absent),
  }
}

// About half of the pieces have a ?. The rest have the same few teeth on the left, the right or
// both.
fn draw_unsided(edit rng: Rng, has_gaps: Bool) -> Dig {
  dig = draw_among(edit rng, every_spot().filter(spot => spot.side == "L"), has_gaps)
  pieces = dig.pieces.map(piece => match rng.below(7) {
    0 => piece
    1 => piece.moved_to("R")
    2 => {
      right = dig.pieces[rng.below(dig.pieces.size)].moved_to("R")
      Piece {
        text: "{piece.text} {right.text}",
        seen: piece.seen + right.seen,
        implied: piece.implied + right.implied,
        absent: piece.absent + right.absent,
      }
    }
    else => piece.moved_to("?")
  })

  Dig { species: dig.species, pieces }
}

pub fn Species.matches(self, seen: [Spot], absent: [Spot]) -> Bool {
  @could_have(seen) and not absent.any(spot => @misses(spot, absent))
}

fn could_be_one_animal(group: [Piece], species: [Species]) -> Bool {
  if group.find_where(piece => piece.text.starts_with("?")) is some(at) {
    return ["L", "R"].any(side => {
      var placed = copy group
      placed[at] = Piece { ..group[at].moved_to(side), text: side }
      could_be_one_animal(placed, species)
    })
  }

  taken = group.flat_map(piece => piece.seen + piece.implied)
  if Set.of(taken).size < taken.size { return false }
  if group.any(piece => piece.absent.any(spot => taken.has(spot))) { return false }
  identified = group.filter(piece => species.any(each => each.matches(piece.seen, piece.absent)))
  seen = identified.flat_map(piece => piece.seen)
  absent = identified.flat_map(piece => piece.absent)
  identified.is_empty() or species.any(each => each.matches(seen, absent))
}

// Tries every set of the other pieces as the rest of the first piece's animal.
pub fn fewest_animals(pieces: [Piece], species: [Species]) -> Int {
  if pieces.is_empty() { return 0 }
  var fewest = pieces.size
  for chosen in 0..(1 << (pieces.size - 1)) {
    var group: List<Piece> = [pieces[0]], rest = List<Piece>()
    for at, piece in pieces[1..] {
      if ((chosen >> at) & 1) == 1 { group.push(piece) } else { rest.push(piece) }
    }

    if could_be_one_animal(group, species) {
      fewest = min(fewest, 1 + fewest_animals(rest, species))
    }
  }

  fewest
}
