// The shorthand for one jaw fragment, such as `L i2-3 c [p2] p3-m1`.
import ./tooth { Span, Tooth, mistake }

pub table Side | letter: Str {
  left         | "L"
  right        | "R"
}

// A place in the mouth. No animal has two teeth in the same one.
pub data Place { side: Side, tooth: Tooth }

pub Place is Shown {
  fn text(self) -> Text { "{@side.letter} {@tooth}" }
}

// A tooth or an empty socket. It's implied if a range only passes over it (`Span.only_implies`).
pub data Sighting { place: Place, is_socket: Bool, is_implied: Bool }

pub type Mark = side(Side) | tooth(Sighting) | broken_off

// A note's marks in the order that they were written, with every range expanded.
pub type Note { pub readonly marks: List<Mark> }
  // No place is noted twice. The matching rules count teeth, so they rely on this.
  claim sightings_in(@marks).all_distinct(sighting => sighting.place)

pub spec fn sightings_in(marks: [Mark]) -> [Sighting] {
  marks.filter_map(mark => if mark is :tooth(sighting) { sighting } else { none })
}

// What `covered` and `observed` return, for claims to use.
pub spec fn Note.covered_places(self) -> [Place] {
  sightings_in(@marks).map(sighting => sighting.place)
}

pub spec fn Note.observed_places(self) -> [Place] {
  sightings_in(@marks).filter(sighting => not sighting.is_implied).map(sighting => sighting.place)
}

pub fn Note.sightings(self) -> List<Sighting> {
  claim result == sightings_in(@marks)

  @marks.filter_map(mark => if mark is :tooth(sighting) { sighting } else { none })
}

// The places where a tooth or its socket was really seen. Only these may exclude an animal.
pub fn Note.observed(self) -> List<Place> {
  // An empty socket counts just as a tooth does, and a broken-off region adds nothing.
  claim every place: Place {
    result.has(place) == any mark in @marks {
      mark is :tooth(seen) and seen.place == place and not seen.is_implied
    }
  }

  claim result == @observed_places(), result.all_distinct(place => place)

  @sightings().filter(sighting => not sighting.is_implied).map(sighting => sighting.place)
}

pub fn Note.implied(self) -> List<Place> {
  @sightings().filter(sighting => sighting.is_implied).map(sighting => sighting.place)
}

// The places that this piece of bone takes up, whether they were observed or implied.
pub fn Note.covered(self) -> List<Place> {
  claim every place: Place {
    result.has(place) == any mark in @marks { mark is :tooth(seen) and seen.place == place }
  }

  claim result == @covered_places(), result.all_distinct(place => place)

  @sightings().map(sighting => sighting.place)
}

pub fn text_of(marks: [Mark]) -> Text {
  marks
    .map(mark => match mark {
      :side(side) => "{side.letter}"
      :tooth(seen) => if seen.is_socket { "[{seen.place.tooth}]" } else { "{seen.place.tooth}" }
      :broken_off => "..."
    })
    .join(" ")
}

pub Note is Shown {
  fn text(self) -> Text { text_of(@marks) }
}

// Splits a note into words. A bracket or a break is a word even with no space around it.
fn tokens_of(text: Str) -> List<Text> {
  spaced = text.replace("[", " [ ").replace("]", " ] ").replace("…", "...").replace("...", " ... ")
  tooth.words_of(spaced)
}

fn side_named(token: Str) -> Side? { Side.all.first_where(side => side.letter == token) }

spec fn is_mark_for(mark: Mark, side: Side, span: Span, is_socket: Bool) -> Bool {
  :tooth(seen) = mark else return false
  seen.place.side == side
    and span.has(seen.place.tooth)
    and seen.is_socket == is_socket
    and seen.is_implied == (span.surrounds(seen.place.tooth) and span.first.kind != span.last.kind)
}

fn Note.add_teeth(edit self, side: Side, span: Span, is_socket: Bool) {
  // The note gains the range's teeth and no others, whether or not they're sockets.
  claim if succeeds {
    every mark: Mark {
      @marks.has(mark) == ((old @marks).has(mark) or is_mark_for(mark, side, span, is_socket))
    }
  }

  for each in span.teeth() {
    place = Place { side, tooth: each }
    if @covered().has(place) { fail mistake("{place} is noted twice") }
    @marks.push(:tooth(Sighting { place, is_socket, is_implied: span.only_implies(each) }))
  }
}

// Adds the sockets that follow an opening bracket, and returns how many tokens they and the closing
// bracket take.
fn Note.add_sockets(edit self, side: Side, tokens: [Text]) -> Int {
  end = tokens.find_where(token => token == "]") else fail mistake("a [ is never closed")
  if end == 0 { fail mistake("[] has to name a socket, as in [p2]") }
  for token in tokens[..end] { @add_teeth(side, tooth.parse_span(token), true) }
  end + 1
}

// Adds what's noted between one L or R and the next.
fn Note.add_side(edit self, side: Side, tokens: [Text]) {
  if tokens.is_empty() {
    fail mistake("nothing follows {side.letter}: for bone with no teeth, write {side.letter} ...")
  }

  @marks.push(:side(side))
  var at = 0
  while at < tokens.size {
    token = tokens[at]
    at += 1
    match token[..] {
      "..." => @marks.push(:broken_off)
      "[" => at += @add_sockets(side, tokens[at..])
      "]" => fail mistake("a ] has no [ before it")
      else => @add_teeth(side, tooth.parse_span(token), false)
    }
  }
}

pub fn parse(text: Str) -> Note {
  tokens = tokens_of(text)
  var note = Note { marks: [] }, rest = tokens[..]
  loop {
    side = side_named(rest.first() else "") else fail mistake("a note starts with its side, L or R")
    end = 1 + (rest[1..].find_where(token => side_named(token) is not none) else rest.size - 1)
    note.add_side(side, rest[1..end])
    rest = rest[end..]
    if rest.is_empty() { return note }
  }
}
