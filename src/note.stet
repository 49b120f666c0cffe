// The shorthand for one jaw fragment, such as `L i2-3 c [p2] p3-m1`.
import ./tooth { Span, Tooth, mistake }

pub table Side | letter: Str {
  left         | "L"
  right        | "R"
  unknown      | "?"
}

// A place in the mouth. No animal has two teeth in the same one.
pub data Place { side: Side, tooth: Tooth }

pub Place is Shown {
  fn text(self) -> Text { "{@side.letter} {@tooth}" }
}

// Where this place is, if a ? stands for `side`.
pub fn Place.read_as(self, side: Side) -> Place {
  // The laws of the count use this too, so they rely on its moving no tooth whose side is known.
  claim result.tooth == @tooth
  claim if @side == :unknown { result.side == side } else { result.side == @side }

  if @side == :unknown { Place { side, tooth: @tooth } } else { self }
}

// What a place holds. An absence is intact bone with no socket.
pub type Finding = tooth | socket | absence

// A tooth or a socket is implied if a range only passes over it (`Span.only_implies`). An absence
// never is, since the whole gap was seen.
pub data Sighting { place: Place, finding: Finding, is_implied: Bool }

fn Sighting.is_covered(self) -> Bool { @finding != :absence }
fn Sighting.is_observed(self) -> Bool { @finding != :absence and not @is_implied }

pub type Mark = side(Side) | tooth(Sighting) | broken_off

// A note's marks in the order that they were written, with every range expanded.
pub type Note { pub readonly marks: List<Mark> }
  // No place is noted twice. The matching rules count teeth, so they rely on this.
  claim sightings_in(@marks).all_distinct(sighting => sighting.place)
  // A note that starts with ? has no tooth on a known side, and any other has none on an unknown
  // one.
  claim every seen in sightings_in(@marks) { (seen.place.side == :unknown) == lacks_a_side(@marks) }

fn lacks_a_side(marks: [Mark]) -> Bool { marks.first() is some(:side(:unknown)) }

pub fn Note.is_unsided(self) -> Bool { lacks_a_side(@marks) }

pub spec fn sightings_in(marks: [Mark]) -> [Sighting] {
  marks.filter_map(mark => if mark is :tooth(sighting) { sighting } else { none })
}

// What `covered`, `observed` and `absent` return, for claims to use.
pub spec fn Note.covered_places(self) -> [Place] {
  sightings_in(@marks).filter(sighting => sighting.is_covered()).map(sighting => sighting.place)
}

pub spec fn Note.observed_places(self) -> [Place] {
  sightings_in(@marks).filter(sighting => sighting.is_observed()).map(sighting => sighting.place)
}

pub spec fn Note.absent_places(self) -> [Place] {
  sightings_in(@marks).filter(sighting => not sighting.is_covered()).map(sighting => sighting.place)
}

pub fn Note.sightings(self) -> List<Sighting> {
  claim result == sightings_in(@marks)

  @marks.filter_map(mark => if mark is :tooth(sighting) { sighting } else { none })
}

// The places where a tooth or its socket was really seen. Only these and the absences may
// exclude an animal.
pub fn Note.observed(self) -> List<Place> {
  // An empty socket counts just as a tooth does, and a broken-off region adds nothing.
  claim every place: Place {
    result.has(place) == any mark in @marks {
      mark is :tooth(seen)
        and seen.place == place
        and seen.finding != :absence
        and not seen.is_implied
    }
  }

  claim result == @observed_places(), result.all_distinct(place => place)

  @sightings().filter(sighting => sighting.is_observed()).map(sighting => sighting.place)
}

pub fn Note.implied(self) -> List<Place> {
  @sightings().filter(sighting => sighting.is_implied).map(sighting => sighting.place)
}

// The places that this fragment's teeth and sockets take up, whether they were observed or implied.
pub fn Note.covered(self) -> List<Place> {
  claim every place: Place {
    result.has(place) == any mark in @marks {
      mark is :tooth(seen) and seen.place == place and seen.finding != :absence
    }
  }

  claim result == @covered_places(), result.all_distinct(place => place)

  @sightings().filter(sighting => sighting.is_covered()).map(sighting => sighting.place)
}

// The places where the bone was seen to have no socket.
pub fn Note.absent(self) -> List<Place> {
  claim every place: Place {
    result.has(place) == any mark in @marks {
      mark is :tooth(seen) and seen.place == place and seen.finding == :absence
    }
  }

  claim result == @absent_places(), result.all_distinct(place => place)

  @sightings().filter(sighting => not sighting.is_covered()).map(sighting => sighting.place)
}

pub fn text_of(marks: [Mark]) -> Text {
  marks
    .map(mark => match mark {
      :side(side) => "{side.letter}"
      :tooth(seen) => match seen.finding {
        :tooth => "{seen.place.tooth}"
        :socket => "[{seen.place.tooth}]"
        :absence => "!{seen.place.tooth}"
      }
      :broken_off => "..."
    })
    .join(" ")
}

pub Note is Shown {
  fn text(self) -> Text { text_of(@marks) }
}

// Splits a note into words. A bracket or a break is a word even with no space around it.
fn tokens_of(text: Str) -> List<Text> {
  spaced = text.replace("[", " [ ").replace("]", " ] ").replace("…", "...").replace("...", " ... ")
  tooth.words_of(spaced)
}

fn side_named(token: Str) -> Side? { Side.all.first_where(side => side.letter == token) }

spec fn is_mark_for(mark: Mark, side: Side, span: Span, finding: Finding) -> Bool {
  :tooth(seen) = mark else return false
  seen.place.side == side
    and span.has(seen.place.tooth)
    and seen.finding == finding
    and seen.is_implied
      == (finding != :absence
        and span.surrounds(seen.place.tooth)
        and span.first.kind != span.last.kind)
}

fn Note.add_teeth(edit self, side: Side, span: Span, finding: Finding) {
  proved require (side == :unknown) == @is_unsided()
  claim @is_unsided() == (old self).is_unsided()

  // The note gains the range's teeth and no others, whatever was found in their places.
  claim if succeeds {
    every mark: Mark {
      @marks.has(mark) == ((old @marks).has(mark) or is_mark_for(mark, side, span, finding))
    }
  }

  for each in span.teeth() {
    place = Place { side, tooth: each }
    if @sightings().any(seen => seen.place == place) { fail mistake("{place} is noted twice") }
    is_implied = finding != :absence and span.only_implies(each)
    @marks.push(:tooth(Sighting { place, finding, is_implied }))
  }
}

// Adds a tooth or a range, which is absent if a ! comes directly before it.
fn Note.add_code(edit self, side: Side, token: Str) {
  proved require (side == :unknown) == @is_unsided()

  code = token.trim_prefix("!")
  if code.is_empty() or code.contains("!") {
    fail mistake("\"{token}\": a ! goes directly before a tooth or a range, as in !p1 or !i2-p3")
  }

  @add_teeth(side, tooth.parse_span(code), if token.starts_with("!") { :absence } else { :tooth })
}

// Adds the sockets that follow an opening bracket, and returns how many tokens they and the closing
// bracket take.
fn Note.add_sockets(edit self, side: Side, tokens: [Text]) -> Int {
  proved require (side == :unknown) == @is_unsided()
  claim @is_unsided() == (old self).is_unsided()

  end = tokens.find_where(token => token == "]") else fail mistake("a [ is never closed")
  if end == 0 { fail mistake("[] has to name a socket, as in [p2]") }
  for token in tokens[..end] {
    if token.contains("!") {
      fail mistake("a ! can't be in brackets: an absent tooth has no socket")
    }

    @add_teeth(side, tooth.parse_span(token), :socket)
  }

  end + 1
}

// Adds what's noted between one side mark and the next.
fn Note.add_side(edit self, side: Side, tokens: [Text]) {
  if @is_unsided() or (side == :unknown and not @marks.is_empty()) {
    fail mistake(
      "a ? stands for the side of a whole note, so the note can't have another side mark"
    )
  }

  if tokens.is_empty() {
    fail mistake("nothing follows {side.letter}: for bone with no teeth, write {side.letter} ...")
  }

  @marks.push(:side(side))
  var at = 0
  while at < tokens.size {
    token = tokens[at]
    at += 1
    match token[..] {
      "..." => @marks.push(:broken_off)
      "[" => at += @add_sockets(side, tokens[at..])
      "]" => fail mistake("a ] has no [ before it")
      else => @add_code(side, token)
    }
  }
}

pub fn parse(text: Str) -> Note {
  tokens = tokens_of(text)
  var note = Note { marks: [] }, rest = tokens[..]
  loop {
    side = side_named(rest.first() else "")
      else fail mistake("a note starts with its side: L, R, or ? if it isn't known")
    end = 1 + (rest[1..].find_where(token => side_named(token) is not none) else rest.size - 1)
    note.add_side(side, rest[1..end])
    rest = rest[end..]
    if rest.is_empty() { return note }
  }
}
