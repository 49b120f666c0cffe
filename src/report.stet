// Puts the findings into words.
import ./animal { Animal }
import ./census { Census }
import ./input { Fragment }
import ./matching
import ./note { Note, Place }
import ./repeats { Repeat }
import ./tooth { Jaw, Kind, Tooth }

// Writes places as the note has them, as in "L [p2] p3 R p3".
fn shorthand(places: [Place], written: Note) -> Text {
  sightings = written.sightings().filter(sighting => places.has(sighting.place))
  var marks = List<note.Mark>()
  for run in sightings.chunks_by(sighting => sighting.place.side) {
    marks.push(:side(run[0].place.side))
    for sighting in run { marks.push(:tooth(sighting)) }
  }

  note.text_of(marks)
}

fn what_it_has(candidate: Animal, jaw: Jaw, kind: Kind) -> Text {
  teeth = "{jaw.name} {kind.name}"
  match candidate.row(jaw, kind) {
    :counted(_, 0) | :listed(_, []) => "it has no {teeth}s"
    :counted(_, most) => "it has at most {animal.count_text(most, jaw, kind)}"
    :listed(_, [number]) => "its only {teeth} is {Tooth { jaw, kind, number }}"
    :listed(_, numbers) => {
      codes = numbers.map(number => "{Tooth { jaw, kind, number }}")
      "its {teeth}s are {codes.join(" ")}"
    }
    :unknown => panic("an unknown row is never evidence against an animal")
  }
}

fn what_it_needs(candidate: Animal, jaw: Jaw, kind: Kind) -> Text {
  match candidate.row(jaw, kind) {
    :listed(least, numbers) if least == numbers.size => what_it_has(candidate, jaw, kind)
    :listed(least, _) | :counted(least, _) =>
      "it has at least {animal.count_text(least, jaw, kind)}"
    :unknown => panic("an unknown row is never evidence against an animal")
  }
}

// Gives one reason for each kind of tooth in `evidence`.
fn reasons(
  candidate: Animal,
  evidence: [Place],
  written: Note,
  explain: fn(Animal, Jaw, Kind) -> Text,
) -> List<Text> {
  rows = evidence.group_by(place => (place.tooth.jaw, place.tooth.kind))
  rows.map((row, places) => "{shorthand(places, written)} ({explain(candidate, row.0, row.1)})")
}

fn names_at(positions: [Int], animals: [Animal]) -> Text {
  positions.map(at => animals[at].name[..]).join(", ")
}

// Gives a line for each of the note's jaws that some of its possible animals leave out.
fn not_compared(written: Note, possible: [Int], animals: [Animal]) -> Text {
  sightings = written.sightings()
  var text = ""
  for jaw in Jaw.all {
    if not sightings.any(sighting => sighting.place.tooth.jaw == jaw) { continue }
    unlisted = possible.filter(at => animals[at].leaves_out(jaw))
    if unlisted.is_empty() { continue }
    text += "  {jaw.name} teeth not listed, so not compared: {names_at(unlisted, animals)}\n"
  }

  text
}

pub fn on_fragment(fragment: Fragment, animals: [Animal]) -> Text {
  written = fragment.note
  var possible = List<Int>(), cautions = "", exclusions = ""
  for at, verdict in matching.verdicts(animals, written) {
    candidate = animals[at]
    match verdict {
      :possible => possible.push(at)
      :doubtful(doubts) => {
        possible.push(at)
        cautions += "  caution: if the implied teeth are there, {candidate.name} is excluded"
        cautions += " by {reasons(candidate, doubts, written, what_it_has).join(" and ")}\n"
      }
      :excluded(present, absent) => {
        why = reasons(candidate, present, written, what_it_has)
          + reasons(candidate, absent, written, what_it_needs)
        exclusions += "  excluded: {candidate.name}, by {why.join(" and ")}\n"
      }
    }
  }

  var text = "{fragment.label}: {written}\n"
  implied = written.implied()
  if not implied.is_empty() {
    text += "  implied by a range: {shorthand(implied, written)}\n"
  }

  names = if possible.is_empty() {
    "none of the reference animals"
  } else {
    names_at(possible, animals)
  }

  text + "  possible: {names}\n" + not_compared(written, possible, animals) + cautions + exclusions
}

fn repeat_text(repeat: Repeat, fragments: [Fragment]) -> Text {
  labels = repeat.holders.map(at => fragments[at].label).join(", ")
  match repeat.sides {
    :one(side) => "{Place { side, tooth: repeat.tooth }} in {labels}"
    :all(_) =>
      "{repeat.tooth} in {labels} ({repeat.copies()} copies need {repeat.animals()} animals)"
  }
}

pub fn on_count(count: Census, fragments: [Fragment]) -> Text {
  // The minimum is the number that's needed, and it's hedged unless that many are also enough.
  claim if count.bounds.at_least < count.bounds.at_most {
    result.starts_with("Minimum number of animals: at least {count.bounds.at_least}\n")
  } else {
    result.starts_with("Minimum number of animals: {count.bounds.at_least}\n")
  }

  (at_least, at_most) = (count.bounds.at_least, count.bounds.at_most)
  hedge = if at_least < at_most { "at least " } else { "" }
  var text = "Minimum number of animals: {hedge}{at_least}\n"
  if count.most_repeated is some(repeat) {
    text += "  most repeated tooth: {repeat_text(repeat, fragments)}\n"
  } else if fragments.any(fragment => fragment.note.is_unsided()) {
    text += "  no tooth is repeated on a known side\n"
  } else {
    text += "  no tooth is repeated on the same side\n"
  }

  if not count.by_species.is_empty() {
    text += "  these have no possible match in common, so they add up:\n"
  }

  for repeat in count.by_species {
    text += "    {repeat.holders.size} for {repeat_text(repeat, fragments)}\n"
  }

  if count.is_raised_by_search {
    has_absence = fragments.any(fragment => not fragment.note.absent().is_empty())
    text += "  any fewer would give an animal the same tooth twice, "
    if has_absence { text += "a tooth where it has none, " }
    text += "or teeth that exclude its species\n"
  }

  if at_least < at_most {
    text += "  {at_most} would be enough, and there are too many ways to try with fewer\n"
  }

  text
}
