// What an exclusion by absent teeth must mean, stated apart from the code that decides it.
import ./animal { Animal, Row, is_consistent }
import ./exclusion_laws { could_have, is_piece_of }
import ./matching { in_same_row, is_match, is_missed, is_rising }
import ./note { Place, Side }
import ./tooth { Kind, Number }

part proofs/absence_laws

spec fn row_for(animal: Animal, place: Place) -> Row {
  rows = if place.tooth.jaw == :upper { animal.upper } else { animal.lower }
  rows[Int(place.tooth.kind)]
}

spec fn least_of(row: Row) -> Int {
  match row {
    :unknown => 0
    :listed(least, _) | :counted(least, _) => least
  }
}

spec fn usual_end(kind: Kind) -> Int {
  match kind {
    :incisor | :molar => 3
    :canine => 1
    :premolar => 4
  }
}

// The numbers that the animal's teeth in this row may have.
spec fn places_of(row: Row, kind: Kind) -> [Int] {
  match row {
    :unknown => []
    :listed(_, numbers) => numbers.map(number => Int(number))
    :counted(_, most) => range_list(1, max(usual_end(kind), most) + 1)
  }
}

// The places that have to hold its least count. Molars are lost from the back, so they get no more.
spec fn places_for_least(animal: Animal, place: Place) -> [Int] {
  row = row_for(animal, place)
  places = places_of(row, place.tooth.kind)
  if place.tooth.kind == :molar { places.first_items(least_of(row)) } else { places }
}

// Says that one of `places` has this number, and the side, the jaw and the kind of `place`.
spec fn has_number(places: [Place], place: Place, number: Int) -> Bool {
  any other in places {
    (other.side, other.tooth.jaw, other.tooth.kind, other.tooth.number)
      == (place.side, place.tooth.jaw, place.tooth.kind, number)
  }
}

spec fn leave_enough(animal: Animal, gaps: [Place], place: Place) -> Bool {
  places_for_least(animal, place).count(number => not has_number(gaps, place, number))
    >= least_of(row_for(animal, place))
}

// Says whether one such animal could lack all of these teeth.
pub spec fn could_lack(animal: Animal, gaps: [Place]) -> Bool {
  every place in gaps { leave_enough(animal, gaps, place) }
}

// Absent teeth are judged apart from present ones.
pub spec fn could_show(animal: Animal, teeth: [Place], gaps: [Place]) -> Bool {
  could_have(animal, teeth) and could_lack(animal, gaps)
}

// Says that the gaps leave this row too few places, and that this absence is in one of them.
pub spec fn is_needed(animal: Animal, gaps: [Place], place: Place) -> Bool {
  not leave_enough(animal, gaps, place) and places_for_least(animal, place).has(place.tooth.number)
}

// Says that the mouth's teeth in this row are all that one such animal had there. It has its least
// count or more, each in one of its places, and each molar has all those that go in front of it.
spec fn is_whole_row(animal: Animal, mouth: [Place], place: Place) -> Bool {
  row = row_for(animal, place)
  places = places_of(row, place.tooth.kind)
  teeth = mouth.filter(other => in_same_row(other, place))
  row is :unknown
    or (teeth.size >= least_of(row) and every each in teeth {
      places.has(each.tooth.number) and every number in places {
        if place.tooth.kind == :molar and number < each.tooth.number {
          has_number(mouth, place, number)
        }
      }
    })
}

// A piece of a real jaw never excludes the animal that it came from. The claim of `is_match` only
// says that the code follows `could_show`, and this says that `could_show` is fair to a real
// animal. With no gaps, it asks only that the animal could have the mouth's teeth.
pub proof fn no_piece_with_gaps_excludes_its_own_animal(
  animal: Animal,
  mouth: [Place],
  teeth: [Place],
  gaps: [Place],
) {
  require mouth.all_distinct(place => place), could_have(animal, mouth), is_piece_of(teeth, mouth)
  require gaps.all_distinct(gap => gap)
  require every gap in gaps { not mouth.has(gap) and is_whole_row(animal, mouth, gap) }
  claim is_match(animal, teeth, gaps)

  exclusion_laws.could_have_any_piece(animal, mouth, teeth)
  prove every gap in gaps { leave_enough(animal, gaps, gap) } by {
    a_whole_row_is_enough(animal, mouth, gaps, gap)
  }
}

// Breaking more off never excludes another animal. Unlike the proof above, this holds for every
// animal that matches, even one that no whole jaw with these teeth and gaps could belong to.
pub proof fn leaving_anything_out_never_excludes(
  animal: Animal,
  teeth: [Place],
  gaps: [Place],
  fewer_teeth: [Place],
  fewer_gaps: [Place],
) {
  require teeth.all_distinct(place => place), gaps.all_distinct(gap => gap)
  require is_match(animal, teeth, gaps)
  require is_piece_of(fewer_teeth, teeth), is_piece_of(fewer_gaps, gaps)
  claim is_match(animal, fewer_teeth, fewer_gaps)

  exclusion_laws.could_have_any_piece(animal, teeth, fewer_teeth)
  could_lack_fewer(animal, gaps, fewer_gaps)
}
