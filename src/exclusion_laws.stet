// What an exclusion must mean, stated apart from the code that decides it.
import ./animal { Animal }
import ./matching { contradicts, fits }
import ./note { Place }

spec fn is_piece_of(piece: [Place], whole: [Place]) -> Bool {
  piece.all_distinct(place => place) and every place in piece { whole.has(place) }
}

// The teeth of `mouth` that a formula counts together with the one at `place`.
spec fn row_at(mouth: [Place], place: Place) -> [Place] {
  mouth.filter(other => {
    (other.side, other.tooth.jaw, other.tooth.kind)
      == (place.side, place.tooth.jaw, place.tooth.kind)
  })
}

spec fn has_room_for(animal: Animal, mouth: [Place], place: Place) -> Bool {
  rows = if place.tooth.jaw == :upper { animal.upper } else { animal.lower }
  match rows[Int(place.tooth.kind)] {
    :unknown => true
    :listed(numbers) => numbers.has(place.tooth.number)
    :counted(most) => {
      row_at(mouth, place).size <= most
        and (place.tooth.kind != :molar or place.tooth.number <= most)
    }
  }
}

// Says whether one such animal could have all of these teeth.
spec fn could_have(animal: Animal, mouth: [Place]) -> Bool {
  every place in mouth { has_room_for(animal, mouth, place) }
}

proof fn piece_has_room(animal: Animal, whole: [Place], piece: [Place], place: Place) {
  require is_piece_of(piece, whole), has_room_for(animal, whole, place)
  claim has_room_for(animal, piece, place)

  pigeonhole(row_at(piece, place), each => each, row_at(whole, place))
}

proof fn room_is_no_contradiction(animal: Animal, seen: [Place], place: Place) {
  require has_room_for(animal, seen, place)
  claim not contradicts(place, animal, seen)
}

// The code never counts molars, but those with different numbers up to `most` can't be more.
proof fn fit_has_room(animal: Animal, seen: [Place], place: Place) {
  require seen.all_distinct(each => each), seen.has(place), fits(animal, seen)
  claim has_room_for(animal, seen, place)

  if place.tooth.kind == :molar and animal.row(place.tooth.jaw, :molar) is :counted(most) {
    pigeonhole_in_range(row_at(seen, place), other => other.tooth.number, 1, most + 1)
  }
}

pub proof fn no_piece_excludes_its_own_animal(animal: Animal, mouth: [Place], piece: [Place]) {
  require could_have(animal, mouth), is_piece_of(piece, mouth)
  claim fits(animal, piece)

  prove every place in piece { not contradicts(place, animal, piece) } by {
    piece_has_room(animal, mouth, piece, place)
    room_is_no_contradiction(animal, piece, place)
  }
}

pub proof fn a_match_could_have_all_that_was_seen(animal: Animal, seen: [Place]) {
  require seen.all_distinct(place => place), fits(animal, seen)
  claim could_have(animal, seen)

  prove every place in seen { has_room_for(animal, seen, place) } by {
    fit_has_room(animal, seen, place)
  }
}

pub proof fn breaking_more_off_never_excludes(animal: Animal, seen: [Place], piece: [Place]) {
  require seen.all_distinct(place => place), fits(animal, seen), is_piece_of(piece, seen)
  claim fits(animal, piece)

  a_match_could_have_all_that_was_seen(animal, seen)
  no_piece_excludes_its_own_animal(animal, seen, piece)
}
