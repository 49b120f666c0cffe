// What an exclusion must mean, stated apart from the code that decides it. The claim of
// `matching.fits` says that the code agrees with `could_have`. The rules about pieces of jaws are
// in absence_laws.stet, where they cover gaps as well as teeth.
import ./animal { Animal }
import ./matching { contradicts }
import ./note { Place, Side }

pub spec fn is_piece_of(piece: [Place], whole: [Place]) -> Bool {
  piece.all_distinct(place => place) and every place in piece { whole.has(place) }
}

// The teeth of `mouth` that a formula counts together with the one at `place`.
spec fn row_at(mouth: [Place], place: Place) -> [Place] {
  mouth.filter(other => {
    (other.side, other.tooth.jaw, other.tooth.kind)
      == (place.side, place.tooth.jaw, place.tooth.kind)
  })
}

spec fn has_room_for(animal: Animal, mouth: [Place], place: Place) -> Bool {
  rows = if place.tooth.jaw == :upper { animal.upper } else { animal.lower }
  match rows[Int(place.tooth.kind)] {
    :unknown => true
    :listed(_, numbers) => numbers.has(place.tooth.number)
    :counted(_, most) => {
      row_at(mouth, place).size <= most
        and (place.tooth.kind != :molar or place.tooth.number <= most)
    }
  }
}

// Says whether one such animal could have all of these teeth.
pub spec fn could_have(animal: Animal, mouth: [Place]) -> Bool {
  every place in mouth { has_room_for(animal, mouth, place) }
}

// Any number of teeth, for a claim to range over.
pub spec data Teeth { places: List<Place> }

// Says that the tooth is one too many: the animal could have some of what was seen, but not with
// this tooth as well. Those may be no teeth at all, if it never has this one.
pub spec fn tells_against(animal: Animal, seen: [Place], place: Place) -> Bool {
  any others: Teeth { is_one_too_many(animal, seen, others.places, place) }
}

spec fn is_one_too_many(animal: Animal, seen: [Place], others: [Place], place: Place) -> Bool {
  is_piece_of(others + [place], seen)
    and could_have(animal, others)
    and not could_have(animal, others + [place])
}

proof fn piece_has_room(animal: Animal, whole: [Place], piece: [Place], place: Place) {
  require is_piece_of(piece, whole), has_room_for(animal, whole, place)
  claim has_room_for(animal, piece, place)

  pigeonhole(row_at(piece, place), each => each, row_at(whole, place))
}

proof fn room_is_no_contradiction(animal: Animal, seen: [Place], place: Place) {
  require has_room_for(animal, seen, place)
  claim not contradicts(place, animal, seen)
}

// The code never counts molars, but those with different numbers up to `most` can't be more.
proof fn fit_has_room(animal: Animal, seen: [Place], place: Place) {
  require seen.all_distinct(each => each), seen.has(place)
  require every each in row_at(seen, place) { not contradicts(each, animal, seen) }
  claim has_room_for(animal, seen, place)

  if place.tooth.kind == :molar and animal.row(place.tooth.jaw, :molar) is :counted(_, most) {
    pigeonhole_in_range(row_at(seen, place), other => other.tooth.number, 1, most + 1)
  }
}

pub proof fn only_a_contradiction_excludes(animal: Animal, seen: [Place]) {
  require seen.all_distinct(place => place)
  claim could_have(animal, seen) == not seen.any(place => contradicts(place, animal, seen))

  if could_have(animal, seen) {
    prove every place in seen { not contradicts(place, animal, seen) } by {
      room_is_no_contradiction(animal, seen, place)
    }
  } else if not seen.any(place => contradicts(place, animal, seen)) {
    prove every place in seen { has_room_for(animal, seen, place) } by {
      fit_has_room(animal, seen, place)
    }
  }
}

// With the claim of `matching.fits`, this says that no piece excludes its own animal by its teeth.
pub proof fn could_have_any_piece(animal: Animal, mouth: [Place], piece: [Place]) {
  require could_have(animal, mouth), is_piece_of(piece, mouth)
  claim could_have(animal, piece)

  prove every place in piece { has_room_for(animal, piece, place) } by {
    piece_has_room(animal, mouth, piece, place)
  }
}

// If an animal could have some teeth on one side, it could have them on either side, or on both.
pub proof fn the_sides_are_alike(animal: Animal, mouth: [Place], side: Side, teeth: [Place]) {
  require could_have(animal, mouth), teeth.all_distinct(place => place)
  require every place in teeth { mouth.has(Place { side, tooth: place.tooth }) }
  claim could_have(animal, teeth)

  prove every place in teeth { has_room_for(animal, teeth, place) } by {
    twin = Place { side, tooth: place.tooth }
    pigeonhole(row_at(teeth, place), each => Place { side, tooth: each.tooth }, row_at(mouth, twin))
  }
}

proof fn contradiction_tells_against(animal: Animal, seen: [Place], place: Place) {
  require seen.all_distinct(each => each), seen.has(place), contradicts(place, animal, seen)
  claim tells_against(animal, seen, place)

  if animal.row(place.tooth.jaw, place.tooth.kind) is :counted(_, most)
      and place.tooth.kind != :molar {
    // As many others of its kind as the formula allows leave no room for this one.
    row = row_at(seen, place)
    rest = row.filter(other => other != place)
    prove rest.size == row.size - 1
    others = Teeth { places: rest[..most] }
    prove is_piece_of(others.places + [place], seen)
    prove could_have(animal, others.places)
    prove row_at(others.places + [place], place).size == most + 1
    prove not has_room_for(animal, others.places + [place], place)
    prove is_one_too_many(animal, seen, others.places, place)
  } else {
    others = Teeth { places: [] }
    prove is_one_too_many(animal, seen, others.places, place)
  }
}

proof fn one_too_many_contradicts(animal: Animal, seen: [Place], others: [Place], place: Place) {
  require seen.all_distinct(each => each), is_one_too_many(animal, seen, others, place)
  claim contradicts(place, animal, seen)

  if not contradicts(place, animal, seen) {
    piece = others + [place]
    pigeonhole(piece, each => each, seen)
    pigeonhole(row_at(piece, place), each => each, row_at(seen, place))
    fit_has_room(animal, piece, place)
  }
}

pub proof fn contradictions_tell_against(animal: Animal, seen: [Place]) {
  require seen.all_distinct(place => place)
  claim every place in seen {
    contradicts(place, animal, seen) == tells_against(animal, seen, place)
  }

  prove every place in seen {
    if contradicts(place, animal, seen) { tells_against(animal, seen, place) }
  } by {
    contradiction_tells_against(animal, seen, place)
  }

  prove every place in seen {
    every others: Teeth {
      if is_one_too_many(animal, seen, others.places, place) { contradicts(place, animal, seen) }
    }
  } by {
    one_too_many_contradicts(animal, seen, others.places, place)
  }
}
