// Why counting a row's absences, as the code does, comes to the same as counting the places left.
part of absence_laws

proof fn places_are_distinct(animal: Animal, place: Place) {
  claim places_of(row_for(animal, place), place.tooth.kind).all_distinct(number => number)
  claim is_rising(places_of(row_for(animal, place), place.tooth.kind))
  claim places_for_least(animal, place).size >= least_of(row_for(animal, place))
}

proof fn each_gap_takes_a_place(places: [Int], gaps: [Place], place: Place) {
  require places.all_distinct(number => number), gaps.all_distinct(gap => gap)
  claim places.count(number => not has_number(gaps, place, number))
    == places.size - gaps.count(gap => in_same_row(gap, place) and places.has(gap.tooth.number))

  lost = gaps.filter(gap => in_same_row(gap, place) and places.has(gap.tooth.number))
  taken = places.filter(number => has_number(gaps, place, number))
  pigeonhole(lost, gap => Int(gap.tooth.number), taken)
  pigeonhole(taken, number => number, lost.map(gap => Int(gap.tooth.number)))
}

proof fn a_listed_molar_is_needed(numbers: [Number], least: Size, number: Number) {
  claim numbers.first_items(least).has(number)
    == numbers.map(each => Int(each)).first_items(least).has(number)
}

proof fn a_missed_molar_is_needed(animal: Animal, gaps: [Place], place: Place) {
  require gaps.has(place), place.tooth.kind == :molar
  claim is_missed(place, animal, gaps) == is_needed(animal, gaps, place)

  places = places_for_least(animal, place)
  match row_for(animal, place) {
    :unknown => {}
    :listed(least, numbers) => a_listed_molar_is_needed(numbers, least, place.tooth.number)
    :counted(least, _) => {
      if place.tooth.number <= least { prove places[place.tooth.number - 1] == place.tooth.number }
    }
  }
}

proof fn gaps_in_a_count(last: Int, gaps: [Place], place: Place) {
  require last >= 0, gaps.all_distinct(gap => gap)
  claim range_list(1, last + 1).count(number => not has_number(gaps, place, number))
    == last - gaps.count(gap => in_same_row(gap, place) and gap.tooth.number <= last)

  places = range_list(1, last + 1)
  each_gap_takes_a_place(places, gaps, place)
  prove every number: Number { places.has(number) == (number <= last) } by {
    if number <= last { prove places[number - 1] == number }
  }
}

proof fn missed_is_needed(animal: Animal, gaps: [Place], place: Place) {
  require gaps.all_distinct(gap => gap), gaps.has(place)
  claim is_missed(place, animal, gaps) == is_needed(animal, gaps, place)

  if place.tooth.kind == :molar {
    a_missed_molar_is_needed(animal, gaps, place)
  } else {
    places = places_for_least(animal, place)
    match row_for(animal, place) {
      :unknown => {}
      :listed(_, numbers) => {
        each_gap_takes_a_place(places, gaps, place)
        count_same(
          gaps,
          gap => in_same_row(gap, place) and places.has(gap.tooth.number),
          gap => in_same_row(gap, place) and numbers.has(gap.tooth.number),
        )
      }
      :counted(_, most) => {
        last = max(usual_end(place.tooth.kind), most)
        gaps_in_a_count(last, gaps, place)
        if place.tooth.number <= last { prove places[place.tooth.number - 1] == place.tooth.number }
      }
    }
  }
}

proof fn a_short_row_needs_a_tooth(animal: Animal, gaps: [Place], place: Place) {
  require not leave_enough(animal, gaps, place)
  claim any gap in gaps { is_needed(animal, gaps, gap) }
}

pub proof fn only_a_missed_tooth_excludes(animal: Animal, gaps: [Place]) {
  require gaps.all_distinct(gap => gap)
  claim every place in gaps {
    is_missed(place, animal, gaps) == is_needed(animal, gaps, place)
  }

  claim could_lack(animal, gaps) == not gaps.any(place => is_missed(place, animal, gaps))

  prove every place in gaps {
    is_missed(place, animal, gaps) == is_needed(animal, gaps, place)
  } by {
    missed_is_needed(animal, gaps, place)
  }

  if gaps.first_where(place => not leave_enough(animal, gaps, place)) is some(short) {
    a_short_row_needs_a_tooth(animal, gaps, short)
  }
}

proof fn fewer_gaps_leave_enough(
  animal: Animal,
  gaps: [Place],
  gap: Place,
  few: [Place],
  place: Place,
) {
  require leave_enough(animal, gaps, gap), gap.tooth == place.tooth
  require every number in places_for_least(animal, place) {
    if has_number(few, place, number) { has_number(gaps, gap, number) }
  }

  claim leave_enough(animal, few, place)
}

pub proof fn could_lack_fewer(animal: Animal, gaps: [Place], few: [Place]) {
  require could_lack(animal, gaps), every place in few { gaps.has(place) }
  claim could_lack(animal, few)

  prove every place in few { leave_enough(animal, few, place) } by {
    fewer_gaps_leave_enough(animal, gaps, place, few, place)
  }
}

// If an animal could lack some teeth on one side, it could lack them on either side, or on both.
pub proof fn the_sides_are_alike(animal: Animal, gaps: [Place], side: Side, copied: [Place]) {
  require could_lack(animal, gaps)
  require every place in copied { gaps.has(Place { side, tooth: place.tooth }) }
  claim could_lack(animal, copied)

  prove every place in copied { leave_enough(animal, copied, place) } by {
    fewer_gaps_leave_enough(animal, gaps, Place { side, tooth: place.tooth }, copied, place)
  }
}

// If one of the first molars were missing, the rest would all be in front of it, and so too few.
proof fn a_whole_row_has_its_first_molars(animal: Animal, mouth: [Place], place: Place, at: Int) {
  require mouth.all_distinct(each => each), is_whole_row(animal, mouth, place)
  require place.tooth.kind == :molar, 0 <= at < places_for_least(animal, place).size
  claim has_number(mouth, place, places_for_least(animal, place)[at])

  places_are_distinct(animal, place)
  places = places_of(row_for(animal, place), place.tooth.kind)
  teeth = mouth.filter(other => in_same_row(other, place))
  if not has_number(mouth, place, places[at]) {
    pigeonhole(teeth, each => Int(each.tooth.number), places[..at])
  }
}

proof fn a_whole_row_is_enough(animal: Animal, mouth: [Place], gaps: [Place], place: Place) {
  require mouth.all_distinct(each => each), is_whole_row(animal, mouth, place)
  require every gap in gaps { not mouth.has(gap) }
  claim leave_enough(animal, gaps, place)

  places = places_for_least(animal, place)
  if place.tooth.kind == :molar {
    prove every at in 0..places.size { has_number(mouth, place, places[at]) } by {
      a_whole_row_has_its_first_molars(animal, mouth, place, at)
    }
  } else if row_for(animal, place) is not :unknown {
    teeth = mouth.filter(other => in_same_row(other, place))
    left = places.filter(number => not has_number(gaps, place, number))
    pigeonhole(teeth, each => Int(each.tooth.number), left)
  }
}
