import ./dig_inputs { animals_of, notes_of }
import ./digs
import ./matching

fn dealt(notes: [Note], animals: [Animal], first_alike: [Int]) -> List<List<Reading>> {
  matches = notes.map(each => matching.possible_matches(animals, each))
  var search = Search(notes, animals, matches)
  search.first_alike = first_alike
  search.first_fit(List.filled_by(notes.size, at => Reading { at }))
}

test "passing over the owners that refused a like fragment changes no group" {
  (has_gaps, has_unsided) = (each(false, true), each(false, true))
  var rng = random.new(6)
  for _ in 0..500 {
    dig = digs.draw(edit rng, has_gaps, has_unsided)
    animals = animals_of(dig)
    written = notes_of(dig)

    // A note that's spelled out takes up the same places, but none of its teeth is implied.
    var notes = written + written + written.map(each => note.parse("{each}"))
    rng.shuffle(edit notes)
    none_alike = List.filled_by(notes.size, at => at)
    expect dealt(notes, animals, first_alike_in(notes)) == dealt(notes, animals, none_alike)
  }
}
