// A made-up dig as the program takes it. This is apart from digs.tests, whose model calls none of
// the program.
import ./animal { Animal }
import ./digs { Dig }
import ./note { Note }

pub fn notes_of(dig: Dig) -> List<Note> { dig.pieces.map(piece => note.parse(piece.text)) }

pub fn animals_of(dig: Dig) -> List<Animal> {
  dig.species.map(each => animal.parse("animal", each.text))
}

// Each fragment's label is its position in the dig.
pub fn fragments_file(dig: Dig) -> Text {
  List.filled_by(dig.pieces.size, at => "{at}: {dig.pieces[at].text}").join("\n")
}

// The animals are named s0, s1 and so on.
pub fn animals_file(dig: Dig) -> Text {
  List.filled_by(dig.species.size, at => "s{at}: {dig.species[at].text}").join("\n")
}
