// The two input files. Each line of them is `NAME: DESCRIPTION`, a comment or blank.
import ./animal { Animal }
import ./note { Note }
import ./tooth { mistake }

pub data Fragment { label: Text, note: Note }
pub data BadLine { number: Int, message: Text }

// Every line of a file that was refused.
pub data BadLines { lines: List<BadLine> }

const byte_order_mark = "\u{feff}"
const line_separator = "\u{2028}"
const paragraph_separator = "\u{2029}"

fn with_plain_spaces(text: Str) -> Text {
  var plain = ""
  for char in text.chars {
    plain.push_char(if char.is_space() { ' ' } else { char })
  }

  plain
}

fn text_of(line: [u8]) -> Text {
  text = line.utf8() else fail mistake("the line isn't UTF-8")
  plain = text.trim_prefix(byte_order_mark).trim_suffix("\r").replace("\t", " ")

  // A lone CR would hide the lines after it, and an escape would garble the report.
  if plain.has_controls() { fail mistake("the line has a control character") }
  if plain.contains(line_separator) or plain.contains(paragraph_separator) {
    fail mistake("the line has a break in it that isn't LF or CR LF")
  }

  with_plain_spaces(plain)
}

// The # has to stand by itself, so that a field number such as #12 isn't silently skipped.
fn is_blank_or_comment(text: Str) -> Bool {
  first = text.words().first() else return true
  first.bytes.all(byte => byte == '#')
}

// Only a number may directly follow a #, since #J1 may be a line that was meant to be left out.
fn is_unspaced_comment(text: Str) -> Bool {
  rest = text.trim_start().strip_prefix("#") else return false
  rest.get(0) is not some('0'..='9')
}

fn split_name(text: Str) -> (Str?, Str) {
  (name, some(description)) = text.cut(':') else return (none, text)
  if name.is_blank() { fail mistake("there's no name before the colon") }
  (name.trim(), description)
}

// Passes each line's name and description to `parse`. A line with no name gets one from `unnamed`.
fn read_lines<T: Owned>(
  contents: [u8],
  unnamed: fn(Int) -> Text fails tooth.Mistake,
  parse: fn(Str, Str) -> T fails tooth.Mistake,
) -> List<T> {
  var entries = List<T>(), bad = List<BadLine>(), line_of = Map<Text, Int>()
  for index, line in contents.split('\n').list() {
    number = index + 1
    {
      text = text_of(line)
      if is_blank_or_comment(text) { continue }
      (given, description) = split_name(text)
      if is_unspaced_comment(text) {
        bad.push(BadLine { number, message: "a comment needs a space after its #" })

        // It may be an entry after all, so a mistake in its teeth or counts is reported as well.
        if given is some(written) { _ = parse(written, description) }
        continue
      }

      name = if given is some(written) { "{written}" } else { unnamed(number) }
      if line_of.get(name) is some(earlier) {
        fail mistake("the name \"{name}\" is already used on line {earlier}")
      }

      line_of[name] = number
      entries.push(parse(name, description))
    } catch e {
      bad.push(BadLine { number, message: e.message })
    }
  }

  if not bad.is_empty() { fail BadLines { lines: bad } }
  entries
}

pub fn read_animals(contents: [u8]) -> List<Animal> {
  read_lines(
    contents,
    _ => fail mistake("an animal starts with its name and a colon, as in dog: 3.1.4.2/3.1.4.3"),
    animal.parse,
  )
}

pub fn read_fragments(contents: [u8]) -> List<Fragment> {
  read_lines(
    contents,
    number => "line {number}",
    (label, description) => Fragment { label, note: note.parse(description) },
  )
}
