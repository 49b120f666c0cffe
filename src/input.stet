// The two input files. Each line of them is `NAME: DESCRIPTION`, a comment or blank.
import ./animal { Animal }
import ./note { Note }
import ./tooth { mistake }

pub data Fragment { label: Text, note: Note }
pub data BadLine { number: Int, message: Text }

// Every line of a file that was refused.
pub data BadLines { lines: List<BadLine> }

const byte_order_mark = "\u{feff}"
const line_separator = "\u{2028}"
const paragraph_separator = "\u{2029}"

fn with_plain_spaces(text: Str) -> Text {
  var plain = ""
  for char in text.chars {
    plain.push_char(if char.is_space() { ' ' } else { char })
  }

  plain
}

fn text_of(line: [u8]) -> Text {
  text = line.utf8() else fail mistake("the line isn't UTF-8")
  plain = text.trim_prefix(byte_order_mark).trim_suffix("\r").replace("\t", " ")

  // A lone CR would hide the lines after it, and an escape would garble the report.
  if plain.has_controls() { fail mistake("the line has a control character") }
  if plain.contains(line_separator) or plain.contains(paragraph_separator) {
    fail mistake("the line has a break in it that isn't LF or CR LF")
  }

  with_plain_spaces(plain)
}

type LineKind = blank | comment | unspaced_comment | entry

// A comment's # has to stand by itself, so that a field number such as #12 isn't silently skipped.
// Only a number may directly follow it, since #J1 may be a line that was meant to be left out.
fn kind_of(text: Str) -> LineKind {
  first_word = text.words().first() else return :blank
  rest = first_word.strip_prefix("#") else return :entry
  if rest.bytes.all(byte => byte == '#') { return :comment }
  if rest[0].is_digit() { :entry } else { :unspaced_comment }
}

fn split_name(text: Str) -> (Str?, Str) {
  (name, some(description)) = text.cut(':') else return (none, text)
  if name.is_blank() { fail mistake("there's no name before the colon") }
  (name.trim(), description)
}

// The line may be an entry after all, so a mistake in its teeth or counts is reported as well.
fn messages_on_unspaced_comment<T: Owned>(
  text: Str,
  parse: fn(Str, Str) -> T fails tooth.Mistake,
) -> List<Text> {
  var messages: List<Text> = ["a comment needs a space after its #"]
  if split_name(text) is (some(name), description) {
    _ = parse(name, description) catch e { messages.push(e.message) }
  }

  messages
}

fn use_name(edit line_of: Map<Text, Int>, name: Str, number: Int) {
  if line_of.get(name) is some(earlier) {
    fail mistake("the name \"{name}\" is already used on line {earlier}")
  }

  line_of[name] = number
}

// Passes each line's name and description to `parse`. A line with no name gets one from `unnamed`.
fn read_lines<T: Owned>(
  contents: [u8],
  unnamed: fn(Int) -> Text fails tooth.Mistake,
  parse: fn(Str, Str) -> T fails tooth.Mistake,
) -> List<T> {
  var entries = List<T>(), bad = List<BadLine>(), line_of = Map<Text, Int>()
  for index, line in contents.split('\n').list() {
    number = index + 1
    messages: List<Text> = {
      text = text_of(line)
      match kind_of(text) {
        :blank | :comment => []
        :unspaced_comment => messages_on_unspaced_comment(text, parse)
        :entry => {
          (given, description) = split_name(text)
          name = if given is some(written) { "{written}" } else { unnamed(number) }
          use_name(edit line_of, name, number)
          entries.push(parse(name, description))
          []
        }
      }
    } catch e {
      [e.message]
    }

    for message in take messages { bad.push(BadLine { number, message }) }
  }

  if not bad.is_empty() { fail BadLines { lines: bad } }
  entries
}

pub fn read_animals(contents: [u8]) -> List<Animal> {
  read_lines(
    contents,
    _ => fail mistake("an animal starts with its name and a colon, as in dog: 3.1.4.2/3.1.4.3"),
    animal.parse,
  )
}

pub fn read_fragments(contents: [u8]) -> List<Fragment> {
  read_lines(
    contents,
    number => "line {number}",
    (label, description) => Fragment { label, note: note.parse(description) },
  )
}
