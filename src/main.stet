// The command, which so far expands the note that it's given.
import cli
import io
import system
import ./note

// Expands a note on a jaw fragment.
data Options { note: Text }

Options is cli.Cli { note as "NOTE" }

fn main() -> u8 {
  options = cli.read<Options>("dental-match") catch e { return cli.report(e) }
  expanded = note.parse(options.note) catch e {
    return io.report(1, "dental-match: {system.unquoted_line(e.message)}")
  }

  Console.print("{expanded}")
  0
}
