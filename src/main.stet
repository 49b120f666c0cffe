// The command, which so far expands the tooth codes that it's given.
import cli
import io
import system
import ./tooth

// Expands tooth codes.
data Options { codes: Text }

Options is cli.Cli { codes as "CODES" }

fn main() -> u8 {
  options = cli.read<Options>("dental-match") catch e { return cli.report(e) }
  for word in tooth.words_of(options.codes) {
    span = tooth.parse_span(word) catch e {
      return io.report(1, "dental-match: {system.unquoted_line(e.message)}")
    }

    Console.print(span.teeth().map(each => "{each}").join(" "))
  }

  0
}
