// dental-match ANIMALS [FRAGMENTS]
//
// Reads both files whole, and prints a report only if every line of them was understood.
import cli
import io
import system
import ./census
import ./counting_laws { are_enough, are_needed }
import ./input
import ./report

const bad_line_code: u8 = 1
const unreadable_code: u8 = 2
const lost_output_code: u8 = 3

// Says which reference animals each jaw fragment could still belong to, and the minimum number of
// animals that the fragments came from.
data Options {
  animals: cli.File,           // lines such as "cat: 3.1.3.1/3.1.2.1 P2-4 p3-4"
  fragments: cli.FileOrDash?,  // lines such as "J1: L i2-3 c [p2] p3-m1" (default: standard input)
}

Options is cli.Cli { animals as "ANIMALS", fragments as "FRAGMENTS" }

fn complain(exit_code: u8, message: Str) -> u8 {
  io.report(exit_code, "dental-match: {system.unquoted_line(message)}")
}

fn refuse_lines(file_name: Str, bad: input.BadLines) -> u8 {
  for line in bad.lines {
    _ = complain(bad_line_code, "{file_name}:{line.number}: {line.message}")
  }

  bad_line_code
}

fn run(options: Options) -> u8 {
  // The count that's reported is right for the animals and the fragments that were read.
  claim before report.on_count(reported, _) {
    any input.read_animals(_) returned references {
      any input.read_fragments(_) returned finds {
        are_needed(reported.bounds.at_least, finds.map(find => find.note), references)
          and are_enough(reported.bounds.at_most, finds.map(find => find.note), references)
      }
    }
  }

  animals = input.read_animals(
    io.reader(options.animals.path()).read_all()
  ) catch input.BadLines(bad) {
    return refuse_lines(options.animals.text(), bad)
  }

  notes = io.reader_or_stdin(options.fragments?.path()).read_all()
  fragments = input.read_fragments(notes) catch bad {
    return refuse_lines(options.fragments?.text() else "-", bad)
  }

  count = census.of(fragments.map(fragment => fragment.note), animals)
  io.with_stdout(print => {
    for fragment in fragments { print(report.on_fragment(fragment, animals) + "\n") }
    print(report.on_count(count, fragments))
  }) catch e {
    return complain(lost_output_code, "the report is incomplete: {e}")
  }

  0
}

fn main() -> u8 {
  options = cli.read<Options>("dental-match") catch e { return cli.report(e) }
  run(options) catch e { complain(unreadable_code, "{e}") }
}
