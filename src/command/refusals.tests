// The lines that the command refuses, and those like them that it accepts.
import server/scenarios { CommandResult, run_command, write_file }
import ../main { dog_cat_and_beaver, run_on, with_tool }

// Each of `lines` is a bad line's number and its message. Standard input is the file "-".
fn refused(file: Str, lines: [(Int, Str)]) -> CommandResult {
  messages = lines.map(((number, message)) => "dental-match: {file}:{number}: {message}\n")
  CommandResult { exit_code: 1, stderr: messages.join("") }
}

const needs_a_side = "a note starts with its side: L, R, or ? if it isn't known"

const needs_a_space = "a comment needs a space after its #"

const like_a_formula = "the tooth list looks like a formula, which is written as in 3.1.4.2/3.1.4.3"

fn across_kinds(range: Str) -> Text {
  "\"{range}\" runs from one kind of tooth into another: in a list with no formula,"
    + " write each kind apart, as in p3-4 m1-3"
}

fn too_many(canines: Str) -> Text {
  "the formula allows {canines}, but the most is 1:"
    + " its order is incisors, canines, premolars, molars"
}

fn no_molar(jaw: Str) -> Text {
  "the tooth list names no {jaw} molar, but a list alone has to be all of each jaw that it"
    + " mentions: put a formula first, as in 3.1.3.1/3.1.2.1 P2-4 p3-4"
}

test "bad lines are named, and there is no report" with scenarios {
  with_tool(() => {
    expect run_command("animals", input: "A: L p3\nB: L p3 p3\n")
      == refused("-", [(2, "L p3 is noted twice")])
    write_file("bad", "ox: 0.0.3.3\n\nelk\n")
    expect run_command("animals bad") == refused("bad", [(1, needs_a_side), (3, needs_a_side)])
    expect run_command("bad finds") == refused("bad", [
      (1, "\"0.0.3.3\" isn't a dental formula such as 3.1.4.2/3.1.4.3"),
      (3, "an animal starts with its name and a colon, as in dog: 3.1.4.2/3.1.4.3"),
    ])
  })
}

test "misleading references are reported along with the file's other bad lines" with scenarios {
  references = """
    dog: I3 C1 P4 M2
    cat: 3.1.3.1/3.1.2.1
    beaver: i1 p4-m3
    elk:
    fox: 3.4.1.2/3.4.1.3
    """
  with_tool(() => {
    expect run_on(references, "A: L m1\n") == refused("animals", [
      (1, like_a_formula),
      (3, across_kinds("p4-m3")),
      (4, "an animal needs a dental formula or a tooth list"),
      (5, too_many("4 upper canines")),
    ])
  })
}

test "a label can't be used twice" with scenarios {
  with_tool(() => {
    expect run_on("dog: 3.1.4.2/3.1.4.3\n", "A: L p3\nA: R p3\n")
      == refused("-", [(2, "the name \"A\" is already used on line 1")])
  })
}

test "a line that was commented out with no space is refused" with scenarios {
  with_tool(() => {
    expect run_on("dog: 3.1.4.2/3.1.4.3\n", "#J1: L p3\nJ2: L p3\n")
      == refused("-", [(1, needs_a_space)])
    expect run_on("#dog: 3.1.4.2/3.1.4.3\n", "J2: L p3\n")
      == refused("animals", [(1, needs_a_space)])
  })
}

test "a line that's refused for its # may get a second message" with scenarios {
  with_tool(() => {
    expect run_on("#dog: I3 C1 P4 M2\n", "A: L p3\n")
      == refused("animals", [(1, needs_a_space), (1, like_a_formula)])
  })
}

test "a formula that's written as in a textbook is refused" with scenarios {
  with_tool(() => {
    expect run_on("dog: I3 C1 P4 M2\n", "A: L P1-4\n") == refused("animals", [(1, like_a_formula)])
    expect run_on("dog: 3.1.4.2/3.1.4.3\nbeaver: I1 P4 M1-3 i1 p1 m3\n", "A: L m1\n")
      == refused("animals", [(2, like_a_formula)])
  })
}

test "one tooth of each kind is a list, after a formula or with only two kinds" with scenarios {
  references = "mouse: I1 M1 i1 m1\nodd: 1.0.1.1/1.0.1.1 i1 p4 m1\n"
  with_tool(() => {
    expect run_on(references, "A: L p4 m1\n") == CommandResult {
      stdout: """
        A: L p4 m1
          possible: odd
          excluded: mouse, by L p4 (it has no lower premolars)

        Minimum number of animals: 1
          no tooth is repeated on the same side

        """,
    }
  })
}

test "a range across kinds is refused in a list with no formula" with scenarios {
  with_tool(() => {
    expect run_on("opossum: i1-m4\n", "A: L i4\n")
      == refused("animals", [(1, across_kinds("i1-m4"))])
  })
}

test "a range may cross kinds after a formula, and in a fragment" with scenarios {
  references = "opossum: i1-4 c p1-3 m1-4\npig: 3.1.4.3/3.1.4.3 I1-M3 i1-m3\n"
  with_tool(() => {
    expect run_on(references, "A: L i4\nB: R p3-m1\n") == CommandResult {
      stdout: """
        A: L i4
          possible: opossum
          excluded: pig, by L i4 (its lower incisors are i1 i2 i3)

        B: R p3 p4 m1
          implied by a range: R p4
          possible: opossum, pig
          caution: if the implied teeth are there, opossum is excluded by R p4 (its lower premolars are p1 p2 p3)

        Minimum number of animals: 1
          no tooth is repeated on the same side

        """,
    }
  })
}

test "a list of premolars whose formula was left off is refused" with scenarios {
  with_tool(() => {
    expect run_on("cat: P2-4 p3-4\n", "A: L c p3 p4 m1\n")
      == refused("animals", [(1, no_molar("upper"))])
  })
}

test "a formula with more than one canine is refused" with scenarios {
  with_tool(() => {
    expect run_on("dog: 3.4.1.2/3.4.1.3\n", "A: L p1-4\n")
      == refused("animals", [(1, too_many("4 upper canines"))])
    expect run_on("horse: 3.0-1.3-4.3/3.0-2.3.3\n", "A: L c\n")
      == refused("animals", [(1, too_many("2 lower canines"))])
  })
}

test "a formula that was copied with its total is refused" with scenarios {
  message = "the formula allows 42 lower molars, but the most is 9: leave off any total"
  with_tool(() => {
    expect run_on("dog: 3.1.4.2/3.1.4.3 - 42\n", "A: R m4\n") == refused("animals", [(1, message)])
  })
}

test "a formula may give no molars or nine, and a label may be a # and a number" with scenarios {
  references = """
    ## A formula may give no molars, or nine.
    walrus: 1.1.3.0/0.1.3.0 p2-4
    armadillo: 0.0.0.7-9/0.0.0.9
    """
  with_tool(() => {
    expect run_on(references, "# J1: L p3\n#12: L p3\n") == CommandResult {
      stdout: """
        #12: L p3
          possible: walrus
          excluded: armadillo, by L p3 (it has no lower premolars)

        Minimum number of animals: 1
          no tooth is repeated on the same side

        """,
    }
  })
}

test "an absent tooth can't be noted twice, or in brackets" with scenarios {
  with_tool(() => {
    expect run_on("dog: 3.1.4.2/3.1.4.3\n", "A: L p3-m1 !p4\n")
      == refused("-", [(1, "L p4 is noted twice")])
    expect run_on("dog: 3.1.4.2/3.1.4.3\n", "A: L !p1 p2\nB: L [!p1] p2\n")
      == refused("-", [(2, "a ! can't be in brackets: an absent tooth has no socket")])
  })
}

test "a ? can't go with another side mark, and a note with no side is told of it" with scenarios {
  second_side = "a ? stands for the side of a whole note, so the note can't have another side mark"
  with_tool(() => {
    expect run_on(dog_cat_and_beaver, "A: ? m1\nB: ? p3 L p4\n") == refused("-", [(2, second_side)])
    expect run_on(dog_cat_and_beaver, "A: ? m1\nB: R m2\nC: L p3 ? p4\n")
      == refused("-", [(3, second_side)])
    expect run_on(dog_cat_and_beaver, "A: p3-m1\n") == refused("-", [(1, needs_a_side)])
  })
}
