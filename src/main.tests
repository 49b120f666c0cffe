// These tests run the real main on a simulated machine.
import server/scenarios { CommandResult, run_command, write_file }

const animals = """
  dog: 3.1.4.2/3.1.4.3
  cat: 3.1.3.1/3.1.2.1 P2-4 p3-4
  human: 2.1.2.3/2.1.2.3
  """

const finds = "J1: L i2-3 c [p2] p3-m1\nJ2: R ... m1 [m2]\n"

fn with_tool(scene: fn()) {
  files = [("animals", animals), ("finds", finds), ("bad", "ox: 0.0.3.3\n\nelk\n")]
  scenarios.run(main, autostart: false, files: files.map(x => (x.0, x.1.bytes)), scene)
}

test "fragments come from a file or from standard input" with scenarios {
  expected = """
    J1: L i2 i3 c [p2] p3 p4 m1
      implied by a range: L p4
      possible: dog, human
      caution: if the implied teeth are there, human is excluded by L [p2] p3 p4 (it has at most 2 lower premolars)
      excluded: cat, by L [p2] (its lower premolars are p3 p4)

    J2: R ... m1 [m2]
      possible: dog, human
      excluded: cat, by R [m2] (it has at most 1 lower molar)

    Minimum number of animals: 1
      no tooth is repeated on the same side

    """
  with_tool(() => {
    expect run_command("animals finds") == CommandResult { stdout: expected }
    expect run_command("animals", input: finds) == CommandResult { stdout: expected }
    expect run_command("animals -", input: finds) == CommandResult { stdout: expected }
  })
}

// `stet test --thorough` also damages these samples, to look for a panic.
test "files with every part of the notation are read" with scenarios {
  references = "\u{feff}# Site 4\r\nhorse: 3.0-1.3–4.3 / 3.0-1.3.3, p2-4\r\n\r\nbeaver:\ti1 p4 m1-3"
  notes = "# Trench 2\n#12: L I1–C…[P2-3, M1] R\u{a0}[i1]\nSüd: R ...\nR c1 p3-m2\n"
  files = [("animals", references.bytes), ("finds", notes.bytes)]
  scenarios.run(main, autostart: false, files: files, () => {
    expect run_command("animals finds") == CommandResult {
      stdout: """
        #12: L I1 I2 I3 C ... [P2] [P3] [M1] R [i1]
          implied by a range: L I2 I3
          possible: horse, beaver
          upper teeth not listed, so not compared: beaver

        Süd: R ...
          possible: horse, beaver

        line 4: R c p3 p4 m1 m2
          implied by a range: R p4 m1
          possible: horse
          excluded: beaver, by R c (it has no lower canines) and R p3 (its only lower premolar is p4)

        Minimum number of animals: 1
          no tooth is repeated on the same side

        """,
    }
  })
}

test "bad lines are named, and there is no report" with scenarios {
  with_tool(() => {
    expect run_command("animals", input: "A: L p3\nB: L p3 p3\n")
      == CommandResult { exit_code: 1, stderr: "dental-match: -:2: L p3 is noted twice\n" }
    expect run_command("animals bad") == CommandResult {
      exit_code: 1,
      stderr: """
        dental-match: bad:1: a note starts with its side: L, R, or ? if it isn't known
        dental-match: bad:3: a note starts with its side: L, R, or ? if it isn't known

        """,
    }

    expect run_command("bad finds") == CommandResult {
      exit_code: 1,
      stderr: """
        dental-match: bad:1: "0.0.3.3" isn't a dental formula such as 3.1.4.2/3.1.4.3
        dental-match: bad:3: an animal starts with its name and a colon, as in dog: 3.1.4.2/3.1.4.3

        """,
    }
  })
}

test "a missing file or a wrong command line exits with 2" with scenarios {
  with_tool(() => {
    expect run_command(each("x finds", "animals x"))
      == CommandResult { exit_code: 2, stderr: "dental-match: \"x\": no such file or folder\n" }
    expect run_command("").exit_code == 2
    expect run_command("--help").stdout.contains("L i2-3 c [p2] p3-m1")
  })
}

fn run_on(references: Str, notes: Str) -> CommandResult {
  write_file("animals", references)
  run_command("animals", input: notes)
}

// Each of `lines` is a bad line's number and its message.
fn refused(lines: [(Int, Str)]) -> CommandResult {
  messages = lines.map(((number, message)) => "dental-match: animals:{number}: {message}\n")
  CommandResult { exit_code: 1, stderr: messages.join("") }
}

const like_a_formula = "the tooth list looks like a formula, which is written as in 3.1.4.2/3.1.4.3"

test "a formula that's written as in a textbook is refused" with scenarios {
  with_tool(() => {
    expect run_on("dog: I3 C1 P4 M2\n", "A: L P1-4\n") == refused([(1, like_a_formula)])
    expect run_on("dog: 3.1.4.2/3.1.4.3\nbeaver: I1 P4 M1-3 i1 p1 m3\n", "A: L m1\n")
      == refused([(2, like_a_formula)])
  })
}

test "one tooth of each kind is a list, after a formula or with only two kinds" with scenarios {
  references = "mouse: I1 M1 i1 m1\nodd: 1.0.1.1/1.0.1.1 i1 p4 m1\n"
  with_tool(() => {
    expect run_on(references, "A: L p4 m1\n") == CommandResult {
      stdout: """
        A: L p4 m1
          possible: odd
          excluded: mouse, by L p4 (it has no lower premolars)

        Minimum number of animals: 1
          no tooth is repeated on the same side

        """,
    }
  })
}

fn across_kinds(range: Str) -> Text {
  "\"{range}\" runs from one kind of tooth into another: in a list with no formula,"
    + " write each kind apart, as in p3-4 m1-3"
}

test "a range across kinds is refused in a list with no formula" with scenarios {
  with_tool(() => {
    expect run_on("opossum: i1-m4\n", "A: L i4\n") == refused([(1, across_kinds("i1-m4"))])
  })
}

test "a range may cross kinds after a formula, and in a fragment" with scenarios {
  references = "opossum: i1-4 c p1-3 m1-4\npig: 3.1.4.3/3.1.4.3 I1-M3 i1-m3\n"
  with_tool(() => {
    expect run_on(references, "A: L i4\nB: R p3-m1\n") == CommandResult {
      stdout: """
        A: L i4
          possible: opossum
          excluded: pig, by L i4 (its lower incisors are i1 i2 i3)

        B: R p3 p4 m1
          implied by a range: R p4
          possible: opossum, pig
          caution: if the implied teeth are there, opossum is excluded by R p4 (its lower premolars are p1 p2 p3)

        Minimum number of animals: 1
          no tooth is repeated on the same side

        """,
    }
  })
}

fn too_many(canines: Str) -> Text {
  "the formula allows {canines}, but the most is 1:"
    + " its order is incisors, canines, premolars, molars"
}

test "a formula with more than one canine is refused" with scenarios {
  with_tool(() => {
    expect run_on("dog: 3.4.1.2/3.4.1.3\n", "A: L p1-4\n")
      == refused([(1, too_many("4 upper canines"))])
    expect run_on("horse: 3.0-1.3-4.3/3.0-2.3.3\n", "A: L c\n")
      == refused([(1, too_many("2 lower canines"))])
  })
}

fn no_molar(jaw: Str) -> Text {
  "the tooth list names no {jaw} molar, but a list alone has to be all of each jaw that it"
    + " mentions: put a formula first, as in 3.1.3.1/3.1.2.1 P2-4 p3-4"
}

test "a list of premolars whose formula was left off is refused" with scenarios {
  with_tool(() => {
    expect run_on("cat: P2-4 p3-4\n", "A: L c p3 p4 m1\n") == refused([(1, no_molar("upper"))])
  })
}

test "a formula that was copied with its total is refused" with scenarios {
  message = "the formula allows 42 lower molars, but the most is 9: leave off any total"
  with_tool(() => {
    expect run_on("dog: 3.1.4.2/3.1.4.3 - 42\n", "A: R m4\n") == refused([(1, message)])
  })
}

const needs_a_space = "a comment needs a space after its #"

test "a line that was commented out with no space is refused" with scenarios {
  with_tool(() => {
    expect run_on("dog: 3.1.4.2/3.1.4.3\n", "#J1: L p3\nJ2: L p3\n")
      == CommandResult { exit_code: 1, stderr: "dental-match: -:1: {needs_a_space}\n" }
    expect run_on("#dog: 3.1.4.2/3.1.4.3\n", "J2: L p3\n") == refused([(1, needs_a_space)])
  })
}

test "a formula may give no molars or nine, and a label may be a # and a number" with scenarios {
  references = """
    ## A formula may give no molars, or nine.
    walrus: 1.1.3.0/0.1.3.0 p2-4
    armadillo: 0.0.0.7-9/0.0.0.9
    """
  with_tool(() => {
    expect run_on(references, "# J1: L p3\n#12: L p3\n") == CommandResult {
      stdout: """
        #12: L p3
          possible: walrus
          excluded: armadillo, by L p3 (it has no lower premolars)

        Minimum number of animals: 1
          no tooth is repeated on the same side

        """,
    }
  })
}

test "misleading references are reported along with the file's other bad lines" with scenarios {
  references = """
    dog: I3 C1 P4 M2
    cat: 3.1.3.1/3.1.2.1
    beaver: i1 p4-m3
    elk:
    fox: 3.4.1.2/3.4.1.3
    """
  with_tool(() => {
    expect run_on(references, "A: L m1\n") == refused([
      (1, like_a_formula),
      (3, across_kinds("p4-m3")),
      (4, "an animal needs a dental formula or a tooth list"),
      (5, too_many("4 upper canines")),
    ])
  })
}

test "a lone tooth doesn't fill a socket, and one that matches nothing adds no animal"
    with scenarios {
  with_tool(() => {
    expect run_on("dog: 3.1.4.2/3.1.4.3\n", "A: L [p2] p3\nB: L p2\nC: R m5\n") == CommandResult {
      stdout: """
        A: L [p2] p3
          possible: dog

        B: L p2
          possible: dog

        C: R m5
          possible: none of the reference animals
          excluded: dog, by R m5 (it has at most 3 lower molars)

        Minimum number of animals: 2
          most repeated tooth: L p2 in A, B

        """,
    }
  })
}

test "an absent tooth can't be noted twice, or in brackets" with scenarios {
  with_tool(() => {
    expect run_on("dog: 3.1.4.2/3.1.4.3\n", "A: L p3-m1 !p4\n")
      == CommandResult { exit_code: 1, stderr: "dental-match: -:1: L p4 is noted twice\n" }
    expect run_on("dog: 3.1.4.2/3.1.4.3\n", "A: L !p1 p2\nB: L [!p1] p2\n") == CommandResult {
      exit_code: 1,
      stderr: "dental-match: -:2: a ! can't be in brackets: an absent tooth has no socket\n",
    }
  })
}

test "a beaver's long gap excludes a dog" with scenarios {
  references = """
    dog: 3.1.4.2/3.1.4.3
    cat: 3.1.3.1/3.1.2.1 P2-4 p3-4
    beaver: i1 p4 m1-3
    """
  with_tool(() => {
    expect run_on(references, "A: L i1 !i2-p3 p4\n") == CommandResult {
      stdout: """
        A: L i1 !i2 !i3 !c !p1 !p2 !p3 p4
          possible: beaver
          excluded: dog, by L !i2 !i3 (it has at least 3 lower incisors) and L !c (it has at least 1 lower canine) and L !p1 !p2 !p3 (it has at least 4 lower premolars)
          excluded: cat, by L !i2 !i3 (it has at least 3 lower incisors) and L !c (it has at least 1 lower canine) and L !p3 (its lower premolars are p3 p4)

        Minimum number of animals: 1
          no tooth is repeated on the same side

        """,
    }
  })
}

test "an absent molar excludes an animal that always has it" with scenarios {
  references = """
    dog: 3.1.4.2/3.1.4.3
    cat: 3.1.3.1/3.1.2.1 P2-4 p3-4
    human: 2.1.2.2-3/2.1.2.2-3
    opossum: 5.1.3.4/4.1.3.4
    """
  with_tool(() => {
    expect run_on(references, "A: R !p1 p3-m2 !m3\n") == CommandResult {
      stdout: """
        A: R !p1 p3 p4 m1 m2 !m3
          implied by a range: R p4 m1
          possible: human
          excluded: dog, by R !p1 (it has at least 4 lower premolars) and R !m3 (it has at least 3 lower molars)
          excluded: cat, by R m2 (it has at most 1 lower molar)
          excluded: opossum, by R !m3 (it has at least 4 lower molars)

        Minimum number of animals: 1
          no tooth is repeated on the same side

        """,
    }
  })
}

test "each side's absences are judged apart, and after the teeth that are there" with scenarios {
  references = """
    horse: 3.0-1.3-4.3/3.0-1.3.3 P1-4
    cat: 3.1.3.1/3.1.2.1 P2-4 p3-4
    lynx: 3.1.2.1/3.1.2.1
    beaver: i1 p4 m1-3
    """
  with_tool(() => {
    expect run_on(references, "A: L !P1-2 R !P3 M2\n") == CommandResult {
      stdout: """
        A: L !P1 !P2 R !P3 M2
          possible: beaver
          upper teeth not listed, so not compared: beaver
          excluded: horse, by L !P1 !P2 (it has at least 3 upper premolars)
          excluded: cat, by R M2 (it has at most 1 upper molar) and L !P2 R !P3 (its upper premolars are P2 P3 P4)
          excluded: lynx, by R M2 (it has at most 1 upper molar)

        Minimum number of animals: 1
          no tooth is repeated on the same side

        """,
    }
  })
}

test "one absence in two fragments, and its tooth on the other side, may be one animal"
    with scenarios {
  references = """
    dog: 3.1.4.2/3.1.4.3
    horse: 3.0-1.3-4.3/3.0-1.3.3 P1-4
    """
  with_tool(() => {
    expect run_on(references, "A: L I3 !C\nB: L !C !P1 P2\nC: R C P1\n") == CommandResult {
      stdout: """
        A: L I3 !C
          possible: horse
          excluded: dog, by L !C (it has at least 1 upper canine)

        B: L !C !P1 P2
          possible: horse
          excluded: dog, by L !C (it has at least 1 upper canine) and L !P1 (it has at least 4 upper premolars)

        C: R C P1
          possible: dog, horse

        Minimum number of animals: 1
          no tooth is repeated on the same side

        """,
    }
  })
}

test "an absence and a socket in one place are two animals" with scenarios {
  references = "horse: 3.0-1.3-4.3/3.0-1.3.3 P1-4"
  with_tool(() => {
    expect run_on(references, "A: L i3 !c\nB: L [c]\n") == CommandResult {
      stdout: """
        A: L i3 !c
          possible: horse

        B: L [c]
          possible: horse

        Minimum number of animals: 2
          no tooth is repeated on the same side
          any fewer would give an animal the same tooth twice, a tooth where it has none, or teeth that exclude its species

        """,
    }
  })
}

test "absences that together exclude a species are two animals" with scenarios {
  references = "deer: 0.1.3.3/3.1.3.3"
  with_tool(() => {
    expect run_on(references, "A: L !p1\nB: L !p2 p3\n") == CommandResult {
      stdout: """
        A: L !p1
          possible: deer

        B: L !p2 p3
          possible: deer

        Minimum number of animals: 2
          no tooth is repeated on the same side
          any fewer would give an animal the same tooth twice, a tooth where it has none, or teeth that exclude its species

        """,
    }
  })
}

const dog_cat_and_beaver = """
  dog: 3.1.4.2/3.1.4.3
  cat: 3.1.3.1/3.1.2.1 P2-4 p3-4
  beaver: 1.0.1.3/1.0.1.3 P4 p4
  """

test "a fragment with no known side gets the lines that it would with an L" with scenarios {
  references = "{dog_cat_and_beaver}\nhuman: 2.1.2.3/2.1.2.3"
  with_tool(() => {
    expect run_on(references, "J7: ? [p2] p3-m1\n") == CommandResult {
      stdout: """
        J7: ? [p2] p3 p4 m1
          implied by a range: ? p4
          possible: dog, human
          caution: if the implied teeth are there, human is excluded by ? [p2] p3 p4 (it has at most 2 lower premolars)
          excluded: cat, by ? [p2] (its lower premolars are p3 p4)
          excluded: beaver, by ? [p2] p3 (its only lower premolar is p4)

        Minimum number of animals: 1
          no tooth is repeated on a known side

        """,
    }
  })
}

test "a ? may go with absences, with no teeth, and in a label" with scenarios {
  references = dog_cat_and_beaver
  with_tool(() => {
    expect run_on(references, "J8?: ? !c-p3 p4 ... m2\nJ9!: ? ...\n") == CommandResult {
      stdout: """
        J8?: ? !c !p1 !p2 !p3 p4 ... m2
          possible: beaver
          excluded: dog, by ? !c (it has at least 1 lower canine) and ? !p1 !p2 !p3 (it has at least 4 lower premolars)
          excluded: cat, by ? m2 (it has at most 1 lower molar) and ? !c (it has at least 1 lower canine) and ? !p3 (its lower premolars are p3 p4)

        J9!: ? ...
          possible: dog, cat, beaver

        Minimum number of animals: 1
          no tooth is repeated on a known side

        """,
    }
  })
}

test "a fragment with no known side may join either animal" with scenarios {
  references = dog_cat_and_beaver
  with_tool(() => {
    expect run_on(references, "A: L m1\nB: ? P3-4\nC: L [m1] m2\n") == CommandResult {
      stdout: """
        A: L m1
          possible: dog, cat, beaver

        B: ? P3 P4
          possible: dog, cat
          excluded: beaver, by ? P3 (its only upper premolar is P4)

        C: L [m1] m2
          possible: dog, beaver
          excluded: cat, by L m2 (it has at most 1 lower molar)

        Minimum number of animals: 2
          most repeated tooth: L m1 in A, C

        """,
    }
  })
}

test "a fragment with no known side is counted, but isn't named under the minimum" with scenarios {
  references = "dog: 3.1.4.2/3.1.4.3\nopossum: 5.1.3.4/4.1.3.4"
  with_tool(() => {
    expect run_on(references, "A: R p1-4\nB: ? m4\n") == CommandResult {
      stdout: """
        A: R p1 p2 p3 p4
          possible: dog
          excluded: opossum, by R p1 p2 p3 p4 (it has at most 3 lower premolars)

        B: ? m4
          possible: opossum
          excluded: dog, by ? m4 (it has at most 3 lower molars)

        Minimum number of animals: 2
          no tooth is repeated on a known side
          any fewer would give an animal the same tooth twice, or teeth that exclude its species

        """,
    }
  })
}

test "a ? can't go with another side mark, and a note with no side is told of it" with scenarios {
  second_side = "a ? stands for the side of a whole note, so the note can't have another side mark"
  with_tool(() => {
    expect run_on(dog_cat_and_beaver, "A: ? m1\nB: ? p3 L p4\n")
      == CommandResult { exit_code: 1, stderr: "dental-match: -:2: {second_side}\n" }
    expect run_on(dog_cat_and_beaver, "A: ? m1\nB: R m2\nC: L p3 ? p4\n")
      == CommandResult { exit_code: 1, stderr: "dental-match: -:3: {second_side}\n" }
    expect run_on(dog_cat_and_beaver, "A: p3-m1\n") == CommandResult {
      exit_code: 1,
      stderr: "dental-match: -:1: a note starts with its side: L, R, or ? if it isn't known\n",
    }
  })
}

test "an animal whose list leaves out a jaw is said not to have been compared" with scenarios {
  references = """
    mouse: I1 M1-3
    opossum: 5.1.3.4/4.1.3.4
    beaver: i1 p4 m1-3
    vole: i1 m1-3
    """
  with_tool(() => {
    expect run_on(references, "A: L P3-M1\nB: R [M2] m1\nC: R !C p4\n") == CommandResult {
      stdout: """
        A: L P3 P4 M1
          implied by a range: L P4
          possible: opossum, beaver, vole
          upper teeth not listed, so not compared: beaver, vole
          excluded: mouse, by L P3 (it has no upper premolars)

        B: R [M2] m1
          possible: mouse, opossum, beaver, vole
          upper teeth not listed, so not compared: beaver, vole
          lower teeth not listed, so not compared: mouse

        C: R !C p4
          possible: mouse, beaver
          upper teeth not listed, so not compared: beaver
          lower teeth not listed, so not compared: mouse
          excluded: opossum, by R !C (it has at least 1 upper canine)
          excluded: vole, by R p4 (it has no lower premolars)

        Minimum number of animals: 1
          no tooth is repeated on the same side

        """,
    }
  })
}

test "a tooth's copies on all sides are named when they need the most animals" with scenarios {
  references = "dog: 3.1.4.2/3.1.4.3"
  with_tool(() => {
    expect run_on(references, "A: ? m1\nB: L m1 R [m1]\nC: ? p4-m2\nD: L m1\n") == CommandResult {
      stdout: """
        A: ? m1
          possible: dog

        B: L m1 R [m1]
          possible: dog

        C: ? p4 m1 m2
          implied by a range: ? m1
          possible: dog

        D: L m1
          possible: dog

        Minimum number of animals: 3
          most repeated tooth: m1 in A, B, C, D (5 copies need 3 animals)

        """,
    }
  })
}

test "species that add up to no more than a tooth's copies need aren't named" with scenarios {
  references = "dog: 3.1.4.2/3.1.4.3\nopossum: 5.1.3.4/4.1.3.4"
  with_tool(() => {
    expect run_on(references, "A: L p1-4\nB: R m4\nC: ? M1-2\nD: ? M1-2\nE: ? M1-2\n")
      == CommandResult {
        stdout: """
          A: L p1 p2 p3 p4
            possible: dog
            excluded: opossum, by L p1 p2 p3 p4 (it has at most 3 lower premolars)

          B: R m4
            possible: opossum
            excluded: dog, by R m4 (it has at most 3 lower molars)

          C: ? M1 M2
            possible: dog, opossum

          D: ? M1 M2
            possible: dog, opossum

          E: ? M1 M2
            possible: dog, opossum

          Minimum number of animals: 2
            most repeated tooth: M1 in C, D, E (3 copies need 2 animals)

          """,
      }
  })
}

test "a tooth on a known side is named if copies on all sides need no more" with scenarios {
  references = "dog: 3.1.4.2/3.1.4.3"
  with_tool(() => {
    expect run_on(references, "A: ? p3\nB: ? p3\nC: ? p3\nD: L m1\nE: L m1\n") == CommandResult {
      stdout: """
        A: ? p3
          possible: dog

        B: ? p3
          possible: dog

        C: ? p3
          possible: dog

        D: L m1
          possible: dog

        E: L m1
          possible: dog

        Minimum number of animals: 2
          most repeated tooth: L m1 in D, E

        """,
    }
  })
}

test "a file may have CR LF, tabs, commas and a word processor's dashes and dots" with scenarios {
  with_tool(() => {
    write_file("animals", "dog: 3.1.4.2/3.1.4.3\ncat: 3.1.3.1/3.1.2.1 P2-4 p3-4\n")
    write_file("finds", "# Trench 2\r\n\r\nL [p2–3]…m1\r\nbag 7:\tL c1, p3, p4\r\n")
    expect run_command("animals finds") == CommandResult {
      stdout: """
        line 3: L [p2] [p3] ... m1
          possible: dog
          excluded: cat, by L [p2] (its lower premolars are p3 p4)

        bag 7: L c p3 p4
          possible: dog, cat

        Minimum number of animals: 2
          most repeated tooth: L p3 in line 3, bag 7

        """,
    }
  })
}

test "the repeats of different species add up" with scenarios {
  references = "dog: 3.1.4.2/3.1.4.3\nhuman: 2.1.2.3/2.1.2.3\n"
  with_tool(() => {
    expect run_on(references, "A: L p1-3\nB: L p2-4\nC: R M3\n") == CommandResult {
      stdout: """
        A: L p1 p2 p3
          possible: dog
          excluded: human, by L p1 p2 p3 (it has at most 2 lower premolars)

        B: L p2 p3 p4
          possible: dog
          excluded: human, by L p2 p3 p4 (it has at most 2 lower premolars)

        C: R M3
          possible: human
          excluded: dog, by R M3 (it has at most 2 upper molars)

        Minimum number of animals: 3
          most repeated tooth: L p2 in A, B
          these have no possible match in common, so they add up:
            2 for L p2 in A, B
            1 for R M3 in C

        """,
    }
  })
}

test "with no reference animals, nothing matches and the animals are still counted" with scenarios {
  with_tool(() => {
    write_file("animals", "")
    expect run_command("animals -", input: "A: L p2-3\nB: L p3-4\nC: L p2 ... p4\n")
      == CommandResult {
        stdout: """
          A: L p2 p3
            possible: none of the reference animals

          B: L p3 p4
            possible: none of the reference animals

          C: L p2 ... p4
            possible: none of the reference animals

          Minimum number of animals: 3
            most repeated tooth: L p2 in A, C
            any fewer would give an animal the same tooth twice, or teeth that exclude its species

          """,
      }
  })
}

test "a dig with no fragments has no animals" with scenarios {
  with_tool(() => {
    expect run_on("dog: 3.1.4.2/3.1.4.3\n", "# Nothing was found.\n") == CommandResult {
      stdout: """
        Minimum number of animals: 0
          no tooth is repeated on the same side

        """,
    }
  })
}

test "a label can't be used twice" with scenarios {
  with_tool(() => {
    expect run_on("dog: 3.1.4.2/3.1.4.3\n", "A: L p3\nA: R p3\n") == CommandResult {
      exit_code: 1,
      stderr: "dental-match: -:2: the name \"A\" is already used on line 1\n",
    }
  })
}

test "a line that's refused for its # may get a second message" with scenarios {
  with_tool(() => {
    expect run_on("#dog: I3 C1 P4 M2\n", "A: L p3\n")
      == refused([(1, needs_a_space), (1, like_a_formula)])
  })
}
