// These tests run the real main on a simulated machine. They're about its arguments and files.
// Those in command/ use the same helpers, for what it refuses, matches and counts.
import server/scenarios { CommandResult, run_command, write_file }

const animals = """
  dog: 3.1.4.2/3.1.4.3
  cat: 3.1.3.1/3.1.2.1 P2-4 p3-4
  human: 2.1.2.3/2.1.2.3
  """

const finds = "J1: L i2-3 c [p2] p3-m1\nJ2: R ... m1 [m2]\n"

pub const dog_cat_and_beaver = """
  dog: 3.1.4.2/3.1.4.3
  cat: 3.1.3.1/3.1.2.1 P2-4 p3-4
  beaver: 1.0.1.3/1.0.1.3 P4 p4
  """

pub fn with_tool(scene: fn()) {
  files = [("animals", animals), ("finds", finds)]
  scenarios.run(main, autostart: false, files: files.map(x => (x.0, x.1.bytes)), scene)
}

pub fn run_on(references: Str, notes: Str) -> CommandResult {
  write_file("animals", references)
  run_command("animals", input: notes)
}

test "fragments come from a file or from standard input" with scenarios {
  expected = """
    J1: L i2 i3 c [p2] p3 p4 m1
      implied by a range: L p4
      possible: dog, human
      caution: if the implied teeth are there, human is excluded by L [p2] p3 p4 (it has at most 2 lower premolars)
      excluded: cat, by L [p2] (its lower premolars are p3 p4)

    J2: R ... m1 [m2]
      possible: dog, human
      excluded: cat, by R [m2] (it has at most 1 lower molar)

    Minimum number of animals: 1
      no tooth is repeated on the same side

    """
  with_tool(() => {
    expect run_command("animals finds") == CommandResult { stdout: expected }
    expect run_command("animals", input: finds) == CommandResult { stdout: expected }
    expect run_command("animals -", input: finds) == CommandResult { stdout: expected }
  })
}

test "a missing file or a wrong command line exits with 2" with scenarios {
  with_tool(() => {
    expect run_command(each("x finds", "animals x"))
      == CommandResult { exit_code: 2, stderr: "dental-match: \"x\": no such file or folder\n" }
    expect run_command("").exit_code == 2
    expect run_command("--help").stdout.contains("L i2-3 c [p2] p3-m1")
  })
}

// `stet test --thorough` also damages these samples, to look for a panic.
test "files with every part of the notation are read" with scenarios {
  references = "\u{feff}# Site 4\r\nhorse: 3.0-1.3–4.3 / 3.0-1.3.3, p2-4\r\n\r\nbeaver:\ti1 p4 m1-3"
  notes = "# Trench 2\n#12: L I1–C…[P2-3, M1] R\u{a0}[i1]\nSüd: R ...\nR c1 p3-m2\n"
  files = [("animals", references.bytes), ("finds", notes.bytes)]
  scenarios.run(main, autostart: false, files: files, () => {
    expect run_command("animals finds") == CommandResult {
      stdout: """
        #12: L I1 I2 I3 C ... [P2] [P3] [M1] R [i1]
          implied by a range: L I2 I3
          possible: horse, beaver
          upper teeth not listed, so not compared: beaver

        Süd: R ...
          possible: horse, beaver

        line 4: R c p3 p4 m1 m2
          implied by a range: R p4 m1
          possible: horse
          excluded: beaver, by R c (it has no lower canines) and R p3 (its only lower premolar is p4)

        Minimum number of animals: 1
          no tooth is repeated on the same side

        """,
    }
  })
}

test "a file may have CR LF, tabs, commas and a word processor's dashes and dots" with scenarios {
  with_tool(() => {
    write_file("animals", "dog: 3.1.4.2/3.1.4.3\ncat: 3.1.3.1/3.1.2.1 P2-4 p3-4\n")
    write_file("finds", "# Trench 2\r\n\r\nL [p2–3]…m1\r\nbag 7:\tL c1, p3, p4\r\n")
    expect run_command("animals finds") == CommandResult {
      stdout: """
        line 3: L [p2] [p3] ... m1
          possible: dog
          excluded: cat, by L [p2] (its lower premolars are p3 p4)

        bag 7: L c p3 p4
          possible: dog, cat

        Minimum number of animals: 2
          most repeated tooth: L p3 in line 3, bag 7

        """,
    }
  })
}
