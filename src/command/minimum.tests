// The minimum number of animals that the command reports, and the lines under it.
import server/scenarios { CommandResult, run_command, write_file }
import ../main { dog_cat_and_beaver, run_on, with_tool }

test "a dig with no fragments has no animals" with scenarios {
  with_tool(() => {
    expect run_on("dog: 3.1.4.2/3.1.4.3\n", "# Nothing was found.\n") == CommandResult {
      stdout: """
        Minimum number of animals: 0
          no tooth is repeated on the same side

        """,
    }
  })
}

test "with no reference animals, nothing matches and the animals are still counted" with scenarios {
  with_tool(() => {
    write_file("animals", "")
    expect run_command("animals -", input: "A: L p2-3\nB: L p3-4\nC: L p2 ... p4\n")
      == CommandResult {
        stdout: """
          A: L p2 p3
            possible: none of the reference animals

          B: L p3 p4
            possible: none of the reference animals

          C: L p2 ... p4
            possible: none of the reference animals

          Minimum number of animals: 3
            most repeated tooth: L p2 in A, C
            any fewer would give an animal the same tooth twice, or teeth that exclude its species

          """,
      }
  })
}

test "a lone tooth doesn't fill a socket, and one that matches nothing adds no animal"
    with scenarios {
  with_tool(() => {
    expect run_on("dog: 3.1.4.2/3.1.4.3\n", "A: L [p2] p3\nB: L p2\nC: R m5\n") == CommandResult {
      stdout: """
        A: L [p2] p3
          possible: dog

        B: L p2
          possible: dog

        C: R m5
          possible: none of the reference animals
          excluded: dog, by R m5 (it has at most 3 lower molars)

        Minimum number of animals: 2
          most repeated tooth: L p2 in A, B

        """,
    }
  })
}

test "one absence in two fragments, and its tooth on the other side, may be one animal"
    with scenarios {
  references = """
    dog: 3.1.4.2/3.1.4.3
    horse: 3.0-1.3-4.3/3.0-1.3.3 P1-4
    """
  with_tool(() => {
    expect run_on(references, "A: L I3 !C\nB: L !C !P1 P2\nC: R C P1\n") == CommandResult {
      stdout: """
        A: L I3 !C
          possible: horse
          excluded: dog, by L !C (it has at least 1 upper canine)

        B: L !C !P1 P2
          possible: horse
          excluded: dog, by L !C (it has at least 1 upper canine) and L !P1 (it has at least 4 upper premolars)

        C: R C P1
          possible: dog, horse

        Minimum number of animals: 1
          no tooth is repeated on the same side

        """,
    }
  })
}

test "an absence and a socket in one place are two animals" with scenarios {
  references = "horse: 3.0-1.3-4.3/3.0-1.3.3 P1-4"
  with_tool(() => {
    expect run_on(references, "A: L i3 !c\nB: L [c]\n") == CommandResult {
      stdout: """
        A: L i3 !c
          possible: horse

        B: L [c]
          possible: horse

        Minimum number of animals: 2
          no tooth is repeated on the same side
          any fewer would give an animal the same tooth twice, a tooth where it has none, or teeth that exclude its species

        """,
    }
  })
}

test "absences that together exclude a species are two animals" with scenarios {
  references = "deer: 0.1.3.3/3.1.3.3"
  with_tool(() => {
    expect run_on(references, "A: L !p1\nB: L !p2 p3\n") == CommandResult {
      stdout: """
        A: L !p1
          possible: deer

        B: L !p2 p3
          possible: deer

        Minimum number of animals: 2
          no tooth is repeated on the same side
          any fewer would give an animal the same tooth twice, a tooth where it has none, or teeth that exclude its species

        """,
    }
  })
}

test "a fragment with no known side may join either animal" with scenarios {
  with_tool(() => {
    expect run_on(dog_cat_and_beaver, "A: L m1\nB: ? P3-4\nC: L [m1] m2\n") == CommandResult {
      stdout: """
        A: L m1
          possible: dog, cat, beaver

        B: ? P3 P4
          possible: dog, cat
          excluded: beaver, by ? P3 (its only upper premolar is P4)

        C: L [m1] m2
          possible: dog, beaver
          excluded: cat, by L m2 (it has at most 1 lower molar)

        Minimum number of animals: 2
          most repeated tooth: L m1 in A, C

        """,
    }
  })
}

test "a tooth's copies on all sides are named when they need the most animals" with scenarios {
  references = "dog: 3.1.4.2/3.1.4.3"
  with_tool(() => {
    expect run_on(references, "A: ? m1\nB: L m1 R [m1]\nC: ? p4-m2\nD: L m1\n") == CommandResult {
      stdout: """
        A: ? m1
          possible: dog

        B: L m1 R [m1]
          possible: dog

        C: ? p4 m1 m2
          implied by a range: ? m1
          possible: dog

        D: L m1
          possible: dog

        Minimum number of animals: 3
          most repeated tooth: m1 in A, B, C, D (5 copies need 3 animals)

        """,
    }
  })
}

test "a tooth on a known side is named if copies on all sides need no more" with scenarios {
  references = "dog: 3.1.4.2/3.1.4.3"
  with_tool(() => {
    expect run_on(references, "A: ? p3\nB: ? p3\nC: ? p3\nD: L m1\nE: L m1\n") == CommandResult {
      stdout: """
        A: ? p3
          possible: dog

        B: ? p3
          possible: dog

        C: ? p3
          possible: dog

        D: L m1
          possible: dog

        E: L m1
          possible: dog

        Minimum number of animals: 2
          most repeated tooth: L m1 in D, E

        """,
    }
  })
}

test "the repeats of different species add up" with scenarios {
  references = "dog: 3.1.4.2/3.1.4.3\nhuman: 2.1.2.3/2.1.2.3\n"
  with_tool(() => {
    expect run_on(references, "A: L p1-3\nB: L p2-4\nC: R M3\n") == CommandResult {
      stdout: """
        A: L p1 p2 p3
          possible: dog
          excluded: human, by L p1 p2 p3 (it has at most 2 lower premolars)

        B: L p2 p3 p4
          possible: dog
          excluded: human, by L p2 p3 p4 (it has at most 2 lower premolars)

        C: R M3
          possible: human
          excluded: dog, by R M3 (it has at most 2 upper molars)

        Minimum number of animals: 3
          most repeated tooth: L p2 in A, B
          these have no possible match in common, so they add up:
            2 for L p2 in A, B
            1 for R M3 in C

        """,
    }
  })
}

test "species that add up to no more than a tooth's copies need aren't named" with scenarios {
  references = "dog: 3.1.4.2/3.1.4.3\nopossum: 5.1.3.4/4.1.3.4"
  with_tool(() => {
    expect run_on(references, "A: L p1-4\nB: R m4\nC: ? M1-2\nD: ? M1-2\nE: ? M1-2\n")
      == CommandResult {
        stdout: """
          A: L p1 p2 p3 p4
            possible: dog
            excluded: opossum, by L p1 p2 p3 p4 (it has at most 3 lower premolars)

          B: R m4
            possible: opossum
            excluded: dog, by R m4 (it has at most 3 lower molars)

          C: ? M1 M2
            possible: dog, opossum

          D: ? M1 M2
            possible: dog, opossum

          E: ? M1 M2
            possible: dog, opossum

          Minimum number of animals: 2
            most repeated tooth: M1 in C, D, E (3 copies need 2 animals)

          """,
      }
  })
}

test "a ? fragment of another species is counted, but isn't in the lines that add up"
    with scenarios {
  references = "dog: 3.1.4.2/3.1.4.3\nopossum: 5.1.3.4/4.1.3.4"
  with_tool(() => {
    expect run_on(references, "A: R p1-4\nB: ? m4\n") == CommandResult {
      stdout: """
        A: R p1 p2 p3 p4
          possible: dog
          excluded: opossum, by R p1 p2 p3 p4 (it has at most 3 lower premolars)

        B: ? m4
          possible: opossum
          excluded: dog, by ? m4 (it has at most 3 lower molars)

        Minimum number of animals: 2
          no tooth is repeated on a known side
          any fewer would give an animal the same tooth twice, or teeth that exclude its species

        """,
    }
  })
}
