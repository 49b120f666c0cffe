// Which animals the command calls possible for a fragment, and why it excludes the others.
import server/scenarios { CommandResult }
import ../main { dog_cat_and_beaver, run_on, with_tool }

test "an animal whose list leaves out a jaw is said not to have been compared" with scenarios {
  references = """
    mouse: I1 M1-3
    opossum: 5.1.3.4/4.1.3.4
    beaver: i1 p4 m1-3
    vole: i1 m1-3
    """
  with_tool(() => {
    expect run_on(references, "A: L P3-M1\nB: R [M2] m1\nC: R !C p4\n") == CommandResult {
      stdout: """
        A: L P3 P4 M1
          implied by a range: L P4
          possible: opossum, beaver, vole
          upper teeth not listed, so not compared: beaver, vole
          excluded: mouse, by L P3 (it has no upper premolars)

        B: R [M2] m1
          possible: mouse, opossum, beaver, vole
          upper teeth not listed, so not compared: beaver, vole
          lower teeth not listed, so not compared: mouse

        C: R !C p4
          possible: mouse, beaver
          upper teeth not listed, so not compared: beaver
          lower teeth not listed, so not compared: mouse
          excluded: opossum, by R !C (it has at least 1 upper canine)
          excluded: vole, by R p4 (it has no lower premolars)

        Minimum number of animals: 1
          no tooth is repeated on the same side

        """,
    }
  })
}

test "a beaver's long gap excludes a dog" with scenarios {
  references = """
    dog: 3.1.4.2/3.1.4.3
    cat: 3.1.3.1/3.1.2.1 P2-4 p3-4
    beaver: i1 p4 m1-3
    """
  with_tool(() => {
    expect run_on(references, "A: L i1 !i2-p3 p4\n") == CommandResult {
      stdout: """
        A: L i1 !i2 !i3 !c !p1 !p2 !p3 p4
          possible: beaver
          excluded: dog, by L !i2 !i3 (it has at least 3 lower incisors) and L !c (it has at least 1 lower canine) and L !p1 !p2 !p3 (it has at least 4 lower premolars)
          excluded: cat, by L !i2 !i3 (it has at least 3 lower incisors) and L !c (it has at least 1 lower canine) and L !p3 (its lower premolars are p3 p4)

        Minimum number of animals: 1
          no tooth is repeated on the same side

        """,
    }
  })
}

test "an absent molar excludes an animal that always has it" with scenarios {
  references = """
    dog: 3.1.4.2/3.1.4.3
    cat: 3.1.3.1/3.1.2.1 P2-4 p3-4
    human: 2.1.2.2-3/2.1.2.2-3
    opossum: 5.1.3.4/4.1.3.4
    """
  with_tool(() => {
    expect run_on(references, "A: R !p1 p3-m2 !m3\n") == CommandResult {
      stdout: """
        A: R !p1 p3 p4 m1 m2 !m3
          implied by a range: R p4 m1
          possible: human
          excluded: dog, by R !p1 (it has at least 4 lower premolars) and R !m3 (it has at least 3 lower molars)
          excluded: cat, by R m2 (it has at most 1 lower molar)
          excluded: opossum, by R !m3 (it has at least 4 lower molars)

        Minimum number of animals: 1
          no tooth is repeated on the same side

        """,
    }
  })
}

test "each side's absences are judged apart, and after the teeth that are there" with scenarios {
  references = """
    horse: 3.0-1.3-4.3/3.0-1.3.3 P1-4
    cat: 3.1.3.1/3.1.2.1 P2-4 p3-4
    lynx: 3.1.2.1/3.1.2.1
    beaver: i1 p4 m1-3
    """
  with_tool(() => {
    expect run_on(references, "A: L !P1-2 R !P3 M2\n") == CommandResult {
      stdout: """
        A: L !P1 !P2 R !P3 M2
          possible: beaver
          upper teeth not listed, so not compared: beaver
          excluded: horse, by L !P1 !P2 (it has at least 3 upper premolars)
          excluded: cat, by R M2 (it has at most 1 upper molar) and L !P2 R !P3 (its upper premolars are P2 P3 P4)
          excluded: lynx, by R M2 (it has at most 1 upper molar)

        Minimum number of animals: 1
          no tooth is repeated on the same side

        """,
    }
  })
}

test "a fragment with no known side gets the lines that it would with an L" with scenarios {
  references = "{dog_cat_and_beaver}\nhuman: 2.1.2.3/2.1.2.3"
  with_tool(() => {
    expect run_on(references, "J7: ? [p2] p3-m1\n") == CommandResult {
      stdout: """
        J7: ? [p2] p3 p4 m1
          implied by a range: ? p4
          possible: dog, human
          caution: if the implied teeth are there, human is excluded by ? [p2] p3 p4 (it has at most 2 lower premolars)
          excluded: cat, by ? [p2] (its lower premolars are p3 p4)
          excluded: beaver, by ? [p2] p3 (its only lower premolar is p4)

        Minimum number of animals: 1
          no tooth is repeated on a known side

        """,
    }
  })
}

test "a ? may go with absences, with no teeth, and in a label" with scenarios {
  with_tool(() => {
    expect run_on(dog_cat_and_beaver, "J8?: ? !c-p3 p4 ... m2\nJ9!: ? ...\n") == CommandResult {
      stdout: """
        J8?: ? !c !p1 !p2 !p3 p4 ... m2
          possible: beaver
          excluded: dog, by ? !c (it has at least 1 lower canine) and ? !p1 !p2 !p3 (it has at least 4 lower premolars)
          excluded: cat, by ? m2 (it has at most 1 lower molar) and ? !c (it has at least 1 lower canine) and ? !p3 (its lower premolars are p3 p4)

        J9!: ? ...
          possible: dog, cat, beaver

        Minimum number of animals: 1
          no tooth is repeated on a known side

        """,
    }
  })
}
