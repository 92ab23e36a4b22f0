import ./helpers { carpet, checked }
import ./coverage

fn explained(text: Str) -> Text {
  (clue, findings) = checked(text)
  report(1, clue, findings, :explanation).trim_end()
}

test "an explanation shows each step, innermost first" {
  expect explained(carpet) == """
    Clue 1: Right exercise in animal's rug (6)
      Answer: CARPET
      Definition: "rug"
      Link words: "'s"
      Wordplay:
        "Right"     abbreviation              = R
        "exercise"  abbreviation              = PE
                    R + PE                    = RPE
        "animal"    synonym                   = CAT
        "in"        RPE inside CAT: CA(RPE)T  = CARPET
      The answer follows from the clue.
    """
}

test "each operation has its own wording" {
  text = """
    clue: a b c d e f g an bananas
    answer: NAA
    definition: "a"
    workings: [anagram "b" [anagram "c" [reverse "d" [behead "e" [curtail "f"
      [delete "g" [literal "an"] from [literal "bananas"] = BANAS]]]] = NAA]]
    """
  expect explained(text).lines()[4..12].join("\n").replace("    \"", "\"") == """
    "an"       as written                            = AN
    "bananas"  as written                            = BANANAS
    "g"        BANANAS without AN: B[AN]ANAS         = BANAS
    "f"        BANAS without its last letter         = BANA
    "e"        BANA without its first letter         = ANA
    "d"        ANA reversed                          = ANA
    "c"        anagram of ANA                        = NAA
    "b"        anagram of NAA, with no letter moved  = NAA
    """
}

test "hidden words and single letters are shown where they came from" {
  text = """
    clue: a b c d big dog is chocolate rabbit
    answer: BDSLATER
    definition: "a"
    workings: [join [first "b" [literal "big"] [literal "dog"]] [last "c" [literal "is"]]
      [hidden "d" [literal "chocolate rabbit"] = LATER]]
    """
  expect explained(text).contains(
    each(
      "first letters of BIG, DOG",
      "last letter of IS",
      "hidden in CHOCO(LATER)ABBIT",
      "The answer follows from the clue.",
    )
  )
}

test "words are pointed out beside other faults" {
  text =
    carpet.replace(`link: "'s"`, `link: "in animal"`).replace("answer: CARPET", "answer: CATRPE")
  expect explained(text.replace("Right exercise in", "Right\texercise, café, in")) == """
    Clue 1: Right exercise, café, in animal's rug (6)
      Answer: CATRPE
      Definition: "rug"
      Link words: "in animal"
      The insertion at "in" can make CRPEAT or CARPET, but not CATRPE. That has RPE beside CAT, and not inside it.
      Unused: "café", "s"
        Right exercise, café, in animal's rug
                        ^^^^            ^
      Used more than once: "in", "animal"
        Right exercise, café, in animal's rug
                              ^^ ^^^^^^
      The answer doesn't follow from these workings.
    """
}

test "an unfinished search for the clue's words is admitted" {
  (clue, findings) = checked(carpet)
  unsure = Findings {
    ..findings,
    coverage: coverage.Coverage { unused: [0], reused: [], is_best: false },
  }

  expect report(1, clue, unsure, :explanation).contains("repeats itself too much")
}
