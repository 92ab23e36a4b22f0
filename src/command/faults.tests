// What the command prints for workings that are wrong or undecided.
import server/scenarios { CommandResult }
import ../helpers { open_insertions }
import ../main { run_tool }

with scenarios

test "a step that goes wrong is named, with the reason" {
  input = """
    abbreviation: "seconds" = S

    clue: Broken tool, charge (4)
    answer: TOLL
    definition: "charge"
    workings: [anagram "Broken" [literal "tool"]]

    clue: Cat eating seconds? Shoo! (4)
    answer: SCAT
    definition: "Shoo"
    workings: [insert "eating" [abbreviation "seconds" = S] into [literal "Cat"]]

    clue: Seconds in a, like (2)
    answer: AS
    definition: "like"
    workings: [insert "in" [abbreviation "Seconds" = S] into [literal "a"]]

    clue: Stone without so, number (3)
    answer: TEN
    definition: "number"
    workings: [delete "without" [literal "so"] from [literal "Stone"]]

    clue: Tea without tea, nothing (1)
    answer: O
    definition: "nothing"
    workings: [delete "without" [literal "tea"] from [literal "Tea"]]

    clue: Rats back, ruler (4)
    answer: TSAR
    definition: "ruler"
    workings: [reverse "back" [literal "Rats"] = STAR]
    """
  expect run_tool("", input) == CommandResult {
    exit_code: 1,
    stdout: """
      Clue 1: Broken tool, charge (4)
        Answer: TOLL
        Definition: "charge"
        The anagram at "Broken" can't turn TOOL into TOLL: it has O left over, and is short of L.
        The answer doesn't follow from these workings.

      Clue 2: Cat eating seconds? Shoo! (4)
        Answer: SCAT
        Definition: "Shoo"
        The insertion at "eating" can make CSAT or CAST, but not SCAT. That has S beside CAT, and not inside it.
        The answer doesn't follow from these workings.

      Clue 3: Seconds in a, like (2)
        Answer: AS
        Definition: "like"
        The insertion at "in" needs a container of two letters or more, and has A.
        The answer doesn't follow from these workings.

      Clue 4: Stone without so, number (3)
        Answer: TEN
        Definition: "number"
        The deletion at "without" can't find SO, in one piece, in STONE.
        The answer doesn't follow from these workings.

      Clue 5: Tea without tea, nothing (1)
        Answer: O
        Definition: "nothing"
        The deletion at "without" leaves no letters.
        The answer doesn't follow from these workings.

      Clue 6: Rats back, ruler (4)
        Answer: TSAR
        Definition: "ruler"
        The workings make STAR, not TSAR.
        The answer doesn't follow from these workings.

      """,
  }
}

test "faults in the length, the quotations and the sources are reported together" {
  input = """
    abbreviation: "exercise" = PT, GYM

    clue: Exercise, tea, animal (4)
    answer: PET
    definition: "creature"
    workings: [join [abbreviation "Exercise" = PE] [literal "tea" = T]]
    """
  expect run_tool("", input) == CommandResult {
    exit_code: 1,
    stdout: """
      Clue 1: Exercise, tea, animal (4)
        Answer: PET
        Definition: "creature"
        Wordplay:
          "Exercise"  abbreviation  = PE
          "tea"       as written    = T
                      PE + T        = PET
        The clue asks for 4 letters, but PET has 3.
        The clue doesn't say "creature".
        The abbreviation list doesn't give PE for "Exercise", only PT or GYM.
        The letters of "tea" aren't T.
        Unused: "animal"
          Exercise, tea, animal
                         ^^^^^^
        The answer doesn't follow from these workings.

      """,
  }
}

test "an undecided step is only reported if no step goes wrong" {
  input = """
    synonym: "sailor" = TAR

    clue: Sailor, broken tool, thing (7)
    answer: TARTOLL
    definition: "thing"
    workings: [join [synonym "Sailor"] [anagram "broken" [literal "tool"] = TOLL]]

    clue: Sailor's back, rodents (4)
    answer: RATS
    definition: "rodents"
    workings: [reverse "back" [join [synonym "Sailor"] [literal "s"] = TARS]]

    clue: Sailor's back, rodents (4)
    answer: RATS
    definition: "rodents"
    workings: [reverse "back" [join [literal "s"] [synonym "Sailor"] = STAR]]

    clue: Thing{" x in abcde".repeat(12)}
    answer: {"ABCDXE".repeat(12)}
    definition: "Thing"
    workings: [join {open_insertions(12)}]
    """
  expect run_tool("", input) == CommandResult {
    exit_code: 1,
    stdout: """
      Clue 1: Sailor, broken tool, thing (7)
        Answer: TARTOLL
        Definition: "thing"
        The anagram at "broken" can't turn TOOL into TOLL: it has O left over, and is short of L.
        The answer doesn't follow from these workings.

      Clue 2: Sailor's back, rodents (4)
        Answer: RATS
        Definition: "rodents"
        The reversal at "back" can make SRAT, but not RATS.
        The answer doesn't follow from these workings.

      Clue 3: Sailor's back, rodents (4)
        Answer: RATS
        Definition: "rodents"
        The synonym at "Sailor" has to say what it makes: add = LETTERS before its ].
        These workings can't be checked until they say more.

      Clue 4: Thing{" x in abcde".repeat(12)}
        Answer: {"ABCDXE".repeat(12)}
        Definition: "Thing"
        The join has too many ways to try: add = LETTERS to the steps inside it.
        These workings can't be checked until they say more.

      """,
  }
}
