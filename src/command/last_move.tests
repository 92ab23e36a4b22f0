// The hint that says what to do with the pieces.
import server/scenarios { CommandResult }
import ../main { run_tool }

with scenarios

test "an insertion's last move comes just before the closing pattern" {
  input = """
    synonym: "animal" = CAT, DOG
    abbreviation: "exercise" = PE, PT
    abbreviation: "right" = R

    clue: Right exercise in animal's rug (6)
    answer: CARPET
    definition: "rug"
    link: "'s"
    workings: [insert "in"
      [join [abbreviation "Right" = R] [abbreviation "exercise" = PE]]
      into [synonym "animal" = CAT]]
    """
  expect run_tool("--hints", input) == CommandResult {
    stdout: """
      Clue 1: Right exercise in animal's rug (6)
        Hint 1 of 13: Look for the definition in "rug".
        Hint 2 of 13: The wordplay has a join and an insertion.
        Hint 3 of 13: There's an insertion at "in".
        Hint 4 of 13: Find an abbreviation of "Right", in 1 letter.
        Hint 5 of 13: Find an abbreviation of "exercise", in 2 letters.
        Hint 6 of 13: Find a synonym of "animal", in 3 letters.
        Hint 7 of 13: The answer fits C _ _ _ _ _
        Hint 8 of 13: You get R from "Right".
        Hint 9 of 13: You get PE from "exercise".
        Hint 10 of 13: Some of the pieces join to make RPE.
        Hint 11 of 13: You get CAT from "animal".
        Hint 12 of 13: Put RPE inside CAT.
        Hint 13 of 13: The answer fits C _ R _ E _
        The answer follows from the clue.

      """,
  }
}

test "other last moves are worded for their steps, and --up-to counts them" {
  input = """
    synonym: "tense" = STRESSED
    synonym: "pal" = FRIEND
    abbreviation: "right" = R

    clue: Dirty room rebuilt for sleeping quarters (9)
    answer: DORMITORY
    definition: "sleeping quarters"
    link: "for"
    workings: [anagram "rebuilt" [literal "Dirty room"]]

    clue: Tense, sent back puddings (8)
    answer: DESSERTS
    definition: "puddings"
    workings: [reverse "sent back" [synonym "Tense" = STRESSED]]

    clue: Pal loses right to be a devil (5)
    answer: FIEND
    definition: "a devil"
    link: "to be"
    workings: [delete "loses" [abbreviation "right" = R] from [synonym "Pal" = FRIEND]]
    """
  expect run_tool("--hints", input) == CommandResult {
    stdout: """
      Clue 1: Dirty room rebuilt for sleeping quarters (9)
        Hint 1 of 7: Look for the definition in "sleeping quarters".
        Hint 2 of 7: The wordplay has an anagram.
        Hint 3 of 7: There's an anagram at "rebuilt".
        Hint 4 of 7: Use the letters of "Dirty room".
        Hint 5 of 7: The answer fits D _ _ _ _ _ _ _ _
        Hint 6 of 7: Rearrange DIRTYROOM.
        Hint 7 of 7: The answer fits D _ R _ I _ O _ Y
        The answer follows from the clue.

      Clue 2: Tense, sent back puddings (8)
        Hint 1 of 8: Look for the definition in "puddings".
        Hint 2 of 8: The wordplay has a reversal.
        Hint 3 of 8: There's a reversal at "sent back".
        Hint 4 of 8: Find a synonym of "Tense", in 8 letters.
        Hint 5 of 8: The answer fits D _ _ _ _ _ _ _
        Hint 6 of 8: You get STRESSED from "Tense".
        Hint 7 of 8: Reverse STRESSED.
        Hint 8 of 8: The answer fits D _ S _ E _ T _
        The answer follows from the clue.

      Clue 3: Pal loses right to be a devil (5)
        Hint 1 of 10: Look for the definition in "a devil".
        Hint 2 of 10: The wordplay has a deletion.
        Hint 3 of 10: There's a deletion at "loses".
        Hint 4 of 10: Find an abbreviation of "right", in 1 letter.
        Hint 5 of 10: Find a synonym of "Pal", in 6 letters.
        Hint 6 of 10: The answer fits F _ _ _ _
        Hint 7 of 10: You get R from "right".
        Hint 8 of 10: You get FRIEND from "Pal".
        Hint 9 of 10: Take R out of FRIEND.
        Hint 10 of 10: The answer fits F _ E _ D
        The answer follows from the clue.

      """,
  }

  expect run_tool("--hints --clue 2 --up-to 6", input) == CommandResult {
    stdout: """
      Clue 2: Tense, sent back puddings (8)
        Hint 1 of 8: Look for the definition in "puddings".
        Hint 2 of 8: The wordplay has a reversal.
        Hint 3 of 8: There's a reversal at "sent back".
        Hint 4 of 8: Find a synonym of "Tense", in 8 letters.
        Hint 5 of 8: The answer fits D _ _ _ _ _ _ _
        Hint 6 of 8: You get STRESSED from "Tense".
        The answer follows from the clue.

      """,
  }
}

test "a short answer's hints end with the last move" {
  input = """
    synonym: "working" = ON

    clue: Working back for refusal (2)
    answer: NO
    definition: "refusal"
    link: "for"
    workings: [reverse "back" [synonym "Working" = ON]]
    """
  expect run_tool("--hints", input) == CommandResult {
    stdout: """
      Clue 1: Working back for refusal (2)
        Hint 1 of 7: Look for the definition in "refusal".
        Hint 2 of 7: The wordplay has a reversal.
        Hint 3 of 7: There's a reversal at "back".
        Hint 4 of 7: Find a synonym of "Working", in 2 letters.
        Hint 5 of 7: The answer fits N _
        Hint 6 of 7: You get ON from "Working".
        Hint 7 of 7: Reverse ON.
        The answer follows from the clue.

      """,
  }
}

test "an inner step gets no last move" {
  input = """
    abbreviation: "left" = L

    clue: Friends left in sap, sent back (4)
    answer: PALS
    definition: "Friends"
    workings: [reverse "sent back" [insert "in" [abbreviation "left" = L] into [literal "sap"]]]
    """
  expect run_tool("--hints", input) == CommandResult {
    stdout: """
      Clue 1: Friends left in sap, sent back (4)
        Hint 1 of 11: Look for the definition in "Friends".
        Hint 2 of 11: The wordplay has a reversal and an insertion.
        Hint 3 of 11: There's a reversal at "sent back".
        Hint 4 of 11: There's an insertion at "in".
        Hint 5 of 11: Find an abbreviation of "left", in 1 letter.
        Hint 6 of 11: Use the letters of "sap".
        Hint 7 of 11: The answer fits P _ _ _
        Hint 8 of 11: You get L from "left".
        Hint 9 of 11: You get SLAP from "in".
        Hint 10 of 11: Reverse SLAP.
        Hint 11 of 11: The answer fits P _ L _
        The answer follows from the clue.

      """,
  }
}

test "a join gets no last move" {
  input = """
    synonym: "rodent" = RAT
    synonym: "obtain" = GET

    clue: Rodent returns to obtain goal (6)
    answer: TARGET
    definition: "goal"
    link: "to"
    workings: [join [reverse "returns" [synonym "Rodent" = RAT]] [synonym "obtain" = GET]]
    """
  expect run_tool("--hints", input) == CommandResult {
    stdout: """
      Clue 1: Rodent returns to obtain goal (6)
        Hint 1 of 10: Look for the definition in "goal".
        Hint 2 of 10: The wordplay has a join and a reversal.
        Hint 3 of 10: There's a reversal at "returns".
        Hint 4 of 10: Find a synonym of "Rodent", in 3 letters.
        Hint 5 of 10: Find a synonym of "obtain", in 3 letters.
        Hint 6 of 10: The answer fits T _ _ _ _ _
        Hint 7 of 10: You get RAT from "Rodent".
        Hint 8 of 10: You get TAR from "returns".
        Hint 9 of 10: You get GET from "obtain".
        Hint 10 of 10: The answer fits T _ R _ E _
        The answer follows from the clue.

      """,
  }
}

test "misused words keep the last move, and a fault loses it" {
  input = """
    clue: Very confused rats see sun (4)
    answer: STAR
    definition: "sun"
    link: "see"
    workings: [anagram "confused" [literal "rats"]]

    clue: Confused rats see beginning (5)
    answer: START
    definition: "beginning"
    link: "see"
    workings: [anagram "Confused" [literal "rats"]]
    """
  expect run_tool("--hints", input) == CommandResult {
    exit_code: 1,
    stdout: """
      Clue 1: Very confused rats see sun (4)
        Hint 1 of 7: Look for the definition in "sun".
        Hint 2 of 7: The wordplay has an anagram.
        Hint 3 of 7: There's an anagram at "confused".
        Hint 4 of 7: Use the letters of "rats".
        Hint 5 of 7: The answer fits S _ _ _
        Hint 6 of 7: Rearrange RATS.
        Hint 7 of 7: The answer fits S _ A _
        Unused: "Very"
          Very confused rats see sun
          ^^^^
        The letters work, but each word of the clue should be used exactly once.

      Clue 2: Confused rats see beginning (5)
        There are no hints for this clue. Leave out --hints to see what's wrong.
        The answer doesn't follow from these workings.

      """,
  }
}

test "a last move that would spell out the answer isn't printed or counted" {
  input = """
    synonym: "world" = PLANET
    abbreviation: "time" = T

    clue: Aircraft from world without time (5)
    answer: PLANE
    definition: "Aircraft"
    link: "from"
    workings: [delete "without" [abbreviation "time" = T] from [synonym "world" = PLANET]]
    """
  expect run_tool("--hints", input) == CommandResult {
    stdout: """
      Clue 1: Aircraft from world without time (5)
        Hint 1 of 8: Look for the definition in "Aircraft".
        Hint 2 of 8: The wordplay has a deletion.
        Hint 3 of 8: There's a deletion at "without".
        Hint 4 of 8: Find an abbreviation of "time", in 1 letter.
        Hint 5 of 8: Find a synonym of "world", in 6 letters.
        Hint 6 of 8: The answer fits P _ _ _ _
        Hint 7 of 8: You get T from "time".
        Hint 8 of 8: The answer fits P _ A _ E
        The answer follows from the clue.

      """,
  }
}

test "each part of a last move is judged alone, for whether it holds the answer" {
  input = """
    synonym: "world" = PLANET
    abbreviation: "time" = T
    abbreviation: "energy" = E

    clue: World without time, aircraft (5)
    answer: PLANE
    definition: "aircraft"
    workings: [delete "without" [abbreviation "time" = T] from [synonym "World" = PLANET]]

    clue: Energy in el, fish (3)
    answer: EEL
    definition: "fish"
    workings: [insert "in" [abbreviation "Energy" = E] into [literal "el"]]
    """
  expect run_tool("--hints", input) == CommandResult {
    stdout: """
      Clue 1: World without time, aircraft (5)
        Hint 1 of 8: Look for the definition in "aircraft".
        Hint 2 of 8: The wordplay has a deletion.
        Hint 3 of 8: There's a deletion at "without".
        Hint 4 of 8: Find an abbreviation of "time", in 1 letter.
        Hint 5 of 8: Find a synonym of "World", in 6 letters.
        Hint 6 of 8: The answer fits P _ _ _ _
        Hint 7 of 8: You get T from "time".
        Hint 8 of 8: The answer fits P _ A _ E
        The answer follows from the clue.

      Clue 2: Energy in el, fish (3)
        Hint 1 of 9: Look for the definition in "fish".
        Hint 2 of 9: The wordplay has an insertion.
        Hint 3 of 9: There's an insertion at "in".
        Hint 4 of 9: Find an abbreviation of "Energy", in 1 letter.
        Hint 5 of 9: Use the letters of "el".
        Hint 6 of 9: The answer fits E _ _
        Hint 7 of 9: You get E from "Energy".
        Hint 8 of 9: Put E inside EL.
        Hint 9 of 9: The answer fits E _ L
        The answer follows from the clue.

      """,
  }
}
