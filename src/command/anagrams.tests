// What the command prints for anagrams.
import server/scenarios { CommandResult }
import ../main { run_tool }

with scenarios

test "an anagram is explained by a way of making its part that it changes" {
  input = """
    abbreviation: "energy" = E
    clue: Mixed energy in pat makes fuel (4)
    answer: PEAT
    definition: "fuel"
    link: "makes"
    workings: [anagram "Mixed" [insert "in" [abbreviation "energy" = E] into [literal "pat"]]]
    """
  expect run_tool("", input) == CommandResult {
    stdout: """
      Clue 1: Mixed energy in pat makes fuel (4)
        Answer: PEAT
        Definition: "fuel"
        Link words: "makes"
        Wordplay:
          "energy"  abbreviation          = E
          "pat"     as written            = PAT
          "in"      E inside PAT: PA(E)T  = PAET
          "Mixed"   anagram of PAET       = PEAT
        The answer follows from the clue.

      """,
  }
}

test "an anagram that moves no letter is a fault, at any depth" {
  input = """
    clue: Halt is broken stop (4)
    answer: STOP
    definition: "Halt"
    link: "is"
    workings: [anagram "broken" [literal "stop"]]

    abbreviation: "small" = S
    clue: Small top spinning, sadly: halt (4)
    answer: STOP
    definition: "halt"
    workings: [join [abbreviation "Small" = S] [anagram "spinning" [literal "top"] = TOP]]
    """
  expect run_tool("", input) == CommandResult {
    exit_code: 1,
    stdout: """
      Clue 1: Halt is broken stop (4)
        Answer: STOP
        Definition: "Halt"
        Link words: "is"
        The anagram at "broken" moves no letter of STOP.
        The answer doesn't follow from these workings.

      Clue 2: Small top spinning, sadly: halt (4)
        Answer: STOP
        Definition: "halt"
        The anagram at "spinning" moves no letter of TOP.
        Unused: "sadly"
          Small top spinning, sadly: halt
                              ^^^^^
        The answer doesn't follow from these workings.

      """,
  }
}

test "an anagram that moves no letter gets no hints" {
  input = """
    clue: Halt is broken stop (4)
    answer: STOP
    definition: "Halt"
    link: "is"
    workings: [anagram "broken" [literal "stop"]]
    """
  expect run_tool("--hints", input) == CommandResult {
    exit_code: 1,
    stdout: """
      Clue 1: Halt is broken stop (4)
        There are no hints for this clue. Leave out --hints to see what's wrong.
        The answer doesn't follow from these workings.

      """,
  }
}
