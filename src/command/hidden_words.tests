// What the command prints for hidden words.
import server/scenarios { CommandResult }
import ../main { run_tool }

with scenarios

test "a hidden word that's its whole part is a fault, at any depth" {
  input = """
    abbreviation: "one" = I
    abbreviation: "small" = S

    clue: Some stopping, halt (4)
    answer: STOP
    definition: "halt"
    workings: [hidden "Some" [literal "stopping"]]

    clue: Some stop, summit (3)
    answer: TOP
    definition: "summit"
    workings: [hidden "Some" [literal "stop"]]

    clue: Some stop, halt (4)
    answer: STOP
    definition: "halt"
    workings: [hidden "Some" [literal "stop"]]

    clue: Small, some top, halt (4)
    answer: STOP
    definition: "halt"
    workings: [join [abbreviation "Small" = S] [hidden "some" [literal "top"] = TOP]]

    clue: Some one in par, a couple (4)
    answer: PAIR
    definition: "a couple"
    workings: [hidden "Some" [insert "in" [abbreviation "one" = I] into [literal "par"]]]

    clue: Some stop, jars (4)
    answer: POTS
    definition: "jars"
    workings: [hidden "Some" [literal "stop"]]
    """
  expect run_tool("", input) == CommandResult {
    exit_code: 1,
    stdout: """
      Clue 1: Some stopping, halt (4)
        Answer: STOP
        Definition: "halt"
        Wordplay:
          "stopping"  as written            = STOPPING
          "Some"      hidden in (STOP)PING  = STOP
        The answer follows from the clue.

      Clue 2: Some stop, summit (3)
        Answer: TOP
        Definition: "summit"
        Wordplay:
          "stop"  as written        = STOP
          "Some"  hidden in S(TOP)  = TOP
        The answer follows from the clue.

      Clue 3: Some stop, halt (4)
        Answer: STOP
        Definition: "halt"
        The hidden word at "Some" leaves out no letter of STOP.
        The answer doesn't follow from these workings.

      Clue 4: Small, some top, halt (4)
        Answer: STOP
        Definition: "halt"
        The hidden word at "some" leaves out no letter of TOP.
        The answer doesn't follow from these workings.

      Clue 5: Some one in par, a couple (4)
        Answer: PAIR
        Definition: "a couple"
        The hidden word at "Some" leaves out no letter of PAIR.
        The answer doesn't follow from these workings.

      Clue 6: Some stop, jars (4)
        Answer: POTS
        Definition: "jars"
        The hidden word at "Some" can't find POTS, in one piece, in STOP.
        The answer doesn't follow from these workings.

      """,
  }
}

test "a hidden word that's its whole part gets no hints" {
  input = """
    clue: Some stop, halt (4)
    answer: STOP
    definition: "halt"
    workings: [hidden "Some" [literal "stop"]]
    """
  expect run_tool("--hints", input) == CommandResult {
    exit_code: 1,
    stdout: """
      Clue 1: Some stop, halt (4)
        There are no hints for this clue. Leave out --hints to see what's wrong.
        The answer doesn't follow from these workings.

      """,
  }
}
