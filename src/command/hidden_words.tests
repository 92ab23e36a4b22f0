// What the command prints for hidden words.
import server/scenarios { CommandResult }
import ../main { run_tool }

with scenarios

test "a hidden word that's its whole part gets no hints" {
  input = """
    clue: Some stop, halt (4)
    answer: STOP
    definition: "halt"
    workings: [hidden "Some" [literal "stop"]]
    """
  expect run_tool("--hints", input) == CommandResult {
    exit_code: 1,
    stdout: """
      Clue 1: Some stop, halt (4)
        There are no hints for this clue. Leave out --hints to see what's wrong.
        The answer doesn't follow from these workings.

      """,
  }
}
