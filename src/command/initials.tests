// The advice to give each word its own literal, when first or last letters go wrong.
import server/scenarios { CommandResult }
import ../main { run_tool }

with scenarios

test "the advice doesn't come with hints" {
  input = """
    clue: Leaders of big angry dogs, evil (3)
    answer: BAD
    definition: "evil"
    workings: [first "Leaders of" [literal "big angry dogs"]]
    """
  expect run_tool("--hints", input) == CommandResult {
    exit_code: 1,
    stdout: """
      Clue 1: Leaders of big angry dogs, evil (3)
        There are no hints for this clue. Leave out --hints to see what's wrong.
        The answer doesn't follow from these workings.

      """,
  }
}
