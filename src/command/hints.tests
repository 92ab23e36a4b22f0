// What hints quote, and which clues get them. The last move is in last_move.tests.
import server/scenarios { CommandResult }
import ../helpers { carpet }
import ../main { rats, run_tool }

with scenarios

test "a hint may quote clue words that contain the answer, and no others" {
  input = """
    clue: Endless start for celebrity (4)
    answer: STAR
    definition: "celebrity"
    link: "for"
    workings: [curtail "Endless" [literal "start"]]
    """
  expect run_tool("--hints", input) == CommandResult {
    stdout: """
      Clue 1: Endless start for celebrity (4)
        Hint 1 of 6: Look for the definition in "celebrity".
        Hint 2 of 6: The wordplay has a curtailment.
        Hint 3 of 6: There's a curtailment at "Endless".
        Hint 4 of 6: Use the letters of "start".
        Hint 5 of 6: The answer fits S _ _ _
        Hint 6 of 6: The answer fits S _ A _
        The answer follows from the clue.

      """,
  }

  misquoted = run_tool("--hints", input.replace("Endless start", "Endless opening"))
  expect misquoted.exit_code == 1 and not misquoted.stdout.upper_ascii().contains("STAR")
}

test "a hint quotes as the clue does, and an explanation as the workings do" {
  input = """
    clue: Some chocolate rabbits, afterwards (5)
    answer: LATER
    definition: "AFTERWARDS"
    workings: [hidden "some" [literal "chocoLATE Rabbits"]]
    """
  expect run_tool("--hints", input) == CommandResult {
    stdout: """
      Clue 1: Some chocolate rabbits, afterwards (5)
        Hint 1 of 6: Look for the definition in "afterwards".
        Hint 2 of 6: The wordplay has a hidden word.
        Hint 3 of 6: There's a hidden word at "Some".
        Hint 4 of 6: Use the letters of "chocolate rabbits".
        Hint 5 of 6: The answer fits L _ _ _ _
        Hint 6 of 6: The answer fits L _ T _ R
        The answer follows from the clue.

      """,
  }

  expect run_tool("", input) == CommandResult {
    stdout: """
      Clue 1: Some chocolate rabbits, afterwards (5)
        Answer: LATER
        Definition: "AFTERWARDS"
        Wordplay:
          "chocoLATE Rabbits"  as written                    = CHOCOLATERABBITS
          "some"               hidden in CHOCO(LATER)ABBITS  = LATER
        The answer follows from the clue.

      """,
  }
}

test "a hint has the clue's accents and punctuation, from the first place" {
  input = """
    clue: Taking part in café, Teri asks for canteen (9)
    answer: CAFETERIA
    definition: "canteen!"
    link: "for"
    workings: [hidden "taking part in" [literal "(CAFE-TERI Asks)"]]

    synonym: "tin" = CAN
    clue: Tin, tin: a dance (3-3)
    answer: CAN-CAN
    definition: "A Dance"
    workings: [join [synonym "TIN" = CAN] [synonym "tin" = CAN]]
    """
  expect run_tool("--hints", input) == CommandResult {
    stdout: """
      Clue 1: Taking part in café, Teri asks for canteen (9)
        Hint 1 of 6: Look for the definition in "canteen".
        Hint 2 of 6: The wordplay has a hidden word.
        Hint 3 of 6: There's a hidden word at "Taking part in".
        Hint 4 of 6: Use the letters of "café, Teri asks".
        Hint 5 of 6: The answer fits C _ _ _ _ _ _ _ _
        Hint 6 of 6: The answer fits C _ F _ T _ R _ A
        The answer follows from the clue.

      Clue 2: Tin, tin: a dance (3-3)
        Hint 1 of 8: Look for the definition in "a dance".
        Hint 2 of 8: The wordplay has a join.
        Hint 3 of 8: Find a synonym of "Tin", in 3 letters.
        Hint 4 of 8: Find a synonym of "Tin", in 3 letters.
        Hint 5 of 8: The answer fits C _ _ _ _ _
        Hint 6 of 8: You get CAN from "Tin".
        Hint 7 of 8: You get CAN from "Tin".
        Hint 8 of 8: The answer fits C _ N _ A _
        The answer follows from the clue.

      """,
  }
}

test "faulty workings give no hints, and their words are still pointed out" {
  input = rats.replace("rodents back", "rodents go back")
  expect run_tool("--hints", input) == CommandResult {
    exit_code: 1,
    stdout: """
      Clue 1: Celebrity rodents go back (4)
        There are no hints for this clue. Leave out --hints to see what's wrong.
        Unused: "go"
          Celebrity rodents go back
                            ^^
        The answer doesn't follow from these workings.

      """,
  }
}

test "misused words are pointed out with even the first hint" {
  result = run_tool("--hints -n 1", input: carpet.replace(`link: "'s"`, `link: "in"`))
  expect result.exit_code == 1 and result.stdout.contains("Hint 1 of 13")
  expect result.stdout.contains(`Unused: "s"`)
  expect result.stdout.contains(`Used more than once: "in"`)
}
