// These tests run the real main on a simulated machine.
import server/scenarios { CommandResult, run_command, start_command, write_file }
import ./helpers { carpet, characters_in }

const rats = """
  clue: Celebrity rodents back (4)
  answer: STAR
  definition: "Celebrity"
  workings: [reverse "back" [synonym "rodents" = RATS]]
  """

const rats_explained = """
  Clue 1: Celebrity rodents back (4)
    Answer: STAR
    Definition: "Celebrity"
    Wordplay:
      "rodents"  synonym        = RATS
      "back"     RATS reversed  = STAR
    The answer follows from the clue.

  """

// Runs the command once, on a machine that has just these files.
pub fn run_tool(arguments: Str, input: [u8] = [], files: [(Str, Str)] = []) -> CommandResult {
  var result = CommandResult {}
  with_files(files, () => { result = run_command(arguments, input) })
  result
}

fn with_files(files: [(Str, Str)], scene: fn()) {
  scenarios.run(main, autostart: false, files: files.map(file => (file.0, file.1.bytes)), scene)
}

fn with_tool(scene: fn()) {
  files = [("rats", rats), ("carpet", carpet), ("words", `synonym: "rodents" = MICE, RATS`)]
  with_files(files, scene)
}

pub fn refusal(message: Str) -> CommandResult {
  CommandResult { exit_code: 2, stderr: "cryptic: {message}\n" }
}

test "the word list may be in another file, before or after the clues" with scenarios {
  with_tool(() => {
    expect run_command("words rats") == CommandResult { stdout: rats_explained }
    expect run_command("rats words") == CommandResult { stdout: rats_explained }
  })
}

test "with no file, it reads standard input" with scenarios {
  with_tool(() => {
    input = "synonym: \"rodents\" = RATS\n{rats}"
    expect run_command("", input: input) == CommandResult { stdout: rats_explained }
  })
}

test "one bad clue makes the exit code 1, and the others are still explained" with scenarios {
  with_tool(() => {
    result = run_command("rats carpet")
    expect result.exit_code == 1
    expect result.stdout.contains("doesn't follow from these workings.\n\nClue 2: Right exercise")
    expect result.stdout.ends_with("The answer follows from the clue.\n")
    expect run_command("", input: carpet.replace(`link: "'s"`, "")).exit_code == 1
  })
}

test "any problem makes the exit code 1, wherever its clue is" with scenarios {
  (old_text, new_text, conclusion) = each(
    (`link: "'s"`, "", "The letters work, but"),
    (`"animal" = CAT]`, `"animal"]`, "can't be checked until they say more"),
    ("(6)", "(5)", "doesn't follow"),
  )
  with_tool(() => {
    write_file("bad", carpet.replace(old_text, new_text))
    for arguments in ["bad carpet", "carpet bad", "--hints carpet bad carpet"] {
      result = run_command(arguments)
      expect result.exit_code == 1 and result.stdout.count(conclusion) == 1
    }
  })
}

test "--clue picks one clue" with scenarios {
  with_tool(() => {
    result = run_command("--clue 2 rats carpet")
    expect result.exit_code == 0 and result.stdout.starts_with("Clue 2: Right exercise")
    expect run_command("--clue 1 rats carpet words") == CommandResult { stdout: rats_explained }
    expect run_command("--clue 2 rats") == refusal("there's no clue 2, since the last is clue 1")
    expect run_command("--clue 0 rats").exit_code == 2
  })
}

test "--hints prints hints, and --up-to stops them early" with scenarios {
  with_tool(() => {
    expect run_command("--hints --up-to 2 words rats") == CommandResult {
      stdout: """
        Clue 1: Celebrity rodents back (4)
          Hint 1 of 8: Look for the definition in "Celebrity".
          Hint 2 of 8: The wordplay has a reversal.
          The answer follows from the clue.

        """,
    }

    all = run_command("--hints words rats")
    expect all.stdout.contains("Hint 8 of 8") and not all.stdout.contains("STAR")
    expect run_command("--hints -n 99 words rats") == all
    expect run_command("--up-to 2 words rats").exit_code == 2
  })
}

test "a hint may quote clue words that contain the answer, and no others" with scenarios {
  with_tool(() => {
    input = """
      clue: Endless start for celebrity (4)
      answer: STAR
      definition: "celebrity"
      link: "for"
      workings: [curtail "Endless" [literal "start"]]
      """
    expect run_command("--hints", input: input) == CommandResult {
      stdout: """
        Clue 1: Endless start for celebrity (4)
          Hint 1 of 6: Look for the definition in "celebrity".
          Hint 2 of 6: The wordplay has a curtailment.
          Hint 3 of 6: There's a curtailment at "Endless".
          Hint 4 of 6: Use the letters of "start".
          Hint 5 of 6: The answer fits S _ _ _
          Hint 6 of 6: The answer fits S _ A _
          The answer follows from the clue.

        """,
    }

    misquoted = run_command("--hints", input: input.replace("Endless start", "Endless opening"))
    expect misquoted.exit_code == 1 and not misquoted.stdout.upper_ascii().contains("STAR")
  })
}

test "faulty workings give no hints, and their words are still pointed out" with scenarios {
  with_tool(() => {
    input = rats.replace("rodents back", "rodents go back")
    expect run_command("--hints", input: input) == CommandResult {
      exit_code: 1,
      stdout: """
        Clue 1: Celebrity rodents go back (4)
          There are no hints for this clue. Leave out --hints to see what's wrong.
          Unused: "go"
            Celebrity rodents go back
                              ^^
          The answer doesn't follow from these workings.

        """,
    }
  })
}

test "misused words are pointed out with even the first hint" with scenarios {
  with_tool(() => {
    result = run_command("--hints -n 1", input: carpet.replace(`link: "'s"`, `link: "in"`))
    expect result.exit_code == 1 and result.stdout.contains("Hint 1 of 13")
    expect result.stdout.contains(`Unused: "s"`)
    expect result.stdout.contains(`Used more than once: "in"`)
  })
}

test "a hint quotes as the clue does, and an explanation as the workings do" with scenarios {
  with_tool(() => {
    input = """
      clue: Some chocolate rabbits, afterwards (5)
      answer: LATER
      definition: "AFTERWARDS"
      workings: [hidden "some" [literal "chocoLATE Rabbits"]]
      """
    expect run_command("--hints", input: input) == CommandResult {
      stdout: """
        Clue 1: Some chocolate rabbits, afterwards (5)
          Hint 1 of 6: Look for the definition in "afterwards".
          Hint 2 of 6: The wordplay has a hidden word.
          Hint 3 of 6: There's a hidden word at "Some".
          Hint 4 of 6: Use the letters of "chocolate rabbits".
          Hint 5 of 6: The answer fits L _ _ _ _
          Hint 6 of 6: The answer fits L _ T _ R
          The answer follows from the clue.

        """,
    }

    expect run_command("", input: input) == CommandResult {
      stdout: """
        Clue 1: Some chocolate rabbits, afterwards (5)
          Answer: LATER
          Definition: "AFTERWARDS"
          Wordplay:
            "chocoLATE Rabbits"  as written                    = CHOCOLATERABBITS
            "some"               hidden in CHOCO(LATER)ABBITS  = LATER
          The answer follows from the clue.

        """,
    }
  })
}

test "a hint has the clue's accents and punctuation, from the first place" with scenarios {
  with_tool(() => {
    input = """
      clue: Taking part in café, Teri asks for canteen (9)
      answer: CAFETERIA
      definition: "canteen!"
      link: "for"
      workings: [hidden "taking part in" [literal "(CAFE-TERI Asks)"]]

      synonym: "tin" = CAN
      clue: Tin, tin: a dance (3-3)
      answer: CAN-CAN
      definition: "A Dance"
      workings: [join [synonym "TIN" = CAN] [synonym "tin" = CAN]]
      """
    expect run_command("--hints", input: input) == CommandResult {
      stdout: """
        Clue 1: Taking part in café, Teri asks for canteen (9)
          Hint 1 of 6: Look for the definition in "canteen".
          Hint 2 of 6: The wordplay has a hidden word.
          Hint 3 of 6: There's a hidden word at "Taking part in".
          Hint 4 of 6: Use the letters of "café, Teri asks".
          Hint 5 of 6: The answer fits C _ _ _ _ _ _ _ _
          Hint 6 of 6: The answer fits C _ F _ T _ R _ A
          The answer follows from the clue.

        Clue 2: Tin, tin: a dance (3-3)
          Hint 1 of 8: Look for the definition in "a dance".
          Hint 2 of 8: The wordplay has a join.
          Hint 3 of 8: Find a synonym of "Tin", in 3 letters.
          Hint 4 of 8: Find a synonym of "Tin", in 3 letters.
          Hint 5 of 8: The answer fits C _ _ _ _ _
          Hint 6 of 8: You get CAN from "Tin".
          Hint 7 of 8: You get CAN from "Tin".
          Hint 8 of 8: The answer fits C _ N _ A _
          The answer follows from the clue.

        """,
    }
  })
}

test "input that can't be used makes the exit code 2" with scenarios {
  with_tool(() => {
    write_file("broken", rats.replace("]]", "]"))
    write_file("deep", "clue: a\nworkings: " + `[reverse "a" `.repeat(1001))
    expect run_command("carpet broken")
      == refusal("broken:4:53: expected ] to close the [reverse on line 4")
    expect run_command("deep") == refusal("deep: some workings are nested too deeply")
    expect run_command("missing") == refusal("missing: no such file or folder")
    expect run_command("words") == refusal("there are no clues to check")
    expect run_command("", input: [0xff]) == refusal("standard input: this isn't UTF-8 text")
  })
}

test "a reader that goes away ends the tool with 141" with scenarios {
  with_tool(() => {
    process = start_command("carpet")
    process.close_output()
    expect process.wait_for_exit(1m) == 141
  })
}
