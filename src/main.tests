// These tests run the real main on a simulated machine.
import server/scenarios { CommandResult, run_command, start_command, write_file }
import ./helpers { carpet, characters_in }

const rats = """
  clue: Celebrity rodents back (4)
  answer: STAR
  definition: "Celebrity"
  workings: [reverse "back" [synonym "rodents" = RATS]]
  """

const rats_explained = """
  Clue 1: Celebrity rodents back (4)
    Answer: STAR
    Definition: "Celebrity"
    Wordplay:
      "rodents"  synonym        = RATS
      "back"     RATS reversed  = STAR
    The answer follows from the clue.

  """

// Runs the command once, on a machine that has just these files.
pub fn run_tool(arguments: Str, input: [u8] = [], files: [(Str, Str)] = []) -> CommandResult {
  var result = CommandResult {}
  with_files(files, () => { result = run_command(arguments, input) })
  result
}

fn with_files(files: [(Str, Str)], scene: fn()) {
  scenarios.run(main, autostart: false, files: files.map(file => (file.0, file.1.bytes)), scene)
}

fn with_tool(scene: fn()) {
  files = [("rats", rats), ("carpet", carpet), ("words", `synonym: "rodents" = MICE, RATS`)]
  with_files(files, scene)
}

pub fn refusal(message: Str) -> CommandResult {
  CommandResult { exit_code: 2, stderr: "cryptic: {message}\n" }
}

test "the word list may be in another file, before or after the clues" with scenarios {
  with_tool(() => {
    expect run_command("words rats") == CommandResult { stdout: rats_explained }
    expect run_command("rats words") == CommandResult { stdout: rats_explained }
  })
}

test "with no file, it reads standard input" with scenarios {
  with_tool(() => {
    input = "synonym: \"rodents\" = RATS\n{rats}"
    expect run_command("", input: input) == CommandResult { stdout: rats_explained }
  })
}

test "one bad clue makes the exit code 1, and the others are still explained" with scenarios {
  with_tool(() => {
    result = run_command("rats carpet")
    expect result.exit_code == 1
    expect result.stdout.contains("doesn't follow from these workings.\n\nClue 2: Right exercise")
    expect result.stdout.ends_with("The answer follows from the clue.\n")
    expect run_command("", input: carpet.replace(`link: "'s"`, "")).exit_code == 1
  })
}

test "any problem makes the exit code 1, wherever its clue is" with scenarios {
  (old_text, new_text, conclusion) = each(
    (`link: "'s"`, "", "The letters work, but"),
    (`"animal" = CAT]`, `"animal"]`, "can't be checked until they say more"),
    ("(6)", "(5)", "doesn't follow"),
  )
  with_tool(() => {
    write_file("bad", carpet.replace(old_text, new_text))
    for arguments in ["bad carpet", "carpet bad", "--hints carpet bad carpet"] {
      result = run_command(arguments)
      expect result.exit_code == 1 and result.stdout.count(conclusion) == 1
    }
  })
}

test "--clue picks one clue" with scenarios {
  with_tool(() => {
    result = run_command("--clue 2 rats carpet")
    expect result.exit_code == 0 and result.stdout.starts_with("Clue 2: Right exercise")
    expect run_command("--clue 1 rats carpet words") == CommandResult { stdout: rats_explained }
    expect run_command("--clue 2 rats") == refusal("there's no clue 2, since the last is clue 1")
    expect run_command("--clue 0 rats").exit_code == 2
  })
}

test "--hints prints hints, and --up-to stops them early" with scenarios {
  with_tool(() => {
    expect run_command("--hints --up-to 2 words rats") == CommandResult {
      stdout: """
        Clue 1: Celebrity rodents back (4)
          Hint 1 of 8: Look for the definition in "Celebrity".
          Hint 2 of 8: The wordplay has a reversal.
          The answer follows from the clue.

        """,
    }

    all = run_command("--hints words rats")
    expect all.stdout.contains("Hint 8 of 8") and not all.stdout.contains("STAR")
    expect run_command("--hints -n 99 words rats") == all
    expect run_command("--up-to 2 words rats").exit_code == 2
  })
}

test "a hint may quote clue words that contain the answer, and no others" with scenarios {
  with_tool(() => {
    input = """
      clue: Endless start for celebrity (4)
      answer: STAR
      definition: "celebrity"
      link: "for"
      workings: [curtail "Endless" [literal "start"]]
      """
    expect run_command("--hints", input: input) == CommandResult {
      stdout: """
        Clue 1: Endless start for celebrity (4)
          Hint 1 of 6: Look for the definition in "celebrity".
          Hint 2 of 6: The wordplay has a curtailment.
          Hint 3 of 6: There's a curtailment at "Endless".
          Hint 4 of 6: Use the letters of "start".
          Hint 5 of 6: The answer fits S _ _ _
          Hint 6 of 6: The answer fits S _ A _
          The answer follows from the clue.

        """,
    }

    misquoted = run_command("--hints", input: input.replace("Endless start", "Endless opening"))
    expect misquoted.exit_code == 1 and not misquoted.stdout.upper_ascii().contains("STAR")
  })
}

test "faulty workings give no hints, and their words are still pointed out" with scenarios {
  with_tool(() => {
    input = rats.replace("rodents back", "rodents go back")
    expect run_command("--hints", input: input) == CommandResult {
      exit_code: 1,
      stdout: """
        Clue 1: Celebrity rodents go back (4)
          There are no hints for this clue. Leave out --hints to see what's wrong.
          Unused: "go"
            Celebrity rodents go back
                              ^^
          The answer doesn't follow from these workings.

        """,
    }
  })
}

test "misused words are pointed out with even the first hint" with scenarios {
  with_tool(() => {
    result = run_command("--hints -n 1", input: carpet.replace(`link: "'s"`, `link: "in"`))
    expect result.exit_code == 1 and result.stdout.contains("Hint 1 of 13")
    expect result.stdout.contains(`Unused: "s"`)
    expect result.stdout.contains(`Used more than once: "in"`)
  })
}

test "a hint quotes as the clue does, and an explanation as the workings do" with scenarios {
  with_tool(() => {
    input = """
      clue: Some chocolate rabbits, afterwards (5)
      answer: LATER
      definition: "AFTERWARDS"
      workings: [hidden "some" [literal "chocoLATE Rabbits"]]
      """
    expect run_command("--hints", input: input) == CommandResult {
      stdout: """
        Clue 1: Some chocolate rabbits, afterwards (5)
          Hint 1 of 6: Look for the definition in "afterwards".
          Hint 2 of 6: The wordplay has a hidden word.
          Hint 3 of 6: There's a hidden word at "Some".
          Hint 4 of 6: Use the letters of "chocolate rabbits".
          Hint 5 of 6: The answer fits L _ _ _ _
          Hint 6 of 6: The answer fits L _ T _ R
          The answer follows from the clue.

        """,
    }

    expect run_command("", input: input) == CommandResult {
      stdout: """
        Clue 1: Some chocolate rabbits, afterwards (5)
          Answer: LATER
          Definition: "AFTERWARDS"
          Wordplay:
            "chocoLATE Rabbits"  as written                    = CHOCOLATERABBITS
            "some"               hidden in CHOCO(LATER)ABBITS  = LATER
          The answer follows from the clue.

        """,
    }
  })
}

test "a hint has the clue's accents and punctuation, from the first place" with scenarios {
  with_tool(() => {
    input = """
      clue: Taking part in café, Teri asks for canteen (9)
      answer: CAFETERIA
      definition: "canteen!"
      link: "for"
      workings: [hidden "taking part in" [literal "(CAFE-TERI Asks)"]]

      synonym: "tin" = CAN
      clue: Tin, tin: a dance (3-3)
      answer: CAN-CAN
      definition: "A Dance"
      workings: [join [synonym "TIN" = CAN] [synonym "tin" = CAN]]
      """
    expect run_command("--hints", input: input) == CommandResult {
      stdout: """
        Clue 1: Taking part in café, Teri asks for canteen (9)
          Hint 1 of 6: Look for the definition in "canteen".
          Hint 2 of 6: The wordplay has a hidden word.
          Hint 3 of 6: There's a hidden word at "Taking part in".
          Hint 4 of 6: Use the letters of "café, Teri asks".
          Hint 5 of 6: The answer fits C _ _ _ _ _ _ _ _
          Hint 6 of 6: The answer fits C _ F _ T _ R _ A
          The answer follows from the clue.

        Clue 2: Tin, tin: a dance (3-3)
          Hint 1 of 8: Look for the definition in "a dance".
          Hint 2 of 8: The wordplay has a join.
          Hint 3 of 8: Find a synonym of "Tin", in 3 letters.
          Hint 4 of 8: Find a synonym of "Tin", in 3 letters.
          Hint 5 of 8: The answer fits C _ _ _ _ _
          Hint 6 of 8: You get CAN from "Tin".
          Hint 7 of 8: You get CAN from "Tin".
          Hint 8 of 8: The answer fits C _ N _ A _
          The answer follows from the clue.

        """,
    }
  })
}

test "an insertion's last move comes just before the closing pattern" with scenarios {
  with_tool(() => {
    input = """
      synonym: "animal" = CAT, DOG
      abbreviation: "exercise" = PE, PT
      abbreviation: "right" = R

      clue: Right exercise in animal's rug (6)
      answer: CARPET
      definition: "rug"
      link: "'s"
      workings: [insert "in"
        [join [abbreviation "Right" = R] [abbreviation "exercise" = PE]]
        into [synonym "animal" = CAT]]
      """
    expect run_command("--hints", input: input) == CommandResult {
      stdout: """
        Clue 1: Right exercise in animal's rug (6)
          Hint 1 of 13: Look for the definition in "rug".
          Hint 2 of 13: The wordplay has a join and an insertion.
          Hint 3 of 13: There's an insertion at "in".
          Hint 4 of 13: Find an abbreviation of "Right", in 1 letter.
          Hint 5 of 13: Find an abbreviation of "exercise", in 2 letters.
          Hint 6 of 13: Find a synonym of "animal", in 3 letters.
          Hint 7 of 13: The answer fits C _ _ _ _ _
          Hint 8 of 13: You get R from "Right".
          Hint 9 of 13: You get PE from "exercise".
          Hint 10 of 13: Some of the pieces join to make RPE.
          Hint 11 of 13: You get CAT from "animal".
          Hint 12 of 13: Put RPE inside CAT.
          Hint 13 of 13: The answer fits C _ R _ E _
          The answer follows from the clue.

        """,
    }
  })
}

test "other last moves are worded for their steps, and --up-to counts them" with scenarios {
  with_tool(() => {
    input = """
      synonym: "tense" = STRESSED
      synonym: "pal" = FRIEND
      abbreviation: "right" = R

      clue: Dirty room rebuilt for sleeping quarters (9)
      answer: DORMITORY
      definition: "sleeping quarters"
      link: "for"
      workings: [anagram "rebuilt" [literal "Dirty room"]]

      clue: Tense, sent back puddings (8)
      answer: DESSERTS
      definition: "puddings"
      workings: [reverse "sent back" [synonym "Tense" = STRESSED]]

      clue: Pal loses right to be a devil (5)
      answer: FIEND
      definition: "a devil"
      link: "to be"
      workings: [delete "loses" [abbreviation "right" = R] from [synonym "Pal" = FRIEND]]
      """
    expect run_command("--hints", input: input) == CommandResult {
      stdout: """
        Clue 1: Dirty room rebuilt for sleeping quarters (9)
          Hint 1 of 7: Look for the definition in "sleeping quarters".
          Hint 2 of 7: The wordplay has an anagram.
          Hint 3 of 7: There's an anagram at "rebuilt".
          Hint 4 of 7: Use the letters of "Dirty room".
          Hint 5 of 7: The answer fits D _ _ _ _ _ _ _ _
          Hint 6 of 7: Rearrange DIRTYROOM.
          Hint 7 of 7: The answer fits D _ R _ I _ O _ Y
          The answer follows from the clue.

        Clue 2: Tense, sent back puddings (8)
          Hint 1 of 8: Look for the definition in "puddings".
          Hint 2 of 8: The wordplay has a reversal.
          Hint 3 of 8: There's a reversal at "sent back".
          Hint 4 of 8: Find a synonym of "Tense", in 8 letters.
          Hint 5 of 8: The answer fits D _ _ _ _ _ _ _
          Hint 6 of 8: You get STRESSED from "Tense".
          Hint 7 of 8: Reverse STRESSED.
          Hint 8 of 8: The answer fits D _ S _ E _ T _
          The answer follows from the clue.

        Clue 3: Pal loses right to be a devil (5)
          Hint 1 of 10: Look for the definition in "a devil".
          Hint 2 of 10: The wordplay has a deletion.
          Hint 3 of 10: There's a deletion at "loses".
          Hint 4 of 10: Find an abbreviation of "right", in 1 letter.
          Hint 5 of 10: Find a synonym of "Pal", in 6 letters.
          Hint 6 of 10: The answer fits F _ _ _ _
          Hint 7 of 10: You get R from "right".
          Hint 8 of 10: You get FRIEND from "Pal".
          Hint 9 of 10: Take R out of FRIEND.
          Hint 10 of 10: The answer fits F _ E _ D
          The answer follows from the clue.

        """,
    }

    expect run_command("--hints --clue 2 --up-to 6", input: input) == CommandResult {
      stdout: """
        Clue 2: Tense, sent back puddings (8)
          Hint 1 of 8: Look for the definition in "puddings".
          Hint 2 of 8: The wordplay has a reversal.
          Hint 3 of 8: There's a reversal at "sent back".
          Hint 4 of 8: Find a synonym of "Tense", in 8 letters.
          Hint 5 of 8: The answer fits D _ _ _ _ _ _ _
          Hint 6 of 8: You get STRESSED from "Tense".
          The answer follows from the clue.

        """,
    }
  })
}

test "an inner step gets no last move" with scenarios {
  with_tool(() => {
    input = """
      abbreviation: "left" = L

      clue: Friends left in sap, sent back (4)
      answer: PALS
      definition: "Friends"
      workings: [reverse "sent back" [insert "in" [abbreviation "left" = L] into [literal "sap"]]]
      """
    expect run_command("--hints", input: input) == CommandResult {
      stdout: """
        Clue 1: Friends left in sap, sent back (4)
          Hint 1 of 11: Look for the definition in "Friends".
          Hint 2 of 11: The wordplay has a reversal and an insertion.
          Hint 3 of 11: There's a reversal at "sent back".
          Hint 4 of 11: There's an insertion at "in".
          Hint 5 of 11: Find an abbreviation of "left", in 1 letter.
          Hint 6 of 11: Use the letters of "sap".
          Hint 7 of 11: The answer fits P _ _ _
          Hint 8 of 11: You get L from "left".
          Hint 9 of 11: You get SLAP from "in".
          Hint 10 of 11: Reverse SLAP.
          Hint 11 of 11: The answer fits P _ L _
          The answer follows from the clue.

        """,
    }
  })
}

test "a short answer's hints end with the last move" with scenarios {
  with_tool(() => {
    input = """
      synonym: "working" = ON

      clue: Working back for refusal (2)
      answer: NO
      definition: "refusal"
      link: "for"
      workings: [reverse "back" [synonym "Working" = ON]]
      """
    expect run_command("--hints", input: input) == CommandResult {
      stdout: """
        Clue 1: Working back for refusal (2)
          Hint 1 of 7: Look for the definition in "refusal".
          Hint 2 of 7: The wordplay has a reversal.
          Hint 3 of 7: There's a reversal at "back".
          Hint 4 of 7: Find a synonym of "Working", in 2 letters.
          Hint 5 of 7: The answer fits N _
          Hint 6 of 7: You get ON from "Working".
          Hint 7 of 7: Reverse ON.
          The answer follows from the clue.

        """,
    }
  })
}

test "a join gets no last move" with scenarios {
  with_tool(() => {
    input = """
      synonym: "rodent" = RAT
      synonym: "obtain" = GET

      clue: Rodent returns to obtain goal (6)
      answer: TARGET
      definition: "goal"
      link: "to"
      workings: [join [reverse "returns" [synonym "Rodent" = RAT]] [synonym "obtain" = GET]]
      """
    expect run_command("--hints", input: input) == CommandResult {
      stdout: """
        Clue 1: Rodent returns to obtain goal (6)
          Hint 1 of 10: Look for the definition in "goal".
          Hint 2 of 10: The wordplay has a join and a reversal.
          Hint 3 of 10: There's a reversal at "returns".
          Hint 4 of 10: Find a synonym of "Rodent", in 3 letters.
          Hint 5 of 10: Find a synonym of "obtain", in 3 letters.
          Hint 6 of 10: The answer fits T _ _ _ _ _
          Hint 7 of 10: You get RAT from "Rodent".
          Hint 8 of 10: You get TAR from "returns".
          Hint 9 of 10: You get GET from "obtain".
          Hint 10 of 10: The answer fits T _ R _ E _
          The answer follows from the clue.

        """,
    }
  })
}

test "misused words keep the last move, and a fault loses it" with scenarios {
  with_tool(() => {
    input = """
      clue: Very confused rats see sun (4)
      answer: STAR
      definition: "sun"
      link: "see"
      workings: [anagram "confused" [literal "rats"]]

      clue: Confused rats see beginning (5)
      answer: START
      definition: "beginning"
      link: "see"
      workings: [anagram "Confused" [literal "rats"]]
      """
    expect run_command("--hints", input: input) == CommandResult {
      exit_code: 1,
      stdout: """
        Clue 1: Very confused rats see sun (4)
          Hint 1 of 7: Look for the definition in "sun".
          Hint 2 of 7: The wordplay has an anagram.
          Hint 3 of 7: There's an anagram at "confused".
          Hint 4 of 7: Use the letters of "rats".
          Hint 5 of 7: The answer fits S _ _ _
          Hint 6 of 7: Rearrange RATS.
          Hint 7 of 7: The answer fits S _ A _
          Unused: "Very"
            Very confused rats see sun
            ^^^^
          The letters work, but each word of the clue should be used exactly once.

        Clue 2: Confused rats see beginning (5)
          There are no hints for this clue. Leave out --hints to see what's wrong.
          The answer doesn't follow from these workings.

        """,
    }
  })
}

test "a last move that would spell out the answer isn't printed or counted" with scenarios {
  with_tool(() => {
    input = """
      synonym: "world" = PLANET
      abbreviation: "time" = T

      clue: Aircraft from world without time (5)
      answer: PLANE
      definition: "Aircraft"
      link: "from"
      workings: [delete "without" [abbreviation "time" = T] from [synonym "world" = PLANET]]
      """
    expect run_command("--hints", input: input) == CommandResult {
      stdout: """
        Clue 1: Aircraft from world without time (5)
          Hint 1 of 8: Look for the definition in "Aircraft".
          Hint 2 of 8: The wordplay has a deletion.
          Hint 3 of 8: There's a deletion at "without".
          Hint 4 of 8: Find an abbreviation of "time", in 1 letter.
          Hint 5 of 8: Find a synonym of "world", in 6 letters.
          Hint 6 of 8: The answer fits P _ _ _ _
          Hint 7 of 8: You get T from "time".
          Hint 8 of 8: The answer fits P _ A _ E
          The answer follows from the clue.

        """,
    }
  })
}

test "input that can't be used makes the exit code 2" with scenarios {
  with_tool(() => {
    write_file("broken", rats.replace("]]", "]"))
    write_file("deep", "clue: a\nworkings: " + `[reverse "a" `.repeat(1001))
    expect run_command("carpet broken")
      == refusal("broken:4:53: expected ] to close the [reverse on line 4")
    expect run_command("deep") == refusal("deep: some workings are nested too deeply")
    expect run_command("missing") == refusal("missing: no such file or folder")
    expect run_command("words") == refusal("there are no clues to check")
    expect run_command("", input: [0xff]) == refusal("standard input: this isn't UTF-8 text")
  })
}

test "a reader that goes away ends the tool with 141" with scenarios {
  with_tool(() => {
    process = start_command("carpet")
    process.close_output()
    expect process.wait_for_exit(1m) == 141
  })
}
