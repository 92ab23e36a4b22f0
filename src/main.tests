// These tests run the real main on a simulated machine, to try its files, options and exit codes.
// Those in command/ use `run_tool` to try what it prints, with a file for each subject.
import server/scenarios { CommandResult, run_command, start_command, write_file }
import ./helpers { carpet }

with scenarios

pub const rats = """
  clue: Celebrity rodents back (4)
  answer: STAR
  definition: "Celebrity"
  workings: [reverse "back" [synonym "rodents" = RATS]]
  """

const rats_explained = """
  Clue 1: Celebrity rodents back (4)
    Answer: STAR
    Definition: "Celebrity"
    Wordplay:
      "rodents"  synonym        = RATS
      "back"     RATS reversed  = STAR
    The answer follows from the clue.

  """

// Runs the command once, on a machine that has just these files.
pub fn run_tool(arguments: Str, input: [u8] = [], files: [(Str, Str)] = []) -> CommandResult {
  var result = CommandResult {}
  with_files(files, () => { result = run_command(arguments, input) })
  result
}

fn with_files(files: [(Str, Str)], scene: fn()) {
  scenarios.run(main, autostart: false, files: files.map(file => (file.0, file.1.bytes)), scene)
}

fn with_sample_files(scene: fn()) {
  files = [("rats", rats), ("carpet", carpet), ("words", `synonym: "rodents" = MICE, RATS`)]
  with_files(files, scene)
}

pub fn refusal(message: Str) -> CommandResult {
  CommandResult { exit_code: 2, stderr: "cryptic: {message}\n" }
}

test "the word list may be in another file, before or after the clues" {
  with_sample_files(() => {
    expect run_command("words rats") == CommandResult { stdout: rats_explained }
    expect run_command("rats words") == CommandResult { stdout: rats_explained }
  })
}

test "with no file, it reads standard input" {
  input = "synonym: \"rodents\" = RATS\n{rats}"
  expect run_tool("", input) == CommandResult { stdout: rats_explained }
}

test "--clue picks one clue" {
  with_sample_files(() => {
    result = run_command("--clue 2 rats carpet")
    expect result.exit_code == 0 and result.stdout.starts_with("Clue 2: Right exercise")
    expect run_command("--clue 1 rats carpet words") == CommandResult { stdout: rats_explained }
    expect run_command("--clue 2 rats") == refusal("there's no clue 2, since the last is clue 1")
    expect run_command("--clue 0 rats").exit_code == 2
  })
}

test "--clue can't pick a clue past the end of standard input" {
  input = """
    clue: Rats back, sun (4)
    answer: STAR
    definition: "sun"
    workings: [reverse "back" [literal "Rats"]]
    """
  expect run_tool("--clue 2", input) == refusal("there's no clue 2, since the last is clue 1")
}

test "--hints prints hints, and --up-to stops them early" {
  with_sample_files(() => {
    expect run_command("--hints --up-to 2 words rats") == CommandResult {
      stdout: """
        Clue 1: Celebrity rodents back (4)
          Hint 1 of 8: Look for the definition in "Celebrity".
          Hint 2 of 8: The wordplay has a reversal.
          The answer follows from the clue.

        """,
    }

    all = run_command("--hints words rats")
    expect all.stdout.contains("Hint 8 of 8") and not all.stdout.contains("STAR")
    expect run_command("--hints -n 99 words rats") == all
    expect run_command("--up-to 2 words rats").exit_code == 2
  })
}

test "one bad clue makes the exit code 1, and the others are still explained" {
  with_sample_files(() => {
    result = run_command("rats carpet")
    expect result.exit_code == 1
    expect result.stdout.contains("doesn't follow from these workings.\n\nClue 2: Right exercise")
    expect result.stdout.ends_with("The answer follows from the clue.\n")
    expect run_command("", input: carpet.replace(`link: "'s"`, "")).exit_code == 1
  })
}

test "any problem makes the exit code 1, wherever its clue is" {
  (old_text, new_text, conclusion) = each(
    (`link: "'s"`, "", "The letters work, but"),
    (`"animal" = CAT]`, `"animal"]`, "can't be checked until they say more"),
    ("(6)", "(5)", "doesn't follow"),
  )
  with_sample_files(() => {
    write_file("bad", carpet.replace(old_text, new_text))
    for arguments in ["bad carpet", "carpet bad", "--hints carpet bad carpet"] {
      result = run_command(arguments)
      expect result.exit_code == 1 and result.stdout.count(conclusion) == 1
    }
  })
}

test "input that can't be used makes the exit code 2" {
  with_sample_files(() => {
    write_file("broken", rats.replace("]]", "]"))
    write_file("deep", "clue: a\nworkings: " + `[reverse "a" `.repeat(1001))
    expect run_command("carpet broken")
      == refusal("broken:4:53: expected ] to close the [reverse on line 4")
    expect run_command("deep") == refusal("deep: some workings are nested too deeply")
    expect run_command("missing") == refusal("missing: no such file or folder")
    expect run_command("words") == refusal("there are no clues to check")
    expect run_command("", input: [0xff]) == refusal("standard input: this isn't UTF-8 text")
  })
}

test "a reader that goes away ends the tool with 141" {
  with_sample_files(() => {
    process = start_command("carpet")
    process.close_output()
    expect process.wait_for_exit(1m) == 141
  })
}
