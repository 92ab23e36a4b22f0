// Line endings and invisible characters, which never change what the command does.
import random { Rng }
import server/scenarios { CommandResult }
import ../helpers { carpet, characters_in }
import ../letters { spell }
import ../main { run_tool }
import ../samples { sample_from }

with scenarios

// Two clues, with comments and blank lines. Half the time a line is broken in two, which makes all
// sorts of faults and mistakes in syntax.
fn any_file(edit rng: Rng, seed: u32) -> Text {
  var text = "# Monday\n\n{carpet.replace("]]\n", "]]  # and then\n")}\n{sample_from(seed).file()}"
  if rng.below(2) == 0 { text.insert(rng.below(text.size), "\n") }
  text
}

const line_endings: List<Text> = [
  "\n",
  "\r\n",
  "\r",
  "\u{b}",
  "\u{c}",
  "\u{85}",
  "\u{2028}",
  "\u{2029}",
]

fn with_any_line_endings(edit rng: Rng, text: Str) -> Text {
  var mixed = ""
  for character in text.chars {
    if character == '\n' {
      // An LF straight after a CR wouldn't be a second ending.
      endings = if mixed.ends_with("\r") { line_endings[1..] } else { line_endings[..] }
      mixed.add(endings[rng.below(endings.size)])
    } else {
      mixed.push_char(character)
    }
  }

  mixed
}

const format_characters: List<Char> = characters_in(:format)

// Puts runs of them anywhere, even between a CR and its LF.
fn with_format_characters(edit rng: Rng, text: Str) -> Text {
  var pasted = ""
  for character in text.chars {
    while rng.below(3) == 0 {
      pasted.push_char(format_characters[rng.below(format_characters.size)])
    }

    pasted.push_char(character)
  }

  pasted
}

fn expect_same_results(one: Str, other: Str) {
  for style in ["", "--hints"] { expect run_tool(style, one) == run_tool(style, other) }
}

test "a file that starts with a comment is read, however its lines end" {
  list = "# The list\rsynonym: \"rodents\" = RATS\r"
  good = """
    clue: Rodents back, sun (4)
    answer: STAR
    definition: "sun"
    workings: [reverse "back" [synonym "Rodents" = RATS]]

    """
  disputed = """
    # Disputed
    clue: Rats back, ruler (4)
    answer: TSAR
    definition: "ruler"
    workings: [reverse "back" [literal "Rats"]]

    """.replace("\n", "\r")
  mixed = "# Mixed\u{2028}clue: Rats back, sun (4)\u{2029}answer: STAR # a note\u{85}"
    + "definition: \"sun\" # another\u{b}# a page\u{c}"
    + "workings: [reverse \"back\" # inner\r  [literal \"Rats\"]]\r\n"
  files: List<(Str, Str)> = [
    ("list", list),
    ("good", good),
    ("disputed", disputed),
    ("mixed", mixed),
  ]
  expect run_tool("list good disputed mixed", files: files) == CommandResult {
    exit_code: 1,
    stdout: """
      Clue 1: Rodents back, sun (4)
        Answer: STAR
        Definition: "sun"
        Wordplay:
          "Rodents"  synonym        = RATS
          "back"     RATS reversed  = STAR
        The answer follows from the clue.

      Clue 2: Rats back, ruler (4)
        Answer: TSAR
        Definition: "ruler"
        The reversal at "back" can make STAR, but not TSAR.
        The answer doesn't follow from these workings.

      Clue 3: Rats back, sun (4)
        Answer: STAR
        Definition: "sun"
        Wordplay:
          "Rats"  as written     = RATS
          "back"  RATS reversed  = STAR
        The answer follows from the clue.

      """,
  }
}

test "a mistake's line number counts each line ending once" {
  input = "# one\rclue: Rats back, sun (4)\r\nanswer: STAR\u{2028}definition: \"sun\"\n"
    + "workings: [reverse \"back\" [literal \"Rats\"]]\roops\r"
  result = run_tool("", input)
  expect result.exit_code == 2 and result.stdout == ""
  expect result.stderr.starts_with("cryptic: standard input:6:1: expected clue:")
}

test "line endings never change a report, a message or an exit code" (seed: u32) {
  var rng = random.new(seed)
  text = any_file(edit rng, seed)
  expect_same_results(with_any_line_endings(edit rng, text), text)
}

test "an invisible character doesn't fail a right clue, or hide a wrong length" {
  input = """
    clue: Rats back, sun (4)\u{200b}
    answer: STAR
    definition: "sun"
    workings: [reverse "back" [literal "Rats"]]

    clue: Rats back, sun (5)\u{200b}
    answer: STAR
    definition: "sun"
    workings: [reverse "back" [literal "Rats"]]

    \u{feff}clue: Ra\u{200b}ts ba\u{ad}ck, sun (\u{2060}4)\u{200e}
    answer: STAR
    definition: "s\u{200d}un"
    workings: [reverse "back" [literal "Rats"]]\u{200b}
    """
  expect run_tool("", input) == CommandResult {
    exit_code: 1,
    stdout: """
      Clue 1: Rats back, sun (4)
        Answer: STAR
        Definition: "sun"
        Wordplay:
          "Rats"  as written     = RATS
          "back"  RATS reversed  = STAR
        The answer follows from the clue.

      Clue 2: Rats back, sun (5)
        Answer: STAR
        Definition: "sun"
        Wordplay:
          "Rats"  as written     = RATS
          "back"  RATS reversed  = STAR
        The clue asks for 5 letters, but STAR has 4.
        The answer doesn't follow from these workings.

      Clue 3: Rats back, sun (4)
        Answer: STAR
        Definition: "sun"
        Wordplay:
          "Rats"  as written     = RATS
          "back"  RATS reversed  = STAR
        The answer follows from the clue.

      """,
  }
}

test "hints have no invisible characters, and one doesn't hide a wrong length from them" {
  input = """
    clue: Ra\u{200b}ts back, sun (4)\u{200b}
    answer: STAR
    definition: "sun"
    workings: [reverse "back" [literal "Rats"]]

    clue: Rats back, sun (5)\u{200b}
    answer: STAR
    definition: "sun"
    workings: [reverse "back" [literal "Rats"]]
    """
  expect run_tool("--hints", input) == CommandResult {
    exit_code: 1,
    stdout: """
      Clue 1: Rats back, sun (4)
        Hint 1 of 7: Look for the definition in "sun".
        Hint 2 of 7: The wordplay has a reversal.
        Hint 3 of 7: There's a reversal at "back".
        Hint 4 of 7: Use the letters of "Rats".
        Hint 5 of 7: The answer fits S _ _ _
        Hint 6 of 7: Reverse RATS.
        Hint 7 of 7: The answer fits S _ A _
        The answer follows from the clue.

      Clue 2: Rats back, sun (5)
        There are no hints for this clue. Leave out --hints to see what's wrong.
        The answer doesn't follow from these workings.

      """,
  }
}

test "format characters never change a report, a message or an exit code" (seed: u32) {
  var rng = random.new(seed)
  text = with_any_line_endings(edit rng, any_file(edit rng, seed))
  expect_same_results(with_format_characters(edit rng, text), text)
}

test "every format character counts for nothing, at every place in a file" {
  text = "# Monday\r\n{carpet}\r\n{each("", "oops")}"
  all = spell(format_characters)
  expect_same_results(all + text.chars.map(character => "{character}{all}").join(""), text)
}
