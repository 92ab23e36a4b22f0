import ./helpers { characters_in, mistake, puzzle_from }
import ./letters { letters_of, spell }

const sample = """
  # Entries may go before or after the clues that use them.
  synonym: "celebrity" "big name" = STAR, idol  # Case doesn't matter.

  clue: Beheaded #1 celebrity is sailor (3)
  workings: [behead "Beheaded"  # A step may take several lines.
    [synonym "celebrity" = STAR]]
  definition: "sailor"
  link: "is" "#1"
  answer: tar

  abbreviation: "about" = C
  Abbreviation: "About" = R.E., c
  """

test "a clue's details come in any order" {
  [clue] = puzzle_from(each(sample, "\u{feff}" + sample.replace("\n", "\r\n"))).clues
    else panic("one clue")
  expect clue.line == "Beheaded #1 celebrity is sailor (3)"
  expect clue.phrase.keys().join(" ") == "BEHEADED # 1 CELEBRITY IS SAILOR"
  expect clue.length == 3 and spell(clue.answer) == "TAR"
  expect clue.definitions == [Phrase("sailor")] and clue.links == [Phrase("is"), Phrase("#1")]
  expect clue.workings?.operation == :behead
}

test "entries add up, and each kind has its own list" {
  list = puzzle_from(sample).word_list
  expect list.lookup(:synonym, Phrase("Big name!")) == [letters_of("STAR"), letters_of("IDOL")]
  expect list.lookup(:abbreviation, Phrase("about")) == [letters_of("C"), letters_of("RE")]
  expect list.lookup(:synonym, Phrase(each("about", "star", "big"))).is_empty()
}

test "a homophone entry pairs each quotation's letters with each spelling, and no more" {
  list = puzzle_from(`Homophone: "Read" "re-ëd, s" = red, REID`).word_list
  spellings = ["READ", "REEDS", "RED", "REID"]
  (one, other) = (each(0..4), each(0..4))
  expect list.sound_alike(letters_of(spellings[one]), letters_of(spellings[other]))
    == ((one < 2) != (other < 2))
  expect list.lookup(each(Operation.synonym, Operation.abbreviation), Phrase("Read")).is_empty()
  expect not puzzle_from(sample).word_list.sound_alike(letters_of("about"), letters_of("C"))
}

test "any kind of space does for a plain one, anywhere in a file" {
  text = sample.replace("(3)", "( 1, 2 )")
  for space in characters_in(:space_separator) {
    expect puzzle_from(text.replace(" ", "{space}")) == puzzle_from(text)
  }
}

test "a mistake is reported where it is" {
  expect mistake(puzzle_from, "\nsolution: TAR").starts_with("2:1 expected clue:, answer:, ")
  expect mistake(puzzle_from, "answer: TAR") == "1:1 this has to follow a clue: line"
  expect mistake(puzzle_from, "clue: (3)") == "1:1 this clue has no words"
  expect mistake(puzzle_from, "clue: a\nclue: b") == "1:1 this clue has no answer: line"
  expect mistake(puzzle_from, "clue: a\nanswer: A") == "1:1 this clue has no definition: line"
  expect mistake(puzzle_from, "clue: a\nanswer: A\ndefinition: \"a\"")
    == "1:1 this clue has no workings: line"
  expect mistake(puzzle_from, "clue: a\nanswer: A\nanswer: B")
    == "3:1 this clue already has its answer"
  expect mistake(puzzle_from, "clue: a\nanswer:\nlink: \"a\"") == "2:8 expected some letters"
  expect mistake(puzzle_from, "clue: a\nlink: a") == "2:7 expected words in double quotes"
  expect mistake(puzzle_from, `synonym: "a" = B,`) == "1:18 expected some letters"
}

const all_in_one: List<Text> = [
  "clue: Terribly angered!",
  "answer: ENRAGED",
  `workings: [anagram "Terribly" [literal "angered"]]`,
]

// Adds a line to a clue, so that it's line `number` of the file.
fn with_line(lines: [Text], number: Int, line: Str) -> Text {
  (lines[..number - 1] + ["{line}"] + lines[number - 1..]).join("\n")
}

test "a kind may be anywhere among the details, in any case" {
  line = each("kind: all-in-one", "KIND:ALL-IN-ONE\r", "Kind: All-in-one  # or &lit")
  expect puzzle_from(with_line(all_in_one, each(2..=4), line)).clues[0].kind == :all_in_one
}

test "a kind belongs to just its own clue" {
  text = "{with_line(all_in_one, 4, "kind: all-in-one")}\n{sample}"
  expect puzzle_from(text).clues.map(clue => clue.kind) == [:all_in_one, :ordinary]
}

test "an unknown kind, or a second one, is a mistake" {
  name = each("", "ordinary", "all in one", "all_in_one", "all-in-one clue", "double")
  expect mistake(puzzle_from, with_line(all_in_one, 2, "kind: {name}"))
    == "2:1 expected all-in-one or double definition after kind:"
  expect mistake(puzzle_from, with_line(all_in_one, 2, "kind: all-in-one\nkind: all-in-one"))
    == "3:1 this clue already has its kind"
}

test "an all-in-one clue has workings and no definition, before or after its kind" {
  number = each(2..=5)
  lines = all_in_one[..2] + ["kind: all-in-one"] + all_in_one[2..]
  expect mistake(puzzle_from, with_line(lines, number, `definition: "angered"`))
    == "{number}:1 kind: all-in-one doesn't allow a definition: line"
  expect mistake(puzzle_from, lines[..3].join("\n")) == "1:1 this clue has no workings: line"
}

const double: List<Text> = [
  "clue: Just blonde",
  "answer: FAIR",
  "kind: Double  DEFINITION",
  `definition: "Just" "blonde"`,
]

test "a double definition has no workings, before or after its kind" {
  number = each(2..=5)
  expect mistake(puzzle_from, with_line(double, number, `workings: [synonym "Just"]`))
    == "{number}:1 kind: double definition doesn't allow a workings: line"
}

test "a double definition needs two quotations, on any number of lines" {
  text = double.join("\n")
  expect puzzle_from(text).clues[0].kind == :double_definition
  expect puzzle_from(text.replace(` "blonde"`, "\ndefinition: \"blonde\"")) == puzzle_from(text)
  expect mistake(puzzle_from, text.replace(`" "`, " "))
    == "4:1 kind: double definition needs two or more definition: quotations"
  expect mistake(puzzle_from, double[..3].join("\n")) == "1:1 this clue has no definition: line"
}

test "damaged text is read or refused, without a panic" (position: u16, new_character: Char?) {
  at = Int(position) % sample.size
  rest = if new_character is some(character) { "{character}{sample[at + 1..]}" } else { "" }
  _ = mistake(puzzle_from, sample[..at] + rest)
}
