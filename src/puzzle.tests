import random { Rng }
import ./helpers { characters_in, mistake, puzzle_from }
import ./letters { letters_of, spell }

const sample = """
  # Entries may go before or after the clues that use them.
  synonym: "celebrity" "big name" = STAR, idol  # Case doesn't matter.

  clue: Beheaded #1 celebrity is sailor (3)
  workings: [behead "Beheaded"  # A step may take several lines.
    [synonym "celebrity" = STAR]]
  definition: "sailor"
  link: "is" "#1"
  answer: tar

  abbreviation: "about" = C
  Abbreviation: "About" = R.E., c
  """

test "a clue's details come in any order" {
  [clue] = puzzle_from(each(sample, "\u{feff}" + sample.replace("\n", "\r\n"))).clues
    else panic("one clue")
  expect clue.line == "Beheaded #1 celebrity is sailor (3)"
  expect clue.phrase.keys().join(" ") == "BEHEADED # 1 CELEBRITY IS SAILOR"
  expect clue.length == 3 and spell(clue.answer) == "TAR"
  expect clue.definitions == [Phrase("sailor")] and clue.links == [Phrase("is"), Phrase("#1")]
  expect clue.workings?.operation == :behead
}

test "entries add up, and each kind has its own list" {
  list = puzzle_from(sample).word_list
  expect list.lookup(:synonym, Phrase("Big name!")) == [letters_of("STAR"), letters_of("IDOL")]
  expect list.lookup(:abbreviation, Phrase("about")) == [letters_of("C"), letters_of("RE")]
  expect list.lookup(:synonym, Phrase(each("about", "star", "big"))).is_empty()
}

test "a homophone entry pairs each quotation's letters with each spelling, and no more" {
  list = puzzle_from(`Homophone: "Read" "re-ëd, s" = red, REID`).word_list
  spellings = ["READ", "REEDS", "RED", "REID"]
  (one, other) = (each(0..4), each(0..4))
  expect list.sound_alike(letters_of(spellings[one]), letters_of(spellings[other]))
    == ((one < 2) != (other < 2))
  expect list.lookup(each(Operation.synonym, Operation.abbreviation), Phrase("Read")).is_empty()
  expect not puzzle_from(sample).word_list.sound_alike(letters_of("about"), letters_of("C"))
}

test "a length is taken off the end of a clue" {
  expect split_length(each("Pudding (8)", "Pudding (3, 5)", "Pudding (3-5)")) == ("Pudding ", 8)
  expect split_length("Pudding (cold) (3–2,3)") == ("Pudding (cold) ", 8)
  expect split_length("A (9223372036854775807,1)").1 is none
  line = each("Pudding", "Pudding (cold)", "Pudding ()", "(8) Pudding", "A (99999999999999999999)")
  expect split_length(line) == (line, none)
}

test "a length may have any kind of dash" {
  for dash in characters_in(:dash_punctuation) {
    expect split_length("Pudding (3{dash}5)") == ("Pudding ", 8)
  }
}

const apostrophes = "'’‘‛`´′＇ʹʻʼʽʾʿˈˊ՚❛❜\u{2035}\u{ff40}\u{2cb}\u{5f3}\u{7f4}\u{7f5}"

test "a length may have any kind of apostrophe" {
  for apostrophe in apostrophes.chars {
    expect split_length("Hour (1{apostrophe}5)") == ("Hour ", 6)
  }
}

table Separator | text: Str {
  comma         | ","
  dash          | "–"
  apostrophe    | "’"
  space         | " "
}

table Count | text: Str {
  word      | "two"
  capitals  | "TWO"
  accented  | "de\u{301}ux"
  number    | "2"
  huge      | "99999999999999999999"
}

// A length such as (4, 3-2, three words), with `padding` wherever it may have spaces.
data Length { first: u8, others: List<(Separator, u8)>, count: Count?, padding: Padding }
type Padding = Int where 0 <= it <= 2

fn Length.total(self) -> Int { Int(@first) + @others.sum(((_, number)) => Int(number)) }

fn Length.pieces(self) -> List<Text> {
  var pieces: List<Text> = ["{@first}"]
  for (separator, number) in @others { pieces += ["{separator.text}", "{number}"] }
  if @count is some(count) { pieces += [",", "{count.text} ", "words"] }
  pieces
}

fn clue_ending_in(pieces: [Text], padding: Padding) -> Text {
  gap = " ".repeat(padding)
  "Drink (hot) ({gap}{pieces.join(gap)}{gap})"
}

test "a length of any form is the total of its numbers, without its ending" (length: Length) {
  line = clue_ending_in(length.pieces(), length.padding)
  expect split_length(line) == ("Drink (hot) ", length.total())
}

// Gives some of the numbers an apostrophe of any kind, straight before them, after them or both.
fn with_apostrophes(pieces: [Text], seed: u32) -> List<Text> {
  var rng = random.new(seed)
  pieces.map(piece => {
    if not piece[0].is_digit() { return piece }
    number = piece.trim()
    "{any_apostrophe(edit rng)}{number}{any_apostrophe(edit rng)}{piece[number.size..]}"
  })
}

fn any_apostrophe(edit rng: Rng) -> Text {
  kinds = apostrophes.char_list()
  if rng.below(2) == 0 { "" } else { "{kinds[rng.below(kinds.size)]}" }
}

test "an apostrophe may be beside a number, whatever parts it from the next" {
  inside = each("7'", "'7", "4''3", "4'''3", "4' ' '3", "4 ' 3", "2-'1'-4", "'7', '2' words")
  expect split_length("Tea ({inside})") == ("Tea ", 7)
}

test "an apostrophe beside any number never changes a length" (length: Length, seed: u32) {
  marked = clue_ending_in(with_apostrophes(length.pieces(), seed), length.padding)
  expect split_length(marked) == ("Drink (hot) ", length.total())
}

test "an apostrophe beside a number doesn't make a length of anything else" (
  length: Length,
  seed: u32,
  position: u8,
) {
  var pieces = with_apostrophes(length.pieces(), seed)
  pieces.insert(Int(position) % (pieces.size + 1), each(",,", ",',", ", ' ,", "-'-", " or so "))
  line = clue_ending_in(pieces, length.padding)
  expect split_length(line) == (line, none)
}

test "a length with anything else in it stays among the words" (length: Length, position: u8) {
  var pieces = length.pieces()
  pieces.insert(Int(position) % (pieces.size + 1), each(" or so ", ",,", "?", "/", "\""))
  line = clue_ending_in(pieces, length.padding)
  expect split_length(line) == (line, none)
}

test "a length's ending is a comma, one word or number, and \"words\" in any case" {
  expect split_length(each("Tea (7, Two Words)", "Tea (7,2 WORDS)", "Tea (7, 3 words)"))
    == ("Tea ", 7)

  inside = each(
    "two words",
    "2 words",
    ", two words",
    "7 two words",
    "7-2 words",
    "7, words",
    "7, 2words",
    "7, one word",
    "7, two swords",
    "7, see above",
    "7, twenty-one words",
    "7, two words, 3",
    "7, two words, two words",
    "7,",
    "7 '",
    "' 7",
    "''7",
    "4,,3",
    "4,',3",
    "7, 2'words",
    "7, 'two' words",
    " ",
  )
  expect split_length("Tea ({inside})") == ("Tea ({inside})", none)
}

test "any kind of space does for a plain one, anywhere in a file" {
  text = sample.replace("(3)", "( 1, 2 )")
  for space in characters_in(:space_separator) {
    expect puzzle_from(text.replace(" ", "{space}")) == puzzle_from(text)
  }
}

test "a mistake is reported where it is" {
  expect mistake(puzzle_from, "\nsolution: TAR").starts_with("2:1 expected clue:, answer:, ")
  expect mistake(puzzle_from, "answer: TAR") == "1:1 this has to follow a clue: line"
  expect mistake(puzzle_from, "clue: (3)") == "1:1 this clue has no words"
  expect mistake(puzzle_from, "clue: a\nclue: b") == "1:1 this clue has no answer: line"
  expect mistake(puzzle_from, "clue: a\nanswer: A") == "1:1 this clue has no definition: line"
  expect mistake(puzzle_from, "clue: a\nanswer: A\ndefinition: \"a\"")
    == "1:1 this clue has no workings: line"
  expect mistake(puzzle_from, "clue: a\nanswer: A\nanswer: B")
    == "3:1 this clue already has its answer"
  expect mistake(puzzle_from, "clue: a\nanswer:\nlink: \"a\"") == "2:8 expected some letters"
  expect mistake(puzzle_from, "clue: a\nlink: a") == "2:7 expected words in double quotes"
  expect mistake(puzzle_from, `synonym: "a" = B,`) == "1:18 expected some letters"
}

const all_in_one: List<Text> = [
  "clue: Terribly angered!",
  "answer: ENRAGED",
  `workings: [anagram "Terribly" [literal "angered"]]`,
]

// Adds a line to a clue, so that it's line `number` of the file.
fn with_line(lines: [Text], number: Int, line: Str) -> Text {
  (lines[..number - 1] + ["{line}"] + lines[number - 1..]).join("\n")
}

test "a kind may be anywhere among the details, in any case" {
  line = each("kind: all-in-one", "KIND:ALL-IN-ONE\r", "Kind: All-in-one  # or &lit")
  expect puzzle_from(with_line(all_in_one, each(2..=4), line)).clues[0].kind == :all_in_one
}

test "a kind belongs to just its own clue" {
  text = "{with_line(all_in_one, 4, "kind: all-in-one")}\n{sample}"
  expect puzzle_from(text).clues.map(clue => clue.kind) == [:all_in_one, :ordinary]
}

test "an unknown kind, or a second one, is a mistake" {
  name = each("", "ordinary", "all in one", "all_in_one", "all-in-one clue", "double")
  expect mistake(puzzle_from, with_line(all_in_one, 2, "kind: {name}"))
    == "2:1 expected all-in-one or double definition after kind:"
  expect mistake(puzzle_from, with_line(all_in_one, 2, "kind: all-in-one\nkind: all-in-one"))
    == "3:1 this clue already has its kind"
}

test "an all-in-one clue has workings and no definition, before or after its kind" {
  number = each(2..=5)
  lines = all_in_one[..2] + ["kind: all-in-one"] + all_in_one[2..]
  expect mistake(puzzle_from, with_line(lines, number, `definition: "angered"`))
    == "{number}:1 kind: all-in-one doesn't allow a definition: line"
  expect mistake(puzzle_from, lines[..3].join("\n")) == "1:1 this clue has no workings: line"
}

const double: List<Text> = [
  "clue: Just blonde",
  "answer: FAIR",
  "kind: Double  DEFINITION",
  `definition: "Just" "blonde"`,
]

test "a double definition has no workings, before or after its kind" {
  number = each(2..=5)
  expect mistake(puzzle_from, with_line(double, number, `workings: [synonym "Just"]`))
    == "{number}:1 kind: double definition doesn't allow a workings: line"
}

test "a double definition needs two quotations, on any number of lines" {
  text = double.join("\n")
  expect puzzle_from(text).clues[0].kind == :double_definition
  expect puzzle_from(text.replace(` "blonde"`, "\ndefinition: \"blonde\"")) == puzzle_from(text)
  expect mistake(puzzle_from, text.replace(`" "`, " "))
    == "4:1 kind: double definition needs two or more definition: quotations"
  expect mistake(puzzle_from, double[..3].join("\n")) == "1:1 this clue has no definition: line"
}

test "damaged text is read or refused, without a panic" (position: u16, new_character: Char?) {
  at = Int(position) % sample.size
  rest = if new_character is some(character) { "{character}{sample[at + 1..]}" } else { "" }
  _ = mistake(puzzle_from, sample[..at] + rest)
}
