// What the tests of several modules share.
import scan
import unicode
import ./checker { Findings }
import ./puzzle { Clue, Puzzle }

// A clue that holds, which tests damage in various ways.
pub const carpet = """
  synonym: "animal" = CAT
  abbreviation: "Exercise" = PE, PT
  abbreviation: "right" = R

  clue: Right exercise in animal's rug (6)
  answer: CARPET
  definition: "rug"
  link: "'s"
  workings: [insert "in" [join [abbreviation "Right" = R] [abbreviation "exercise" = PE]]
    into [synonym "animal" = CAT]]
  """

// Insertions that don't say which of their four positions is meant. A join of twelve has too many
// ways to try.
pub fn open_insertions(count: Size) -> Text {
  `[insert "in" [literal "x"] into [literal "abcde"]]`.repeat(count)
}

// Makes up a clue that has all the words that the workings quote. Its definition is "word".
pub fn clue_for(workings: Str, answer: Str) -> Text {
  var words = "word"
  for at, piece in workings.split('"').list() {
    if at % 2 == 1 { words.add(" {piece}") }
  }

  "clue: {words}\nanswer: {answer}\ndefinition: \"word\"\nworkings: {workings}"
}

pub fn puzzle_from(text: Str) -> Puzzle {
  var read = Puzzle {}
  read.read(text)
  read
}

// Checks the first clue in `text`.
pub fn checked(text: Str) -> (Clue, Findings) {
  read = puzzle_from(text)
  (read.clues[0], checker.check(read.clues[0], read.word_list))
}

// Returns the place and the message of the mistake in syntax that `reader` finds.
pub fn mistake<T>(reader: fn(Str) -> T fails scan.ParseError | TooDeep, text: Str) -> Text {
  _ = reader(text) catch scan.ParseError(e) { return "{e.line}:{e.column} {e.message}" }
  "no mistake"
}

pub fn characters_in(category: unicode.Category) -> List<Char> {
  List
    .filled_by(0x110000, code => Char.of(u32(code)))
    .filter_map(character => character)
    .filter(character => unicode.category(character) == category)
}
