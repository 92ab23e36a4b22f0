import unicode
import ./checker { Findings }
import ./puzzle { Clue, Puzzle }

// A clue that holds, which tests damage in various ways.
pub const carpet = """
  synonym: "animal" = CAT
  abbreviation: "Exercise" = PE, PT
  abbreviation: "right" = R

  clue: Right exercise in animal's rug (6)
  answer: CARPET
  definition: "rug"
  link: "'s"
  workings: [insert "in" [join [abbreviation "Right" = R] [abbreviation "exercise" = PE]]
    into [synonym "animal" = CAT]]
  """

// Insertions that don't say which of their four positions is meant. A join of twelve has too many
// ways to try.
pub fn open_insertions(count: Size) -> Text {
  `[insert "in" [literal "x"] into [literal "abcde"]]`.repeat(count)
}

// Checks the first clue in `text`.
pub fn checked(text: Str) -> (Clue, Findings) {
  var read = Puzzle {}
  read.read(text)
  (read.clues[0], checker.check(read.clues[0], read.word_list))
}

pub fn characters_in(category: unicode.Category) -> List<Char> {
  List
    .filled_by(0x110000, code => Char.of(u32(code)))
    .filter_map(character => character)
    .filter(character => unicode.category(character) == category)
}
