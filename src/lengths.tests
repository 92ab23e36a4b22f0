import random { Rng }
import ./helpers { characters_in }

test "a length is taken off the end of a clue" {
  expect split_length(each("Pudding (8)", "Pudding (3, 5)", "Pudding (3-5)")) == ("Pudding ", 8)
  expect split_length("Pudding (cold) (3–2,3)") == ("Pudding (cold) ", 8)
  expect split_length("A (9223372036854775807,1)").1 is none
  line = each("Pudding", "Pudding (cold)", "Pudding ()", "(8) Pudding", "A (99999999999999999999)")
  expect split_length(line) == (line, none)
}

test "a length may have any kind of dash" {
  for dash in characters_in(:dash_punctuation) {
    expect split_length("Pudding (3{dash}5)") == ("Pudding ", 8)
  }
}

const apostrophes = "'’‘‛`´′＇ʹʻʼʽʾʿˈˊ՚❛❜\u{2035}\u{ff40}\u{2cb}\u{5f3}\u{7f4}\u{7f5}"

test "a length may have any kind of apostrophe" {
  for apostrophe in apostrophes.chars {
    expect split_length("Hour (1{apostrophe}5)") == ("Hour ", 6)
  }
}

table Separator | text: Str {
  comma         | ","
  dash          | "–"
  apostrophe    | "’"
  space         | " "
}

table Count | text: Str {
  word      | "two"
  capitals  | "TWO"
  accented  | "de\u{301}ux"
  number    | "2"
  huge      | "99999999999999999999"
}

// A length such as (4, 3-2, three words), with `padding` wherever it may have spaces.
data Length { first: u8, others: List<(Separator, u8)>, count: Count?, padding: Padding }
type Padding = Int where 0 <= it <= 2

fn Length.total(self) -> Int { Int(@first) + @others.sum(((_, number)) => Int(number)) }

fn Length.pieces(self) -> List<Text> {
  var pieces: List<Text> = ["{@first}"]
  for (separator, number) in @others { pieces += ["{separator.text}", "{number}"] }
  if @count is some(count) { pieces += [",", "{count.text} ", "words"] }
  pieces
}

fn clue_ending_in(pieces: [Text], padding: Padding) -> Text {
  gap = " ".repeat(padding)
  "Drink (hot) ({gap}{pieces.join(gap)}{gap})"
}

test "a length of any form is the total of its numbers, without its ending" (length: Length) {
  line = clue_ending_in(length.pieces(), length.padding)
  expect split_length(line) == ("Drink (hot) ", length.total())
}

// Gives some of the numbers an apostrophe of any kind, straight before them, after them or both.
fn with_apostrophes(pieces: [Text], seed: u32) -> List<Text> {
  var rng = random.new(seed)
  pieces.map(piece => {
    if not piece[0].is_digit() { return piece }
    number = piece.trim()
    "{any_apostrophe(edit rng)}{number}{any_apostrophe(edit rng)}{piece[number.size..]}"
  })
}

fn any_apostrophe(edit rng: Rng) -> Text {
  kinds = apostrophes.char_list()
  if rng.below(2) == 0 { "" } else { "{kinds[rng.below(kinds.size)]}" }
}

test "an apostrophe may be beside a number, whatever parts it from the next" {
  inside = each("7'", "'7", "4''3", "4'''3", "4' ' '3", "4 ' 3", "2-'1'-4", "'7', '2' words")
  expect split_length("Tea ({inside})") == ("Tea ", 7)
}

test "an apostrophe beside any number never changes a length" (length: Length, seed: u32) {
  marked = clue_ending_in(with_apostrophes(length.pieces(), seed), length.padding)
  expect split_length(marked) == ("Drink (hot) ", length.total())
}

test "an apostrophe beside a number doesn't make a length of anything else" (
  length: Length,
  seed: u32,
  position: u8,
) {
  var pieces = with_apostrophes(length.pieces(), seed)
  pieces.insert(Int(position) % (pieces.size + 1), each(",,", ",',", ", ' ,", "-'-", " or so "))
  line = clue_ending_in(pieces, length.padding)
  expect split_length(line) == (line, none)
}

test "a length with anything else in it stays among the words" (length: Length, position: u8) {
  var pieces = length.pieces()
  pieces.insert(Int(position) % (pieces.size + 1), each(" or so ", ",,", "?", "/", "\""))
  line = clue_ending_in(pieces, length.padding)
  expect split_length(line) == (line, none)
}

test "a length's ending is a comma, one word or number, and \"words\" in any case" {
  expect split_length(each("Tea (7, Two Words)", "Tea (7,2 WORDS)", "Tea (7, 3 words)"))
    == ("Tea ", 7)

  inside = each(
    "two words",
    "2 words",
    ", two words",
    "7 two words",
    "7-2 words",
    "7, words",
    "7, 2words",
    "7, one word",
    "7, two swords",
    "7, see above",
    "7, twenty-one words",
    "7, two words, 3",
    "7, two words, two words",
    "7,",
    "7 '",
    "' 7",
    "''7",
    "4,,3",
    "4,',3",
    "7, 2'words",
    "7, 'two' words",
    " ",
  )
  expect split_length("Tea ({inside})") == ("Tea ({inside})", none)
}
