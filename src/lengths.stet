// The length at the end of a clue, such as (7), (4,3), (6',3) or (7, two words). Its form is:
//
//   length    = "(" number { [separator] number } [ending] ")"
//   separator = a comma, or any kind of dash or apostrophe
//   ending    = "," count " words", in any case
//   count     = one word or number, as a clue's words go
//
// Spaces may go between any of these, and are enough to part two numbers. An apostrophe straight
// before or after a digit belongs to that number, and isn't a separator.
import unicode
import ./phrases { is_one_word }

// Returns the clue without its length, and the total of the length's numbers. Anything else in
// brackets is left among the clue's words.
pub fn split_length(line: Str) -> (Str, Int?) {
  (text, some(bracketed)) = line.cut_last('(') else return (line, none)
  inside = bracketed.strip_suffix(")") else return (line, none)
  total = read_length(inside) else return (line, none)
  (text, total)
}

fn read_length(inside: Str) -> Int? {
  // "words" comes off first, so that an apostrophe can't pass for the space before it.
  counted = strip_last_word(inside, "words")
  plain = without_attached_apostrophes(counted else inside)
  if counted is none { return add_up(plain) }

  (numbers, some(count)) = plain.cut_last(',') else return none
  if is_one_word(count.trim()) { add_up(numbers) } else { none }
}

// Returns none unless the text's last word is `word`, in any case.
fn strip_last_word(text: Str, word: Str) -> Str? {
  last = try text.words().last()
  if last.equals_no_case_ascii(word) { text.trim_end().strip_suffix(last) } else { none }
}

// Returns none unless these are all numbers, with one on each side of every separator, and their
// total fits in an Int.
fn add_up(numbers: Str) -> Int? {
  var total = 0
  for group in unicode.split_where(numbers, is_separator) {
    if group.is_blank() { return none }
    for number in group.words() { total = try total.checked_add(try number.to_int()) }
  }

  total
}

// Puts a space for each apostrophe that's beside a digit, so that (1'5) still has two numbers.
fn without_attached_apostrophes(length: Str) -> Text {
  characters = length.char_list()
  var plain = ""
  for at, character in characters {
    is_attached = [at - 1, at + 1].any(
      beside => characters.get(beside) is some(other) and unicode.is_digit(other)
    )
    plain.push_char(if is_attached and is_apostrophe(character) { ' ' } else { character })
  }

  plain
}

fn is_separator(character: Char) -> Bool {
  character == ',' or unicode.category(character) == :dash_punctuation or is_apostrophe(character)
}

// Unicode has no category for these. The lines have the marks that are typed for an apostrophe,
// the modifier letters like them, their full-width forms, and those of Armenian, Hebrew and N'Ko.
fn is_apostrophe(character: Char) -> Bool {
  character is '\'' | '‘' | '’' | '‛' | '❛' | '❜' | '`' | '´' | '′' | '\u{2035}'
    or character is '\u{2b9}' | '\u{2bb}'..='\u{2bf}' | '\u{2c8}' | '\u{2ca}' | '\u{2cb}'
    or character is '\u{ff07}' | '\u{ff40}'
    or character is '\u{55a}' | '\u{5f3}' | '\u{7f4}' | '\u{7f5}'
}
