// The length at the end of a clue.
import unicode
import ./phrases { Phrase }

// Takes a length such as (7), (4,3), (6',3) or (7, two words) off the end of a clue, and adds it
// up. Anything else in brackets is left among the clue's words.
pub fn split_length(line: Str) -> (Str, Int?) {
  (text, some(bracketed)) = line.cut_last('(') else return (line, none)
  inside = bracketed.strip_suffix(")") else return (line, none)
  length = without_attached_apostrophes(without_word_count(inside))
  var total = 0
  for numbers in unicode.split_where(length, separates_lengths) {
    if numbers.is_blank() { return (line, none) }
    for number in numbers.words() {
      size = number.to_int() else return (line, none)
      total = total.checked_add(size) else return (line, none)
    }
  }

  (text, total)
}

// Takes an ending such as ", two words" or ", 2 words" off a length.
fn without_word_count(length: Str) -> Str {
  (numbers, some(ending)) = length.cut_last(',') else return length
  [written, noun] = ending.words().list() else return length
  count = without_attached_apostrophes(written).trim()
  is_one_word = Phrase(count).words is [word] and word.start == 0 and word.end == count.size
  if is_one_word and noun.equals_no_case_ascii("words") { numbers } else { length }
}

// Puts a space for each apostrophe that's straight before or after a number, as in (6',3). Any
// other apostrophe has to part two numbers, as a comma does.
fn without_attached_apostrophes(length: Str) -> Text {
  characters = length.char_list()
  var plain = ""
  for at, character in characters {
    is_attached = [at - 1, at + 1].any(
      beside => characters.get(beside) is some(other) and unicode.is_digit(other)
    )
    plain.push_char(if is_attached and is_apostrophe(character) { ' ' } else { character })
  }

  plain
}

fn separates_lengths(character: Char) -> Bool {
  character == ',' or unicode.category(character) == :dash_punctuation or is_apostrophe(character)
}

// Unicode has no category for these. The lines have the marks that are typed for an apostrophe,
// the modifier letters like them, their full-width forms, and those of Armenian, Hebrew and N'Ko.
fn is_apostrophe(character: Char) -> Bool {
  character is '\'' | '‘' | '’' | '‛' | '❛' | '❜' | '`' | '´' | '′' | '\u{2035}'
    or character is '\u{2b9}' | '\u{2bb}'..='\u{2bf}' | '\u{2c8}' | '\u{2ca}' | '\u{2cb}'
    or character is '\u{ff07}' | '\u{ff40}'
    or character is '\u{55a}' | '\u{5f3}' | '\u{7f4}' | '\u{7f5}'
}
