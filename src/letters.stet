// The letters that wordplay works on, as they'd be written in a grid.
import text_search
import unicode

pub type Letters = List<Char>

// Returns the letters and digits of a text, in capitals and without accents. Digits are kept so
// that an anagram of "R2D2" can't quietly lose them. `fold` knows letters such as ø and œ, which
// Unicode doesn't split, and `nfd` splits off the accents that `fold` leaves.
pub fn letters_of(text: Str) -> Letters {
  unicode.nfd(unicode.upper(text_search.fold(text))).char_list().filter(is_letter_or_digit)
}

pub fn is_letter_or_digit(character: Char) -> Bool {
  unicode.is_letter(character) and not is_loose_mark(character) or unicode.is_digit(character)
}

// Unicode counts these apostrophes and accents as letters, such as the one in "Hawaiʻi".
fn is_loose_mark(character: Char) -> Bool { character is '\u{2b9}'..='\u{2d1}' }

pub fn spell(letters: [Char]) -> Text {
  var text = ""
  for letter in letters { text.push_char(letter) }
  text
}

// Returns what's left of `letters` once each of `others` has crossed off one letter like it.
pub fn left_over(letters: [Char], others: [Char]) -> Letters {
  claim every letter: Char {
    result.count_of(letter) == max(letters.count_of(letter) - others.count_of(letter), 0)
  }

  var left = copy letters
  for other in others {
    if left.find(other) is some(at) { _ = left.remove(at) }
  }

  left
}

pub fn is_anagram(fodder: [Char], made: [Char]) -> Bool {
  claim result == every letter: Char { fodder.count_of(letter) == made.count_of(letter) }

  left_over(fodder, made).is_empty() and left_over(made, fodder).is_empty()
}

pub spec fn has_run(letters: [Char], run: [Char]) -> Bool {
  any at in 0..=letters.size - run.size { letters[at..at + run.size] == run }
}

// Returns where `run` first appears in `letters`, in one piece.
pub fn find_run(letters: [Char], run: [Char]) -> Size? {
  claim (result is not none) == has_run(letters, run)
  claim if result is some(at) {
    at + run.size <= letters.size and letters[at..at + run.size] == run
  }

  for at in 0..=letters.size - run.size {
    if letters[at..at + run.size] == run { return at }
  }

  none
}
