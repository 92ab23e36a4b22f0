// A clue, or a quotation from one, split into its words.
import unicode
import ./letters { is_letter_or_digit, letters_of, spell }

// `key` is what words are compared by, and `start..end` is where the word is in its phrase's text.
pub data Word { key: Text, start: Size, end: Size }

pub type Phrase { pub readonly text: Text, pub readonly words: List<Word> }

// Hyphens and apostrophes end a word, since "Sailor's" often has two jobs in a clue.
pub fn Phrase.new(text: Str) -> Phrase {
  var words = List<Word>(), rest = text
  while rest.chars.first() is some(first) {
    start = text.size - rest.size
    if is_letter_or_digit(first) {
      (word, _) = unicode.split_prefix_where(rest, continues_word)
      words.push(Word { key: spell(letters_of(word)), start, end: start + word.size })
      rest = rest[word.size..]
    } else {
      size = first.utf8_size()
      if is_symbol(first) {
        words.push(Word { key: "{first}", start, end: start + size })
      }

      rest = rest[size..]
    }
  }

  Phrase { text, words }
}

// Whether the text is one word and nothing else. A phrase skips punctuation, so 'two' in its
// quotation marks has just one word too, but that word doesn't fill the text.
pub fn is_one_word(text: Str) -> Bool {
  Phrase(text).words is [word] and text[word.start..word.end] == text
}

pub spec fn keys_in(phrase: Phrase) -> List<Text> { phrase.words.map(word => word.key) }

pub fn Phrase.keys(self) -> List<Text> {
  claim result == keys_in(self)

  @words.map(word => word.key)
}

// Returns the words from `start` up to `end`, which isn't included, with the text between them.
pub fn Phrase.excerpt(self, start: Size, end: Size) -> Phrase {
  require start < end <= @words.size

  offset = @words[start].start
  Phrase {
    text: @text[offset..@words[end - 1].end],
    words: @words[start..end].map(word => Word {
      ..word,
      start: word.start - offset,
      end: word.end - offset,
    }),
  }
}

// Text that's pasted in may have accents as separate characters.
fn continues_word(character: Char) -> Bool {
  is_letter_or_digit(character) or unicode.category(character) is :nonspacing_mark | :spacing_mark
}

// A symbol is a word of its own, because it can stand for letters, as "£" does for L. Numerals
// such as "½" and "Ⅳ" count too, since they're neither letters nor digits.
fn is_symbol(character: Char) -> Bool {
  character is '&' | '@' | '%' | '#'
    or unicode.category(character) is :currency_symbol | :math_symbol | :other_symbol
    or unicode.category(character) is :letter_number | :other_number
}
