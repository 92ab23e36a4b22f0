// Small pieces of English that the reports share.
import printf
import ./letters { Letters, spell }
import ./phrases { Phrase }

// Returns a list such as "a, b and c".
pub fn series(items: [Text], conjunction: Str) -> Text {
  if items.size < 2 { return items.join("") }
  "{items[..items.size - 1].join(", ")} {conjunction} {items[items.size - 1]}"
}

const most_alternatives_shown = 12

// Returns a list such as "CAT or DOG", which is cut short if it's long.
pub fn alternatives(options: [Letters]) -> Text {
  var shown = options.first_items(most_alternatives_shown).map(option => spell(option))
  if options.size > shown.size { shown.push((options.size - shown.size).with_noun("other")) }
  series(shown, "or")
}

pub fn quoted(phrases: [Phrase]) -> Text {
  series(phrases.map(phrase => "\"{printable(phrase.text)}\""), "and")
}

// Clues are pasted in from elsewhere, so they mustn't be able to send commands to the terminal.
pub fn printable(text: Str) -> Text { printf.replace_control_chars(text.replace("\t", " ")) }

expect printable("a\tb\u{1b}[2J") == "a b\u{fffd}[2J"
expect series([], "and") == "" and series(["a"], "and") == "a"
expect series(["a", "b", "c"], "or") == "a, b or c"
expect alternatives(List.filled(14, letters.letters_of("x"))).ends_with("X, X or 2 others")
