// Small pieces of English that the reports share.
import ./letters { Letters, spell }
import ./phrases { Phrase }

// Returns a list such as "a, b and c".
pub fn series(items: [Text], conjunction: Str) -> Text {
  if items.size < 2 { return items.join("") }
  "{items[..items.size - 1].join(", ")} {conjunction} {items[items.size - 1]}"
}

const most_alternatives_shown = 12

// Returns a list such as "CAT or DOG", which is cut short if it's long.
pub fn alternatives(options: [Letters]) -> Text {
  var shown = options.first_items(most_alternatives_shown).map(option => spell(option))
  if options.size > shown.size { shown.push((options.size - shown.size).with_noun("other")) }
  series(shown, "or")
}

pub fn quoted(phrases: [Phrase]) -> Text {
  series(phrases.map(phrase => "\"{phrase.text}\""), "and")
}

expect series([], "and") == "" and series(["a"], "and") == "a"
expect series(["a", "b", "c"], "or") == "a, b or c"
expect alternatives(List.filled(14, letters.letters_of("x"))).ends_with("X, X or 2 others")
