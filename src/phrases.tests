fn keys_of(text: Str) -> Text { Phrase(text).keys().join(" ") }

test "words are compared without case, accents or punctuation" {
  expect keys_of("“Café, perhaps?” — No!") == "CAFE PERHAPS NO"
  expect keys_of("cre\u{300}me brulée") == "CREME BRULEE"
  expect keys_of(" ... ") == ""
}

test "hyphens and apostrophes end a word" {
  expect keys_of(each("Sailor's half-cut", "sailor’s half cut")) == "SAILOR S HALF CUT"
}

test "numbers and symbols are words" { expect keys_of("£10 for R&B") == "£ 10 FOR R & B" }

test "one word has no other word or punctuation with it" {
  expect is_one_word(each("two", "2", "de\u{301}ux", "½"))
  expect not is_one_word(each("", "twenty-one", "'two", "two!"))
}

test "each kind of symbol is a word, so it can't go unused unnoticed" {
  symbol = each("&", "@", "%", "#", "$", "€", "+", "×", "°", "©")
  expect keys_of("a{symbol}b") == "A {symbol} B"
}

test "each word's place in the text holds just that word" (text: Text) {
  for word in Phrase(text).words {
    expect Phrase(text[word.start..word.end]).keys() == [word.key]
  }
}

test "every kind of apostrophe ends a word, and isn't a letter" {
  apostrophe = each("'", "’", "‘", "`", "´", "′", "ʹ", "ʻ", "ʼ", "ʽ", "ʾ", "ʿ", "ˈ", "ˊ")
  expect keys_of("it{apostrophe}s") == "IT S"
  expect spell(letters_of("it{apostrophe}s")) == "ITS"
}

test "an excerpt is the phrase that its own text would make" (text: Text) {
  phrase = Phrase("(a, {text}) b!")
  for end in 1..=phrase.words.size {
    excerpt = phrase.excerpt(end / 2, end)
    expect excerpt == Phrase(excerpt.text) and excerpt.keys() == phrase.keys()[end / 2..end]
  }
}
