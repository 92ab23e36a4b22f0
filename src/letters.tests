test "case, accents, spaces and punctuation don't count" {
  expect spell(letters_of("Café au-lait, ma'am!")) == "CAFEAULAITMAAM"
  expect spell(letters_of("cafe\u{301}")) == "CAFE"
  expect spell(letters_of("Straße 10")) == "STRASSE10"
  expect letters_of("?! …").is_empty()
}

test "an anagram counts repeated letters" {
  expect is_anagram(letters_of("dirty room"), letters_of("dormitory"))
  expect not is_anagram(letters_of("tool"), letters_of("toll"))
  expect not is_anagram(letters_of("lot"), letters_of("loot"))
  expect not is_anagram(letters_of("loot"), letters_of("lot"))
}

test "each letter crosses off only one like it" {
  expect spell(left_over(letters_of("banana"), letters_of("anx"))) == "BANA"
}

type FewLetters = List<Letter>
type Letter = Char where it is 'A'..='C'

test "anagrams are the same once they're sorted" (fodder: FewLetters, made: FewLetters) {
  expect is_anagram(fodder, made) == (fodder.sorted() == made.sorted())
  expect is_anagram(fodder, fodder.sorted())
}

// These are the letters of Europe's Latin alphabets. Thorn is the only one with no plain form.
test "every accented Latin letter is written with A to Z, whatever its case" {
  for code in 0xc0..0x180 {
    character = Char.of(u32(code)) else panic("these are all characters")
    if character is '×' | '÷' | 'Þ' | 'þ' { continue }

    letters = letters_of("{character}")
    expect not letters.is_empty() and letters.all(letter => letter is 'A'..='Z')
    expect letters == letters_of(unicode.lower("{character}"))
  }
}
