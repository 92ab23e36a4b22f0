// The synonyms, abbreviations and homophones that the group accepts.
import ./letters { Letters }
import ./operations { Operation }
import ./phrases { Phrase, keys_in }

pub type WordList {
  entries: Map<(Operation, List<Text>), List<Letters>>,
  homophones: Map<Letters, Set<Letters>>,  // Each pair is here under both of its spellings.
}

// Whether the list of this kind has an entry that gives these letters for these words.
pub spec fn WordList.gives(self, kind: Operation, words: List<Text>, letters: Letters) -> Bool {
  @entries.get((kind, words)) is some(listed) and listed.has(letters)
}

pub spec fn WordList.pairs(self, one: Letters, other: Letters) -> Bool {
  @homophones.get(one) is some(partners) and partners.has(other)
}

pub fn WordList.new() -> WordList {
  claim result.entries.is_empty() and result.homophones.is_empty()

  WordList { entries: Map(), homophones: Map() }
}

// `kind` is :synonym or :abbreviation. An entry only works in the direction that it's given.
pub fn WordList.add(edit self, kind: Operation, phrase: Phrase, letters: Letters) {
  // The list gains this entry and no other, and loses none.
  claim every entry: (Operation, List<Text>, Letters) {
    is_added = entry.0 == kind and entry.1 == keys_in(phrase) and entry.2 == letters
    @gives(entry.0, entry.1, entry.2) == (is_added or (old self).gives(entry.0, entry.1, entry.2))
  }

  claim identical(@homophones, old @homophones)

  _ = @entries.get_or_insert((kind, phrase.keys()), []).push_unique(letters)
}

pub fn WordList.lookup(self, kind: Operation, phrase: Phrase) -> List<Letters> {
  claim every letters: Letters {
    result.has(letters) == @gives(kind, keys_in(phrase), letters)
  }

  @entries.get((kind, phrase.keys())) else []
}

pub fn WordList.add_homophones(edit self, one: Letters, other: Letters) {
  // The list gains this pair, in both directions, and nothing else. So pairs don't chain.
  claim every pair: (Letters, Letters) {
    is_added = pair.0 == one and pair.1 == other or pair.0 == other and pair.1 == one
    @pairs(pair.0, pair.1) == (is_added or (old self).pairs(pair.0, pair.1))
  }

  claim identical(@entries, old @entries)

  _ = @homophones.get_or_insert(one, Set()).add(other)
  _ = @homophones.get_or_insert(other, Set()).add(one)
}

pub fn WordList.sound_alike(self, one: Letters, other: Letters) -> Bool {
  claim result == @pairs(one, other)

  @homophones.get(one) is some(partners) and partners.has(other)
}
