// The synonyms and abbreviations that the group accepts.
import ./letters { Letters }
import ./operations { Operation }
import ./phrases { Phrase, keys_in }

pub type WordList { entries: Map<(Operation, List<Text>), List<Letters>> }

// Whether the list of this kind has an entry that gives these letters for these words.
pub spec fn WordList.gives(self, kind: Operation, words: List<Text>, letters: Letters) -> Bool {
  @entries.get((kind, words)) is some(listed) and listed.has(letters)
}

pub fn WordList.new() -> WordList {
  claim result.entries.is_empty()

  WordList { entries: Map() }
}

// `kind` is :synonym or :abbreviation. An entry only works in the direction that it's given.
pub fn WordList.add(edit self, kind: Operation, phrase: Phrase, letters: Letters) {
  // The list gains this entry and no other, and loses none.
  claim every entry: (Operation, List<Text>, Letters) {
    is_added = entry.0 == kind and entry.1 == keys_in(phrase) and entry.2 == letters
    @gives(entry.0, entry.1, entry.2) == (is_added or (old self).gives(entry.0, entry.1, entry.2))
  }

  _ = @entries.get_or_insert((kind, phrase.keys()), []).push_unique(letters)
}

pub fn WordList.lookup(self, kind: Operation, phrase: Phrase) -> List<Letters> {
  claim every letters: Letters {
    result.has(letters) == @gives(kind, keys_in(phrase), letters)
  }

  @entries.get((kind, phrase.keys())) else []
}
