// The synonyms and abbreviations that the group accepts.
import ./letters { Letters }
import ./operations { Operation }
import ./phrases { Phrase }

pub type WordList { entries: Map<(Operation, List<Text>), List<Letters>> }

pub fn WordList.new() -> WordList { WordList { entries: Map() } }

// `kind` is :synonym or :abbreviation. An entry only works in the direction that it's given.
pub fn WordList.add(edit self, kind: Operation, phrase: Phrase, letters: Letters) {
  _ = @entries.get_or_insert((kind, phrase.keys()), []).push_unique(letters)
}

pub fn WordList.lookup(self, kind: Operation, phrase: Phrase) -> List<Letters> {
  @entries.get((kind, phrase.keys())) else []
}
