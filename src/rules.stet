// What it means for a clue's workings to be right. Only claims use this, and it's kept apart from
// the checker so that one slip can't change both.
import ./coverage { says }
import ./phrases { Phrase, keys_in }
import ./puzzle { Clue }
import ./workings { steps_in }

// All that the definitions, the link words and the steps quote.
pub spec fn quotations(clue: Clue) -> [Phrase] {
  clue.definitions + clue.links + steps_in(clue.workings).flat_map(step => step.quotes)
}

pub spec fn is_in_clue(quote: Phrase, clue: Clue) -> Bool {
  says(keys_in(clue.phrase), keys_in(quote))
}

// The words of each quotation that's in the clue.
pub spec fn quoted_words(clue: Clue) -> [List<Text>] {
  quotations(clue).map(quote => keys_in(quote)).filter(words => says(keys_in(clue.phrase), words))
}

pub spec fn has_right_length(clue: Clue) -> Bool {
  clue.length is none or clue.length == clue.answer.size
}
