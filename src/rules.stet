// What it means for a clue's workings to be right. Only claims use this, and it's kept apart from
// the checker so that one slip can't change both.
import ./coverage { says, starts_of }
import ./letters { Letters, letters_of }
import ./operations { Operation }
import ./phrases { Phrase, keys_in }
import ./puzzle { Clue }
import ./solver { Worked, all_paired, fills_in }
import ./word_list { WordList }
import ./workings { Step, steps_in }

pub spec fn steps_of(clue: Clue) -> [Step] {
  if clue.workings is some(workings) { steps_in(workings) } else { [] }
}

// All that the definitions, the link words and the steps quote.
pub spec fn quotations(clue: Clue) -> [Phrase] {
  clue.definitions + clue.links + steps_of(clue).flat_map(step => step.quotes)
}

pub spec fn is_in_clue(quote: Phrase, clue: Clue) -> Bool {
  opaque

  says(keys_in(clue.phrase), keys_in(quote))
}

// Whether a quotation is cut from the clue's own text, at the first place that has its words: from
// the start of the first of them to the end of the last.
pub spec fn is_verbatim(quote: Phrase, clue: Phrase) -> Bool {
  starts_of(keys_in(clue), keys_in(quote)).first() is some(at)
    and clue.words.get(at) is some(first)
    and clue.words.get(at + quote.words.size - 1) is some(last)
    and clue.text.slice(first.start, last.end) == quote.text
}

// The words of each quotation that's in the clue.
pub spec fn quoted_words(clue: Clue) -> [List<Text>] {
  quotations(clue).map(quote => keys_in(quote)).filter(words => says(keys_in(clue.phrase), words))
}

pub spec fn has_right_length(clue: Clue) -> Bool {
  clue.length is none or clue.length == clue.answer.size
}

// Whether a step may take these letters from the words that it quotes. Only a source takes any.
pub spec fn may_take(
  operation: Operation,
  quotes: [Phrase],
  letters: Letters,
  word_list: WordList,
) -> Bool {
  match operation {
    :literal => quotes is [quote, ..]
      and letters_of(quote.text) returns _
      and letters == letters_of(quote.text)
    :synonym | :abbreviation =>
      quotes is [quote, ..] and word_list.gives(operation, keys_in(quote), letters)
    else => true
  }
}

// Whether every literal has its own letters, and every synonym and abbreviation is on the list.
pub spec fn is_sourced(worked: Worked, word_list: WordList) -> Bool {
  may_take(worked.operation, worked.quotes, worked.letters, word_list)
    and every part in worked.parts { is_sourced(part.value, word_list) }
}

pub spec fn makes_answer(worked: Worked, clue: Clue) -> Bool {
  clue.workings is some(workings) and fills_in(worked, workings) and worked.letters == clue.answer
}

pub spec fn is_solution(worked: Worked, clue: Clue, word_list: WordList) -> Bool {
  makes_answer(worked, clue) and is_sourced(worked, word_list) and all_paired(worked, word_list)
}

pub spec fn all_define_answer(clue: Clue, word_list: WordList) -> Bool {
  every quote in clue.definitions { word_list.gives(:synonym, keys_in(quote), clue.answer) }
}

// Whether the workings are right, apart from how often they use each of the clue's words.
pub spec fn is_sound(clue: Clue, word_list: WordList) -> Bool {
  has_right_length(clue)
    and (every quote in quotations(clue) { is_in_clue(quote, clue) })
    and if clue.kind == :double_definition {
      all_define_answer(clue, word_list)
    } else {
      any worked: Worked { is_solution(worked, clue, word_list) }
    }
}
