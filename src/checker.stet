// Checks one clue: its letters, where they came from, and its use of the clue's words.
part proofs/checker

import ./coverage { Coverage, appears_in, comes_from_placing, is_fair, search_size }
import ./effort { effort }
import ./letters { Letters, letters_of }
import ./operations { Operation }
import ./phrases { Phrase, keys_in }
import ./puzzle { Clue }
import ./rules {
  all_define_answer, has_right_length, is_in_clue, is_solution, is_sound, is_sourced, makes_answer,
  may_take, quotations, quoted_words,
}
import ./solver { Stuck, Worked, all_paired, fills_in, states_enough }
import ./word_list { WordList }
import ./workings { Step, steps_in }

pub data Findings {
  worked: Worked?,  // how the steps make the answer, if they do
  faults: List<Fault>,
  coverage: Coverage,
}

pub type Fault =
  | wrong_length(Int)  // the length that the clue gives
  | misquoted(Phrase)
  | unsupported(Unsupported)
  | stuck(Stuck)

// A source, or one of a double definition's definitions, whose letters aren't among those `allowed`
// by the clue or the word list.
pub data Unsupported {
  operation: Operation,
  quote: Phrase,
  letters: Letters,
  allowed: List<Letters>,
}

pub type Verdict = follows | words_misused | undecided | wrong

// Whether findings that have no fault make this clue's answer, if it has workings, and quote only
// its words.
pub spec fn Findings.fit(self, clue: Clue) -> Bool {
  not @faults.is_empty()
    or (every quote in quotations(clue) { is_in_clue(quote, clue) })
      and if @worked is some(worked) { makes_answer(worked, clue) } else { clue.workings is none }
}

// Each check is made whatever the others find, so that one fault doesn't hide another.
pub fn check(clue: Clue, word_list: WordList) -> Findings {
  // Only sound workings are accepted, and they're never called wrong, by a fault of any kind.
  claim if result.verdict() is :follows | :words_misused { is_sound(clue, word_list) }
  claim if result.verdict() == :wrong { not is_sound(clue, word_list) }

  // A clue gets a decision, unless a step keeps its letters back or there's too much to try. The
  // number is README.md's limit on letters.
  claim if result.verdict() == :undecided {
    clue.workings is some(workings)
      and (not states_enough(workings) or effort(workings) > 10_000_000)
  }

  // If the verdict says that the letters work, the steps as written make the answer, from letters
  // that the clue or the word list gives.
  claim if result.verdict() is :follows | :words_misused and clue.kind != :double_definition {
    result.worked is some(worked) and is_solution(worked, clue, word_list)
  }

  // The letters are only faulted if there's no way at all to make the answer, with the list's
  // homophones.
  claim if result.faults.any(fault => fault is :stuck(:dead_end(_) | :other_answer(_))) {
    every way: Worked { not (makes_answer(way, clue) and all_paired(way, word_list)) }
  }

  // The length is faulted just if the clue gives one that isn't the answer's.
  claim every length: Int {
    result.faults.has(:wrong_length(length))
      == (clue.length == length and not has_right_length(clue))
  }

  // A quotation is faulted just if the clue doesn't say it.
  claim every quote: Phrase {
    result.faults.has(:misquoted(quote))
      == (quotations(clue).has(quote) and not is_in_clue(quote, clue))
  }

  // The words pointed out come from placing all the other quotations, whatever else is wrong.
  claim comes_from_placing(result.coverage, keys_in(clue.phrase), quoted_words(clue))

  // If the search was finished, no other placing would have done better.
  claim if result.coverage.is_best {
    is_fair(result.coverage, keys_in(clue.phrase), quoted_words(clue))
  }

  // It's finished unless the clue repeats itself past README.md's limit on placing.
  claim result.coverage.is_best or search_size(keys_in(clue.phrase), quoted_words(clue)) > 2_000_000

  claim result.fit(clue)

  var faults = List<Fault>(), worked: Worked? = none
  if clue.length is some(length) and length != clue.answer.size {
    faults.push(:wrong_length(length))
  }

  faults += misquotations(clue).map(quote => Fault.misquoted(quote))
  if clue.workings is some(workings) {
    faults += unsupported_sources(clue, workings, word_list)
      .map(source => Fault.unsupported(source))
    worked = solver.solve(workings, clue.answer, word_list) catch stuck {
      faults.push(:stuck(stuck))
      none
    }
  } else {
    faults += unsupported_definitions(clue, word_list).map(source => Fault.unsupported(source))
  }

  Findings { worked, faults, coverage: coverage_of(clue) }
}

fn misquotations(clue: Clue) -> List<Phrase> {
  claim result == quotations(clue).filter(quote => not is_in_clue(quote, clue))

  words = clue.phrase.keys()
  all_quotes(clue).filter(quote => not appears_in(words, quote.keys()))
}

fn coverage_of(clue: Clue) -> Coverage {
  claim comes_from_placing(result, keys_in(clue.phrase), quoted_words(clue))
  claim result.is_best or search_size(keys_in(clue.phrase), quoted_words(clue)) > 2_000_000
  claim if result.is_best { is_fair(result, keys_in(clue.phrase), quoted_words(clue)) }

  quotes = all_quotes(clue).map(quote => quote.keys())
  prove quotes == quotations(clue).map(quote => keys_in(quote))
  coverage.coverage(clue.phrase.keys(), quotes)
}

fn all_quotes(clue: Clue) -> List<Phrase> {
  claim result == quotations(clue)

  steps = clue.workings?.in_order() else []
  clue.definitions + clue.links + steps.flat_map(step => step.quotes)
}

fn unsupported_definitions(clue: Clue, word_list: WordList) -> List<Unsupported> {
  claim result.is_empty() == all_define_answer(clue, word_list)

  clue.definitions.filter_map(quote => unsupported_quote(:synonym, quote, clue.answer, word_list))
}

fn unsupported_sources(clue: Clue, workings: Step, word_list: WordList) -> List<Unsupported> {
  proved require clue.workings == workings
  claim every way: Worked {
    if makes_answer(way, clue) and states_enough(workings) and result.is_empty() {
      is_sourced(way, word_list)
    }
  }

  claim every way: Worked {
    if is_solution(way, clue, word_list) { result.is_empty() }
  }

  outermost = Step { ..workings, stated: workings.stated else clue.answer }
  found = outermost.in_order().filter_map(step => unsupported(step, word_list))
  prove every way: Worked {
    if makes_answer(way, clue) and states_enough(workings) and found.is_empty() {
      is_sourced(way, word_list)
    }
  } by {
    supported_steps_are_sourced(way, outermost, word_list)
  }

  prove every way: Worked {
    if is_solution(way, clue, word_list) { found.is_empty() }
  } by {
    sourced_steps_are_supported(way, outermost, word_list)
  }

  found
}

// A source that doesn't state its letters is left for the solver to report.
fn unsupported(step: Step, word_list: WordList) -> Unsupported? {
  claim (result is none) == is_supported(step, word_list)

  if not step.operation.is_source() { return none }
  letters = try step.stated
  unsupported_quote(step.operation, step.quotes[0], letters, word_list)
}

fn unsupported_quote(
  operation: Operation,
  quote: Phrase,
  letters: Letters,
  word_list: WordList,
) -> Unsupported? {
  allowed: List<Letters> = if operation == :literal {
    [letters_of(quote.text)]
  } else {
    word_list.lookup(operation, quote)
  }

  if allowed.has(letters) { return none }
  Unsupported { operation, quote, letters, allowed }
}

pub fn Findings.verdict(self) -> Verdict {
  claim (result == :follows)
    == (@faults.is_empty() and @coverage.unused.is_empty() and @coverage.reused.is_empty())
  claim (result is :follows | :words_misused) == @faults.is_empty()
  claim if result == :undecided { @faults.first() is some(:stuck(:undecided(_))) }

  if @faults.any(fault => fault is not :stuck(:undecided(_))) { return :wrong }
  if not @faults.is_empty() { return :undecided }
  if @coverage.unused.is_empty() and @coverage.reused.is_empty() {
    :follows
  } else {
    :words_misused
  }
}
