// Says what's wrong with a clue's workings, in words that can settle an argument.
import ./checker { Fault, Unsupported }
import ./letters { Letters, left_over, spell }
import ./operations { Operation, fewest_to_choose_from, results }
import ./phrases { Phrase }
import ./solver { DeadEnd }
import ./wording { alternatives, quoted, series }
import ./workings { Step }

pub fn describe(fault: Fault, answer: Letters) -> Text {
  match fault {
    :wrong_length(length) =>
      "The clue asks for {length.with_noun("letter")}, but {spell(answer)} has {answer.size}."
    :misquoted(quote) => "The clue doesn't say {quoted([quote])}."
    :unsupported(source) => describe_unsupported(source)
    :stuck(:other_answer(made)) => "The workings make {spell(made)}, not {spell(answer)}."
    :stuck(:undecided(:unstated(step))) =>
      "{subject(step)} has to say what it makes: add = LETTERS before its ]."
    :stuck(:undecided(:too_open(step))) =>
      "{subject(step)} has too many ways to try: add = LETTERS to the steps inside it."
    :stuck(:dead_end(dead_end)) => "{subject(dead_end.step)} {describe_dead_end(dead_end)}"
  }
}

// Says what to change, if a step may have gone wrong by taking initials from just one literal.
pub fn advice(fault: Fault) -> Text? {
  :stuck(:dead_end(dead_end)) = fault else return none
  words = try unsplit_literal(dead_end.step)
  "For a letter from each word of {quoted([words])}, give each word its own [literal]."
}

// Returns the first literal of several words, as written, that's a `first` or `last` step's own
// part.
fn unsplit_literal(step: Step) -> Phrase? {
  for part in step.parts {
    has_several_words = part.operation == :literal and part.quotes[0].words.size > 1
    if has_several_words and step.operation is :first | :last { return part.quotes[0] }
    if unsplit_literal(part) is some(words) { return words }
  }

  none
}

fn describe_unsupported(source: Unsupported) -> Text {
  quote = quoted([source.quote])
  letters = spell(source.letters)
  if source.operation == :literal { return "The letters of {quote} aren't {letters}." }

  missing = "The {source.operation.noun} list doesn't give {letters} for {quote}"
  if source.allowed.is_empty() {
    "{missing}."
  } else {
    "{missing}, only {alternatives(source.allowed)}."
  }
}

fn subject(step: Step) -> Text {
  noun = step.operation.noun
  if step.quotes.is_empty() { "The {noun}" } else { "The {noun} at {quoted(step.quotes)}" }
}

fn describe_dead_end(dead_end: DeadEnd) -> Text {
  operation = dead_end.step.operation
  wanted = dead_end.wanted else return why_no_letters(dead_end)

  // This comes first, since it's the fault even if the part's other ways have the wrong letters.
  if required_change(operation) is some(verb) and dead_end.tried.has([wanted]) {
    return "{verb} no letter of {spell(wanted)}."
  }

  match operation {
    :anagram => bad_anagram(dead_end, wanted)
    :hidden => "can't find {spell(wanted)}, in one piece, in {options(dead_end, :only)}."
    :homophone => "has no entry that pairs {spell(wanted)} with {options(dead_end, :only)}."
    else => other_letters(dead_end, wanted) else why_no_letters(dead_end)
  }
}

// What a step has to do to some letter of its part, if it may not leave the part as it is.
table required_change(operation: Operation) -> Str? {
  :anagram => "moves"
  :hidden  => "leaves out"
  else     => none
}

// Says what the step can make in place of `wanted`, or returns none if it can make nothing.
fn other_letters(dead_end: DeadEnd, wanted: Letters) -> Text? {
  operation = dead_end.step.operation
  possible = Set.of(dead_end.tried.flat_map(inputs => results(operation, inputs, none))).keys()
  if possible.is_empty() { return none }
  "can make {alternatives(possible)}, but not {spell(wanted)}.{end_remark(dead_end, wanted)}"
}

// Says why a step can make nothing at all.
fn why_no_letters(dead_end: DeadEnd) -> Text {
  operation = dead_end.step.operation
  if fewest_to_choose_from(operation) is some(fewest) {
    "needs {fewest} letters or more, and has {options(dead_end, :only)}."
  } else if operation == :insert {
    "needs a container of two letters or more, and has {options(dead_end, :container)}."
  } else if operation == :delete and not deletes_everything(dead_end) {
    "can't find {options(dead_end, :removed)}, in one piece, in {options(dead_end, :whole)}."
  } else {
    "leaves no letters."
  }
}

// A deletion of TEA from TEA does find its letters, and only fails because none are left.
fn deletes_everything(dead_end: DeadEnd) -> Bool {
  dead_end.tried.any(inputs => inputs is [removed, whole] and removed == whole)
}

// Compares `wanted` with just the first way of making the anagram's part.
fn bad_anagram(dead_end: DeadEnd, wanted: Letters) -> Text {
  [[fodder], ..] = dead_end.tried else panic("an anagram has one part, with some way to make it")
  spare = left_over(fodder, wanted)
  missing = left_over(wanted, fodder)
  var differences = List<Text>()
  if not spare.is_empty() { differences.push("has {each_letter(spare)} left over") }
  if not missing.is_empty() { differences.push("is short of {each_letter(missing)}") }
  "can't turn {spell(fodder)} into {spell(wanted)}: it {differences.join(", and ")}."
}

fn each_letter(letters: Letters) -> Text { series(letters.map(letter => "{letter}"), "and") }

// Where each part is among its step's inputs.
table Part  | at: Size {
  only      | 0
  container | 1  // of an insertion
  removed   | 0  // of a deletion
  whole     | 1  // of a deletion
}

// Lists what one of the step's parts could be.
fn options(dead_end: DeadEnd, part: Part) -> Text {
  alternatives(Set.of(dead_end.tried.map(inputs => inputs[part.at])).keys())
}

// Putting the letters beside their container is the commonest mistake in an insertion.
fn end_remark(dead_end: DeadEnd, wanted: Letters) -> Text {
  if dead_end.step.operation != :insert { return "" }
  for inputs in dead_end.tried {
    if inputs is [inner, outer] and (wanted == inner + outer or wanted == outer + inner) {
      return " That has {spell(inner)} beside {spell(outer)}, and not inside it."
    }
  }

  ""
}
