// Finds letters for every step of the workings, so that the last step makes the answer.
part proofs/solver

import ./effort { effort, letters_into, product, tries }
import ./letters { Letters }
import ./operations { Operation, adds_no_letters, follows, letter_count, most_results, results }
import ./phrases { Phrase }
import ./word_list { WordList }
import ./workings { Step, steps_in }

// A step, with the letters that it makes. Parts are shared between the ways that are being tried.
pub type Worked {
  pub readonly operation: Operation,
  pub readonly quotes: List<Phrase>,
  pub readonly parts: List<Frozen<Worked>>,
  pub readonly letters: Letters,
}
  // No step can be shown that breaks the rules of wordplay.
  claim follows(@operation, inputs_from(@parts), @letters)

pub spec fn inputs_from(parts: [Frozen<Worked>]) -> [Letters] { parts.map(part => part.letters) }

// Whether `worked` is the written `step`, with letters filled in wherever it doesn't state them.
pub spec fn fills_in(worked: Worked, step: Step) -> Bool {
  worked.operation == step.operation
    and worked.quotes == step.quotes
    and allows(step.stated, worked.letters)
    and worked.parts.size == step.parts.size
    and every at, part in step.parts { fills_in(worked.parts[at].value, part) }
}

pub spec fn allows(wanted: Letters?, letters: Letters) -> Bool {
  wanted is none or wanted == letters
}

// Whether the list pairs what a step makes with its input, if it's a homophone.
pub spec fn is_paired(
  operation: Operation,
  inputs: [Letters],
  made: Letters,
  word_list: WordList,
) -> Bool {
  operation != :homophone or inputs is [heard] and word_list.pairs(heard, made)
}

// Whether the list pairs the very spellings in every homophone, at any depth.
pub spec fn all_paired(worked: Worked, word_list: WordList) -> Bool {
  is_paired(worked.operation, inputs_from(worked.parts), worked.letters, word_list)
    and every part in worked.parts { all_paired(part.value, word_list) }
}

// Whether each step inside this one states its letters, if they're the writer's choice.
pub spec fn states_enough(step: Step) -> Bool {
  every part in step.parts {
    is_chosen =
      part.operation is :literal | :synonym | :abbreviation | :anagram | :hidden | :homophone
    (part.stated is not none or not is_chosen) and states_enough(part)
  }
}

pub spec fn has_quote(worked: Worked, quote: Phrase) -> Bool {
  worked.quotes.has(quote) or any part in worked.parts { has_quote(part.value, quote) }
}

pub proof fn filling_in_adds_no_quote(worked: Worked, step: Step, quote: Phrase) {
  require fills_in(worked, step), has_quote(worked, quote)
  claim any inner in steps_in(step) { inner.quotes.has(quote) }

  if worked.parts.find_where(part => has_quote(part.value, quote)) is some(at) {
    filling_in_adds_no_quote(worked.parts[at].value, step.parts[at], quote)
  }
}

// Returns the step and all those inside it, with each part before the step that uses it.
pub fn Worked.in_order(self) -> List<read Worked> {
  claim every step in result {
    every quote in step.quotes { has_quote(self, quote) }
  }

  var steps = @parts.flat_map(part => part.in_order())
  steps.push(self)
  steps
}

pub fn Worked.inputs(self) -> List<Letters> { letters_of_each(@parts) }

fn letters_of_each(parts: [Frozen<Worked>]) -> List<Letters> { parts.map(part => part.letters) }

pub type Stuck =
  | dead_end(DeadEnd)
  | other_answer(Letters)  // No step goes wrong, but the last says that it makes these letters.
  | undecided(Doubt)       // No step was found to go wrong, but one couldn't be checked.

// Why a step couldn't be checked.
pub type Doubt =
  | unstated(Step)  // This free step doesn't say what it makes.
  | too_open(Step)  // There are too many ways to try at this step.

// A step that can't make `wanted`, or anything at all if that's none, from any of the inputs tried.
pub data DeadEnd { step: Step, wanted: Letters?, tried: List<List<Letters>> }

// The ways multiply with each insertion that doesn't say what it makes, and a dozen of them could
// fill any memory. This is how many letters may be written for one clue, before the solver stops
// and asks. A real clue needs a few thousand.
const letter_budget = 10_000_000

pub fn solve(workings: Step, answer: Letters, word_list: WordList) -> Worked {
  claim if succeeds { fills_in(result, workings) and result.letters == answer }
  claim if succeeds { all_paired(result, word_list) }
  claim if succeeds { states_enough(workings) }

  // Workings are only called wrong if there's no way at all to fill them in.
  claim if fails Stuck.dead_end(_) or fails Stuck.other_answer(_) {
    every worked: Worked {
      not (fills_in(worked, workings)
        and all_paired(worked, word_list)
        and worked.letters == answer)
    }
  }

  // They're only left undecided if a step keeps its letters back, or there's too much to try.
  claim if fails Stuck.undecided(:unstated(_)) { not states_enough(workings) }
  claim if fails Stuck.undecided(:too_open(_)) { effort(workings) > letter_budget }

  wanted = workings.stated else answer
  var budget = letter_budget
  found = find_ways(workings, wanted, word_list, edit budget)
  if wanted != answer { fail Stuck.other_answer(wanted) }
  match found {
    :decided(ways) => ways[0].value
    :trusted(_, doubt) | :unknown(doubt) => fail Stuck.undecided(doubt)
  }
}

// The ways to make one step, each with different letters.
type Ways = List<Frozen<Worked>>

// One way for each of a step's parts.
type Parts = List<Frozen<Worked>>

spec fn offers(ways: [Frozen<Worked>], letters: Letters) -> Bool {
  any way in ways { way.letters == letters }
}

spec fn is_way(worked: Worked, step: Step, wanted: Letters?, word_list: WordList) -> Bool {
  fills_in(worked, step) and all_paired(worked, word_list) and allows(wanted, worked.letters)
}

// Whether `ways` have all the letters that any way to fill in the step could make.
spec fn misses_nothing(
  ways: [Frozen<Worked>],
  step: Step,
  wanted: Letters?,
  word_list: WordList,
) -> Bool {
  every other: Worked {
    if is_way(other, step, wanted, word_list) { offers(ways, other.letters) }
  }
}

spec fn all_fill_in(
  ways: [Frozen<Worked>],
  step: Step,
  wanted: Letters?,
  word_list: WordList,
) -> Bool {
  ways.size > 0 and every way in ways { is_way(way.value, step, wanted, word_list) }
}

// What's known of a step that isn't a dead end. If there are ways, there's at least one. A doubt is
// about the first step, this one or one inside it, that couldn't be checked.
type Found =
  | decided(Ways)
  | trusted(Ways, Doubt)  // These ways are only good for finding a later dead end.
  | unknown(Doubt)        // There's no telling what letters it makes.

spec fn Found.doubt(self) -> Doubt? {
  match self {
    :decided(_) => none
    :trusted(_, doubt) | :unknown(doubt) => doubt
  }
}

// Finds one way for each run of letters that the step can make, and fails with a dead end if there
// is none. All of them are kept, because it may be a later step that shows where an insertion or a
// deletion had to be. A doubt doesn't end the search, since another step may be plainly wrong.
fn find_ways(step: Step, wanted: Letters?, word_list: WordList, edit budget: Int) -> Found {
  proved require step.stated is none or step.stated == wanted
  claim if succeeds and result is :decided(ways) | :trusted(ways, _) {
    ways.size > 0 and misses_nothing(ways, step, wanted, word_list)
  }

  claim if fails Stuck.dead_end(_) {
    every other: Worked { not is_way(other, step, wanted, word_list) }
  }

  claim if fails { fails Stuck.dead_end(_) }
  claim if succeeds {
    match result.doubt() {
      none => states_enough(step) and (wanted is not none or not step.operation.is_free)
      some(:unstated(_)) => not states_enough(step) or wanted is none and step.operation.is_free
      some(:too_open(_)) => effort(step) > old budget
    }
  }

  claim if succeeds and result is :decided(ways) {
    all_fill_in(ways, step, wanted, word_list)
      and budget >= old budget - effort(step)
      and ways.size <= if wanted is none { tries(step) } else { 1 }
  }

  // `choices` has the ways of each part, unless one is unknown, which always comes with a doubt.
  var choices = List<Ways>(), has_unknown_part = false, doubt: Doubt? = none
  for at, part in step.parts {
    invariant if has_unknown_part { doubt is not none } else { choices.size == at }
    invariant has_unknown_part or every done in 0..at {
      choices[done].size > 0
        and misses_nothing(choices[done], step.parts[done], step.parts[done].stated, word_list)
    }

    invariant match doubt {
      none => every done in step.parts[..at] {
        states_enough(done) and (done.stated is not none or not done.operation.is_free)
      }
      some(:unstated(_)) => not states_enough(step)
      some(:too_open(_)) => effort(step) > old budget
    }

    invariant if doubt is none {
      budget >= old budget - step.parts[..at].sum(done => effort(done))
    }

    invariant if doubt is none {
      every done in 0..at {
        all_fill_in(choices[done], step.parts[done], step.parts[done].stated, word_list)
          and choices[done].size <= most_ways(step.parts[done])
      }
    }

    match find_ways(part, part.stated, word_list, edit budget) {
      :decided(ways) => choices.push(ways)
      :trusted(ways, inner) => {
        choices.push(ways)
        if doubt is none { doubt = inner }
      }
      :unknown(inner) => {
        has_unknown_part = true
        if doubt is none { doubt = inner }
      }
    }
  }

  if step.operation.is_free and wanted is none { return :unknown(doubt else Doubt.unstated(step)) }
  if has_unknown_part and doubt is some(first) { return on_trust(wanted, first) }

  prove if doubt is none {
    exact_cost(step.operation, choices) <= letters_into(step) * tries(step)
      and most_results(step.operation, letters_into(step)) * combination_count(choices)
        <= tries(step)
  } by {
    cost_is_bounded(step, choices)
  }

  if letters_to_write(step.operation, choices) is some(cost) and cost <= budget {
    budget -= cost
  } else {
    return on_trust(wanted, doubt else Doubt.too_open(step))
  }

  tried = combinations(choices)
  ways = apply_to_each(step, wanted, tried, word_list)
  if ways.is_empty() {
    fail Stuck.dead_end(DeadEnd { step, wanted, tried: tried.map(parts => letters_of_each(parts)) })
  }

  if doubt is some(first) { :trusted(ways, first) } else { :decided(ways) }
}

// Takes a step that couldn't be checked at its word, so that the steps around it can be checked
// against the letters that it's meant to make.
//
// A literal stands in for it, since a literal needs no parts and may have any letters. That's safe,
// though it quotes nothing. The steps around it read only its letters, and the doubt goes with
// every way that's built on it, so `solve` never returns one.
fn on_trust(wanted: Letters?, take doubt: Doubt) -> Found {
  if wanted is some(letters) and not letters.is_empty() {
    :trusted([Frozen.of(Worked { operation: :literal, quotes: [], parts: [], letters })], doubt)
  } else {
    :unknown(doubt)
  }
}

spec fn parts_fill_in(parts: [Frozen<Worked>], step: Step) -> Bool {
  parts.size == step.parts.size and every at, part in step.parts { fills_in(parts[at].value, part) }
}

fn apply_to_each(step: Step, wanted: Letters?, tried: [Parts], word_list: WordList) -> Ways {
  proved require step.stated is none or step.stated == wanted
  proved require wanted is not none or not step.operation.is_free
  spec is_certain = states_enough(step) and every parts in tried { parts_fill_in(parts, step) }
  claim if is_certain {
    every way in result { fills_in(way.value, step) and allows(wanted, way.letters) }
  }

  claim if tried.all(parts => parts.all(part => all_paired(part.value, word_list))) {
    every way in result { all_paired(way.value, word_list) }
  }

  claim every parts in tried {
    every made: Letters {
      if follows(step.operation, inputs_from(parts), made)
          and is_paired(step.operation, inputs_from(parts), made, word_list)
          and allows(wanted, made) {
        offers(result, made)
      }
    }
  }

  claim wanted is none or result.size <= 1
  claim if is_certain {
    result.size <= most_results(step.operation, letters_into(step)) * tried.size
  }

  var found = List<Frozen<Worked>>(), seen = Set<Letters>()
  for at, parts in tried {
    invariant every letters in seen { offers(found, letters) }
    invariant if wanted is some(only) { found.size <= Int(seen.has(only)) }
    invariant if is_certain {
      found.size <= most_results(step.operation, letters_into(step)) * at
    }

    prove if is_certain { letter_count(inputs_from(parts)) <= letters_into(step) } by {
      parts_are_short(parts, step)
    }

    if step.operation == :homophone and not sounds_like(parts, wanted, word_list) { continue }

    for letters in results(step.operation, letters_of_each(parts), wanted) {
      if seen.add(letters) {
        found.push(Frozen.of(Worked {
          operation: step.operation,
          quotes: step.quotes,
          parts,
          letters,
        }))
      }
    }
  }

  found
}

fn sounds_like(parts: [Frozen<Worked>], wanted: Letters?, word_list: WordList) -> Bool {
  parts is [heard] and wanted is some(made) and word_list.sound_alike(heard.letters, made)
}

// Returns an upper estimate, or none if that doesn't fit in an Int. All the ways of one part have
// the same number of letters.
fn letters_to_write(operation: Operation, choices: [Ways]) -> Int? {
  proved require every choice in choices { choice.size > 0 }
  claim if result is some(cost) {
    cost == exact_cost(operation, choices)
  } else {
    exact_cost(operation, choices) > Int.max_value()
  }

  size = choices.sum(choice => choice[0].letters.size)
  positions = if operation is :insert | :delete { size } else { 1 }
  prove size == choices.sum(choice => choice.first()?.letters.size else 0)
  proof combinations_grow(choices, 0)
  var total = try size.checked_mul(positions)
  for at, choice in choices {
    invariant total == size * positions * combination_count(choices[..at])

    proof combinations_grow(choices, at + 1)
    prove combination_count(choices[..at + 1]) == combination_count(choices[..at]) * choice.size
    total = try total.checked_mul(choice.size)
  }

  total
}

spec fn is_drawn_from(parts: [Frozen<Worked>], choices: [Ways]) -> Bool {
  parts.size == choices.size and every at, ways in choices {
    any way in ways { identical(way, parts[at]) }
  }
}

spec fn are_offered(inputs: [Letters], choices: [Ways]) -> Bool {
  inputs.size == choices.size and every at, ways in choices { offers(ways, inputs[at]) }
}

spec fn includes(tried: [Parts], inputs: [Letters]) -> Bool {
  any parts in tried { inputs_from(parts) == inputs }
}

// Returns every list that takes one item from each of the choices.
fn combinations(choices: [Ways]) -> List<Parts> {
  claim result.size == combination_count(choices)
  claim every parts in result { is_drawn_from(parts, choices) }
  claim every inputs: List<Letters> {
    if are_offered(inputs, choices) { includes(result, inputs) }
  }

  var found: List<Parts> = [[]]
  for at, choice in choices {
    invariant found.size == combination_count(choices[..at])
    invariant every parts in found { is_drawn_from(parts, choices[..at]) }

    // No combination of the choices so far has been missed.
    invariant every inputs: List<Letters> {
      if are_offered(inputs, choices[..at]) { includes(found, inputs) }
    }

    found = extend_each(found, choice)
    prove every inputs: List<Letters> {
      if are_offered(inputs, choices[..at + 1]) { includes(found, inputs) }
    } by {
      prove are_offered(inputs[..at], choices[..at])
    }
  }

  found
}

fn extend_each(earlier: [Parts], choice: Ways) -> List<Parts> {
  claim result.size == earlier.size * choice.size
  claim every parts in earlier {
    every way in choice { includes(result, inputs_from(parts) + [way.letters]) }
  }

  earlier.flat_map(parts => choice.map(way => parts + [way]))
}
