// Finds letters for every step of the workings, so that the last step makes the answer.
import ./letters { Letters }
import ./operations { Operation, results }
import ./phrases { Phrase }
import ./workings { Step }

// A step, with the letters that it makes. Parts are shared between the ways that are being tried.
pub type Worked {
  pub readonly operation: Operation,
  pub readonly quotes: List<Phrase>,
  pub readonly parts: List<Frozen<Worked>>,
  pub readonly letters: Letters,
}

// Returns the step and all those inside it, with each part before the step that uses it.
pub fn Worked.in_order(self) -> List<read Worked> {
  var steps = @parts.flat_map(part => part.in_order())
  steps.push(self)
  steps
}

pub fn Worked.inputs(self) -> List<Letters> { letters_of_each(@parts) }

fn letters_of_each(parts: [Frozen<Worked>]) -> List<Letters> { parts.map(part => part.letters) }

pub type Stuck =
  | dead_end(DeadEnd)
  | other_answer(Letters)  // The workings hold, but they say that they make these letters.
  | unstated(Step)  // This free step doesn't say what it makes, so nothing can be decided.
  | too_open(Step)  // There are too many ways to try at this step, so nothing can be decided.

// A step that can't make `wanted`, or anything at all if that's none, from any of the inputs tried.
pub data DeadEnd { step: Step, wanted: Letters?, tried: List<List<Letters>> }

// The ways multiply with each insertion that doesn't say what it makes, and a dozen of them could
// fill any memory. This is how many letters may be written for one clue, before the solver stops
// and asks. A real clue needs a few thousand.
const letter_budget = 10_000_000

pub fn solve(workings: Step, answer: Letters) -> Worked {
  wanted = workings.stated else answer
  var budget = letter_budget
  found = ways(workings, wanted, edit budget)
  if wanted != answer { fail Stuck.other_answer(wanted) }
  found[0].value
}

// Returns one way for each run of letters that the step can make. All of them are kept, because
// it may be a later step that shows where an insertion or a deletion had to be.
fn ways(step: Step, wanted: Letters?, edit budget: Int) -> List<Frozen<Worked>> {
  if step.operation.is_free and wanted is none { fail Stuck.unstated(step) }

  var choices = List<List<Frozen<Worked>>>()
  for part in step.parts { choices.push(ways(part, part.stated, edit budget)) }

  cost = letters_to_write(step.operation, choices) else fail Stuck.too_open(step)
  if cost > budget { fail Stuck.too_open(step) }
  budget -= cost

  tried = combinations(choices)
  var found = List<Frozen<Worked>>(), seen = Set<Letters>()
  for parts in tried {
    for letters in results(step.operation, letters_of_each(parts), wanted) {
      if seen.add(letters) {
        found.push(Frozen.of(Worked {
          operation: step.operation,
          quotes: step.quotes,
          parts,
          letters,
        }))
      }
    }
  }

  if found.is_empty() {
    fail Stuck.dead_end(DeadEnd { step, wanted, tried: tried.map(parts => letters_of_each(parts)) })
  }

  found
}

// Returns an upper estimate, or none if that doesn't fit in an Int. All the ways of one part have
// the same number of letters.
fn letters_to_write(operation: Operation, choices: [List<Frozen<Worked>>]) -> Int? {
  size = choices.sum(choice => choice[0].letters.size)
  positions = if operation is :insert | :delete { size } else { 1 }
  var total = try size.checked_mul(positions)
  for choice in choices { total = try total.checked_mul(choice.size) }
  total
}

// Returns every list that takes one item from each of the choices.
fn combinations(choices: [List<Frozen<Worked>>]) -> List<List<Frozen<Worked>>> {
  var found: List<List<Frozen<Worked>>> = [[]]
  for choice in choices {
    found = found.flat_map(earlier => choice.map(way => earlier + [way]))
  }

  found
}
