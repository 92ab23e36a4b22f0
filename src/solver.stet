// Finds letters for every step of the workings, so that the last step makes the answer.
import ./letters { Letters }
import ./operations { Operation, results }
import ./phrases { Phrase }
import ./workings { Step }

// A step, with the letters that it makes. Parts are shared between the ways that are being tried.
pub type Worked {
  pub readonly operation: Operation,
  pub readonly quotes: List<Phrase>,
  pub readonly parts: List<Frozen<Worked>>,
  pub readonly letters: Letters,
}

// Returns the step and all those inside it, with each part before the step that uses it.
pub fn Worked.in_order(self) -> List<read Worked> {
  var steps = @parts.flat_map(part => part.in_order())
  steps.push(self)
  steps
}

pub fn Worked.inputs(self) -> List<Letters> { letters_of_each(@parts) }

fn letters_of_each(parts: [Frozen<Worked>]) -> List<Letters> { parts.map(part => part.letters) }

pub type Stuck =
  | dead_end(DeadEnd)
  | other_answer(Letters)  // The workings hold, but they say that they make these letters.
  | unstated(Step)         // This free step doesn't say what it makes, so nothing can be decided.

// A step that can't make `wanted`, or anything at all if that's none, from any of the inputs tried.
pub data DeadEnd { step: Step, wanted: Letters?, tried: List<List<Letters>> }

pub fn solve(workings: Step, answer: Letters) -> Worked {
  wanted = workings.stated else answer
  found = ways(workings, wanted)
  if wanted != answer { fail Stuck.other_answer(wanted) }
  found[0].value
}

// Returns one way for each run of letters that the step can make. All of them are kept, because
// it may be a later step that shows where an insertion or a deletion had to be.
fn ways(step: Step, wanted: Letters?) -> List<Frozen<Worked>> {
  if step.operation.is_free and wanted is none { fail Stuck.unstated(step) }

  var choices = List<List<Frozen<Worked>>>()
  for part in step.parts { choices.push(ways(part, part.stated)) }

  tried = combinations(choices)
  var found = List<Frozen<Worked>>(), seen = Set<Letters>()
  for parts in tried {
    for letters in results(step.operation, letters_of_each(parts), wanted) {
      if seen.add(letters) {
        found.push(Frozen.of(Worked {
          operation: step.operation,
          quotes: step.quotes,
          parts,
          letters,
        }))
      }
    }
  }

  if found.is_empty() {
    fail Stuck.dead_end(DeadEnd { step, wanted, tried: tried.map(parts => letters_of_each(parts)) })
  }

  found
}

// Returns every list that takes one item from each of the choices.
fn combinations(choices: [List<Frozen<Worked>>]) -> List<List<Frozen<Worked>>> {
  var found: List<List<Frozen<Worked>>> = [[]]
  for choice in choices {
    found = found.flat_map(earlier => choice.map(way => earlier + [way]))
  }

  found
}
