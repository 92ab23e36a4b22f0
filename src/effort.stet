// How much there can be to try in some workings, going just by what's written. Only claims use
// this, to say when the solver may give up.
import ./operations { most_results }
import ./workings { Step }

// The most letters that trying every position in every step could write.
pub spec fn effort(step: Step) -> Int {
  claim result >= 0

  step.parts.sum(part => effort(part)) + letters_into(step) * tries(step)
}

// The most letters that a step's parts can make between them.
pub spec fn letters_into(step: Step) -> Int {
  claim result >= 0

  step.parts.sum(part => if part.stated is some(letters) {
    letters.size
  } else {
    letters_into(part)
  })
}

// A part that states its letters leaves only one way to try.
pub spec fn tries(step: Step) -> Int {
  claim result >= 0

  most_results(step.operation, letters_into(step))
    * product(step.parts.map(part => if part.stated is none { tries(part) } else { 1 }))
}

pub spec fn product(numbers: [Int]) -> Int {
  claim if numbers.all(number => number >= 0) { result >= 0 }

  last = numbers.last() else return 1
  product(numbers[..numbers.size - 1]) * last
}
