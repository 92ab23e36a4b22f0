// How much there can be to try in some workings, going just by what's written. Only claims use
// this, to say when the solver may give up.
import ./operations { most_results }
import ./workings { Step }

// The most letters that trying every position in every step could write.
pub spec fn effort(step: Step) -> Int {
  claim result >= 0

  step.parts.sum(part => effort(part)) + letters_into(step) * tries(step)
}

// The most letters that a step's parts can make between them.
pub spec fn letters_into(step: Step) -> Int {
  claim result >= 0

  step.parts.sum(part => if part.stated is some(letters) {
    letters.size
  } else {
    letters_into(part)
  })
}

// A part that states its letters leaves only one way to try.
pub spec fn tries(step: Step) -> Int {
  claim result >= 0

  most_results(step.operation, letters_into(step))
    * product(step.parts.map(part => if part.stated is none { tries(part) } else { 1 }))
}

pub spec fn product(numbers: [Int]) -> Int {
  claim if numbers.all(number => number >= 0) { result >= 0 }

  last = numbers.last() else return 1
  product(numbers[..numbers.size - 1]) * last
}

// What the limit means for a real clue: it's far from being left undecided.
pub proof fn ordinary_workings_take_little_effort(workings: Step) {
  require step_count(workings) <= 25, choice_count(workings) <= 3, has_short_steps(workings)
  claim effort(workings) <= 10_000_000

  effort_per_step(workings)
}

pub spec fn step_count(step: Step) -> Int { 1 + step.parts.sum(part => step_count(part)) }

// How many of the steps are insertions or deletions.
pub spec fn choice_count(step: Step) -> Int {
  claim result >= 0

  Int(step.operation is :insert | :delete) + step.parts.sum(part => choice_count(part))
}

pub spec fn has_short_steps(step: Step) -> Bool {
  letters_into(step) <= 25 and every part in step.parts { has_short_steps(part) }
}

proof fn effort_per_step(step: Step) {
  require choice_count(step) <= 3, has_short_steps(step)
  claim tries(step) <= positions_in(choice_count(step))
  claim effort(step) <= 25 * positions_in(3) * step_count(step)

  prove every part in step.parts {
    tries(part) <= positions_in(choice_count(part)) and effort(part) <= 390_625 * step_count(part)
  } by {
    effort_per_step(part)
  }

  ways = step.parts.map(part => if part.stated is none { tries(part) } else { 1 })
  counts = step.parts.map(part => choice_count(part))
  positions_multiply(ways, counts)
  prove step.parts.sum(part => effort(part)) <= 390_625 * step.parts.sum(part => step_count(part))
}

// The ways to choose among 25 positions in each of up to three steps.
spec fn positions_in(choices: Int) -> Int {
  match choices {
    0 => 1
    1 => 25
    2 => 625
    else => 15_625
  }
}

proof fn positions_multiply(ways: [Int], counts: [Int]) {
  require ways.size == counts.size, counts.sum() <= 3
  require every at, count in counts { count >= 0 and 0 <= ways[at] <= positions_in(count) }
  claim 0 <= product(ways) <= positions_in(counts.sum())

  if counts.last() is some(last) {
    positions_multiply(ways[..ways.size - 1], counts[..counts.size - 1])
  }
}
