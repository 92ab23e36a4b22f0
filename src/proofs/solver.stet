// Why the solver never does more than the `effort` of the workings. None of this runs.
part of solver

spec fn most_letters(step: Step) -> Int {
  if step.stated is some(letters) { letters.size } else { letters_into(step) }
}

spec fn most_ways(step: Step) -> Int {
  if step.stated is none { tries(step) } else { 1 }
}

spec fn combination_count(choices: [Ways]) -> Int { product(choices.map(choice => choice.size)) }

spec fn exact_cost(operation: Operation, choices: [Ways]) -> Int {
  size = choices.sum(choice => choice.first()?.letters.size else 0)
  size * most_results(operation, size) * combination_count(choices)
}

proof fn product_grows(smaller: [Int], larger: [Int]) {
  require smaller.size == larger.size, every at, number in smaller { 0 <= number <= larger[at] }
  claim 0 <= product(smaller) <= product(larger)

  if smaller.size > 0 {
    product_grows(smaller[..smaller.size - 1], larger[..larger.size - 1])
  }
}

proof fn combinations_grow(choices: [Ways], done: Int) {
  require 0 <= done <= choices.size, every choice in choices { choice.size > 0 }
  claim 1 <= combination_count(choices[..done]) <= combination_count(choices)

  if choices.size > 0 {
    combinations_grow(choices[..choices.size - 1], min(done, choices.size - 1))
  }
}

proof fn parts_are_short(parts: [Frozen<Worked>], step: Step) {
  require parts_fill_in(parts, step), states_enough(step)
  claim letter_count(inputs_from(parts)) <= letters_into(step)

  prove every at in 0..parts.size { parts[at].letters.size <= most_letters(step.parts[at]) } by {
    parts_are_short(parts[at].parts, step.parts[at])
    adds_no_letters(parts[at].operation, inputs_from(parts[at].parts), parts[at].letters)
  }
}

// Whether there are some ways for each of the step's parts, and no more than there can be.
spec fn are_choices_for(choices: [Ways], step: Step) -> Bool {
  choices.size == step.parts.size and every at, part in step.parts {
    0 < choices[at].size <= most_ways(part) and fills_in(choices[at][0].value, part)
  }
}

proof fn cost_is_bounded(step: Step, choices: [Ways]) {
  require are_choices_for(choices, step), states_enough(step)
  claim most_results(step.operation, letters_into(step)) * combination_count(choices) <= tries(step)
  claim exact_cost(step.operation, choices) <= letters_into(step) * tries(step)

  product_grows(choices.map(choice => choice.size), step.parts.map(part => most_ways(part)))
  parts_are_short(choices.map(choice => choice[0]), step)
  size = choices.sum(choice => choice.first()?.letters.size else 0)
  prove 0 <= size <= letters_into(step)
  prove most_results(step.operation, letters_into(step)) * combination_count(choices) <= tries(step)
  prove 0 <= most_results(step.operation, size) * combination_count(choices) <= tries(step)
}
