// The checker looks at the letters that steps state, and the rules are about the letters that they
// make. These lemmas connect the two. None of this runs.
part of checker

spec fn is_supported(step: Step, word_list: WordList) -> Bool {
  if step.stated is some(letters) {
    may_take(step.operation, step.quotes, letters, word_list)
  } else {
    true
  }
}

spec fn are_supported(outermost: Step, word_list: WordList) -> Bool {
  steps_in(outermost).all(step => is_supported(step, word_list))
}

proof fn supported_steps_are_sourced(way: Worked, step: Step, word_list: WordList) {
  require fills_in(way, step), are_supported(step, word_list), states_enough(step)
  require step.stated is not none or not step.operation.is_source()
  claim is_sourced(way, word_list)

  prove every at in 0..step.parts.size { is_sourced(way.parts[at].value, word_list) } by {
    supported_steps_are_sourced(way.parts[at].value, step.parts[at], word_list)
  }
}

proof fn sourced_steps_are_supported(way: Worked, step: Step, word_list: WordList) {
  require fills_in(way, step), is_sourced(way, word_list)
  claim are_supported(step, word_list)

  prove every at in 0..step.parts.size { are_supported(step.parts[at], word_list) } by {
    sourced_steps_are_supported(way.parts[at].value, step.parts[at], word_list)
  }
}
