// The full explanation of a clue.
import unicode
import ./checker { Findings }
import ./faults
import ./letters { find_run, spell }
import ./puzzle { Clue }
import ./solver { Worked }
import ./wording { quoted }

pub fn explain(clue: Clue, findings: Findings) -> List<Text> {
  definition = if clue.kind == :all_in_one { "the whole clue" } else { quoted(clue.definitions) }
  var lines: List<Text> = ["Answer: {spell(clue.answer)}", "Definition: {definition}"]
  if not clue.links.is_empty() { lines.push("Link words: {quoted(clue.links)}") }
  if clue.kind == :double_definition { lines.push("Wordplay: none, only definitions") }
  if findings.worked is some(worked) {
    lines.push("Wordplay:")
    rows = worked.in_order().map(step => row(step))
    for line in unicode.format_table(rows, []).lines() { lines.push("  {line}") }
  }

  for fault in findings.faults {
    lines.push(faults.describe(fault, clue.answer))
    if faults.advice(fault) is some(advice) { lines.push(advice) }
  }

  lines
}

fn row(step: Worked) -> List<Text> {
  [quoted(step.quotes), method(step), "= {spell(step.letters)}"]
}

// Says how a step makes its letters. Round brackets mark what's inside, and square ones what's
// gone.
fn method(step: Worked) -> Text {
  inputs = step.inputs()
  words = inputs.map(input => spell(input))
  match step.operation {
    :literal => "as written"
    :synonym | :abbreviation => step.operation.noun
    :anagram => "anagram of {words[0]}"
    :join => words.join(" + ")
    :reverse => "{words[0]} reversed"
    :insert => "{words[0]} inside {words[1]}: {show_insertion(inputs[0], inputs[1], step.letters)}"
    :delete => "{words[1]} without {words[0]}: {show_deletion(inputs[0], inputs[1], step.letters)}"
    :behead => "{words[0]} without its first letter"
    :curtail => "{words[0]} without its last letter"
    :hidden => "hidden in {show_hidden(inputs[0], step.letters)}"
    :homophone => "sounds like {words[0]}"
    :first | :last | :odd | :even | :middle | :outer => {
      noun = if step.letters.size == 1 { "letter" } else { "letters" }
      "{step.operation.name} {noun} of {words.join(", ")}"
    }
  }
}

fn show_insertion(inner: [Char], outer: [Char], made: [Char]) -> Text {
  for at in 1..outer.size {
    if made == outer[..at] + inner + outer[at..] {
      return "{spell(outer[..at])}({spell(inner)}){spell(outer[at..])}"
    }
  }

  panic("a worked insertion has a position")
}

fn show_deletion(removed: [Char], whole: [Char], made: [Char]) -> Text {
  for at in 0..=made.size {
    if whole == made[..at] + removed + made[at..] {
      return "{spell(made[..at])}[{spell(removed)}]{spell(made[at..])}"
    }
  }

  panic("a worked deletion has a position")
}

fn show_hidden(text: [Char], made: [Char]) -> Text {
  at = find_run(text, made) else panic("a worked hidden word has a position")
  "{spell(text[..at])}({spell(made)}){spell(text[at + made.size..])}"
}
