// What's printed for one clue.
import unicode
import ./checker { Findings, Verdict }
import ./explanation
import ./phrases { Phrase }
import ./puzzle { Clue }
import ./wording { printable }

pub fn report(number: Int, clue: Clue, findings: Findings) -> Text {
  lines = explanation.explain(clue, findings)
    + point_out("Unused", findings.coverage.unused, clue.phrase)
    + point_out("Used more than once", findings.coverage.reused, clue.phrase)
    + [conclusion(findings.verdict())]

  var text = "Clue {number}: {printable(clue.line)}\n"
  for line in lines { text.add("  {line}\n") }
  text
}

table conclusion(verdict: Verdict) -> Text {
  :follows       => "The answer follows from the clue."
  :words_misused => "The letters work, but each word of the clue should be used exactly once."
  :undecided     => "These workings can't be checked until they say more."
  :wrong         => "The answer doesn't follow from these workings."
}

// Names the words at `positions`, and underlines them too, since a clue may repeat a word.
fn point_out(label: Str, positions: [Size], clue: Phrase) -> List<Text> {
  if positions.is_empty() { return [] }

  var names = List<Text>(), underline = "", done = 0
  for at in positions {
    word = clue.words[at]
    text = clue.text[word.start..word.end]
    names.push("\"{text}\"")
    underline.add(" ".repeat(width(clue.text[done..word.start])) + "^".repeat(width(text)))
    done = word.end
  }

  ["{label}: {names.join(", ")}", "  {printable(clue.text).trim_end()}", "  {underline}"]
}

fn width(text: Str) -> Int { unicode.display_width(printable(text)) }
