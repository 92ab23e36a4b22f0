// What's printed for one clue.
import unicode
import ./checker { Findings, Verdict }
import ./explanation
import ./hints { Hint, can_make, keeps_back, may_quote, quoted_by }
import ./phrases { Phrase }
import ./puzzle { Clue }
import ./rules { is_in_clue, is_verbatim, quotations }
import ./solver { filling_in_adds_no_quote, has_quote }
import ./wording { printable }

pub type Style = explanation | hints(most: Int?)

// A hint keeps the answer back, except that it may quote the clue's own text. A last move is true.
pub spec fn may_be_shown(hint: Hint, clue: Clue) -> Bool {
  if hint is :last_move(move) and not can_make(move, clue.answer) { return false }
  keeps_back(hint, clue.answer) and every quote in quoted_by(hint) {
    is_in_clue(quote, clue) and is_verbatim(quote, clue.phrase)
  }
}

// Misused words are pointed out here, and not by each style, so that no style can leave them out.
pub fn report(number: Int, clue: Clue, findings: Findings, style: Style) -> Text {
  proved require findings.fit(clue)

  // No other hint is put into words, and hints never come with the explanation.
  claim before hints.describe(hint) { may_be_shown(hint, clue) }
  claim if style is :hints(_) { explanation.explain never called }

  body = match style {
    :explanation => explanation.explain(clue, findings)
    :hints(most) => hint_lines(clue, findings, most)
  }

  var lines = body
    + point_out("Unused", findings.coverage.unused, clue.phrase)
    + point_out("Used more than once", findings.coverage.reused, clue.phrase)

  if not findings.coverage.is_best {
    lines.push("This clue repeats itself too much to try every way of matching its words.")
  }

  lines.push(conclusion(findings.verdict()))

  var text = "Clue {number}: {printable(clue.line)}\n"
  for line in lines { text.add("  {line}\n") }
  text
}

// Hints from faulty workings would mislead, and describing the faults would give the answer away.
fn hint_lines(clue: Clue, findings: Findings, most: Int?) -> List<Text> {
  proved require findings.fit(clue)
  claim before hints.describe(hint) { may_be_shown(hint, clue) }

  if not findings.faults.is_empty() {
    return ["There are no hints for this clue. Leave out --hints to see what's wrong."]
  }

  prove every quote: Phrase {
    if may_quote(quote, clue, findings.worked) { quotations(clue).has(quote) }
  } by {
    if (findings.worked, clue.workings) is (some(worked), some(workings))
        and has_quote(worked, quote) {
      filling_in_adds_no_quote(worked, workings, quote)
    }
  }

  series = hints.hints(clue, findings.worked)
  var lines = List<Text>()
  for at, hint in series.first_items(most else series.size) {
    lines.push("Hint {at + 1} of {series.size}: {hints.describe(hint)}")
  }

  lines
}

table conclusion(verdict: Verdict) -> Text {
  :follows       => "The answer follows from the clue."
  :words_misused => "The letters work, but each word of the clue should be used exactly once."
  :undecided     => "These workings can't be checked until they say more."
  :wrong         => "The answer doesn't follow from these workings."
}

// Names the words at `positions`, and underlines them too, since a clue may repeat a word.
fn point_out(label: Str, positions: [Size], clue: Phrase) -> List<Text> {
  if positions.is_empty() { return [] }

  var names = List<Text>(), underline = "", done = 0
  for at in positions {
    word = clue.words[at]
    text = clue.text[word.start..word.end]
    names.push("\"{text}\"")
    underline.add(" ".repeat(width(clue.text[done..word.start])) + "^".repeat(width(text)))
    done = word.end
  }

  ["{label}: {names.join(", ")}", "  {printable(clue.text).trim_end()}", "  {underline}"]
}

fn width(text: Str) -> Int { unicode.display_width(printable(text)) }
