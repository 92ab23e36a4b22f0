import random { Rng }
import ./helpers { carpet, checked, clue_for, open_insertions }
import ./coverage
import ./samples { Sample, sample_from }

fn report_on(text: Str, style: Style = :explanation) -> Text {
  (clue, findings) = checked(text)
  report(1, clue, findings, style).trim_suffix("\n")
}

// Returns the lines of a report that come after the clue itself.
fn printed(text: Str, style: Style) -> List<Text> {
  report_on(text, style).lines()[1..].map(line => "{line.trim()}")
}

test "an explanation shows each step, innermost first" {
  expect report_on(carpet) == """
    Clue 1: Right exercise in animal's rug (6)
      Answer: CARPET
      Definition: "rug"
      Link words: "'s"
      Wordplay:
        "Right"     abbreviation              = R
        "exercise"  abbreviation              = PE
                    R + PE                    = RPE
        "animal"    synonym                   = CAT
        "in"        RPE inside CAT: CA(RPE)T  = CARPET
      The answer follows from the clue.
    """
}

test "each operation has its own wording" {
  text = """
    clue: a b c d e f g an bananas
    answer: AAN
    definition: "a"
    workings: [anagram "b" [anagram "c" [reverse "d" [behead "e" [curtail "f"
      [delete "g" [literal "an"] from [literal "bananas"] = BANAS]]]] = NAA]]
    """
  expect report_on(text).lines()[4..12].join("\n").replace("    \"", "\"") == """
    "an"       as written                     = AN
    "bananas"  as written                     = BANANAS
    "g"        BANANAS without AN: B[AN]ANAS  = BANAS
    "f"        BANAS without its last letter  = BANA
    "e"        BANA without its first letter  = ANA
    "d"        ANA reversed                   = ANA
    "c"        anagram of ANA                 = NAA
    "b"        anagram of NAA                 = AAN
    """
}

test "hidden words and single letters are shown where they came from" {
  text = """
    clue: a b c d big dog is chocolate rabbit
    answer: BDSLATER
    definition: "a"
    workings: [join [first "b" [literal "big"] [literal "dog"]] [last "c" [literal "is"]]
      [hidden "d" [literal "chocolate rabbit"] = LATER]]
    """
  expect report_on(text).contains(
    each(
      "first letters of BIG, DOG",
      "last letter of IS",
      "hidden in CHOCO(LATER)ABBIT",
      "The answer follows from the clue.",
    )
  )
}

test "a choice that makes just one letter says so" {
  text = """
    clue: a b c d at owl
    answer: AWW
    definition: "a"
    workings: [join [odd "b" [literal "at"]] [even "c" [literal "owl"]]
      [middle "d" [literal "owl"]]]
    """
  expect report_on(text)
    .contains(each("odd letter of AT", "even letter of OWL", "middle letter of OWL"))
}

test "words are pointed out beside other faults" {
  text =
    carpet.replace(`link: "'s"`, `link: "in animal"`).replace("answer: CARPET", "answer: CATRPE")
  expect report_on(text.replace("Right exercise in", "Right\texercise, café, in")) == """
    Clue 1: Right exercise, café, in animal's rug (6)
      Answer: CATRPE
      Definition: "rug"
      Link words: "in animal"
      The insertion at "in" can make CRPEAT or CARPET, but not CATRPE. That has RPE beside CAT, and not inside it.
      Unused: "café", "s"
        Right exercise, café, in animal's rug
                        ^^^^            ^
      Used more than once: "in", "animal"
        Right exercise, café, in animal's rug
                              ^^ ^^^^^^
      The answer doesn't follow from these workings.
    """
}

test "every fault, quotation and misused word is printed, however many there are" {
  text = """
    clue: a b c d e f g h (2)
    answer: CAT
    definition: "a b" "c" "d"
    link: "a b c d" "x"
    workings: [synonym "y"]
    """
  expect report_on(text) == """
    Clue 1: a b c d e f g h (2)
      Answer: CAT
      Definition: "a b", "c" and "d"
      Link words: "a b c d" and "x"
      Wordplay:
        "y"  synonym  = CAT
      The clue asks for 2 letters, but CAT has 3.
      The clue doesn't say "x".
      The clue doesn't say "y".
      The synonym list doesn't give CAT for "y".
      Unused: "e", "f", "g", "h"
        a b c d e f g h
                ^ ^ ^ ^
      Used more than once: "a", "b", "c", "d"
        a b c d e f g h
        ^ ^ ^ ^
      The answer doesn't follow from these workings.
    """
}

test "a fraction or a Roman numeral is a word, which has to be quoted" {
  numeral = each("½", "Ⅳ", "²")
  text = carpet.replace("rug (6)", "rug {numeral} (6)")
  expect report_on(text).contains("Unused: \"{numeral}\"\n")
  expect report_on("{text}\nlink: \"{numeral}\"").ends_with("The answer follows from the clue.")
}

test "an unfinished search for the clue's words is admitted" {
  (clue, findings) = checked(carpet)
  unsure = Findings {
    ..findings,
    coverage: coverage.Coverage { unused: [0], reused: [], is_best: false },
  }

  expect report(1, clue, unsure, :explanation).contains("repeats itself too much")
}

test "printed hints hold the answer only where they quote the clue" (seed: u32) {
  sample = sample_from(seed)
  lines = printed(sample.file(), :hints(none))
  expect lines[0].starts_with("Hint 1 of ") and lines.last() == "The answer follows from the clue."
  for line in lines {
    var unquoted = ""
    for at, piece in line.split('"').list() {
      if at % 2 == 0 { unquoted.add(piece) } else { expect sample.quotes.has(piece) }
    }

    // A last move may give two parts, and each is judged alone.
    for part in unquoted.replace(" inside ", "\n").replace(" out of ", "\n").lines() {
      given = part.upper_ascii().bytes.filter(byte => byte is 'Q' | 'Z')
      expect not given.contains(sample.answer)
    }
  }
}

// Words the last move from the explanation's last row, unless it would give the answer away.
fn last_move_from(row: Str, answer: Str) -> Text? {
  how = row.cut_last('"').1 else row
  (move, parts): (Text, List<Str>) = match how.replace(":", "").words().list() {
    ["anagram", "of", fodder, ..] => ("Rearrange {fodder}.", [fodder])
    [word, "reversed", ..] => ("Reverse {word}.", [word])
    [inner, "inside", outer, ..] => ("Put {inner} inside {outer}.", [inner, outer])
    [whole, "without", removed, ..] if removed != "its" =>
      ("Take {removed} out of {whole}.", [removed, whole])
    else => return none
  }

  if parts.any(part => part.contains(answer)) { none } else { move }
}

test "the last move is the explanation's, and only the closing pattern follows it" (seed: u32) {
  sample = sample_from(seed)
  rows = printed(sample.file(), :explanation)
  expected = last_move_from(rows[rows.size - 2], sample.answer)

  given = printed(sample.file(), :hints(none))
    .filter_map(line => line.cut_text(": ").1.map(hint => "{hint}"))
  moves = given.filter(hint => hint.cut(' ').0 is "Rearrange" | "Reverse" | "Put" | "Take")
  expect moves.first() == expected and moves.size <= 1
  if expected is some(move) {
    expect given.find(move) == given.size - if sample.answer.size > 2 { 2 } else { 1 }
  }
}

// Writes a word with any mix of capitals and accents.
fn respelled(edit rng: Rng, word: Str) -> Text {
  var text = ""
  for letter in word.chars {
    text.add(if rng.below(2) == 0 { "{letter}" } else { "{letter}".upper_ascii() })
    if rng.below(8) == 0 { text.add("\u{301}") }
  }

  text
}

const gaps: List<Text> = [" ", "  ", ", ", "-", "’", "! (", " … ", "\t", "\u{1b}"]

// Returns each word in a new spelling, with a gap before and after it. Word n is at 2n + 1.
fn respelled_pieces(edit rng: Rng, words: Str) -> List<Text> {
  var pieces: List<Text> = [gaps[rng.below(gaps.size)]]
  for word in words.words() {
    pieces += [respelled(edit rng, word), gaps[rng.below(gaps.size)]]
  }

  pieces
}

fn with_quotations_changed(text: Str, change: fn(Str) -> Text) -> Text {
  var pieces = List<Text>()
  for at, piece in text.split('"').list() {
    pieces.push(if at % 2 == 0 { piece } else { change(piece) })
  }

  pieces.join("\"")
}

test "hints quote the clue's text at its first place, however anything is spelled" (seed: u32) {
  sample = sample_from(seed)
  var rng = random.new(seed)
  plain = sample.quotes.join(" ")
  pieces = respelled_pieces(edit rng, plain)
  text = with_quotations_changed(sample.file(), quote => respelled_pieces(edit rng, quote).join(""))
    .replace("clue: {plain}", "clue: {pieces.join("")}")

  expected = with_quotations_changed(printed(sample.file(), :hints(none)).join("\n"), quote => {
    (before, _) = " {plain} ".cut_text(" {quote} ")
    first = before.words().count()
    end = first + quote.words().count()
    pieces[2 * first + 1..2 * end].join("").replace("\t", " ").replace("\u{1b}", "\u{fffd}")
  })

  expect printed(text, :hints(none)).join("\n") == expected
}

test "an explanation of sound workings ends with their answer" (seed: u32) {
  sample = sample_from(seed)
  lines = printed(sample.file(), :explanation)
  expect lines[lines.size - 2].ends_with("= {sample.answer}")
  expect lines.last() == "The answer follows from the clue."
}

type Damage = too_short | too_long | other_answer | misquoted

fn damaged(sample: Sample, damage: Damage) -> Text {
  size = sample.answer.size
  match damage {
    :too_short => sample.file().replace("({size})", "({size - 1})")
    :too_long => sample.file().replace("({size})", "({size},1)")
    :other_answer => Sample { ..sample, answer: "X" + sample.answer[1..] }.file()
    :misquoted => sample.file() + `link: "absent"`
  }
}

test "just the misused words are printed, in any style, beside any fault" (
  seed: u32,
  damage: Damage?,
) {
  var sample = sample_from(seed)
  sample.quotes.insert(Int(seed) % (sample.quotes.size + 1), "spare")
  text = damage.map(kind => damaged(sample, kind)) else sample.file()
  verdict = if damage is none { "The letters work, but" } else { "The answer doesn't follow" }
  for style in [Style.explanation, :hints(none), :hints(1)] {
    lines = printed(text + "\nlink: \"meaning\"", style)
    expect lines.has(`Unused: "spare"`) and lines.has(`Used more than once: "meaning"`)
    expect lines[lines.size - 1].starts_with(verdict)
  }
}

test "every entry that the workings use has to be on the list" (seed: u32) {
  sample = sample_from(seed)
  for entry in sample.entries {
    lines = printed(sample.file().replace(entry, ""), :explanation)
    expect lines.count(line => line.contains("list doesn't give")) == 1
    expect lines.last() == "The answer doesn't follow from these workings."
  }
}

test "no other kind of entry will do for a homophone" (seed: u32) {
  sample = sample_from(seed)
  if sample.homophones.is_empty() { return }
  for label in ["synonym:", "abbreviation:"] {
    lines = printed(sample.file().replace("homophone:", label), :explanation)
    expect lines.count(line => line.contains("has no entry that pairs")) == 1
    expect lines.last() == "The answer doesn't follow from these workings."
  }
}

test "an all-in-one clue is reported like any other, apart from its definition" (
  seed: u32,
  damage: Damage?,
  misuses_words: Bool,
) {
  var sample = sample_from(seed)
  if misuses_words { sample.quotes.push("spare") }
  var ordinary = damage.map(kind => damaged(sample, kind)) else sample.file()
  if misuses_words { ordinary.add("\nlink: \"meaning\"") }
  all_in_one = ordinary.replace("definition:", "kind: all-in-one\nlink:")

  expect printed(all_in_one, :hints(none)) == printed(ordinary, :hints(none)).map(
    line => line.replace(
      `Look for the definition in "meaning".`,
      "The whole clue is the definition, and the wordplay too.",
    )
  )

  lines = printed(all_in_one, :explanation)
  expect lines[1] == "Definition: the whole clue"
  expect lines[3..]
    == printed(ordinary, :explanation)[2..].filter(line => not line.starts_with("Link words:"))
  expect lines.has(`Unused: "spare"`) == misuses_words
  expect lines.has(`Used more than once: "meaning"`) == misuses_words
}

// What the word list has for one definition of FAIR, which is written here as WORD.
table Listing  | entry: Str                    | fault_ending: Str? {
  right        | `synonym: "WORD" = OK, FAIR`  | none
  missing      | ""                            | "."
  other_answer | `synonym: "WORD" = FAIRS`     | ", only FAIRS."
  backwards    | `synonym: "fair" = WORD`      | "."
  abbreviation | `abbreviation: "WORD" = FAIR` | "."
  homophone    | `homophone: "WORD" = FAIR`    | "."
}

type Listings = List<Listing> where 2 <= it.size <= 5

test "a double definition is faulted for each synonym that's missing, in the order written" (
  listings: Listings,
) {
  var words = "", details = "", faults = List<Text>()
  for at, listing in listings {
    word = "sense {at}"
    words = "{word}, {words}"
    details.add("definition: \"{word}\"\n{listing.entry.replace("WORD", word)}\n")
    if listing.fault_ending is some(ending) {
      faults.push("The synonym list doesn't give FAIR for \"{word}\"{ending}")
    }
  }

  text = "clue: {words}\nanswer: FAIR\n{details}kind: double definition"
  verdict = conclusion(if faults.is_empty() { :follows } else { :wrong })
  lines = printed(text, :explanation)
  expect lines[2] == "Wordplay: none, only definitions" and lines[3..] == faults + [verdict]
  expect printed(text, :hints(none))[0].starts_with("Hint 1 of 4") == faults.is_empty()
}

test "a double definition's words and quotations are checked, in any style" {
  text = """
    synonym: "just" "blonde" = FAIR
    clue: Just so blonde (4)
    answer: FAIR
    kind: double definition
    definition: "Just" "blonde" "just"
    """
  style = each(Style.explanation, Style.hints(none))
  lines = printed(text, style)
  expect lines.has(`Unused: "so"`) and lines.has(`Used more than once: "Just"`)
  expect lines.last() == conclusion(:words_misused)
  expect printed(text.replace("so blonde", "so"), style).last() == conclusion(:wrong)
}

// Workings that make some letters, with each literal of several words that's a `first` or `last`
// step's own part, in the order written.
data Initials { workings: Text, unsplit: List<Text> = [] }

const one_word: List<Text> = ["big", "Café!", " cafe\u{301} ", "R2D2"]
const several_words: List<Text> = ["big angry dogs", "Big,  Zoo!", "X-ray", "it’s", "B&B"]

fn any_initials(edit rng: Rng, depth: Int, is_own_part: Bool = false) -> Initials {
  several = several_words[rng.below(several_words.size)]
  match rng.below(if depth == 0 { 3 } else { 7 }) {
    0 => Initials { workings: "[literal \"{one_word[rng.below(one_word.size)]}\"]" }
    1 => Initials { workings: "[synonym \"{several}\" = CAT]" }
    2 => Initials {
      workings: "[literal \"{several}\"]",
      unsplit: if is_own_part { [several] } else { [] },
    }
    else => any_step_of_initials(edit rng, depth - 1, "")
  }
}

fn any_step_of_initials(edit rng: Rng, depth: Int, ending: Str) -> Initials {
  (name, count) =
    [("first", 1), ("first", 3), ("last", 2), ("join", 2), ("reverse", 1)][rng.below(5)]
  parts = List.filled_by(count, _ => any_initials(edit rng, depth, name is "first" | "last"))
  Initials {
    workings: "[{name} \"by this\" {parts.map(part => part.workings).join(" ")}{ending}]",
    unsplit: parts.flat_map(part => part.unsplit),
  }
}

fn is_advice(line: Str) -> Bool { line.contains("its own [literal]") }

test "advice on initials is given just for the step that goes wrong, after its fault" (seed: u32) {
  var rng = random.new(seed)
  wrong = any_step_of_initials(edit rng, 2, " = Q")
  (before, after) = (any_initials(edit rng, 2), any_initials(edit rng, 2))
  text = """
    clue: Spare meaning (1)
    answer: ZZ
    definition: "meaning"
    workings: [first "by" {before.workings} {wrong.workings} {after.workings}]
    """
  expected = wrong.unsplit.first_items(1)
    .map(words => "For a letter from each word of \"{words}\", give each word its own [literal].")

  lines = printed(text, :explanation)
  fault = lines.find_where(line => line.ends_with(", but not Q.")) else panic("a step goes wrong")
  expect lines[fault + 1..fault + 1 + expected.size] == expected
  expect lines.count(line => is_advice(line)) == expected.size
  expect not printed(text, :hints(none)).any(line => is_advice(line))
}

test "there's no advice on initials if no step goes wrong" {
  initials = `[first "of" [literal "big angry dogs"]]`
  (workings, verdict) = each(
    ("[join [anagram \"of\" {initials}] {initials}]", Verdict.undecided),
    ("[join {initials} {open_insertions(20)}]", Verdict.undecided),
    (initials.replace("]]", "] = B]"), Verdict.wrong),
  )
  lines = printed(clue_for(workings, "BAD"), :explanation)
  expect lines.last() == conclusion(verdict) and not lines.any(line => is_advice(line))
}
