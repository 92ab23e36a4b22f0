import ./helpers { carpet, checked }

fn findings_with(old_text: Str, new_text: Str) -> Findings {
  expect carpet.contains(old_text)
  checked(carpet.replace(old_text, new_text)).1
}

test "workings that hold are accepted" {
  (_, findings) = checked(carpet)
  expect findings.verdict() == :follows
  expect findings.worked?.letters == letters_of("CARPET")
}

test "a synonym or an abbreviation has to be on its own list, with those letters" {
  findings = each(
    findings_with(`synonym: "animal" = CAT`, ""),
    findings_with(`synonym: "animal" = CAT`, `synonym: "animal" = DOG`),
    findings_with(`synonym: "animal" = CAT`, `synonym: "cat" = ANIMAL`),
    findings_with(`synonym: "animal" = CAT`, `abbreviation: "animal" = CAT`),
    findings_with(`abbreviation: "right"`, `synonym: "right"`),
  )
  expect findings.faults is [:unsupported(_)] and findings.verdict() == :wrong
}

test "an outermost synonym is looked up with the answer" {
  text = "clue: Pitch sailor\nanswer: TAR\ndefinition: \"Pitch\"\nworkings: [synonym \"sailor\"]\n"
  expect checked(text).1.verdict() == :wrong
  expect checked(text + `synonym: "sailor" = TAR`).1.verdict() == :follows
}

test "an entry has to be for the whole quotation, and give all of its letters" {
  entry = each(
    `"animal's" = CAT`,
    `"big animal" = CAT`,
    `"animal" = CATS`,
    `"animal" = CA`,
    `"animal" = ACT`,
  )
  expect findings_with(`synonym: "animal" = CAT`, "synonym: {entry}").faults is [:unsupported(_)]
}

test "any of an entry's words and letters will do" {
  entry = each(`"animal" = DOG, CAT`, `"pet" "ANIMAL!" = c-at, dog`)
  expect findings_with(`synonym: "animal" = CAT`, "synonym: {entry}").verdict() == :follows
}

test "a literal can't claim other letters" {
  findings = findings_with(`[abbreviation "Right" = R]`, `[literal "Right" = R]`)
  expect findings.faults is [:unsupported(_)]
}

test "the answer has to be as long as the clue says" {
  expect findings_with("(6)", "(2,5)").faults == [:wrong_length(7)]
  expect findings_with("(6)", "(5)").faults == [:wrong_length(5)]
  expect findings_with("(6)", each("(0)", "(2-3)", "(7)")).verdict() == :wrong
  expect findings_with("(6)", each("(3,3)", "")).verdict() == :follows
}

test "a quotation has to be in the clue" {
  findings = findings_with(`insert "in"`, `insert "inside"`)
  expect findings.faults == [:misquoted(Phrase("inside"))] and findings.coverage.unused == [2]
}

// Each kind of line that can have several quotations has two.
const in_pieces = """
  clue: Put a in ct for this pet, or feline (3)
  answer: CAT
  definition: "pet" "feline"
  link: "for this" "or"
  workings: [insert "Put" "in" [literal "a"] into [literal "ct"]]
  """

test "every piece of a definition, a link or an indicator counts" {
  expect checked(in_pieces).1.verdict() == :follows
  expect checked(in_pieces.replace(` "feline"`, "\ndefinition: \"feline\"")).1.verdict() == :follows
  expect checked(in_pieces.replace(` "or"`, "\nlink: \"or\"")).1.verdict() == :follows

  (word, at) = each(("Put", 0), ("in", 2), ("pet", 6), ("or", 7), ("feline", 8))
  quote = "\"{word}\""
  (_, left_out) = checked(in_pieces.replace(quote, ""))
  expect left_out.coverage == Coverage { unused: [at], reused: [] }

  (_, repeated) = checked(in_pieces.replace(quote, "{quote} {quote}"))
  expect repeated.coverage == Coverage { unused: [], reused: [at] }

  (_, invented) = checked(in_pieces.replace(quote, "{quote} \"zebra\""))
  expect invented.faults == [:misquoted(Phrase("zebra"))] and invented.verdict() == :wrong
}

test "a step that doesn't say what it makes leaves the clue undecided" {
  expect findings_with(`"animal" = CAT]`, `"animal"]`).verdict() == :undecided
}

test "a clue with another fault is wrong, even if its letters are undecided" {
  open = carpet.replace(`"animal" = CAT]`, `"animal"]`)
  (old_text, new_text) = each(("(6)", "(5)"), (`"rug"`, `"mat"`), ("PE, PT", "PT"))
  expect checked(open.replace(old_text, new_text)).1.verdict() == :wrong
}

test "a bad anagram is wrong, even after a step that doesn't say what it makes" {
  (_, findings) = checked("""
    clue: Pet broke tool thing
    answer: CATTOLL
    definition: "thing"
    workings: [join [synonym "Pet"] [anagram "broke" [literal "tool"] = TOLL]]
    """)
  expect findings.verdict() == :wrong and findings.faults is [:stuck(:dead_end(_))]
}

test "unused and reused words are found, whatever else is wrong" {
  misused = carpet.replace(`link: "'s"`, `link: "in"`)
  expect checked(misused).1.verdict() == :words_misused

  (old_text, new_text) = each(
    ("", ""),
    ("answer: CARPET", "answer: RPECAT"),
    (`synonym: "animal" = CAT`, ""),
    (`"animal" = CAT]`, `"animal"]`),
    ("(6)", "(7)"),
  )
  expect checked(misused.replace(old_text, new_text)).1.coverage
    == Coverage { unused: [4], reused: [2] }
}

test "an anagram holds however its words are accented" {
  (word, answer) = each(("Søren", "SNORE"), ("Łódź", "ZOLD"), ("œil", "LEOI"), ("itʼs", "SIT"))
  text = """
    clue: {word} upset thing
    answer: {answer}
    definition: "thing"
    workings: [anagram "upset" [literal "{word}"]]
    """
  expect checked(text).1.verdict() == :follows
}

test "a pasted length isn't blamed as unused words, and is still checked" {
  separator = each(",\u{a0}", "\u{2011}")
  expect findings_with("(6)", "(3{separator}3)").verdict() == :follows
  expect findings_with("(6)", "(3{separator}4)").faults == [:wrong_length(7)]
}

test "a symbol inside a literal counts as used, though it gives no letters" {
  text = """
    clue: Pellet from B&B (2)
    answer: BB
    definition: "Pellet"
    link: "from"
    workings: [literal "B&B"]
    """
  expect checked(text).1.verdict() == :follows
}
