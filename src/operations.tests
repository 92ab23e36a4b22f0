import ./letters { letters_of, spell }

// Returns what an operation makes of the words in `inputs`, with a space between the results.
fn made_by(operation: Operation, inputs: Str, wanted: Str? = none) -> Text {
  made = results(operation, inputs.words().map(letters_of), wanted.map(letters_of))
  made.map(letters => spell(letters)).join(" ")
}

test "an insertion is tried at every position inside, and at neither end" {
  expect made_by(:insert, "X ABCD") == "AXBCD ABXCD ABCXD"
  expect made_by(:insert, "X ABCD", "ABCXD") == "ABCXD"
  expect made_by(:insert, "X ABCD", each("XABCD", "ABCDX")) == ""
  expect made_by(:insert, "X A") == ""
}

test "an insertion that only looks as if it's at an end is accepted" {
  expect made_by(:insert, "L LAMA", "LLAMA") == "LLAMA"
}

test "a deletion takes one unbroken run, from any place where it appears" {
  expect made_by(:delete, "A BANANA") == "BNANA BANNA BANAN"
  expect made_by(:delete, "ST STAR") == "AR"
  expect made_by(:delete, each("SR STAR", "STARS STAR")) == ""
}

test "a step has to leave at least one letter" {
  expect made_by(:delete, "STAR STAR") == ""
  expect made_by(each(Operation.behead, Operation.curtail), "A") == ""
}

test "operations with only one result" {
  expect made_by(:join, "CAR P ET") == "CARPET"
  expect made_by(:reverse, "STRESSED") == "DESSERTS"
  expect made_by(:behead, "STAR") == "TAR"
  expect made_by(:curtail, "START") == "STAR"
  expect made_by(:reverse, "STAR", "TSAR") == ""
}

test "a free operation is checked against the letters that are wanted" {
  expect made_by(:anagram, "TOOL", "LOOT") == "LOOT"
  expect made_by(:anagram, "TOOL", "TOLL") == ""
  expect made_by(:anagram, "TOOL") == ""
  expect made_by(:synonym, "", "TAR") == "TAR"
}

test "a hidden word is one unbroken run" {
  run = each("CHOC", "LATER", "RABBIT")
  expect made_by(:hidden, "CHOCOLATERABBIT", run) == run
  expect made_by(:hidden, "CHOCOLATERABBIT", each("COAT", "RETAL")) == ""
}

test "first and last take one letter from each part" {
  expect made_by(:first, "BIG ANGRY DOG") == "BAD"
  expect made_by(:last, "BIG ANGRY DOG") == "GYG"
}

test "letters are chosen by their positions, from a part that's long enough" {
  (word, odd, even, middle, outer) = each(
    ("A", "", "", "", ""),
    ("AB", "A", "B", "", ""),
    ("ABC", "AC", "B", "B", "AC"),
    ("ABCD", "AC", "BD", "BC", "AD"),
    ("ABCDE", "ACE", "BD", "C", "AE"),
    ("ABCDEF", "ACE", "BDF", "CD", "AF"),
  )
  expect made_by(:odd, word) == odd and made_by(:even, word) == even
  expect made_by(:middle, word) == middle and made_by(:outer, word) == outer
}
