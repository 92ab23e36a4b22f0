// Makes up clues whose workings hold, with every kind of step. It shares nothing with the checker.
//
// Their only letters are Q and Z, which a hint's own wording never has. With so few, words repeat
// and pieces often contain the answer.
import random { Rng }

pub data Sample {
  workings: Text,
  answer: Text,
  quotes: List<Text>,
  entries: List<Text> = [],     // the lines of the word list that it needs
  homophones: List<Text> = [],  // more of those lines, which may repeat a pair
}

pub fn sample_from(seed: u32) -> Sample {
  var rng = random.new(seed)
  var sample = any_step(edit rng, "w", 3)
  sample.quotes.push("meaning")
  rng.shuffle(edit sample.quotes)
  sample
}

pub fn Sample.file(self) -> Text {
  """
    {(@entries + @homophones).join("\n")}
    clue: {@quotes.join(" ")} ({@answer.size})
    answer: {@answer}
    definition: "meaning"
    workings: {@workings}

    """
}

// `word` is a clue word that no other step quotes.
fn any_step(edit rng: Rng, word: Str, depth: Int) -> Sample {
  if depth == 0 or rng.below(5) == 0 { return any_source(edit rng, word) }

  part = any_step(edit rng, "{word}1", depth - 1)
  letters = part.answer
  size = letters.size
  at = rng.below(size)
  rotated = letters[at..] + letters[..at]
  run = letters[at / 2..at + 1]
  match rng.below(14) {
    0 => around("reverse", word, part, letters.bytes.reversed().utf8_lossy())
    1 if rotated != letters => stating(around("anagram", word, part, rotated))
    2 if run != letters => stating(around("hidden", word, part, run))
    3 if size > 1 => around("behead", word, part, letters[1..])
    4 if size > 1 => around("curtail", word, part, letters[..size - 1])
    5 if at % 2 == 0 => around("first", word, part, letters[..1])
    5 => around("last", word, part, letters[size - 1..])
    6 if size > 1 => {
      parts = pair(literal(letters[at..at + 1]), "from", part)
      around("delete", word, parts, letters[..at] + letters[at + 1..])
    }
    7 if size > 1 => around("odd", word, part, every_other(letters))
    8 if size > 1 => around("even", word, part, every_other(letters[1..]))
    9 if size > 2 => around("middle", word, part, middle_of(letters))
    10 if size > 2 => around("outer", word, part, letters[..1] + letters[size - 1..])
    11 => homophone(word, part, letters[at..] + "Z")
    else => {
      other = any_step(edit rng, "{word}2", depth - 1)
      if at == 0 {
        return around("join", word, pair(other, "", part), other.answer + letters)
      }

      around(
        "insert",
        word,
        pair(other, "into", part),
        letters[..at] + other.answer + letters[at..],
      )
    }
  }
}

fn homophone(word: Str, part: Sample, made: Str) -> Sample {
  var step = stating(around("homophone", word, part, made))
  step.homophones.push("homophone: \"{made}\" = {part.answer}")
  step
}

fn every_other(letters: Str) -> Text {
  if letters.size <= 2 { letters[..1] } else { letters[..1] + every_other(letters[2..]) }
}

fn middle_of(letters: Str) -> Text {
  if letters.size <= 2 { letters } else { middle_of(letters[1..letters.size - 1]) }
}

fn any_source(edit rng: Rng, word: Str) -> Sample {
  var letters = ""
  for _ in 0..=rng.below(3) {
    letters.add(if rng.below(2) == 0 { "Q" } else { "Z" })
  }

  if rng.below(2) == 0 { return literal(letters) }

  kind = if rng.below(2) == 0 { "synonym" } else { "abbreviation" }
  entry = "\"the {word}\" = {letters}"
  Sample {
    workings: "[{kind} {entry}]",
    answer: letters,
    quotes: ["the {word}"],
    entries: ["{kind}: {entry}"],
  }
}

fn literal(letters: Str) -> Sample {
  word = letters.lower_ascii()
  Sample { workings: "[literal \"{word}\"]", answer: letters, quotes: [word] }
}

// Every indicator is in two pieces.
fn around(name: Str, word: Str, parts: Sample, answer: Str) -> Sample {
  workings = "[{name} \"put\" \"{word}\" {parts.workings}]"
  Sample { ..parts, workings, answer, quotes: parts.quotes + ["put", "{word}"] }
}

fn stating(step: Sample) -> Sample {
  Sample { ..step, workings: "{step.workings.trim_suffix("]")} = {step.answer}]" }
}

fn pair(first: Sample, keyword: Str, second: Sample) -> Sample {
  Sample {
    workings: "{first.workings} {keyword} {second.workings}",
    answer: "",
    quotes: first.quotes + second.quotes,
    entries: first.entries + second.entries,
    homophones: first.homophones + second.homophones,
  }
}
