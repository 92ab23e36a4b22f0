// The operations of wordplay, and the letters that each can make from the letters of its parts.
import ./letters { Letters, find_run, has_run, is_anagram }

// With a free operation, the letters are the writer's choice, so they're checked and not worked
// out.
pub table Operation | is_free: Bool | noun: Str {
  literal           | true          | "literal"
  synonym           | true          | "synonym"
  abbreviation      | true          | "abbreviation"
  anagram           | true          | "anagram"
  join              | false         | "join"
  reverse           | false         | "reversal"
  insert            | false         | "insertion"
  delete            | false         | "deletion"
  behead            | false         | "beheading"
  curtail           | false         | "curtailment"
  hidden            | true          | "hidden word"
  first             | false         | "choice of first letters"
  last              | false         | "choice of last letters"
  homophone         | true          | "homophone"
  odd               | false         | "choice of odd letters"
  even              | false         | "choice of even letters"
  middle            | false         | "choice of middle letters"
  outer             | false         | "choice of outer letters"
}

// Whether it takes its letters from the clue or the word list, and not from other steps.
pub fn Operation.is_source(self) -> Bool { self is :literal | :synonym | :abbreviation }

// The fewest letters that a part needs, if the operation chooses from it by their positions.
pub table fewest_to_choose_from(operation: Operation) -> Int? {
  :odd or :even     => 2
  :middle or :outer => 3
  else              => none
}

// The rules of wordplay: whether an operation can turn `inputs` into `made`. A source has no
// inputs, and its letters are checked against the clue or the word list instead. Only the word list
// can say what a homophone's input sounds like, so the solver checks that.
pub spec fn follows(operation: Operation, inputs: [Letters], made: [Char]) -> Bool {
  made.size > 0 and match operation {
    :literal | :synonym | :abbreviation => inputs.size == 0
    :anagram => inputs is [fodder] and has_same_letters(fodder, made) and made != fodder
    :join => made == inputs.flat_map(input => input)
    :reverse => inputs is [word] and made == word.reversed()
    :insert => inputs is [inner, outer] and is_insertion(inner, outer, made)
    :delete => inputs is [removed, whole] and is_deletion(removed, whole, made)
    :behead => inputs is [word] and word.size > 0 and made == word[1..]
    :curtail => inputs is [word] and word.size > 0 and made == word[..word.size - 1]
    :hidden => inputs is [text] and has_run(text, made) and made != text
    :first => made.size == inputs.size and every at, word in inputs { word.first() == made[at] }
    :last => made.size == inputs.size and every at, word in inputs { word.last() == made[at] }
    :homophone => inputs.size == 1
    :odd => inputs is [word] and word.size >= 2 and is_every_other(word, made)
    :even => inputs is [word] and word.size >= 2 and is_every_other(word[1..], made)
    :middle => inputs is [word] and word.size >= 3 and is_middle(word, made)
    :outer => inputs is [word] and word.size >= 3 and made == word[..1] + word[word.size - 1..]
  }
}

pub spec fn has_same_letters(fodder: [Char], made: [Char]) -> Bool {
  every letter: Char { fodder.count_of(letter) == made.count_of(letter) }
}

// At least one of the container's letters is on each side.
pub spec fn is_insertion(inner: [Char], outer: [Char], made: [Char]) -> Bool {
  any at in 1..outer.size { made == outer[..at] + inner + outer[at..] }
}

pub spec fn is_deletion(removed: [Char], whole: [Char], made: [Char]) -> Bool {
  any at in 0..=whole.size - removed.size {
    whole[at..at + removed.size] == removed and made == whole[..at] + whole[at + removed.size..]
  }
}

// The first letter, the third and so on, as far as the word goes.
pub spec fn is_every_other(word: [Char], made: [Char]) -> Bool {
  word.size <= 2 * made.size <= word.size + 1
    and every at, letter in made { word[2 * at] == letter }
}

// One letter or two, with as many of the word's letters before them as after.
pub spec fn is_middle(word: [Char], made: [Char]) -> Bool {
  made.size <= 2 and any margin in 0..word.size {
    margin + made.size + margin == word.size and made == word[margin..margin + made.size]
  }
}

pub spec fn letter_count(inputs: [Letters]) -> Int { inputs.sum(input => input.size) }

// Only an insertion or a deletion has a choice of positions.
pub spec fn most_results(operation: Operation, letters: Int) -> Int {
  if operation is :insert | :delete { letters } else { 1 }
}

pub proof fn adds_no_letters(operation: Operation, inputs: [Letters], made: [Char]) {
  require follows(operation, inputs, made)
  claim operation.is_free or made.size <= letter_count(inputs)

  joining_keeps_letters(inputs)
}

// A hidden word or a choice of letters can't bring in a letter, or pass off its whole part as one.
pub proof fn choosing_only_drops_letters(operation: Operation, word: Letters, made: [Char]) {
  require operation is :hidden | :odd | :even | :middle | :outer, follows(operation, [word], made)
  claim made.size < word.size and every letter in made { word.has(letter) }
}

proof fn joining_keeps_letters(inputs: [Letters]) {
  claim inputs.flat_map(input => input).size == letter_count(inputs)

  if inputs.size > 0 { joining_keeps_letters(inputs[..inputs.size - 1]) }
}

// Returns all that an operation can make from `inputs`, or only `wanted` if that's given. A free
// operation makes nothing until it's told what is wanted.
pub fn results(operation: Operation, inputs: [Letters], wanted: Letters?) -> List<Letters> {
  claim every made in result {
    follows(operation, inputs, made) and (wanted is none or wanted == made)
  }

  // Nothing that the rules allow is missed.
  claim every made: Letters {
    if follows(operation, inputs, made)
        and (wanted == made or wanted is none and not operation.is_free) {
      result.has(made)
    }
  }

  claim inputs.has([]) or result.size <= most_results(operation, letter_count(inputs))

  candidates(operation, inputs, wanted)
    .filter(made => not made.is_empty() and (wanted is none or wanted == made))
}

fn candidates(operation: Operation, inputs: [Letters], wanted: Letters?) -> List<Letters> {
  if fewest_to_choose_from(operation) is some(fewest) and inputs.any(word => word.size < fewest) {
    return []
  }

  match (operation, inputs, wanted) {
    (:literal | :synonym | :abbreviation, [], some(made)) => [made]
    (:anagram, [fodder], some(made)) if made != fodder and is_anagram(fodder, made) => [made]
    (:join, _, _) => [inputs.flat_map(input => input)]
    (:reverse, [word], _) => [word.reversed()]
    (:insert, [inner, outer], _) => insertions(inner, outer)
    (:delete, [removed, whole], _) => deletions(removed, whole)
    (:behead, [word], _) if word.size > 0 => [copy word[1..]]
    (:curtail, [word], _) if word.size > 0 => [copy word[..word.size - 1]]
    (:hidden, [text], some(made)) if made != text and find_run(text, made) is not none => [made]
    (:first, _, _) if not inputs.has([]) => [inputs.map(word => word[0])]
    (:last, _, _) if not inputs.has([]) => [inputs.map(word => word[word.size - 1])]
    (:homophone, [_], some(made)) => [made]
    (:odd, [word], _) => [List.filled_by((word.size + 1) / 2, at => word[2 * at])]
    (:even, [word], _) => [List.filled_by(word.size / 2, at => word[2 * at + 1])]
    (:middle, [word], _) => [copy word[(word.size - 1) / 2..word.size / 2 + 1]]
    (:outer, [word], _) => [[word[0], word[word.size - 1]]]
    else => []
  }
}

// Returns the result for each position inside `outer`, from left to right.
fn insertions(inner: [Char], outer: [Char]) -> List<Letters> {
  claim every made: Letters { result.has(made) == is_insertion(inner, outer, made) }

  var found = List<Letters>()
  for at in 1..outer.size { found.push(outer[..at] + inner + outer[at..]) }
  found
}

// Returns the result for each place where `removed` appears in `whole`, from left to right.
fn deletions(removed: [Char], whole: [Char]) -> List<Letters> {
  claim every made: Letters { result.has(made) == is_deletion(removed, whole, made) }

  var found = List<Letters>()
  for at in 0..=whole.size - removed.size {
    end = at + removed.size
    if whole[at..end] == removed { found.push(whole[..at] + whole[end..]) }
  }

  found
}
