import ./faults
import ./helpers { open_insertions }
import ./letters { letters_of, spell }
import ./workings { step_from }

// The only homophones in these tests. Some would chain, and AABB is made by an insertion.
const homophones: List<(Text, Text)> = [
  ("AB", "BBA"),
  ("ABA", "AB"),
  ("A", "B"),
  ("B", "AB"),
  ("AB", "AABB"),
  ("BBA", "ABABA"),
]

fn homophone_list() -> WordList {
  var list = WordList()
  for (one, other) in homophones { list.add_homophones(letters_of(one), letters_of(other)) }
  list
}

// Returns the letters of each step, innermost first, or else where the solver got stuck.
fn solved(text: Str, answer: Str) -> Text {
  step = step_from(text)
  worked = solve(step, letters_of(answer), homophone_list()) catch stuck {
    return match stuck {
      :dead_end(dead_end) => "dead end at {dead_end.step.operation.name}"
      :other_answer(letters) => "makes {spell(letters)}"
      :undecided(:unstated(free)) => "unstated {free.operation.name}"
      :undecided(:too_open(open)) => "too open at {open.operation.name}"
    }
  }

  worked.in_order().map(each_step => spell(each_step.letters)).join(" ")
}

test "a reversal inside an insertion" {
  text = `[insert "in" [reverse "back" [literal "on"]] into [synonym "animal" = CAT]]`
  expect solved(text, "CANOT") == "ON NO CAT CANOT"
  expect solved(text, each("NOCAT", "CATNO", "CAONT")) == "dead end at insert"
}

test "a later step decides where an inner insertion goes" {
  inner = `[insert "in" [literal "x"] into [literal "abcd"]]`
  expect solved(`[reverse "up" ` + inner + "]", "DXCBA") == "X ABCD ABCXD DXCBA"
  expect solved(`[delete "no" [literal "bx"] from ` + inner + "]", "ACD") == "BX X ABCD ABXCD ACD"
  expect solved("[join " + inner + inner + "]", "ABCXD AXBCD")
    == "X ABCD ABCXD X ABCD AXBCD ABCXDAXBCD"
}

test "a later step decides which letters an inner deletion takes" {
  text = `[behead "topless" [delete "no" [literal "a"] from [literal "banana"]]]`
  expect solved(text, "ANAN") == "A BANANA BANAN ANAN"
}

test "what a step says that it makes is binding" {
  text = `[reverse "up" [insert "in" [literal "x"] into [literal "abc"] = AXBC]]`
  expect solved(text, "CBXA") == "X ABC AXBC CBXA"
  expect solved(text, "CXBA") == "dead end at reverse"
  expect solved(`[reverse "up" [literal "rats"] = STAR]`, "TSAR") == "makes STAR"
}

test "only the outermost anagram can leave its letters to the answer" {
  expect solved(`[anagram "mad" [literal "rats"]]`, "TSAR") == "RATS TSAR"
  expect solved(`[behead "topless" [anagram "mad" [literal "rats"]]]`, "TAR") == "unstated anagram"
  expect solved(`[behead "topless" [anagram "mad" [literal "rats"] = STAR]]`, "TAR")
    == "RATS STAR TAR"
  expect solved(`[behead "topless" [anagram "mad" [literal "rats"] = TTAR]]`, "TAR")
    == "dead end at anagram"
}

test "workings with too many ways are asked to say more, and can then be solved" {
  count = each(12, 40)
  open = open_insertions(count)
  answer = "ABCDXE".repeat(count)
  expect solved("[join {open}]", answer) == "too open at join"
  expect solved("[join {open.replace("]]", "] = ABCDXE]")}]", answer).ends_with(answer)
}

// The model below works on plain text, and shares nothing with the solver.
table Piece | text: Str {
  a         | "A"
  b         | "B"
  ab        | "AB"
  aba       | "ABA"
  bba       | "BBA"
}

type Choice = odd | even | middle | outer

// One step in building some workings, on a stack of their parts.
type Action =
  | push(Piece)
  | join
  | reverse
  | insert
  | delete
  | behead
  | curtail
  | anagram
  | choose(Choice)
  | homophone(Piece)

type Actions = List<Action> where it.size <= 8
data Model { workings: Text, makes: Set<Text> }

fn piece_model(piece: Piece) -> Model {
  Model { workings: "[literal \"{piece.text}\"]", makes: Set.of(["{piece.text}"]) }
}

fn unary_model(name: Str, part: Model, change: fn(Str) -> Text) -> Model {
  makes = part.makes.map(word => change(word)).filter(word => word != "")
  Model { workings: "[{name} \"x\" {part.workings}]", makes: Set.of(makes) }
}

// Returns no letters if the word is too short.
fn chosen_letters(choice: Choice, word: Str) -> Text {
  if word.size < 2 or word.size < 3 and choice is :middle | :outer { return "" }

  var chosen = ""
  for number in 1..=word.size {
    (before, after) = (number - 1, word.size - number)
    is_chosen = match choice {
      :odd => number % 2 == 1
      :even => number % 2 == 0
      :middle => (before - after).abs() <= 1
      :outer => before == 0 or after == 0
    }

    if is_chosen { chosen.add(word[before..number]) }
  }

  chosen
}

fn sorted_letters(word: Str) -> Text { word.bytes.sorted().utf8_lossy() }

// The words that the part can make, which have the letters of `made` in another order.
fn fodder_for(made: Str, part: Model) -> List<Text> {
  part.makes.keys().filter(word => word != made and sorted_letters(word) == sorted_letters(made))
}

// Sorts the letters of the last word that the part can make, or reverses them if they're sorted
// already. That moves none if they're all alike.
fn anagram_model(part: Model) -> Model {
  word = part.makes.keys().last() else return part
  made = if word.bytes.is_sorted() {
    word.bytes.reversed().utf8_lossy()
  } else {
    sorted_letters(word)
  }

  makes: List<Text> = if fodder_for(made, part).is_empty() { [] } else { [made] }
  Model { workings: "[anagram \"x\" {part.workings} = {made}]", makes: Set.of(makes) }
}

fn homophone_model(part: Model, made: Str) -> Model {
  is_listed = homophones.any(
    ((one, other)) => one == made and part.makes.has(other) or other == made and part.makes.has(one)
  )
  makes: List<Text> = if is_listed { [made] } else { [] }
  Model { workings: "[homophone \"x\" {part.workings} = {made}]", makes: Set.of(makes) }
}

// `change` says what the step can make by cutting the second part into `left` and `right`.
fn binary_model(
  name: Str,
  keyword: Str,
  first: Model,
  second: Model,
  change: fn(Str, Str, Str) -> Text?,
) -> Model {
  var makes = Set<Text>()
  for one in first.makes {
    for other in second.makes {
      for at in 0..=other.size {
        if change(one, other[..at], other[at..]) is some(made) and made != "" {
          _ = makes.add(made)
        }
      }
    }
  }

  Model { workings: "[{name} \"x\" {first.workings} {keyword} {second.workings}]", makes }
}

// Runs the actions on a stack of models, where a missing part is the piece AB.
fn model_of(actions: [Action]) -> Model {
  var stack = List<Model>()
  for action in actions {
    if action is :push(piece) {
      stack.push(piece_model(piece))
      continue
    }

    top = stack.pop() else piece_model(:ab)
    below = if action is :join | :insert | :delete { stack.pop() } else { none }
    stack.push(apply(action, below else piece_model(:ab), top))
  }

  stack.pop() else piece_model(:ab)
}

fn apply(action: Action, below: Model, top: Model) -> Model {
  match action {
    :push(piece) => piece_model(piece)
    :reverse => unary_model("reverse", top, word => word.bytes.reversed().utf8_lossy())
    :behead => unary_model("behead", top, word => word[1..])
    :curtail => unary_model("curtail", top, word => word[..word.size - 1])
    :anagram => anagram_model(top)
    :homophone(piece) => homophone_model(top, piece.text)
    :choose(choice) => unary_model(choice.name, top, word => chosen_letters(choice, word))
    :join => binary_model("join", "", below, top, (one, left, right) => "{one}{left}{right}")
    :insert => binary_model(
      "insert",
      "into",
      below,
      top,
      (one, left, right) => if left != "" and right != "" { "{left}{one}{right}" } else { none },
    )
    :delete => binary_model(
      "delete",
      "from",
      below,
      top,
      (one, left, right) => right.strip_prefix(one).map(rest => "{left}{rest}"),
    )
  }
}

test "accepts just the answers that a plain model can make" (actions: Actions) {
  model = model_of(actions)
  for made in model.makes.keys().first_items(10) {
    // Each rotation is a near miss, unless the model makes it too.
    for at in 0..made.size {
      answer = made[at..] + made[..at]
      expect solved(model.workings, answer).ends_with(answer) == model.makes.has(answer)
    }
  }

  if model.makes.is_empty() { expect solved(model.workings, "A").starts_with("dead end") }
}

// How a step turns out: the way of making its part that it uses, or else its fault.
type Outcome = made_from(Text) | fault(Text)

// Solves a step that says that it turns `part` into `made`, by itself or inside another step.
fn outcome_of(name: Str, part: Model, made: Str, is_inner: Bool) -> Outcome {
  text = "[{name} \"x\" {part.workings} = {made}]"
  step = step_from(if is_inner { "[first \"y\" {text}]" } else { text })
  answer = letters_of(if is_inner { made[..1] } else { made })
  worked = solve(step, answer, homophone_list()) catch stuck {
    return :fault(faults.describe(:stuck(stuck), answer))
  }

  inputs = if is_inner { worked.parts[0].inputs() } else { worked.inputs() }
  :made_from(spell(inputs[0]))
}

test "an anagram needs some way of making its part that it changes, at any depth" (
  actions: Actions,
  is_inner: Bool,
) {
  part = model_of(actions)
  for word in part.makes.keys().first_items(10) {
    for made in [word, sorted_letters(word), word[1..] + "A"] {
      fodder = fodder_for(made, part)
      match outcome_of("anagram", part, made, is_inner) {
        :made_from(way) => expect fodder.has(way)
        :fault(fault) => {
          expect fodder.is_empty()
          if part.makes.has(made) {
            expect fault == "The anagram at \"x\" moves no letter of {made}."
          } else {
            expect fault.starts_with("The anagram at \"x\" can't turn ")
          }
        }
      }
    }
  }
}

test "a hidden word needs some way of making its part that has more to it, at any depth" (
  actions: Actions,
  is_inner: Bool,
) {
  part = model_of(actions)
  for word in part.makes.keys().first_items(10) {
    for made in [word, word[1..], word[..word.size - 1], word[1..] + "A", word + "A"] {
      if made == "" { continue }

      is_hidden = part.makes.any(way => way != made and way.contains(made))
      match outcome_of("hidden", part, made, is_inner) {
        :made_from(_) => expect is_hidden
        :fault(fault) => {
          expect not is_hidden
          if part.makes.has(made) {
            expect fault == "The hidden word at \"x\" leaves out no letter of {made}."
          } else {
            expect fault.starts_with("The hidden word at \"x\" can't find {made}, in one piece")
          }
        }
      }
    }
  }
}

test "a homophone shows the way of making its part that the list pairs, at any depth" {
  part = `[insert "in" [literal "ba"] into [literal "aba"]]`
  expect solved("[homophone \"x\" {part}]", "BBA") == "BA ABA ABABA BBA"

  // This makes BAA before it makes ABA.
  later = `[delete "no" [literal "a"] from [literal "abaa"]]`
  expect solved("[homophone \"x\" {later}]", "AB") == "A ABAA ABA AB"
  expect solved("[reverse \"up\" [homophone \"x\" {later} = AB]]", "BA") == "A ABAA ABA AB BA"
  expect solved("[homophone \"x\" {later}]", each("BBA", "ABA")) == "dead end at homophone"
}

test "a homophone needs some way of making its part that the list pairs" (actions: Actions) {
  part = model_of(actions)
  for piece in Piece.all {
    model = homophone_model(part, piece.text)
    expect solved(model.workings, piece.text).starts_with("dead end") == model.makes.is_empty()
  }
}

// The kinds of step whose letters can't be worked out.
type Unknown = synonym | anagram | hidden | homophone | too_many_ways

table unknown_step(unknown: Unknown) -> Text {
  :synonym       => `[synonym "x"]`
  :anagram       => `[anagram "x" [literal "ab"]]`
  :hidden        => `[hidden "x" [literal "ab"]]`
  :homophone     => `[homophone "x" [literal "ab"]]`
  :too_many_ways => "[join {open_insertions(12)}]"
}

// Where some workings can be, in relation to an unknown step.
type Setting = after(Unknown) | before(Unknown) | in_stated_join(Unknown) | in_anagram
type Settings = List<Setting> where it.size <= 3

fn set_in(setting: Setting, workings: Str) -> Text {
  match setting {
    :after(unknown) => "[join {unknown_step(unknown)} {workings}]"
    :before(unknown) => "[insert \"x\" {workings} into {unknown_step(unknown)}]"
    :in_stated_join(unknown) => "[join {unknown_step(unknown)} {workings} = AB]"
    :in_anagram => "[anagram \"x\" {workings}]"
  }
}

test "a step that goes wrong is found, wherever the unknown steps are" (
  actions: Actions,
  below: Unknown?,
  settings: Settings,
  is_wrong: Bool,
) {
  model = model_of(actions)
  made = model.makes.keys().first() else return

  // If the unknown step is below the one that's checked, a step between them states its letters.
  part = below.map(unknown => "[join {unknown_step(unknown)} {model.workings} = {made}]")
    else model.workings
  letters = if is_wrong { made + "X" } else { made }
  longer = "[join [literal \"z\"] [reverse \"x\" [reverse \"x\" {part}]]]"
  var text = "[hidden \"x\" {longer} = {letters}]"
  for setting in settings { text = set_in(setting, text) }

  outcome = solved("[join {text} {unknown_step(:synonym)}]", "AB")
  if is_wrong {
    expect outcome == "dead end at hidden"
  } else {
    expect outcome.starts_with("unstated") or outcome == "too open at join"
  }
}

test "workings that state another answer are wrong, whatever step is unknown" (unknown: Unknown) {
  expect solved("[reverse \"x\" {unknown_step(unknown)} = TAC]", "GOD") == "makes TAC"
}
