// Hints for a clue whose workings hold, from the gentlest to the strongest.
import ./coverage { first_place, says }
import ./letters { Letters, find_run, has_run, spell }
import ./operations { Operation, has_same_letters, is_deletion, is_insertion }
import ./phrases { Phrase, keys_in }
import ./puzzle { Clue }
import ./rules { is_verbatim }
import ./solver { Worked, has_quote, inputs_from }
import ./wording { quoted, series }

pub type Hint =
  | definition(List<Phrase>)
  | whole_clue  // It's the definition, and the wordplay too.
  | no_wordplay
  | devices(List<Operation>)  // the kinds of wordplay, without saying where they are
  | indicator(List<Phrase>, Operation)
  | source(List<Phrase>, Operation, Int)  // with the number of letters that it gives
  | piece(List<Phrase>, Letters)          // what one step makes
  | last_move(Move)                       // what to do with the pieces
  | pattern(List<Char?>)                  // some of the answer's letters, in their places

// What the outermost step does with the letters that its parts make.
pub type Move =
  | rearrange(Letters)
  | reverse(Letters)
  | put_inside(inner: Letters, outer: Letters)
  | take_out(removed: Letters, whole: Letters)

// Whether a hint gives no letters that contain the answer, and leaves a square blank. The words
// that it quotes may well contain it, as "start" does STAR.
pub spec fn keeps_back(hint: Hint, answer: [Char]) -> Bool {
  match hint {
    :definition(_)
      | :whole_clue
      | :no_wordplay
      | :devices(_)
      | :indicator(_, _)
      | :source(_, _, _) => true
    :piece(_, letters) | :last_move(:rearrange(letters) | :reverse(letters)) =>
      not has_run(letters, answer)
    :last_move(:put_inside(first, second) | :take_out(first, second)) =>
      not has_run(first, answer) and not has_run(second, answer)
    :pattern(squares) => squares.size == answer.size and squares.has(none)
  }
}

// Whether doing what a move says, with the letters that it gives, can make the answer.
pub spec fn can_make(move: Move, answer: [Char]) -> Bool {
  match move {
    :rearrange(fodder) => has_same_letters(fodder, answer) and fodder != answer
    :reverse(word) => word.reversed() == answer
    :put_inside(inner, outer) => is_insertion(inner, outer, answer)
    :take_out(removed, whole) => is_deletion(removed, whole, answer)
  }
}

// Whether a move is the one that this step makes, with the letters of its own parts.
pub spec fn is_move_of(move: Move, step: Worked) -> Bool {
  inputs = inputs_from(step.parts)
  match move {
    :rearrange(fodder) => step.operation == :anagram and inputs == [fodder]
    :reverse(word) => step.operation == :reverse and inputs == [word]
    :put_inside(inner, outer) => step.operation == :insert and inputs == [inner, outer]
    :take_out(removed, whole) => step.operation == :delete and inputs == [removed, whole]
  }
}

pub spec fn quoted_by(hint: Hint) -> [Phrase] {
  match hint {
    :definition(quotes) | :indicator(quotes, _) | :source(quotes, _, _) | :piece(quotes, _) =>
      quotes
    :whole_clue | :no_wordplay | :devices(_) | :last_move(_) | :pattern(_) => []
  }
}

pub spec fn may_quote(quote: Phrase, clue: Clue, worked: Worked?) -> Bool {
  clue.definitions.has(quote) or worked is some(outermost) and has_quote(outermost, quote)
}

// Whether a hint quotes nothing but the clue's own text for the definitions and what the steps
// quote, and any pattern has a square for each letter.
pub spec fn is_about(hint: Hint, clue: Clue, worked: Worked?) -> Bool {
  if hint is :pattern(squares) { return squares.size == clue.answer.size }
  every quote in quoted_by(hint) {
    is_verbatim(quote, clue.phrase) and any written: Phrase {
      may_quote(written, clue, worked) and keys_in(written) == keys_in(quote)
    }
  }
}

// Whether a hint is neither a pattern nor a last move, and quotes nothing but the clue's own text
// for these quotations.
spec fn is_about_quotes(hint: Hint, quotes: [Phrase], clue: Phrase) -> Bool {
  hint is not :pattern(_) | :last_move(_) and every quote in quoted_by(hint) {
    is_verbatim(quote, clue) and any written in quotes { keys_in(written) == keys_in(quote) }
  }
}

spec fn are_about_steps(stage: [Hint], steps: [read Worked], clue: Phrase) -> Bool {
  every hint in stage {
    any step in steps { is_about_quotes(hint, step.quotes, clue) }
  }
}

spec fn says_each(clue: Phrase, quotes: [Phrase]) -> Bool {
  every quote in quotes { says(keys_in(clue), keys_in(quote)) }
}

// Whether the clue has the words of the definitions, and all those that the steps quote.
pub spec fn says_all(clue: Clue, worked: Worked?) -> Bool {
  every quote: Phrase {
    if may_quote(quote, clue, worked) { says(keys_in(clue.phrase), keys_in(quote)) }
  }
}

// `worked` is none for a double definition.
pub fn hints(clue: Clue, worked: Worked?) -> List<Hint> {
  proved require says_all(clue, worked)
  proved require if worked is some(outermost) { outermost.letters == clue.answer }
  claim every hint in result { keeps_back(hint, clue.answer) }
  claim every hint in result { is_about(hint, clue, worked) }
  claim every hint in result {
    if hint is :last_move(move) { can_make(move, clue.answer) }
  }

  // The outermost step's move is given unless it holds the answer, and no other step's is.
  claim every move: Move {
    result.has(:last_move(move))
      == (worked is some(outermost)
        and is_move_of(move, outermost)
        and keeps_back(:last_move(move), clue.answer))
  }

  all_hints(clue, worked).filter(hint => not gives_away(hint, clue.answer))
}

// A piece such as STAR would spell out the answer TAR, even though it isn't the last step. So
// would the last move, if it's to take S out of STAR.
fn gives_away(hint: Hint, answer: [Char]) -> Bool {
  match hint {
    :definition(_)
      | :whole_clue
      | :no_wordplay
      | :devices(_)
      | :indicator(_, _)
      | :source(_, _, _) => false
    :piece(_, letters) | :last_move(:rearrange(letters) | :reverse(letters)) =>
      find_run(letters, answer) is not none
    :last_move(:put_inside(first, second) | :take_out(first, second)) =>
      find_run(first, answer) is not none or find_run(second, answer) is not none
    :pattern(squares) => squares.all(square => square is not none)
  }
}

// Returns the whole series, in order. `hints` then drops those that would give the answer away.
fn all_hints(clue: Clue, worked: Worked?) -> List<Hint> {
  proved require says_all(clue, worked)
  claim every hint in result { is_about(hint, clue, worked) }
  claim every move: Move {
    result.has(:last_move(move)) == (worked is some(outermost) and is_move_of(move, outermost))
  }

  steps = worked?.in_order() else []
  var found = definition_hints(clue)
  if devices_hint(steps) is some(devices) { found.push(devices) }
  found += indicator_hints(steps, clue.phrase)
  found += source_hints(steps, clue.phrase)
  found.push(pattern(clue.answer, at => at == 0))
  found += piece_hints(steps, clue.phrase)
  if worked is some(outermost) and move_of(outermost) is some(move) { found.push(:last_move(move)) }
  if clue.answer.size > 2 { found.push(pattern(clue.answer, at => at % 2 == 0)) }
  found
}

fn definition_hints(clue: Clue) -> List<Hint> {
  proved require says_each(clue.phrase, clue.definitions)
  claim every hint in result { is_about_quotes(hint, clue.definitions, clue.phrase) }

  match clue.kind {
    :ordinary => [:definition(as_in_clue(clue.definitions, clue.phrase))]
    :all_in_one => [:whole_clue]
    :double_definition => [:no_wordplay, :definition(as_in_clue(clue.definitions, clue.phrase))]
  }
}

// The devices are in a fixed order, so that they don't show how the steps nest.
fn devices_hint(steps: [read Worked]) -> Hint? {
  devices = Operation.all.filter(
    operation => not operation.is_source() and steps.any(step => step.operation == operation)
  )
  if devices.is_empty() { none } else { :devices(devices) }
}

// These go from the outermost step inward.
fn indicator_hints(steps: [read Worked], clue: Phrase) -> List<Hint> {
  proved require every step in steps { says_each(clue, step.quotes) }
  claim are_about_steps(result, steps, clue)

  steps.reversed().filter_map(step => {
    if step.operation.is_source() or step.quotes.is_empty() { return none }
    Hint.indicator(as_in_clue(step.quotes, clue), step.operation)
  })
}

fn source_hints(steps: [read Worked], clue: Phrase) -> List<Hint> {
  proved require every step in steps { says_each(clue, step.quotes) }
  claim are_about_steps(result, steps, clue)

  steps.filter_map(step => {
    if not step.operation.is_source() { return none }
    Hint.source(as_in_clue(step.quotes, clue), step.operation, step.letters.size)
  })
}

// The outermost step, which is the last, gets no piece, since that would be the answer itself.
fn piece_hints(steps: [read Worked], clue: Phrase) -> List<Hint> {
  proved require every step in steps { says_each(clue, step.quotes) }
  claim are_about_steps(result, steps, clue)

  if steps.is_empty() { return [] }
  steps[..steps.size - 1].filter_map(step => {
    if step.operation == :literal { return none }
    Hint.piece(as_in_clue(step.quotes, clue), step.letters)
  })
}

fn move_of(step: Worked) -> Move? {
  claim every move: Move { (result == move) == is_move_of(move, step) }
  claim if result is some(move) { can_make(move, step.letters) }

  match (step.operation, step.inputs()) {
    (:anagram, [fodder]) => :rearrange(fodder)
    (:reverse, [word]) => :reverse(word)
    (:insert, [inner, outer]) => :put_inside(inner, outer)
    (:delete, [removed, whole]) => :take_out(removed, whole)
    else => none
  }
}

// Returns the clue's own text for each quotation. The workings may spell one so as to show the
// answer, as "chocoLATE Rabbits" does.
fn as_in_clue(quotes: [Phrase], clue: Phrase) -> List<Phrase> {
  proved require says_each(clue, quotes)
  claim result.map(quote => keys_in(quote)) == quotes.map(quote => keys_in(quote))
  claim every quote in result { is_verbatim(quote, clue) }

  words = clue.keys()
  quotes.map(quote => {
    place = first_place(words, quote.keys())
    clue.excerpt(place.start, place.end)
  })
}

fn pattern(answer: [Char], is_shown: fn(Int) -> Bool) -> Hint {
  claim result is :pattern(squares) and squares.size == answer.size

  :pattern(List.filled_by(answer.size, at => if is_shown(at) { some(answer[at]) } else { none }))
}

pub fn describe(hint: Hint) -> Text {
  match hint {
    :definition(quotes) => "Look for the definition in {quoted(quotes)}."
    :whole_clue => "The whole clue is the definition, and the wordplay too."
    :no_wordplay => "There's no wordplay, only definitions."
    :devices(devices) => "The wordplay has {series(devices.map(with_article), "and")}."
    :indicator(quotes, operation) => "There's {with_article(operation)} at {quoted(quotes)}."
    :source(quotes, :literal, _) => "Use the letters of {quoted(quotes)}."
    :source(quotes, operation, size) =>
      "Find {with_article(operation)} of {quoted(quotes)}, in {size.with_noun("letter")}."
    :piece([], letters) => "Some of the pieces join to make {spell(letters)}."
    :piece(quotes, letters) => "You get {spell(letters)} from {quoted(quotes)}."
    :last_move(:rearrange(fodder)) => "Rearrange {spell(fodder)}."
    :last_move(:reverse(word)) => "Reverse {spell(word)}."
    :last_move(:put_inside(inner, outer)) => "Put {spell(inner)} inside {spell(outer)}."
    :last_move(:take_out(removed, whole)) => "Take {spell(removed)} out of {spell(whole)}."
    :pattern(squares) => "The answer fits {squares.map(square => "{square else '_'}").join(" ")}"
  }
}

fn with_article(operation: Operation) -> Text {
  if operation.noun[0] is 'a' | 'e' | 'i' | 'o' | 'u' {
    "an {operation.noun}"
  } else {
    "a {operation.noun}"
  }
}
