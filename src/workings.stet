// The bracketed workings of a clue, such as [reverse "back" [synonym "rodents" = RATS]].
import scan { Scanner }
import ./letters { Letters, letters_of }
import ./operations { Operation }
import ./phrases { Phrase }

pub data Step {
  operation: Operation,
  quotes: List<Phrase>,  // the clue words behind the step
  parts: List<Step>,
  stated: Letters?,  // what the writer says that it makes
}

pub spec fn steps_in(step: Step) -> [Step] { step.parts.flat_map(part => steps_in(part)) + [step] }

// Returns the step and all those inside it, with each part before the step that uses it.
pub fn Step.in_order(self) -> List<read Step> {
  claim result == steps_in(self)

  var steps = @parts.flat_map(part => part.in_order())
  steps.push(self)
  steps
}

pub const name_bytes = ascii_set_where(byte => byte is 'a'..='z' | 'A'..='Z')

pub fn read_step(edit input: Scanner) -> Step {
  max_depth 1000

  if not input.eat_token("[") { fail input.error("expected a step in square brackets") }
  start = input.offset() - 1
  operation = read_operation(edit input)
  quotes = read_quotes(edit input)
  if quote_problem(operation, quotes.size) is some(problem) { fail input.error_at(start, problem) }

  parts = read_parts(edit input, operation)
  var stated = read_stated(edit input)
  if operation == :literal and stated is none { stated = letters_of(quotes[0].text) }
  if not input.eat_token("]") {
    line = scan.position(input.text, start).line
    fail input.error("expected ] to close the [{operation.name} on line {line}")
  }

  Step { operation, quotes, parts, stated }
}

fn read_operation(edit input: Scanner) -> Operation {
  name = input.eat_word(name_bytes)
  Operation.from_name(name.lower_ascii()) else {
    names = Operation.all.map(operation => operation.name).join(", ")
    fail input.error_at(input.offset() - name.size, "expected one of these operations: {names}")
  }
}

// Parts often just follow each other in a clue, so a join needs no words. An indicator may be in
// several pieces, as in "put ... in".
fn quote_problem(operation: Operation, count: Int) -> Text? {
  if operation.is_source() and count != 1 {
    "{operation.name} needs exactly one quotation from the clue"
  } else if operation != :join and count == 0 {
    "{operation.name} needs the clue words that call for it, in double quotes"
  } else {
    none
  }
}

fn read_parts(edit input: Scanner, operation: Operation) -> List<Step> {
  match operation {
    :literal | :synonym | :abbreviation => []
    :anagram | :reverse | :behead | :curtail | :hidden => [read_step(edit input)]
    :homophone | :odd | :even | :middle | :outer => [read_step(edit input)]
    :insert => read_pair(edit input, "into")
    :delete => read_pair(edit input, "from")
    :join => read_at_least(edit input, 2)
    :first | :last => read_at_least(edit input, 1)
  }
}

fn read_pair(edit input: Scanner, keyword: Str) -> List<Step> {
  first = read_step(edit input)
  if not input.eat_keyword(keyword, name_bytes) {
    fail input.error("expected the word {keyword} between the two parts")
  }

  [first, read_step(edit input)]
}

fn read_at_least(edit input: Scanner, fewest: Int) -> List<Step> {
  var parts = List<Step>()
  while parts.size < fewest or input.skip_to_token() == '[' { parts.push(read_step(edit input)) }
  parts
}

fn read_stated(edit input: Scanner) -> Letters? {
  if not input.eat_token("=") { return none }
  _ = input.skip_to_token()
  read_letters(edit input, ascii_set("[]\"=#\n"))
}

// Reads up to one of the `stops`, and fails if there's no letter before it.
pub fn read_letters(edit input: Scanner, stops: AsciiSet) -> Letters {
  start = input.offset()
  letters = letters_of(input.eat_until_one_of(stops))
  if letters.is_empty() { fail input.error_at(start, "expected some letters") }
  letters
}

// Reads any number of quotations. Curly quotes will do, since word processors put them in.
pub fn read_quotes(edit input: Scanner) -> List<Phrase> {
  var quotes = List<Phrase>()
  loop {
    _ = input.skip_to_token()
    start = input.offset()
    if not (input.eat("\"") or input.eat("“")) { return quotes }

    quote = Phrase(input.eat_chars_while(character => character is not '"' | '”' | '\n'))
    if not (input.eat("\"") or input.eat("”")) {
      fail input.error_at(start, "this quotation isn't closed on its line")
    }

    if quote.words.is_empty() { fail input.error_at(start, "this quotation has no words") }
    quotes.push(quote)
  }
}
