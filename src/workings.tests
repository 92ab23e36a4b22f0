import ./helpers { mistake }
import ./letters { spell }

pub fn step_from(text: Str) -> Step {
  var input = scan.new(text)
  step = read_step(edit input)
  input.expect_end()
  step
}

// Describes each step, innermost first.
fn outline(text: Str) -> List<Text> {
  step_from(text).in_order().map(step => {
    quotes = step.quotes.map(quote => quote.text).join("+")
    "{step.operation.name}/{quotes}/{spell(step.stated else [])}"
  })
}

test "steps nest" {
  text = `[insert "put" "in" [reverse "back" [literal "on"]] into [synonym “a pet” = Cat]]`
  expect outline(text) == ["literal/on/ON", "reverse/back/", "synonym/a pet/CAT", "insert/put+in/"]
}

test "a join needs no words, and any step may say what it makes" {
  expect outline(`[JOIN[literal "a"][literal "b"] [literal "c"] = a-b c ]`)
    == ["literal/a/A", "literal/b/B", "literal/c/C", "join//ABC"]
}

test "a mistake is reported where it is" {
  expect mistake(step_from, `reverse`) == "1:1 expected a step in square brackets"
  expect mistake(step_from, `[shuffle "x"]`)
    .starts_with("1:2 expected one of these operations: literal, ")
  expect mistake(step_from, `[literal "a" "b"]`)
    == "1:1 literal needs exactly one quotation from the clue"
  expect mistake(step_from, `[reverse [literal "a"]]`)
    == "1:1 reverse needs the clue words that call for it, in double quotes"
  expect mistake(step_from, `[insert "in" [literal "a"] [literal "b"]]`)
    == "1:28 expected the word into between the two parts"
  expect mistake(step_from, `[join [literal "a"]]`) == "1:20 expected a step in square brackets"
  expect mistake(step_from, `[synonym "a" = ]`) == "1:16 expected some letters"
  expect mistake(step_from, `[literal "a]`) == "1:10 this quotation isn't closed on its line"
  expect mistake(step_from, `[literal "?"]`) == "1:10 this quotation has no words"
  expect mistake(step_from, "[reverse \"a\"\n  [literal \"b\"]\n")
    == "3:1 expected ] to close the [reverse on line 1"
}

test "endless nesting is refused" {
  expect step_from(`[reverse "a" `.repeat(2000)) fails TooDeep {}
}
