// Why `place` sees no more layouts than `search_size` allows for. None of this runs.
part of coverage

// The most layouts that can grow from one that has placed this many of the quotations.
spec fn layouts_after(placed: Int, clue: [Text], quotes: [List<Text>]) -> Int {
  claim result >= 0
  decreases max(quotes.size - placed, 0)

  quote = quotes.get(placed) else return 0
  choices_for(clue, quote) * (1 + layouts_after(placed + 1, clue, quotes))
}

spec fn layouts_to_come(waiting: [Layout], clue: [Text], quotes: [List<Text>]) -> Int {
  claim result >= 0

  waiting.sum(layout => layouts_after(layout.spans.size, clue, quotes))
}

proof fn layouts_are_bounded(placed: Int, clue: [Text], quotes: [List<Text>]) {
  require 0 <= placed <= quotes.size

  spec choices = quotes[placed..].map(quote => choices_for(clue, quote))
  claim product(choices) >= 1
  claim layouts_after(placed, clue, quotes) <= (quotes.size - placed) * product(choices)

  decreases quotes.size - placed

  if placed < quotes.size {
    layouts_are_bounded(placed + 1, clue, quotes)
    product_without(choices, 0)
    prove choices.without(0) == quotes[placed + 1..].map(quote => choices_for(clue, quote))
  }
}

proof fn search_size_is_enough(clue: [Text], sorted: [List<Text>], quotes: [List<Text>]) {
  require is_permutation(sorted, quotes)
  claim layouts_after(0, clue, sorted) * clue.size <= search_size(clue, quotes)

  layouts_are_bounded(0, clue, sorted)
  product_in_any_order(
    sorted.map(quote => choices_for(clue, quote)),
    quotes.map(quote => choices_for(clue, quote)),
  )
}

proof fn product_without(numbers: [Int], at: Int) {
  require 0 <= at < numbers.size
  claim product(numbers) == numbers[at] * product(numbers.without(at))

  earlier = numbers[..numbers.size - 1]
  if at < earlier.size { product_without(earlier, at) }
}

proof fn product_in_any_order(numbers: [Int], others: [Int]) {
  require is_permutation(numbers, others)
  claim product(numbers) == product(others)

  if numbers.last() is some(last) and others.find(last) is some(at) {
    product_without(others, at)
    product_in_any_order(numbers[..numbers.size - 1], others.without(at))
  }
}
