fn split(text: Str) -> List<Text> { text.words().map(word => "{word}") }

// `quotes` has a comma between quotations.
fn covered(clue: Str, quotes: Str) -> Coverage {
  coverage(split(clue), quotes.split(',').map(split))
}

const exact = Coverage { unused: [], reused: [] }

test "unused and reused words are found" {
  expect covered("cat in hat", "hat,cat in") == exact
  expect covered("cat in hat", "cat,hat") == Coverage { unused: [1], reused: [] }
  expect covered("cat in hat", "cat in,in hat") == Coverage { unused: [], reused: [1] }
  expect covered("cat in hat", "cat,cat,cat") == Coverage { unused: [1, 2], reused: [0] }
}

test "a word that appears twice has to be quoted twice" {
  expect covered("a cat in a hat", "a,a cat,in,hat") == exact
  expect covered("a cat in a hat", "a,cat,in,hat") == Coverage { unused: [3], reused: [] }
}

test "a quotation moves along if another needs its first match" {
  expect covered("x a b a b a", "a b a,x a,b") == exact
}

test "the right words in the wrong order don't cover the clue" {
  expect covered("a b c b a", "a b,a b,c") == Coverage { unused: [3, 4], reused: [0, 1] }
  expect covered("cat in hat", "cat hat,in") == Coverage { unused: [0, 2], reused: [] }
}

test "a clue that repeats itself is quick" {
  expect covered("ha ".repeat(60), "ha ha,".repeat(29) + "ha ha") == exact
  expect covered("ha ".repeat(61), "ha ha,".repeat(29) + "ha ha").unused == [60]
}

test "one word many times over needs no search" {
  expect covered("up ".repeat(500), "up,".repeat(499) + "up") == exact
}

test "a search that can't be finished says so, and still points out words" {
  set_time_limit(120s)
  found = covered("a b ".repeat(30), "b a,".repeat(29) + "b a")
  expect not found.is_best and found.unused.has(0) and found.unused.has(59)
}

// Which of two words is at each place in a clue.
type WordPattern = List<Bool> where 1 <= it.size <= 7
type Cuts = List<(u8, u8)> where it.size <= 5

// Tries every place for every quotation, and returns how often each word is used for each choice.
fn every_layout(clue: [Text], quotes: [List<Text>]) -> List<List<Int>> {
  [quote, ..] = quotes else return [List.filled(clue.size, 0)]
  var layouts = List<List<Int>>()
  for rest in every_layout(clue, quotes[1..]) {
    for start in 0..clue.size {
      if clue[start..].first_items(quote.size) != quote { continue }
      layouts.push(
        List.filled_by(clue.size, at => rest[at] + Int(start <= at < start + quote.size))
      )
    }
  }

  layouts
}

test "the words pointed out are those of a best layout" (pattern: WordPattern, cuts: Cuts) {
  clue = pattern.map(is_first => if is_first { "a" } else { "b" }).map(word => "{word}")
  quotes = cuts.map(((start, size)) => copy clue[start % clue.size..].first_items(size % 3 + 1))
  positions = List.filled_by(clue.size, at => Size(at))
  possible = every_layout(clue, quotes).map(times => Coverage {
    unused: positions.filter(at => times[at] == 0),
    reused: positions.filter(at => times[at] > 1),
  })

  found = coverage(clue, quotes)
  expect possible.has(found)
  expect possible.all(other => other.unused.size >= found.unused.size)
  expect possible.has(exact) == (found == exact)
}
