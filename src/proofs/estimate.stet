// Why `unused_at_best` is never too high, and is exact at the end. None of this runs.
part of coverage

// How many of the clue's copies of a word haven't been used yet.
spec fn free_count(word: Text, clue: [Text], times_used: [Int]) -> Int {
  range_list(0, clue.size).count(at => times_used.get(at) == 0 and clue[at] == word)
}

spec fn quoted_count(word: Text, quotes: [List<Text>]) -> Int {
  claim result >= 0

  quotes.sum(quote => quote.count_of(word))
}

// What `unused_at_best` works out.
spec fn estimate(clue: [Text], times_used: [Int], remaining: [List<Text>]) -> Int {
  opaque

  distinct(clue)
    .sum(word => max(free_count(word, clue, times_used) - quoted_count(word, remaining), 0))
}

spec fn distinct(words: [Text]) -> [Text] {
  claim every word: Text { result.count_of(word) == Int(words.has(word)) }

  last = words.last() else return []
  earlier = distinct(words[..words.size - 1])
  if earlier.has(last) { earlier } else { earlier + [last] }
}

proof fn sum_of_fewer_words(fewer: [Text], more: [Text], amount: fn(Text) -> Int) {
  require every word in more { amount(word) >= 0 }
  require every word in fewer {
    amount(word) == 0 or fewer.count_of(word) <= more.count_of(word)
  }

  claim fewer.sum(amount) <= more.sum(amount)

  if fewer.last() is some(last) {
    earlier = fewer[..fewer.size - 1]
    if more.find(last) is some(at) {
      sum_of_fewer_words(earlier, more.without(at), amount)
    } else {
      sum_of_fewer_words(earlier, more, amount)
    }
  }
}

// The estimate can be added up over any list that has each free word once.
proof fn estimate_by_words(
  words: [Text],
  clue: [Text],
  times_used: [Int],
  remaining: [List<Text>],
) {
  require every word in words { words.count_of(word) == 1 }
  require every word in clue { free_count(word, clue, times_used) == 0 or words.has(word) }
  claim estimate(clue, times_used, remaining)
    == words.sum(word => max(free_count(word, clue, times_used) - quoted_count(word, remaining), 0))

  sum_of_fewer_words(
    words,
    distinct(clue),
    word => max(free_count(word, clue, times_used) - quoted_count(word, remaining), 0),
  )
  sum_of_fewer_words(
    distinct(clue),
    words,
    word => max(free_count(word, clue, times_used) - quoted_count(word, remaining), 0),
  )
}

// Once every quotation is placed, the estimate is exact.
proof fn estimate_is_exact(clue: [Text], times_used: [Int]) {
  claim estimate(clue, times_used, [])
    == range_list(0, clue.size).count(at => times_used.get(at) == 0)

  free_counts_add_up(distinct(clue), clue, times_used)
}

proof fn free_counts_add_up(words: [Text], clue: [Text], times_used: [Int]) {
  require every word in clue { words.count_of(word) == 1 }
  claim words.sum(word => free_count(word, clue, times_used))
    == range_list(0, clue.size).count(at => times_used.get(at) == 0)

  if clue.last() is some(last) {
    earlier = clue[..clue.size - 1]
    free_counts_add_up(words, earlier, times_used)
    is_free = times_used.get(clue.size - 1) == 0

    prove words.sum(word => free_count(word, clue, times_used))
      == words.sum(word => free_count(word, earlier, times_used))
        + words.sum(word => Int(is_free and word == last))
  }
}

spec fn with_run(times_used: [Int], start: Int, end: Int) -> [Int] {
  range_list(0, times_used.size).map(at => times_used[at] + Int(start <= at < end))
}

spec fn with_span(times_used: [Int], span: Span) -> [Int] {
  with_run(times_used, span.start, span.end)
}

// It ends up exact, so this shows that it's never too high.
proof fn estimate_never_falls(
  clue: [Text],
  times_used: [Int],
  remaining: [List<Text>],
  span: Span,
) {
  require times_used.size == clue.size, remaining.size > 0, is_place(span, clue, remaining[0])
  claim estimate(clue, times_used, remaining)
    <= estimate(clue, with_span(times_used, span), remaining[1..])

  prove every word in distinct(clue) {
    free_count(word, clue, times_used) - quoted_count(word, remaining)
      <= free_count(word, clue, with_span(times_used, span)) - quoted_count(word, remaining[1..])
  } by {
    count_in_span(word, clue, span, clue.size)
    prove free_count(word, clue, times_used)
      <= free_count(word, clue, with_span(times_used, span))
        + range_list(0, clue.size).count(at => span.start <= at < span.end and clue[at] == word)
  }
}

proof fn count_in_span(word: Text, clue: [Text], span: Span, end: Int) {
  require span.start <= span.end <= clue.size, span.start <= end <= clue.size
  claim range_list(0, end).count(at => span.start <= at < span.end and clue[at] == word)
    == clue[span.start..min(end, span.end)].count_of(word)

  if end > span.start { count_in_span(word, clue, span, end - 1) }
}
