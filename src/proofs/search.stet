// Why `place` finds a best layout. None of this runs.
part of coverage

// The fewest words that placing the remaining quotations can leave unused. The estimate is exact
// once only single words remain.
spec fn fewest(clue: [Text], times_used: [Int], remaining: [List<Text>]) -> Int {
  opaque

  claim result >= estimate(clue, times_used, remaining)
  decreases remaining.size

  floor = estimate(clue, times_used, remaining)
  if remaining.all(quote => quote.size <= 1) { return floor }
  outcomes = starts_of(clue, remaining[0]).map(
    start => fewest(clue, with_run(times_used, start, start + remaining[0].size), remaining[1..])
  )
  max(floor, least(outcomes))
}

spec fn least(numbers: [Int]) -> Int {
  claim every number in numbers { result <= number }
  claim numbers.size == 0 or numbers.has(result)

  last = numbers.last() else return 0
  if numbers.size == 1 { last } else { min(least(numbers[..numbers.size - 1]), last) }
}

spec fn uses_of_each(word_count: Int, spans: [Span]) -> [Int] {
  range_list(0, word_count).map(at => uses_of(at, spans))
}

spec fn fewest_after(spans: [Span], clue: [Text], quotes: [List<Text>]) -> Int {
  fewest(clue, uses_of_each(clue.size, spans), quotes[min(spans.size, quotes.size)..])
}

proof fn one_more_span(word_count: Int, spans: [Span], span: Span) {
  claim uses_of_each(word_count, spans + [span]) == with_span(uses_of_each(word_count, spans), span)
}

proof fn fewest_never_falls(clue: [Text], times_used: [Int], remaining: [List<Text>], span: Span) {
  require times_used.size == clue.size, remaining.size > 0, is_place(span, clue, remaining[0])
  claim fewest(clue, times_used, remaining)
    <= fewest(clue, with_span(times_used, span), remaining[1..])

  estimate_never_falls(clue, times_used, remaining, span)
  prove range_list(0, clue.size - remaining[0].size + 1)[span.start] == span.start
  prove starts_of(clue, remaining[0]).has(span.start)
}

proof fn no_start_beats_fewest(spans: [Span], clue: [Text], quotes: [List<Text>], done: Int) {
  require are_places(spans, clue, quotes), 0 <= done <= spans.size
  claim fewest_after([], clue, quotes) <= fewest_after(spans[..done], clue, quotes)

  if done > 0 {
    earlier = spans[..done - 1]
    no_start_beats_fewest(spans, clue, quotes, done - 1)
    fewest_never_falls(clue, uses_of_each(clue.size, earlier), quotes[done - 1..], spans[done - 1])
  }
}

proof fn no_placing_beats_fewest(spans: [Span], clue: [Text], quotes: [List<Text>]) {
  require are_places(spans, clue, quotes)
  claim fewest_after([], clue, quotes) <= unused_count(clue.size, spans)
  claim estimate(clue, uses_of_each(clue.size, spans), []) == unused_count(clue.size, spans)

  no_start_beats_fewest(spans, clue, quotes, spans.size)
  estimate_is_exact(clue, uses_of_each(clue.size, spans))
}

// Whether a place for the next quotation keeps the best outcome within reach.
spec fn loses_nothing(
  span: Span,
  clue: [Text],
  times_used: [Int],
  remaining: [List<Text>],
) -> Bool {
  remaining.size > 0
    and fewest(clue, with_span(times_used, span), remaining[1..])
      <= fewest(clue, times_used, remaining)
}

proof fn some_place_loses_nothing(
  spans: [Span],
  clue: [Text],
  times_used: [Int],
  remaining: [List<Text>],
) {
  require remaining.size > 0, remaining[0].size != 1, is_longest_first(remaining)
  require spans.size > 0, are_all_places(spans, clue, remaining[0])
  claim any span in spans { loses_nothing(span, clue, times_used, remaining) }

  if remaining[0].size == 0 {
    prove with_span(times_used, spans[0]) == times_used

    prove estimate(clue, times_used, remaining) == estimate(clue, times_used, remaining[1..])
  } else {
    outcomes = starts_of(clue, remaining[0]).map(
      start => fewest(clue, with_run(times_used, start, start + remaining[0].size), remaining[1..])
    )
    if outcomes.find(least(outcomes)) is some(at) {
      prove loses_nothing(spans[at], clue, times_used, remaining)
    }
  }
}

proof fn freest_place_loses_nothing(
  span: Span,
  clue: [Text],
  times_used: [Int],
  remaining: [List<Text>],
) {
  require remaining.size > 0, remaining[0].size == 1, is_longest_first(remaining)
  require times_used.size == clue.size, is_place(span, clue, remaining[0])
  require every at, word in clue {
    if word == clue[span.start] { 0 <= times_used[span.start] <= times_used[at] }
  }

  claim loses_nothing(span, clue, times_used, remaining)

  after = with_span(times_used, span)
  prove every word in distinct(clue) {
    max(free_count(word, clue, after) - quoted_count(word, remaining[1..]), 0)
      <= max(free_count(word, clue, times_used) - quoted_count(word, remaining), 0)
  }
}

// Whether a layout's fields agree with each other, and with the quotations.
spec fn is_layout(layout: Layout, clue: [Text], quotes: [List<Text>]) -> Bool {
  placed = layout.spans.size
  placed <= quotes.size
    and are_places(layout.spans, clue, quotes[..placed])
    and layout.times_used == uses_of_each(clue.size, layout.spans)
    and layout.least_unused == estimate(clue, layout.times_used, quotes[placed..])
}

// Whether a layout with these counts could still be finished as a best one.
spec fn is_on_course(placed: Int, times_used: [Int], clue: [Text], quotes: [List<Text>]) -> Bool {
  0 <= placed <= quotes.size
    and fewest(clue, times_used, quotes[placed..]) <= fewest_after([], clue, quotes)
}

// Whether a layout that's on course, and at least this far along, is waiting for its turn.
spec fn has_lead(waiting: [Layout], depth: Int, clue: [Text], quotes: [List<Text>]) -> Bool {
  any layout in waiting {
    layout.spans.size >= depth and is_on_course(layout.spans.size, layout.times_used, clue, quotes)
  }
}

// The same places, for the same quotations in another order.
spec fn reordered(spans: [Span], clue: [Text], from: [List<Text>], to: [List<Text>]) -> [Span] {
  require are_places(spans, clue, from), is_permutation(from, to)
  claim are_places(result, clue, to)
  claim every at in 0..clue.size { uses_of(at, result) == uses_of(at, spans) }
  decreases to.size

  last = to.last() else return []
  at = from.find(last) else return []
  reordered(spans.without(at), clue, from.without(at), to[..to.size - 1]) + [spans[at]]
}

// Every placing covers the same number of words in all, so if one uses each word once, any that
// leaves none unused does too.
proof fn best_is_exact_if_any_is(
  found: Coverage,
  spans: [Span],
  other: [Span],
  clue: [Text],
  quotes: [List<Text>],
) {
  require are_places(spans, clue, quotes), are_places(other, clue, quotes)
  require is_tally(found, clue.size, spans), found.unused.size <= unused_count(clue.size, other)
  claim if uses_each_once(clue.size, other) { found.unused.size + found.reused.size == 0 }

  if uses_each_once(clue.size, other) {
    prove found.unused.size == 0
    uses_add_up(spans, clue, quotes)
    uses_add_up(other, clue, quotes)
    prove every at in 0..clue.size { uses_of(at, spans) >= 1 }
    prove uses_of_each(clue.size, other).sum() == clue.size
    none_is_over_one(uses_of_each(clue.size, spans))
    prove every at in 0..clue.size { uses_of_each(clue.size, spans)[at] == 1 }
    prove every at in 0..clue.size { uses_of(at, spans) == 1 }
  }
}

proof fn uses_add_up(spans: [Span], clue: [Text], quotes: [List<Text>]) {
  require are_places(spans, clue, quotes)
  claim uses_of_each(clue.size, spans).sum() == quotes.sum(quote => quote.size)

  if spans.last() is some(last) {
    earlier = spans[..spans.size - 1]
    uses_add_up(earlier, clue, quotes[..quotes.size - 1])
    one_more_span(clue.size, earlier, last)
    span_adds_its_size(uses_of_each(clue.size, earlier), last)
  }
}

proof fn span_adds_its_size(times_used: [Int], span: Span) {
  claim with_span(times_used, span).sum()
    == times_used.sum() + max(min(span.end, times_used.size) - span.start, 0)

  if times_used.size > 0 {
    earlier = times_used[..times_used.size - 1]
    span_adds_its_size(earlier, span)
  }
}

proof fn none_is_over_one(numbers: [Int]) {
  require every number in numbers { number >= 1 }
  claim every number in numbers { number <= numbers.sum() - numbers.size + 1 }
  claim numbers.sum() >= numbers.size

  if numbers.size > 0 { none_is_over_one(numbers[..numbers.size - 1]) }
}

proof fn fewest_is_fair(
  found: Coverage,
  spans: [Span],
  clue: [Text],
  sorted: [List<Text>],
  quotes: [List<Text>],
) {
  require are_places(spans, clue, sorted), is_tally(found, clue.size, spans)
  require is_permutation(quotes, sorted),
    unused_count(clue.size, spans) <= fewest_after([], clue, sorted)
  claim is_fair(found, clue, quotes)

  prove found.unused.size == range_list(0, clue.size).filter(at => uses_of(at, spans) == 0).size
  prove found.unused.size == unused_count(clue.size, spans)
  prove every other: List<Span> {
    if are_places(other, clue, quotes) {
      found.unused.size <= unused_count(clue.size, other)
        and (not uses_each_once(clue.size, other) or found.unused.size + found.reused.size == 0)
    }
  } by {
    rival = reordered(other, clue, quotes, sorted)
    no_placing_beats_fewest(rival, clue, sorted)
    best_is_exact_if_any_is(found, spans, rival, clue, sorted)
  }
}
