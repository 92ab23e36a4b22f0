// Finds which of a clue's words the quotations use. Words are given by their keys.
part proofs/coverage

// The words from `start` up to `end`, which isn't included.
pub data Span { start: Size, end: Size }

pub data Coverage {
  unused: List<Size>,  // Both lists hold the positions of words in the clue.
  reused: List<Size>,
  // false if there were too many ways to place the quotations to try them all
  is_best: Bool = true,
}

// Whether each span is a place where the clue says the quotation at the same position.
pub spec fn are_places(spans: [Span], clue: [Text], quotes: [List<Text>]) -> Bool {
  spans.size == quotes.size and every at, span in spans { is_place(span, clue, quotes[at]) }
}

pub spec fn is_place(span: Span, clue: [Text], quote: [Text]) -> Bool {
  span.start <= span.end <= clue.size and clue[span.start..span.end] == quote
}

pub spec fn says(clue: [Text], quote: [Text]) -> Bool {
  any at in 0..=clue.size - quote.size { clue[at..at + quote.size] == quote }
}

pub spec fn uses_of(at: Int, spans: [Span]) -> Int {
  spans.count(span => span.start <= at < span.end)
}

// Whether the words pointed out are exactly those that no span covers, or more than one does.
pub spec fn is_tally(found: Coverage, word_count: Int, spans: [Span]) -> Bool {
  found.unused == range_list(0, word_count).filter(at => uses_of(at, spans) == 0)
    and found.reused == range_list(0, word_count).filter(at => uses_of(at, spans) > 1)
}

// Whether the words pointed out come from giving each quotation one place where the clue says it.
pub spec fn comes_from_placing(found: Coverage, clue: [Text], quotes: [List<Text>]) -> Bool {
  any spans: List<Span> {
    are_places(spans, clue, quotes) and is_tally(found, clue.size, spans)
  }
}

// A quotation that isn't in the clue uses none of its words.
pub fn coverage(clue: [Text], quotes: [List<Text>]) -> Coverage {
  claim comes_from_placing(result, clue, quotes.filter(quote => says(clue, quote)))

  // Long quotations go first, since they have the fewest places to go.
  found = quotes.filter(quote => appears_in(clue, quote)).sorted_by(quote => -quote.size)
  (spans, is_best) = place(clue, found)
  spec said = quotes.filter(quote => says(clue, quote))
  prove quotes.filter(quote => appears_in(clue, quote)) == said
  spec unsorted = reordered(spans, clue, found, said)
  prove are_places(unsorted, clue, said)
  Coverage { ..tally(clue.size, spans), is_best }
}

pub fn appears_in(clue: [Text], quote: [Text]) -> Bool {
  claim result == says(clue, quote)

  not occurrences(clue, quote).is_empty()
}

fn occurrences(clue: [Text], quote: [Text]) -> List<Span> {
  claim every span in result { is_place(span, clue, quote) }

  var found = List<Span>()
  for start in 0..=clue.size - quote.size {
    end = start + quote.size
    if clue[start..end] == quote { found.push(Span { start, end }) }
  }

  found
}

fn tally(word_count: Size, spans: [Span]) -> Coverage {
  claim is_tally(result, word_count, spans)

  var unused = List<Size>(), reused = List<Size>()
  for at in 0..word_count {
    times = spans.count(span => span.start <= at < span.end)
    if times == 0 { unused.push(at) }
    if times > 1 { reused.push(at) }
  }

  Coverage { unused, reused }
}

// A choice of places for the first few quotations.
type Layout {
  spans: List<Span>,
  times_used: List<Int>,  // This has an entry for each word of the clue.
  least_unused: Int,      // However the other quotations are placed, this many words stay unused.
  crowding: Int,          // How often a quotation has landed on a word that was already used.
}

// A clue that says the same few words dozens of times has more layouts than memory can hold. Past
// this many words, in all the layouts seen, the search just follows its most promising choice.
const word_budget = 2_000_000

// Gives each quotation a place in the clue, so that as few words as possible are left unused. A
// word may appear twice in a clue, so taking the first match could blame workings that are right.
//
// This is a best-first search. `least_unused` is exact once every quotation is placed, and is never
// too high before that, so the first complete layout to come out of the heap is a best one. The
// result says whether the search could be finished.
fn place(clue: [Text], quotes: [List<Text>]) -> (List<Span>, Bool) {
  claim are_places(result.0, clue, quotes)

  start = Layout { spans: [], times_used: List.filled(clue.size, 0), least_unused: 0, crowding: 0 }
  var layouts = Heap<Layout>(), seen = Set<List<Int>>(), is_best = true
  layouts.push(start, is_more_promising)
  loop {
    invariant every layout in layouts.items() {
      layout.spans.size <= quotes.size
        and are_places(layout.spans, clue, quotes[..layout.spans.size])
    }

    layout = layouts.pop(is_more_promising) else panic("every quotation appears in the clue")
    placed = layout.spans.size
    if placed == quotes.size { return (layout.spans, is_best) }

    if not is_best or seen.size * clue.size > word_budget {
      if not layouts.is_empty() { is_best = false }
      layouts.clear()
      seen.clear()
    }

    for span in layout.places_to_try(clue, quotes[placed]) {
      next = layout.extended(span, clue, quotes[placed + 1..])
      if seen.add(next.times_used) { layouts.push(next, is_more_promising) }
    }
  }
}

// Single words are placed last, so there's nothing to gain by trying more than the freest place.
fn Layout.places_to_try(self, clue: [Text], quote: [Text]) -> List<Span> {
  spans = occurrences(clue, quote)
  if quote.size == 1 and spans.min_by(span => @times_used[span.start]) is some(freest) {
    [freest]
  } else {
    spans
  }
}

fn is_more_promising(layout: Layout, other: Layout) -> Bool { layout.rank() < other.rank() }

// Between equals, the layout that's furthest along goes first, and then the leftmost.
fn Layout.rank(self) -> (Int, Int, Int, Int) {
  (@least_unused, -@spans.size, @crowding, @spans.last()?.start else 0)
}

fn Layout.extended(self, span: Span, clue: [Text], remaining: [List<Text>]) -> Layout {
  var times_used = @times_used, crowding = @crowding
  for at in span.start..span.end {
    crowding += times_used[at]
    times_used[at] += 1
  }

  least_unused = unused_at_best(clue, times_used, remaining)
  Layout { spans: @spans + [span], times_used, least_unused, crowding }
}

// Counts the words that would stay unused even if each remaining word could be placed on its own.
fn unused_at_best(clue: [Text], times_used: [Int], remaining: [List<Text>]) -> Int {
  claim result == estimate(clue, times_used, remaining)

  var spare = Map<Str, Int>()
  for at, word in clue {
    invariant every other: Text {
      (spare.get(other) else 0) == free_count(other, clue[..at], times_used)
    }

    if times_used[at] == 0 { spare.increment(word) }
  }

  for done, quote in remaining {
    invariant every other in clue { free_count(other, clue, times_used) == 0 or spare.has(other) }
    invariant every other: Text {
      (spare.get(other) else 0)
        == free_count(other, clue, times_used) - quoted_count(other, remaining[..done])
    }

    for at, word in quote {
      invariant every other: Text {
        (spare.get(other) else 0)
          == free_count(other, clue, times_used)
            - quoted_count(other, remaining[..done])
            - quote[..at].count_of(other)
      }

      spare.get_or_insert(word, 0) -= 1
    }
  }

  prove every word in clue { free_count(word, clue, times_used) == 0 or spare.has(word) }
  proof estimate_by_words(spare.entry_list().map(entry => entry.key), clue, times_used, remaining)
  spare.values().sum(count => max(count, 0))
}
