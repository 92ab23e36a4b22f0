// Finds which of a clue's words the quotations use. Words are given by their keys.
part proofs/estimate, proofs/search, proofs/search_size

import ./effort { product }

// The words from `start` up to `end`, which isn't included.
pub data Span { start: Size, end: Size }

pub data Coverage {
  unused: List<Size>,  // Both lists hold the positions of words in the clue.
  reused: List<Size>,
  // false if there were too many ways to place the quotations to try them all
  is_best: Bool = true,
}

// Whether each span is a place where the clue says the quotation at the same position.
pub spec fn are_places(spans: [Span], clue: [Text], quotes: [List<Text>]) -> Bool {
  spans.size == quotes.size and every at, span in spans { is_place(span, clue, quotes[at]) }
}

pub spec fn is_place(span: Span, clue: [Text], quote: [Text]) -> Bool {
  span.start <= span.end <= clue.size and clue[span.start..span.end] == quote
}

pub spec fn says(clue: [Text], quote: [Text]) -> Bool {
  any at in 0..=clue.size - quote.size { clue[at..at + quote.size] == quote }
}

pub spec fn uses_of(at: Int, spans: [Span]) -> Int {
  spans.count(span => span.start <= at < span.end)
}

// Whether the words pointed out are exactly those that no span covers, or more than one does.
pub spec fn is_tally(found: Coverage, word_count: Int, spans: [Span]) -> Bool {
  found.unused == range_list(0, word_count).filter(at => uses_of(at, spans) == 0)
    and found.reused == range_list(0, word_count).filter(at => uses_of(at, spans) > 1)
}

// Whether the words pointed out come from giving each quotation one place where the clue says it.
pub spec fn comes_from_placing(found: Coverage, clue: [Text], quotes: [List<Text>]) -> Bool {
  any spans: List<Span> {
    are_places(spans, clue, quotes) and is_tally(found, clue.size, spans)
  }
}

pub spec fn unused_count(word_count: Int, spans: [Span]) -> Int {
  range_list(0, word_count).count(at => uses_of(at, spans) == 0)
}

pub spec fn uses_each_once(word_count: Int, spans: [Span]) -> Bool {
  every at in 0..word_count { uses_of(at, spans) == 1 }
}

// Whether no placing would leave fewer words unused, and no word at all is pointed out if some
// placing uses each word once.
pub spec fn is_fair(found: Coverage, clue: [Text], quotes: [List<Text>]) -> Bool {
  every other: List<Span> {
    if are_places(other, clue, quotes) {
      found.unused.size <= unused_count(clue.size, other)
        and (not uses_each_once(clue.size, other) or found.unused.size + found.reused.size == 0)
    }
  }
}

// A limit on the words in all the layouts that a search for the best placing could look at.
pub spec fn search_size(clue: [Text], quotes: [List<Text>]) -> Int {
  clue.size * quotes.size * product(quotes.map(quote => choices_for(clue, quote)))
}

// A single word needs no search, however often the clue says it.
pub spec fn choices_for(clue: [Text], quote: [Text]) -> Int {
  if quote.size == 1 { 1 } else { max(starts_of(clue, quote).size, 1) }
}

// A quotation that isn't in the clue uses none of its words.
pub fn coverage(clue: [Text], quotes: [List<Text>]) -> Coverage {
  spec said = quotes.filter(quote => says(clue, quote))
  claim comes_from_placing(result, clue, said)
  claim if result.is_best { is_fair(result, clue, said) }
  claim result.is_best or search_size(clue, said) > word_budget

  // Long quotations go first, since they have the fewest places to go.
  found = quotes.filter(quote => appears_in(clue, quote)).sorted_by(quote => -quote.size)
  prove quotes.filter(quote => appears_in(clue, quote)) == said
  (spans, is_best) = place(clue, found)
  tallied = Coverage { ..tally(clue.size, spans), is_best }
  spec unsorted = reordered(spans, clue, found, said)
  prove are_places(unsorted, clue, said) and is_tally(tallied, clue.size, unsorted)
  prove if is_best { is_fair(tallied, clue, said) } by {
    fewest_is_fair(tallied, spans, clue, found, said)
  }

  proof search_size_is_enough(clue, found, said)
  tallied
}

pub fn appears_in(clue: [Text], quote: [Text]) -> Bool {
  claim result == says(clue, quote)

  not occurrences(clue, quote).is_empty()
}

pub fn first_place(clue: [Text], quote: [Text]) -> Span {
  proved require says(clue, quote)
  claim is_place(result, clue, quote) and starts_of(clue, quote).first() == Int(result.start)

  occurrences(clue, quote)[0]
}

pub spec fn starts_of(clue: [Text], quote: [Text]) -> [Int] {
  range_list(0, clue.size - quote.size + 1).filter(at => clue[at..at + quote.size] == quote)
}

spec fn are_all_places(spans: [Span], clue: [Text], quote: [Text]) -> Bool {
  spans.map(span => Int(span.start)) == starts_of(clue, quote)
    and every span in spans { is_place(span, clue, quote) }
}

fn occurrences(clue: [Text], quote: [Text]) -> List<Span> {
  claim are_all_places(result, clue, quote)
  claim result.is_empty() != says(clue, quote)

  var found = List<Span>()
  for start in 0..=clue.size - quote.size {
    end = start + quote.size
    if clue[start..end] == quote { found.push(Span { start, end }) }
  }

  found
}

fn tally(word_count: Size, spans: [Span]) -> Coverage {
  claim is_tally(result, word_count, spans)

  var unused = List<Size>(), reused = List<Size>()
  for at in 0..word_count {
    times = spans.count(span => span.start <= at < span.end)
    if times == 0 { unused.push(at) }
    if times > 1 { reused.push(at) }
  }

  Coverage { unused, reused }
}

// A choice of places for the first few quotations.
type Layout {
  spans: List<Span>,
  times_used: List<Int>,  // This has an entry for each word of the clue.
  least_unused: Int,      // However the other quotations are placed, this many words stay unused.
  crowding: Int,          // How often a quotation has landed on a word that was already used.
}

// A clue that says the same few words dozens of times has more layouts than memory can hold. Past
// this many words, in all the layouts seen, the search just follows its most promising choice.
const word_budget = 2_000_000

spec fn is_longest_first(quotes: [List<Text>]) -> Bool {
  every later in 0..quotes.size {
    every at in 0..later { quotes[at].size >= quotes[later].size }
  }
}

// Gives each quotation a place in the clue, so that as few words as possible are left unused. A
// word may appear twice in a clue, so taking the first match could blame workings that are right.
//
// This is a best-first search. `least_unused` is exact once every quotation is placed, and is never
// too high before that, so the first complete layout to come out of the heap is a best one. The
// result says whether the search could be finished.
fn place(clue: [Text], quotes: [List<Text>]) -> (List<Span>, Bool) {
  proved require is_longest_first(quotes) and every quote in quotes { says(clue, quote) }
  claim are_places(result.0, clue, quotes)
  claim if result.1 {
    unused_count(clue.size, result.0) <= fewest_after([], clue, quotes)
  }

  spec most_layouts = layouts_after(0, clue, quotes)
  claim result.1 or most_layouts * clue.size > word_budget

  var layouts = Heap<Layout>(), seen = Set<(Size, List<Int>)>(), is_best = true
  layouts.push(Layout.empty(clue, quotes), is_more_promising)

  spec var depth = 0
  loop {
    invariant every layout in layouts.items() { is_layout(layout, clue, quotes) }
    invariant is_heap(layouts.items(), is_more_promising)
    invariant if is_best { has_lead(layouts.items(), depth, clue, quotes) }

    // No layout that's on course has been seen beyond `depth`, so `seen` can't hide the next one.
    invariant every key in seen {
      key.0 <= depth or not is_on_course(key.0, key.1, clue, quotes)
    }

    invariant seen.size + layouts_to_come(layouts.items(), clue, quotes) <= most_layouts

    layout = layouts.pop(is_more_promising) else panic("every quotation appears in the clue")
    placed = layout.spans.size

    // This came out no later than the layout that's on course, whose estimate isn't too high.
    prove if is_best { layout.least_unused <= fewest_after([], clue, quotes) }
    if placed == quotes.size {
      proof no_placing_beats_fewest(layout.spans, clue, quotes)
      return (layout.spans, is_best)
    }

    if not is_best or seen.size * clue.size > word_budget {
      if not layouts.is_empty() { is_best = false }
      layouts.clear()
      seen.clear()
    }

    successors = layout.successors(clue, quotes)
    for at, next in successors {
      invariant if is_best {
        has_lead(layouts.items(), depth, clue, quotes)
          or has_lead(successors[at..], depth + 1, clue, quotes)
      }

      invariant every key in seen {
        key.0 <= depth or not is_on_course(key.0, key.1, clue, quotes)
      }

      invariant seen.size
          + layouts_to_come(layouts.items(), clue, quotes)
          + successors.size
          - at
          + layouts_to_come(successors[at..], clue, quotes)
        <= most_layouts

      if seen.add((next.spans.size, next.times_used)) {
        layouts.push(next, is_more_promising)
        spec depth = if is_on_course(next.spans.size, next.times_used, clue, quotes) {
          max(depth, next.spans.size)
        } else {
          depth
        }
      }
    }
  }
}

fn Layout.empty(clue: [Text], quotes: [List<Text>]) -> Layout {
  claim is_layout(result, clue, quotes) and result.spans.is_empty()
  claim is_on_course(0, result.times_used, clue, quotes)

  times_used = List.filled(clue.size, 0)
  Layout {
    spans: [],
    times_used,
    least_unused: unused_at_best(clue, times_used, quotes),
    crowding: 0,
  }
}

// Returns a layout for each place that's worth trying for the next quotation.
fn Layout.successors(self, clue: [Text], quotes: [List<Text>]) -> List<Layout> {
  proved require is_longest_first(quotes) and every quote in quotes { says(clue, quote) }
  proved require is_layout(self, clue, quotes) and @spans.size < quotes.size
  claim every next in result {
    is_layout(next, clue, quotes) and next.spans.size == @spans.size + 1
  }

  claim if is_on_course(@spans.size, @times_used, clue, quotes) {
    has_lead(result, @spans.size + 1, clue, quotes)
  }

  claim result.size + layouts_to_come(result, clue, quotes)
    <= layouts_after(@spans.size, clue, quotes)

  found = @places_to_try(clue, quotes[@spans.size..]).map(span => @extended(span, clue, quotes))
  prove layouts_to_come(found, clue, quotes)
    <= found.size * layouts_after(@spans.size + 1, clue, quotes)
  found
}

// Single words are placed last, so there's nothing to gain by trying more than the freest place.
fn Layout.places_to_try(self, clue: [Text], remaining: [List<Text>]) -> List<Span> {
  proved require remaining.size > 0 and says(clue, remaining[0]) and is_longest_first(remaining)
  proved require @times_used.size == clue.size and every times in @times_used { times >= 0 }
  claim every span in result { is_place(span, clue, remaining[0]) }
  claim result.size <= choices_for(clue, remaining[0])
  claim any span in result { loses_nothing(span, clue, @times_used, remaining) }

  quote = remaining[0]
  spans = occurrences(clue, quote)
  if quote.size == 1 and spans.min_by(span => @times_used[span.start]) is some(freest) {
    proof freest_place_loses_nothing(freest, clue, @times_used, remaining)
    [freest]
  } else {
    proof some_place_loses_nothing(spans, clue, @times_used, remaining)
    spans
  }
}

fn is_more_promising(layout: Layout, other: Layout) -> Bool { layout.rank() < other.rank() }

// Between equals, the layout that's furthest along goes first, and then the leftmost.
fn Layout.rank(self) -> (Int, Int, Int, Int) {
  (@least_unused, -@spans.size, @crowding, @spans.last()?.start else 0)
}

fn Layout.extended(self, span: Span, clue: [Text], quotes: [List<Text>]) -> Layout {
  proved require is_layout(self, clue, quotes) and @spans.size < quotes.size
  proved require is_place(span, clue, quotes[@spans.size])
  claim is_layout(result, clue, quotes)
  claim result.spans == @spans + [span] and result.times_used == with_span(@times_used, span)

  var times_used = @times_used, crowding = @crowding
  for at in span.start..span.end {
    crowding += times_used[at]
    times_used[at] += 1
  }

  least_unused = unused_at_best(clue, times_used, quotes[@spans.size + 1..])
  Layout { spans: @spans + [span], times_used, least_unused, crowding }
}

// Counts the words that would stay unused even if each remaining word could be placed on its own.
fn unused_at_best(clue: [Text], times_used: [Int], remaining: [List<Text>]) -> Int {
  claim result == estimate(clue, times_used, remaining)

  var spare = Map<Str, Int>()
  for at, word in clue {
    invariant every other: Text {
      (spare.get(other) else 0) == free_count(other, clue[..at], times_used)
    }

    if times_used[at] == 0 { spare.increment(word) }
  }

  for done, quote in remaining {
    invariant every other in clue { free_count(other, clue, times_used) == 0 or spare.has(other) }
    invariant every other: Text {
      (spare.get(other) else 0)
        == free_count(other, clue, times_used) - quoted_count(other, remaining[..done])
    }

    for at, word in quote {
      invariant every other: Text {
        (spare.get(other) else 0)
          == free_count(other, clue, times_used)
            - quoted_count(other, remaining[..done])
            - quote[..at].count_of(other)
      }

      spare.get_or_insert(word, 0) -= 1
    }
  }

  prove every word in clue { free_count(word, clue, times_used) == 0 or spare.has(word) }
  proof estimate_by_words(spare.entry_list().map(entry => entry.key), clue, times_used, remaining)
  spare.values().sum(count => max(count, 0))
}
