// Why the search in coverage.stet can be trusted. None of this runs.
part of coverage

// The same places, for the same quotations in another order.
spec fn reordered(spans: [Span], clue: [Text], from: [List<Text>], to: [List<Text>]) -> [Span] {
  require are_places(spans, clue, from), is_permutation(from, to)
  claim are_places(result, clue, to)
  claim every at in 0..clue.size { uses_of(at, result) == uses_of(at, spans) }
  decreases to.size

  last = to.last() else return []
  at = from.find(last) else return []
  reordered(spans.without(at), clue, from.without(at), to[..to.size - 1]) + [spans[at]]
}
