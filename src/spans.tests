type Small = Int where 0 <= it < 24

test "a set has exactly the bytes of its spans" (drawn: List<(Small, Small)>) {
  spans = drawn.map(((start, size)) => Span(start, size % 5 + 1))
  set = SpanSet.of(spans)
  for offset in -1..32 {
    expect (set.run_at(offset) is not none) == spans.any(span => span.start <= offset < span.end)
  }
}

test "spans that touch become one run" {
  set = SpanSet.of([Span(9, 1), Span(4, 4), Span(0, 4), Span(5, 1)])
  expect set.runs == [Span(0, 8), Span(9, 1)]
  expect set.covers(Span(2, 6)) and not set.covers(Span(7, 3))
}
