fn spans_of(pairs: [(Int, Int)]) -> List<Span> { pairs.map(((start, end)) => Span { start, end }) }

test "spans that overlap, touch or lie inside one another become one" {
  spans = spans_of([(50, 60), (0, 10), (5, 20), (20, 30), (52, 55), (0, 10), (31, 32)])
  expect merge(spans) == spans_of([(0, 30), (31, 32), (50, 60)])
  expect distinct_seconds(spans) == 41
  expect distinct_seconds([]) == 0
}

test "spans that only touch don't overlap" {
  span = Span { start: 10, end: 20 }
  expect span.overlap(Span { start: 19, end: 30 }) == Span { start: 19, end: 20 }
  expect span.overlap(Span { start: 20, end: 30 }) is none
}
