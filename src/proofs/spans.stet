part of spans

spec fn covered_before(spans: [Span], limit: Int) -> Int {
  range_list(0, limit).count(second => covers(spans, second))
}

proof fn lengths_add_up(spans: [Span]) {
  require are_apart(spans)

  claim spans.sum(span => span.end - span.start) == covered_before(spans, last_second)

  if spans.last() is some(last) {
    lengths_add_up(spans[..spans.size - 1])
    one_more_span(spans[..spans.size - 1], last, last_second)
  }
}

proof fn one_more_span(spans: [Span], next: Span, limit: Int) {
  require limit >= 0, every span in spans { span.end <= next.start }

  claim covered_before(spans + [next], limit)
    == covered_before(spans, limit) + max(min(limit, next.end) - next.start, 0)

  decreases limit

  if limit > 0 { one_more_span(spans, next, limit - 1) }
}

// How many seconds pass a test, if all of the first `count` do, or if no others do.
pub proof fn count_from_start(count: Int, is_in: fn(Int) -> Bool) {
  require count >= 0

  claim if every second in 0..count { is_in(second) } {
    all_seconds().count(is_in) >= min(count, last_second)
  }

  claim if every second: Int { second < count or not is_in(second) } {
    all_seconds().count(is_in) <= min(count, last_second)
  }

  count_before(count, last_second)
}

proof fn count_before(count: Int, limit: Int) {
  require count >= 0, limit >= 0

  claim range_list(0, limit).count(second => second < count) == min(count, limit)

  decreases limit

  if limit > 0 { count_before(count, limit - 1) }
}
