// Stretches of one program, in seconds from its beginning.
import ./days

// The furthest that an airing or an interval can get: a day past the last position.
const last_second = days.max_position + days.seconds_per_day

// From `start` up to, but not including, `end`.
pub data Span { start: Int, end: Int } where 0 <= start < end <= last_second

pub spec fn all_seconds() -> List<Int> { range_list(0, last_second) }

pub spec fn Span.has(self, second: Int) -> Bool { @start <= second < @end }

pub spec fn covers(spans: [Span], second: Int) -> Bool {
  any span in spans { span.has(second) }
}

spec fn are_apart(spans: [Span]) -> Bool {
  every i in 0..spans.size {
    every j in 0..i { spans[j].end < spans[i].start }
  }
}

pub fn Span.overlap(self, other: Span) -> Span? {
  claim every second: Int {
    (result is some(both) and both.has(second)) == (@has(second) and other.has(second))
  }

  (start, end) = (max(@start, other.start), min(@end, other.end))
  if start < end { Span { start, end } } else { none }
}

// Returns the same seconds as spans that are in order and don't touch.
pub fn merge(spans: [Span]) -> List<Span> {
  claim are_apart(result)
  claim every second: Int { covers(result, second) == covers(spans, second) }

  in_order = spans.sorted_by(span => span.start)
  var merged = List<Span>()
  for at, span in in_order {
    invariant every second: Int { covers(merged, second) == covers(in_order[..at], second) }
    invariant every earlier in merged {
      every later in in_order[at..] { earlier.start <= later.start }
    }

    if merged.last() is some(last) and span.start <= last.end {
      merged[merged.size - 1] = Span { start: last.start, end: max(last.end, span.end) }
    } else {
      merged.push(span)
    }
  }

  merged
}

pub fn distinct_seconds(spans: [Span]) -> Int {
  // Each second counts once, however many of the spans have it.
  claim result == all_seconds().count(second => covers(spans, second))

  merged = merge(spans)
  proof lengths_add_up(merged)
  merged.sum(span => span.end - span.start)
}

spec fn covered_before(spans: [Span], limit: Int) -> Int {
  range_list(0, limit).count(second => covers(spans, second))
}

proof fn lengths_add_up(spans: [Span]) {
  require are_apart(spans)

  claim spans.sum(span => span.end - span.start) == covered_before(spans, last_second)

  if spans.last() is some(last) {
    lengths_add_up(spans[..spans.size - 1])
    one_more_span(spans[..spans.size - 1], last, last_second)
  }
}

proof fn one_more_span(spans: [Span], next: Span, limit: Int) {
  require limit >= 0, every span in spans { span.end <= next.start }

  claim covered_before(spans + [next], limit)
    == covered_before(spans, limit) + max(min(limit, next.end) - next.start, 0)

  decreases limit

  if limit > 0 { one_more_span(spans, next, limit - 1) }
}

// How many seconds pass a test, if all of the first `count` do, or if no others do.
pub proof fn count_from_start(count: Int, is_in: fn(Int) -> Bool) {
  require count >= 0

  claim if every second in 0..count { is_in(second) } {
    all_seconds().count(is_in) >= min(count, last_second)
  }

  claim if every second: Int { second < count or not is_in(second) } {
    all_seconds().count(is_in) <= min(count, last_second)
  }

  count_before(count, last_second)
}

proof fn count_before(count: Int, limit: Int) {
  require count >= 0, limit >= 0

  claim range_list(0, limit).count(second => second < count) == min(count, limit)

  decreases limit

  if limit > 0 { count_before(count, limit - 1) }
}
