// Stretches of one program, in seconds from its beginning.
part proofs/spans

import ./days

// The furthest that an airing or an interval can get: a day past the last position.
const last_second = days.max_position + days.seconds_per_day

// From `start` up to, but not including, `end`.
pub data Span { start: Int, end: Int } where 0 <= start < end <= last_second

pub spec fn all_seconds() -> List<Int> { range_list(0, last_second) }

pub spec fn Span.has(self, second: Int) -> Bool { @start <= second < @end }

pub spec fn covers(spans: [Span], second: Int) -> Bool {
  any span in spans { span.has(second) }
}

spec fn are_apart(spans: [Span]) -> Bool {
  every i in 0..spans.size {
    every j in 0..i { spans[j].end < spans[i].start }
  }
}

pub fn Span.overlap(self, other: Span) -> Span? {
  claim every second: Int {
    (result is some(both) and both.has(second)) == (@has(second) and other.has(second))
  }

  (start, end) = (max(@start, other.start), min(@end, other.end))
  if start < end { Span { start, end } } else { none }
}

// Returns the same seconds as spans that are in order and don't touch.
pub fn merge(spans: [Span]) -> List<Span> {
  claim are_apart(result)
  claim every second: Int { covers(result, second) == covers(spans, second) }

  in_order = spans.sorted_by(span => span.start)
  var merged = List<Span>()
  for at, span in in_order {
    invariant every second: Int { covers(merged, second) == covers(in_order[..at], second) }
    invariant every earlier in merged {
      every later in in_order[at..] { earlier.start <= later.start }
    }

    if merged.last() is some(last) and span.start <= last.end {
      merged[merged.size - 1] = Span { start: last.start, end: max(last.end, span.end) }
    } else {
      merged.push(span)
    }
  }

  merged
}

pub fn distinct_seconds(spans: [Span]) -> Int {
  // Each second counts once, however many of the spans have it.
  claim result == all_seconds().count(second => covers(spans, second))

  merged = merge(spans)
  proof lengths_add_up(merged)
  merged.sum(span => span.end - span.start)
}
