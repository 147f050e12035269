import random
import ./viewing { FromChannel, OnDemand }

fn on(
  channel: Str,
  program: Str,
  showing: Showing,
  start: Int,
  end: Int,
  position: Int = 0,
) -> Broadcast {
  Broadcast { channel, airing: Airing { program, showing, start, end, position } }
}

// The film is program 0 and lasts 1,000 seconds. The news, program 1, interrupts it. Only the first
// and last 100 seconds of the match, program 2, were shown.
fn evening() -> Schedule {
  Schedule([
    on("tv1", "film", :first, 1_700, 2_200, position: 500),
    on("tv1", "news", :first, 1_500, 1_600),
    on("tv1", "film", :first, 1_000, 1_500),
    on("tv2", "film", :repeat, 5_000, 6_000),
    on("tv2", "match", :first, 1_000, 1_100),
    on("tv2", "match", :first, 1_100, 1_200, position: 900),
  ])
}

fn tuned(channel: Str, start: Int, end: Int, delay_seconds: Int = 0) -> Interval {
  Interval { panelist: "ann", start, end, source: :channel(FromChannel { channel, delay_seconds }) }
}

fn played(program: Str, position: Int, seconds: Int) -> Interval {
  Interval {
    panelist: "ann",
    start: 9_000,
    end: 9_000 + seconds,
    source: :on_demand(OnDemand { program, position }),
  }
}

// Each program that was seen, with its seconds live, in repeats and as catch-up.
fn credit(intervals: [Interval]) -> List<(Int, Int, Int, Int)> {
  var seen = Seen()
  for interval in intervals { seen.add(interval, evening()) }
  seen.by_program(evening()).map(it => (Int(it.program), it.live, it.repeat, it.catch_up))
}

test "an interval is split among the programs that aired during it" {
  expect credit([tuned("tv1", 1_400, 1_750)]) == [(0, 150, 0, 0), (1, 100, 0, 0)]
  expect credit([tuned("tv1", 0, 9_000)]) == [(0, 1_000, 0, 0), (1, 100, 0, 0)]
}

test "gaps, other channels and empty intervals count for nothing" {
  expect credit([tuned("tv1", 0, 1_000), tuned("tv1", 1_600, 1_700), tuned("tv1", 2_200, 2_300)])
    == []
  expect credit([tuned("tv3", 1_000, 2_000), tuned("tv1", 1_200, 1_200), played("film", 5, 0)])
    == []
}

test "a recording is credited to what aired when it was made" {
  expect credit([tuned("tv1", 1_700, 1_800, delay_seconds: 200)]) == [(1, 0, 0, 100)]
  expect credit([tuned("tv2", 9_000, 9_100, delay_seconds: 4_000)]) == [(0, 0, 0, 100)]
}

test "up to a minute behind is still live" {
  expect credit([tuned("tv1", 1_560, 1_660, delay_seconds: 60)]) == [(1, 100, 0, 0)]
  expect credit([tuned("tv1", 1_561, 1_661, delay_seconds: 61)]) == [(1, 0, 0, 100)]
}

test "viewing on demand counts only for the parts that aired" {
  expect evening().total_length() == 1_000 + 100 + 200
  expect credit([played("match", 50, 5_000)]) == [(2, 0, 0, 150)]
  expect credit([played("match", 100, 800), played("unaired", 0, 100)]) == []
}

test "a second that's seen again, on any channel or device, counts once" {
  live = tuned("tv1", 1_000, 1_300)
  expect credit([played("film", 0, 900), tuned("tv2", 5_200, 5_500), live, live])
    == [(0, 300, 200, 400)]
}

// A question keeps a Seen for a whole period, so one that grew with each interval would let a
// single meter use up its memory.
test "what's kept of a panelist's viewing is limited by what aired, however much is reported" (
  seed: u32,
) {
  set_time_limit(120s)
  var rng = random.new(seed), seen = Seen()
  (schedule, spread, longest) = (evening(), 1 + rng.below(1_200), 1 << rng.below(10))
  for _ in 0..20_000 {
    (start, seconds) = (rng.below(spread), 1 + rng.below(longest))
    (channel, from) = [("tv1", 1_000), ("tv2", 1_000), ("tv2", 5_000)][rng.below(3)]
    interval = if rng.below(4) == 0 {
      played("film", start, seconds)
    } else {
      tuned(channel, from + start, from + start + seconds, rng.below(120))
    }

    seen.add(interval, schedule)
    expect seen.pieces.size <= 6 * schedule.total_length()
  }
}
