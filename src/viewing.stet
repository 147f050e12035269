// What a meter saw.
import json { Json }
import server/store
import ./days { Position }
import ./names { Name }

// How far behind the broadcast the screen was, as with a recording. This allows about 30 years.
pub type Delay = Int where 0 <= it <= 1_000_000_000

pub data FromChannel { channel: Name, delay_seconds: Delay = 0 }

// `position` is where the player was when the interval began.
pub data OnDemand { program: Name, position: Position }

pub type Source = channel(FromChannel) | on_demand(OnDemand)
pub Source is Json { tag = :member("kind") }

// One person's viewing at normal speed, from the second `start` up to `end`. A pause or a skip
// begins a new interval.
pub data Interval { panelist: Name, start: Int, end: Int, source: Source } where start <= end

// All that one meter saw on one day. An empty report says that nobody watched, which is different
// from having no report. It's kept as it was sent, and matched to airings only when someone asks,
// so logs and reports may arrive, and be corrected, in any order.
pub type Report { intervals: List<Interval> }
pub Report is store.Row
pub Report is Equal

pub fn Report.new(take intervals: List<Interval>) -> Report {
  claim every interval: Interval { result.has(interval) == (old intervals).has(interval) }

  Report { intervals }
}

pub spec fn Report.has(self, interval: Interval) -> Bool { @intervals.has(interval) }

// This is the only way to read viewing, and package.stet says which module may call it.
pub fn Report.viewing(self) -> [Interval] {
  claim every interval: Interval { result.has(interval) == @has(interval) }

  @intervals
}
