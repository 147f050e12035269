// What really aired.
import json { Json }
import ./days { Position }
import ./names { Name }

pub type Showing = first | repeat
pub Showing is Json

// An unbroken stretch of a program on a channel, from the second `start` up to `end`. A program
// that's interrupted has an airing for each part, and `position` says where each one picks up.
pub data Airing { program: Name, showing: Showing, start: Int, end: Int, position: Position }
  where start < end

pub data Broadcast { channel: Text, airing: Airing }

// The airings that began on one channel on one day. Gaps are allowed, as for trailers.
pub data AsRunLog { airings: List<Airing> } where is_in_sequence(airings)

// A channel shows one thing at a time.
pub fn is_in_sequence(airings: [Airing]) -> Bool {
  claim result == every i in 1..airings.size { airings[i - 1].end <= airings[i].start }

  for i in 1..airings.size {
    if airings[i].start < airings[i - 1].end { return false }
  }

  true
}

// Whether a day's last airing is still on when the next day's first one begins.
pub fn runs_into(earlier: AsRunLog?, later: AsRunLog?) -> Bool {
  earlier?.airings.last() is some(last)
    and later?.airings.first() is some(first)
    and last.end > first.start
}
