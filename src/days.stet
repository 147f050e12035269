// Time is counted in whole seconds since 1970. A day is a day in UTC, which turns in the Nordic
// small hours and is never made longer or shorter by a clock change.
import error
import time { Date }
import server/http
import ./refusals

pub const seconds_per_day = 86_400

// A fraction of a second is dropped, so times that touch still touch.
pub fn second_of(moment: Moment) -> Int {
  claim result * 1_000_000 <= moment.micros() < (result + 1) * 1_000_000

  moment.micros().floor_div(1_000_000)
}

pub fn start_of(day: Date) -> Int {
  claim result * 1_000_000 == day.start_of_day().micros()

  day.day_number() * seconds_per_day
}

pub fn end_of(day: Date) -> Int { start_of(day) + seconds_per_day }

// The days that a result covers. Both ends are included.
pub data Period { from: Date, to: Date } where from <= to

pub fn Period.dates(self) -> List<Date> {
  claim every day: Date { result.has(day) == (@from <= day <= @to) }

  @from.through(@to)
}

// A period as it's sent in a query string.
pub data Dates is http.Query { from: Date, to: Date }

pub fn read_period(from: Date, to: Date) -> Period {
  refusals.check(from <= to, "to", "is before from")
  refusals.check(time.days_between(from, to) < 366, "to", "makes a period of over 366 days")
  Period { from, to }
}

// Seven days each, starting on `from`.
pub fn read_weeks(from: Date, count: Size) -> List<Period> {
  claim if succeeds { result.size == count and are_weeks(result, from) }

  var weeks = List<Period>()
  for i in 0..count {
    (some(first), some(last)) = (from.plus_days(7 * i), from.plus_days(7 * i + 6))
      else fail error.with_field(error.bad_request("run past the year 9999"), "weeks")
    weeks.push(Period { from: first, to: last })
  }

  weeks
}

pub spec fn are_weeks(periods: [Period], from: Date) -> Bool {
  every i, week in periods {
    week.from.day_number() == from.day_number() + 7 * i
      and week.to.day_number() == week.from.day_number() + 6
  }
}

pub const max_position = 10_000_000  // This allows about 115 days of slow TV.

// A second of a program, counted from its beginning.
pub type Position = Int where 0 <= it <= max_position

expect start_of(Date { year: 1970, month: 1, day: 2 }) == 86_400
expect end_of(Date { year: 1969, month: 12, day: 31 }) == 0
expect second_of(Moment.from_ms(1_999)) == 1 and second_of(Moment.from_ms(-1)) == -1
