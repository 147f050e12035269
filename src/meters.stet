// Each meter sends a report for each day, once the day is over. A report that's sent again replaces
// the old one, so a retry never counts twice.
import error
import json { Json }
import time { Date }
import server/http { Request, Response }
import server/verbs { Verbs }
import ./access { Admin, Client, Reporter }
import ./days
import ./names { Name }
import ./paging { Listing, Wanted }
import ./panel { Home }
import ./refusals
import ./state { database }
import ./viewing { Interval, Report, Source }

pub fn add_routes(edit router: http.Router<Client>) {
  router.read("GET /missing-reports/:day", list_missing)
  router.with(http.Options { max_body: 1 << 20 }, group => {
    group.write("PUT /reports/:day", put_report)
  })
}

// Overlaps are harmless, since a second counts once. But a long interval is matched to many
// airings, so a meter that's stuck repeating one would slow down every question about its days.
const max_seconds_per_panelist = 2 * days.seconds_per_day

data IntervalBody { panelist: Name, start: Moment, end: Moment, source: Source }
data ReportBody is Json { intervals: List<IntervalBody> }

fn put_report(reporter: Reporter, request: Request, day: Date, body: ReportBody) -> Response {
  database.write(request, reporter.caller, (state, tx) => {
    home = state.homes.get(reporter.home) else panic("a meter's key doesn't outlast its home")
    meter = home.meter(reporter.meter) else panic("a home keeps its meters")
    if not meter.tenure.covers(day) {
      fail error.conflict("this meter isn't in service on that day", code: "not_in_service")
    }

    if days.second_of(tx.now) < days.end_of(day) {
      fail error.conflict("that day isn't over yet", code: "day_not_over")
    }

    state.reports.put((reporter.home, reporter.meter, day), read_report(home, day, body))
    http.empty(204)
  })
}

fn read_report(home: Home, day: Date, body: ReportBody) -> Report {
  // It has just what was sent, and all of that is about the home's own panelists.
  claim if succeeds {
    every interval: Interval {
      result.has(interval) == any sent in body.intervals { is_as_sent(interval, sent) }
    }
  }

  claim if succeeds {
    every sent in body.intervals {
      any panelist in home.panelists {
        panelist.id == sent.panelist and panel.is_during(day, panelist.tenure)
      }
    }
  }

  // Consent, tenures and periods are judged by a report's day, so it has no other day's viewing.
  claim if succeeds {
    every interval: Interval {
      if result.has(interval) {
        days.start_of(day) <= interval.start and interval.end <= days.start_of(day) + 86_400
      }
    }
  }

  var intervals = List<Interval>()
  for i, sent in body.intervals {
    invariant intervals.size == i
      and every j, interval in intervals { is_as_sent(interval, body.intervals[j]) }

    field = "intervals[{i}]"
    (start, end) = (days.second_of(sent.start), days.second_of(sent.end))
    is_on_panel = home.panelist(sent.panelist) is some(panelist) and panelist.tenure.covers(day)
    refusals.check(is_on_panel, field, "isn't of one of this home's panelists on that day")
    refusals.check(sent.start <= sent.end, field, "ends before it starts")
    refusals.check(
      days.start_of(day) <= start and end <= days.end_of(day),
      field,
      "must be within the day",
    )
    intervals.push(Interval { panelist: sent.panelist, start, end, source: sent.source })
  }

  for panelist in home.panelists {
    seconds = intervals.sum(it => if it.panelist == panelist.id { it.end - it.start } else { 0 })
    refusals.check(
      seconds <= max_seconds_per_panelist,
      "intervals",
      "add up to over 48 hours for one panelist",
    )
  }

  Report(intervals)
}

spec fn is_as_sent(interval: Interval, sent: IntervalBody) -> Bool {
  interval.panelist == sent.panelist
    and interval.start == days.second_of(sent.start)
    and interval.end == days.second_of(sent.end)
    and interval.source == sent.source
}

data Silent is Json { home: Text, meters: List<Text> }

// Tells an admin which meters to chase, since each one keeps its home out of the sample.
fn list_missing(_: Admin, request: Request, day: Date, wanted: Wanted) -> Listing<Silent> {
  database.read(request, state => {
    page = state.homes.all().page(wanted.cursor, wanted.limit, (id, home) => {
      var silent = List<Text>()
      for meter in home.meters {
        if meter.tenure.covers(day) and not state.reports.has((id, meter.id, day)) {
          silent.push(meter.id)
        }
      }

      if silent.is_empty() { none } else { Silent { home: id, meters: silent } }
    })

    Listing { items: page.items, next: page.next }
  })
}
