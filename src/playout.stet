// The playout system sends each channel's as-run log, a day at a time. A log that's sent again
// replaces the old one, whether the day has gone on or there was a mistake.
import json { Json }
import time { Date }
import server/http { Request, Response }
import server/verbs { Verbs }
import ./access { Client, Playout }
import ./airings { Airing, AsRunLog, Showing }
import ./days { Position }
import ./names { Name }
import ./refusals
import ./state { database, State }

pub fn add_routes(edit router: http.Router<Client>) {
  router.with(http.Options { max_body: 1 << 20 }, group => {
    group.write("PUT /channels/:channel/logs/:day", put_log)
  })
}

data AiringBody { program: Name, showing: Showing, start: Moment, end: Moment, position: Position? }

data LogBody is Json { airings: List<AiringBody> }

fn put_log(
  playout: Playout,
  request: Request,
  channel: Name,
  day: Date,
  body: LogBody,
) -> Response {
  database.write(request, playout.caller, (state, tx) => {
    state.logs.put((channel, day), read_log(state, day, body, tx.now))
    http.empty(204)
  })
}

fn read_log(state: State, day: Date, body: LogBody, now: Moment) -> AsRunLog {
  // It has just what was sent, and none of that is only planned.
  claim if succeeds {
    every airing: Airing {
      result.airings.has(airing) == any sent in body.airings { is_as_sent(airing, sent) }
    }
  }

  claim if succeeds {
    every sent in body.airings { sent.end <= now }
  }

  // It can't reach past the next day, so `State.rules` need only compare it with that day's log.
  claim if succeeds {
    every airing in result.airings {
      days.start_of(day) <= airing.start and airing.end < days.start_of(day) + 2 * 86_400
    }
  }

  beginnings = beginnings_in(body)
  var aired = List<Airing>()
  for i, sent in body.airings {
    invariant aired.size == i and every j, airing in aired { is_as_sent(airing, body.airings[j]) }

    field = "airings[{i}]"
    (start, end) = (days.second_of(sent.start), days.second_of(sent.end))
    refusals.check(state.programs.has(sent.program), field, "isn't of a program in the catalog")
    refusals.check(days.start_of(day) <= start < days.end_of(day), field, "must start on this day")
    refusals.check(0 < end - start <= days.seconds_per_day, field, "must last 1 second to 24 hours")
    refusals.check(sent.end <= now, field, "hasn't ended yet")
    resumes = sent.showing is :first and beginnings.get(sent.program) != sent.start
    refusals.check(
      not resumes or sent.position is not none,
      field,
      "follows a break, so it needs a position",
    )
    aired.push(Airing {
      program: sent.program,
      showing: sent.showing,
      start,
      end,
      position: sent.position else 0,
    })
  }

  aired.sort_by(airing => airing.start)
  refusals.check(airings.is_in_sequence(aired), "airings", "must not overlap")
  AsRunLog { airings: aired }
}

// When the earliest `first` airing of each program starts.
fn beginnings_in(body: LogBody) -> Map<Text, Moment> {
  var beginnings = Map<Text, Moment>()
  for sent in body.airings {
    if sent.showing is not :first { continue }
    edit earliest = beginnings.get_or_insert(sent.program, sent.start)
    earliest = min(earliest, sent.start)
  }

  beginnings
}

spec fn is_as_sent(airing: Airing, sent: AiringBody) -> Bool {
  airing.program == sent.program
    and airing.showing == sent.showing
    and airing.start == days.second_of(sent.start)
    and airing.end == days.second_of(sent.end)
    and airing.position == (sent.position else 0)
}
