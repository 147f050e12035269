// What producers ask: how one of their own programs did, without the breakdown by group.
import json { Json }
import settings
import url
import server/http { Request }
import server/verbs { Verbs }
import ./access { Client, Producer }
import ./days { Dates, Period }
import ./estimates { usual_min_seconds }
import ./measuring { Query }
import ./names { Name }
import ./questions
import ./refusals
import ./results { Summary }
import ./state { State }
import ./withholding { Threshold }

pub fn add_routes(edit router: http.Router<Client>) {
  router.read("GET /programs/:program/summary", show_summary)
}

pub data ProgramSummary is Json { program: Text, title: Text, total: Summary }

// The inputs are `Later` so that an unknown parameter is refused before they're read. Otherwise a
// misspelled `from` would only be reported as missing, and a malformed program id would get 404.
fn show_summary(
  producer: Producer,
  request: Request,
  program: http.Later<Name>,
  dates: http.Later<Dates>,
) -> ProgramSummary {
  check_only_dates(request)
  (id, Dates { from, to }) = (program.read(), dates.read())
  period = days.read_period(from, to)
  least = settings.Given<Threshold>.get()
  questions.answer(state => summary_for(producer, state, id, period, least))
}

// The library skips a parameter that it doesn't know, so the figures would answer another question.
fn check_only_dates(request: Request) {
  query = request.target().cut('?').1 else return
  for url.Param { name, .. } in url.parse_query(query) {
    refusals.check(name == "from" or name == "to", name, "isn't a parameter of a summary")
  }
}

pub fn summary_for(
  producer: Producer,
  state: State,
  program: Name,
  period: Period,
  least: Threshold,
) -> ProgramSummary {
  claim if succeeds {
    state.programs.row(program) is some(it)
      and producer.owns(it)
      and result.title == it.title
      and result.program == program
  }

  claim if succeeds {
    any measuring.measure(read_from, asked) returned measured {
      identical(read_from, state)
        and asked == query_for(program, period)
        and result.total == results.summarize(measured, least)
    }
  }

  // Their own program is only refused as its measurement is.
  claim if state.programs.row(program) is some(it) and producer.owns(it) and fails refusal {
    any measuring.measure(read_from, asked) failed failure {
      identical(read_from, state)
        and asked == query_for(program, period)
        and identical(failure, refusal)
    }
  }

  title = producer.own_program(state, program).title
  query = query_for(program, period)
  ProgramSummary {
    program,
    title,
    total: results.summarize(measuring.measure(state, query), least),
  }
}

pub fn query_for(program: Name, period: Period) -> Query {
  claim every id: Text { result.programs.has(id) == (id == program) }
  claim result.period == period and result.min_seconds == 180

  Query { programs: Set<Text>.of([program]), period, min_seconds: usual_min_seconds }
}
