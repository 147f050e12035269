// What producers ask: how one of their own programs did, without the breakdown by group.
import json { Json }
import settings
import server/http { Request }
import server/verbs { Verbs }
import ./access { Client, Producer }
import ./days { Dates }
import ./estimates { usual_min_seconds }
import ./measuring { Query }
import ./names { Name }
import ./results { Summary }
import ./state { database }
import ./withholding { Threshold }

pub fn add_routes(edit router: http.Router<Client>) {
  router.read("GET /programs/:program/summary", show_summary)
}

data ProgramSummary is Json { program: Text, title: Text, total: Summary }

fn show_summary(
  producer: Producer,
  request: Request,
  program: Name,
  dates: Dates,
) -> ProgramSummary {
  period = days.read_period(dates.from, dates.to)
  least = settings.Given<Threshold>.get()
  database.read(request, state => {
    title = producer.own_program(state, program).title
    measured = measuring.measure(state, Query {
      programs: Set<Text>.of([program]),
      period,
      min_seconds: usual_min_seconds,
    })

    ProgramSummary { program, title, total: results.summarize(measured, least) }
  })
}
