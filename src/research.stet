// What researchers ask.
import json { Json }
import time { Date }
import server/http { Request }
import server/verbs { Verbs }
import ./access { Client, Researcher }
import ./days { Period }
import ./sampling { Sample }
import ./state { database }

pub fn add_routes(edit router: http.Router<Client>) {
  // A year of reports takes much longer to read than a request usually gets.
  router.with(http.Options { time_limit: 10m, cpu: 60s }, group => {
    group.read("GET /sample", show_sample)
  })
}

data Dates is http.Query { from: Date, to: Date }

data GroupSize { group: Text, population: Int, panelists: Int }

data SampleView is Json {
  homes: Int,
  homes_left_out: Int,
  panelists: Int,
  effective_panelists: Int,
  age_groups: List<GroupSize>,
  regions: List<GroupSize>,
}

fn show_sample(_: Researcher, request: Request, dates: Dates) -> SampleView {
  period = days.read_period(dates.from, dates.to)
  database.read(request, state => describe(sampling.draw(state, period)))
}

fn describe(sample: Sample) -> SampleView {
  totals = sample.population
  cells = sample.members.map(member => member.weighted.cell)
  SampleView {
    homes: sample.home_count(),
    homes_left_out: sample.homes_left_out,
    panelists: cells.size,
    effective_panelists: sample.effective_size(),
    age_groups: List.filled_by(totals.age_groups.size, i => GroupSize {
      group: totals.age_group_name(i),
      population: totals.age_groups[i].people,
      panelists: cells.count(cell => cell.age_group == i),
    }),
    regions: List.filled_by(totals.regions.size, i => GroupSize {
      group: totals.regions[i].id,
      population: totals.regions[i].people,
      panelists: cells.count(cell => cell.region == i),
    }),
  }
}
