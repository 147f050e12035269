// What researchers ask.
import json { Json }
import settings
import time { Date }
import server/http
import server/verbs { Verbs }
import ./access { Client, Researcher }
import ./areas { Areas }
import ./coverage { Names }
import ./days { Dates }
import ./estimates
import ./groups { Grouping }
import ./measuring { Query }
import ./questions
import ./results { Breakdown }
import ./sampling { Sample }
import ./state { State }
import ./weekly_results { WeeklyReach }
import ./weeks { WeeklyQuery }
import ./withholding { Threshold }

pub fn add_routes(edit router: http.Router<Client>) {
  router.read("GET /sample", show_sample)
  router.with(http.Options { max_body: 8 << 20 }, group => {
    group.read("POST /audience", show_audience)
    group.read("POST /weekly-reach", show_weekly_reach)
  })
}

type MinSeconds = Int where 1 <= it

data Question is Json {
  programs: Names,
  from: Date,
  to: Date,
  min_seconds: MinSeconds = estimates.usual_min_seconds,
  areas: Areas?,
}

fn show_audience(_: Researcher, question: Question) -> Breakdown {
  period = days.read_period(question.from, question.to)
  least = settings.Given<Threshold>.get()
  questions.answer(state => {
    query = Query {
      programs: coverage.listed(state, question.programs),
      period,
      min_seconds: question.min_seconds,
    }

    audience_of(state, query, question.areas, least)
  })
}

fn audience_of(state: State, query: Query, wanted: Areas?, least: Threshold) -> Breakdown {
  claim if succeeds {
    any measuring.measure(read_from, asked) returned measured {
      identical(read_from, state)
        and asked == query
        and result == results.break_down(measured, least, wanted)
        and if wanted is some(listed) { areas.are_known(listed, measured.population) }
    }
  }

  // Distinct areas get a question refused only for an unknown region, and never in place of a 409.
  claim if wanted is some(listed) and areas.are_distinct(listed) and fails refusal {
    (any measuring.measure(_, _) failed failure { identical(failure, refusal) })
      or any measuring.measure(_, _) returned measured {
        not areas.are_known(listed, measured.population)
      }
  }

  if wanted is some(listed) { areas.check_distinct(listed) }
  measured = measuring.measure(state, query)
  if wanted is some(listed) { areas.check_known(listed, measured.population) }
  results.break_down(measured, least, wanted)
}

type WeekCount = Int where 1 <= it <= 53

data WeeklyQuestion is Json {
  from: Date,
  weeks: WeekCount,
  programs: Names?,
  genres: Names?,
  min_seconds: MinSeconds = estimates.usual_min_seconds,
}

fn show_weekly_reach(_: Researcher, question: WeeklyQuestion) -> WeeklyReach {
  least = settings.Given<Threshold>.get()
  questions.answer(state => weekly_reach_of(state, question, least))
}

fn weekly_reach_of(state: State, question: WeeklyQuestion, least: Threshold) -> WeeklyReach {
  claim if succeeds {
    any weeks.measure(read_from, asked) returned measured {
      identical(read_from, state)
        and is_asked(asked, state, question)
        and result == weekly_results.summarize(measured, least)
    }
  }

  query = WeeklyQuery {
    periods: days.read_weeks(question.from, question.weeks),
    programs: coverage.covered(state, question.programs, question.genres),
    min_seconds: question.min_seconds,
  }

  weekly_results.summarize(weeks.measure(state, query), least)
}

spec fn is_asked(query: WeeklyQuery, state: State, question: WeeklyQuestion) -> Bool {
  query.periods.size == question.weeks
    and days.are_weeks(query.periods, question.from)
    and query.min_seconds == question.min_seconds
    and every id: Text {
      query.programs.has(id) == coverage.is_covered(state, question.programs, question.genres, id)
    }
}

data GroupSize { group: Text, population: Int, panelists: Int }

data SampleView is Json {
  homes: Int,
  homes_left_out: Int,
  panelists: Int,
  effective_panelists: Int,
  age_groups: List<GroupSize>,
  regions: List<GroupSize>,
}

fn show_sample(_: Researcher, dates: Dates) -> SampleView {
  period = days.read_period(dates.from, dates.to)
  questions.answer(state => describe(sampling.draw(state, period)))
}

fn describe(sample: Sample) -> SampleView {
  SampleView {
    homes: sample.home_count(),
    homes_left_out: sample.homes_left_out,
    panelists: sample.members.size,
    effective_panelists: sample.effective_size(),
    age_groups: sizes_of(sample, :by_age),
    regions: sizes_of(sample, :by_region),
  }
}

fn sizes_of(sample: Sample, grouping: Grouping) -> List<GroupSize> {
  grouping.groups_in(sample.population).map(group => GroupSize {
    group: group.name,
    population: group.people,
    panelists: sample.members.count(member => group.has(member.weighted.cell)),
  })
}
