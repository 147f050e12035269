// Rules about whole answers, most of which compare two. Nothing calls this code: `stet prove`
// proves it. The files that end in _promises.stet have those that need a module's private terms.
import error
import ./access { Producer }
import ./areas { Areas }
import ./broadcasts { logged }
import ./days { Period }
import ./estimates { Identity }
import ./measuring { Measurement, Query }
import ./names { Name }
import ./producers
import ./results { Breakdown }
import ./sampling
import ./state { State }
import ./weekly_results
import ./weeks { WeeklyQuery }
import ./withholding { Threshold }

// Asks the same question about some programs, and then about those and more. If the first gets an
// answer, so does the second, and no reach in it is lower. A total that was shown is still shown.
pub fn more_programs_never_lower_reach(
  state: State,
  query: Query,
  more: Set<Text>,
  asked: Areas?,
  least: Threshold,
) -> ProofOnly<Bool> fails nothing {
  proved require if asked is some(listed) { areas.are_distinct(listed) }
  proved require every program in query.programs { more.has(program) }

  claim result

  wider = Query { ..query, programs: more }
  first = measuring.measure(state, query) catch _ { return proof_only(true) }
  second = measuring.measure(state, wider) catch _ { return proof_only(false) }

  // This is why it holds: the sample and its weights don't depend on the programs.
  prove first.sample == second.sample
  proof measuring.more_programs_reach_no_fewer(first, second, state, query, wider)
  before = results.break_down(first, least, asked)
  after = results.break_down(second, least, asked)
  proof results.more_reached_shows_no_less(before, after, first, second, least, asked)
  proof_only(results.shows_no_less_reach(before, after))
}

// A measurement is made without a look at the areas, since a `Query` doesn't have them.
pub fn areas_change_nothing_else(
  measured: Measurement,
  asked: Areas,
  least: Threshold,
) -> ProofOnly<Bool> {
  proved require areas.are_distinct(asked)

  claim result

  plain = results.break_down(measured, least)
  with_areas = results.break_down(measured, least, asked)
  proof_only(plain == Breakdown { ..with_areas, areas: none })
}

// Asks for the weekly reach of some programs, and then of those and more. If the first gets an
// answer, so does the second, and no week, group or total that both show is lower in it.
pub fn more_programs_never_lower_weekly_reach(
  state: State,
  query: WeeklyQuery,
  more: Set<Text>,
  least: Threshold,
) -> ProofOnly<Bool> fails nothing {
  proved require every program in query.programs { more.has(program) }

  claim result

  wider = WeeklyQuery { ..query, programs: more }
  first = weeks.measure(state, query) catch _ { return proof_only(true) }
  second = weeks.measure(state, wider) catch _ { return proof_only(false) }
  proof weeks.more_programs_reach_no_fewer(first, second, state, query, wider)
  before = weekly_results.summarize(first, least)
  after = weekly_results.summarize(second, least)
  proof weekly_results.more_reached_shows_no_less(before, after, first, second, least)
  proof_only(weekly_results.shows_no_less_reach(before, after))
}

// Asks about some weeks, and then about one of them as `POST /audience` does. That week has an
// error and no figures just if it's refused there, and otherwise shows no other reach.
pub fn a_week_is_as_if_asked_alone(
  state: State,
  query: WeeklyQuery,
  at: Size,
  least: Threshold,
) -> ProofOnly<Bool> fails nothing {
  proved require at < query.periods.size

  claim result

  together = weeks.measure(state, query) catch _ { return proof_only(true) }
  week = weekly_results.summarize(together, least).weeks[at]
  asked = Query {
    programs: query.programs,
    period: query.periods[at],
    min_seconds: query.min_seconds,
  }

  alone = measuring.measure(state, asked) catch _ {
    return proof_only(week.error is not none and week.reach is none and week.panelists is none)
  }

  :measured(in_run) = together[at].outcome else return proof_only(false)
  proof measuring.only_own_airings_count(in_run, alone, state, state, asked)
  reach = results.break_down(alone, least).total.reach
  proof_only(week.error is none and (week.reach is none or week.reach == reach))
}

// If all who were ever reached are among too few panelists, no reach is shown, however many weeks
// they watched.
pub fn a_few_viewers_show_nothing(
  state: State,
  query: WeeklyQuery,
  few: [Identity],
  least: Threshold,
) -> ProofOnly<Bool> fails nothing {
  proved require few.size < least.panelists

  claim result

  together = weeks.measure(state, query) catch _ { return proof_only(true) }
  reply = weekly_results.summarize(together, least)
  spec are_few = every week in weeks.measurements(together) {
    estimates.reaches_only(week.viewers, few)
  }

  prove if are_few { weekly_results.shows_no_reach(reply) } by {
    weekly_results.few_reached_show_nothing(reply, together, few, least)
  }

  proof_only(not are_few or weekly_results.shows_no_reach(reply))
}

// The next two show that a summary says nothing of other producers' programs. Each asks for it in
// two states. First, another's program is refused just as one that doesn't exist is.
pub fn other_programs_look_missing(
  producer: Producer,
  one: State,
  other: State,
  program: Name,
  period: Period,
  least: Threshold,
) -> ProofOnly<Bool> fails nothing {
  proved require not is_own(producer, one, program) and other.programs.row(program) is none

  claim result

  before = refusal_of(producer, one, program, period, least)
  after = refusal_of(producer, other, program, period, least)
  proof_only(before is not none and identical(before, after))
}

// One's own program gets the same figures, or the same refusal, whatever else is in the catalog and
// the logs. `summary_for` claims that it passes these on as they are.
pub fn other_programs_change_no_summary(
  one: State,
  other: State,
  program: Name,
  period: Period,
  least: Threshold,
) -> ProofOnly<Bool> fails nothing {
  proved require identical(one.homes, other.homes) and identical(one.reports, other.reports)
  proved require identical(one.populations, other.populations)
  proved require measuring.agree_on(program, logged(one, period.to), logged(other, period.to))

  claim result

  query = producers.query_for(program, period)
  proof sampling.ignores_programs(one, other, period)
  first = measuring.measure(one, query) catch refusal {
    _ = measuring.measure(other, query) catch again { return proof_only(identical(refusal, again)) }
    return proof_only(false)
  }

  second = measuring.measure(other, query) catch _ { return proof_only(false) }

  // The sample is drawn without a look at the catalog or the logs.
  prove first.sample == second.sample
  proof measuring.only_own_airings_count(first, second, one, other, query)
  (before, after) = (results.summarize(first, least), results.summarize(second, least))
  proof_only(before == after)
}

spec fn is_own(producer: Producer, state: State, id: Text) -> Bool {
  state.programs.row(id) is some(program) and producer.owns(program)
}

fn refusal_of(
  producer: Producer,
  state: State,
  program: Name,
  period: Period,
  least: Threshold,
) -> error.Error? {
  _ = producers.summary_for(producer, state, program, period, least) catch refusal {
    return refusal
  }

  none
}
