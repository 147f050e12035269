// Reach as a mean over several weeks, each of which has its own sample and weights.
part proofs/weekly_means

import ./estimates { Estimate, Identity, reached_weight, Viewer }
import ./rounding { nearest }
import ./weighting { one_person }

// The whole population or one group of it, in one measured week.
pub data Cohort { population: Int, viewers: List<Viewer> } where population > 0

pub type Percent = Decimal(1)
pub data Mean { population: Int, reach: Estimate, percent: Percent }

// Takes the same group in each measured week. Nothing is rounded until the weeks are added up.
pub fn mean_reach(weeks: [Cohort]) -> Mean {
  proved require weeks.size > 0

  claim is_mean(result, weeks)

  people = weeks.sum(week => week.population)
  weight = weeks.sum(week => estimates.weigh_reached(week.viewers))
  reached =
    Set.of(weeks.flat_map(week => week.viewers.filter(it => it.is_reached).map(it => it.who)))
  prove weight == weekly_weight(weeks)
  tenths = rounding.divide(weight, people * (one_person / 1_000))
  prove tenths == tenths_of_percent(weeks) by { thousands_cancel(weight, people) }
  prove reached.size == different_panelists(weeks).size()
  Mean {
    population: rounding.divide(people, weeks.size),
    reach: Estimate {
      people: rounding.divide(weight, weeks.size * one_person),
      panelists: reached.size,
    },
    percent: Percent.units(tenths),
  }
}

pub spec fn is_mean(mean: Mean, weeks: [Cohort]) -> Bool {
  mean.population == mean_population(weeks)
    and mean.reach.people == mean_people_reached(weeks)
    and mean.reach.panelists == different_panelists(weeks).size()
    and mean.percent.units == tenths_of_percent(weeks)
}

pub spec fn mean_population(weeks: [Cohort]) -> Int {
  if weeks.is_empty() { 0 } else { nearest(weeks.sum(week => week.population), weeks.size) }
}

pub spec fn mean_people_reached(weeks: [Cohort]) -> Int {
  if weeks.is_empty() { 0 } else { nearest(weekly_weight(weeks), weeks.size * one_person) }
}

// The mean reach over the mean population, in which the number of weeks cancels out.
pub spec fn tenths_of_percent(weeks: [Cohort]) -> Int {
  people = weeks.sum(week => week.population)
  if people <= 0 { 0 } else { nearest(1_000 * weekly_weight(weeks), people * one_person) }
}

spec fn weekly_weight(weeks: [Cohort]) -> Int { weeks.sum(week => reached_weight(week.viewers)) }

// Someone who was reached every week is in it once.
pub spec fn different_panelists(weeks: [Cohort]) -> SpecSet<Identity> {
  claim every who: Identity {
    result.has(who) == any week in weeks {
      any viewer in week.viewers { viewer.is_reached and viewer.who == who }
    }
  }

  SpecSet.of(weeks.flat_map(week => week.viewers.filter(it => it.is_reached).map(it => it.who)))
}
