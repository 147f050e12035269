// The weekly reach that's sent to researchers. Every figure here passes through withholding.stet.
import json { Json }
import time { Date }
import ./estimates { Cohort, Percent }
import ./measuring { Measurement }
import ./population { Population }
import ./weeks { measurements, Week }
import ./withholding { Threshold }

pub data WeekResult { from: Date, panelists: Int?, reach: Int?, error: Text? }
pub WeekResult is Json { writes_null = true }

// `weeks` is how many were measured.
pub data Total { weeks: Int, population: Int, reach: Int?, percent: Percent? }
pub Total is Json { writes_null = true }

pub data GroupMean { group: Text, population: Int, reach: Int?, percent: Percent? }
pub GroupMean is Json { writes_null = true }

pub data WeeklyReach is Json {
  weeks: List<WeekResult>,
  total: Total,
  age_groups: List<GroupMean>,
  regions: List<GroupMean>,
}

// A region goes by its id, since its position may change from week to week.
type Group = age_group(Size) | region(Text)

pub fn summarize(weeks: [Week], least: Threshold) -> WeeklyReach {
  measured = measurements(weeks)
  first = measured[0].population
  age_groups = List.filled_by(first.age_groups.size, i => Group.age_group(i))
  WeeklyReach {
    weeks: by_week(weeks, least),
    total: total_of(measured, least),
    age_groups: by_group(measured, age_groups, least),
    regions: by_group(measured, first.regions.map(region => Group.region(region.id)), least),
  }
}

fn total_of(measured: [Measurement], least: Threshold) -> Total {
  mean = estimates.mean_reach(measured.map(week => Cohort {
    population: week.population.people(),
    viewers: week.viewers,
  }))

  reach = withholding.disclose(mean.reach, least)
  Total {
    weeks: measured.size,
    population: mean.population,
    reach,
    percent: reach.map(_ => mean.percent),
  }
}

fn by_group(measured: [Measurement], groups: [Group], least: Threshold) -> List<GroupMean> {
  means = groups.map(group => estimates.mean_reach(measured.map(week => cohort_of(week, group))))
  reach = withholding.disclose_parts(means.map(mean => mean.reach), least)
  List.filled_by(groups.size, i => GroupMean {
    group: groups[i].name_in(measured[0].population),
    population: means[i].population,
    reach: reach[i],
    percent: reach[i].map(_ => means[i].percent),
  })
}

fn Group.name_in(self, totals: Population) -> Text {
  match self {
    :age_group(i) => totals.age_group_name(i)
    :region(id) => id
  }
}

// Those who were in the group that week. Someone may be in the next age group a week later.
fn cohort_of(week: Measurement, group: Group) -> Cohort {
  Measurement { population: totals, viewers, .. } = week
  match group {
    :age_group(i) => Cohort {
      population: totals.age_groups[i].people,
      viewers: viewers.filter(it => it.weighted.cell.age_group == i),
    }
    :region(id) => {
      i = totals.find_region(id) else panic("the measured weeks have the same regions")
      Cohort {
        population: totals.regions[i].people,
        viewers: viewers.filter(it => it.weighted.cell.region == i),
      }
    }
  }
}

// Only the measured weeks are parts of the total, so one that was refused hides no other.
fn by_week(weeks: [Week], least: Threshold) -> List<WeekResult> {
  reach =
    withholding.disclose_parts(measurements(weeks).map(it => estimates.reach(it.viewers)), least)
  var listed = List<WeekResult>(), next = 0
  for Week { from, outcome } in weeks {
    match outcome {
      :measured(it) => {
        listed.push(WeekResult {
          from,
          panelists: it.viewers.size,
          reach: reach[next],
          error: none,
        })

        next += 1
      }
      :refused(why) => {
        listed.push(WeekResult { from, panelists: none, reach: none, error: why.client_code() })
      }
    }
  }

  listed
}
