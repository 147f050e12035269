// The weekly reach that's sent to researchers. Every figure here passes through withholding.stet.
import json { Json }
import time { Date }
import ./estimates { Cohort, Percent }
import ./measuring { Measurement }
import ./weeks { measurements, Week }
import ./withholding { Threshold }

pub data WeekResult { from: Date, panelists: Int?, reach: Int?, error: Text? }
pub WeekResult is Json { writes_null = true }

// `weeks` is how many were measured.
pub data Total { weeks: Int, population: Int, reach: Int?, percent: Percent? }
pub Total is Json { writes_null = true }

pub data WeeklyReach is Json { weeks: List<WeekResult>, total: Total }

pub fn summarize(weeks: [Week], least: Threshold) -> WeeklyReach {
  measured = measurements(weeks)
  WeeklyReach { weeks: by_week(weeks, least), total: total_of(measured, least) }
}

fn total_of(measured: [Measurement], least: Threshold) -> Total {
  mean = estimates.mean_reach(measured.map(week => Cohort {
    population: week.population.people(),
    viewers: week.viewers,
  }))

  reach = withholding.disclose(mean.reach, least)
  Total {
    weeks: measured.size,
    population: mean.population,
    reach,
    percent: reach.map(_ => mean.percent),
  }
}

// Only the measured weeks are parts of the total, so one that was refused hides no other.
fn by_week(weeks: [Week], least: Threshold) -> List<WeekResult> {
  reach =
    withholding.disclose_parts(measurements(weeks).map(it => estimates.reach(it.viewers)), least)
  var listed = List<WeekResult>(), next = 0
  for Week { from, outcome } in weeks {
    match outcome {
      :measured(it) => {
        listed.push(WeekResult {
          from,
          panelists: it.viewers.size,
          reach: reach[next],
          error: none,
        })

        next += 1
      }
      :refused(why) => {
        listed.push(WeekResult { from, panelists: none, reach: none, error: why.client_code() })
      }
    }
  }

  listed
}
