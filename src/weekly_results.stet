// The weekly reach that's sent to researchers. Every figure here passes through withholding.stet.
import json { Json }
import time { Date }
import ./estimates
import ./weeks { measurements, Week }
import ./withholding { Threshold }

pub data WeekResult { from: Date, panelists: Int?, reach: Int?, error: Text? }
pub WeekResult is Json { writes_null = true }

pub data WeeklyReach is Json { weeks: List<WeekResult> }

pub fn summarize(weeks: [Week], least: Threshold) -> WeeklyReach {
  WeeklyReach { weeks: by_week(weeks, least) }
}

// Only the measured weeks are parts of the total, so one that was refused hides no other.
fn by_week(weeks: [Week], least: Threshold) -> List<WeekResult> {
  reach =
    withholding.disclose_parts(measurements(weeks).map(it => estimates.reach(it.viewers)), least)
  var listed = List<WeekResult>(), next = 0
  for Week { from, outcome } in weeks {
    match outcome {
      :measured(it) => {
        listed.push(WeekResult {
          from,
          panelists: it.viewers.size,
          reach: reach[next],
          error: none,
        })

        next += 1
      }
      :refused(why) => {
        listed.push(WeekResult { from, panelists: none, reach: none, error: why.client_code() })
      }
    }
  }

  listed
}
