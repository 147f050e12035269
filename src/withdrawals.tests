import tasks
import time { Date }
import server/scenarios { Reply, becomes_true }
import ./panels { totals, with_evening }
import ./scenes {
  admin, enroll, february, interval, meter_of, report_of, researcher, send_population, send_report,
  tuned_to,
}
import ./viewing { Report }

fn sample() -> Reply { researcher().get("/sample?from=2027-02-01&to=2027-02-01") }

test "a home that withdraws is gone at once, and its viewing doesn't come back with its id"
    with scenarios {
  with_evening(() => {
    enroll("h9", "south", [("cy", "1990-06-01")])
    tv = meter_of("h9")
    for day in 1..=28 {
      expect tv.put("/reports/{february(day)}", report_of([])).status() == 204
    }

    home = admin().get("/homes/h9").body
    expect sample().int_at("homes") == 5
    expect researcher().delete("/homes/h9").status() == 403

    expect admin().delete("/homes/h9").status() == 204
    expect sample().int_at("homes") == 4 and sample().int_at("homes_left_out") == 1
    expect tv.put("/reports/2027-02-01", report_of([])).status() == 401
    expect admin().get("/homes/h9").status() == 404 and admin().delete("/homes/h9").status() == 404

    expect becomes_true(1m, () => admin().put("/homes/h9", home).status() == 204)
    expect sample().int_at("homes") == 4 and sample().int_at("homes_left_out") == 2
    expect tv.put("/reports/2027-02-01", report_of([])).status() == 401
  })
}

test "a report that races with a withdrawal isn't kept" with scenarios {
  scenes.with_server(() => {
    send_population("2027-01-01", totals)
    enroll("h1", "south", [("cy", "1990-06-01")])
    tv = meter_of("h1")
    home = admin().get("/homes/h1").body
    statuses = simulate(only: [], () => tasks.map_index(2, i => {
      if i == 0 { return admin().delete("/homes/h1").status() }
      tv.put("/reports/2027-02-01", report_of([])).status()
    }))

    expect statuses == [204, 204] or statuses == [204, 401]
    expect becomes_true(1m, () => admin().put("/homes/h1", home).status() == 204)
    expect sample().text_at("error") == "no_sample"
  })
}

test "all of a home's reports are erased, in batches, and no other home's" {
  var state = State {}, tx = saved_state.fake_tx("", Moment.epoch())
  for home in ["h1", "h10"] {
    for day in 0..2 * reports_per_batch {
      state.reports.put((home, "tv", Date.from_day_number(day)), Report([]))
    }
  }

  state.erasures.put("h1", Moment.epoch())
  for batch in 0..3 {
    expect state.erasures.get("h1") == Moment.from_ms(batch)
    erase_batch(edit state, edit tx, "h1")
  }

  expect state.erasures.size() == 0
  expect state.reports.count_under("h1") == 0 and state.reports.size() == 2 * reports_per_batch
}

test "a day after a withdrawal, no file has the home's viewing" with scenarios {
  restarts = each(false, true)
  scenes.with_server(() => {
    enroll("h1", "south", [("cy", "1990-06-01")])
    source = tuned_to("telltale")
    send_report("h1", february(1), [interval("cy", february(1), "20:00:00", "21:00:00", source)])
    scenarios.wait(24h)
    expect scenarios.count_files_containing("telltale") > 0

    expect admin().delete("/homes/h1").status() == 204
    if restarts {
      scenarios.wait(1m)
      scenarios.kill()
      scenarios.start([])
    }

    scenarios.wait(24h)
    expect scenarios.count_files_containing("telltale") == 0
  })
}
