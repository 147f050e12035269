import server/scenarios { Reply, TestClient }
import ./panels { with_evening }
import ./scenes {
  admin, airing, enroll, february, interval, issue_key, log_of, meter_grant, meter_of, playing,
  question_of, report_of, researcher, send_report, tuned_to, with_server,
}

with scenarios

test "a meter reports what its own home's panelists watched within the day" {
  with_server(() => {
    enroll("h1", "north", [("ann", "1980-06-01")])
    tv = meter_of("h1")
    enroll("h2", "north", [("bo", "1980-06-01")])
    all_day = interval("ann", february(1), "00:00:00", "00:00:00", end_day: february(2))
    on_demand = interval("ann", february(1), "10:00:00.2", "10:00:00.7", playing("news", 60))
    expect tv.put("/reports/2027-02-01", report_of([all_day, on_demand])).status() == 204
    expect tv.put("/reports/2027-02-02", report_of([])).status() == 204

    for (bad, why) in [
      (interval("bo", february(1), "18:00:00", "19:00:00"), "panelists"),
      (interval("ann", february(1), "19:00:00", "18:00:00"), "ends before"),
      (
        interval("ann", february(1), "23:00:00", "00:00:01", end_day: february(2)),
        "within the day",
      ),
      (
        interval("ann", "2027-01-31", "23:59:59", "00:00:00", end_day: february(2)),
        "within the day",
      ),
      (interval("ann", february(1), "18:00:00", "19:00:00", tuned_to("tv1", -1)), "delay_seconds"),
      (interval("ann", february(1), "18:00:00", "19:00:00", playing("news", -1)), "position"),
    ] {
      reply = tv.put("/reports/2027-02-01", report_of([all_day, bad]))
      expect reply.status() == 400 and reply.contains(why)
    }
  })
}

test "intervals may overlap, but not without end" {
  with_server(() => {
    enroll("h1", "north", [("ann", "1980-06-01"), ("bo", "1980-06-01")])
    tv = meter_of("h1")
    all_day = interval("ann", february(1), "00:00:00", "00:00:00", end_day: february(2))
    for (panelist, status) in [("bo", 204), ("ann", 400)] {
      one_more = interval(panelist, february(1), "10:00:00", "10:00:01")
      expect tv.put("/reports/2027-02-01", report_of([all_day, all_day, one_more])).status()
        == status
    }
  })
}

test "a report is refused before the meter's tenure, and until its day is over" {
  with_server(() => {
    enroll("h1", "north", [("ann", "1980-06-01")], from: "2027-01-01")
    tv = meter_of("h1")
    expect tv.put("/reports/2026-12-31", report_of([])).text_at("error") == "not_in_service"
    expect tv.put("/reports/2027-01-01", report_of([])).status() == 204
    expect tv.put("/reports/9999-12-31", report_of([])).text_at("error") == "day_not_over"
    scenarios.wait(14h)
    expect tv.put("/reports/2027-03-01", report_of([])).text_at("error") == "day_not_over"
    scenarios.wait(1h)
    expect tv.put("/reports/2027-03-01", report_of([])).status() == 204
  })
}

test "only an enrolled meter gets a key, and it can only report" {
  with_server(() => {
    enroll("h1", "north", [("ann", "1980-06-01")])
    tv = meter_of("h1")
    expect issue_key("x", meter_grant("h1", "tablet")).status() == 400
    expect issue_key("x", meter_grant("h2", "tv")).status() == 400
    expect tv.get("/homes/h1").status() == 403
    for client in [admin(), researcher()] {
      expect client.put("/reports/2027-02-01", report_of([])).status() == 403
    }
  })
}

test "an admin sees which meters in service haven't reported" {
  with_server(() => {
    enroll("h1", "north", from: "2027-01-01")
    enroll("h2", "north", meters: ["tv", "tablet"], from: "2027-01-01")
    send_report("h1 h2", february(1), [])
    expect admin().get("/missing-reports/2027-02-01").json_at("items")
      == `[{"home":"h2","meters":["tablet"]}]`
    expect admin().get("/missing-reports/2027-02-02").int_at("items.size") == 2
    expect admin().get("/missing-reports/2026-12-31").int_at("items.size") == 0
    expect researcher().get("/missing-reports/2027-02-01").status() == 403
  })
}

// Reads and writes that are about the home h1 and 1 February. The writes can all be repeated.
fn pry(client: TestClient, home: Str) -> List<Reply> {
  all_day =
    interval("cy", february(1), "00:00:00", "00:00:00", tuned_to("tv3"), end_day: february(2))
  reads = [
    "/homes", "/homes/h1", "/keys", "/missing-reports/2027-02-01", "/populations/2027-02-01",
    "/programs", "/programs/film/summary?from=2027-02-01&to=2027-02-01",
    "/sample?from=2027-02-01&to=2027-02-01",
  ]

  log = log_of([airing("film", february(1), "20:00:00", "21:00:00")])
  reads.map(path => client.get(path)) + [
    client.post("/audience", question_of(["film"], february(1))),
    client.post("/weekly-reach", `{"from":"2027-02-01","weeks":1}`),
    client.put("/homes/h1", home.replace(`"tenure":{`, `"tenure":{"to":"2027-01-31",`)),
    client.put("/homes/h1", home),
    client.put("/channels/tv1/logs/2027-02-01", log_of([])),
    client.put("/channels/tv1/logs/2027-02-01", log),
    client.put("/reports/2027-02-01", report_of([all_day, all_day])),
  ]
}

// One outsider is the home's own tablet, which uses up the 48 hours that a report may have.
test "admins, playout and meters can't tell what a home watched, or whether it watched at all" {
  with_evening(() => {
    enroll("h1", "south", [("cy", "1990-06-01")], ["tv", "tablet"])
    tv = meter_of("h1")
    outsiders = [meter_of("h1", "tablet"), admin(), scenes.playout()]
    (home, fjord) = (admin().get("/homes/h1").body, scenes.producer("fjord"))
    var replies = Set<List<(Int, Text)>>(), summaries = Set<Text>()
    for viewing in [
      report_of([]),
      report_of([interval("cy", february(1), "20:00:00", "21:00:00")]),
      report_of([interval("cy", february(1), "22:00:00", "22:10:00", playing("film"))]),
    ] {
      expect tv.put("/reports/2027-02-01", viewing).status() == 204
      replies.add(scenes.contents_of(outsiders.flat_map(client => pry(client, home))))
      summaries.add(fjord.get("/programs/film/summary?from=2027-02-01&to=2027-02-01").body)
    }

    expect replies.size == 1 and summaries.size == 3
  })
}
