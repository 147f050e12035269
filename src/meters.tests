import server/scenarios { Reply, TestClient }
import ./scenes {
  admin, airing, enroll, february, interval, issue_key, log_of, meter_grant, playing, report_of,
  researcher, tuned_to, with_server,
}

with scenarios

test "a meter reports what its own home's panelists watched within the day" {
  with_server(() => {
    tv = enroll("h1", "north", [("ann", 1980)])[0]
    _ = enroll("h2", "north", [("bo", 1980)])
    all_day = interval("ann", "01T00:00:00", "02T00:00:00", tuned_to("tv1"))
    on_demand = interval("ann", "01T10:00:00.2", "01T10:00:00.7", playing("news", 60))
    expect tv.put("/reports/2027-02-01", report_of([all_day, on_demand])).status() == 204
    expect tv.put("/reports/2027-02-02", report_of([])).status() == 204

    for (bad, why) in [
      (interval("bo", "01T18:00:00", "01T19:00:00", tuned_to("tv1")), "panelists"),
      (interval("ann", "01T19:00:00", "01T18:00:00", tuned_to("tv1")), "ends before"),
      (interval("ann", "01T23:00:00", "02T00:00:01", tuned_to("tv1")), "within the day"),
      (all_day.replace("02-01T00:00:00", "01-31T23:59:59"), "within the day"),
      (interval("ann", "01T18:00:00", "01T19:00:00", tuned_to("tv1", -1)), "delay_seconds"),
      (interval("ann", "01T18:00:00", "01T19:00:00", playing("news", -1)), "position"),
    ] {
      reply = tv.put("/reports/2027-02-01", report_of([all_day, bad]))
      expect reply.status() == 400 and reply.contains(why)
    }
  })
}

test "intervals may overlap, but not without end" {
  with_server(() => {
    tv = enroll("h1", "north", [("ann", 1980), ("bo", 1980)])[0]
    all_day = interval("ann", "01T00:00:00", "02T00:00:00", tuned_to("tv1"))
    for (panelist, status) in [("bo", 204), ("ann", 400)] {
      one_more = interval(panelist, "01T10:00:00", "01T10:00:01", tuned_to("tv1"))
      expect tv.put("/reports/2027-02-01", report_of([all_day, all_day, one_more])).status()
        == status
    }
  })
}

test "a report is refused before the meter's tenure, and until its day is over" {
  with_server(() => {
    tv = enroll("h1", "north", [("ann", 1980)])[0]
    expect tv.put("/reports/2026-12-31", report_of([])).text_at("error") == "not_in_service"
    expect tv.put("/reports/2027-01-01", report_of([])).status() == 204
    expect tv.put("/reports/9999-12-31", report_of([])).text_at("error") == "day_not_over"
    scenarios.wait(14h)
    expect tv.put("/reports/2027-03-01", report_of([])).text_at("error") == "day_not_over"
    scenarios.wait(1h)
    expect tv.put("/reports/2027-03-01", report_of([])).status() == 204
  })
}

test "only an enrolled meter gets a key, and it can only report" {
  with_server(() => {
    tv = enroll("h1", "north", [("ann", 1980)])[0]
    expect issue_key("x", meter_grant("h1", "tablet")).status() == 400
    expect issue_key("x", meter_grant("h2", "tv")).status() == 400
    expect tv.get("/homes/h1").status() == 403
    for client in [admin(), researcher()] {
      expect client.put("/reports/2027-02-01", report_of([])).status() == 403
    }
  })
}

test "an admin sees which meters in service haven't reported" {
  with_server(() => {
    scenes.send_report(enroll("h1", "north", [("ann", 1980)])[0], 1, [])
    scenes.send_report(enroll("h2", "north", [("bo", 1980)], ["tv", "tablet"])[0], 1, [])
    expect admin().get("/missing-reports/2027-02-01").json_at("items")
      == `[{"home":"h2","meters":["tablet"]}]`
    expect admin().get("/missing-reports/2027-02-02").int_at("items.size") == 2
    expect admin().get("/missing-reports/2026-12-31").int_at("items.size") == 0
    expect researcher().get("/missing-reports/2027-02-01").status() == 403
  })
}

// Reads and writes that are about the home h1 and 1 February. The writes can all be repeated.
fn pry(client: TestClient, home: Str) -> List<Reply> {
  all_day = interval("cy", "01T00:00:00", "02T00:00:00", tuned_to("tv3"))
  reads = [
    "/homes", "/homes/h1", "/keys", "/missing-reports/2027-02-01", "/populations/2027-02-01",
    "/programs", "/programs/film/summary?from=2027-02-01&to=2027-02-01",
    "/sample?from=2027-02-01&to=2027-02-01",
  ]

  log = log_of([airing("film", february(1), "20:00:00", "21:00:00")])
  reads.map(path => client.get(path)) + [
    client.post("/audience", `{"programs":["film"],"from":"2027-02-01","to":"2027-02-01"}`),
    client.post("/weekly-reach", `{"from":"2027-02-01","weeks":1}`),
    client.put("/homes/h1", home.replace(`"tenure":{`, `"tenure":{"to":"2027-01-31",`)),
    client.put("/homes/h1", home),
    client.put("/channels/tv1/logs/2027-02-01", log_of([])),
    client.put("/channels/tv1/logs/2027-02-01", log),
    client.put("/reports/2027-02-01", report_of([all_day, all_day])),
  ]
}

// One outsider is the home's own tablet, which uses up the 48 hours that a report may have.
test "admins, playout and meters can't tell what a home watched, or whether it watched at all" {
  scenes.with_evening(() => {
    meters = enroll("h1", "south", [("cy", 1990)], ["tv", "tablet"])
    outsiders = [meters[1], admin(), scenes.playout()]
    (home, fjord) = (admin().get("/homes/h1").body, scenes.producer("fjord"))
    var replies = Set<List<(Int, Text)>>(), summaries = Set<Text>()
    for viewing in [
      report_of([]),
      report_of([interval("cy", "01T20:00:00", "01T21:00:00", tuned_to("tv1"))]),
      report_of([interval("cy", "01T22:00:00", "01T22:10:00", playing("film"))]),
    ] {
      expect meters[0].put("/reports/2027-02-01", viewing).status() == 204
      replies.add(scenes.contents_of(outsiders.flat_map(client => pry(client, home))))
      summaries.add(fjord.get("/programs/film/summary?from=2027-02-01&to=2027-02-01").body)
    }

    expect replies.size == 1 and summaries.size == 3
  })
}
