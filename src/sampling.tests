import server/scenarios { Reply }
import ./panels { ann_and_bo, the_twelve, totals, with_news }
import ./scenes {
  admin, enroll, february, interval, march, meter_of, producer, report_of, researcher,
  send_population, send_report, with_server,
}

with scenarios

fn sample_of(first: Int, last: Int) -> Reply {
  researcher().get("/sample?from=2027-02-{first.zero_pad(2)}&to=2027-02-{last.zero_pad(2)}")
}

fn sizes(first: Int, last: Int) -> List<Int> {
  reply = sample_of(first, last)
  ["homes", "homes_left_out", "panelists"].map(field => reply.int_at(field))
}

// Two homes that fill every cell, and report for the first three days.
fn with_panel(scene: fn()) {
  with_server(() => {
    send_population("2027-01-01", totals)
    for region in ["north", "south"] {
      enroll(region, region, ann_and_bo)
      for day in [1, 2, 3] { send_report(region, february(day), []) }
    }

    scene()
  })
}

fn amend(home: Str, was: Str, becomes: Str) {
  body = admin().get("/homes/{home}").body
  expect body.contains(was)
    and admin().put("/homes/{home}", body.replace(was, becomes)).status() == 204
}

test "a sample shows each group's size, and leaves out those who are too young" {
  with_panel(() => {
    enroll("h3", "south", [("baby", "2025-06-01")])
    send_report("h3", february(1), [])
    reply = sample_of(1, 1)
    expect sizes(1, 1) == [2, 0, 4] and reply.int_at("effective_panelists") == 3
    expect reply.json_at("age_groups.0") == `{"group":"3-44","population":6000,"panelists":2}`
    expect reply.json_at("age_groups.1") == `{"group":"45+","population":4000,"panelists":2}`
    expect reply.json_at("regions.1") == `{"group":"south","population":7000,"panelists":2}`
    expect producer("fjord").get("/sample?from=2027-02-01&to=2027-02-01").status() == 403
  })
}

test "a home is left out until all of its meters have reported for every day" {
  with_panel(() => {
    enroll("h3", "south", [("cy", "1990-06-01")], ["tv", "tablet"])
    for day in [1, 2, 3] { send_report("h3", february(day), []) }
    for day in [1, 3] { send_report("h3", february(day), [], "tablet") }
    expect sizes(1, 1) == [3, 0, 5] and sizes(3, 3) == [3, 0, 5]
    expect sizes(2, 2) == [2, 1, 4] and sizes(1, 3) == [2, 1, 4]

    send_report("h3", february(2), [], "tablet")
    expect sizes(1, 3) == [3, 0, 5]
  })
}

test "a meter that's out of service isn't waited for, but a home needs one that's in service" {
  with_panel(() => {
    enroll("h3", "south", [("cy", "1990-06-01")], ["tv", "tablet"])
    for day in [1, 2] { send_report("h3", february(day), []) }
    send_report("h3", february(1), [], "tablet")
    amend("h3", `"tablet","tenure":{`, `"tablet","tenure":{"to":"2027-02-01",`)
    amend("h3", `"tv","tenure":{`, `"tv","tenure":{"to":"2027-02-02",`)
    expect sizes(1, 2) == [3, 0, 5] and sizes(1, 3) == [2, 1, 4]
  })
}

test "a day between two meters leaves a home out, though no report is listed as missing" {
  with_news("", () => {
    new_meter = `{"id":"new","tenure":{"from":"2026-03-05"}}`
    amend("s3", `{"id":"tv","tenure":{`, new_meter + `,{"id":"tv","tenure":{"to":"2026-03-03",`)
    send_report("s3", march(3), [])
    for day in 5..=8 { send_report("s3", march(day), [], "new") }
    for day in 3..=8 { send_report(the_twelve.replace("s3", ""), march(day), []) }

    for unknown_parameter in ["", "&region=north"] {
      reply = researcher().get("/sample?from={march(2)}&to={march(8)}{unknown_parameter}")
      expect reply.int_at("homes") == 11 and reply.int_at("homes_left_out") == 1
    }

    for day in 2..=8 {
      expect admin().get("/missing-reports/{march(day)}").json_at("items") == "[]"
    }
  })
}

test "someone who joins or leaves during a period isn't in its sample" {
  with_panel(() => {
    enroll("h3", "south", [("cy", "1990-06-01")])
    for day in [1, 2, 3] { send_report("h3", february(day), []) }
    amend(
      "h3",
      `06-01","tenure":{"from":"2026-01-01"`,
      `06-01","tenure":{"from":"2027-02-02","to":"2027-02-02"`,
    )
    expect sizes(2, 2) == [3, 0, 5] and sizes(1, 2) == [2, 0, 4] and sizes(2, 3) == [2, 0, 4]

    viewing = interval("cy", february(3), "18:00:00", "19:00:00")
    expect meter_of("h3").put("/reports/2027-02-03", report_of([viewing])).status() == 400
  })
}

test "a period that can't be weighted is refused, with the reason" {
  with_panel(() => {
    expect sample_of(2, 1).status() == 400
    expect researcher().get("/sample?from=2027-01-01&to=2028-01-02").status() == 400
    expect researcher().get("/sample?from=2027-01-01&to=2028-01-01").text_at("error") == "no_sample"
    expect researcher().get("/sample?from=2026-12-31&to=2027-01-01").text_at("error")
      == "no_population"

    enroll("h3", "north", [("cy", "1990-06-01")])
    for day in [4, 5, 6] { send_report("h3", february(day), []) }
    expect sample_of(4, 4).text_at("field") == "age_groups.45+"
    enroll("h4", "north", [("di", "1950-06-01")])
    send_report("h4", february(5), [])
    expect sample_of(5, 5).text_at("field") == "regions.south"
    enroll("h5", "south", [("ed", "1950-06-01")])
    send_report("h5", february(6), [])
    expect sample_of(6, 6).contains("can't be fitted")
    send_population("2028-01-01", totals.replace("north", "isles"))
    enroll("h6", "isles", [("fy", "1950-06-01")])
    send_report("h6", february(1), [])
    expect sample_of(1, 1).text_at("field") == "regions.isles"
  })
}
