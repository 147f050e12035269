// Tests of the server as a whole. The last two find each route by themselves.
import tasks
import server/access_test { Customer }
import server/request_search
import server/scenarios { anonymous, kill, start }
import ./panels { ann_and_bo, totals, with_evening }
import ./scenes {
  admin, airing, ask_audience, enroll, february, interval, log_of, meter_of, playout, producer,
  question_of, report_of, researcher, send_log, send_population, send_program, send_report,
  tuned_to, with_server,
}

with scenarios

test "results are the same after a crash" {
  with_evening(() => {
    before = ask_audience(["film"], february(1))
    kill()
    start([])
    expect before.status() == 200 and ask_audience(["film"], february(1)).body == before.body
  })
}

test "whatever fails, an acknowledged report is kept and a retry doesn't count twice" {
  set_time_limit(5m)
  with_server(() => {
    send_population("2027-01-01", totals)
    send_program("film")
    send_log("tv1", february(1), [airing("film", february(1), "20:00:00", "21:00:00")])
    homes = ["north", "south"]
    for home in homes { enroll(home, home, ann_and_bo) }
    meters = homes.map(home => meter_of(home))
    viewing = [interval("ann", february(1), "20:00:00", "20:30:00")]

    replies = simulate(
      () => tasks.map_index(2, i => meters[i].put("/reports/2027-02-01", report_of(viewing)))
    )

    missing = admin().get("/missing-reports/2027-02-01")
    expect missing.status() == 200
    for i, reply in replies {
      if reply.end is :status(204) { expect not missing.contains(homes[i]) }
    }

    for meter in meters {
      expect meter.put("/reports/2027-02-01", report_of(viewing)).status() == 204
    }

    result = ask_audience(["film"], february(1))
    expect result.int_at("total.reach") == 6_000
      and result.int_at("total.average_audience") == 3_000
  })
}

test "whatever fails, a withdrawal that was acknowledged is carried through" {
  set_time_limit(5m)
  with_server(() => {
    enroll("h1", "north", [("ann", "2000-06-01")])
    send_report("h1", february(1), [])
    home = admin().get("/homes/h1").body
    reply = simulate(() => {
      withdrawn = admin().delete("/homes/h1")
      scenarios.wait(1s)
      withdrawn
    })

    is_gone = admin().get("/homes/h1").status() == 404
    if reply.end is :status(204) { expect is_gone }
    expect scenarios.becomes_true(5m, () => admin().put("/homes/h1", home).status() == 204)
    expect admin().get("/missing-reports/2027-02-01").int_at("items.size") == Int(is_gone)
  })
}

test "unless it's set, the threshold is 30 panelists" {
  scenarios.run(main, settings: ["ADMIN_TOKENS=ada:{scenes.admin_token}"], () => {
    send_population("2027-01-01", totals)
    send_program("film")
    send_log("tv1", february(1), [airing("film", february(1), "20:00:00", "21:00:00")])
    ids = List.filled_by(30, i => "p{i}")
    people = List.filled_by(30, i => (ids[i][..], ann_and_bo[i % 2].1))
    enroll("south", "south", people)
    send_report("south", february(1), [])
    enroll("north", "north", people)
    viewing = ids.map(id => interval(id, february(1), "20:00:00", "21:00:00"))
    for (count, reach) in [(29, "null"), (30, "3000")] {
      send_report("north", february(1), viewing[..count])
      expect ask_audience(["film"], february(1)).json_at("total.reach") == reach
    }
  })
}

// A customer is a producer. Everyone who works for the broadcaster as a whole is staff.
fn set_up_customer(name: Str) -> Customer {
  (program, system, analyst) = ("{name}-show", playout(), researcher())
  send_program(program, name)
  _ = admin().put("/populations/2027-01-01", totals)
  _ = system.put("/channels/{name}/logs/2027-02-01", log_of([
    airing(program, february(1), "20:00:00", "21:00:00"),
  ]))

  // There's one panel for all producers, so each set-up sends the same one.
  for home in ["north", "south"] { enroll(home, home, ann_and_bo) }
  viewing =
    access_test.names.map(it => interval("ann", february(1), "20:00:00", "20:30:00", tuned_to(it)))
  send_report("north south", february(1), viewing)
  for day in 2..=7 { send_report("north south", february(day), []) }
  meter = meter_of("north")
  expect meter.put("/reports/2027-02-01", report_of(viewing)).status() == 204

  gone = admin().get("/homes/north").body.replace(`"tenure":{`, `"tenure":{"to":"2027-01-31",`)
  expect admin().put("/homes/{name}-gone", gone).status() == 204

  maker = producer(name)
  dates = "from=2027-02-01&to=2027-02-01"
  expect maker.get("/programs/{program}/summary?{dates}").status() == 200
  expect analyst.get("/sample?{dates}").status() == 200
  expect analyst.post("/audience", question_of([program], february(1))).status() == 200
  by_area = question_of([program], february(1), areas: `[{"id":"all","regions":["north","south"]}]`)
  expect analyst.post("/audience", by_area).status() == 200
  expect analyst.post("/weekly-reach", `{"from":"2027-02-01","weeks":1}`).status() == 200

  spare = scenes.issue_key(name, "\{\"role\":\"producer\",\"producer\":\"{name}\"}")
  Customer {
    people: [maker],
    staff: [admin(), system, analyst, meter],
    staff_only: [
      "/audience",
      "/channels/*",
      "/homes/*",
      "/keys/*",
      "/missing-reports/*",
      "/populations/*",
      "/reports/*",
      "/sample",
      "/weekly-reach",
      "PUT /programs/:program",
    ],
    refused: [
      (system, "/* except /programs /programs/:program /channels/* /healthz"),
      (analyst, "/* except /programs /audience /sample /weekly-reach /healthz"),
      (meter, "/* except /reports/* /healthz"),
    ],
    leavers: [
      (scenes.holder_of(spare), admin().new_request("DELETE", "/keys/{spare.text_at("id")}", "")),
    ],
  }
}

test "each route keeps producers apart, and each role to its own routes" {
  set_time_limit(5m)
  access_test.run(with_server, set_up_customer)
}

test "no sequence of requests breaks a rule" (seed: request_search.Seed) {
  request_search.run(with_server, seed, set_up_customer)
}
