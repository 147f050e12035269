// Helpers for the tests that run the real server on a simulated network, disk and clock. Each scene
// begins on the morning of 2027-03-01.
import json
import server/scenarios { Reply, TestClient, as_user }
import ./main

pub const admin_token = "the-token-of-the-admin"

pub fn with_server(scene: fn()) {
  scenarios.run(main.main, settings: ["ADMIN_TOKENS=ada:{admin_token}", "MIN_PANELISTS=2"], scene)
}

pub fn february(day: Int) -> Text { "2027-02-{day.zero_pad(2)}" }
pub fn march(day: Int) -> Text { "2026-03-{day.zero_pad(2)}" }

pub fn admin() -> TestClient {
  as_user("ada").with_header("authorization", "Bearer {admin_token}")
}

pub fn issue_key(label: Str, grant: Str) -> Reply {
  admin().post("/keys", "\{\"label\":\"{label}\",\"grant\":{grant}}")
}

pub fn holder_of(issued: Reply) -> TestClient {
  as_user(issued.text_at("label")).with_header("authorization", "Bearer {issued.text_at("token")}")
}

pub fn playout() -> TestClient { holder_of(issue_key("playout", `{"role":"playout"}`)) }
pub fn researcher() -> TestClient { holder_of(issue_key("researcher", `{"role":"researcher"}`)) }

pub fn producer(name: Str) -> TestClient {
  holder_of(issue_key(name, json.object().put("role", "producer").put("producer", name).finish()))
}

pub fn program_of(id: Str, made_by: Str = "newsroom", genres: List<Text>? = none) -> Text {
  var body = json.object().put("title", "The {id}").put("producer", made_by)
  if genres is some(listed) { body = body.put("genres", listed) }
  body.finish()
}

pub fn send_program(id: Str, made_by: Str = "newsroom", genres: List<Text>? = none) {
  expect admin().put("/programs/{id}", program_of(id, made_by, genres)).status() == 204
}

// Times are in UTC, as in "18:00:00". `position` is JSON, so that it can be null.
pub fn airing(
  program: Str,
  day: Str,
  start: Str,
  end: Str,
  showing: Str = "first",
  position: Str? = none,
  end_day: Str? = none,
) -> Text {
  var fields = stretch(day, start, end, end_day).put("program", program).put("showing", showing)
  if position is some(given) { fields = fields.raw("position", given) }
  fields.finish()
}

fn stretch(day: Str, start: Str, end: Str, end_day: Str?) -> json.Writer {
  json.object().put("start", "{day}T{start}Z").put("end", "{end_day else day}T{end}Z")
}

pub fn log_of(airings: [Text]) -> Text { json.object().raw_list("airings", airings).finish() }

pub fn send_log(channel: Str, day: Str, airings: [Text]) {
  expect admin().put("/channels/{channel}/logs/{day}", log_of(airings)).status() == 204
}

pub fn meter_grant(home: Str, meter: Str) -> Text {
  json.object().put("role", "meter").put("home", home).put("meter", meter).finish()
}

// Enrolls a home from 2027-01-01, and returns a client for each of its meters. `people` has each
// panelist's id and year of birth.
pub fn enroll(
  home: Str,
  region: Str,
  people: [(Str, Int)],
  meters: [Str] = ["tv"],
) -> List<TestClient> {
  tenure = `"tenure":{"from":"2027-01-01"}`
  panelists = people.map(((id, year)) => "\{\"id\":\"{id}\",\"born\":\"{year}-06-01\",{tenure}}")
  devices = meters.map(id => "\{\"id\":\"{id}\",{tenure}}")
  body = "\{\"region\":\"{region}\",\"consented_on\":\"2027-01-01\","
    + "\"panelists\":[{panelists.join(",")}],\"meters\":[{devices.join(",")}]}"
  expect admin().put("/homes/{home}", body).status() == 204
  meters.map(id => holder_of(issue_key("{home} {id}", meter_grant(home, id))))
}

pub fn tuned_to(channel: Str, delay: Int = 0) -> Text {
  json.object().put("kind", "channel").put("channel", channel).put("delay_seconds", delay).finish()
}

pub fn playing(program: Str, position: Int = 0) -> Text {
  json.object().put("kind", "on_demand").put("program", program).put("position", position).finish()
}

pub fn interval(panelist: Str, start: Str, end: Str, source: Str) -> Text {
  "\{\"panelist\":\"{panelist}\",\"start\":\"2027-02-{start}Z\",\"end\":\"2027-02-{end}Z\","
    + "\"source\":{source}}"
}

pub fn report_of(intervals: [Text]) -> Text { "\{\"intervals\":[{intervals.join(",")}]}" }

// A population of 10,000.
pub const totals: Text =
  `{"age_groups":[{"from_age":3,"people":6000},{"from_age":45,"people":4000}],`
    + `"regions":[{"id":"north","people":3000},{"id":"south","people":7000}]}`

// Four homes that report for 1 and 2 February, and a fifth whose tablet never does. In a northern
// home Ann stands for 900 people and Bo for 600, and in a southern one for 2,100 and 1,400.
pub fn with_evening(scene: fn()) {
  with_server(() => {
    expect admin().put("/populations/2027-01-01", totals).status() == 204
    send_program("film", "fjord")
    for id in ["news", "unaired"] { send_program(id) }
    first = [
      airing("news", february(1), "19:00:00", "19:15:00"),
      airing("film", february(1), "20:00:00", "21:00:00"),
    ]
    again = [airing("film", february(2), "10:00:00", "11:00:00", "repeat")]
    send_log("tv1", february(1), first)
    send_log("tv2", february(2), again)

    people = [("ann", 2000), ("bo", 1950)]
    for home in ["n1", "n2"] {
      meters = enroll(home, "north", people, ["tv", "tablet"])
      send_report(meters[0], 1, [interval("ann", "01T19:00:00", "01T22:00:00", tuned_to("tv1"))])
      send_report(meters[1], 1, [
        interval("ann", "01T20:00:00", "01T20:30:00", tuned_to("tv1", 30)),
      ])
      send_report(meters[0], 2, [interval("bo", "02T10:00:00", "02T11:00:00", tuned_to("tv2"))])
      send_report(meters[1], 2, [])
    }

    for home in ["s1", "s2"] {
      tv = enroll(home, "south", people)[0]
      send_report(tv, 1, [
        interval("bo", "01T19:00:00", "01T19:05:00", tuned_to("tv1")),
        interval("ann", "01T20:00:00", "01T20:30:00", tuned_to("tv1")),
      ])
      send_report(tv, 2, [interval("ann", "02T08:00:00", "02T09:00:00", playing("film"))])
    }

    silent = enroll("silent", "south", people, ["tv", "tablet"])
    for day in [1, 2] {
      send_report(silent[0], day, [
        interval("bo", "0{day}T00:00:00", "0{day}T23:00:00", playing("film")),
      ])
    }

    scene()
  })
}

pub fn send_report(meter: TestClient, day: Int, intervals: [Text]) {
  expect meter.put("/reports/2027-02-{day.zero_pad(2)}", report_of(intervals)).status() == 204
}

// All that a caller learns from some replies, for comparing them before and after a secret changes.
pub fn contents_of(replies: [Reply]) -> List<(Int, Text)> {
  replies.map(reply => (Int(reply.status()), reply.body))
}
