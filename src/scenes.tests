// Helpers for the tests that run the real server on a simulated network, disk and clock. Each scene
// begins on the morning of 2027-03-01.
import json
import server/scenarios { Reply, TestClient, as_user }
import ./main

pub const admin_token = "the-token-of-the-admin"

pub fn with_server(scene: fn()) {
  scenarios.run(main.main, settings: ["ADMIN_TOKENS=ada:{admin_token}", "MIN_PANELISTS=2"], scene)
}

pub fn february(day: Int) -> Text { "2027-02-{day.zero_pad(2)}" }
pub fn march(day: Int) -> Text { "2026-03-{day.zero_pad(2)}" }

pub fn admin() -> TestClient {
  as_user("ada").with_header("authorization", "Bearer {admin_token}")
}

pub fn issue_key(label: Str, grant: Str) -> Reply {
  admin().post("/keys", "\{\"label\":\"{label}\",\"grant\":{grant}}")
}

pub fn holder_of(issued: Reply) -> TestClient {
  as_user(issued.text_at("label")).with_header("authorization", "Bearer {issued.text_at("token")}")
}

pub fn playout() -> TestClient { holder_of(issue_key("playout", `{"role":"playout"}`)) }
pub fn researcher() -> TestClient { holder_of(issue_key("researcher", `{"role":"researcher"}`)) }

pub fn producer(name: Str) -> TestClient {
  holder_of(issue_key(name, json.object().put("role", "producer").put("producer", name).finish()))
}

pub fn program_of(id: Str, made_by: Str = "newsroom", genres: List<Text>? = none) -> Text {
  var body = json.object().put("title", "The {id}").put("producer", made_by)
  if genres is some(listed) { body = body.put("genres", listed) }
  body.finish()
}

pub fn send_program(id: Str, made_by: Str = "newsroom", genres: List<Text>? = none) {
  expect admin().put("/programs/{id}", program_of(id, made_by, genres)).status() == 204
}

// Times are in UTC, as in "18:00:00". `position` is JSON, so that it can be null.
pub fn airing(
  program: Str,
  day: Str,
  start: Str,
  end: Str,
  showing: Str = "first",
  position: Str? = none,
  end_day: Str? = none,
) -> Text {
  var fields = stretch(day, start, end, end_day).put("program", program).put("showing", showing)
  if position is some(given) { fields = fields.raw("position", given) }
  fields.finish()
}

fn stretch(day: Str, start: Str, end: Str, end_day: Str?) -> json.Writer {
  json.object().put("start", "{day}T{start}Z").put("end", "{end_day else day}T{end}Z")
}

pub fn log_of(airings: [Text]) -> Text { json.object().raw_list("airings", airings).finish() }

pub fn send_log(channel: Str, day: Str, airings: [Text]) {
  expect admin().put("/channels/{channel}/logs/{day}", log_of(airings)).status() == 204
}

pub fn meter_grant(home: Str, meter: Str) -> Text {
  json.object().put("role", "meter").put("home", home).put("meter", meter).finish()
}

pub fn meter_of(home: Str, meter: Str = "tv") -> TestClient {
  holder_of(issue_key("{home} {meter}", meter_grant(home, meter)))
}

// `people` has each panelist's id and day of birth. The consent and every tenure begin on `from`.
pub fn enroll(
  home: Str,
  region: Str,
  people: [(Str, Str)] = [("adult", "1980-06-01")],
  meters: [Str] = ["tv"],
  from: Str = "2026-01-01",
) {
  tenure = json.object().put("from", from).finish_raw()
  panelists = people.map(
    ((id, born)) => json.object().put("id", id).put("born", born).json("tenure", tenure).finish()
  )
  body = json.object()
    .put("region", region)
    .put("consented_on", from)
    .raw_list("panelists", panelists)
    .raw_list(
      "meters",
      meters.map(id => json.object().put("id", id).json("tenure", tenure).finish()),
    )
  expect admin().put("/homes/{home}", body.finish()).status() == 204
}

pub fn tuned_to(channel: Str, delay: Int = 0) -> Text {
  json.object().put("kind", "channel").put("channel", channel).put("delay_seconds", delay).finish()
}

pub fn playing(program: Str, position: Int = 0) -> Text {
  json.object().put("kind", "on_demand").put("program", program).put("position", position).finish()
}

pub fn interval(
  panelist: Str,
  day: Str,
  start: Str,
  end: Str,
  source: Text = tuned_to("tv1"),
  end_day: Str? = none,
) -> Text {
  stretch(day, start, end, end_day).put("panelist", panelist).raw("source", source).finish()
}

pub fn report_of(intervals: [Text]) -> Text {
  json.object().raw_list("intervals", intervals).finish()
}

// Replaces that day's report from the meter of each of the `homes`, which have spaces between them.
pub fn send_report(homes: Str, day: Str, intervals: [Text], meter: Str = "tv") {
  for home in homes.words() {
    expect meter_of(home, meter).put("/reports/{day}", report_of(intervals)).status() == 204
  }
}

// A body for `POST /audience`. Without `to` it's about one day. `areas` is JSON.
pub fn question_of(
  programs: [Text],
  from: Str,
  to: Str? = none,
  min_seconds: Int? = none,
  areas: Str? = none,
) -> Text {
  var body = json.object().texts("programs", programs).put("from", from).put("to", to else from)
  if min_seconds is some(seconds) { body = body.put("min_seconds", seconds) }
  if areas is some(listed) { body = body.raw("areas", listed) }
  body.finish()
}

pub fn ask_audience(
  programs: [Text],
  from: Str,
  to: Str? = none,
  min_seconds: Int? = none,
  areas: Str? = none,
) -> Reply {
  researcher().post("/audience", question_of(programs, from, to, min_seconds, areas))
}

// A population of 10,000.
pub const totals: Text =
  `{"age_groups":[{"from_age":3,"people":6000},{"from_age":45,"people":4000}],`
    + `"regions":[{"id":"north","people":3000},{"id":"south","people":7000}]}`

// One for each of its age groups.
pub const ann_and_bo: [(Str, Str)] = [("ann", "2000-06-01"), ("bo", "1950-06-01")]

// Four homes that report for 1 and 2 February, and a fifth whose tablet never does. In a northern
// home Ann stands for 900 people and Bo for 600, and in a southern one for 2,100 and 1,400.
pub fn with_evening(scene: fn()) {
  with_server(() => {
    expect admin().put("/populations/2027-01-01", totals).status() == 204
    send_program("film", "fjord")
    for id in ["news", "unaired"] { send_program(id) }
    first = [
      airing("news", february(1), "19:00:00", "19:15:00"),
      airing("film", february(1), "20:00:00", "21:00:00"),
    ]
    again = [airing("film", february(2), "10:00:00", "11:00:00", "repeat")]
    send_log("tv1", february(1), first)
    send_log("tv2", february(2), again)

    for home in ["n1", "n2"] { enroll(home, "north", ann_and_bo, ["tv", "tablet"]) }
    send_report("n1 n2", february(1), [interval("ann", february(1), "19:00:00", "22:00:00")])
    behind = interval("ann", february(1), "20:00:00", "20:30:00", tuned_to("tv1", 30))
    send_report("n1 n2", february(1), [behind], "tablet")
    send_report("n1 n2", february(2), [
      interval("bo", february(2), "10:00:00", "11:00:00", tuned_to("tv2")),
    ])
    send_report("n1 n2", february(2), [], "tablet")

    for home in ["s1", "s2"] { enroll(home, "south", ann_and_bo) }
    send_report("s1 s2", february(1), [
      interval("bo", february(1), "19:00:00", "19:05:00"),
      interval("ann", february(1), "20:00:00", "20:30:00"),
    ])
    send_report("s1 s2", february(2), [
      interval("ann", february(2), "08:00:00", "09:00:00", playing("film")),
    ])

    enroll("silent", "south", ann_and_bo, ["tv", "tablet"])
    for day in [february(1), february(2)] {
      send_report("silent", day, [interval("bo", day, "00:00:00", "23:00:00", playing("film"))])
    }

    scene()
  })
}

// All that a caller learns from some replies, for comparing them before and after a secret changes.
pub fn contents_of(replies: [Reply]) -> List<(Int, Text)> {
  replies.map(reply => (Int(reply.status()), reply.body))
}
