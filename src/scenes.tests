// Helpers for the tests that run the real server on a simulated network, disk and clock. Each scene
// begins on the morning of 2027-03-01, with no data. panels.tests has some that are filled in.
//
// A helper such as `log_of` builds a body. One such as `send_log` also sends it, and expects it to
// be accepted, so a test of a refusal sends the body itself. A day is written as "2027-02-01".
import json
import server/scenarios { Reply, TestClient, as_user }
import ./main

pub const admin_token = "the-token-of-the-admin"

pub fn with_server(scene: fn()) {
  scenarios.run(main.main, settings: ["ADMIN_TOKENS=ada:{admin_token}", "MIN_PANELISTS=2"], scene)
}

pub fn february(day: Int) -> Text { "2027-02-{day.zero_pad(2)}" }
pub fn march(day: Int) -> Text { "2026-03-{day.zero_pad(2)}" }

pub fn admin() -> TestClient {
  as_user("ada").with_header("authorization", "Bearer {admin_token}")
}

pub fn issue_key(label: Str, grant: Str) -> Reply {
  admin().post("/keys", "\{\"label\":\"{label}\",\"grant\":{grant}}")
}

pub fn holder_of(issued: Reply) -> TestClient {
  as_user(issued.text_at("label")).with_header("authorization", "Bearer {issued.text_at("token")}")
}

pub fn playout() -> TestClient { holder_of(issue_key("playout", `{"role":"playout"}`)) }
pub fn researcher() -> TestClient { holder_of(issue_key("researcher", `{"role":"researcher"}`)) }

pub fn producer(name: Str) -> TestClient {
  holder_of(issue_key(name, json.object().put("role", "producer").put("producer", name).finish()))
}

pub fn program_of(id: Str, made_by: Str = "newsroom", genres: List<Text>? = none) -> Text {
  var body = json.object().put("title", "The {id}").put("producer", made_by)
  if genres is some(listed) { body = body.put("genres", listed) }
  body.finish()
}

pub fn send_program(id: Str, made_by: Str = "newsroom", genres: List<Text>? = none) {
  expect admin().put("/programs/{id}", program_of(id, made_by, genres)).status() == 204
}

// Times are in UTC, as in "18:00:00". `position` is JSON, so that it can be null.
pub fn airing(
  program: Str,
  day: Str,
  start: Str,
  end: Str,
  showing: Str = "first",
  position: Str? = none,
  end_day: Str? = none,
) -> Text {
  var fields = stretch(day, start, end, end_day).put("program", program).put("showing", showing)
  if position is some(given) { fields = fields.raw("position", given) }
  fields.finish()
}

fn stretch(day: Str, start: Str, end: Str, end_day: Str?) -> json.Writer {
  json.object().put("start", "{day}T{start}Z").put("end", "{end_day else day}T{end}Z")
}

pub fn log_of(airings: [Text]) -> Text { json.object().raw_list("airings", airings).finish() }

pub fn send_log(channel: Str, day: Str, airings: [Text]) {
  expect admin().put("/channels/{channel}/logs/{day}", log_of(airings)).status() == 204
}

// The people are split evenly among the age groups.
pub fn population_of(regions: [(Str, Int)], from_ages: [Int] = [3]) -> Text {
  people = regions.sum(region => region.1) / from_ages.size
  ages = from_ages.map(age => json.object().put("from_age", age).put("people", people).finish())
  places = regions.map(it => json.object().put("id", it.0).put("people", it.1).finish())
  json.object().raw_list("age_groups", ages).raw_list("regions", places).finish()
}

pub fn send_population(day: Str, body: Str) {
  expect admin().put("/populations/{day}", body).status() == 204
}

pub fn meter_grant(home: Str, meter: Str) -> Text {
  json.object().put("role", "meter").put("home", home).put("meter", meter).finish()
}

pub fn meter_of(home: Str, meter: Str = "tv") -> TestClient {
  holder_of(issue_key("{home} {meter}", meter_grant(home, meter)))
}

// `people` has each panelist's id and day of birth. The consent and every tenure begin on `from`.
pub fn enroll(
  home: Str,
  region: Str,
  people: [(Str, Str)] = [("adult", "1980-06-01")],
  meters: [Str] = ["tv"],
  from: Str = "2026-01-01",
) {
  tenure = json.object().put("from", from).finish_raw()
  panelists = people.map(
    ((id, born)) => json.object().put("id", id).put("born", born).json("tenure", tenure).finish()
  )
  body = json.object()
    .put("region", region)
    .put("consented_on", from)
    .raw_list("panelists", panelists)
    .raw_list(
      "meters",
      meters.map(id => json.object().put("id", id).json("tenure", tenure).finish()),
    )
  expect admin().put("/homes/{home}", body.finish()).status() == 204
}

pub fn tuned_to(channel: Str, delay: Int = 0) -> Text {
  json.object().put("kind", "channel").put("channel", channel).put("delay_seconds", delay).finish()
}

pub fn playing(program: Str, position: Int = 0) -> Text {
  json.object().put("kind", "on_demand").put("program", program).put("position", position).finish()
}

pub fn interval(
  panelist: Str,
  day: Str,
  start: Str,
  end: Str,
  source: Text = tuned_to("tv1"),
  end_day: Str? = none,
) -> Text {
  stretch(day, start, end, end_day).put("panelist", panelist).raw("source", source).finish()
}

pub fn report_of(intervals: [Text]) -> Text {
  json.object().raw_list("intervals", intervals).finish()
}

// Replaces that day's report from the meter of each of the `homes`, which have spaces between them.
pub fn send_report(homes: Str, day: Str, intervals: [Text], meter: Str = "tv") {
  for home in homes.words() {
    expect meter_of(home, meter).put("/reports/{day}", report_of(intervals)).status() == 204
  }
}

// A body for `POST /audience`. Without `to` it's about one day. `areas` is JSON.
pub fn question_of(
  programs: [Text],
  from: Str,
  to: Str? = none,
  min_seconds: Int? = none,
  areas: Str? = none,
) -> Text {
  var body = json.object().texts("programs", programs).put("from", from).put("to", to else from)
  if min_seconds is some(seconds) { body = body.put("min_seconds", seconds) }
  if areas is some(listed) { body = body.raw("areas", listed) }
  body.finish()
}

pub fn ask_audience(
  programs: [Text],
  from: Str,
  to: Str? = none,
  min_seconds: Int? = none,
  areas: Str? = none,
) -> Reply {
  researcher().post("/audience", question_of(programs, from, to, min_seconds, areas))
}

// All that a caller learns from some replies, for comparing them before and after a secret changes.
pub fn contents_of(replies: [Reply]) -> List<(Int, Text)> {
  replies.map(reply => (Int(reply.status()), reply.body))
}

// One field of all that's in a list, as in "1000 null 500".
pub fn column(reply: Reply, list: Str, field: Str = "reach") -> Text {
  List.filled_by(reply.int_at("{list}.size"), i => reply.json_at("{list}.{i}.{field}")).join(" ")
}
