// Helpers for the tests that run the real server on a simulated network, disk and clock. Each scene
// begins on the morning of 2027-03-01.
import json
import server/scenarios { Reply, TestClient, as_user }
import ./main

const admin_token = "the-token-of-the-admin"

pub fn with_server(scene: fn()) {
  scenarios.run(main.main, settings: ["ADMIN_TOKENS=ada:{admin_token}"], scene)
}

pub fn admin() -> TestClient {
  as_user("ada").with_header("authorization", "Bearer {admin_token}")
}

pub fn issue_key(label: Str, grant: Str) -> Reply {
  admin().post("/keys", "\{\"label\":\"{label}\",\"grant\":{grant}}")
}

pub fn holder_of(issued: Reply) -> TestClient {
  as_user(issued.text_at("label")).with_header("authorization", "Bearer {issued.text_at("token")}")
}

pub fn playout() -> TestClient { holder_of(issue_key("playout", `{"role":"playout"}`)) }
pub fn researcher() -> TestClient { holder_of(issue_key("researcher", `{"role":"researcher"}`)) }

pub fn producer(name: Str) -> TestClient {
  holder_of(issue_key(name, json.object().put("role", "producer").put("producer", name).finish()))
}

pub fn add_program(id: Str, made_by: Str = "newsroom") {
  body = json.object().put("title", "The {id}").put("producer", made_by).finish()
  expect admin().put("/programs/{id}", body).status() == 204
}

// Times are in February 2027, and begin with the day, as in "01T18:00:00".
pub fn airing(
  program: Str,
  start: Str,
  end: Str,
  showing: Str = "first",
  position: Int = 0,
) -> Text {
  json.object()
    .put("program", program)
    .put("showing", showing)
    .put("start", "2027-02-{start}Z")
    .put("end", "2027-02-{end}Z")
    .put("position", position)
    .finish()
}

pub fn log_of(airings: [Text]) -> Text { "\{\"airings\":[{airings.join(",")}]}" }

pub fn meter_grant(home: Str, meter: Str) -> Text {
  json.object().put("role", "meter").put("home", home).put("meter", meter).finish()
}

// Enrolls a home from 2027-01-01, and returns a client for each of its meters. `people` has each
// panelist's id and year of birth.
pub fn enroll(
  home: Str,
  region: Str,
  people: [(Str, Int)],
  meters: [Str] = ["tv"],
) -> List<TestClient> {
  tenure = `"tenure":{"from":"2027-01-01"}`
  panelists = people.map(((id, year)) => "\{\"id\":\"{id}\",\"born\":\"{year}-06-01\",{tenure}}")
  devices = meters.map(id => "\{\"id\":\"{id}\",{tenure}}")
  body = "\{\"region\":\"{region}\",\"consented_on\":\"2027-01-01\","
    + "\"panelists\":[{panelists.join(",")}],\"meters\":[{devices.join(",")}]}"
  expect admin().put("/homes/{home}", body).status() == 204
  meters.map(id => holder_of(issue_key("{home} {id}", meter_grant(home, id))))
}

pub fn tuned_to(channel: Str, delay: Int = 0) -> Text {
  json.object().put("kind", "channel").put("channel", channel).put("delay_seconds", delay).finish()
}

pub fn playing(program: Str, position: Int = 0) -> Text {
  json.object().put("kind", "on_demand").put("program", program).put("position", position).finish()
}

pub fn interval(panelist: Str, start: Str, end: Str, source: Str) -> Text {
  "\{\"panelist\":\"{panelist}\",\"start\":\"2027-02-{start}Z\",\"end\":\"2027-02-{end}Z\","
    + "\"source\":{source}}"
}

pub fn report_of(intervals: [Text]) -> Text { "\{\"intervals\":[{intervals.join(",")}]}" }

// A population of 10,000.
pub const totals: Text =
  `{"age_groups":[{"from_age":3,"people":6000},{"from_age":45,"people":4000}],`
    + `"regions":[{"id":"north","people":3000},{"id":"south","people":7000}]}`
