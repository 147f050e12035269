// Helpers for the scenes of March 2026, where each home has one adult and programs air at noon.
import json
import server/scenarios { Reply }
import ./scenes { admin, holder_of, issue_key, march, meter_grant }

fn half_hour_on(day: Int) -> Text {
  "\"start\":\"{march(day)}T12:00:00Z\",\"end\":\"{march(day)}T12:30:00Z\""
}

pub fn put_population(day: Str, regions: [(Str, Int)], from_ages: [Int] = [3]) {
  people = regions.sum(region => region.1) / from_ages.size
  ages = from_ages.map(age => json.object().put("from_age", age).put("people", people).finish())
  places = regions.map(it => json.object().put("id", it.0).put("people", it.1).finish())
  body = "\{\"age_groups\":[{ages.join(",")}],\"regions\":[{places.join(",")}]}"
  expect admin().put("/populations/{day}", body).status() == 204
}

// Sends a day on which the home's adult watched this source from noon to half past, or nothing.
pub fn report(home: Str, day: Int, source: Text?) {
  var intervals = List<Text>()
  if source is some(seen) {
    intervals.push("\{\"panelist\":\"adult\",{half_hour_on(day)},\"source\":{seen}}")
  }

  meter = holder_of(issue_key(home, meter_grant(home, "tv")))
  expect meter.put("/reports/{march(day)}", scenes.report_of(intervals)).status() == 204
}

pub fn enroll(home: Str, region: Str, born: Str = "1980-06-01") {
  tenure = `"tenure":{"from":"2026-01-01"}`
  body = "\{\"region\":\"{region}\",\"consented_on\":\"2026-01-01\","
    + "\"panelists\":[\{\"id\":\"adult\",\"born\":\"{born}\",{tenure}}],"
    + "\"meters\":[\{\"id\":\"tv\",{tenure}}]}"
  expect admin().put("/homes/{home}", body).status() == 204
}

// One field of all that's in a list, as in "1000 null 500".
pub fn column(reply: Reply, list: Str, field: Str = "reach") -> Text {
  List.filled_by(reply.int_at("{list}.size"), i => reply.json_at("{list}.{i}.{field}")).join(" ")
}
