// Helpers for the scenes of March 2026, where each home has one adult and programs air at noon.
import json
import server/scenarios { Reply }
import ./scenes { admin }

pub fn put_population(day: Str, regions: [(Str, Int)], from_ages: [Int] = [3]) {
  people = regions.sum(region => region.1) / from_ages.size
  ages = from_ages.map(age => json.object().put("from_age", age).put("people", people).finish())
  places = regions.map(it => json.object().put("id", it.0).put("people", it.1).finish())
  body = "\{\"age_groups\":[{ages.join(",")}],\"regions\":[{places.join(",")}]}"
  expect admin().put("/populations/{day}", body).status() == 204
}

// One field of all that's in a list, as in "1000 null 500".
pub fn column(reply: Reply, list: Str, field: Str = "reach") -> Text {
  List.filled_by(reply.int_at("{list}.size"), i => reply.json_at("{list}.{i}.{field}")).join(" ")
}
