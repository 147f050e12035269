import server/scenarios { Reply }
import ./panels { the_nine, with_news }
import ./scenes {
  ask_audience, column, interval, march, population_of, researcher, send_population, send_report,
}

with scenarios

fn area(id: Str, regions: [Str]) -> Text {
  json.object().put("id", id).put("regions", regions).finish()
}

const far_north = area("far-north", ["north", "arctic"])
const lowlands = area("lowlands", ["west", "south"])

// Also checks that an answer is otherwise the same as the one without areas.
fn ask(areas: [Text], day: Text = march(2)) -> Reply {
  reply = ask_audience(["news"], day, areas: json.raw_list(areas))
  if reply.status() == 200 {
    rest = reply.body.replace(",\"areas\":{reply.json_at("areas")}", "")
    expect not rest.contains("areas")
    expect ask_audience(["news"], day).body == rest
    expect ask_audience(["news"], day, areas: "null").body == rest
  }

  reply
}

// The areas' reach, and then their average audience.
fn figures(areas: [Text]) -> (Text, Text) {
  reply = ask(areas)
  (column(reply, "areas"), column(reply, "areas", "average_audience"))
}

test "an area is rounded only at the end, and areas come in the order asked" {
  with_news(the_nine, () => {
    reply = ask([far_north])
    expect reply.int_at("total.reach") == 1_633 and column(reply, "regions") == "67 267 400 900"
    row = `{"group":"far-north","population":500,"reach":333,"average_audience":333}`
    expect reply.json_at("areas") == "[{row}]"
    expect ask([lowlands, far_north]).json_at("areas")
      == `[{"group":"lowlands","population":1500,"reach":1300,"average_audience":1300},` + "{row}]"
  })
}

test "an area is shown where its regions are withheld" {
  with_news("a1 n1 n2 w1 w2 w3 s1 s2 s3", () => {
    expect column(ask([far_north]), "regions") == "null null 600 900"
    expect figures([far_north]) == ("300", "300")
    expect figures([far_north, lowlands]) == ("300 1500", "300 1500")
    expect figures([area("north", ["south", "west", "north", "arctic"])]) == ("1800", "1800")
  })
}

test "its regions' viewers count together toward the threshold of each figure" {
  with_news("a1 n1 w1 w2 s1 s2 s3", () => {
    expect column(ask([far_north]), "regions") == "null null null 900"
    expect figures([far_north]) == ("167", "167")

    send_report("a1", march(2), [interval("adult", march(2), "12:00:00", "12:02:00")])
    expect figures([far_north]) == ("null", "136")

    send_report("a1", march(2), [])
    expect ask([far_north]).json_at("areas")
      == `[{"group":"far-north","population":500,"reach":null,"average_audience":null}]`
  })
}

// Arctic has one viewer or none, and north is withheld to hide it.
test "an area is withheld if it would give a thin region away" {
  with_news("{each("a1", "")} n1 n2 w1 w2 w3 s1 s2 s3", () => {
    // This less west would be arctic.
    expect figures([area("coast", ["arctic", "west"])]) == ("null", "null")

    // So would the total, less this and west.
    expect figures([area("inland", ["north", "south"])]) == ("null", "null")
  })
}

test "an area is withheld if it would give a thin area away, in that figure alone" {
  with_news("n1 w1 w2 s1 s2 s3", () => {
    send_report("a1", march(2), [interval("adult", march(2), "12:00:00", "12:02:00")])
    expect figures([far_north, lowlands]) == ("null null", "136 1300")
  })
}

test "an area whose regions are all shown is shown, though others are withheld" {
  with_news("a1 a2 n1 n2 n3 w1 w2 w3 s1", () => {
    middle = area("middle", ["north", "west"])
    expect figures([middle]) == ("1000", "1000")
  })
}

test "bad areas are refused with the field that's wrong, even if nobody reported" {
  with_news("", () => {
    refused: List<(List<Text>, Str)> = [
      ([], "areas"),
      ([area("far-north", ["north"])], "areas[0].regions"),
      ([area("far-north", ["north", "north"])], "areas[0].regions[1]"),
      ([area("far-north", ["north", "Arctic"])], "areas[0].regions[1]"),
      ([area("Far North", ["north", "arctic"])], "areas[0].id"),
      ([far_north, area("far-north", ["west", "south"])], "areas[1].id"),
      ([far_north, area("coast", ["north", "west"])], "areas[1].regions[0]"),
    ]
    for (areas, field) in refused {
      for reply in [ask(areas), ask(areas, "2026-03-03")] {
        expect reply.status() == 400 and reply.text_at("field") == field
      }
    }
  })
}

test "a region must be in the period's population, unless the question gets 409 anyway" {
  with_news("", () => {
    send_population("2026-04-01", population_of([("north", 400), ("atlantis", 100)]))
    sunken = area("far-north", ["north", "atlantis"])
    unknown = ask([sunken])
    expect unknown.status() == 400 and unknown.text_at("field") == "areas[0].regions[1]"
    for reply in [ask([far_north], "2026-03-03"), ask([sunken], "2026-03-03")] {
      expect reply.status() == 409 and reply.text_at("error") == "no_sample"
    }
  })
}

test "weekly reach doesn't take areas" {
  with_news("", () => {
    body = "\{\"from\":\"2026-03-02\",\"weeks\":1,\"areas\":[{far_north}]}"
    reply = researcher().post("/weekly-reach", body)
    expect reply.status() == 400 and reply.text_at("field") == "areas"
  })
}
