import server/scenarios
import ./scenes { add_program, producer, researcher, with_evening }

with scenarios

fn summary_of(program: Str) -> Text { "/programs/{program}/summary?from=2027-02-01&to=2027-02-02" }

test "a producer gets the same totals for their program as a researcher does" {
  with_evening(() => {
    question = `{"programs":["film"],"from":"2027-02-01","to":"2027-02-02"}`
    summary = producer("fjord").get(summary_of("film"))
    expect summary.text_at("title") == "The film" and summary.int_at("total.reach") == 7_200
    expect summary.json_at("total") == researcher().post("/audience", question).json_at("total")
    expect producer("newsroom").get(summary_of("unaired")).json_at("total.reach") == "null"
  })
}

test "another producer's program looks as if it didn't exist" {
  with_evening(() => {
    fjord = producer("fjord")
    theirs = fjord.get(summary_of("news"))
    expect theirs.status() == 404 and theirs.body == fjord.get(summary_of("nothing")).body

    add_program("film", "newsroom")
    expect fjord.get(summary_of("film")).status() == 404
    expect scenes.playout().get(summary_of("film")).status() == 403
  })
}
