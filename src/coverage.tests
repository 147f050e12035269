import error
import ./state { Genres, Program }

fn catalog() -> State {
  var state = State {}
  entries: List<(Text, Genres)> = [
    ("bulletin", ["news"]),
    ("film", ["drama", "nordic"]),
    ("quiz", []),
    ("saga", ["nordic"]),
  ]
  for (id, genres) in entries {
    state.programs.put(id, Program { title: "A program", producer: "fjord", genres })
  }

  state
}

fn names(ids: [Name]) -> Names { copy ids }

fn ids_of(programs: Names?, genres: Names?) -> List<Text> {
  covered(catalog(), programs, genres).keys().sorted()
}

fn refused_field(programs: Names?, genres: Names?) -> Text? {
  _ = covered(catalog(), programs, genres) catch refusal {
    expect refusal.status == 400
    return error.field_of(refusal)
  }

  none
}

test "a question covers its programs together with those of its genres, or else the catalog" {
  expect ids_of(none, none) == ["bulletin", "film", "quiz", "saga"]
  expect ids_of(names(["quiz", "quiz"]), none) == ["quiz"]
  expect ids_of(none, names(["nordic"])) == ["film", "saga"]
  expect ids_of(none, names(["news", "drama", "news"])) == ["bulletin", "film"]
  expect ids_of(names(["quiz", "film"]), names(["nordic"])) == ["film", "quiz", "saga"]
  expect covered(State {}, none, none).is_empty()
}

test "an unknown program, or a genre that no program has, is refused" {
  expect refused_field(names(["film", "news"]), names(["news"])) == "programs[1]"
  expect refused_field(names(["film"]), names(["news", "film"])) == "genres[1]"
}
