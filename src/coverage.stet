// Which programs a question is about.
import ./names { Name }
import ./refusals
import ./state { Program, State }

pub type Names = List<Name> where 1 <= it.size

// The listed programs together with all that have a listed genre. With neither list, it's the whole
// catalog.
pub spec fn is_covered(state: State, programs: Names?, genres: Names?, id: Text) -> Bool {
  state.programs.row(id) is some(program)
    and ((programs is none and genres is none)
      or (programs is some(ids) and any it in ids { it == id })
      or (genres is some(wanted) and has_any(program, wanted)))
}

pub fn covered(state: State, programs: Names?, genres: Names?) -> Set<Text> {
  claim if succeeds {
    every id: Text { result.has(id) == is_covered(state, programs, genres, id) }
  }

  if programs is none and genres is none { return Set.of(state.programs.all().keys()) }
  var ids = Set<Text>()
  if programs is some(named) { ids.add_all(listed(state, named)) }
  if genres is some(wanted) { ids.add_all(with_genres(state, wanted)) }
  ids
}

pub fn listed(state: State, programs: [Name]) -> Set<Text> {
  claim succeeds == every id in programs { state.programs.row(id) is not none }
  claim if succeeds {
    every id: Text {
      result.has(id) == any it in programs { it == id }
    }
  }

  for i, id in programs {
    refusals.check(state.programs.has(id), "programs[{i}]", "isn't in the catalog")
  }

  Set<Text>.of(programs)
}

fn with_genres(state: State, genres: [Name]) -> Set<Text> {
  claim if succeeds {
    every id: Text {
      result.has(id) == (state.programs.row(id) is some(program) and has_any(program, genres))
    }
  }

  catalog = state.programs.all().to_list()
  in_use = Set.of(catalog.flat_map(((_, program)) => program.genres))
  for i, genre in genres {
    refusals.check(in_use.has(genre), "genres[{i}]", "isn't the genre of any program")
  }

  wanted = Set.of(genres)
  var ids = Set<Text>()
  for at, (id, program) in catalog {
    invariant every other: Text {
      ids.has(other) == any it in catalog[..at] { it.0 == other and has_any(it.1, genres) }
    }

    if program.genres.any(genre => wanted.has(genre)) { ids.add(id) }
  }

  prove every id: Text {
    if state.programs.row(id) is some(program) { catalog.has((id, program)) }
  }

  ids
}

spec fn has_any(program: Program, genres: [Name]) -> Bool {
  any genre in genres { program.genres.has(genre) }
}
