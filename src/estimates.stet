// Reach and average audience, from what each panelist saw and how many people they stand for.
import ./matching { Watched }
import ./weighting { one_person, Weighted }

// How much of a program counts toward reach, unless a researcher says otherwise.
pub const usual_min_seconds = 180

// One panelist, and their seconds of all the programs that are asked about.
pub data Viewer { weighted: Weighted, is_reached: Bool, live: Int, repeat: Int, catch_up: Int }

// A number of people, and how many panelists' viewing it rests on.
pub data Estimate { people: Int, panelists: Int }

// Each program is judged by itself. A test on a share of all of them together could stop passing
// when one was added.
pub fn Viewer.new(weighted: Weighted, watched: [Watched], min_seconds: Int) -> Viewer {
  claim stands_for(result, weighted, watched, min_seconds)

  Viewer {
    weighted,
    is_reached: watched.any(program => program.seconds() >= min(min_seconds, program.length)),
    live: watched.sum(program => program.live),
    repeat: watched.sum(program => program.repeat),
    catch_up: watched.sum(program => program.catch_up),
  }
}

spec fn stands_for(
  viewer: Viewer,
  weighted: Weighted,
  watched: [Watched],
  min_seconds: Int,
) -> Bool {
  viewer.weighted == weighted
    and viewer.is_reached == any program in watched {
      spec seconds = program.live + program.repeat + program.catch_up
      seconds >= min_seconds or seconds >= program.length
    }
}

pub fn Viewer.seconds(self) -> Int { @live + @repeat + @catch_up }

pub fn reach(viewers: [Viewer]) -> Estimate {
  // Each panelist who was reached adds their weight once, and the sum is rounded to a whole person.
  claim result.people == (reached_weight(viewers) + one_person / 2) / one_person
  claim result.panelists == viewers.count(viewer => viewer.is_reached)

  // It's never more than the people that the panelists stand for.
  claim result.people * one_person <= viewers.sum(it => it.weighted.weight) + one_person / 2

  weight = viewers.sum(viewer => if viewer.is_reached { viewer.weighted.weight } else { 0 })
  Estimate {
    people: (weight + one_person / 2) / one_person,
    panelists: viewers.count(viewer => viewer.is_reached),
  }
}

spec fn reached_weight(viewers: [Viewer]) -> Int {
  viewers.filter(viewer => viewer.is_reached).sum(viewer => viewer.weighted.weight)
}

// How many people saw the average second of programs that last `length` seconds in all.
pub fn average(viewers: [Viewer], length: Int, seconds: fn(Viewer) -> Int) -> Estimate {
  panelists = viewers.count(viewer => seconds(viewer) > 0)
  if panelists == 0 { return Estimate { people: 0, panelists } }  // Perhaps nothing aired.
  weighted_seconds = viewers.sum(viewer => i128(viewer.weighted.weight) * seconds(viewer))
  divisor = i128(length) * one_person
  Estimate { people: Int((weighted_seconds + divisor / 2) / divisor), panelists }
}

// A panelist, with what they saw of some programs, and then of those and more.
pub data Diary { weighted: Weighted, fewer: List<Watched>, more: List<Watched> }

pub proof fn more_programs_never_lower_reach(
  diaries: [Diary],
  before: [Viewer],
  after: [Viewer],
  min_seconds: Int,
) {
  require before.size == diaries.size, after.size == diaries.size
  require every i, diary in diaries {
    (every program in diary.fewer { diary.more.has(program) })
      and stands_for(before[i], diary.weighted, diary.fewer, min_seconds)
      and stands_for(after[i], diary.weighted, diary.more, min_seconds)
  }

  claim reach(before).people <= reach(after).people

  more_reached_weigh_more(before, after)
}

proof fn more_reached_weigh_more(before: [Viewer], after: [Viewer]) {
  require before.size == after.size
  require every i, viewer in before {
    after[i].weighted == viewer.weighted and (after[i].is_reached or not viewer.is_reached)
  }

  claim reached_weight(before) <= reached_weight(after)

  if before.size > 0 {
    more_reached_weigh_more(before[..before.size - 1], after[..after.size - 1])
  }
}
