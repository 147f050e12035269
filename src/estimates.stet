// One period's reach and average audience, from what each panelist saw and how many people they
// stand for.
part average_promises, proofs/estimates

import ./matching { Counted, Watched }
import ./rounding { nearest }
import ./weighting { Cell, one_person, Weighted }
import ./weekly_means

// How much of a program counts toward reach, unless a researcher says otherwise.
pub const usual_min_seconds = 180

// Clocks never agree exactly, and fractions of a second are dropped. So someone who saw all of a
// program may be credited with this many seconds less than its length.
const clock_allowance = 2

// A panelist's own id is only unique within their home.
pub data Identity { home: Text, id: Text }

// One panelist, and their seconds of all the programs that are asked about.
pub data Viewer {
  who: Identity,
  weighted: Weighted,
  is_reached: Bool,
  live: Size,
  repeat: Size,
  catch_up: Size,
}

// A number of people, and how many panelists' viewing it rests on.
pub data Estimate { people: Int, panelists: Int }

// Each program is judged by itself. A test on a share of all of them together could stop passing
// when one was added.
pub fn Viewer.new(
  take who: Identity,
  weighted: Weighted,
  watched: [Watched],
  min_seconds: Int,
) -> Viewer {
  claim result.who == old who and stands_for(result, weighted, watched, min_seconds)
  claim every counted: Counted {
    seconds_of(result, counted) == watched.sum(program => program.seconds_of(counted))
  }

  Viewer {
    who,
    weighted,
    is_reached: watched.any(program => program.seconds() >= enough(program.length, min_seconds)),
    live: watched.sum(program => program.live),
    repeat: watched.sum(program => program.repeat),
    catch_up: watched.sum(program => program.catch_up),
  }
}

fn enough(length: Int, min_seconds: Int) -> Int {
  max(min(min_seconds, length - clock_allowance), 1)
}

pub spec fn stands_for(
  viewer: Viewer,
  weighted: Weighted,
  watched: [Watched],
  min_seconds: Int,
) -> Bool {
  viewer.weighted == weighted
    and viewer.is_reached == any program in watched {
      spec seconds = program.live + program.repeat + program.catch_up
      seconds > 0 and (seconds >= min_seconds or seconds >= program.length - 2)
    }
}

pub fn reach(viewers: [Viewer]) -> Estimate {
  claim result.people == people_reached(viewers)
  claim result.panelists == panelists_reached(viewers)

  // It's never more than the people that the panelists stand for.
  claim result.people * one_person <= viewers.sum(it => it.weighted.weight) + one_person / 2

  Estimate {
    people: rounding.divide(weigh_reached(viewers), one_person),
    panelists: viewers.count(viewer => viewer.is_reached),
  }
}

pub fn weigh_reached(viewers: [Viewer]) -> Int {
  claim result == reached_weight(viewers)

  viewers.sum(viewer => if viewer.is_reached { viewer.weighted.weight } else { 0 })
}

// Each panelist who was reached adds their weight once, and the sum is rounded to a whole person.
pub spec fn people_reached(viewers: [Viewer]) -> Int {
  (reached_weight(viewers) + one_person / 2) / one_person
}

pub spec fn panelists_reached(viewers: [Viewer]) -> Int { viewers.count(it => it.is_reached) }

pub spec fn reached_weight(viewers: [Viewer]) -> Int {
  viewers.filter(viewer => viewer.is_reached).sum(viewer => viewer.weighted.weight)
}

pub spec fn seconds_of(viewer: Viewer, counted: Counted) -> Int {
  match counted {
    :all_modes => viewer.live + viewer.repeat + viewer.catch_up
    :live => viewer.live
    :repeat => viewer.repeat
    :catch_up => viewer.catch_up
  }
}

fn Viewer.seconds(self, counted: Counted) -> Int {
  claim result == seconds_of(self, counted)

  match counted {
    :all_modes => @live + @repeat + @catch_up
    :live => @live
    :repeat => @repeat
    :catch_up => @catch_up
  }
}

// How many people saw the average second of programs that last `length` seconds in all.
pub fn average(viewers: [Viewer], length: Size, counted: Counted) -> Estimate {
  claim result.people == average_people(viewers, length, counted)
  claim result.panelists == panelists_watching(viewers, counted)

  panelists = viewers.count(viewer => viewer.seconds(counted) > 0)
  if panelists == 0 { return Estimate { people: 0, panelists } }  // Perhaps nothing aired.
  total = viewers.sum(viewer => i128(viewer.weighted.weight) * viewer.seconds(counted))
  Estimate { people: rounding.divide(total, i128(length) * one_person), panelists }
}

// The seconds that the population watched, over the programs' length, to the nearest person.
pub spec fn average_people(viewers: [Viewer], length: Int, counted: Counted) -> Int {
  if length <= 0 { return 0 }
  nearest(weighted_seconds(viewers, counted), length * one_person)
}

pub spec fn panelists_watching(viewers: [Viewer], counted: Counted) -> Int {
  viewers.count(viewer => seconds_of(viewer, counted) > 0)
}

pub spec fn weighted_seconds(viewers: [Viewer], counted: Counted) -> Int {
  viewers.sum(viewer => viewer.weighted.weight * seconds_of(viewer, counted))
}

// The two figures of a group, which are withheld separately.
pub type Figure = reach | average_audience

pub fn estimate(viewers: [Viewer], length: Size, figure: Figure) -> Estimate {
  claim result.people == people_in(viewers, length, figure)
  claim result.panelists == panelists_behind(viewers, figure)

  match figure {
    :reach => reach(viewers)
    :average_audience => average(viewers, length, :all_modes)
  }
}

pub spec fn people_in(viewers: [Viewer], length: Int, figure: Figure) -> Int {
  match figure {
    :reach => people_reached(viewers)
    :average_audience => average_people(viewers, length, :all_modes)
  }
}

pub spec fn panelists_behind(viewers: [Viewer], figure: Figure) -> Int {
  match figure {
    :reach => panelists_reached(viewers)
    :average_audience => panelists_watching(viewers, :all_modes)
  }
}

pub spec fn reaches_only(viewers: [Viewer], few: [Identity]) -> Bool {
  every viewer in viewers { not viewer.is_reached or few.has(viewer.who) }
}
