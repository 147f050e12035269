// Maps a panelist's viewing back to the programs, and the seconds of them, that were on the screen.
part proofs/matching

import ./airings { Airing, Broadcast, Showing }
import ./schedules { has_aired, Schedule, Slot }
import ./spans { Span }
import ./viewing { Interval }

// A stream runs a little behind the broadcast, and is still watched as it airs.
const live_delay = 60

pub type Mode = live | repeat | catch_up

// Which of a panelist's seconds are meant. Each second counts once: as live if they saw it live, or
// else as a repeat if they saw it in one, or else as catch-up.
pub type Counted = all_modes | live | repeat | catch_up

// Takes the ways in which a second was seen.
pub spec fn Counted.includes(self, live: Bool, repeat: Bool, catch_up: Bool) -> Bool {
  match self {
    :all_modes => live or repeat or catch_up
    :live => live
    :repeat => repeat and not live
    :catch_up => catch_up and not live and not repeat
  }
}

// What one panelist saw of one program.
pub data Watched { program: Size, length: Int, live: Int, repeat: Int, catch_up: Int }

pub fn Watched.seconds(self) -> Int { @live + @repeat + @catch_up }

pub spec fn Watched.seconds_of(self, counted: Counted) -> Int {
  match counted {
    :all_modes => @live + @repeat + @catch_up
    :live => @live
    :repeat => @repeat
    :catch_up => @catch_up
  }
}

data Piece { program: Size, mode: Mode, span: Span }

// Whether this second of the program was on the screen during the interval, and in this mode.
pub spec fn shows(
  aired: [Broadcast],
  interval: Interval,
  program: Text,
  second: Int,
  mode: Mode,
) -> Bool {
  match interval.source {
    :channel(tuned) => any it in aired {
      it.channel == tuned.channel
        and it.airing.program == program
        and is_on_screen(it.airing, interval, tuned.delay_seconds, second)
        and is_mode(mode, it.airing.showing, tuned.delay_seconds)
    }
    :on_demand(player) => player.program == program
      and mode is :catch_up
      and player.position <= second < player.position + interval.end - interval.start
      and has_aired(aired, program, second)
  }
}

// Whether this second of the program is in the airing, and the panelist was watching `delay`
// seconds after it aired.
spec fn is_on_screen(airing: Airing, interval: Interval, delay: Int, second: Int) -> Bool {
  aired_at = airing.start + second - airing.position
  airing.start <= aired_at < airing.end and interval.start <= aired_at + delay < interval.end
}

spec fn is_mode(mode: Mode, showing: Showing, delay: Int) -> Bool {
  match mode {
    :live => delay <= 60 and showing is :first
    :repeat => delay <= 60 and showing is :repeat
    :catch_up => delay > 60
  }
}

// What one panelist has seen so far, on any device. The pieces are merged each time they've
// doubled, so seconds that are reported over and over take no more room.
pub type Seen {
  pieces: List<Piece>,
  merge_at: Int = fewest_to_merge,
  pub readonly intervals: ProofOnly<List<Interval>>,
}

const fewest_to_merge = 4_096

// Whether it has just the seconds that its intervals show.
pub spec fn Seen.is_matched_to(self, schedule: Schedule) -> Bool {
  every program: Text {
    every second: Int {
      every mode: Mode {
        @has(schedule, program, second, mode)
          == any interval in @intervals { shows(schedule.aired, interval, program, second, mode) }
      }
    }
  }
}

pub spec fn Seen.has(self, schedule: Schedule, program: Text, second: Int, mode: Mode) -> Bool {
  schedule.numbers.get(program) is some(number) and has_second(@pieces, number, second, mode)
}

spec fn has_second(pieces: [Piece], program: Int, second: Int, mode: Mode) -> Bool {
  any piece in pieces {
    piece.program == program and piece.mode == mode and piece.span.has(second)
  }
}

pub fn Seen.new() -> Seen {
  claim result.intervals.is_empty() and every schedule: Schedule { result.is_matched_to(schedule) }

  Seen { pieces: [], intervals: proof_only([]) }
}

pub fn Seen.add(edit self, interval: Interval, schedule: Schedule) {
  claim @intervals == old @intervals + [interval]
  claim if (old self).is_matched_to(schedule) { @is_matched_to(schedule) }

  @add_pieces(interval, schedule)
  if @pieces.size >= @merge_at {
    @pieces = merge(@pieces)
    @merge_at = max(2 * @pieces.size, fewest_to_merge)
  }

  @intervals = proof_only(@intervals + [interval])
}

// Returns the same seconds, each once for each mode that it was seen in.
fn merge(pieces: [Piece]) -> List<Piece> {
  claim every program: Int {
    every second: Int {
      every mode: Mode {
        has_second(result, program, second, mode) == has_second(pieces, program, second, mode)
      }
    }
  }

  var merged = List<Piece>()
  groups = pieces.group_by(piece => (piece.program, piece.mode))
  for (program, mode), group in groups {
    invariant every other: Size {
      every second: Int {
        every way: Mode {
          has_second(merged, other, second, way)
            == (has_second(pieces, other, second, way) and not _rest.has((other, way)))
        }
      }
    }

    distinct = spans.merge(group.map(piece => piece.span))
    prove every second: Int {
      spans.covers(distinct, second) == has_second(pieces, program, second, mode)
    }

    merged.append(distinct.map(span => Piece { program, mode, span }))
  }

  merged
}

// Viewing of anything that isn't in the schedule is ignored.
fn Seen.add_pieces(edit self, interval: Interval, schedule: Schedule) {
  claim @intervals == old @intervals
  claim every program: Text {
    every second: Int {
      every mode: Mode {
        @has(schedule, program, second, mode)
          == ((old self).has(schedule, program, second, mode)
            or shows(schedule.aired, interval, program, second, mode))
      }
    }
  }

  if interval.start == interval.end { return }
  match interval.source {
    :channel(tuned) => {
      slots = schedule.channels.get(tuned.channel) else return
      add_broadcast(edit @pieces, slots, interval, tuned.delay_seconds)
    }
    :on_demand(player) => {
      program = schedule.numbers.get(player.program) else return
      played = Span { start: player.position, end: player.position + interval.end - interval.start }
      add_played(edit @pieces, program, schedule.programs[program].parts, played)
    }
  }
}

fn add_broadcast(edit pieces: List<Piece>, slots: [Slot], interval: Interval, delay: Int) {
  proved require schedules.are_in_sequence(slots) and interval.start < interval.end

  claim has_added(pieces, old pieces, slots, interval, delay)

  first = slots.partition_point(slot => slot.airing.end <= interval.start - delay)
  prove every slot in slots[first..] { slot.airing.end > interval.start - delay }
  for at in first..slots.size {
    slot = slots[at]
    span = part_on_screen(slot.airing, interval, delay) else break
    pieces.push(Piece { program: slot.program, mode: mode_of(slot.airing.showing, delay), span })
  }
}

fn add_played(edit pieces: List<Piece>, program: Size, parts: [Span], played: Span) {
  claim has_played(pieces, old pieces, program, parts, played)

  for part in parts {
    if played.overlap(part) is some(span) { pieces.push(Piece { program, mode: :catch_up, span }) }
  }
}

fn part_on_screen(airing: Airing, interval: Interval, delay: Int) -> Span? {
  claim every second: Int {
    (result is some(span) and span.has(second)) == is_on_screen(airing, interval, delay, second)
  }

  // Nobody is credited with more than the time that they spent.
  claim if result is some(span) { span.end - span.start <= interval.end - interval.start }

  (start, end) = (max(airing.start, interval.start - delay), min(airing.end, interval.end - delay))
  if start >= end { return none }
  shift = airing.position - airing.start
  Span { start: start + shift, end: end + shift }
}

fn mode_of(showing: Showing, delay: Int) -> Mode {
  if delay > live_delay { return :catch_up }
  match showing {
    :first => :live
    :repeat => :repeat
  }
}

// Returns one entry for each program that they saw any of.
pub fn Seen.by_program(take self, schedule: Schedule) -> List<Watched> {
  claim is_tally(result, old self, schedule)

  var pieces = take @pieces, watched = List<Watched>(), done: Size = 0
  pieces.sort_by_int(piece => piece.program)
  while done < pieces.size {
    invariant every it in watched {
      it.program < schedule.programs.size
        and it.length == schedule.programs[it.program].length
        and it.seconds_of(:all_modes) > 0
        and every counted: Counted {
          it.seconds_of(counted) == seconds_with(pieces, it.program, counted)
        }
    }

    invariant done == pieces.size or every it in watched { it.program < pieces[done].program }

    (program, rest) = (pieces[done].program, pieces[done..])
    run = rest[..rest.find_where(piece => piece.program != program) else rest.size]
    proof same_pieces_same_seconds(run, pieces, program)
    watched.push(tally(run, program, schedule.programs[program].length))
    done += run.size
  }

  prove every number in 0..schedule.programs.size {
    every counted: Counted {
      seconds_with(pieces, number, counted)
        == (old self).seconds(schedule, schedule.programs[number].name, counted)
    }
  }

  watched
}

pub spec fn Seen.seconds(self, schedule: Schedule, program: Text, counted: Counted) -> Int {
  spans.all_seconds().count(
    second => counted.includes(
      @has(schedule, program, second, :live),
      @has(schedule, program, second, :repeat),
      @has(schedule, program, second, :catch_up),
    )
  )
}

pub spec fn is_tally(watched: [Watched], seen: Seen, schedule: Schedule) -> Bool {
  are_right = every it in watched {
    schedule.programs.get(it.program) is some(program)
      and it.length == program.length
      and it.seconds_of(:all_modes) > 0
      and every counted: Counted {
        it.seconds_of(counted) == seen.seconds(schedule, program.name, counted)
      }
  }

  has_all = every number, program in schedule.programs {
    if seen.seconds(schedule, program.name, :all_modes) > 0 {
      any it in watched { it.program == number }
    }
  }

  are_right and has_all and watched.all_distinct(it => it.program)
}

fn tally(pieces: [Piece], program: Size, length: Int) -> Watched {
  proved require pieces.size > 0 and every piece in pieces { piece.program == program }

  claim result.program == program and result.length == length and result.seconds_of(:all_modes) > 0
  claim every counted: Counted {
    result.seconds_of(counted) == seconds_with(pieces, program, counted)
  }

  live = seconds_in(pieces, mode => mode is :live)
  as_aired = seconds_in(pieces, mode => mode is not :catch_up)
  in_all = seconds_in(pieces, _ => true)
  proof modes_are_apart(pieces, program, spans.all_seconds())
  prove live == seconds_with(pieces, program, :live)
  prove as_aired - live == seconds_with(pieces, program, :repeat)
  prove in_all - as_aired == seconds_with(pieces, program, :catch_up)
  prove in_all == seconds_with(pieces, program, :all_modes)
  prove has_second(pieces, program, pieces[0].span.start, pieces[0].mode)
  prove spans.all_seconds()[pieces[0].span.start] == pieces[0].span.start
  Watched { program, length, live, repeat: as_aired - live, catch_up: in_all - as_aired }
}

fn seconds_in(pieces: [Piece], is_wanted: fn(Mode) -> Bool) -> Int {
  claim result == spans.all_seconds().count(second => is_in(pieces, second, is_wanted))

  wanted = pieces.filter_map(piece => if is_wanted(piece.mode) { piece.span } else { none })
  spans.distinct_seconds(wanted)
}
