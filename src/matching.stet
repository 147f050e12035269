// Maps a panelist's viewing back to the programs, and the seconds of them, that were on the screen.
import ./airings { Airing, Showing }
import ./schedules { Schedule }
import ./spans { Span }
import ./viewing { Interval }

// A stream runs a little behind the broadcast, and is still watched as it airs.
const live_delay = 60

type Mode = live | repeat | catch_up

// What one panelist saw of one program. Each second counts once: as live if they saw it live, or
// else as a repeat if they saw it in one, or else as catch-up.
pub data Watched { program: Size, length: Int, live: Int, repeat: Int, catch_up: Int }

pub fn Watched.seconds(self) -> Int { @live + @repeat + @catch_up }

data Piece { program: Size, mode: Mode, span: Span }

// What one panelist has seen so far, on any device.
pub type Seen { pieces: List<Piece> }

pub fn Seen.new() -> Seen { Seen { pieces: [] } }

// Viewing of anything that isn't in the schedule is ignored.
pub fn Seen.add(edit self, interval: Interval, schedule: Schedule) {
  if interval.start == interval.end { return }
  match interval.source {
    :channel(tuned) => {
      slots = schedule.channels.get(tuned.channel) else return
      delay = tuned.delay_seconds
      first = slots.partition_point(slot => slot.airing.end <= interval.start - delay)
      for slot in slots[first..] {
        span = part_on_screen(slot.airing, interval, delay) else break
        @pieces.push(Piece {
          program: slot.program,
          mode: mode_of(slot.airing.showing, delay),
          span,
        })
      }
    }
    :on_demand(player) => {
      program = schedule.numbers.get(player.program) else return
      played = Span { start: player.position, end: player.position + interval.end - interval.start }
      for part in schedule.programs[program].parts {
        if played.overlap(part) is some(span) {
          @pieces.push(Piece { program, mode: :catch_up, span })
        }
      }
    }
  }
}

fn part_on_screen(airing: Airing, interval: Interval, delay: Int) -> Span? {
  // A second of the program is credited exactly if it's in this airing, and the panelist was
  // watching `delay` seconds after it aired.
  claim every second: Int {
    spec aired_at = airing.start + second - airing.position
    (result is some(span) and span.has(second))
      == (airing.start <= aired_at < airing.end
        and interval.start <= aired_at + delay < interval.end)
  }

  // Nobody is credited with more than the time that they spent.
  claim if result is some(span) { span.end - span.start <= interval.end - interval.start }

  (start, end) = (max(airing.start, interval.start - delay), min(airing.end, interval.end - delay))
  if start >= end { return none }
  shift = airing.position - airing.start
  Span { start: start + shift, end: end + shift }
}

fn mode_of(showing: Showing, delay: Int) -> Mode {
  if delay > live_delay { return :catch_up }
  match showing {
    :first => :live
    :repeat => :repeat
  }
}

// Returns one entry for each program that they saw any of.
pub fn Seen.by_program(take self, schedule: Schedule) -> List<Watched> {
  var pieces = take @pieces, watched = List<Watched>()
  pieces.sort_by_int(piece => piece.program)
  for of_program in pieces.chunks_by(piece => piece.program) {
    program = of_program[0].program
    live = seconds_in(of_program, mode => mode is :live)
    as_aired = seconds_in(of_program, mode => mode is not :catch_up)
    in_all = seconds_in(of_program, _ => true)
    length = schedule.programs[program].length
    watched.push(Watched {
      program,
      length,
      live,
      repeat: as_aired - live,
      catch_up: in_all - as_aired,
    })
  }

  watched
}

fn seconds_in(pieces: [Piece], is_wanted: fn(Mode) -> Bool) -> Int {
  spans.distinct_seconds(pieces.filter_map(piece => if is_wanted(piece.mode) {
    piece.span
  } else {
    none
  }))
}
