part of matching

spec fn is_in(pieces: [Piece], second: Int, is_wanted: fn(Mode) -> Bool) -> Bool {
  any piece in pieces { is_wanted(piece.mode) and piece.span.has(second) }
}

spec fn is_counted(pieces: [Piece], program: Int, second: Int, counted: Counted) -> Bool {
  counted.includes(
    has_second(pieces, program, second, :live),
    has_second(pieces, program, second, :repeat),
    has_second(pieces, program, second, :catch_up),
  )
}

spec fn seconds_with(pieces: [Piece], program: Int, counted: Counted) -> Int {
  spans.all_seconds().count(second => is_counted(pieces, program, second, counted))
}

proof fn same_pieces_same_seconds(a: [Piece], b: [Piece], program: Int) {
  require every piece in a {
    if piece.program == program { b.has(piece) }
  }

  require every piece in b {
    if piece.program == program { a.has(piece) }
  }

  claim every counted: Counted {
    seconds_with(a, program, counted) == seconds_with(b, program, counted)
  }
}

proof fn modes_are_apart(pieces: [Piece], program: Int, seconds: [Int]) {
  require every piece in pieces { piece.program == program }

  spec live = seconds.count(second => is_in(pieces, second, mode => mode is :live))
  spec as_aired = seconds.count(second => is_in(pieces, second, mode => mode is not :catch_up))
  spec in_all = seconds.count(second => is_in(pieces, second, _ => true))
  claim seconds.count(second => is_counted(pieces, program, second, :live)) == live
  claim seconds.count(second => is_counted(pieces, program, second, :repeat)) == as_aired - live
  claim seconds.count(second => is_counted(pieces, program, second, :catch_up)) == in_all - as_aired
  claim seconds.count(second => is_counted(pieces, program, second, :all_modes)) == in_all

  if seconds.size > 0 {
    modes_are_apart(pieces, program, seconds[..seconds.size - 1])
  }
}

spec fn has_added(
  pieces: [Piece],
  before: [Piece],
  slots: [Slot],
  interval: Interval,
  delay: Int,
) -> Bool {
  every program: Int {
    every second: Int {
      every mode: Mode {
        has_second(pieces, program, second, mode)
          == (has_second(before, program, second, mode) or any slot in slots {
            slot.program == program
              and is_on_screen(slot.airing, interval, delay, second)
              and is_mode(mode, slot.airing.showing, delay)
          })
      }
    }
  }
}

spec fn has_played(
  pieces: [Piece],
  before: [Piece],
  program: Int,
  parts: [Span],
  played: Span,
) -> Bool {
  every other: Int {
    every second: Int {
      every mode: Mode {
        has_second(pieces, other, second, mode)
          == (has_second(before, other, second, mode)
            or (other == program
              and mode is :catch_up
              and played.has(second)
              and spans.covers(parts, second)))
      }
    }
  }
}
