part of schedules

// A program is the same beside other programs' airings.
proof fn others_leave_alone(
  program: Aired,
  own: [Broadcast],
  others: [Broadcast],
  all: [Broadcast],
) {
  require is_program_of(program, own), every it in others { it.airing.program != program.name }
  require all == own + others or all == others + own

  claim is_program_of(program, all)
}
