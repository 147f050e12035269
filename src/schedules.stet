// The airings of some programs, arranged for matching.
part proofs/schedules

import ./airings { Airing, Broadcast }
import ./spans { covers, Span }

// The programs are numbered from 0. `aired` is what it was made from.
pub type Schedule {
  pub readonly numbers: Map<Text, Size>,
  pub readonly programs: List<Aired>,
  pub readonly channels: Map<Text, List<Slot>>,
  pub readonly aired: ProofOnly<List<Broadcast>>,
}
  claim are_numbered(@programs, @numbers)
  claim are_programs_of(@programs, @aired)
  claim every it in @aired {
    @numbers.has(it.airing.program) and @channels.has(it.channel)
  }
  claim every channel, slots in @channels { are_slots_of(slots, channel, @aired, @numbers) }

// A program is whatever aired of it, so its length is that of these parts.
pub data Aired { name: Text, parts: List<Span>, length: Size }
pub data Slot { program: Size, airing: Airing }

// Whether this second of the program was in any of the airings.
pub spec fn has_aired(aired: [Broadcast], program: Text, second: Int) -> Bool {
  any it in aired {
    airing = it.airing
    airing.program == program
      and airing.position <= second < airing.position + airing.end - airing.start
  }
}

pub spec fn length_of(aired: [Broadcast], program: Text) -> Int {
  spans.all_seconds().count(second => has_aired(aired, program, second))
}

spec fn are_numbered(programs: [Aired], numbers: Map<Text, Size>) -> Bool {
  (every number, program in programs { numbers.get(program.name) is some(it) and it == number })
    and every name, number in numbers { number < programs.size and programs[number].name == name }
}

spec fn are_programs_of(programs: [Aired], aired: [Broadcast]) -> Bool {
  every program in programs { is_program_of(program, aired) }
}

spec fn is_program_of(program: Aired, aired: [Broadcast]) -> Bool {
  (any it in aired { it.airing.program == program.name })
    and program.length == length_of(aired, program.name)
    and every second: Int {
      covers(program.parts, second) == has_aired(aired, program.name, second)
    }
}

// Whether these are the channel's airings, one after another.
pub spec fn are_slots_of(
  slots: [Slot],
  channel: Text,
  aired: [Broadcast],
  numbers: Map<Text, Size>,
) -> Bool {
  has_no_others = every slot in slots {
    aired.has(Broadcast { channel, airing: slot.airing })
      and numbers.get(slot.airing.program) == slot.program
  }

  has_all = every it in aired {
    if it.channel == channel {
      any slot in slots { slot.airing == it.airing }
    }
  }

  has_no_others and has_all and are_in_sequence(slots)
}

pub spec fn are_in_sequence(slots: [Slot]) -> Bool {
  every j in 0..slots.size {
    every i in 0..j { slots[i].airing.end <= slots[j].airing.start }
  }
}

pub fn Schedule.new(aired: [Broadcast]) -> Schedule {
  claim result.aired == aired

  var schedule = Schedule { numbers: Map(), programs: [], channels: Map(), aired: proof_only([]) }
  schedule.add(aired)
  schedule
}

// On each channel, these have to come after the airings that it has already.
pub fn Schedule.add(edit self, later: [Broadcast]) {
  claim @aired == old @aired + later

  add_programs(edit @programs, edit @numbers, later, @aired)
  add_slots(edit @channels, later, @numbers, @aired)
  @aired = proof_only(@aired + later)
}

fn add_programs(
  edit programs: List<Aired>,
  edit numbers: Map<Text, Size>,
  later: [Broadcast],
  earlier: ProofOnly<List<Broadcast>>,
) {
  proved require are_numbered(programs, numbers) and are_programs_of(programs, earlier)
  proved require every it in earlier { numbers.has(it.airing.program) }

  claim are_numbered(programs, numbers) and are_programs_of(programs, earlier + later)
  claim every name, number in old numbers { numbers.get(name) == number }
  claim every it in later { numbers.has(it.airing.program) }

  added = programs_of(later)
  for at, program in added {
    invariant are_numbered(programs, numbers)
    invariant every name, number in old numbers { numbers.get(name) == number }
    invariant every done in added[..at] { numbers.has(done.name) }
    invariant every it in programs {
      if added[at..].any(other => other.name == it.name) {
        is_program_of(it, earlier)
      } else {
        is_program_of(it, earlier + later)
      }
    }

    if numbers.get(program.name) is some(number) {
      programs[number] = joined(programs[number], program, earlier, proof_only(later))
    } else {
      proof others_leave_alone(program, later, earlier, earlier + later)
      numbers[program.name] = programs.size
      programs.push(program)
    }
  }
}

fn joined(
  was: Aired,
  added: Aired,
  earlier: ProofOnly<List<Broadcast>>,
  later: ProofOnly<List<Broadcast>>,
) -> Aired {
  proved require was.name == added.name
  proved require is_program_of(was, earlier) and is_program_of(added, later)

  claim result.name == was.name and is_program_of(result, earlier + later)

  parts = spans.merge(was.parts + added.parts)
  prove every second: Int {
    covers(parts, second) == has_aired(earlier + later, was.name, second)
  }

  Aired { name: was.name, parts, length: spans.distinct_seconds(parts) }
}

fn add_slots(
  edit channels: Map<Text, List<Slot>>,
  later: [Broadcast],
  numbers: Map<Text, Size>,
  earlier: ProofOnly<List<Broadcast>>,
) {
  proved require every it in earlier { channels.has(it.channel) }
  proved require every channel, slots in channels { are_slots_of(slots, channel, earlier, numbers) }

  claim every it in earlier + later { channels.has(it.channel) }
  claim every channel, slots in channels { are_slots_of(slots, channel, earlier + later, numbers) }

  groups = later.group_by(it => it.channel)
  for channel, group in groups {
    invariant every it in earlier { channels.has(it.channel) }
    invariant every it in later { channels.has(it.channel) or _rest.has(it.channel) }
    invariant every known, slots in channels {
      if _rest.has(known) {
        are_slots_of(slots, known, earlier, numbers)
      } else {
        are_slots_of(slots, known, earlier + later, numbers)
      }
    }

    added = slots_of(group, numbers)
    prove are_slots_of(added, channel, later, numbers)
    append_slots(edit channels.get_or_insert(channel, []), added)
  }
}

fn append_slots(edit slots: List<Slot>, take later: List<Slot>) {
  proved require are_in_sequence(slots) and are_in_sequence(later)

  claim slots == old slots + old later and are_in_sequence(slots)

  if slots.last() is some(last)
      and later.first() is some(next)
      and next.airing.start < last.airing.end {
    panic("`State.rules` lets a channel air one thing at a time")
  }

  slots.append(later)
}

fn programs_of(aired: [Broadcast]) -> List<Aired> {
  claim result.all_distinct(program => program.name) and are_programs_of(result, aired)
  claim every it in aired {
    any program in result { program.name == it.airing.program }
  }

  var programs = List<Aired>()
  for name, group in aired.group_by(it => Text(it.airing.program)) {
    programs.push(program_of(name, group, proof_only(aired)))
  }

  programs
}

fn program_of(name: Text, group: [Broadcast], aired: ProofOnly<List<Broadcast>>) -> Aired {
  proved require group.size > 0
  proved require every it in group { aired.has(it) and it.airing.program == name }
  proved require every it in aired {
    if it.airing.program == name { group.has(it) }
  }

  claim result.name == name and is_program_of(result, aired)

  parts = group.map((Broadcast { airing, .. }) => Span {
    start: airing.position,
    end: airing.position + airing.end - airing.start,
  })

  prove every second: Int { covers(parts, second) == has_aired(aired, name, second) }
  Aired { name, parts: spans.merge(parts), length: spans.distinct_seconds(parts) }
}

// Takes one channel's airings.
fn slots_of(group: [Broadcast], numbers: Map<Text, Size>) -> List<Slot> {
  claim are_in_sequence(result)
  claim every slot in result {
    numbers.get(slot.airing.program) == slot.program
      and any it in group { it.airing == slot.airing }
  }

  claim every it in group {
    any slot in result { slot.airing == it.airing }
  }

  var slots = List<Slot>()
  for Broadcast { airing, .. } in group {
    program = numbers.get(airing.program) else panic("each program that aired has a number")
    slots.push(Slot { program, airing })
  }

  slots.sort_by_int(slot => slot.airing.start)
  if not airings.is_in_sequence(slots.map(slot => slot.airing)) {
    panic("`State.rules` lets a channel air one thing at a time")
  }

  slots
}

pub fn Schedule.total_length(self) -> Int {
  claim result == @programs.sum(program => length_of(@aired, program.name))

  @programs.sum(program => program.length)
}
