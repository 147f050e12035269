// The airings of some programs, arranged for matching.
import ./airings { Airing, Broadcast }
import ./spans { covers, Span }

// The programs are numbered from 0. `aired` is what it was made from.
pub type Schedule {
  pub readonly numbers: Map<Text, Size>,
  pub readonly programs: List<Aired>,
  pub readonly channels: Map<Text, List<Slot>>,
  pub readonly aired: ProofOnly<List<Broadcast>>,
}
  claim are_numbered(@programs, @numbers)
  claim are_programs_of(@programs, @aired)
  claim every it in @aired {
    @numbers.has(it.airing.program) and @channels.has(it.channel)
  }
  claim every channel, slots in @channels { are_slots_of(slots, channel, @aired, @numbers) }

// A program is whatever aired of it, so its length is that of these parts.
pub data Aired { name: Text, parts: List<Span>, length: Size }
pub data Slot { program: Size, airing: Airing }

// Whether this second of the program was in any of the airings.
pub spec fn has_aired(aired: [Broadcast], program: Text, second: Int) -> Bool {
  any it in aired {
    airing = it.airing
    airing.program == program
      and airing.position <= second < airing.position + airing.end - airing.start
  }
}

pub spec fn length_of(aired: [Broadcast], program: Text) -> Int {
  spans.all_seconds().count(second => has_aired(aired, program, second))
}

spec fn are_numbered(programs: [Aired], numbers: Map<Text, Size>) -> Bool {
  (every number, program in programs { numbers.get(program.name) is some(it) and it == number })
    and every name, number in numbers { number < programs.size and programs[number].name == name }
}

spec fn are_programs_of(programs: [Aired], aired: [Broadcast]) -> Bool {
  every program in programs { is_program_of(program, aired) }
}

spec fn is_program_of(program: Aired, aired: [Broadcast]) -> Bool {
  (any it in aired { it.airing.program == program.name })
    and program.length == length_of(aired, program.name)
    and every second: Int {
      covers(program.parts, second) == has_aired(aired, program.name, second)
    }
}

// Whether these are the channel's airings, one after another.
pub spec fn are_slots_of(
  slots: [Slot],
  channel: Text,
  aired: [Broadcast],
  numbers: Map<Text, Size>,
) -> Bool {
  has_no_others = every slot in slots {
    aired.has(Broadcast { channel, airing: slot.airing })
      and numbers.get(slot.airing.program) == slot.program
  }

  has_all = every it in aired {
    if it.channel == channel {
      any slot in slots { slot.airing == it.airing }
    }
  }

  has_no_others and has_all and are_in_sequence(slots)
}

pub spec fn are_in_sequence(slots: [Slot]) -> Bool {
  every j in 0..slots.size {
    every i in 0..j { slots[i].airing.end <= slots[j].airing.start }
  }
}

pub fn Schedule.new(aired: [Broadcast]) -> Schedule {
  claim result.aired == aired

  programs = programs_of(aired)
  numbers = numbers_of(programs)
  var channels = Map<Text, List<Slot>>()
  for channel, group in aired.group_by(it => it.channel) {
    invariant every known, slots in channels { are_slots_of(slots, known, aired, numbers) }

    channels[channel] = slots_of(group, numbers)
  }

  Schedule { numbers, programs, channels, aired: proof_only(aired) }
}

fn programs_of(aired: [Broadcast]) -> List<Aired> {
  claim result.all_distinct(program => program.name) and are_programs_of(result, aired)
  claim every it in aired {
    any program in result { program.name == it.airing.program }
  }

  var programs = List<Aired>()
  for name, group in aired.group_by(it => Text(it.airing.program)) {
    programs.push(program_of(name, group, proof_only(aired)))
  }

  programs
}

fn program_of(name: Text, group: [Broadcast], aired: ProofOnly<List<Broadcast>>) -> Aired {
  proved require group.size > 0
  proved require every it in group { aired.has(it) and it.airing.program == name }
  proved require every it in aired {
    if it.airing.program == name { group.has(it) }
  }

  claim result.name == name and is_program_of(result, aired)

  parts = group.map((Broadcast { airing, .. }) => Span {
    start: airing.position,
    end: airing.position + airing.end - airing.start,
  })

  prove every second: Int { covers(parts, second) == has_aired(aired, name, second) }
  Aired { name, parts: spans.merge(parts), length: spans.distinct_seconds(parts) }
}

fn numbers_of(programs: [Aired]) -> Map<Text, Size> {
  proved require programs.all_distinct(program => program.name)

  claim are_numbered(programs, result)

  var numbers = Map<Text, Size>()
  for number, program in programs { numbers[program.name] = number }

  numbers
}

// Takes one channel's airings.
fn slots_of(group: [Broadcast], numbers: Map<Text, Size>) -> List<Slot> {
  claim are_in_sequence(result)
  claim every slot in result {
    numbers.get(slot.airing.program) == slot.program
      and any it in group { it.airing == slot.airing }
  }

  claim every it in group {
    any slot in result { slot.airing == it.airing }
  }

  var slots = List<Slot>()
  for Broadcast { airing, .. } in group {
    program = numbers.get(airing.program) else panic("each program that aired has a number")
    slots.push(Slot { program, airing })
  }

  slots.sort_by_int(slot => slot.airing.start)
  if not airings.is_in_sequence(slots.map(slot => slot.airing)) {
    panic("`State.rules` lets a channel air one thing at a time")
  }

  slots
}

pub fn Schedule.total_length(self) -> Int {
  claim result == @programs.sum(program => length_of(@aired, program.name))

  @programs.sum(program => program.length)
}
