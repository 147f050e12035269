fn on(channel: Str, program: Str, start: Int, position: Int) -> Broadcast {
  Broadcast {
    channel,
    airing: Airing { program, showing: :first, start, end: start + 10, position },
  }
}

test "a schedule that's added to is the same as one that's made at once" {
  aired = [
    on("tv1", "a", 0, 0),
    on("tv2", "b", 0, 0),
    on("tv1", "c", 10, 0),
    on("tv1", "a", 20, 5),
    on("tv3", "a", 20, 40),
  ]
  split = each(0..=aired.size)
  var grown = Schedule(aired[..split])
  grown.add(aired[split..])
  whole = Schedule(aired)
  expect grown.programs == whole.programs and grown.channels == whole.channels
  expect grown.programs.map(program => program.length) == [25, 10, 10]
}
