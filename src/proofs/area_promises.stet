part of results

spec fn Reading.are_inseparable(self, one: Int, other: Int) -> Bool {
  one == other
    or (not @shows_region(one)
      and not @shows_region(other)
      and every at in 0..@asked.size { @shows_in_area(one, at) == @shows_in_area(other, at) })
}

// Whether a region's viewers are in no shown figure but the total.
spec fn Reading.is_left_over(self, region: Int) -> Bool {
  not @shows_region(region) and every at in 0..@asked.size { not @shows_in_area(region, at) }
}

proof fn inseparable_regions_count_alike(reading: Reading, sum: Sum, region: Int) {
  claim every i: Int {
    if reading.are_inseparable(region, i) {
      reading.times_counted(i, sum) == reading.times_counted(region, sum)
    }
  }
}

proof fn counted_region_is_in_a_figure(reading: Reading, sum: Sum, region: Int) {
  require reading.times_counted(region, sum) != 0

  claim reading.shows_total() or not reading.is_left_over(region)
}

proof fn more_regions_have_enough(reading: Reading, few: fn(Int) -> Bool, more: fn(Int) -> Bool) {
  require reading.has_enough(few), every i: Int { more(i) or not few(i) }

  claim reading.has_enough(more)
}

proof fn inseparable_regions_have_enough(reading: Reading, region: Size) {
  require reading.is_as_broken_down(), region < reading.answer.regions.size
  require reading.shows_total() or not reading.is_left_over(region)

  claim reading.has_enough(i => reading.are_inseparable(region, i))

  if reading.shows_region(region) {
    regions_hide_each_other(reading)
    more_regions_have_enough(reading, i => i == region, i => reading.are_inseparable(region, i))
  } else if reading.is_left_over(region) {
    leftovers_have_enough(reading, region)
    more_regions_have_enough(
      reading,
      i => reading.is_left_over(i),
      i => reading.are_inseparable(region, i),
    )
  } else {
    prove every at, area in reading.asked {
      if reading.shows_in_area(region, at) {
        reading.has_enough(i => reading.are_inseparable(region, i))
      }
    } by {
      shown_area_leaves_enough(reading, region, at, area)
      more_regions_have_enough(
        reading,
        i => not reading.shows_region(i) and reading.shows_in_area(i, at),
        i => reading.are_inseparable(region, i),
      )
    }
  }
}

proof fn leftovers_have_enough(reading: Reading, region: Size) {
  spec count = reading.answer.regions.size

  require reading.is_as_broken_down(), reading.shows_total()
  require region < count, reading.is_left_over(region)

  spec have_enough = reading.has_enough(i => reading.is_left_over(i))
  claim have_enough

  // Either a shown area has a withheld region, or a sound region is left over, or they all are.
  prove every at, area in reading.asked {
    every other in 0..count {
      if not reading.shows_region(other) and reading.shows_in_area(other, at) { have_enough }
    }
  } by {
    shown_area_leaves_enough(reading, other, at, area)
  }

  prove every other in 0..count {
    if reading.is_left_over(other) and reading.has_enough(i => i == other) { have_enough }
  }

  regions_hide_each_other(reading)
  if not have_enough {
    more_regions_have_enough(reading, _ => true, i => reading.is_left_over(i))
  }
}

proof fn regions_hide_each_other(reading: Reading) {
  spec count = reading.answer.regions.size

  require is_breakdown(reading.answer, reading.measured, reading.least)

  claim count == reading.measured.population.regions.size
  claim if reading.shows_total() { reading.has_enough(_ => true) }
  claim every region in 0..count {
    if reading.shows_region(region) { reading.has_enough(i => i == region) }
  }

  claim if (any i in 0..count { reading.shows_region(i) })
      and (any i in 0..count { not reading.shows_region(i) }) {
    any region in 0..count {
      not reading.shows_region(region) and reading.has_enough(i => i == region)
    }
  }
}

proof fn shown_area_leaves_enough(reading: Reading, region: Int, at: Int, area: Area) {
  require reading.is_as_broken_down(), reading.asked.get(at) == area
  require not reading.shows_region(region), reading.shows_in_area(region, at)

  claim reading.has_enough(i => not reading.shows_region(i) and reading.shows_in_area(i, at))
  claim every other in 0..reading.answer.regions.size {
    if reading.is_left_over(other) { reading.has_enough(i => reading.is_left_over(i)) }
  }

  Reading { answer, figure, measured, least, asked } = reading
  totals = measured.population
  rows = answer.areas else return
  shown = rows.map(it => it.shown(figure))
  column = Column { measured, least, regions: answer.regions, figure }
  prove column.gives_nothing_away(area, shown, asked)
  more_regions_have_enough(
    reading,
    i => column.is_withheld(i) and area.has(totals, i),
    i => not reading.shows_region(i) and reading.shows_in_area(i, at),
  )
  prove every i: Int {
    is_in_shown_area(i, shown, asked, totals)
      == any j in 0..asked.size { reading.shows_in_area(i, j) }
  }

  if any other in 0..answer.regions.size { reading.is_left_over(other) } {
    more_regions_have_enough(
      reading,
      i => column.is_withheld(i)
        and not area.has(totals, i)
        and not is_in_shown_area(i, shown, asked, totals),
      i => reading.is_left_over(i),
    )
  }
}
