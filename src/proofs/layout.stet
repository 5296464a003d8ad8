// Why the rails count like the calendar.
part of layout

import ./arithmetic

proof fn part_of_ratio(worth: Int, target: Int, part: Int) {
  require 0 < worth < target <= day, day % target == 0, target % worth == 0
  claim target / worth >= 2
  claim if part > 0 and target / worth % part == 0 {
    worth * part <= day and day % (worth * part) == 0
  }

  arithmetic.next_multiple(worth, target, worth)
  if part > 0 and target / worth % part == 0 {
    arithmetic.digit_splits(target, worth, part)
    arithmetic.multiple_of_multiple(day, target, worth * part)
  }
}

proof fn clock_adds_up(layout: Layout, design: Design, instant: Instant, rails: Int) {
  require layout.fits(design), design.has_beat(instant), 0 <= rails <= layout.day_rail
  claim layout.total_worth(layout.counts(instant), 0, rails)
    == instant.time % layout.rails[rails].worth()

  if rails > 0 {
    clock_adds_up(layout, design, instant, rails - 1)
    rail = layout.rails[rails - 1]
    arithmetic.digit_splits(instant.time, rail.worth(), rail.slots + 1)
  }
}

proof fn years_add_up(layout: Layout, instant: Instant, level: Int) {
  require layout.is_odometer(), instant.date.year >= 0
  require layout.year_rail() <= level < layout.rails.size
  claim layout.total_worth(layout.counts(instant), layout.year_rail(), level + 1)
    == instant.date.year % (layout.rails[level].worth() * 10)

  if level > layout.year_rail() { years_add_up(layout, instant, level - 1) }
  arithmetic.digit_splits(instant.date.year, layout.rails[level].worth(), 10)
}

// Rails that are filled for a beat read as that beat.
pub proof fn reads_back(layout: Layout, design: Design, instant: Instant) {
  require layout.fits(design), design.has_beat(instant)
  claim layout.total_worth(layout.counts(instant), 0, layout.day_rail) == instant.time
  claim layout.total_worth(layout.counts(instant), layout.year_rail(), layout.rails.size)
    == instant.date.year

  clock_adds_up(layout, design, instant, layout.day_rail)
  years_add_up(layout, instant, layout.rails.size - 1)
  division_is_unique(
    instant.date.year,
    layout.rails[layout.rails.size - 1].worth() * 10,
    0,
    instant.date.year,
  )
}
