// Why the rails count like the calendar.
part of layout

import ./arithmetic
import ../design { next_beat }

proof fn clock_adds_up(layout: Layout, design: Design, instant: Instant, rails: Int) {
  require layout.fits(design), design.has_beat(instant), 0 <= rails <= layout.day_rail
  claim layout.total_worth(layout.counts(instant), 0, rails)
    == instant.time % layout.rails[rails].worth()

  if rails > 0 {
    clock_adds_up(layout, design, instant, rails - 1)
    rail = layout.rails[rails - 1]
    arithmetic.digit_splits(instant.time, rail.worth(), rail.slots + 1)
  }
}

proof fn years_add_up(layout: Layout, instant: Instant, level: Int) {
  require layout.is_odometer(), instant.date.year >= 0
  require layout.year_rail() <= level < layout.rails.size
  claim layout.total_worth(layout.counts(instant), layout.year_rail(), level + 1)
    == instant.date.year % (layout.rails[level].worth() * 10)

  if level > layout.year_rail() { years_add_up(layout, instant, level - 1) }
  arithmetic.digit_splits(instant.date.year, layout.rails[level].worth(), 10)
}

// Rails that are filled for a beat read as that beat.
pub proof fn reads_back(layout: Layout, design: Design, instant: Instant) {
  require layout.fits(design), design.has_beat(instant)
  claim layout.total_worth(layout.counts(instant), 0, layout.day_rail) == instant.time
  claim layout.total_worth(layout.counts(instant), layout.year_rail(), layout.rails.size)
    == instant.date.year

  clock_adds_up(layout, design, instant, layout.day_rail)
  years_add_up(layout, instant, layout.rails.size - 1)
}

pub proof fn worths_are_whole_beats(layout: Layout, design: Design, level: Int) {
  require layout.fits(design), 0 <= level <= layout.day_rail
  claim layout.rails[level].worth() > 0 and layout.rails[level].worth() % design.timing.beat == 0

  if level > 0 { worths_are_whole_beats(layout, design, level - 1) }
}

// From one beat to the next, a rail that the ball reaches gains it, or else is full and tips.
pub proof fn rail_counts_up(layout: Layout, design: Design, before: Instant, level: Int) {
  require layout.fits(design), design.runs_on_from(before), 0 <= level < layout.rails.size

  spec after = design.beat_after(before)
  spec rail = layout.rails[level]
  spec capacity = if level == layout.day_rail {
    design.calendar.days_in(before.date.year, before.date.month) - 1
  } else {
    rail.slots
  }

  spec is_full = rail.count_at(before) == capacity
  claim 0 <= rail.count_at(before) <= capacity
  claim level > 0 or rail.is_reached_at(after)
  claim (rail.is_reached_at(after) and is_full)
    == (level + 1 < layout.rails.size and layout.rails[level + 1].is_reached_at(after))

  claim rail.count_at(after)
    == if not rail.is_reached_at(after) {
      rail.count_at(before)
    } else if is_full {
      0
    } else {
      rail.count_at(before) + 1
    }

  next_beat(design, before)
  if level < layout.day_rail {
    worths_are_whole_beats(layout, design, level + 1)
    arithmetic.digit_counts_up(before.time, design.timing.beat, rail.worth(), rail.slots + 1)
    prove day % layout.rails[level + 1].worth() == 0
  } else if level >= layout.year_rail() {
    arithmetic.digit_counts_up(before.date.year, 1, rail.worth(), 10)
    if level + 1 == layout.rails.size {
      division_is_unique(before.date.year + 1, rail.worth() * 10, 0, before.date.year + 1)
    }
  }
}

// A ball that doesn't reach one rail leaves all those below it alone.
pub proof fn lower_rails_wait(
  layout: Layout,
  design: Design,
  before: Instant,
  upper: Int,
  lower: Int,
) {
  require layout.fits(design), design.runs_on_from(before), 0 <= upper <= lower < layout.rails.size

  spec after = design.beat_after(before)

  require not layout.rails[upper].is_reached_at(after)

  claim not layout.rails[lower].is_reached_at(after)
  claim layout.rails[lower].count_at(after) == layout.rails[lower].count_at(before)

  rail_counts_up(layout, design, before, lower)
  if lower > upper {
    lower_rails_wait(layout, design, before, upper, lower - 1)
    rail_counts_up(layout, design, before, lower - 1)
  }
}

// A ball gets as far as the first rail that isn't full, and there always is one.
pub proof fn ball_reaches(layout: Layout, design: Design, before: Instant, level: Int) {
  require layout.fits(design), design.runs_on_from(before), 0 <= level < layout.rails.size

  spec loads = layout.tipped_after(design.calendar, before)
  claim layout.rails[level].is_reached_at(design.beat_after(before)) == (level <= loads.size)
  claim level < layout.rails.size - 1 or loads.size < layout.rails.size

  rail_counts_up(layout, design, before, level)
  if level > 0 {
    ball_reaches(layout, design, before, level - 1)
    rail_counts_up(layout, design, before, level - 1)
  }
}

pub proof fn tipped_rails_are_full(layout: Layout, design: Design, before: Instant) {
  require layout.fits(design), design.runs_on_from(before)

  spec loads = layout.tipped_after(design.calendar, before)
  spec days = design.calendar.days_in(before.date.year, before.date.month)
  claim loads.size < layout.rails.size
  claim every level, load in loads { load >= 0 and load == layout.capacity(level, days) }

  ball_reaches(layout, design, before, layout.rails.size - 1)
}

pub proof fn years_are_worth_powers(layout: Layout, level: Int) {
  require layout.is_odometer(), layout.year_rail() <= level < layout.rails.size
  claim layout.rails[level].worth() == 10.power(level - layout.year_rail())

  if level > layout.year_rail() { years_are_worth_powers(layout, level - 1) }
}

// What the rails and the cam have to show at the next beat.
pub proof fn next_counts(layout: Layout, design: Design, before: Instant) {
  require layout.fits(design), design.runs_on_from(before)

  spec after = design.beat_after(before)
  spec depth = layout.tipped_after(design.calendar, before).size
  claim every level, rail in layout.rails {
    rail.count_at(after)
      == if level < depth { 0 } else { rail.count_at(before) + Int(level == depth) }
  } by {
    rail_counts_up(layout, design, before, level)
    ball_reaches(layout, design, before, level)
  }

  claim design.calendar.months_before(after.date.year, after.date.month)
      == design.calendar.months_before(before.date.year, before.date.month)
        + Int(depth > layout.day_rail) by {
    ball_reaches(layout, design, before, layout.month_rail())
  }
}
