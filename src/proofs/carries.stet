// Why the years that are passed over bring no new carry.
part of carries

import ./arithmetic
import ../layout { ball_reaches, tipped_rails_are_full, years_are_worth_powers }

spec fn zeros_of(year: Int) -> Int {
  claim result >= 0

  if year <= 0 or year % 10 != 0 { 0 } else { 1 + zeros_of(year / 10) }
}

proof fn zeros_divide(year: Int, zeros: Int) {
  require year > 0, zeros >= 0
  claim 10.power(zeros) > 0 and (year % 10.power(zeros) == 0) == (zeros <= zeros_of(year))
  claim zeros > zeros_of(year) or 10.power(zeros) <= year

  if zeros > 0 { zeros_divide(max(year / 10, 1), zeros - 1) }
}

spec fn ends_in_carry(year: Int, worth: Int) -> Bool {
  worth > 0 and (year + 1) % worth == 0 and (year + 1) % (10 * worth) != 0
}

spec fn is_like(calendar: Calendar, year: Int, worth: Int, is_leap: Bool) -> Bool {
  ends_in_carry(year, worth) and calendar.has_leap_year(year) == is_leap
}

// Whether one of `years` is a whole year that has the same carries as `year`, and isn't later.
spec fn has_year_like(calendar: Calendar, years: [Int], first: Int, year: Int) -> Bool {
  any like in years {
    first < like <= year
      and calendar.has_leap_year(like) == calendar.has_leap_year(year)
      and zeros_of(like + 1) == zeros_of(year + 1)
  }
}

proof fn none_in_a_period(
  calendar: Calendar,
  from: Int,
  period: Int,
  year: Int,
  worth: Int,
  is_leap: Bool,
) {
  require 0 <= from <= year, worth > 0, period > 0
  require period % calendar.cycle == 0, period % (10 * worth) == 0
  require every early in from..from + period { not is_like(calendar, early, worth, is_leap) }
  decreases year
  claim not is_like(calendar, year, worth, is_leap)

  if year >= from + period {
    earlier = year - period
    none_in_a_period(calendar, from, period, earlier, worth, is_leap)
    arithmetic.remainders_stay_equal(0, period, earlier + 1, worth)
  }
}

spec fn begins_month(calendar: Calendar, start: Date, until: Int, date: Date) -> Bool {
  calendar.has(date) and date.day == 1 and start < date <= nowruz(until)
}

// The year of the month that ends as this one begins.
spec fn year_ended_by(date: Date) -> Int { date.year - Int(date.month == 1) }

// How many rails tip to bring in a month, and how long the last one was.
spec fn kind_before(calendar: Calendar, layout: Layout, date: Date) -> (Int, Int) {
  require calendar.has(date)

  if date.month > 1 {
    return (layout.day_rail + 1, calendar.days_in(date.year, date.month - 1))
  }

  (layout.day_rail + 2 + zeros_of(date.year), calendar.days_in(date.year - 1, calendar.months.size))
}

spec fn loads_of(layout: Layout, kind: (Int, Int)) -> List<Int> {
  range_list(0, kind.0).map(level => {
    if level == layout.day_rail { kind.1 - 1 } else { layout.rails.get(level)?.slots else 0 }
  })
}

spec fn are_real(
  calendar: Calendar,
  layout: Layout,
  start: Date,
  until: Int,
  ends: Map<(Int, Int), Date>,
) -> Bool {
  every kind, first in ends {
    begins_month(calendar, start, until, first) and kind == kind_before(calendar, layout, first)
  }
}

spec fn are_in_order(ends: Map<(Int, Int), Date>) -> Bool {
  entries = ends.entry_list()
  every later in 0..entries.size, earlier in 0..later {
    entries[earlier].value <= entries[later].value
  }
}

spec fn is_met(
  calendar: Calendar,
  layout: Layout,
  ends: Map<(Int, Int), Date>,
  date: Date,
) -> Bool {
  require calendar.has(date)

  ends.get(kind_before(calendar, layout, date)) is some(first) and first <= date
}

proof fn met_in_a_like_year(
  calendar: Calendar,
  layout: Layout,
  start: Date,
  until: Int,
  years: [Int],
  ends: Map<(Int, Int), Date>,
  date: Date,
) {
  require calendar.has(start), begins_month(calendar, start, until, date), years.has(start.year)
  require every year in start.year + 1..until { has_year_like(calendar, years, start.year, year) }
  require every other: Date {
    if begins_month(calendar, start, until, other) and years.has(year_ended_by(other)) {
      is_met(calendar, layout, ends, other)
    }
  }

  claim is_met(calendar, layout, ends, date)

  year = year_ended_by(date)
  if year > start.year {
    prove has_year_like(calendar, years, start.year, year)
    prove every like in years {
      if start.year < like <= year
          and calendar.has_leap_year(like) == calendar.has_leap_year(year)
          and zeros_of(like + 1) == zeros_of(year + 1) {
        is_met(calendar, layout, ends, date)
      }
    } by {
      earlier = Date { ..date, year: date.year - year + like }
      prove begins_month(calendar, start, until, earlier)
        and is_met(calendar, layout, ends, earlier)
    }
  }
}

// A ball tips the day rail just as a month begins.
proof fn month_carry(design: Design, layout: Layout, beat: Instant) {
  require layout.fits(design), design.runs_on_from(beat)

  spec after = design.beat_after(beat)
  spec loads = layout.tipped_after(design.calendar, beat)
  claim design.has_beat(after)
    and (loads.size > layout.day_rail) == (after.time == 0 and after.date.day == 1)
  claim if loads.size > layout.day_rail {
    beat.date < after.date
      and year_ended_by(after.date) == beat.date.year
      and loads == loads_of(layout, kind_before(design.calendar, layout, after.date))
  }

  tipped_rails_are_full(layout, design, beat)
  ball_reaches(layout, design, beat, layout.month_rail())
  ball_reaches(layout, design, beat, layout.year_rail())
  if loads.size >= layout.year_rail() {
    zeros = loads.size - layout.year_rail()
    ball_reaches(layout, design, beat, loads.size)
    years_are_worth_powers(layout, loads.size)
    zeros_divide(after.date.year, zeros)
    zeros_divide(after.date.year, zeros + 1)
    if loads.size + 1 < layout.rails.size { ball_reaches(layout, design, beat, loads.size + 1) }
    prove zeros_of(after.date.year) == zeros
  }
}

pub proof fn clock_carry(design: Design, layout: Layout, beat: Instant) {
  require layout.fits(design), design.runs_on_from(beat)

  spec loads = layout.tipped_after(design.calendar, beat)
  claim loads.size > layout.day_rail or loads == layout.rails[..loads.size].map(rail => rail.slots)
}
