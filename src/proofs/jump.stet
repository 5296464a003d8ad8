// Why each shuffle, whether it's found or remembered, is its lap's, and why a jump's laps add up to
// stepping.
part of jump

import ./arithmetic
import ../calendar { Calendar, month_numbers_count_days, month_numbers_split }
import ../design { Design }

spec fn month_of(sculpture: Sculpture, date: Date) -> Int {
  sculpture.design.calendar.months_before(date.year, date.month)
}

// Whether that rail has laps of a day or more, and the date is the right kind for one to begin on.
spec fn can_begin(sculpture: Sculpture, level: Int, start: Date) -> Bool {
  sculpture.layout.day_rail <= level < sculpture.layout.rails.size
    and sculpture.design.calendar.has(start)
    and (level <= sculpture.layout.day_rail or start.day == 1)
    and (level <= sculpture.layout.day_rail + 1 or start.month == 1)
}

spec fn positions(size: Int) -> List<Ball> {
  opaque

  claim result.size == max(size, 0)
  claim every at, position in result { at > max_balls or position == at }

  range_list(0, size).map(at => Ball(at.clamp(0, max_balls)))
}

spec fn has_sources(shuffle: Shuffle, sources: [Ball]) -> Bool {
  shuffle.size == sources.size and every at, source in sources { shuffle.source(at) == source }
}

spec fn is_lap(sculpture: Sculpture, shuffle: Shuffle, size: Int, level: Int, month: Int) -> Bool {
  0 <= level < sculpture.layout.rails.size
    and has_sources(shuffle, lapped(sculpture, level, month, positions(size)))
}

proof fn shuffle_does_the_lap(
  sculpture: Sculpture,
  shuffle: Shuffle,
  level: Int,
  month: Int,
  tray: [Ball],
) {
  require tray.size <= max_balls, is_lap(sculpture, shuffle, tray.size, level, month)
  claim every at, ball in lapped(sculpture, level, month, tray) { ball == tray[shuffle.source(at)] }

  prove laps.balls_at(tray, positions(tray.size)) == tray

  laps.lap_moves_positions(sculpture, level, month, tray, positions(tray.size))
}

proof fn shuffles_add_up(
  sculpture: Sculpture,
  whole: Shuffle,
  part: Shuffle,
  level: Int,
  month: Int,
  done: Int,
) {
  require 0 <= level < sculpture.layout.rails.size, 0 <= done < whole.size <= max_balls

  spec before = after_laps(sculpture, level, month, positions(whole.size), done)
  spec later = month_after(sculpture, level, month, done)

  require has_sources(whole, before), is_lap(sculpture, part, whole.size - done, level, later)

  claim every at, source in after_laps(sculpture, level, month, positions(whole.size), done + 1) {
    source == whole.source(part.source(at))
  }

  shuffle_does_the_lap(sculpture, part, level, later, before[..whole.size - done])
}

// What `lap_pattern`'s number says about a lap.
spec fn has_pattern(
  sculpture: Sculpture,
  has_short_cycle: Bool,
  level: Int,
  start: Date,
  pattern: Int,
) -> Bool {
  require can_begin(sculpture, level, start)

  calendar = sculpture.design.calendar
  match sculpture.layout.rails[level].role {
    :clock(_) | :days => pattern == 0
    :months => pattern == calendar.days_in(start.year, start.month)
    :years(1) => pattern == Int(calendar.has_leap_year(start.year))
    :years(_) if has_short_cycle => pattern == start.year % calendar.cycle
    :years(worth) => pattern == 0
      and every year in start.year..start.year + worth { not calendar.has_leap_year(year) }
  }
}

spec data Lap { level: Int, start: Date, tray_size: Int, pattern: Int }

spec fn Lap.is_real(self, sculpture: Sculpture, has_short_cycle: Bool) -> Bool {
  1 <= @tray_size <= max_balls
    and can_begin(sculpture, @level, @start)
    and has_pattern(sculpture, has_short_cycle, @level, @start, @pattern)
}

spec fn Lap.key(self, sculpture: Sculpture) -> Int {
  (@pattern * sculpture.layout.rails.size + @level) * (max_balls + 1) + @tray_size
}

// A shuffle that's remembered is right for every lap that has its key.
spec fn are_right(
  sculpture: Sculpture,
  has_short_cycle: Bool,
  known: Map<Int, Frozen<Shuffle>>,
) -> Bool {
  every lap: Lap {
    if lap.is_real(sculpture, has_short_cycle) and known.get(lap.key(sculpture)) is some(shuffle) {
      is_lap(sculpture, shuffle, lap.tray_size, lap.level, month_of(sculpture, lap.start))
    }
  }
}

proof fn same_key_same_lap(sculpture: Sculpture, has_short_cycle: Bool, one: Lap, other: Lap) {
  require one.is_real(sculpture, has_short_cycle), other.is_real(sculpture, has_short_cycle)
  require one.key(sculpture) == other.key(sculpture)

  spec first = month_of(sculpture, one.start)
  spec second = month_of(sculpture, other.start)
  claim one.tray_size == other.tray_size and one.level == other.level
  claim lapped(sculpture, one.level, first, positions(one.tray_size))
    == lapped(sculpture, one.level, second, positions(one.tray_size))

  calendar = sculpture.design.calendar
  prove one.level == other.level and one.pattern == other.pattern
  if one.level >= sculpture.layout.year_rail() {
    // The two laps have their leap years in the same places, so their months are as long.
    worth = sculpture.layout.rails[one.level].worth()
    prove every month in first..first + worth * calendar.months.size {
      calendar.length_of(month) == calendar.length_of(month - first + second)
    } by {
      same_years_same_months(calendar, one.start.year, other.start.year, worth, month - first)
    }
  }

  laps.same_months_same_lap(sculpture, one.level, first, second, positions(one.tray_size))
}

proof fn same_years_same_months(
  calendar: Calendar,
  first: Int,
  second: Int,
  years: Int,
  months: Int,
) {
  require first >= 0, second >= 0, 0 <= months < years * calendar.months.size
  require every year in first..first + years {
    calendar.has_leap_year(year) == calendar.has_leap_year(year - first + second)
  }

  claim calendar.length_of(calendar.months_before(first, 1) + months)
    == calendar.length_of(calendar.months_before(second, 1) + months)

  size = calendar.months.size
  month_numbers_split(calendar, first + months / size, months % size + 1)
  month_numbers_split(calendar, second + months / size, months % size + 1)
}

spec fn outcome(sculpture: Sculpture, model: Model, from: Instant, to: Instant) -> Model? {
  require sculpture.design.spans(from, to)

  model.stepped(sculpture, sculpture.design.beats_between(from, to))
}

proof fn stop_on_the_way(
  sculpture: Sculpture,
  start: Model,
  from: Instant,
  stop: Instant,
  to: Instant,
) {
  spec design = sculpture.design

  require design.spans(from, stop), design.spans(stop, to), start.shows(sculpture, from)
  require outcome(sculpture, start, from, to) is not none

  claim outcome(sculpture, start, from, stop) is some(between)
    and between.shows(sculpture, stop)
    and outcome(sculpture, between, stop, to) == outcome(sculpture, start, from, to)

  laps.steps_add_up(
    sculpture,
    start,
    design.beats_between(from, stop),
    design.beats_between(stop, to),
  )
  model.stepping_shows_the_date(sculpture, start, from, stop)
}

proof fn beats_within_a_day(design: Design, from: Instant, to: Instant) {
  require design.spans(from, to), from.date == to.date
  claim design.beats_between(from, to) == (to.time - from.time) / design.timing.beat
}

proof fn step_to_midnight(sculpture: Sculpture, start: Model, from: Instant, to: Instant) {
  spec design = sculpture.design

  require design.spans(from, to), from.date < to.date, start.shows(sculpture, from)
  require outcome(sculpture, start, from, to) is not none

  spec midnight = Instant { date: design.calendar.day_after(from.date), time: 0 }
  claim design.spans(midnight, to)
    and start.stepped(sculpture, (day - from.time) / design.timing.beat) is some(between)
    and between.shows(sculpture, midnight)
    and outcome(sculpture, between, midnight, to) == outcome(sculpture, start, from, to)

  stop_on_the_way(sculpture, start, from, midnight, to)
  arithmetic.multiples_differ(from.time, day, design.timing.beat)
}

proof fn jump_a_lap(
  sculpture: Sculpture,
  start: Model,
  level: Int,
  from: Instant,
  end: Instant,
  to: Instant,
) {
  spec design = sculpture.design
  spec layout = sculpture.layout

  require design.spans(from, end), design.spans(end, to), from.time == 0, end.time == 0
  require start.shows(sculpture, from), outcome(sculpture, start, from, to) is not none
  require can_begin(sculpture, level, from.date)
  require every above in layout.day_rail..level + 1 { layout.rails[above].is_reached_at(from) }
  require if level == layout.day_rail {
    design.calendar.days_before(end.date) == design.calendar.days_before(from.date) + 1
  } else {
    end.date.day == 1
      and month_of(sculpture, end.date) == month_after(sculpture, level, start.month, 1)
  }

  claim laps.jumped(sculpture, start, level) is some(between)
    and between.shows(sculpture, end)
    and outcome(sculpture, between, end, to) == outcome(sculpture, start, from, to)

  stop_on_the_way(sculpture, start, from, end, to)
  month_numbers_count_days(design.calendar, from.date.year, from.date.month - 1)
  month_numbers_count_days(design.calendar, end.date.year, end.date.month - 1)
  prove design.beats_between(from, end) == laps.beats_in_laps(sculpture, level, start.month, 1)
  prove every above in 0..level { layout.rails[above].count_at(from) == 0 } by {
    if above >= layout.year_rail() {
      arithmetic.digit_splits(from.date.year, layout.rails[above].worth(), 10)
    }

    prove above < layout.day_rail or layout.rails[above + 1].is_reached_at(from)
  }

  laps.stepping_does_a_lap(sculpture, start, level)
}
