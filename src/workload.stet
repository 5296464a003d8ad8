// Adds up how long the lift needs for any number of balls, if it goes as fast as its holds allow.
//
// A ball that tips nothing takes the lift's pace. Each rail that it tips adds to that, by a time
// that depends only on the rail and the month's length. So it's enough to count the tips.
import ./calendar { Calendar, Instant, Month }
import ./sculpture { Sculpture }

// What one tip of a rail adds, in each kind of year.
type Extra { common: Int, leap: Int }

// The month rail tips each year, and the rails below it each decade, century and so on. The leap
// years of `laps` are those of these laps whose last year is a leap year.
type YearEnd { laps: Calendar, extra: Extra }

// `clock` is for the clock rails, `months` for the day rail in each month, and `year_ends` for the
// rest. The last rail never tips.
pub type Workload { clock: List<Int>, months: List<Extra>, year_ends: List<YearEnd> }

pub fn Workload.new(sculpture: Sculpture) -> Workload {
  layout = sculpture.layout
  months = sculpture.design.calendar.months
  var year_ends = List<YearEnd>(), laps = copy sculpture.design.calendar
  for level in layout.month_rail()..layout.rails.size - 1 {
    year_ends.push(YearEnd { laps, extra: extra_in(sculpture, level, months[months.size - 1]) })
    laps = laps.decades()
  }

  Workload {
    // No month's length matters to a clock rail.
    clock: List.filled_by(layout.day_rail, level => extra_time(sculpture, level, 1)),
    months: months.map(month => extra_in(sculpture, layout.day_rail, month)),
    year_ends,
  }
}

// Returns the time for every ball from the Nowruz of year 0 up to `beat`'s, and until the next can
// drop. The difference for two beats is the time for the balls after the first, up to the second's.
pub fn Workload.up_to(self, sculpture: Sculpture, beat: Instant) -> i128 {
  design = sculpture.design
  elapsed = design.calendar.time_number(beat)
  var total = elapsed / design.timing.beat * design.timing.pace(), lap: Int = design.timing.beat
  for level, extra in @clock {
    lap *= sculpture.layout.rails[level].slots + 1
    total += elapsed / lap * extra
  }

  is_leap = design.calendar.is_leap(beat.date.year)
  for extra in @months[..beat.date.month - 1] {
    total += if is_leap { extra.leap } else { extra.common }
  }

  whole_year = Extra {
    common: @months.sum(each => each.common),
    leap: @months.sum(each => each.leap),
  }

  total += whole_year.over(design.calendar, beat.date.year)

  var laps = beat.date.year
  for year_end in @year_ends {
    total += year_end.extra.over(year_end.laps, laps)
    laps /= 10
  }

  total
}

// Returns the total for that many of a calendar's first years.
fn Extra.over(self, calendar: Calendar, years: Int) -> i128 {
  leap_years = calendar.count_leap_years(years)
  i128(leap_years) * @leap + i128(years - leap_years) * @common
}

fn extra_in(sculpture: Sculpture, level: Int, month: Month) -> Extra {
  Extra {
    common: extra_time(sculpture, level, month.common),
    leap: extra_time(sculpture, level, month.leap),
  }
}

// Returns how much longer the next ball has to wait if a carry tips this rail, and not just those
// above it.
fn extra_time(sculpture: Sculpture, level: Int, month_length: Int) -> Int {
  loads = List.filled_by(level + 1, above => sculpture.layout.capacity(above, month_length))
  sculpture.schedule(loads).next_drop - sculpture.schedule(loads[..level]).next_drop
}
