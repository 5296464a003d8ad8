// Finds how many balls a design needs. The lift waits for tipped balls to come home, so it runs
// empty just when the rails hold every ball and another one is due.
import ./calendar { Calendar, Date, Instant, day }
import ./design { Design }
import ./layout { Layout }

// Returns the fewest balls that keep the lift supplied until the last Nowruz.
pub fn balls_needed(design: Design, layout: Layout) -> Int {
  heaviest_load(design.calendar, design.start.date, design.until) + layout.clock_slots() + 1
}

// Returns the first beat that leaves no ball for the lift.
pub fn first_shortage(design: Design, layout: Layout, balls: Int) -> Instant? {
  start = design.start
  load = balls - layout.clock_slots()
  date = try first_day_with_load(design.calendar, start.date, design.until, load)
  for time in (if date == start.date { start.time } else { 0 })..day by design.timing.beat {
    instant = Instant { date, time }
    if layout.counts_at(instant).sum() >= balls { return instant }
  }

  panic("the clock rails are full at the last beat of a day")
}

// Returns how many balls the day, month and year rails need to show a date.
fn load_of(date: Date) -> Int { (date.day - 1) + (date.month - 1) + digit_sum(date.year) }

fn digit_sum(year: Int) -> Int {
  var sum = 0, rest = year
  while rest > 0 {
    sum += rest % 10
    rest /= 10
  }

  sum
}

// Returns the greatest load of any day from `from` up to the Nowruz of `until`.
fn heaviest_load(calendar: Calendar, from: Date, until: Int) -> Int {
  var heaviest = from
  while first_day_with_load(calendar, heaviest, until, load_of(heaviest) + 1) is some(heavier) {
    heaviest = heavier
  }

  load_of(heaviest)
}

// Returns the first day, from `from` up to the Nowruz of `until`, that has at least that load.
fn first_day_with_load(calendar: Calendar, from: Date, until: Int, load: Int) -> Date? {
  within_year = greatest_load_within_a_year(calendar)
  var year = from.year
  while year < until {
    // Each year adds at most one ball to the year rails, so that many years can be passed over.
    missing = load - within_year - digit_sum(year)
    if missing > 0 {
      year += missing
      continue
    }

    if first_day_of_year_with_load(calendar, from, year, load) is some(date) { return date }
    year += 1
  }

  none
}

fn first_day_of_year_with_load(calendar: Calendar, from: Date, year: Int, load: Int) -> Date? {
  for month in (if year == from.year { from.month } else { 1 })..calendar.months.size + 1 {
    earliest = if year == from.year and month == from.month { from.day } else { 1 }
    heavy_enough = max(earliest, 1 + load - load_of(Date { year, month, day: 1 }))
    if heavy_enough <= calendar.month_length(year, month) {
      return Date { year, month, day: heavy_enough }
    }
  }

  none
}

// Returns the most that the day and month rails can hold together.
fn greatest_load_within_a_year(calendar: Calendar) -> Int {
  var greatest = 0
  for index, month in calendar.months {
    greatest = max(greatest, index + max(month.common, month.leap) - 1)
  }

  greatest
}
