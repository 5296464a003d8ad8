// Finds how many balls a design needs. The lift waits for tipped balls to come home, so it runs
// empty just when the rails hold every ball and another one is due.
part proofs/supply

import ./calendar { Calendar, Date, Instant, day }
import ./design { Design }
import ./layout { Layout }

// Returns the fewest balls that keep the lift supplied until the last Nowruz.
pub fn balls_needed(design: Design, layout: Layout) -> Int {
  proved require layout.fits(design)

  // After every beat, the rails leave a ball for the lift.
  claim every beat: Instant {
    if design.runs_on_from(beat) { layout.balls_held(beat) < result }
  } by {
    rails_hold_the_load(design, layout, beat)
  }

  // After some beat, it's the only one.
  claim any beat: Instant {
    design.runs_on_from(beat) and layout.balls_held(beat) + 1 == result
  }

  heaviest = heaviest_day(design.calendar, design.start.date, design.until)
  proof closing_beat_is_fullest(design, layout, heaviest)
  load_of(heaviest) + layout.clock_slots() + 1
}

// Returns the first beat that leaves no ball for the lift.
pub fn first_shortage(design: Design, layout: Layout, balls: Int) -> Instant? {
  proved require layout.fits(design)
  claim if result is some(first) {
    design.runs_on_from(first) and layout.balls_held(first) >= balls
  }

  claim every beat: Instant {
    if design.runs_on_from(beat) and layout.balls_held(beat) >= balls {
      result is some(first) and first <= beat
    }
  }

  start = design.start
  date = try first_day_holding(design, layout, start.date, balls)
  for time in (if date == start.date { start.time } else { 0 })..day by design.timing.beat {
    invariant time >= 0 and time % design.timing.beat == 0
    invariant every beat: Instant {
      if design.runs_on_from(beat) and beat.date == date and beat.time < time {
        layout.balls_held(beat) < balls
      }
    }

    instant = Instant { date, time }
    prove every later: Int {
      if later % design.timing.beat == 0 and time < later { time + design.timing.beat <= later }
    }

    if layout.counts_at(instant).sum() >= balls { return instant }
  }

  panic("the clock rails are full at the last beat of a day")
}

// Returns the first day, from `from` on, whose last beat has at least that many balls on the rails.
pub fn first_day_holding(design: Design, layout: Layout, from: Date, balls: Int) -> Date? {
  proved require layout.fits(design)
  claim if result is some(first) { is_within(design.calendar, from, design.until, first) }
  claim every beat: Instant {
    if design.runs_on_from(beat) and from <= beat.date and layout.balls_held(beat) >= balls {
      result is some(first) and first <= beat.date
    }
  } by {
    rails_hold_the_load(design, layout, beat)
  }

  first_day_with_load(design.calendar, from, design.until, balls - layout.clock_slots())
}

pub spec fn is_within(calendar: Calendar, from: Date, until: Int, date: Date) -> Bool {
  calendar.has(date) and from <= date and date.year < until
}

spec fn balls_to_show(date: Date) -> Int {
  (date.day - 1) + (date.month - 1) + digits_total(date.year)
}

spec fn digits_total(year: Int) -> Int {
  if year <= 0 { 0 } else { year % 10 + digits_total(year / 10) }
}

// Returns how many balls the day, month and year rails need to show a date.
fn load_of(date: Date) -> Int { (date.day - 1) + (date.month - 1) + digit_sum(date.year) }

fn digit_sum(year: Int) -> Int {
  claim result == digits_total(year)

  var sum = 0, rest = year
  while rest > 0 {
    sum += rest % 10
    rest /= 10
  }

  sum
}

// Returns a day with the greatest load, from `from` up to the Nowruz of `until`.
fn heaviest_day(calendar: Calendar, from: Date, until: Int) -> Date {
  require calendar.has(from), from.year < until
  claim is_within(calendar, from, until, result)
  claim every date: Date {
    if is_within(calendar, from, until, date) { balls_to_show(date) <= balls_to_show(result) }
  }

  var heaviest = from
  while first_day_with_load(calendar, heaviest, until, load_of(heaviest) + 1) is some(heavier) {
    invariant every date: Date {
      if is_within(calendar, from, until, date) and date < heaviest {
        balls_to_show(date) < balls_to_show(heaviest)
      }
    }

    heaviest = heavier
  }

  heaviest
}

// Returns the first day, from `from` up to the Nowruz of `until`, that has at least that load.
fn first_day_with_load(calendar: Calendar, from: Date, until: Int, load: Int) -> Date? {
  require calendar.has(from)
  claim if result is some(first) {
    is_within(calendar, from, until, first) and balls_to_show(first) >= load
  }

  claim every date: Date {
    if is_within(calendar, from, until, date) and balls_to_show(date) >= load {
      result is some(first) and first <= date
    }
  }

  in_common_year = greatest_load_within_a_year(calendar, false)
  in_leap_year = greatest_load_within_a_year(calendar, true)
  var year = from.year
  while year < until {
    // Every day of the years that have been passed is too light.
    invariant every date: Date {
      if is_within(calendar, from, year, date) { balls_to_show(date) < load }
    }

    // The year rails have to hold what the day and month rails can't.
    if_common = first_year_with_digits(year, until, load - in_common_year)
    if_leap = first_year_with_digits(year, until, load - in_leap_year)
    year = min(
      max(if_common, calendar.next_common(year) else until),
      max(if_leap, calendar.next_leap(year) else until),
    )

    if year >= until { break }
    if first_day_of_year_with_load(calendar, from, year, load) is some(date) { return date }
    year += 1
  }

  none
}

// Returns the first year in `from..until` whose digits add up to at least `total`, or else `until`.
fn first_year_with_digits(from: Int, until: Int, total: Int) -> Int {
  require 0 <= from < until
  claim from <= result <= until
  claim result == until or digits_total(result) >= total
  claim every year in from..result { digits_total(year) < total }

  if digit_sum(from) >= total { return from }
  if from + 1 == until { return until }

  // The last digit can make up nine, so this finds the first decade that has the rest.
  decade = first_year_with_digits(from / 10, until.ceil_div(10), total - 9)
  min(decade * 10 + max(total - digit_sum(decade), 0), until)
}

fn first_day_of_year_with_load(calendar: Calendar, from: Date, year: Int, load: Int) -> Date? {
  require calendar.has(from), from.year <= year
  claim if result is some(first) {
    calendar.has(first) and from <= first and first.year == year and balls_to_show(first) >= load
  }

  claim every date: Date {
    if calendar.has(date) and from <= date and date.year == year and balls_to_show(date) >= load {
      result is some(first) and first <= date
    }
  }

  for month in (if year == from.year { from.month } else { 1 })..calendar.months.size + 1 {
    earliest = if year == from.year and month == from.month { from.day } else { 1 }
    heavy_enough = max(earliest, 1 + load - load_of(Date { year, month, day: 1 }))
    if heavy_enough <= calendar.month_length(year, month) {
      return Date { year, month, day: heavy_enough }
    }
  }

  none
}

// Returns the most that the day and month rails can hold together, in a leap year or a common one.
fn greatest_load_within_a_year(calendar: Calendar, is_leap: Bool) -> Int {
  claim every date: Date {
    if calendar.has(date) and calendar.is_leap(date.year) == is_leap {
      (date.day - 1) + (date.month - 1) <= result
    }
  }

  var greatest = 0
  for index, month in calendar.months {
    greatest = max(greatest, index + (if is_leap { month.leap } else { month.common }) - 1)
  }

  greatest
}
