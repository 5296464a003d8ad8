// Lists the different carries that a design will meet. There are few, since a carry depends only on
// how many rails it tips and on how long the month was.
part proofs/carries

import ./calendar { Calendar, Date, Instant, nowruz }
import ./design { Design }
import ./layout { Layout }
import ./notation

// `loads` has the number of balls on each rail that tips, from the top rail down. For a carry that
// ends a month, `first` is the first date that it brings in.
pub data Carry { loads: List<Int>, first: Date? }

// Whether it's the carry that really brings in its first date.
pub spec fn Carry.is_real(self, design: Design, layout: Layout) -> Bool {
  date = @first else return false
  midnight = Instant { date, time: 0 }
  design.has_beat(midnight)
    and design.start < midnight
    and @loads == layout.tipped_after(design.calendar, design.beat_before(midnight))
}

// Returns them from the shortest to the longest.
pub fn all(design: Design, layout: Layout) -> List<Carry> {
  proved require layout.fits(design)

  // Whatever any ball of the calendar tips is listed.
  claim every beat: Instant {
    if design.runs_on_from(beat) {
      loads = layout.tipped_after(design.calendar, beat)
      loads.is_empty() or any carry in result { carry.loads == loads }
    }
  }

  claim every carry in result { carry.first is none or carry.is_real(design, layout) }

  var carries = List<Carry>()
  for depth in 1..layout.day_rail + 1 {
    invariant carries.size == depth - 1

    carries.push(Carry { loads: layout.clock_loads(depth), first: none })
  }

  prove every beat: Instant {
    if design.runs_on_from(beat) {
      loads = layout.tipped_after(design.calendar, beat)
      not (0 < loads.size <= layout.day_rail) or carries[loads.size - 1].loads == loads
    }
  }

  carries.append(at_month_ends(design, layout, design.start.date, design.until))

  carries.sorted_by(carry => (carry.loads.size, carry.loads.sum()))
}

// Returns those that come after `start`, up to the Nowruz of `until`, in the order that they're
// met.
pub fn at_month_ends(design: Design, layout: Layout, start: Date, until: Int) -> List<Carry> {
  require design.start.date <= start, until <= design.until
  proved require layout.fits(design)
  claim every carry in result { carry.is_real(design, layout) }
  claim every later in 0..result.size, earlier in 0..later {
    result[later].first is some(date) and result[earlier].is_met_by(date)
  }

  // No month's carry is missing, or is dated after the first time that it happens.
  claim every beat: Instant {
    if design.runs_on_from(beat) and start <= beat.date and beat.date.year < until {
      loads = layout.tipped_after(design.calendar, beat)
      loads.size <= layout.day_rail or any carry in result {
        carry.loads == loads and carry.is_met_by(design.beat_after(beat).date)
      }
    }
  } by {
    month_carry(design, layout, beat)
  }

  ends = month_ends(design.calendar, layout, start, until)
  prove every kind, first in ends {
    midnight = Instant { date: first, time: 0 }
    design.has_beat(midnight)
      and loads_of(layout, kind)
        == layout.tipped_after(design.calendar, design.beat_before(midnight))
  } by {
    month_carry(design, layout, design.beat_before(Instant { date: first, time: 0 }))
  }

  carries = ends.map(((depth, month_length), first) => Carry {
    loads: List.filled_by(depth, level => layout.capacity(level, month_length)),
    first,
  })

  prove every at, entry in ends.entry_list() {
    carries[at].loads == loads_of(layout, entry.key) and carries[at].first == entry.value
  }

  carries
}

pub spec fn Carry.is_met_by(self, date: Date) -> Bool { @first is some(first) and first <= date }

// Maps the rails that are tipped, and the length of the month, to the first date that follows one.
fn month_ends(
  calendar: Calendar,
  layout: Layout,
  start: Date,
  until: Int,
) -> Map<(Int, Int), Date> {
  require calendar.has(start), start.year < until
  claim are_real(calendar, layout, start, until, result) and are_in_order(result)
  claim every date: Date {
    if begins_month(calendar, start, until, date) { is_met(calendar, layout, result, date) }
  }

  last_month = calendar.months.size
  var ends = Map<(Int, Int), Date>()

  years = novel_years(calendar, start.year, until)
  for at, year in years {
    invariant are_real(calendar, layout, start, until, ends) and are_in_order(ends)
    invariant every _, first in ends { at > 0 and first <= nowruz(years[at - 1] + 1) }
    invariant every date: Date {
      if begins_month(calendar, start, until, date) and years[..at].has(year_ended_by(date)) {
        is_met(calendar, layout, ends, date)
      }
    }

    year_rails = trailing_zeros(year + 1)
    for month in (if year == start.year { start.month } else { 1 })..last_month + 1 {
      spec reached = if month <= last_month {
        Date { year, month, day: 1 }
      } else {
        nowruz(year + 1)
      }

      invariant are_real(calendar, layout, start, until, ends) and are_in_order(ends)
      invariant every _, first in ends { first <= reached }
      invariant every date: Date {
        if begins_month(calendar, start, until, date)
            and (years[..at].has(year_ended_by(date))
              or (year_ended_by(date) == year and date <= reached)) {
          is_met(calendar, layout, ends, date)
        }
      }

      (depth, next) = if month < last_month {
        (layout.month_rail(), Date { year, month: month + 1, day: 1 })
      } else {
        (layout.year_rail() + year_rails, nowruz(year + 1))
      }

      _ = ends.get_or_insert((depth, calendar.month_length(year, month)), next)
    }
  }

  prove every date: Date {
    if begins_month(calendar, start, until, date) { is_met(calendar, layout, ends, date) }
  } by {
    met_in_a_like_year(calendar, layout, start, until, years, ends, date)
  }

  ends
}

// Returns the years that may bring a new carry, in order. A year can't if there has been a whole
// one like it, leap or common, whose Nowruz tipped as many year rails. The first may not be whole.
fn novel_years(calendar: Calendar, first: Int, until: Int) -> List<Int> {
  proved require 0 <= first < until
  claim result.has(first) and every year in result { first <= year < until }
  claim every later in 0..result.size, earlier in 0..later { result[earlier] < result[later] }
  claim every year in first + 1..until { has_year_like(calendar, result, first, year) }

  var years: List<Int> = [first], worth = 1
  spec var zeros = 0
  while worth <= until {
    invariant zeros >= 0 and worth == 10.power(zeros) and worth > 0
    invariant every year in first + 1..until {
      zeros_of(year + 1) >= zeros or has_year_like(calendar, years, first, year)
    }

    prove every year in first + 1..until {
      ends_in_carry(year, worth) == (zeros_of(year + 1) == zeros)
    } by {
      zeros_divide(year + 1, zeros)
      zeros_divide(year + 1, zeros + 1)
    }

    for is_leap in [false, true] {
      if first_year_like(calendar, first + 1, until, worth, is_leap) is some(year) {
        years.push(year)
      }
    }

    worth *= 10
    spec zeros += 1
  }

  prove every year in first + 1..until { zeros_of(year + 1) < zeros } by {
    zeros_divide(year + 1, zeros)
  }

  years.sort()
  years.dedup()
  years
}

// Returns the first leap or common year in `from..until` that ends with a carry to the rail whose
// balls are worth that many years.
fn first_year_like(calendar: Calendar, from: Int, until: Int, worth: Int, is_leap: Bool) -> Int? {
  proved require from >= 0, worth > 0
  claim if result is some(year) {
    from <= year < until and is_like(calendar, year, worth, is_leap)
  }

  claim every year in from..until {
    if is_like(calendar, year, worth, is_leap) { result is some(first) and first <= year }
  }

  // Leap years and carries both repeat after this many years, so the search needn't go further.
  period = calendar.cycle / calendar.cycle.gcd(10 * worth) * 10 * worth
  var year = from
  loop {
    invariant year >= from
      and every passed in from..year { not is_like(calendar, passed, worth, is_leap) }

    spec before = year
    year = (year + 1).round_up(worth) - 1
    prove every passed in before..year { (passed + 1) % worth != 0 }

    prove if year >= from + period {
      every later in from..until { not is_like(calendar, later, worth, is_leap) }
    } by {
      prove every later in from..until { not is_like(calendar, later, worth, is_leap) } by {
        none_in_a_period(calendar, from, period, later, worth, is_leap)
      }
    }

    if year >= min(until, from + period) { return none }
    if (year + 1) % (10 * worth) != 0 and calendar.is_leap(year) == is_leap { return year }
    year = if is_leap { try calendar.next_leap(year + 1) } else { year + 1 }
  }
}

fn trailing_zeros(year: Int) -> Int {
  require year > 0
  claim result == zeros_of(year)

  var zeros = 0, rest = year
  while rest % 10 == 0 {
    zeros += 1
    rest /= 10
  }

  zeros
}

// Names a carry by where its ball stops, as in "day rail" or "month rail on 1405-11-01".
pub fn Carry.name(self, layout: Layout) -> Text {
  rail = "{layout.rails[@loads.size].name()} rail"
  if @first is some(date) { "{rail} on {notation.date_text(date)}" } else { rail }
}
