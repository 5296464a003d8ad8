// The rails, from the top one down. A ball that reaches a full rail tips it and goes on to the
// next, and the rail's own balls go back to the tray. So the rails count like an odometer.
part proofs/layout

import ./calendar { Calendar, Date, Instant, day, hour, minute, second }
import ./design { Design }

// What one ball on a rail stands for: some milliseconds, a day, a month or some years.
pub type Role = clock(Int) | days | months | years(Int)

// A rail holds up to `slots` balls. In a short month, the cam makes the day rail hold fewer.
pub data Rail { role: Role, slots: Int }

// The clock rails come before `day_rail`. After it come the month rail, and a rail for each digit
// of the year.
pub data Layout { rails: List<Rail>, day_rail: Size }

// Each rail's ball is worth one more than a full rail above it.
pub spec fn Layout.is_odometer(self) -> Bool {
  @day_rail + 2 < @rails.size
    and (every level in 0..@day_rail {
      @rails[level].role is :clock(worth)
        and worth > 0
        and day % worth == 0
        and @rails[level].slots > 0
        and @rails[level + 1].worth() == worth * (@rails[level].slots + 1)
    })
    and @rails[@day_rail].role == :days
    and @rails[@day_rail + 1].role == :months
    and @rails[@day_rail + 2].role == :years(1)
    and every level in @day_rail + 2..@rails.size {
      @rails[level].role is :years(worth)
        and worth > 0
        and @rails[level].slots == 9
        and (level + 1 == @rails.size or @rails[level + 1].worth() == worth * 10)
    }
}

// The top rail counts beats, and there's room for every month and year.
pub spec fn Layout.fits(self, design: Design) -> Bool {
  @is_odometer()
    and @rails[0].worth() == design.timing.beat
    and @rails[@day_rail + 1].slots == design.calendar.months.size - 1
    and design.until < @rails[@rails.size - 1].worth() * 10
}

// In milliseconds down to the day rail, and then in months and years.
pub spec fn Rail.worth(self) -> Int {
  match @role {
    :clock(worth) | :years(worth) => worth
    :days => day
    :months => 1
  }
}

// Rails that are worth these read like the digits of a clock.
const familiar_worths = [10 * second, minute, 10 * minute, hour, day]

pub fn Layout.new(design: Design) -> Layout {
  claim result.fits(design)

  var rails = List<Rail>(), worth: Int = design.timing.beat
  while worth < day {
    invariant 0 < worth <= day and day % worth == 0
    invariant (if rails.is_empty() { worth } else { rails[0].worth() }) == design.timing.beat
    invariant every level, rail in rails {
      rail.role is :clock(each)
        and each > 0
        and day % each == 0
        and rail.slots > 0
        and each * (rail.slots + 1)
          == if level + 1 < rails.size { rails[level + 1].worth() } else { worth }
    }

    ratio = ratio_to_next_rail(worth)
    rails.push(Rail { role: :clock(worth), slots: ratio - 1 })
    worth *= ratio
  }

  day_rail = rails.size
  months = design.calendar.months
  var longest = 1
  for month in months { longest = max(longest, max(month.common, month.leap)) }
  rails.push(Rail { role: :days, slots: longest - 1 })
  rails.push(Rail { role: :months, slots: months.size - 1 })

  var years = 1
  spec above_years = rails
  while years <= design.until {
    invariant years > 0 and above_years.is_prefix_of(rails)
    invariant (if rails.size == day_rail + 2 { years } else { rails[day_rail + 2].worth() }) == 1
    invariant every level in day_rail + 2..rails.size {
      rails[level].role is :years(each)
        and each > 0
        and rails[level].slots == 9
        and each * 10 == if level + 1 < rails.size { rails[level + 1].worth() } else { years }
    }

    rails.push(Rail { role: :years(years), slots: 9 })
    years *= 10
  }

  Layout { rails, day_rail }
}

// Aims for the next familiar worth. If that's far off, as it is for a beat of 27s, it goes part of
// the way, since two short rails need fewer balls than a long one.
fn ratio_to_next_rail(worth: Int) -> Int {
  require 0 < worth < day, day % worth == 0
  claim result >= 2 and worth * result <= day and day % (worth * result) == 0

  target = familiar_worths.first_where(next => next > worth and next % worth == 0) else day
  prove worth < target <= day and day % target == 0 and target % worth == 0
  ratio = target / worth
  if ratio <= 24 { return ratio }
  for part in reverse 2..=12 {
    if ratio % part == 0 { return part }
  }

  ratio
}

pub fn Layout.month_rail(self) -> Int { @day_rail + 1 }

pub fn Layout.year_rail(self) -> Int { @day_rail + 2 }

// Returns how many balls a rail holds when it's full, if the cam is set for a month of that length.
pub fn Layout.capacity(self, level: Int, month_length: Int) -> Int {
  if level == @day_rail { month_length - 1 } else { @rails[level].slots }
}

// A round begins when the top rail tips, and lasts until it tips again. With one ball a day there
// are no clock rails, and each beat is a round.
pub fn Layout.beats_in_round(self) -> Int {
  if @day_rail == 0 { 1 } else { @rails[0].slots + 1 }
}

pub spec fn Layout.slots_above(self, level: Int) -> Int {
  require 0 <= level <= @rails.size

  @rails[..level].sum(rail => rail.slots)
}

// Returns how many balls the clock rails hold just before midnight.
pub fn Layout.clock_slots(self) -> Int { @rails[..@day_rail].sum(rail => rail.slots) }

// How many balls a rail needs to show an instant. An empty rail shows the first day or the first
// month.
pub spec fn Rail.count_at(self, instant: Instant) -> Int {
  match @role {
    :clock(worth) => instant.time / max(worth, 1) % max(@slots + 1, 1)
    :days => instant.date.day - 1
    :months => instant.date.month - 1
    :years(worth) => instant.date.year / max(worth, 1) % 10
  }
}

// Whether the ball that's due at that instant gets as far as this rail.
pub spec fn Rail.is_reached_at(self, instant: Instant) -> Bool {
  match @role {
    :clock(worth) => instant.time % max(worth, 1) == 0
    :days => instant.time == 0
    :months => instant.time == 0 and instant.date.day == 1
    :years(worth) => instant.time == 0
      and instant.date.day == 1
      and instant.date.month == 1
      and instant.date.year % max(worth, 1) == 0
  }
}

pub spec fn Layout.counts(self, instant: Instant) -> List<Int> {
  @rails.map(rail => rail.count_at(instant))
}

pub spec fn Layout.is_full(self, calendar: Calendar, instant: Instant, level: Int) -> Bool {
  require calendar.has(instant.date), 0 <= level < @rails.size

  days = calendar.days_in(instant.date.year, instant.date.month)
  @rails[level].count_at(instant) >= @capacity(level, days)
}

// The balls on each rail that the next ball will tip, when the rails show that instant.
pub spec fn Layout.tipped_after(self, calendar: Calendar, instant: Instant) -> List<Int> {
  opaque

  require calendar.has(instant.date)
  claim result.size <= @rails.size
  claim every level, load in result {
    load == @rails[level].count_at(instant) and @is_full(calendar, instant, level)
  }

  claim result.size == @rails.size or not @is_full(calendar, instant, result.size)

  for level in 0..@rails.size {
    if not @is_full(calendar, instant, level) { return @counts(instant)[..level] }
  }

  @counts(instant)
}

pub spec fn Layout.balls_held(self, instant: Instant) -> Int {
  @rails.sum(rail => rail.count_at(instant))
}

// Returns how many balls each rail needs to show an instant.
pub fn Layout.counts_at(self, instant: Instant) -> List<Int> {
  claim if @is_odometer() { result == @counts(instant) }

  @rails.map(rail => rail.balls_at(instant))
}

fn Rail.balls_at(self, instant: Instant) -> Int {
  match @role {
    :clock(worth) => instant.time / worth % (@slots + 1)
    :days => instant.date.day - 1
    :months => instant.date.month - 1
    :years(worth) => instant.date.year / worth % 10
  }
}

// Returns the balls on each rail that the next ball tips, from the top rail down. `balls_on` says
// how many a rail has, and the cam is set for a month of that length.
pub fn Layout.loads_to_tip(self, month_length: Int, balls_on: fn(Int) -> Int) -> List<Int> {
  var loads = List<Int>()
  loop {
    load = balls_on(loads.size)
    if load < @capacity(loads.size, month_length) { return loads }
    loads.push(load)
  }
}

// The same, for rails that show that beat.
pub fn Layout.loads_after(self, calendar: Calendar, shown: Instant) -> List<Int> {
  claim if @is_odometer() and calendar.has(shown.date) { result == @tipped_after(calendar, shown) }

  month_length = calendar.month_length(shown.date.year, shown.date.month)
  @loads_to_tip(month_length, level => @rails[level].balls_at(shown))
}

// Returns the loads of a carry that tips just that many of the clock rails.
pub fn Layout.clock_loads(self, depth: Int) -> List<Int> { @rails[..depth].map(rail => rail.slots) }

// Returns what someone would read from rails that hold these numbers of balls.
pub fn Layout.read(self, counts: [Int]) -> Instant {
  require counts.size == @rails.size
  claim if @is_odometer() {
    result.time == @total_worth(counts, 0, @day_rail)
      and result.date.day == 1 + counts[@day_rail]
      and result.date.month == 1 + counts[@month_rail()]
      and result.date.year == @total_worth(counts, @year_rail(), @rails.size)
  }

  var shown = Instant { date: Date { year: 0, month: 1, day: 1 }, time: 0 }
  for level, rail in @rails {
    invariant if @is_odometer() {
      shown.time == @total_worth(counts, 0, min(level, @day_rail))
        and shown.date.day == 1 + (if level > @day_rail { counts[@day_rail] } else { 0 })
        and shown.date.month == 1 + (if level > @month_rail() { counts[@month_rail()] } else { 0 })
        and shown.date.year == @total_worth(counts, @year_rail(), level)
    }

    match rail.role {
      :clock(worth) => shown.time += counts[level] * worth
      :days => shown.date.day += counts[level]
      :months => shown.date.month += counts[level]
      :years(worth) => shown.date.year += counts[level] * worth
    }
  }

  shown
}

pub spec fn Layout.total_worth(self, counts: [Int], from: Int, to: Int) -> Int {
  require 0 <= from, to <= counts.size, to <= @rails.size

  if to <= from { return 0 }
  @total_worth(counts, from, to - 1) + counts[to - 1] * @rails[to - 1].worth()
}

// Returns whether this is a clock rail that the ball for that time of day tips.
pub fn Rail.tips_at(self, time: Int) -> Bool {
  @role is :clock(worth) and time % (worth * (@slots + 1)) == 0
}

// Names a rail by what each of its balls is worth, as in "10-minute".
pub fn Rail.name(self) -> Text {
  (amount, unit) = match @role {
    :clock(worth) if worth % hour == 0 => (worth / hour, "hour")
    :clock(worth) if worth % minute == 0 => (worth / minute, "minute")
    :clock(worth) => (worth / second, "second")
    :days => (1, "day")
    :months => (1, "month")
    :years(worth) => (worth, "year")
  }

  if amount == 1 { "{unit}" } else { "{amount}-{unit}" }
}
