// The family's calendar: its months, its leap years, and the dates and times in it.
part proofs/calendar

pub const second = 1000  // All times are in milliseconds.
pub const minute = 60 * second
pub const hour = 60 * minute
pub const day = 24 * hour

pub const max_year = 999_999_999

pub type Year = Int where 0 <= it <= max_year

// Each day of a month needs a ball, and a ball's number has 16 bits.
pub type MonthLength = Int where 1 <= it <= 65_535

pub data Month { name: Text, common: MonthLength, leap: MonthLength }

// A year is a leap year if its remainder, on dividing by `cycle`, is in `leap_places`.
pub data Calendar { months: List<Month>, cycle: Int, leap_places: List<Int> }
  where months.size > 0,
    cycle > 0,
    every at in 1..leap_places.size { leap_places[at - 1] < leap_places[at] },
    leap_places.all(place => 0 <= place < cycle)

// Months and days are counted from 1.
pub data Date { year: Int, month: Int, day: Int }

pub data Instant { date: Date, time: Int }

pub Date is Ordered
pub Instant is Ordered

// With no cycle, only the years that are listed are leap years.
pub fn Calendar.new(take months: List<Month>, leap_years: [Year], cycle: Year?) -> Calendar {
  claim result.months == months

  // The leap years are those that the family lists, and those that are whole cycles from them.
  claim every year: Year {
    result.has_leap_year(year) == match cycle {
      some(years) => leap_years.any(listed => listed % years == year % years)
      none => leap_years.has(year)
    }
  }

  period = cycle else (max_year + 1)
  var leap_places = leap_years.map(year => year % period).sorted()
  leap_places.dedup()
  Calendar { months, cycle: period, leap_places }
}

pub spec fn Calendar.has_leap_year(self, year: Int) -> Bool { @leap_places.has(year % @cycle) }

pub spec fn Calendar.days_in(self, year: Int, month: Int) -> Int {
  require 1 <= month <= @months.size
  claim 1 <= result <= 65_535

  if @has_leap_year(year) { @months[month - 1].leap } else { @months[month - 1].common }
}

// A month's number, counted from the first month of year 0.
pub spec fn Calendar.months_before(self, year: Int, month: Int) -> Int {
  year * @months.size + (month - 1)
}

// The days in the month that has that number.
pub spec fn Calendar.length_of(self, month: Int) -> Int {
  opaque

  claim 1 <= result <= 65_535

  @days_in(max(month, 0) / @months.size, max(month, 0) % @months.size + 1)
}

pub fn Calendar.is_leap(self, year: Int) -> Bool {
  claim result == @has_leap_year(year)

  place = year % @cycle
  @leap_places.get(@leap_places_before(place)) == place
}

// Returns the first leap year from `year` on, or none if the calendar has no leap years.
pub fn Calendar.next_leap(self, year: Int) -> Int? {
  require year >= 0

  // No leap year is passed over.
  claim if result is some(next) { year <= next and @has_leap_year(next) }
  claim every other: Int {
    if year <= other and @has_leap_year(other) { result is some(next) and next <= other }
  }

  place = year % @cycle
  next_place = @leap_places.get(@leap_places_before(place)) else (@cycle + try @leap_places.first())
  year + (next_place - place)
}

// Returns the first common year from `year` on, or none if every year is a leap year.
pub fn Calendar.next_common(self, year: Int) -> Int? {
  require year >= 0

  // No common year is passed over.
  claim every other: Int {
    if year <= other and not @has_leap_year(other) { result is some(next) and next <= other }
  }

  place = year % @cycle
  in_this_cycle = @end_of_leap_run(place)
  if in_this_cycle < @cycle { return year + (in_this_cycle - place) }
  in_next_cycle = @end_of_leap_run(0)
  if in_next_cycle < @cycle { year + (@cycle + in_next_cycle - place) } else { none }
}

// Returns the first place from `place` on that isn't a leap year's. It may be `cycle` itself.
fn Calendar.end_of_leap_run(self, place: Int) -> Int {
  claim result >= place and every other in place..result { @leap_places.has(other) }

  first = @leap_places_before(place)
  var run = 0, too_long = @leap_places.size - first + 1
  while run + 1 < too_long {
    // The run's last place is where it would be with no gaps, so there are none.
    invariant run == 0 or @leap_places[first + run - 1] == place + run - 1

    middle = (run + too_long) / 2
    if @leap_places[first + middle - 1] == place + middle - 1 {
      run = middle
    } else {
      too_long = middle
    }
  }

  proof run_has_no_gaps(self, first, place, run)
  place + run
}

// Returns the last leap year before `year`, or none if there's none from the year 0 on.
pub fn Calendar.previous_leap(self, year: Year) -> Int? {
  claim if result is some(previous) { 0 <= previous < year and @has_leap_year(previous) }
  claim every other in 0..year {
    if @has_leap_year(other) { result is some(previous) and other <= previous }
  }

  place = year % @cycle
  earlier = @leap_places_before(place)
  if earlier > 0 { return year - place + @leap_places[earlier - 1] }
  if year < @cycle { return none }
  year - place - @cycle + try @leap_places.last()
}

// Returns the leap years in `from..until`, but stops once it has `limit` of them.
pub fn Calendar.first_leap_years(self, from: Int, until: Int, limit: Size) -> List<Int> {
  require from >= 0
  claim result.size <= limit
  claim every year in result { from <= year < until and @has_leap_year(year) }
  claim every at in 1..result.size { result[at - 1] < result[at] }

  // One is only left out if the list is full of earlier ones.
  claim every year in from..until {
    if @has_leap_year(year) {
      result.has(year) or (result.size == limit and every listed in result { listed < year })
    }
  }

  var years = List<Int>(), rest = from
  while years.size < limit and @next_leap(rest) is some(year) and year < until {
    invariant from <= rest and every listed in years { listed < rest }
    invariant every passed in from..rest {
      if @has_leap_year(passed) { years.has(passed) }
    }

    years.push(year)
    rest = year + 1
  }

  years
}

// Returns how many leap years there are before `year`, from the year 0 on.
pub fn Calendar.count_leap_years(self, year: Int) -> Int {
  claim result == @leap_years_before(year)

  proof search_counts_places(self, year % @cycle)
  year / @cycle * @leap_places.size + @leap_places_before(year % @cycle)
}

// Returns a calendar whose year n is a leap year just if this one's year 10n + 9 is.
pub fn Calendar.decades(take self) -> Calendar {
  // Leap years and decades both repeat after this many cycles.
  cycles = 10 / @cycle.gcd(10)
  var leap_places = List<Int>()
  for passed in 0..cycles {
    for place in @leap_places {
      year = passed * @cycle + place
      if year % 10 == 9 { leap_places.push(year / 10) }
    }
  }

  Calendar { months: @months, cycle: cycles * @cycle / 10, leap_places }
}

fn Calendar.leap_places_before(self, place: Int) -> Int {
  @leap_places.partition_point(other => other < place)
}

pub fn Calendar.month_length(self, year: Int, month: Int) -> MonthLength {
  require 1 <= month <= @months.size
  claim result == @days_in(year, month)

  lengths = @months[month - 1]
  if lengths.leap != lengths.common and @is_leap(year) { lengths.leap } else { lengths.common }
}

pub fn Calendar.has(self, date: Date) -> Bool {
  date.year >= 0
    and 1 <= date.month <= @months.size
    and 1 <= date.day <= @month_length(date.year, date.month)
}

pub fn nowruz(year: Int) -> Date { Date { year, month: 1, day: 1 } }

pub fn Calendar.day_after(self, date: Date) -> Date {
  require @has(date)

  // No date is skipped or made up.
  claim @has(result) and date < result
  claim every other: Date {
    if @has(other) and date < other { result <= other }
  }

  claim @days_before(result) == @days_before(date) + 1

  if date.day < @month_length(date.year, date.month) { return Date { ..date, day: date.day + 1 } }
  if date.month < @months.size { return Date { ..date, month: date.month + 1, day: 1 } }
  nowruz(date.year + 1)
}

pub fn Calendar.day_before(self, date: Date) -> Date {
  require @has(date), date != nowruz(0)
  claim @has(result) and @day_after(result) == date

  if date.day > 1 { return Date { ..date, day: date.day - 1 } }
  (year, month) = if date.month > 1 {
    (date.year, date.month - 1)
  } else {
    (date.year - 1, @months.size)
  }

  Date { year, month, day: @month_length(year, month) }
}

// How many days there are from the Nowruz of year 0 to a date, counted month by month.
pub spec fn Calendar.days_before(self, date: Date) -> Int {
  require @has(date)

  @days_before_year(date.year) + @days_in_months(date.year, date.month - 1) + (date.day - 1)
}

// The same for an instant, in milliseconds.
pub spec fn Calendar.time_before(self, instant: Instant) -> Int {
  require @has(instant.date)

  @days_before(instant.date) * day + instant.time
}

pub spec fn Calendar.has_instant(self, instant: Instant) -> Bool {
  @has(instant.date) and 0 <= instant.time < day
}

pub spec fn Calendar.days_before_year(self, year: Int) -> Int {
  if year <= 0 {
    0
  } else {
    @days_before_year(year - 1) + @days_in_months(year - 1, @months.size)
  }
}

// How many days there are in that many of a year's first months.
pub spec fn Calendar.days_in_months(self, year: Int, months: Int) -> Int {
  require 0 <= months <= @months.size
  claim result >= months

  if months == 0 { 0 } else { @days_in_months(year, months - 1) + @days_in(year, months) }
}

// Returns how many midnights there are before the next year begins.
pub fn Calendar.days_to_nowruz(self, date: Date) -> Int {
  require @has(date)
  claim result == @days_before_year(date.year + 1) - @days_before(date)

  var days = 1 - date.day
  for month in date.month..@months.size + 1 {
    invariant @days_before(date) + days
      == @days_before_year(date.year) + @days_in_months(date.year, month - 1)

    days += @month_length(date.year, month)
  }

  days
}

// Counts the days from the Nowruz of year 0.
pub fn Calendar.day_number(self, date: Date) -> Int {
  require @has(date)
  claim result == @days_before(date)

  @nowruz_number(date.year + 1, @year_lengths()) - @days_to_nowruz(date)
}

// Returns the date that has that `day_number`.
pub fn Calendar.date_of(self, number: Int) -> Date {
  claim if 0 <= number < @days_before_year(max_year + 1) {
    @has(result) and @days_before(result) == number
  }

  lengths = @year_lengths()
  var year = 0, too_late = max_year + 1
  while year + 1 < too_late {
    invariant if 0 <= number < @days_before_year(max_year + 1) {
      @days_before_year(year) <= number < @days_before_year(too_late)
    }

    middle = (year + too_late) / 2
    if @nowruz_number(middle, lengths) <= number { year = middle } else { too_late = middle }
  }

  var date = Date { year, month: 1, day: 1 + number - @nowruz_number(year, lengths) }
  while date.day > @month_length(year, date.month) {
    date.day -= @month_length(year, date.month)
    date.month += 1
  }

  date
}

// Counts the milliseconds from the Nowruz of year 0. An Int only has room for 292 million years.
pub fn Calendar.time_number(self, instant: Instant) -> i128 {
  require @has(instant.date)
  claim result == @time_before(instant)

  i128(@day_number(instant.date)) * day + instant.time
}

// Returns the instant that has that `time_number`.
pub fn Calendar.instant_of(self, number: i128) -> Instant {
  claim if 0 <= number < @days_before_year(max_year + 1) * day {
    @has_instant(result) and @time_before(result) == number
  }

  Instant { date: @date_of(Int(number / day)), time: Int(number % day) }
}

pub data YearLengths { common: Int, leap: Int }

pub fn Calendar.year_lengths(self) -> YearLengths {
  claim every year: Year {
    @days_in_months(year, @months.size)
      == if @has_leap_year(year) { result.leap } else { result.common }
  }

  YearLengths { common: @months.sum(month => month.common), leap: @months.sum(month => month.leap) }
}

fn Calendar.nowruz_number(self, year: Int, lengths: YearLengths) -> Int {
  proved require year >= 0
  proved require lengths.common == @months.sum(month => month.common)
  proved require lengths.leap == @months.sum(month => month.leap)
  claim result == @days_before_year(year)

  proof years_add_up(self, year)
  leap_years = @count_leap_years(year)
  leap_years * lengths.leap + (year - leap_years) * lengths.common
}

// A name in Persian script would pull the numbers after it into its own direction, so it's followed
// by a left-to-right mark.
pub fn Calendar.month_name(self, month: Int) -> Text {
  name = @months[month - 1].name
  if name.is_ascii() { name } else { "{name}\u{200e}" }
}

// Writes a date as "19 Dey 1405".
pub fn Calendar.spell(self, date: Date) -> Text {
  "{date.day} {@month_name(date.month)} {date.year}"
}
