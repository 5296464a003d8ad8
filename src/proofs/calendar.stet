// Why the arithmetic on leap years gives the same as counting the days.
part of calendar

spec fn Calendar.places_below(self, place: Int) -> Int {
  @leap_places.count(other => other < place)
}

spec fn Calendar.leap_years_before(self, year: Int) -> Int {
  year / @cycle * @leap_places.size + @places_below(year % @cycle)
}

proof fn search_counts_places(calendar: Calendar, place: Int) {
  claim calendar.leap_places_before(place) == calendar.places_below(place)

  found = calendar.leap_places_before(place)
  prove calendar.leap_places[..found].count(other => other < place) == found
}

// The places only go up, so if that many end as soon as they can, none is missing between them.
proof fn run_has_no_gaps(calendar: Calendar, first: Int, place: Int, run: Int) {
  require first >= 0, run >= 0, first + run <= calendar.leap_places.size
  require run == 0
    or (place <= calendar.leap_places[first]
      and calendar.leap_places[first + run - 1] < place + run)
  claim run == 0 or calendar.leap_places[first + run - 1] == place + run - 1
  claim every other in place..place + run { calendar.leap_places.has(other) }

  if run > 1 { run_has_no_gaps(calendar, first, place, run - 1) }
}

proof fn one_more_year(calendar: Calendar, year: Int) {
  require year >= 0
  claim calendar.leap_years_before(year + 1)
    == calendar.leap_years_before(year) + Int(calendar.has_leap_year(year))
}

proof fn months_add_up(calendar: Calendar, year: Int, months: Int) {
  require 0 <= months <= calendar.months.size
  claim calendar.days_in_months(year, months)
    == if calendar.has_leap_year(year) {
      calendar.months[..months].sum(month => month.leap)
    } else {
      calendar.months[..months].sum(month => month.common)
    }
}

proof fn years_add_up(calendar: Calendar, year: Int) {
  require year >= 0
  claim calendar.days_before_year(year)
    == calendar.leap_years_before(year) * calendar.months.sum(month => month.leap)
      + (year - calendar.leap_years_before(year)) * calendar.months.sum(month => month.common)

  if year > 0 {
    years_add_up(calendar, year - 1)
    one_more_year(calendar, year - 1)
    months_add_up(calendar, year - 1, calendar.months.size)
  }
}

pub proof fn later_years(calendar: Calendar, earlier: Int, later: Int) {
  require earlier <= later
  claim 0 <= calendar.days_before_year(earlier) <= calendar.days_before_year(later)
  claim if 0 <= earlier < later {
    calendar.days_before_year(earlier) < calendar.days_before_year(later)
  }
}

// Days are numbered in the order that they come, so no two have the same number.
pub proof fn days_are_in_order(calendar: Calendar, earlier: Date, later: Date) {
  require calendar.has(earlier), calendar.has(later), earlier < later
  claim calendar.days_before(earlier) < calendar.days_before(later)
}

pub proof fn month_numbers_split(calendar: Calendar, year: Int, month: Int) {
  require year >= 0, 1 <= month <= calendar.months.size
  claim calendar.months_before(year, month) >= 0
  claim calendar.length_of(calendar.months_before(year, month)) == calendar.days_in(year, month)
}

// How many days come before the month that has that number.
pub spec fn Calendar.days_before_month(self, month: Int) -> Int {
  if month <= 0 { 0 } else { @days_before_month(month - 1) + @length_of(month - 1) }
}

pub proof fn month_numbers_count_days(calendar: Calendar, year: Int, months: Int) {
  require year >= 0, 0 <= months <= calendar.months.size
  decreases (year, months)
  claim calendar.days_before_month(calendar.months_before(year, months + 1))
    == calendar.days_before_year(year) + calendar.days_in_months(year, months)

  if months > 0 {
    month_numbers_count_days(calendar, year, months - 1)
  } else if year > 0 {
    month_numbers_count_days(calendar, year - 1, calendar.months.size)
  }
}

pub proof fn dates_compare_as_numbers(calendar: Calendar, one: Date, other: Date) {
  require calendar.has(one), calendar.has(other)
  claim (one < other) == (calendar.days_before(one) < calendar.days_before(other))
  claim (one == other) == (calendar.days_before(one) == calendar.days_before(other))

  if one < other { days_are_in_order(calendar, one, other) }
}

pub proof fn instants_compare_as_numbers(calendar: Calendar, one: Instant, other: Instant) {
  require calendar.has_instant(one), calendar.has_instant(other)
  claim (one < other) == (calendar.time_before(one) < calendar.time_before(other))
  claim (one == other) == (calendar.time_before(one) == calendar.time_before(other))
}
