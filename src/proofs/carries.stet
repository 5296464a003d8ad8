// Why the years that are passed over bring no new carry.
part of carries

import ./arithmetic

spec fn zeros_of(year: Int) -> Int {
  claim result >= 0

  if year <= 0 or year % 10 != 0 { 0 } else { 1 + zeros_of(year / 10) }
}

proof fn zeros_divide(year: Int, zeros: Int) {
  require year > 0, zeros >= 0
  claim 10.power(zeros) > 0 and (year % 10.power(zeros) == 0) == (zeros <= zeros_of(year))
  claim zeros > zeros_of(year) or 10.power(zeros) <= year

  if zeros > 0 {
    zeros_divide(max(year / 10, 1), zeros - 1)
    arithmetic.digit_splits(year, 10, 10.power(zeros - 1))
    prove year / 10 % 10.power(zeros - 1) >= 0
  }
}

spec fn ends_in_carry(year: Int, worth: Int) -> Bool {
  worth > 0 and (year + 1) % worth == 0 and (year + 1) % (10 * worth) != 0
}

spec fn is_like(calendar: Calendar, year: Int, worth: Int, is_leap: Bool) -> Bool {
  ends_in_carry(year, worth) and calendar.has_leap_year(year) == is_leap
}

// Whether one of `years` is a whole year that has the same carries as `year`, and isn't later.
spec fn has_year_like(calendar: Calendar, years: [Int], first: Int, year: Int) -> Bool {
  any like in years {
    first < like <= year
      and calendar.has_leap_year(like) == calendar.has_leap_year(year)
      and zeros_of(like + 1) == zeros_of(year + 1)
  }
}

proof fn is_common_multiple(first: Int, second: Int, factor: Int) {
  require first > 0, second > 0, factor > 0, first % factor == 0, second % factor == 0

  spec multiple = first / factor * second
  claim multiple > 0 and multiple % first == 0 and multiple % second == 0

  arithmetic.next_multiple(0, first, factor)
  arithmetic.product_is_multiple(second, first / factor)
  arithmetic.product_is_multiple(first, second / factor)
  multiply_both_sides(first, first / factor * factor, second / factor)
  multiply_both_sides(second, second / factor * factor, first / factor)
}

proof fn none_in_a_period(
  calendar: Calendar,
  from: Int,
  period: Int,
  year: Int,
  worth: Int,
  is_leap: Bool,
) {
  require 0 <= from <= year, worth > 0, period > 0
  require period % calendar.cycle == 0, period % (10 * worth) == 0
  require every early in from..from + period { not is_like(calendar, early, worth, is_leap) }
  decreases year
  claim not is_like(calendar, year, worth, is_leap)

  if year >= from + period {
    earlier = year - period
    none_in_a_period(calendar, from, period, earlier, worth, is_leap)
    arithmetic.digit_splits(period, worth, 10)
    arithmetic.remainders_stay_equal(0, period, earlier, calendar.cycle)
    arithmetic.remainders_stay_equal(0, period, earlier + 1, worth)
    arithmetic.remainders_stay_equal(0, period, earlier + 1, 10 * worth)
  }
}
