// Facts about multiples, and about the digits of a number that counts like an odometer.

pub proof fn next_multiple(lower: Int, higher: Int, unit: Int) {
  require unit > 0, 0 <= lower < higher, lower % unit == 0, higher % unit == 0
  claim lower + unit <= higher and (lower + unit) % unit == 0
  claim (lower + unit) / unit == lower / unit + 1 and lower / unit < higher / unit

  division_is_unique(lower + unit, unit, lower / unit + 1, 0)
  at_least_one_more(lower / unit, higher / unit, unit)
}

proof fn at_least_one_more(lower: Int, higher: Int, unit: Int) {
  require unit > 0, lower * unit < higher * unit
  claim lower < higher and lower * unit + unit <= higher * unit
}

pub proof fn previous_multiple(number: Int, unit: Int) {
  require unit > 0, number > 0, number % unit == 0
  claim number >= unit and (number - unit) % unit == 0

  next_multiple(0, number, unit)
  division_is_unique(number - unit, unit, number / unit - 1, 0)
}

pub proof fn multiple_of_multiple(number: Int, large: Int, small: Int) {
  require number >= 0, large > 0, small > 0, number % large == 0, large % small == 0
  claim number % small == 0

  multiply_both_sides(large, large / small * small, number / large)
  division_is_unique(number, small, number / large * (large / small), 0)
}

pub proof fn product_is_multiple(unit: Int, times: Int) {
  require unit > 0, times >= 0
  claim (unit * times) % unit == 0 and unit * times / unit == times

  division_is_unique(unit * times, unit, times, 0)
}

// A digit is worth `worth`, and has `base` values.
pub proof fn digit_splits(number: Int, worth: Int, base: Int) {
  require number >= 0, worth > 0, base > 0
  claim worth * base > 0 and number / (worth * base) == number / worth / base
  claim number % (worth * base) == number / worth % base * worth + number % worth
  claim (number % (worth * base) == 0) == (number % worth == 0 and number / worth % base == 0)

  digit = number / worth % base
  mul_monotonic(digit, base - 1, worth)
  mul_nonnegative(digit, worth)
  multiply_both_sides(number / worth, number / worth / base * base + digit, worth)
  division_is_unique(number, worth * base, number / worth / base, digit * worth + number % worth)
  if digit > 0 { mul_monotonic(1, digit, worth) }
}

// When a number goes up by `unit`, a digit changes just if those below it all become zero.
pub proof fn digit_counts_up(number: Int, unit: Int, worth: Int, base: Int) {
  require number >= 0, unit > 0, worth > 0, base > 0, number % unit == 0, worth % unit == 0

  spec before = number / worth % base
  spec after = (number + unit) / worth % base
  claim 0 <= before < base
  claim ((number + unit) % (worth * base) == 0)
    == ((number + unit) % worth == 0 and before == base - 1)

  claim after
    == if (number + unit) % worth != 0 {
      before
    } else if before == base - 1 {
      0
    } else {
      before + 1
    }

  digit_splits(number + unit, worth, base)
  quotient_counts_up(number, unit, worth)
  remainder_counts_up(number / worth, base)
}

proof fn quotient_counts_up(number: Int, unit: Int, worth: Int) {
  require number >= 0, unit > 0, worth > 0, number % unit == 0, worth % unit == 0
  claim (number + unit) / worth == number / worth + Int((number + unit) % worth == 0)

  above = worth * (number / worth + 1)
  product_is_multiple(worth, number / worth + 1)
  multiple_of_multiple(above, worth, unit)
  next_multiple(number, above, unit)
  if number + unit < above {
    division_is_unique(number + unit, worth, number / worth, number % worth + unit)
  }
}

pub proof fn remainder_counts_up(number: Int, base: Int) {
  require number >= 0, base > 0
  claim (number + 1) % base == if number % base == base - 1 { 0 } else { number % base + 1 }
  claim (number + 1) / base == number / base + Int(number % base == base - 1)

  if number % base == base - 1 {
    division_is_unique(number + 1, base, number / base + 1, 0)
  } else {
    division_is_unique(number + 1, base, number / base, number % base + 1)
  }
}

pub proof fn remainders_stay_equal(first: Int, second: Int, more: Int, divisor: Int) {
  require first >= 0, second >= 0, more >= 0, divisor > 0
  claim if first % divisor == second % divisor {
    (first + more) % divisor == (second + more) % divisor
  }

  rest = first % divisor + more
  division_is_unique(first + more, divisor, first / divisor + rest / divisor, rest % divisor)
  if first % divisor == second % divisor {
    division_is_unique(second + more, divisor, second / divisor + rest / divisor, rest % divisor)
  }
}

pub proof fn multiples_differ(lower: Int, higher: Int, unit: Int) {
  require unit > 0, 0 <= lower <= higher, lower % unit == 0, higher % unit == 0
  claim (higher - lower) / unit == higher / unit - lower / unit

  division_is_unique(higher - lower, unit, higher / unit - lower / unit, 0)
}
