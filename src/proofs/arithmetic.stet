// Facts about multiples, and about the digits of a number that counts like an odometer.

pub proof fn next_multiple(lower: Int, higher: Int, unit: Int) {
  require unit > 0, 0 <= lower < higher, lower % unit == 0, higher % unit == 0
  claim lower + unit <= higher and (lower + unit) % unit == 0
  claim (lower + unit) / unit == lower / unit + 1 and lower / unit < higher / unit
}

pub proof fn previous_multiple(number: Int, unit: Int) {
  require unit > 0, number > 0, number % unit == 0
  claim number >= unit and (number - unit) % unit == 0
}

pub proof fn product_is_multiple(unit: Int, times: Int) {
  require unit > 0, times >= 0
  claim (unit * times) % unit == 0 and unit * times / unit == times
}

// A digit is worth `worth`, and has `base` values.
pub proof fn digit_splits(number: Int, worth: Int, base: Int) {
  require number >= 0, worth > 0, base > 0
  claim worth * base > 0 and number / (worth * base) == number / worth / base
  claim number % (worth * base) == number / worth % base * worth + number % worth
  claim (number % (worth * base) == 0) == (number % worth == 0 and number / worth % base == 0)
}

// When a number goes up by `unit`, a digit changes just if those below it all become zero.
pub proof fn digit_counts_up(number: Int, unit: Int, worth: Int, base: Int) {
  require number >= 0, unit > 0, worth > 0, base > 0, number % unit == 0, worth % unit == 0

  spec before = number / worth % base
  spec after = (number + unit) / worth % base
  claim 0 <= before < base
  claim ((number + unit) % (worth * base) == 0)
    == ((number + unit) % worth == 0 and before == base - 1)

  claim after
    == if (number + unit) % worth != 0 {
      before
    } else if before == base - 1 {
      0
    } else {
      before + 1
    }

  digit_splits(number + unit, worth, base)
  quotient_counts_up(number, unit, worth)
}

proof fn quotient_counts_up(number: Int, unit: Int, worth: Int) {
  require number >= 0, unit > 0, worth > 0, number % unit == 0, worth % unit == 0
  claim (number + unit) / worth == number / worth + Int((number + unit) % worth == 0)

  above = worth * (number / worth + 1)
  next_multiple(number, above, unit)
}

pub proof fn remainders_stay_equal(first: Int, second: Int, more: Int, divisor: Int) {
  require first >= 0, second >= 0, more >= 0, divisor > 0
  claim if first % divisor == second % divisor {
    (first + more) % divisor == (second + more) % divisor
  }
}

pub proof fn multiples_differ(lower: Int, higher: Int, unit: Int) {
  require unit > 0, 0 <= lower <= higher, lower % unit == 0, higher % unit == 0
  claim (higher - lower) / unit == higher / unit - lower / unit
}
