// Lists the different carries that a design will meet. There are few, since a carry depends only on
// how many rails it tips and on how long the month was.
import ./calendar { Calendar, Date, nowruz }
import ./design { Design }
import ./layout { Layout }
import ./notation

// `loads` has the number of balls on each rail that tips, from the top rail down. For a carry that
// ends a month, `first` is the first date that it brings in.
pub data Carry { loads: List<Int>, first: Date? }

// Returns them from the shortest to the longest.
pub fn all(design: Design, layout: Layout) -> List<Carry> {
  var carries = List<Carry>()
  for depth in 1..=layout.day_rail {
    carries.push(Carry { loads: layout.rails[..depth].map(rail => rail.slots), first: none })
  }

  carries.append(at_month_ends(design.calendar, layout, design.start.date, design.until))
  carries.sorted_by(carry => (carry.loads.size, carry.loads.sum()))
}

// Returns those that come after `start`, up to the Nowruz of `until`, in the order that they're
// met.
pub fn at_month_ends(calendar: Calendar, layout: Layout, start: Date, until: Int) -> List<Carry> {
  month_ends(calendar, layout, start, until).map(((depth, month_length), first) => Carry {
    loads: List.filled_by(depth, level => layout.capacity(level, month_length)),
    first,
  })
}

// Maps the rails that are tipped, and the length of the month, to the first date that follows one.
fn month_ends(
  calendar: Calendar,
  layout: Layout,
  start: Date,
  until: Int,
) -> Map<(Int, Int), Date> {
  last_month = calendar.months.size
  var ends = Map<(Int, Int), Date>()

  for year in novel_years(calendar, start.year, until) {
    year_rails = trailing_zeros(year + 1)
    for month in (if year == start.year { start.month } else { 1 })..=last_month {
      (depth, next) = if month < last_month {
        (layout.month_rail(), Date { year, month: month + 1, day: 1 })
      } else {
        (layout.year_rail() + year_rails, nowruz(year + 1))
      }

      _ = ends.get_or_insert((depth, calendar.month_length(year, month)), next)
    }
  }

  ends
}

// Returns the years that may bring a new carry, in order. A year can't if there has been a whole
// one like it, leap or common, whose Nowruz tipped as many year rails. The first may not be whole.
fn novel_years(calendar: Calendar, first: Int, until: Int) -> List<Int> {
  var years: List<Int> = [first], worth = 1
  while worth <= until {
    for is_leap in [false, true] {
      if first_year_like(calendar, first + 1, until, worth, is_leap) is some(year) {
        years.push(year)
      }
    }

    worth *= 10
  }

  years.sorted()
}

// Returns the first leap or common year in `from..until` that ends with a carry to the rail whose
// balls are worth that many years.
fn first_year_like(calendar: Calendar, from: Int, until: Int, worth: Int, is_leap: Bool) -> Int? {
  // Leap years and carries both repeat after this many years, so the search needn't go further.
  period = calendar.cycle / calendar.cycle.gcd(10 * worth) * 10 * worth
  var year = from
  loop {
    year = (year + 1).round_up(worth) - 1
    if year >= min(until, from + period) { return none }
    if (year + 1) % (10 * worth) != 0 and calendar.is_leap(year) == is_leap { return year }
    year = if is_leap { try calendar.next_leap(year + 1) } else { year + 1 }
  }
}

fn trailing_zeros(year: Int) -> Int {
  require year > 0

  var zeros = 0, rest = year
  while rest % 10 == 0 {
    zeros += 1
    rest /= 10
  }

  zeros
}

// Names a carry by where its ball stops, as in "day rail" or "month rail on 1405-11-01".
pub fn Carry.name(self, layout: Layout) -> Text {
  rail = "{layout.rails[@loads.size].name()} rail"
  if @first is some(date) { "{rail} on {notation.date_text(date)}" } else { rail }
}
