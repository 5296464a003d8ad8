// The month-length cam. It has a lobe for each month, which sets how many balls tip the day rail,
// and a wheel behind it that swaps in the leap years' lobes. Only the day rail's tipping turns it.
import ./calendar { Calendar, Date, MonthLength }

pub type Cam { pub readonly year: Int, pub readonly month: Int, pub readonly length: MonthLength }

pub spec fn Cam.suits(self, calendar: Calendar) -> Bool {
  @year >= 0 and 1 <= @month <= calendar.months.size and @length == calendar.days_in(@year, @month)
}

pub fn Cam.new(calendar: Calendar, date: Date) -> Cam {
  Cam { year: date.year, month: date.month, length: calendar.month_length(date.year, date.month) }
}

// Returns a cam that's set by hand, for trying out a carry.
pub fn Cam.of_length(length: MonthLength) -> Cam { Cam { year: 0, month: 1, length } }

pub fn Cam.turn(edit self, calendar: Calendar) {
  claim if (old self).suits(calendar) {
    @suits(calendar)
      and calendar.months_before(@year, @month) == calendar.months_before(old @year, old @month) + 1
  }

  (@year, @month) = if @month < calendar.months.size { (@year, @month + 1) } else { (@year + 1, 1) }
  @length = calendar.month_length(@year, @month)
}
