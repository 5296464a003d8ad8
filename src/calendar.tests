import ./samples { Era }

const persian = samples.persian_calendar()

test "Esfand has 30 days in just the leap years" {
  long_years = List.filled_by(40, i => 1398 + i).filter(y => persian.month_length(y, 12) == 30)
  expect long_years == [1399, 1403, 1408, 1412, 1416, 1420, 1424, 1428, 1432, 1436]
}

test "leap years don't repeat without a cycle" {
  calendar = Calendar.new(persian.months, [1403], none)
  expect calendar.is_leap(1403)
  expect not calendar.is_leap(each(0, 1402, 1436, 2806))
}

test "leap years are those that a search of the list finds" (era: Era, year: u16) {
  calendar = era.design().calendar
  expect calendar.is_leap(year) == calendar.leap_places.has(year % calendar.cycle)
  next = calendar.next_leap(year) else {
    expect calendar.leap_places.is_empty()
    return
  }

  expect next >= year and calendar.leap_places.has(next % calendar.cycle)
  for earlier in year..min(next, Int(year) + 500) { expect not calendar.is_leap(earlier) }
}

test "the next common year is the first that isn't a leap year" (are_leap: [Bool; 8], year: u8) {
  cycle = each(1..=8)
  leap_years = List.filled_by(cycle, place => Year(place)).filter(place => are_leap[place])
  calendar = Calendar.new(persian.months, leap_years, Year(cycle))
  expect calendar.next_common(year) == List
    .filled_by(cycle, later => year + later)
    .first_where(later => not are_leap[later % cycle])
}

test "the decades' leap years are those that end in a leap year" (era: Era, first: u16) {
  calendar = era.design().calendar
  decades = calendar.decades()
  for decade in [0, Int(first)].flat_map(from => List.filled_by(400, later => from + later)) {
    expect decades.is_leap(decade) == calendar.is_leap(10 * decade + 9)
  }
}

test "a cycle of 33 years has 12,053 days, which can be walked both ways" {
  var date = nowruz(1403)
  for _ in 0..12_053 {
    next = persian.day_after(date)
    expect persian.day_before(next) == date
    date = next
  }

  expect date == nowruz(1436)
}

test "days are numbered one after another" (era: Era) {
  wanted = era.design()
  calendar = wanted.calendar
  expect calendar.day_number(nowruz(0)) == 0
  var date = wanted.start.date
  first = calendar.day_number(date)
  for number in first..first + 300 {
    expect calendar.day_number(date) == number and calendar.date_of(number) == date
    date = calendar.day_after(date)
  }
}

expect persian.day_number(nowruz(999_999_990)) == 999_999_990 / 33 * 12_053
expect persian.date_of(persian.day_number(nowruz(max_year))) == nowruz(max_year)

test "an instant can be found from its number, however far off it is" (year: Year, time: u32) {
  instant = Instant { date: Date { year: max_year - year, month: 12, day: 29 }, time: time % day }
  expect persian.instant_of(persian.time_number(instant)) == instant
}

test "counting the days to Nowruz" {
  expect persian.days_to_nowruz(Date { year: 1405, month: 10, day: 19 }) == 71
  expect persian.days_to_nowruz(Date { year: 1405, month: 12, day: 29 }) == 1
  expect persian.days_to_nowruz(nowruz(1408)) == 366
}

expect not persian.has(Date { year: 1405, month: 12, day: 30 })
expect not persian.has(Date { year: 1405, month: 13, day: 1 })
expect persian.spell(Date { year: 1405, month: 10, day: 19 }) == "19 Dey 1405"

test "a name in Persian script doesn't reorder the year after it" {
  calendar = Calendar.new([Month { name: "دی", common: 30, leap: 30 }], [], none)
  expect calendar.spell(nowruz(1405)) == "1 دی\u{200e} 1405"
}
