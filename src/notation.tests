type TimeOfDay = Int where 0 <= it < 86_400_000

test "a time of day reads back as it was written" (time: TimeOfDay) {
  expect parse_time(time_text(time)) == time
  expect parse_time(exact_time_text(time)) == time
}

test "a duration reads back as it was written" (duration: u32) {
  expect parse_duration(duration_text(duration)) == Int(duration)
}

test "a date reads back as it was written" (year: Year, month: u8, day: u16) {
  date = Date { year, month, day }
  expect parse_date(date_text(date)) == date
}

test "no text makes a reader panic" (text: Text) {
  _ = (parse_date(text), parse_time(text), parse_duration(text))
}

test "Persian digits are understood" {
  expect parse_date("۱۴۰۵-۱۰-۱۹") == Date { year: 1405, month: 10, day: 19 }
  expect parse_duration("۱.۵s") == 1500
}

test "a date that isn't a year, a month and a day is refused" {
  expect parse_date(each("1405-10", "1405-1-1-1", "-1-1", "1000000000-1-1", "1405-+1-1")) is none
}

test "a time outside the day is refused" {
  expect parse_time(each("24:00", "9:60", "9", "9:00:60", "9:00:00.0001", "9:00:", "9:0:1."))
    is none
}

test "a duration needs a unit and a whole number of milliseconds" {
  expect parse_duration(each("5", "s", ".5s", "0.5ms", "-1s", "1w", "9223372036854775807d")) is none
}

expect [0, 700, 10_000, 61_500, 120_000, 7_200_000].map(duration => duration_text(duration))
  == ["0s", "0.7s", "10s", "61.5s", "2m", "2h"]
