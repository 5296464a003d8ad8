// How numbers, dates, times of day and durations are read and written.
import ./calendar { Date, Instant, Year, hour, minute, second }

const numeral = ascii_set("0123456789.")

// Reads a whole number, in Western or Persian digits.
pub fn parse_number(text: Str) -> Int? { Int.of(try western_digits(text).parse_digits(10)) }

// The same, but it may have a sign.
pub fn parse_integer(text: Str) -> Int? { western_digits(text).to_int() }

// Reads YEAR-MONTH-DAY. Whether there's such a day is for a calendar to say.
pub fn parse_date(text: Str) -> Date? {
  [year, month, day] = text.split('-').list() else return none
  Date {
    year: try Year.of(try parse_number(year)),
    month: try parse_number(month),
    day: try parse_number(day),
  }
}

// Reads HH:MM, HH:MM:SS or HH:MM:SS.mmm, and returns the time since midnight.
pub fn parse_time(text: Str) -> Int? {
  claim if result is some(time) { 0 <= time < calendar.day }

  (hours_text, rest) = text.cut(':')
  (minutes_text, seconds_text) = (try rest).cut(':')
  hours = try parse_number(hours_text)
  minutes = try parse_number(minutes_text)
  within_minute = try parse_amount(seconds_text else "0", second)
  if hours >= 24 or minutes >= 60 or within_minute >= minute { return none }
  hours * hour + minutes * minute + within_minute
}

// Reads a date, and the time that may follow it.
pub fn parse_instant(words: [Str]) -> Instant? {
  match words {
    [date] => Instant { date: try parse_date(date), time: 0 }
    [date, time] => Instant { date: try parse_date(date), time: try parse_time(time) }
    else => none
  }
}

table Unit | length: Int {
  ms       | 1
  s        | second
  m        | minute
  h        | hour
  d        | calendar.day
}

// Reads a duration such as 700ms, 1.5s or 2m, which has to be a whole number of milliseconds.
pub fn parse_duration(text: Str) -> Int? {
  western = western_digits(text)
  split = western.skip(0, numeral)
  parse_amount(western[..split], (try Unit.from_name(western[split..])).length)
}

// Multiplies a decimal number by a unit. Returns none if that isn't whole, or is too large.
fn parse_amount(text: Str, unit: Int) -> Int? {
  (whole, fraction) = text.cut('.')
  if whole.is_empty() or fraction == "" { return none }
  digits = fraction else ""
  scaled = try (try parse_number("{whole}{digits}")).checked_mul(unit)
  scale = try Int(10).checked_pow(digits.char_count())
  if scaled % scale == 0 { scaled / scale } else { none }
}

fn western_digits(text: Str) -> Text {
  var western = ""
  for c in text.chars {
    if c is '۰'..='۹' { western.add_int(Int(c) - Int(Char('۰'))) } else { western.push_char(c) }
  }

  western
}

pub fn date_text(date: Date) -> Text {
  var text = "{date.year}"
  add_field(edit text, '-', date.month, 2)
  add_field(edit text, '-', date.day, 2)
  text
}

fn add_field(edit text: Text, separator: Ascii, number: Int, digits: Int) {
  text.push(separator)
  text.add_padded(number, digits)
}

// Leaves out the seconds, or their fraction, if they're zero.
pub fn time_text(time: Int) -> Text {
  if time % minute == 0 {
    exact_time_text(time).first_bytes(5)
  } else if time % second == 0 {
    exact_time_text(time).first_bytes(8)
  } else {
    exact_time_text(time)
  }
}

pub fn exact_time_text(time: Int) -> Text {
  var text = (time / hour).zero_pad(2)
  add_field(edit text, ':', time % hour / minute, 2)
  add_field(edit text, ':', time % minute / second, 2)
  add_field(edit text, '.', time % second, 3)
  text
}

pub fn instant_text(instant: Instant) -> Text {
  "{date_text(instant.date)} {time_text(instant.time)}"
}

// Uses hours or minutes if they're whole, and otherwise seconds.
pub fn duration_text(duration: i128) -> Text {
  if duration > 0 and duration % hour == 0 { return "{duration / hour}h" }
  if duration > 0 and duration % minute == 0 { return "{duration / minute}m" }
  seconds = "{duration / second}.{Int(duration % second).zero_pad(3)}"
  "{seconds.without_trailing_zeros()}s"
}
