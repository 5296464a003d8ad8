// What the family asks for, and the file that they write it in.
part proofs/design

import unicode
import ./calendar { Calendar, Date, Instant, Month, MonthLength, Year, day, second }
import ./notation
import ./schedule { Span, Timing }

pub const max_balls = 65_535  // A ball's number has 16 bits.

pub type BallCount = Int where 1 <= it <= max_balls

// The sculpture shows `start` at first, and stops when it reaches the Nowruz that begins `until`.
// If `balls` is none, it gets as many as it needs.
pub data Design {
  calendar: Calendar,
  start: Instant,
  until: Year,
  balls: BallCount?,
  timing: Timing,
}
  where calendar.has(start.date),
    start.date.year < until,
    day % timing.beat == 0,
    0 <= start.time < day,
    start.time % timing.beat == 0

// Returns the day that the calendar ends on. The spec functions spell it out for themselves.
pub fn Design.last_nowruz(self) -> Date {
  claim result == Date { year: @until, month: 1, day: 1 }

  calendar.nowruz(@until)
}

// Returns the beat of the lift's last ball.
pub fn Design.last_beat(self) -> Instant { Instant { date: @last_nowruz(), time: 0 } }

// Returns the last moment that can be drawn, where even the longest run ends.
pub fn Design.last_moment(self) -> Instant { Instant { date: @last_nowruz(), time: day - 1 } }

// Returns the beat that closes a day, just before midnight's.
pub fn Design.closing_beat(self, date: Date) -> Instant {
  Instant { date, time: day - @timing.beat }
}

// Whether a ball is due at that instant. The start and the last Nowruz both count.
pub spec fn Design.has_beat(self, instant: Instant) -> Bool {
  @calendar.has(instant.date)
    and 0 <= instant.time < day
    and instant.time % @timing.beat == 0
    and @start <= instant <= Instant { date: calendar.nowruz(@until), time: 0 }
}

// Whether it's a beat that another one follows.
pub spec fn Design.runs_on_from(self, instant: Instant) -> Bool {
  @has_beat(instant) and instant.date.year < @until
}

pub spec fn Design.spans(self, from: Instant, to: Instant) -> Bool {
  @has_beat(from) and @has_beat(to) and from <= to
}

pub spec fn Design.beat_after(self, instant: Instant) -> Instant {
  require @runs_on_from(instant)

  if instant.time + @timing.beat < day {
    Instant { date: instant.date, time: instant.time + @timing.beat }
  } else {
    Instant { date: @calendar.day_after(instant.date), time: 0 }
  }
}

// How many beats there are from the Nowruz of year 0 to this one.
pub spec fn Design.beats_before(self, instant: Instant) -> Int {
  require @calendar.has(instant.date)

  @calendar.days_before(instant.date) * (day / @timing.beat) + instant.time / @timing.beat
}

pub spec fn Design.beats_between(self, from: Instant, to: Instant) -> Int {
  require @calendar.has(from.date), @calendar.has(to.date)

  @beats_before(to) - @beats_before(from)
}

pub data Mistake { line: Int?, message: Text }

// The lines that have been read so far.
type Draft {
  months: List<Month> = [],
  leap_years: List<Year> = [],
  cycle: Year? = none,
  start: Instant? = none,
  until: Year? = none,
  balls: BallCount? = none,
  timing: Timing = Timing {},
}

table Keyword | is_repeated: Bool | form: Str {
  month       | true              | "a name, its days, and its days in a leap year if they differ (1 to 65535)"
  leap        | true              | "years (0 to 999999999)"
  cycle       | false             | "the number of years after which leap years repeat (1 to 999999999)"
  start       | false             | "a date and perhaps a time, as in 1405-10-19 09:00"
  until       | false             | "the year whose Nowruz ends the calendar (up to 999999999)"
  balls       | false             | "a number from 1 to 65535"
  beat        | false             | "a whole number of seconds that divides a day, as in 1m"
  lift        | false             | span_form
  ramp        | false             | span_form
  tip         | false             | span_form
  gap         | false             | span_form
  chute       | false             | span_form
  cam         | false             | span_form
}

const span_form = "a time from 1ms to 24h, as in 1.5s"

pub fn parse(text: Str) -> Design {
  var draft = Draft {}, seen = Set<Keyword>()
  for index, written in text.trim_prefix("\u{feff}").lines() {
    line = index + 1
    words = written.cut('#').0.words().list()
    first = words.first() else continue
    keyword = Keyword.from_name(first) else {
      known = Keyword.all.map(each => each.name).join(", ")
      fail Mistake { line, message: "a line has to begin with one of {known}" }
    }

    if seen.has(keyword) and not keyword.is_repeated {
      fail Mistake { line, message: "{keyword.name} is given twice" }
    }

    seen.add(keyword)
    if draft.set(keyword, words[1..]) is none {
      fail Mistake { line, message: "{keyword.name} takes {keyword.form}" }
    }
  }

  draft.finish()
}

// Returns none if the values aren't in the keyword's form.
fn Draft.set(edit self, keyword: Keyword, values: [Str]) -> ()? {
  match keyword {
    :month => @months.push(try parse_month(values))
    :leap => {
      if values.is_empty() { return none }
      for value in values {
        @leap_years.push(try Year.of(try notation.parse_number(value)))
      }
    }
    :cycle => {
      @cycle = try Year.of(try only_number(values))
      if @cycle == 0 { return none }
    }
    :start => @start = try notation.parse_instant(values)
    :until => @until = try Year.of(try only_number(values))
    :balls => @balls = try BallCount.of(try only_number(values))
    :beat => {
      @timing.beat = try only_span(values)
      if @timing.beat % second != 0 or day % @timing.beat != 0 { return none }
    }
    :lift => @timing.lift = try only_span(values)
    :ramp => @timing.ramp = try only_span(values)
    :tip => @timing.tip = try only_span(values)
    :gap => @timing.gap = try only_span(values)
    :chute => @timing.chute = try only_span(values)
    :cam => @timing.cam = try only_span(values)
  }

  ()
}

// The name may have several words, and ends at the first number.
fn parse_month(values: [Str]) -> Month? {
  name_size = try values.find_where(value => notation.parse_number(value) is not none)
  name = values[..name_size].join(" ")
  lengths = values[name_size..]
  if not is_name(name) or lengths.size > 2 { return none }
  common = try MonthLength.of(try notation.parse_number(lengths[0]))
  leap = try MonthLength.of(try notation.parse_number(lengths[lengths.size - 1]))
  Month { name, common, leap }
}

// Only its first word may have digits, as "M1" and "2nd Adar" do. Any others are likely to be a
// length that was mistyped, as in "Esfand 29, 30", and the month would silently lose it.
fn is_name(text: Str) -> Bool {
  (first_word, rest) =
    unicode.split_prefix_where(text, c => unicode.is_letter(c) or unicode.is_digit(c))
  is_number = not first_word.is_empty() and first_word.char_list().all(unicode.is_digit)
  not text.is_empty()
    and not is_number
    and not rest.char_list().any(unicode.is_digit)
    and not text.char_list().any(is_control)
}

// Such a character would upset a terminal, or can't be written in an SVG file.
fn is_control(c: Char) -> Bool {
  c is '\u{0}'..='\u{1f}' | '\u{7f}'..='\u{9f}' | '\u{fffe}' | '\u{ffff}'
}

fn only_number(values: [Str]) -> Int? {
  [value] = values else return none
  notation.parse_number(value)
}

fn only_span(values: [Str]) -> Span? {
  [value] = values else return none
  Span.of(try notation.parse_duration(value))
}

// Checks that the lines agree with each other.
fn Draft.finish(self) -> Design {
  // Nothing that's said about leap years goes unused: a leap length or a cycle has a leap year to
  // apply to, and a leap year isn't just like any other.
  claim if succeeds and (@cycle is not none or @months.any(month => month.leap != month.common)) {
    any year: Year { result.calendar.has_leap_year(year) }
  }

  claim if succeeds {
    every year in @leap_years {
      any at, month in @months { result.calendar.days_in(year, at + 1) != month.common }
    }
  }

  if @months.is_empty() { fail whole_file("there's no month line") }
  start = @start else fail whole_file("there's no start line")
  @check_leap_lines()
  calendar = Calendar.new(@months, @leap_years, @cycle)
  if not calendar.has(start.date) {
    fail whole_file("the calendar has no day {notation.date_text(start.date)} to start on")
  }

  if start.time % @timing.beat != 0 {
    beat = notation.duration_text(@timing.beat)
    fail whole_file("start has to be a whole number of beats ({beat}) after midnight")
  }

  until = (@until else Year.of(start.date.year + 1))
    else fail whole_file("start has to be before the year 999999999")
  if until <= start.date.year { fail whole_file("until has to be after the starting year") }
  Design { calendar, start, until, balls: @balls, timing: @timing }
}

// A line that would have no effect is a sign that another is missing or mistyped.
fn Draft.check_leap_lines(self) {
  changing = @months.first_where(month => month.leap != month.common)
  if @leap_years.is_empty() {
    if changing is some(month) {
      fail whole_file(
        "{month.name} has a different length in a leap year, but there's no leap line"
      )
    }

    if @cycle is not none { fail whole_file("there's a cycle line, but no leap line") }
  } else if changing is none {
    fail whole_file("there's a leap line, but no month has a different length in a leap year")
  }
}

fn whole_file(message: Str) -> Mistake { Mistake { line: none, message } }
