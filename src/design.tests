import unicode
import ./samples

const smallest = "month Only 3\nstart 7-1-2\n"

test "the sample design is the Persian calendar, with the default timing" {
  expect parse(samples.nowruz_text) == Design {
    calendar: samples.persian_calendar(),
    start: Instant { date: Date { year: 1405, month: 10, day: 19 }, time: 9 * calendar.hour },
    until: 1500,
    balls: 110,
    timing: Timing {},
  }
}

test "a design runs from midnight to the next Nowruz unless it says otherwise" {
  design = parse(smallest)
  expect design.start.time == 0 and design.until == 8 and design.balls is none
}

test "each time goes to its own part" {
  design = parse("{smallest}beat 2s\nlift 1ms\nramp 2ms\ntip 3ms\ngap 4ms\nchute 5ms\ncam 6ms")
  expect design.timing == Timing { beat: 2000, lift: 1, ramp: 2, tip: 3, gap: 4, chute: 5, cam: 6 }
}

test "a month's name can be in Persian, or have several words" {
  months = "month اردی\u{200c}بهشت ۳۱\r\nmonth Five  Gathas 5 6\r\n"
  design = parse("\u{feff}{months}leap 4\r\nstart 1-1-1")
  expect design.calendar.months == [
    Month { name: "اردی\u{200c}بهشت", common: 31, leap: 31 },
    Month { name: "Five Gathas", common: 5, leap: 6 },
  ]
}

// A length as someone might type it: in any of three scripts, and with anything on either side.
data TypedLength { days: MonthLength, script: Script, before: Stray?, after: Stray? }

table Script | zero: Char {
  western    | '0'
  persian    | '۰'
  arabic     | '٠'
}

type Stray = Char where not unicode.is_digit(it) and it != '#' and it != '\n'

fn TypedLength.text(self) -> Text {
  var typed = ""
  if @before is some(stray) { typed.push_char(stray) }
  for digit in "{@days}".bytes {
    typed.push_char(Char.of(u32(Int(@script.zero) + digit - '0')) else panic("it's a digit"))
  }

  if @after is some(stray) { typed.push_char(stray) }
  typed
}

fn TypedLength.is_plain(self) -> Bool { @script != :arabic and @before is none and @after is none }

test "a month has the lengths that were typed, or its line is refused" (
  common: TypedLength,
  leap: TypedLength,
) {
  name = each("Esfand", "اسفند", "Five Gathas", "M12", "2nd Adar")
  space = each(" ", "\t", "\u{a0}", ":")

  // The other month needs the leap line, so the design is whole however this one is read.
  rest = "month Other 1 2\nleap 4\nstart 1-1-1"
  design = parse("month {name}{space}{common.text()} {leap.text()}\n{rest}") catch _ {
    expect not (space is " " | "\t" and common.is_plain() and leap.is_plain())
    return
  }

  month = design.calendar.months[0]
  expect (month.common, month.leap) == (common.days, leap.days)
}

const bad_lines: List<Text> = [
  "moon 3",
  "month 3",
  "month A",
  "month A 0",
  "month A 1 2 3",
  "month A 1 x",
  "month A 65536",
  "month A 99999999999999999999 3",
  "month 29, 30",
  "month \u{1b} 3",
  "leap",
  "leap x",
  "cycle 0",
  "start 7-1-1",
  "until 1000000000",
  "until 10 20",
  "balls 0",
  "balls 65536",
  "beat 7s",
  "beat 500ms",
  "lift 0s",
  "gap 25h",
  "cam 1s 2s",
]

test "a bad line is named" {
  expect parse("{smallest}{each(bad_lines)}") fails Mistake { line: some(3), .. }
}

expect parse("month A 3\nstart 7-1-2 09:00 pm") fails Mistake { line: some(2), .. }

// The claim on `Calendar.new` covers the rest of the way from these lines to each month's length.
test "the leap years are those on every leap line, in any order" (
  listed: List<Year>,
  cycle: u8,
  year: Year,
) {
  lines = listed.chunks(3).map(years => "leap {years.map(each => "{each}").join(" ")}\n").join("")
  month = if listed.is_empty() { "" } else { "month Other 1 2\n" }
  repeat = if cycle > 0 and not listed.is_empty() { "cycle {cycle}" } else { "" }
  calendar = parse("{smallest}{month}{lines}{repeat}").calendar
  for tried in listed + [year] {
    is_listed = listed.any(leap => leap == tried or (cycle > 0 and (tried - leap) % cycle == 0))
    expect calendar.is_leap(tried) == is_listed
  }
}

test "a design is refused for its leap lines in just three ways" {
  (months, differs) = each(
    ("month A 2", false),
    ("month A 2 2\nmonth B 3", false),
    ("month A 2 3\nmonth B 3", true),
    ("month A 2\nmonth B 3 1", true),
    ("month A 2 3\nmonth B 3 2", true),
  )

  // The sculpture only meets the year 7.
  leap = each("", "leap 7", "leap 0", "leap 3\nleap 999999999")
  cycle = each("", "cycle 1", "cycle 999999999")
  text = "{cycle}\n{leap}\nstart 7-1-1\n{months}"
  must_refuse =
    (differs and leap == "") or (leap != "" and not differs) or (cycle != "" and leap == "")
  _ = parse(text) catch mistake {
    expect must_refuse and mistake.message.contains("leap")
    return
  }

  expect not must_refuse
}

test "a start on a leap day is refused for the leap line that's missing" {
  _ = parse("month A 2 3\nstart 4-1-3") catch mistake {
    expect mistake.message.contains("no leap line")
    return
  }

  panic("it was accepted")
}

test "lines that don't agree are refused" {
  text = each(
    "start 1-1-1",
    "month A 3",
    "month A 3 4\nleap 4\nstart 5-1-4",
    "month A 3\nstart 5-1-1 00:00:30",
    "month A 3\nstart 5-1-1\nuntil 5",
    "month A 3\nstart 999999999-1-1",
  )

  expect parse(text) fails Mistake { line: none, .. }
}

test "a damaged file is read or refused" (position: u16, new_byte: u8?) {
  var input = copy samples.nowruz_text.bytes
  index = Int(position) % input.size
  if new_byte is some(byte) { input[index] = byte } else { input.truncate(index) }
  design = parse(input.utf8_lossy()) catch _ { return }
  expect design.calendar.has(design.start.date) and design.start.date.year < design.until
}
