import ./design { BallCount }
import ./machine { Machine }
import ./samples { Era, Sketch }
import ./sculpture

test "a plan writes its numbers of balls as a design does" (days: u16, balls: BallCount) {
  length = Int(days) % balls + 1
  text = "month A {length}\nstart 0-1-1\nbeat 24h\nballs {balls}"
  plan = plan_text(sculpture.accept(design.parse(text)))
  noun = if balls == 1 { "ball" } else { "balls" }
  expect plan.lines()[1] == "It has {balls} {noun}, and needs {length}."
  expect plan.words().all(word => not word.trim_suffix(",").has(','))
}

// Returns the part of a plan that's between its first two lines and the rails.
fn calendar_shown(text: Str) -> List<Text> {
  plan = plan_text(sculpture.accept(design.parse("{text}\nbeat 24h")))
  plan.split_text("\n\n").list()[1].lines().map(line => "{line}")
}

test "the months' columns are as wide as their widest entries" {
  expect calendar_shown("month A 10000 1\nmonth B 2 12345\nleap 1\nstart 1-1-1")[..4] == [
    "month   days   leap  name",
    "    1  10000      1  A",
    "    2      2  12345  B",
    "Days in a year: 10002, or 12346 in a leap year",
  ]
}

test "a leap year's days aren't given if its months add up to the same" {
  expect calendar_shown("month A 2 3\nmonth B 3 2\nleap 1\nstart 1-1-1")[3] == "Days in a year: 5"
}

test "a month's name is shown just as it was read" {
  name = each("Five Gathas", "اردی\u{200c}بهشت", "دی\u{200f}", "\u{2067}دی\u{2069}", "A\u{a0}")
  expect calendar_shown("month {name} 2\nstart 1-1-1")[1] == "    1     2     -  {name}"
}

test "ten leap years are all listed, and more are cut short" {
  (lines, years) = each(
    ("leap 4 7\nuntil 7", "none"),
    ("leap 7 5 5\nleap 6 4\nuntil 7", "5 6"),
    ("leap 2 8\ncycle 3\nuntil 35", "5 8 11 14 17 20 23 26 29 32"),
    ("leap 2 8\ncycle 3\nuntil 36", "5 8 11 14 17 20 23 26 29 ... 35"),
    ("leap 0\ncycle 1\nuntil 999999999", "5 6 7 8 9 10 11 12 13 ... 999999998"),
    ("leap 0 999999998 999999999\nuntil 999999999", "999999998"),
  )

  expect calendar_shown("month A 2 3\nstart 5-1-1\n{lines}")[3] == "Leap years: {years}"
}

test "the leap years that are shown are those that trying every year finds" (era: Era) {
  wanted = era.design()
  var years = List<Text>()
  for year in wanted.start.date.year..wanted.until {
    if wanted.calendar.leap_places.has(year % wanted.calendar.cycle) { years.push("{year}") }
  }

  if years.is_empty() { years.push("none") }
  if years.size > 10 { years = years[..9] + ["...", years[years.size - 1]] }
  expect leap_years_text(wanted) == years.join(" ")
}

// It goes by the plan's words alone, as a family would.
test "the rails count by the months and leap years that the plan shows" (sketch: Sketch) {
  var wanted = sketch.design()
  wanted.until = min(wanted.until, wanted.start.date.year + 10)  // Then they're all listed.
  built = sculpture.accept(wanted)
  shown = plan_text(built).split_text("\n\n").list()[1].lines().map(line => line.words().list())
  months = shown[1..shown.size - 2]
  leap_years = shown[shown.size - 1]

  var machine = Machine.new(built), date = copy wanted.start.date
  while date.year < wanted.until {
    [_, days, leap, name] = months[date.month - 1] else panic("a month has four columns")
    length = if leap != "-" and leap_years.has("{date.year}") { leap } else { days }
    expect name == wanted.calendar.month_name(date.month)
    if "{date.day}" != length {
      date.day += 1
    } else if date.month < months.size {
      (date.month, date.day) = (date.month + 1, 1)
    } else {
      date = calendar.nowruz(date.year + 1)
    }

    machine.step(built, (calendar.day - machine.reading(built).time) / wanted.timing.beat)
    expect machine.reading(built).date == date
  }
}
