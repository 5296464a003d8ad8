import ./samples { Era, Sketch }

test "shortages are where a count at every beat finds them" (sketch: Sketch) {
  wanted = sketch.design()
  layout = Layout.new(wanted)
  var beats = samples.every_beat(wanted)
  _ = beats.pop()  // No ball is due after the last one.
  held = beats.map(beat => layout.counts_at(beat).sum())
  most = held.max() else 0
  expect balls_needed(wanted, layout) == most + 1
  for balls in 1..=most + 2 {
    expected = held.find_where(count => count >= balls).map(index => beats[index])
    expect first_shortage(wanted, layout, balls) == expected
  }
}

// The first of the heaviest days is the leap day of 1498, whose digits add up to 22.
test "the sample needs 100 balls" {
  wanted = samples.nowruz()
  layout = Layout.new(wanted)
  expect balls_needed(wanted, layout) == (9 + 5 + 23) + 29 + 11 + 22 + 1
  expect first_shortage(wanted, layout, 100) is none
  expect first_shortage(wanted, layout, 99)
    == Instant { date: Date { year: 1498, month: 12, day: 30 }, time: 86_340_000 }
}

test "one long month in a distant leap year is found" {
  wanted = design.parse("month A 2 500\nleap 700001\nstart 1-1-1\nuntil 1000000\nbeat 24h")
  layout = Layout.new(wanted)
  expect balls_needed(wanted, layout) == 499 + 8 + 1
  expect first_shortage(wanted, layout, 100)?.date == Date { year: 700_001, month: 1, day: 93 }
}

test "over many years, shortages are where a count at each month's end finds them" (era: Era) {
  var wanted = era.design()
  wanted.until = min(wanted.until, wanted.start.date.year + 3000)
  layout = Layout.new(wanted)

  // Each of these is the first month whose last day needs more balls than any before it.
  var most = 0
  for year in wanted.start.date.year..wanted.until {
    for month in (if year == wanted.start.date.year { 2 } else { 1 })..=2 {
      date = Date { year, month, day: wanted.calendar.month_length(year, month) }
      held = layout.counts_at(Instant { date, time: 0 }).sum()
      if held <= most { continue }
      expect first_shortage(wanted, layout, held)?.date == date
      most = held
    }
  }

  expect balls_needed(wanted, layout) == most + 1
}

test "the first year with enough in its digits" (from: u16, total: u8) {
  wanted = Int(total) % 50 - 2
  var year = Int(from)
  while year < 70_000 and digit_sum(year) < wanted { year += 1 }
  expect first_year_with_digits(from, 70_000, wanted) == year
}

// Of the years before 999,999,999, those with one 8 among their nines have the most in their
// digits.
test "a billion years need only a few more balls than a century" {
  wanted = design.parse("month A 2 3\nleap 999989999\nstart 1-1-1\nuntil 999999999\nbeat 24h")
  layout = Layout.new(wanted)
  expect balls_needed(wanted, layout) == 2 + 80 + 1
  expect first_shortage(wanted, layout, 81)?.date == Date { year: 899_999_999, month: 1, day: 2 }
  expect first_shortage(wanted, layout, 82)?.date == Date { year: 999_989_999, month: 1, day: 3 }
}

test "a billion short leap years aren't tried one by one" {
  wanted = design.parse("month A 500 2\nleap 0\ncycle 1\nstart 1-1-1\nuntil 999999999\nbeat 24h")
  expect balls_needed(wanted, Layout.new(wanted)) == 1 + 80 + 1
}
