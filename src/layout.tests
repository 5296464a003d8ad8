import ./samples

fn outline(layout: Layout) -> Text {
  layout.rails.map(rail => "{rail.name()} {rail.slots}").join(", ")
}

fn with_beat(seconds: Int) -> Layout {
  Layout.new(design.parse("month A 3\nstart 1-1-1\nbeat {seconds}s"))
}

test "the Persian calendar's rails" {
  expect outline(Layout.new(samples.nowruz()))
    == "minute 9, 10-minute 5, hour 23, day 30, month 11, "
      + "year 9, 10-year 9, 100-year 9, 1000-year 9"
}

test "the clock rails for a beat of a day, of 15 minutes and of 27 seconds" {
  expect outline(with_beat(86_400)) == "day 2, month 0, year 9"
  expect outline(with_beat(900)) == "15-minute 3, hour 23, day 2, month 0, year 9"
  expect outline(with_beat(27))
    == "27-second 9, 270-second 9, 45-minute 7, 6-hour 3, day 2, month 0, year 9"
}

test "for every beat, the clock rails are short and add up to a day" {
  for seconds in 1..=86_400 {
    if 86_400 % seconds != 0 { continue }
    layout = with_beat(seconds)
    var total = seconds * second
    for rail in layout.rails[..layout.day_rail] {
      expect rail.role == :clock(total) and 1 <= rail.slots <= 23
      total *= rail.slots + 1
    }

    expect total == day
  }
}

test "the rails read as the instant that they were filled for" {
  layout = Layout.new(samples.nowruz())
  instant = Instant { date: Date { year: 1405, month: 10, day: 19 }, time: 14 * hour + 37 * minute }
  expect layout.counts_at(instant) == [7, 3, 14, 18, 9, 5, 0, 4, 1]
  expect layout.read(layout.counts_at(instant)) == instant
}

test "a ball tips the full rails from the top down, and the day rail as the month's length says" {
  wanted = samples.nowruz()
  layout = Layout.new(wanted)
  (year, time, loads) = each(
    (1405, 23 * hour + 58 * minute, layout.clock_loads(0)),
    (1405, 23 * hour + 49 * minute, layout.clock_loads(1)),
    (1405, 22 * hour + 59 * minute, layout.clock_loads(2)),
    (1408, 23 * hour + 59 * minute, layout.clock_loads(3)),
    (1405, 23 * hour + 59 * minute, layout.clock_loads(3) + [28, 11]),
    (1409, 23 * hour + 59 * minute, layout.clock_loads(3) + [28, 11, 9]),
  )

  shown = Instant { date: Date { year, month: 12, day: 29 }, time }
  expect layout.loads_after(wanted.calendar, shown) == loads
}

test "there's a rail for the digit that the last Nowruz adds" {
  layout = Layout.new(design.parse("month A 3\nstart 99-1-1"))
  expect layout.counts_at(Instant { date: calendar.nowruz(100), time: 0 }).last() == 1
}
