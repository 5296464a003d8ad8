import ./samples { Sketch }

test "shortages are where a count at every beat finds them" (sketch: Sketch) {
  wanted = sketch.design()
  layout = Layout.new(wanted)
  var beats = samples.every_beat(wanted)
  _ = beats.pop()  // No ball is due after the last one.
  held = beats.map(beat => layout.counts_at(beat).sum())
  most = held.max() else 0
  expect balls_needed(wanted, layout) == most + 1
  for balls in 1..=most + 2 {
    expected = held.find_where(count => count >= balls).map(index => beats[index])
    expect first_shortage(wanted, layout, balls) == expected
  }
}

// The first of the heaviest days is the leap day of 1498, whose digits add up to 22.
test "the sample needs 100 balls" {
  wanted = samples.nowruz()
  layout = Layout.new(wanted)
  expect balls_needed(wanted, layout) == (9 + 5 + 23) + 29 + 11 + 22 + 1
  expect first_shortage(wanted, layout, 100) is none
  expect first_shortage(wanted, layout, 99)
    == Instant { date: Date { year: 1498, month: 12, day: 30 }, time: 86_340_000 }
}

test "one long month in a distant leap year is found" {
  wanted = design.parse("month A 2 500\nleap 700001\nstart 1-1-1\nuntil 1000000\nbeat 24h")
  layout = Layout.new(wanted)
  expect balls_needed(wanted, layout) == 499 + 8 + 1
  expect first_shortage(wanted, layout, 100)?.date == Date { year: 700_001, month: 1, day: 93 }
}
