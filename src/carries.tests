import ./samples { Era, Sketch }

test "the months' carries are those that a walk through every beat meets" (sketch: Sketch) {
  wanted = sketch.design()
  layout = Layout.new(wanted)
  beats = samples.every_beat(wanted)
  var met = Map<List<Int>, Date>()
  for at in 1..beats.size {
    before = layout.counts_at(beats[at - 1])
    after = layout.counts_at(beats[at])
    var depth = 0
    while after[depth] == 0 { depth += 1 }
    if depth > layout.day_rail { _ = met.get_or_insert(before[..depth], beats[at].date) }
  }

  listed = all(wanted, layout).filter(carry => carry.first is not none)
  expect listed.size == met.size
  for carry in listed { expect carry.first == met.get(carry.loads) }
}

test "the sample's shortest and longest carries" {
  wanted = samples.nowruz()
  listed = all(wanted, Layout.new(wanted))
  expect listed[..3].map(carry => carry.loads) == [[9], [9, 5], [9, 5, 23]]
  expect listed.last() == Carry { loads: [9, 5, 23, 28, 11, 9, 9], first: nowruz(1500) }
}

// The plain version looks at every year.
fn plain_novel_years(calendar: Calendar, first: Int, until: Int) -> List<Int> {
  var years: List<Int> = [first], seen = [[false; 10]; 2]
  for year in first + 1..until {
    is_leap = calendar.leap_places.has(year % calendar.cycle)
    edit is_seen = seen[Int(is_leap)][trailing_zeros(year + 1)]
    if not is_seen { years.push(year) }
    is_seen = true
  }

  years
}

test "the years that may bring a new carry are those that a walk through them finds" (era: Era) {
  wanted = era.design()
  first = wanted.start.date.year
  expect novel_years(wanted.calendar, first, wanted.until)
    == plain_novel_years(wanted.calendar, first, wanted.until)
}

test "a lone leap year is found in a billion" {
  wanted = design.parse("month A 2 3\nleap 699999999\nstart 1-1-1\nuntil 999999999\nbeat 24h")
  longest = all(wanted, Layout.new(wanted)).last()
  expect longest == Carry { loads: [2, 0, 9, 9, 9, 9, 9, 9, 9, 9], first: nowruz(700_000_000) }
}
