import ./samples { Sketch }

test "the months' carries are those that a walk through every beat meets" (sketch: Sketch) {
  wanted = sketch.design()
  layout = Layout.new(wanted)
  beats = samples.every_beat(wanted)
  var met = Map<List<Int>, Date>()
  for at in 1..beats.size {
    before = layout.counts_at(beats[at - 1])
    after = layout.counts_at(beats[at])
    var depth = 0
    while after[depth] == 0 { depth += 1 }
    if depth > layout.day_rail { _ = met.get_or_insert(before[..depth], beats[at].date) }
  }

  listed = all(wanted, layout).filter(carry => carry.first is not none)
  expect listed.size == met.size
  for carry in listed { expect carry.first == met.get(carry.loads) }
}

test "the sample's shortest and longest carries" {
  wanted = samples.nowruz()
  listed = all(wanted, Layout.new(wanted))
  expect listed[..3].map(carry => carry.loads) == [[9], [9, 5], [9, 5, 23]]
  expect listed.last() == Carry { loads: [9, 5, 23, 28, 11, 9, 9], first: nowruz(1500) }
}
