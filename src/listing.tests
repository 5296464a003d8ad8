import ./samples { Outage, Sketch, Speeds }
import ./sculpture
import ./simulation { Controls, starting }

// The plain version follows every event, and words each one by itself.
fn compare_with_every_event(start: Simulation, duration: Int) {
  var plain = copy start, expected = ""
  plain.run(duration, (state, event) => expected.add(narration.event_line(state, event))) catch _ {}
  var fast = copy start, listed = List<u8>()
  run(edit fast, duration, lines => listed.extend(lines)) catch _ {}
  expect listed.utf8() == expected
}

test "a long run lists every event, whatever is switched off or taken out" (
  sketch: Sketch,
  speeds: Speeds,
  controls: Controls,
  spare: u8,
  taken: u8,
  days: u8,
) {
  accepted = sculpture.accept(sketch.design_with(speeds)) catch _ { return }
  built = sculpture.with_extra_balls(accepted, spare)
  var state = Simulation.new(built, built.design.start)
  state.switch_to(controls)
  state.take_out(min(Int(taken) % 4, state.machine.tray.size))
  compare_with_every_event(state, Int(days) % 64 * day)
}

test "a long run that begins after a stop lists every event" (outage: Outage, days: u8) {
  (built, stop) = outage.build_to_run() else return
  compare_with_every_event(Simulation.after_stop(built, stop), Int(days) % 64 * day)
}

test "a long run lists every event of the sample's new decade, when the lift is late" {
  built = sculpture.accept(samples.nowruz())
  eve = calendar.Instant { date: calendar.Date { year: 1409, month: 12, day: 28 }, time: 23 * hour }
  compare_with_every_event(Simulation.new(built, eve), 3 * day)
}

// These beats have each kind of stamp.
test "a long run lists every event, at any beat" {
  beat = each("5s", "20s", "27s", "2m", "15m", "1h", "24h")
  speeds = "lift 1s\nramp 20ms\ntip 20ms\ngap 20ms\nchute 20ms\ncam 1s"
  text = "month A 2\nmonth B 1\nstart 9-1-2 00:00\nuntil 20\nbeat {beat}\n{speeds}"
  var state = starting(text)
  state.run_as_planned(day - 1)
  compare_with_every_event(state, if beat == "5s" { day } else { 3 * day })
}

test "a long run lists every event, with long names, dates and numbers" {
  name = "اردی\u{200c}بهشت ".repeat(each(1, 2, 9))
  months = "month {name} 2\nmonth B 1\n".repeat(60)
  state = starting("{months}start 899999999-115-1\nuntil 999999999\nbeat 12h\nballs 10001")
  compare_with_every_event(state, 6000 * day / each(1, 400))
}
