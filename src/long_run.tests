import ./calendar { nowruz }
import ./samples { Outage, Sketch, Speeds }
import ./sculpture
import ./simulation { Controls, Fault, pose, starting }
import ./stop { Stop }

// The plain version is `Simulation.run`, which follows every event.
fn compare_with_every_event(start: Simulation, duration: Int) -> Fault? {
  var plain = copy start, plain_fault: Fault? = none
  plain.run(duration, (_, _) => {}) catch fault { plain_fault = fault }
  var fast = copy start, fast_fault: Fault? = none
  run(edit fast, duration, (_, _) => {}) catch fault { fast_fault = fault }

  expect fast_fault == plain_fault
  expect (fast.now, fast.machine, pose(fast)) == (plain.now, plain.machine, pose(plain))
  expect fast.overdue_balls() == plain.overdue_balls()
  fast_fault
}

test "a long run ends as it does event by event, whatever is switched off or taken out" (
  sketch: Sketch,
  speeds: Speeds,
  controls: Controls,
  spare: u8,
  taken: u8,
  days: u8,
  time: u16,
) {
  accepted = sculpture.accept(sketch.design_with(speeds)) catch _ { return }
  built = sculpture.with_extra_balls(accepted, Int(spare) % 4)
  var state = Simulation.new(built, built.design.start)
  state.run_as_planned(Int(taken) * 100_000)
  state.switch_to(controls)
  state.take_out(min(Int(taken) % 4, state.machine.tray.size))
  _ = compare_with_every_event(state, days * day + time * 1500)
}

test "a long run that begins after a stop ends as it does event by event" (
  outage: Outage,
  controls: Controls,
  taken: u8,
  days: u8,
  time: u16,
) {
  (built, stop) = outage.build_to_run() else return
  var state = Simulation.after_stop(built, stop)
  _ = compare_with_every_event(state, days * day + time * 1500)
  state.switch_to(controls)
  state.take_out(min(Int(taken) % 4, state.machine.tray.size))
  _ = compare_with_every_event(state, days * day + time * 1500)
}

const short_years = "month A 3\nmonth B 2 4\nleap 3\ncycle 4\nstart 61-1-2\nuntil 130\nbeat 6h\n"

test "a run can end just before, at or after a midnight" {
  state = starting(short_years)
  expect compare_with_every_event(state, each(1, 2, 3, 100, 377, 378, 379) * day + each(-2..=1))
    is none
}

test "a collision is found in a carry that only comes after decades" {
  state = starting("{short_years}gap 15m\nballs 50", Controls { holds_lift: false })
  expect compare_with_every_event(state, Int.max_value()) is some(:unfinished_carry(_))
}

test "a shortage is found on a day that only comes after decades" {
  var state = starting(short_years, Controls { holds_lift: each(true, false) })
  state.take_out(each(1..5))
  expect compare_with_every_event(state, Int.max_value()) == :empty_lift
}

// The chute is so slow that the lower rails' balls get home first, without touching the others.
test "without the gates, balls may come home in another order" {
  text = "{short_years}gap 1ms\nchute 1m"
  var gated = starting(text), ungated = starting(text, Controls { uses_gates: false })
  expect compare_with_every_event(ungated, 100 * day) is none
  run(edit gated, 100 * day, (_, _) => {})
  run(edit ungated, 100 * day, (_, _) => {})
  expect gated.machine.tray != ungated.machine.tray
}

test "a century of the sample only has a few days that are followed event by event" {
  var state = starting(samples.nowruz_text), days = Set<Date>()
  run(edit state, 34_000 * day, (current, _) => days.add(current.now.date))
  expect days.size == 2
  var jumped = Simulation.new(state.sculpture, state.now)
  jumped.run_as_planned(0)
  expect state.machine == jumped.machine
}

test "after a stop, a long run only follows the days that it takes to catch up, and the last" {
  built = sculpture.accept(samples.nowruz())
  moment = Instant { date: Date { year: 1405, month: 11, day: 19 }, time: 0 }
  var state = Simulation.after_stop(built, Stop.new(built, built.design.start, moment))
  var days = Set<Date>()
  run(edit state, 34_000 * day, (current, _) => days.add(current.now.date))
  expect days.size == 9
  var jumped = Simulation.new(built, state.now)
  jumped.run_as_planned(0)
  expect state.machine == jumped.machine
}

// It ends before this leap year does, since that carry has a fault with no holds.
test "after a wait, a long run only follows the first day and the last" {
  built = sculpture.accept(samples.nowruz())
  reading = Instant { date: nowruz(1498), time: each(600_000, day - 60_000) }
  var state = Simulation.after_stop(built, Stop { reading, moment: Instant { ..reading, time: 0 } })
  state.switch_to(Controls { holds_lift: each(true, false) })
  var days = Set<Date>()
  run(edit state, 320 * day, (current, _) => days.add(current.now.date))
  expect days.keys() == [reading.date, state.now.date]
  var jumped = Simulation.new(built, state.now)
  jumped.run_as_planned(0)
  expect state.machine == jumped.machine
}
