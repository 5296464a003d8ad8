import ./calendar { Date, nowruz }
import ./design
import ./samples { Outage, Sketch, Speeds }
import ./sculpture

fn Simulation.pass(edit self, duration: Int) {
  @run(duration, (_, _) => {})
}

fn Simulation.every_ball(self) -> List<Ball> {
  moving = @motions.filter_map(motion => match motion.activity {
    :lifting(ball) | :rolling(ball, _) | :tipping(ball, _) | :falling(ball, _) => some(ball)
    else => none
  })

  (@machine.tray + @machine.rails.flat_map(rail => rail) + moving).sorted()
}

// The motions, with their times counted from now.
pub fn pose(state: Simulation) -> List<(Activity, Int, Int)> {
  state.motions.map(
    motion => (motion.activity, motion.begins - state.clock, motion.ends - state.clock)
  )
}

// Returns the sculpture of that design's text, at its start.
pub fn starting(text: Str, controls: Controls = Controls {}) -> Simulation {
  built = sculpture.accept(design.parse(text))
  var state = Simulation.new(built, built.design.start)
  state.switch_to(controls)
  state
}

test "an accepted design runs to its end without a fault, in step with the plain machine" (
  sketch: Sketch,
  speeds: Speeds,
) {
  built = sculpture.accept(sketch.design_with(speeds)) catch _ { return }
  beats = samples.every_beat(built.design)
  var simulation = Simulation.new(built, built.design.start)
  var stepped = Machine.new(built), dropped = 0
  all_balls = simulation.every_ball()
  simulation.run(Int.max_value(), (state, event) => {
    if event is :dropped(ball, late_by) {
      // The last carry has finished, and has left each ball where the plain machine has it.
      expect Machine { ..state.machine, tray: [ball] + state.machine.tray } == stepped
      expect state.machine.reading(built) == beats[dropped]
      stepped.step(built, 1)
      dropped += 1
      expect state.now == Instant { ..beats[dropped], time: beats[dropped].time + Int(late_by) }
    }

    if event is :gate_opened(_, _) { expect state.every_ball() == all_balls }
    if not state.is_rolling() { expect state.machine.reading(built).date == state.now.date }
  })

  expect dropped == beats.size - 1 and simulation.machine == stepped
}

test "a chosen moment is the same by jumping as by running from the start" (
  sketch: Sketch,
  speeds: Speeds,
  waits: [u16; 4],
) {
  built = sculpture.accept(sketch.design_with(speeds)) catch _ { return }
  beat = built.design.timing.beat
  var running = Simulation.new(built, built.design.start)
  for wait in waits {
    // This ends in the first two beats of a day, when the long carries are under way.
    running.pass(day * (1 + Int(wait) % 7) - running.now.time + Int(wait) % 480 * (beat / 240))
    var jumped = Simulation.new(built, running.now)
    jumped.pass(0)
    expect (jumped.now, jumped.machine, pose(jumped))
      == (running.now, running.machine, pose(running))

    expect jumped.reading() == running.reading()
    if not jumped.is_rolling() and jumped.overdue_balls() == 0 and not jumped.is_complete() {
      expect jumped.machine.reading(built)
        == Instant { ..jumped.now, time: jumped.now.time / beat * beat }
    }
  }
}

test "a moment near any beat of the first days is the same by jumping as by running" (
  sketch: Sketch,
  speeds: Speeds,
  waits: [u8; 30],
) {
  built = sculpture.accept(sketch.design_with(speeds)) catch _ { return }
  beat = built.design.timing.beat
  var running = Simulation.new(built, built.design.start)
  for wait in waits {
    running.pass(Int(wait) / 16 * (beat / 4) + Int(wait) % 4)
    var jumped = Simulation.new(built, running.now)
    jumped.pass(0)
    expect (jumped.machine, pose(jumped), jumped.reading())
      == (running.machine, pose(running), running.reading())
  }
}

test "a design that's one ball short runs empty where its rejection says" (
  sketch: Sketch,
  speeds: Speeds,
) {
  accepted = sculpture.accept(sketch.design_with(speeds)) catch _ { return }
  if accepted.balls == 1 { return }
  built = sculpture.with_extra_balls(accepted, -1)
  var simulation = Simulation.new(built, built.design.start), dropped = 0
  expect simulation.run(Int.max_value(), (_, event) => {
    if event is :dropped(_, _) { dropped += 1 }
  }) fails :empty_lift

  shown = samples.every_beat(built.design)[dropped]

  _ = sculpture.accept(design.Design { ..built.design, balls: built.balls }) catch rejection {
    expect rejection == :runs_empty(shown, built.balls, built.balls + 1)
    return
  }

  expect false
}

test "whatever is switched off or taken out, rails that are at rest show the date" (
  sketch: Sketch,
  speeds: Speeds,
  controls: Controls,
  taken: u8,
) {
  built = sculpture.accept(sketch.design_with(speeds)) catch _ { return }
  var simulation = Simulation.new(built, built.design.start)
  simulation.switch_to(controls)
  simulation.take_out(min(Int(taken) % 4, simulation.machine.tray.size))
  simulation.pass(30 * day) catch _ {}  // A fault is expected, and the drawing is of that moment.
  if simulation.reading() is some(reading) { expect reading.shown.date == simulation.now.date }
}

test "after a stop, the lift has no fault, and leaves each ball where the plain machine has it" (
  outage: Outage,
) {
  (built, stop) = outage.build_to_run() else return
  calendar = built.design.calendar
  beats = samples.every_beat(built.design)
  var dropped = beats.find(stop.reading) else panic("a reading is a beat")
  var simulation = Simulation.after_stop(built, stop), stepped = Machine.new(built)
  stepped.step(built, dropped)
  simulation.run(Int.max_value(), (state, event) => {
    if event is :dropped(ball, late_by) {
      expect Machine { ..state.machine, tray: [ball] + state.machine.tray } == stepped
      stepped.step(built, 1)
      dropped += 1
      expect calendar.time_number(state.now) == calendar.time_number(beats[dropped]) + late_by
    }

    expect state.now >= stop.reading
    if not state.is_rolling() { expect state.reading()?.shown == beats[dropped] }
    expect state.overdue_balls() == beats.partition_point(beat => beat <= state.now) - 1 - dropped
  })

  expect simulation.now == Instant { date: nowruz(built.design.until), time: day - 1 }
}

test "once it has caught up, it moves just as it would with no stop, and never sooner" (
  outage: Outage,
  waits: [u8; 30],
) {
  (built, stop) = outage.build_to_run() else return
  var stopped = Simulation.after_stop(built, stop), unstopped = Simulation.new(built, stop.moment)
  beats = samples.every_beat(built.design)
  found = beats.partition_point(beat => beat <= stop.reading)
  var has_caught_up = false
  for wait in waits {
    duration = Int(wait) * built.design.timing.beat / 16
    var drops = List<(Ball, Instant, i128)>()
    unstopped.run(duration, (state, event) => {
      if event is :dropped(ball, late_by) { drops.push((ball, state.now, late_by)) }
    })

    stopped.run(duration, (state, event) => {
      :dropped(ball, late_by) = event else return
      if drops.has((ball, state.now, late_by)) {
        has_caught_up = true
      } else {
        expect not has_caught_up
      }
    })

    expect stopped.is_ahead() == (stopped.now < stop.reading)

    // The balls up to the reading's are never overdue, even if they'd still be held with no stop.
    since_reading = beats.partition_point(beat => beat <= stopped.now) - found
    expect stopped.overdue_balls() >= min(unstopped.overdue_balls(), max(since_reading, 0))
    if has_caught_up {
      expect not stopped.is_behind()
      expect (stopped.now, stopped.machine, pose(stopped))
        == (unstopped.now, unstopped.machine, pose(unstopped))
    }
  }
}

// The new decade's carry finishes at 175s. With no stop, the lift is held until 176s.
test "switched on, the lift leaves at once, but no sooner than it would with no stop" {
  built = sculpture.accept(samples.nowruz_with_wide_gap(lift: "1s"))
  (moment, wait, is_behind) =
    each((175_000, 1000, false), (176_000, 0, false), (176_001, 0, true), (day - 1, 0, true))
  reading = Instant { date: nowruz(1410), time: 0 }
  simulation =
    Simulation.after_stop(built, Stop.new(built, reading, Instant { ..reading, time: moment }))
  expect pose(simulation) == [(:waiting, 0, wait)] and simulation.is_behind() == is_behind
}

// With no stop, the ball for 00:01 is held until 00:01:06.5.
test "a ball that the rails already have isn't overdue, though the plan would be holding it" {
  built = sculpture.accept(samples.nowruz())
  moment = Instant { date: nowruz(1410), time: 66_000 }
  reading = Instant { ..moment, time: each(60_000, 120_000) }
  stopped = Simulation.after_stop(built, Stop.new(built, reading, moment))
  expect Simulation.new(built, moment).overdue_balls() == 1
  expect stopped.overdue_balls() == 0 and stopped.reading()?.shown == reading
}

// This lift takes nearly a whole beat, so it leaves 5s after the reading's own time.
test "rails that are ahead stand still until the very millisecond of their reading" {
  built = sculpture.accept(design.parse("month A 1\nstart 1-1-1\nuntil 9\nbeat 12h\nlift 43195s"))
  reading = Instant { date: nowruz(5), time: 12 * calendar.hour }
  var simulation =
    Simulation.after_stop(built, Stop { reading, moment: Instant { ..reading, time: 0 } })
  simulation.switch_to(Controls { holds_lift: each(true, false) })
  found = copy simulation.machine
  var events = List<Event>()
  for duration in [0, 11 * calendar.hour, calendar.hour - 1] {
    simulation.run(duration, (_, event) => events.push(event))
    expect simulation.is_ahead() and simulation.reading()?.shown == reading
    expect events.is_empty() and simulation.machine == found
  }

  simulation.run(1, (_, event) => events.push(event))
  expect not simulation.is_ahead() and simulation.now == reading
  simulation.run(4999, (_, event) => events.push(event))
  expect events.is_empty()
  simulation.run(1, (_, event) => events.push(event))
  expect events == [:picked_up(found.tray[0])]
}

fn sample_at(date: Date) -> Simulation {
  require samples.persian_calendar().has(date)
  require Date { year: 1405, month: 10, day: 19 } < date <= nowruz(1500)

  Simulation.new(sculpture.accept(samples.nowruz()), Instant { date, time: 0 })
}

test "each carry takes as long as was planned" {
  built = sculpture.accept(samples.nowruz())
  for carry in built.carries {
    var simulation = sample_at(carry.first else continue), took = 0
    simulation.run(2 * calendar.minute, (state, event) => {
      if event is :carry_finished { took = state.now.time }
    })

    expect took == built.schedule(carry.loads).finish
  }
}

test "the lift holds one ball back for a new decade, and then catches up" {
  var simulation = sample_at(nowruz(1410)), lateness = List<i128>()
  simulation.run(3 * calendar.minute, (_, event) => {
    if event is :dropped(_, late_by) { lateness.push(late_by) }
  })

  expect lateness == [0, 6500, 0, 0]
}

test "without the gates, balls collide in the chute" {
  var simulation = sample_at(nowruz(1406))
  simulation.switch_to(Controls { uses_gates: false })
  expect simulation.pass(day) fails :collision(_, 1, _)
  expect simulation.now.time == 5000
}

test "without the lift's holds, a ball arrives during a long carry" {
  var simulation = sample_at(nowruz(1410))
  simulation.switch_to(Controls { holds_lift: false })
  expect simulation.pass(day) fails :unfinished_carry(_)
  expect simulation.now.time == calendar.minute
}

// The lift is quicker than its pace, since a ball needs longer to clear the first ramp.
test "without its holds, a late lift goes as fast as it can" {
  built = sculpture.accept(samples.nowruz_with_wide_gap(lift: "3s"))
  var simulation = Simulation.new(built, Instant { date: nowruz(1410), time: 177_000 })
  var drops = List<Int>()
  simulation.switch_to(Controls { holds_lift: false })
  simulation.run(10_000, (state, event) => {
    if event is :dropped(_, _) { drops.push(state.now.time) }
  })

  expect drops == [177_000, 180_000, 183_000]
}

// The top rail's only ball leaves at 2.5s, and the next rail's at 5s. They're then 2.5s apart, less
// the time that the first takes to pass a rail.
test "balls collide if they're a millisecond closer than the gap" {
  (chute, collides) = each(("1.8s", false), ("1.801s", true), ("3.199s", true), ("3.2s", false))
  built =
    sculpture.accept(design.parse("month A 2\nmonth B 2\nstart 1-1-2\nbeat 12h\nchute {chute}"))
  var simulation = Simulation.new(built, built.design.start)
  simulation.switch_to(Controls { uses_gates: false })
  if collides {
    expect simulation.pass(day + 5000) fails :collision(_, 1, _)
  } else {
    simulation.pass(day + 5000)
  }
}

test "balls are taken out from the back of the tray" {
  var simulation = sample_at(nowruz(1406))
  tray = copy simulation.machine.tray
  simulation.take_out(3)
  expect simulation.machine.tray == tray[..tray.size - 3]
}
