import ./calendar { day, nowruz }
import ./samples { Outage }
import ./sculpture
import ./simulation { Event, Simulation }

// Runs the moving parts to the end, and returns when each ball has that kind of event.
fn times_of(take state: Simulation, is_wanted: fn(Event) -> Bool) -> List<Instant> {
  var times = List<Instant>()
  state.run(Int.max_value(), (current, event) => {
    if is_wanted(event) { times.push(current.now) }
  })

  times
}

fn drops(take state: Simulation) -> List<Instant> {
  times_of(state, event => event is :dropped(_, _))
}

test "the lift catches up when the moving parts first drop a ball as they do with no stop" (
  outage: Outage,
) {
  (built, stop) = outage.build_to_run() else return
  beats = samples.every_beat(built.design)
  done = beats.find(stop.reading) else panic("a reading is a beat")
  on_time = drops(Simulation.new(built, built.design.start)).split_off(done)
  after_stop = drops(Simulation.after_stop(built, stop))
  var delayed = 0
  while delayed < on_time.size and after_stop.get(delayed) != on_time[delayed] { delayed += 1 }

  overdue = beats.count(beat => stop.reading < beat <= stop.moment)
  ahead = beats.count(beat => stop.moment < beat <= stop.reading)
  expect catch_up(built, stop) == CatchUp {
    offset: if ahead > 0 { :ahead(ahead) } else { :overdue(overdue) },
    delayed,
    caught_up: on_time.get(delayed),
  }
}

test "by hand, it's switched on when the moving parts next take a ball with no stop" (
  outage: Outage,
) {
  (built, stop) = outage.build() else return
  pickups = times_of(Simulation.new(built, built.design.start), event => event is :picked_up(_))
  taken = pickups.count(time => time < stop.moment)
  setting = hand_setting(built, stop)
  expect setting.reading == samples.every_beat(built.design)[taken]
  expect setting.switch_on == pickups.get(taken)
}

test "a lift with no time to spare never catches up, however long the calendar is" {
  // A carry holds the next ball for 3s past its beat, and the lift only saves 3s on the other.
  built = sculpture.accept(
    design.parse(
      "month A 2\nstart 1-1-1\nuntil 999999999\nbeat 12h\nlift 43197s\nchute 125ms\nramp 1s\ntip 3500ms"
    )
  )
  start = built.design.start
  expect catch_up(built, Stop.new(built, start, Instant { ..start, time: day - 1 }))
    == CatchUp { offset: :overdue(1), delayed: 4 * 999_999_998, caught_up: none }
}

// After the new decade's carry, the lift is held until 176s, and then takes the ball for 00:01.
test "by hand, it's turned back if the reading's own ball would still be held" {
  built = sculpture.accept(samples.nowruz_with_wide_gap(lift: "1s"))
  midnight = Instant { date: nowruz(1410), time: 0 }
  stop =
    Stop.new(built, Instant { ..midnight, time: 60_000 }, Instant { ..midnight, time: 176_000 })
  expect hand_setting(built, stop)
    == HandSetting { set_at: stop.moment, reading: midnight, switch_on: stop.moment }
}
