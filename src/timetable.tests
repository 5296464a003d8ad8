import ./calendar { nowruz }
import ./samples { Outage }
import ./sculpture
import ./simulation { Simulation }

test "the moving parts keep to the timetable" (outage: Outage) {
  (built, _) = outage.build() else return
  calendar = built.design.calendar
  beats = samples.every_beat(built.design)
  var simulation = Simulation.new(built, built.design.start), dropped = 0, was_rolling = false
  simulation.run(40 * day, (state, event) => {
    now = calendar.time_number(state.now)
    if event is :picked_up(_) { expect now == next_pickup(built, beats[dropped]) }
    if event is :dropped(_, _) {
      expect now == next_drop(built, beats[dropped])
      dropped += 1
    }

    if was_rolling and not state.is_rolling() {
      before = beats[dropped - 1]
      expect now == next_drop(built, before) + next_carry(built, before).finish
    }

    was_rolling = state.is_rolling()
  })
}

test "the sample's lift is held after a new decade's carry" {
  built = sculpture.accept(samples.nowruz())
  midnight = Instant { date: nowruz(1410), time: 0 }
  began = built.design.calendar.time_number(midnight)
  expect next_carry(built, previous_beat(built.design, midnight)).finish == 65_800
  expect next_pickup(built, midnight) == began + 54_500
  expect next_drop(built, midnight) == began + 66_500
  expect next_drop(built, Instant { ..midnight, time: 60_000 }) == began + 120_000
}
