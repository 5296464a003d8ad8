// Runs a simulation for days or years. It passes over the days whose rounds have all been rehearsed
// and that have a ball to spare, and follows every other day event by event. So a fault is always
// met by the moving parts themselves.
import ./calendar { Date, Instant, day, nowruz }
import ./jump { Shuffles }
import ./rehearsal { least_supply }
import ./simulation { Event, Simulation }
import ./supply

// Leaves `state` as `Simulation.run` does, and fails with the same Fault. It doesn't call
// `on_event` on the days that it passes over.
pub fn run<E>(edit state: Simulation, duration: Int, on_event: fn(Simulation, Event) fails E) {
  tonight = day - 1 - state.now.time
  end = first_day_left_over(state, duration - tonight)
  if end <= state.sculpture.design.calendar.day_after(state.now.date) {
    return state.run(duration, on_event)
  }

  // From here on, the simulation only pauses in a day's last millisecond.
  state.run(tonight, on_event)
  rehearsed = rehearsal.rehearse(state, end)
  var left = duration - tonight, shuffles = Shuffles.new(state.sculpture)
  while state.now.date < rehearsed.covers and left >= day {
    left -= day * pass_over(edit state, edit shuffles, rehearsed.covers)
    if left >= day {
      state.run(day, on_event)
      left -= day
    }
  }

  state.run(left, on_event)
}

// Returns the first day after today that isn't wholly within that long after tonight. The last
// Nowruz is never whole, since the lift stops on it.
fn first_day_left_over(state: Simulation, duration: Int) -> Date {
  design = state.sculpture.design
  calendar = design.calendar
  if duration < day { return state.now.date }
  number = calendar.day_number(state.now.date) + 1 + duration / day
  calendar.date_of(min(number, calendar.day_number(nowruz(design.until))))
}

// Passes over as many of the days before `limit` as it can, and returns how many.
fn pass_over(edit state: Simulation, edit shuffles: Shuffles, limit: Date) -> Int {
  var machine = state.machine_before_drop() else return 0
  design = state.sculpture.design
  calendar = design.calendar
  today = state.now.date

  // Tonight's carry also needs its spare ball, so the search includes today.
  balls = machine.tray.size + machine.rails.sum(rail => rail.size)
  too_full = balls - least_supply + 1
  tight = supply.first_day_holding(design, state.sculpture.layout, today, too_full)
  stop = min(tight else limit, limit)
  days = calendar.day_number(stop) - calendar.day_number(today) - 1
  if days <= 0 { return 0 }

  beat = design.timing.beat
  last_beat = Instant { date: calendar.day_before(stop), time: day - beat }
  shuffles.jump(state.sculpture, edit machine, Instant { ..last_beat, date: today }, last_beat)
  state.resume(machine, last_beat)
  state.run_as_planned(beat - 1)
  days
}
