// Runs a simulation for days or years. It passes over the days whose rounds have all been rehearsed
// and that have a ball to spare, and follows every other day event by event. So a fault is always
// met by the moving parts themselves.
import ./calendar { Date, Instant, dates_compare_as_numbers, day, later_years, max_year }
import ./jump { Shuffles }
import ./machine { Ball, Machine }
import ./model
import ./rehearsal { Rehearsal, least_supply }
import ./sculpture { Sculpture }
import ./simulation { Event, Fault, Simulation, is_untouched }
import ./supply

// The days `from..end`, which are being passed over. `machine` is at the beat before them.
pub data Stretch { machine: Machine, from: Date, end: Date }

pub type Progress = event(Event) | stretch(read Stretch, read Rehearsal)

// Leaves `state` as `Simulation.run` does, and fails with the same Fault. It reports a stretch just
// before it passes over it, in place of its events.
pub fn run<E>(edit state: Simulation, duration: Int, report: fn(Simulation, Progress) fails E) {
  proved require state.is_in_step()

  // With nothing switched off or taken out, there's no fault on any day.
  claim if (old state).is_as_planned() { not fails Fault and state.is_as_planned() }

  // Whatever is switched off, settled rails show the date, and no ball is lost or doubled.
  claim if succeeds { state.shows_the_date() }
  claim if not (old state).is_behind() { not state.is_behind() }
  claim every number: Ball { state.copies_of(number) == (old state).copies_of(number) }

  // Rails that are ahead stand still, until the time reaches them.
  claim state.is_ahead() == ((old state).is_ahead() and duration < (old state).ahead_by())
  claim if state.is_ahead() { state.machine == old state.machine }

  // Short of the last Nowruz, it lasts just as long as was asked.
  spec wanted = (old state).sculpture.design
  spec goal = wanted.calendar.time_before(old state.now) + duration
  claim if succeeds and state.now.date < wanted.last_nowruz() {
    wanted.calendar.time_before(state.now) == goal
  }

  tonight = day - 1 - state.now.time
  end = first_day_left_over(state, duration - tonight)
  if end <= state.sculpture.design.calendar.day_after(state.now.date) {
    return follow(edit state, duration, report)
  }

  // Any wait is over by tonight, and the run goes on past that.
  prove state.ahead_by() <= tonight <= duration

  // From here on, the simulation only pauses in a day's last millisecond.
  follow(edit state, tonight, report)
  var left = duration - tonight
  rehearsed = rehearsal.rehearse(state, end)
  spec rehearsed_on = state.now.date
  var shuffles = Shuffles.new(state.sculpture)
  while state.now.date < rehearsed.covers and left >= day {
    invariant identical(state.sculpture, old state.sculpture)
    invariant shuffles.suit(state.sculpture) and rehearsed_on <= state.now.date

    // Each turn begins in a day's last millisecond, with any wait behind it.
    invariant state.is_in_step() and state.now.time == day - 1 and not state.is_ahead()
    invariant state.now.date >= wanted.last_nowruz()
      or wanted.calendar.time_before(state.now) + left == goal
    invariant if (old state).is_as_planned() { state.is_as_planned() }
    invariant if not (old state).is_behind() { not state.is_behind() }
    invariant every number: Ball { state.copies_of(number) == (old state).copies_of(number) }

    if next_stretch(state, rehearsed.covers) is some(stretch) {
      report(state, :stretch(stretch, rehearsed))
      left -= day * pass_over(edit state, edit shuffles, stretch, proof_only(rehearsed))
    }

    if left >= day {
      follow(edit state, day, report)
      left -= day
    }
  }

  follow(edit state, left, report)
}

fn follow<E>(edit state: Simulation, duration: Int, report: fn(Simulation, Progress) fails E) {
  state.run(duration, (current, event) => report(current, :event(event)))
}

// Returns the first day after today that isn't wholly within that long after tonight. The last
// Nowruz is never whole, since the lift stops on it.
fn first_day_left_over(state: Simulation, duration: Int) -> Date {
  spec wanted = state.sculpture.design
  claim if duration >= day { result <= wanted.last_nowruz() } by {
    dates_compare_as_numbers(wanted.calendar, wanted.last_nowruz(), result)
  }

  claim if duration >= day {
    wanted.calendar.has(result)
      and wanted.calendar.days_before(result) == min(
        wanted.calendar.days_before(state.now.date) + 1 + duration / day,
        wanted.calendar.days_before_year(wanted.until),
      )
  }

  design = state.sculpture.design
  calendar = design.calendar
  if duration < day { return state.now.date }
  number = calendar.day_number(state.now.date) + 1 + duration / day
  proof later_years(calendar, design.until, max_year + 1)
  proof later_years(calendar, state.now.date.year, state.now.date.year)
  calendar.date_of(min(number, calendar.day_number(design.last_nowruz())))
}

// Whether the rails leave a round's worth of balls, from that day until the stretch is over.
spec fn Stretch.has_balls_to_spare(self, sculpture: Sculpture, today: Date) -> Bool {
  every beat: Instant {
    if sculpture.design.runs_on_from(beat) and today <= beat.date < @end {
      sculpture.layout.balls_held(beat) + least_supply <= @machine.model(sculpture).ball_count()
    }
  }
}

spec fn closing_beat_of(sculpture: Sculpture, date: Date) -> Instant {
  Instant { date, time: day - sculpture.design.timing.beat }
}

spec fn Stretch.begins_tonight(self, state: Simulation) -> Bool {
  tonight = closing_beat_of(state.sculpture, state.now.date)
  state.sculpture.design.runs_on_from(tonight) and @machine.shows(state.sculpture, tonight)
}

// Returns the days from tomorrow on that can be passed over, up to `limit`.
fn next_stretch(state: Simulation, limit: Date) -> Stretch? {
  proved require state.is_in_step(), state.now.time == day - 1
  claim if result is some(stretch) {
    state.now.date < stretch.from < stretch.end <= limit
      and stretch.from == state.sculpture.design.calendar.day_after(state.now.date)
      and stretch.has_balls_to_spare(state.sculpture, state.now.date)
      and stretch.begins_tonight(state)
      and (not state.is_as_planned() or is_untouched(state, stretch.machine))
      and every number: Ball { stretch.machine.copies_of(number) == state.copies_of(number) }
  }

  machine = try state.machine_before_drop()
  design = state.sculpture.design

  // Tonight's carry also needs its spare ball, so the search includes today.
  balls = machine.tray.size + machine.rails.sum(rail => rail.size)
  too_full = balls - least_supply + 1
  tight = supply.first_day_holding(design, state.sculpture.layout, state.now.date, too_full)
  from = design.calendar.day_after(state.now.date)
  end = min(tight else limit, limit)
  if from < end { Stretch { machine, from, end } } else { none }
}

// Jumps to the stretch's last millisecond, and returns how many days it has.
fn pass_over(
  edit state: Simulation,
  edit shuffles: Shuffles,
  stretch: Stretch,
  rehearsed: ProofOnly<Rehearsal>,
) -> Int {
  proved require shuffles.suit(state.sculpture), state.is_in_step(), stretch.begins_tonight(state)
  proved require stretch.end <= state.sculpture.design.last_nowruz()

  // A day is only passed over if it has a ball to spare, and each of its rounds was rehearsed.
  proved require stretch.has_balls_to_spare(state.sculpture, state.now.date)
  proved require rehearsed.has_rounds_from(state.sculpture, state.now.date)
  proved require state.now.date < stretch.from < stretch.end <= rehearsed.covers
  spec calendar = (old state).sculpture.design.calendar
  claim result == calendar.days_before(stretch.end) - calendar.days_before(stretch.from)
  claim if old state.now.time == day - 1
      and stretch.from == calendar.day_after(old state.now.date) {
    calendar.time_before(state.now) == calendar.time_before(old state.now) + day * result
  }

  claim state.is_in_step()
    and state.now == Instant { date: calendar.day_before(stretch.end), time: day - 1 }
  claim state.now.date >= old state.now.date and state.standing == :even
  claim if is_untouched(old state, stretch.machine) { state.is_as_planned() }
  claim every number: Ball { state.copies_of(number) == stretch.machine.copies_of(number) }
  claim shuffles.suit(state.sculpture) and identical(state.sculpture, old state.sculpture)

  design = state.sculpture.design
  days = design.calendar.day_number(stretch.end) - design.calendar.day_number(stretch.from)
  closing = design.closing_beat(design.calendar.day_before(stretch.end))
  var machine = stretch.machine
  spec tonight = closing_beat_of(state.sculpture, state.now.date)
  prove design.spans(tonight, closing) and design.runs_on_from(closing)
  proof model.stepping_gets_there(state.sculpture, machine.model(state.sculpture), tonight, closing)
  prove jump.can_step(state.sculpture, machine, tonight, closing)
  shuffles.jump(state.sculpture, edit machine, design.closing_beat(state.now.date), closing)
  state.resume(machine, closing)
  state.run_as_planned(design.timing.beat - 1)
  proof dates_compare_as_numbers(calendar, state.now.date, closing.date)
  days
}
