// When each ball is dropped if the lift is never stopped, found without running the moving parts.
// A ball is named by its beat, and times are the calendar's `time_number`s.
part proofs/timetable

import ./calendar { Instant, day }
import ./design { Design }
import ./schedule { Schedule }
import ./sculpture { Sculpture, lift_catches_up }

spec fn has_next(sculpture: Sculpture, shown: Instant) -> Bool {
  sculpture.keeps_time() and sculpture.design.runs_on_from(shown)
}

// When the lift drops the ball that follows `shown`, by going through every ball from the start.
pub spec fn drop_after(sculpture: Sculpture, shown: Instant) -> Int {
  require sculpture.design.has_beat(shown)

  design = sculpture.design
  design.calendar.time_before(shown) + design.timing.beat + sculpture.lateness(shown)
}

// Returns when the lift drops the ball that follows `shown`.
pub fn next_drop(sculpture: Sculpture, shown: Instant) -> i128 {
  claim if has_next(sculpture, shown) { result == drop_after(sculpture, shown) }

  design = sculpture.design
  design.calendar.time_number(shown) + design.timing.beat + lateness_after(sculpture, shown)
}

// Returns when the lift takes that ball from the tray.
pub fn next_pickup(sculpture: Sculpture, shown: Instant) -> i128 {
  claim if has_next(sculpture, shown) {
    result == drop_after(sculpture, shown) - sculpture.design.timing.lift
  }

  next_drop(sculpture, shown) - sculpture.design.timing.lift
}

// A ball that tips a rail or changes the date is on time, so this only goes back one round.
fn lateness_after(sculpture: Sculpture, shown: Instant) -> Int {
  claim if has_next(sculpture, shown) { result == sculpture.lateness(shown) }

  design = sculpture.design
  beat = design.timing.beat
  tips_a_rail = not next_carry(sculpture, shown).gates.is_empty()
  proof if has_next(sculpture, shown) { lift_catches_up(sculpture, shown) }
  if shown == design.start or tips_a_rail or shown.time + beat == day { return 0 }
  before = previous_beat(design, shown)
  max(lateness_after(sculpture, before) + next_carry(sculpture, before).next_drop - beat, 0)
}

// Returns the schedule of the ball that follows `shown`.
fn next_carry(sculpture: Sculpture, shown: Instant) -> Schedule {
  claim if sculpture.design.runs_on_from(shown) {
    loads = sculpture.layout.tipped_after(sculpture.design.calendar, shown)
    sculpture.schedule(loads) returns _ and result == sculpture.schedule(loads)
  }

  sculpture.schedule(sculpture.layout.loads_after(sculpture.design.calendar, shown))
}

fn previous_beat(design: Design, beat: Instant) -> Instant {
  claim if design.has_beat(beat) and design.start < beat { result == design.beat_before(beat) }

  if beat.time > 0 {
    return Instant { ..beat, time: beat.time - design.timing.beat }
  }

  design.closing_beat(design.calendar.day_before(beat.date))
}
