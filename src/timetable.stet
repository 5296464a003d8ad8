// When each ball is dropped if the lift is never stopped, found without running the moving parts.
// A ball is named by its beat, and times are the calendar's `time_number`s.
import ./calendar { Instant, day }
import ./design { Design }
import ./schedule { Schedule }
import ./sculpture { Sculpture }

// Returns when the lift drops the ball that follows `shown`.
pub fn next_drop(sculpture: Sculpture, shown: Instant) -> i128 {
  design = sculpture.design
  design.calendar.time_number(shown) + design.timing.beat + lateness_after(sculpture, shown)
}

// Returns when the lift takes that ball from the tray.
pub fn next_pickup(sculpture: Sculpture, shown: Instant) -> i128 {
  next_drop(sculpture, shown) - sculpture.design.timing.lift
}

// Returns when the rails come to rest at `shown`. They already show the start.
pub fn settling(sculpture: Sculpture, shown: Instant) -> i128 {
  design = sculpture.design
  if shown == design.start { return design.calendar.time_number(shown) }
  before = previous_beat(design, shown)
  next_drop(sculpture, before) + next_carry(sculpture, before).finish
}

// A round's first ball is on time, and the lift makes up for its carry with each of the others.
fn lateness_after(sculpture: Sculpture, shown: Instant) -> Int {
  design = sculpture.design
  timing = design.timing
  others = shown.time / timing.beat % sculpture.layout.beats_in_round()
  first = Instant { ..shown, time: shown.time - others * timing.beat }
  if first <= design.start { return 0 }
  held = next_carry(sculpture, previous_beat(design, first)).next_drop - timing.beat
  max(held - others * (timing.beat - timing.pace()), 0)
}

// Returns the schedule of the ball that follows `shown`.
fn next_carry(sculpture: Sculpture, shown: Instant) -> Schedule {
  layout = sculpture.layout
  month_length = sculpture.design.calendar.month_length(shown.date.year, shown.date.month)
  counts = layout.counts_at(shown)
  var depth = 0
  while counts[depth] >= layout.capacity(depth, month_length) { depth += 1 }
  sculpture.schedule(counts[..depth])
}

fn previous_beat(design: Design, beat: Instant) -> Instant {
  if beat.time > 0 {
    return Instant { ..beat, time: beat.time - design.timing.beat }
  }

  Instant { date: design.calendar.day_before(beat.date), time: day - design.timing.beat }
}
