// How a simulation sets out: the rails have settled at a beat, and the lift is waiting at the tray.
// All that a stop changes is the time just then, and how long the lift has to wait.
import ./calendar { Instant }
import ./schedule { Timing }
import ./sculpture { Sculpture }
import ./stop { Stop }
import ./timetable

pub type Lead = Int where it > 0

// How the rails stand against the time. Only a stop makes them anything but even.
pub type Standing =
  | even
  | behind           // the lift's next ball, or else its last, is delayed by the stop
  | ahead(by: Lead)  // the time has that long to go to reach their reading, later the same day

// The rails show `shown`, and the time is `now`. The next ball's beat is at `due`, and the lift
// leaves the tray at `pickup`. Those two are counted from `now`, or from `shown` if that's later.
pub data Outset { shown: Instant, now: Instant, standing: Standing, due: i128, pickup: Int }

// Sets out from a beat's own time, to drop the next ball on its beat.
pub fn Outset.on_beat(timing: Timing, beat: Instant) -> Outset {
  Outset {
    shown: beat,
    now: beat,
    standing: :even,
    due: timing.beat,
    pickup: timing.beat - timing.lift,
  }
}

// The lift leaves as soon as it's switched on, but no sooner than it would with no stop.
pub fn Outset.after_stop(sculpture: Sculpture, stop: Stop) -> Outset {
  calendar = sculpture.design.calendar
  switched_on = calendar.time_number(stop.moment)
  shown = calendar.time_number(stop.reading)
  counted_from = max(switched_on, shown)
  planned_pickup = timetable.next_pickup(sculpture, stop.reading) - counted_from
  standing: Standing = if shown > switched_on {
    :ahead(Lead(shown - switched_on))
  } else if planned_pickup < 0 {
    :behind
  } else {
    :even
  }

  Outset {
    shown: stop.reading,
    now: stop.moment,
    standing,
    due: shown + sculpture.design.timing.beat - counted_from,
    pickup: Int(max(planned_pickup, 0)),
  }
}
