// A time when the lift was off. Only the lift stops: a carry finishes, and a ball in the lift rolls
// back to the front of the tray. So the sculpture is found as a jump to its reading leaves it.
import ./calendar { Instant, day }
import ./sculpture { Sculpture }

// The rails were found at `reading`, and the lift is switched on at `moment`.
pub data Stop { reading: Instant, moment: Instant }

// Whether the reading is a beat that another follows, and the moment is in the calendar. Either may
// come first.
pub spec fn Stop.suits(self, sculpture: Sculpture) -> Bool {
  sculpture.design.runs_on_from(@reading) and sculpture.has_moment(@moment)
}

// Returns whether the rails show a date that's still to come. They then have to be set by hand.
pub fn Stop.shows_a_later_date(self) -> Bool { @reading.date > @moment.date }

pub data NotABeat {}

pub fn Stop.new(sculpture: Sculpture, reading: Instant, moment: Instant) -> Stop {
  proved require sculpture.has_moment(moment), 0 <= reading.time < day
  claim if succeeds {
    result == Stop { reading, moment } and result.suits(sculpture)
  }

  claim fails == not sculpture.design.runs_on_from(reading)

  design = sculpture.design
  is_beat = design.calendar.has(reading.date) and reading.time % design.timing.beat == 0
  if not is_beat or reading < design.start or reading.date.year >= design.until { fail NotABeat {} }

  Stop { reading, moment }
}
