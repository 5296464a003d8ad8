// A time when the lift was off. Only the lift stops: a carry finishes, and a ball in the lift rolls
// back to the front of the tray. So the sculpture is found as a jump to its reading leaves it.
import ./calendar { Instant }
import ./sculpture { Sculpture }
import ./timetable

// The rails were found at `reading`, and the lift is switched on at `moment`.
pub data Stop { reading: Instant, moment: Instant }

pub type Refusal = not_a_beat | unsettled

pub fn Stop.new(sculpture: Sculpture, reading: Instant, moment: Instant) -> Stop {
  design = sculpture.design
  is_beat = design.calendar.has(reading.date) and reading.time % design.timing.beat == 0
  if not is_beat or reading < design.start or reading.date.year >= design.until {
    fail Refusal.not_a_beat
  }

  if design.calendar.time_number(moment) < timetable.settling(sculpture, reading) {
    fail Refusal.unsettled
  }

  Stop { reading, moment }
}
