// The two ways to go on after a stop: letting the lift catch up, or setting the balls by hand.
import ./calendar { Instant, dates_compare_as_numbers }
import ./design { Design, beat_is_numbered }
import ./sculpture { Sculpture }
import ./stop { Stop }
import ./timetable
import ./workload { Workload }

// How many beats there are from the reading to the moment, or from the moment to a later reading.
pub type Offset = overdue(i128) | ahead(i128)

// `caught_up` is when a ball first drops just when it would have with no stop, if one does.
pub data CatchUp { offset: Offset, delayed: i128, caught_up: Instant? }

// `set_at` is when the rails are set to `reading`. `switch_on` is none if the lift has no more
// balls to drop.
pub data HandSetting { set_at: Instant, reading: Instant, switch_on: Instant? }

pub fn catch_up(sculpture: Sculpture, stop: Stop) -> CatchUp {
  proved require sculpture.keeps_time(), stop.suits(sculpture), not stop.shows_a_later_date()

  design = sculpture.design
  workload = Workload.new(sculpture)
  first_drop = design.calendar.time_number(stop.moment) + design.timing.lift
  done = workload.up_to(sculpture, stop.reading)

  // A delayed ball is past its beat, so the lift goes at full speed. With no stop it can't go any
  // faster, so once it has drawn level it stays so.
  last_delayed = first_reading(design, stop.reading, design.last_beat(), shown => {
    first_drop + workload.up_to(sculpture, shown) - done <= timetable.next_drop(sculpture, shown)
  })

  CatchUp {
    offset: if stop.moment < stop.reading {
      :ahead(beats_from(design, stop.moment, stop.reading))
    } else {
      :overdue(beats_from(design, stop.reading, min(stop.moment, design.last_beat())))
    },
    delayed: beats_from(design, stop.reading, last_delayed else design.last_beat()),
    caught_up: last_delayed.map(
      shown => design.calendar.instant_of(timetable.next_drop(sculpture, shown))
    ),
  }
}

spec fn switches_on_in_time(
  sculpture: Sculpture,
  stop: Stop,
  reading: Instant,
  moment: Instant,
) -> Bool {
  design = sculpture.design
  design.runs_on_from(reading)
    and design.calendar.has_instant(moment)
    and design.calendar.has_instant(stop.moment)
    and design.calendar.time_before(stop.moment) <= design.calendar.time_before(moment)
    and design.calendar.time_before(moment)
      == timetable.drop_after(sculpture, reading) - design.timing.lift
}

// The setting only depends on the moment, so it may be earlier than the stop's reading.
pub fn hand_setting(sculpture: Sculpture, stop: Stop) -> HandSetting {
  proved require sculpture.keeps_time(), stop.suits(sculpture)
  claim sculpture.design.has_beat(result.reading)

  // It's set at once or at the coming midnight. From then until it's switched on, the rails show
  // the calendar's date.
  spec tomorrow = sculpture.design.calendar.day_after(stop.moment.date)
  claim result.set_at == stop.moment or result.set_at == Instant { date: tomorrow, time: 0 }
  claim result.set_at.date == result.reading.date
  claim if result.switch_on is some(moment) {
    result.set_at <= moment and moment.date == result.reading.date
  }

  // The lift then takes the next ball just when it would with no stop, and that's still to come.
  claim match result.switch_on {
    some(moment) => switches_on_in_time(sculpture, stop, result.reading, moment)
    none => not sculpture.design.runs_on_from(result.reading)
  }

  design = sculpture.design
  moment = design.calendar.time_number(stop.moment)
  today = max(Instant { ..stop.moment, time: 0 }, design.start)
  midnight =
    min(Instant { date: design.calendar.day_after(today.date), time: 0 }, design.last_beat())

  // If the lift would already have taken the midnight ball, the setting has to wait for its date.
  reading = first_reading(
    design,
    today,
    midnight,
    shown => timetable.next_pickup(sculpture, shown) >= moment,
  ) else midnight
  set_at = if reading.date > stop.moment.date { midnight } else { stop.moment }
  if reading == design.last_beat() { return HandSetting { set_at, reading, switch_on: none } }

  switch_on = design.calendar.instant_of(timetable.next_pickup(sculpture, reading))
  proof timetable.drops_within_calendar(sculpture, reading)
  proof timetable.picks_up_that_day(sculpture, reading)
  proof dates_compare_as_numbers(design.calendar, switch_on.date, reading.date)
  HandSetting { set_at, reading, switch_on }
}

// Returns the first beat that passes a test, from `from` to just before `to`. Each beat after one
// that passes has to pass too.
fn first_reading(
  design: Design,
  from: Instant,
  to: Instant,
  passes: fn(Instant) -> Bool,
) -> Instant? {
  proved require design.has_beat(from), design.has_beat(to)
  claim if result is some(shown) {
    design.runs_on_from(shown) and from <= shown < to and passes(shown)
  }

  var first: Instant? = none
  var low = beat_number(design, from)
  var high = beat_number(design, to)
  while low < high {
    invariant design.calendar.time_before(from) <= low * design.timing.beat
    invariant high * design.timing.beat <= design.calendar.time_before(to)

    middle = (low + high) / 2
    shown = design.calendar.instant_of(middle * design.timing.beat)
    proof beat_is_numbered(design, from, to, middle, shown)
    if passes(shown) { (first, high) = (shown, middle) } else { low = middle + 1 }
  }

  first
}

// Returns how many beats there are after `from`, up to and including `to`.
fn beats_from(design: Design, from: Instant, to: Instant) -> i128 {
  beat_number(design, to) - beat_number(design, from)
}

fn beat_number(design: Design, instant: Instant) -> i128 {
  design.calendar.time_number(instant) / design.timing.beat
}
