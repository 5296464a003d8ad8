// The two ways to go on after a stop: letting the lift catch up, or setting the balls by hand.
import ./calendar { Instant, nowruz }
import ./design { Design }
import ./sculpture { Sculpture }
import ./stop { Stop }
import ./timetable
import ./workload { Workload }

// `caught_up` is when a ball first drops just when it would have with no stop, if one does.
pub data CatchUp { overdue: i128, delayed: i128, caught_up: Instant? }

// `switch_on` is none if the lift has no more balls to drop.
pub data HandSetting { reading: Instant, switch_on: Instant? }

pub fn catch_up(sculpture: Sculpture, stop: Stop) -> CatchUp {
  design = sculpture.design
  workload = Workload.new(sculpture)
  first_drop = design.calendar.time_number(stop.moment) + design.timing.lift
  done = workload.up_to(sculpture, stop.reading)

  // A delayed ball is past its beat, so the lift goes at full speed. With no stop it can't go any
  // faster, so once it has drawn level it stays so.
  last_delayed = first_reading(design, stop.reading, shown => {
    first_drop + workload.up_to(sculpture, shown) - done <= timetable.next_drop(sculpture, shown)
  })

  CatchUp {
    overdue: beats_from(design, stop.reading, min(stop.moment, last_beat(design))),
    delayed: beats_from(design, stop.reading, last_delayed else last_beat(design)),
    caught_up: last_delayed.map(
      shown => design.calendar.instant_of(timetable.next_drop(sculpture, shown))
    ),
  }
}

pub fn hand_setting(sculpture: Sculpture, stop: Stop) -> HandSetting {
  design = sculpture.design
  moment = design.calendar.time_number(stop.moment)
  reading = first_reading(
    design,
    stop.reading,
    shown => timetable.next_pickup(sculpture, shown) >= moment,
  ) else return HandSetting { reading: last_beat(design), switch_on: none }
  HandSetting {
    reading,
    switch_on: design.calendar.instant_of(timetable.next_pickup(sculpture, reading)),
  }
}

// Returns the first beat that passes a test, from `from` to just before the last Nowruz. Each beat
// after one that passes has to pass too.
fn first_reading(design: Design, from: Instant, passes: fn(Instant) -> Bool) -> Instant? {
  var first: Instant? = none
  var low = beat_number(design, from)
  var high = beat_number(design, last_beat(design))
  while low < high {
    middle = (low + high) / 2
    shown = design.calendar.instant_of(middle * design.timing.beat)
    if passes(shown) { (first, high) = (shown, middle) } else { low = middle + 1 }
  }

  first
}

// Returns how many beats there are after `from`, up to and including `to`.
fn beats_from(design: Design, from: Instant, to: Instant) -> i128 {
  beat_number(design, to) - beat_number(design, from)
}

fn beat_number(design: Design, instant: Instant) -> i128 {
  design.calendar.time_number(instant) / design.timing.beat
}

fn last_beat(design: Design) -> Instant { Instant { date: nowruz(design.until), time: 0 } }
