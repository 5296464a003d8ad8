// A design that has been laid out, given its balls and checked against its whole calendar.
part proofs/sculpture

import ./calendar { Instant, day }
import ./carries { Carry }
import ./design { BallCount, Design, max_balls }
import ./layout { Layout }
import ./notation { duration_text }
import ./schedule { Schedule }
import ./supply

pub type Sculpture {
  pub readonly design: Design,
  pub readonly layout: Layout,
  pub readonly balls: BallCount,
  pub readonly balls_needed: Int,
  pub readonly carries: List<Carry>,
}
  claim @layout.fits(@design)

pub type Rejection =
  | runs_empty(after: Instant, balls: Int, needed: Int)
  | beat_too_short(beat: Int, pace: Int)
  | carry_too_long(carry: Text, next_drop: Int, latest: Int)

// Whether the rails leave a ball for the lift after every beat of the calendar.
pub spec fn Sculpture.has_enough_balls(self) -> Bool {
  every beat: Instant {
    if @design.runs_on_from(beat) { @layout.balls_held(beat) < @balls }
  }
}

// Whether every beat's carry is over soon enough for the lift to catch up within the round.
pub spec fn Sculpture.keeps_time(self) -> Bool {
  timing = @design.timing
  latest = timing.beat + (@layout.beats_in_round() - 1) * (timing.beat - timing.pace())
  timing.pace() <= timing.beat and every beat: Instant {
    if @design.runs_on_from(beat)
        and @schedule(@layout.tipped_after(@design.calendar, beat)) returns planned {
      planned.next_drop <= latest
    }
  }
}

// Whether that instant can be drawn: it's from the start to the end of the last Nowruz.
pub spec fn Sculpture.has_moment(self, instant: Instant) -> Bool {
  @design.calendar.has_instant(instant)
    and @design.start <= instant
    and instant.date <= calendar.nowruz(@design.until)
}

// How late the lift drops the ball that follows `shown`. The first is on time, and each other waits
// for its beat and for the schedule of the ball before it.
pub spec fn Sculpture.lateness(self, shown: Instant) -> Int {
  require @design.has_beat(shown)
  decreases @design.beats_between(@design.start, shown)

  if shown == @design.start { return 0 }
  proof beat_before_is_within(@design, @design.start, shown)
  before = @design.beat_before(shown)
  loads = @layout.tipped_after(@design.calendar, before)

  // A proof has to allow for `schedule` running out of memory.
  if not (@schedule(loads) returns _) { return 0 }
  max(@lateness(before) + @schedule(loads).next_drop - @design.timing.beat, 0)
}

// Fails unless the design would work for the whole of its calendar.
pub fn accept(take design: Design) -> Sculpture {
  claim if succeeds {
    result.design == design and result.has_enough_balls() and result.keeps_time()
  }

  claim if succeeds and design.balls is some(balls) { result.balls == balls }
  claim if succeeds {
    result.balls_needed == supply.balls_needed(design, result.layout)
  }

  claim if fails Rejection.runs_empty(_, _, needed) {
    needed == supply.balls_needed(design, Layout.new(design))
  }

  // The lift always catches up: every ball that tips a rail or changes the date is on time.
  claim if succeeds {
    every shown: Instant {
      if design.runs_on_from(shown)
          and (not result.layout.tipped_after(design.calendar, shown).is_empty()
            or design.beat_after(shown).date != shown.date) {
        result.lateness(shown) == 0
      }
    }
  } by {
    lift_catches_up(result, shown)
  }

  // A design is only called short after the first beat that really leaves no ball for the lift.
  claim if fails Rejection.runs_empty(after, balls, _) {
    balls == (design.balls else max_balls)
      and design.runs_on_from(after)
      and Layout.new(design).balls_held(after) >= balls
      and every beat: Instant {
        if design.runs_on_from(beat) and beat < after {
          Layout.new(design).balls_held(beat) < balls
        }
      }
  }

  sculpture = lay_out(design)
  sculpture.check_supply()
  sculpture.check_timing()
  sculpture
}

// Doesn't check anything, so the result may run empty or fall behind.
fn lay_out(take design: Design) -> Sculpture {
  layout = Layout.new(design)
  balls_needed = supply.balls_needed(design, layout)
  balls = design.balls else min(balls_needed, max_balls)
  Sculpture { carries: carries.all(design, layout), design, layout, balls, balls_needed }
}

fn Sculpture.check_supply(self) {
  if @balls >= @balls_needed { return }
  after = supply.first_shortage(@design, @layout, @balls) else panic("too few balls run out")
  fail Rejection.runs_empty(after, @balls, @balls_needed)
}

// Every ball that tips a rail is then on time, so the date never changes late.
fn Sculpture.check_timing(self) {
  claim succeeds == is_quick_enough(self)

  timing = @design.timing
  if timing.pace() > timing.beat { fail Rejection.beat_too_short(timing.beat, timing.pace()) }

  // With one ball a day that allows no lateness, since any would show the wrong date.
  latest = timing.latest_drop(@layout.beats_in_round())
  for carry in @carries {
    next_drop = @schedule(carry.loads).next_drop
    if next_drop > latest {
      fail Rejection.carry_too_long(carry.name(@layout), next_drop, latest)
    }
  }
}

pub fn Sculpture.schedule(self, loads: [Int]) -> Schedule {
  schedule.plan(@design.timing, loads, @layout.rails.size, @layout.day_rail)
}

pub fn Rejection.message(self) -> Text {
  match self {
    :runs_empty(after, balls, needed) =>
      "the lift would run empty after {notation.instant_text(after)}, "
        + "since the calendar needs {needed} balls and there are only {balls}"
    :beat_too_short(beat, pace) => "a ball is due every {duration_text(beat)}, "
      + "but the lift and the first ramp can only pass one every {duration_text(pace)}"
    :carry_too_long(carry, next_drop, latest) =>
      "after the carry to the {carry}, the next ball can't drop for {duration_text(next_drop)}, "
        + "but it has to within {duration_text(latest)} for the lift to catch up"
  }
}
