// Runs the lift, the ramps, the gates and the cam together, one event at a time. It takes only the
// gates' and the lift's times from the plan, and finds for itself whether the balls get through.
part proofs/simulation, proofs/no_faults

import ./calendar { Instant, dates_compare_as_numbers, day }
import ./jump
import ./machine { Ball, Machine }
import ./outset { Outset, Standing }
import ./sculpture { Sculpture, lift_catches_up }
import ./stop { Stop }
import ./timetable

pub type Activity =
  | waiting  // the lift is at the tray
  | lifting(ball: Ball)
  | rolling(ball: Ball, level: Int)  // down the ramp to that rail
  | tipping(ball: Ball, level: Int)  // the ball is on that rail's lip
  | gated(level: Int)                // a tipped rail's gate is still shut
  | draining(level: Int)
  | falling(ball: Ball, level: Int)  // down the chute from that rail
  | turning                          // the cam

pub data Motion { activity: Activity, begins: Int, ends: Int }

pub type Event =
  | picked_up(ball: Ball)
  | dropped(ball: Ball, late_by: i128)
  | stopped(ball: Ball, level: Int)
  | tipped(ball: Ball, level: Int)
  | gate_opened(level: Int, balls: Int)
  | cam_turned
  | carry_finished

pub type Fault =
  | empty_lift
  | collision(ball: Ball, level: Int, other: Ball)  // as `ball` enters the chute from that rail
  | unfinished_carry(ball: Ball)                    // when the lift drops `ball`

// What settled rails show, and why that may not be the time.
pub data Reading { shown: Instant, status: Status }

pub type Status =
  | running(overdue: i128)  // that many balls are past their beat
  | ahead                   // the time has yet to reach them
  | complete                // the lift has dropped its last ball

// Either half of the plan can be switched off, to see what it prevents.
pub data Controls { uses_gates: Bool = true, holds_lift: Bool = true }

// `machine` has the balls that are at rest, and `motions` the others. `clock` is the time since the
// simulation began, and `due`, `gates` and the motions' times are readings of it. It doesn't start
// while the rails are ahead.
pub type Simulation {
  pub readonly sculpture: Sculpture,
  pub readonly machine: Machine,
  pub readonly motions: List<Motion>,
  pub readonly now: Instant,
  pub readonly clock: Int = 0,
  pub readonly controls: Controls,
  pub readonly standing: Standing,
  due: i128,                // the beat of the lift's next ball
  gates: List<Int> = [],    // when this carry's gates are to open
  latest: ProofOnly<Drop>,  // what the proofs know of the latest ball
}

// How long the time has to go to reach rails that are ahead, or else 0.
pub spec fn Simulation.ahead_by(self) -> Int {
  if @standing is :ahead(lead) { lead } else { 0 }
}

// How many balls have that number, at rest or moving.
pub spec fn Simulation.copies_of(self, number: Ball) -> Int {
  @machine.copies_of(number) + @motions.count(motion => moves(motion.activity, number))
}

spec fn moves(activity: Activity, number: Ball) -> Bool {
  match activity {
    :lifting(ball) | :rolling(ball, _) | :tipping(ball, _) | :falling(ball, _) => ball == number
    :waiting | :gated(_) | :draining(_) | :turning => false
  }
}

// Whether the rails, if they're at rest, show today's date and the time of the latest ball. Once
// the lift has stopped, they show the last Nowruz. While it's behind, they show the beat before the
// one that it's making up. While they're ahead, they show a later time of today. Nothing lets them
// show a later date.
pub spec fn Simulation.shows_the_date(self) -> Bool {
  design = @sculpture.design
  @is_rolling() or any beat: Instant {
    design.has_beat(beat)
      and @machine.shows(@sculpture, beat)
      and beat.date <= @now.date
      and if @is_complete() {
        beat.date == calendar.nowruz(design.until)
      } else if @is_ahead() {
        beat.date == @now.date and beat.time == @now.time + @ahead_by()
      } else if @is_behind() {
        design.calendar.has(@now.date)
          and design.calendar.time_before(beat) + design.timing.beat
            == design.calendar.time_before(@now) + (@due - @clock)
      } else {
        beat.date == @now.date
          and beat.time <= @now.time
          and (@now.time < beat.time + design.timing.beat) == (@clock < @due)
      }
  }
}

// Whether it's in step, and nothing has been switched off or taken out.
pub spec fn Simulation.is_as_planned(self) -> Bool {
  @is_in_step() and follows_plan(self, @motions)
}

// Whether nothing is waiting for a part of the plan that's switched off. With no gates, no tipped
// rail stays shut. With no holds, the lift only waits for its beat.
pub spec fn Simulation.obeys_controls(self) -> Bool {
  every motion in @motions {
    match motion.activity {
      :gated(_) => @controls.uses_gates or motion.ends <= @clock
      :waiting =>
        @controls.holds_lift or motion.ends <= max(@clock, @due - @sculpture.design.timing.lift)
      else => true
    }
  }
}

// Whether nothing is switched off, and that machine has all of an accepted design's balls.
pub spec fn is_untouched(state: Simulation, machine: Machine) -> Bool {
  state.controls == Controls {}
    and state.sculpture.has_enough_balls()
    and machine.model(state.sculpture).ball_count() == state.sculpture.balls
}

// Returns the sculpture at `instant`, with everything that happens just then still to come.
pub fn Simulation.new(take sculpture: Sculpture, instant: Instant) -> Simulation {
  proved require sculpture.has_enough_balls(), sculpture.has_moment(instant)
  proved require sculpture.keeps_time()
  claim result.now == instant and result.is_as_planned()
  claim result.standing == :even

  // Each ball is in exactly one place.
  claim every number: Ball {
    result.copies_of(number) == Int(1 <= number <= sculpture.balls)
  }

  from = beat_before_round(sculpture, instant)
  machine = jump.machine_at(sculpture, from)
  outset = Outset.on_beat(sculpture.design.timing, from)
  var simulation = Simulation.set_out(sculpture, machine, Controls {}, outset)
  proof starts_in_step(simulation)
  proof starts_as_planned(simulation)

  lead = instant.time - from.time + (if instant.date == from.date { 0 } else { day })
  if lead > 0 { simulation.run_as_planned(lead - 1) }

  spec before = simulation
  simulation.set_clock(lead)
  proof time_passes(before, simulation)
  proof dates_compare_as_numbers(
    simulation.sculpture.design.calendar, simulation.now.date, instant.date,
  )
  simulation
}

// Returns the sculpture just as it's switched on after a stop.
pub fn Simulation.after_stop(take sculpture: Sculpture, stop: Stop) -> Simulation {
  proved require sculpture.has_enough_balls(), sculpture.keeps_time(), stop.suits(sculpture)
  proved require not stop.shows_a_later_date()
  claim result.now == stop.moment and result.is_as_planned()

  // The balls are where a jump to the reading leaves them, and each is in exactly one place.
  claim result.machine == jump.machine_at(sculpture, stop.reading)
  claim every number: Ball {
    result.copies_of(number) == Int(1 <= number <= sculpture.balls)
  }

  // The lift leaves at once, but no sooner than it would with no stop.
  spec design = (old sculpture).design
  claim result.motions is [motion]
    and motion.activity is :waiting
    and design.calendar.time_before(stop.moment) + motion.ends - result.elapsed() == max(
      design.calendar.time_before(stop.moment),
      timetable.drop_after(sculpture, stop.reading) - design.timing.lift,
    )

  // The rails are ahead for just as long as the time is before the reading.
  claim result.ahead_by()
    == max(design.calendar.time_before(stop.reading) - design.calendar.time_before(stop.moment), 0)

  proof lift_catches_up(sculpture, stop.reading)
  proof calendar_ends(sculpture.design, stop.moment)
  machine = jump.machine_at(sculpture, stop.reading)
  outset = Outset.after_stop(sculpture, stop)
  simulation = Simulation.set_out(sculpture, machine, Controls {}, outset)
  proof starts_as_planned(simulation)
  simulation
}

// Starts again from a machine that has settled at `beat`. It keeps the controls.
pub fn Simulation.resume(edit self, take machine: Machine, beat: Instant) {
  claim every number: Ball { @copies_of(number) == machine.copies_of(number) }
  claim @obeys_controls() and @standing == :even
  claim identical(@sculpture, old @sculpture) and @controls == old @controls
  claim if @sculpture.keeps_time()
      and @sculpture.design.runs_on_from(beat)
      and machine.shows(@sculpture, beat) {
    @is_in_step() and (not is_untouched(self, machine) or @is_as_planned())
  }

  outset = Outset.on_beat(@sculpture.design.timing, beat)
  self = Simulation.set_out(@sculpture, machine, @controls, outset)
}

// Every simulation begins here. `machine` has the balls as they've settled at the outset.
fn Simulation.set_out(
  take sculpture: Sculpture,
  take machine: Machine,
  controls: Controls,
  outset: Outset,
) -> Simulation {
  Simulation {
    sculpture,
    machine,
    motions: [Motion { activity: :waiting, begins: 0, ends: outset.pickup }],
    now: outset.now,
    controls,
    standing: outset.standing,
    due: outset.due,
    latest: proof_only(Drop { beat: outset.shown }),
  }
}

// If all is at rest and the lift will drop its ball on time in the next millisecond, this returns
// the machine as it was before that ball left the tray.
pub fn Simulation.machine_before_drop(self) -> Machine? {
  claim if result is some(machine) {
    every number: Ball { machine.copies_of(number) == @copies_of(number) }
  }

  claim if result is some(machine) and @is_as_planned() { is_untouched(self, machine) }
  claim if result is some(machine) and @is_in_step() and @now.time == day - 1 {
    closing = Instant { date: @now.date, time: day - @sculpture.design.timing.beat }
    @sculpture.design.runs_on_from(closing) and machine.shows(@sculpture, closing)
  } by {
    settled_rails_show_the_date(self)
  }

  [motion] = @motions else return none
  :lifting(ball) = motion.activity else return none
  if motion.ends != @clock + 1 or motion.ends != @due { return none }
  Machine { ..@machine, tray: [ball] + @machine.tray }
}

// A round's first ball is always on time, and finds the rails at rest. So nothing that was moving
// before it matters, and a simulation can begin from a jump to the beat before.
fn beat_before_round(sculpture: Sculpture, instant: Instant) -> Instant {
  proved require sculpture.has_moment(instant)
  claim sculpture.design.runs_on_from(result) and result <= instant
  claim result.date == instant.date
    or sculpture.design.calendar.day_after(result.date) == instant.date

  design = sculpture.design
  beat = design.timing.beat
  round = beat * sculpture.layout.beats_in_round()
  began = if instant.date.year == design.until { 0 } else { instant.time / round * round }
  if Instant { ..instant, time: began } <= design.start { return design.start }
  if began > 0 { return Instant { ..instant, time: began - beat } }
  design.closing_beat(design.calendar.day_before(instant.date))
}

// Runs through `duration`, including its last instant, or to the end of the last Nowruz. If it
// fails with a Fault, it stays at the moment of the fault.
pub fn Simulation.run<E>(edit self, duration: Int, on_event: fn(Simulation, Event) fails E) {
  require duration >= 0

  // With nothing switched off or taken out, no balls collide, every carry finishes before the next
  // ball drops, and the lift is never empty.
  claim if (old self).is_as_planned() { not fails Fault and @is_as_planned() }

  // Whatever is switched off or taken out, rails that are at rest show the date.
  claim if (old self).is_in_step() { @is_in_step() }
  claim if succeeds and (old self).is_in_step() { @shows_the_date() } by {
    settled_rails_show_the_date(self)
  }

  // Only a stop puts the lift behind, and the last Nowruz ends the run even so.
  claim if not (old self).is_behind() { not @is_behind() }
  claim if (old self).is_in_step() and (old self).is_behind() {
    @now.date <= @sculpture.design.last_nowruz()
  } by {
    calendar_ends(@sculpture.design, @now)
  }

  // Only a stop puts the rails ahead. Until the time reaches them, nothing moves.
  claim @ahead_by() == max((old self).ahead_by() - duration, 0)
  claim if duration < (old self).ahead_by() {
    succeeds and @machine == old @machine and @motions == old @motions
  }

  // What's switched off stays off.
  claim if (old self).is_in_step() and (old self).obeys_controls() { @obeys_controls() }

  // It lasts as long as was asked, unless the calendar ends first.
  claim @now.date >= old @now.date
  claim if succeeds and (old self).is_in_step() { has_run_for(old self, self, duration) }
  claim if (old self).is_in_step() and @motions.is_empty() {
    @now.date.year >= @sculpture.design.until
  } by {
    dates_compare_as_numbers(@sculpture.design.calendar, @now.date, @latest.beat.date)
  }

  // No ball is lost or doubled, even by a fault.
  claim every number: Ball { @copies_of(number) == (old self).copies_of(number) }

  waited = @stand_still(duration)
  if @is_ahead() { return }

  began = @clock
  length = @time_allowed(duration - waited)
  prove if @is_in_step() and @is_behind() {
    @epoch() + began + length <= time_at_end(@sculpture.design)
  }

  while @next_motion() is some(next) and @motions[next].ends - began <= length {
    invariant every number: Ball { @copies_of(number) == (old self).copies_of(number) }
    invariant (old self).is_behind() or not @is_behind()
    invariant if (old self).is_in_step() {
      @is_in_step() and 0 <= @clock - began <= length and @epoch() == (old self).epoch()
    }

    invariant if (old self).is_as_planned() { follows_plan(self, @motions) }
    invariant if (old self).is_in_step() and (old self).obeys_controls() { @obeys_controls() }

    motion = @motions[next]
    spec before = self
    @set_clock(motion.ends)
    proof if (old self).is_in_step() { time_passes(before, self) }
    proof if (old self).is_as_planned() { nothing_goes_wrong(self, next) }
    if @fault_at_end_of(motion.activity) is some(fault) { fail fault }

    spec whole = self
    _ = @motions.remove(next)
    proof if whole.is_in_step() { one_is_taken(whole, self, next) }
    proof if whole.is_as_planned() { plan_ignores_order(whole, self, next) }
    if @finish(motion) is some(event) { on_event(self, event) }
    if not @gates.is_empty() and not @is_rolling() {
      @gates.clear()
      on_event(self, :carry_finished)
    }
  }

  left = length - (@clock - began)
  spec before = self
  @set_clock(@clock + if @motions.is_empty() { min(left, day - 1 - @now.time) } else { left })
  proof if (old self).is_in_step() {
    calendar_ends(@sculpture.design, @now)
    time_passes(before, self)
  }
}

// Lets up to `duration` pass while the rails are ahead, and returns how much did.
fn Simulation.stand_still(edit self, duration: Int) -> Int {
  require duration >= 0
  claim result == min(duration, (old self).ahead_by())
  claim identical(self, Simulation { ..old self, now: @now, standing: @standing })
  claim @ahead_by() == (old self).ahead_by() - result and @is_behind() == (old self).is_behind()
  claim @now.date == old @now.date and @now.time == old @now.time + result
  claim if (old self).is_in_step() { @is_in_step() }
  claim if (old self).is_as_planned() { @is_as_planned() }

  :ahead(lead) = @standing else return 0
  waited = min(duration, lead)
  @now.time += waited
  @standing = if waited < lead { :ahead(lead - waited) } else { :even }
  waited
}

// A lift that's behind may still be running when the last Nowruz ends. Any other has stopped.
fn Simulation.time_allowed(self, duration: Int) -> Int {
  claim if @is_in_step() {
    result
      == if @is_behind() {
        min(duration, time_at_end(@sculpture.design) - @epoch() - @clock)
      } else {
        duration
      }
  }

  if not @is_behind() { return duration }
  calendar = @sculpture.design.calendar
  end = calendar.time_number(@sculpture.design.last_moment())
  Int(min(duration, end - calendar.time_number(@now)))
}

// Runs a sculpture that was accepted and hasn't been tampered with, so a fault is a bug.
pub fn Simulation.run_as_planned(edit self, duration: Int) {
  claim if (old self).is_as_planned() { @is_as_planned() }
  claim if not (old self).is_behind() { not @is_behind() }
  claim if not (old self).is_ahead() { not @is_ahead() }
  claim every number: Ball { @copies_of(number) == (old self).copies_of(number) }
  claim if (old self).is_in_step() {
    @is_in_step() and has_run_for(old self, self, duration) and @shows_the_date()
  }

  @run(duration, (_, _) => {}) catch fault { panic("the plan didn't prevent {fault}") }
}

// Returns whether anything but the lift is moving.
pub fn Simulation.is_rolling(self) -> Bool { @motions.any(motion => not is_lift(motion.activity)) }

// Returns whether the time is still before a stop's reading.
pub fn Simulation.is_ahead(self) -> Bool { @standing is :ahead(_) }

// Returns whether the lift is still catching up after a stop.
pub fn Simulation.is_behind(self) -> Bool { @standing is :behind }

// Returns whether the lift has dropped its last ball.
pub fn Simulation.is_complete(self) -> Bool { not @motions.any(motion => is_lift(motion.activity)) }

// Returns how many balls are past their beat, and haven't been dropped yet. None follows the last
// Nowruz's.
pub fn Simulation.overdue_balls(self) -> i128 {
  if @is_complete() or @clock < @due { return 0 }
  up_to = @clock_at_last_beat() else @clock
  (up_to - @due) / @sculpture.design.timing.beat + 1
}

// Returns what the clock read at the last Nowruz's beat, once that has come.
fn Simulation.clock_at_last_beat(self) -> Int? {
  if @now.date.year == @sculpture.design.until { @clock - @now.time } else { none }
}

// Returns what the rails show, if they're at rest. That's checked against the calendar, so that a
// bug can't put a wrong date in front of anyone.
pub fn Simulation.reading(self) -> Reading? {
  if @is_rolling() { return none }
  expected = @expected_reading()
  if @machine.reading(@sculpture) != expected.shown { panic("the rails show the wrong date") }
  expected
}

// Returns what rails that are at rest ought to show, from the time alone.
fn Simulation.expected_reading(self) -> Reading {
  if @is_complete() {
    return Reading { shown: Instant { ..@now, time: 0 }, status: :complete }
  }

  calendar = @sculpture.design.calendar
  beat = @sculpture.design.timing.beat
  overdue = @overdue_balls()
  match @standing {
    :even => Reading {
      shown: Instant { ..@now, time: (@now.time / beat - Int(overdue)) * beat },
      status: :running(overdue),
    }
    :behind => Reading {
      shown: calendar.instant_of(calendar.time_number(@now) + (@due - @clock) - beat),
      status: :running(overdue),
    }
    :ahead(lead) => Reading { shown: Instant { ..@now, time: @now.time + lead }, status: :ahead }
  }
}

// Switches parts of the plan off. That also frees a gate or a lift that they're holding just now.
pub fn Simulation.switch_to(edit self, controls: Controls) {
  claim @controls == controls and @obeys_controls()
  claim if (old self).is_in_step() { @is_in_step() }
  claim if (old self).is_as_planned() and controls == Controls {} { @is_as_planned() }
  claim every number: Ball { @copies_of(number) == (old self).copies_of(number) }

  @controls = controls
  on_beat = Int(max(@clock, @due - @sculpture.design.timing.lift))
  for edit motion in @motions {
    match motion.activity {
      :gated(_) if not controls.uses_gates => motion.ends = @clock
      :waiting if not controls.holds_lift => motion.ends = on_beat
      else => {}
    }
  }
}

// Takes balls from the back of the tray, to see what a shortage does.
pub fn Simulation.take_out(edit self, balls: Int) {
  require 0 <= balls <= @machine.tray.size
  claim if (old self).is_in_step() { @is_in_step() }
  claim if balls == 0 { identical(self, old self) }

  @machine.tray.truncate(@machine.tray.size - balls)
}

fn is_lift(activity: Activity) -> Bool { activity is :waiting | :lifting(_) }

// In a tie the lift goes last, so a ball that comes home just as it leaves is in time.
fn Simulation.next_motion(self) -> Int? {
  claim (result is none) == @motions.is_empty()
  claim if result is some(next) {
    0 <= next < @motions.size and every other in @motions {
      @motions[next].ends < other.ends
        or (@motions[next].ends == other.ends
          and (is_lift(other.activity) or not is_lift(@motions[next].activity)))
    }
  }

  @motions.find_min_by(motion => (motion.ends, is_lift(motion.activity)))
}

fn Simulation.set_clock(edit self, clock: Int) {
  claim @now.date >= old @now.date and @clock == clock
  claim if @sculpture.design.calendar.has_instant(old @now) and clock >= old @clock {
    @sculpture.design.calendar.has_instant(@now) and @epoch() == (old self).epoch()
  }

  @now.time += clock - @clock
  @clock = clock
  while @now.time >= day {
    @now = Instant { date: @sculpture.design.calendar.day_after(@now.date), time: @now.time - day }
  }
}

fn Simulation.begin(edit self, activity: Activity, duration: Int) {
  @motions.push(Motion { activity, begins: @clock, ends: @clock + duration })
}

fn Simulation.fall_from(self, level: Int) -> Int {
  @sculpture.design.timing.fall(level, @machine.rails.size)
}

fn Simulation.is_full(self, level: Int) -> Bool {
  @machine.rails[level].size >= @sculpture.layout.capacity(level, @machine.cam.length)
}

fn Simulation.fault_at_end_of(self, activity: Activity) -> Fault? {
  match activity {
    :waiting if @machine.tray.is_empty() => :empty_lift
    :lifting(ball) if @is_rolling() => :unfinished_carry(ball)
    :gated(level) | :draining(level) => @collision_at(level)
    else => none
  }
}

// Whether a ball that left this rail now would come home a gap apart from that motion's.
spec fn Simulation.is_clear_of(self, other: Motion, level: Int) -> Bool {
  timing = @sculpture.design.timing
  home = @clock + (@machine.rails.size - level) * timing.chute
  other.activity is not :falling(_, _) or (other.ends - home).abs() >= timing.gap
}

spec fn Simulation.has_room_in_chute(self, level: Int) -> Bool {
  @machine.rails.get(level)?.size == 0 or every other in @motions { @is_clear_of(other, level) }
}

// Balls in the chute all go at one speed, so two are as far apart as their times of coming home.
fn Simulation.collision_at(self, level: Int) -> Fault? {
  claim (result is none) == @has_room_in_chute(level)

  ball = try @machine.rails[level].last()
  home = @clock + @fall_from(level)
  var nearest: Fault? = none, distance: Int = @sculpture.design.timing.gap
  for motion in @motions {
    invariant if nearest is none {
      distance == @sculpture.design.timing.gap
    } else {
      distance < @sculpture.design.timing.gap
    }

    :falling(other, _) = motion.activity else continue
    apart = (motion.ends - home).abs()
    if apart < distance {
      (nearest, distance) = (:collision(ball, level, other), apart)
    }
  }

  nearest
}

// Begins whatever follows a motion that has just ended.
fn Simulation.finish(edit self, motion: Motion) -> Event? {
  // Whatever is switched off, a run never goes on past a shortage or a collision.
  proved require match motion.activity {
    :waiting => not @machine.tray.is_empty()
    :lifting(_) => every other in @motions { is_lift(other.activity) }
    :gated(level) | :draining(level) => @has_room_in_chute(level)
    :rolling(_, _) | :tipping(_, _) | :falling(_, _) | :turning => true
  }

  claim every number: Ball {
    @copies_of(number) == (old self).copies_of(number) + Int(moves(motion.activity, number))
  }

  claim if not (old self).is_behind() { not @is_behind() }
  claim if (old self).obeys_controls() { @obeys_controls() }
  claim if is_about_to_finish(old self, motion) { @is_in_step() }
  claim if is_about_to_finish(old self, motion)
      and follows_plan(old self, old @motions + [motion]) {
    follows_plan(self, @motions)
  }

  proof counts_with(@motions, motion)
  timing = @sculpture.design.timing
  match motion.activity {
    :waiting => {
      ball = @machine.tray.remove(0)
      @begin(:lifting(ball), timing.lift)
      proof if is_about_to_finish(old self, motion) { has_one_lift(old @motions, motion) }
      :picked_up(ball)
    }
    :lifting(ball) => {
      late_by = @clock - @due
      @begin(:rolling(ball, 0), timing.ramp)
      @plan_carry()
      :dropped(ball, late_by)
    }
    :rolling(ball, level) if @is_full(level) => {
      @begin(:tipping(ball, level), timing.tip)
      proof counts_with(old @motions, @motions[@motions.size - 1])
      :tipped(ball, level)
    }
    :rolling(ball, level) => {
      @machine.rails[level].push(ball)
      :stopped(ball, level)
    }
    :tipping(ball, level) => {
      @begin(:rolling(ball, level + 1), timing.ramp)
      @begin(:gated(level), if @controls.uses_gates { max(@gates[level] - @clock, 0) } else { 0 })
      none
    }
    :gated(level) => {
      balls = @machine.rails[level].size
      @drain(level, proof_only(motion))
      :gate_opened(level, balls)
    }
    :draining(level) => {
      @drain(level, proof_only(motion))
      none
    }
    :falling(ball, _) => {
      @machine.tray.push(ball)
      none
    }
    :turning => {
      @machine.cam.turn(@sculpture.design.calendar)
      :cam_turned
    }
  }
}

// Sets the gates for the ball that has just been dropped, and the lift for the next.
fn Simulation.plan_carry(edit self) {
  claim every number: Ball { @copies_of(number) == (old self).copies_of(number) }
  claim if (old self).obeys_controls() { @obeys_controls() }
  claim if not (old self).is_behind() { not @is_behind() }
  claim if has_just_dropped(old self) { @is_in_step() }
  claim if has_just_dropped(old self)
      and has_its_balls(old self, old @motions)
      and old @controls == Controls {} {
    follows_plan(self, @motions)
  }

  loads = @loads_to_tip()
  schedule = @sculpture.schedule(loads)
  proof if has_just_dropped(self) { ball_drops(self, loads, schedule) }
  proof if has_just_dropped(self) and has_its_balls(self, @motions) {
    plan_is_safe(self, loads, schedule)
  }

  @latest = proof_only(drop_of(self, loads, schedule))
  @gates = schedule.gates.map(gate => @clock + gate)
  if @clock_at_last_beat() is some(last) and @due == last { return }

  timing = @sculpture.design.timing
  @due += timing.beat
  soonest = if @controls.holds_lift { schedule.next_drop } else { timing.lift }
  if @is_behind() and @due - @clock >= soonest { @standing = :even }
  @begin(:waiting, Int(max(@due - @clock, soonest)) - timing.lift)
}

// Returns the balls on each rail that a ball would tip if it were dropped now.
fn Simulation.loads_to_tip(self) -> List<Int> {
  claim are_loads_to_tip(self, result)

  @sculpture.layout.loads_to_tip(@machine.cam.length, level => @machine.rails[level].size)
}

// Lets one ball through a rail's gate. Once it's empty the rail swings back, which frees the cam.
fn Simulation.drain(edit self, level: Int, ended: ProofOnly<Motion>) {
  proved require ended.activity == :gated(level) or ended.activity == :draining(level)
  claim every number: Ball { @copies_of(number) == (old self).copies_of(number) }
  claim if (old self).obeys_controls() { @obeys_controls() }
  claim if is_about_to_finish(old self, ended) { @is_in_step() }
  claim if is_about_to_finish(old self, ended) and follows_plan(old self, old @motions + [ended]) {
    follows_plan(self, @motions)
  }

  // If the rail is already empty, the motion that ended was the only one that was emptying it.
  proof counts_with(@motions, ended)
  timing = @sculpture.design.timing
  if @machine.rails[level].pop() is some(ball) {
    @begin(:falling(ball, level), @fall_from(level))
    @begin(:draining(level), timing.gap)
    proof if is_about_to_finish(old self, ended) {
      ball_leaves_on_time(old self, self, ended, level, ball)
    }
  } else if level == @sculpture.layout.day_rail {
    @begin(:turning, timing.cam)
    proof if is_about_to_finish(old self, ended) { cam_is_freed(old self, self, ended) }
  }
}
