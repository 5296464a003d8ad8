// Why the moving parts have no fault, as long as nothing is switched off or taken out: each motion
// ends just when the latest ball's schedule says.
part of simulation

import ../model { rails_hold_what_they_show }
import ../schedule { home_time }

spec fn follows_plan(state: Simulation, motions: [Motion]) -> Bool {
  state.controls == Controls {}
    and has_its_balls(state, motions)
    and is_safe(state.sculpture, state.latest)
    and state.latest.loads.size < state.machine.rails.size
    and (every motion in motions { is_on_schedule(state, motion) })
    and (waiting(motions) == 0
      or not state.machine.tray.is_empty()
      or bringing(state.sculpture, state.latest, motions) > 0)
}

spec fn has_its_balls(state: Simulation, motions: [Motion]) -> Bool {
  state.sculpture.has_enough_balls()
    and state.machine.model(state.sculpture).ball_count() + carrying(motions)
      == state.sculpture.balls
}

spec fn carrying(motions: [Motion]) -> Int {
  motions.count(
    motion => motion.activity is :lifting(_) | :rolling(_, _) | :tipping(_, _) | :falling(_, _)
  )
}

spec fn waiting(motions: [Motion]) -> Int { motions.count(motion => motion.activity is :waiting) }

spec fn reach(sculpture: Sculpture, drop: Drop, level: Int) -> Int {
  timing = sculpture.design.timing
  drop.time + timing.ramp + level * (timing.tip + timing.ramp)
}

spec fn fall(sculpture: Sculpture, level: Int) -> Int {
  (sculpture.layout.rails.size - level) * sculpture.design.timing.chute
}

// When a rail's next ball leaves, if that many have gone.
spec fn leaves(sculpture: Sculpture, drop: Drop, level: Int, gone: Int) -> Int {
  (drop.gates.get(level) else 0) + gone * sculpture.design.timing.gap
}

spec fn is_safe(sculpture: Sculpture, drop: Drop) -> Bool {
  timing = sculpture.design.timing
  drop.gates.size == drop.loads.size
    and (every level, load in drop.loads {
      emptied = leaves(sculpture, drop, level, load)
      load >= 0
        and reach(sculpture, drop, level) + timing.tip <= drop.gates[level]
        and emptied + (if level == sculpture.layout.day_rail { timing.cam } else { 0 })
          < drop.next_drop
        and (load == 0 or emptied - timing.gap + fall(sculpture, level) < drop.next_drop)
    })
    and every upper in 0..drop.loads.size, lower in upper + 1..drop.loads.size {
      leaves(sculpture, drop, upper, drop.loads[upper]) + fall(sculpture, upper)
        <= drop.gates[lower] + fall(sculpture, lower)
    }
}

spec fn gone_from(state: Simulation, level: Int) -> Int {
  (state.latest.loads.get(level) else 0) - (state.machine.rails.get(level)?.size else 0)
}

spec fn is_on_schedule(state: Simulation, motion: Motion) -> Bool {
  sculpture = state.sculpture
  timing = sculpture.design.timing
  drop = state.latest
  is_set = state.gates == drop.gates and reach(sculpture, drop, drop.loads.size) < drop.next_drop
  match motion.activity {
    :waiting =>
      drop.next_drop <= motion.ends + timing.lift and first_home(sculpture, drop) <= motion.ends
    :lifting(_) => drop.next_drop <= motion.ends
    :rolling(_, level) => is_set and motion.ends == reach(sculpture, drop, level)
    :tipping(_, level) => is_set
      and motion.ends == reach(sculpture, drop, level) + timing.tip
      and gone_from(state, level) == 0
    :gated(level) =>
      motion.ends == leaves(sculpture, drop, level, 0) and gone_from(state, level) == 0
    :draining(level) => motion.ends == leaves(sculpture, drop, level, gone_from(state, level))
      and gone_from(state, level) > 0
    :falling(_, level) => gone_from(state, level) > 0
      and leaves(sculpture, drop, level, 0)
        <= motion.ends - fall(sculpture, level)
        <= leaves(sculpture, drop, level, gone_from(state, level)) - timing.gap
    :turning => motion.ends < drop.next_drop
  }
}

// The top one of the tipped rails that had a ball, or -1.
spec fn first_loaded(drop: Drop) -> Int {
  opaque

  claim result == -1 or (0 <= result < drop.loads.size and drop.loads[result] > 0)

  drop.loads.find_where(load => load > 0) else -1
}

spec fn first_home(sculpture: Sculpture, drop: Drop) -> Int {
  first = first_loaded(drop)
  if first < 0 { drop.time } else { leaves(sculpture, drop, first, 0) + fall(sculpture, first) }
}

// Whether a motion will lead to a ball in the tray by `first_home`.
spec fn brings_a_ball(sculpture: Sculpture, drop: Drop, motion: Motion) -> Bool {
  match motion.activity {
    :rolling(_, level) | :tipping(_, level) => level <= first_loaded(drop)
    :gated(level) => level == first_loaded(drop)
    :falling(_, _) => motion.ends <= first_home(sculpture, drop)
    else => false
  }
}

spec fn bringing(sculpture: Sculpture, drop: Drop, motions: [Motion]) -> Int {
  motions.count(motion => brings_a_ball(sculpture, drop, motion))
}

proof fn starts_as_planned(state: Simulation) {
  spec sculpture = state.sculpture
  spec shown = state.latest.beat

  require sculpture.design.runs_on_from(shown), state.machine.shows(sculpture, shown)
  require state.latest == Drop { beat: shown }, state.controls == Controls {}, state.clock == 0
  require state.motions.size == 1, state.motions[0].activity is :waiting
  require lift_is_in_step(state, state.motions), has_its_balls(state, state.motions)

  claim state.is_as_planned()

  rails_hold_what_they_show(sculpture, state.machine.model(sculpture), shown)
}

proof fn has_one_lift(others: [Motion], lift: Motion) {
  require is_lift(lift.activity), (others + [lift]).count(motion => is_lift(motion.activity)) <= 1
  claim waiting(others) == 0
}

proof fn plan_ignores_order(whole: Simulation, rest: Simulation, next: Int) {
  require follows_plan(whole, whole.motions), 0 <= next < whole.motions.size
  require identical(rest, Simulation { ..whole, motions: rest.motions })
  require rest.motions == whole.motions.without(next)
  claim follows_plan(rest, rest.motions + [whole.motions[next]])
}

proof fn plan_is_safe(state: Simulation, loads: [Int], planned: Schedule) {
  spec sculpture = state.sculpture
  spec design = sculpture.design

  require has_just_dropped(state),
    has_its_balls(state, state.motions),
    are_loads_to_tip(state, loads)
  require sculpture.schedule(loads) returns _, sculpture.schedule(loads) == planned

  spec drop = drop_of(state, loads, planned)
  claim is_safe(sculpture, drop) and reach(sculpture, drop, loads.size) < drop.next_drop
  claim first_home(sculpture, drop) + design.timing.lift <= drop.next_drop
  claim first_loaded(drop) >= 0
    or not design.runs_on_from(drop.beat)
    or not state.machine.tray.is_empty()

  // Every ball is home before the next drop, and `is_safe` only asks that of each rail's last.
  prove every level, load in loads {
    to_pass = sculpture.layout.rails.size - level
    load == 0
      or home_time(design.timing, planned.gates[level], to_pass, load - 1) < planned.next_drop
  }

  ball_drops(state, loads, planned)
  unfold first_loaded(drop)
  if first_loaded(drop) < 0 {
    shown = state.latest.beat
    next_counts(sculpture.layout, design, shown)
    rails_hold_what_they_show(sculpture, state.machine.model(sculpture), shown)
    counts = sculpture.layout.counts(shown)
    prove sculpture.layout.counts(drop.beat)
      == counts.with_item_at(loads.size, counts[loads.size] + 1)
    prove sculpture.layout.balls_held(drop.beat) == sculpture.layout.balls_held(shown) + 1
  }
}

proof fn ends_before_next_drop(state: Simulation, motion: Motion) {
  spec sculpture = state.sculpture
  spec drop = state.latest

  require is_safe(sculpture, drop), belongs_to(drop, motion.activity), is_on_schedule(state, motion)
  require drop.loads.size < sculpture.layout.rails.size

  claim is_lift(motion.activity) or motion.ends < drop.next_drop
  claim if brings_a_ball(sculpture, drop, motion) { motion.ends <= first_home(sculpture, drop) }
}

proof fn balls_stay_apart(state: Simulation, level: Int, other: Motion, from: Int) {
  spec sculpture = state.sculpture
  spec drop = state.latest
  spec gap = sculpture.design.timing.gap

  require is_safe(sculpture, drop),
    0 <= level < drop.loads.size,
    0 <= gone_from(state, level) < drop.loads[level]
  require other.activity is :falling(_, at) and at == from,
    belongs_to(drop, other.activity),
    is_on_schedule(state, other)

  spec home = leaves(sculpture, drop, level, gone_from(state, level)) + fall(sculpture, level)
  claim other.ends + gap <= home or home + gap <= other.ends
}

proof fn nothing_goes_wrong(state: Simulation, next: Int) {
  require state.is_as_planned(), 0 <= next < state.motions.size

  spec motion = state.motions[next]

  require motion.ends == state.clock
  require every other in state.motions {
    motion.ends < other.ends
      or (motion.ends == other.ends and (is_lift(other.activity) or not is_lift(motion.activity)))
  }

  claim state.fault_at_end_of(motion.activity) is none

  if motion.activity is :gated(level) | :draining(level) {
    prove every other in state.motions {
      if other.activity is :falling(_, _) and not state.machine.rails[level].is_empty() {
        (other.ends - (state.clock + fall(state.sculpture, level))).abs()
          >= state.sculpture.design.timing.gap
      }
    } by {
      if other.activity is :falling(_, from) { balls_stay_apart(state, level, other, from) }
    }
  } else if is_lift(motion.activity) {
    prove every other in state.motions {
      (is_lift(other.activity) or other.ends < state.latest.next_drop)
        and (not brings_a_ball(state.sculpture, state.latest, other)
          or other.ends <= first_home(state.sculpture, state.latest))
    } by {
      ends_before_next_drop(state, other)
    }
  }
}

proof fn ball_leaves_on_time(
  before: Simulation,
  after: Simulation,
  ended: Motion,
  level: Int,
  ball: Ball,
) {
  require is_about_to_finish(before, ended), has_left(before, after, level, ball)
  require ended.activity == :gated(level) or ended.activity == :draining(level)
  claim after.is_in_step()
  claim if follows_plan(before, before.motions + [ended]) { follows_plan(after, after.motions) }

  ball_leaves(before, after, ended, level, ball)
  if follows_plan(before, before.motions + [ended]) {
    sculpture = before.sculpture
    drop = before.latest
    falling = after.motions[before.motions.size]
    prove is_on_schedule(before, ended) and belongs_to(drop, ended.activity)
    prove every at: Int {
      gone_from(after, at) == gone_from(before, at) + Int(at == level)
    }

    prove before.clock == leaves(sculpture, drop, level, gone_from(before, level))
    mul_nonnegative(gone_from(before, level), sculpture.design.timing.gap)
    prove is_on_schedule(after, falling)
    prove is_on_schedule(after, after.motions[before.motions.size + 1])
    prove every other in before.motions { is_on_schedule(after, other) } by {
      prove is_on_schedule(before, other) and not empties(other.activity, level)
    }

    prove if brings_a_ball(sculpture, drop, ended) { brings_a_ball(sculpture, drop, falling) }
    prove bringing(sculpture, drop, after.motions)
      >= bringing(sculpture, drop, before.motions + [ended])
    prove has_its_balls(after, after.motions)
  }
}
