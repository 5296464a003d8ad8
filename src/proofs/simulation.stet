// What's true of the moving parts between any two events, whatever is switched off or taken out.
part of simulation

import ../calendar { month_numbers_split }
import ../design { Design, next_beat }
import ../layout { next_counts, tipped_rails_are_full }
import ../schedule { Schedule }
import ../sculpture { slack_is_kept, slack_is_short }

// The latest ball that the lift has dropped: its beat, and the balls on each rail that it tips. The
// rest is its schedule, as readings of the clock.
spec data Drop {
  beat: Instant,
  loads: List<Int> = [],
  time: Int = 0,
  gates: List<Int> = [],
  next_drop: Int = 0,
}

// Whether the rails are on their way to showing the latest ball's beat, and the lift is on time for
// the next round, unless a stop has put it behind.
pub spec fn Simulation.is_in_step(self) -> Bool {
  lift_is_in_step(self, @motions) and rails_are_in_step(@sculpture, @machine, @latest, @motions)
}

spec fn lift_is_in_step(state: Simulation, motions: [Motion]) -> Bool {
  design = state.sculpture.design
  beat = state.latest.beat
  state.sculpture.keeps_time()
    and design.has_beat(beat)
    and design.calendar.has_instant(state.now)
    and if not state.is_ahead() {
      design.calendar.time_before(beat) <= design.calendar.time_before(state.now)
    } else {
      stands_still(state, motions)
    }
    and is_within_calendar(state)
    and motions.count(motion => is_lift(motion.activity)) == Int(design.runs_on_from(beat))
    and (not design.runs_on_from(beat) or is_due_next(state))
    and every motion in motions {
      state.clock <= motion.ends
        and (not is_lift(motion.activity) or is_on_time(state, drop_time(design, motion)))
    }
}

// Whether nothing moves, and the latest ball's beat is later today.
spec fn stands_still(state: Simulation, motions: [Motion]) -> Bool {
  state.latest.beat.date == state.now.date
    and state.latest.beat.time == state.now.time + state.ahead_by()
    and motions.size == 1
    and motions[0].activity is :waiting
}

// The last Nowruz's last millisecond, counted from the Nowruz of year 0.
spec fn time_at_end(design: Design) -> Int {
  design.calendar.days_before_year(design.until) * day + (day - 1)
}

spec fn is_within_calendar(state: Simulation) -> Bool {
  design = state.sculpture.design
  design.calendar.has(state.now.date)
    and (not state.is_behind() or design.calendar.time_before(state.now) <= time_at_end(design))
}

proof fn calendar_ends(design: Design, instant: Instant) {
  require design.calendar.has_instant(instant)

  spec time = design.calendar.time_before(instant)
  spec last_day = design.last_nowruz()
  claim (time <= time_at_end(design)) == (instant.date <= last_day)
  claim (time == time_at_end(design)) == (instant.date == last_day and instant.time == day - 1)

  dates_compare_as_numbers(design.calendar, last_day, instant.date)
}

spec fn is_due_next(state: Simulation) -> Bool {
  design = state.sculpture.design
  design.calendar.has(state.now.date)
    and design.calendar.has(state.latest.beat.date)
    and design.calendar.time_before(state.now) + state.ahead_by() + (state.due - state.clock)
      == design.calendar.time_before(state.latest.beat) + design.timing.beat
}

spec fn is_on_time(state: Simulation, drop: Int) -> Bool {
  state.due <= drop
    and (state.is_behind() or drop - state.due <= state.sculpture.slack(state.latest.beat))
}

spec fn drop_time(design: Design, motion: Motion) -> Int {
  if motion.activity is :waiting { motion.ends + design.timing.lift } else { motion.ends }
}

// Whether it's the carried ball, and it hasn't yet got to that rail.
spec fn approaches(activity: Activity, level: Int) -> Bool {
  match activity {
    :rolling(_, at) => at <= level
    :tipping(_, at) => at < level
    else => false
  }
}

spec fn empties(activity: Activity, level: Int) -> Bool {
  match activity {
    :tipping(_, at) | :gated(at) | :draining(at) => at == level
    else => false
  }
}

spec fn approaching(motions: [Motion], level: Int) -> Int {
  motions.count(motion => approaches(motion.activity, level))
}

spec fn emptying(motions: [Motion], level: Int) -> Int {
  motions.count(motion => empties(motion.activity, level))
}

spec fn turning(motions: [Motion]) -> Int { motions.count(motion => motion.activity is :turning) }

spec fn rails_are_in_step(
  sculpture: Sculpture,
  machine: Machine,
  drop: Drop,
  motions: [Motion],
) -> Bool {
  machine.suits(sculpture)
    and drop.loads.size < machine.rails.size
    and (every motion in motions { belongs_to(drop, motion.activity) })
    and cam_is_in_step(sculpture, machine, drop, motions)
    and every level in 0..machine.rails.size {
      rail_is_in_step(
        sculpture,
        machine,
        drop,
        level,
        approaching(motions, level),
        emptying(motions, level),
      )
    }
}

spec fn belongs_to(drop: Drop, activity: Activity) -> Bool {
  match activity {
    :rolling(_, level) => 0 <= level <= drop.loads.size
    :tipping(_, level) | :gated(level) | :draining(level) | :falling(_, level) =>
      0 <= level < drop.loads.size
    :waiting | :lifting(_) | :turning => true
  }
}

spec fn rail_is_in_step(
  sculpture: Sculpture,
  machine: Machine,
  drop: Drop,
  level: Int,
  approaching: Int,
  emptying: Int,
) -> Bool {
  require 0 <= level < machine.rails.size, level < sculpture.layout.rails.size

  holds = machine.rails[level].size
  wanted = sculpture.layout.rails[level].count_at(drop.beat)
  is_full = holds >= sculpture.layout.capacity(level, machine.cam.length)
  approaching + emptying <= 1
    and if level < drop.loads.size {
      wanted == 0
        and if approaching == 1 {
          is_full and holds == drop.loads[level]
        } else {
          emptying == 1 or holds == 0
        }
    } else if level == drop.loads.size and approaching == 1 {
      not is_full and holds + 1 == wanted
    } else {
      holds == wanted
    }
}

spec fn cam_is_in_step(
  sculpture: Sculpture,
  machine: Machine,
  drop: Drop,
  motions: [Motion],
) -> Bool {
  day_rail = sculpture.layout.day_rail
  calendar = sculpture.design.calendar
  to_come = approaching(motions, day_rail) + emptying(motions, day_rail) + turning(motions)
  turns = if day_rail < drop.loads.size { to_come } else { 0 }
  to_come <= 1
    and turning(motions) <= turns
    and calendar.months_before(machine.cam.year, machine.cam.month) + turns
      == calendar.months_before(drop.beat.date.year, drop.beat.date.month)
}

// When the clock read zero, counted from the Nowruz of year 0.
pub spec fn Simulation.epoch(self) -> Int {
  require @sculpture.design.calendar.has(@now.date)

  @sculpture.design.calendar.time_before(@now) - @elapsed()
}

// The clock's reading, which is negative if it has yet to start.
pub spec fn Simulation.elapsed(self) -> Int { @clock - @ahead_by() }

// Whether that much time has passed, or the last Nowruz has, and nothing is still due.
pub spec fn has_run_for(before: Simulation, after: Simulation, duration: Int) -> Bool {
  require before.is_in_step(), after.is_in_step()

  end = before.elapsed() + duration
  after.epoch() == before.epoch()
    and before.elapsed() <= after.elapsed() <= end
    and (after.elapsed() == end
      or (after.motions.is_empty() and after.now.time == day - 1)
      or (before.is_behind()
        and after.now.date == calendar.nowruz(before.sculpture.design.until)
        and after.now.time == day - 1))
    and every motion in after.motions { motion.ends > after.elapsed() }
}

proof fn starts_in_step(state: Simulation) {
  spec design = state.sculpture.design

  require state.sculpture.keeps_time(),
    design.runs_on_from(state.now),
    state.machine.shows(state.sculpture, state.now)
  require state.latest == Drop { beat: state.now },
    state.clock == 0,
    not state.is_ahead(),
    state.due == design.timing.beat
  require state.motions.size == 1, state.motions[0].activity is :waiting
  require state.motions[0].ends == design.timing.beat - design.timing.lift

  claim state.is_in_step()
}

proof fn counts_with(motions: [Motion], motion: Motion) {
  claim every level: Int {
    approaching(motions + [motion], level)
        == approaching(motions, level) + Int(approaches(motion.activity, level))
      and emptying(motions + [motion], level)
        == emptying(motions, level) + Int(empties(motion.activity, level))
  }

  claim turning(motions + [motion]) == turning(motions) + Int(motion.activity is :turning)
}

proof fn time_passes(before: Simulation, after: Simulation) {
  spec calendar = before.sculpture.design.calendar

  require before.is_in_step(), not before.is_ahead(), before.clock <= after.clock
  require every motion in before.motions { after.clock <= motion.ends }
  require identical(after, Simulation { ..before, now: after.now, clock: after.clock })
  require calendar.has_instant(after.now), after.epoch() == before.epoch()
  require is_within_calendar(after)

  claim after.is_in_step()
}

// The motion has been taken from the list, and has no fault.
spec fn is_about_to_finish(state: Simulation, motion: Motion) -> Bool {
  lift_is_in_step(state, state.motions + [motion])
    and rails_are_in_step(state.sculpture, state.machine, state.latest, state.motions + [motion])
    and not state.is_ahead()
    and motion.ends == state.clock
    and (motion.activity is not :lifting(_) or state.motions.is_empty())
}

proof fn one_is_taken(whole: Simulation, rest: Simulation, next: Int) {
  require whole.is_in_step(), 0 <= next < whole.motions.size

  spec motion = whole.motions[next]

  require identical(rest, Simulation { ..whole, motions: rest.motions }),
    rest.motions == whole.motions.without(next)
  require motion.ends == whole.clock, not whole.is_ahead()
  require motion.activity is not :lifting(_)
    or every other in whole.motions { is_lift(other.activity) }

  claim is_about_to_finish(rest, motion)

  motions = rest.motions + [motion]
  prove every level: Int {
    approaching(motions, level) == approaching(whole.motions, level)
      and emptying(motions, level) == emptying(whole.motions, level)
  }

  prove turning(motions) == turning(whole.motions)
}

spec fn has_just_dropped(state: Simulation) -> Bool {
  [motion] = state.motions else return false
  design = state.sculpture.design
  motion.activity is :rolling(_, 0)
    and motion.ends == state.clock + design.timing.ramp
    and state.sculpture.keeps_time()
    and design.runs_on_from(state.latest.beat)
    and design.calendar.has_instant(state.now)
    and state.machine.shows(state.sculpture, state.latest.beat)
    and not state.is_ahead()
    and is_within_calendar(state)
    and is_due_next(state)
    and is_on_time(state, state.clock)
}

spec fn drop_of(state: Simulation, loads: [Int], planned: Schedule) -> Drop {
  design = state.sculpture.design
  shown = state.latest.beat
  Drop {
    beat: if design.runs_on_from(shown) { design.beat_after(shown) } else { shown },
    loads,
    time: state.clock,
    gates: planned.gates.map(gate => state.clock + gate),
    next_drop: state.clock + planned.next_drop,
  }
}

spec fn are_loads_to_tip(state: Simulation, loads: [Int]) -> Bool {
  loads.size < state.machine.rails.size
    and not state.is_full(loads.size)
    and every level, load in loads {
      state.is_full(level) and load == state.machine.rails[level].size
    }
}

proof fn ball_drops(state: Simulation, loads: [Int], planned: Schedule) {
  spec sculpture = state.sculpture
  spec design = sculpture.design

  require has_just_dropped(state), are_loads_to_tip(state, loads)
  require sculpture.schedule(loads) returns _, sculpture.schedule(loads) == planned

  spec beat = design.beat_after(state.latest.beat)
  claim loads == sculpture.layout.tipped_after(design.calendar, state.latest.beat)
  claim design.has_beat(beat) and (state.is_behind() or state.now.date == beat.date)
  claim design.runs_on_from(beat)
    == (state.now.date.year != design.until or state.due != state.clock - state.now.time)
  claim design.calendar.time_before(beat)
    == design.calendar.time_before(state.latest.beat) + design.timing.beat
  claim state.is_behind()
    or state.clock + planned.next_drop - (state.due + design.timing.beat) <= sculpture.slack(beat)
  claim not design.runs_on_from(beat) or sculpture.slack(beat) >= 0
  claim rails_are_in_step(sculpture, state.machine, drop_of(state, loads, planned), state.motions)

  shown = state.latest.beat
  next_beat(design, shown)
  month_numbers_split(design.calendar, shown.date.year, shown.date.month)
  month_numbers_split(design.calendar, state.machine.cam.year, state.machine.cam.month)
  tipped_rails_are_full(sculpture.layout, design, shown)
  prove loads.size == sculpture.layout.tipped_after(design.calendar, shown).size
  prove loads == sculpture.layout.tipped_after(design.calendar, shown)
  next_counts(sculpture.layout, design, shown)
  slack_is_short(sculpture, shown)
  slack_is_kept(sculpture, shown)
  if design.runs_on_from(beat) { slack_is_short(sculpture, beat) }
  dates_compare_as_numbers(design.calendar, state.now.date, beat.date)
  dates_compare_as_numbers(design.calendar, design.last_nowruz(), state.now.date)
}

proof fn settled_rails_show_the_date(state: Simulation) {
  spec design = state.sculpture.design
  spec beat = state.latest.beat

  require state.is_in_step(), every motion in state.motions { motion.ends > state.elapsed() }

  claim state.shows_the_date()
  claim state.is_rolling() or state.machine.shows(state.sculpture, beat)
  claim state.is_complete()
    or (design.runs_on_from(beat) and (state.is_behind() or state.now.date == beat.date))

  if design.runs_on_from(beat) {
    next_beat(design, beat)
    slack_is_short(state.sculpture, beat)
    dates_compare_as_numbers(design.calendar, state.now.date, beat.date)
  }

  if not state.is_rolling() {
    prove every level: Int {
      approaching(state.motions, level) == 0 and emptying(state.motions, level) == 0
    }

    prove turning(state.motions) == 0
    prove state.machine.shows(state.sculpture, beat)
  }
}

// Whether the rail's last ball has gone through its gate, and nothing else has changed.
spec fn has_left(before: Simulation, after: Simulation, level: Int, ball: Ball) -> Bool {
  clock = before.clock
  timing = before.sculpture.design.timing
  identical(after, Simulation { ..before, machine: after.machine, motions: after.motions })
    and after.machine.tray == before.machine.tray
    and after.machine.cam == before.machine.cam
    and 0 <= level < before.machine.rails.size
    and after.machine.rails.size == before.machine.rails.size
    and after.machine.rails == before.machine.rails.with_item_at(level, after.machine.rails[level])
    and after.machine.rails[level].size + 1 == before.machine.rails[level].size
    and after.motions.size == before.motions.size + 2
    and after.motions
      == before.motions
        + [after.motions[before.motions.size]]
        + [after.motions[before.motions.size + 1]]
    and after.motions[before.motions.size].activity == :falling(ball, level)
    and after.motions[before.motions.size].ends
      == clock + (before.machine.rails.size - level) * timing.chute
    and after.motions[before.motions.size + 1].activity == :draining(level)
    and after.motions[before.motions.size + 1].ends == clock + timing.gap
}

proof fn ball_leaves(before: Simulation, after: Simulation, ended: Motion, level: Int, ball: Ball) {
  require is_about_to_finish(before, ended), has_left(before, after, level, ball)
  require ended.activity == :gated(level) or ended.activity == :draining(level)
  claim after.is_in_step()
  claim every other in before.motions { not empties(other.activity, level) }

  falling = after.motions[before.motions.size]
  counts_with(before.motions, ended)
  counts_with(before.motions, falling)
  counts_with(before.motions + [falling], after.motions[before.motions.size + 1])
  prove every at: Int {
    approaching(after.motions, at) == approaching(before.motions + [ended], at)
      and emptying(after.motions, at) == emptying(before.motions + [ended], at)
  }

  prove turning(after.motions) == turning(before.motions + [ended])
  prove emptying(before.motions, level) == 0
  prove lift_is_in_step(after, after.motions)
}

proof fn cam_is_freed(before: Simulation, after: Simulation, ended: Motion) {
  spec level = before.sculpture.layout.day_rail

  require is_about_to_finish(before, ended), before.machine.rails[level].is_empty()
  require ended.activity == :gated(level) or ended.activity == :draining(level)
  require identical(after, Simulation { ..before, motions: after.motions })
  require after.motions.size == before.motions.size + 1

  spec turn = after.motions[before.motions.size]

  require after.motions == before.motions + [turn], turn.activity is :turning
  require turn.ends == before.clock + before.sculpture.design.timing.cam

  claim after.is_in_step()
  claim if follows_plan(before, before.motions + [ended]) { follows_plan(after, after.motions) }

  counts_with(before.motions, ended)
  counts_with(before.motions, turn)
}
