// Why a lift that's quick enough after each kind of carry is never late for the next one.
part of sculpture

import ../design { beat_before_is_within, next_beat }
import ../layout { ball_reaches, rail_counts_up }

spec fn latest_drop(sculpture: Sculpture) -> Int {
  timing = sculpture.design.timing
  timing.beat + (sculpture.layout.beats_in_round() - 1) * (timing.beat - timing.pace())
}

spec fn is_quick_enough(sculpture: Sculpture) -> Bool {
  sculpture.design.timing.pace() <= sculpture.design.timing.beat
    and every carry in sculpture.carries {
      if sculpture.schedule(carry.loads) returns planned {
        planned.next_drop <= latest_drop(sculpture)
      }
    }
}

spec fn lists_every_carry(sculpture: Sculpture) -> Bool {
  every beat: Instant {
    if sculpture.design.runs_on_from(beat) {
      loads = sculpture.layout.tipped_after(sculpture.design.calendar, beat)
      loads.is_empty() or any carry in sculpture.carries { carry.loads == loads }
    }
  }
}

// The time that the lift can make up before the top rail tips.
spec fn slack(sculpture: Sculpture, shown: Instant) -> Int {
  if sculpture.layout.day_rail == 0 { return 0 }
  top = sculpture.layout.rails[0]
  (top.slots - top.count_at(shown))
    * (sculpture.design.timing.beat - sculpture.design.timing.pace())
}

proof fn lateness_is_within_slack(sculpture: Sculpture, shown: Instant) {
  spec design = sculpture.design

  require design.runs_on_from(shown), is_quick_enough(sculpture), lists_every_carry(sculpture)
  decreases design.beats_between(design.start, shown)

  claim 0 <= sculpture.lateness(shown) <= slack(sculpture, shown)

  rail_counts_up(sculpture.layout, design, shown, 0)
  prove slack(sculpture, shown) >= 0
  if shown != design.start {
    before = design.beat_before(shown)
    beat_before_is_within(design, design.start, shown)
    lateness_is_within_slack(sculpture, before)
    rail_counts_up(sculpture.layout, design, before, 0)
    loads = sculpture.layout.tipped_after(design.calendar, before)
    if sculpture.schedule(loads) returns _ {
      if loads.is_empty() {
        prove sculpture.schedule(loads).next_drop == design.timing.pace()
      } else {
        prove sculpture.schedule(loads).next_drop <= latest_drop(sculpture)
        prove slack(sculpture, before) == 0
        prove slack(sculpture, shown) == latest_drop(sculpture) - design.timing.beat
      }
    }
  }
}

proof fn lift_catches_up(sculpture: Sculpture, shown: Instant) {
  spec design = sculpture.design

  require design.runs_on_from(shown), is_quick_enough(sculpture), lists_every_carry(sculpture)

  claim if not sculpture.layout.tipped_after(design.calendar, shown).is_empty()
      or design.beat_after(shown).date != shown.date {
    sculpture.lateness(shown) == 0
  }

  lateness_is_within_slack(sculpture, shown)
  rail_counts_up(sculpture.layout, design, shown, 0)
  ball_reaches(sculpture.layout, design, shown, sculpture.layout.day_rail)
}
