// Why a lift that's quick enough after each kind of carry is never late for the next one.
part of sculpture

import ./arithmetic
import ../design { beat_before_is_within, next_beat }
import ../layout { rail_counts_up }

spec fn latest_drop(sculpture: Sculpture) -> Int {
  timing = sculpture.design.timing
  timing.beat + (sculpture.layout.beats_in_round() - 1) * (timing.beat - timing.pace())
}

spec fn is_quick_enough(sculpture: Sculpture) -> Bool {
  sculpture.design.timing.pace() <= sculpture.design.timing.beat
    and every carry in sculpture.carries {
      if sculpture.schedule(carry.loads) returns planned {
        planned.next_drop <= latest_drop(sculpture)
      }
    }
}

// The time that the lift can make up before the top rail tips.
pub spec fn Sculpture.slack(self, shown: Instant) -> Int {
  opaque
  if @layout.day_rail == 0 { return 0 }
  top = @layout.rails[0]
  (top.slots - top.count_at(shown)) * (@design.timing.beat - @design.timing.pace())
}

// A ball that's late by no more than that still drops on its own day.
pub proof fn slack_is_short(sculpture: Sculpture, shown: Instant) {
  spec design = sculpture.design

  require sculpture.keeps_time(), design.runs_on_from(shown)

  spec slack = sculpture.slack(shown)
  claim slack >= 0 and design.beat_after(shown).time + slack < day
  claim if design.beat_after(shown).time == 0
      or not sculpture.layout.tipped_after(design.calendar, shown).is_empty() {
    slack == 0
  }

  next_beat(design, shown)
  rail_counts_up(sculpture.layout, design, shown, 0)
  if sculpture.layout.day_rail > 0 {
    beat = design.timing.beat
    top = sculpture.layout.rails[0]
    round = beat * (top.slots + 1)
    arithmetic.digit_splits(shown.time, beat, top.slots + 1)
    arithmetic.next_multiple(round * (shown.time / round), day, round)
  }
}

// If one ball is late by no more than its slack, then so is the next.
pub proof fn slack_is_kept(sculpture: Sculpture, shown: Instant) {
  spec design = sculpture.design

  require sculpture.keeps_time(), design.runs_on_from(shown)

  spec loads = sculpture.layout.tipped_after(design.calendar, shown)
  claim if sculpture.schedule(loads) returns planned {
    sculpture.slack(shown) + planned.next_drop - design.timing.beat
      <= sculpture.slack(design.beat_after(shown))
  }

  rail_counts_up(sculpture.layout, design, shown, 0)
}

pub proof fn lift_catches_up(sculpture: Sculpture, shown: Instant) {
  spec design = sculpture.design

  require sculpture.keeps_time(), design.runs_on_from(shown)
  decreases design.beats_between(design.start, shown)

  claim 0 <= sculpture.lateness(shown) <= sculpture.slack(shown)
  claim if design.beat_after(shown).time == 0
      or not sculpture.layout.tipped_after(design.calendar, shown).is_empty() {
    sculpture.lateness(shown) == 0
  }

  slack_is_short(sculpture, shown)
  if shown != design.start {
    beat_before_is_within(design, design.start, shown)
    lift_catches_up(sculpture, design.beat_before(shown))
    slack_is_kept(sculpture, design.beat_before(shown))
  }
}
