// Tries out one round of each kind on the moving parts, so that a long run needn't repeat it.
//
// A round begins as the top rail's tipping ball drops, and ends just before the next one does. What
// happens in it depends only on the switches and on the rails that tip, and not on which balls they
// hold. So if one round has no fault and ends as stepping does, then so does every one like it.
import ./calendar { Date, Instant }
import ./cam { Cam }
import ./carries
import ./machine { Ball, Machine }
import ./sculpture { Sculpture }
import ./simulation { Event, Simulation }

// A round is rehearsed with this many balls off the rails, counting its first. It goes the same way
// with more, since the lift can only be waiting for one of them while others are moving.
pub const least_supply = 2

// An event, and how long after its round began. If it names a ball, `ball` is how many of the
// round's balls were lifted before that one.
pub data Cue { time: Int, event: Event, ball: Int }

// Every round before the midnight that begins `covers` is of a kind that went as planned. `rounds`
// has their events, by the number of balls on each rail that tips.
pub type Rehearsal { pub readonly covers: Date, rounds: Map<List<Int>, List<Cue>> }

// Whether it has the round that would begin with the ball after `beat`, if one does.
pub spec fn Rehearsal.has_round_after(self, sculpture: Sculpture, beat: Instant) -> Bool {
  require sculpture.design.runs_on_from(beat)

  loads = sculpture.layout.tipped_after(sculpture.design.calendar, beat)
  (loads.is_empty() and sculpture.layout.day_rail > 0) or @rounds.has(loads)
}

// Whether it has every round from that day on, up to `covers`.
pub spec fn Rehearsal.has_rounds_from(self, sculpture: Sculpture, today: Date) -> Bool {
  design = sculpture.design
  every beat: Instant {
    if design.runs_on_from(beat) and today <= beat.date and design.beat_after(beat).date < @covers {
      @has_round_after(sculpture, beat)
    }
  }
}

pub fn Rehearsal.cues(self, loads: [Int]) -> [Cue] {
  @rounds.get(loads) else panic("only rounds that were rehearsed are passed over")
}

// Rehearses the rounds that `state` will meet after today, until the day `end` begins.
pub fn rehearse(state: Simulation, end: Date) -> Rehearsal {
  claim result.has_rounds_from(state.sculpture, state.now.date)
  claim result.covers <= max(end, state.now.date)

  // A round only counts as rehearsed if it was tried, and went as planned.
  claim every loads, cues in result.rounds {
    any try_round(_, tried) returned found { tried == loads and found == cues }
  }

  design = state.sculpture.design
  layout = state.sculpture.layout
  today = state.now.date
  var stage = copy state, rounds = Map<List<Int>, List<Cue>>()
  for depth in min(1, layout.day_rail)..layout.day_rail + 1 {
    invariant every tried in min(1, layout.day_rail)..depth {
      rounds.has(layout.rails[..tried].map(rail => rail.slots))
    }

    loads = layout.clock_loads(depth)
    rounds[loads] = try_round(edit stage, loads) else return Rehearsal { covers: today, rounds }
  }

  until = min(end.year + 1, design.until)
  month_ends = carries.at_month_ends(design, layout, today, until)
  prove every beat: Instant {
    if design.runs_on_from(beat) {
      loads = layout.tipped_after(design.calendar, beat)
      not (min(1, layout.day_rail) <= loads.size <= layout.day_rail) or rounds.has(loads)
    }
  } by {
    carries.clock_carry(design, layout, beat)
  }

  spec clock_rounds = rounds
  for at, carry in month_ends {
    invariant every loads, _ in clock_rounds { rounds.has(loads) }
    invariant every earlier in 0..at { rounds.has(month_ends[earlier].loads) }

    first = carry.first else panic("a month ends on a date")
    if first >= end { break }
    cues = try_round(edit stage, carry.loads) else return Rehearsal { covers: first, rounds }
    rounds[carry.loads] = cues
  }

  Rehearsal { covers: end, rounds }
}

// Returns the round's events, or none if it has a fault or doesn't end as stepping does.
fn try_round(edit stage: Simulation, loads: [Int]) -> List<Cue>? {
  beat = stage.sculpture.design.timing.beat
  beats = stage.sculpture.layout.beats_in_round()
  var stepped = machine_with(stage.sculpture, loads)

  // The round takes place in the first day, since the lift is sure to be running then. It sets out
  // a beat before that day, so the first ball drops at time 0, and even a round of a whole day ends
  // on that date. A negative time of day is safe here: the motions go by the simulation's own
  // clock, nothing reads the stage's rails, and no cue is kept until the time is 0.
  stage.resume(stepped, Instant { date: stage.sculpture.design.start.date, time: -beat })
  stage.run_as_planned(beat - 1)
  var cues = List<Cue>(), dropped = 0
  stage.run(beats * beat, (current, event) => {
    if event is :dropped(_, _) { dropped += 1 }
    ball = if event is :picked_up(_) { dropped } else { dropped - 1 }
    cues.push(Cue { time: current.now.time, event, ball })
  }) catch _ {
    return none
  }

  stepped.step(stage.sculpture, beats)
  if stage.machine_before_drop() == stepped { cues } else { none }
}

// Returns a machine whose next ball tips rails with those loads, and stops on the one below.
fn machine_with(sculpture: Sculpture, loads: [Int]) -> Machine {
  var tray = List.filled_by(least_supply + loads.sum(), number => Ball(number))
  rails = List.filled_by(
    sculpture.layout.rails.size,
    level => tray.split_off(tray.size - (loads.get(level) else 0)),
  )

  // If the day rail doesn't tip, any month with room for a ball will do.
  month_length = if loads.get(sculpture.layout.day_rail) is some(load) { load + 1 } else { 2 }
  Machine { tray, rails, cam: Cam.of_length(month_length) }
}
