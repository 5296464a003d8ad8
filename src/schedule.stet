// Plans the gates and the lift for one carry. Times are counted from when the lift drops the ball
// that starts it.
//
// A tipped rail empties through its gate into a chute that all the rails share. The carried ball is
// quicker than a rail is to empty, so each gate stays shut until the balls from above have gone by.
import ./calendar { day, minute, second }

// No part can take over a day, since at least one ball is due each day.
pub type Span = Int where 1 <= it <= day

// How long each part of the sculpture takes. designs/nowruz.txt explains them.
pub data Timing {
  beat: Span = minute,
  lift: Span = 12 * second,
  ramp: Span = 1500,
  tip: Span = second,
  gap: Span = 700,
  chute: Span = 500,
  cam: Span = 4 * second,
}

pub data Schedule {
  gates: List<Int>,  // when each tipped rail's gate opens
  finish: Int,       // when everything has come to rest
  next_drop: Int,    // the soonest that the lift may drop another ball
}

// Returns when the carried ball reaches a rail, if all of those above it are full.
pub fn Timing.reach(self, level: Int) -> Int { @ramp + level * (@tip + @ramp) }

// Returns how long a ball takes from a rail's gate to the tray, in a sculpture of that many rails.
pub fn Timing.fall(self, level: Int, rails: Int) -> Int { (rails - level) * @chute }

// Returns the least time between two balls that tip nothing.
pub fn Timing.pace(self) -> Int { max(@lift, @ramp + @gap) }

// `loads` has the number of balls on each rail that tips, from the top rail down.
pub fn plan(timing: Timing, loads: [Int], rails: Int, day_rail: Int) -> Schedule {
  require loads.size < rails, every load in loads { load >= 0 }
  claim result.gates.size == loads.size
  claim if loads.is_empty() { result.next_drop == timing.pace() }
  claim result.next_drop >= timing.lift

  // No gate opens before its rail has tipped.
  claim every level in 0..loads.size { result.gates[level] >= timing.reach(level) + timing.tip }

  // No ball catches up with one from a rail above, or gets ahead of it.
  claim every upper in 0..loads.size, lower in upper + 1..loads.size {
    every ahead in 0..loads[upper], behind in 0..loads[lower] {
      home_time(timing, result.gates[upper], rails - upper, ahead) + timing.gap
        <= home_time(timing, result.gates[lower], rails - lower, behind)
    }
  }

  // Before the next ball drops, this one has stopped, the others are home and the cam has turned.
  claim timing.reach(loads.size) < result.next_drop
  claim every level in 0..loads.size, ball in 0..loads[level] {
    home_time(timing, result.gates[level], rails - level, ball) < result.next_drop
  }

  claim if 0 <= day_rail < loads.size {
    result.gates[day_rail] + loads[day_rail] * timing.gap + timing.cam < result.next_drop
  }

  // Each rail is level again before the next drop.
  claim every level, load in loads { result.gates[level] + load * timing.gap < result.next_drop }

  // A gate doesn't open until the balls from above have passed it.
  claim every upper in 0..loads.size, lower in upper + 1..loads.size {
    result.gates[upper] + loads[upper] * timing.gap + (lower - upper) * timing.chute
      <= result.gates[lower]
  }

  // The lift doesn't leave the tray before the first ball is home.
  claim if loads.find_where(load => load > 0) is some(first) {
    home_time(timing, result.gates[first], rails - first, 0) + timing.lift <= result.next_drop
  }

  var gates = List<Int>(), chute_is_clear = 0, finish = timing.reach(loads.size)
  var first_home: Int? = none
  for level, load in loads {
    invariant every above in 0..level {
      gates[above] + loads[above] * timing.gap + (level - above) * timing.chute <= chute_is_clear
    }

    invariant every above in 0..level {
      loads[above] == 0
        or home_time(timing, gates[above], rails - above, loads[above] - 1) <= finish
    }

    invariant match loads[..level].find_where(each => each > 0) {
      some(first) => first_home == gates[first] + (rails - first) * timing.chute
      none => first_home is none
    }

    gate = max(timing.reach(level) + timing.tip, chute_is_clear)
    gates.push(gate)
    emptied = gate + load * timing.gap
    chute_is_clear = emptied + timing.chute

    // The cam can't move the day rail's counterweight until that rail is level again.
    finish = max(finish, if level == day_rail { emptied + timing.cam } else { emptied })
    if load > 0 {
      home = gate + timing.fall(level, rails)
      if first_home is none { first_home = home }
      finish = max(finish, home + (load - 1) * timing.gap)
    }
  }

  // The next ball keeps a gap behind the carry. And the tray may be empty until a tipped ball comes
  // home, so the lift doesn't leave before that.
  next_drop = max(finish + timing.gap, (first_home else 0) + timing.lift)
  Schedule { gates, finish, next_drop }
}

// When a ball reaches the tray, if `place` others leave by its gate first.
pub spec fn home_time(timing: Timing, gate: Int, rails_to_pass: Int, place: Int) -> Int {
  gate + place * timing.gap + rails_to_pass * timing.chute
}

// Returns the latest that the lift may drop the ball that follows a carry. It then runs at its full
// pace, and has to be on time again for the next ball that may tip a rail, which is due after
// `beats` beats.
pub fn Timing.latest_drop(self, beats: Int) -> Int { beats * @beat - (beats - 1) * @pace() }
