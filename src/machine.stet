// Where each ball rests between beats, and how one beat moves them. There's no time here: the gates
// are planned so that tipped balls reach the tray rail by rail, and the last one on is the first
// off.
import ./calendar { Instant }
import ./cam { Cam }
import ./layout
import ./sculpture { Sculpture }

pub type Ball = u16

// The lift takes the tray's first ball. A rail's balls are in the order that they arrived.
pub data Machine { tray: List<Ball>, rails: List<List<Ball>>, cam: Cam }

// Sets the rails to the starting date. The balls are numbered from 1, along the tray and then down
// the rails.
pub fn Machine.new(sculpture: Sculpture) -> Machine {
  start = sculpture.design.start
  counts = sculpture.layout.counts_at(start)
  var tray = List.filled_by(sculpture.balls, index => Ball(index + 1))
  var rails = List<List<Ball>>()
  for count in reverse counts { rails.push(tray.split_off(tray.size - count)) }
  rails.reverse()
  Machine { tray, rails, cam: Cam.new(sculpture.design.calendar, start.date) }
}

pub fn Machine.reading(self, sculpture: Sculpture) -> Instant {
  claim every instant: Instant {
    if sculpture.design.has_beat(instant)
        and @rails.map(rail => rail.size) == sculpture.layout.counts(instant) {
      result == instant
    }
  } by {
    layout.reads_back(sculpture.layout, sculpture.design, instant)
  }

  sculpture.layout.read(@rails.map(rail => rail.size))
}

// Lifts that many balls, one at a time.
pub fn Machine.step(edit self, sculpture: Sculpture, beats: Int) {
  // No ball is lost or doubled.
  claim every number: Ball { @copies_of(number) == (old self).copies_of(number) }

  // The lifted balls are removed together, so that the tray is only shifted once.
  for lifted in 0..beats {
    invariant every number: Ball {
      @copies_of(number) == (old self).copies_of(number) + @tray[..lifted].count_of(number)
    }

    @carry(sculpture, @tray[lifted], from: 0)
  }

  @tray.remove_range(0, beats)
}

// Rolls a ball onto a rail, and on down until it comes to rest.
pub fn Machine.carry(edit self, sculpture: Sculpture, ball: Ball, from: Int) {
  claim @tray.size >= (old @tray).size and @tray[..(old @tray).size] == old @tray
  claim every number: Ball {
    @copies_of(number) == (old self).copies_of(number) + Int(number == ball)
  }

  if @roll(sculpture, ball, from, @rails.size) { panic("the last rail tipped") }
}

// Rolls a ball along the rails `from..to`. Returns true if it tipped them all, and rolled on.
pub fn Machine.roll(edit self, sculpture: Sculpture, ball: Ball, from: Int, to: Int) -> Bool {
  claim @tray.size >= (old @tray).size and @tray[..(old @tray).size] == old @tray
  claim every number: Ball {
    @copies_of(number) == (old self).copies_of(number) + Int(number == ball and not result)
  }

  for level in from..to {
    invariant every number: Ball { @copies_of(number) == (old self).copies_of(number) }

    edit rail = @rails[level]
    if rail.size < sculpture.layout.capacity(level, @cam.length) {
      rail.push(ball)
      return false
    }

    rail.reverse()
    @tray.extend(rail)
    rail.clear()
    if level == sculpture.layout.day_rail { @cam.turn(sculpture.design.calendar) }
  }

  true
}

spec fn Machine.copies_of(self, number: Ball) -> Int {
  @tray.count_of(number) + @rails.sum(rail => rail.count_of(number))
}
