// Where each ball rests between beats, and how one beat moves them. There's no time here: the gates
// are planned so that tipped balls reach the tray rail by rail, and the last one on is the first
// off.
import ./calendar { Instant }
import ./cam { Cam }
import ./layout
import ./model { Model }
import ./sculpture { Sculpture }

pub type Ball = u16

// The lift takes the tray's first ball. A rail's balls are in the order that they arrived.
pub data Machine { tray: List<Ball>, rails: List<List<Ball>>, cam: Cam }

pub spec fn Machine.model(self, sculpture: Sculpture) -> Model {
  Model {
    tray: @tray,
    rails: @rails,
    month: sculpture.design.calendar.months_before(@cam.year, @cam.month),
  }
}

// Whether it has this sculpture's rails and cam.
pub spec fn Machine.suits(self, sculpture: Sculpture) -> Bool {
  @rails.size == sculpture.layout.rails.size and @cam.suits(sculpture.design.calendar)
}

pub spec fn Machine.shows(self, sculpture: Sculpture, instant: Instant) -> Bool {
  @suits(sculpture) and @model(sculpture).shows(sculpture, instant)
}

// Sets the rails to the starting date. The balls are numbered from 1, along the tray and then down
// the rails.
pub fn Machine.new(sculpture: Sculpture) -> Machine {
  claim result.shows(sculpture, sculpture.design.start)
  claim result.model(sculpture).ball_count() == sculpture.balls
  claim every number: Ball {
    result.copies_of(number) == Int(1 <= number <= sculpture.balls)
  }

  start = sculpture.design.start
  counts = sculpture.layout.counts_at(start)
  var tray = List.filled_by(sculpture.balls, index => Ball(index + 1))
  var rails = List<List<Ball>>()
  spec balls = tray
  prove every number: Ball {
    balls.count_of(number) == Int(1 <= number <= sculpture.balls)
  } by {
    numbered_once(balls, number)
  }

  for level, count in reverse counts {
    invariant rails.size == counts.size - level
    invariant tray.size + rails.sum(rail => rail.size) == sculpture.balls
    invariant every at, rail in rails { rail.size == counts[counts.size - 1 - at] }
    invariant every number: Ball {
      tray.count_of(number) + rails.sum(rail => rail.count_of(number)) == balls.count_of(number)
    }

    rails.push(tray.split_off(tray.size - count))
  }

  rails.reverse()
  Machine { tray, rails, cam: Cam.new(sculpture.design.calendar, start.date) }
}

pub fn Machine.reading(self, sculpture: Sculpture) -> Instant {
  claim every instant: Instant {
    if sculpture.design.has_beat(instant) and @shows(sculpture, instant) { result == instant }
  } by {
    layout.reads_back(sculpture.layout, sculpture.design, instant)
  }

  sculpture.layout.read(@rails.map(rail => rail.size))
}

// Lifts that many balls, one at a time.
pub fn Machine.step(edit self, sculpture: Sculpture, beats: Int) {
  claim if (old self).suits(sculpture) {
    @suits(sculpture) and (old self).model(sculpture).stepped(sculpture, beats) == @model(sculpture)
  }

  // Rails that showed one beat of the calendar now show the one that's this many later.
  claim every from: Instant, to: Instant {
    if sculpture.design.spans(from, to)
        and beats == sculpture.design.beats_between(from, to)
        and (old self).shows(sculpture, from) {
      @shows(sculpture, to)
    }
  } by {
    model.stepping_shows_the_date(sculpture, (old self).model(sculpture), from, to)
  }

  // No ball is lost or doubled.
  claim every number: Ball { @copies_of(number) == (old self).copies_of(number) }

  // The lifted balls are removed together, so that the tray is only shifted once.
  for lifted in 0..beats {
    invariant every number: Ball {
      @copies_of(number) == (old self).copies_of(number) + @tray[..lifted].count_of(number)
    }

    invariant if (old self).suits(sculpture) {
      @suits(sculpture)
        and (old self).model(sculpture).stepped(sculpture, lifted)
          == Model { ..@model(sculpture), tray: @tray[lifted..] }
    }

    proof if lifted < @tray.size {
      model.carry_ignores_the_tray(sculpture, @model(sculpture), @tray[lifted], 0, lifted + 1)
    }

    spec tray = @tray
    @carry(sculpture, @tray[lifted], from: 0)
    prove @tray[..lifted + 1] == tray[..lifted] + [tray[lifted]]
  }

  @tray.remove_range(0, beats)
}

// Rolls a ball onto a rail, and on down until it comes to rest.
pub fn Machine.carry(edit self, sculpture: Sculpture, ball: Ball, from: Int) {
  claim if (old self).suits(sculpture) {
    @suits(sculpture)
      and (old self).model(sculpture).carried(sculpture, ball, from) == @model(sculpture)
  }

  claim @tray.size >= (old @tray).size and @tray[..(old @tray).size] == old @tray
  claim every number: Ball {
    @copies_of(number) == (old self).copies_of(number) + Int(number == ball)
  }

  if @roll(sculpture, ball, from, @rails.size) { panic("the last rail tipped") }
}

// Rolls a ball along the rails `from..to`. Returns true if it tipped them all, and rolled on.
pub fn Machine.roll(edit self, sculpture: Sculpture, ball: Ball, from: Int, to: Int) -> Bool {
  claim if (old self).suits(sculpture) and from <= to {
    @suits(sculpture)
      and (old self).model(sculpture).carried(sculpture, ball, from)
        == if result {
          @model(sculpture).carried(sculpture, ball, to)
        } else {
          some(@model(sculpture))
        }
  }

  claim @tray.size >= (old @tray).size and @tray[..(old @tray).size] == old @tray
  claim every number: Ball {
    @copies_of(number) == (old self).copies_of(number) + Int(number == ball and not result)
  }

  for level in from..to {
    invariant every number: Ball { @copies_of(number) == (old self).copies_of(number) }
    invariant if (old self).suits(sculpture) {
      @suits(sculpture)
        and (old self).model(sculpture).carried(sculpture, ball, from)
          == @model(sculpture).carried(sculpture, ball, level)
    }

    proof if @suits(sculpture) {
      calendar.month_numbers_split(sculpture.design.calendar, @cam.year, @cam.month)
    }

    edit rail = @rails[level]
    if rail.size < sculpture.layout.capacity(level, @cam.length) {
      rail.push(ball)
      return false
    }

    rail.reverse()
    @tray.extend(rail)
    rail.clear()
    if level == sculpture.layout.day_rail { @cam.turn(sculpture.design.calendar) }
  }

  true
}

pub spec fn Machine.copies_of(self, number: Ball) -> Int {
  @tray.count_of(number) + @rails.sum(rail => rail.count_of(number))
}

proof fn numbered_once(balls: [Ball], number: Ball) {
  require every at, ball in balls { ball == at + 1 }
  claim balls.count_of(number) == Int(1 <= number <= balls.size)
}
