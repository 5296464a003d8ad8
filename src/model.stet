// What stepping means, as plainly as it can be said. None of this is built. The claims on `step`
// and on a jump say that each leaves the balls where this model does.
part proofs/model

import ./calendar { Instant }
import ./machine { Ball }
import ./sculpture { Sculpture }

// `month` is the one that the cam is set for, counted from the first month of year 0.
pub spec data Model { tray: List<Ball>, rails: List<List<Ball>>, month: Int }

// Lifts that many balls. It's none if the lift runs empty, or a ball rolls off the last rail.
pub spec fn Model.stepped(self, sculpture: Sculpture, beats: Int) -> Model? {
  decreases beats

  if beats <= 0 { return self }
  before = try @stepped(sculpture, beats - 1)
  ball = try before.tray.first()
  Model { ..before, tray: before.tray[1..] }.carried(sculpture, ball, 0)
}

// Rolls a ball onto a rail, and on down until it comes to rest.
pub spec fn Model.carried(self, sculpture: Sculpture, ball: Ball, level: Int) -> Model? {
  decreases sculpture.layout.rails.size - level

  if not (0 <= level < min(@rails.size, sculpture.layout.rails.size)) { return none }
  rail = @rails[level]
  if rail.size < capacity(sculpture, level, @month) {
    return Model { ..self, rails: @rails.with_item_at(level, rail + [ball]) }
  }

  @tipped(sculpture, level).carried(sculpture, ball, level + 1)
}

// A rail's balls go to the back of the tray, last on first. The day rail also turns the cam.
pub spec fn Model.tipped(self, sculpture: Sculpture, level: Int) -> Model {
  require 0 <= level < @rails.size

  Model {
    tray: @tray + @rails[level].reversed(),
    rails: @rails.with_item_at(level, []),
    month: @month + Int(level == sculpture.layout.day_rail),
  }
}

pub spec fn capacity(sculpture: Sculpture, level: Int, month: Int) -> Int {
  require 0 <= level < sculpture.layout.rails.size

  if level == sculpture.layout.day_rail {
    sculpture.design.calendar.length_of(month) - 1
  } else {
    sculpture.layout.rails[level].slots
  }
}

// Whether each rail has as many balls as that instant needs, and the cam is set for its month.
pub spec fn Model.shows(self, sculpture: Sculpture, instant: Instant) -> Bool {
  @rails.size == sculpture.layout.rails.size
    and (every level, rail in sculpture.layout.rails {
      @rails[level].size == rail.count_at(instant)
    })
    and @month == sculpture.design.calendar.months_before(instant.date.year, instant.date.month)
}

// Rails that show one beat of the calendar go on to show each later one.
pub proof fn stepping_shows_the_date(
  sculpture: Sculpture,
  model: Model,
  from: Instant,
  to: Instant,
) {
  spec design = sculpture.design

  require design.spans(from, to), model.shows(sculpture, from)
  decreases design.beats_between(from, to)

  claim if model.stepped(sculpture, design.beats_between(from, to)) is some(after) {
    after.shows(sculpture, to)
  }

  if from < to {
    last = design.beat_before(to)
    beat_before_is_within(design, from, to)
    stepping_shows_the_date(sculpture, model, from, last)
    if model.stepped(sculpture, design.beats_between(from, last)) is some(before)
        and before.tray.size > 0 {
      carry_counts_up(
        sculpture,
        Model { ..before, tray: before.tray[1..] },
        before.tray[0],
        last,
        0,
      )
    }
  }
}

pub spec fn Model.ball_count(self) -> Int { @tray.size + @rails.sum(rail => rail.size) }

// Stepping gets from one beat to another, if the rails never need every ball on the way.
pub proof fn stepping_gets_there(sculpture: Sculpture, model: Model, from: Instant, to: Instant) {
  spec design = sculpture.design

  require design.spans(from, to), model.shows(sculpture, from)
  require every beat: Instant {
    if design.spans(from, beat) and beat < to {
      sculpture.layout.balls_held(beat) < model.ball_count()
    }
  }

  decreases design.beats_between(from, to)

  claim model.stepped(sculpture, design.beats_between(from, to)) is some(after)
    and after.ball_count() == model.ball_count()

  if from < to {
    last = design.beat_before(to)
    beat_before_is_within(design, from, to)
    stepping_gets_there(sculpture, model, from, last)
    stepping_shows_the_date(sculpture, model, from, last)
    if model.stepped(sculpture, design.beats_between(from, last)) is some(before) {
      rails_hold_what_they_show(sculpture, before, last)
      lifted = Model { ..before, tray: before.tray[1..] }
      carry_counts_up(sculpture, lifted, before.tray[0], last, 0)
      carry_adds_a_ball(sculpture, lifted, before.tray[0], 0)
    }
  }
}
