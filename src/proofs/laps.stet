// What a rail's lap does to the tray, and why stepping through the lap does the same. A lap is
// given by its rail's level, and the number of the month that it begins in.
import ./arithmetic
import ../calendar { day }
import ../layout { worths_are_whole_beats }
import ../machine { Ball }
import ../model { Model, capacity }
import ../sculpture { Sculpture }

// The tray after a lap, followed by the ball that the lap passes on.
pub spec fn lapped(sculpture: Sculpture, level: Int, month: Int, tray: [Ball]) -> List<Ball> {
  require 0 <= level < sculpture.layout.rails.size
  decreases (level, 0)
  claim result.size == tray.size and is_permutation(result, tray)

  if level == 0 { return with_sent_back(tray, 0) }
  parts = capacity(sculpture, level - 1, month) + 1
  with_sent_back(after_laps(sculpture, level - 1, month, tray, parts), tray.size - parts)
}

// The tray after that many laps, followed by the balls that they passed on, last first.
pub spec fn after_laps(
  sculpture: Sculpture,
  level: Int,
  month: Int,
  tray: [Ball],
  laps: Int,
) -> List<Ball> {
  require 0 <= level < sculpture.layout.rails.size
  decreases (level, max(laps, 0))
  claim result.size == tray.size and is_permutation(result, tray)

  if laps <= 0 { return tray }
  before = after_laps(sculpture, level, month, tray, laps - 1)
  left = max(tray.size - (laps - 1), 0)
  lapped(sculpture, level, month_after(sculpture, level, month, laps - 1), before[..left])
    + before[left..]
}

pub spec fn with_sent_back(balls: [Ball], position: Int) -> List<Ball> {
  claim result.size == balls.size and is_permutation(result, balls)

  if not (0 <= position < balls.size) { return balls }
  balls[..position] + balls[position + 1..] + [balls[position]]
}

// How many times the cam turns before a lap's ball reaches its rail.
pub spec fn months_in_lap(sculpture: Sculpture, level: Int) -> Int {
  require 0 <= level < sculpture.layout.rails.size

  layout = sculpture.layout
  if level <= layout.day_rail { return 0 }
  if level == layout.day_rail + 1 { return 1 }
  layout.rails[level].worth() * sculpture.design.calendar.months.size
}

pub spec fn month_after(sculpture: Sculpture, level: Int, month: Int, laps: Int) -> Int {
  require 0 <= level < sculpture.layout.rails.size

  month + laps * months_in_lap(sculpture, level)
}

pub spec fn beats_in_laps(sculpture: Sculpture, level: Int, month: Int, laps: Int) -> Int {
  opaque

  require 0 <= level < sculpture.layout.rails.size

  design = sculpture.design
  if level <= sculpture.layout.day_rail {
    return laps * (sculpture.layout.rails[level].worth() / design.timing.beat)
  }

  end = month_after(sculpture, level, month, laps)
  days = design.calendar.days_before_month(end) - design.calendar.days_before_month(month)
  days * (day / design.timing.beat)
}

// A lap is made of the laps that fill the rail above, and one more that tips it.
pub proof fn lap_has_parts(sculpture: Sculpture, level: Int, month: Int) {
  require 0 < level < sculpture.layout.rails.size, month >= 0

  spec parts = capacity(sculpture, level - 1, month) + 1
  claim parts >= 1
  claim month_after(sculpture, level, month, 1)
    == month_after(sculpture, level - 1, month, parts) + Int(level - 1 == sculpture.layout.day_rail)
  claim beats_in_laps(sculpture, level, month, 1)
    == beats_in_laps(sculpture, level - 1, month, parts)

  layout = sculpture.layout
  beat = sculpture.design.timing.beat
  if level <= layout.day_rail {
    worths_are_whole_beats(layout, sculpture.design, level - 1)
    above = layout.rails[level - 1].worth()
    arithmetic.product_is_multiple(beat, parts * (above / beat))
  }
}

proof fn one_more_lap(sculpture: Sculpture, level: Int, month: Int, laps: Int) {
  require 0 <= level < sculpture.layout.rails.size, month >= 0, laps >= 0

  spec later = month_after(sculpture, level, month, laps)
  claim later >= month and beats_in_laps(sculpture, level, month, 0) == 0
  claim beats_in_laps(sculpture, level, month, laps) >= 0
  claim beats_in_laps(sculpture, level, month, laps + 1)
    == beats_in_laps(sculpture, level, month, laps) + beats_in_laps(sculpture, level, later, 1)
  claim month_after(sculpture, level, month, laps + 1) == month_after(sculpture, level, later, 1)

  unfold beats_in_laps(sculpture, level, month, 0)
}

// Stepping can be done in two parts.
pub proof fn steps_add_up(sculpture: Sculpture, model: Model, first: Int, second: Int) {
  require first >= 0, second >= 0
  claim model.stepped(sculpture, first + second) == match model.stepped(sculpture, first) {
    some(between) => between.stepped(sculpture, second)
    none => none
  }

  if second > 0 { steps_add_up(sculpture, model, first, second - 1) }
}

pub spec fn is_empty_above(model: Model, level: Int) -> Bool {
  level <= model.rails.size and every at in 0..level { model.rails[at].size == 0 }
}

// Puts the tray through a lap, and carries on the ball that's passed.
pub spec fn jumped(sculpture: Sculpture, model: Model, level: Int) -> Model? {
  require 0 <= level < sculpture.layout.rails.size

  balls = lapped(sculpture, level, model.month, model.tray)
  ball = try balls.last()
  month = month_after(sculpture, level, model.month, 1)
  Model { tray: balls[..balls.size - 1], rails: model.rails, month }.carried(sculpture, ball, level)
}

pub proof fn stepping_does_a_lap(sculpture: Sculpture, model: Model, level: Int) {
  require 0 <= level < sculpture.layout.rails.size, model.rails.size == sculpture.layout.rails.size
  require model.month >= 0, is_empty_above(model, level)
  decreases (level, 0)
  claim if model.stepped(sculpture, beats_in_laps(sculpture, level, model.month, 1))
      is some(after) {
    jumped(sculpture, model, level) == after
  }

  month = model.month
  if level == 0 {
    prove beats_in_laps(sculpture, 0, month, 1) == 1
  } else {
    parts = capacity(sculpture, level - 1, month) + 1
    lap_has_parts(sculpture, level, month)
    stepping_does_laps(sculpture, model, level - 1, parts)
    if parts <= model.tray.size {
      balls = after_laps(sculpture, level - 1, month, model.tray, parts)
      full = holding(sculpture, model, level - 1, parts, parts - 1)
      tipped = full.tipped(sculpture, level - 1)
      prove tipped.tray == lapped(sculpture, level, month, model.tray)[..balls.size - 1]
      prove tipped.rails == model.rails
    }
  }
}

// The sculpture after that many laps, once the first `held` of their balls are on the rail.
spec fn holding(sculpture: Sculpture, model: Model, level: Int, laps: Int, held: Int) -> Model {
  require 0 <= level < sculpture.layout.rails.size, level < model.rails.size
  require 0 <= held <= laps <= model.tray.size

  balls = after_laps(sculpture, level, model.month, model.tray, laps)
  Model {
    tray: balls[..balls.size - laps],
    rails: model.rails.with_item_at(level, balls[balls.size - held..].reversed()),
    month: month_after(sculpture, level, model.month, laps),
  }
}

proof fn stepping_does_laps(sculpture: Sculpture, model: Model, level: Int, laps: Int) {
  require 0 <= level < sculpture.layout.rails.size, model.rails.size == sculpture.layout.rails.size
  require model.month >= 0, is_empty_above(model, level + 1)
  require 1 <= laps <= capacity(sculpture, level, model.month) + 1
  decreases (level, laps)

  spec balls = after_laps(sculpture, level, model.month, model.tray, laps)
  claim if model.stepped(sculpture, beats_in_laps(sculpture, level, model.month, laps))
      is some(after) {
    laps <= balls.size
      and holding(sculpture, model, level, laps, laps - 1)
          .carried(sculpture, balls[balls.size - laps], level)
        == after
  }

  month = model.month
  done = laps - 1
  later = month_after(sculpture, level, month, done)
  one_more_lap(sculpture, level, month, done)
  steps_add_up(
    sculpture,
    model,
    beats_in_laps(sculpture, level, month, done),
    beats_in_laps(sculpture, level, later, 1),
  )
  if model.stepped(sculpture, beats_in_laps(sculpture, level, month, done)) is some(between) {
    if done > 0 {
      stepping_does_laps(sculpture, model, level, done)
      ball_stops(sculpture, model, level, done)
    }

    stepping_does_a_lap(sculpture, between, level)
  }
}

proof fn ball_stops(sculpture: Sculpture, model: Model, level: Int, laps: Int) {
  require 0 <= level < sculpture.layout.rails.size, level < model.rails.size
  require 1 <= laps <= min(capacity(sculpture, level, model.month), model.tray.size)

  spec balls = after_laps(sculpture, level, model.month, model.tray, laps)
  spec before = holding(sculpture, model, level, laps, laps - 1)
  claim before.carried(sculpture, balls[balls.size - laps], level)
    == holding(sculpture, model, level, laps, laps)
}

pub spec fn have_same_lengths(sculpture: Sculpture, first: Int, second: Int, months: Int) -> Bool {
  calendar = sculpture.design.calendar
  every month in first..first + months {
    calendar.length_of(month) == calendar.length_of(month - first + second)
  }
}

// A lap depends only on how long its months are.
pub proof fn same_months_same_lap(
  sculpture: Sculpture,
  level: Int,
  first: Int,
  second: Int,
  tray: [Ball],
) {
  require 0 <= level < sculpture.layout.rails.size
  require have_same_lengths(sculpture, first, second, months_in_lap(sculpture, level))
  decreases (level, 0)
  claim lapped(sculpture, level, first, tray) == lapped(sculpture, level, second, tray)

  if level > 0 {
    parts = capacity(sculpture, level - 1, first) + 1
    same_months_same_laps(sculpture, level - 1, first, second, tray, parts)
  }
}

proof fn same_months_same_laps(
  sculpture: Sculpture,
  level: Int,
  first: Int,
  second: Int,
  tray: [Ball],
  laps: Int,
) {
  require 0 <= level < sculpture.layout.rails.size
  require have_same_lengths(sculpture, first, second, laps * months_in_lap(sculpture, level))
  decreases (level, max(laps, 0))
  claim after_laps(sculpture, level, first, tray, laps)
    == after_laps(sculpture, level, second, tray, laps)

  if laps > 0 {
    same_months_same_laps(sculpture, level, first, second, tray, laps - 1)
    same_months_same_lap(
      sculpture,
      level,
      month_after(sculpture, level, first, laps - 1),
      month_after(sculpture, level, second, laps - 1),
      after_laps(sculpture, level, first, tray, laps - 1)[..max(tray.size - (laps - 1), 0)],
    )
  }
}

pub spec fn balls_at(tray: [Ball], positions: [Ball]) -> List<Ball> {
  positions.map(position => tray.get(position) else 0)
}

// Nor does it depend on which balls they are.
pub proof fn lap_moves_positions(
  sculpture: Sculpture,
  level: Int,
  month: Int,
  tray: [Ball],
  positions: [Ball],
) {
  require 0 <= level < sculpture.layout.rails.size
  decreases (level, 0)
  claim lapped(sculpture, level, month, balls_at(tray, positions))
    == balls_at(tray, lapped(sculpture, level, month, positions))

  if level > 0 {
    parts = capacity(sculpture, level - 1, month) + 1
    laps_move_positions(sculpture, level - 1, month, tray, positions, parts)
    sending_back_moves_positions(
      tray,
      after_laps(sculpture, level - 1, month, positions, parts),
      positions.size - parts,
    )
  }
}

proof fn sending_back_moves_positions(tray: [Ball], positions: [Ball], position: Int) {
  claim with_sent_back(balls_at(tray, positions), position)
    == balls_at(tray, with_sent_back(positions, position))
}

proof fn laps_move_positions(
  sculpture: Sculpture,
  level: Int,
  month: Int,
  tray: [Ball],
  positions: [Ball],
  laps: Int,
) {
  require 0 <= level < sculpture.layout.rails.size
  decreases (level, max(laps, 0))
  claim after_laps(sculpture, level, month, balls_at(tray, positions), laps)
    == balls_at(tray, after_laps(sculpture, level, month, positions, laps))

  if laps > 0 {
    before = after_laps(sculpture, level, month, positions, laps - 1)
    left = max(positions.size - (laps - 1), 0)
    laps_move_positions(sculpture, level, month, tray, positions, laps - 1)
    lap_moves_positions(
      sculpture,
      level,
      month_after(sculpture, level, month, laps - 1),
      tray,
      before[..left],
    )
    prove balls_at(tray, before)[..left] == balls_at(tray, before[..left])
  }
}
