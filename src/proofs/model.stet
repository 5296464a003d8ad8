// Why stepping counts like the calendar.
part of model

import ../calendar { month_numbers_split }
import ../design { beat_before_is_within }
import ../layout { lower_rails_wait, rail_counts_up }

// The ball that's due after `before` has tipped the rails above `level`.
proof fn carry_counts_up(
  sculpture: Sculpture,
  model: Model,
  ball: Ball,
  before: Instant,
  level: Int,
) {
  spec layout = sculpture.layout
  spec calendar = sculpture.design.calendar

  require sculpture.design.runs_on_from(before)

  spec after = sculpture.design.beat_after(before)

  require 0 <= level < layout.rails.size, model.rails.size == layout.rails.size
  require level == 0 or layout.rails[level].is_reached_at(after)
  require every at, rail in layout.rails {
    model.rails[at].size == rail.count_at(if at < level { after } else { before })
  }

  require model.month
    == calendar.months_before(before.date.year, before.date.month) + Int(level > layout.day_rail)

  require level <= layout.day_rail or layout.rails[layout.day_rail + 1].is_reached_at(after)
  decreases layout.rails.size - level

  claim model.carried(sculpture, ball, level) is some(settled) and settled.shows(sculpture, after)

  rail_counts_up(layout, sculpture.design, before, level)
  month_numbers_split(calendar, before.date.year, before.date.month)
  rail = model.rails[level]
  if rail.size < capacity(sculpture, level, model.month) {
    prove every lower in level + 1..layout.rails.size {
      not layout.rails[lower].is_reached_at(after)
        and layout.rails[lower].count_at(after) == layout.rails[lower].count_at(before)
    } by {
      lower_rails_wait(layout, sculpture.design, before, level + 1, lower)
    }
  } else {
    carry_counts_up(sculpture, model.tipped(sculpture, level), ball, before, level + 1)
  }
}

// Balls at the front of the tray play no part in a carry.
pub proof fn carry_ignores_the_tray(
  sculpture: Sculpture,
  model: Model,
  ball: Ball,
  level: Int,
  lifted: Int,
) {
  require 0 <= lifted <= model.tray.size
  decreases sculpture.layout.rails.size - level
  claim if model.carried(sculpture, ball, level) is some(after) {
    lifted <= after.tray.size
      and Model { ..model, tray: model.tray[lifted..] }.carried(sculpture, ball, level)
        == Model { ..after, tray: after.tray[lifted..] }
  }

  if 0 <= level < min(model.rails.size, sculpture.layout.rails.size) {
    tipped = model.tipped(sculpture, level)
    prove tipped.tray[lifted..] == model.tray[lifted..] + model.rails[level].reversed()
    carry_ignores_the_tray(sculpture, tipped, ball, level + 1, lifted)
  }
}

pub proof fn rails_hold_what_they_show(sculpture: Sculpture, model: Model, instant: Instant) {
  require model.shows(sculpture, instant)
  claim model.ball_count() == model.tray.size + sculpture.layout.balls_held(instant)
}

proof fn carry_adds_a_ball(sculpture: Sculpture, model: Model, ball: Ball, level: Int) {
  decreases sculpture.layout.rails.size - level
  claim if model.carried(sculpture, ball, level) is some(after) {
    after.ball_count() == model.ball_count() + 1
  }

  if 0 <= level < min(model.rails.size, sculpture.layout.rails.size) {
    carry_adds_a_ball(sculpture, model.tipped(sculpture, level), ball, level + 1)
  }
}
