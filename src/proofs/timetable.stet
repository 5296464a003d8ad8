// Why the timetable's times are instants that a calendar can name.
part of timetable

import ../design { next_beat }
import ../sculpture { slack_is_short }

pub proof fn drops_within_calendar(sculpture: Sculpture, shown: Instant) {
  spec design = sculpture.design

  require has_next(sculpture, shown)

  claim drop_after(sculpture, shown) < (design.calendar.days_before_year(design.until) + 1) * day
  claim drop_after(sculpture, shown)
    <= design.calendar.days_before_year(calendar.max_year + 1) * day

  lift_catches_up(sculpture, shown)
  slack_is_short(sculpture, shown)
  calendar.dates_compare_as_numbers(
    design.calendar,
    design.last_nowruz(),
    design.beat_after(shown).date,
  )
}

// The lift takes the next ball no sooner than the beat that's shown, and before that day ends.
pub proof fn picks_up_that_day(sculpture: Sculpture, shown: Instant) {
  spec design = sculpture.design

  require has_next(sculpture, shown)

  claim design.calendar.time_before(shown)
    <= drop_after(sculpture, shown) - design.timing.lift
    < (design.calendar.days_before(shown.date) + 1) * day

  lift_catches_up(sculpture, shown)
  slack_is_short(sculpture, shown)
}
