// Why a day's load, and its clock rails, are what the rails really hold.
part of supply

import ./arithmetic
import ../layout { worths_are_whole_beats }

proof fn rails_hold_the_load(design: Design, layout: Layout, beat: Instant) {
  require layout.fits(design), design.has_beat(beat)

  spec most = balls_to_show(beat.date) + layout.slots_above(layout.day_rail)
  claim layout.balls_held(beat) <= most
  claim if beat.time + design.timing.beat == day { layout.balls_held(beat) == most }

  clock_holds_its_slots(design, layout, beat, layout.day_rail)
  year_rails_hold_the_digits(design, layout, beat, layout.year_rail())
  prove layout.rails
    == layout.rails[..layout.day_rail]
      + [layout.rails[layout.day_rail], layout.rails[layout.month_rail()]]
      + layout.rails[layout.year_rail()..]
}

proof fn clock_holds_its_slots(design: Design, layout: Layout, beat: Instant, rails: Int) {
  require layout.fits(design), design.has_beat(beat), 0 <= rails <= layout.day_rail

  spec held = layout.rails[..rails].sum(rail => rail.count_at(beat))
  spec slots = layout.slots_above(rails)
  claim held <= slots
  claim if beat.time + design.timing.beat == day { held == slots }

  if rails > 0 {
    clock_holds_its_slots(design, layout, beat, rails - 1)
    rail = layout.rails[rails - 1]
    worths_are_whole_beats(layout, design, rails - 1)
    arithmetic.digit_counts_up(beat.time, design.timing.beat, rail.worth(), rail.slots + 1)
    prove day % layout.rails[rails].worth() == 0
  }
}

proof fn year_rails_hold_the_digits(design: Design, layout: Layout, beat: Instant, level: Int) {
  require layout.fits(design),
    design.has_beat(beat),
    layout.year_rail() <= level < layout.rails.size
  decreases layout.rails.size - level
  claim layout.rails[level..].sum(rail => rail.count_at(beat))
    == digits_total(beat.date.year / layout.rails[level].worth())

  worth = layout.rails[level].worth()
  arithmetic.digit_splits(beat.date.year, worth, 10)
  if level + 1 < layout.rails.size {
    year_rails_hold_the_digits(design, layout, beat, level + 1)
  } else {
    division_is_unique(beat.date.year, worth * 10, 0, beat.date.year)
  }
}

proof fn closing_beat_is_fullest(design: Design, layout: Layout, date: Date) {
  require layout.fits(design), is_within(design.calendar, design.start.date, design.until, date)

  spec last = Instant { date, time: day - design.timing.beat }
  claim design.runs_on_from(last)
  claim layout.balls_held(last) == balls_to_show(date) + layout.slots_above(layout.day_rail)

  rails_hold_the_load(design, layout, last)
}
