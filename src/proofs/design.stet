// A design's beats come one after another, and are numbered in that order.
part of design

import ./arithmetic

pub proof fn next_beat(design: Design, instant: Instant) {
  require design.runs_on_from(instant)
  claim design.has_beat(design.beat_after(instant)) and instant < design.beat_after(instant)
  claim design.beats_between(instant, design.beat_after(instant)) == 1
  claim instant.time + design.timing.beat <= day

  beat = design.timing.beat
  arithmetic.next_multiple(instant.time, day, beat)
}

pub proof fn beats_are_in_order(design: Design, earlier: Instant, later: Instant) {
  require design.has_beat(earlier), design.has_beat(later), earlier < later
  claim design.beats_between(earlier, later) > 0

  if earlier.date < later.date {
    calendar.days_are_in_order(design.calendar, earlier.date, later.date)
  }
}

// Returns the beat that `instant` follows.
pub spec fn Design.beat_before(self, instant: Instant) -> Instant {
  require @has_beat(instant), @start < instant
  claim @runs_on_from(result) and @beat_after(result) == instant

  beat = @timing.beat
  if instant.time > 0 {
    proof arithmetic.previous_multiple(instant.time, beat)
    proof if instant.date == @start.date {
      arithmetic.next_multiple(@start.time, instant.time, beat)
    }

    return Instant { date: instant.date, time: instant.time - beat }
  }

  proof arithmetic.previous_multiple(day, beat)
  proof arithmetic.next_multiple(@start.time, day, beat)
  Instant { date: @calendar.day_before(instant.date), time: day - beat }
}

pub proof fn beat_before_is_within(design: Design, from: Instant, to: Instant) {
  require design.has_beat(from), design.has_beat(to), from < to

  spec last = design.beat_before(to)
  claim from <= last and 0 <= design.beats_between(from, last) == design.beats_between(from, to) - 1

  next_beat(design, last)
  beats_are_in_order(design, from, to)
}

// An instant that's a whole number of beats from the Nowruz of year 0 is a beat.
pub proof fn beat_is_numbered(
  design: Design,
  from: Instant,
  to: Instant,
  number: Int,
  instant: Instant,
) {
  spec time = number * design.timing.beat

  require design.has_beat(from), design.has_beat(to)
  require design.calendar.time_before(from) <= time < design.calendar.time_before(to)
  require if 0 <= time < design.calendar.days_before_year(calendar.max_year + 1) * day {
    design.calendar.has_instant(instant) and design.calendar.time_before(instant) == time
  }

  claim design.runs_on_from(instant) and from <= instant < to

  calendar.later_years(design.calendar, from.date.year, from.date.year)
  calendar.later_years(design.calendar, design.until, calendar.max_year + 1)
  calendar.dates_compare_as_numbers(design.calendar, design.last_nowruz(), to.date)
  calendar.instants_compare_as_numbers(design.calendar, instant, from)
  calendar.instants_compare_as_numbers(design.calendar, instant, to)
}
