// Calendars and designs that several modules' tests share.
import ./calendar { Calendar, Date, Instant, Month, Year }
import ./design { Design }
import ./schedule { Timing }
import ./sculpture { Sculpture }
import ./stop { Stop }
import ./timetable

pub fn persian_calendar() -> Calendar {
  names = "Farvardin Ordibehesht Khordad Tir Mordad Shahrivar Mehr Aban Azar Dey Bahman"
  var months = List<Month>()
  for index, name in names.words().list() {
    length = if index < 6 { 31 } else { 30 }
    months.push(Month { name, common: length, leap: length })
  }

  months.push(Month { name: "Esfand", common: 29, leap: 30 })
  Calendar.new(months, [1403, 1408, 1412, 1416, 1420, 1424, 1428, 1432], 33)
}

pub const nowruz_text: Str = embed "../designs/nowruz.txt"

pub fn nowruz() -> Design { design.parse(nowruz_text) }

// With a gap of 2s, a new decade's carry takes nearly three beats.
pub fn nowruz_with_wide_gap(lift: Str) -> Design {
  design.parse(nowruz_text.replace("gap 700ms", "gap 2s").replace("lift 12s", "lift {lift}"))
}

type Few = Int where 1 <= it <= 4
type Beat = day | half_day | four_hours | half_hour

// A generated design that's small enough to run from end to end. Its years lie around 100, so that
// carries reach the third year rail. Its months may have one day, and its years one month.
pub data Sketch {
  first_month: (Few, Few),
  other_months: [(Few, Few)?; 2],
  leap_year: Few,
  cycle: Few?,
  start_year: u8,
  start_day: u8,
  start_beat: u8,
  years: u8,
  beat: Beat,
}

pub fn Sketch.design(self) -> Design {
  var months = List<Month>()
  for (common, leap) in [@first_month] + @other_months.filter_map(lengths => lengths) {
    months.push(Month { name: "M{months.size + 1}", common, leap })
  }

  cycle: Year? = if @cycle is some(years) { years } else { none }
  calendar = Calendar.new(months, [96 + @leap_year], cycle)
  var date = Date { year: 100 - Int(@start_year) % 13, month: 1, day: 1 }
  for _ in 0..@start_day % 12 { date = calendar.day_after(date) }
  per_day = match @beat {
    :day => 1
    :half_day => 2
    :four_hours => 6
    :half_hour => 48
  }

  beat = 86_400_000 / per_day
  Design {
    calendar,
    start: Instant { date, time: Int(@start_beat) % per_day * beat },
    until: date.year + 1 + Int(@years) % 14,
    balls: none,
    timing: Timing { beat },
  }
}

// Each part's time, as a share of the beat. They're slow enough that the lift is often held, and
// round enough that events often tie.
type Share = Int where 1 <= it <= 12
pub data Speeds { lift: Share, ramp: Share, tip: Share, gap: Share, chute: Share, cam: Share }

pub fn Sketch.design_with(self, speeds: Speeds) -> Design {
  var wanted = @design()
  beat = wanted.timing.beat
  unit = beat / 240
  wanted.timing = Timing {
    beat,
    lift: speeds.lift * 20 * unit,
    ramp: speeds.ramp * unit,
    tip: speeds.tip * unit,
    gap: speeds.gap * unit,
    chute: speeds.chute * unit,
    cam: speeds.cam * 10 * unit,
  }

  wanted
}

// Lists every beat from the start to the last Nowruz, straight from the months' lengths.
pub fn every_beat(design: Design) -> List<Instant> {
  var beats = List<Instant>()
  for year in design.start.date.year..design.until {
    is_leap = design.calendar.leap_places.has(year % design.calendar.cycle)
    for index, month in design.calendar.months {
      for day in 1..=(if is_leap { month.leap } else { month.common }) {
        for time in 0..86_400_000 by design.timing.beat {
          instant = Instant { date: Date { year, month: index + 1, day }, time }
          if instant >= design.start { beats.push(instant) }
        }
      }
    }
  }

  beats.push(Instant { date: Date { year: design.until, month: 1, day: 1 }, time: 0 })
  beats
}

// A generated stop. It's switched on a few milliseconds, part of a day or many days from its
// reading, or from when the lift would next leave. One in three is before that. Only a lift that's
// quicker than a gap is ever still held once a carry has finished.
pub data Outage {
  sketch: Sketch,
  speeds: Speeds,
  has_quick_lift: Bool,
  beat: u16,
  is_from_pickup: Bool,
  side: u8,
  days: u8?,
  time: u8?,
  nudge: u8,
}

// Returns the sculpture and its stop, or none if the design is too slow.
pub fn Outage.build(self) -> (Sculpture, Stop)? {
  var design = @sketch.design_with(@speeds)
  if @has_quick_lift { design.timing.lift /= 240 }
  built = sculpture.accept(design) catch _ { return none }

  // The reading is often a midnight, so that it follows a long carry.
  beats = every_beat(design)
  var reading = beats[Int(@beat) % (beats.size - 1)]
  if @beat % 3 == 0 { reading = max(Instant { ..reading, time: 0 }, design.start) }
  length = Int(@days else 0) % 20 * calendar.day
    + Int(@time else 0) * (design.timing.beat / 120)
    + @nudge % 3
  from = if @is_from_pickup {
    timetable.next_pickup(built, reading)
  } else {
    design.calendar.time_number(reading)
  }

  wanted = if @side % 3 == 1 { from - length } else { from + length }
  moment = design.calendar.instant_of(max(wanted, design.calendar.time_number(design.start)))
  stop = Stop.new(built, reading, min(moment, design.last_moment())) catch _ {
    panic("it's a beat")
  }

  (built, stop)
}

// The same, but for a stop that may be switched on as it is. If the reading's date would be later,
// the moment is moved to that date.
pub fn Outage.build_to_run(self) -> (Sculpture, Stop)? {
  (built, stop) = try @build()
  moment = Instant { ..stop.moment, date: max(stop.moment.date, stop.reading.date) }
  (built, Stop { ..stop, moment })
}

type Place = Int where 0 <= it < 120

// A generated calendar that runs for up to 65,536 years. Its cycle may share factors with ten, and
// its leap years may be longer or shorter than the others.
pub data Era {
  months: [(Few, Few); 2],
  leap_years: [Place?; 6],
  spacing: Few,
  cycle: Place?,
  start_year: u16,
  years: u16,
}

pub fn Era.design(self) -> Design {
  months = @months.map(((common, leap)) => Month { name: "M", common, leap: 3 * leap - 2 })
  spacing = [1, 7, 10, 500][@spacing - 1]
  leap_years = @leap_years.filter_map(place => place).map(place => Year(place * spacing + 99))
  cycle: Year? = if @cycle is some(years) { years + 1 } else { none }
  Design {
    calendar: Calendar.new(months, leap_years, cycle),
    start: Instant { date: Date { year: @start_year, month: 2, day: 1 }, time: 0 },
    until: 1 + Int(@start_year) + @years,
    balls: none,
    timing: Timing { beat: 86_400_000 },
  }
}
