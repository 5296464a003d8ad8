// Jumps to a distant beat without stepping through those before it.
//
// A rail's lap is the time in which it gains one ball: a day for the day rail, a month for the
// month rail, and so on. The rails above it are empty when a lap begins and when it ends. So all
// that a lap does is to shuffle the tray and pass one ball on, in a way that doesn't depend on
// which balls they are. A day's shuffle is found by running a tray of position numbers through it,
// and each longer lap's is put together from those of the rail above. Each is found once, and then
// remembered. A shuffle leaves the ball that's passed on at the tray's end.
import ./calendar { Date, Instant, day, nowruz }
import ./cam { Cam }
import ./clockwork { Clockwork }
import ./design { max_balls }
import ./machine { Ball, Machine }
import ./sculpture { Sculpture }
import ./shuffle { Shuffle }

// `room` is how many more positions may be remembered for days and months. It only runs out if a
// year has thousands of days, and the rest are then found afresh. Years are too dear for that.
// `spare` is scratch space, which saves an allocation for each lap.
pub type Shuffles {
  clockwork: Clockwork,
  has_short_cycle: Bool,
  known: Map<Int, Frozen<Shuffle>> = Map(),
  room: Int = 1 << 25,
  spare: List<Ball> = [],
}

// Each place in the leap cycle where a decade can begin has its own shuffles for decades and longer
// laps. If those places times the number of balls is above this, they'd take too much memory.
const long_lap_budget = 1 << 19

// Returns the sculpture as it is once the ball for `target` has settled.
pub fn machine_at(sculpture: Sculpture, target: Instant) -> Machine {
  var machine = Machine.new(sculpture), shuffles = Shuffles.new(sculpture)
  shuffles.jump(sculpture, edit machine, sculpture.design.start, target)
  machine
}

pub fn Shuffles.new(sculpture: Sculpture) -> Shuffles {
  cycle = sculpture.design.calendar.cycle
  Shuffles {
    clockwork: Clockwork.new(sculpture.layout),
    has_short_cycle: cycle / cycle.gcd(10) * sculpture.balls <= long_lap_budget,
  }
}

// Takes a machine that has settled at the beat `from` on to the beat `target`. It may have had
// balls taken out, but it has to have enough.
pub fn Shuffles.jump(
  edit self,
  sculpture: Sculpture,
  edit machine: Machine,
  from: Instant,
  target: Instant,
) {
  design = sculpture.design
  var now = from
  if now.time > 0 and now.date < target.date {
    machine.step(sculpture, (day - now.time) / design.timing.beat)
    now = Instant { date: design.calendar.day_after(now.date), time: 0 }
  }

  while now.date < target.date {
    level = longest_lap(sculpture, now.date, target.date)
    ball = @pass_lap(sculpture, edit machine.tray, level, now.date)
    now.date = lap_end(sculpture, level, now.date)
    if level > sculpture.layout.day_rail { machine.cam = Cam.new(design.calendar, now.date) }
    machine.carry(sculpture, ball, from: level)
  }

  machine.step(sculpture, (target.time - now.time) / design.timing.beat)
  if machine.reading(sculpture) != target { panic("the rails show the wrong date") }
}

// Returns the lowest rail whose lap begins on `date`, and ends by `limit`.
fn longest_lap(sculpture: Sculpture, date: Date, limit: Date) -> Int {
  layout = sculpture.layout
  lowest = layout.rails.size - 1
  for level in layout.day_rail..lowest {
    begins = match layout.rails[level + 1].role {
      :years(worth) => date == nowruz(date.year) and date.year % worth == 0
      else => date.day == 1
    }

    if not begins or lap_end(sculpture, level + 1, date) > limit { return level }
  }

  lowest
}

fn lap_end(sculpture: Sculpture, level: Int, start: Date) -> Date {
  calendar = sculpture.design.calendar
  match sculpture.layout.rails[level].role {
    :clock(_) => panic("a lap is at least a day")
    :days => calendar.day_after(start)
    :months if start.month < calendar.months.size => Date { ..start, month: start.month + 1 }
    :months => nowruz(start.year + 1)
    :years(worth) => nowruz(start.year + worth)
  }
}

// Returns a number that stands for the lengths of a lap's months, or none if the lap isn't worth
// remembering.
fn Shuffles.lap_pattern(self, sculpture: Sculpture, level: Int, start: Date) -> Int? {
  calendar = sculpture.design.calendar
  match sculpture.layout.rails[level].role {
    :clock(_) | :days => 0
    :months => calendar.month_length(start.year, start.month)
    :years(1) => Int(calendar.is_leap(start.year))
    :years(_) if @has_short_cycle => start.year % calendar.cycle
    :years(worth) => {
      // Laps that have no leap year are all alike.
      if calendar.next_leap(start.year) is some(leap) and leap < start.year + worth { return none }
      0
    }
  }
}

// Puts the tray through the lap that begins on `start`, and returns the ball that's passed on.
fn Shuffles.pass_lap(
  edit self,
  sculpture: Sculpture,
  edit tray: List<Ball>,
  level: Int,
  start: Date,
) -> Ball {
  shuffle = @of_lap(sculpture, tray.size, level, start)
  shuffle.apply(edit tray, edit @spare)
  tray.remove(tray.size - 1)
}

fn Shuffles.of_lap(
  edit self,
  sculpture: Sculpture,
  tray_size: Int,
  level: Int,
  start: Date,
) -> Frozen<Shuffle> {
  pattern = @lap_pattern(sculpture, level, start)
    else return Frozen.of(@find(sculpture, tray_size, level, start))

  // Laps that agree in these three have the same shuffle.
  lap = (pattern * sculpture.layout.rails.size + level) * (max_balls + 1) + tray_size
  if @known.get(lap) is some(shuffle) { return shuffle }

  found = Frozen.of(@find(sculpture, tray_size, level, start))
  if level < sculpture.layout.year_rail() {
    if @room < tray_size { return found }
    @room -= tray_size
  }

  @known[lap] = found
  found
}

fn Shuffles.find(
  edit self,
  sculpture: Sculpture,
  tray_size: Int,
  level: Int,
  start: Date,
) -> Shuffle {
  if level == sculpture.layout.day_rail { return @find_day(tray_size) }

  // Each of the shorter laps leaves its ball just behind the tray that the next one shuffles. So
  // those balls end up last on first, as they would be by tipping.
  month_length = sculpture.design.calendar.month_length(start.year, start.month)
  parts = sculpture.layout.capacity(level - 1, month_length) + 1
  var whole = Shuffle.identity(tray_size), date = start
  for done in 0..parts {
    part = @of_lap(sculpture, tray_size - done, level - 1, date)
    whole.then(part, edit @spare)

    // All days are alike, so they needn't be dated.
    if level > sculpture.layout.month_rail() { date = lap_end(sculpture, level - 1, date) }
  }

  whole.then_send_back(tray_size - parts)
  whole
}

// Runs a day on balls that are numbered by their positions in the tray.
fn Shuffles.find_day(edit self, tray_size: Int) -> Shuffle {
  @spare.clear()
  for position in 0..tray_size { @spare.push(Ball(position)) }
  @clockwork.run_day(edit @spare)
  beats = @clockwork.beats()
  carried = @spare[beats - 1]
  @spare.push(carried)
  Shuffle.of(@spare[beats..])
}
