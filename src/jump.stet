// Jumps to a distant beat without stepping through those before it.
//
// A rail's lap is the time in which it gains one ball: a day for the day rail, a month for the
// month rail, and so on. The rails above it are empty when a lap begins and when it ends. So all
// that a lap does is to shuffle the tray and pass one ball on, in a way that doesn't depend on
// which balls they are. A day's shuffle is found by stepping a tray of position numbers through it,
// and each longer lap's is put together from those of the rail above. Each is found once, and then
// remembered.
import ./calendar { Date, Instant, day, nowruz }
import ./cam { Cam }
import ./machine { Ball, Machine }
import ./sculpture { Sculpture }

// A permutation of the tray. The ball at position `carried` leaves it, and the new tray has the
// balls from the positions in `kept`.
type Shuffle { carried: u16, kept: List<u16> }

// Laps that agree in these have the same shuffle. `pattern` stands for the lengths of their months.
type Lap { level: Int, pattern: Int, tray_size: Int }

// `room` is how many more positions may be remembered for days and months. It only runs out if a
// year has thousands of days, and the rest are then found afresh. Years are too dear for that.
// `spare` is scratch space, which saves an allocation for each lap.
type Shuffles { known: Map<Lap, Shuffle> = Map(), room: Int = 1 << 25, spare: List<Ball> = [] }

// Each place in the leap cycle has its own shuffles for decades and longer laps. If the cycle times
// the number of balls is above this, they'd take too much memory, and years are passed one by one.
const long_lap_budget = 1 << 19

// Returns the sculpture as it is once the ball for `target` has settled.
pub fn machine_at(sculpture: Sculpture, target: Instant) -> Machine {
  design = sculpture.design
  var machine = Machine.new(sculpture), now = design.start
  if now.time > 0 and now.date < target.date {
    machine.step(sculpture, (day - now.time) / design.timing.beat)
    now = Instant { date: design.calendar.day_after(now.date), time: 0 }
  }

  var shuffles = Shuffles {}
  while now.date < target.date {
    level = longest_lap(sculpture, now.date, target.date)
    ball = shuffles.pass_lap(sculpture, edit machine.tray, level, now.date)
    now.date = lap_end(sculpture, level, now.date)
    if level > sculpture.layout.day_rail { machine.cam = Cam.new(design.calendar, now.date) }
    machine.carry(sculpture, ball, from: level)
  }

  machine.step(sculpture, (target.time - now.time) / design.timing.beat)
  if machine.reading(sculpture) != target { panic("the rails show the wrong date") }
  machine
}

// Returns the lowest rail whose lap begins on `date`, and ends by `limit`.
fn longest_lap(sculpture: Sculpture, date: Date, limit: Date) -> Int {
  layout = sculpture.layout
  has_long_laps = sculpture.design.calendar.cycle * sculpture.balls <= long_lap_budget
  lowest = if has_long_laps { layout.rails.size - 1 } else { layout.year_rail() }
  for level in layout.day_rail..lowest {
    begins = match layout.rails[level + 1].role {
      :years(worth) => date == nowruz(date.year) and date.year % worth == 0
      else => date.day == 1
    }

    if not begins or lap_end(sculpture, level + 1, date) > limit { return level }
  }

  lowest
}

fn lap_end(sculpture: Sculpture, level: Int, start: Date) -> Date {
  calendar = sculpture.design.calendar
  match sculpture.layout.rails[level].role {
    :clock(_) => panic("a lap is at least a day")
    :days => calendar.day_after(start)
    :months =>
      calendar.day_after(Date { ..start, day: calendar.month_length(start.year, start.month) })
    :years(worth) => nowruz(start.year + worth)
  }
}

fn lap_pattern(sculpture: Sculpture, level: Int, start: Date) -> Int {
  calendar = sculpture.design.calendar
  match sculpture.layout.rails[level].role {
    :clock(_) | :days => 0
    :months => calendar.month_length(start.year, start.month)
    :years(1) => Int(calendar.is_leap(start.year))
    :years(_) => start.year % calendar.cycle
  }
}

// Puts the tray through the lap that begins on `start`, and returns the ball that's passed on.
fn Shuffles.pass_lap(
  edit self,
  sculpture: Sculpture,
  edit tray: List<Ball>,
  level: Int,
  start: Date,
) -> Ball {
  lap = Lap { level, pattern: lap_pattern(sculpture, level, start), tray_size: tray.size }
  if @known.get(lap) is some(shuffle) { return shuffle.apply(edit tray, edit @spare) }

  found = @find(sculpture, tray.size, level, start)
  ball = found.apply(edit tray, edit @spare)
  if level < sculpture.layout.year_rail() {
    if @room < found.kept.size { return ball }
    @room -= found.kept.size
  }

  @known[lap] = found
  ball
}

// Runs a lap on a machine whose balls are numbered by their positions in the tray.
fn Shuffles.find(
  edit self,
  sculpture: Sculpture,
  tray_size: Int,
  level: Int,
  start: Date,
) -> Shuffle {
  var machine = Machine {
    tray: List.filled_by(tray_size, position => Ball(position)),
    rails: List.filled_by(level, _ => List<Ball>()),
    cam: Cam.new(sculpture.design.calendar, start),
  }

  if level == sculpture.layout.day_rail {
    machine.step(sculpture, day / sculpture.design.timing.beat - 1)
    carried = machine.tray.remove(0)
    if not machine.roll(sculpture, carried, 0, level) { panic("midnight tips every clock rail") }
    return Shuffle { carried, kept: machine.tray }
  }

  var date = start
  loop {
    carried = @pass_lap(sculpture, edit machine.tray, level - 1, date)
    if machine.roll(sculpture, carried, level - 1, level) {
      return Shuffle { carried, kept: machine.tray }
    }

    date = lap_end(sculpture, level - 1, date)
  }
}

fn Shuffle.apply(self, edit tray: List<Ball>, edit spare: List<Ball>) -> Ball {
  spare.clear()
  spare.extend(tray)
  tray.truncate(@kept.size)
  for position, source in @kept { tray[position] = spare[source] }
  spare[@carried]
}
