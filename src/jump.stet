// Jumps to a distant beat without stepping through those before it.
//
// A rail's lap is the time in which it gains one ball: a day for the day rail, a month for the
// month rail, and so on. The rails above it are empty when a lap begins and when it ends. So all
// that a lap does is to shuffle the tray and pass one ball on, in a way that doesn't depend on
// which balls they are. A day's shuffle is found by running a tray of position numbers through it,
// and each longer lap's is put together from those of the rail above. Each is found once, and then
// remembered. A shuffle leaves the ball that's passed on at the tray's end.
part proofs/jump

import ./calendar { Date, Instant, day, nowruz }
import ./cam { Cam }
import ./clockwork { Clockwork }
import ./design { BallCount, max_balls }
import ./machine { Ball, Machine }
import ./model { Model }
import ./proofs/laps { after_laps, lapped, month_after }
import ./sculpture { Sculpture }
import ./shuffle { Shuffle }

// `room` is how many more positions may be remembered for days and months. It only runs out if a
// year has thousands of days, and the rest are then found afresh. Years are too dear for that.
// `spare` is scratch space, which saves an allocation for each lap.
pub type Shuffles {
  clockwork: Clockwork,
  has_short_cycle: Bool,
  known: Map<Int, Frozen<Shuffle>> = Map(),
  room: Int = 1 << 25,
  spare: List<Ball> = [],
}

// Whether these are the clockwork and the laps of that sculpture.
pub spec fn Shuffles.suit(self, sculpture: Sculpture) -> Bool {
  @clockwork.suits(sculpture.layout) and are_right(sculpture, @has_short_cycle, @known)
}

// Each place in the leap cycle where a decade can begin has its own shuffles for decades and longer
// laps. If those places times the number of balls is above this, they'd take too much memory.
const long_lap_budget = 1 << 19

// Returns the sculpture as it is once the ball for `target` has settled.
pub fn machine_at(sculpture: Sculpture, target: Instant) -> Machine {
  spec design = sculpture.design
  proved require sculpture.has_enough_balls(), design.has_beat(target)

  // Stepping gets there too, and leaves every ball in the same place. The rails show that beat.
  spec first = Machine.new(sculpture).model(sculpture)
  claim first.stepped(sculpture, design.beats_between(design.start, target))
    == result.model(sculpture)
  claim result.shows(sculpture, target) and result.model(sculpture).ball_count() == sculpture.balls

  // Each ball is in exactly one place.
  claim every number: Ball {
    result.copies_of(number) == Int(1 <= number <= sculpture.balls)
  }

  var shuffles = Shuffles.new(sculpture)
  shuffles.machine_at(sculpture, target)
}

// Does the same, and keeps the laps that it finds for the next jump.
pub fn Shuffles.machine_at(edit self, sculpture: Sculpture, target: Instant) -> Machine {
  spec design = sculpture.design
  proved require @suit(sculpture), sculpture.has_enough_balls(), design.has_beat(target)
  spec first = Machine.new(sculpture).model(sculpture)
  claim first.stepped(sculpture, design.beats_between(design.start, target))
    == result.model(sculpture)
  claim result.shows(sculpture, target) and result.model(sculpture).ball_count() == sculpture.balls
  claim every number: Ball {
    result.copies_of(number) == Int(1 <= number <= sculpture.balls)
  }

  claim @suit(sculpture)

  var machine = Machine.new(sculpture)
  proof model.stepping_gets_there(sculpture, machine.model(sculpture), design.start, target)
  @jump(sculpture, edit machine, sculpture.design.start, target)
  machine
}

pub fn Shuffles.new(sculpture: Sculpture) -> Shuffles {
  claim result.suit(sculpture)

  cycle = sculpture.design.calendar.cycle
  Shuffles {
    clockwork: Clockwork.new(sculpture.layout),
    has_short_cycle: cycle / cycle.gcd(10) * sculpture.balls <= long_lap_budget,
  }
}

// Takes a machine that has settled at the beat `from` on to the beat `target`. It may have had
// balls taken out, but it has to have enough.
pub fn Shuffles.jump(
  edit self,
  sculpture: Sculpture,
  edit machine: Machine,
  from: Instant,
  target: Instant,
) {
  require sculpture.design.calendar.has(from.date)
  proved require @suit(sculpture)
  claim @suit(sculpture)

  // If stepping would get there, this leaves every ball where that would.
  claim if can_step(sculpture, old machine, from, target) {
    (old machine).model(sculpture).stepped(sculpture, sculpture.design.beats_between(from, target))
        == machine.model(sculpture)
      and machine.shows(sculpture, target)
  }

  // No ball is lost or doubled.
  claim every number: Ball { machine.copies_of(number) == (old machine).copies_of(number) }

  design = sculpture.design
  spec is_sound = can_step(sculpture, machine, from, target)
  spec goal = if is_sound {
    outcome(sculpture, machine.model(sculpture), from, target)
  } else {
    none
  }

  var now = from
  if now.time > 0 and now.date < target.date {
    proof if is_sound {
      step_to_midnight(sculpture, machine.model(sculpture), now, target)
    }

    machine.step(sculpture, (day - now.time) / design.timing.beat)
    now = Instant { date: design.calendar.day_after(now.date), time: 0 }
  }

  while now.date < target.date {
    invariant @suit(sculpture) and design.calendar.has(now.date)
    invariant if is_sound {
      can_step(sculpture, machine, now, target)
        and outcome(sculpture, machine.model(sculpture), now, target) == goal
        and (now.time == 0 or now.date == target.date)
    }

    level = longest_lap(sculpture, now.date, target.date)
    spec before = machine
    spec began = now
    ball = @pass_lap(sculpture, edit machine.tray, level, now.date)
    now.date = lap_end(sculpture, level, now.date)
    proof if is_sound {
      jump_a_lap(sculpture, before.model(sculpture), level, began, now, target)
    }

    if level > sculpture.layout.day_rail { machine.cam = Cam.new(design.calendar, now.date) }
    prove if is_sound {
      machine.suits(sculpture)
        and machine.model(sculpture).carried(sculpture, ball, level)
          == laps.jumped(sculpture, before.model(sculpture), level)
    }

    machine.carry(sculpture, ball, from: level)
  }

  proof if is_sound { beats_within_a_day(design, now, target) }
  machine.step(sculpture, (target.time - now.time) / design.timing.beat)
  if machine.reading(sculpture) != target { panic("the rails show the wrong date") }
}

// Whether the machine shows one beat, and has the balls to step from there to another.
pub spec fn can_step(sculpture: Sculpture, machine: Machine, from: Instant, to: Instant) -> Bool {
  sculpture.design.spans(from, to)
    and machine.shows(sculpture, from)
    and machine.model(sculpture).stepped(sculpture, sculpture.design.beats_between(from, to))
      is not none
}

// Returns the lowest rail whose lap begins on `date`, and ends by `limit`.
fn longest_lap(sculpture: Sculpture, date: Date, limit: Date) -> Int {
  proved require sculpture.design.calendar.has(date)
  claim can_begin(sculpture, result, date)
  claim every level in sculpture.layout.day_rail..result + 1 {
    sculpture.layout.rails[level].is_reached_at(Instant { date, time: 0 })
  }

  claim result == sculpture.layout.day_rail or lap_end(sculpture, result, date) <= limit

  layout = sculpture.layout
  lowest = layout.rails.size - 1
  for level in layout.day_rail..lowest {
    begins = match layout.rails[level + 1].role {
      :years(worth) => date == nowruz(date.year) and date.year % worth == 0
      else => date.day == 1
    }

    if not begins or lap_end(sculpture, level + 1, date) > limit { return level }
  }

  lowest
}

fn lap_end(sculpture: Sculpture, level: Int, start: Date) -> Date {
  proved require can_begin(sculpture, level, start)
  claim if level == sculpture.layout.day_rail {
    result == sculpture.design.calendar.day_after(start)
  }

  claim if level > sculpture.layout.day_rail {
    can_begin(sculpture, level, result)
      and start < result
      and month_of(sculpture, result)
        == month_after(sculpture, level, month_of(sculpture, start), 1)
  }

  calendar = sculpture.design.calendar
  match sculpture.layout.rails[level].role {
    :clock(_) => panic("a lap is at least a day")
    :days => calendar.day_after(start)
    :months if start.month < calendar.months.size => Date { ..start, month: start.month + 1 }
    :months => nowruz(start.year + 1)
    :years(worth) => nowruz(start.year + worth)
  }
}

// Returns a number that stands for the lengths of a lap's months, or none if the lap isn't worth
// remembering.
fn Shuffles.lap_pattern(self, sculpture: Sculpture, level: Int, start: Date) -> Int? {
  proved require can_begin(sculpture, level, start)
  claim if result is some(pattern) {
    has_pattern(sculpture, @has_short_cycle, level, start, pattern)
  }

  calendar = sculpture.design.calendar
  match sculpture.layout.rails[level].role {
    :clock(_) | :days => 0
    :months => calendar.month_length(start.year, start.month)
    :years(1) => Int(calendar.is_leap(start.year))
    :years(_) if @has_short_cycle => start.year % calendar.cycle
    :years(worth) => {
      // Laps that have no leap year are all alike.
      if calendar.next_leap(start.year) is some(leap) and leap < start.year + worth { return none }
      0
    }
  }
}

// Puts the tray through the lap that begins on `start`, and returns the ball that's passed on.
fn Shuffles.pass_lap(
  edit self,
  sculpture: Sculpture,
  edit tray: List<Ball>,
  level: Int,
  start: Date,
) -> Ball {
  proved require @suit(sculpture), can_begin(sculpture, level, start)
  claim @suit(sculpture)
  claim tray + [result] == lapped(sculpture, level, month_of(sculpture, start), old tray)

  shuffle = @of_lap(sculpture, tray.size, level, start)
  proof shuffle_does_the_lap(sculpture, shuffle, level, month_of(sculpture, start), tray)
  shuffle.apply(edit tray, edit @spare)
  tray.remove(tray.size - 1)
}

fn Shuffles.of_lap(
  edit self,
  sculpture: Sculpture,
  tray_size: BallCount,
  level: Int,
  start: Date,
) -> Frozen<Shuffle> {
  proved require @suit(sculpture), can_begin(sculpture, level, start)
  claim @suit(sculpture) and @has_short_cycle == old @has_short_cycle
  claim is_lap(sculpture, result, tray_size, level, month_of(sculpture, start))

  pattern = @lap_pattern(sculpture, level, start)
    else return Frozen.of(@find(sculpture, tray_size, level, start))

  // Laps that agree in these three have the same shuffle.
  lap = (pattern * sculpture.layout.rails.size + level) * (max_balls + 1) + tray_size
  spec wanted = Lap { level, start, tray_size, pattern }
  prove wanted.is_real(sculpture, @has_short_cycle) and wanted.key(sculpture) == lap
  if @known.get(lap) is some(shuffle) { return shuffle }

  found = Frozen.of(@find(sculpture, tray_size, level, start))
  if level < sculpture.layout.year_rail() {
    if @room < tray_size { return found }
    @room -= tray_size
  }

  prove every other: Lap {
    if other.is_real(sculpture, @has_short_cycle) and other.key(sculpture) == lap {
      is_lap(sculpture, found, other.tray_size, other.level, month_of(sculpture, other.start))
    }
  } by {
    same_key_same_lap(sculpture, @has_short_cycle, wanted, other)
  }

  @known[lap] = found
  found
}

fn Shuffles.find(
  edit self,
  sculpture: Sculpture,
  tray_size: BallCount,
  level: Int,
  start: Date,
) -> Shuffle {
  proved require @suit(sculpture), can_begin(sculpture, level, start)
  spec month = month_of(sculpture, start)
  claim @suit(sculpture) and @has_short_cycle == old @has_short_cycle
  claim is_lap(sculpture, result, tray_size, level, month)

  if level == sculpture.layout.day_rail {
    proof laps.same_months_same_lap(sculpture, level, month, 0, positions(tray_size))
    return @find_day(sculpture, tray_size)
  }

  // Each of the shorter laps leaves its ball just behind the tray that the next one shuffles. So
  // those balls end up last on first, as they would be by tipping.
  month_length = sculpture.design.calendar.month_length(start.year, start.month)
  parts = sculpture.layout.capacity(level - 1, month_length) + 1
  var whole = Shuffle.identity(tray_size), date = start
  proof month_numbers_split(sculpture.design.calendar, start.year, start.month)
  for done in 0..parts {
    invariant can_begin(sculpture, level - 1, date)
    invariant month_of(sculpture, date) == month_after(sculpture, level - 1, month, done)
    invariant has_sources(
      whole,
      after_laps(sculpture, level - 1, month, positions(tray_size), done),
    )

    part = @of_lap(sculpture, tray_size - done, level - 1, date)
    proof shuffles_add_up(sculpture, whole, part, level - 1, month, done)
    whole.then(part, edit @spare)

    // All days are alike, so they needn't be dated.
    if level > sculpture.layout.month_rail() { date = lap_end(sculpture, level - 1, date) }
  }

  whole.then_send_back(tray_size - parts)
  whole
}

// Runs a day on balls that are numbered by their positions in the tray.
fn Shuffles.find_day(edit self, sculpture: Sculpture, tray_size: BallCount) -> Shuffle {
  require tray_size > sculpture.layout.clock_slots()
  proved require @suit(sculpture)
  claim @suit(sculpture) and @has_short_cycle == old @has_short_cycle
  claim is_lap(sculpture, result, tray_size, sculpture.layout.day_rail, 0)

  @spare.clear()
  for position in 0..tray_size { @spare.push(Ball(position)) }
  prove @spare == positions(tray_size)
  @clockwork.run_day(edit @spare)
  beats = @clockwork.beats()
  carried = @spare[beats - 1]
  @spare.push(carried)
  prove @spare[beats..] == lapped(sculpture, sculpture.layout.day_rail, 0, positions(tray_size))
  Shuffle.of(@spare[beats..])
}
