// Why the table of homecomings gives the same day as the clock rails' laps do.
part of clockwork

import ./laps { after_laps, month_after }

// The table for one lap of the rail at that level.
spec fn homecomings_above(layout: Layout, level: Int) -> List<Int> {
  require level <= layout.rails.size

  if level <= 0 { return [] }
  above = homecomings_above(layout, level - 1)
  slots = layout.rails[level - 1].slots
  repeated(above, slots + 1) + passed_on(above.size + 1, slots)
}

spec fn repeated(table: [Int], laps: Int) -> List<Int> {
  claim result.size == max(laps, 0) * table.size
  claim if laps > 0 { table.is_prefix_of(result) }

  if laps <= 0 { return [] }
  repeated(table, laps - 1) + shifted(table, (laps - 1) * (table.size + 1))
}

spec fn shifted(table: [Int], by_beats: Int) -> List<Int> { table.map(lifted => lifted + by_beats) }

// The balls that laps of that many beats pass on, last first.
spec fn passed_on(beats: Int, laps: Int) -> List<Int> {
  claim result.size == max(laps, 0)
  claim every at, lifted in result { lifted == (laps - at) * beats - 1 }

  range_list(0, laps).map(at => (laps - at) * beats - 1)
}

// Whether a tray of more than `held` balls has each of them back before it's lifted again.
spec fn is_in_time(table: [Int], held: Int) -> Bool {
  every at, lifted in table { 0 <= lifted < at + held }
}

proof fn repeats_are_in_time(table: [Int], held: Int, laps: Int) {
  require is_in_time(table, held), laps >= 0
  claim is_in_time(repeated(table, laps), held + laps - 1)

  if laps > 0 { repeats_are_in_time(table, held, laps - 1) }
}

proof fn homecomings_are_in_time(layout: Layout, level: Int) {
  require layout.is_odometer(), 0 <= level <= layout.day_rail
  claim layout.slots_above(level) >= 0
  claim is_in_time(homecomings_above(layout, level), layout.slots_above(level))

  if level > 0 {
    above = homecomings_above(layout, level - 1)
    slots = layout.rails[level - 1].slots
    homecomings_are_in_time(layout, level - 1)
    repeats_are_in_time(above, layout.slots_above(level - 1), slots + 1)
  }
}

// Whether the balls that join the tray `queue[front..back]` are those that the table names.
spec fn follows(queue: [Ball], front: Int, back: Int, table: [Int]) -> Bool {
  0 <= front < back and back + table.size <= queue.size and every at, lifted in table {
    0 <= front + lifted < queue.size and queue[back + at] == queue[front + lifted]
  }
}

spec fn picked(queue: [Ball], front: Int, table: [Int]) -> List<Ball> {
  table.map(lifted => queue.get(front + lifted) else 0)
}

proof fn queue_does_a_lap(
  sculpture: Sculpture,
  level: Int,
  month: Int,
  queue: [Ball],
  front: Int,
  back: Int,
) {
  require 0 <= level <= sculpture.layout.day_rail,
    back - front > sculpture.layout.slots_above(level)

  spec table = homecomings_above(sculpture.layout, level)

  require follows(queue, front, back, table)
  decreases (level, 0)

  claim lapped(sculpture, level, month, queue[front..back])
    == queue[front + table.size + 1..back + table.size] + [queue[front + table.size]]

  if level > 0 {
    above = homecomings_above(sculpture.layout, level - 1)
    slots = sculpture.layout.rails[level - 1].slots
    beats = above.size + 1
    homecomings_are_in_time(sculpture.layout, level - 1)
    queue_does_laps(sculpture, level - 1, month, queue, front, back, slots + 1)
    tipped = back + (slots + 1) * above.size
    prove table.size + 1 == (slots + 1) * beats and tipped + slots == back + table.size
    one_more_passed(queue, front, beats, slots)
    prove after_laps(sculpture, level - 1, month, queue[front..back], slots + 1)
      == queue[front + table.size + 1..tipped]
        + [queue[front + table.size]]
        + queue[tipped..tipped + slots]
  }
}

proof fn one_more_passed(queue: [Ball], front: Int, beats: Int, laps: Int) {
  require laps >= 0, 0 <= front + (laps + 1) * beats - 1 < queue.size
  claim picked(queue, front, passed_on(beats, laps + 1))
    == [queue[front + (laps + 1) * beats - 1]] + picked(queue, front, passed_on(beats, laps))
}

proof fn queue_does_laps(
  sculpture: Sculpture,
  level: Int,
  month: Int,
  queue: [Ball],
  front: Int,
  back: Int,
  laps: Int,
) {
  require 0 <= level < sculpture.layout.day_rail, laps >= 0
  require back - front >= max(sculpture.layout.slots_above(level), 0) + laps

  spec table = homecomings_above(sculpture.layout, level)

  require follows(queue, front, back, repeated(table, laps))
  decreases (level, laps)

  claim laps * table.size >= 0
  claim after_laps(sculpture, level, month, queue[front..back], laps)
    == queue[front + laps * table.size + laps..back + laps * table.size]
      + picked(queue, front, passed_on(table.size + 1, laps))

  if laps > 0 {
    done = laps - 1
    home = done * table.size
    later = shifted(table, home + done)
    prove repeated(table, laps) == repeated(table, done) + later
    queue_does_laps(sculpture, level, month, queue, front, back, done)
    queue_does_a_lap(sculpture, level, month, queue, front + home + done, back + home)
    one_more_passed(queue, front, table.size + 1, done)
    prove month_after(sculpture, level, month, done) == month
  }
}

proof fn queue_does_a_day(
  sculpture: Sculpture,
  month: Int,
  homecomings: [u32],
  tray: [Ball],
  queue: [Ball],
) {
  spec layout = sculpture.layout

  require homecomings == homecomings_above(layout, layout.day_rail)
  require tray.size > layout.slots_above(layout.day_rail)
  require queue.size == tray.size + homecomings.size, queue[..tray.size] == tray
  require every at, lifted in homecomings {
    lifted >= tray.size + at or queue[tray.size + at] == queue[lifted]
  }

  claim tray.size > 0
  claim queue[homecomings.size + 1..] + [queue[homecomings.size]]
    == lapped(sculpture, layout.day_rail, month, tray)

  homecomings_are_in_time(layout, layout.day_rail)
  queue_does_a_lap(sculpture, layout.day_rail, month, queue, 0, tray.size)
}
