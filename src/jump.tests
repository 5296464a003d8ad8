import ./design
import ./samples { Sketch }

type Spare = Int where 0 <= it <= 20

// The plain version: it lifts every ball, and compares the jump with it at every `stride` beats and
// at the end.
fn compare_with_stepping(built: Sculpture, stride: Int) {
  beats = samples.every_beat(built.design)
  var stepped = Machine.new(built)
  for index, instant in beats {
    if index > 0 { stepped.step(built, 1) }
    if index % stride == 0 or index == beats.size - 1 {
      expect machine_at(built, instant) == stepped
    }
  }
}

test "a jump leaves each ball where stepping does" (sketch: Sketch, spare: Spare) {
  built = sculpture.with_extra_balls(sculpture.accept(sketch.design()), spare)
  compare_with_stepping(built, 1 + 86_400_000 / built.design.timing.beat)
}

test "a jump over centuries and millennia matches stepping, whatever the leap years" {
  leap_years = each(
    "leap 3\ncycle 4",
    "leap 1 5 9 13 17 22 26 30\ncycle 33",
    "leap 950 2000 2001",
    "leap 999 1099 1100 3999",
    "leap 0 9 500\ncycle 1001\nballs 600",
    "leap 0 9 25\ncycle 30\nballs 270",
    "leap 5000",
  )

  text = "month A 2\nmonth B 1 3\n{leap_years}\nstart 887-1-2 12:00\nuntil 4321\nbeat 12h"
  compare_with_stepping(sculpture.accept(design.parse(text)), 997)
}

test "a jump over millennia matches stepping in a calendar with no leap years" {
  text = "month A 2\nmonth B 1\nstart 887-1-2 12:00\nuntil 4321\nbeat 12h"
  compare_with_stepping(sculpture.accept(design.parse(text)), 997)
}

test "a jump past two Nowruzes of the sample matches stepping" {
  built = sculpture.accept(samples.nowruz())
  var stepped = Machine.new(built)
  stepped.step(built, (71 + 365 + 40) * 1440 - 9 * 60 + 75)
  target = Instant { date: Date { year: 1407, month: 2, day: 10 }, time: 75 * calendar.minute }
  expect machine_at(built, target) == stepped
}

test "a year's shuffle is the same if there's no room to remember its days" {
  built = sculpture.accept(samples.nowruz())
  var trays = List<List<Ball>>()
  for room in [0, 1000, 1 << 25] {
    var shuffles = Shuffles { ..Shuffles.new(built), room }
    var tray = List.filled_by(90, index => Ball(index))
    carried = shuffles.pass_lap(built, edit tray, built.layout.year_rail(), nowruz(1408))
    trays.push(tray + [carried])
  }

  expect trays[0] == trays[2] and trays[1] == trays[2]
}
