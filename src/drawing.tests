import ./calendar { Instant, nowruz }
import ./design
import ./samples { Sketch, Speeds }
import ./sculpture { Sculpture }
import ./simulation { Controls }

// Reads back the balls that follow each label. A row may go on for several lines.
fn rows_of(drawing: Str) -> Map<Text, List<Ball>> {
  var rows = Map<Text, List<Ball>>(), label = ""
  for line in drawing.lines() {
    (left, some(cells)) = line.cut_text("│") else continue
    if not left.is_blank() { label = left.trim() }
    rows.get_or_insert(label, [])
      .append(cells.words().filter_map(cell => Ball.of(try cell.to_int())))
  }

  rows
}

// The chute is drawn in the order that its balls then reach the tray.
fn expect_each_ball_in_its_place(built: Sculpture, instant: Instant) {
  var state = Simulation.new(built, instant)
  state.run_as_planned(0)
  rows = rows_of(draw(state))
  for level, rail in built.layout.rails { expect rows[rail.name()] == state.machine.rails[level] }
  expect rows["tray"] == state.machine.tray

  falling = state.motions.filter(motion => motion.activity is :falling(_, _))
  expect rows["chute"].size == falling.size
  last_home = falling.map(motion => motion.ends).max() else return
  state.run_as_planned(last_home - state.clock)
  home = state.machine.tray.filter(ball => rows["chute"].has(ball))
  expect home == rows["chute"].last_items(home.size)
}

test "a drawing has each ball in its place" (sketch: Sketch, speeds: Speeds, wait: u8) {
  built = sculpture.accept(sketch.design_with(speeds)) catch _ { return }
  time = Int(wait) * built.design.timing.beat / 480
  expect_each_ball_in_its_place(built, Instant { date: built.design.last_nowruz(), time })
}

test "a drawing with many long rails and large numbers has each ball in its place" {
  text = "month A 300\nmonth B 250\nstart 99999998-1-1\nuntil 100000001\nballs 10001\nbeat 1h"
  built = sculpture.accept(design.parse(text))
  instant = Instant { date: nowruz(100_000_000), time: each(0, 30_000, 200_000, 300_000) }
  expect_each_ball_in_its_place(built, instant)
}

test "the lift is drawn as stopped once it has dropped its last ball" {
  built = sculpture.accept(design.parse("month A 3\nstart 1-1-1"))
  (instant, lift) =
    each((built.design.start, "waiting"), (Instant { date: nowruz(2), time: 1 }, "stopped"))
  expect draw(Simulation.new(built, instant)).contains("lift │ {lift}\n")
}

test "a drawing counts down the days to Nowruz" {
  built =
    sculpture.accept(design.parse("month A 2\nmonth B 1 2\nleap 2\nstart 1-1-1\nuntil 3\nbeat 24h"))
  countdowns = samples.every_beat(built.design)
    .map(beat => draw(Simulation.new(built, Instant { ..beat, time: 60_000 })))
    .map(drawn => Text(drawn.lines()[0].cut_text(". ").1 else ""))
  expect countdowns == [
    "Nowruz mobarak!",
    "2 days to Nowruz 2",
    "1 day to Nowruz 2",
    "Nowruz mobarak!",
    "3 days to Nowruz 3",
    "2 days to Nowruz 3",
    "1 day to Nowruz 3",
    "Nowruz mobarak!",
  ]
}

// The chute is so slow that the day rail's ball, which leaves second, gets home first.
test "without the gates, the chute is still drawn in the order that its balls get home" {
  built =
    sculpture.accept(design.parse("month A 2\nmonth B 2\nstart 1-1-2 12:00\nbeat 12h\nchute 1m"))
  var state = Simulation.new(built, built.design.start)
  (first, second) = (state.machine.rails[0][0], state.machine.rails[1][0])
  state.switch_to(Controls { uses_gates: false })
  state.run(12 * calendar.hour + 10_000, (_, _) => {})
  expect rows_of(draw(state))["chute"] == [second, first]
}
