import ./calendar { Date, Instant }
import ./design
import ./samples { Sketch }
import ./sculpture { Sculpture }

fn picture_at(built: Sculpture, instant: Instant) -> Text {
  var state = Simulation.new(built, instant)
  state.run_as_planned(0)
  draw(state)
}

// Only a ball's number is written in the background's color.
fn ball_numbers(picture: Str) -> List<Int> {
  lines = picture.lines().filter(line => line.starts_with("<text") and line.contains(night))
  lines.filter_map(line => line.cut('>').1?.trim_suffix("</text>").to_int()).sorted()
}

test "every ball is drawn once, all through the longest carry" {
  built = sculpture.accept(samples.nowruz())
  for time in 0..75_000 by 1700 {
    picture = picture_at(built, Instant { date: nowruz(1500), time })
    expect ball_numbers(picture) == List.filled_by(110, index => index + 1)
  }
}

test "any design can be drawn" (sketch: Sketch, time: u16) {
  built = sculpture.accept(sketch.design())
  picture = picture_at(built, Instant { date: built.design.last_nowruz(), time })
  expect ball_numbers(picture) == List.filled_by(built.balls, index => index + 1)
}

// Reads back the balls that are drawn at a rail's height, from left to right.
fn balls_on_rail(picture: Str, level: Int) -> List<Ball> {
  var balls = List<(Int, Ball)>()
  for line in picture.lines() {
    if not line.starts_with("<text") or not line.contains(night) { continue }
    [_, x, _, y, ..] = line.split('\'').list() else panic("a label has a place")
    number = line.cut('>').1?.trim_suffix("</text>").to_int() else panic("a ball has a number")
    (some(across), some(down)) = (x.to_int(), y.to_int()) else panic("a place is whole")
    if across > lift_x and (down - rail_y(level)).abs() <= 2 * lean {
      balls.push((across, Ball(number)))
    }
  }

  balls.sorted().map(ball => ball.1)
}

test "each settled ball is drawn on its own rail, in the order that it came" {
  built = sculpture.accept(
    design.parse(samples.nowruz_text.replace("until 1500\nballs 110", "until 999999999"))
  )
  date = Date { year: each(1406, 123_456_789, 987_654_321), month: 7, day: 19 }
  var state = Simulation.new(built, Instant {
    date,
    time: 14 * calendar.hour + 37 * calendar.minute + 30_000,
  })

  state.run_as_planned(0)
  picture = draw(state)
  for level, balls in state.machine.rails { expect balls_on_rail(picture, level) == balls }
}

test "a month's name is escaped" {
  built = sculpture.accept(design.parse("month <b>&c 3\nstart 1-1-1"))
  picture = picture_at(built, built.design.start)
  expect picture.contains("1 &lt;b&gt;&amp;c 1, 00:00") and not picture.contains("<b>")
}

const expected_picture: Str = embed "../test/expected/show.svg"

test "a small design's picture, in the middle of a carry" {
  months = "month <b>&c 2\nmonth \"B'\u{a0}دی 3\n"
  built = sculpture.accept(design.parse("{months}start 8-1-1\nuntil 12\nbeat 8h"))
  expect picture_at(built, Instant { date: nowruz(10), time: 7700 }) == expected_picture
}
