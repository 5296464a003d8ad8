// Draws a moment as an SVG picture. The lift is on the left and the chute on the right. Balls roll
// onto each rail from its right end, and leave by the same end when it tips.
import math { tau }
import ./calendar { nowruz }
import ./machine { Ball }
import ./narration
import ./simulation { Motion, Simulation }
import ./svg { Point, Svg }

const radius = 13
const pitch = 2 * radius + 2  // from one ball to the next
const rail_spacing = 72
const tray_spacing = 34
const lean = 8  // how far each end of a rail is from level
const lift_x = 50
const lift_top = 130
const cam_x = 160

const night = "#101c3d"
const brass = "#d9b25f"
const steel = "#5b6f9f"
const ivory = "#f6efdc"
const red = "#f0566a"
const green = "#9ad17b"
const turquoise = "#3fd0c9"
const glazes = [turquoise, "#f7c948", "#f49a8a", green, "#9db8ff", ivory, "#d9a7e8"]

// `mouth_x` is where the rails' right ends are. Tracks are given by where a ball's center is as it
// rolls along them.
type Frame { rails: Int, mouth_x: Int, chute_x: Int, tray_columns: Int, tray_rows: Int }

pub fn draw(state: Simulation) -> Text {
  frame = Frame.new(state)
  width = frame.chute_x + 200
  var out = Svg.new(width, frame.tray_slot(0).y + 50, night, 16_000 + 160 * state.sculpture.balls)
  heading(edit out, narration.moment(state), Point { x: 36, y: 52 }, 28, ivory, "start")
  heading(edit out, narration.countdown(state), Point { x: width - 36, y: 52 }, 28, brass, "end")
  heading(edit out, narration.status(state), Point { x: 36, y: 82 }, 16, ivory, "start")

  lift(edit out, frame)
  tray(edit out, frame)
  cam(edit out, state, frame)
  sabzeh(edit out, state, frame)
  for level in 0..frame.rails {
    track(edit out, frame.ramp_to(level), steel)
    track(edit out, frame.chute_from(level), steel)
  }

  for level in 0..frame.rails { rail(edit out, state, frame, level) }
  for position, number in state.machine.tray { ball(edit out, number, frame.tray_slot(position)) }
  for motion in state.motions { moving_ball(edit out, state, frame, motion) }
  out.finish()
}

// The blank line draws nothing. Pictures have always had one after each heading, and it's only kept
// so that the same moment still gives the same file, byte for byte.
fn heading(edit out: Svg, words: Str, at: Point, size: Int, color: Str, anchor: Str) {
  out.label(words, at, size, color, anchor)
  out.blank_line()
}

fn Frame.new(state: Simulation) -> Frame {
  rails = state.sculpture.layout.rails
  var widest = 20
  for each in rails { widest = max(widest, each.slots) }
  mouth_x = cam_x + 90 + (widest + 1) * pitch
  chute_x = mouth_x + 120
  tray_columns = (chute_x - lift_x) / pitch - 1

  // With an odd number of rows, the tray winds from the chute's side to the lift's.
  tray_rows = state.sculpture.balls.ceil_div(tray_columns) | 1
  Frame { rails: rails.size, mouth_x, chute_x, tray_columns, tray_rows }
}

fn rail_y(level: Int) -> Int { lift_top + 80 + level * rail_spacing }

fn Frame.mouth(self, level: Int, tilt: Int) -> Point {
  Point { x: @mouth_x, y: rail_y(level) + tilt }
}

// The ball that tips a rail rides down on its right end.
fn Frame.lip(self, level: Int) -> List<Point> { [@mouth(level, -lean), @mouth(level, lean)] }

fn Frame.ramp_to(self, level: Int) -> List<Point> {
  from = if level == 0 { Point { x: lift_x, y: lift_top } } else { @mouth(level - 1, lean) }
  [from, Point { x: @mouth_x + 34, y: rail_y(level) - 24 }, @mouth(level, -lean)]
}

// A ball takes the same time over each stretch, as it does in the simulation.
fn Frame.chute_from(self, level: Int) -> List<Point> {
  var points: List<Point> = [@mouth(level, lean)]
  for below in level + 1..=@rails { points.push(Point { x: @chute_x, y: rail_y(below) - 16 }) }
  points
}

// The tray's first ball is at the bottom left.
fn Frame.tray_slot(self, position: Int) -> Point {
  row = position / @tray_columns
  along_row = position % @tray_columns
  column = if row % 2 == 0 { along_row } else { @tray_columns - 1 - along_row }
  Point {
    x: lift_x + (column + 1) * pitch,
    y: rail_y(@rails) + (@tray_rows - 1 - row) * tray_spacing,
  }
}

fn Frame.lift_shaft(self) -> List<Point> {
  [Point { x: lift_x, y: @tray_slot(0).y }, Point { x: lift_x, y: lift_top }]
}

// Returns the point that's `done / whole` of the way along a track.
fn along(points: [Point], done: Int, whole: Int) -> Point {
  scaled = done * (points.size - 1)
  stretch = min(scaled / whole, points.size - 2)
  within = scaled - stretch * whole
  (from, to) = (points[stretch], points[stretch + 1])
  Point {
    x: from.x + (to.x - from.x) * within / whole,
    y: from.y + (to.y - from.y) * within / whole,
  }
}

fn moving_ball(edit out: Svg, state: Simulation, frame: Frame, motion: Motion) {
  (number, points) = match motion.activity {
    :lifting(number) => (number, frame.lift_shaft())
    :rolling(number, level) => (number, frame.ramp_to(level))
    :tipping(number, level) => (number, frame.lip(level))
    :falling(number, level) => (number, frame.chute_from(level))
    :waiting | :gated(_) | :draining(_) | :turning => return
  }

  ball(edit out, number, along(points, state.clock - motion.begins, motion.ends - motion.begins))
}

// Returns how far a rail's right end is below level.
fn tilt_of(state: Simulation, level: Int) -> Int {
  for motion in state.motions {
    match motion.activity {
      :tipping(_, at) if at == level =>
        return 2 * lean * (state.clock - motion.begins) / (motion.ends - motion.begins) - lean
      :gated(at) | :draining(at) if at == level => return lean
      else => {}
    }
  }

  -lean
}

fn far_end(state: Simulation, frame: Frame, level: Int) -> Point {
  capacity = state.sculpture.layout.capacity(level, state.machine.cam.length)
  Point { x: frame.mouth_x - (capacity + 1) * pitch, y: rail_y(level) - tilt_of(state, level) }
}

fn rail(edit out: Svg, state: Simulation, frame: Frame, level: Int) {
  balls = state.machine.rails[level]
  capacity = state.sculpture.layout.capacity(level, state.machine.cam.length)
  ends = [far_end(state, frame, level), frame.mouth(level, tilt_of(state, level))]
  pivot = along(ends, 1, 2).moved(0, radius + 4)
  is_open = state.motions.any(motion => motion.activity == :draining(level))
  out.shape([pivot, pivot.moved(-8, 13), pivot.moved(8, 13)], steel)
  track(edit out, [ends[0].moved(0, -18), ends[0], ends[1]], brass)
  gate(edit out, frame, level, is_open)
  readout(edit out, state, frame, level)

  // While a rail empties, its balls have rolled down to the gate.
  first_slot = if is_open { capacity - balls.size } else { 0 }
  for slot in 0..capacity {
    center = along(ends, 3 * slot + 2, 3 * (capacity + 1))
    number = balls.get(slot - first_slot)
    if number is some(n) { ball(edit out, n, center) } else { out.dot(center, 2, steel) }
  }
}

// An open gate has swung up out of the way.
fn gate(edit out: Svg, frame: Frame, level: Int, is_open: Bool) {
  hinge = frame.mouth(level, lean).moved(52, 12)
  (tip, color) = if is_open { (hinge.moved(22, -4), turquoise) } else { (hinge.moved(0, 24), red) }
  out.line([hinge, tip], color, 4)
  out.dot(hinge, 4, color)
}

// An empty rail shows the first day or the first month, so those read one more than they hold.
fn readout(edit out: Svg, state: Simulation, frame: Frame, level: Int) {
  shown = state.sculpture.layout.rails[level]
  value = state.machine.rails[level].size + Int(shown.role is :days | :months)
  at = Point { x: frame.chute_x + 64, y: rail_y(level) + 8 }
  out.number(value, at, 22, ivory, "end")
  out.label(shown.name(), at.moved(10, 0), 14, brass, "start")
}

// The dish of wheat sprouts that's grown for Nowruz. Here it grows all year, and is tallest that
// day.
fn sabzeh(edit out: Svg, state: Simulation, frame: Frame) {
  calendar = state.sculpture.design.calendar
  date = state.now.date
  year_length = calendar.days_to_nowruz(nowruz(date.year))
  days_left = calendar.days_to_nowruz(date) % year_length
  height = 80 - 70 * days_left / year_length
  rim = Point { x: cam_x, y: rail_y(frame.rails) - 34 }
  for blade in -12..=12 {
    root = rim.moved(3 * blade, 0)
    top = root.moved(blade * height / 60, -height + (blade * 7).floor_mod(5) * height / 20)
    out.line([root, top], green, 2)
  }

  out.shape([rim.moved(-48, 0), rim.moved(48, 0), rim.moved(30, 18), rim.moved(-30, 18)], turquoise)
}

// A longer month has a taller lobe. The current month's faces the rod that sets the day rail.
fn cam(edit out: Svg, state: Simulation, frame: Frame) {
  calendar = state.sculpture.design.calendar
  current = state.machine.cam
  level = state.sculpture.layout.day_rail
  lengths =
    List.filled_by(calendar.months.size, index => calendar.month_length(current.year, index + 1))
  shortest = lengths.min() else current.length
  spread = max((lengths.max() else current.length) - shortest, 1)
  var turned = F64(current.month - 1)
  if state.motions.first_where(motion => motion.activity is :turning) is some(motion) {
    turned += F64(state.clock - motion.begins) / F64(motion.ends - motion.begins)
  }

  center = Point { x: cam_x, y: rail_y(level) }
  steps = 48.ceil_div(lengths.size)
  var outline = List<Point>()
  for index, length in lengths {
    for step in 0..=steps {
      angle = tau * (F64(index) + F64(step) / F64(steps) - 0.5 - turned) / F64(lengths.size)
      outline.push(polar(center, 34 + 20 * (length - shortest) / spread, angle))
    }
  }

  out.line([center, far_end(state, frame, level)], steel, 4)
  out.shape(outline, brass)
  out.dot(center, 7, night)
  caption = narration.cam_text(state.sculpture, current)
  out.label(caption, center.moved(0, 78), 14, brass, "middle")
}

fn polar(center: Point, distance: Int, angle: F64) -> Point {
  x = (F64(distance) * angle.cos()).round().to_int_clamped(-distance, distance)
  y = (F64(distance) * angle.sin()).round().to_int_clamped(-distance, distance)
  center.moved(x, y)
}

fn lift(edit out: Svg, frame: Frame) {
  shaft = frame.lift_shaft()
  out.line(shaft, steel, 4)
  for end in shaft { out.dot(end, 9, brass) }
}

fn tray(edit out: Svg, frame: Frame) {
  var points: List<Point> = [frame.lift_shaft()[0]]
  for row in 0..frame.tray_rows {
    // Each bend is outside the last ball of its row.
    y = frame.tray_slot(row * frame.tray_columns).y
    (left, right) = (lift_x + radius, lift_x + (frame.tray_columns + 1) * pitch - radius)
    points.extend((if row % 2 == 0 { [left, right] } else { [right, left] }).map(x => Point {
      x,
      y,
    }))
  }

  points.push(Point { x: frame.chute_x, y: rail_y(frame.rails) - 16 })
  track(edit out, points, steel)
}

// Draws the wire that's under a ball's path.
fn track(edit out: Svg, points: [Point], color: Str) {
  out.line(points.map(point => point.moved(0, radius + 2)), color, 3)
}

fn ball(edit out: Svg, number: Ball, center: Point) {
  size = if number < 1000 { 11 } else { 7 }
  out.dot(center, radius, glazes[Int(number) % glazes.size])
  out.number(number, center.moved(0, size / 3 + 1), size, night, "middle")
}
