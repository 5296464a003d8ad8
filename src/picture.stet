// Draws a moment as an SVG picture. The lift is on the left and the chute on the right. Balls roll
// onto each rail from its right end, and leave by the same end when it tips.
import markup
import math { tau }
import ./calendar { nowruz }
import ./machine { Ball }
import ./narration
import ./simulation { Motion, Simulation }

const radius = 13
const pitch = 2 * radius + 2  // from one ball to the next
const rail_spacing = 72
const tray_spacing = 34
const lean = 8  // how far each end of a rail is from level
const lift_x = 50
const lift_top = 130
const cam_x = 160

const night = "#101c3d"
const brass = "#d9b25f"
const steel = "#5b6f9f"
const ivory = "#f6efdc"
const red = "#f0566a"
const green = "#9ad17b"
const turquoise = "#3fd0c9"
const glazes = [turquoise, "#f7c948", "#f49a8a", green, "#9db8ff", ivory, "#d9a7e8"]

// Tracks are given by where a ball's center is as it rolls along them.
type Point { x: Int, y: Int }

fn Point.moved(self, right: Int, down: Int) -> Point { Point { x: @x + right, y: @y + down } }

// `mouth_x` is where the rails' right ends are.
type Frame { rails: Int, mouth_x: Int, chute_x: Int, tray_columns: Int, tray_rows: Int }

pub fn draw(state: Simulation) -> Text {
  frame = Frame.new(state)
  var parts: List<Html> = [lift(frame), tray(frame), cam(state, frame)]
  parts.append(sabzeh(state, frame))
  for level in 0..frame.rails {
    parts.push(track(frame.ramp_to(level), steel))
    parts.push(track(frame.chute_from(level), steel))
  }

  for level in 0..frame.rails { parts.append(rail(state, frame, level)) }
  for position, number in state.machine.tray { parts.push(ball(number, frame.tray_slot(position))) }
  for motion in state.motions {
    if moving_ball(state, frame, motion) is some(moving) { parts.push(moving) }
  }

  width = frame.chute_x + 200
  height = frame.tray_slot(0).y + 50
  picture: Html = """
    <svg xmlns="http://www.w3.org/2000/svg" viewBox="0 0 {width} {height}" font-family="sans-serif">
    <rect width="{width}" height="{height}" fill="{night}"/>
    {label(narration.moment(state), Point { x: 36, y: 52 }, 28, ivory, "start")}
    {label(narration.countdown(state), Point { x: width - 36, y: 52 }, 28, brass, "end")}
    {label(narration.status(state), Point { x: 36, y: 82 }, 16, ivory, "start")}
    {parts}</svg>

    """
  picture.xml()
}

fn Frame.new(state: Simulation) -> Frame {
  rails = state.sculpture.layout.rails
  var widest = 20
  for each in rails { widest = max(widest, each.slots) }
  mouth_x = cam_x + 90 + (widest + 1) * pitch
  chute_x = mouth_x + 120
  tray_columns = (chute_x - lift_x) / pitch - 1

  // With an odd number of rows, the tray winds from the chute's side to the lift's.
  tray_rows = state.sculpture.balls.ceil_div(tray_columns) | 1
  Frame { rails: rails.size, mouth_x, chute_x, tray_columns, tray_rows }
}

fn rail_y(level: Int) -> Int { lift_top + 80 + level * rail_spacing }

fn Frame.mouth(self, level: Int, tilt: Int) -> Point {
  Point { x: @mouth_x, y: rail_y(level) + tilt }
}

// The ball that tips a rail rides down on its right end.
fn Frame.lip(self, level: Int) -> List<Point> { [@mouth(level, -lean), @mouth(level, lean)] }

fn Frame.ramp_to(self, level: Int) -> List<Point> {
  from = if level == 0 { Point { x: lift_x, y: lift_top } } else { @mouth(level - 1, lean) }
  [from, Point { x: @mouth_x + 34, y: rail_y(level) - 24 }, @mouth(level, -lean)]
}

// A ball takes the same time over each stretch, as it does in the simulation.
fn Frame.chute_from(self, level: Int) -> List<Point> {
  var points: List<Point> = [@mouth(level, lean)]
  for below in level + 1..=@rails { points.push(Point { x: @chute_x, y: rail_y(below) - 16 }) }
  points
}

// The tray's first ball is at the bottom left.
fn Frame.tray_slot(self, position: Int) -> Point {
  row = position / @tray_columns
  along_row = position % @tray_columns
  column = if row % 2 == 0 { along_row } else { @tray_columns - 1 - along_row }
  Point {
    x: lift_x + (column + 1) * pitch,
    y: rail_y(@rails) + (@tray_rows - 1 - row) * tray_spacing,
  }
}

fn Frame.lift_shaft(self) -> List<Point> {
  [Point { x: lift_x, y: @tray_slot(0).y }, Point { x: lift_x, y: lift_top }]
}

// Returns the point that's `done / whole` of the way along a track.
fn along(points: [Point], done: Int, whole: Int) -> Point {
  scaled = done * (points.size - 1)
  stretch = min(scaled / whole, points.size - 2)
  within = scaled - stretch * whole
  (from, to) = (points[stretch], points[stretch + 1])
  Point {
    x: from.x + (to.x - from.x) * within / whole,
    y: from.y + (to.y - from.y) * within / whole,
  }
}

fn moving_ball(state: Simulation, frame: Frame, motion: Motion) -> Html? {
  (number, points) = match motion.activity {
    :lifting(number) => (number, frame.lift_shaft())
    :rolling(number, level) => (number, frame.ramp_to(level))
    :tipping(number, level) => (number, frame.lip(level))
    :falling(number, level) => (number, frame.chute_from(level))
    :waiting | :gated(_) | :draining(_) | :turning => return none
  }

  ball(number, along(points, state.clock - motion.begins, motion.ends - motion.begins))
}

// Returns how far a rail's right end is below level.
fn tilt_of(state: Simulation, level: Int) -> Int {
  for motion in state.motions {
    match motion.activity {
      :tipping(_, at) if at == level =>
        return 2 * lean * (state.clock - motion.begins) / (motion.ends - motion.begins) - lean
      :gated(at) | :draining(at) if at == level => return lean
      else => {}
    }
  }

  -lean
}

fn far_end(state: Simulation, frame: Frame, level: Int) -> Point {
  capacity = state.sculpture.layout.capacity(level, state.machine.cam.length)
  Point { x: frame.mouth_x - (capacity + 1) * pitch, y: rail_y(level) - tilt_of(state, level) }
}

fn rail(state: Simulation, frame: Frame, level: Int) -> List<Html> {
  balls = state.machine.rails[level]
  capacity = state.sculpture.layout.capacity(level, state.machine.cam.length)
  ends = [far_end(state, frame, level), frame.mouth(level, tilt_of(state, level))]
  pivot = along(ends, 1, 2).moved(0, radius + 4)
  is_open = state.motions.any(motion => motion.activity == :draining(level))
  var parts: List<Html> = [
    shape([pivot, pivot.moved(-8, 13), pivot.moved(8, 13)], steel),
    track([ends[0].moved(0, -18), ends[0], ends[1]], brass),
    gate(frame, level, is_open),
    readout(state, frame, level),
  ]

  // While a rail empties, its balls have rolled down to the gate.
  first_slot = if is_open { capacity - balls.size } else { 0 }
  for slot in 0..capacity {
    center = along(ends, 3 * slot + 2, 3 * (capacity + 1))
    number = balls.get(slot - first_slot)
    parts.push(if number is some(n) { ball(n, center) } else { dot(center, 2, steel) })
  }

  parts
}

// An open gate has swung up out of the way.
fn gate(frame: Frame, level: Int, is_open: Bool) -> Html {
  hinge = frame.mouth(level, lean).moved(52, 12)
  (tip, color) = if is_open { (hinge.moved(22, -4), turquoise) } else { (hinge.moved(0, 24), red) }
  "{line([hinge, tip], color, 4)}{dot(hinge, 4, color)}"
}

// An empty rail shows the first day or the first month, so those read one more than they hold.
fn readout(state: Simulation, frame: Frame, level: Int) -> Html {
  shown = state.sculpture.layout.rails[level]
  value = state.machine.rails[level].size + Int(shown.role is :days | :months)
  at = Point { x: frame.chute_x + 64, y: rail_y(level) + 8 }
  "{label("{value}", at, 22, ivory, "end")}{label(shown.name(), at.moved(10, 0), 14, brass, "start")}"
}

// The dish of wheat sprouts that's grown for Nowruz. Here it grows all year, and is tallest that
// day.
fn sabzeh(state: Simulation, frame: Frame) -> List<Html> {
  calendar = state.sculpture.design.calendar
  date = state.now.date
  year_length = calendar.days_to_nowruz(nowruz(date.year))
  days_left = calendar.days_to_nowruz(date) % year_length
  height = 80 - 70 * days_left / year_length
  rim = Point { x: cam_x, y: rail_y(frame.rails) - 34 }
  var parts = List<Html>()
  for blade in -12..=12 {
    root = rim.moved(3 * blade, 0)
    top = root.moved(blade * height / 60, -height + (blade * 7).floor_mod(5) * height / 20)
    parts.push(line([root, top], green, 2))
  }

  parts.push(
    shape([rim.moved(-48, 0), rim.moved(48, 0), rim.moved(30, 18), rim.moved(-30, 18)], turquoise)
  )
  parts
}

// A longer month has a taller lobe. The current month's faces the rod that sets the day rail.
fn cam(state: Simulation, frame: Frame) -> Html {
  calendar = state.sculpture.design.calendar
  setting = state.machine.cam
  level = state.sculpture.layout.day_rail
  lengths =
    List.filled_by(calendar.months.size, index => calendar.month_length(setting.year, index + 1))
  shortest = lengths.min() else setting.length
  spread = max((lengths.max() else setting.length) - shortest, 1)
  var turned = F64(setting.month - 1)
  if state.motions.first_where(motion => motion.activity is :turning) is some(motion) {
    turned += F64(state.clock - motion.begins) / F64(motion.ends - motion.begins)
  }

  center = Point { x: cam_x, y: rail_y(level) }
  steps = 48.ceil_div(lengths.size)
  var outline = List<Point>()
  for index, length in lengths {
    for step in 0..=steps {
      angle = tau * (F64(index) + F64(step) / F64(steps) - 0.5 - turned) / F64(lengths.size)
      outline.push(polar(center, 34 + 20 * (length - shortest) / spread, angle))
    }
  }

  rod = line([center, far_end(state, frame, level)], steel, 4)
  caption =
    label(narration.cam_setting(state.sculpture, setting), center.moved(0, 78), 14, brass, "middle")
  "{rod}{shape(outline, brass)}{dot(center, 7, night)}{caption}"
}

fn polar(center: Point, distance: Int, angle: F64) -> Point {
  x = (F64(distance) * angle.cos()).round().to_int_clamped(-distance, distance)
  y = (F64(distance) * angle.sin()).round().to_int_clamped(-distance, distance)
  center.moved(x, y)
}

fn lift(frame: Frame) -> Html {
  shaft = frame.lift_shaft()
  "{line(shaft, steel, 4)}{dot(shaft[0], 9, brass)}{dot(shaft[1], 9, brass)}"
}

fn tray(frame: Frame) -> Html {
  var points: List<Point> = [frame.lift_shaft()[0]]
  for row in 0..frame.tray_rows {
    // Each bend is outside the last ball of its row.
    y = frame.tray_slot(row * frame.tray_columns).y
    (left, right) = (lift_x + radius, lift_x + (frame.tray_columns + 1) * pitch - radius)
    points.extend((if row % 2 == 0 { [left, right] } else { [right, left] }).map(x => Point {
      x,
      y,
    }))
  }

  points.push(Point { x: frame.chute_x, y: rail_y(frame.rails) - 16 })
  track(points, steel)
}

// Draws the wire that's under a ball's path.
fn track(points: [Point], color: Str) -> Html {
  line(points.map(point => point.moved(0, radius + 2)), color, 3)
}

fn ball(number: Ball, center: Point) -> Html {
  size = if number < 1000 { 11 } else { 7 }
  digits = label("{number}", center.moved(0, size / 3 + 1), size, night, "middle")
  "{dot(center, radius, glazes[Int(number) % glazes.size])}{digits}"
}

fn coordinates(points: [Point]) -> Text { points.map(point => "{point.x},{point.y}").join(" ") }

fn line(points: [Point], color: Str, width: Int) -> Html {
  "<polyline points='{coordinates(points)}' fill='none' stroke='{color}' stroke-width='{width}'/>\n"
}

fn shape(points: [Point], color: Str) -> Html {
  "<polygon points='{coordinates(points)}' fill='{color}'/>\n"
}

fn dot(center: Point, size: Int, color: Str) -> Html {
  "<circle cx='{center.x}' cy='{center.y}' r='{size}' fill='{color}'/>\n"
}

fn label(words: Str, at: Point, size: Int, color: Str, anchor: Str) -> Html {
  "<text x='{at.x}' y='{at.y}' font-size='{size}' fill='{color}' text-anchor='{anchor}'>{words}</text>\n"
}
