// Draws a moment for the terminal, with every ball's number.
import ./machine { Ball }
import ./narration
import ./simulation { Simulation }

const line_width = 80
const lift_track = 20

pub fn draw(state: Simulation) -> Text {
  layout = state.sculpture.layout
  labels = layout.rails.map(rail => rail.name())
  var sheet = Sheet {
    text: "{narration.moment(state)}. {narration.countdown(state)}\n{narration.status(state)}\n\n",
    label_width: labels.map(label => label.size).max() else 0,
    cell_width: "{state.sculpture.balls}".size + 1,
  }

  sheet.add_line("lift", "│ {lift_text(state)}")
  for level, balls in state.machine.rails {
    if ball_on_ramp(state, level) is some(ball) { sheet.add_line("", "↘ ({ball}) rolling") }
    if tipping_text(state, level) is some(text) { sheet.add_line("", "↻ {text}") }
    sheet.add_balls(labels[level], balls, layout.capacity(level, state.machine.cam.length))
  }

  is_turning = state.motions.any(motion => motion.activity is :turning)
  sheet.add_line(
    "cam",
    "│ {if is_turning { "turning from " } else { "" }}{narration.cam_text(state.sculpture, state.machine.cam)}",
  )
  falling = balls_in_chute(state)
  sheet.add_balls("chute", falling, falling.size)
  sheet.add_balls("tray", state.machine.tray, state.machine.tray.size)
  sheet.text
}

fn lift_text(state: Simulation) -> Text {
  for motion in state.motions {
    :lifting(ball) = motion.activity else continue
    risen = (state.clock - motion.begins) * lift_track / (motion.ends - motion.begins)
    return "tray {"─".repeat(risen)}({ball}){"╌".repeat(lift_track - risen)} top"
  }

  if state.is_complete() { "stopped" } else { "waiting" }
}

fn ball_on_ramp(state: Simulation, level: Int) -> Ball? {
  for motion in state.motions {
    if motion.activity is :rolling(ball, to) and to == level { return ball }
  }

  none
}

fn tipping_text(state: Simulation, level: Int) -> Text? {
  for motion in state.motions {
    match motion.activity {
      :tipping(ball, at) if at == level => return "({ball}) tipping the rail"
      :gated(at) if at == level => return "tipped, gate shut"
      :draining(at) if at == level => return "tipped, gate open"
      else => {}
    }
  }

  none
}

// Returns them in the order that they'll reach the tray.
fn balls_in_chute(state: Simulation) -> List<Ball> {
  state.motions.sorted_by(motion => motion.ends).filter_map(motion => {
    if motion.activity is :falling(ball, _) { some(ball) } else { none }
  })
}

type Sheet { text: Text, label_width: Int, cell_width: Int }

fn Sheet.add_line(edit self, label: Str, content: Str) {
  @text.add("{label.pad_start(@label_width)} {content}\n")
}

// Shows the slots that have no ball as dots, and goes on to more lines if it has to.
fn Sheet.add_balls(edit self, label: Str, balls: [Ball], slots: Int) {
  per_line = (line_width - @label_width - 2) / @cell_width / 5 * 5
  for first in 0..max(slots, 1) by per_line {
    var cells = "│"
    for slot in first..min(first + per_line, slots) {
      cell: Text = if balls.get(slot) is some(ball) { "{ball}" } else { "." }
      cells.add(cell.pad_start(@cell_width))
    }

    @add_line(if first == 0 { label } else { "" }, cells)
  }
}
