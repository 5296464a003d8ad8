// A design that has been laid out and given its balls.
import ./calendar { Instant }
import ./design { BallCount, Design, max_balls }
import ./layout { Layout }
import ./notation
import ./supply

pub data Sculpture { design: Design, layout: Layout, balls: BallCount, balls_needed: Int }

pub type Rejection = | runs_empty(after: Instant, balls: Int, needed: Int)

// Fails unless the design would work for the whole of its calendar.
pub fn accept(take design: Design) -> Sculpture {
  layout = Layout.new(design)
  balls_needed = supply.balls_needed(design, layout)
  balls = design.balls else min(balls_needed, max_balls)
  if balls < balls_needed {
    after = supply.first_shortage(design, layout, balls) else panic("too few balls run out")
    fail Rejection.runs_empty(after, balls, balls_needed)
  }

  Sculpture { design, layout, balls, balls_needed }
}

pub fn Rejection.message(self) -> Text {
  match self {
    :runs_empty(after, balls, needed) =>
      "the lift would run empty after {notation.instant_text(after)}, "
        + "since the calendar needs {needed} balls and there are only {balls}"
  }
}
