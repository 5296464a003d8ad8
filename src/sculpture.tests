import ./samples { Sketch, Speeds }
import ./simulation { Simulation }

// Adds balls, or takes some away, without checking the design again. So there may be too few.
pub fn with_extra_balls(take built: Sculpture, extra: Int) -> Sculpture {
  built.balls += extra
  built
}

// A carry to the day rail lets the next ball drop after 2.5s + 4 * 0.5s + the lift's time.
fn with_lift(lift: Str) -> Design {
  design.parse("month A 2\nstart 1-1-1\nbeat 12h\nlift {lift}")
}

test "the lift may be late if it can catch up before the next carry" {
  expect accept(with_lift("43197.75s")).balls == 4
  expect accept(with_lift("43197.751s")) fails :carry_too_long("day rail", 43_202_251, 43_202_249)
}

test "a lift that's slower than the beat is rejected" {
  expect accept(with_lift("13h")) fails :beat_too_short(43_200_000, 46_800_000)
}

// The cam starts after 2.5s and one gap, and another gap has to follow it.
test "with one ball a day, the lift can't be late at all" {
  text = "month A 2\nmonth B 2\nstart 1-1-1\nbeat 24h\n"
  expect accept(design.parse("{text}cam 86396.1s")).balls == 4
  expect accept(design.parse("{text}cam 86396.101s")) fails :carry_too_long(
    "month rail on 1-02-01",
    86_400_001,
    86_400_000,
  )
}

type Verdict = late | on_time

// Runs the moving parts, and stops at the first round that begins late. The calendar gets three
// more years, so that a round follows the last Nowruz's carry too, and a late ball is still
// dropped.
fn verdict_of_moving_parts(wanted: Design) -> Verdict {
  longer = lay_out(Design { ..wanted, until: wanted.until + 3 })
  beats_in_round = longer.layout.beats_in_round()
  var beat = wanted.start.time / wanted.timing.beat
  last = beat + samples.every_beat(wanted).size - 1 + beats_in_round
  var simulation = Simulation.new(longer, wanted.start)
  simulation.run(Int.max_value(), (_, event) => {
    :dropped(_, late_by) = event else return
    beat += 1
    if beat % beats_in_round == 0 and late_by > 0 { fail Verdict.late }
    if beat == last { fail Verdict.on_time }
  }) catch Verdict(verdict) {
    return verdict
  }

  panic("the lift stopped early")
}

test "a design is too slow just if the moving parts begin a round late" (
  sketch: Sketch,
  speeds: Speeds,
  slower: u8,
) {
  var wanted = sketch.design_with(speeds)
  wanted.timing.cam = min(wanted.timing.cam * (1 + slower % 4), calendar.day)

  // One more year rail would make the chute longer.
  if 97 <= wanted.until < 100 { return }
  match verdict_of_moving_parts(wanted) {
    :late => expect accept(wanted) fails :carry_too_long(_, _, _)
    :on_time => expect accept(wanted) succeeds
  }
}
