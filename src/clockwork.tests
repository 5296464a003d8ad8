import ./design
import ./machine { Machine }
import ./sculpture

test "for every beat, a day lifts the balls that stepping does, and leaves the same tray" {
  spare = each(0, 300)
  for seconds in 1..=86_400 {
    if 86_400 % seconds != 0 { continue }
    speeds = "lift 1ms\nramp 1ms\ntip 1ms\ngap 1ms\nchute 1ms\ncam 1ms"
    accepted = sculpture.accept(design.parse("month A 2\nstart 0-1-1\nbeat {seconds}s\n{speeds}"))

    // The first day needs one ball less than the second.
    built = sculpture.with_extra_balls(accepted, spare - 1)
    var stepped = Machine.new(built), queue = copy stepped.tray, lifted = List<Ball>()
    for _ in 0..86_400 / seconds {
      lifted.push(stepped.tray[0])
      stepped.step(built, 1)
    }

    clockwork = Clockwork.new(built.layout)
    clockwork.run_day(edit queue)
    expect clockwork.beats() == lifted.size and queue == lifted + stepped.tray
  }
}
