import ./design
import ./samples { Sketch }

test "tipped balls go to the back of the tray, last on first, and one goes onward" {
  built = sculpture.accept(design.parse("month A 3\nstart 0-1-2 08:00\nbeat 8h\nballs 7"))
  var machine = Machine.new(built)
  expect machine.tray == [1, 2, 3, 4, 5] and machine.rails == [[6], [7], [], []]
  machine.step(built, 2)
  expect machine.tray == [3, 4, 5, 1, 6] and machine.rails == [[], [7, 2], [], []]
  machine.step(built, 3)
  expect machine.tray == [1, 6, 4, 3, 2, 7] and machine.rails == [[], [], [], [5]]
}

test "after every beat the rails show the date, and each ball is in one place" (sketch: Sketch) {
  built = sculpture.accept(sketch.design())
  all_balls = List.filled_by(built.balls, index => Ball(index + 1))
  var machine = Machine.new(built)
  for index, instant in samples.every_beat(built.design) {
    if index > 0 { machine.step(built, 1) }
    expect machine.reading(built) == instant
    expect (machine.tray + machine.rails.flat_map(rail => rail)).sorted() == all_balls
  }
}
