// Takes the balls through a whole day of the clock rails, from one midnight's carry to the next.
//
// Balls leave the tray in the order that they came home. So a day is a queue, which begins as the
// tray and grows as the rails tip. The nth ball that's lifted comes home at the same point of every
// day, however many balls the tray has.
part proofs/clockwork

import ./layout { Layout }
import ./machine { Ball }
import ./proofs/laps { lapped }
import ./sculpture { Sculpture }

// `homecomings` numbers the day's balls as they're lifted, and lists them as they come home. That's
// all but the last one, which goes on to the day rail.
pub type Clockwork { homecomings: List<u32> }

pub spec fn Clockwork.suits(self, layout: Layout) -> Bool {
  layout.is_odometer() and @homecomings == homecomings_above(layout, layout.day_rail)
}

pub fn Clockwork.new(layout: Layout) -> Clockwork {
  proved require layout.is_odometer()
  claim result.suits(layout)

  // A rail's lap is a lap of the rail above for each of its slots, and one more that tips it. A lap
  // passes on the last ball that it lifts.
  var homecomings = List<u32>(), lap = 1
  for level, rail in layout.rails[..layout.day_rail] {
    spec above = homecomings_above(layout, level)

    invariant homecomings == above and lap == above.size + 1

    for done in 1..rail.slots + 1 {
      for at in 0..lap - 1 {
        invariant homecomings == repeated(above, done) + shifted(above, done * lap)[..at]

        homecomings.push(u32(homecomings[at] + done * lap))
      }
    }

    for slot in reverse 0..rail.slots {
      invariant homecomings
        == repeated(above, rail.slots + 1) + passed_on(lap, rail.slots)[..rail.slots - slot]

      homecomings.push(u32((slot + 1) * lap - 1))
    }

    lap *= rail.slots + 1
  }

  Clockwork { homecomings }
}

pub fn Clockwork.beats(self) -> Int { @homecomings.size + 1 }

// `queue` begins as the tray, which has to have more balls than the clock rails hold. It ends as
// the balls that were lifted, one for each beat, followed by the next day's tray.
pub fn Clockwork.run_day(self, edit queue: List<Ball>) {
  claim queue.size == (old queue).size + @homecomings.size

  // The tray that's left, and the ball that goes on, are those of a lap of the day rail.
  claim every sculpture: Sculpture {
    if @suits(sculpture.layout)
        and (old queue).size > sculpture.layout.slots_above(sculpture.layout.day_rail) {
      queue[@homecomings.size + 1..] + [queue[@homecomings.size]]
        == lapped(sculpture, sculpture.layout.day_rail, 0, old queue)
    }
  } by {
    queue_does_a_day(sculpture, 0, @homecomings, old queue, queue)
  }

  tray_size = queue.size
  queue.grow_by(@homecomings.size, 0)
  edit balls = queue[..]
  for at, lifted in @homecomings { balls[tray_size + at] = balls[lifted] }
}
