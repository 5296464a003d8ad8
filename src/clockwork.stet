// Takes the balls through a whole day of the clock rails, from one midnight's carry to the next.
//
// Balls leave the tray in the order that they came home. So a day is a queue, which begins as the
// tray and grows as the rails tip. The nth ball that's lifted comes home at the same point of every
// day, however many balls the tray has.
import ./layout { Layout }
import ./machine { Ball }

// `homecomings` numbers the day's balls as they're lifted, and lists them as they come home. That's
// all but the last one, which goes on to the day rail.
pub type Clockwork { homecomings: List<u32> }

pub fn Clockwork.new(layout: Layout) -> Clockwork {
  // A rail's lap is a lap of the rail above for each of its slots, and one more that tips it. A lap
  // passes on the last ball that it lifts.
  var homecomings = List<u32>(), lap = 1
  for rail in layout.rails[..layout.day_rail] {
    for done in 1..=rail.slots {
      for at in 0..lap - 1 { homecomings.push(u32(homecomings[at] + done * lap)) }
    }

    for slot in reverse 1..=rail.slots { homecomings.push(u32(slot * lap - 1)) }
    lap *= rail.slots + 1
  }

  Clockwork { homecomings }
}

pub fn Clockwork.beats(self) -> Int { @homecomings.size + 1 }

// `queue` begins as the tray, which has to have more balls than the clock rails hold. It ends as
// the balls that were lifted, one for each beat, followed by the next day's tray.
pub fn Clockwork.run_day(self, edit queue: List<Ball>) {
  tray_size = queue.size
  queue.grow_by(@homecomings.size, 0)
  edit balls = queue[..]
  for at, lifted in @homecomings { balls[tray_size + at] = balls[lifted] }
}
