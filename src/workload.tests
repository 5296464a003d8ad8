import ./calendar { Date, Year, nowruz }
import ./design
import ./samples { Era, Outage }
import ./sculpture

// The plain version is the schedule of the ball that follows `shown`, from the rails that it tips.
fn time_for_ball(built: Sculpture, shown: Instant, next: Instant) -> Int {
  after = built.layout.counts_at(next)
  var depth = 0
  while after[depth] == 0 { depth += 1 }
  built.schedule(built.layout.counts_at(shown)[..depth]).next_drop
}

test "each ball adds the time that its schedule takes" (outage: Outage) {
  (built, _) = outage.build() else return
  workload = Workload.new(built)
  beats = samples.every_beat(built.design)
  for at in 1..beats.size {
    expect workload.up_to(built, beats[at]) - workload.up_to(built, beats[at - 1])
      == time_for_ball(built, beats[at - 1], beats[at])
  }
}

// It takes a design with one ball a day.
fn expect_time_for_nowruz(built: Sculpture, workload: Workload, year: Int) {
  new_year = Instant { date: nowruz(year), time: 0 }
  eve = Instant { date: built.design.calendar.day_before(new_year.date), time: 0 }
  expect workload.up_to(built, new_year) - workload.up_to(built, eve)
    == time_for_ball(built, eve, new_year)
}

test "each Nowruz's ball adds the time that its schedule takes, whatever the leap years are" (
  era: Era,
  laps: u16,
) {
  built = sculpture.accept(era.design())
  workload = Workload.new(built)
  for worth in [1, 10, 100, 1000, 10_000] {
    last = built.design.until / worth
    for lap in max(last - Int(laps) % 150, 1)..last + 1 {
      expect_time_for_nowruz(built, workload, lap * worth)
    }
  }
}

test "the ball after a lone leap year in a billion adds the time that its schedule takes" {
  built = sculpture.accept(
    design.parse("month A 2 3\nleap 699999999\nstart 1-1-1\nuntil 999999999\nbeat 24h")
  )
  year = each(600_000_000, 699_999_999, 700_000_000, 700_000_001, 800_000_000, 999_999_999)
  expect_time_for_nowruz(built, Workload.new(built), year)
}
