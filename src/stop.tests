import ./calendar { Date, nowruz }
import ./samples
import ./sculpture

const last_nowruz = Instant { date: nowruz(1500), time: 0 }

test "a reading has to be a beat from the start to just before the last Nowruz" {
  built = sculpture.accept(samples.nowruz())
  start = built.design.start
  eve = Instant { date: Date { year: 1499, month: 12, day: 29 }, time: 86_340_000 }
  expect Stop.new(built, each(start, eve), each(start, last_nowruz)) succeeds

  reading = each(
    Instant { ..start, time: start.time - 60_000 },
    Instant { ..start, time: start.time + 1 },
    Instant { ..eve, date: Date { ..eve.date, day: 30 } },
    Instant { ..eve, date: Date { ..eve.date, month: 13 } },
    last_nowruz,
  )

  expect Stop.new(built, reading, Instant { ..last_nowruz, time: 600_000 }) fails NotABeat {}
}

type TimeOfDay = Int where 0 <= it < day

// The first reading follows a long carry, and the plan holds the second one's ball back.
test "a reading is accepted whatever the moment is, even while its ball would still be moving" (
  time: TimeOfDay,
) {
  built = sculpture.accept(samples.nowruz())
  reading =
    each(Instant { date: nowruz(1406), time: 0 }, Instant { date: nowruz(1410), time: 60_000 })
  moment = Instant { ..reading, time: each(reading.time, time) }
  expect Stop.new(built, reading, moment) == Stop { reading, moment }
}
