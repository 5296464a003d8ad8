import ./calendar { Date, nowruz }
import ./samples
import ./sculpture

const last_nowruz = Instant { date: nowruz(1500), time: 0 }

test "a reading has to be a beat from the start to just before the last Nowruz" {
  built = sculpture.accept(samples.nowruz())
  start = built.design.start
  eve = Instant { date: Date { year: 1499, month: 12, day: 29 }, time: 86_340_000 }
  expect Stop.new(built, each(start, eve), each(start, last_nowruz)) succeeds

  reading = each(
    Instant { ..start, time: start.time - 60_000 },
    Instant { ..start, time: start.time + 1 },
    Instant { ..eve, date: Date { ..eve.date, day: 30 } },
    Instant { ..eve, date: Date { ..eve.date, month: 13 } },
    last_nowruz,
  )

  expect Stop.new(built, reading, Instant { ..last_nowruz, time: 600_000 }) fails NotABeat {}
}

// The second ball of 1410 is held for 6.5s, and then takes 1.5s to reach the top rail.
test "a reading needn't have settled by the moment" {
  built = sculpture.accept(samples.nowruz())
  (reading, takes) = each(
    (Instant { date: nowruz(1406), time: 0 }, 59_500),
    (Instant { date: nowruz(1410), time: 60_000 }, 8000),
  )

  settled = reading.time + takes
  moment = Instant { ..reading, time: each(reading.time, settled - 1, settled) }
  expect Stop.new(built, reading, moment) == Stop { reading, moment }
}
