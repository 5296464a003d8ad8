test "a ball that tips nothing only has to reach the first rail" {
  expect plan(Timing {}, [], 9, 3) == Schedule { gates: [], finish: 1500, next_drop: 12_000 }
}

// The top rail tips at 2.5s and is empty at 8.8s, so the chute is clear at the next gate at 9.3s.
// The last ball leaves that gate at 12.1s, and has 8 rails to pass.
test "a gate waits for the balls from above" {
  expect plan(Timing {}, [9, 5], 9, 3)
    == Schedule { gates: [2500, 9300], finish: 16_100, next_drop: 2500 + 4500 + 12_000 }
}

test "a gate doesn't wait if the chute is already clear" {
  expect plan(Timing { ramp: 10_000 }, [2, 2], 9, 3).gates == [11_000, 22_000]
}

test "the cam has to finish turning" {
  expect plan(Timing { cam: 50_000 }, [3], 3, 0).finish == 2500 + 3 * 700 + 50_000
}

// With ten beats to a tip, nine balls at 12s each leave 492s of the 600s.
expect Timing {}.latest_drop(10) == 492_000
expect Timing {}.latest_drop(1) == 60_000

// Without the gap, a carry could end just as the next day began, and settle on the old date.
test "the next ball doesn't drop at the very instant that a carry finishes" {
  schedule = plan(Timing { cam: 50_000 }, [3], 3, 0)
  expect schedule.next_drop == schedule.finish + 700
}
