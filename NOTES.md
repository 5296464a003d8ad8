# Notes

## Open questions
- **What is "its calendar"?** It's taken to run from the starting date to a Nowruz that the family
  names, or else the next one. Nowruz is midnight at the start of the first month, and not the
  instant of the equinox.
- **May the lift be late?** It's taken that it may: it holds the next ball until a long carry has
  finished, and then catches up. Meanwhile the time of day on the rails lags, but never the date.
- **How real is the physics?** Each part takes a fixed time that the family can set. There's no
  friction or momentum.
- **Should a doubtful calendar be questioned?** It's taken at its word, and `plan` doesn't list the
  months. So `month Adar 2 29` is Adar with 2 days, or 29 in a leap year. A leap length with no
  `leap` line is never used, and with no `cycle` there are no leap years after the last one listed.
  `plan` could print the months and the leap years instead, or such a design could be refused.
- **Is "too slow" too strict?** Two of the rules below reject designs that could be made to work.
  With `gap 6s` and `until 1410`, the sample is rejected for its very last carry, which no ball
  follows. With `lift 59.5s` it's rejected even with 1,000 balls, since the lift waits for a tipped
  ball that it doesn't need. Either rule could be dropped, and the second would change the plans.
- **Do the slow cases matter?** README.md lists them, and they're taken to be beyond a family's
  needs. With the sample's cycle, a jump of a billion years takes 0.4 s with 15,887 balls, and would
  take two hours with one more. Remembering more shuffles would cure that, for hundreds of MB.

## Rules that must always hold
1. Once the balls settle, the rails show exactly the date that our calendar gives.
2. Jumping ahead leaves every ball where stepping would.
3. A design is rejected if its lift would ever run empty, and isn't called short of balls otherwise.
4. In a design that's accepted, no two balls collide, and every carry finishes before the next ball
   arrives.
5. No ball is ever lost, or in two places at once.

## Other rules
- A tipped rail's balls leave last on, first off, and reach the tray from the top rail down.
- At the start, the balls are numbered from 1 along the tray, and then down the rails.
- The start has to be on a beat, and the rails already show it.
- A ball that tips a rail is never late. So a design is rejected as too slow unless the lift, at full
  speed, is back on the beat before the top rail tips again. With one ball a day it can't be late at
  all. The last Nowruz's carry is held to this too, though no ball follows it.
- After a carry, the lift doesn't leave the tray until a tipped ball has come home, even if there are
  balls to spare. The next ball drops at least one `gap` after the carry has finished.
- A moment includes what happens just then, so at 00:00 the midnight ball has only just dropped.
- Moments can be chosen up to the end of the last Nowruz, and a longer run stops there.
- `run`'s switches apply from the chosen moment on. Until then the sculpture ran as planned. In the
  middle of a carry, `--no-gates` opens every shut gate at once, and `--no-holds` frees a held lift.
