# Notes

## Open questions
None.

## Rules that must always hold
1. Once the balls settle, the rails show exactly the date that our calendar gives. Only while the
   lift is catching up after a stop may they show an earlier one, that of the last ball dropped.
   They never show a later one, in any run, or through any setting that `restart` advises.
2. Jumping ahead leaves every ball where stepping would.
3. A design is rejected if its lift would ever run empty, and isn't called short of balls otherwise.
4. In a design that's accepted, no two balls collide, and every carry finishes before the next ball
   arrives.
5. No ball is ever lost, or in two places at once.
6. The months and leap years that the plan shows are the ones that the sculpture counts by.
7. A design is refused for its leap lines in just three ways: a month has a different length in a
   leap year and there's no `leap` line, there's a `leap` line and no such month, or there's a
   `cycle` line and no `leap` line. Leap years that the sculpture never meets are fine.
8. Once it has caught up, by hurrying or by waiting, or has been set forward or back by hand, every
   ball is where it would be with no stop.
9. Catching up or waiting causes no collision, unfinished carry or empty lift.
10. `restart` and `run` agree on when it catches up. `run` refuses a reading for its date just when
    `restart` only offers setting by hand.

## Other rules
- The calendar runs from the start to the Nowruz that the family names, or else the next. Nowruz is
  midnight at the start of the first month, and not the instant of the equinox.
- The lift may be late: it holds the next ball until a long carry has finished, and then catches up.
  Meanwhile the time of day on the rails lags, but never the date, unless it has been stopped.
- Each part takes a fixed time that the family can set. There's no friction or momentum.
- A tipped rail's balls leave last on, first off, and reach the tray from the top rail down.
- At the start, the balls are numbered from 1 along the tray, and then down the rails.
- The start has to be on a beat, and the rails already show it.
- A ball that tips a rail is never late, except while catching up after a stop. So a design is
  rejected as too slow unless the lift, at full speed, is back on the beat before the top rail tips
  again. With one ball a day it can't be late at all. The last Nowruz's carry is held to this too,
  though no ball follows it.
- After a carry, the lift doesn't leave the tray until a tipped ball has come home, even if there are
  balls to spare. The next ball drops at least one `gap` after the carry has finished.
- Those two rules reject some designs that could be made to work. That's meant, since a margin is
  welcome in something that has to run for years.
- A moment includes what happens just then, so at 00:00 the midnight ball has only just dropped.
- Moments can be chosen up to the end of the last Nowruz, and a longer run stops there, even if the
  lift is still catching up or a ball is on its way.
- `run`'s switches apply from the chosen moment on. Until then the sculpture ran as planned, or stood
  stopped. In the middle of a carry, `--no-gates` opens every shut gate at once, and `--no-holds`
  frees a held lift. That includes one that's held as it's switched on after a stop.
- In a stop, only the lift stops. A carry finishes, and a ball in the lift rolls back to the front
  of the tray. So the sculpture is found settled, at a beat from the start to just before the last
  Nowruz. That may be later than the moment, but only a reading of the moment's own date may wait.
- Switched on, the lift leaves at once, but no sooner than with no stop, and goes as fast as its
  holds allow. It has caught up when a ball first drops just when it would have with no stop.
  `restart` gives the time of that drop, which is after the ball's beat if the plan holds that ball
  back.
- Rails that are ahead stand still, and have caught up when the next ball drops. With no stop, the
  reading's own ball might be moving until then. `--no-holds` doesn't cut the wait short, since the
  lift still waits for its beat.
- The rails are only called ahead before the reading's own time, even if the plan would hold that
  reading's ball back. From then on, `restart` counts overdue balls and a drawing has its usual
  words.
- By hand, it's set to the beat before the first ball that the lift would take at or after the moment
  with no stop, whatever the rails read. So it may be turned back even if they aren't ahead, when the
  plan would still be holding the reading's own ball.
- A setting that has tomorrow's date is made at midnight, even if the rails already read just that.
- A bad design or moment is reported before a bad reading. A reading that isn't a beat is refused as
  that, whatever its date.
- Forgotten quotes are reported before anything else that's wrong, since the moment is then in doubt.
  If `--stopped` is repeated, the last one counts, but each is checked for its quotes.
- No ball is overdue after the last Nowruz's. `restart` writes its numbers without commas, but a
  drawing keeps its usual words, as in "48,150 balls to catch up".
- `plan` shows the calendar as it was read, before the rails. Nothing is added to a month's name or
  left out of it. A leap year's total is only given if it differs from a common year's.
- The plan's leap years are those from the starting year to the year before `until`. Of more than
  ten, it gives the first nine and the last.
- A plan is quick with `until 999999999`, however many or few leap years there are.
- The plan may list a clock rail's carry that a calendar of under a day never meets.
- The slow cases in README.md are beyond a family's needs, and a design's file has no size limit.
