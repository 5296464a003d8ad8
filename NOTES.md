# Notes

## Open questions
None.

## Rules that must always hold
1. Once the balls settle, the rails show exactly the date that our calendar gives. Only while the
   lift is catching up after a stop may they show an earlier one, that of the last ball dropped.
   They never show a later one, in any run, or through any setting that `restart` advises.
2. Jumping ahead leaves every ball where stepping would.
3. A design is rejected if its lift would ever run empty, and isn't called short of balls otherwise.
4. In a design that's accepted, no two balls collide, every carry finishes before the next ball
   arrives, and the lift is never empty. That includes catching up or waiting after a stop.
5. No ball is ever lost, or in two places at once.
6. The months and leap years that the plan shows are the ones that the sculpture counts by.
7. Once it has caught up, by hurrying or by waiting, or has been set forward or back by hand, every
   ball is where it would be with no stop.
8. `restart` and `run` agree on when it catches up. `run` refuses a reading for its date just when
   `restart` only offers setting by hand.

## Other rules
These are the ones that neither SPEC.md nor README.md gives.

### The sculpture
- Nowruz is midnight at the start of the first month, and not the instant of the equinox.
- The start has to be on a beat. The balls are then numbered from 1 along the tray, and then down
  the rails.
- Each part always takes the same time. There's no friction or momentum.
- A tipped rail's balls leave last on, first off, and reach the tray from the top rail down.
- After a carry, the lift doesn't leave the tray until a tipped ball has come home, even if there are
  balls to spare. The next ball drops at least one `gap` after the carry has finished.
- A design is rejected as too slow unless the lift, at full speed, is back on the beat before the top
  rail tips again. With one ball a day it can't be late at all. The last Nowruz's carry is held to
  this too, though no ball follows it.
- Those two rules reject some designs that could be made to work. That's meant, since a margin is
  welcome in something that has to run for years.

### Plans
- A plan adds nothing to a month's name, and leaves nothing out of it. It only gives a leap year's
  total if that differs from a common year's.
- Its leap years are those from the starting year to the year before `until`. Of more than ten, it
  gives the first nine and the last.
- It may list a clock rail's carry that a calendar of under a day never meets.
- It's quick with `until 999999999`, however many or few leap years there are.

### Moments and runs
- A moment includes what happens just then, so at 00:00 the midnight ball has only just dropped.
- Moments can be chosen up to the end of the last Nowruz, and a longer run stops there, even if a
  ball is on its way. No ball is overdue after the last Nowruz's.
- Until the chosen moment the sculpture ran as planned, or stood stopped, whatever `run`'s switches
  are. `--no-holds` frees a lift that's held as it's switched on after a stop, but doesn't cut short
  the wait of rails that are ahead.

### Stops
- In a stop, only the lift stops. A carry finishes, and a ball in the lift rolls back to the front
  of the tray, so the sculpture is found settled.
- `restart` gives the time of the drop that catches up, which is after the ball's beat if the plan
  holds that ball back. Rails that are ahead have caught up when the next ball drops, since with no
  stop the reading's own ball might be moving until then.
- From the reading's own time on, the rails aren't called ahead, even if the plan would hold that
  reading's ball back. `restart` then counts overdue balls.
- By hand, it's set to the beat before the first ball that the lift would take at or after the moment
  with no stop, whatever the rails read. So it may be turned back even if they aren't ahead, when the
  plan would still be holding the reading's own ball.
- `restart` writes its numbers without commas, but a drawing has them, as in "48,150 balls to catch
  up".

### Bad input
- Forgotten quotes are reported before anything else that's wrong, since the moment is then in doubt.
  A bad design or moment comes next, and then a bad reading. A reading that isn't a beat is refused
  as that, whatever its date.
- If `--stopped` is repeated, the last one counts, but each is checked for its quotes.
- A design's file has no size limit.
