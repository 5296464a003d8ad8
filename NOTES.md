# Notes

## Open questions
- **What is "its calendar"?** It's taken to run from the starting date to a Nowruz that the family
  names, or else the next one. Nowruz is midnight at the start of the first month, and not the
  instant of the equinox.
- **May the lift be late?** It's taken that it may: it holds the next ball until a long carry has
  finished, and then catches up. Meanwhile the time of day on the rails lags, but never the date.
- **How real is the physics?** Each part takes a fixed time that the family can set. There's no
  friction or momentum.

## Rules that must always hold
1. Once the balls settle, the rails show exactly the date that our calendar gives.
2. Jumping ahead leaves every ball where stepping would.
3. A design is rejected if its lift would ever run empty, and isn't called short of balls otherwise.
4. In a design that's accepted, no two balls collide, and every carry finishes before the next ball
   arrives.
5. No ball is ever lost, or in two places at once.
