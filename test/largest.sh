#!/bin/sh
# Runs the built program on the longest calendar, the most balls and the shortest beat.
set -eu

persian_months() {
  for month in a b c d e f; do echo "month $month 31"; done
  for month in g h i j k; do echo "month $month 30"; done
  printf 'month l 29 30\nleap 1 5 9 13 17 22 26 30\ncycle 33\nstart 1405-10-19\n'
}

# The shortest beat, with parts that are quick enough for it.
ball_a_second() {
  persian_months
  echo 'beat 1s'
  for part in lift ramp tip gap chute cam; do echo "$part 20ms"; done
}

expect_reading() {
  "$PROGRAM" show design "$1" "$2" > out
  grep -qF "the rails read $1 $3." out || { head -n 2 out; exit 1; }
}

{ persian_months; echo 'until 999999999'; } > design
expect_reading 999999998-12-29 23:59:30 23:59

{ persian_months | grep -v cycle; printf 'leap 1408 999999998\nuntil 999999999\n'; } > design
expect_reading 999999998-12-30 23:59:30 23:59

{ persian_months; printf 'until 3000\nballs 65535\n'; } > design
expect_reading 2999-12-29 23:59:30 23:59
"$PROGRAM" show design 3000-01-01 00:00:30 --svg > out
[ "$(grep -c "r='13'" out)" = 65535 ]

{ ball_a_second; echo 'until 1500'; } > design
expect_reading 1499-12-29 23:59:59.5 23:59:59

# A jump of two years, and a run through them, end in the same drawing.
{ persian_months; echo 'until 1500'; } > design
"$PROGRAM" show design 1407-10-19 00:00:20 > jumped
"$PROGRAM" run design 1405-10-19 00:00:20 --for 730d --quiet > ran
cmp jumped ran

# The longest run that can be asked for.
{ persian_months; echo 'until 999999999'; } > design
"$PROGRAM" run design 1405-10-19 --for 9223372036854775807ms --quiet > ran
moment=$(sed -n 's/.*rails read \(.*\) 07:12\.$/\1/p' ran)
"$PROGRAM" show design "$moment" 07:12:55.807 | cmp - ran

# A plan is quick whether the leap years are long or short, and are one, half, all but one or all of
# the years in a cycle.
for lengths in '500 2' '2 500'; do
  for cycle in 2 33 1000 100000; do
    for leap_years in 1 $((cycle / 2)) $((cycle - 1)) $cycle; do
      printf 'month A %s\ncycle %s\nstart 1-1-1\nuntil 999999999\n' "$lengths" $cycle > design
      seq -f 'leap %.0f' $leap_years >> design
      timeout 10 "$PROGRAM" plan design > out ||
        { echo "no plan in time: month A $lengths, $leap_years leap years in $cycle"; exit 1; }
    done
  done
done

# A restart takes under a second for a thousand years with a ball a second. The limit here is wider,
# for a busy machine. A stop that has more milliseconds than an Int holds is no slower.
for ending in 'until 2406' 'until 2406\nballs 65535' 'until 999999999'; do
  { ball_a_second; printf "$ending\n"; } > design
  timeout 5 "$PROGRAM" restart design 2405-10-19 --stopped 1405-10-19 > out
  grep -qx "Overdue balls: $((365242 * 86400))" out || { head -n 3 out; exit 1; }
done

timeout 5 "$PROGRAM" restart design 330001405-10-19 --stopped 1405-10-19 > out
grep -qx "Overdue balls: $((10000000 * 12053 * 86400))" out || { head -n 3 out; exit 1; }

# Once a run has caught up, the rest of it is as quick as any other.
{ persian_months; echo 'until 999999999'; } > design
timeout 10 "$PROGRAM" run design 1406-10-19 --stopped 1405-10-19 --for 99999999999d --quiet > ran
"$PROGRAM" run design 1406-10-19 --for 99999999999d --quiet | cmp - ran

# The longest wait is quick too, with the longest run after it.
timeout 10 "$PROGRAM" run design 1405-10-19 --stopped '1405-10-19 23:59' --for 9223372036854775807ms -q > ran
"$PROGRAM" run design 1405-10-19 --for 9223372036854775807ms --quiet | cmp - ran

{ ball_a_second; echo 'until 999999999'; } > design
timeout 5 "$PROGRAM" restart design 999999998-12-29 --stopped '999999998-12-29 23:59:59' > out
grep -qx 'Balls ahead: 86399' out || { head -n 3 out; exit 1; }

# So is the latest reading of all, which can only be set back by hand.
latest='999999998-12-29 23:59:59'
timeout 5 "$PROGRAM" restart design 1405-10-19 --stopped "$latest" > out
grep -qx "The rails read $latest, which is a later date." out || { head -n 3 out; exit 1; }
code=0
timeout 5 "$PROGRAM" run design 1405-10-19 --stopped "$latest" 2> err || code=$?
[ $code = 2 ] && grep -q 'later date' err || { cat err; exit 1; }
