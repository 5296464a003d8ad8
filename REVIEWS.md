# Reviews

## 2027-01-09, at 87d9bf3

**No bug was found.**

### What was tried
- The built program against a separate model of the moving parts, on 10,000 random designs, of which
  6,100 were accepted. They had beats from 10s to a day, one-day months, years from 0 to 999999999,
  just enough balls or one too few, and parts whose times tie. Every rejection agreed, as did 49,000
  runs (each listed line, the fault, the status, the rails and the tray, with any switches) and
  27,000 restarts, with the rails behind or ahead. Each picture was valid XML with every ball once.
  How a picture looks wasn't checked.
- For all 96 beats, a six-day listing over a nine-digit Nowruz against six one-day listings.
- Designs that are cut short at every character, given twice, linked, piped in, or in CRLF or
  UTF-16. Month names with markup, direction marks, Persian and Arabic digits, and mistyped lengths.
  Huge and malformed numbers in the options, and a full disk.
- A billion years with the 33-year and 2820-year cycles: each command takes under 0.1 s.

### For the owner to decide
None of these breaks a rule, but each could mislead or hold up a family. The design is
designs/nowruz.txt, with any change that's named.

1. **A reading's time is taken as the moment's if the quotes are forgotten.**
   `restart DESIGN 1405-11-11 --stopped 1405-11-10 14:03` says 2283 overdue balls, and to set it to
   1405-11-11 14:03. With the quotes it's 597, and 1405-11-11 00:00. The slip is only refused if the
   moment has a time of its own. `restart` never repeats the reading that it understood.
2. **A mistyped or swapped reading is now advice to wait.** At 1405-11-10 20:15,
   `--stopped "1450-11-10 14:03"` gives "Balls ahead: 23667468", which is 45 years. With the moment
   and the reading of README.md's example swapped, it says to set a sculpture that's six hours behind
   to the time that it already shows. Any later reading is accepted, as the ticket asked.
3. **Two slips in a design give a wrong calendar with no warning,** as README.md says. Only the top
   of the plan shows them. Without the `cycle` line, 1436 has no leap day, so that Nowruz comes a day
   early, 31 years after the start. `month Adar 1 30`, meant as "Adar 1", is a month of one day.
4. **`run --stopped` is slow after a very long stop with a short beat,** as README.md says. With
   `beat 1s` and every part at 20ms, `run DESIGN 1416-01-01 --stopped 1406-01-01 --for 3650d -q`
   takes 54 s. `restart` has no such cost.
5. **A slow case that README.md doesn't list,** though no family would meet it: thousands of balls in
   the chute at once. With a design of just `month A 65000`, `start 1-1-1`, `until 3`, `beat 1d`,
   `gap 1ms` and `chute 20s`, `show DESIGN 2-1-1 12:00` takes 13 s.

## 2027-01-09, at 89cd363

**No bug was found.** This review looked where the one above didn't.

### What was tried
- The words of plans and drawings, against a new separate model, on 3,400 accepted random designs.
  It checked each plan's balls needed, leap years and whole table of carries, and every character
  of 2,200 drawings and 14,700 runs: the countdown, the lift, the ramps, the gates, the cam and the
  chute. 3,500 of the runs passed two or more Nowruzes. They had any switches and stops, up to
  10,000 spare balls, and long month names in Persian or emoji. All agreed.
- The ticket's "whatever was accepted before gives the same answer", against a build of 43e4609.
  All 24,600 runs and 3,500 restarts that it accepted are the same.
- 13 calendars, including the Gregorian, Hijri and Baha'i ones, a leap month, and years of one month
  or of 365, for up to a billion years with up to 1,000 balls. 8,000 long runs ended as `show` draws
  that moment, as did 4,100 runs that waited for years with the rails ahead. None took over 2 s.
- Three pictures, by eye, one of them in the middle of a century's carry. They're right and clear.
  How Persian script looks in a picture wasn't checked.
- The help, README.md's examples of faults and restarts, options that are repeated, cut short or
  empty, other ways to write dates and durations, a closed output, and a million `leap` lines.

### For the owner to decide
The five above still stand. The design is again designs/nowruz.txt, with any change that's named.

6. **Setting it by hand can put tomorrow's date on the rails for hours, if the lift is slow.** With
   `beat 1d`, `lift 20h` and `start 1405-10-19`, `restart DESIGN 1405-12-29 09:00 --stopped
   1405-12-29` says to set it to 1406-01-01, and switch on at 04:00 that day. The rails were right,
   and would then show Nowruz 15 hours early. That follows NOTES.md's rule for setting by hand, but
   its first rule doesn't name this way to show a later date. With the usual lift it's at most 12 s.
7. **Without a `balls` line, moving `until` can change every ball that `restart` lists.** With
   neither line, the sculpture has 87 balls and stops at the next Nowruz. A family that adds
   `until 1407` to keep it going is now taken to have had 88 from the start. So `restart DESIGN
   1405-11-10 14:05 --stopped "1405-11-10 14:03"` gives `minute: 18 52 2 13 43`, where it gave
   `minute: 28 55 32 9 39`. Only the plan's second line shows why. The date is still right.
8. **README.md's speed for following every event is only for a few balls,** though no family would
   have so many. `run DESIGN 1416-01-01 --stopped 1406-01-01 --for 3650d -q` takes 1 s, but 20 s
   with `balls 65535`.
