// `ballcal restart`: the advice for rails that are behind, ahead or on a later date, and for a
// setting that has to be made at midnight.
import server/scenarios { CommandResult, run_command, write_file }
import ../main { run_stopped, slow_design, with_tool }
import ../samples

test "a restart gives both ways to go on, and only lists what changes" with scenarios {
  with_tool(() => {
    expected = """
      Overdue balls: 372
      Delayed balls: 471
      Caught up at: 1405-11-10 21:55

      Or set it by hand to 1405-11-10 20:15, and switch on at 1405-11-10 20:15:48.
      minute: 12 76 4 50 57
      10-minute: 56
      hour: 53 87 72 16 20 83 17 24 66 70 33 84 15 60 51 1 39 85 69 18
      tray: 54 22 88 74 34 19 25 61 86 11 78 64 49 36 63 10 29 48 47 5 55 91 46 82 30 28 73 80 26 52 45 59 42 79 3 71 38 23 8 9 40 62 81 65 7 67 68 21 89 41 31 2 32 6 58

      """

    expect run_stopped("restart nowruz 1405-11-10 20:15", "1405-11-10 14:03")
      == CommandResult { stdout: expected }
  })
}

test "a restart after a month that has a Nowruz, with a reading in Persian digits" with scenarios {
  with_tool(() => {
    expected = """
      Overdue balls: 48150
      Delayed balls: 61092
      Caught up at: 1406-01-23 10:13

      Or set it by hand to 1406-01-14 10:31, and switch on at 1406-01-14 10:31:48.
      minute: 16
      10-minute: 56 14 93
      hour: 1 42 37 72 55 91 81 60 75 64
      day: 49 88 70 35 48 24 10 97 27 19 58 84 73
      month: empty
      year: 101 102 103 104 105 46
      cam: Farvardin 1406
      tray: 21 13 87 95 29 25 66 44 12 17 61 32 11 98 41 77 69 89 20 9 4 76 96 53 79 52 40 100 86 5 31 34 62 67 28 6 82 43 57 30 39 92 51 85 71 54 90 7 3 83 33 36 8 38 74 65 80 99 15 94 63 47 50 78 23 68 18 59 22 26 2 45

      """

    expect run_stopped("restart nowruz 1406-01-14 10:30:50", "۱۴۰۵-۱۲-۱۰")
      == CommandResult { stdout: expected }
  })
}

test "a stop that delays no ball changes nothing" with scenarios {
  with_tool(() => {
    expected = """
      Overdue balls: 0
      Delayed balls: 0
      Caught up at: 1405-10-19 09:03

      Or set it by hand to 1405-10-19 09:02, and switch on at 1405-10-19 09:02:48.

      """

    expect run_stopped("restart nowruz 1405-10-19 09:02:48", "1405-10-19 09:02")
      == CommandResult { stdout: expected }
  })
}

test "a restart while the reading's carry would still be under way" with scenarios {
  with_tool(() => {
    expected = """
      Overdue balls: 0
      Delayed balls: 1
      Caught up at: 1406-01-01 00:02

      Or set it by hand to 1406-01-01 00:01, and switch on at 1406-01-01 00:01:48.
      minute: 30
      tray: 60 63 87 81 1 35 78 33 48 55 32 89 68 31 47 56 65 44 7 76 82 26 49 17 13 59 15 37 29 41 74 4 45 21 91 9 83 61 20 58 86 50 23 14 2 84 62 77 72 67 69 36 38 53 43 3 73 40 75 88 11 34 79 10 19 54 5 52 51 22 6 39 18 66 64 25 28 85 71 8 12 80 70 16 90 42 24 57 27 100 99 98 97 96 95 94 93 92

      """

    expect run_stopped("restart nowruz 1406-01-01 00:00:59", "1406-01-01 00:00")
      == CommandResult { stdout: expected }
  })
}

test "a restart says if it would never catch up" with scenarios {
  with_tool(() => {
    write_file("x", slow_design)
    expected = """
      Overdue balls: 7
      Delayed balls: 9
      Caught up at: never

      Or set it by hand to 9-02-02 12:00, and switch on at 9-02-02 22:00.
      12-hour: 2
      day: 1
      year: 6 7 8 9 10 11 12 13 3
      cam: Esfand 9
      tray: 5

      """

    expect run_stopped("restart x 9-02-02 11:00", "8-02-03 12:00")
      == CommandResult { stdout: expected }
  })
}

test "a restart on the last Nowruz leaves it off" with scenarios {
  with_tool(() => {
    write_file("x", slow_design)
    expected = """
      Overdue balls: 3
      Delayed balls: 3
      Caught up at: never

      Or set it by hand to 10-01-01 00:00, and leave it off.
      12-hour: empty
      month: empty
      year: empty
      10-year: 5
      cam: Dey 10
      tray: 2 1 4 3 13 12 11 10 9 8 7 6

      """

    expect run_stopped("restart x 10-01-01 18:00", "9-02-01 12:00")
      == CommandResult { stdout: expected }
  })
}

test "when the clocks go back, a restart waits or turns it back" with scenarios {
  with_tool(() => {
    expected = """
      Balls ahead: 60
      Delayed balls: 0
      Caught up at: 1406-08-16 02:01

      Or set it by hand to 1406-08-16 01:00, and switch on at 1406-08-16 01:00:48.
      hour: 22
      tray: 93 23 75 98 50 63 87 72 61 39 67 31 48 9 65 55 62 20 18 76 36 58 71 6 83 88 29 38 53 91 32 21 68 15 79 81 85 86 44 1 8 52 43 12 59 45 35 11 51 14 49 73 90 60 95 30 33 84 19 42 74 2 77 80 37 4 5 7 100 64 82 99 34 17 97 25

      """

    expect run_stopped("restart nowruz 1406-08-16 01:00", "1406-08-16 02:00")
      == CommandResult { stdout: expected }
  })
}

test "rails that are under a beat ahead needn't be turned back" with scenarios {
  with_tool(() => {
    expected = """
      Balls ahead: 1
      Delayed balls: 0
      Caught up at: 1406-08-16 02:01

      Or set it by hand to 1406-08-16 02:00, and switch on at 1406-08-16 02:00:48.

      """

    expect run_stopped("restart nowruz 1406-08-16 01:59:50", "1406-08-16 02:00")
      == CommandResult { stdout: expected }
  })
}

test "a restart can turn it back to the start" with scenarios {
  with_tool(() => {
    write_file("x", slow_design.replace("beat 12h", "beat 6h").replace("lift 2h", "lift 1h"))
    expected = """
      Balls ahead: 3
      Delayed balls: 0
      Caught up at: 8-01-02 00:00

      Or set it by hand to 8-01-01 00:00, and switch on at 8-01-01 05:00.
      6-hour: empty
      tray: 1 2 3 4 5 6 7

      """

    expect run_stopped("restart x 8-01-01 00:00", "8-01-01 18:00")
      == CommandResult { stdout: expected }
  })
}

test "when the clocks go back at midnight, a restart only turns it back" with scenarios {
  with_tool(() => {
    expected = """
      The rails read 1406-06-31 00:00, which is a later date.

      Set it by hand to 1406-06-30 23:00, and switch on at 1406-06-30 23:00:48.
      hour: 48 2 34 59 45 88 41 77 14 96 55 27 12 72 15 67 5 39 8 53 1 74 17
      day: 3 90 36 79 40 31 18 84 32 23 92 35 58 80 87 86 52 7 43 33 78 38 83 60 22 25 21 98 57
      tray: 73 10 49 16 76 4 71 24 99 42 95 61 56 30 26 82 44 81 63 75 19 100 97 6 69 9 29 37 68 91 64 66 93 65 13 85 54 20 50 11 51 62

      """

    expect run_stopped("restart nowruz 1406-06-30 23:00", "1406-06-31")
      == CommandResult { stdout: expected }
  })
}

test "a restart offers no wait for a mistyped year" with scenarios {
  with_tool(() => {
    expect run_stopped("restart nowruz 1405-11-10 20:15", "1450-11-10 14:03").stdout.lines()[..3]
      == [
        "The rails read 1450-11-10 14:03, which is a later date.",
        "",
        "Set it by hand to 1405-11-10 20:15, and switch on at 1405-11-10 20:15:48.",
      ]
  })
}

fn write_slow_lift() {
  write_file(
    "x",
    samples.nowruz_text
      .replace("beat 1m", "beat 1d")
      .replace("lift 12s", "lift 20h")
      .replace("start 1405-10-19 09:00", "start 1405-10-19"),
  )
}

test "with a slow lift, a restart doesn't put Nowruz on the rails early" with scenarios {
  with_tool(() => {
    write_slow_lift()
    expected = """
      Overdue balls: 0
      Delayed balls: 2
      Caught up at: 1406-01-03 00:00

      Or at midnight, set it by hand to 1406-01-01 00:00, and switch on at 1406-01-01 04:00.
      day: empty
      month: empty
      year: 101 102 103 104 105 71
      cam: Farvardin 1406
      tray: 72 73 11 10 9 8 7 6 5 4 3 2 1 91 90 89 88 87 86 85 84 83 82 81 80 79 78 77 76 75 74 41 40 39 38 37 36 35 34 33 32 31 30 29 28 27 26 25 24 23 22 21 20 19 18 17 16 15 14 13 70 69 68 67 66 65 64 63 62 61 60 59 58 57 56 55 54 53 52 51 50 49 48 47 46 45 44 43 42 12 100 99 98 97 96 95 94 93 92

      """

    expect run_stopped("restart x 1405-12-29 09:00", "1405-12-29")
      == CommandResult { stdout: expected }

    in_time = """
      Overdue balls: 0
      Delayed balls: 0
      Caught up at: 1406-01-01 00:00

      Or set it by hand to 1405-12-29 00:00, and switch on at 1405-12-29 04:00.

      """

    expect run_stopped("restart x 1405-12-29 04:00", "1405-12-29")
      == CommandResult { stdout: in_time }
  })
}

test "with the usual lift, a restart doesn't put Nowruz on the rails early" with scenarios {
  with_tool(() => {
    expected = """
      Overdue balls: 0
      Delayed balls: 2
      Caught up at: 1406-01-01 00:02

      Or at midnight, set it by hand to 1406-01-01 00:00, and switch on at 1406-01-01 00:00:48.200.
      minute: empty
      10-minute: empty
      hour: empty
      day: empty
      month: empty
      year: 101 102 103 104 105 46
      cam: Farvardin 1406
      tray: 30 60 63 87 81 1 35 78 33 48 55 32 89 68 31 47 56 65 44 7 76 82 26 49 17 13 59 15 37 29 41 74 4 45 21 91 9 83 61 20 58 86 50 23 14 2 84 62 77 72 67 69 36 38 53 43 3 73 40 75 88 11 34 79 10 19 54 5 52 51 22 6 39 18 66 64 25 28 85 71 8 12 80 70 16 90 42 24 57 27 100 99 98 97 96 95 94 93 92

      """

    expect run_stopped("restart nowruz 1405-12-29 23:59:50", "1405-12-29 23:59")
      == CommandResult { stdout: expected }
  })
}

test "rails that show a later date may have to be set at midnight" with scenarios {
  with_tool(() => {
    write_slow_lift()
    expected = """
      The rails read 1450-11-10 00:00, which is a later date.

      At midnight, set it by hand to 1405-11-11 00:00, and switch on at 1405-11-11 04:00.
      day: 13 14 15 16 17 18 19 20 21 22
      month: 92 93 94 95 96 97 98 99 100 12
      year: 101 102 103 104 105
      10-year: empty
      cam: Bahman 1405
      tray: 23 24 25 26 27 28 29 30 31 32 33 34 35 36 37 38 39 40 41 42 43 44 45 46 47 48 49 50 51 52 53 54 55 56 57 58 59 60 61 62 63 64 65 66 67 68 69 70 71 72 73 11 10 9 8 7 6 5 4 3 2 1 91 90 89 88 87 86 85 84 83 82 81 80 79 78 77 76 75 74

      """

    expect run_stopped("restart x 1405-11-10 20:15", "1450-11-10")
      == CommandResult { stdout: expected }
  })
}

test "a restart doesn't put the last Nowruz on the rails before its midnight" with scenarios {
  with_tool(() => {
    write_file("x", slow_design)
    (moment, set_it) =
      each(("9-02-02 22:00:00.001", "Or at midnight, set it"), ("10-01-01", "Or set it"))
    expect run_stopped("restart x {moment}", "9-02-02 12:00").stdout.lines()[4]
      == "{set_it} by hand to 10-01-01 00:00, and leave it off."
  })
}

test "a restart just before the last Nowruz says to set it at midnight, and leave it off"
    with scenarios {
  with_tool(() => {
    write_file("x", slow_design)
    expected = """
      Overdue balls: 0
      Delayed balls: 1
      Caught up at: never

      Or at midnight, set it by hand to 10-01-01 00:00, and leave it off.
      12-hour: empty
      day: empty
      month: empty
      year: empty
      10-year: 5
      cam: Dey 10
      tray: 2 1 4 3 13 12 11 10 9 8 7 6

      """

    expect run_command("restart x 9-02-02 23:00 --stopped='9-02-02 12:00'")
      == CommandResult { stdout: expected }
  })
}

test "a restart needs a reading, and checks its design and moment as a drawing does"
    with scenarios {
  with_tool(() => {
    missing = run_command("restart nowruz 1406-01-01")
    expect missing.exit_code == 2 and missing.stdout == "" and missing.stderr.contains("--stopped")

    write_file("short", samples.nowruz_text.replace("balls 110", "balls 99"))
    operands = each(
      "x 1406-01-01",
      "short 1406-01-01",
      "nowruz today",
      "nowruz 1405-12-30",
      "nowruz 1500-01-02",
    )
    expect run_stopped("restart {operands}", each("1405-11-01", "never"))
      == run_command("show {operands}")
  })
}
