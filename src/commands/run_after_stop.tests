// `ballcal run --stopped`: catching up if the rails are behind, and waiting if they're ahead.
import server/scenarios { CommandResult, run_command, write_file }
import ../main { refused, run_stopped, slow_design, with_tool }
import ../samples
import ./run { fault_of }

test "a run lists and draws the catching up" with scenarios {
  with_tool(() => {
    write_file("x", slow_design)
    expected = """
      9-01-02 03:00:00.000  the lift takes ball 3 from the tray
      9-01-02 05:00:00.000  the lift drops ball 3, 29h late
      9-01-02 05:10:00.000  ball 3 tips the 12-hour rail
      9-01-02 05:15:00.000  the 12-hour rail's gate opens for 1 ball
      9-01-02 05:20:00.000  the lift takes ball 5 from the tray
      9-01-02 05:25:00.000  ball 3 tips the day rail
      9-01-02 05:30:00.000  the day rail's gate opens for 2 balls
      9-01-02 05:40:00.000  ball 3 tips the month rail
      9-01-02 05:45:00.000  the month rail's gate opens for 1 ball
      9-01-02 05:55:00.000  ball 3 stops on the year rail
      9-01-02 06:04:00.000  the cam has turned to Dey, 2 days
      9-01-02 06:04:00.000  the carry has finished

      2 Dey 9, 06:30. 3 days to Nowruz 10
      The lift has 2 balls to catch up, and the rails read 9-01-01 00:00.

         lift │ tray ───────────(5)╌╌╌╌╌╌╌╌╌ top
      12-hour │  .
          day │  .
        month │  .
         year │  6  7  8  9 10 11 12 13  3
      10-year │  .  .  .  .  .  .  .  .  .
          cam │ Dey, 2 days
        chute │
         tray │  2  1  4

      """

    expect run_stopped("run x 9-01-02 03:00 --for 210m", "8-02-03 12:00")
      == CommandResult { stdout: expected }
  })
}

test "a run that has caught up ends with the drawing that a jump gives" with scenarios {
  with_tool(() => {
    expected = """
      3 Ordibehesht 1406, 10:30:50. 332 days to Nowruz 1407
      The balls have settled, and the rails read 1406-02-03 10:30.

           lift │ tray ───(44)╌╌╌╌╌╌╌╌╌╌╌╌╌╌╌╌╌ top
         minute │   .   .   .   .   .   .   .   .   .
      10-minute │  48  85  42   .   .
           hour │  17   2  30  36  79  77  16  24  68  43   .   .   .   .   .
                │   .   .   .   .   .   .   .   .
            day │  76  60   .   .   .   .   .   .   .   .   .   .   .   .   .
                │   .   .   .   .   .   .   .   .   .   .   .   .   .   .   .
          month │  28   .   .   .   .   .   .   .   .   .   .
           year │ 101 102 103 104 105  46   .   .   .
        10-year │   .   .   .   .   .   .   .   .   .
       100-year │ 106 107 108 109   .   .   .   .   .
      1000-year │ 110   .   .   .   .   .   .   .   .
            cam │ Ordibehesht, 31 days
          chute │
           tray │   9   5  58  94  15  89  59  12  50  66  34  93  63  84  11
                │ 100  56  33  90  65  80  13  21  20  14  27  31  91  25  47
                │   1  86  52  61  23  19  26  81  49  54  95  72  29  96  97
                │  75  35  55  70  92  41  45  10   4  57  32  88  39  69  78
                │  67  71  83  98  74  40   3  73  37  18  99   7  87  64  82
                │  62   6  53  38  22   8  51

      """

    expect run_stopped("run nowruz 1406-01-14 10:30:50 --for 20d -q", "1405-12-10")
      == CommandResult { stdout: expected }
    expect run_command("show nowruz 1406-02-03 10:30:50").stdout == expected
  })
}

test "a drawing has the true date, however far behind the rails are" with scenarios {
  with_tool(() => {
    write_file("x", samples.nowruz_text.replace("until 1500\nballs 110", "until 999999999"))
    lines = run_stopped("run x 999999990-12-29 --for 12s", "1405-12-10").stdout.lines()
    expect lines[1]
      == "999999990-12-29 00:00:12.000  the lift drops ball 35, 31556900803075152s late"
    expect lines[4] == "29 Esfand 999999990, 00:00:12. 1 day to Nowruz 999999991"
    expect run_stopped("run nowruz 1406-01-14 10:30:50 --for 0s -q", "1405-12-10").stdout
        .lines()[..2]
      == [
        "14 Farvardin 1406, 10:30:50. 352 days to Nowruz 1407",
        "The lift has 48,150 balls to catch up, and the rails read 1405-12-10 00:00.",
      ]
  })
}

test "a run ends with the last Nowruz, caught up or not, and no ball is due after that one's"
    with scenarios {
  with_tool(() => {
    write_file("x", slow_design)
    (time, status) = each(
      ("23:00", "The lift has 3 balls to catch up, and the rails read 9-02-01 12:00."),
      ("21:55", "The balls haven't settled."),
      ("18:00", "The lift has 1 ball to catch up, and the rails read 9-02-02 12:00."),
      ("12:00", "The calendar is complete, and the rails read 10-01-01 00:00."),
    )

    drawn = run_stopped("run x 10-01-01 {time} --for 9d -q", "9-02-01 12:00").stdout
    expect drawn.lines()[..2] == ["1 Dey 10, 23:59:59.999. Nowruz mobarak!", status]
  })
}

test "a run's switches apply while it catches up" with scenarios {
  with_tool(() => {
    stop = "1410-02-01 --stopped '1409-12-29 23:59'"
    expect run_command("run nowruz {stop}").exit_code == 0
    expect fault_of("{stop} --no-gates")
      == "ballcal: 1410-02-01 00:00:17: "
        + "collision: ball 41 leaves the 10-minute rail and hits ball 99 in the chute\n"
    expect fault_of("{stop} --no-holds")
      == "ballcal: 1410-02-01 00:00:24: collision: the lift drops ball 73 into an unfinished carry\n"
    expect fault_of("{stop} --take-out 20")
      == "ballcal: 1410-02-01 00:00: shortage: the lift finds the tray empty\n"
    expect run_command("run nowruz {stop} --take-out 21")
      == refused(2, "--take-out is more than the 20 in the tray")
  })
}

test "a drawing says that the rails are ahead, until the reading's own time" with scenarios {
  with_tool(() => {
    expected = """
      16 Aban 1406, 01:30. 134 days to Nowruz 1407
      The rails are ahead, and read 1406-08-16 02:00.

           lift │ waiting
         minute │   .   .   .   .   .   .   .   .   .
      10-minute │   .   .   .   .   .
           hour │  22  42   .   .   .   .   .   .   .   .   .   .   .   .   .
                │   .   .   .   .   .   .   .   .
            day │  24  78  54  57  69  41  56  96  26  40  13  27   3  16  66
                │   .   .   .   .   .   .   .   .   .   .   .   .   .   .
          month │  28  94  47  70  89  10  92   .   .   .   .
           year │ 101 102 103 104 105  46   .   .   .
        10-year │   .   .   .   .   .   .   .   .   .
       100-year │ 106 107 108 109   .   .   .   .   .
      1000-year │ 110   .   .   .   .   .   .   .   .
            cam │ Aban, 30 days
          chute │
           tray │  74   2  77  80  37   4   5   7 100  64  82  99  34  17  97
                │  25  61  72  87  63  50  98  75  23  93  18  20  62  55  65
                │   9  48  31  67  53  38  29  88  83   6  71  58  36  44  86
                │  85  81  79  15  68  21  32  51  11  35  45  59  12  43  52
                │   8  19  84  33  30  95  60  90  73  49  14   1  91  76  39

      """

    expect run_stopped("run nowruz 1406-08-16 01:00 --for 30m -q", "1406-08-16 02:00")
      == CommandResult { stdout: expected }

    on_time = expected
      .replace("01:30", "02:00")
      .replace("The rails are ahead, and read", "The balls have settled, and the rails read")
    expect run_stopped("run nowruz 1406-08-16 01:00 --for 1h -q", "1406-08-16 02:00")
      == CommandResult { stdout: on_time }
  })
}

test "a run lists nothing while the lift waits" with scenarios {
  with_tool(() => {
    expected = """
      1406-08-16 02:00:48.000  the lift takes ball 74 from the tray
      1406-08-16 02:01:00.000  the lift drops ball 74
      1406-08-16 02:01:01.500  ball 74 stops on the minute rail

      16 Aban 1406, 02:01:30. 134 days to Nowruz 1407
      The balls have settled, and the rails read 1406-08-16 02:01.

           lift │ waiting
         minute │  74   .   .   .   .   .   .   .   .
      10-minute │   .   .   .   .   .
           hour │  22  42   .   .   .   .   .   .   .   .   .   .   .   .   .
                │   .   .   .   .   .   .   .   .
            day │  24  78  54  57  69  41  56  96  26  40  13  27   3  16  66
                │   .   .   .   .   .   .   .   .   .   .   .   .   .   .
          month │  28  94  47  70  89  10  92   .   .   .   .
           year │ 101 102 103 104 105  46   .   .   .
        10-year │   .   .   .   .   .   .   .   .   .
       100-year │ 106 107 108 109   .   .   .   .   .
      1000-year │ 110   .   .   .   .   .   .   .   .
            cam │ Aban, 30 days
          chute │
           tray │   2  77  80  37   4   5   7 100  64  82  99  34  17  97  25
                │  61  72  87  63  50  98  75  23  93  18  20  62  55  65   9
                │  48  31  67  53  38  29  88  83   6  71  58  36  44  86  85
                │  81  79  15  68  21  32  51  11  35  45  59  12  43  52   8
                │  19  84  33  30  95  60  90  73  49  14   1  91  76  39

      """

    expect run_stopped("run nowruz 1406-08-16 01:00 --for 3690s", "1406-08-16 02:00")
      == CommandResult { stdout: expected }
  })
}

test "a run that waits ends just as it would with no stop" with scenarios {
  with_tool(() => {
    write_file("x", slow_design.replace("beat 12h", "beat 6h").replace("lift 2h", "lift 1h"))
    expected = """
      9-01-01 17:00:00.000  the lift takes ball 2 from the tray
      9-01-01 18:00:00.000  the lift drops ball 2
      9-01-01 18:10:00.000  ball 2 stops on the 6-hour rail

      1 Dey 9, 18:30. Nowruz mobarak!
      The balls have settled, and the rails read 9-01-01 18:00.

         lift │ waiting
       6-hour │  4  7  2
          day │  .
        month │  .
         year │  8  9 10 11 12 13 14 15  5
      10-year │  .  .  .  .  .  .  .  .  .
          cam │ Dey, 2 days
        chute │
         tray │  1  6  3

      """

    expect run_stopped("run x 9-01-01 02:00 --for 990m", "9-01-01 12:00")
      == CommandResult { stdout: expected }
  })
}

test "a run's switches don't cut the wait short, and apply after it" with scenarios {
  with_tool(() => {
    stop = "1409-12-29 00:00 --stopped '1409-12-29 23:59' --for 2d"
    expect run_command("run nowruz {stop} -q").exit_code == 0
    switch = each("--no-gates", "--no-holds", "--take-out 20")
    expect fault_of("{stop} {switch}") == fault_of("1409-12-29 23:59:30 {switch}")
  })
}

test "a run doesn't wait with a later date on the rails" with scenarios {
  with_tool(() => {
    expect run_stopped("run nowruz 1409-12-29 23:00 --for 10m", "1410-01-01")
      == refused(2, "--stopped is a later date than 1409-12-29, so use restart to set it by hand")
  })
}
